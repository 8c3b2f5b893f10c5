// A correction has a list of slips, but one slip may be sent, saved and shown by itself, as it was
// before there could be several. The rest of the program only sees the list.
import error
import json { Json }
import sql
import ./field/slip { Slip }
import ./words { Remark }

type Several = List<Slip> where 1 <= it.size <= 20, "must have 1 to 20 slips"

// The body of a request that tries slips out.
pub data Draft { slip: Slip?, slips: Several? }
pub Draft is Json

// The body of one that proposes them. With a `format.Flat<Draft>`, a body that has two mistakes
// wouldn't be refused for the first.
pub data Proposal { slip: Slip?, slips: Several?, reason: Remark }
pub Proposal is Json

pub spec fn Proposal.asks_for(self, slips: [Slip]) -> Bool {
  if @slip is some(only) { slips == [only] } else { @slips is some(all) and slips == all }
}

// These fail with 400 unless just one of the two fields was sent.
pub fn Proposal.list(self) -> List<Slip> { Draft { slip: @slip, slips: @slips }.list() }

pub fn Draft.list(self) -> List<Slip> {
  several = @slips else return [error.check_field("slip", @slip, "is needed")]
  error.check(@slip is none, "Send `slip` or `slips`, but not both.")
  several
}

// The column `slip` has one slip as it is, or a list of several. So old rows need no change, and an
// earlier release can't mistake several slips for one.
pub fn to_column(slips: [Slip]) -> Text {
  if slips is [only] { json.encode(only) } else { json.encode(slips) }
}

// Reads that column as both `slips`, and a `slip` that's null if there are several.
pub const from_column: Sql = """
  case when slip not like '[%' then slip end as slip,
  case when slip like '[%' then slip else '[' || slip || ']' end as slips
  """
