// The `next` of a page of weighings says how many corrections had been approved when it was read.
// An approval is final, so any copy of the server can tell from that whether there's been another.
// Ids and times wouldn't do, since approvals don't commit in the order of either.
import error
import sql
import server/db { Page, PageRequest, Tx }
import server/row
import ./access
import ./corrections { Status }
import ./refusals

// `approvals` are those of the harvest, or of them all if it's none. `after` is the library's own.
data Bookmark { harvest_id: Int?, approvals: Int, after: Text }

fn Bookmark.text(self) -> Text {
  harvest: Text = if @harvest_id is some(id) { "{id}" } else { "all" }
  "{harvest}.{@approvals}.{@after}"
}

fn Bookmark.parse(text: Str) -> Bookmark? {
  (harvest, rest) = text.cut('.')
  (approvals, after) = (try rest).cut('.')
  harvest_id: Int? = if harvest == "all" { none } else { try harvest.to_int() }
  Bookmark { harvest_id, approvals: try approvals.to_int(), after: try after }
}

// Returns a page of `rows`, which are weighings of this harvest, or of any if it's none. Fails with
// 409 if a correction may have moved one of them since the page before.
pub fn page<Item: sql.Row + sql.Named + Owned>(
  edit tx: Tx,
  rows: sql.Rows<Item>,
  harvest_id: Int?,
  wanted: PageRequest,
) -> Page<Item> {
  var after: Text? = none
  if wanted.after is some(text) {
    last = error.check_field("after", Bookmark.parse(text), "isn't the `next` of a page")
    if approvals(edit tx, last.harvest_id) != last.approvals { fail refusals.sheet_changed() }
    after = last.after
  }

  var found = tx.page<Item>(rows, "id", PageRequest { after, limit: wanted.limit })
  if found.next is some(next) {
    found.next =
      Bookmark { harvest_id, approvals: approvals(edit tx, harvest_id), after: next }.text()
  }

  found
}

fn approvals(edit tx: Tx, harvest_id: Int?) -> Int {
  var approved = access.corrections().where("status = {Status.approved}")
  if harvest_id is some(id) { approved = approved.where("harvest_id = {id}") }
  row.required(tx.one<Int>("select count(*) from {approved}"))
}
