// Who is calling, and what they may reach. Everyone on the estate reads everything. A statement can
// only write to a table through a function here, which takes a caller of the role that it needs.

import json { Json }
import keys
import sql { Row }
import server/auth
import server/db { Tx }
import server/http { SignedIn, Staff }
import server/row_ids
import server/tables
import server/verbs
import ./refusals

// ## Callers

// In order of rank. Each role may do all that the ones before it may.
pub type Role = recorder | scientist | supervisor | admin
pub Role is Json
pub Role is Row

// Whose token a request has. The hash is none for ADMIN_TOKEN, which isn't stored.
pub type Bearer { account_id: Int, token_hash: [u8; 32]? }

fn Bearer.name(self) -> Text { "{@account_id}" }

// Anyone with a token may read. A write takes one of the four callers below.
pub type Person = SignedIn<Bearer>

pub check Recorder { pub readonly id: Int }

pub Recorder is verbs.Caller<Bearer> {
  checks = ["recorder"]
  fn admit(take by: Person, _given: (), edit tx: Tx) -> Recorder {
    Recorder { id: current_account(edit tx, by.id) }
  }
}

pub check Scientist { pub readonly id: Int }

pub Scientist is verbs.Caller<Bearer> {
  checks = ["scientist"]
  role = Int(Role.scientist)
  fn admit(take by: Person, _given: (), edit tx: Tx) -> Scientist {
    Scientist { id: current_account(edit tx, by.id) }
  }
}

pub check Supervisor { pub readonly id: Int }

pub Supervisor is verbs.Caller<Bearer> {
  checks = ["supervisor"]
  role = Int(Role.supervisor)
  fn admit(take by: Person, _given: (), edit tx: Tx) -> Supervisor {
    Supervisor { id: current_account(edit tx, by.id) }
  }
}

pub check Admin { pub readonly id: Int }

pub Admin is verbs.Caller<Bearer> {
  checks = ["admin"]
  fn admit(take by: Staff<Bearer>, _given: (), edit tx: Tx) -> Admin {
    Admin { id: current_account(edit tx, by.id) }
  }
}

// Fails with 401 if the token has been replaced since the request signed in, which can be seconds
// before its transaction begins.
fn current_account(edit tx: Tx, bearer: Bearer) -> Int {
  hash = bearer.token_hash else return bearer.account_id
  tx.one<Int>("select id from {accounts()} where token_hash = {hash}")
    else fail refusals.token_replaced()
}

// The account that ADMIN_TOKEN signs in to, which the first migration adds.
pub const first_admin_id = 1

data TokenOwner is Row { id: Int, role: Role }

pub fn sign_in(request: http.SignInRequest, admin_token: keys.Key) -> auth.SignIn<Bearer> {
  proof = auth.verify_key("ADMIN_TOKEN", request.bearer(), admin_token) catch e {
    return auth.key_unavailable(e)
  }

  if proof is not none {
    admin = Bearer { account_id: first_admin_id, token_hash: none }
    return auth.by_proof_lookup_with_id(proof, _ => :found(admin, Int(Role.admin)), Bearer.name)
  }

  auth.by_hash_with_id(request.bearer(), find_bearer, Bearer.name)
}

fn find_bearer(take hash: [u8; 32]) -> auth.LookupResult<Bearer> {
  owner = Accounts.whole().find_by_token<TokenOwner>("token_hash", hash) else return :unknown
  :found(Bearer { account_id: owner.id, token_hash: hash }, Int(owner.role))
}

// ## Tables

pub type Writable<T: sql.Named> = sql.Writable<T, sql.Everyone>

pub type Accounts {}
Accounts is tables.Shared { name = "account" }

pub fn accounts() -> sql.Rows<Accounts> { Accounts.rows().read_only() }
pub fn accounts_to_manage(_: Admin) -> Writable<Accounts> { Accounts.rows() }

pub type Trials {}
Trials is tables.Shared { name = "trial" }

pub Trials is row_ids.Table {
  Key = Int
  fn column() -> row_ids.Column { Trials.whole().ids_in("id") }
}

pub fn trials() -> sql.Rows<Trials> { Trials.rows().read_only() }
pub fn trials_to_add(_: Scientist) -> Writable<Trials> { Trials.rows() }

pub type Plots {}
Plots is tables.Shared { name = "plot" }

pub fn plots() -> sql.Rows<Plots> { Plots.rows().read_only() }
pub fn plots_to_add(_: Scientist) -> Writable<Plots> { Plots.rows() }

pub type Harvests {}
Harvests is tables.Shared { name = "harvest" }

pub Harvests is row_ids.Table {
  Key = Int
  fn column() -> row_ids.Column { Harvests.whole().ids_in("id") }
}

pub fn harvests() -> sql.Rows<Harvests> { Harvests.rows().read_only() }
pub fn harvests_to_add(_: Recorder) -> Writable<Harvests> { Harvests.rows() }

// The plots of each harvest's route.
pub type Visits {}
Visits is tables.Shared { name = "visit" }

pub fn visits() -> sql.Rows<Visits> { Visits.rows().read_only() }
pub fn visits_to_add(_: Recorder) -> Writable<Visits> { Visits.rows() }
pub fn visits_to_replace(_: Scientist) -> Writable<Visits> { Visits.rows() }

pub type Weighings {}
Weighings is tables.Shared { name = "weighing" }

pub Weighings is row_ids.Table {
  Key = Int
  fn column() -> row_ids.Column { Weighings.whole().ids_in("id") }
}

pub fn weighings() -> sql.Rows<Weighings> { Weighings.rows().read_only() }
pub fn weighings_to_add(_: Recorder) -> Writable<Weighings> { Weighings.rows() }

// Which plot each weighing counts for.
pub type Attachments {}
Attachments is tables.Shared { name = "attachment" }

pub fn attachments() -> sql.Rows<Attachments> { Attachments.rows().read_only() }
pub fn attachments_to_add(_: Recorder) -> Writable<Attachments> { Attachments.rows() }
pub fn attachments_to_replace(_: Supervisor) -> Writable<Attachments> { Attachments.rows() }

pub type Samples {}
Samples is tables.Shared { name = "sample" }

pub fn samples() -> sql.Rows<Samples> { Samples.rows().read_only() }
pub fn samples_to_add(_: Recorder) -> Writable<Samples> { Samples.rows() }

pub type SampleKeys {}
SampleKeys is tables.Shared { name = "sample_key" }

pub fn sample_keys() -> sql.Rows<SampleKeys> { SampleKeys.rows().read_only() }
pub fn sample_keys_to_add(_: Recorder) -> Writable<SampleKeys> { SampleKeys.rows() }

// For the server's start, which has no caller. package.stet says who may use it.
pub fn missing_sample_keys() -> Writable<SampleKeys> { SampleKeys.rows() }

pub type Notes {}
Notes is tables.Shared { name = "note" }

pub fn notes() -> sql.Rows<Notes> { Notes.rows().read_only() }
pub fn notes_to_add(_: Recorder) -> Writable<Notes> { Notes.rows() }

pub type Corrections {}
Corrections is tables.Shared { name = "correction" }

pub Corrections is row_ids.Table {
  Key = Int
  fn column() -> row_ids.Column { Corrections.whole().ids_in("id") }
}

pub fn corrections() -> sql.Rows<Corrections> { Corrections.rows().read_only() }
pub fn corrections_to_add(_: Scientist) -> Writable<Corrections> { Corrections.rows() }
pub fn corrections_to_decide(_: Supervisor) -> Writable<Corrections> { Corrections.rows() }

pub fn own_corrections(scientist: Scientist) -> Writable<Corrections> {
  Corrections.rows().where("proposed_by = {scientist.id}")
}

// What each correction's preview said it would move.
pub type Moves {}
Moves is tables.Shared { name = "move" }

pub fn moves() -> sql.Rows<Moves> { Moves.rows().read_only() }
pub fn moves_to_add(_: Scientist) -> Writable<Moves> { Moves.rows() }

pub type Dismissals {}
Dismissals is tables.Shared { name = "dismissal" }

pub fn dismissals() -> sql.Rows<Dismissals> { Dismissals.rows().read_only() }
pub fn dismissals_to_add(_: Supervisor) -> Writable<Dismissals> { Dismissals.rows() }

// A dismissal stands until an approved move ends it, and a weighing has at most one that does.
fn standing() -> Writable<Dismissals> { Dismissals.rows().where("not is_undone") }

pub fn standing_dismissals() -> sql.Rows<Dismissals> { standing().read_only() }
pub fn dismissals_to_end(_: Supervisor) -> Writable<Dismissals> { standing() }
