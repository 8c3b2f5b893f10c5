// A scientist tries slips out and proposes a correction, and anyone can read its preview. Nothing
// here moves a weight.
import error
import format
import json { Json }
import sql { Row }
import server/db { Db, Page, Tx }
import server/http { Created }
import server/row
import server/row_ids { Id }
import server/verbs { Verbs }
import ./access { Bearer, Corrections, Harvests, Person, Scientist, Weighings }
import ./field/move { Move }
import ./field/preview { ChangedTotals, Preview }
import ./field/sequence { Step }
import ./field/sheet { Grams }
import ./field/slip { Slip }
import ./field/undo { History }
import ./lists { Lister }
import ./previews
import ./slip_lists { Draft, Proposal }

pub fn add_routes(edit router: http.Router<Bearer>) {
  router.read("GET /corrections", list_corrections)
  router.query("GET /corrections/:id", show_correction)
  router.change("POST /harvests/:harvest_id/corrections", propose)
  router.query("POST /harvests/:harvest_id/preview", try_out)
}

pub type Status = pending | approved | rejected | withdrawn
pub Status is Json
pub Status is Row

pub data Correction {
  id: Id<Corrections>,
  harvest_id: Id<Harvests>,
  slip: json.AsText<Slip>?,  // if it has just one
  slips: json.AsText<List<Slip>>,
  reason: Text,
  status: Status,
  proposed_by: Int,
  proposed_at: Moment,
  decided_by: Int?,
  decided_at: Moment?,
  rejection_reason: Text?,
}

pub Correction is Json { writes_null = true }
pub Correction is Row

pub Correction is row_ids.Searchable {
  skip slip
  skip slips
}

fn in_full() -> sql.Rows<Correction> {
  """
    select id, harvest_id, reason, status, proposed_by, proposed_at, decided_by, decided_at,
      rejection_reason, {slip_lists.from_column}
    from {access.corrections()}
    """
}

// Fails with 404 if there's no such correction.
pub fn find(edit tx: Tx, id: Id<Corrections>) -> Correction {
  error.found(tx.find<Correction>(in_full(), id))
}

pub fn moves_of(edit tx: Tx, id: Id<Corrections>) -> List<Move> {
  tx.all<Move>("select * from {saved_moves(id)} order by weighing_id")
}

fn saved_moves(id: Id<Corrections>) -> sql.Rows<Move> {
  "select * from {access.moves()} where correction_id = {id}"
}

// Loads the moves of each correction that these slips undo, if it's an approved one of this
// harvest.
pub fn history_for(edit tx: Tx, harvest_id: Id<Harvests>, slips: [Slip]) -> History {
  var history = History()
  for slip in slips {
    :undo(undoing) = slip else continue
    if history.has(undoing.correction_id) { continue }
    id = tx.one<Id<Corrections>>("""
      select id from {access.corrections()}
      where id = {undoing.correction_id} and harvest_id = {harvest_id} and status = {Status.approved}
      """)
      else continue

    history[undoing.correction_id] = Map.of(moves_of(edit tx, id), move => (move.weighing_id, move))
  }

  history
}

// ## Proposing

data MoveRow is Row { correction_id: Id<Corrections>, move: Move }

fn propose(
  scientist: Scientist,
  edit tx: Tx,
  harvest_id: Id<Harvests>,
  new: Proposal,
) -> Created<Details> {
  // What's saved is the caller's slips, with their preview of this harvest, which moves something.
  claim before save(harvest_id: harvest, slips: sent, reason: why, planned: saved) {
    harvest == harvest_id
      and new.asks_for(sent)
      and why == new.reason
      and last previews.plan(harvest_id: previewed, slips: named) returned made
      and previewed == harvest_id
      and named == sent
      and identical(saved, made)
      and not saved.moves.is_empty()
  }

  slips = new.list()
  planned = previews.plan(edit tx, harvest_id, slips)
  id = save(scientist, edit tx, harvest_id, slips, new.reason, planned)
  Created(details(edit tx, id))
}

fn save(
  scientist: Scientist,
  edit tx: Tx,
  harvest_id: Id<Harvests>,
  slips: [Slip],
  reason: Str,
  planned: Preview,
) -> Id<Corrections> {
  id = row.required(tx.execute_one<Id<Corrections>>("""
    insert into {access.corrections_to_add(scientist)} (harvest_id, slip, reason, totals, proposed_by)
    values ({harvest_id}, {slip_lists.to_column(slips)}, {reason}, {json.AsText(planned.totals)}, {scientist.id})
    returning id
    """))
  moves = planned.moves.map(move => MoveRow { correction_id: id, move })
  _ = tx.insert_all(access.moves_to_add(scientist), moves)
  id
}

// ## Trying slips out

data Tryout is Json {
  moves: List<ShownMove>,
  totals: ChangedTotals,
  steps: List<Step>,
  empty_plots: List<Text>,
}

fn try_out(_: Scientist, edit tx: Tx, harvest_id: Id<Harvests>, draft: Draft) -> Tryout {
  claim never uses Db.write

  Preview { moves, totals, steps, empty_plots } = previews.plan(edit tx, harvest_id, draft.list())
  Tryout { moves: shown_moves(edit tx, unsaved_moves(moves)), totals, steps, empty_plots }
}

fn unsaved_moves(moves: [Move]) -> sql.Rows<Move> {
  (ids, dismissals) = (moves.map(move => move.weighing_id), moves.map(move => move.dismissal_id))
  (from, to) = (moves.map(move => move.from_plot), moves.map(move => move.to_plot))
  """
    select * from unnest({ids}::bigint[], {from}::text[], {to}::text[], {dismissals}::bigint[])
      as unsaved (weighing_id, from_plot, to_plot, dismissal_id)
    """
}

// ## Reading

// A move, with what travels in it, and any dismissal that stood when it was proposed.
pub data ShownMove {
  weighing_id: Id<Weighings>,
  grams: Grams,
  from_plot: Text?,
  to_plot: Text?,
  samples: List<Text>,
  note_count: Int,
  dismissed_by: Int?,
  dismissal_reason: Text?,
}

pub ShownMove is Json { writes_null = true }
ShownMove is Row

pub data Details {
  correction: format.Flat<Correction>,
  is_stale: Bool,
  moves: List<ShownMove>,
  totals: ChangedTotals,
}

pub Details is Json
pub Details is row_ids.Searchable { skip totals }

pub fn details(edit tx: Tx, id: Id<Corrections>) -> Details {
  correction = find(edit tx, id)
  is_pending = correction.status == :pending
  current = if is_pending { previews.current(edit tx, correction) } else { none }
  Details {
    correction: format.Flat(correction),
    is_stale: is_pending and current is none,
    moves: shown_moves(edit tx, saved_moves(id)),
    totals: current?.totals else saved_totals(edit tx, id),
  }
}

fn shown_moves(edit tx: Tx, moves: sql.Rows<Move>) -> List<ShownMove> {
  tx.all<ShownMove>("""
    select move.weighing_id, weighing.grams, move.from_plot, move.to_plot,
      array(
        select sample.code from {access.samples()}
        where sample.weighing_id = weighing.id order by sample.code) as samples,
      (select count(*) from {access.notes()} where note.weighing_id = weighing.id) as note_count,
      dismissal.dismissed_by, dismissal.reason as dismissal_reason
    from {moves} as move join {access.weighings()} on weighing.id = move.weighing_id
      left join {access.dismissals()} on dismissal.id = move.dismissal_id
    order by move.weighing_id
    """)
}

fn saved_totals(edit tx: Tx, id: Id<Corrections>) -> ChangedTotals {
  saved =
    tx.one<json.AsText<ChangedTotals>>("select totals from {access.corrections()} where id = {id}")
  row.required(saved).value
}

fn show_correction(_: Person, edit tx: Tx, id: Id<Corrections>) -> Details { details(edit tx, id) }

data Filter is http.Query {
  harvest_id: Id<Harvests>? = none,
  weighing_id: Id<Weighings>? = none,
  status: Status? = none,
}

fn list_corrections(lister: Lister<Filter>) -> Page<Correction> {
  filter = lister.filter
  var rows = in_full()
  if filter.harvest_id is some(harvest_id) { rows = rows.where("harvest_id = {harvest_id}") }
  if filter.status is some(status) { rows = rows.where("status = {status}") }
  if filter.weighing_id is some(id) {
    rows = rows.where(
      "id in (select move.correction_id from {access.moves()} where move.weighing_id = {id})"
    )
  }

  db.page<Correction>(rows, "id", lister.wanted)
}
