// A saved correction, and how to load it. src/proposals.stet adds one, and src/decisions.stet
// decides it.
import error
import json { Json }
import sql { Row }
import server/db { Tx }
import server/row
import server/row_ids { Id }
import ./access { Corrections, Harvests }
import ./field/move { Move }
import ./field/preview { ChangedTotals }
import ./field/slip { Slip }
import ./field/undo { History }
import ./slip_lists

pub type Status = pending | approved | rejected | withdrawn
pub Status is Json
pub Status is Row

pub data Correction {
  id: Id<Corrections>,
  harvest_id: Id<Harvests>,
  slip: json.AsText<Slip>?,  // if it has just one
  slips: json.AsText<List<Slip>>,
  reason: Text,
  status: Status,
  proposed_by: Int,
  proposed_at: Moment,
  decided_by: Int?,
  decided_at: Moment?,
  rejection_reason: Text?,
}

pub Correction is Json { writes_null = true }
pub Correction is Row

pub Correction is row_ids.Searchable {
  skip slip
  skip slips
}

pub fn in_full() -> sql.Rows<Correction> {
  """
    select id, harvest_id, reason, status, proposed_by, proposed_at, decided_by, decided_at,
      rejection_reason, {slip_lists.from_column}
    from {access.corrections()}
    """
}

// Fails with 404 if there's no such correction.
pub fn find(edit tx: Tx, id: Id<Corrections>) -> Correction {
  error.found(tx.find<Correction>(in_full(), id))
}

pub fn moves_of(edit tx: Tx, id: Id<Corrections>) -> List<Move> {
  tx.all<Move>("select * from {saved_moves(id)} order by weighing_id")
}

pub fn saved_moves(id: Id<Corrections>) -> sql.Rows<Move> {
  "select * from {access.moves()} where correction_id = {id}"
}

// As they were proposed, or as of the approval if there has been one.
pub fn saved_totals(edit tx: Tx, id: Id<Corrections>) -> ChangedTotals {
  saved =
    tx.one<json.AsText<ChangedTotals>>("select totals from {access.corrections()} where id = {id}")
  row.required(saved).value
}

// Loads the moves of each correction that these slips undo, if it's an approved one of this
// harvest.
pub fn history_for(edit tx: Tx, harvest_id: Id<Harvests>, slips: [Slip]) -> History {
  var history = History()
  for slip in slips {
    :undo(undoing) = slip else continue
    if history.has(undoing.correction_id) { continue }
    id = tx.one<Id<Corrections>>("""
      select id from {access.corrections()}
      where id = {undoing.correction_id} and harvest_id = {harvest_id} and status = {Status.approved}
      """)
      else continue

    history[undoing.correction_id] = Map.of(moves_of(edit tx, id), move => (move.weighing_id, move))
  }

  history
}
