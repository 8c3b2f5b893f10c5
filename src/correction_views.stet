// Anyone can list corrections, and read one with its preview.
import format
import json { Json }
import sql { Row }
import server/db { Page, Tx }
import server/http
import server/row_ids { Id }
import server/verbs { Verbs }
import ./access { Bearer, Corrections, Harvests, Person, Weighings }
import ./corrections { Correction, Status }
import ./field/move { Move }
import ./field/preview { ChangedTotals }
import ./field/sheet { Grams }
import ./lists { Lister }
import ./previews

pub fn add_routes(edit router: http.Router<Bearer>) {
  router.read("GET /corrections", list_corrections)
  router.query("GET /corrections/:id", show_correction)
}

// A move, with what travels in it, and any dismissal that stood when it was proposed.
pub data ShownMove {
  weighing_id: Id<Weighings>,
  grams: Grams,
  from_plot: Text?,
  to_plot: Text?,
  samples: List<Text>,
  note_count: Int,
  dismissed_by: Int?,
  dismissal_reason: Text?,
}

pub ShownMove is Json { writes_null = true }
ShownMove is Row

pub data Details {
  correction: format.Flat<Correction>,
  is_stale: Bool,
  moves: List<ShownMove>,
  totals: ChangedTotals,
}

pub Details is Json
pub Details is row_ids.Searchable { skip totals }

pub fn details(edit tx: Tx, id: Id<Corrections>) -> Details {
  correction = corrections.find(edit tx, id)
  is_pending = correction.status == :pending
  current = if is_pending { previews.current(edit tx, correction) } else { none }
  Details {
    correction: format.Flat(correction),
    is_stale: is_pending and current is none,
    moves: shown_moves(edit tx, corrections.saved_moves(id)),
    totals: current?.totals else corrections.saved_totals(edit tx, id),
  }
}

pub fn shown_moves(edit tx: Tx, moves: sql.Rows<Move>) -> List<ShownMove> {
  tx.all<ShownMove>("""
    select move.weighing_id, weighing.grams, move.from_plot, move.to_plot,
      array(
        select sample.code from {access.samples()}
        where sample.weighing_id = weighing.id order by sample.code) as samples,
      (select count(*) from {access.notes()} where note.weighing_id = weighing.id) as note_count,
      dismissal.dismissed_by, dismissal.reason as dismissal_reason
    from {moves} as move join {access.weighings()} on weighing.id = move.weighing_id
      left join {access.dismissals()} on dismissal.id = move.dismissal_id
    order by move.weighing_id
    """)
}

fn show_correction(_: Person, edit tx: Tx, id: Id<Corrections>) -> Details { details(edit tx, id) }

data Filter is http.Query {
  harvest_id: Id<Harvests>? = none,
  weighing_id: Id<Weighings>? = none,
  status: Status? = none,
}

fn list_corrections(lister: Lister<Filter>) -> Page<Correction> {
  filter = lister.filter
  var rows = corrections.in_full()
  if filter.harvest_id is some(harvest_id) { rows = rows.where("harvest_id = {harvest_id}") }
  if filter.status is some(status) { rows = rows.where("status = {status}") }
  if filter.weighing_id is some(id) {
    rows = rows.where(
      "id in (select move.correction_id from {access.moves()} where move.weighing_id = {id})"
    )
  }

  db.page<Correction>(rows, "id", lister.wanted)
}
