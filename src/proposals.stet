// A scientist tries slips out, and proposes a correction. Nothing here moves a weight.
import json { Json }
import sql { Row }
import server/db { Db, Tx }
import server/http { Created }
import server/row
import server/row_ids { Id }
import server/verbs { Verbs }
import ./access { Bearer, Corrections, Harvests, Scientist }
import ./correction_views { Details, ShownMove, details, shown_moves }
import ./field/move { Move }
import ./field/preview { ChangedTotals, Preview }
import ./field/sequence { Step }
import ./field/slip { Slip }
import ./previews
import ./slip_lists { Draft, Proposal }

pub fn add_routes(edit router: http.Router<Bearer>) {
  router.change("POST /harvests/:harvest_id/corrections", propose)
  router.query("POST /harvests/:harvest_id/preview", try_out)
}

// ## Proposing

data MoveRow is Row { correction_id: Id<Corrections>, move: Move }

fn propose(
  scientist: Scientist,
  edit tx: Tx,
  harvest_id: Id<Harvests>,
  new: Proposal,
) -> Created<Details> {
  // What's saved is the caller's slips, with their preview of this harvest, which moves something.
  claim before save(harvest_id: harvest, slips: sent, reason: why, planned: saved) {
    harvest == harvest_id
      and new.asks_for(sent)
      and why == new.reason
      and last previews.plan(harvest_id: previewed, slips: named) returned made
      and previewed == harvest_id
      and named == sent
      and identical(saved, made)
      and not saved.moves.is_empty()
  }

  slips = new.list()
  planned = previews.plan(edit tx, harvest_id, slips)
  id = save(scientist, edit tx, harvest_id, slips, new.reason, planned)
  Created(details(edit tx, id))
}

fn save(
  scientist: Scientist,
  edit tx: Tx,
  harvest_id: Id<Harvests>,
  slips: [Slip],
  reason: Str,
  planned: Preview,
) -> Id<Corrections> {
  id = row.required(tx.execute_one<Id<Corrections>>("""
    insert into {access.corrections_to_add(scientist)} (harvest_id, slip, reason, totals, proposed_by)
    values ({harvest_id}, {slip_lists.to_column(slips)}, {reason}, {json.AsText(planned.totals)}, {scientist.id})
    returning id
    """))
  moves = planned.moves.map(move => MoveRow { correction_id: id, move })
  _ = tx.insert_all(access.moves_to_add(scientist), moves)
  id
}

// ## Trying slips out

data Tryout is Json {
  moves: List<ShownMove>,
  totals: ChangedTotals,
  steps: List<Step>,
  empty_plots: List<Text>,
}

fn try_out(_: Scientist, edit tx: Tx, harvest_id: Id<Harvests>, draft: Draft) -> Tryout {
  claim never uses Db.write

  Preview { moves, totals, steps, empty_plots } = previews.plan(edit tx, harvest_id, draft.list())
  Tryout { moves: shown_moves(edit tx, unsaved_moves(moves)), totals, steps, empty_plots }
}

fn unsaved_moves(moves: [Move]) -> sql.Rows<Move> {
  (ids, dismissals) = (moves.map(move => move.weighing_id), moves.map(move => move.dismissal_id))
  (from, to) = (moves.map(move => move.from_plot), moves.map(move => move.to_plot))
  """
    select * from unnest({ids}::bigint[], {from}::text[], {to}::text[], {dismissals}::bigint[])
      as unsaved (weighing_id, from_plot, to_plot, dismissal_id)
    """
}
