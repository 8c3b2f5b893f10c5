// Works out what slips would do to a harvest as it is now. Nothing here writes.
import server/db { Tx }
import server/row_ids { Id }
import ./access { Harvests }
import ./corrections { Correction }
import ./field/preview { Preview }
import ./field/sheet { Sheet }
import ./field/slip { Slip }
import ./field/undo { History }
import ./harvests
import ./refusals

// All that some slips are judged on.
data Basis { sheet: Sheet, history: History }

fn basis_for(edit tx: Tx, harvest_id: Id<Harvests>, slips: [Slip]) -> Basis {
  claim if succeeds {
    last harvests.sheet_of(id: loaded) returned sheet
      and loaded == harvest_id
      and identical(result.sheet, sheet)
      and last corrections.history_for(harvest_id: searched, slips: named) returned history
      and searched == harvest_id
      and named == slips
      and identical(result.history, history)
  }

  sheet = harvests.sheet_of(edit tx, harvest_id)
  Basis { sheet, history: corrections.history_for(edit tx, harvest_id, slips) }
}

// Previews slips that a caller has sent, or fails with the refusal for them.
pub fn plan(edit tx: Tx, harvest_id: Id<Harvests>, slips: [Slip]) -> Preview {
  claim if succeeds {
    last basis_for(harvest_id: loaded, slips: named) returned basis
      and loaded == harvest_id
      and named == slips
      and identical(result, Preview.of(slips, basis.sheet, basis.history))
  }

  _ = harvests.find(edit tx, harvest_id)
  Basis { sheet, history } = basis_for(edit tx, harvest_id, slips)
  planned = Preview.of(slips, sheet, history) catch refusal {
    fail refusals.of_slips(refusal, slips.size)
  }

  if planned.moves.is_empty() { fail refusals.nothing_moves() }
  planned
}

// Works a pending correction out afresh. Returns none if it's stale, which means that it would no
// longer make just the moves that were proposed, against the same dismissal or lack of one.
pub fn current(edit tx: Tx, correction: Correction) -> Preview? {
  // A preview has just the proposed moves, and one that's still right is never called stale.
  claim if succeeds {
    last basis_for(harvest_id: loaded, slips: named) returned basis
      and loaded == correction.harvest_id
      and named == correction.slips.value
      and last corrections.moves_of(id: asked) returned proposed
      and asked == correction.id
      and if result is some(fresh) {
        identical(fresh, Preview.of(named, basis.sheet, basis.history)) and fresh.moves == proposed
      } else {
        Preview.unless_stale(named, basis.sheet, basis.history, proposed) is none
      }
  }

  slips = correction.slips.value
  Basis { sheet, history } = basis_for(edit tx, correction.harvest_id, slips)
  Preview.unless_stale(slips, sheet, history, corrections.moves_of(edit tx, correction.id))
}
