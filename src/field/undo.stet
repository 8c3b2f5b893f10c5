// Taking back an approved correction, by the moves that it made.
import ./repair { are_unshared, has_one_weight_per_stop }
import ./sheet { Sheet, Weight }
import ./slip { Fault, reached }

// This correction shouldn't have been approved.
pub data Undo { correction_id: Int }

// A plot that's none means that the weight was off the plots.
pub data PastMove { from_plot: Text?, to_plot: Text? }

// One correction's moves, by their weighings' ids.
pub type PastMoves = Map<Int, PastMove>

// A harvest's approved corrections, by their ids. It only needs those that an undo names.
pub type History = Map<Int, PastMoves>

// ## What an undo means
// These are for claims, and share no code with the repair.

pub spec fn Undo.makes_sense_on(self, sheet: Sheet, history: History) -> Bool {
  moves = history.get(@correction_id) else return false
  are_where_left(moves, sheet)
    and (every weight in sheet.weights { @rightful_stop(sheet, weight, history) != -1 })
    and every i, one in sheet.weights {
      every j, other in sheet.weights {
        i == j
          or @rightful_stop(sheet, one, history) is none
          or @rightful_stop(sheet, one, history) != @rightful_stop(sheet, other, history)
      }
    }
}

spec fn are_where_left(moves: PastMoves, sheet: Sheet) -> Bool {
  (every id, _ in moves {
    any weight in sheet.weights { weight.id == id }
  })
    and every weight in sheet.weights {
      if moves.get(weight.id) is some(move) { sheet.label_at(weight.stop) == move.to_plot }
    }
}

pub spec fn Undo.covers(self, sheet: Sheet, stop: Int, history: History) -> Bool {
  moves = history.get(@correction_id) else return false
  label = sheet.label_at(stop) else return false
  any _, move in moves { move.from_plot == label or move.to_plot == label }
}

// This is -1 if the weight came from a plot that's no longer on the route.
pub spec fn Undo.rightful_stop(self, sheet: Sheet, weight: Weight, history: History) -> Int? {
  moves = history.get(@correction_id) else return weight.stop
  move = moves.get(weight.id) else return weight.stop
  reached(sheet, try move.from_plot)
}

// Whatever a correction did, if nothing has changed since, it can be undone, and that leaves every
// weight where it was before.
pub proof fn undo_restores_the_sheet(undo: Undo, before: Sheet, after: Sheet, history: History) {
  require after.stops == before.stops and after.weights.size == before.weights.size
  require every at, stop in before.stops { reached(before, stop.label) == at }
  require has_one_weight_per_stop(before.weights)
  require history.get(undo.correction_id) is some(moves) and are_between(moves, before, after)
  claim undo.makes_sense_on(after, history)
  claim every i, weight in after.weights {
    undo.rightful_stop(after, weight, history) == before.weights[i].stop
  }
}

spec fn are_between(moves: PastMoves, before: Sheet, after: Sheet) -> Bool {
  (every id, _ in moves {
    any weight in after.weights { weight.id == id }
  })
    and every i, weight in before.weights {
      after.weights.get(i) is some(moved)
        and moved.id == weight.id
        and if moves.get(weight.id) is some(move) {
          move.from_plot == before.label_at(weight.stop)
            and move.to_plot == after.label_at(moved.stop)
        } else {
          moved.stop == weight.stop
        }
    }
}

// ## Repairing it

// Returns the stop that each of the sheet's weights is on once the correction is taken back.
pub fn Undo.restored_stops(self, sheet: Sheet, history: History) -> List<Size?> {
  claim succeeds == @makes_sense_on(sheet, history)
  claim (fails Fault.not_approved) == not history.has(@correction_id)
  claim (fails Fault.moved_since)
    == (history.get(@correction_id) is some(made) and not are_where_left(made, sheet))

  claim if succeeds { result.size == sheet.weights.size and are_unshared(result) }
  claim if succeeds {
    every i, weight in sheet.weights { result[i] == @rightful_stop(sheet, weight, history) }
  }

  // It puts back all of the weights that the correction moved, and moves no other.
  claim if succeeds and history.get(@correction_id) is some(made) {
    (every id, move in made {
      any i, weight in sheet.weights {
        weight.id == id and sheet.label_at(result[i]) == move.from_plot
      }
    }) and every i, weight in sheet.weights { made.has(weight.id) or result[i] == weight.stop }
  }

  moves = history.get(@correction_id) else fail Fault.not_approved
  if has_moved_since(moves, sheet) { fail Fault.moved_since }

  positions = positions_by_label(sheet)
  stops: List<Size?> = sheet.weights.map(weight => {
    move = moves.get(weight.id) else return weight.stop
    label = move.from_plot else return none
    some(positions.get(label) else fail Fault.not_a_stop(label))
  })

  if first_shared(stops) is some(stop) { fail Fault.plot_taken(sheet.stops[stop].label) }
  stops
}

fn has_moved_since(moves: PastMoves, sheet: Sheet) -> Bool {
  claim result == not are_where_left(moves, sheet)

  ids: Set<Int> = Set.of(sheet.weights.map(weight => weight.id))
  moves.any((id, _) => not ids.has(id))
    or sheet.weights.any(
      weight => moves.get(weight.id) is some(move) and sheet.plot_of(weight) != move.to_plot
    )
}

// An undo can name every plot, so searching the route for each would be too slow.
fn positions_by_label(sheet: Sheet) -> Map<Text, Size> {
  claim every label: Text { (result.get(label) else -1) == reached(sheet, label) }

  var positions = Map<Text, Size>()
  for at, stop in sheet.stops {
    if not positions.has(stop.label) { positions[stop.label] = at }
  }

  positions
}

fn first_shared(stops: [Size?]) -> Size? {
  claim (result is none) == are_unshared(stops)

  var taken = Set<Size>()
  for i, stop in stops {
    invariant every seen in taken {
      any earlier in 0..i { stops[earlier] == seen }
    }

    at = stop else continue
    if taken.has(at) { return at }
    taken.add(at)
  }

  none
}
