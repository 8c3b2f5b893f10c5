// Taking back an approved correction, by the moves that it made.
import ./fault { Fault }
import ./move { Move }
import ./sheet { Sheet, Weight, has_one_weight_per_stop, positions_by_label }

// This correction shouldn't have been approved.
pub data Undo { correction_id: Int }

// One correction's moves, by their weighings' ids.
pub type Moves = Map<Int, Move>

// A harvest's approved corrections, by their ids. It only needs those that an undo names.
pub type History = Map<Int, Moves>

// ## What an undo means
// These are for claims, and share no code with the repair.

pub spec fn Undo.makes_sense_on(self, sheet: Sheet, history: History) -> Bool {
  moves = history.get(@correction_id) else return false
  put_back =
    sheet.weights.map(weight => Weight { ..weight, stop: @rightful_stop(sheet, weight, history) })
  are_where_left(moves, sheet)
    and came_from_stops(moves, sheet)
    and has_one_weight_per_stop(put_back)
}

spec fn are_where_left(moves: Moves, sheet: Sheet) -> Bool {
  (every id, _ in moves {
    any weight in sheet.weights { weight.id == id }
  })
    and every weight in sheet.weights {
      if moves.get(weight.id) is some(move) { sheet.label_at(weight.stop) == move.to_plot }
    }
}

// A plot that a weight came from may have left the route since.
spec fn came_from_stops(moves: Moves, sheet: Sheet) -> Bool {
  every weight in sheet.weights {
    if moves.get(weight.id) is some(move) and move.from_plot is some(label) {
      sheet.reached(label) is not none
    }
  }
}

pub spec fn Undo.covers(self, sheet: Sheet, stop: Int, history: History) -> Bool {
  moves = history.get(@correction_id) else return false
  label = sheet.label_at(stop) else return false
  any _, move in moves { move.from_plot == label or move.to_plot == label }
}

// This only means something if the undo makes sense.
pub spec fn Undo.rightful_stop(self, sheet: Sheet, weight: Weight, history: History) -> Int? {
  moves = history.get(@correction_id) else return weight.stop
  move = moves.get(weight.id) else return weight.stop
  sheet.reached(try move.from_plot)
}

// Whatever a correction did, if nothing has changed since, it can be undone, and that leaves every
// weight where it was before.
pub proof fn undo_restores_the_sheet(undo: Undo, before: Sheet, after: Sheet, history: History) {
  require after.stops == before.stops and after.weights.size == before.weights.size
  require every at, stop in before.stops { before.reached(stop.label) == at }
  require has_one_weight_per_stop(before.weights)
  require history.get(undo.correction_id) is some(moves) and are_between(moves, before, after)
  claim undo.makes_sense_on(after, history)
  claim every i, weight in after.weights {
    undo.rightful_stop(after, weight, history) == before.weights[i].stop
  }
}

spec fn are_between(moves: Moves, before: Sheet, after: Sheet) -> Bool {
  (every id, _ in moves {
    any weight in after.weights { weight.id == id }
  })
    and every i, weight in before.weights {
      after.weights.get(i) is some(moved)
        and moved.id == weight.id
        and if moves.get(weight.id) is some(move) {
          move.from_plot == before.label_at(weight.stop)
            and move.to_plot == after.label_at(moved.stop)
        } else {
          moved.stop == weight.stop
        }
    }
}

// ## Repairing it

pub fn Undo.applied_to(self, sheet: Sheet, history: History) -> Sheet {
  claim succeeds == @makes_sense_on(sheet, history)
  claim (fails Fault.not_approved) == not history.has(@correction_id)
  claim (fails Fault.moved_since)
    == (history.get(@correction_id) is some(made) and not are_where_left(made, sheet))

  claim if succeeds {
    result.has_same_values_as(sheet) and has_one_weight_per_stop(result.weights)
  }

  claim if succeeds {
    every i, weight in sheet.weights {
      result.weights[i].stop == @rightful_stop(sheet, weight, history)
    }
  }

  // It puts back all of the weights that the correction moved, and moves no other.
  claim if succeeds and history.get(@correction_id) is some(made) {
    (every id, move in made {
      any i, weight in sheet.weights {
        weight.id == id and sheet.label_at(result.weights[i].stop) == move.from_plot
      }
    })
      and every i, weight in sheet.weights {
        made.has(weight.id) or result.weights[i].stop == weight.stop
      }
  }

  moves = history.get(@correction_id) else fail Fault.not_approved
  if has_moved_since(moves, sheet) { fail Fault.moved_since }

  positions = positions_by_label(sheet.stops)
  weights = sheet.weights.map(weight => {
    move = moves.get(weight.id) else return weight
    stop = move.from_plot.map(label => positions.get(label) else fail Fault.not_a_stop(label))
    Weight { ..weight, stop }
  })

  if first_shared_stop(weights) is some(stop) { fail Fault.plot_taken(sheet.stops[stop].label) }
  Sheet { stops: sheet.stops, weights }
}

fn has_moved_since(moves: Moves, sheet: Sheet) -> Bool {
  claim result == not are_where_left(moves, sheet)

  ids: Set<Int> = Set.of(sheet.weights.map(weight => weight.id))
  moves.any((id, _) => not ids.has(id))
    or sheet.weights.any(
      weight => moves.get(weight.id) is some(move) and sheet.plot_of(weight) != move.to_plot
    )
}

fn first_shared_stop(weights: [Weight]) -> Size? {
  claim (result is none) == has_one_weight_per_stop(weights)

  var taken = Set<Size>()
  for i, weight in weights {
    invariant every seen in taken {
      any earlier in 0..i { weights[earlier].stop == seen }
    }

    at = weight.stop else continue
    if taken.has(at) { return at }
    taken.add(at)
  }

  none
}
