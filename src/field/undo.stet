// Taking back an approved correction, by the moves that it made.
import ./sheet { Sheet, Weight }
import ./slip { Fault, reached }

// This correction shouldn't have been approved.
pub data Undo { correction_id: Int }

// A plot that's none means that the weight was off the plots.
pub data PastMove { from_plot: Text?, to_plot: Text? }

// One correction's moves, by their weighings' ids.
pub type PastMoves = Map<Int, PastMove>

// A harvest's approved corrections, by their ids. It only needs those that an undo names.
pub type History = Map<Int, PastMoves>

// ## What an undo means
// These are for claims, and share no code with the repair.

pub spec fn Undo.makes_sense_on(self, sheet: Sheet, history: History) -> Bool {
  moves = history.get(@correction_id) else return false
  are_where_left(moves, sheet)
    and (every weight in sheet.weights { @rightful_stop(sheet, weight, history) != -1 })
    and every i, one in sheet.weights {
      every j, other in sheet.weights {
        i == j
          or @rightful_stop(sheet, one, history) is none
          or @rightful_stop(sheet, one, history) != @rightful_stop(sheet, other, history)
      }
    }
}

spec fn are_where_left(moves: PastMoves, sheet: Sheet) -> Bool {
  (every id, _ in moves {
    any weight in sheet.weights { weight.id == id }
  })
    and every weight in sheet.weights {
      if moves.get(weight.id) is some(move) { sheet.label_at(weight.stop) == move.to_plot }
    }
}

pub spec fn Undo.covers(self, sheet: Sheet, stop: Int, history: History) -> Bool {
  moves = history.get(@correction_id) else return false
  label = sheet.label_at(stop) else return false
  any _, move in moves { move.from_plot == label or move.to_plot == label }
}

// This is -1 if the weight came from a plot that's no longer on the route.
pub spec fn Undo.rightful_stop(self, sheet: Sheet, weight: Weight, history: History) -> Int? {
  moves = history.get(@correction_id) else return weight.stop
  move = moves.get(weight.id) else return weight.stop
  reached(sheet, try move.from_plot)
}

// ## Repairing it

// Returns the stop that each of the sheet's weights is on once the correction is taken back.
pub fn Undo.restored_stops(self, sheet: Sheet, history: History) -> List<Size?> {
  moves = history.get(@correction_id) else fail Fault.not_approved
  if has_moved_since(moves, sheet) { fail Fault.moved_since }

  positions = positions_by_label(sheet)
  stops: List<Size?> = sheet.weights.map(weight => {
    move = moves.get(weight.id) else return weight.stop
    label = move.from_plot else return none
    some(positions.get(label) else fail Fault.not_a_stop(label))
  })

  if first_shared(stops) is some(stop) { fail Fault.plot_taken(sheet.stops[stop].label) }
  stops
}

fn has_moved_since(moves: PastMoves, sheet: Sheet) -> Bool {
  ids: Set<Int> = Set.of(sheet.weights.map(weight => weight.id))
  moves.any((id, _) => not ids.has(id))
    or sheet.weights.any(
      weight => moves.get(weight.id) is some(move) and sheet.plot_of(weight) != move.to_plot
    )
}

// An undo can name every plot, so searching the route for each would be too slow.
fn positions_by_label(sheet: Sheet) -> Map<Text, Size> {
  var positions = Map<Text, Size>()
  for at, stop in sheet.stops {
    if not positions.has(stop.label) { positions[stop.label] = at }
  }

  positions
}

fn first_shared(stops: [Size?]) -> Size? {
  var taken = Set<Size>()
  for stop in stops {
    at = stop else continue
    if taken.has(at) { return at }
    taken.add(at)
  }

  none
}
