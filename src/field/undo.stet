// Taking back an approved correction, by the moves that it made.
import ./sheet { Sheet }
import ./slip { Fault }

// This correction shouldn't have been approved.
pub data Undo { correction_id: Int }

// A plot that's none means that the weight was off the plots.
pub data PastMove { from_plot: Text?, to_plot: Text? }

// One correction's moves, by their weighings' ids.
pub type PastMoves = Map<Int, PastMove>

// A harvest's approved corrections, by their ids. It only needs those that an undo names.
pub type History = Map<Int, PastMoves>

// Returns the stop that each of the sheet's weights is on once the correction is taken back.
pub fn Undo.restored_stops(self, sheet: Sheet, history: History) -> List<Size?> {
  moves = history.get(@correction_id) else fail Fault.not_approved
  if has_moved_since(moves, sheet) { fail Fault.moved_since }

  positions = positions_by_label(sheet)
  stops: List<Size?> = sheet.weights.map(weight => {
    move = moves.get(weight.id) else return weight.stop
    label = move.from_plot else return none
    some(positions.get(label) else fail Fault.not_a_stop(label))
  })

  if first_shared(stops) is some(stop) { fail Fault.plot_taken(sheet.stops[stop].label) }
  stops
}

fn has_moved_since(moves: PastMoves, sheet: Sheet) -> Bool {
  ids: Set<Int> = Set.of(sheet.weights.map(weight => weight.id))
  moves.any((id, _) => not ids.has(id))
    or sheet.weights.any(
      weight => moves.get(weight.id) is some(move) and sheet.plot_of(weight) != move.to_plot
    )
}

// An undo can name every plot, so searching the route for each would be too slow.
fn positions_by_label(sheet: Sheet) -> Map<Text, Size> {
  var positions = Map<Text, Size>()
  for at, stop in sheet.stops {
    if not positions.has(stop.label) { positions[stop.label] = at }
  }

  positions
}

fn first_shared(stops: [Size?]) -> Size? {
  var taken = Set<Size>()
  for stop in stops {
    at = stop else continue
    if taken.has(at) { return at }
    taken.add(at)
  }

  none
}
