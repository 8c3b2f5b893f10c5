// What a repair would do to a harvest, as the supervisor is shown it.
import json { Json }
import sql { Row }
import ./sheet { Sheet, Total, Totals, Weight }
import ./slip { Slip }

// A plot that's none means that the weight is off the plots.
pub data Move { weighing_id: Int, from_plot: Text?, to_plot: Text? }
pub Move is Row

pub data Change { before: Total, after: Total, change_grams: Int }

pub data ChangedTotals { varieties: Map<Text, Change>, off_plots: Change }
pub ChangedTotals is Json

// The moves are in the order of the sheet's weights.
pub data Preview { moves: List<Move>, totals: ChangedTotals }

pub fn Preview.of(slip: Slip, before: Sheet) -> Preview {
  after = slip.applied_to(before)
  Preview { moves: moves_between(before, after), totals: compare(before.totals(), after.totals()) }
}

spec fn is_on(sheet: Sheet, weight: Weight, plot: Text?) -> Bool {
  at = weight.stop else return plot is none
  sheet.stops.get(at) is some(stop) and plot == stop.label
}

spec fn Move.describes(self, before: Sheet, after: Sheet, index: Int) -> Bool {
  before.weights.get(index) is some(weight)
    and after.weights.get(index) is some(moved)
    and @weighing_id == weight.id
    and is_on(before, weight, @from_plot)
    and is_on(after, moved, @to_plot)
}

fn moves_between(before: Sheet, after: Sheet) -> List<Move> {
  require before.weights.size == after.weights.size

  // The moves are what's saved, so they have to be the whole difference and nothing else.
  claim every i, weight in before.weights {
    weight.stop == after.weights[i].stop or any move in result { move.describes(before, after, i) }
  }

  claim every move in result {
    any i, weight in before.weights {
      weight.stop != after.weights[i].stop and move.describes(before, after, i)
    }
  }

  var moves = List<Move>()
  for i, weight in before.weights {
    moved = after.weights[i]
    if moved.stop == weight.stop { continue }
    moves.push(Move {
      weighing_id: weight.id,
      from_plot: plot_of(before, weight),
      to_plot: plot_of(after, moved),
    })
  }

  moves
}

fn plot_of(sheet: Sheet, weight: Weight) -> Text? { sheet.stops[try weight.stop].label }

spec fn Change.shows(self, before: Total, after: Total) -> Bool {
  @before == before and @after == after and before.grams + @change_grams == after.grams
}

fn compare(before: Totals, after: Totals) -> ChangedTotals {
  claim result.off_plots.shows(before.off_plots, after.off_plots)
  claim every variety, total in before.varieties {
    result.varieties.get(variety) is some(change)
      and after.varieties.get(variety) is some(repaired)
      and change.shows(total, repaired)
  }

  var varieties = Map<Text, Change>()
  for variety, total in before.varieties {
    repaired = after.varieties.get(variety) else panic("a repair keeps the same stops")
    varieties[variety] = Change.between(total, repaired)
  }

  ChangedTotals { varieties, off_plots: Change.between(before.off_plots, after.off_plots) }
}

fn Change.between(before: Total, after: Total) -> Change {
  Change { before, after, change_grams: after.grams - before.grams }
}
