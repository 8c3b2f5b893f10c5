// What a repair would do to a harvest, as the supervisor is shown it.
import json { Json }
import ./move { Move }
import ./sequence { Step, are_allowed, is_covered, one_by_one }
import ./sheet { Sheet, Total, Totals }
import ./slip { Slip }
import ./undo { History }

pub data Change { before: Total, after: Total, change_grams: Int }

pub data ChangedTotals { varieties: Map<Text, Change>, off_plots: Change }
pub ChangedTotals is Json

// The moves are in the order of the sheet's weights.
pub data Preview {
  moves: List<Move>,
  totals: ChangedTotals,
  steps: List<Step>,
  empty_plots: List<Text>,
}

pub fn Preview.of(slips: [Slip], before: Sheet, history: History) -> Preview {
  claim succeeds == are_allowed(slips, before, history)

  // Each weight that the slips say is on the wrong plot has a move, and there are no others.
  claim if succeeds {
    every i, weight in before.weights {
      weight.stop == one_by_one(slips, before, history).weights[i].stop
        or any move in result.moves {
          move.describes(before, one_by_one(slips, before, history), i)
        }
    }
  }

  claim if succeeds {
    every move in result.moves {
      any i, weight in before.weights {
        weight.stop != one_by_one(slips, before, history).weights[i].stop
          and move.describes(before, one_by_one(slips, before, history), i)
      }
    }
  }

  // Whatever the slips mean, no plot that the scientist didn't mark loses or gains a weight.
  claim if succeeds {
    every move in result.moves {
      is_marked(move.from_plot, slips, before, history)
        and is_marked(move.to_plot, slips, before, history)
    }
  }

  // No dismissed weight is moved without naming its dismissal, and no move names any other.
  claim if succeeds {
    every move in result.moves {
      every weight in before.weights {
        weight.id != move.weighing_id or move.dismissal_id == weight.dismissal_id
      }
    }
  }

  // No weight is told to go to two places, or shown twice.
  claim if succeeds { moves_each_once(result.moves) }

  // Each variety is shown, with its weights as they are and as the slips say they should be.
  claim if succeeds {
    every stop in before.stops { result.totals.varieties.has(stop.variety) }
  }

  claim if succeeds {
    every variety, change in result.totals.varieties {
      change.is_for(variety, slips, before, history)
    }
  }

  claim if succeeds { result.totals.off_plots.is_for(none, slips, before, history) }

  sequence.Outcome { sheet: after, steps } = sequence.apply(slips, before, history)
  Preview {
    moves: moves_between(before, after),
    totals: compare(before.totals(), after.totals()),
    steps,
    empty_plots: after.empty_plots(),
  }
}

// Returns none if the slips would now be refused, or would make other moves than were proposed.
pub fn Preview.unless_stale(
  slips: [Slip],
  sheet: Sheet,
  history: History,
  proposed: [Move],
) -> Preview? {
  claim if result is some(fresh) {
    identical(fresh, Preview.of(slips, sheet, history)) and fresh.moves == proposed
  }

  claim (result is not none)
    == (are_allowed(slips, sheet, history) and Preview.of(slips, sheet, history).moves == proposed)

  current = Preview.of(slips, sheet, history) catch _ { return none }
  if current.moves == proposed { current } else { none }
}

spec fn moves_each_once(moves: [Move]) -> Bool {
  every i, one in moves {
    every j, other in moves { i == j or one.weighing_id != other.weighing_id }
  }
}

spec fn is_marked(plot: Text?, slips: [Slip], sheet: Sheet, history: History) -> Bool {
  plot is none
    or any at, stop in sheet.stops { plot == stop.label and is_covered(at, slips, sheet, history) }
}

spec fn Change.is_for(self, variety: Text?, slips: [Slip], sheet: Sheet, history: History) -> Bool {
  sheet.has_total(variety, @before)
    and one_by_one(slips, sheet, history).has_total(variety, @after)
    and @change_grams == @after.grams - @before.grams
}

fn moves_between(before: Sheet, after: Sheet) -> List<Move> {
  require before.weights.size == after.weights.size

  // The moves are what's saved, so they have to be the whole difference and nothing else.
  claim every i, weight in before.weights {
    weight.stop == after.weights[i].stop or any move in result { move.describes(before, after, i) }
  }

  claim every move in result {
    any i, weight in before.weights {
      weight.stop != after.weights[i].stop and move.describes(before, after, i)
    }
  }

  claim moves_each_once(result)

  var moves = List<Move>()
  for i, weight in before.weights {
    invariant every move in moves {
      any earlier in 0..i { move.weighing_id == before.weights[earlier].id }
    }

    moved = after.weights[i]
    if moved.stop == weight.stop { continue }
    moves.push(Move {
      weighing_id: weight.id,
      from_plot: before.plot_of(weight),
      to_plot: after.plot_of(moved),
      dismissal_id: weight.dismissal_id,
    })
  }

  moves
}

spec fn Change.shows(self, before: Total, after: Total) -> Bool {
  @before == before and @after == after and before.grams + @change_grams == after.grams
}

fn compare(before: Totals, after: Totals) -> ChangedTotals {
  claim result.off_plots.shows(before.off_plots, after.off_plots)
  claim every variety, _ in result.varieties { before.varieties.has(variety) }
  claim every variety, total in before.varieties {
    result.varieties.get(variety) is some(change)
      and after.varieties.get(variety) is some(repaired)
      and change.shows(total, repaired)
  }

  var varieties = Map<Text, Change>()
  for variety, total in before.varieties {
    repaired = after.varieties.get(variety) else panic("a repair keeps the same stops")
    varieties[variety] = Change.between(total, repaired)
  }

  ChangedTotals { varieties, off_plots: Change.between(before.off_plots, after.off_plots) }
}

fn Change.between(before: Total, after: Total) -> Change {
  Change { before, after, change_grams: after.grams - before.grams }
}
