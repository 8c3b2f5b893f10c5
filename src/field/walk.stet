// The order in which a recorder visits a trial's plots.
import json { Json }
import ../words { Name }
import ./layout { Layout, Plot }

pub type Walk = back_and_forth(BackAndForth) | listed(Listed)
pub Walk is Json { tag = :member("kind") }

// Along one row from a corner, back along the next, and so on through the whole trial. Nobody walks
// a row that has only borders.
pub data BackAndForth { start: Corner }

// Any other route. It may leave plots out.
pub data Listed { plots: List<Name> }

pub table Corner | is_bottom: Bool | is_right: Bool {
  top_left       | false           | false
  top_right      | false           | true
  bottom_left    | true            | false
  bottom_right   | true            | true
}

pub type Fault = unknown_plot(Text) | visited_twice(Text) | nothing_to_weigh

spec fn plot_count(rows: [List<Plot>]) -> Int { rows.sum(plots => plots.size) }

// How many plots someone who walks back and forth from `start` has passed on reaching this one.
spec fn plots_before(rows: Layout, start: Corner, row: Int, column: Int) -> Int {
  if not (0 <= row < rows.size) { return 0 }
  walked = if start is :top_left | :top_right { rows[..row] } else { rows[row + 1..] }
  is_rightward = (start is :top_left | :bottom_left) == (walked.size % 2 == 0)
  plot_count(walked) + if is_rightward { column } else { rows[row].size - 1 - column }
}

spec fn is_back_and_forth(route: [Plot], rows: Layout, start: Corner) -> Bool {
  route.size == plot_count(rows) and every row, plots in rows {
    every column, plot in plots { route.get(plots_before(rows, start, row, column)) == plot }
  }
}

spec fn has_only_borders(plots: [Plot]) -> Bool {
  every plot in plots { plot.variety is none }
}

spec fn is_as_listed(route: [Plot], rows: Layout, labels: [Name]) -> Bool {
  route.size == labels.size and every at, plot in route {
    plot.label == labels[at] and any plots in rows { plots.has(plot) }
  }
}

spec fn are_different_plots(rows: Layout, labels: [Name]) -> Bool {
  every at, label in labels {
    not labels[..at].has(label) and any plots in rows {
      any plot in plots { plot.label == label }
    }
  }
}

spec fn has_plot_to_weigh(rows: Layout, labels: [Name]) -> Bool {
  any label in labels {
    every plots in rows {
      every plot in plots { plot.label != label or plot.variety is not none }
    }
  }
}

// Returns the plots in walking order, with any border plots that are passed on the way.
pub fn Walk.route(self, rows: Layout) -> List<Plot> {
  claim if self is :back_and_forth(walk) {
    succeeds
      and is_back_and_forth(result, rows.filter(plots => not has_only_borders(plots)), walk.start)
  }

  claim if self is :listed(walk) and succeeds {
    are_different_plots(rows, walk.plots) and is_as_listed(result, rows, walk.plots)
  }

  claim if self is :listed(walk) and fails {
    not (are_different_plots(rows, walk.plots) and has_plot_to_weigh(rows, walk.plots))
  }

  match self {
    :back_and_forth(walk) =>
      back_and_forth(rows.filter(plots => plots.any(plot => plot.variety is not none)), walk.start)
    :listed(walk) => listed(rows, walk.plots)
  }
}

// Wherever a row of borders is added, the recorder reaches the same plots in the same order.
pub proof fn borders_never_turn_a_route(walk: Walk, rows: Layout, ringed: Layout, at: Size) {
  require walk is :back_and_forth(_) and at < ringed.size and has_only_borders(ringed[at])
  require rows == ringed[..at] + ringed[at + 1..]
  claim walk.route(ringed) == walk.route(rows)
}

fn back_and_forth(rows: Layout, start: Corner) -> List<Plot> {
  claim is_back_and_forth(result, rows, start)

  var route = List<Plot>(), is_leftward = start.is_right
  for walked in 0..rows.size {
    invariant is_leftward == (start.is_right == (walked % 2 == 0))
    invariant route.size
      == if start.is_bottom {
        plot_count(rows[rows.size - walked..])
      } else {
        plot_count(rows[..walked])
      }

    invariant every row, plots in rows {
      if (if start.is_bottom { rows.size - 1 - row } else { row }) < walked {
        every column, plot in plots { route.get(plots_before(rows, start, row, column)) == plot }
      }
    }

    next = rows[if start.is_bottom { rows.size - 1 - walked } else { walked }]
    if is_leftward { route.append(next.reversed()) } else { route.extend(next) }
    is_leftward = not is_leftward
  }

  route
}

fn listed(rows: Layout, labels: [Name]) -> List<Plot> {
  claim if succeeds {
    are_different_plots(rows, labels) and is_as_listed(result, rows, labels)
  }

  claim if are_different_plots(rows, labels) { succeeds or fails Fault.nothing_to_weigh }
  claim if are_different_plots(rows, labels) and has_plot_to_weigh(rows, labels) { succeeds }

  plots = Map.of(layout.plots(rows), plot => (plot.label, plot))
  var route = List<Plot>(), visited = Set<Text>()
  for label in labels {
    plot = plots.get(label) else fail Fault.unknown_plot(label)
    if not visited.add(label) { fail Fault.visited_twice(label) }
    route.push(plot)
  }

  if route.all(plot => plot.variety is none) { fail Fault.nothing_to_weigh }
  route
}
