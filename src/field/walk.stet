// The order in which a recorder visits a trial's plots.
import json { Json }
import ../words { Name }
import ./layout { Layout, Plot }

pub type Walk = back_and_forth(BackAndForth) | listed(Listed)
pub Walk is Json { tag = :member("kind") }

// Along one row from a corner, back along the next, and so on through the whole trial.
pub data BackAndForth { start: Corner }

// Any other route. It may leave plots out.
pub data Listed { plots: List<Name> }

pub table Corner | is_bottom: Bool | is_right: Bool {
  top_left       | false           | false
  top_right      | false           | true
  bottom_left    | true            | false
  bottom_right   | true            | true
}

pub type Fault = unknown_plot(Text) | visited_twice(Text) | nothing_to_weigh

// Returns the plots in walking order, border plots included.
pub fn Walk.route(self, rows: Layout) -> List<Plot> {
  match self {
    :back_and_forth(walk) => back_and_forth(rows, walk.start)
    :listed(walk) => listed(rows, walk.plots)
  }
}

fn back_and_forth(rows: Layout, start: Corner) -> List<Plot> {
  var route = List<Plot>(), is_leftward = start.is_right
  for walked in 0..rows.size {
    row = rows[if start.is_bottom { rows.size - 1 - walked } else { walked }]
    if is_leftward { route.append(row.reversed()) } else { route.extend(row) }
    is_leftward = not is_leftward
  }

  route
}

fn listed(rows: Layout, labels: [Name]) -> List<Plot> {
  plots = Map.of(layout.plots(rows), plot => (plot.label, plot))
  var route = List<Plot>(), visited = Set<Text>()
  for label in labels {
    plot = plots.get(label) else fail Fault.unknown_plot(label)
    if not visited.add(label) { fail Fault.visited_twice(label) }
    route.push(plot)
  }

  if route.all(plot => plot.variety is none) { fail Fault.nothing_to_weigh }
  route
}
