import ./strip { stops_at }

fn plot(label: Str) -> Text? {
  if label == "-" { none } else { label }
}

// Weighings 1, 2 and so on are on `plots`, along the route a b c d, with "-" for no plot.
// Correction 1 made these moves. Returns where the undo leaves the weighings.
fn undone(plots: Str, moves: [(Int, Text, Text)], correction_id: Int = 1) -> Text {
  stops = stops_at("a b c d")
  var weights = List<Weight>()
  for label in plots.words() {
    stop = stops.find_where(other => other.label == label)
    weights.push(Weight { id: weights.size + 1, grams: 100, stop })
  }

  made = moves.map(((weighing_id, from, to)) => {
    Move { weighing_id, from_plot: plot(from), to_plot: plot(to), dismissal_id: none }
  })

  var history = History()
  history[1] = Map.of(made, move => (move.weighing_id, move))
  restored = Undo { correction_id }.applied_to(Sheet { stops, weights }, history)
  restored.weights.map(weight => weight.stop.map(at => stops[at].label) else "-").join(" ")
}

expect undone("a c -", [(2, "b", "c"), (3, "c", "-")]) == "a b c"
expect undone("b a d -", [(2, "b", "a"), (1, "a", "b")]) == "a b d -"
expect undone("a b -", [(1, "-", "a"), (2, "-", "b")]) == "- - -"

expect undone("b", [(1, "a", "b")], correction_id: 2) fails Fault.not_approved

expect undone("c", [(1, "a", "b")]) fails Fault.moved_since
expect undone("-", [(1, "a", "b")]) fails Fault.moved_since
expect undone("b", [(1, "a", "-")]) fails Fault.moved_since
expect undone("", [(1, "a", "-")]) fails Fault.moved_since

// A plot that has left the route isn't the same as no plot.
expect undone("-", [(1, "a", "z")]) fails Fault.moved_since
expect undone("a", [(1, "z", "a")]) fails Fault.not_a_stop("z")

expect undone("b a", [(1, "a", "b")]) fails Fault.plot_taken("a")
expect undone("a b", [(2, "a", "b")]) fails Fault.plot_taken("a")

// These break several rules.
expect undone("a b c", [(2, "a", "b"), (3, "z", "c")]) fails Fault.not_a_stop("z")
expect undone("a b c -", [(2, "a", "b"), (3, "z", "c"), (4, "b", "d")]) fails Fault.moved_since
