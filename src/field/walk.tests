// a b c
// d e
// f g #
fn field() -> Layout {
  ["a b c", "d e", "f g #"].map(row => row.words().map(label => {
    Plot { label, variety: if label == "#" { none } else { "TV1" } }
  }))
}

fn walked(walk: Walk) -> Text { walk.route(field()).map(plot => "{plot.label}").join("") }
fn from_corner(start: Corner) -> Text { walked(:back_and_forth(BackAndForth { start })) }
fn by_list(plots: List<Name>) -> Text { walked(:listed(Listed { plots })) }

expect from_corner(:top_left) == "abcedfg#"
expect from_corner(:top_right) == "cbade#gf"
expect from_corner(:bottom_left) == "fg#edabc"
expect from_corner(:bottom_right) == "#gfdecba"

expect by_list(["a", "d", "#", "b"]) == "ad#b"
expect by_list(["a", "z"]) fails :unknown_plot("z")
expect by_list(["a", "b", "a"]) fails :visited_twice("a")
expect by_list(["#"]) fails :nothing_to_weigh
expect by_list([]) fails :nothing_to_weigh
