// a b c
// d e
// f g #
fn field() -> Layout {
  ["a b c", "d e", "f g #"].map(row => row.words().map(label => {
    Plot { label, variety: if label == "#" { none } else { "TV1" } }
  }))
}

fn walked(walk: Walk) -> Text { walk.route(field()).map(plot => "{plot.label}").join("") }
fn from_corner(start: Corner) -> Text { walked(:back_and_forth(BackAndForth { start })) }
fn by_list(plots: List<Name>) -> Text { walked(:listed(Listed { plots })) }

expect from_corner(:top_left) == "abcedfg#"
expect from_corner(:top_right) == "cbade#gf"
expect from_corner(:bottom_left) == "fg#edabc"
expect from_corner(:bottom_right) == "#gfdecba"

expect by_list(["a", "d", "#", "b"]) == "ad#b"
expect by_list(["a", "z"]) fails :unknown_plot("z")
expect by_list(["a", "b", "a"]) fails :visited_twice("a")
expect by_list(["#"]) fails :nothing_to_weigh
expect by_list([]) fails :nothing_to_weigh

// A field's rows, as how many plots each has.
type RowSize = Int where 1 <= it <= 4

// This says how a recorder walks, without counting rows or plots as the claims do.
test "a walk takes one step at a time, and turns at a row's end" (
  sizes: List<RowSize>,
  start: Corner,
) {
  rows: Layout = List.filled_by(sizes.size, row => {
    List.filled_by(sizes[row], column => Plot { label: "{row} {column}", variety: "TV1" })
  })

  route = Walk.back_and_forth(BackAndForth { start }).route(rows)
  expect route.map(plot => plot.label).sorted()
    == layout.plots(rows).map(plot => plot.label).sorted()
  for at in 1..route.size {
    ((row, column), (next_row, next_column)) = (place_of(route[at - 1]), place_of(route[at]))
    if row == next_row {
      expect (next_column - column).abs() == 1
    } else {
      expect (next_row - row).abs() == 1
      expect (column == 0 and next_column == 0)
        or (column == sizes[row] - 1 and next_column == sizes[next_row] - 1)
    }
  }
}

fn place_of(plot: Plot) -> (Int, Int) {
  [row, column] = plot.label.words().filter_map(word => word.to_int()) else panic("it has both")
  (row, column)
}

// Each row says which of its plots are borders.
test "rows of borders never change a back-and-forth route" (
  shape: List<List<Bool>>,
  start: Corner,
) {
  var ringed = Layout(), bare = Layout()
  for row, borders in shape {
    plots = List.filled_by(borders.size, column => {
      Plot { label: "{row} {column}", variety: if borders[column] { none } else { "TV1" } }
    })

    ringed.push(plots)
    if borders.has(false) { bare.push(plots) }
  }

  walk = Walk.back_and_forth(BackAndForth { start })
  expect walk.route(ringed) == walk.route(bare)
  expect walk.route(ringed).size == layout.plots(bare).size
}
