fn tea(label: Name, variety: Name = "TV1") -> Plot { Plot { label, variety } }
fn border(label: Name) -> Plot { Plot { label, variety: none } }

expect fault([[border("A1"), tea("A2")], [tea("B1")]]) is none
expect fault([]) == :nothing_to_weigh
expect fault([[border("A1")]]) == :nothing_to_weigh
expect fault([[tea("A1")], []]) == :empty_row
expect fault([[tea("A1")], [border("a1")]]) == :repeated_plot("a1")
expect fault([[tea("A1", "TV1"), tea("A2", "tv1")]]) == :variety_spelled_twice("tv1")

test "a trial has up to 5,000 plots" {
  row = List.filled_by(5000, i => tea("P{i}"))
  expect fault([row]) is none
  expect fault([row, [border("extra")]]) == :too_many_plots
}
