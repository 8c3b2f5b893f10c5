fn tea(label: Name, variety: Name = "TV1") -> Plot { Plot { label, variety } }
fn border(label: Name) -> Plot { Plot { label, variety: none } }

expect fault([[border("A1"), tea("A2")], [tea("B1")]]) is none
expect fault([]) == :nothing_to_weigh
expect fault([[border("A1")]]) == :nothing_to_weigh
expect fault([[tea("A1")], []]) == :empty_row
expect fault([[tea("A1")], [border("a1")]]) == :repeated_plot("a1")
expect fault([[tea("A1", "TV1"), tea("A2", "tv1")]]) == :variety_spelled_twice("tv1")

test "a trial has up to 5,000 plots" {
  row = List.filled_by(5000, i => tea("P{i}"))
  expect fault([row]) is none
  expect fault([row, [border("extra")]]) == :too_many_plots
}

// Each of these reads as "Thé 9".
fn look_alikes() -> List<Name> {
  var names: List<Name> = ["THÉ 9", "The\u{301} 9"]
  for gap in ["  ", "\t", "\r\n", "\u{a0}", "\u{2009}", "\u{3000}", " \u{200b} "] {
    names.push("Thé{gap}9")
  }

  for unseen in "\u{1}\u{7f}\u{ad}\u{200b}\u{200d}\u{200e}\u{2060}\u{fe0f}\u{feff}".chars {
    for place in ["|Thé 9", "| Thé 9", "T|hé 9", "The|\u{301} 9", "Thé| 9", "Thé 9|", "Thé 9 |"] {
      names.push(place.replace("|", "{unseen}"))
    }
  }

  names
}

test "names that read the same are never two plots or two varieties" {
  for name in look_alikes() {
    expect fault([[tea("Thé 9"), tea(name)]]) == :repeated_plot(name)
    expect fault([[tea("A1", "Thé 9"), tea("A2", name)]]) == :variety_spelled_twice(name)

    // Any one spelling will do. Sinhala, for one, needs its zero-width joiners.
    expect fault([[tea(name, name), tea("A2", name)]]) is none
  }
}

test "names that can be told apart are kept apart" {
  names: List<Name> = ["1 11", "11 1", "111", "1-11", "Thé", "The", "A2", "A²", "තේ", "ත"]
  expect fault([names.map(name => tea(name, name))]) is none
}
