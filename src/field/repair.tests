import ./sheet { Stop }
import ./strip { between }

// A picture has a character for each stop: a letter for a weight, or a dot for none.
fn sheet_of(picture: Str) -> Sheet {
  var stops = List<Stop>(), weights = List<Weight>()
  for stop, letter in picture.bytes {
    stops.push(Stop { label: "P{stop}", variety: "TV1" })
    if letter != '.' { weights.push(Weight { id: letter, grams: 100, stop }) }
  }

  Sheet { stops, weights }
}

// Returns the repaired picture, and the weights that are held.
fn repaired(picture: Str, repair: Repair) -> (Text, Text) {
  var stops: List<Text> = List.filled(picture.size, "."), held = ""
  for weight in repair.applied_to(sheet_of(picture)).weights {
    letter = "{Char(u8(weight.id))}"
    if weight.stop is some(stop) { stops[stop] = letter } else { held.add(letter) }
  }

  (stops.join(""), held)
}

// The second plot was skipped, so the sheet ends one short.
expect repaired("abcd.", :shift(between(1, 4), 1)) == ("a.bcd", "")
expect repaired("abcde", :shift(between(1, 4), 1)) == ("a.bcd", "e")
expect repaired("abcde", :shift(between(1, 4), -2)) == ("ade..", "bc")
expect repaired("a.cde", :shift(between(0, 3), 1)) == (".a.ce", "d")
expect repaired("abc..", :shift(between(0, 2), 1)) == (".ab..", "c")
expect repaired("abc", :shift(between(1, 1), 1)) == ("a.c", "b")
expect repaired("abc", :shift(between(0, 2), -5000)) == ("...", "abc")

expect repaired("abcde", :reverse(between(1, 3))) == ("adcbe", "")
expect repaired("ab.d", :reverse(between(0, 3))) == ("d.ba", "")

expect repaired("abcde", :swap(3, 0)) == ("dbcae", "")
expect repaired("ab.", :swap(0, 2)) == (".ba", "")

test "placing one held weight leaves the other held" {
  held = Repair.shift(between(0, 2), 2).applied_to(sheet_of("abc"))
  placed = Repair.place('c', 0).applied_to(held)
  expect placed.weights.map(weight => weight.stop) == [2, none, 0]
}
