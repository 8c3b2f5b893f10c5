// Helpers for the tests of a repair, which only need a strip of plots.
import ./repair { Stretch }
import ./sheet { Stop }

// Takes labels with spaces between them, as in "a b c".
pub fn stops_at(labels: Str) -> List<Stop> {
  labels.words().map(label => Stop { label, variety: "TV1" })
}

pub fn between(first: Size, last: Size) -> Stretch { Stretch { first, last } }
