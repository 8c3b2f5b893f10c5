// How a trial's plots lie in the field.
import json { Json }
import sql { Row }
import ../words { Name }

pub const max_plots = 5000

// A plot with no variety is a border plot, which is never weighed.
pub data Plot { label: Name, variety: Name? }
pub Plot is Json { writes_null = true }
pub Plot is Row

// The rows from top to bottom, each with its plots from left to right. Rows may differ in length.
pub type Layout = List<List<Plot>>

pub type Fault =
  | empty_row
  | too_many_plots
  | nothing_to_weigh
  | repeated_plot(Text)
  | variety_spelled_twice(Text)

pub fn plots(rows: Layout) -> List<Plot> { rows.flat_map(row => copy row) }

// Returns what's wrong with a new trial's layout, if anything.
pub fn fault(rows: Layout) -> Fault? {
  if rows.any(row => row.is_empty()) { return :empty_row }
  if rows.sum(row => row.size) > max_plots { return :too_many_plots }

  var labels = Set<Text>(), spellings = Map<Text, Text>()
  for plot in plots(rows) {
    if not labels.add(words.key_of(plot.label)) { return :repeated_plot(plot.label) }

    // "TV1" beside "tv1" would split one variety's total in two.
    variety = plot.variety else continue
    if spellings.get_or_insert(words.key_of(variety), variety) != variety {
      return :variety_spelled_twice(variety)
    }
  }

  if spellings.is_empty() { :nothing_to_weigh } else { none }
}
