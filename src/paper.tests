// A plain model of the service: the estate office's paper sheets, mended with scissors. It's
// written from SPEC.md, NOTES.md and README.md, and imports nothing of the program's.
import json { Json }

// These records have the fields of the replies that they're compared with.
pub data Plot is Json { label: Text, variety: Text? }

pub data Bag is Json {
  id: Int,
  harvest_id: Int,
  grams: Int,
  recorded_plot: Text,
  plot: Text?,
  variety: Text?,
  status: Text = "attached",
  samples: List<Text> = [],
  notes: List<Text> = [],
  dismissed_by: Int? = none,
  dismissal_reason: Text? = none,
}

pub data Move is Json {
  weighing_id: Int,
  from_plot: Text?,
  to_plot: Text?,
  dismissed_by: Int?,
  dismissal_reason: Text?,
}

pub data Total is Json { weights: Int, grams: Int }
pub data Totals is Json { varieties: Map<Text, Total>, off_plots: Total }
pub data Change is Json { before: Total, after: Total, change_grams: Int }
pub data Changes is Json { varieties: Map<Text, Change>, off_plots: Change }
pub data Preview is Json { moves: List<Move>, totals: Changes }
pub data Turn is Json { moved: Int, pushed_off: List<Int> }

pub data Tryout is Json {
  moves: List<Move>,
  totals: Changes,
  steps: List<Turn>,
  empty_plots: List<Text>,
}

pub type Slip =
  | shift(from: Text, to: Text?, by: Int)
  | reverse(from: Text, to: Text)
  | swap(one: Text, other: Text)
  | place(weighing_id: Int, plot: Text)
  | undo(correction_id: Int)

pub fn Slip.kind(self) -> Text { "{self}".cut('(').0 }

// `code` is that of the service's error, and `slip` is the number that its message gives, if any.
pub data Refusal { code: Text, slip: Int? = none }

pub fn refuse_if(is_refused: Bool, code: Str) {
  if is_refused { fail Refusal { code } }
}

// Cuts out the rows that have only borders, turns the field so that the corner is at the top left,
// and walks it from there.
pub fn back_and_forth(field: List<List<Plot>>, corner: Str) -> List<Plot> {
  var rows = field.filter(row => row.count(plot => plot.variety is none) < row.size)
  if corner.starts_with("bottom") { rows.reverse() }
  for index, edit row in rows {
    if corner.ends_with("right") { row.reverse() }
    if index % 2 == 1 { row.reverse() }
  }

  rows.flat_map(row => copy row)
}

// One harvest's sheet. Each dismissal adds its bag's id to the list in the margin.
pub data Paper {
  field: List<List<Plot>>,
  route: List<Plot>,
  bags: List<Bag> = [],
  margin: List<Int> = [],
  approved: Map<Int, List<Move>> = Map(),  // by the corrections' ids
}

// The sheet has a line for each plot of the route that isn't a border.
pub fn Paper.lines(self) -> List<Plot> { @route.filter(plot => plot.variety is not none) }

fn Paper.line_of(self, label: Str) -> Int {
  @lines().find_where(plot => plot.label == label) else fail Refusal { code: "not_a_stop" }
}

fn Paper.bag_on(self, label: Str) -> Int? { @bags.first_where(bag => bag.plot == label)?.id }

// Returns the variety that a new weight on this plot counts for.
pub fn Paper.variety_to_weigh(self, label: Str) -> Text {
  plot = @route.first_where(plot => plot.label == label) else fail Refusal { code: "not_on_route" }
  variety = plot.variety else fail Refusal { code: "border_plot" }
  refuse_if(@bag_on(label) is not none, "plot_taken")
  variety
}

pub fn Paper.reroute(edit self, route: List<Plot>) {
  refuse_if(route.all(plot => plot.variety is none), "nothing_to_weigh")
  for bag in @bags {
    if bag.plot is some(label) {
      refuse_if(route.all(plot => plot.label != label), "plot_left_out")
    }
  }

  @route = route
}

// Returns where in the margin the dismissals are that these moves would overturn.
pub fn Paper.dismissals_against(self, preview: Preview) -> List<Int> {
  overturning = preview.moves.filter(move => move.dismissed_by is not none)
  overturning.filter_map(move => @margin.find_last_where(entry => entry == move.weighing_id))
}

// Returns the column of bags, one to a line, once it has been cut and pasted as the slip says.
fn Paper.cut_and_pasted(self, slip: Slip) -> List<Int?> {
  var column = @lines().map(plot => @bag_on(plot.label))
  match slip {
    :shift(from, to, by) => {
      first = @line_of(from)
      last = if to is some(label) { @line_of(label) } else { column.size - 1 }
      refuse_if(last < first, "backward_stretch")

      // Cut a line from one end of the stretch, and paste a blank one in at the other.
      for _ in 0..by.abs() {
        _ = column.remove(if by > 0 { last } else { first })
        column.insert(if by > 0 { first } else { last }, none)
      }
    }
    :reverse(from, to) => {
      ends = [@line_of(from), @line_of(to)].sorted()
      column[ends[0]..ends[1] + 1].reverse()
    }
    :swap(one, other) => column.swap(@line_of(one), @line_of(other))
    :place(id, plot) => {
      line = @line_of(plot)
      refuse_if(not @bags.any(bag => bag.id == id and bag.plot is none), "not_held")
      refuse_if(column[line] is not none, "plot_taken")
      column[line] = id
    }
    :undo(id) => {
      moves = @approved.get(id) else fail Refusal { code: "not_approved" }

      // Cut all of its bags out, and then paste each one back where it came from.
      for move in moves {
        line = column.find(move.weighing_id)
        refuse_if(line.map(at => @lines()[at].label) != move.to_plot, "moved_since")
        if line is some(at) { column[at] = none }
      }

      homes = moves.filter_map(move => (@line_of(try move.from_plot), move.weighing_id))
      for (line, bag) in homes {
        refuse_if(column[line] is not none, "plot_taken")
        column[line] = bag
      }
    }
  }

  column
}

pub fn Paper.mended_once(self, slip: Slip) -> Paper {
  (lines, column) = (@lines(), @cut_and_pasted(slip))
  var mended = copy self
  for edit bag in mended.bags {
    if column.find(bag.id) is some(line) {
      bag = Bag { ..bag, plot: lines[line].label, variety: lines[line].variety, status: "attached" }
      bag = Bag { ..bag, dismissed_by: none, dismissal_reason: none }
    } else if bag.plot is not none {
      bag = Bag { ..bag, plot: none, variety: none, status: "held" }
    }
  }

  refuse_if(mended.bags == @bags, "nothing_moves")
  mended
}

// The slips are done on a copy, and only the bags that end up elsewhere are written back.
pub fn Paper.mended(self, slips: [Slip]) -> Paper {
  var mended = copy self
  for index, slip in slips {
    mended = mended.mended_once(slip) catch refusal {
      fail Refusal { code: refusal.code, slip: if slips.size > 1 { index + 1 } else { none } }
    }
  }

  for index, edit bag in mended.bags {
    if bag.plot == @bags[index].plot { bag = @bags[index] }
  }

  mended
}

fn Paper.total(self, variety: Text?) -> Total {
  bags = @bags.filter(bag => bag.variety == variety)
  Total { weights: bags.size, grams: bags.sum(bag => bag.grams) }
}

fn Paper.varieties(self) -> List<Text> { Set.of(@route.filter_map(plot => plot.variety)).keys() }

pub fn Paper.totals(self) -> Totals {
  Totals {
    varieties: Map.of(@varieties(), variety => (variety, @total(variety))),
    off_plots: @total(none),
  }
}

fn Paper.change(self, mended: Paper, variety: Text?) -> Change {
  (before, after) = (@total(variety), mended.total(variety))
  Change { before, after, change_grams: after.grams - before.grams }
}

pub fn Paper.preview(self, slips: [Slip]) -> Preview {
  mended = @mended(slips)
  var moves = List<Move>()
  for index, bag in @bags {
    move = Move {
      weighing_id: bag.id,
      from_plot: bag.plot,
      to_plot: mended.bags[index].plot,
      dismissed_by: bag.dismissed_by,
      dismissal_reason: bag.dismissal_reason,
    }

    if move.from_plot != move.to_plot { moves.push(move) }
  }

  refuse_if(moves.is_empty(), "nothing_moves")
  varieties = Map.of(@varieties(), variety => (variety, @change(mended, variety)))
  Preview { moves, totals: Changes { varieties, off_plots: @change(mended, none) } }
}

pub fn Paper.tryout(self, slips: [Slip]) -> Tryout {
  Preview { moves, totals } = @preview(slips)
  var steps = List<Turn>(), rough = copy self
  for slip in slips {
    alone = rough.preview([slip]).moves
    pushed_off = alone.filter(move => move.to_plot is none).map(move => move.weighing_id)
    steps.push(Turn { moved: alone.size, pushed_off: pushed_off.sorted() })
    rough = rough.mended_once(slip)
  }

  labels = rough.lines().map(plot => plot.label)
  Tryout { moves, totals, steps, empty_plots: labels.filter(label => rough.bag_on(label) is none) }
}

// `preview` is as it was proposed, or as it was approved.
pub data Proposal {
  harvest: Int,
  slips: List<Slip>,
  by: Int,
  preview: Preview,
  dismissals: List<Int>,  // that stood against it when it was proposed
  status: Text = "pending",
}

// Returns none if the proposal is stale.
pub fn Proposal.afresh(self, paper: Paper) -> Preview? {
  now = paper.preview(@slips) catch _ { return none }
  if paper.dismissals_against(now) != @dismissals { return none }
  if now.moves == @preview.moves { now } else { none }
}
