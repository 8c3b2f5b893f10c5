// A scientist's account of what went wrong, in plot labels, and the repair that it calls for.
import json { Json }
import ../words { Name }
import ./fault { Fault }
import ./repair { Distance, Repair, Stretch }
import ./sheet { Sheet, Weight }
import ./undo { History, Undo }

pub type Slip = shift(Shift) | reverse(Reversal) | swap(Swap) | place(Placing) | undo(Undo)
pub Slip is Json { tag = :member("kind") }

// The weights recorded for a stretch belong `by` stops further on. With no `to`, the stretch runs
// to the end of the route.
pub data Shift { from: Name, to: Name?, by: Distance }

// The stretch was walked the other way.
pub data Reversal { from: Name, to: Name }

// Each of two plots has the other's weight.
pub data Swap { plots: [Name; 2] }

// A weight that's off the plots belongs on this empty one.
pub data Placing { weighing_id: Int, plot: Name }

// ## What a slip means
// These are for claims. They start from the labels, and share no code with the repair.

// The first and last stops of a shift's stretch, if the plots that it names are stops.
spec fn Shift.ends(self, sheet: Sheet) -> (Int, Int)? {
  last = if @to is some(to) { try sheet.reached(to) } else { sheet.stops.size - 1 }
  (try sheet.reached(@from), last)
}

// The same for a reversal and for a swap, in the order that they were named.
spec fn Reversal.ends(self, sheet: Sheet) -> (Int, Int)? {
  (try sheet.reached(@from), try sheet.reached(@to))
}

spec fn Swap.ends(self, sheet: Sheet) -> (Int, Int)? {
  (try sheet.reached(@plots[0]), try sheet.reached(@plots[1]))
}

pub spec fn Slip.makes_sense_on(self, sheet: Sheet, history: History) -> Bool {
  match self {
    :shift(shift) => shift.ends(sheet) is some((first, last)) and first <= last
    :reverse(reversal) => reversal.ends(sheet) is not none
    :swap(pair) => pair.ends(sheet) is not none
    :place(placing) => sheet.reached(placing.plot) is some(stop)
      and (any weight in sheet.weights { weight.id == placing.weighing_id and weight.stop is none })
      and every weight in sheet.weights { weight.stop != stop }
    :undo(undoing) => undoing.makes_sense_on(sheet, history)
  }
}

// Whether the scientist named this stop, a stretch that it's in, or a correction that moved a
// weight to or from it.
pub spec fn Slip.covers(self, sheet: Sheet, stop: Int, history: History) -> Bool {
  match self {
    :shift(shift) => shift.ends(sheet) is some((first, last)) and first <= stop <= last
    :reverse(reversal) =>
      reversal.ends(sheet) is some((from, to)) and (from <= stop <= to or to <= stop <= from)
    :swap(pair) => pair.ends(sheet) is some((one, other)) and (stop == one or stop == other)
    :place(placing) => sheet.reached(placing.plot) == stop
    :undo(undoing) => undoing.covers(sheet, stop, history)
  }
}

// The stop that the slip says this weight belongs on, or none if it's to be held for review.
pub spec fn Slip.rightful_stop(self, sheet: Sheet, weight: Weight, history: History) -> Int? {
  match (self, weight.stop) {
    (:undo(undoing), _) => undoing.rightful_stop(sheet, weight, history)
    (:place(placing), none) if weight.id == placing.weighing_id => sheet.reached(placing.plot)
    (:shift(shift), some(at)) if @covers(sheet, at, history) => {
      if @covers(sheet, at + shift.by, history) { at + shift.by } else { none }
    }
    (:reverse(reversal), some(at)) if @covers(sheet, at, history) => {
      (from, to) = try reversal.ends(sheet)
      to - (at - from)
    }
    (:swap(pair), some(at)) if @covers(sheet, at, history) => {
      (one, other) = try pair.ends(sheet)
      if at == one { other } else { one }
    }
    else => weight.stop
  }
}

pub spec fn Slip.is_carried_out(self, before: Sheet, after: Sheet, history: History) -> Bool {
  after.has_same_values_as(before) and every i, weight in before.weights {
    after.weights[i].stop == @rightful_stop(before, weight, history)
  }
}

// ## Repairing it

pub fn Slip.applied_to(self, sheet: Sheet, history: History) -> Sheet {
  claim succeeds == @makes_sense_on(sheet, history)
  claim if succeeds { @is_carried_out(sheet, result, history) }

  match self {
    :shift(shift) => shift.repair(sheet).applied_to(sheet)
    :reverse(reversal) => reversal.repair(sheet).applied_to(sheet)
    :swap(pair) => pair.repair(sheet).applied_to(sheet)
    :place(placing) => placing.repair(sheet).applied_to(sheet)
    :undo(undoing) => undoing.applied_to(sheet, history)
  }
}

fn Shift.repair(self, sheet: Sheet) -> Repair {
  claim if succeeds { result.fits(sheet) }

  first = position(sheet, @from)
  last = if @to is some(to) { position(sheet, to) } else { sheet.stops.size - 1 }

  // Whoever has the route's direction wrong probably has the sign of `by` wrong too.
  if last < first { fail Fault.backward_stretch }
  :shift(Stretch { first, last }, @by)
}

fn Reversal.repair(self, sheet: Sheet) -> Repair {
  claim if succeeds { result.fits(sheet) }

  (from, to) = (position(sheet, @from), position(sheet, @to))
  :reverse(Stretch { first: min(from, to), last: max(from, to) })
}

fn Swap.repair(self, sheet: Sheet) -> Repair {
  claim if succeeds { result.fits(sheet) }

  :swap(position(sheet, @plots[0]), position(sheet, @plots[1]))
}

fn Placing.repair(self, sheet: Sheet) -> Repair {
  claim if succeeds { result.fits(sheet) }

  stop = position(sheet, @plot)
  is_held = sheet.weights.any(weight => weight.id == @weighing_id and weight.stop is none)
  if not is_held { fail Fault.not_held }
  if sheet.weights.any(weight => weight.stop == stop) { fail Fault.plot_taken(@plot) }
  :place(@weighing_id, stop)
}

fn position(sheet: Sheet, label: Str) -> Size {
  sheet.stops.find_where(stop => stop.label == label) else fail Fault.not_a_stop(label)
}
