// A scientist's account of what went wrong, in plot labels, and the repair that it calls for.
import json { Json }
import ../words { Name }
import ./repair { Distance, Repair, Stretch }
import ./sheet { Sheet, Weight }
import ./undo { History, Undo }

pub type Slip = shift(Shift) | reverse(Reversal) | swap(Swap) | place(Placing) | undo(Undo)
pub Slip is Json { tag = :member("kind") }

// The weights recorded for a stretch belong `by` stops further on. With no `to`, the stretch runs
// to the end of the route.
pub data Shift { from: Name, to: Name?, by: Distance }

// The stretch was walked the other way.
pub data Reversal { from: Name, to: Name }

// Each of two plots has the other's weight.
pub data Swap { plots: [Name; 2] }

// A weight that's off the plots belongs on this empty one.
pub data Placing { weighing_id: Int, plot: Name }

pub type Fault =
  | not_a_stop(Text)
  | backward_stretch
  | not_held
  | plot_taken(Text)
  | nothing_moves
  | not_approved
  | moved_since

// ## What a slip means
// These are for claims. They start from the labels, and share no code with the repair.

// How many stops the recorder has passed on reaching this plot, or -1 if it isn't a stop.
pub spec fn reached(sheet: Sheet, label: Text) -> Int {
  sheet.stops.find_where(stop => stop.label == label) else -1
}

spec fn Shift.end(self, sheet: Sheet) -> Int {
  if @to is some(to) { reached(sheet, to) } else { sheet.stops.size - 1 }
}

pub spec fn Slip.makes_sense_on(self, sheet: Sheet, history: History) -> Bool {
  match self {
    :shift(shift) => 0 <= reached(sheet, shift.from) <= shift.end(sheet)
    :reverse(reversal) => reached(sheet, reversal.from) >= 0 and reached(sheet, reversal.to) >= 0
    :swap(pair) => reached(sheet, pair.plots[0]) >= 0 and reached(sheet, pair.plots[1]) >= 0
    :place(placing) => reached(sheet, placing.plot) >= 0
      and (any weight in sheet.weights { weight.id == placing.weighing_id and weight.stop is none })
      and every weight in sheet.weights { weight.stop != reached(sheet, placing.plot) }
    :undo(undoing) => undoing.makes_sense_on(sheet, history)
  }
}

// Whether the scientist named this stop, a stretch that it's in, or a correction that moved a
// weight to or from it.
pub spec fn Slip.covers(self, sheet: Sheet, stop: Int, history: History) -> Bool {
  match self {
    :shift(shift) => reached(sheet, shift.from) <= stop <= shift.end(sheet)
    :reverse(reversal) => {
      (from, to) = (reached(sheet, reversal.from), reached(sheet, reversal.to))
      from <= stop <= to or to <= stop <= from
    }
    :swap(pair) => stop == reached(sheet, pair.plots[0]) or stop == reached(sheet, pair.plots[1])
    :place(placing) => stop == reached(sheet, placing.plot)
    :undo(undoing) => undoing.covers(sheet, stop, history)
  }
}

// The stop that the slip says this weight belongs on, or none if it's to be held for review.
pub spec fn Slip.rightful_stop(self, sheet: Sheet, weight: Weight, history: History) -> Int? {
  if self is :undo(undoing) { return undoing.rightful_stop(sheet, weight, history) }
  at = weight.stop else {
    :place(placing) = self else return none
    return if weight.id == placing.weighing_id { reached(sheet, placing.plot) } else { none }
  }

  if not @covers(sheet, at, history) { return at }
  match self {
    :shift(shift) => if @covers(sheet, at + shift.by, history) { at + shift.by } else { none }
    :reverse(reversal) => reached(sheet, reversal.to) - (at - reached(sheet, reversal.from))
    :swap(pair) =>
      reached(sheet, pair.plots[if at == reached(sheet, pair.plots[0]) { 1 } else { 0 }])
    :place(_) | :undo(_) => at
  }
}

pub spec fn Slip.is_carried_out(self, before: Sheet, after: Sheet, history: History) -> Bool {
  after.stops == before.stops
    and after.weights.size == before.weights.size
    and every i, weight in before.weights {
      after.weights[i].id == weight.id
        and after.weights[i].grams == weight.grams
        and after.weights[i].dismissal_id == weight.dismissal_id
        and after.weights[i].stop == @rightful_stop(before, weight, history)
    }
}

// ## Repairing it

pub fn Slip.applied_to(self, sheet: Sheet, history: History) -> Sheet {
  claim succeeds == @makes_sense_on(sheet, history)
  claim if succeeds { @is_carried_out(sheet, result, history) }

  @repair(sheet, history).applied_to(sheet)
}

fn Slip.repair(self, sheet: Sheet, history: History) -> Repair {
  claim if succeeds { result.fits(sheet) }

  match self {
    :shift(shift) => {
      first = position(sheet, shift.from)
      last = if shift.to is some(to) { position(sheet, to) } else { sheet.stops.size - 1 }

      // Whoever has the route's direction wrong probably has the sign of `by` wrong too.
      if last < first { fail Fault.backward_stretch }
      :shift(Stretch { first, last }, shift.by)
    }
    :reverse(reversal) => {
      (from, to) = (position(sheet, reversal.from), position(sheet, reversal.to))
      :reverse(Stretch { first: min(from, to), last: max(from, to) })
    }
    :swap(pair) => :swap(position(sheet, pair.plots[0]), position(sheet, pair.plots[1]))
    :place(placing) => {
      stop = position(sheet, placing.plot)
      is_held =
        sheet.weights.any(weight => weight.id == placing.weighing_id and weight.stop is none)
      if not is_held { fail Fault.not_held }
      if sheet.weights.any(weight => weight.stop == stop) { fail Fault.plot_taken(placing.plot) }
      :place(placing.weighing_id, stop)
    }
    :undo(undoing) => :restore(undoing.restored_stops(sheet, history))
  }
}

fn position(sheet: Sheet, label: Str) -> Size {
  sheet.stops.find_where(stop => stop.label == label) else fail Fault.not_a_stop(label)
}
