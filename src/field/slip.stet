// A scientist's account of what went wrong, in plot labels, and the repair that it calls for.
import json { Json }
import ../words { Name }
import ./repair { Distance, Repair, Stretch }
import ./sheet { Sheet }

pub type Slip = shift(Shift) | reverse(Reversal) | swap(Swap) | place(Placing)
pub Slip is Json { tag = :member("kind") }

// The weights recorded for a stretch belong `by` stops further on. With no `to`, the stretch runs
// to the end of the route.
pub data Shift { from: Name, to: Name?, by: Distance }

// The stretch was walked the other way.
pub data Reversal { from: Name, to: Name }

// Each of two plots has the other's weight.
pub data Swap { plots: [Name; 2] }

// A weight that's off the plots belongs on this empty one.
pub data Placing { weighing_id: Int, plot: Name }

pub type Fault = not_a_stop(Text) | backward_stretch | not_held | plot_taken(Text)

pub fn Slip.repair(self, sheet: Sheet) -> Repair {
  claim if succeeds { result.fits(sheet) }

  match self {
    :shift(shift) => {
      first = position(sheet, shift.from)
      last = if shift.to is some(to) { position(sheet, to) } else { sheet.stops.size - 1 }

      // Whoever has the route's direction wrong probably has the sign of `by` wrong too.
      if last < first { fail Fault.backward_stretch }
      :shift(Stretch { first, last }, shift.by)
    }
    :reverse(reversal) => {
      (from, to) = (position(sheet, reversal.from), position(sheet, reversal.to))
      :reverse(Stretch { first: min(from, to), last: max(from, to) })
    }
    :swap(pair) => :swap(position(sheet, pair.plots[0]), position(sheet, pair.plots[1]))
    :place(placing) => {
      stop = position(sheet, placing.plot)
      held = sheet.weights.find_where(
        weight => weight.id == placing.weighing_id and weight.stop is none
      ) else fail Fault.not_held
      if sheet.weights.any(weight => weight.stop == stop) { fail Fault.plot_taken(placing.plot) }
      :place(held, stop)
    }
  }
}

fn position(sheet: Sheet, label: Str) -> Size {
  sheet.stops.find_where(stop => stop.label == label) else fail Fault.not_a_stop(label)
}
