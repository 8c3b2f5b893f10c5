// A scientist's account of what went wrong, in plot labels, and the repair that it calls for.
import json { Json }
import ../words { Name }
import ./repair { Distance, Repair, Stretch }
import ./sheet { Sheet }

pub type Slip = shift(Shift) | reverse(Reversal) | swap(Swap)
pub Slip is Json { tag = :member("kind") }

// The weights recorded for a stretch belong `by` stops further on. With no `to`, the stretch runs
// to the end of the route.
pub data Shift { from: Name, to: Name?, by: Distance }

// The stretch was walked the other way.
pub data Reversal { from: Name, to: Name }

// Each of two plots has the other's weight.
pub data Swap { plots: [Name; 2] }

pub type Fault = not_a_stop(Text) | backward_stretch

pub fn Slip.repair(self, sheet: Sheet) -> Repair {
  claim if succeeds { result.fits(sheet) }

  match self {
    :shift(shift) => {
      first = position(sheet, shift.from)
      last = if shift.to is some(to) { position(sheet, to) } else { sheet.stops.size - 1 }

      // Whoever has the route's direction wrong probably has the sign of `by` wrong too.
      if last < first { fail Fault.backward_stretch }
      :shift(Stretch { first, last }, shift.by)
    }
    :reverse(reversal) => {
      (from, to) = (position(sheet, reversal.from), position(sheet, reversal.to))
      :reverse(Stretch { first: min(from, to), last: max(from, to) })
    }
    :swap(pair) => :swap(position(sheet, pair.plots[0]), position(sheet, pair.plots[1]))
  }
}

fn position(sheet: Sheet, label: Str) -> Size {
  sheet.stops.find_where(stop => stop.label == label) else fail Fault.not_a_stop(label)
}
