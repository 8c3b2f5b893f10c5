// Moving weights along a route. Every position here is among a sheet's stops. An undo isn't one of
// these, since it goes by a correction's moves and not by the route.
import ./layout { max_plots }
import ./sheet { Sheet, Weight, has_one_weight_per_stop }

// Both ends are included.
pub data Stretch { first: Size, last: Size } where first <= last

// How many stops further along the route, or back if it's negative.
pub type Distance = Int where -max_plots <= it <= max_plots

// `place` puts a held weight on an empty stop.
pub type Repair =
  | shift(Stretch, Distance)
  | reverse(Stretch)
  | swap(Size, Size)
  | place(weighing_id: Int, stop: Size)

pub spec fn Repair.fits(self, sheet: Sheet) -> Bool {
  match self {
    :shift(stretch, _) | :reverse(stretch) => stretch.last < sheet.stops.size
    :swap(one, other) => one < sheet.stops.size and other < sheet.stops.size
    :place(_, stop) => stop < sheet.stops.size and sheet.weights.all(weight => weight.stop != stop)
  }
}

// Whether the scientist marked this stop as faulty.
spec fn Repair.marks(self, stop: Int) -> Bool {
  match self {
    :shift(stretch, _) | :reverse(stretch) => stretch.first <= stop <= stretch.last
    :swap(one, other) => stop == one or stop == other
    :place(_, _) => false
  }
}

pub fn Repair.applied_to(self, sheet: Sheet) -> Sheet {
  proved require @fits(sheet)

  // No measured value is changed or lost.
  claim result.has_same_values_as(sheet)

  claim every i, weight in sheet.weights { result.weights[i].stop == @destination(weight) }
  claim if has_one_weight_per_stop(sheet.weights) { has_one_weight_per_stop(result.weights) }

  weights = sheet.weights.map(weight => Weight { ..weight, stop: @destination(weight) })
  Sheet { stops: sheet.stops, weights }
}

// Returns the stop that the weight belongs on, or none if it's held for review.
fn Repair.destination(self, weight: Weight) -> Size? {
  // Nothing outside the marked stops is moved, or moved onto.
  claim if weight.stop is some(from) and not @marks(from) { result == weight.stop }
  claim if weight.stop is some(from) and result is some(to) { to == from or @marks(to) }

  // A weight leaves the plots just when a shift pushes it off the end of the stretch.
  claim if weight.stop is some(from) {
    (result is none)
      == (self is :shift(_, distance) and @marks(from) and not @marks(from + distance))
  }

  // It then stays held until it's placed.
  claim if weight.stop is none {
    if self is :place(held, stop) and held == weight.id { result == stop } else { result is none }
  }

  // The others go where the slip says.
  claim if weight.stop is some(from) and @marks(from) and result is some(to) {
    match self {
      :shift(_, distance) => to - from == distance
      :reverse(stretch) => to - stretch.first == stretch.last - from
      :swap(one, other) => from + to == one + other
      :place(_, _) => to == from
    }
  }

  stop = weight.stop else {
    return if self is :place(held, empty) and held == weight.id { empty } else { none }
  }

  match self {
    :shift(stretch, distance) if stretch.has(stop) => {
      if stretch.has(stop + distance) { stop + distance } else { none }
    }
    :reverse(stretch) if stretch.has(stop) => stretch.first + stretch.last - stop
    :swap(one, other) if stop == one => other
    :swap(one, other) if stop == other => one
    else => stop
  }
}

fn Stretch.has(self, stop: Int) -> Bool { @first <= stop <= @last }
