// One harvest's weights, and the plots that they're attached to.
import json { Json }
import sql { Row }
import ./layout { Plot }

// Up to ten tonnes, which is far more than a plot yields.
pub type Grams = Int where 0 <= it <= 10_000_000

// A plot where the recorder stops to weigh.
pub data Stop { label: Text, variety: Text }

// `stop` is a position among the sheet's stops, or none for a weight that's on no plot.
// `dismissal_id` is that of the dismissal that stood when the sheet was loaded, if any did.
pub data Weight { id: Int, grams: Grams, stop: Size?, dismissal_id: Int? = none }

// Border plots aren't stops, so whatever moves along `stops` passes over them. The weights are in
// the order of their ids, which is a quick way to know that no weighing is there twice.
pub data Sheet { stops: List<Stop>, weights: List<Weight> }
  where every i in 1..weights.size { weights[i - 1].id < weights[i].id },
    every weight in weights {
      if weight.stop is some(stop) { stop < stops.size }
    }

pub spec fn Sheet.label_at(self, stop: Int?) -> Text? { @stops.get(try stop)?.label }
pub spec fn Sheet.variety_at(self, stop: Int?) -> Text? { @stops.get(try stop)?.variety }

// How many stops the recorder has passed on reaching this plot, if it's a stop.
pub spec fn Sheet.reached(self, label: Text) -> Int? {
  @stops.find_where(stop => stop.label == label)
}

// Whether the two differ only in where their weights are.
pub spec fn Sheet.has_same_values_as(self, before: Sheet) -> Bool {
  @stops == before.stops
    and @weights.size == before.weights.size
    and every i, weight in before.weights {
      @weights[i].id == weight.id
        and @weights[i].grams == weight.grams
        and @weights[i].dismissal_id == weight.dismissal_id
    }
}

pub spec fn has_one_weight_per_stop(weights: [Weight]) -> Bool {
  every i, one in weights {
    every j, other in weights { i == j or one.stop is none or one.stop != other.stop }
  }
}

fn stops_along(route: [Plot]) -> List<Stop> {
  claim result.size == route.count(plot => plot.variety is not none)
  claim every stop in result {
    any plot in route { plot.label == stop.label and plot.variety == stop.variety }
  }

  // The stops are in walking order: each comes after just the weighed plots that were before it.
  claim every at, plot in route {
    if plot.variety is some(variety) {
      result.get(route[..at].count(earlier => earlier.variety is not none)) is some(stop)
        and stop.label == plot.label
        and stop.variety == variety
    }
  }

  route.filter_map(plot => Stop { label: plot.label, variety: try plot.variety })
}

// For looking up many plots, when searching the route for each would be too slow.
pub fn positions_by_label(stops: [Stop]) -> Map<Text, Size> {
  claim every label: Text {
    result.get(label) == stops.find_where(stop => stop.label == label)
  }

  var positions = Map<Text, Size>()
  for at, stop in stops { _ = positions.get_or_insert(stop.label, at) }
  positions
}

pub data SavedWeight { id: Int, grams: Grams, plot: Text?, dismissal_id: Int? }
pub SavedWeight is Row

// Lays each weight on the stop of its plot, which has to be on the route. `saved` has to be in the
// order of its ids.
pub fn Sheet.of(route: [Plot], saved: [SavedWeight]) -> Sheet {
  claim result.stops == stops_along(route) and result.weights.size == saved.size
  claim every i, weight in result.weights {
    weight.id == saved[i].id
      and weight.grams == saved[i].grams
      and result.label_at(weight.stop) == saved[i].plot
      and weight.dismissal_id == saved[i].dismissal_id
  }

  stops = stops_along(route)
  positions = positions_by_label(stops)
  weights = saved.map(weight => Weight {
    id: weight.id,
    grams: weight.grams,
    stop: weight.plot.map(
      label => positions.get(label) else panic("weights are only attached to stops")
    ),
    dismissal_id: weight.dismissal_id,
  })

  Sheet { stops, weights }
}

pub fn Sheet.plot_of(self, weight: Weight) -> Text? { @stops[try weight.stop].label }

// Returns the labels of the stops that have no weight, in walking order.
pub fn Sheet.empty_plots(self) -> List<Text> {
  var is_weighed = List.filled(@stops.size, false)
  for weight in @weights {
    if weight.stop is some(stop) { is_weighed[stop] = true }
  }

  var labels = List<Text>()
  for at, stop in @stops {
    if not is_weighed[at] { labels.push(stop.label) }
  }

  labels
}

// The count is there because a correction can leave a variety with one plot fewer.
pub data Total { weights: Int = 0, grams: Int = 0 }

pub data Totals { varieties: Map<Text, Total>, off_plots: Total }
pub Totals is Json

// A variety that's none stands for the weights that are off the plots.
pub spec fn Sheet.has_total(self, variety: Text?, total: Total) -> Bool {
  total.weights == @weights.count(weight => @variety_at(weight.stop) == variety)
    and total.grams
      == @weights.sum(weight => if @variety_at(weight.stop) == variety { weight.grams } else { 0 })
}

pub fn Sheet.totals(self) -> Totals {
  claim every stop in @stops { result.varieties.has(stop.variety) }
  claim every variety, total in result.varieties { @has_total(variety, total) }
  claim @has_total(none, result.off_plots)

  // No gram is left out or counted twice.
  claim result.varieties.values().sum(total => total.grams) + result.off_plots.grams
    == @weights.sum(weight => weight.grams)

  var varieties = Map<Text, Total>(), off_plots = Total {}
  for stop in @stops { varieties[stop.variety] = Total {} }
  prove every _, total in varieties { total.grams == 0 }
  for at, weight in @weights {
    invariant varieties.values().sum(total => total.grams) + off_plots.grams
      == @weights[..at].sum(earlier => earlier.grams)
    invariant every stop in @stops { varieties.has(stop.variety) }
    invariant every variety, total in varieties {
      total.weights == @weights[..at].count(earlier => @variety_at(earlier.stop) == variety)
    }

    invariant every variety, total in varieties {
      total.grams == @weights[..at].sum(earlier => if @variety_at(earlier.stop) == variety {
        earlier.grams
      } else {
        0
      })
    }

    if weight.stop is some(stop) {
      varieties.get_or_insert(@stops[stop].variety, Total {}).add(weight.grams)
    } else {
      off_plots.add(weight.grams)
    }
  }

  Totals { varieties, off_plots }
}

fn Total.add(edit self, grams: Grams) {
  @weights += 1
  @grams += grams
}
