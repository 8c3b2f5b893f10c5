import ./slip { Placing, Shift, Swap }
import ./strip { stops_at }

// Weighings 1, 2 and 3 start on a, b and c. Returns where they end, with "-" for no plot.
fn plots_after(slips: [Slip]) -> Text {
  stops = stops_at("a b c")
  weights = List.filled_by(3, stop => Weight { id: stop + 1, grams: 100, stop })
  after = apply(slips, Sheet { stops, weights }, History()).sheet
  after.weights.map(weight => weight.stop.map(stop => stops[stop].label) else "-").join(" ")
}

fn swapping(one: Text, other: Text) -> Slip { :swap(Swap { plots: [one, other] }) }
fn skipping(from: Text) -> Slip { :shift(Shift { from, to: none, by: 1 }) }
fn placing(weighing_id: Int, plot: Text) -> Slip { :place(Placing { weighing_id, plot }) }

expect plots_after([swapping("a", "b"), swapping("b", "c")]) == "c a b"
expect plots_after([swapping("b", "c"), swapping("a", "b")]) == "b c a"
expect plots_after([skipping("a"), skipping("a")]) == "c - -"
expect plots_after([skipping("b"), placing(3, "b")]) == "a c b"

expect plots_after([placing(3, "b"), skipping("b")]) fails Refusal { turn: 0, fault: :not_held }

expect plots_after([skipping("c"), skipping("c"), skipping("z")]) fails Refusal {
  turn: 1,
  fault: :nothing_moves,
}
