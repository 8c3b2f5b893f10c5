import ./sheet { Stop, Weight }
import ./slip { Reversal, Shift }

fn weighed() -> Sheet {
  plots = [("a", "Assam"), ("b", "China"), ("c", "Assam")]
  Sheet {
    stops: plots.map(((label, variety)) => Stop { label, variety }),
    weights: [
      Weight { id: 7, grams: 100, stop: 0 },
      Weight { id: 8, grams: 20, stop: 1 },
      Weight { id: 9, grams: 3, stop: 2 },
    ],
  }
}

test "a preview has each move, and each variety's total before and after" {
  preview = Preview.of([:shift(Shift { from: "b", to: none, by: 1 })], weighed(), History())
  expect preview.moves == [
    Move { weighing_id: 8, from_plot: "b", to_plot: "c", dismissal_id: none },
    Move { weighing_id: 9, from_plot: "c", to_plot: none, dismissal_id: none },
  ]
  expect preview.totals.varieties.get("Assam") == Change {
    before: Total { weights: 2, grams: 103 },
    after: Total { weights: 2, grams: 120 },
    change_grams: 17,
  }

  expect preview.totals.varieties.get("China")?.after == Total {}
  expect preview.totals.off_plots.change_grams == 3
}

test "a weight that stays put isn't listed" {
  preview = Preview.of([:reverse(Reversal { from: "a", to: "c" })], weighed(), History())
  expect preview.moves.map(move => move.weighing_id) == [7, 9]
}

test "several slips give each weight one move, from its first place to its last, or none" {
  slips: List<Slip> = [
    :shift(Shift { from: "a", to: none, by: 1 }),
    :reverse(Reversal { from: "b", to: "c" }),
  ]
  preview = Preview.of(slips, weighed(), History())
  expect preview.moves == [
    Move { weighing_id: 7, from_plot: "a", to_plot: "c", dismissal_id: none },
    Move { weighing_id: 9, from_plot: "c", to_plot: none, dismissal_id: none },
  ]
  expect preview.totals.varieties.values().map(change => change.change_grams) == [-3, 0]
}
