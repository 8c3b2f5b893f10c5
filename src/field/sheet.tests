test "each weight counts for the variety of its plot, or as off the plots" {
  route = [
    Plot { label: "a", variety: "Assam" },
    Plot { label: "border", variety: none },
    Plot { label: "b", variety: "China" },
    Plot { label: "c", variety: "Assam" },
  ]
  saved = [
    SavedWeight { id: 1, grams: 100, plot: "c", dismissal_id: none },
    SavedWeight { id: 2, grams: 20, plot: none, dismissal_id: 6 },
    SavedWeight { id: 3, grams: 3, plot: "a", dismissal_id: none },
  ]
  sheet = Sheet.of(route, saved)
  expect sheet.weights.map(weight => weight.stop) == [2, none, 0]

  totals = sheet.totals()
  expect totals.varieties.keys() == ["Assam", "China"]
  expect totals.varieties.values() == [Total { weights: 2, grams: 103 }, Total {}]
  expect totals.off_plots == Total { weights: 1, grams: 20 }
}
