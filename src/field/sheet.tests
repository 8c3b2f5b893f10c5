test "each weight counts for the variety of its plot, or as off the plots" {
  route = [
    Plot { label: "a", variety: "Assam" },
    Plot { label: "border", variety: none },
    Plot { label: "b", variety: "China" },
    Plot { label: "c", variety: "Assam" },
  ]
  sheet = Sheet {
    stops: stops_along(route),
    weights: [
      Weight { id: 1, grams: 100, stop: 2 },
      Weight { id: 2, grams: 20, stop: none },
      Weight { id: 3, grams: 3, stop: 0 },
    ],
  }

  totals = sheet.totals()
  expect totals.varieties.keys() == ["Assam", "China"]
  expect totals.varieties.values() == [Total { weights: 2, grams: 103 }, Total {}]
  expect totals.off_plots == Total { weights: 1, grams: 20 }
}
