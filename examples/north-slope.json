{
  "name": "North slope",
  "rows": [
    [
      {"label": "A0"},
      {"label": "A1", "variety": "Assam"},
      {"label": "A2", "variety": "Cambod"},
      {"label": "A3", "variety": "China"},
      {"label": "A4"}
    ],
    [
      {"label": "B0"},
      {"label": "B1", "variety": "Cambod"},
      {"label": "B2", "variety": "China"},
      {"label": "B3", "variety": "Assam"},
      {"label": "B4"}
    ]
  ]
}
