import keys
import server/scenarios
import ./estate {
  Team, hire, is_refused, listed, north_slope, six_weights, swapping, test_keys, with_server,
}

with scenarios
with Keys, keys.KeyChecks = test_keys()

test "a scientist lays out a trial, and a recorder reads it" {
  with_server(() => {
    (sita, ravi) = (hire("Sita", :scientist), hire("Ravi", :recorder))
    expect ravi.post("/trials", north_slope).status() == 403

    added = sita.post("/trials", north_slope)
    expect added.status() == 201 and added.int_at("rows.size") == 2
    expect added.json_at("rows.0.0") == `{"label":"A0","variety":null}`
    expect added.json_at("rows.1.1") == `{"label":"B1","variety":"Cambod"}`
    expect ravi.get("/trials/1").body == added.body
    expect ravi.get("/trials").json_at("items") == `[{"id":1,"name":"North slope"}]`
    expect ravi.get("/trials/2").status() == 404
    expect sita.post("/trials", north_slope).text_at("code") == "name_taken"
  })
}

test "a faulty layout is refused, and the reply names the plot" {
  with_server(() => {
    sita = hire("Sita", :scientist)
    refused = sita.post("/trials", `{"name":"x","rows":[[{"label":"A"},{"label":"A"}]]}`)
    expect is_refused(refused, 400, "repeated_plot")
    expect refused.text_at("error") == "A: labels two plots"
    expect sita.get("/trials").int_at("items.size") == 0
  })
}

test "a layout has no empty row, has a plot to weigh, and has up to 5,000 plots" {
  with_server(() => {
    sita = hire("Sita", :scientist)
    cases: List<(Layout, Text)> = [
      ([[Plot { label: "A1", variety: "Assam" }], []], "empty_row"),
      ([[Plot { label: "A0", variety: none }]], "nothing_to_weigh"),
      ([List.filled_by(5001, i => Plot { label: "P{i}", variety: "Assam" })], "too_many_plots"),
    ]
    for (rows, code) in cases {
      trial = json.object().put("name", "Faulty").put("rows", rows).finish()
      expect is_refused(sita.post("/trials", trial), 400, code)
    }
  })
}

test "a trial's name is compared exactly, and so is a plot's label once it's laid out" {
  with_server(() => {
    team = Team.with_weights(six_weights[..2])
    expect team.sita.post("/trials", north_slope.replace("North", "north")).status() == 201
    expect is_refused(team.weigh("a3", 1300), 400, "not_on_route")
    expect is_refused(team.propose(swapping("a1", "A2")), 400, "not_a_stop")
    expect is_refused(team.replace_route(listed(["a1", "A2"])), 400, "unknown_plot")
    expect team.ravi.get("/weighings?plot=a1").int_at("items.size") == 0
  })
}

test "a variety that was pasted with a no-break space doesn't get a total of its own" {
  with_server(() => {
    pasted = north_slope.replace("Assam", "TRI 2025").replace("China", "TRI\u{a0}2025")
    refused = hire("Sita", :scientist).post("/trials", pasted)
    expect is_refused(refused, 400, "variety_spelled_twice")
  })
}

test "the kind of dash doesn't make another variety or another plot, and is shown as it was sent" {
  with_server(() => {
    sita = hire("Sita", :scientist)
    dashed = north_slope.replace("Assam", "TRI\u{2013}2025")
    for (layout, code) in [
      (dashed.replace("China", "TRI-2025"), "variety_spelled_twice"),
      (north_slope.replace("A1", "A-1").replace("B1", "A\u{2013}1"), "repeated_plot"),
    ] {
      refused = sita.post("/trials", layout)
      expect is_refused(refused, 400, code)
    }

    expect sita.post("/trials", dashed).status() == 201
    expect sita.get("/trials/1").text_at("rows.0.1.variety") == "TRI\u{2013}2025"
  })
}
