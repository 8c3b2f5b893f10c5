import keys
import server/scenarios
import ./estate {
  Team, back_and_forth, is_refused, listed, six_weights, skipped_a2, slope_with_rows, test_keys,
  with_server,
}

with scenarios
with Keys, keys.KeyChecks = test_keys()

test "each day's harvest has its own route" {
  with_server(() => {
    team = Team.with_harvest()
    opened = team.open_harvest(listed(["B1", "B0", "A1"]), day: "2027-03-08")
    expect opened.status() == 201 and opened.text_at("day") == "2027-03-08"
    expect team.route() == "A0 A1 A2 A3 A4 B4 B3 B2 B1 B0"
    expect team.on(2).route() == "B1 B0 A1"
    expect team.uma.get("/harvests?trial_id=1").int_at("items.size") == 2
    expect team.uma.get("/harvests?trial_id=2").int_at("items.size") == 0
    expect team.uma.get("/harvests/3").status() == 404
  })
}

test "a harvest needs a trial, a free day and a route through the trial's plots" {
  with_server(() => {
    team = Team.with_harvest()
    expect team.open_harvest(listed(["A1", "A2"]), trial_id: 2).status() == 404
    expect team.open_harvest(listed(["A1", "A2"])).text_at("code") == "day_taken"
    expect team.open_harvest(listed(["A1", "Z9"])).text_at("code") == "unknown_plot"
    expect team.open_harvest(listed(["A1", "A1"])).text_at("code") == "visited_twice"
  })
}

test "a harvest's totals count its own weights, by variety" {
  with_server(() => {
    team = Team.with_harvest()
    for (plot, grams) in [("A1", 100), ("A2", 20), ("B3", 3)] {
      expect team.weigh(plot, grams).status() == 201
    }

    expect team.next_week(listed(["A1"])).weigh("A1", 4000).status() == 201

    harvest = team.harvest()
    expect harvest.json_at("totals.varieties.Assam") == `{"weights":2,"grams":103}`
    expect harvest.json_at("totals.varieties.Cambod") == `{"weights":1,"grams":20}`
    expect harvest.json_at("totals.varieties.China") == `{"weights":0,"grams":0}`
  })
}

test "a scientist mends a route, and corrections then follow the new one" {
  with_server(() => {
    team = Team.with_weights([100, 200])
    slip = `{"kind":"shift","from":"A1","by":1}`
    expect team.propose(slip).status() == 201

    by_columns = listed(["A1", "B1", "B2", "A2", "A3"])
    expect team.ravi.put("/harvests/1/route", by_columns).status() == 403
    refused = team.replace_route(by_columns.replace("A2", "B3"))
    expect refused.text_at("code") == "plot_left_out" and refused.text_at("field") == "A2"
    expect team.replace_route(by_columns).status() == 200
    expect team.route() == "A1 B1 B2 A2 A3" and team.plots() == "A1 A2"

    expect team.approve(1).text_at("code") == "stale"
    team.correct(slip)
    expect team.plots() == "B1 A3"
  })
}

// ## Rows of borders

test "a skip is repaired the same way with a row of borders above and below" {
  with_server(() => {
    team = Team.with_weights(six_weights, slope_with_rows("X A B Y"))
    expect team.route() == "A0 A1 A2 A3 A4 B4 B3 B2 B1 B0"

    team.correct(skipped_a2)
    expect team.plots() == "A1 A3 B3 B2 B1 -"
    expect team.grams() == [2500, 500, 1600, 1100]

    refused = team.weigh("X1", 100)
    expect is_refused(refused, 400, "not_on_route")
    expect team.uma.get("/trials/1").int_at("rows.size") == 4
  })
}

test "a row of borders is left out wherever it lies, unless the route lists it" {
  rows = each("X A B Y", "A X B")
  with_server(() => {
    team = Team.with_harvest(slope_with_rows(rows))
    expect team.route() == "A0 A1 A2 A3 A4 B4 B3 B2 B1 B0"
    for (walk, route) in [
      (back_and_forth("bottom_right"), "B4 B3 B2 B1 B0 A0 A1 A2 A3 A4"),
      (listed(["X0", "X1", "A1"]), "X0 X1 A1"),
    ] {
      expect team.replace_route(walk).status() == 200
      expect team.route() == route
    }
  })
}
