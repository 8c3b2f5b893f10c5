import keys
import server/scenarios
import ./estate { Team, test_keys, with_server }

with scenarios
with Keys, keys.KeyChecks = test_keys()

test "each day's harvest has its own route" {
  with_server(() => {
    team = Team.with_harvest()
    opened = team.ravi.post(
      "/trials/1/harvests",
      `{"day":"2027-03-08","route":{"kind":"listed","plots":["B1","B0","A1"]}}`,
    )
    expect opened.status() == 201 and opened.text_at("day") == "2027-03-08"
    expect team.route(1) == "A0 A1 A2 A3 A4 B4 B3 B2 B1 B0"
    expect team.route(2) == "B1 B0 A1"
    expect team.uma.get("/harvests?trial_id=1").int_at("items.size") == 2
    expect team.uma.get("/harvests?trial_id=2").int_at("items.size") == 0
    expect team.uma.get("/harvests/3").status() == 404
  })
}

test "a harvest needs a trial, a free day and a route through the trial's plots" {
  with_server(() => {
    ravi = Team.with_harvest().ravi
    body = `{"day":"2027-03-01","route":{"kind":"listed","plots":["A1","A2"]}}`
    expect ravi.post("/trials/2/harvests", body).status() == 404
    expect ravi.post("/trials/1/harvests", body).text_at("code") == "day_taken"
    expect ravi.post("/trials/1/harvests", body.replace("A2", "Z9")).text_at("code")
      == "unknown_plot"
    expect ravi.post("/trials/1/harvests", body.replace("A2", "A1")).text_at("code")
      == "visited_twice"
  })
}
