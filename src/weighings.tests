import json
import keys
import tasks
import server/scenarios { Reply }
import server/test_db
import ./estate { Team, proposal, reversing, swapping, test_keys, with_server }
import ./field/layout { Plot }

with scenarios
with Keys, keys.KeyChecks = test_keys()

test "a weighing is attached to the plot that it was recorded for" {
  with_server(() => {
    team = Team.with_harvest()
    weighed = team.weigh("A2", 1250)
    expect weighed.status() == 201 and weighed.int_at("grams") == 1250
    expect weighed.text_at("plot") == "A2" and weighed.text_at("variety") == "Cambod"
    expect weighed.int_at("recorded_by") == 2
    expect team.sita.get("/weighings/1").body == weighed.body

    expect team.weigh("A1", 0).status() == 201
    expect team.sita.get("/weighings?harvest_id=1").int_at("items.size") == 2
    expect team.sita.get("/weighings?harvest_id=2").int_at("items.size") == 0
    expect team.sita.get("/weighings?plot=A2").json_at("items") == "[{weighed.body}]"
  })
}

test "a weight needs a free plot on the route, and not a border" {
  with_server(() => {
    team = Team.with_harvest()
    expect team.weigh("A1", 100).status() == 201
    expect team.weigh("A1", 200).text_at("code") == "plot_taken"
    expect team.weigh("A0", 200).text_at("code") == "border_plot"
    expect team.weigh("Z9", 200).text_at("code") == "not_on_route"
    expect team.weigh("A2", -1).status() == 400 and team.weigh("A2", 10_000_001).status() == 400
    expect team.ravi.post("/harvests/2/weighings", `{"plot":"A2","grams":1}`).status() == 404
    expect test_db.rows("select grams from weighing") == [["100"]]
  })
}

test "when several weights for a plot come at once, one is kept" {
  with_server(() => {
    team = Team.with_harvest()
    statuses = tasks.map_index(3, i => team.weigh("A1", 100 + i).status())
    expect statuses.sorted() == [201, 409, 409]
    expect team.sita.get("/weighings").int_at("items.size") == 1
  })
}

test "a retry gets the first answer, even if a reply is lost" {
  with_server(() => {
    ravi = Team.with_harvest().ravi.with_header("idempotency-key", "k")
    body = `{"plot":"A1","grams":100}`
    _ = simulate(only: [:lost_reply], () => ravi.post("/harvests/1/weighings", body))
    expect ravi.post("/harvests/1/weighings", body).status() == 201
    expect ravi.get("/weighings").int_at("items.size") == 1
  })
}

// ## Reading in pages

// Harvest 1 is of one row, P1 to P120, weighed in that order.
fn with_long_row() -> Team {
  row = List.filled_by(120, i => Plot { label: "P{i + 1}", variety: "Assam" })
  team = Team.with_harvest(json.object().put("name", "Long row").put("rows", [row]).finish())
  for plot in row { expect team.weigh(plot.label, 100).status() == 201 }
  team
}

// Reads the page of a listing that comes after this one.
fn turn(team: Team, query: Str, page: Reply) -> Reply {
  team.ravi.get("/weighings?{query}&after={page.text_at("next")}")
}

fn is_sheet_changed(reply: Reply) -> Bool {
  reply.status() == 409 and reply.text_at("code") == "sheet_changed"
}

fn plots_on(page: Reply) -> List<Text> {
  json.parse(page.body).at("items").items().map(item => item.at("plot").opt_text() else "-")
}

test "a listing has to start again if a correction is approved between its pages" {
  set_time_limit(2m)
  with_server(() => {
    team = with_long_row()
    outdated = team.ravi.get("/weighings?harvest_id=1")
    team.correct(reversing("P97", "P108"))
    refused = turn(team, "harvest_id=1", outdated)
    expect is_sheet_changed(refused) and refused.text_at("error").contains("Start again")

    first = team.ravi.get("/weighings?harvest_id=1")
    plots = plots_on(first) + plots_on(turn(team, "harvest_id=1", first))
    expect plots.size == 120 and Set.of(plots).size == 120 and plots[96] == "P108"

    by_fifty = "harvest_id=1&limit=50"
    second = turn(team, by_fifty, team.ravi.get("/weighings?{by_fifty}"))
    team.correct(swapping("P1", "P2"))
    expect is_sheet_changed(turn(team, by_fifty, second))
  })
}

test "one harvest's listing goes on through a note, a rejection and another harvest's approval" {
  set_time_limit(2m)
  with_server(() => {
    team = with_long_row()
    (of_one, of_all) = (team.ravi.get("/weighings?harvest_id=1"), team.ravi.get("/weighings"))

    expect team.ravi.post("/weighings/110/notes", `{"text":"wet"}`).status() == 201
    expect team.propose(swapping("P1", "P2")).status() == 201
    expect team.uma.post("/corrections/1/reject", `{"reason":"No."}`).status() == 200
    next_week = `{"day":"2027-03-08","route":{"kind":"listed","plots":["P1","P2"]}}`
    expect team.ravi.post("/trials/1/harvests", next_week).status() == 201
    expect team.ravi.post("/harvests/2/weighings", `{"plot":"P1","grams":5}`).status() == 201
    expect team.sita.post("/harvests/2/corrections", proposal(swapping("P1", "P2"))).status() == 201
    expect team.approve(2).status() == 200

    expect plots_on(turn(team, "harvest_id=1", of_one)) == List.filled_by(20, i => "P{101 + i}")
    expect is_sheet_changed(turn(team, "", of_all))
  })
}
