import keys
import tasks
import server/scenarios
import server/test_db
import ./estate { Team, race, statuses_of, test_keys, with_server }

with scenarios
with Keys, keys.KeyChecks = test_keys()

test "a weighing is attached to the plot that it was recorded for" {
  with_server(() => {
    team = Team.with_harvest()
    weighed = team.weigh("A2", 1250)
    expect weighed.status() == 201 and weighed.int_at("grams") == 1250
    expect weighed.text_at("plot") == "A2" and weighed.text_at("variety") == "Cambod"
    expect weighed.int_at("recorded_by") == 2
    expect team.sita.get("/weighings/1").body == weighed.body

    expect team.weigh("A1", 0).status() == 201
    expect team.sita.get("/weighings?harvest_id=1").int_at("items.size") == 2
    expect team.sita.get("/weighings?harvest_id=2").int_at("items.size") == 0
    expect team.sita.get("/weighings?plot=A2").json_at("items") == "[{weighed.body}]"
  })
}

test "a weight needs a free plot on the route, and not a border" {
  with_server(() => {
    team = Team.with_harvest()
    expect team.weigh("A1", 100).status() == 201
    expect team.weigh("A1", 200).text_at("code") == "plot_taken"
    expect team.weigh("A0", 200).text_at("code") == "border_plot"
    expect team.weigh("Z9", 200).text_at("code") == "not_on_route"
    expect team.weigh("A2", -1).status() == 400 and team.weigh("A2", 10_000_001).status() == 400
    expect team.on(2).weigh("A2", 1).status() == 404
    expect test_db.rows("select grams from weighing") == [["100"]]
  })
}

test "when several weights for a plot come at once, one is kept" {
  with_server(() => {
    team = Team.with_harvest()
    expect statuses_of(race(3, i => team.weigh("A1", 100 + i))).sorted() == [201, 409, 409]
    expect team.sita.get("/weighings").int_at("items.size") == 1
  })
}

test "a retry gets the first answer, even if a reply is lost" {
  with_server(() => {
    ravi = Team.with_harvest().ravi.with_header("idempotency-key", "k")
    body = `{"plot":"A1","grams":100}`
    _ = simulate(only: [:lost_reply], () => ravi.post("/harvests/1/weighings", body))
    expect ravi.post("/harvests/1/weighings", body).status() == 201
    expect ravi.get("/weighings").int_at("items.size") == 1
  })
}
