import keys
import server/scenarios
import ./estate { Team, skipped_a2, test_keys, with_server }

with scenarios
with Keys, keys.KeyChecks = test_keys()

test "a proposal previews the moves round the turn, past the borders, and moves nothing" {
  with_server(() => {
    team = Team.with_weights([100, 200, 300, 400, 500, 600])
    expect team.ravi.post("/weighings/3/samples", `{"code":"L-7"}`).status() == 201
    expect team.ravi.post("/weighings/3/notes", `{"text":"wet"}`).status() == 201

    proposed = team.propose(skipped_a2)
    expect proposed.status() == 201 and proposed.text_at("status") == "pending"
    expect proposed.json_at("slip") == skipped_a2 and proposed.int_at("proposed_by") == 3
    expect proposed.int_at("moves.size") == 5
    expect proposed.json_at("moves.1")
      == `{"weighing_id":3,"grams":300,"from_plot":"A3","to_plot":"B3","samples":["L-7"],"note_count":1,"dismissed_by":null,"dismissal_reason":null}`
    expect proposed.json_at("moves.4.to_plot") == "null"
    expect proposed.json_at("totals.varieties.Cambod")
      == `{"before":{"weights":2,"grams":800},"after":{"weights":1,"grams":500},"change_grams":-300}`
    expect proposed.int_at("totals.varieties.Assam.change_grams") == -100
    expect proposed.int_at("totals.varieties.China.change_grams") == -200
    expect proposed.int_at("totals.off_plots.change_grams") == 600

    expect team.ravi.get("/corrections/1").body == proposed.body
    expect team.plots() == "A1 A2 A3 B3 B2 B1"
  })
}

test "a slip has to name stops of the route, and move something" {
  with_server(() => {
    team = Team.with_weights([100, 200])
    for (slip, code) in [
      (`{"kind":"shift","from":"A0","by":1}`, "not_a_stop"),
      (`{"kind":"shift","from":"B1","to":"B3","by":1}`, "backward_stretch"),
      (`{"kind":"shift","from":"A1","by":0}`, "nothing_moves"),
      (`{"kind":"reverse","from":"B3","to":"B1"}`, "nothing_moves"),
      (`{"kind":"swap","plots":["A1","A1"]}`, "nothing_moves"),
    ] {
      expect team.propose(slip).text_at("code") == code
    }

    expect team.propose(`{"kind":"shift","from":"A1","by":9223372036854775807}`).status() == 400
    expect team.propose(`{"kind":"shift","from":"A1","until":"A2","by":1}`).status() == 400
    expect team.propose(`{"kind":"swap","plots":["A1","A2","A3"]}`).status() == 400
    expect team.uma.get("/corrections").int_at("items.size") == 0
  })
}

test "corrections are found by harvest, status or weighing" {
  with_server(() => {
    team = Team.with_weights([100, 200])
    expect team.propose(skipped_a2).status() == 201
    for query in ["harvest_id=1", "status=pending", "weighing_id=2"] {
      expect team.uma.get("/corrections?{query}").int_at("items.size") == 1
    }

    for query in ["harvest_id=2", "status=approved", "weighing_id=1"] {
      expect team.uma.get("/corrections?{query}").int_at("items.size") == 0
    }
  })
}
