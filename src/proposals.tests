import keys
import server/scenarios { anonymous }
import ./estate {
  Team, dismiss_as, draft, grams_in, is_refused, list_of, moves_in, placing, proposal, pushing_off,
  shifting, six_weights, skipped_a2, swapping, test_keys, whole_repair, with_server,
}

with scenarios
with Keys, keys.KeyChecks = test_keys()

test "a proposal previews the moves round the turn, past the borders, and moves nothing" {
  with_server(() => {
    team = Team.with_weights([100, 200, 300, 400, 500, 600])
    expect team.add_sample(3, "L-7").status() == 201
    expect team.add_note(3, "wet").status() == 201

    proposed = team.propose(skipped_a2)
    expect proposed.status() == 201 and proposed.text_at("status") == "pending"
    expect proposed.json_at("slip") == skipped_a2 and proposed.int_at("proposed_by") == 3
    expect proposed.int_at("moves.size") == 5
    expect proposed.json_at("moves.1")
      == `{"weighing_id":3,"grams":300,"from_plot":"A3","to_plot":"B3","samples":["L-7"],"note_count":1,"dismissed_by":null,"dismissal_reason":null}`
    expect proposed.json_at("moves.4.to_plot") == "null"
    expect proposed.json_at("totals.varieties.Cambod")
      == `{"before":{"weights":2,"grams":800},"after":{"weights":1,"grams":500},"change_grams":-300}`
    expect proposed.int_at("totals.varieties.Assam.change_grams") == -100
    expect proposed.int_at("totals.varieties.China.change_grams") == -200
    expect proposed.int_at("totals.off_plots.change_grams") == 600

    expect team.ravi.get("/corrections/1").body == proposed.body
    expect team.plots() == "A1 A2 A3 B3 B2 B1"
  })
}

test "a slip has to name stops of the route, and move something" {
  with_server(() => {
    team = Team.with_weights([100, 200])
    for (slip, code) in [
      (`{"kind":"shift","from":"A0","by":1}`, "not_a_stop"),
      (`{"kind":"shift","from":"B1","to":"B3","by":1}`, "backward_stretch"),
      (`{"kind":"shift","from":"A1","by":0}`, "nothing_moves"),
      (`{"kind":"reverse","from":"B3","to":"B1"}`, "nothing_moves"),
      (`{"kind":"swap","plots":["A1","A1"]}`, "nothing_moves"),
    ] {
      expect team.propose(slip).text_at("code") == code
    }

    expect team.propose(`{"kind":"shift","from":"A1","by":9223372036854775807}`).status() == 400
    expect team.propose(`{"kind":"shift","from":"A1","until":"A2","by":1}`).status() == 400
    expect team.propose(`{"kind":"swap","plots":["A1","A2","A3"]}`).status() == 400
    expect team.uma.get("/corrections").int_at("items.size") == 0
  })
}

// ## Several slips

test "a skip, a reversal and a placing are previewed and approved as one" {
  with_server(() => {
    team = Team.with_weights(six_weights)
    expect team.add_sample(6, "L-7").status() == 201
    proposed = team.propose_all(whole_repair())
    expect moves_in(proposed) == "2 A2>A3, 3 A3>B1, 4 B3>B2, 5 B2>B3, 6 B1>A2"
    expect grams_in(proposed, "before.grams") == [2100, 1800, 1800, 0]
    expect grams_in(proposed) == [1700, 2400, 1600, 0]

    shown = [(proposed, ""), (team.approve(1), ""), (team.ravi.get("/corrections"), "items.0.")]
    for (reply, at) in shown {
      expect reply.json_at("{at}slips") == list_of(whole_repair())
      expect reply.json_at("{at}slip") == "null"
    }

    expect team.grams() == [1700, 2400, 1600, 0]
    expect team.uma.get("/weighings?status=held").int_at("items.size") == 0
    found = team.sita.get("/weighings?sample=L-7")
    expect found.int_at("items.0.id") == 6 and found.text_at("items.0.plot") == "A2"
  })
}

test "the order of the slips matters" {
  with_server(() => {
    team = Team.with_weights(six_weights)
    swaps = [swapping("A1", "A2"), swapping("A2", "A3")]
    expect moves_in(team.propose_all(swaps)) == "1 A1>A3, 2 A2>A1, 3 A3>A2"
    expect moves_in(team.propose_all(swaps.reversed())) == "1 A1>A2, 2 A2>A3, 3 A3>A1"
  })
}

test "the first slip that breaks a rule refuses them all, and is named if there are several" {
  with_server(() => {
    team = Team.with_weights(six_weights)
    backward: Text = `{"kind":"shift","from":"B1","to":"B3","by":1}`
    cases: List<(List<Text>, Int, Text, Int?)> = [
      ([placing(6, "A2"), skipped_a2], 409, "not_held", 1),
      ([skipped_a2, placing(6, "A3")], 409, "plot_taken", 2),
      ([skipped_a2, swapping("A1", "A4")], 400, "not_a_stop", 2),
      ([skipped_a2, pushing_off("A2"), swapping("A1", "A4")], 409, "nothing_moves", 2),
      (List.filled(19, swapping("A1", "A2")) + [backward], 400, "backward_stretch", 20),
      ([swapping("A1", "A2"), swapping("A1", "A2")], 409, "nothing_moves", none),
      ([placing(6, "A2")], 409, "not_held", none),
    ]
    for (slips, status, code, turn) in cases {
      refused = team.refused_alike([`"slips":` + list_of(slips)])
      expect is_refused(refused, status, code)
      message = refused.text_at("error")
      expect if turn is some(n) {
        message.contains("(slip {n})")
      } else {
        not message.contains("slip")
      }

      if code == "not_a_stop" { expect refused.text_at("field") == "A4" }
    }
  })
}

test "a dismissed weight that's placed and pushed off again stays dismissed" {
  with_server(() => {
    team = Team.with_weights(six_weights)
    team.correct(shifting("B1"))
    dismissed = dismiss_as(team.uma, 6)

    waiting = team.propose_all([placing(6, "B1"), swapping("B1", "A1")])
    expect moves_in(waiting) == "1 A1>B1, 6 ->A1"
    expect waiting.json_at("moves.0.dismissal_reason") == "null"
    expect waiting.text_at("moves.1.dismissal_reason") == "Same bag twice."

    expect moves_in(team.propose_all([placing(6, "B1"), shifting("B2")])) == "5 B2>B1"
    expect team.approve(3).status() == 200
    expect team.uma.get("/weighings/6").body == dismissed.body
    history = team.uma.get("/corrections?weighing_id=6")
    expect history.int_at("items.size") == 2 and history.int_at("items.1.id") == 2
    expect team.grams() == [2100, 1200, 1300, 1100]
    expect team.uma.get("/corrections/2").json_at("is_stale") == "true"
  })
}

// ## Trying slips out

test "a scientist who tries slips out sees their steps, and the plots that they leave empty" {
  with_server(() => {
    team = Team.with_weights(six_weights)
    harvest = team.harvest()
    body = draft(whole_repair()[..2])
    tried = team.sita.post("/harvests/1/preview", body)
    expect tried.status() == 200
    expect moves_in(tried) == "2 A2>A3, 3 A3>B1, 4 B3>B2, 5 B2>B3, 6 B1>-"
    expect grams_in(tried) == [1700, 1300, 1600, 1100]
    expect tried.json_at("steps") == `[{"moved":5,"pushed_off":[6]},{"moved":2,"pushed_off":[]}]`
    expect tried.json_at("empty_plots") == `["A2"]`

    expect team.uma.get("/corrections").int_at("items.size") == 0
    expect team.harvest().body == harvest.body

    expect team.uma.post("/harvests/1/preview", body).body == tried.body
    expect team.ravi.post("/harvests/1/preview", body).status() == 403
    expect anonymous().post("/harvests/1/preview", body).status() == 401
    expect team.sita.post("/harvests/2/preview", body).status() == 404
  })
}

test "trying slips out shows what proposing them does, with samples, notes and dismissals" {
  with_server(() => {
    team = Team.with_weights(six_weights)
    for code in ["M-1", "L-7"] { expect team.add_sample(6, code).status() == 201 }
    expect team.add_note(1, "wet").status() == 201
    team.correct(shifting("B1"))
    expect dismiss_as(team.uma, 6).status() == 200

    slips = [placing(6, "B1"), swapping("B1", "A1"), pushing_off("A2")]
    (tried, proposed) = (team.try_out(slips), team.propose_all(slips))
    for part in ["moves", "totals"] { expect tried.json_at(part) == proposed.json_at(part) }
    expect tried.json_at("moves.2")
      == `{"weighing_id":6,"grams":1100,"from_plot":null,"to_plot":"A1","samples":["L-7","M-1"],"note_count":0,"dismissed_by":4,"dismissal_reason":"Same bag twice."}`
  })
}

test "a shift back holds its first weight, even if the plot behind it is empty" {
  with_server(() => {
    team = Team.with_harvest()
    for (plot, grams) in [("A1", 1200), ("A3", 1300), ("B3", 900)] {
      expect team.weigh(plot, grams).status() == 201
    }

    expect moves_in(team.try_out([shifting("A3", by: -1)])) == "2 A3>-, 3 B3>A3"
    expect moves_in(team.try_out([shifting("A2", by: -1)])) == "2 A3>A2, 3 B3>A3"
  })
}

test "a try takes no reason, and its slips are read before its harvest is looked for" {
  with_server(() => {
    team = Team.with_weights(six_weights)
    refused = team.sita.post("/harvests/1/preview", proposal(skipped_a2))
    expect refused.status() == 400 and refused.text_at("field") == "reason"
    expect team.sita.post("/harvests/999/preview", `{}`).status() == 400
  })
}

test "a try is made afresh each time, since not even its idempotency key is saved" {
  with_server(() => {
    team = Team.with_weights(six_weights[..2])
    sita = team.sita.with_header("idempotency-key", "k")
    body = `{"slip":` + skipped_a2 + "}"
    expect sita.post("/harvests/1/preview", body).json_at("empty_plots") == `["A2","B3","B2","B1"]`
    expect team.weigh("B3", 900).status() == 201
    expect sita.post("/harvests/1/preview", body).json_at("empty_plots") == `["A2","B3","B1"]`
  })
}
