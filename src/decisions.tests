import keys
import tasks
import server/scenarios { Reply }
import ./estate {
  Team, admin, dismiss_as, listed, placing, proposal, race, six_weights, skipped_a2, statuses_of,
  swapping, test_keys, undoing, whole_repair, with_server,
}

with scenarios
with Keys, keys.KeyChecks = test_keys()

test "an approval moves the weights as previewed, with their samples and notes" {
  with_server(() => {
    team = Team.with_weights([100, 200, 300, 400, 500, 600])
    expect team.add_sample(3, "L-7").status() == 201
    expect team.add_note(3, "wet").status() == 201
    proposed = team.propose(skipped_a2)

    approved = team.approve(1)
    expect approved.text_at("status") == "approved" and approved.int_at("decided_by") == 4
    for part in ["moves", "totals"] { expect approved.json_at(part) == proposed.json_at(part) }
    expect team.plots() == "A1 A3 B3 B2 B1 -"

    harvest = team.harvest()
    for total in ["varieties.Assam", "varieties.Cambod", "varieties.China", "off_plots"] {
      expect harvest.json_at("totals.{total}") == proposed.json_at("totals.{total}.after")
    }

    found = team.sita.get("/weighings?sample=L-7")
    expect found.text_at("items.0.plot") == "B3" and found.text_at("items.0.variety") == "Assam"
    expect found.text_at("items.0.recorded_plot") == "A3" and found.int_at("items.0.grams") == 300
    expect found.json_at("items.0.notes") == `["wet"]`

    // The skipped plot is free to be weighed now.
    expect team.weigh("A2", 150).status() == 201
  })
}

test "only a supervisor approves, only once, and never their own correction" {
  with_server(() => {
    team = Team.with_weights([100, 200])
    expect team.ravi.post("/harvests/1/corrections", proposal(swapping("A1", "A2"))).status() == 403
    expect team.uma.post("/harvests/1/corrections", proposal(swapping("A1", "A2"))).status() == 201
    expect team.sita.post("/corrections/1/approve", "").status() == 403
    expect team.approve(1).text_at("code") == "own_correction"
    expect team.approve(2).status() == 404
    expect team.plots() == "A1 A2"

    expect admin().post("/corrections/1/approve", "").status() == 200
    expect admin().post("/corrections/1/approve", "").text_at("code") == "already_decided"
    expect team.plots() == "A2 A1"
  })
}

test "a rejected correction moves nothing, and can't be approved later" {
  with_server(() => {
    team = Team.with_weights([100, 200])
    expect team.propose(swapping("A1", "A2")).status() == 201
    why = `{"reason":"The tags were misread."}`
    expect team.sita.post("/corrections/1/reject", why).status() == 403

    rejected = team.uma.post("/corrections/1/reject", why)
    expect rejected.text_at("status") == "rejected"
    expect rejected.text_at("rejection_reason") == "The tags were misread."
    expect team.approve(1).text_at("code") == "already_decided"
    expect team.plots() == "A1 A2"
  })
}

test "a scientist withdraws their own correction, until it's decided" {
  with_server(() => {
    team = Team.with_weights([100, 200])
    for _ in 0..2 { expect team.propose(swapping("A1", "A2")).status() == 201 }
    expect team.uma.post("/corrections/1/withdraw", "").text_at("code") == "not_yours"
    expect team.withdraw(1).text_at("status") == "withdrawn"
    expect team.approve(1).text_at("code") == "already_decided"
    expect team.plots() == "A1 A2"

    expect team.approve(2).status() == 200
    expect team.withdraw(2).text_at("code") == "already_decided"
    expect team.reject(2).status() == 409
  })
}

test "a held weight is placed on an empty plot, once that's approved" {
  with_server(() => {
    team = Team.with_weights([100, 200, 300, 400, 500, 600])
    team.correct(skipped_a2)
    expect team.propose(placing(6, "A1")).text_at("code") == "plot_taken"
    expect team.propose(placing(6, "A0")).text_at("code") == "not_a_stop"
    for id in [5, 7] {
      expect team.propose(placing(id, "A2")).text_at("code") == "not_held"
    }

    proposed = team.propose(placing(6, "A2"))
    expect proposed.int_at("totals.varieties.Cambod.change_grams") == 600
    expect team.plots() == "A1 A3 B3 B2 B1 -"
    expect team.approve(proposed.int_at("id")).status() == 200
    expect team.plots() == "A1 A3 B3 B2 B1 A2"
  })
}

// ## Failures

// The six weights, before and after the whole repair.
const as_recorded: Str = "A1 A2 A3 B3 B2 B1"
const as_repaired: Str = "A1 A3 B1 B2 B3 A2"

test "whatever fails, an approval moves all of its weights or none, and a retry finishes it" {
  set_time_limit(5m)
  with_server(() => {
    team = Team.with_weights([100, 200, 300])
    expect team.propose(`{"kind":"shift","from":"A1","to":"A3","by":1}`).status() == 201
    uma = team.uma.with_header("idempotency-key", "k")
    _ = simulate(() => uma.post("/corrections/1/approve", ""))

    is_approved = team.uma.get("/corrections/1").text_at("status") == "approved"
    expect team.plots() == if is_approved { "A2 A3 -" } else { "A1 A2 A3" }
    expect uma.post("/corrections/1/approve", "").status() == 200
    expect team.plots() == "A2 A3 -"
  })
}

test "whatever fails, an approval repairs all of its slips or none" {
  set_time_limit(5m)
  with_server(() => {
    team = Team.with_weights(six_weights)
    expect team.propose_all(whole_repair()).status() == 201
    _ = simulate(() => team.approve(1))
    is_approved = team.uma.get("/corrections/1").text_at("status") == "approved"
    expect team.plots() == if is_approved { as_repaired } else { as_recorded }
  })
}

// ## Races

test "a slip that's reported twice, and approved by several at once, is repaired once" {
  with_server(() => {
    team = Team.with_weights([100, 200])
    for _ in 0..2 { expect team.propose(swapping("A1", "A2")).status() == 201 }
    expect statuses_of(race(3, i => team.approve([1, 2, 1][i]))).sorted() == [200, 409, 409]
    expect team.plots() == "A2 A1"
  })
}

test "when an approval and a recorder race for a plot, one gets it" {
  with_server(() => {
    team = Team.with_weights([100, 200])
    expect team.propose(skipped_a2).status() == 201
    replies = race(2, i => if i == 0 { team.approve(1) } else { team.weigh("A3", 300) })
    outcome = (replies[0].status(), replies[1].status(), team.plots())
    expect outcome == (200, 409, "A1 A3") or outcome == (409, 201, "A1 A2 A3")
  })
}

test "when an approval races a rejection or a withdrawal, the weights follow whichever wins" {
  decision = each("reject", "withdraw")
  with_server(() => {
    team = Team.with_weights([100, 200])
    expect team.propose(swapping("A1", "A2")).status() == 201
    (rival, body) = if decision == "reject" {
      (admin(), `{"reason":"No."}`)
    } else {
      (team.sita, "")
    }

    replies = race(2, i => if i == 0 {
      team.approve(1)
    } else {
      rival.post("/corrections/1/{decision}", body)
    })

    outcome = (statuses_of(replies), team.plots())
    expect outcome == ([200, 409], "A2 A1") or outcome == ([409, 200], "A1 A2")
  })
}

test "when an approval races a route that leaves out its plot, no weight ends up off the route" {
  with_server(() => {
    team = Team.with_weights([100, 200])
    expect team.propose(skipped_a2).status() == 201
    short = listed(["A1", "A2"])
    replies = race(2, i => if i == 0 { team.approve(1) } else { team.replace_route(short) })
    outcome = (statuses_of(replies), team.plots(), team.route() == "A1 A2")
    expect outcome == ([200, 409], "A1 A3", false) or outcome == ([409, 200], "A1 A2", true)
  })
}

test "when a placing races a dismissal, the weight is placed or dismissed, and never both" {
  with_server(() => {
    team = Team.with_weights([100])
    team.correct(`{"kind":"shift","from":"A1","by":-1}`)
    expect team.propose(placing(1, "A2")).status() == 201
    replies = race(2, i => if i == 0 { team.approve(2) } else { dismiss_as(admin(), 1) })
    outcome =
      (statuses_of(replies), team.plots(), team.uma.get("/weighings/1").json_at("dismissed_by"))
    expect outcome == ([200, 409], "A2", "null") or outcome == ([409, 200], "-", "1")
  })
}

fn look(team: Team, way: Int) -> Reply {
  match way {
    0 => team.ravi.get("/harvests/1")
    1 => team.ravi.get("/weighings")
    else => team.try_out([swapping("A1", "A2")])
  }
}

test "whoever looks during an approval sees the sheet as it was, or wholly repaired" {
  set_time_limit(5m)
  with_server(() => {
    team = Team.with_weights(six_weights)
    expect team.propose_all(whole_repair()).status() == 201
    before = List.filled_by(3, way => look(team, way).body)
    during = race(4, i => if i == 3 { team.approve(1) } else { look(team, i) })
    expect during[3].status() == 200 and team.plots() == as_repaired
    for way in 0..3 {
      expect during[way].body == before[way] or during[way].body == look(team, way).body
    }
  })
}

test "when an undo races another, a weighing or a dismissal, just one of them is done" {
  rival = each("undo", "weighing", "dismissal")
  with_server(() => {
    team = Team.with_weights([100, 200])
    team.correct(`{"kind":"shift","from":"A1","to":"A2","by":1}`)
    for _ in 0..2 { expect team.propose(undoing(1)).status() == 201 }
    replies = race(2, i => match (i, rival) {
      (0, _) => team.approve(2)
      (_, "undo") => team.approve(3)
      (_, "weighing") => team.weigh("A1", 300)
      else => dismiss_as(admin(), 2)
    })

    if_beaten: (List<Int>, Text) = match rival {
      "undo" => ([409, 200], "A1 A2")
      "weighing" => ([409, 201], "A2 - A1")
      else => ([409, 200], "A2 -")
    }

    outcome = (statuses_of(replies), team.plots())
    expect outcome == ([200, 409], "A1 A2") or outcome == if_beaten
  })
}
