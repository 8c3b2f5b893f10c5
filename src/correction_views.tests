import keys
import server/scenarios
import ./estate {
  Team, grams_in, six_weights, skipped_a2, statuses_of, swapping, test_keys, with_server,
}

with scenarios
with Keys, keys.KeyChecks = test_keys()

test "a new weight outside the stretch is counted in the totals, until they're approved" {
  with_server(() => {
    team = Team.with_weights([100, 200])
    assam = "totals.varieties.Assam.after.grams"
    expect team.propose(swapping("A1", "A2")).int_at(assam) == 200
    expect team.weigh("B3", 5).status() == 201
    expect team.uma.get("/corrections/1").int_at(assam) == 205

    approved = team.approve(1)
    expect approved.int_at(assam) == 205
    expect team.weigh("B1", 5).status() == 201
    expect team.uma.get("/corrections/1").body == approved.body
  })
}

test "a rejected, withdrawn or stale correction shows its totals as they were proposed" {
  with_server(() => {
    team = Team.with_weights(six_weights[..3])
    for _ in 0..4 { expect team.propose(swapping("A1", "A2")).status() == 201 }
    expect team.weigh("B3", 900).status() == 201
    for id in 1..=4 { expect assam_in(team, id) == (2100, 1600) }

    expect statuses_of([team.reject(1), team.withdraw(2), team.approve(3)]) == [200, 200, 200]
    expect assam_in(team, 3) == (2100, 1600)
    expect team.uma.get("/corrections/4").json_at("is_stale") == "true"
    for id in [1, 2, 4] { expect assam_in(team, id) == (1200, 700) }
  })
}

// Returns Assam's grams before and after, as the correction shows them now.
fn assam_in(team: Team, id: Int) -> (Int, Int) {
  shown = team.uma.get("/corrections/{id}")
  (grams_in(shown, "before.grams")[0], grams_in(shown)[0])
}

test "corrections are found by harvest, status or weighing" {
  with_server(() => {
    team = Team.with_weights([100, 200])
    expect team.propose(skipped_a2).status() == 201
    for query in ["harvest_id=1", "status=pending", "weighing_id=2"] {
      expect team.uma.get("/corrections?{query}").int_at("items.size") == 1
    }

    for query in ["harvest_id=2", "status=approved", "weighing_id=1"] {
      expect team.uma.get("/corrections?{query}").int_at("items.size") == 0
    }
  })
}
