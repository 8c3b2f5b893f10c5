// When a pending correction is stale. src/dismissals.tests has more, in which a dismissal is why.
import keys
import server/scenarios
import ./estate {
  Team, dismiss_as, is_refused, moves_in, placing, pushing_off, reversing, shifting, six_weights,
  skipped_a2, swapping, test_keys, undoing, with_server,
}

with scenarios
with Keys, keys.KeyChecks = test_keys()

test "a new weight inside the stretch makes a preview stale" {
  with_server(() => {
    team = Team.with_weights([100, 200])
    expect team.propose(skipped_a2).json_at("is_stale") == "false"
    expect team.weigh("B1", 600).status() == 201
    expect team.uma.get("/corrections/1").json_at("is_stale") == "true"
    expect team.approve(1).text_at("code") == "stale"
    expect team.plots() == "A1 A2 B1"
  })
}

test "a held weight isn't placed on a plot that has been weighed since" {
  with_server(() => {
    team = Team.with_weights([100, 200, 300, 400, 500, 600])
    team.correct(skipped_a2)
    id = team.propose(placing(6, "A2")).int_at("id")
    expect team.weigh("A2", 150).status() == 201
    expect team.approve(id).text_at("code") == "stale"
    expect team.plots() == "A1 A3 B3 B2 B1 - A2"
  })
}

test "dismissing a weight that would end where it began doesn't make a correction stale" {
  with_server(() => {
    team = Team.with_weights(six_weights)
    team.correct(shifting("B1"))
    expect team.propose_all([placing(6, "B1"), shifting("B2")]).status() == 201
    dismissed = dismiss_as(team.uma, 6)
    expect team.approve(2).status() == 200
    expect team.uma.get("/weighings/6").body == dismissed.body
  })
}

test "a new weight only makes several slips stale if they'd leave it somewhere else" {
  with_server(() => {
    team = Team.with_weights(six_weights[..4])
    expect team.propose_all([swapping("A1", "A2"), shifting("B3")]).status() == 201
    expect moves_in(team.propose_all([reversing("A3", "B1"), swapping("B3", "B2")])) == "3 A3>B1"
    expect team.weigh("B2", 500).status() == 201

    refused = team.approve(1)
    expect is_refused(refused, 409, "stale")
    expect team.plots() == "A1 A2 A3 B3 B2"
    expect team.uma.get("/corrections/2").json_at("is_stale") == "false"
    expect team.approve(2).status() == 200
    expect team.grams() == [2100, 2000, 500, 0]
  })
}

test "a correction is stale once a slip of it would move nothing, though its moves are the same" {
  with_server(() => {
    team = Team.with_weights(six_weights[..4])
    slips = [swapping("A1", "A2"), swapping("B3", "B2"), swapping("B3", "B2")]
    expect moves_in(team.propose_all(slips)) == "1 A1>A2, 2 A2>A1"
    team.correct(pushing_off("B3"))
    expect team.approve(1).text_at("code") == "stale"
  })
}

test "an undo is stale once another has taken the correction back" {
  with_server(() => {
    team = Team.with_weights(six_weights)
    team.correct(swapping("A1", "A2"))
    for _ in 0..2 { expect team.propose(undoing(1)).status() == 201 }
    expect team.approve(2).status() == 200
    refused = team.approve(3)
    expect is_refused(refused, 409, "stale")
    expect team.plots() == "A1 A2 A3 B3 B2 B1"
  })
}
