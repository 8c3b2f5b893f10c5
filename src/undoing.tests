// Taking back an approved correction, from proposing the undo to approving it.
import keys
import server/scenarios
import ./estate {
  Team, back_and_forth, grams_in, is_refused, list_of, listed, moves_in, placing, pushing_off,
  shifting, six_weights, skipped_a2, swapping, test_keys, undoing, whole_repair, with_server,
}

with scenarios
with Keys, keys.KeyChecks = test_keys()

fn with_skip_approved() -> Team {
  team = Team.with_weights(six_weights)
  team.correct(skipped_a2)
  team
}

test "an undo brings back the weight that was pushed off, and the history keeps both" {
  with_server(() => {
    team = Team.with_weights(six_weights)
    expect team.add_sample(6, "L-7").status() == 201
    team.correct(skipped_a2)
    mistake = team.uma.get("/corrections/1")

    proposed = team.propose(undoing(1))
    expect proposed.json_at("slip") == `{"kind":"undo","correction_id":1}`
    expect moves_in(proposed) == "2 A3>A2, 3 B3>A3, 4 B2>B3, 5 B1>B2, 6 ->B1"
    expect team.grams() == [2500, 500, 1600, 1100]

    expect team.approve(2).status() == 200
    expect team.grams() == [2100, 1800, 1800, 0] and grams_in(proposed) == team.grams()
    expect team.uma.get("/weighings?status=held").int_at("items.size") == 0
    found = team.sita.get("/weighings?sample=L-7")
    expect found.int_at("items.0.id") == 6 and found.text_at("items.0.plot") == "B1"

    expect team.uma.get("/corrections/1").body == mistake.body
    history = team.uma.get("/corrections?weighing_id=6")
    expect ["size", "0.id", "1.id"].map(at => history.int_at("items.{at}")) == [2, 1, 2]
  })
}

test "a correction of several slips is undone in one step" {
  with_server(() => {
    team = Team.with_weights(six_weights)
    expect team.approve(team.propose_all(whole_repair()).int_at("id")).status() == 200
    tried = team.try_out([undoing(1)])
    expect moves_in(tried) == "2 A3>A2, 3 B1>A3, 4 B2>B3, 5 B3>B2, 6 A2>B1"
    expect tried.json_at("steps") == `[{"moved":5,"pushed_off":[]}]`
    expect tried.json_at("empty_plots") == "[]"
    expect team.uma.get("/corrections").int_at("items.size") == 1
    expect team.plots() == "A1 A3 B1 B2 B3 A2"
  })
}

test "undoing a placing holds the weight, and an earlier correction can then be undone" {
  with_server(() => {
    team = with_skip_approved()
    team.correct(placing(6, "A2"))
    tried = team.try_out([undoing(2)])
    expect moves_in(tried) == "6 A2>-"
    expect tried.json_at("steps") == `[{"moved":1,"pushed_off":[6]}]`
    expect tried.json_at("empty_plots") == `["A2"]`

    both = team.try_out([undoing(2), undoing(1)])
    expect moves_in(both) == "2 A3>A2, 3 B3>A3, 4 B2>B3, 5 B1>B2, 6 A2>B1"
    refused = team.refused_alike([`"slips":` + list_of([undoing(1), undoing(2)])])
    expect refused.text_at("code") == "moved_since" and refused.contains("(slip 1)")

    team.correct(undoing(2))
    expect team.uma.get("/weighings/6").text_at("status") == "held"
  })
}

test "the wrong repair is undone and the right one made, in one correction" {
  with_server(() => {
    team = with_skip_approved()
    slips = [undoing(1), shifting("A3")]
    proposed = team.propose_all(slips)
    expect moves_in(proposed) == "2 A3>A2" and proposed.json_at("slips") == list_of(slips)
    expect team.approve(2).status() == 200
    expect team.grams() == [2500, 1200, 900, 1100]
    expect team.uma.get("/weighings/6").text_at("status") == "held"
  })
}

test "an earlier correction is undone once, and its undoing can be undone" {
  with_server(() => {
    team = Team.with_weights(six_weights)
    for slip in [swapping("A1", "A2"), swapping("B3", "B2"), undoing(1)] { team.correct(slip) }
    expect team.grams() == [1700, 1800, 2200, 0]
    refused = team.refused_alike([`"slip":` + undoing(1)])
    expect is_refused(refused, 409, "moved_since")
    expect moves_in(team.propose(undoing(3))) == "1 A1>A2, 2 A2>A1"

    // That brings the weights back to where the first correction left them.
    expect team.approve(4).status() == 200
    expect moves_in(team.propose(undoing(1))) == "1 A2>A1, 2 A1>A2"
  })
}

test "only an approved correction of this harvest can be undone" {
  with_server(() => {
    team = Team.with_weights(six_weights)
    for _ in 0..3 { expect team.propose(swapping("A1", "A2")).status() == 201 }
    expect team.reject(2).status() == 200
    expect team.withdraw(3).status() == 200

    other = team.next_week(back_and_forth())
    expect other.weigh("A2", 5).status() == 201
    expect other.propose(skipped_a2).status() == 201
    expect team.approve(4).status() == 200

    // 5 is the id that the proposal itself would get.
    for id in [1, 2, 3, 4, 5, 999, 0, -1, Int.max_value()] {
      alone = team.refused_alike([`"slip":` + undoing(id)])
      second = team.refused_alike([`"slips":` + list_of([swapping("A1", "A2"), undoing(id)])])
      for refused in [alone, second] { expect is_refused(refused, 409, "not_approved") }

      expect second.text_at("error").contains("slip 2") and not alone.contains("slip")
    }

    earlier = team.refused_alike([`"slips":` + list_of([placing(6, "A2"), undoing(999)])])
    expect earlier.text_at("code") == "not_held"
  })
}

test "an undo doesn't put a weight on a plot that has been weighed since" {
  with_server(() => {
    team = with_skip_approved()
    expect team.propose(undoing(1)).status() == 201
    expect team.weigh("A2", 150).status() == 201
    expect team.approve(2).text_at("code") == "stale"
    refused = team.refused_alike([`"slip":` + undoing(1)])
    expect is_refused(refused, 409, "plot_taken")
    expect refused.text_at("field") == "A2"

    expect team.propose_all([pushing_off("A2"), undoing(1)]).status() == 201
    expect team.approve(3).status() == 200
    expect team.plots() == "A1 A2 A3 B3 B2 B1 -"
  })
}

test "an undo goes by labels on a new route, which has to have the old plots" {
  with_server(() => {
    team = with_skip_approved()
    expect team.propose(undoing(1)).status() == 201
    expect team.replace_route(listed(["A1", "A3", "B3", "B2", "B1"])).status() == 200
    expect team.approve(2).text_at("code") == "stale"
    refused = team.refused_alike([`"slip":` + undoing(1)])
    expect is_refused(refused, 400, "not_a_stop")
    expect refused.text_at("field") == "A2"

    expect team.replace_route(back_and_forth("bottom_right")).status() == 200
    expect team.approve(2).status() == 200
    expect team.plots() == "A1 A2 A3 B3 B2 B1"
  })
}
