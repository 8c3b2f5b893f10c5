import keys
import server/scenarios
import ./estate {
  Team, admin, dismiss_as, is_refused, placing, pushing_off, six_weights, test_keys, undoing,
  with_server,
}

with scenarios
with Keys, keys.KeyChecks = test_keys()

const weighed_twice: Str = `{"kind":"shift","from":"A1","by":-1}`

fn count(team: Team, status: Str) -> Int {
  team.uma.get("/weighings?status={status}").int_at("items.size")
}

test "a weight is held, with its sample, until a supervisor dismisses it" {
  with_server(() => {
    team = Team.with_weights([100, 101, 200])
    expect team.add_sample(1, "L-7").status() == 201
    expect dismiss_as(team.uma, 1).text_at("code") == "not_held"
    team.correct(weighed_twice)
    expect count(team, "held") == 1 and count(team, "attached") == 2
    expect team.uma.get("/weighings?status=held").json_at("items.0.samples") == `["L-7"]`

    expect dismiss_as(team.sita, 1).status() == 403
    dismissed = dismiss_as(team.uma, 1, "The same bag as the next.")
    expect dismissed.text_at("dismissal_reason") == "The same bag as the next."
    expect dismissed.int_at("grams") == 100 and dismissed.int_at("dismissed_by") == 4
    expect count(team, "held") == 0 and count(team, "dismissed") == 1
    expect dismiss_as(team.uma, 1).text_at("code") == "not_held"
  })
}

test "a dismissed weight can be placed after all, and is held if it's pushed off again" {
  with_server(() => {
    team = Team.with_weights([100])
    for _ in 0..2 {
      team.correct(weighed_twice)
      expect count(team, "held") == 1
      expect dismiss_as(team.uma, 1).status() == 200
      team.correct(placing(1, "A1"))
      expect count(team, "attached") == 1
      expect team.uma.get("/weighings/1").json_at("dismissal_reason") == "null"
    }
  })
}

// ## A dismissal and a pending placing
// The admin, whose account is 1, dismisses, and Uma approves.

// Weighing 3 is held, by correction 1. Assam has 1,200 g, and Cambod has 700 g.
fn with_a3_held() -> Team {
  team = Team.with_weights(six_weights[..3])
  team.correct(pushing_off("A3"))
  team
}

fn expect_stale(team: Team, id: Int) {
  expect team.uma.get("/corrections/{id}").json_at("is_stale") == "true"
  refused = team.approve(id)
  expect is_refused(refused, 409, "stale")
}

fn dismissal_shown(team: Team, id: Int) -> (Text, Text) {
  shown = team.uma.get("/corrections/{id}")
  (shown.json_at("moves.0.dismissed_by"), shown.json_at("moves.0.dismissal_reason"))
}

test "a dismissal stops a pending placing, and only a later proposal overturns it" {
  with_server(() => {
    team = with_a3_held()
    early = team.propose(placing(3, "B3")).int_at("id")
    expect dismiss_as(admin(), 3).status() == 200
    expect_stale(team, early)
    dismissed = team.uma.get("/weighings/3")
    expect dismissed.text_at("status") == "dismissed"
    expect dismissed.text_at("dismissal_reason") == "Same bag twice."
    expect team.grams() == [1200, 700, 0, 1300]

    proposed = team.propose(placing(3, "B3"))
    late = proposed.int_at("id")
    expect proposed.json_at("is_stale") == "false"
    expect dismissal_shown(team, late) == ("1", `"Same bag twice."`)
    expect team.approve(late).status() == 200
    expect team.grams() == [2500, 700, 0, 0]
    placed = team.uma.get("/weighings/3")
    expect placed.text_at("status") == "attached" and placed.json_at("dismissal_reason") == "null"
    expect dismissal_shown(team, late) == ("1", `"Same bag twice."`)

    // It's held again, just as it was at the first proposal.
    team.correct(pushing_off("B3"))
    expect dismissal_shown(team, late + 1) == ("null", "null")
    expect team.uma.get("/weighings/3").text_at("status") == "held"
    revived = team.uma.get("/corrections/{early}")
    expect revived.text_at("status") == "pending" and revived.json_at("is_stale") == "false"
    expect dismissal_shown(team, early) == ("null", "null")
  })
}

test "a later dismissal is a different one, even in the same words" {
  with_server(() => {
    team = with_a3_held()
    expect dismiss_as(admin(), 3).status() == 200
    on_b3 = team.propose(placing(3, "B3")).int_at("id")
    on_b1 = team.propose(placing(3, "B1")).int_at("id")
    expect team.approve(on_b3).status() == 200
    team.correct(pushing_off("B3"))
    expect_stale(team, on_b1)

    expect dismiss_as(admin(), 3).status() == 200
    expect_stale(team, on_b1)
    expect team.grams() == [1200, 700, 0, 1300]
  })
}

test "dismissing another weight doesn't stop a placing" {
  with_server(() => {
    team = with_a3_held()
    team.correct(pushing_off("A2"))
    id = team.propose(placing(3, "B3")).int_at("id")
    expect dismiss_as(admin(), 2).status() == 200
    expect team.approve(id).status() == 200
    expect team.grams() == [2500, 0, 0, 700]
  })
}

test "a placing that a dismissal has stopped can still be rejected or withdrawn" {
  with_server(() => {
    team = with_a3_held()
    for _ in 0..2 { expect team.propose(placing(3, "B3")).status() == 201 }
    expect dismiss_as(admin(), 3).status() == 200
    for id in [2, 3] { expect_stale(team, id) }
    expect team.reject(2).text_at("status") == "rejected"
    expect team.withdraw(3).text_at("status") == "withdrawn"
    expect team.uma.get("/weighings/3").text_at("status") == "dismissed"
  })
}

test "an undo only overturns a dismissal that it showed, and undoing that leaves the weight held" {
  with_server(() => {
    team = with_a3_held()
    expect team.propose(undoing(1)).status() == 201
    expect dismiss_as(admin(), 3).status() == 200
    expect_stale(team, 2)

    team.correct(undoing(1))
    expect dismissal_shown(team, 3) == ("1", `"Same bag twice."`)
    expect team.plots() == "A1 A2 A3"

    team.correct(undoing(3))
    expect team.uma.get("/weighings/3").text_at("status") == "held"
  })
}
