import keys
import server/scenarios
import ./estate { Team, placing, test_keys, with_server }

with scenarios
with Keys, keys.KeyChecks = test_keys()

const weighed_twice: Str = `{"kind":"shift","from":"A1","by":-1}`
const why: Str = `{"reason":"The same bag as the next."}`

fn count(team: Team, status: Str) -> Int {
  team.uma.get("/weighings?status={status}").int_at("items.size")
}

test "a weight is held, with its sample, until a supervisor dismisses it" {
  with_server(() => {
    team = Team.with_weights([100, 101, 200])
    expect team.ravi.post("/weighings/1/samples", `{"code":"L-7"}`).status() == 201
    expect team.uma.post("/weighings/1/dismiss", why).text_at("code") == "not_held"
    team.correct(weighed_twice)
    expect count(team, "held") == 1 and count(team, "attached") == 2
    expect team.uma.get("/weighings?status=held").json_at("items.0.samples") == `["L-7"]`

    expect team.sita.post("/weighings/1/dismiss", why).status() == 403
    dismissed = team.uma.post("/weighings/1/dismiss", why)
    expect dismissed.text_at("dismissal_reason") == "The same bag as the next."
    expect dismissed.int_at("grams") == 100 and dismissed.int_at("dismissed_by") == 4
    expect count(team, "held") == 0 and count(team, "dismissed") == 1
    expect team.uma.post("/weighings/1/dismiss", why).text_at("code") == "not_held"
  })
}

test "a dismissed weight can be placed after all, and is held if it's pushed off again" {
  with_server(() => {
    team = Team.with_weights([100])
    for _ in 0..2 {
      team.correct(weighed_twice)
      expect count(team, "held") == 1
      expect team.uma.post("/weighings/1/dismiss", why).status() == 200
      team.correct(placing(1, "A1"))
      expect count(team, "attached") == 1
      expect team.uma.get("/weighings/1").json_at("dismissal_reason") == "null"
    }
  })
}
