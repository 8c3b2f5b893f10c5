import keys
import server/scenarios { Reply }
import ./estate { Team, test_keys, with_server }

with scenarios
with Keys, keys.KeyChecks = test_keys()

test "the laboratory finds a weighing, with its notes, by a sample's code" {
  with_server(() => {
    team = Team.with_harvest()
    for plot in ["A1", "A2"] { expect team.weigh(plot, 100).status() == 201 }
    expect team.ravi.post("/weighings/2/samples", `{"code":"L-7"}`).status() == 201
    expect team.ravi.post("/weighings/1/samples", `{"code":"L-7"}`).text_at("code") == "code_taken"
    expect team.ravi.post("/weighings/2/notes", `{"text":"wet, \"coarse\""}`).status() == 201
    expect team.sita.post("/weighings/2/notes", `{"text":"blister blight"}`).status() == 201

    found = team.sita.get("/weighings?sample=L-7")
    expect found.int_at("items.size") == 1 and found.text_at("items.0.plot") == "A2"
    expect found.json_at("items.0.samples") == `["L-7"]`
    expect found.json_at("items.0.notes") == `["wet, \"coarse\"","blister blight"]`
    expect team.sita.get("/weighings?sample=L-8").int_at("items.size") == 0
  })
}

test "samples and notes need a weighing, which has room for 20 of each" {
  with_server(() => {
    team = Team.with_harvest()
    expect team.weigh("A1", 100).status() == 201
    for (kind, field) in [("samples", "code"), ("notes", "text")] {
      for count in 1..=21 {
        body = json.object().put(field, "n{count}").finish()
        expect team.ravi.post("/weighings/2/{kind}", body).status() == 404
        expect team.ravi.post("/weighings/1/{kind}", body).status()
          == if count <= 20 { 201 } else { 409 }
      }
    }
  })
}

// ## Codes that read the same

fn add_code(team: Team, weighing_id: Int, code: Str) -> Reply {
  team.ravi.post("/weighings/{weighing_id}/samples", json.object().put("code", code).finish())
}

test "a sample is known however its code is typed" {
  with_server(() => {
    team = Team.with_weights([1200, 700, 1300])
    expect add_code(team, 3, "L-7").status() == 201
    for code in ["l-7", "L-7\u{200b}"] {
      refused = add_code(team, 1, code)
      expect refused.status() == 409 and refused.text_at("code") == "code_taken"
    }

    for code in ["L7", "L-07"] { expect add_code(team, 1, code).status() == 201 }

    found = team.sita.get("/weighings?sample=l-7")
    expect found.int_at("items.size") == 1 and found.int_at("items.0.id") == 3
    expect found.json_at("items.0.samples") == `["L-7"]`
  })
}

test "a code with nothing visible in it is refused, as an empty one is" {
  with_server(() => {
    team = Team.with_weights([1200])
    empty = add_code(team, 1, "")
    expect empty.status() == 400
    for code in ["\u{200b}", "\u{1}", "\u{feff} \u{ad}"] {
      refused = add_code(team, 1, code)
      expect refused.status() == 400 and refused.body == empty.body
    }
  })
}
