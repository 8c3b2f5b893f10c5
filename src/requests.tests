import keys
import server/scenarios { anonymous, fill_in_path, served_routes }
import server/test_db
import ./estate {
  Team, admin, hire, is_refused, proposal, six_weights, skipped_a2, swapping, test_keys,
  with_server,
}

with scenarios
with Keys, keys.KeyChecks = test_keys()

test "approving, withdrawing and making a token take an empty body, or an empty object" {
  body = each("", `{}`, " \{\n}\n")
  with_server(() => {
    team = Team.with_weights([100, 200])
    for _ in 0..2 { expect team.propose(swapping("A1", "A2")).status() == 201 }
    expect team.uma.post("/corrections/1/approve", body).text_at("status") == "approved"
    expect team.sita.post("/corrections/2/withdraw", body).text_at("status") == "withdrawn"
    expect admin().post("/accounts/2/token", body).status() == 201
  })
}

test "saying no doesn't approve a correction, and a withdrawal takes no reason" {
  with_server(() => {
    team = Team.with_weights(six_weights)
    expect team.propose(skipped_a2).status() == 201
    for body in [`{"approve": false}`, `{"reason": "Wrong stretch."}`, "no"] {
      expect team.uma.post("/corrections/1/approve", body).status() == 400
    }

    expect team.sita.post("/corrections/1/withdraw", `{"reason": "Mine."}`).status() == 400
    expect team.uma.get("/corrections/1").text_at("status") == "pending"
    expect team.plots() == "A1 A2 A3 B3 B2 B1"

    expect team.uma.post("/corrections/1/approve", `{}`).status() == 200
    expect team.plots() == "A1 A3 B3 B2 B1 -"
  })
}

test "an approval checks its caller, then its body, and then that the correction is there" {
  with_server(() => {
    team = Team.with_weights(six_weights)
    expect team.propose(skipped_a2).status() == 201
    no = `{"approve": false}`
    expect anonymous().post("/corrections/1/approve", no).status() == 401
    expect team.sita.post("/corrections/1/approve", no).status() == 403
    for id in [1, 999] {
      expect is_refused(team.uma.post("/corrections/{id}/approve", no), 400, "unexpected_body")
    }

    expect team.approve(999).status() == 404
  })
}

test "a route that isn't a list ignores its query" {
  with_server(() => {
    team = Team.with_weights(six_weights)
    expect team.propose(skipped_a2).status() == 201
    expect team.uma.post("/corrections/1/approve?x=1", "").text_at("status") == "approved"
    expect team.uma.get("/harvests/1?x=").status() == 200
  })
}

test "a request for a token that asks for more is refused, and the last token still works" {
  with_server(() => {
    uma = hire("Uma", :supervisor)
    expect admin().post("/accounts/2/token", `{"role": "admin"}`).status() == 400
    expect uma.get("/accounts").status() == 200
  })
}

fn every_row() -> Text? {
  test_db.rows("select schema_to_xml('public', true, false, '')")[0][0]
}

// Each route gets ids that it would act on, so one that ignored its body would save something.
test "every write refuses a body that it doesn't understand, and changes nothing" {
  bodies = [`{"approve":false}`, "approve=false", "false", "null", "[]", `""`, " ", `{`, `{}{}`]
  with_server(() => {
    team = Team.with_weights([100, 200])
    expect team.propose(skipped_a2).status() == 201
    expect admin().post("/harvests/1/corrections", proposal(skipped_a2)).status() == 201
    before = every_row()

    writes = served_routes().filter(((method, _)) => method != "GET")
    expect writes.has(("POST", "/corrections/:id/approve"))
    for (method, pattern) in writes {
      for path in fill_in_path(pattern, ["1", "2"]) {
        for body in bodies {
          reply = admin().with_header("idempotency-key", "k").call(method, path, body)
          expect (path, body, reply.status()) == (path, body, 400)
        }
      }
    }

    expect every_row() == before
  })
}
