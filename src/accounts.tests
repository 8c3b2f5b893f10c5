import keys
import tasks
import server/scenarios { Reply, TestClient, anonymous, fill_in_path, served_routes, wait }
import server/two_worlds
import ./estate { admin, dismiss_as, draft, hire, proposal, skipped_a2, test_keys, with_server }

with scenarios
with Keys, keys.KeyChecks = test_keys()

test "the admin adds an account, and a stranger can't" {
  with_server(() => {
    body = `{"name":"Ravi","role":"recorder"}`
    expect anonymous().post("/accounts", body).status() == 401
    expect admin().post("/accounts", body).int_at("id") == 2
    expect admin().post("/accounts", `{"name":" ","role":"recorder"}`).status() == 400
    expect admin().post("/accounts", `{"name":"Ravi","role":"owner"}`).status() == 400
  })
}

test "only an admin hands out tokens, and a new token ends the last one" {
  with_server(() => {
    uma = hire("Uma", :supervisor)
    expect uma.get("/accounts").json_at("items.1") == `{"id":2,"name":"Uma","role":"supervisor"}`
    expect uma.post("/accounts", `{"name":"Uma","role":"admin"}`).status() == 403
    expect uma.post("/accounts/2/token", "").status() == 403
    expect admin().post("/accounts/1/token", "").text_at("code") == "token_is_a_setting"
    expect admin().post("/accounts/3/token", "").status() == 404
    expect admin().post("/accounts/2/token", "").status() == 201
    expect uma.get("/accounts").status() == 401
  })
}

// Replaces the account's token while its owner is still sending this request.
fn shut_out_during(account_id: Int, owner: TestClient, method: Str, path: Str) -> Reply {
  replies = tasks.map_index(2, i => {
    if i == 0 {
      return owner.with_slow_body(1s).call(method, path, `{        }`)
    }

    wait(500ms)
    admin().post("/accounts/{account_id}/token", "")
  })

  expect replies[1].status() == 201
  replies[0]
}

test "an admin who has been shut out can't finish making themselves a new token" {
  with_server(() => {
    expect shut_out_during(2, hire("Ada", :admin), "POST", "/accounts/2/token").status() == 401
  })
}

// A handler that ran would answer 400 or 404, since the body is empty and there are no rows.
test "no write reaches its handler once its caller has been shut out" {
  with_server(() => {
    writes = served_routes().filter(((method, _)) => method != "GET")
    expect writes.has(("POST", "/corrections/:id/approve"))
    for index, (method, pattern) in writes {
      path = fill_in_path(pattern, ["1"])[0]
      reply = shut_out_during(index + 2, hire("Ada {index}", :admin), method, path)
      expect (pattern, reply.status()) == (pattern, 401)
    }
  })
}

// Sita can tell, since her old token stops working. Uma may do all that the other roles may.
test "no reply to anyone else depends on a person's token" {
  set_time_limit(5m)
  two_worlds.run(with_server, worlds => {
    (sita, uma) = (hire("Sita", :scientist), hire("Uma", :supervisor))
    _ = worlds.secretly(owner: sita, outsiders: [uma], () => admin().post("/accounts/2/token", ""))

    // The search can't make up these bodies.
    expect uma.post("/harvests/1/preview", draft([skipped_a2])).status() == 404
    expect uma.post("/harvests/1/corrections", proposal(skipped_a2)).status() == 404
    expect dismiss_as(uma, 1).status() == 404
    for decision in ["approve", "withdraw"] {
      expect uma.post("/corrections/1/{decision}", "").status() == 404
    }
  })
}
