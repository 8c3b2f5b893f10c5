// Tests of the service as a whole.
import keys
import server/access_test { Customer }
import server/request_search
import server/scenarios { anonymous, fill_in_path, served_routes }
import server/test_db
import ./estate {
  Team, admin, back_and_forth, dismiss_as, draft, listed, north_slope, placing, proposal,
  six_weights, skipped_a2, swapping, test_keys, undoing, with_server,
}
import ./season

with scenarios
with Keys, keys.KeyChecks = test_keys()

// ## The paper model

test "long seasons match the paper sheets, through every kind of step and slip" {
  set_time_limit(5m)
  var outcomes = Set<Text>()
  for seed in 1..=6 {
    with_server(() => outcomes.add_all(season.play(u64(seed), steps: 250)))
  }

  for (step, endings) in [
    ("weigh", "done border_plot not_on_route plot_taken"),
    ("annotate", "done"),
    ("dismiss", "done not_held"),
    ("reroute", "done plot_left_out"),
    ("propose", "done backward_stretch not_a_stop not_held nothing_moves plot_taken"),
    ("propose", "not_approved moved_since"),
    ("approve", "done already_decided own_correction stale"),
    ("approved", "shift reverse swap place undo"),
    ("reject", "done already_decided"),
    ("withdraw", "done already_decided not_yours"),
  ] {
    for ending in endings.words() { expect outcomes.has("{step}: {ending}") }
  }
}

test "any short season matches the paper sheets" (seed: u64) {
  set_time_limit(5m)
  with_server(() => _ = season.play(seed, steps: 40))
}

test "disputed weights match the paper sheets, whatever becomes of a dismissal" {
  set_time_limit(5m)
  var outcomes = Set<Text>()
  for seed in 1..=4 {
    with_server(() => outcomes.add_all(season.play_disputes(u64(seed), steps: 200)))
  }

  for change in ["same", "new", "gone", "another"] { expect outcomes.has("dismissal: {change}") }
}

test "seasons with several slips to a correction match the paper sheets" {
  set_time_limit(5m)
  var outcomes = Set<Text>()
  for seed, max_slips in [2, 4, 20] {
    with_server(() => outcomes.add_all(season.play(u64(seed), steps: 200, max_slips: max_slips)))
  }

  for (step, endings) in [
    ("later slip", "backward_stretch not_a_stop not_held nothing_moves plot_taken"),
    ("later slip", "not_approved moved_since"),
    ("approve", "done stale"),
    ("approved", "shift reverse swap place undo"),
    ("reject", "done"),
    ("withdraw", "done"),
  ] {
    for ending in endings.words() { expect outcomes.has("{step}: {ending}") }
  }
}

test "disputes of several slips match the paper sheets, and may keep a dismissal" {
  set_time_limit(5m)
  var outcomes = Set<Text>()
  for seed in 1..=4 {
    with_server(() => outcomes.add_all(season.play_disputes(u64(seed), steps: 200, max_slips: 3)))
  }

  for change in ["same", "new", "gone", "kept"] { expect outcomes.has("dismissal: {change}") }
}

test "any short season of several slips matches the paper sheets" (seed: u64) {
  set_time_limit(5m)
  with_server(() => _ = season.play(seed, steps: 40, max_slips: 5))
}

// ## Requests that aren't understood

fn every_row() -> Text? {
  test_db.rows("select schema_to_xml('public', true, false, '')")[0][0]
}

// Each route gets ids that it would act on, so one that ignored its body would save something.
test "every write refuses a body that it doesn't understand, and changes nothing" {
  bodies = [`{"approve":false}`, "approve=false", "false", "null", "[]", `""`, " ", `{`, `{}{}`]
  with_server(() => {
    team = Team.with_weights([100, 200])
    expect team.propose(skipped_a2).status() == 201
    expect admin().post("/harvests/1/corrections", proposal(skipped_a2)).status() == 201
    before = every_row()

    writes = served_routes().filter(((method, _)) => method != "GET")
    expect writes.has(("POST", "/corrections/:id/approve"))
    for (method, pattern) in writes {
      for path in fill_in_path(pattern, ["1", "2"]) {
        for body in bodies {
          reply = admin().with_header("idempotency-key", "k").call(method, path, body)
          expect (path, body, reply.status()) == (path, body, 400)
        }
      }
    }

    expect every_row() == before
  })
}

test "a mistaken filter is refused, and doesn't list everything" {
  with_server(() => {
    team = Team.with_weights(six_weights[..3])
    expect team.add_sample(3, "L-7").status() == 201
    found = team.ravi.get("/weighings?sample=L-7&after=")
    expect found.int_at("items.size") == 1 and found.int_at("items.0.id") == 3

    for (path, name) in [
      ("/weighings?sample=", "sample"),
      ("/weighings?sample_code=L-7", "sample_code"),
      ("/weighings?harvest=1", "harvest"),
      ("/corrections?weighing_id=", "weighing_id"),
      ("/harvests?trial=1", "trial"),
      ("/trials?name=North", "name"),
      ("/accounts?role=admin", "role"),
    ] {
      refused = team.ravi.get(path)
      expect refused.status() == 400 and refused.text_at("error").starts_with("{name}: ")
    }
  })
}

// Each filter has a value that no row has.
const filters: List<(Text, Text, Text)> = [
  ("/harvests", "trial_id", "9"),
  ("/weighings", "harvest_id", "9"),
  ("/weighings", "status", "held"),
  ("/weighings", "plot", "Z9"),
  ("/weighings", "sample", "L-9"),
  ("/corrections", "harvest_id", "9"),
  ("/corrections", "weighing_id", "9"),
  ("/corrections", "status", "rejected"),
]

test "each name in any list's query either narrows the list, or is refused by name" {
  with_server(() => {
    team = Team.with_weights([100, 200])
    expect team.propose(skipped_a2).status() == 201
    reads = served_routes().filter(((method, path)) => method == "GET" and not path.contains(":"))
    lists = reads.map(((_, path)) => path).filter(path => path != "/healthz")
    expect lists.size >= 5

    for list in lists {
      expect team.ravi.get("{list}?&after=&limit=1&").int_at("items.size") == 1
      expect team.ravi.get("{list}?limit=").status() == 400
      for (_, filter, value) in filters {
        for name in [filter, filter.upper_ascii(), "{filter}s", "{filter}[]", "after_{filter}"] {
          is_taken = filters.has((list, name, value))

          // An escape in a name doesn't make it another.
          sent = "%{Int(name[0]).hex(2)}{name[1..].percent_encode()}"
          for ending in ["={value}", "=", ""] {
            reply = team.ravi.get("{list}?limit=5&{sent}{ending}")
            if is_taken and ending.size > 1 {
              expect reply.int_at("items.size") == 0
            } else {
              expect reply.status() == 400 and reply.text_at("error").starts_with("{name}: ")
            }
          }
        }
      }
    }
  })
}

// ## Generated requests

// A team with a trial of its own, in which weights are held and corrections are pending.
fn set_up(name: Str) -> Customer {
  hired = Team.hired(prefix: "{name} ")
  trial_id = hired.sita.post("/trials", north_slope.replace("North", name)).int_at("id")
  team = hired.on(hired.open_harvest(back_and_forth(), trial_id: trial_id).int_at("id"))
  Team { ravi, sita, uma, harvest_id } = team
  for route in [listed(["A1"]), back_and_forth()] {
    expect team.replace_route(route).status() == 200
  }

  weighed = ["A1", "A2", "B2", "B1"].map(plot => team.weigh(plot, 100).int_at("id"))
  team.correct(skipped_a2.replace("1", "2"))
  expect dismiss_as(uma, weighed[3]).status() == 200

  slips: List<Text> = [
    skipped_a2,
    `{"kind":"shift","from":"A1","to":"B3","by":1}`,
    `{"kind":"reverse","from":"A1","to":"A3"}`,
    swapping("A1", "A2"),
    placing(weighed[2], "A2"),
  ]
  proposed = slips.map(slip => team.propose(slip).int_at("id"))
  expect team.reject(proposed[0]).status() == 200
  expect team.withdraw(proposed[1]).status() == 200

  // This leaves the placing out, so that it can be sent again after any approval.
  several = [slips[3], slips[0]]
  expect team.propose_all(several).status() == 201
  for body in slips.map(slip => `{"slip":` + slip + "}") + [draft(several)] {
    expect sita.post("/harvests/{harvest_id}/preview", body).status() == 200
  }

  next = ravi.get("/weighings?limit=1").text_at("next")
  expect ravi.get("/weighings?after={next}").status() == 200

  Customer {
    people: [uma, sita, ravi],
    staff: [admin()],
    staff_only: ["POST /accounts/*"],
    refused: [(ravi, "POST /harvests/:harvest_id/preview")],
    never_changes: [
      ([uma, sita, ravi], "select account::text from account"),
      ([uma, sita, ravi], "select * from weighing where id <= {weighed[3]}"),
      ([sita, ravi], "select * from attachment where weighing_id <= {weighed[3]}"),
      ([sita, ravi], "select * from correction where status in ('approved', 'rejected')"),
      ([sita, ravi], "select * from dismissal"),
      ([ravi], "select * from correction"),
      ([ravi], "select * from plot"),
    ],
  }
}

// Everyone works on one estate, so it's roles that are kept apart, and not teams.
test "no route lets a stranger in, or lets a role change what it mustn't" {
  set_time_limit(10m)
  access_test.run(with_server, set_up, [:shared("/*")], read_rows: test_db.rows)
}

// The access test doesn't reach every kind, even though the set-up sends them all.
test "each kind of slip and route needs a scientist, and none moves a weight by itself" {
  with_server(() => {
    team = Team.with_weights([100, 200])
    team.correct(`{"kind":"shift","from":"A1","by":-1}`)
    slips: List<Text> = [
      `{"kind":"shift","from":"A1","by":1}`,
      `{"kind":"reverse","from":"A1","to":"A3"}`,
      swapping("A1", "A2"),
      placing(1, "A2"),
      undoing(1),
    ]
    var requests = List<(Text, Text, Text)>()
    for slip in slips {
      requests.push(("POST", "preview", draft([slip])))
      requests.push(("POST", "corrections", proposal(slip)))
    }

    requests += [
      ("PUT", "route", listed(["A2", "A1"])),
      ("PUT", "route", back_and_forth("bottom_right")),
    ]
    for (method, part, body) in requests {
      path = "/harvests/1/{part}"
      expect anonymous().call(method, path, body).status() == 401
      expect team.ravi.call(method, path, body).status() == 403
      expect team.sita.call(method, path, body).status()
        == if part == "corrections" { 201 } else { 200 }
      expect team.plots() == "- A1"
    }
  })
}

test "no sequence of requests panics or breaks a rule of the database" (seed: request_search.Seed) {
  set_time_limit(10m)
  request_search.run(with_server, seed, set_up, requests: 300)
}
