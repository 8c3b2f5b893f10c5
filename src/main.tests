// Tests of the service as a whole.
import keys
import server/access_test { Customer }
import server/request_search
import server/scenarios { anonymous }
import server/test_db
import ./estate {
  Team, admin, back_and_forth, dismiss_as, draft, listed, north_slope, placing, proposal,
  skipped_a2, swapping, test_keys, undoing, with_server,
}
import ./season

with scenarios
with Keys, keys.KeyChecks = test_keys()

// ## The paper model

test "long seasons match the paper sheets, through every kind of step and slip" {
  set_time_limit(5m)
  var outcomes = Set<Text>()
  for seed in 1..=6 {
    with_server(() => outcomes.add_all(season.play(u64(seed), steps: 250)))
  }

  for (step, endings) in [
    ("weigh", "done border_plot not_on_route plot_taken"),
    ("annotate", "done"),
    ("dismiss", "done not_held"),
    ("reroute", "done plot_left_out"),
    ("propose", "done backward_stretch not_a_stop not_held nothing_moves plot_taken"),
    ("propose", "not_approved moved_since"),
    ("approve", "done already_decided own_correction stale"),
    ("approved", "shift reverse swap place undo"),
    ("reject", "done already_decided"),
    ("withdraw", "done already_decided not_yours"),
  ] {
    for ending in endings.words() { expect outcomes.has("{step}: {ending}") }
  }
}

test "any short season matches the paper sheets" (seed: u64) {
  set_time_limit(5m)
  with_server(() => _ = season.play(seed, steps: 40))
}

test "disputed weights match the paper sheets, whatever becomes of a dismissal" {
  set_time_limit(5m)
  var outcomes = Set<Text>()
  for seed in 1..=4 {
    with_server(() => outcomes.add_all(season.play_disputes(u64(seed), steps: 200)))
  }

  for change in ["same", "new", "gone", "another"] { expect outcomes.has("dismissal: {change}") }
}

test "seasons with several slips to a correction match the paper sheets" {
  set_time_limit(5m)
  var outcomes = Set<Text>()
  for seed, max_slips in [2, 4, 20] {
    with_server(() => outcomes.add_all(season.play(u64(seed), steps: 200, max_slips: max_slips)))
  }

  for (step, endings) in [
    ("later slip", "backward_stretch not_a_stop not_held nothing_moves plot_taken"),
    ("later slip", "not_approved moved_since"),
    ("approve", "done stale"),
    ("approved", "shift reverse swap place undo"),
    ("reject", "done"),
    ("withdraw", "done"),
  ] {
    for ending in endings.words() { expect outcomes.has("{step}: {ending}") }
  }
}

test "disputes of several slips match the paper sheets, and may keep a dismissal" {
  set_time_limit(5m)
  var outcomes = Set<Text>()
  for seed in 1..=4 {
    with_server(() => outcomes.add_all(season.play_disputes(u64(seed), steps: 200, max_slips: 3)))
  }

  for change in ["same", "new", "gone", "kept"] { expect outcomes.has("dismissal: {change}") }
}

test "any short season of several slips matches the paper sheets" (seed: u64) {
  set_time_limit(5m)
  with_server(() => _ = season.play(seed, steps: 40, max_slips: 5))
}

// ## Generated requests

// A team with a trial of its own, in which weights are held and corrections are pending.
fn set_up(name: Str) -> Customer {
  hired = Team.hired(prefix: "{name} ")
  trial_id = hired.sita.post("/trials", north_slope.replace("North", name)).int_at("id")
  team = hired.on(hired.open_harvest(back_and_forth(), trial_id: trial_id).int_at("id"))
  Team { ravi, sita, uma, harvest_id } = team
  for route in [listed(["A1"]), back_and_forth()] {
    expect team.replace_route(route).status() == 200
  }

  weighed = ["A1", "A2", "B2", "B1"].map(plot => team.weigh(plot, 100).int_at("id"))
  team.correct(skipped_a2.replace("1", "2"))
  expect dismiss_as(uma, weighed[3]).status() == 200

  slips: List<Text> = [
    skipped_a2,
    `{"kind":"shift","from":"A1","to":"B3","by":1}`,
    `{"kind":"reverse","from":"A1","to":"A3"}`,
    swapping("A1", "A2"),
    placing(weighed[2], "A2"),
  ]
  proposed = slips.map(slip => team.propose(slip).int_at("id"))
  expect team.reject(proposed[0]).status() == 200
  expect team.withdraw(proposed[1]).status() == 200

  // This leaves the placing out, so that it can be sent again after any approval.
  several = [slips[3], slips[0]]
  expect team.propose_all(several).status() == 201
  for body in slips.map(slip => `{"slip":` + slip + "}") + [draft(several)] {
    expect sita.post("/harvests/{harvest_id}/preview", body).status() == 200
  }

  next = ravi.get("/weighings?limit=1").text_at("next")
  expect ravi.get("/weighings?after={next}").status() == 200

  Customer {
    people: [uma, sita, ravi],
    staff: [admin()],
    staff_only: ["POST /accounts/*"],
    refused: [(ravi, "POST /harvests/:harvest_id/preview")],
    never_changes: [
      ([uma, sita, ravi], "select account::text from account"),
      ([uma, sita, ravi], "select * from weighing where id <= {weighed[3]}"),
      ([sita, ravi], "select * from attachment where weighing_id <= {weighed[3]}"),
      ([sita, ravi], "select * from correction where status in ('approved', 'rejected')"),
      ([sita, ravi], "select * from dismissal"),
      ([ravi], "select * from correction"),
      ([ravi], "select * from plot"),
    ],
  }
}

// Everyone works on one estate, so it's roles that are kept apart, and not teams.
test "no route lets a stranger in, or lets a role change what it mustn't" {
  set_time_limit(10m)
  access_test.run(with_server, set_up, [:shared("/*")], read_rows: test_db.rows)
}

// The access test doesn't reach every kind, even though the set-up sends them all.
test "each kind of slip and route needs a scientist, and none moves a weight by itself" {
  with_server(() => {
    team = Team.with_weights([100, 200])
    team.correct(`{"kind":"shift","from":"A1","by":-1}`)
    slips: List<Text> = [
      `{"kind":"shift","from":"A1","by":1}`,
      `{"kind":"reverse","from":"A1","to":"A3"}`,
      swapping("A1", "A2"),
      placing(1, "A2"),
      undoing(1),
    ]
    var requests = List<(Text, Text, Text)>()
    for slip in slips {
      requests.push(("POST", "preview", draft([slip])))
      requests.push(("POST", "corrections", proposal(slip)))
    }

    requests += [
      ("PUT", "route", listed(["A2", "A1"])),
      ("PUT", "route", back_and_forth("bottom_right")),
    ]
    for (method, part, body) in requests {
      path = "/harvests/1/{part}"
      expect anonymous().call(method, path, body).status() == 401
      expect team.ravi.call(method, path, body).status() == 403
      expect team.sita.call(method, path, body).status()
        == if part == "corrections" { 201 } else { 200 }
      expect team.plots() == "- A1"
    }
  })
}

test "no sequence of requests panics or breaks a rule of the database" (seed: request_search.Seed) {
  set_time_limit(10m)
  request_search.run(with_server, seed, set_up, requests: 300)
}
