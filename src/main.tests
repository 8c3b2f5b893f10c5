// Tests of the service as a whole.
import json
import keys
import random
import server/access_test { Customer }
import server/request_search
import server/scenarios
import server/test_db
import ./estate {
  Team, admin, hire, north_slope, placing, proposal, skipped_a2, test_keys, walking_order,
  with_server,
}

with scenarios
with Keys, keys.KeyChecks = test_keys()

// ## A plain model
// It's the recorder's paper sheet, mended with scissors, and calls nothing in src/field. There's a
// line for each weighed plot. Every weight is different, so it also names its weighing.

type Paper { lines: List<Int?>, held: List<Int> = [] }

const varieties: List<Text> = ["Assam", "Cambod", "China", "Assam", "China", "Cambod"]

// Cuts a line from one end of the stretch, and pastes a blank one in at the other.
fn Paper.slide(edit self, cut: Int, paste: Int) {
  if @lines.remove(cut) is some(grams) { @held.push(grams) }
  @lines.insert(paste, none)
}

// Mends the paper in some way, and returns the slip that should do the same.
fn Paper.mend_at_random(edit self, edit rng: random.Rng, ids: Map<Int, Int>) -> Text {
  first = rng.below(6)
  if @lines[first] is none and @held.pop() is some(grams) {
    @lines[first] = grams
    return placing(ids.get(grams) else panic("it was weighed"), walking_order[first])
  }

  last = first + rng.below(6 - first)
  (from, to) = (walking_order[first], walking_order[last])
  match rng.below(3) {
    0 => {
      by = [-2, -1, 1, 2][rng.below(4)]
      for _ in 0..by.abs() {
        if by > 0 { @slide(last, first) } else { @slide(first, last) }
      }

      json.object().put("kind", "shift").put("from", from).put("to", to).put("by", by).finish()
    }
    1 => {
      @lines[first..last + 1].reverse()
      json.object().put("kind", "reverse").put("from", from).put("to", to).finish()
    }
    else => {
      @lines.swap(first, last)
      json.object().put("kind", "swap").put("plots", [from, to]).finish()
    }
  }
}

fn Paper.expect_to_match(self, team: Team) {
  var saved = Paper { lines: List.filled(6, none) }
  page = json.parse(team.uma.get("/weighings").body)
  for weighing in page.at("items").items() {
    grams = weighing.at("grams").int()
    expect weighing.at("samples").item(0).text() == "L-{grams}"
    if weighing.at("status").text() == "held" {
      saved.held.push(grams)
    } else {
      line = walking_order.find(weighing.at("plot").text()) else panic("it's on a border")
      expect saved.lines[line] is none
      saved.lines[line] = grams
    }
  }

  expect saved.lines == @lines and saved.held.sorted() == @held.sorted()

  harvest = team.uma.get("/harvests/1")
  expect harvest.int_at("totals.off_plots.grams") == @held.sum()
  for variety in varieties {
    var total = 0
    for line, grams in @lines {
      if varieties[line] == variety { total += grams else 0 }
    }

    expect harvest.int_at("totals.varieties.{variety}.grams") == total
  }
}

test "a long run of weighings and corrections matches the paper sheet" {
  set_time_limit(5m)
  seed = each(1, 2, 3)
  with_server(() => {
    team = Team.with_harvest()
    var rng = random.new(u64(seed)), ids = Map<Int, Int>()
    var paper = Paper { lines: List.filled(6, none) }
    for grams in 1000..1080 {
      line = rng.below(6)
      weighed = team.weigh(walking_order[line], grams)
      expect weighed.status() == if paper.lines[line] is none { 201 } else { 409 }
      if paper.lines[line] is none {
        id = weighed.int_at("id")
        sample = json.object().put("code", "L-{grams}").finish()
        expect team.ravi.post("/weighings/{id}/samples", sample).status() == 201
        paper.lines[line] = grams
        ids[grams] = id
      }

      before = paper.lines
      slip = paper.mend_at_random(edit rng, ids)
      if paper.lines == before {
        expect team.propose(slip).text_at("code") == "nothing_moves"
      } else {
        team.correct(slip)
      }

      paper.expect_to_match(team)
    }
  })
}

// ## Generated requests

// A team with a trial of its own, in which weights are held and corrections are pending.
fn set_up(name: Str) -> Customer {
  ravi = hire("{name} Ravi", :recorder)
  sita = hire("{name} Sita", :scientist)
  uma = hire("{name} Uma", :supervisor)

  trial = sita.post("/trials", north_slope.replace("North", name)).int_at("id")
  route = `{"kind":"back_and_forth","start":"top_left"}`
  opened = ravi.post("/trials/{trial}/harvests", `{"day":"2027-03-01","route":` + route + "}")
  harvest = "/harvests/{opened.int_at("id")}"
  for walk in [`{"kind":"listed","plots":["A1"]}`, route] {
    expect sita.put("{harvest}/route", walk).status() == 200
  }

  weighed = ["A1", "A2", "B2", "B1"].map(plot => {
    body = json.object().put("plot", plot).put("grams", 100).finish()
    ravi.post("{harvest}/weighings", body).int_at("id")
  })

  first = sita.post("{harvest}/corrections", proposal(skipped_a2.replace("1", "2"))).int_at("id")
  expect uma.post("/corrections/{first}/approve", "").status() == 200
  expect uma.post("/weighings/{weighed[3]}/dismiss", `{"reason":"Weighed twice."}`).status() == 200

  slips: List<Text> = [
    skipped_a2,
    `{"kind":"shift","from":"A1","to":"B3","by":1}`,
    `{"kind":"reverse","from":"A1","to":"A3"}`,
    `{"kind":"swap","plots":["A1","A2"]}`,
    placing(weighed[2], "A2"),
  ]
  proposed = slips.map(slip => sita.post("{harvest}/corrections", proposal(slip)).int_at("id"))
  expect uma.post("/corrections/{proposed[0]}/reject", `{"reason":"No."}`).status() == 200
  expect sita.post("/corrections/{proposed[1]}/withdraw", "").status() == 200

  Customer {
    people: [uma, sita, ravi],
    never_changes: [
      ([uma, sita, ravi], "select account::text from account"),
      ([uma, sita, ravi], "select * from weighing where id <= {weighed[3]}"),
      ([sita, ravi], "select * from attachment where weighing_id <= {weighed[3]}"),
      ([sita, ravi], "select * from correction where status in ('approved', 'rejected')"),
      ([sita, ravi], "select * from dismissal"),
      ([ravi], "select * from correction"),
      ([ravi], "select * from plot"),
    ],
  }
}

// Everyone works on one estate, so it's roles that are kept apart, and not teams.
test "no route lets a stranger in, or lets a role change what it mustn't" {
  set_time_limit(10m)
  access_test.run(
    with_server,
    set_up,
    [:shared("/*"), :untested("POST /accounts/*")],
    read_rows: test_db.rows,
  )
}

test "no sequence of requests panics or breaks a rule of the database" (seed: request_search.Seed) {
  set_time_limit(10m)
  request_search.run(with_server, seed, set_up, requests: 300)
}
