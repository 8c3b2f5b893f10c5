// Helpers for the tests that run the real server beside an empty database.
import json
import keys { FakeKeys }
import tasks
import server/db { Schema }
import server/scenarios { Reply, TestClient, as_user }
import server/test_db
import ./access { Role }
import ./database
import ./field/layout { Layout, Plot }
import ./main

const admin_token: Str = "the admin's token for tests"

// The test database accepts any client, so its password is empty.
pub fn test_keys() -> FakeKeys {
  FakeKeys.with_keys([("DATABASE_URL", "".bytes), ("ADMIN_TOKEN", admin_token.bytes)])
}

pub fn with_server(scene: fn()) { test_db.run(main.main, database.Migrations.steps, scene) }

fn with_token(name: Str, token: Str) -> TestClient {
  as_user(name).with_header("authorization", "Bearer {token}")
}

pub fn admin() -> TestClient { with_token("admin", admin_token) }

pub fn hire(name: Str, role: Role) -> TestClient {
  body = json.object().put("name", name).put("role", role).finish()
  id = admin().post("/accounts", body).int_at("id")
  with_token(name, admin().post("/accounts/{id}/token", "").text_at("token"))
}

// Sends these requests at once, in many orders of the server's tasks, and returns their replies.
pub fn race(count: Int, send: concurrent fn(Int) -> Reply) -> List<Reply> {
  simulate(only: [], () => tasks.map_index(count, i => send(i)))
}

pub fn statuses_of(replies: [Reply]) -> List<Int> { replies.map(reply => reply.status()) }

// Two rows, each with a border plot at either end:
//
//     A0   A1 Assam    A2 Cambod   A3 China   A4
//     B0   B1 Cambod   B2 China    B3 Assam   B4
pub const north_slope: Str = embed "../examples/north-slope.json"

// Returns a trial with these rows. A and B are the north slope's, and any other is five borders.
pub fn slope_with_rows(letters: Str) -> Text {
  slope = json.parse(north_slope).at("rows").decode<Layout>()
  rows: Layout = letters.words().map(letter => match letter {
    "A" => slope[0]
    "B" => slope[1]
    else => List.filled_by(5, column => Plot { label: "{letter}{column}", variety: none })
  })

  json.object().put("name", "Ringed slope").put("rows", rows).finish()
}

// Unicode's dash punctuation, and the minus sign.
pub const dashes: Text = "-\u{58a}\u{5be}\u{1400}\u{1806}\u{2010}\u{2011}\u{2012}\u{2013}"
  + "\u{2014}\u{2015}\u{2e17}\u{2e1a}\u{2e3a}\u{2e3b}\u{2e40}\u{2e5d}\u{301c}\u{3030}"
  + "\u{30a0}\u{fe31}\u{fe32}\u{fe58}\u{fe63}\u{ff0d}\u{10d6e}\u{10ead}\u{2212}"

// ## Routes

pub fn back_and_forth(start: Str = "top_left") -> Text {
  json.object().put("kind", "back_and_forth").put("start", start).finish()
}

pub fn listed(plots: [Str]) -> Text {
  json.object().put("kind", "listed").put("plots", plots.map(plot => Text(plot))).finish()
}

// ## A team at work

// A recorder, a scientist and a supervisor, and the harvest that they're working on.
pub data Team { ravi: TestClient, sita: TestClient, uma: TestClient, harvest_id: Int = 1 }

// On an empty database, their accounts are 2, 3 and 4.
pub fn Team.hired(prefix: Str = "") -> Team {
  Team {
    ravi: hire("{prefix}Ravi", :recorder),
    sita: hire("{prefix}Sita", :scientist),
    uma: hire("{prefix}Uma", :supervisor),
  }
}

// Also lays out trial 1, and opens harvest 1 of it.
pub fn Team.with_harvest(trial: Str = north_slope) -> Team {
  team = Team.hired()
  expect team.sita.post("/trials", trial).status() == 201
  expect team.open_harvest(back_and_forth()).status() == 201
  team
}

// The order in which that harvest reaches the north slope's plots.
pub const walking_order: List<Text> = ["A1", "A2", "A3", "B3", "B2", "B1"]

// Assam has 2,100 g of these, and Cambod and China have 1,800 g each.
pub const six_weights: List<Int> = [1200, 700, 1300, 900, 500, 1100]

// Also records these weights from the start of the route, as weighings 1, 2 and so on.
pub fn Team.with_weights(weights: [Int], trial: Str = north_slope) -> Team {
  team = Team.with_harvest(trial)
  for stop, grams in weights {
    expect team.weigh(walking_order[stop], grams).status() == 201
  }

  team
}

pub fn Team.open_harvest(self, route: Str, day: Str = "2027-03-01", trial_id: Int = 1) -> Reply {
  @ravi.post("/trials/{trial_id}/harvests", `{"day":"` + day + `","route":` + route + "}")
}

// The same people, working on another harvest.
pub fn Team.on(self, harvest_id: Int) -> Team { Team { ..copy self, harvest_id } }

// Opens a second harvest of trial 1, and returns the same people working on that.
pub fn Team.next_week(self, route: Str) -> Team {
  opened = @open_harvest(route, day: "2027-03-08")
  expect opened.status() == 201
  @on(opened.int_at("id"))
}

pub fn Team.harvest(self) -> Reply { @uma.get("/harvests/{@harvest_id}") }

pub fn Team.route(self) -> Text {
  reply = @ravi.get("/harvests/{@harvest_id}")
  List.filled_by(reply.int_at("route.size"), i => reply.text_at("route.{i}.label")).join(" ")
}

pub fn Team.replace_route(self, route: Str) -> Reply {
  @sita.put("/harvests/{@harvest_id}/route", route)
}

pub fn Team.weigh(self, plot: Str, grams: Int) -> Reply {
  weighing = json.object().put("plot", plot).put("grams", grams).finish()
  @ravi.post("/harvests/{@harvest_id}/weighings", weighing)
}

pub fn Team.add_sample(self, weighing_id: Int, code: Str) -> Reply {
  @ravi.post("/weighings/{weighing_id}/samples", json.object().put("code", code).finish())
}

pub fn Team.add_note(self, weighing_id: Int, text: Str) -> Reply {
  @ravi.post("/weighings/{weighing_id}/notes", json.object().put("text", text).finish())
}

pub fn dismiss_as(by: TestClient, weighing_id: Int, reason: Str = "Same bag twice.") -> Reply {
  by.post("/weighings/{weighing_id}/dismiss", json.object().put("reason", reason).finish())
}

// ## Reading replies

// Returns the plot of each weighing on a page, with "-" for none.
pub fn plots_on(page: Reply) -> List<Text> {
  json.parse(page.body).at("items").items().map(item => item.at("plot").opt_text() else "-")
}

// The plots that the harvest's weighings are on now, oldest first.
pub fn Team.plots(self) -> Text {
  plots_on(@ravi.get("/weighings?harvest_id={@harvest_id}")).join(" ")
}

// Returns the ids of the weighings that a search for this sample finds.
pub fn Team.weighings_with(self, code: Str) -> List<Int> {
  page = json.parse(@sita.get("/weighings?sample={code.percent_encode()}").body)
  page.at("items").items().map(item => item.at("id").int())
}

// Returns the grams of Assam, Cambod and China, and those off the plots.
pub fn grams_in(reply: Reply, field: Str = "after.grams") -> List<Int> {
  totals = ["varieties.Assam", "varieties.Cambod", "varieties.China", "off_plots"]
  totals.map(total => reply.int_at("totals.{total}.{field}"))
}

// The same, for the harvest as it is now.
pub fn Team.grams(self) -> List<Int> { grams_in(@harvest(), "grams") }

// Returns a text such as "2 A2>A3, 6 B1>-".
pub fn moves_in(reply: Reply) -> Text {
  shown = json.parse(reply.body)
  moves = shown.at("moves").items().map(move => {
    (from, to) = (move.at("from_plot").opt_text() else "-", move.at("to_plot").opt_text() else "-")
    "{move.at("weighing_id").int()} {from}>{to}"
  })

  moves.join(", ")
}

pub fn is_refused(reply: Reply, status: Int, code: Str) -> Bool {
  reply.status() == status and reply.text_at("code") == code
}

// ## Corrections

pub const skipped_a2: Str = `{"kind":"shift","from":"A2","by":1}`

pub fn proposal(slip: Str) -> Text { `{"reason":"The bag tags disagree.","slip":` + slip + "}" }

pub fn Team.propose(self, slip: Str) -> Reply {
  @sita.post("/harvests/{@harvest_id}/corrections", proposal(slip))
}

pub fn Team.approve(self, id: Int) -> Reply { @uma.post("/corrections/{id}/approve", "") }

pub fn Team.reject(self, id: Int) -> Reply {
  @uma.post("/corrections/{id}/reject", `{"reason":"No."}`)
}

pub fn Team.withdraw(self, id: Int) -> Reply { @sita.post("/corrections/{id}/withdraw", "") }

// Proposes a correction, and has it approved.
pub fn Team.correct(self, slip: Str) {
  expect @approve(@propose(slip).int_at("id")).status() == 200
}

pub fn placing(weighing_id: Int, plot: Str) -> Text {
  json.object().put("kind", "place").put("weighing_id", weighing_id).put("plot", plot).finish()
}

pub fn pushing_off(plot: Str) -> Text {
  json.object().put("kind", "shift").put("from", plot).put("to", plot).put("by", 1).finish()
}

pub fn shifting(from: Str, by: Int = 1) -> Text {
  json.object().put("kind", "shift").put("from", from).put("by", by).finish()
}

pub fn reversing(from: Str, to: Str) -> Text {
  json.object().put("kind", "reverse").put("from", from).put("to", to).finish()
}

pub fn swapping(one: Str, other: Str) -> Text {
  json.object().put("kind", "swap").put("plots", [one, other]).finish()
}

pub fn undoing(correction_id: Int) -> Text {
  json.object().put("kind", "undo").put("correction_id", correction_id).finish()
}

// For the six weights, if A2 was skipped and weighed last, and row B was walked backward.
pub fn whole_repair() -> List<Text> { [skipped_a2, reversing("B3", "B1"), placing(6, "A2")] }

pub fn list_of(slips: [Text]) -> Text { "[{slips.join(",")}]" }

pub fn proposal_of_all(slips: [Text]) -> Text {
  `{"reason":"The bag tags disagree.","slips":` + list_of(slips) + "}"
}

pub fn Team.propose_all(self, slips: [Text]) -> Reply {
  @sita.post("/harvests/{@harvest_id}/corrections", proposal_of_all(slips))
}

pub fn draft(slips: [Text]) -> Text { `{"slips":` + list_of(slips) + "}" }

pub fn Team.try_out(self, slips: [Text]) -> Reply {
  @sita.post("/harvests/{@harvest_id}/preview", draft(slips))
}

// Proposes these fields and tries them out. Both have to get the same reply, and save nothing.
pub fn Team.refused_alike(self, fields: [Text]) -> Reply {
  saved = @uma.get("/corrections").body
  with_reason = (fields + [`"reason":"The bag tags disagree."`]).join(",")
  refused = @sita.post("/harvests/{@harvest_id}/corrections", `{` + with_reason + "}")
  tried = @sita.post("/harvests/{@harvest_id}/preview", `{` + fields.join(",") + "}")
  expect tried.status() == refused.status() and tried.body == refused.body
  expect @uma.get("/corrections").body == saved
  refused
}
