// Helpers for the tests that run the real server beside an empty database.
import json
import keys { FakeKeys }
import server/db { Schema }
import server/scenarios { Reply, TestClient, as_user }
import server/test_db
import ./access { Role }
import ./database
import ./main

const admin_token: Str = "the admin's token for tests"

// The test database accepts any client, so its password is empty.
pub fn test_keys() -> FakeKeys {
  FakeKeys.with_keys([("DATABASE_URL", "".bytes), ("ADMIN_TOKEN", admin_token.bytes)])
}

pub fn with_server(scene: fn()) { test_db.run(main.main, database.Migrations.steps, scene) }

fn with_token(name: Str, token: Str) -> TestClient {
  as_user(name).with_header("authorization", "Bearer {token}")
}

pub fn admin() -> TestClient { with_token("admin", admin_token) }

pub fn hire(name: Str, role: Role) -> TestClient {
  body = json.object().put("name", name).put("role", role).finish()
  id = admin().post("/accounts", body).int_at("id")
  with_token(name, admin().post("/accounts/{id}/token", "").text_at("token"))
}

// Two rows, each with a border plot at either end:
//
//     A0   A1 Assam    A2 Cambod   A3 China   A4
//     B0   B1 Cambod   B2 China    B3 Assam   B4
pub const north_slope: Str = embed "../examples/north-slope.json"

// Unicode's dash punctuation, and the minus sign.
pub const dashes: Text = "-\u{58a}\u{5be}\u{1400}\u{1806}\u{2010}\u{2011}\u{2012}\u{2013}"
  + "\u{2014}\u{2015}\u{2e17}\u{2e1a}\u{2e3a}\u{2e3b}\u{2e40}\u{2e5d}\u{301c}\u{3030}"
  + "\u{30a0}\u{fe31}\u{fe32}\u{fe58}\u{fe63}\u{ff0d}\u{10d6e}\u{10ead}\u{2212}"

// A recorder, a scientist and a supervisor, whose accounts are 2, 3 and 4.
pub data Team { ravi: TestClient, sita: TestClient, uma: TestClient }

// Opens harvest 1 of the trial. The north slope's plots are weighed in the order A1 A2 A3 B3 B2 B1.
pub fn Team.with_harvest(trial: Str = north_slope) -> Team {
  team = Team {
    ravi: hire("Ravi", :recorder),
    sita: hire("Sita", :scientist),
    uma: hire("Uma", :supervisor),
  }

  expect team.sita.post("/trials", trial).status() == 201
  harvest = `{"day":"2027-03-01","route":{"kind":"back_and_forth","start":"top_left"}}`
  expect team.ravi.post("/trials/1/harvests", harvest).status() == 201
  team
}

pub fn Team.route(self, harvest_id: Int) -> Text {
  reply = @ravi.get("/harvests/{harvest_id}")
  List.filled_by(reply.int_at("route.size"), i => reply.text_at("route.{i}.label")).join(" ")
}

pub fn Team.weigh(self, plot: Str, grams: Int) -> Reply {
  @ravi.post("/harvests/1/weighings", json.object().put("plot", plot).put("grams", grams).finish())
}

pub const walking_order: List<Text> = ["A1", "A2", "A3", "B3", "B2", "B1"]

// Also records these weights from the start of the route, as weighings 1, 2 and so on.
pub fn Team.with_weights(weights: [Int]) -> Team {
  team = Team.with_harvest()
  for stop, grams in weights {
    expect team.weigh(walking_order[stop], grams).status() == 201
  }

  team
}

// Returns the plot that each weighing is on now, oldest first, with "-" for none.
pub fn Team.plots(self) -> Text {
  page = json.parse(@ravi.get("/weighings?harvest_id=1").body)
  page.at("items").items().map(item => item.at("plot").opt_text() else "-").join(" ")
}

pub const skipped_a2: Str = `{"kind":"shift","from":"A2","by":1}`

pub fn proposal(slip: Str) -> Text { `{"reason":"The bag tags disagree.","slip":` + slip + "}" }

pub fn Team.propose(self, slip: Str) -> Reply {
  @sita.post("/harvests/1/corrections", proposal(slip))
}

pub fn Team.approve(self, id: Int) -> Reply { @uma.post("/corrections/{id}/approve", "") }

// Proposes a correction, and has it approved.
pub fn Team.correct(self, slip: Str) {
  expect @approve(@propose(slip).int_at("id")).status() == 200
}

pub fn placing(weighing_id: Int, plot: Str) -> Text {
  json.object().put("kind", "place").put("weighing_id", weighing_id).put("plot", plot).finish()
}

pub fn pushing_off(plot: Str) -> Text {
  json.object().put("kind", "shift").put("from", plot).put("to", plot).put("by", 1).finish()
}

pub fn shifting(from: Str) -> Text {
  json.object().put("kind", "shift").put("from", from).put("by", 1).finish()
}

pub fn reversing(from: Str, to: Str) -> Text {
  json.object().put("kind", "reverse").put("from", from).put("to", to).finish()
}

pub fn swapping(one: Str, other: Str) -> Text {
  json.object().put("kind", "swap").put("plots", [one, other]).finish()
}

pub fn undoing(correction_id: Int) -> Text {
  json.object().put("kind", "undo").put("correction_id", correction_id).finish()
}

pub fn list_of(slips: [Text]) -> Text { "[{slips.join(",")}]" }

pub fn proposal_of_all(slips: [Text]) -> Text {
  `{"reason":"The bag tags disagree.","slips":` + list_of(slips) + "}"
}

pub fn Team.propose_all(self, slips: [Text]) -> Reply {
  @sita.post("/harvests/1/corrections", proposal_of_all(slips))
}

pub fn draft(slips: [Text]) -> Text { `{"slips":` + list_of(slips) + "}" }

pub fn Team.try_out(self, slips: [Text]) -> Reply {
  @sita.post("/harvests/1/preview", draft(slips))
}
