// Today's server starts on the rows that an earlier release left, and has to carry on with them.
import keys
import sql
import unicode
import server/db { Schema }
import server/scenarios
import server/test_db
import ./database { Migrations }
import ./estate {
  Team, back_and_forth, dashes, is_refused, north_slope, placing, pushing_off, six_weights,
  skipped_a2, slope_with_rows, swapping, test_keys, walking_order,
}
import ./main
import ./words

with scenarios
with Keys, keys.KeyChecks = test_keys()

// ## Earlier releases

// Each is named for what it lacked, and has the start of the first migration that it hadn't run.
// Not every change needed a migration, so some have the same one.
table Release                | next_migration: Str {
  before_history_rules       | "alter table trial add laid_out_at"
  before_dismissals_in_moves | "alter table move add dismissal_id"
  before_sample_keys         | "alter table move add dismissal_id"
  before_slips               | "alter table sample_key add constraint key_has_plain_hyphens"
  before_border_rows         | "alter table sample_key add constraint key_has_plain_hyphens"
  before_dashes              | "alter table sample_key add constraint key_has_plain_hyphens"
}

// A migration's name is private to the library, so this goes by how its statement starts.
fn position_of_migration(start: Str) -> Size {
  Migrations.steps.find_where(
    step => step.statement().text_if_constant() is some(text) and text.starts_with(start)
  ) else panic("a migration starts like that")
}

// Starts the server on these rows of that release's tables, and hires a team there.
fn upgrading(release: Release, rows: [Sql], scene: fn(Team)) {
  steps = Migrations.steps[..position_of_migration(release.next_migration)]
  test_db.run(main.main, steps, inserts: rows, () => scene(Team.hired()))
}

// ## Their rows
// Each statement is a transaction, so rows that have to come together are added by one.

// Trial 1, and a scientist and a supervisor whose accounts are 2 and 3.
fn old_trial(trial: Str = north_slope) -> List<Sql> {
  [
    "insert into account (name, role) values ('Olga', 'scientist'), ('Omar', 'supervisor')",
    """
      with laid_out as (insert into trial values (1, 'Old'))
      insert into plot select 1, plot->>'label', down - 1, across - 1, plot->>'variety'
      from json_array_elements({trial}::text::json->'rows') with ordinality as layout (plots, down),
        json_array_elements(plots) with ordinality as line (plot, across)
      """,
  ]
}

// Harvest 1, whose route is these labels with spaces between them.
fn old_harvest(route: Str) -> List<Sql> {
  [
    "insert into harvest values (1, 1, '2027-02-01')",
    """
      insert into visit select 1, 1, place - 1, label
      from unnest(string_to_array({route}, ' ')) with ordinality as route (label, place)
      """,
  ]
}

// The north slope's first harvest, with these weights from the start of its route.
fn old_weights(weights: [Int]) -> List<Sql> {
  var rows = old_trial() + old_harvest(walking_order.join(" "))
  for stop, grams in weights {
    rows.push("""
      with weighed as (
        insert into weighing values ({stop + 1}, 1, {grams}, {walking_order[stop]}, 2)
        returning id, harvest_id, recorded_plot)
      insert into attachment select * from weighed
      """)
  }

  rows
}

// A pending correction of harvest 1. Each move is a weighing's id, and its two plots.
fn old_proposal(slip: Str, moves: Sql) -> Sql {
  totals = `{"varieties":{},"off_plots":{"before":{"weights":1,"grams":1300},"after":{},"change_grams":-1300}}`
  """
    with proposed as (
      insert into correction (harvest_id, slip, reason, totals, proposed_by)
      values (1, {slip}, 'The bag tags disagree.', {totals}, 2) returning id)
    insert into move select * from proposed, (values {moves}) as moves
    """
}

// ## Corrections

test "rows from before the database kept the history meet its rules, and can still be corrected" {
  rows = old_weights([100]) + [
    old_proposal(pushing_off("A1"), "(1, 'A1', null)"),
    old_proposal(placing(1, "A1"), "(1, null, 'A1')"),
    old_proposal(swapping("A1", "A2"), "(1, 'A1', 'A2')"),
    "update correction set status = 'approved', decided_by = 1 where id in (1, 2)",
  ]
  upgrading(:before_history_rules, rows, team => {
    expect team.approve(3).status() == 200
    expect team.plots() == "A2"
  })
}

// Weighing 3 has been pushed off A3, proposed for B3 by correction 2, and then dismissed.
fn dismissed_since_placing() -> List<Sql> {
  old_weights(six_weights[..3]) + [
    old_proposal(pushing_off("A3"), "(3, 'A3', null)"),
    old_proposal(placing(3, "B3"), "(3, null, 'B3')"),
    """
      with lifted as (delete from attachment where weighing_id = 3)
      update correction set status = 'approved', decided_by = 3 where id = 1
      """,
    "insert into dismissal (weighing_id, reason, dismissed_by) values (3, 'Same bag twice.', 3)",
  ]
}

test "a placing from before moves named dismissals counts as proposed with none" {
  upgrading(:before_dismissals_in_moves, dismissed_since_placing(), team => {
    saved = team.uma.get("/corrections/2")
    expect saved.json_at("is_stale") == "true" and saved.json_at("moves.0.dismissed_by") == "null"
    expect team.approve(2).text_at("code") == "stale"

    expect team.propose(placing(3, "B3")).text_at("moves.0.dismissal_reason") == "Same bag twice."
    expect team.approve(3).status() == 200
  })
}

// The six weights, with a swap of A1 and A3 approved, and a skip of A2 pending.
fn swapped_with_skip_pending() -> List<Sql> {
  old_weights(six_weights) + [
    old_proposal(swapping("A1", "A3"), "(1, 'A1', 'A3'), (3, 'A3', 'A1')"),
    old_proposal(
      skipped_a2,
      "(1, 'A3', 'B3'), (2, 'A2', 'A3'), (4, 'B3', 'B2'), (5, 'B2', 'B1'), (6, 'B1', null)",
    ),
    """
      do $$ begin
        update correction set status = 'approved', decided_by = 3 where id = 1;
        delete from attachment where weighing_id in (1, 3);
        insert into attachment values (1, 1, 'A3'), (3, 1, 'A1');
      end $$
      """,
  ]
}

test "corrections from before `slips` each have a list of one slip, and can still be decided" {
  upgrading(:before_slips, swapped_with_skip_pending(), team => {
    for at, (slip, status) in [(swapping("A1", "A3"), "approved"), (Text(skipped_a2), "pending")] {
      saved = team.uma.get("/corrections/{at + 1}")
      expect saved.json_at("slip") == slip and saved.json_at("slips") == "[{slip}]"
      expect saved.text_at("status") == status and saved.json_at("is_stale") == "false"
      expect team.uma.get("/corrections").json_at("items.{at}.slips") == "[{slip}]"
    }

    expect team.approve(2).status() == 200
    expect team.uma.get("/weighings/6").text_at("status") == "held"
    expect team.propose_all([placing(6, "A2")]).json_at("slip") == placing(6, "A2")
  })
}

// ## Routes

test "an old route that runs along rows of borders stays, until it's replaced" {
  saved = "X0 X1 X2 X3 X4 A4 A3 A2 A1 A0 B0 B1 B2 B3 B4 Y4 Y3 Y2 Y1 Y0"
  rows = old_trial(slope_with_rows("X A B Y")) + old_harvest(saved)
  upgrading(:before_border_rows, rows, team => {
    expect team.route() == saved
    expect team.replace_route(back_and_forth()).status() == 200
    expect team.route() == "A0 A1 A2 A3 A4 B4 B3 B2 B1 B0"
  })
}

// ## Samples that had no keys

fn unkeyed_samples() -> List<Sql> {
  dismissed_since_placing() + ["insert into sample values ('l-7', 1), ('M-1', 2), ('L-7', 3)"]
}

test "samples from before keys stay, even if they match, and are found and checked against" {
  upgrading(:before_sample_keys, unkeyed_samples(), team => {
    for id, samples in [`["l-7"]`, `["M-1"]`, `["L-7"]`] {
      expect team.ravi.get("/weighings/{id + 1}").json_at("samples") == samples
    }

    expect team.weighings_with("L-7") == [1, 3]
    for code in ["m-1", "L-7\u{200b}"] {
      expect is_refused(team.add_sample(1, code), 409, "code_taken")
    }
  })
}

test "an old sample is found though it's invisible, or one of two on its weighing" {
  rows = unkeyed_samples() + ["insert into sample values ({"\u{200b}"}, 2), ('m-1', 2)"]
  upgrading(:before_sample_keys, rows, team => {
    expect team.weighings_with("\u{feff}") == [2] and team.weighings_with("M-1") == [2]
    expect team.ravi.get("/weighings/2").int_at("samples.size") == 3
  })
}

// The tables stop short of the rule that a sample comes with its key.
test "a start gives every old sample its key, even if the last one was cut short" {
  steps = Migrations.steps[..position_of_migration("create table sample_key") + 1]
  rows = unkeyed_samples() + [
    "insert into sample select 'N-' || n, 2 from generate_series(1, 2500) as n",
    "insert into sample_key select code, lower(code) from sample order by code limit 1000",
  ]
  test_db.run(main.main, steps, inserts: rows, () => {
    expect test_db.rows("select count(*) from sample_key where key = lower(code)") == [["2503"]]
  })
}

// ## Names from before every dash counted as a hyphen

// Its key keeps its dashes.
fn old_sample(code: Str, weighing_id: Int) -> Sql {
  """
    with added as (insert into sample values ({code}, {weighing_id}))
    insert into sample_key values ({code}, {unicode.name_key(code)})
    """
}

test "old samples stay as they were sent, and match whatever their dashes" {
  codes = ["L-7", "L\u{2013}7", "M\u{2013}8"]
  rows = swapped_with_skip_pending() + List.filled_by(3, i => old_sample(codes[i], i + 1))
  upgrading(:before_dashes, rows, team => {
    for i, code in codes {
      expect team.ravi.get("/weighings/{i + 1}").text_at("samples.0") == code
    }

    expect team.weighings_with("L-7") == [1, 2]
    expect is_refused(team.add_sample(4, "M-8"), 409, "code_taken")
  })
}

test "after an upgrade, every saved key is the one that its code would get today" {
  codes = dashes.char_list().map(dash => "É{dash}7 {dash}{dash}ж")
  rows = swapped_with_skip_pending() + codes.map(code => old_sample(code, 1))
  upgrading(:before_dashes, rows, _ => {
    for code in codes {
      expect test_db.rows("select key from sample_key where code = {code}")
        == [[words.key_of(code)]]
    }
  })
}

test "an old trial that has a variety with two kinds of dash still works, and keeps both totals" {
  (hyphened, dashed) = ("TRI-2025", "TRI\u{2013}2025")
  trial = north_slope
    .replace("A1", "A-1")
    .replace("Assam", hyphened)
    .replace("A2", "A\u{2013}1")
    .replace("Cambod", dashed)
  upgrading(:before_dashes, old_trial(trial), team => {
    expect team.open_harvest(back_and_forth()).status() == 201
    expect team.weigh("A-1", 100).status() == 201 and team.weigh("A\u{2013}1", 20).status() == 201
    team.correct(swapping("A-1", "A\u{2013}1"))

    totals = team.harvest()
    expect totals.int_at("totals.varieties.{hyphened}.grams") == 20
    expect totals.int_at("totals.varieties.{dashed}.grams") == 100
  })
}
