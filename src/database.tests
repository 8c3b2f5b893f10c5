// No route sends these statements. They show that the database would refuse one that did.
import json
import keys
import sql
import unicode
import server/scenarios { wait }
import server/test_db
import ./estate {
  Team, admin, back_and_forth, dashes, dismiss_as, hire, is_refused, listed, placing, proposal,
  proposal_of_all, pushing_off, six_weights, skipped_a2, swapping, test_keys, with_server,
}
import ./main
import ./words

with scenarios
with Keys, keys.KeyChecks = test_keys()

// Returns "allowed", or why the database refused the statement.
fn verdict_on(statement: Sql) -> Text { verdict_on_all([statement]) }

// The same, for statements that are one transaction.
fn verdict_on_all(statements: [Sql]) -> Text {
  with db.Pool = db.new_pool(), db.Db = test_db.of_scene() {
    db.transaction(tx => {
      for statement in statements { tx.execute(db.unchecked(statement)) }
    }) catch e {
      if e.cause is :duplicate(name) | :foreign_key(name) | :constraint(name) { return name }
      return "{e}"
    }
  }

  "allowed"
}

test "the database keeps every weighing, and one weight to a plot" {
  with_server(() => {
    team = Team.with_weights([100, 200])

    expect verdict_on("update weighing set grams = 1").contains("weighing_is_final")
    expect verdict_on("update attachment set plot = 'A1'").contains("one_weight_per_plot")

    // This takes both weights off their plots.
    expect team.propose(`{"kind":"shift","from":"A1","by":6}`).status() == 201
    expect team.approve(1).status() == 200
    expect verdict_on("insert into attachment values (1, 1, 'A0')").contains("border_has_no_weight")

    // Nothing refers to this one, so no foreign key protects it.
    added: Sql = "insert into weighing values (3, 1, 300, 'A3', 2)"
    expect verdict_on_all([added, "delete from weighing where id = 3"]).contains("weighing_is_kept")
  })
}

test "the database keeps each sample and note with its weighing" {
  with_server(() => {
    team = Team.with_weights([100, 200])
    expect team.add_sample(1, "L-7").status() == 201
    expect team.add_note(1, "wet").status() == 201

    expect verdict_on("update sample set weighing_id = 2").contains("sample_is_final")
    with_key: Sql = "with unkeyed as (delete from sample_key) delete from sample"
    expect verdict_on(with_key).contains("sample_is_kept")
    expect verdict_on("update note set weighing_id = 2").contains("note_is_final")
    expect verdict_on("delete from note").contains("note_is_kept")
  })
}

test "the database only takes a sample with a key of its own, and keeps that key" {
  with_server(() => {
    team = Team.with_weights([100, 200])
    expect team.add_sample(1, "L-7").status() == 201

    sample: Sql = "insert into sample values ('l-7', 2)"
    expect verdict_on(sample).contains("sample_has_key_of_its_own")
    expect verdict_on_all([sample, "insert into sample_key values ('l-7', 'l-7')"])
      .contains("sample_has_key_of_its_own")
    expect verdict_on("update sample_key set key = 'other'").contains("sample_key_is_final")
    expect verdict_on("delete from sample_key").contains("sample_key_is_kept")
  })
}

test "the database lets no weight leave its plot without an approval, which is final" {
  with_server(() => {
    team = Team.with_weights([100, 200])
    expect team.propose(skipped_a2).status() == 201

    expect verdict_on("delete from attachment where plot = 'A2'")
      .contains("lifted_only_with_approval")
    expect verdict_on("update attachment set plot = 'A3' where plot = 'A2'")
      .contains("never_edited")
    expect verdict_on("update correction set status = 'approved'") == "decision_is_signed"
    expect verdict_on("update correction set status = 'approved', decided_by = proposed_by")
      == "approved_by_another"

    expect team.approve(1).status() == 200
    expect verdict_on("update correction set status = 'rejected'").contains("decision_is_final")
  })
}

test "the database never lets a trial's layout change, or a harvest's trial or day" {
  with_server(() => {
    team = Team.with_harvest()
    expect team.replace_route(listed(["A1"])).status() == 200
    wait(1s)

    expect verdict_on("update plot set variety = 'China' where label = 'A1'")
      .contains("plot_is_final")
    expect verdict_on("update plot set column_index = 9 where label = 'B1'")
      .contains("plot_is_final")

    // B1 is on no route now, so no foreign key protects it.
    expect verdict_on("delete from plot where label = 'B1'").contains("plot_is_kept")

    expect verdict_on("insert into plot values (1, 'C1', 2, 0, 'Assam')")
      .contains("comes_with_trial")
    expect verdict_on("update trial set laid_out_at = now()").contains("trial_is_final")
    expect verdict_on("update harvest set day = '2027-03-02'").contains("harvest_is_final")
  })
}

test "the database keeps a correction's slip, moves and totals as they were proposed" {
  with_server(() => {
    team = Team.with_weights([100, 200])
    for _ in 0..2 { expect team.propose(skipped_a2).status() == 201 }
    expect team.approve(2).status() == 200
    wait(1s)

    // Correction 1 is pending and 2 is approved.
    for id in [1, 2] {
      edited = verdict_on("update move set to_plot = 'B1' where correction_id = {id}")
      expect edited.contains("move_is_final")
      expect verdict_on("delete from move where correction_id = {id}").contains("move_is_kept")
      expect verdict_on("insert into move values ({id}, 1, 'A1', 'B1')").contains("with_proposal")
    }

    changes: List<Sql> = [
      "slip = ''",
      "reason = ''",
      "totals = ''",
      "proposed_by = 2",
      "proposed_at = now()",
    ]
    rejection: Sql = "decided_by = 4, status = 'rejected'"
    for change in changes {
      expect verdict_on("update correction set {change}, {rejection} where id = 1")
        .contains("proposal_is_final")
    }

    expect verdict_on("update correction set totals = totals where id = 1").contains("right_person")
    expect verdict_on("update correction set {rejection} where id = 1") == "allowed"
  })
}

fn new_correction(
  id: Int,
  harvest_id: Int,
  status: Str = "pending",
  decided_by: Int? = none,
) -> Sql {
  """
    insert into correction (id, harvest_id, slip, reason, totals, proposed_by, status, decided_by)
    values ({id}, {harvest_id}, '', '', '', 3, {status}, {decided_by})
    """
}

test "the database only takes a pending correction, for its own harvest's weights, and keeps it" {
  with_server(() => {
    _ = Team.with_weights([100]).next_week(listed(["A1", "A2"]))

    expect verdict_on(new_correction(1, 1, "approved", 4)).contains("correction_starts_pending")

    move: Sql = "insert into move values (1, 1, 'A1', 'A2')"
    expect verdict_on_all([new_correction(1, harvest_id: 2), move]).contains("with_proposal")
    expect verdict_on_all([new_correction(1, harvest_id: 1), move]) == "allowed"

    // This one has no moves, so no foreign key protects it.
    expect verdict_on(new_correction(2, harvest_id: 1)) == "allowed"
    expect verdict_on("delete from correction where id = 2").contains("correction_is_kept")
  })
}

test "the database lets only a supervisor approve or reject, and only the proposer withdraw" {
  with_server(() => {
    expect Team.with_weights([100, 200]).propose(skipped_a2).status() == 201
    for (status, by) in [("approved", 2), ("rejected", 3), ("withdrawn", 4), ("done", 4)] {
      decided = verdict_on("update correction set status = {status}, decided_by = {by}")
      expect decided.contains("decided_by_right_person")
    }
  })
}

fn approval(id: Int) -> Sql {
  "update correction set status = 'approved', decided_by = 4 where id = {id}"
}

fn lift(weighing_id: Int) -> Sql { "delete from attachment where weighing_id = {weighing_id}" }

fn put(weighing_id: Int, plot: Str) -> Sql {
  "insert into attachment values ({weighing_id}, 1, {plot})"
}

const misplaced: Str = "weight_follows_approved_moves"

test "the database takes an approval only with all of its moves, and just those" {
  with_server(() => {
    // Weight 2 is to go from A2 to A3, and weight 3 from A3 off the plots.
    team = Team.with_weights([100, 200, 300])
    expect team.propose(`{"kind":"shift","from":"A2","to":"A3","by":1}`).status() == 201

    wrong: List<List<Sql>> = [
      [approval(1)],
      [approval(1), lift(3)],
      [approval(1), lift(2), lift(3)],
      [approval(1), lift(2), lift(3), put(2, "B1")],
      [approval(1), lift(2), lift(3), put(3, "A3")],
      [approval(1), lift(2), lift(3), put(2, "A3"), put(3, "A2")],
    ]
    for statements in wrong { expect verdict_on_all(statements).contains(misplaced) }

    expect verdict_on_all([approval(1), lift(2), lift(3), put(2, "A3")]) == "allowed"
    expect team.plots() == "A1 A3 -"
  })
}

test "the database attaches a held weight only with an approval" {
  with_server(() => {
    team = Team.with_weights([100])
    team.correct(`{"kind":"shift","from":"A1","by":-1}`)
    expect team.propose(placing(1, "A2")).status() == 201
    for plot in ["A1", "A2"] { expect verdict_on(put(1, plot)).contains(misplaced) }
    expect verdict_on_all([approval(2), put(1, "A2")]) == "allowed"
  })
}

test "the database doesn't let an old approval move a weight again" {
  with_server(() => {
    team = Team.with_weights([100])
    for _ in 0..2 { team.correct(swapping("A1", "A2")) }
    expect team.plots() == "A1"
    expect verdict_on(lift(1)).contains(misplaced)
    expect verdict_on_all([lift(1), put(1, "A2")]).contains(misplaced)
  })
}

test "the database refuses an approval whose weight has gone elsewhere since the preview" {
  with_server(() => {
    team = Team.with_weights([100])
    for _ in 0..2 { expect team.propose(swapping("A1", "A2")).status() == 201 }

    expect team.propose(swapping("A1", "A3")).status() == 201
    expect team.approve(1).status() == 200
    expect verdict_on(approval(2)).contains(misplaced)

    // It has left A2 before, so that alone wouldn't stop it.
    for _ in 0..2 { team.correct(swapping("A2", "B1")) }
    expect verdict_on_all([approval(3), lift(1), put(1, "A3")]).contains(misplaced)
  })
}

test "the database starts a weight on the plot that it was recorded for" {
  with_server(() => {
    _ = Team.with_harvest()
    weighing: Sql = "insert into weighing values (1, 1, 300, 'A3', 2)"
    expect verdict_on(weighing).contains(misplaced)
    expect verdict_on_all([weighing, put(1, "A2")]).contains(misplaced)
    expect verdict_on_all([weighing, put(1, "A3")]) == "allowed"
  })
}

// Pushes weighing 1 off this plot, and has it dismissed.
fn push_off_and_dismiss(team: Team, plot: Str) {
  team.correct(pushing_off(plot))
  expect dismiss_as(team.uma, 1).status() == 200
}

const undo: Sql = "update dismissal set is_undone = true where not is_undone"

test "the database places a dismissed weight only by a move that names that very dismissal" {
  with_server(() => {
    // Correction 2 names no dismissal, 5 names the first, and 8 names the second.
    team = Team.with_weights([100])
    team.correct(pushing_off("A1"))
    expect team.propose(placing(1, "A2")).int_at("id") == 2
    for id in [5, 8] {
      team.correct(placing(1, "A1"))
      push_off_and_dismiss(team, "A1")
      expect team.propose(placing(1, "A2")).int_at("id") == id
    }

    expect verdict_on(undo).contains("undone_only_with_approval")
    for id in [2, 5] {
      expect verdict_on_all([approval(id), undo, put(1, "A2")]).contains("undone_only_with")
    }

    expect verdict_on_all([approval(8), put(1, "A2")]).contains("dismissed_weight_is_off_plots")
    expect verdict_on_all([approval(8), undo, put(1, "A2")]) == "allowed"

    dismissal: Sql = "insert into dismissal (weighing_id, reason, dismissed_by) values (1, '', 4)"
    expect verdict_on(dismissal).contains("dismissed_weight_is_off_plots")
  })
}

test "the database keeps each dismissal as it was made, and never brings one back" {
  with_server(() => {
    team = Team.with_weights([100])
    push_off_and_dismiss(team, "A1")
    expect verdict_on("delete from dismissal").contains("dismissal_is_kept")

    team.correct(placing(1, "A1"))
    team.correct(pushing_off("A1"))
    changes: List<Sql> = ["reason = ''", "dismissed_by = 1", "dismissed_at = '2027-01-01'"]
    for change in changes {
      expect verdict_on("update dismissal set {change}").contains("dismissal_is_final")
    }

    expect verdict_on("update dismissal set is_undone = false")
      .contains("undone_only_with_approval")
  })
}

// How many migrations the first release had.
const first_release = 21

test "the first release's rows meet the later rules, and its pending corrections still work" {
  inserts: List<Sql> = [
    "insert into account (name, role) values ('Sita', 'scientist')",
    "insert into trial values (1, 'Old')",
    "insert into plot values (1, 'A1', 0, 0, 'Assam'), (1, 'A2', 0, 1, 'China')",
    "insert into harvest values (1, 1, '2027-02-01')",
    "insert into visit values (1, 1, 0, 'A1'), (1, 1, 1, 'A2')",
    "insert into weighing values (1, 1, 100, 'A1', 2)",
    "insert into attachment values (1, 1, 'A1')",
    """
      insert into correction (id, harvest_id, slip, reason, totals, proposed_by, status, decided_by)
      values (1, 1, '', '', '', 2, 'approved', 1), (2, 1, '', '', '', 2, 'approved', 1),
        (3, 1, {swapping("A1", "A2")}, '', '', 2, 'pending', null)
      """,
    "insert into move values (1, 1, 'A1', null), (2, 1, null, 'A1'), (3, 1, 'A1', 'A2')",
  ]
  test_db.run(main.main, Migrations.steps[..first_release], inserts: inserts, () => {
    expect admin().post("/corrections/3/approve", "").status() == 200
    expect admin().get("/weighings/1").text_at("plot") == "A2"
  })
}

// How many migrations the second release had.
const second_release = 35

// Weighing 3 has been pushed off A3, proposed for B3 by correction 2, and then dismissed.
const second_release_rows: List<Sql> = [
  "insert into account (name, role) values ('Sita', 'scientist'), ('Uma', 'supervisor')",
  "insert into trial values (1, 'Old')",
  """
    insert into plot values (1, 'A1', 0, 0, 'Assam'), (1, 'A2', 0, 1, 'Cambod'),
      (1, 'A3', 0, 2, 'China'), (1, 'B3', 1, 0, 'Assam')
    """,
  "insert into harvest values (1, 1, '2027-02-01')",
  "insert into visit values (1, 1, 0, 'A1'), (1, 1, 1, 'A2'), (1, 1, 2, 'A3'), (1, 1, 3, 'B3')",
  """
    with weighed as (
      insert into weighing values (1, 1, 1200, 'A1', 2), (2, 1, 700, 'A2', 2), (3, 1, 1300, 'A3', 2)
      returning id, harvest_id, recorded_plot)
    insert into attachment select * from weighed
    """,
  """
    insert into correction (harvest_id, slip, reason, totals, proposed_by)
    select 1, slip, 'The bag tags disagree.', {old_totals}, 2
    from unnest(array[{`{"kind":"shift","from":"A3","to":"A3","by":1}`},
      {`{"kind":"place","weighing_id":3,"plot":"B3"}`}]) as slip
    """,
  "insert into move values (1, 3, 'A3', null), (2, 3, null, 'B3')",
  """
    with lifted as (delete from attachment where weighing_id = 3)
    update correction set status = 'approved', decided_by = 3 where id = 1
    """,
  "insert into dismissal (weighing_id, reason, dismissed_by) values (3, 'Same bag twice.', 3)",
  "insert into sample values ('l-7', 1), ('M-1', 2), ('L-7', 3)",
]

const old_totals: Str = `{"varieties":{},"off_plots":{"before":{"weights":1,"grams":1300},"after":{},"change_grams":-1300}}`

fn with_second_release(more: List<Sql> = [], scene: fn()) {
  inserts = second_release_rows + more
  test_db.run(main.main, Migrations.steps[..second_release], inserts: inserts, scene)
}

test "a placing that the second release saved counts as proposed with no dismissal" {
  with_second_release(() => {
    saved = admin().get("/corrections/2")
    expect saved.json_at("is_stale") == "true" and saved.json_at("moves.0.dismissed_by") == "null"
    expect admin().post("/corrections/2/approve", "").text_at("code") == "stale"

    again = hire("Tara", :scientist).post("/harvests/1/corrections", proposal(placing(3, "B3")))
    expect again.text_at("moves.0.dismissal_reason") == "Same bag twice."
    expect admin().post("/corrections/3/approve", "").status() == 200
  })
}

fn weighings_with(code: Str) -> List<Int> {
  page = json.parse(admin().get("/weighings?sample={code.percent_encode()}").body)
  page.at("items").items().map(item => item.at("id").int())
}

test "the second release's samples stay, even if they match, and are found and checked against" {
  with_second_release(() => {
    for id, samples in [`["l-7"]`, `["M-1"]`, `["L-7"]`] {
      expect admin().get("/weighings/{id + 1}").json_at("samples") == samples
    }

    expect weighings_with("L-7") == [1, 3]
    for code in [`{"code":"m-1"}`, `{"code":"L-7\u200b"}`] {
      refused = admin().post("/weighings/1/samples", code)
      expect is_refused(refused, 409, "code_taken")
    }
  })
}

test "an old sample is found though it's invisible, or one of two on its weighing" {
  with_second_release(["insert into sample values ({"\u{200b}"}, 2), ('m-1', 2)"], () => {
    expect weighings_with("\u{feff}") == [2] and weighings_with("M-1") == [2]
    expect admin().get("/weighings/2").int_at("samples.size") == 3
  })
}

test "a start gives every old sample its key, even if the last one was cut short" {
  steps = Migrations.steps[..second_release + 6]  // The last of these creates sample_key.
  more: List<Sql> = [
    "insert into sample select 'N-' || n, 2 from generate_series(1, 2500) as n",
    "insert into sample_key select code, lower(code) from sample order by code limit 1000",
  ]
  test_db.run(main.main, steps, inserts: second_release_rows + more, () => {
    expect test_db.rows("select count(*) from sample_key where key = lower(code)") == [["2503"]]
  })
}

// The north slope's six weights, with a swap of A1 and A3 approved, and a skip of A2 pending.
fn third_release_rows() -> List<Sql> {
  [
    "insert into account (name, role) values ('Sita', 'scientist'), ('Uma', 'supervisor')",
    "insert into trial values (1, 'Old')",
    """
      insert into plot values (1, 'A1', 0, 0, 'Assam'), (1, 'A2', 0, 1, 'Cambod'),
        (1, 'A3', 0, 2, 'China'), (1, 'B3', 0, 3, 'Assam'), (1, 'B2', 0, 4, 'China'),
        (1, 'B1', 0, 5, 'Cambod')
      """,
    "insert into harvest values (1, 1, '2027-02-01')",
    "insert into visit select 1, 1, column_index, label from plot",
    """
      with weighed as (
        insert into weighing
        select position + 1, 1, ({six_weights}::bigint[])[position + 1], plot, 2
        from visit returning id, harvest_id, recorded_plot)
      insert into attachment select * from weighed
      """,
    """
      insert into correction (harvest_id, slip, reason, totals, proposed_by)
      select 1, slip, 'The bag tags disagree.', {old_totals}, 2
      from unnest(array[{swapping("A1", "A3")}, {skipped_a2}]) as slip
      """,
    """
      insert into move values (1, 1, 'A1', 'A3'), (1, 3, 'A3', 'A1'), (2, 1, 'A3', 'B3'),
        (2, 2, 'A2', 'A3'), (2, 4, 'B3', 'B2'), (2, 5, 'B2', 'B1'), (2, 6, 'B1', null)
      """,
    """
      do $$ begin
        update correction set status = 'approved', decided_by = 3 where id = 1;
        delete from attachment where weighing_id in (1, 3);
        insert into attachment values (1, 1, 'A3'), (3, 1, 'A1');
      end $$
      """,
  ]
}

// How many migrations the third release had.
const third_release = 44

test "the third release's corrections each have a list of one slip, and can still be decided" {
  test_db.run(main.main, Migrations.steps[..third_release], inserts: third_release_rows(), () => {
    for at, (slip, status) in [(swapping("A1", "A3"), "approved"), (Text(skipped_a2), "pending")] {
      saved = admin().get("/corrections/{at + 1}")
      expect saved.json_at("slip") == slip and saved.json_at("slips") == "[{slip}]"
      expect saved.text_at("status") == status and saved.json_at("is_stale") == "false"
      expect admin().get("/corrections").json_at("items.{at}.slips") == "[{slip}]"
    }

    expect admin().post("/corrections/2/approve", "").status() == 200
    expect admin().get("/weighings/6").text_at("status") == "held"

    body = proposal_of_all([placing(6, "A2")])
    proposed = hire("Tara", :scientist).post("/harvests/1/corrections", body)
    expect proposed.json_at("slip") == placing(6, "A2")
  })
}

test "a route that the third release took along rows of borders stays, until it's replaced" {
  saved = "X0 X1 X2 X3 X4 A4 A3 A2 A1 A0 B0 B1 B2 B3 B4 Y4 Y3 Y2 Y1 Y0"
  inserts: List<Sql> = [
    "insert into trial values (1, 'Ringed slope')",
    """
      insert into plot
      select 1, substr('XABY', r + 1, 1) || c, r, c,
        case when r in (1, 2) and c in (1, 2, 3) then 'Assam' end
      from generate_series(0, 3) as r, generate_series(0, 4) as c
      """,
    "insert into harvest values (1, 1, '2027-02-01')",
    """
      insert into visit select 1, 1, place - 1, label
      from unnest(string_to_array({saved}, ' ')) with ordinality as route (label, place)
      """,
  ]
  test_db.run(main.main, Migrations.steps[..third_release], inserts: inserts, () => {
    team = Team { ravi: admin(), sita: admin(), uma: admin() }
    expect team.route() == saved
    expect team.replace_route(back_and_forth()).status() == 200
    expect team.route() == "A0 A1 A2 A3 A4 B4 B3 B2 B1 B0"
  })
}

// Saves a sample as the third release did, with its dashes in its key.
fn old_sample(code: Str, weighing_id: Int) -> Sql {
  """
    with added as (insert into sample values ({code}, {weighing_id}))
    insert into sample_key values ({code}, {unicode.name_key(code)})
    """
}

test "the third release's samples stay as they were sent, and match whatever their dashes" {
  codes = ["L-7", "L\u{2013}7", "M\u{2013}8"]
  inserts = third_release_rows() + List.filled_by(3, i => old_sample(codes[i], i + 1))
  test_db.run(main.main, Migrations.steps[..third_release], inserts: inserts, () => {
    for i, code in codes {
      expect admin().get("/weighings/{i + 1}").text_at("samples.0") == code
    }

    expect weighings_with("L-7") == [1, 2]
    refused = admin().post("/weighings/4/samples", `{"code":"M-8"}`)
    expect is_refused(refused, 409, "code_taken")
  })
}

test "after an upgrade, every saved key is the one that its code would get today" {
  codes = dashes.char_list().map(dash => "É{dash}7 {dash}{dash}ж")
  inserts = third_release_rows() + codes.map(code => old_sample(code, 1))
  test_db.run(main.main, Migrations.steps[..third_release], inserts: inserts, () => {
    for code in codes {
      expect test_db.rows("select key from sample_key where code = {code}")
        == [[words.key_of(code)]]
    }
  })
}

test "the third release, if it's still serving, can't add a sample whose key would be missed" {
  with_server(() => {
    _ = Team.with_weights([100])
    for dash in dashes.chars {
      refused = verdict_on(old_sample("L{dash}7", 1))
      expect if dash == '-' { refused == "allowed" } else { refused.contains("has_plain_hyphens") }
    }
  })
}

test "an old trial that has a variety with two kinds of dash still works, and keeps both totals" {
  (hyphened, dashed) = ("TRI-2025", "TRI\u{2013}2025")
  inserts: List<Sql> = [
    "insert into trial values (1, 'Old')",
    "insert into plot values (1, 'A-1', 0, 0, {hyphened}), (1, {"A\u{2013}1"}, 0, 1, {dashed})",
  ]
  test_db.run(main.main, Migrations.steps[..third_release], inserts: inserts, () => {
    team = Team { ravi: admin(), sita: hire("Sita", :scientist), uma: admin() }
    expect team.open_harvest(back_and_forth()).status() == 201
    expect team.weigh("A-1", 100).status() == 201 and team.weigh("A\u{2013}1", 20).status() == 201
    team.correct(swapping("A-1", "A\u{2013}1"))

    totals = team.harvest()
    expect totals.int_at("totals.varieties.{hyphened}.grams") == 20
    expect totals.int_at("totals.varieties.{dashed}.grams") == 100
  })
}
