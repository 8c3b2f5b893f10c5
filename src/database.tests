// No route sends these statements. They show that the database would refuse one that did.
import keys
import sql
import unicode
import server/scenarios { wait }
import server/test_db
import ./estate {
  Team, dashes, dismiss_as, listed, placing, pushing_off, skipped_a2, swapping, test_keys,
  with_server,
}

with scenarios
with Keys, keys.KeyChecks = test_keys()

// Returns "allowed", or why the database refused the statement.
fn verdict_on(statement: Sql) -> Text { verdict_on_all([statement]) }

// The same, for statements that are one transaction.
fn verdict_on_all(statements: [Sql]) -> Text {
  with db.Pool = db.new_pool(), db.Db = test_db.of_scene() {
    db.transaction(tx => {
      for statement in statements { tx.execute(db.unchecked(statement)) }
    }) catch e {
      if e.cause is :duplicate(name) | :foreign_key(name) | :constraint(name) { return name }
      return "{e}"
    }
  }

  "allowed"
}

test "the database keeps every weighing, and one weight to a plot" {
  with_server(() => {
    team = Team.with_weights([100, 200])

    expect verdict_on("update weighing set grams = 1").contains("weighing_is_final")
    expect verdict_on("update attachment set plot = 'A1'").contains("one_weight_per_plot")

    // This takes both weights off their plots.
    expect team.propose(`{"kind":"shift","from":"A1","by":6}`).status() == 201
    expect team.approve(1).status() == 200
    expect verdict_on("insert into attachment values (1, 1, 'A0')").contains("border_has_no_weight")

    // Nothing refers to this one, so no foreign key protects it.
    added: Sql = "insert into weighing values (3, 1, 300, 'A3', 2)"
    expect verdict_on_all([added, "delete from weighing where id = 3"]).contains("weighing_is_kept")
  })
}

test "the database keeps each sample and note with its weighing" {
  with_server(() => {
    team = Team.with_weights([100, 200])
    expect team.add_sample(1, "L-7").status() == 201
    expect team.add_note(1, "wet").status() == 201

    expect verdict_on("update sample set weighing_id = 2").contains("sample_is_final")
    with_key: Sql = "with unkeyed as (delete from sample_key) delete from sample"
    expect verdict_on(with_key).contains("sample_is_kept")
    expect verdict_on("update note set weighing_id = 2").contains("note_is_final")
    expect verdict_on("delete from note").contains("note_is_kept")
  })
}

test "the database only takes a sample with a key of its own, and keeps that key" {
  with_server(() => {
    team = Team.with_weights([100, 200])
    expect team.add_sample(1, "L-7").status() == 201

    sample: Sql = "insert into sample values ('l-7', 2)"
    expect verdict_on(sample).contains("sample_has_key_of_its_own")
    expect verdict_on_all([sample, "insert into sample_key values ('l-7', 'l-7')"])
      .contains("sample_has_key_of_its_own")
    expect verdict_on("update sample_key set key = 'other'").contains("sample_key_is_final")
    expect verdict_on("delete from sample_key").contains("sample_key_is_kept")
  })
}

// An earlier release that's still serving would save such a key, and no search would find it.
test "the database takes no key that has a dash other than the hyphen" {
  with_server(() => {
    _ = Team.with_weights([100])
    for dash in dashes.chars {
      code = "L{dash}7"
      verdict = verdict_on_all([
        "insert into sample values ({code}, 1)",
        "insert into sample_key values ({code}, {unicode.name_key(code)})",
      ])
      expect if dash == '-' { verdict == "allowed" } else { verdict.contains("has_plain_hyphens") }
    }
  })
}

test "the database lets no weight leave its plot without an approval, which is final" {
  with_server(() => {
    team = Team.with_weights([100, 200])
    expect team.propose(skipped_a2).status() == 201

    expect verdict_on("delete from attachment where plot = 'A2'")
      .contains("lifted_only_with_approval")
    expect verdict_on("update attachment set plot = 'A3' where plot = 'A2'")
      .contains("never_edited")
    expect verdict_on("update correction set status = 'approved'") == "decision_is_signed"
    expect verdict_on("update correction set status = 'approved', decided_by = proposed_by")
      == "approved_by_another"

    expect team.approve(1).status() == 200
    expect verdict_on("update correction set status = 'rejected'").contains("decision_is_final")
  })
}

test "the database never lets a trial's layout change, or a harvest's trial or day" {
  with_server(() => {
    team = Team.with_harvest()
    expect team.replace_route(listed(["A1"])).status() == 200
    wait(1s)

    expect verdict_on("update plot set variety = 'China' where label = 'A1'")
      .contains("plot_is_final")
    expect verdict_on("update plot set column_index = 9 where label = 'B1'")
      .contains("plot_is_final")

    // B1 is on no route now, so no foreign key protects it.
    expect verdict_on("delete from plot where label = 'B1'").contains("plot_is_kept")

    expect verdict_on("insert into plot values (1, 'C1', 2, 0, 'Assam')")
      .contains("comes_with_trial")
    expect verdict_on("update trial set laid_out_at = now()").contains("trial_is_final")
    expect verdict_on("update harvest set day = '2027-03-02'").contains("harvest_is_final")
  })
}

test "the database keeps a correction's slip, moves and totals as they were proposed" {
  with_server(() => {
    team = Team.with_weights([100, 200])
    for _ in 0..2 { expect team.propose(skipped_a2).status() == 201 }
    expect team.approve(2).status() == 200
    wait(1s)

    // Correction 1 is pending and 2 is approved.
    for id in [1, 2] {
      edited = verdict_on("update move set to_plot = 'B1' where correction_id = {id}")
      expect edited.contains("move_is_final")
      expect verdict_on("delete from move where correction_id = {id}").contains("move_is_kept")
      expect verdict_on("insert into move values ({id}, 1, 'A1', 'B1')").contains("with_proposal")
    }

    changes: List<Sql> = [
      "slip = ''",
      "reason = ''",
      "totals = ''",
      "proposed_by = 2",
      "proposed_at = now()",
    ]
    rejection: Sql = "decided_by = 4, status = 'rejected'"
    for change in changes {
      expect verdict_on("update correction set {change}, {rejection} where id = 1")
        .contains("proposal_is_final")
    }

    expect verdict_on("update correction set totals = totals where id = 1").contains("right_person")
    expect verdict_on("update correction set {rejection} where id = 1") == "allowed"
  })
}

fn new_correction(
  id: Int,
  harvest_id: Int,
  status: Str = "pending",
  decided_by: Int? = none,
) -> Sql {
  """
    insert into correction (id, harvest_id, slip, reason, totals, proposed_by, status, decided_by)
    values ({id}, {harvest_id}, '', '', '', 3, {status}, {decided_by})
    """
}

test "the database only takes a pending correction, for its own harvest's weights, and keeps it" {
  with_server(() => {
    _ = Team.with_weights([100]).next_week(listed(["A1", "A2"]))

    expect verdict_on(new_correction(1, 1, "approved", 4)).contains("correction_starts_pending")

    move: Sql = "insert into move values (1, 1, 'A1', 'A2')"
    expect verdict_on_all([new_correction(1, harvest_id: 2), move]).contains("with_proposal")
    expect verdict_on_all([new_correction(1, harvest_id: 1), move]) == "allowed"

    // This one has no moves, so no foreign key protects it.
    expect verdict_on(new_correction(2, harvest_id: 1)) == "allowed"
    expect verdict_on("delete from correction where id = 2").contains("correction_is_kept")
  })
}

test "the database lets only a supervisor approve or reject, and only the proposer withdraw" {
  with_server(() => {
    expect Team.with_weights([100, 200]).propose(skipped_a2).status() == 201
    for (status, by) in [("approved", 2), ("rejected", 3), ("withdrawn", 4), ("done", 4)] {
      decided = verdict_on("update correction set status = {status}, decided_by = {by}")
      expect decided.contains("decided_by_right_person")
    }
  })
}

fn approval(id: Int) -> Sql {
  "update correction set status = 'approved', decided_by = 4 where id = {id}"
}

fn lift(weighing_id: Int) -> Sql { "delete from attachment where weighing_id = {weighing_id}" }

fn put(weighing_id: Int, plot: Str) -> Sql {
  "insert into attachment values ({weighing_id}, 1, {plot})"
}

const misplaced: Str = "weight_follows_approved_moves"

test "the database takes an approval only with all of its moves, and just those" {
  with_server(() => {
    // Weight 2 is to go from A2 to A3, and weight 3 from A3 off the plots.
    team = Team.with_weights([100, 200, 300])
    expect team.propose(`{"kind":"shift","from":"A2","to":"A3","by":1}`).status() == 201

    wrong: List<List<Sql>> = [
      [approval(1)],
      [approval(1), lift(3)],
      [approval(1), lift(2), lift(3)],
      [approval(1), lift(2), lift(3), put(2, "B1")],
      [approval(1), lift(2), lift(3), put(3, "A3")],
      [approval(1), lift(2), lift(3), put(2, "A3"), put(3, "A2")],
    ]
    for statements in wrong { expect verdict_on_all(statements).contains(misplaced) }

    expect verdict_on_all([approval(1), lift(2), lift(3), put(2, "A3")]) == "allowed"
    expect team.plots() == "A1 A3 -"
  })
}

test "the database attaches a held weight only with an approval" {
  with_server(() => {
    team = Team.with_weights([100])
    team.correct(`{"kind":"shift","from":"A1","by":-1}`)
    expect team.propose(placing(1, "A2")).status() == 201
    for plot in ["A1", "A2"] { expect verdict_on(put(1, plot)).contains(misplaced) }
    expect verdict_on_all([approval(2), put(1, "A2")]) == "allowed"
  })
}

test "the database doesn't let an old approval move a weight again" {
  with_server(() => {
    team = Team.with_weights([100])
    for _ in 0..2 { team.correct(swapping("A1", "A2")) }
    expect team.plots() == "A1"
    expect verdict_on(lift(1)).contains(misplaced)
    expect verdict_on_all([lift(1), put(1, "A2")]).contains(misplaced)
  })
}

test "the database refuses an approval whose weight has gone elsewhere since the preview" {
  with_server(() => {
    team = Team.with_weights([100])
    for _ in 0..2 { expect team.propose(swapping("A1", "A2")).status() == 201 }

    expect team.propose(swapping("A1", "A3")).status() == 201
    expect team.approve(1).status() == 200
    expect verdict_on(approval(2)).contains(misplaced)

    // It has left A2 before, so that alone wouldn't stop it.
    for _ in 0..2 { team.correct(swapping("A2", "B1")) }
    expect verdict_on_all([approval(3), lift(1), put(1, "A3")]).contains(misplaced)
  })
}

test "the database starts a weight on the plot that it was recorded for" {
  with_server(() => {
    _ = Team.with_harvest()
    weighing: Sql = "insert into weighing values (1, 1, 300, 'A3', 2)"
    expect verdict_on(weighing).contains(misplaced)
    expect verdict_on_all([weighing, put(1, "A2")]).contains(misplaced)
    expect verdict_on_all([weighing, put(1, "A3")]) == "allowed"
  })
}

// Pushes weighing 1 off this plot, and has it dismissed.
fn push_off_and_dismiss(team: Team, plot: Str) {
  team.correct(pushing_off(plot))
  expect dismiss_as(team.uma, 1).status() == 200
}

const end_dismissal: Sql = "update dismissal set is_undone = true where not is_undone"

test "the database places a dismissed weight only by a move that names that very dismissal" {
  with_server(() => {
    // Correction 2 names no dismissal, 5 names the first, and 8 names the second.
    team = Team.with_weights([100])
    team.correct(pushing_off("A1"))
    expect team.propose(placing(1, "A2")).int_at("id") == 2
    for id in [5, 8] {
      team.correct(placing(1, "A1"))
      push_off_and_dismiss(team, "A1")
      expect team.propose(placing(1, "A2")).int_at("id") == id
    }

    expect verdict_on(end_dismissal).contains("undone_only_with_approval")
    for id in [2, 5] {
      expect verdict_on_all([approval(id), end_dismissal, put(1, "A2")])
        .contains("undone_only_with")
    }

    expect verdict_on_all([approval(8), put(1, "A2")]).contains("dismissed_weight_is_off_plots")
    expect verdict_on_all([approval(8), end_dismissal, put(1, "A2")]) == "allowed"

    dismissal: Sql = "insert into dismissal (weighing_id, reason, dismissed_by) values (1, '', 4)"
    expect verdict_on(dismissal).contains("dismissed_weight_is_off_plots")
  })
}

test "the database keeps each dismissal as it was made, and never brings one back" {
  with_server(() => {
    team = Team.with_weights([100])
    push_off_and_dismiss(team, "A1")
    expect verdict_on("delete from dismissal").contains("dismissal_is_kept")

    team.correct(placing(1, "A1"))
    team.correct(pushing_off("A1"))
    changes: List<Sql> = ["reason = ''", "dismissed_by = 1", "dismissed_at = '2027-01-01'"]
    for change in changes {
      expect verdict_on("update dismissal set {change}").contains("dismissal_is_final")
    }

    expect verdict_on("update dismissal set is_undone = false")
      .contains("undone_only_with_approval")
  })
}
