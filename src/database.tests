// No route sends these statements. They show that the database would refuse one that did.
import keys
import sql
import server/scenarios { wait }
import server/test_db
import ./estate { Team, skipped_a2, test_keys, with_server }

with scenarios
with Keys, keys.KeyChecks = test_keys()

// Returns why the database refused the statement.
fn refusal(statement: Sql) -> Text { refusal_of_all([statement]) }

// The same, for statements that are one transaction.
fn refusal_of_all(statements: [Sql]) -> Text {
  with db.Pool = db.new_pool(), db.Db = test_db.of_scene() {
    db.transaction(tx => {
      for statement in statements { tx.execute(db.unchecked(statement)) }
    }) catch e {
      if e.cause is :duplicate(name) | :foreign_key(name) | :constraint(name) { return name }
      return "{e}"
    }
  }

  "allowed"
}

test "the database keeps every weighing, and one weight to a plot" {
  with_server(() => {
    team = Team.with_weights([100, 200])

    expect refusal("update weighing set grams = 1").contains("weighing_is_final")
    expect refusal("update attachment set plot = 'A1'").contains("one_weight_per_plot")

    // This takes both weights off their plots.
    expect team.propose(`{"kind":"shift","from":"A1","by":6}`).status() == 201
    expect team.approve(1).status() == 200
    expect refusal("insert into attachment values (1, 1, 'A0')").contains("border_has_no_weight")

    // Nothing refers to this one, so no foreign key protects it.
    expect refusal("insert into weighing values (3, 1, 300, 'A3', 2)") == "allowed"
    expect refusal("delete from weighing where id = 3").contains("weighing_is_kept")
  })
}

test "the database keeps each sample and note with its weighing" {
  with_server(() => {
    team = Team.with_weights([100, 200])
    expect team.ravi.post("/weighings/1/samples", `{"code":"L-7"}`).status() == 201
    expect team.ravi.post("/weighings/1/notes", `{"text":"wet"}`).status() == 201

    expect refusal("update sample set weighing_id = 2").contains("sample_is_final")
    expect refusal("delete from sample").contains("sample_is_kept")
    expect refusal("update note set weighing_id = 2").contains("note_is_final")
    expect refusal("delete from note").contains("note_is_kept")
  })
}

test "the database lets no weight leave its plot without an approval, which is final" {
  with_server(() => {
    team = Team.with_weights([100, 200])
    expect team.propose(skipped_a2).status() == 201

    expect refusal("delete from attachment where plot = 'A2'").contains("lifted_only_with_approval")
    expect refusal("update attachment set plot = 'A3' where plot = 'A2'").contains("never_edited")
    expect refusal("update correction set status = 'approved'") == "decision_is_signed"
    expect refusal("update correction set status = 'approved', decided_by = proposed_by")
      == "approved_by_another"

    expect team.approve(1).status() == 200
    expect refusal("update correction set status = 'rejected'").contains("decision_is_final")
  })
}

test "the database never lets a trial's layout change, or a harvest's trial or day" {
  with_server(() => {
    team = Team.with_harvest()
    expect team.sita.put("/harvests/1/route", `{"kind":"listed","plots":["A1"]}`).status() == 200
    wait(1s)

    expect refusal("update plot set variety = 'China' where label = 'A1'").contains("plot_is_final")
    expect refusal("update plot set column_index = 9 where label = 'B1'").contains("plot_is_final")

    // B1 is on no route now, so no foreign key protects it.
    expect refusal("delete from plot where label = 'B1'").contains("plot_is_kept")

    expect refusal("insert into plot values (1, 'C1', 2, 0, 'Assam')").contains("comes_with_trial")
    expect refusal("update trial set laid_out_at = now()").contains("trial_is_final")
    expect refusal("update harvest set day = '2027-03-02'").contains("harvest_is_final")
  })
}

test "the database keeps a correction's slip, moves and totals as they were proposed" {
  with_server(() => {
    team = Team.with_weights([100, 200])
    for _ in 0..2 { expect team.propose(skipped_a2).status() == 201 }
    expect team.approve(2).status() == 200
    wait(1s)

    // Correction 1 is pending and 2 is approved.
    for id in [1, 2] {
      edited = refusal("update move set to_plot = 'B1' where correction_id = {id}")
      expect edited.contains("move_is_final")
      expect refusal("delete from move where correction_id = {id}").contains("move_is_kept")
      expect refusal("insert into move values ({id}, 1, 'A1', 'B1')").contains("with_proposal")
    }

    changes: List<Sql> = [
      "slip = ''",
      "reason = ''",
      "totals = ''",
      "proposed_by = 2",
      "proposed_at = now()",
    ]
    rejection: Sql = "decided_by = 4, status = 'rejected'"
    for change in changes {
      expect refusal("update correction set {change}, {rejection} where id = 1")
        .contains("proposal_is_final")
    }

    expect refusal("update correction set totals = totals where id = 1").contains("right_person")
    expect refusal("update correction set {rejection} where id = 1") == "allowed"
  })
}

fn new_correction(
  id: Int,
  harvest_id: Int,
  status: Str = "pending",
  decided_by: Int? = none,
) -> Sql {
  """
    insert into correction (id, harvest_id, slip, reason, totals, proposed_by, status, decided_by)
    values ({id}, {harvest_id}, '', '', '', 3, {status}, {decided_by})
    """
}

test "the database only takes a pending correction, for its own harvest's weights, and keeps it" {
  with_server(() => {
    team = Team.with_weights([100])
    next_week = `{"day":"2027-03-08","route":{"kind":"listed","plots":["A1","A2"]}}`
    expect team.ravi.post("/trials/1/harvests", next_week).status() == 201

    expect refusal(new_correction(1, 1, "approved", 4)).contains("correction_starts_pending")

    move: Sql = "insert into move values (1, 1, 'A1', 'A2')"
    expect refusal_of_all([new_correction(1, harvest_id: 2), move]).contains("with_proposal")
    expect refusal_of_all([new_correction(1, harvest_id: 1), move]) == "allowed"

    // This one has no moves, so no foreign key protects it.
    expect refusal(new_correction(2, harvest_id: 1)) == "allowed"
    expect refusal("delete from correction where id = 2").contains("correction_is_kept")
  })
}

test "the database lets only a supervisor approve or reject, and only the proposer withdraw" {
  with_server(() => {
    expect Team.with_weights([100, 200]).propose(skipped_a2).status() == 201
    for (status, by) in [("approved", 2), ("rejected", 3), ("withdrawn", 4), ("done", 4)] {
      decided = refusal("update correction set status = {status}, decided_by = {by}")
      expect decided.contains("decided_by_right_person")
    }
  })
}
