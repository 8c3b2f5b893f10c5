// A correction is approved, rejected or withdrawn, once. This is the only module that moves
// weights.
import json { Json }
import sql { Row }
import server/db { Tx }
import server/http
import server/row_ids { Id }
import server/verbs { Verbs }
import ./access { Bearer, Corrections, Harvests, Scientist, Supervisor }
import ./correction_views { Details, details }
import ./corrections { Correction, Status }
import ./dismissals
import ./field/move { Move }
import ./field/preview { ChangedTotals }
import ./previews
import ./refusals
import ./requests
import ./words { Remark }

pub fn add_routes(edit router: http.Router<Bearer>) {
  router.change("POST /corrections/:id/approve", approve)
  router.change("POST /corrections/:id/reject", reject)
  router.change("POST /corrections/:id/withdraw", withdraw)
}

fn approve(supervisor: Supervisor, edit tx: Tx, id: Id<Corrections>, body: http.Body) -> Details {
  // Weights only move for someone else's pending correction, by a preview that isn't stale.
  claim before reattach(moves: made) {
    last previews.current returned some(fresh) and made == fresh.moves
  }

  claim before reattach(supervisor: approver, harvest_id: harvest) {
    last corrections.find(id: asked) returned found
      and asked == id
      and found.status == :pending
      and found.proposed_by != approver.id
      and found.harvest_id == harvest
      and last previews.current(correction: checked) returned _
      and identical(checked, found)
  }

  // It's marked as approved just when they've been moved, once, and with that preview's totals.
  claim reattach.calls.size <= 1
  claim if succeeds { mark_approved(id: id) returned _ }
  claim before mark_approved(totals: saved) {
    reattach returned _
      and last previews.current returned some(fresh)
      and identical(saved, fresh.totals)
  }

  requests.check_no_body(body)
  correction = find_pending(edit tx, id)
  if correction.proposed_by == supervisor.id { fail refusals.own_correction() }
  current = previews.current(edit tx, correction) else fail refusals.stale()

  reattach(supervisor, edit tx, correction.harvest_id, current.moves)
  mark_approved(supervisor, edit tx, id, current.totals)
  details(edit tx, id)
}

fn mark_approved(supervisor: Supervisor, edit tx: Tx, id: Id<Corrections>, totals: ChangedTotals) {
  rows = access.corrections_to_decide(supervisor)
  tx.must_change("""
    update {rows} set status = {Status.approved}, decided_by = {supervisor.id}, decided_at = now(),
      totals = {json.AsText(totals)}
    where id = {id}
    """)
}

data Rejection is Json { reason: Remark }

fn reject(
  supervisor: Supervisor,
  edit tx: Tx,
  id: Id<Corrections>,
  rejection: Rejection,
) -> Details {
  correction = find_pending(edit tx, id)
  rows = access.corrections_to_decide(supervisor)
  tx.must_change("""
    update {rows} set status = {Status.rejected}, decided_by = {supervisor.id}, decided_at = now(),
      rejection_reason = {rejection.reason}
    where id = {correction.id}
    """)
  details(edit tx, id)
}

fn withdraw(scientist: Scientist, edit tx: Tx, id: Id<Corrections>, body: http.Body) -> Details {
  requests.check_no_body(body)
  if find_pending(edit tx, id).proposed_by != scientist.id { fail refusals.not_yours() }

  rows = access.own_corrections(scientist)
  tx.must_change("""
    update {rows} set status = {Status.withdrawn}, decided_by = {scientist.id}, decided_at = now()
    where id = {id}
    """)
  details(edit tx, id)
}

fn find_pending(edit tx: Tx, id: Id<Corrections>) -> Correction {
  correction = corrections.find(edit tx, id)
  if correction.status != :pending { fail refusals.already_decided("{correction.status}") }
  correction
}

data Attachment is Row { weighing_id: Int, harvest_id: Id<Harvests>, plot: Text }

// Every weight is lifted before any is put down, so no plot has two even for a moment.
fn reattach(supervisor: Supervisor, edit tx: Tx, harvest_id: Id<Harvests>, moves: [Move]) {
  attachments = access.attachments_to_replace(supervisor)
  lifted = moves.map(move => move.weighing_id)
  tx.execute("delete from {attachments} where weighing_id = any({lifted})")
  dismissals.end(supervisor, edit tx, lifted)

  placed = moves.filter_map(move => Attachment {
    weighing_id: move.weighing_id,
    harvest_id,
    plot: try move.to_plot,
  })

  _ = tx.insert_all(attachments, placed)
}
