// A supervisor ends the review of a held weight that belongs on no plot, such as a bag that was
// weighed twice. The weighing is kept, and a correction that's proposed later can still place it.
import json { Json }
import server/db { Tx }
import server/http
import server/row_ids { Id }
import server/verbs { Verbs }
import ./access { Bearer, Supervisor, Weighings }
import ./refusals
import ./weighings { Weighing }
import ./words { Remark }

pub fn add_routes(edit router: http.Router<Bearer>) {
  router.change("POST /weighings/:id/dismiss", dismiss)
}

data Dismissal is Json { reason: Remark }

fn dismiss(
  supervisor: Supervisor,
  edit tx: Tx,
  id: Id<Weighings>,
  dismissal: Dismissal,
) -> Weighing {
  status = weighings.find(edit tx, id).status
  if status != :held { fail refusals.not_held("{status}") }

  tx.execute("""
    insert into {access.dismissals_to_add(supervisor)} (weighing_id, reason, dismissed_by)
    values ({id}, {dismissal.reason}, {supervisor.id})
    """)
  weighings.find(edit tx, id)
}

// A weight that's moved is no longer dismissed, so it's held again if it's ever pushed off.
pub fn end(supervisor: Supervisor, edit tx: Tx, moved: [Int]) {
  standing = access.dismissals_to_end(supervisor)
  tx.execute("update {standing} set is_undone = true where weighing_id = any({moved})")
}
