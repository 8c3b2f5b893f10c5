// Laboratory samples and notes. Each names its weighing and never a plot, so it goes wherever that
// weighing goes, and a correction has nothing here to update.
import error
import json { Json }
import server/db { Tx }
import server/http { Created }
import server/row_ids { Id }
import server/verbs { Verbs }
import ./access { Bearer, Recorder, Weighings }
import ./weighings { Weighing }
import ./words { Name, Remark }

pub fn add_routes(edit router: http.Router<Bearer>) {
  router.change("POST /weighings/:id/samples", add_sample)
  router.change("POST /weighings/:id/notes", add_note)
}

const max_samples = 20
const max_notes = 20

data NewSample is Json { code: Name }

fn add_sample(
  recorder: Recorder,
  edit tx: Tx,
  id: Id<Weighings>,
  new: NewSample,
) -> Created<Weighing> {
  if weighings.find(edit tx, id).samples.size >= max_samples {
    fail error.conflict("A weighing has at most {max_samples} samples.", code: "too_many_samples")
  }

  added = tx.execute_and_count("""
    insert into {access.samples_to_add(recorder)} (code, weighing_id) values ({new.code}, {id})
    on conflict (code) do nothing
    """)
  if added == 0 {
    fail error.conflict("Another sample has that code.", code: "code_taken")
  }

  Created(weighings.find(edit tx, id))
}

data NewNote is Json { text: Remark }

fn add_note(recorder: Recorder, edit tx: Tx, id: Id<Weighings>, new: NewNote) -> Created<Weighing> {
  if weighings.find(edit tx, id).notes.size >= max_notes {
    fail error.conflict("A weighing has at most {max_notes} notes.", code: "too_many_notes")
  }

  notes = access.notes_to_add(recorder)
  tx.execute("insert into {notes} (weighing_id, text) values ({id}, {new.text})")
  Created(weighings.find(edit tx, id))
}
