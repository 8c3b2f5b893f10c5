// Laboratory samples and notes. Each names its weighing and never a plot, so it goes wherever that
// weighing goes, and a correction has nothing here to update.
import json { Json }
import server/db { Tx }
import server/http { Created }
import server/row_ids { Id }
import server/verbs { Verbs }
import ./access { Bearer, Recorder, Weighings }
import ./refusals
import ./sample_keys
import ./weighings { Weighing }
import ./words { Remark, SampleCode }

pub fn add_routes(edit router: http.Router<Bearer>) {
  router.change("POST /weighings/:id/samples", add_sample)
  router.change("POST /weighings/:id/notes", add_note)
}

const max_samples = 20
const max_notes = 20

data NewSample is Json { code: SampleCode }

fn add_sample(
  recorder: Recorder,
  edit tx: Tx,
  id: Id<Weighings>,
  new: NewSample,
) -> Created<Weighing> {
  if weighings.find(edit tx, id).samples.size >= max_samples {
    fail refusals.too_many_samples(max_samples)
  }

  if not sample_keys.weighings_with(edit tx, new.code).is_empty() { fail refusals.code_taken() }

  samples = access.samples_to_add(recorder)
  tx.execute("insert into {samples} (code, weighing_id) values ({new.code}, {id})")
  sample_keys.add(recorder, edit tx, new.code)
  Created(weighings.find(edit tx, id))
}

data NewNote is Json { text: Remark }

fn add_note(recorder: Recorder, edit tx: Tx, id: Id<Weighings>, new: NewNote) -> Created<Weighing> {
  if weighings.find(edit tx, id).notes.size >= max_notes { fail refusals.too_many_notes(max_notes) }

  notes = access.notes_to_add(recorder)
  tx.execute("insert into {notes} (weighing_id, text) values ({id}, {new.text})")
  Created(weighings.find(edit tx, id))
}
