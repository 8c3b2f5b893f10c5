// A scientist lays out a trial, and from then on its plots never change.
import error
import json { Json }
import sql { Row }
import server/db { Page, Tx }
import server/http { Created }
import server/row_ids { Id }
import server/verbs { Verbs }
import ./access { Bearer, Person, Scientist, Trials }
import ./field/layout { Layout, Plot }
import ./lists { Lister, NoFilter }
import ./refusals
import ./words { Name }

pub fn add_routes(edit router: http.Router<Bearer>) {
  router.read("GET /trials", list_trials)
  router.query("GET /trials/:id", show_trial)
  router.with(room_for_every_plot, group => group.change("POST /trials", add_trial))
}

// For a route whose body may name each plot of the largest trial. A plot's two names can take
// 1,920 bytes with JSON's escapes, and the rest is for punctuation and indents.
pub const room_for_every_plot = http.Options { max_body: layout.max_plots * 2200 }

data Summary is Json, Row { id: Id<Trials>, name: Text }
data Trial is Json { id: Id<Trials>, name: Text, rows: Layout }
Trial is row_ids.Searchable { skip rows }

data PlotRow is Row { trial_id: Id<Trials>, row_index: Int, column_index: Int, plot: Plot }

// Fails with 404 if there's no such trial.
pub fn layout_of(edit tx: Tx, id: Id<Trials>) -> Layout {
  plots = tx.all<PlotRow>(
    "select * from {access.plots()} where trial_id = {id} order by row_index, column_index"
  )
  if plots.is_empty() { fail error.not_found() }
  plots.chunks_by(saved => saved.row_index).map(row => row.map(saved => saved.plot))
}

fn list_trials(lister: Lister<NoFilter>) -> Page<Summary> {
  db.page<Summary>(access.trials(), "id", lister.wanted)
}

fn show_trial(_: Person, edit tx: Tx, id: Id<Trials>) -> Trial {
  trial = error.found(tx.find<Summary>(access.trials(), id))
  Trial { id, name: trial.name, rows: layout_of(edit tx, id) }
}

data NewTrial is Json { name: Name, rows: Layout }

fn add_trial(scientist: Scientist, edit tx: Tx, new: NewTrial) -> Created<Trial> {
  if layout.fault(new.rows) is some(fault) { fail refusals.of_layout(fault) }

  trials = access.trials_to_add(scientist)
  trial_id = tx.execute_one<Id<Trials>>(
    "insert into {trials} (name) values ({new.name}) on conflict (name) do nothing returning id"
  ) else fail refusals.name_taken()

  var plots = List<PlotRow>()
  for row_index, row in new.rows {
    for column_index, plot in row {
      plots.push(PlotRow { trial_id, row_index, column_index, plot })
    }
  }

  _ = tx.insert_all(access.plots_to_add(scientist), plots)
  Created(Trial { id: trial_id, name: new.name, rows: new.rows })
}
