// A weighing is what the scale read, and its row is never changed or deleted. Which plot it counts
// for is a row of another table, its attachment, and that's all that a correction replaces.
import error
import json { Json }
import sql { Row }
import server/db { Page, Tx }
import server/http { Created }
import server/row
import server/row_ids { Id }
import server/verbs { Verbs }
import ./access { Bearer, Harvests, Person, Recorder, Weighings }
import ./bookmarks
import ./field/layout { Plot }
import ./field/sheet { Grams }
import ./harvests
import ./lists { Lister }
import ./refusals
import ./sample_keys
import ./words { Name }

pub fn add_routes(edit router: http.Router<Bearer>) {
  router.query("GET /weighings", list_weighings)
  router.query("GET /weighings/:id", show_weighing)
  router.change("POST /harvests/:harvest_id/weighings", weigh)
}

// A weight that's on no plot is held for review, until it's placed or dismissed.
pub type Status = attached | held | dismissed
pub Status is Json
pub Status is Row

pub data Weighing {
  id: Id<Weighings>,
  harvest_id: Id<Harvests>,
  grams: Grams,
  status: Status,
  plot: Text?,
  variety: Text?,
  samples: List<Text>,
  notes: List<Text>,
  recorded_plot: Text,
  recorded_by: Int,
  recorded_at: Moment,
  dismissed_by: Int?,
  dismissal_reason: Text?,
}

pub Weighing is Json { writes_null = true }
pub Weighing is Row

fn in_full() -> sql.Rows<Weighing> {
  """
    select weighing.id, weighing.harvest_id, weighing.grams, attachment.plot, plot.variety,
      weighing.recorded_plot, weighing.recorded_by, weighing.recorded_at,
      dismissal.dismissed_by, dismissal.reason as dismissal_reason,
      case
        when attachment.plot is not null then 'attached'
        when dismissal.id is null then 'held'
        else 'dismissed'
      end as status,
      array(
        select sample.code from {access.samples()}
        where sample.weighing_id = weighing.id order by sample.code) as samples,
      array(
        select note.text from {access.notes()}
        where note.weighing_id = weighing.id order by note.id) as notes
    from {access.weighings()}
      join {access.harvests()} on harvest.id = weighing.harvest_id
      left join {access.attachments()} on attachment.weighing_id = weighing.id
      left join {access.plots()} on plot.trial_id = harvest.trial_id and plot.label = attachment.plot
      left join {access.standing_dismissals()} on dismissal.weighing_id = weighing.id
    """
}

// Fails with 404 if there's no such weighing.
pub fn find(edit tx: Tx, id: Id<Weighings>) -> Weighing {
  error.found(tx.find<Weighing>(in_full(), id))
}

fn show_weighing(_: Person, edit tx: Tx, id: Id<Weighings>) -> Weighing { find(edit tx, id) }

data Filter is http.Query {
  harvest_id: Id<Harvests>? = none,
  status: Status? = none,
  plot: Name? = none,
  sample: Name? = none,
}

fn list_weighings(lister: Lister<Filter>, edit tx: Tx) -> Page<Weighing> {
  filter = lister.filter
  var rows = in_full()
  if filter.harvest_id is some(harvest_id) { rows = rows.where("harvest_id = {harvest_id}") }
  if filter.status is some(status) { rows = rows.where("status = {status}") }
  if filter.plot is some(plot) { rows = rows.where("plot = {plot}") }
  if filter.sample is some(code) {
    ids = sample_keys.weighings_with(edit tx, code)
    rows = rows.where("id = any({ids})")
  }

  bookmarks.page(edit tx, rows, filter.harvest_id.map(id => id.value), lister.wanted)
}

data NewWeighing is Json { plot: Name, grams: Grams }

fn weigh(
  recorder: Recorder,
  edit tx: Tx,
  harvest_id: Id<Harvests>,
  new: NewWeighing,
) -> Created<Weighing> {
  harvest = harvests.find(edit tx, harvest_id)
  plot = tx.one<Plot>("select * from {harvests.plots_visited(harvest.id)} where label = {new.plot}")
    else fail refusals.not_on_route(new.plot)
  if plot.variety is none { fail refusals.border_plot(new.plot) }

  id = row.required(tx.execute_one<Id<Weighings>>("""
    insert into {access.weighings_to_add(recorder)} (harvest_id, grams, recorded_plot, recorded_by)
    values ({harvest_id}, {new.grams}, {new.plot}, {recorder.id}) returning id
    """))
  attached = tx.execute_and_count("""
    insert into {access.attachments_to_add(recorder)} (weighing_id, harvest_id, plot)
    values ({id}, {harvest_id}, {new.plot}) on conflict (harvest_id, plot) do nothing
    """)
  if attached == 0 { fail refusals.plot_taken(new.plot) }

  Created(find(edit tx, id))
}
