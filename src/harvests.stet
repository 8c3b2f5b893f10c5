// A harvest is one day's plucking of one trial, with the route that the recorder walked.
import error
import json { Json }
import sql { Row }
import time { Date }
import server/db { Page, Tx }
import server/http { Created }
import server/row_ids { Id }
import server/verbs { Verbs }
import ./access { Bearer, Harvests, Person, Recorder, Scientist, Trials }
import ./field/layout { Plot }
import ./field/sheet { SavedWeight, Sheet, Totals }
import ./field/walk { Walk }
import ./lists { Lister }
import ./refusals
import ./trials

pub fn add_routes(edit router: http.Router<Bearer>) {
  router.read("GET /harvests", list_harvests)
  router.query("GET /harvests/:id", show_harvest)
  router.with(trials.room_for_every_plot, group => {
    group.change("POST /trials/:trial_id/harvests", open_harvest)
    group.change("PUT /harvests/:id/route", replace_route)
  })
}

pub data Harvest { id: Id<Harvests>, trial_id: Id<Trials>, day: Date }
Harvest is Json
Harvest is Row

// Fails with 404 if there's no such harvest.
pub fn find(edit tx: Tx, id: Id<Harvests>) -> Harvest {
  error.found(tx.find<Harvest>(access.harvests(), id))
}

pub data VisitedPlot { position: Int, plot: Plot }
pub VisitedPlot is Row

// This and `weights_of` look rows up by key instead of joining. Postgres has no statistics yet for
// today's harvest, and may plan a join that compares every pair of its rows.
pub fn plots_visited(id: Id<Harvests>) -> sql.Rows<VisitedPlot> {
  """
    select visit.position, visit.plot as label,
      (select plot.variety from {access.plots()}
        where plot.trial_id = visit.trial_id and plot.label = visit.plot) as variety
    from {access.visits()} where visit.harvest_id = {id}
    """
}

fn route_of(edit tx: Tx, id: Id<Harvests>) -> List<Plot> {
  tx.all<Plot>("select * from {plots_visited(id)} order by position")
}

// They're in the order of their ids.
fn weights_of(edit tx: Tx, id: Id<Harvests>) -> List<SavedWeight> {
  tx.all<SavedWeight>("""
    select weighing.id, weighing.grams,
      (select attachment.plot from {access.attachments()}
        where attachment.weighing_id = weighing.id) as plot,
      (select dismissal.id from {access.standing_dismissals()}
        where dismissal.weighing_id = weighing.id) as dismissal_id
    from {access.weighings()} where weighing.harvest_id = {id} order by weighing.id
    """)
}

// Lays the harvest's weights along its route.
pub fn sheet_of(edit tx: Tx, id: Id<Harvests>) -> Sheet {
  Sheet.of(route_of(edit tx, id), weights_of(edit tx, id))
}

data Filter is http.Query { trial_id: Id<Trials>? = none }

fn list_harvests(lister: Lister<Filter>) -> Page<Harvest> {
  var rows = access.harvests()
  if lister.filter.trial_id is some(trial_id) { rows = rows.where("trial_id = {trial_id}") }
  db.page<Harvest>(rows, "id", lister.wanted)
}

data Details is Json {
  id: Id<Harvests>,
  trial_id: Id<Trials>,
  day: Date,
  route: List<Plot>,
  totals: Totals,
}

Details is row_ids.Searchable {
  skip route
  skip totals
}

fn show_harvest(_: Person, edit tx: Tx, id: Id<Harvests>) -> Details {
  details(edit tx, find(edit tx, id))
}

fn details(edit tx: Tx, harvest: Harvest) -> Details {
  Harvest { id, trial_id, day } = harvest
  route = route_of(edit tx, id)
  totals = Sheet.of(route, weights_of(edit tx, id)).totals()
  Details { id, trial_id, day, route, totals }
}

data NewHarvest is Json { day: Date, route: Walk }

fn open_harvest(
  recorder: Recorder,
  edit tx: Tx,
  trial_id: Id<Trials>,
  new: NewHarvest,
) -> Created<Details> {
  route = plan_route(edit tx, trial_id, new.route)
  harvest = tx.execute_one<Harvest>("""
    insert into {access.harvests_to_add(recorder)} (trial_id, day) values ({trial_id}, {new.day})
    on conflict (trial_id, day) do nothing returning *
    """)
    else fail refusals.day_taken()

  _ = tx.insert_all(access.visits_to_add(recorder), visits(harvest, route))
  Created(details(edit tx, harvest))
}

// For when the wrong route was entered. No weight moves, but corrections follow the new route.
fn replace_route(scientist: Scientist, edit tx: Tx, id: Id<Harvests>, walked: Walk) -> Details {
  harvest = find(edit tx, id)
  route = plan_route(edit tx, harvest.trial_id, walked)
  labels: Set<Text> = Set.of(route.map(plot => plot.label))
  weighed =
    tx.all<Text>("select plot from {access.attachments()} where harvest_id = {id} order by plot")
  if weighed.first_where(label => not labels.has(label)) is some(label) {
    fail refusals.weighed_plot_left_out(label)
  }

  rows = access.visits_to_replace(scientist)
  tx.execute("delete from {rows} where harvest_id = {id}")
  _ = tx.insert_all(rows, visits(harvest, route))
  details(edit tx, harvest)
}

fn plan_route(edit tx: Tx, trial_id: Id<Trials>, planned: Walk) -> List<Plot> {
  rows = trials.layout_of(edit tx, trial_id)
  planned.route(rows) catch fault { fail refusals.of_walk(fault) }
}

data Visit is Row { harvest_id: Id<Harvests>, trial_id: Id<Trials>, position: Int, plot: Text }

fn visits(harvest: Harvest, route: [Plot]) -> List<Visit> {
  List.filled_by(route.size, position => {
    Visit {
      harvest_id: harvest.id,
      trial_id: harvest.trial_id,
      position,
      plot: route[position].label,
    }
  })
}
