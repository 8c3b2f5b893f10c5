// A season of random work, done on both the server and the paper model, which have to agree.
import json { Json }
import random { Rng }
import server/scenarios { Reply, TestClient }
import ./estate {
  back_and_forth, dismiss_as, draft, hire, listed, placing, proposal, proposal_of_all, pushing_off,
  reversing, swapping, undoing,
}
import ./paper { Bag, Paper, Plot, Preview, Proposal, Refusal, Slip, Totals, Tryout, refuse_if }

// The ids of harvests and corrections are their positions here, plus one.
type Season {
  rng: Rng,
  recorder: TestClient,
  scientist: TestClient,
  supervisors: List<TestClient>,  // whose accounts are 4 and 5
  max_slips: Int,                 // in one proposal
  papers: List<Paper> = [],
  proposals: List<Proposal> = [],
  reply: Reply? = none,  // to the step that's being taken
  outcomes: Set<Text> = Set(),
  is_disputing: Bool = false,
}

// Proposals come faster than decisions, so that they pile up and go stale.
table Step | share: Size {
  weigh    | 3
  annotate | 1
  dismiss  | 1
  reroute  | 1
  propose  | 8
  approve  | 4
  reject   | 1
  withdraw | 1
}

fn Season.new(seed: u64, max_slips: Int) -> Season {
  Season {
    rng: random.new(seed),
    recorder: hire("Ravi", :recorder),
    scientist: hire("Sita", :scientist),
    supervisors: [hire("Uma", :supervisor), hire("Vik", :supervisor)],
    max_slips,
  }
}

// Returns each way that a step ended, such as "approve: stale".
pub fn play(seed: u64, steps: Int, max_slips: Int = 1) -> Set<Text> {
  var season = Season(seed, max_slips)
  season.open_trial(1, harvests: 2)
  season.open_trial(2, harvests: 1)
  for _ in 0..8 { season.take_step(:weigh, harvest: 0) }

  mix = Step.all.flat_map(step => List.filled(step.share, step))
  for _ in 0..steps {
    // The first harvest gets most of the work, which has to leave the others alone.
    season.take_step(season.pick(mix), harvest: season.pick([0, 0, 0, 0, 1, 2]))
    season.expect_weighings_to_match()
  }

  for harvest in 0..season.papers.size { season.expect_harvest_to_match(harvest) }
  for index in 0..season.proposals.size { season.expect_correction_to_match(index) }
  season.outcomes
}

// Two weights are pushed off, dismissed and placed, over and over, while old placings wait. A whole
// season seldom comes back to the same weight so often.
pub fn play_disputes(seed: u64, steps: Int, max_slips: Int = 1) -> Set<Text> {
  var season = Season(seed, max_slips)
  season.open_trial(1, harvests: 1)
  while season.bags().size < min(2, season.papers[0].lines().size) {
    season.take_step(:weigh, harvest: 0)
  }

  season.is_disputing = true
  mix: List<Step> = [:dismiss, :propose, :propose, :approve, :approve, :approve]
  for _ in 0..steps {
    season.take_step(season.pick(mix), harvest: 0)
    season.expect_weighings_to_match()
  }

  for index in 0..season.proposals.size { season.expect_correction_to_match(index) }
  season.outcomes
}

// ## Drawing at random

fn Season.pick<T: Copy>(edit self, choices: [T]) -> T { choices[@rng.below(choices.size)] }
fn Season.one_in(edit self, n: Int) -> Bool { @rng.below(n) == 0 }

// The rows differ in length, and borders can be anywhere, even in a row of their own. The trials
// share their labels.
fn Season.draw_field(edit self) -> List<List<Plot>> {
  var field = List<List<Plot>>()
  for row in 0..1 + @rng.below(3) {
    field.push([])
    for column in 0..1 + @rng.below(5) {
      is_border = row + column > 0 and @one_in(4)
      variety: Text = @pick(["Assam", "Cambod", "China"])
      field[row].push(Plot {
        label: "{row}.{column}",
        variety: if is_border { none } else { variety },
      })
    }
  }

  if @one_in(2) {
    field.insert(@rng.below(field.size + 1), [Plot { label: "X", variety: none }])
  }

  field
}

// Returns the route, and the JSON that asks for it.
fn Season.draw_route(
  edit self,
  field: List<List<Plot>>,
  may_leave_out: Bool,
) -> (List<Plot>, Text) {
  if @one_in(2) {
    corner = @pick(["top_left", "top_right", "bottom_left", "bottom_right"])
    return (paper.back_and_forth(field, corner), back_and_forth(corner))
  }

  var route = field.flat_map(row => copy row)
  @rng.shuffle(edit route)
  if may_leave_out { route.truncate(route.size - @rng.below(2)) }
  (route, listed(route.map(plot => plot.label[..])))
}

// It's usually a plot that's weighed, but may be a border or off the route.
fn Season.draw_label(edit self, sheet: Paper) -> Text {
  @pick(if @one_in(6) { sheet.field.flat_map(row => copy row) } else { sheet.lines() }).label
}

// It's usually off the plots of this harvest, but may be any.
fn Season.draw_bag(edit self, sheet: Paper) -> Bag? {
  off_plots = sheet.bags.filter(bag => bag.plot is none)
  bags = if off_plots.is_empty() or @one_in(4) { @bags() } else { off_plots }
  if bags.is_empty() { none } else { @pick(bags) }
}

fn Season.draw_slip(edit self, sheet: Paper) -> (Slip, Text) {
  (from, to) = (@draw_label(sheet), @draw_label(sheet))
  match @rng.below(6) {
    0 => (:swap(from, to), swapping(from, to))
    1 => (:reverse(from, to), reversing(from, to))
    2 => {
      id = @draw_bag(sheet)?.id else 1
      (:place(id, from), placing(id, from))
    }
    3 => @draw_undo(sheet)
    else => {
      end: Text? = if @one_in(3) { none } else { to }
      by = @pick([-9, -2, -1, -1, 0, 1, 1, 2])
      asked = json.object().put("kind", "shift").put("from", from).put("to", end).put("by", by)
      (:shift(from, end, by), asked.finish())
    }
  }
}

// It usually names an approved correction of this harvest, but may name any, or the next to be
// made.
fn Season.draw_undo(edit self, sheet: Paper) -> (Slip, Text) {
  id = if sheet.approved.is_empty() or @one_in(5) {
    1 + @rng.below(@proposals.size + 1)
  } else {
    @pick(sheet.approved.keys().last_items(4))
  }

  (:undo(id), undoing(id))
}

// It pushes a weight off its plot, places one that's off the plots, or undoes one of those.
fn Season.draw_dispute(edit self, sheet: Paper) -> (Slip, Text) {
  if @one_in(5) { return @draw_undo(sheet) }
  bag = @pick(sheet.bags)
  if bag.plot is some(plot) { return (:shift(plot, plot, 1), pushing_off(plot)) }
  plot = @draw_label(sheet)
  (:place(bag.id, plot), placing(bag.id, plot))
}

// Each slip is drawn for the sheet that the earlier ones leave. One of several that would be
// refused is usually drawn again, or few lists would be accepted.
fn Season.draw_slips(edit self, sheet: Paper) -> (List<Slip>, List<Text>) {
  count = if @max_slips == 1 { 1 } else { 1 + @rng.below(@max_slips) }
  var slips = List<Slip>(), asked = List<Text>(), rough = copy sheet
  while slips.size < count {
    (slip, text) = if @is_disputing { @draw_dispute(rough) } else { @draw_slip(rough) }
    rough = rough.mended_once(slip) catch _ {
      if count > 1 and not @one_in(8) { continue }
      copy rough
    }

    slips.push(slip)
    asked.push(text)
  }

  (slips, asked)
}

// It's one of the latest few, or in a dispute the latest or a placing that's been left waiting.
fn Season.draw_proposal(edit self) -> Int? {
  if @proposals.is_empty() { return none }
  if not @is_disputing { return max(@proposals.size - 1 - @rng.below(4), 0) }
  waiting = List
    .filled_by(@proposals.size, i => i)
    .filter(i => @proposals[i].status == "pending" and @proposals[i].slips[0] is :place(_, _))
  if waiting.is_empty() or @one_in(2) { @proposals.size - 1 } else { @pick(waiting) }
}

// ## Steps

fn Season.open_trial(edit self, id: Int, harvests: Int) {
  field = @draw_field()
  trial = json.object().put("name", "Trial {id}").put("rows", field).finish()
  expect @scientist.post("/trials", trial).int_at("id") == id
  for day in 1..=harvests {
    (route, asked) = @draw_route(field, may_leave_out: false)
    harvest = `{"day":"2027-03-0` + "{day}" + `","route":` + asked + "}"
    @papers.push(Paper { field, route })
    expect @recorder.post("/trials/{id}/harvests", harvest).int_at("id") == @papers.size
  }
}

// Each step sends its request, and then does the same on paper, which fails if it's refused there.
fn Season.take_step(edit self, step: Step, harvest: Int) {
  @reply = none
  expected: Text = {
    match step {
      :weigh => @weigh(harvest)
      :annotate => @annotate(harvest)
      :dismiss => @dismiss(harvest)
      :reroute => @reroute(harvest)
      :propose => @propose(harvest)
      :approve | :reject | :withdraw => @decide(step)
    }

    "done"
  } catch refusal {
    if refusal.slip is some(number) {
      expect @reply is some(refused) and refused.contains("(slip {number})")
      if number > 1 { @outcomes.add("later slip: {refusal.code}") }
    }

    refusal.code
  }

  reply = @reply else return
  expect expected == if reply.status() < 300 { "done" } else { reply.text_at("code") }
  @outcomes.add("{step}: {expected}")
}

fn Season.weigh(edit self, harvest: Int) {
  plot = @draw_label(@papers[harvest])
  grams = if @one_in(3) { @pick([0, 500, 10_000_000]) } else { @rng.below(10_000) }
  harvest_id = harvest + 1
  weighing = json.object().put("plot", plot).put("grams", grams).finish()
  reply = @recorder.post("/harvests/{harvest_id}/weighings", weighing)
  @reply = reply

  variety = @papers[harvest].variety_to_weigh(plot)
  id = reply.int_at("id")
  @papers[harvest].bags.push(Bag { id, harvest_id, grams, recorded_plot: plot, plot, variety })
}

fn Season.annotate(edit self, harvest: Int) {
  var bag = @draw_bag(@papers[harvest]) else return
  if @one_in(2) {
    code = "L-{bag.id}-{bag.samples.size.zero_pad(2)}"
    @reply = @recorder.post("/weighings/{bag.id}/samples", json.object().put("code", code).finish())
    bag.samples.push(code)
  } else {
    text = "Note {@rng.below(100)}"
    @reply = @recorder.post("/weighings/{bag.id}/notes", json.object().put("text", text).finish())
    bag.notes.push(text)
  }

  @replace_bag(bag)
}

fn Season.dismiss(edit self, harvest: Int) {
  bag = @draw_bag(@papers[harvest]) else return
  by = @rng.below(2)
  reason: Text = @pick(["Weighed twice.", "Not our leaf."])
  @reply = dismiss_as(@supervisors[by], bag.id, reason)
  refuse_if(bag.status != "held", "not_held")
  @papers[bag.harvest_id - 1].margin.push(bag.id)
  @replace_bag(Bag { ..bag, status: "dismissed", dismissed_by: 4 + by, dismissal_reason: reason })
}

fn Season.replace_bag(edit self, changed: Bag) {
  for edit bag in @papers[changed.harvest_id - 1].bags {
    if bag.id == changed.id { bag = changed }
  }
}

fn Season.reroute(edit self, harvest: Int) {
  (route, asked) = @draw_route(@papers[harvest].field, may_leave_out: true)
  @reply = @scientist.put("/harvests/{harvest + 1}/route", asked)
  @papers[harvest].reroute(route)
  @expect_harvest_to_match(harvest)
}

// The slips are tried out first.
fn Season.propose(edit self, harvest: Int) {
  sheet = @papers[harvest]
  (slips, asked) = @draw_slips(sheet)
  by = @rng.below(2)
  tried = @scientist.post("/harvests/{harvest + 1}/preview", draft(asked))
  body = if @max_slips == 1 { proposal(asked[0]) } else { proposal_of_all(asked) }
  reply = @supervisors[by].post("/harvests/{harvest + 1}/corrections", body)
  @reply = reply
  if reply.status() != 201 {
    expect tried.status() == reply.status() and tried.body == reply.body
  }

  preview = sheet.preview(slips)
  expect json.try_decode<Tryout>(tried.body) == sheet.tryout(slips)
  expect tried.json_at("moves") == reply.json_at("moves")
  dismissals = sheet.dismissals_against(preview)
  @proposals.push(Proposal { harvest, slips, by, preview, dismissals })
  @expect_correction_to_match(@proposals.size - 1)
}

// It's usually in the hands of someone who may decide it.
fn Season.decide(edit self, decision: Step) {
  index = @draw_proposal() else return
  @expect_correction_to_match(index)

  var decided = copy @proposals[index]
  is_own = (decision == :withdraw) != @one_in(6)
  supervisor = @supervisors[if is_own { decided.by } else { 1 - decided.by }]
  body = if decision == :reject { `{"reason":"No."}` } else { "" }
  @reply = supervisor.post("/corrections/{index + 1}/{decision}", body)

  refuse_if(decided.status != "pending", "already_decided")
  if decision == :approve {
    refuse_if(is_own, "own_correction")
    @note_dismissal(decided)
    decided.preview = decided.afresh(@papers[decided.harvest]) else fail Refusal { code: "stale" }
    decided.status = "approved"
    @papers[decided.harvest] = @papers[decided.harvest].mended(decided.slips)
    @papers[decided.harvest].approved[index + 1] = decided.preview.moves
    @note_approval(decided)
  } else if decision == :withdraw {
    refuse_if(not is_own, "not_yours")
    decided.status = "withdrawn"
  } else {
    decided.status = "rejected"
  }

  @proposals[index] = decided
  @expect_correction_to_match(index)
  @expect_harvest_to_match(decided.harvest)
}

// Records what has become of the dismissals, for placings that nothing else would stop.
fn Season.note_dismissal(edit self, proposed: Proposal) {
  sheet = @papers[proposed.harvest]
  preview = sheet.preview(proposed.slips) catch _ { return }
  now = sheet.dismissals_against(preview)
  @outcomes.add(match (proposed.dismissals.is_empty(), now.is_empty()) {
    (true, true) => return
    (true, false) => "dismissal: new"
    (false, true) => "dismissal: gone"
    else => if now == proposed.dismissals { "dismissal: same" } else { "dismissal: another" }
  })
}

fn Season.note_approval(edit self, approved: Proposal) {
  for slip in approved.slips {
    @outcomes.add("approved: {slip.kind()}")
    if slip is :place(id, _) and @bags().any(bag => bag.id == id and bag.status == "dismissed") {
      @outcomes.add("dismissal: kept")
    }
  }
}

// ## Comparing

fn Season.bags(self) -> List<Bag> {
  @papers.flat_map(sheet => copy sheet.bags).sorted_by(bag => bag.id)
}

fn field_of<T: Json + Owned>(reply: Reply, field: Str) -> T {
  json.try_decode<T>(reply.json_at(field)) else panic("the reply's {field} has another shape")
}

fn Season.expect_weighings_to_match(self) {
  expect field_of<List<Bag>>(@recorder.get("/weighings"), "items") == @bags()
}

fn Season.expect_harvest_to_match(self, harvest: Int) {
  shown = @recorder.get("/harvests/{harvest + 1}")
  expect field_of<List<Plot>>(shown, "route") == @papers[harvest].route
  expect field_of<Totals>(shown, "totals") == @papers[harvest].totals()
}

fn Season.expect_correction_to_match(self, index: Int) {
  proposed = @proposals[index]
  sheet = @papers[proposed.harvest]
  is_pending = proposed.status == "pending"
  fresh = if is_pending { proposed.afresh(sheet) } else { none }

  shown = @recorder.get("/corrections/{index + 1}")
  expect shown.text_at("status") == proposed.status
  expect field_of<Bool>(shown, "is_stale") == (is_pending and fresh is none)
  expect json.try_decode<Preview>(shown.body) == (fresh else proposed.preview)
  for at, move in proposed.preview.moves {
    bag = sheet.bags.first_where(bag => bag.id == move.weighing_id) else panic("it was weighed")
    expect shown.int_at("moves.{at}.grams") == bag.grams
    expect field_of<List<Text>>(shown, "moves.{at}.samples") == bag.samples
    expect shown.int_at("moves.{at}.note_count") == bag.notes.size
  }
}
