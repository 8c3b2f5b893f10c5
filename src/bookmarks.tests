import json
import keys
import random
import server/scenarios { Reply }
import ./estate {
  Team, back_and_forth, dismiss_as, is_refused, listed, plots_on, pushing_off, race, reversing,
  swapping, test_keys, walking_order, with_server,
}
import ./field/layout { Plot }

with scenarios
with Keys, keys.KeyChecks = test_keys()

// Harvest 1 is of one row, P1 to P120, weighed in that order.
fn with_long_row() -> Team {
  row = List.filled_by(120, i => Plot { label: "P{i + 1}", variety: "Assam" })
  team = Team.with_harvest(json.object().put("name", "Long row").put("rows", [row]).finish())
  for plot in row { expect team.weigh(plot.label, 100).status() == 201 }
  team
}

// Reads the page of a listing that comes after this one.
fn turn(team: Team, query: Str, page: Reply) -> Reply {
  team.ravi.get("/weighings?{query}&after={page.text_at("next")}")
}

fn is_sheet_changed(reply: Reply) -> Bool { is_refused(reply, 409, "sheet_changed") }

test "a listing has to start again if a correction is approved between its pages" {
  set_time_limit(2m)
  with_server(() => {
    team = with_long_row()
    outdated = team.ravi.get("/weighings?harvest_id=1")
    team.correct(reversing("P97", "P108"))
    refused = turn(team, "harvest_id=1", outdated)
    expect is_sheet_changed(refused) and refused.text_at("error").contains("Start again")

    first = team.ravi.get("/weighings?harvest_id=1")
    plots = plots_on(first) + plots_on(turn(team, "harvest_id=1", first))
    expect plots.size == 120 and Set.of(plots).size == 120 and plots[96] == "P108"

    by_fifty = "harvest_id=1&limit=50"
    second = turn(team, by_fifty, team.ravi.get("/weighings?{by_fifty}"))
    team.correct(swapping("P1", "P2"))
    expect is_sheet_changed(turn(team, by_fifty, second))
  })
}

test "one harvest's listing goes on through a note, a rejection and another harvest's approval" {
  set_time_limit(2m)
  with_server(() => {
    team = with_long_row()
    (of_one, of_all) = (team.ravi.get("/weighings?harvest_id=1"), team.ravi.get("/weighings"))

    expect team.add_note(110, "wet").status() == 201
    expect team.propose(swapping("P1", "P2")).status() == 201
    expect team.reject(1).status() == 200
    other = team.next_week(listed(["P1", "P2"]))
    expect other.weigh("P1", 5).status() == 201
    expect other.propose(swapping("P1", "P2")).status() == 201
    expect team.approve(2).status() == 200

    expect plots_on(turn(team, "harvest_id=1", of_one)) == List.filled_by(20, i => "P{101 + i}")
    expect is_sheet_changed(turn(team, "", of_all))
  })
}

test "a listing only goes on from a page's `next`, but may take that to other filters" {
  with_server(() => {
    team = Team.with_weights([100, 200, 300])
    first = team.ravi.get("/weighings?harvest_id=1&limit=1")

    // The first of these is in an earlier release's form.
    next = first.text_at("next")
    for after in [
      team.ravi.get("/accounts?limit=1").text_at("next"),
      "1.0.",
      "x{next}",
      "{next}x",
    ] {
      expect team.ravi.get("/weighings?harvest_id=1&after={after}").status() == 400
    }

    expect plots_on(turn(team, "", first)) == ["A2", "A3"]
    team.correct(swapping("A1", "A2"))
    expect is_sheet_changed(turn(team, "", first))
  })
}

test "the other lists page on through an approval" {
  with_server(() => {
    team = Team.with_weights([100, 200])
    for _ in 0..2 { expect team.propose(swapping("A1", "A2")).status() == 201 }
    next = team.ravi.get("/corrections?limit=1").text_at("next")
    expect team.approve(1).status() == 200
    expect team.ravi.get("/corrections?after={next}").int_at("items.0.id") == 2
  })
}

// Someone who lists one harvest's weighings, or everyone's, and then starts again.
data Reader {
  harvest_id: Int?,
  limit: Int,
  after: Text = "",
  plots: List<Text> = [],     // on the pages so far
  is_outdated: Bool = false,  // by an approval since the first of them
}

fn Reader.read_on(edit self, team: Team) {
  filter: Text = if @harvest_id is some(id) { "harvest_id={id}" } else { "" }
  page = team.ravi.get("/weighings?{filter}&limit={@limit}&after={@after}")
  expect is_sheet_changed(page) == @is_outdated
  if not @is_outdated {
    // The pages so far are the start of the sheet as it is now, and the last completes it.
    @plots += plots_on(page)
    sheet = plots_on(team.ravi.get("/weighings?{filter}"))
    expect @plots == sheet.first_items(@plots.size)
    if json.parse(page.body).at("next").opt_text() is some(next) {
      @after = next
      return
    }

    expect @plots == sheet
  }

  self = Reader { harvest_id: @harvest_id, limit: @limit }
}

// Corrections are decided in any order, and some of the work is refused.
test "the pages of a listing show one sheet, and only an approval interrupts them" (seed: u64) {
  set_time_limit(5m)
  with_server(() => {
    team = Team.with_weights([100, 200, 300, 400])
    _ = team.next_week(back_and_forth())

    var rng = random.new(seed), pending = List<(Int, Int)>()
    harvest_ids: List<Int?> = [1, 2, none]
    var readers = harvest_ids.map(harvest_id => Reader { harvest_id, limit: 1 + rng.below(2) })
    for _ in 0..40 {
      (harvest_id, plot) = (1 + rng.below(2), walking_order[rng.below(6)])
      match rng.below(8) {
        0 | 1 => _ = team.on(harvest_id).weigh(plot, 100)
        2 => _ = dismiss_as(team.uma, 1 + rng.below(4))
        3..=5 => {
          slip = if rng.below(3) == 0 { pushing_off(plot) } else { reversing("A1", plot) }
          proposed = team.on(harvest_id).propose(slip)
          if proposed.status() == 201 { pending.push((proposed.int_at("id"), harvest_id)) }
        }
        else => if not pending.is_empty() {
          (id, corrected) = pending.remove(rng.below(pending.size))
          if rng.below(4) == 0 {
            expect team.withdraw(id).status() == 200
          } else if team.approve(id).status() == 200 {
            for edit reader in readers {
              is_affected = reader.harvest_id is none or reader.harvest_id == corrected
              reader.is_outdated = reader.is_outdated or (is_affected and reader.after != "")
            }
          }
        }
      }

      readers[rng.below(3)].read_on(team)
    }
  })
}

test "pages that are read during an approval show one sheet, or the later one is refused" {
  set_time_limit(5m)
  racing_page = each(1, 2)
  with_server(() => {
    team = Team.with_weights([100, 200])
    expect team.propose(swapping("A1", "A2")).status() == 201
    early = team.ravi.get("/weighings?limit=1")
    replies = race(2, i => match (i, racing_page) {
      (0, _) => team.approve(1)
      (_, 1) => team.ravi.get("/weighings?limit=1")
      else => turn(team, "limit=1", early)
    })

    expect replies[0].status() == 200
    if racing_page == 1 {
      second = turn(team, "limit=1", replies[1])
      if plots_on(replies[1]) == ["A1"] {
        expect is_sheet_changed(second)
      } else {
        expect plots_on(replies[1]) + plots_on(second) == ["A2", "A1"]
      }
    } else {
      expect is_sheet_changed(replies[1]) or plots_on(replies[1]) == ["A2"]
    }
  })
}
