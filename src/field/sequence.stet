// Several slips, each repaired on the sheet as the earlier ones leave it.
import json { Json }
import ./fault { Fault }
import ./sheet { Sheet, Weight, has_one_weight_per_stop }
import ./slip { Slip }
import ./undo { History }

// `turn` is the slip's position in its list, from 0.
pub data Refusal { turn: Size, fault: Fault }

// ## What several slips mean
// These are for claims, and share no code with the repair.

spec fn left_by(slip: Slip, sheet: Sheet, history: History) -> Sheet {
  if not slip.makes_sense_on(sheet, history) { return sheet }
  weights = sheet.weights.map(weight => Weight {
    ..weight,
    stop: slip.rightful_stop(sheet, weight, history),
  })

  Sheet { stops: sheet.stops, weights }
}

// The sheet that the slips would leave if each were a correction of its own.
pub spec fn one_by_one(slips: [Slip], sheet: Sheet, history: History) -> Sheet {
  claim result.has_same_values_as(sheet)
  claim every i, weight in sheet.weights {
    result.weights[i].stop == weight.stop
      or (is_covered(weight.stop, slips, sheet, history)
        and is_covered(result.weights[i].stop, slips, sheet, history))
  }

  latest = slips.last() else return sheet
  left_by(latest, one_by_one(slips[..slips.size - 1], sheet, history), history)
}

pub spec fn is_covered(stop: Int?, slips: [Slip], sheet: Sheet, history: History) -> Bool {
  at = stop else return true
  any slip in slips { slip.covers(sheet, at, history) }
}

spec fn is_allowed(slip: Slip, sheet: Sheet, history: History) -> Bool {
  slip.makes_sense_on(sheet, history)
    and any weight in sheet.weights { slip.rightful_stop(sheet, weight, history) != weight.stop }
}

pub spec fn are_allowed(slips: [Slip], sheet: Sheet, history: History) -> Bool {
  every turn, slip in slips {
    is_allowed(slip, one_by_one(slips[..turn], sheet, history), history)
  }
}

// ## Repairing them

// What one slip does at its turn. `pushed_off` has weighings' ids, in the order of the sheet's
// weights.
pub data Step { moved: Int, pushed_off: List<Int> }
pub Step is Json

pub data Outcome { sheet: Sheet, steps: List<Step> }

pub fn apply(slips: [Slip], before: Sheet, history: History) -> Outcome {
  claim succeeds == are_allowed(slips, before, history)

  claim if succeeds { result.sheet == one_by_one(slips, before, history) }

  // It's the first slip to break a rule that's refused.
  claim if fails Refusal { turn, .. } {
    turn < slips.size
      and are_allowed(slips[..turn], before, history)
      and not is_allowed(slips[turn], one_by_one(slips[..turn], before, history), history)
  }

  // Whatever the slips mean, no measured value is changed or lost, and no plot gets a second
  // weight.
  claim if succeeds { result.sheet.has_same_values_as(before) }
  claim if succeeds and has_one_weight_per_stop(before.weights) {
    has_one_weight_per_stop(result.sheet.weights)
  }

  var current = copy before, steps = List<Step>()
  for turn, slip in slips {
    invariant current.has_same_values_as(before)
    invariant if has_one_weight_per_stop(before.weights) {
      has_one_weight_per_stop(current.weights)
    }

    invariant current == one_by_one(slips[..turn], before, history)

    next = slip.applied_to(current, history) catch e { fail Refusal { turn, fault: e } }
    step = Step.between(current, next)
    if step.moved == 0 { fail Refusal { turn, fault: :nothing_moves } }
    steps.push(step)
    current = next
  }

  Outcome { sheet: current, steps }
}

fn Step.between(before: Sheet, after: Sheet) -> Step {
  require before.weights.size == after.weights.size
  claim (result.moved == 0)
    == every i, weight in before.weights { after.weights[i].stop == weight.stop }

  var moved = 0, pushed_off = List<Int>()
  for i, weight in before.weights {
    stop = after.weights[i].stop
    if stop == weight.stop { continue }
    moved += 1
    if stop is none { pushed_off.push(weight.id) }
  }

  Step { moved, pushed_off }
}
