// Several slips, each repaired on the sheet as the earlier ones leave it.
import ./sheet { Sheet, Weight }
import ./slip { Fault, Slip }

// `turn` is the slip's position in its list, from 0.
pub data Refusal { turn: Size, fault: Fault }

// ## What several slips mean
// These are for claims, and share no code with the repair.

spec fn left_by(slip: Slip, sheet: Sheet) -> Sheet {
  if not slip.makes_sense_on(sheet) { return sheet }
  weights =
    sheet.weights.map(weight => Weight { ..weight, stop: slip.rightful_stop(sheet, weight) })
  Sheet { stops: sheet.stops, weights }
}

// The sheet that the slips would leave if each were a correction of its own.
pub spec fn one_by_one(slips: [Slip], sheet: Sheet) -> Sheet {
  claim result.stops == sheet.stops and result.weights.size == sheet.weights.size

  latest = slips.last() else return sheet
  left_by(latest, one_by_one(slips[..slips.size - 1], sheet))
}

spec fn is_allowed(slip: Slip, sheet: Sheet) -> Bool {
  slip.makes_sense_on(sheet)
    and any weight in sheet.weights { slip.rightful_stop(sheet, weight) != weight.stop }
}

pub spec fn are_allowed(slips: [Slip], sheet: Sheet) -> Bool {
  every turn, slip in slips { is_allowed(slip, one_by_one(slips[..turn], sheet)) }
}

// ## Repairing them

pub fn apply(slips: [Slip], before: Sheet) -> Sheet {
  claim if slips.size == 1 or before.has_each_weighing_once() {
    succeeds == are_allowed(slips, before)
  }

  claim if succeeds and before.has_each_weighing_once() { result == one_by_one(slips, before) }

  var current = copy before
  for turn, slip in slips {
    next = slip.applied_to(current) catch fault { fail Refusal { turn, fault } }
    if next.weights == current.weights { fail Refusal { turn, fault: :nothing_moves } }
    current = next
  }

  current
}
