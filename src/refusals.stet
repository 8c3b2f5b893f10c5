// Every refusal that has a `code` is worded here, and the module whose rule was broken fails with
// it. One with no code is the library's, for an input that can't be read or a row that isn't there.
import error { Error, Sentence }
import ./field/layout
import ./field/sequence
import ./field/walk

// Names what's at fault, in the reply's "field" and at the start of its message.
fn about(name: Str, take failure: Error) -> Error { error.with_field(failure, name) }

// ## Requests

pub fn unexpected_body() -> Error {
  error.bad_request("This request takes no body.", code: "unexpected_body")
}

pub fn unknown_filter(name: Str) -> Error {
  about(name, error.bad_request("isn't a filter of this list", code: "unknown_filter"))
}

pub fn empty_filter(name: Str) -> Error {
  about(name, error.bad_request("can't be empty", code: "empty_filter"))
}

pub fn sheet_changed() -> Error {
  error.conflict(
    "A correction has been approved since the first page was read. Start again from there.",
    code: "sheet_changed",
  )
}

// ## Tokens

pub fn token_replaced() -> Error {
  error.new(401, "This token has been replaced.", code: "token_replaced")
}

pub fn token_is_a_setting() -> Error {
  error.conflict("This account's token is the setting ADMIN_TOKEN.", code: "token_is_a_setting")
}

// ## Trials and harvests

pub fn name_taken() -> Error {
  error.conflict("Another trial has that name.", code: "name_taken")
}

pub fn day_taken() -> Error {
  error.conflict("This trial already has a harvest on that day.", code: "day_taken")
}

pub fn of_layout(fault: layout.Fault) -> Error {
  match fault {
    :empty_row => error.bad_request("A row has no plots.", code: "empty_row")
    :too_many_plots =>
      error.bad_request("A trial has at most {layout.max_plots} plots.", code: "too_many_plots")
    :nothing_to_weigh => error.bad_request("No plot has a variety.", code: "nothing_to_weigh")
    :repeated_plot(label) =>
      about(label, error.bad_request("labels two plots", code: "repeated_plot"))
    :variety_spelled_twice(name) =>
      about(name, error.bad_request("is also spelled another way", code: "variety_spelled_twice"))
  }
}

pub fn of_walk(fault: walk.Fault) -> Error {
  match fault {
    :unknown_plot(label) =>
      about(label, error.bad_request("isn't in this trial", code: "unknown_plot"))
    :visited_twice(label) =>
      about(label, error.bad_request("is listed twice", code: "visited_twice"))
    :nothing_to_weigh =>
      error.bad_request("The route has no plot to weigh.", code: "nothing_to_weigh")
  }
}

pub fn weighed_plot_left_out(label: Str) -> Error {
  about(label, error.conflict("has a weight, so the route needs it", code: "plot_left_out"))
}

// ## Weighings

pub fn not_on_route(label: Str) -> Error {
  about(label, error.bad_request("isn't on this harvest's route", code: "not_on_route"))
}

pub fn border_plot(label: Str) -> Error {
  about(label, error.bad_request("is a border plot, which isn't weighed", code: "border_plot"))
}

pub fn plot_taken(label: Str, which: Sentence = "") -> Error {
  about(label, error.conflict("already has a weight in this harvest{which}", code: "plot_taken"))
}

pub fn code_taken() -> Error {
  error.conflict("Another sample has that code.", code: "code_taken")
}

pub fn too_many_samples(most: Int) -> Error {
  error.conflict("A weighing has at most {most} samples.", code: "too_many_samples")
}

pub fn too_many_notes(most: Int) -> Error {
  error.conflict("A weighing has at most {most} notes.", code: "too_many_notes")
}

pub fn not_held(status: Sentence) -> Error {
  error.conflict("That weighing is {status}.", code: "not_held")
}

// ## Slips

pub fn nothing_moves(which: Sentence = "") -> Error {
  error.conflict("That wouldn't move any weight{which}.", code: "nothing_moves")
}

// If there are several slips, the message says which was refused.
pub fn of_slips(refusal: sequence.Refusal, slip_count: Int) -> Error {
  which: Sentence = if slip_count > 1 { " (slip {refusal.turn + 1})" } else { "" }
  match refusal.fault {
    :not_a_stop(label) => about(
      label,
      error.bad_request(
        "is a border plot, or isn't on this harvest's route{which}",
        code: "not_a_stop",
      ),
    )
    :backward_stretch =>
      error.bad_request("The route reaches `to` before `from`{which}.", code: "backward_stretch")
    :not_held =>
      error.conflict("That weighing isn't held in this harvest{which}.", code: "not_held")
    :plot_taken(label) => plot_taken(label, which)
    :nothing_moves => nothing_moves(which)
    :not_approved => error.conflict(
      "That isn't an approved correction of this harvest{which}.",
      code: "not_approved",
    )
    :moved_since =>
      error.conflict("A weight isn't where that correction left it{which}.", code: "moved_since")
  }
}

// ## Decisions

pub fn already_decided(status: Sentence) -> Error {
  error.conflict("This correction is already {status}.", code: "already_decided")
}

pub fn own_correction() -> Error {
  error.forbidden("Someone else has to approve your correction.", code: "own_correction")
}

pub fn not_yours() -> Error {
  error.forbidden("Only its proposer can withdraw a correction.", code: "not_yours")
}

pub fn stale() -> Error {
  error.conflict(
    "The stretch or a dismissal has changed since this preview. Propose it again.",
    code: "stale",
  )
}
