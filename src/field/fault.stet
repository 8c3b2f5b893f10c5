// Why a slip is refused.
pub type Fault =
  | not_a_stop(Text)
  | backward_stretch
  | not_held
  | plot_taken(Text)
  | nothing_moves
  | not_approved
  | moved_since
