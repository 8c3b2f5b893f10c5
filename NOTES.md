# Notes

## Open questions
None.

## What must always hold
1. A correction never changes a measured value, and never loses one.
2. Each plot has at most one weight per harvest.
3. Weights move along that day's route just as each slip says, passing over border plots. Nothing outside the marked stretches moves. An undo marks the plots in the named correction's moves.
4. A weight that a correction takes off the plots, by pushing it off the end or by undoing its placing, is held for review.
5. Laboratory samples and notes stay with the weighing that they came from.
6. Nothing moves until a supervisor approves, and then just what was previewed moves, once. An approval makes all of its moves or none, and nobody sees a half-repaired sheet, in one reply or across the pages of one listing.
7. A variety's total is the sum of the weights on its plots, and every gram is in one total or is shown as off the plots.
8. A dismissed weight only gets back onto a plot by a correction whose preview showed that very dismissal, even if a dismissal and an approval arrive together.
9. No sample is accepted whose code differs from another's only in case, how an accent was typed, the kind of dash, the kind or width of a gap, or characters that can't be seen. No saved sample is lost or changed.
10. A correction leaves each weight on just the plot, or off the plots, where its slips would if they were approved one by one.
11. Trying slips out changes nothing.
12. At its turn, an undo puts back all of the weights that the named correction moved, and moves no other.
13. The history keeps both a mistake and its undoing.
14. Rows that have only borders never change the order in which a back-and-forth route reaches the trial plots.
15. A request that's refused for its body or its query changes nothing.

## Other rules
- A weight is held when it's pushed past either end of the marked stretch, even if the next plot is empty.
- A harvest is one trial on one day, with one route. If recorders split a trial, list their walks one after another, and end each stretch within one walk, since a shift with no `to` runs on into the next.
- A border plot is never weighed. A trial plot that merely has no weight isn't passed over: its gap moves as a weight would.
- Every note, like every sample, belongs to a weighing.
- No account approves its own correction, whatever its role. An admin is trusted, and can make a token for another account.
- A harvest's day, a sample and a layout can't be changed once they're entered. Any day is accepted.
- A write whose token is replaced before its transaction begins is refused, even if the request began earlier.
- A pending correction is stale, and can't be approved, while its slips would be refused, or would make other moves than they did when it was proposed. Nothing else about the sheets between its slips counts, and nor does a new weight outside its stretches.
- A pending correction is also stale while the dismissal of a weight that it moves, or the lack of one, isn't what it was at the proposal. A later dismissal is a different one, even in the same words. A stale correction can still be rejected or withdrawn.
- A correction that was saved before moves showed dismissals counts as proposed with none.
- A pending preview's totals are as of now, and an approved one's are as of its approval. A stale, rejected or withdrawn one shows them as they were proposed.
- A slip can't name a border plot, and has to move at least one weight at its turn. A shift's `from` can't come after its `to` on the route, but a reversal's ends can come in either order.
- A `slip` or `slips` that's null counts as left out. A slip that can't be read, such as one of an unknown kind, gets 400 before any is tried. It's named by its path in the JSON, which counts from 0, as in `slips[1].by`.
- Trying slips out ignores an `Idempotency-Key`, and refuses a `reason` as it does any unknown field.
- An undo goes by plots' labels, even if the route has been replaced. It only asks where each weight is at its turn, so one that has moved away and come back hasn't `moved_since`, and nor has one that has been dismissed.
- An undo onto a plot that has another weight gets 409 `plot_taken`, and onto one that has left the route 400 `not_a_stop`.
- An undo that breaks several rules gets the first of `not_approved`, `moved_since`, `not_a_stop` and `plot_taken`.
- An undo that puts a dismissed weight back shows and ends its dismissal, as a placing does. Undoing that, or a placing, leaves the weight held, and doesn't bring the dismissal back.
- A mistyped weight can't be edited. Shift it off its plot, with the same `from` and `to`, and record the right one.
- A dismissed weight is kept, counts as off the plots, and can still be placed by a proposal that's made after the dismissal. That ends the dismissal, so the weight is held if a later correction pushes it off. If the same correction pushes it off again, it stays dismissed, by the same dismissal.
- Two of a layout's labels, or two of its varieties, have to differ as sample codes do (rule 9). A layout that an earlier release saved stays as it is even if they don't, with a total for each spelling.
- A route visits a plot at most once. A replacement has to include every plot that has a weight.
- A trial's name is unique across the estate, and is compared exactly, dashes and unseen characters included. So is a plot's label in a route, a weighing, a slip or a filter.
- Sample codes are compared across the estate, both in adding one and in a search. A code is kept and shown as it was sent, and one with nothing visible in it is refused as an empty one is.
- Samples that earlier releases saved all stay, even if they match or are invisible. A search finds every match, and a new code is checked against them too.
- A `next` of `/weighings` can be sent with other filters. It's the `harvest_id` of the page that gave it, or the lack of one, that says which approvals outdate it.
- There are no quotas.
- Weights are whole grams, from 0 to ten tonnes. A trial has up to 5,000 plots, and a weighing up to 20 samples and 20 notes. A name has up to 80 characters, and a note or a reason up to 1,000.
