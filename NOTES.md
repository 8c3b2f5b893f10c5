# Notes

## Open questions
None.

## What must always hold
1. A correction never changes a measured value, and never loses one.
2. Each plot has at most one weight per harvest.
3. Weights move along that day's route just as each slip says, passing over border plots. Nothing outside the marked stretches moves.
4. A weight that a correction takes off the plots, by pushing it off the end or by undoing its placing, is held for review.
5. Laboratory samples and notes stay with the weighing that they came from.
6. Nothing moves until a supervisor approves, and then just what was previewed moves, once. An approval makes all of its moves or none, and nobody sees a half-repaired sheet, in one reply or across the pages of one listing.
7. A variety's total is the sum of the weights on its plots, and every gram is in one total or is shown as off the plots.
8. A dismissed weight only gets back onto a plot by a correction whose preview showed that very dismissal, even if a dismissal and an approval arrive together.
9. No sample is accepted whose code differs from another's, anywhere on the estate, only in case, how an accent was typed, the kind of dash, the kind or width of a gap, or characters that can't be seen. No saved sample is lost or changed.
10. A correction leaves each weight on just the plot, or off the plots, where its slips would if they were approved one by one.
11. An undo marks the plots in the named correction's moves. At its turn, it puts back all of the weights that the correction moved, and moves no other. The history keeps both the mistake and its undoing.
12. Rows that have only borders never change the order in which a back-and-forth route reaches the trial plots.
13. Trying slips out changes nothing, and nor does a request that's refused for its body or its query.

## Other rules

### Routes and slips
- A harvest is one trial on one day, with one route. If recorders split a trial, list their walks one after another, and end each stretch within one walk, since a shift with no `to` runs on into the next.
- A route visits a plot at most once. A replacement has to include every plot that has a weight.
- A trial plot that merely has no weight isn't passed over: its gap moves as a weight would.
- A weight that's pushed past either end of the marked stretch is held even if the next plot is empty.
- A shift's `from` can't come after its `to` on the route, but a reversal's ends can come in either order.
- A mistyped weight can't be edited. Shift it off its plot, with the same `from` and `to`, and record the right one.
- An undo goes by plots' labels, even if the route has been replaced. It only asks where each weight is at its turn, so one that has moved away and come back hasn't `moved_since`, and nor has one that has been dismissed. If it breaks several rules, it gets the first of `not_approved`, `moved_since`, `not_a_stop` and `plot_taken`.

### Corrections and dismissals
- Staleness depends only on whether the slips would be refused, on their moves, and on the dismissals of the weights that they move. So nothing else about the sheets between the slips counts, nor does a new weight outside the stretches, and a correction stops being stale if those come back to what they were. A later dismissal is a different one, even in the same words, and a correction that was saved before moves showed dismissals counts as proposed with none.
- A pending preview's totals are as of now, and an approved one's are as of its approval. A stale, rejected or withdrawn one shows them as they were proposed.
- A dismissed weight counts as off the plots. A placing or an undo that puts it back ends the dismissal for good, so the weight is held if a later correction takes it off again, even by an undo. If the same correction pushes it off again, it stays dismissed, by the same dismissal.

### Names
- A trial's name is unique across the estate, and is compared exactly, with its case, dashes and unseen characters. So is a plot's label in a route, a weighing, a slip or a filter.
- A sample's code with nothing visible in it is refused as an empty one is.
- The samples and layouts that earlier releases saved all stay, even if their names match or are invisible. A search finds every matching sample, a new code is checked against them too, and each spelling of a variety has its own total.

### Requests
- A `slip` or `slips` that's null counts as left out. A slip that can't be read, such as one of an unknown kind, gets 400 before any is tried. It's named by its path in the JSON, which counts from 0, as in `slips[1].by`.
- Trying slips out ignores an `Idempotency-Key`, and refuses a `reason` as it does any unknown field.
- A write whose token is replaced before its transaction begins is refused, even if the request began earlier.
- A `next` of `/weighings` can be sent with other filters. It's the `harvest_id` of the page that gave it, or the lack of one, that says which approvals outdate it.
- Weights are whole grams, from 0 to ten tonnes. A trial has up to 5,000 plots, and a weighing up to 20 samples and 20 notes. A name has up to 80 characters, and a note or a reason up to 1,000. There are no other quotas.
