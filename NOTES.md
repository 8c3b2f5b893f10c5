# Notes

## Open questions
- **Off the end of what?** A weight is held when it's pushed past either end of the *marked stretch*, even if the next plot is empty. So a correction never touches a plot that the scientist didn't mark.
- **Can a harvest have several routes?** Here a harvest is one trial on one day, with one route. If recorders split a trial, list their walks one after another, and end each stretch within one walk.
- **Is a border plot ever weighed?** Here it never is. A trial plot that merely has no weight isn't passed over: its gap moves as a weight would.
- **Can a note stand without a weight?** Here every note, like every sample, belongs to a weighing.

## What must always hold
1. A correction never changes a measured value, and never loses one.
2. Each plot has at most one weight per harvest.
3. Weights move along that day's route just as the slip says, passing over border plots. Nothing outside the marked stretch moves.
4. A weight that's pushed off the end is held for review.
5. Laboratory samples and notes stay with the weighing that they came from.
6. Nothing moves until a supervisor approves, and then just what was previewed moves, once.
7. A variety's total is the sum of the weights on its plots, and every gram is in one total or is shown as off the plots.
