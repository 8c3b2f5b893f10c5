# Reviews

## 2027-01-08, at 034b8fc

**No bug found.**

### What I tried
I ran the built server on Postgres, mostly as two copies on one database.
- README's examples, and a full dump and restore followed by an undo.
- Odd input: labels, codes and notes with quotes, braces, `NULL`, NUL and unseen characters; the years 0, 1 and 9999; slips at and past their limits; repeated and misspelled fields.
- A stranger and the lower roles on the privileged routes, and repeats under one `Idempotency-Key`, even of an approval of 5,000 moves.
- Ten callers proposing, undoing, approving, dismissing, weighing and replacing routes for 70 s, while one copy was killed five times. After 234 approvals, no weight was lost, doubled up or away from where its history left it, and the totals added up.
- 5,000 plots: with the longest names and 20 samples on every weighing, beside 140,000 older weighings, and while recorders kept weighing. I loaded the older weighings and most of the samples by SQL. No request failed.

### For the owner to decide
Each of these is as README.md or NOTES.md has it, but could hurt someone. I saw them all. "The skip" is the north slope's approved shift from A2 by 1, which leaves weighing 6 held.
1. **A row of border plots turns the route round.** Put a row of borders above A1 A2 and B1 B2, and walk back and forth from `top_left`. The route is A2, A1, B1, B2. If the recorder really began at A1, every shift follows the wrong route, and only the harvest's `route` and the preview's moves show it. Should a row with nothing to weigh count as walked?
2. **Codes and varieties that look the same can count as different.** Beside sample `L-7`, the same code with a non-breaking hyphen (U+2011) or an en dash is accepted, and so is a Cyrillic `РС-1` beside `PC-1`. A layout can have `TRI-2025` with each of those three dashes, as three varieties. Rule 9 in NOTES.md says "reads the same", which promises more than the rule on case, gaps and unseen characters gives.
3. **An undo doesn't bring a dismissal back.** After the skip, dismiss weighing 6, place it on A2, and undo the placing. It's `held`, so a supervisor has to dismiss it again.
4. **An undo can be blocked by later work** (the open question in NOTES.md). After the skip, weigh A2, and undoing the skip gets 409 `plot_taken`. Shifting the new weight off first, in the same list, works. Leave A2 off the route instead, and it gets 400 `not_a_stop`.
5. **A stale correction can become approvable again.** Approve a swap, propose undoing it twice, and approve one of those. Then approve the same swap afresh. The other undo is no longer stale, and approving it takes back the new swap, though it names the old one.
6. **A shift back holds its first weight, even if the plot behind it is empty.** With A2 empty, a shift from A3 by -1 holds A3's weight. It has to be from A2 to fill A2. The preview does show this.
7. **The approved totals can differ from those that the supervisor read.** A pending swap showed Assam going from 100 g to 0 g. After a weighing elsewhere, it was approved as 1,000 g to 900 g. The moves and the change were the same.
8. **An admin can approve their own correction** with a token that they make for another account, and **a harvest's day in 2072 is accepted** for good. README.md has both under Limits.

### Slow, but it finished
- On a database that had only had small trials, replacing the route of a new 5,000-plot trial took 9.5 s, or 16 s with the longest names. Minutes later, it took under 0.5 s.
- While four recorders were weighing, proposing or approving 5,000 moves took up to 11 s, against 1 to 3 s alone, and a weighing waited up to 3.3 s.

## 2027-01-08, second review, at 15fd370

**No bug found.** Item 9 comes closest.

### What I tried
I ran the built server on Postgres, and looked where the first review hadn't.
- A failing database: its connection was cut over 450 times, 200 of them just after a commit, during 600 writes. The 500 that had an `Idempotency-Key` were retried until they worked, and each was done once. Of the rest, every one that failed but had been saved said that it may have been. The server came back by itself after an outage.
- Upgrades from 7168223 and 7545287, with the old copy still serving: old replies, retries across the upgrade, matching and invisible sample codes, a pending placing of a dismissed weight, and undoing three old corrections at once. All was as README.md says.
- A long history: 60 shifts of nearly 5,000 weights each, undone 20 at a time. Every weight came back, and the last proposals and approvals took under 5 s each.
- 5,000 moves while up to ten recorders worked on other trials. No request failed, and the slowest took 9 s.
- Reading lists in pages while they change, odd filters, forms of numbers and dates, wrong methods, and one `Idempotency-Key` with another account, body or token.

### For the owner to decide
I saw them all. The numbers go on from the first review's.

9. **A sheet that's read in pages can look half repaired.** Weigh 120 plots in walking order, and read the first page of `/weighings?harvest_id=`. Approve a reversal of the 97th to the 108th, and read the next page. Together the pages show four plots with two weights and four with none, with no warning. Each page was right when it was read, and nothing wrong is saved, so I don't count it as a bug. But rule 6 in NOTES.md says that nobody ever sees a half-repaired sheet, and pages are the only way to list over 100 weights. Is that rule meant for one reply, or for a whole export?
10. **An empty or misspelled filter is ignored.** `/weighings?sample=` and `?sample_code=L-7` both get 200 with every weighing. A laboratory's script that takes the first item gets weighing 1, though L-7 is on weighing 3. A misspelled field in a body gets 400.
11. **An approval ignores its body.** `POST /corrections/1/approve` with `{"approve": false}`, or with a rejection's `{"reason": "Wrong stretch."}`, approves it. It then takes an undo to put the weights back.
12. **A variety can be invisible.** A variety of just a zero-width space (U+200B) is accepted, though an empty one is refused, and so is an invisible sample code. The plot looks like a border, but a shift puts a weight on it, and the layout can't be changed.
