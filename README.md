# One Plot Out of Step

This is an HTTP service for field trials on a tea research estate. It repairs weights that were recorded against the wrong plots, and keeps its data in Postgres.

A **trial** is laid out as rows of plots. Each plot grows one variety of tea, or is a **border**, which is never weighed. In a **harvest**, a recorder walks a **route** through the trial on one day, and weighs the leaf from each plot. Those weights, each on its plot, are the harvest's **sheet**. If the recorder skips a plot, every later weight goes down against the wrong one, and the varieties' totals are wrong.

Such a mistake is called a **slip**. A scientist describes it in a **correction**, and the service previews which weights would move along that day's route, and how each variety's total would change. Nothing moves until a supervisor approves. Samples and notes go with their weights, and no weight is ever changed or lost. One that's left with no plot is **held** for review, until a correction places it or a supervisor **dismisses** it.

## Running it

You need Stet and Postgres 14 or later, and the examples use curl 7.82 or later. Run this in the project's folder:

    export ADMIN_TOKEN=only-for-trying-it-out
    stet run

That builds the service, starts a development database, and serves http://127.0.0.1:8080. The examples follow on from each other, and start from an empty database. To start again, stop the service and remove the folder that it says has its data.

### Repairing a skipped plot

The example trial is the [north slope](examples/north-slope.json). It has two rows, with a border plot at each end, and the recorder walks it like this:

    (A0) → A1 Assam  → A2 Cambod → A3 China → (A4)
                                               ↓
    (B0) ← B1 Cambod ← B2 China  ← B3 Assam ← (B4)

Run these commands in a second shell, in the same folder:

```sh
ADMIN_TOKEN=only-for-trying-it-out
post() { curl -s "127.0.0.1:8080$2" -H "Authorization: Bearer $1" --json "$3"; echo; }
get() { curl -s "127.0.0.1:8080$2" -H "Authorization: Bearer $1"; echo; }

# The admin adds a scientist and a supervisor, and gives each a token.
post $ADMIN_TOKEN /accounts '{"name": "Sita", "role": "scientist"}'
post $ADMIN_TOKEN /accounts '{"name": "Uma", "role": "supervisor"}'
SITA=$(post $ADMIN_TOKEN /accounts/2/token '' | cut -d'"' -f4)
UMA=$(post $ADMIN_TOKEN /accounts/3/token '' | cut -d'"' -f4)

# Sita lays out the trial, opens a harvest, and records three weights and a sample.
post $SITA /trials @examples/north-slope.json
post $SITA /trials/1/harvests '{"day": "2027-01-07", "route": {"kind": "back_and_forth", "start": "top_left"}}'
post $SITA /harvests/1/weighings '{"plot": "A1", "grams": 1200}'
post $SITA /harvests/1/weighings '{"plot": "A2", "grams": 700}'
post $SITA /harvests/1/weighings '{"plot": "A3", "grams": 1300}'
post $SITA /weighings/3/samples '{"code": "L-7"}'

# A2 was skipped, so every weight from there on belongs one plot further along.
post $SITA /harvests/1/corrections '{"reason": "A2 is unplucked.", "slip": {"kind": "shift", "from": "A2", "by": 1}}'
post $UMA /corrections/1/approve ''

# The sample and its 1,300 g have gone round the turn, past both borders, to B3.
get $SITA '/weighings?sample=L-7'
```

The reply to Sita's correction is its preview. It lists each move, and each variety's total before and after. These are two parts of it:

    {"weighing_id":3,"grams":1300,"from_plot":"A3","to_plot":"B3","samples":["L-7"],"note_count":0,"dismissed_by":null,"dismissal_reason":null}
    "Assam":{"before":{"weights":1,"grams":1200},"after":{"weights":2,"grams":2500},"change_grams":1300}

### Repairing a skipped plot that was weighed last

A week later the recorder skips A2 again, and comes back to it at the end. One correction repairs the whole sheet:

```sh
post $SITA /trials/1/harvests '{"day": "2027-01-14", "route": {"kind": "back_and_forth", "start": "top_left"}}'
for line in A1:1200 A2:700 A3:1300 B3:900 B2:500 B1:1100; do
  post $SITA /harvests/2/weighings "{\"plot\": \"${line%:*}\", \"grams\": ${line#*:}}"
done

# Trying the shift out saves nothing. The reply ends with:
#   "steps":[{"moved":5,"pushed_off":[9]}],"empty_plots":["A2"]
post $SITA /harvests/2/preview '{"slip": {"kind": "shift", "from": "A2", "by": 1}}'

# So weighing 9 is A2's. Both slips are approved together, and nothing is left held.
post $SITA /harvests/2/corrections '{"reason": "A2 was weighed last.", "slips": [
  {"kind": "shift", "from": "A2", "by": 1},
  {"kind": "place", "weighing_id": 9, "plot": "A2"}]}'
post $UMA /corrections/2/approve ''
```

### Taking back a correction that was approved by mistake

A2 turns out not to have been skipped on the first day, so correction 1 is taken back:

```sh
post $SITA /harvests/1/corrections '{"reason": "A2 was plucked after all.", "slip": {"kind": "undo", "correction_id": 1}}'
post $UMA /corrections/3/approve ''

# The sample is back on A3, and its history has corrections 1 and 3.
get $SITA '/weighings?sample=L-7'
get $SITA '/corrections?weighing_id=3'
```

## The API

A correction is `pending` until it's approved, rejected or withdrawn, and the harvest can change while it waits. It's **stale** while its slips would be refused, or would make other moves than they did when it was proposed. Approving a stale correction gets 409 `stale`, so propose it again. It can still be rejected or withdrawn.

A request carries its token in the header `Authorization: Bearer`. The roles are `recorder`, `scientist`, `supervisor` and `admin`, and each may do all that the ones before it may. Everyone with a token reads everything. No account approves its own correction, whatever its role.

| Write | Least role | Body |
|-|-|-|
| `POST /accounts` | admin | `name`, `role` |
| `POST /accounts/:id/token` | admin | None. The account's last token stops working |
| `POST /trials` | scientist | `name`, and `rows` of plots from the top left. A plot has a `label`, and a `variety` unless it's a border |
| `POST /trials/:id/harvests` | recorder | `day`, `route` |
| `PUT /harvests/:id/route` | scientist | A route, in place of one that was entered wrongly |
| `POST /harvests/:id/weighings` | recorder | `plot`, `grams` |
| `POST /weighings/:id/samples` | recorder | `code` |
| `POST /weighings/:id/notes` | recorder | `text` |
| `POST /harvests/:id/corrections` | scientist | `reason`, and either one `slip` or a list of 1 to 20 `slips` |
| `POST /corrections/:id/approve` | supervisor | None |
| `POST /corrections/:id/reject` | supervisor | `reason` |
| `POST /corrections/:id/withdraw` | its proposer | None |
| `POST /weighings/:id/dismiss` | supervisor | The `reason` that a held weight belongs on no plot |

Where the table says None, send no body, an empty one or `{}`. Any other gets 400 `unexpected_body`, and nothing is done.

| Read | Has |
|-|-|
| `GET /accounts`, `/trials`, `/harvests?trial_id=` | Lists |
| `GET /trials/:id` | The layout |
| `GET /harvests/:id` | The route, and the totals by variety |
| `GET /weighings/:id`, `/weighings?harvest_id=&plot=&sample=&status=` | The weight, its samples and notes, and its plot now and as recorded. The status is `attached`, `held` (for review) or `dismissed` |
| `GET /corrections?harvest_id=&weighing_id=&status=` | The history. The status is `pending`, `approved`, `rejected` or `withdrawn` |
| `GET /corrections/:id` | The preview: `moves`, `totals` and `is_stale` |
| `POST /harvests/:id/preview` | What a `slip` or `slips` would do. It needs a scientist, and saves nothing |
| `GET /healthz` | Whether the server is up. It needs no token |

### Routes and slips

A **route** is `{"kind": "back_and_forth", "start": "top_left"}`, from any of the four corners, or `{"kind": "listed", "plots": ["A1", "B1"]}`. A back-and-forth route leaves out every row that has only borders, wherever it lies, so list the route if such a row really was walked.

| A **slip** | Means |
|-|-|
| `{"kind": "shift", "from": "A2", "to": "B2", "by": 1}` | These weights belong one plot further along, or back if `by` is negative. With no `to`, the stretch runs to the end of the route. A weight that's pushed out of the stretch is held |
| `{"kind": "reverse", "from": "B3", "to": "B1"}` | The stretch was walked the other way |
| `{"kind": "swap", "plots": ["A1", "A3"]}` | Each plot has the other's weight |
| `{"kind": "place", "weighing_id": 6, "plot": "A2"}` | A held weight belongs on this empty plot |
| `{"kind": "undo", "correction_id": 1}` | Each weight that this correction moved belongs on that move's `from_plot`, or is held if that's null |

A slip can only name plots that are on the route, and not border plots, which are never weighed.

An **undo** names any approved correction of this harvest, even another undo, and any other id gets 409 `not_approved`. If one of its weights isn't where that correction left it, the reply is 409 `moved_since`. If a plot that a weight would go back to now has a weight that isn't moving, it's 409 `plot_taken`, and if it has left the route, 400 `not_a_stop`. The correction that's taken back stays `approved`, and reads as before.

**Several slips** apply in order, each to the sheet as the earlier ones leave it, and each has to move a weight. The first that's refused refuses them all, and its message says which, as in `(slip 2)`. A weight has one move, from its first place to its last. One that ends where it began has none and is left untouched, and if that's so of them all, the reply is 409 `nothing_moves`. Every correction shows its `slips`, and its `slip` is null if it has several.

**Trying slips out** gets the refusal, or the `moves` and `totals`, that proposing them would. Its `steps` say how many weights each slip `moved` at its turn, and the ids of those that it `pushed_off`. Its `empty_plots` are those that would be left with no weight, in walking order and without borders.

### Dismissals and samples

A dismissed weight is kept, and a later correction can still place it. A move's `dismissed_by` and `dismissal_reason` are those of the **dismissal** that stood when it was proposed, or null if none did. They never change, so the history shows whose decision was overturned. A dismissal that comes after a placing was proposed makes it stale, unless the same correction pushes that weight off again. Propose it afresh to overturn the dismissal.

A **sample's code** is kept as it was sent. Case, the kind of dash, the kind or width of a gap, and characters that can't be seen don't count, so `?sample=l-7` finds `L-7`, and adding `l-7` or `L–7` beside it gets 409 `code_taken`. Any character that Unicode classes as dash punctuation counts as one hyphen, and so does the minus sign (U+2212). A new layout's labels, and its varieties, are compared in the same way, so no two labels may match, and no variety may be spelled in two ways.

### Lists, queries and errors

The five lists are `/accounts`, `/trials`, `/harvests`, `/weighings` and `/corrections`. A **list** has up to 100 `items`, and its `next` goes in `?after=`. `?limit=50` asks for fewer. An empty filter gets 400 `empty_filter`, and a name in the query that the list doesn't take gets 400 `unknown_filter`. The message names it.

Every other route ignores its query. So `POST /corrections/1/approve?approve=false` approves the correction.

A later page of `/weighings` gets 409 `sheet_changed` if a correction has been approved since that listing's first page was read, so start again from the first. With `harvest_id`, only that harvest's approvals count, and without it they all do. Nothing else interrupts a listing, and any copy of the server can answer.

An error has an `error` message, and a `code` if one of the service's rules refused it. A write that's sent again within a day, with the same `Idempotency-Key` header, isn't done twice, apart from making a token.

## Limits

- The rule against approving one's own correction goes by account. An admin is trusted: they can make a token for another account, and so approve their own correction under its name.
- Letters of different alphabets stay different, even if they look alike. A Cyrillic `РС-1` and a Latin `PC-1` are two samples, two plots or two varieties.
- A harvest's day, a sample and a layout can't be changed once they're entered, so check them first. Any day is accepted, even 2072 for 2027, and a sample that's put on the wrong weighing stays there and keeps its code.

## What's proved, and what's only tested

In short, it's proved that the moves and totals that are worked out for a correction are the right ones, and that only an approval hands them over to be made. The database checks that no weight is lost or doubled up. Loading, saving, replies and signing in are only tested. `stet prove` checks the proofs, and `stet test --scripts` runs the tests.

### What's proved

These are proved of the code that works out a correction, in src/field:
- A back-and-forth route takes the rows that have a trial plot in turn from its corner, and changes direction at each. It leaves out the rows that have only borders, so adding one anywhere doesn't change it. A listed route has just the plots that were listed, in that order, and none twice. It's only refused if it repeats a plot, names an unknown one or has none to weigh.
- Weights are laid along the route in walking order, each on its own plot, passing over the borders.
- Each slip is judged on the sheet as the earlier ones leave it. The first that breaks one of these rules is refused, and otherwise the moves are worked out:
  - A slip moves a weight, and names only plots that are on the route and aren't borders.
  - A shift's ends are in walking order.
  - A placing puts a weight that's off the plots onto an empty one.
  - An undo names an approved correction, and finds its weights where it left them. The plots that they go back to are on the route, and none would get two weights.
- The moves take each weight from its plot to where the slips would leave it one by one. None is left out or listed twice, and there are no others.
- Only marked plots gain or lose a weight. An undo marks the plots in the named correction's moves.
- A move names its weight's dismissal, or none if it has none.
- At its turn, an undo puts back all of the weights that the named correction moved, and moves no other. If nothing has changed since that correction, every weight is back on its old plot, or off the plots as before. A dismissal that the correction ended doesn't come back.
- A weight only leaves the plots by an undo, or by a shift that pushes it out of the stretch. It only comes back by an undo or a placing.
- Every weight is still there afterward, with the same value. If no plot had two weights, none has now.
- A variety's total is the sum of the weights on its plots, both before and after the moves. Those totals and what's off the plots add up to all that was weighed.

These are proved of proposing and approving, in src/previews.stet, src/proposals.stet and src/decisions.stet:
- A proposal has just the caller's slips, with their moves and totals on the harvest as it is then. Slips that cancel out, and so move nothing, are never saved.
- The function that tries slips out can't write to the database.
- A correction is found stale just when its slips would now be refused, or would make other moves than were proposed. A move counts as another if its dismissal has changed.
- Only an approval calls the code that moves weights. It does so once, for a pending correction that another account proposed.
- It gives that code just the moves that were proposed, and only if the slips would still make them.
- It marks the correction as approved after that, with the totals as they are then, and never succeeds without doing both.

The proofs start from what was loaded, and end at what's handed over to be saved or shown. So it isn't proved that the right weights, dismissals and past corrections are loaded, that the weights are saved where the moves say, or that a reply shows what was worked out. Nor is it proved which URL leads to which function. That no weighing is on a sheet twice is checked whenever one is loaded. The proofs rely on the tables' keys for no plot being on a route twice, and say nothing of a call that panics.

### What the database checks

Postgres checks the rules in src/database.stet at every commit, whichever program writes:
- A weighing, a sample, a note or a trial's plot is never changed or deleted. No plot is added to a trial later, and a harvest keeps its trial and its day.
- A new sample comes with a key that no other sample has, and that has no dash but the hyphen. A key is never changed or deleted, except by an upgrade.
- A plot has at most one weight per harvest. A border has none, and nor does a plot that's off the route.
- A weight starts on the plot that it was recorded for, and is always where its approved moves leave it. So an approval comes with all of its moves, and nothing else lifts, places or moves one.
- A dismissed weight is on no plot, and its dismissal is only ended by an approved move that names it. A dismissal is never otherwise changed, or deleted.
- A correction starts as pending and is never deleted. Its slips, reason and moves never change, and its saved totals change only as it's approved.
- Only a supervisor or an admin is recorded as approving or rejecting, and only the proposer as withdrawing. Nobody approves their own correction, and a decision is final.

The database doesn't know what a slip means, so it doesn't check that the moves or the totals fit it. Nor does it notice false moves that cancel out, if one transaction approves several corrections, which no route does. It can't tell whether a sample's key is the right one for its code.

### What's only tested

These jobs have tests, but no proof:
- Loading and saving rows, and turning them into replies, including the preview that a supervisor reads.
- That samples and notes are shown with their weighing on its new plot.
- Finding the correction that an undo names, and that it's an approved one of this harvest.
- Checking a new layout, that a valid request is accepted, and a refusal's code and wording.
- What trying slips out shows, and that it matches a proposal.
- Dismissing a weight, and finding the dismissal that stands.
- Which sample codes match, and making the keys of old ones.
- That every write refuses a body that it doesn't understand, and changes nothing, and that no list ignores a name in its query.
- Signing in and roles, that every write refuses a token that was replaced while it was being sent, and that no reply gives away someone else's token.
- That the rows of earlier releases still work after an upgrade.
- Races, retries and crashes, and that nobody sees a half-repaired sheet, in one reply or across pages.

Random seasons of work are compared with a paper-and-scissors model (src/paper.tests), including each preview's moves and totals. They have several layouts, routes and harvests, and corrections of up to 20 slips, undos among them, which are tried out first, and wait and go stale. Others dismiss and place the same two weights over and over.

The script test/largest.py takes 5,000 plots, 20 slips, an undo of 5,000 moves and a listing of 50 pages through two copies of the built server. It prints its timings, but no test limits them. slow/largest-page.sh, which is run by hand, also gives a whole page of weighings all the samples and notes that they can have, and undoes 20 corrections at once.

## Running it in production

`stet release` builds the service for production. Set `ADMIN_TOKEN` to a secret of at least 16 bytes, such as the output of `openssl rand -hex 16`, and `DATABASE_URL` to the database's address. `HOST`, `PORT` and `HOSTS` set the service's own address and the names that it answers to. Several copies can share a database.

### Backups

Back it up with `pg_dump -Fc`, and restore the whole dump into an empty database. A data-only restore into tables that the server has made is refused. A restore brings back any tokens that were replaced since, so replace them again.

### Upgrading

Before a new release serves, it runs its migrations, and gives any samples from earlier releases the keys that codes are compared by. A back-and-forth route that an earlier release saved along rows of borders keeps those rows until it's replaced. A `next` of `/weighings` from a release that didn't have `sheet_changed` gets 400.

Stop the old copies soon after that, since they don't work fully beside a new one:

| A release from before | What goes wrong while it's still serving |
|-|-|
| Samples had keys | It gets 500 if it adds a sample, or overturns a dismissal unseen. |
| `slips` | It gets 500 wherever it meets a correction that has several slips, even in a list. |
| `undo` | It gets 500 wherever it meets an undo. |
| Dashes counted as hyphens | It gets 400 if it adds a code with any other dash, and finds nothing if it searches by one. It also still has the old rules for routes, bodies, filters and pages. |
