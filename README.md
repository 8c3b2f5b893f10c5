# One Plot Out of Step

An HTTP service on Postgres that repairs field trial weights recorded against the wrong plots. A scientist marks the faulty stretch and describes the slip. The service shifts, reverses or swaps the weights along that day's walking route, with their samples and notes, passing over border plots. It previews each variety's changed total, and nothing moves until a supervisor approves.

## Running it

Postgres 14 or later has to be installed.

    export ADMIN_TOKEN=$(openssl rand -hex 16)
    stet run        # builds it, and serves http://127.0.0.1:8080 on a development database

`stet release` builds it for production, where `DATABASE_URL` names the database. `HOST`, `PORT` and `HOSTS` set its address and the names that it answers to. Several copies can share a database.

## A skipped plot

Run this in another shell, with the same `ADMIN_TOKEN`. The [north slope](examples/north-slope.json) has two rows, with a border plot at each end:

    (A0) → A1 Assam  → A2 Cambod → A3 China → (A4)
                                               ↓
    (B0) ← B1 Cambod ← B2 China  ← B3 Assam ← (B4)

```sh
post() { curl -s "127.0.0.1:8080$2" -H "Authorization: Bearer $1" --json "$3"; echo; }
get() { curl -s "127.0.0.1:8080$2" -H "Authorization: Bearer $1"; echo; }

post $ADMIN_TOKEN /accounts '{"name": "Sita", "role": "scientist"}'
post $ADMIN_TOKEN /accounts '{"name": "Uma", "role": "supervisor"}'
SITA=$(post $ADMIN_TOKEN /accounts/2/token '' | cut -d'"' -f4)
UMA=$(post $ADMIN_TOKEN /accounts/3/token '' | cut -d'"' -f4)

post $SITA /trials @examples/north-slope.json
post $SITA /trials/1/harvests '{"day": "2027-01-07", "route": {"kind": "back_and_forth", "start": "top_left"}}'
post $SITA /harvests/1/weighings '{"plot": "A1", "grams": 1200}'
post $SITA /harvests/1/weighings '{"plot": "A2", "grams": 700}'
post $SITA /harvests/1/weighings '{"plot": "A3", "grams": 1300}'
post $SITA /weighings/3/samples '{"code": "L-7"}'

# A2 was skipped, so every weight from there on belongs one plot further along.
post $SITA /harvests/1/corrections '{"reason": "A2 is unplucked.", "slip": {"kind": "shift", "from": "A2", "by": 1}}'
post $UMA /corrections/1/approve ''

# The sample and its 1,300 g have gone round the turn, past both borders, to B3.
get $SITA '/weighings?sample=L-7'
```

The preview lists each move, and each variety's total before and after:

    {"weighing_id":3,"grams":1300,"from_plot":"A3","to_plot":"B3","samples":["L-7"],"note_count":0}
    "Assam":{"before":{"weights":1,"grams":1200},"after":{"weights":2,"grams":2500},"change_grams":1300}

## The API

The roles are `recorder`, `scientist`, `supervisor` and `admin`, and each may do all that the ones before it may. Everyone with a token reads everything.

| Write | Least role | Body |
|-|-|-|
| `POST /accounts` | admin | `name`, `role` |
| `POST /accounts/:id/token` | admin | None. The account's last token stops working |
| `POST /trials` | scientist | `name`, and `rows` of plots from the top left. A plot has a `label`, and a `variety` unless it's a border |
| `POST /trials/:id/harvests` | recorder | `day`, `route` |
| `PUT /harvests/:id/route` | scientist | A route, in place of one that was entered wrongly |
| `POST /harvests/:id/weighings` | recorder | `plot`, `grams` |
| `POST /weighings/:id/samples` | recorder | `code` |
| `POST /weighings/:id/notes` | recorder | `text` |
| `POST /harvests/:id/corrections` | scientist | `slip`, `reason` |
| `POST /corrections/:id/approve` | supervisor | None |
| `POST /corrections/:id/reject` | supervisor | `reason` |
| `POST /corrections/:id/withdraw` | its proposer | None |
| `POST /weighings/:id/dismiss` | supervisor | The `reason` that a held weight belongs on no plot |

| Read | Has |
|-|-|
| `GET /accounts`, `/trials`, `/harvests?trial_id=` | Lists |
| `GET /trials/:id` | The layout |
| `GET /harvests/:id` | The route, and the totals by variety |
| `GET /weighings/:id`, `/weighings?harvest_id=&plot=&sample=&status=` | The weight, its samples and notes, and its plot now and as recorded. The status is `attached`, `held` (for review) or `dismissed` |
| `GET /corrections?harvest_id=&weighing_id=&status=` | The history. The status is `pending`, `approved`, `rejected` or `withdrawn` |
| `GET /corrections/:id` | The preview: `moves`, `totals` and `is_stale` |
| `GET /healthz` | Whether the server is up. It needs no token |

A **route** is `{"kind": "back_and_forth", "start": "top_left"}`, from any of the four corners, or `{"kind": "listed", "plots": ["A1", "B1"]}`.

| A **slip** | Means |
|-|-|
| `{"kind": "shift", "from": "A2", "to": "B2", "by": 1}` | These weights belong one plot further along, or back if `by` is negative. With no `to`, the stretch runs to the end of the route. A weight that's pushed out of the stretch is held |
| `{"kind": "reverse", "from": "B3", "to": "B1"}` | The stretch was walked the other way |
| `{"kind": "swap", "plots": ["A1", "A3"]}` | Each plot has the other's weight |
| `{"kind": "place", "weighing_id": 6, "plot": "A2"}` | A held weight belongs on this empty plot |

A list has up to 100 `items`, and its `next` goes in `?after=`. An error has an `error` message, and a `code` if one of the service's rules refused it. A write that's sent again with the same `Idempotency-Key` header isn't done twice, apart from making a token.

## What's proved, and what isn't

**Proved,** of the code that works out a correction from a harvest's weights (src/field):
- Every weight is still there afterward, with the same value. If no plot had two weights, none has now.
- Weights go where a shift, a reversal or a swap says. Those outside the marked plots stay put, and nothing is moved onto their plots.
- A weight is held just when a shift pushes it off the end of the stretch, and no other correction than placing it brings it back.
- The listed moves are the whole difference between before and after.
- A variety's total is the sum of the weights on its plots. Those totals and what's off the plots add up to all that was weighed.

It's also proved that the approval route only moves weights for a pending correction that someone else proposed, and then by the moves that its check for staleness returned.

**Checked by the database on every write:** a weighing, a sample or a note is never changed or deleted. A plot has at most one weight per harvest, and a border has none. A weight only leaves a plot that an approved correction lists it as leaving. Nobody approves their own correction, and a decision is final.

**Only tested:** turning a layout into a route, and a slip's labels into places along it; putting the proved pieces together into a preview; loading and saving rows; noticing that a preview is stale; roles; and races, retries and crashes. One test compares long runs of corrections with a paper-and-scissors model, and test/largest.py takes 5,000 plots through two copies of the built server.
