#!/usr/bin/env python3
"""Takes the largest trial through each route, on two copies of the server that share a database."""
import json
import os
import subprocess
import time
import urllib.error
import urllib.parse
import urllib.request
from concurrent.futures import ThreadPoolExecutor

ADMIN = "the admin's token for this script"
PORTS = [int(os.environ["PORT"]) + i for i in range(2)]
ROWS, COLUMNS = 50, 100
ANNOTATED = int(os.environ.get("ANNOTATED", 5))  # slow/largest-page.sh fills a page of 100.
UNDONE = int(os.environ.get("UNDONE", 1))  # It also undoes 20 corrections at once.
LONGEST_REMARK = "🍃" * 1000
opener = urllib.request.build_opener(urllib.request.ProxyHandler({}))


def send(token, method, path, body=None, copy=0):
    # The first copy gets long JSON, with escapes and indents, and the second gets plain UTF-8.
    style = {"indent": 4} if copy == 0 else {"ensure_ascii": False}
    request = urllib.request.Request(
        f"http://127.0.0.1:{PORTS[copy]}{path}",
        None if body is None else json.dumps(body, **style).encode(),
        {"authorization": f"Bearer {token}", "content-type": "application/json"},
        method=method,
    )
    try:
        with opener.open(request, timeout=60) as reply:
            return reply.status, reply.read()
    except urllib.error.HTTPError as refusal:
        return refusal.code, refusal.read()


def call(token, method, path, body=None, copy=0):
    status, reply = send(token, method, path, body, copy)
    assert status in (200, 201), (method, path, status, reply)
    return json.loads(reply)


def timed(token, method, path, body=None):
    began = time.monotonic()
    reply = call(token, method, path, body)
    print(f"{time.monotonic() - began:6.2f} s  {method} {path}")
    return reply


def wait_until_up(copy):
    for _ in range(300):
        try:
            if send(ADMIN, "GET", "/healthz", copy=copy)[0] == 200:
                return
        except OSError:
            pass
        time.sleep(0.1)
    raise TimeoutError("the server didn't start")


def hire(role):
    account = call(ADMIN, "POST", "/accounts", {"name": longest(role), "role": role})
    return call(ADMIN, "POST", f"/accounts/{account['id']}/token")["token"]


def longest(name):
    return name.ljust(80, "🍃")


def check():
    recorder, scientist, supervisor = map(hire, ["recorder", "scientist", "supervisor"])

    # Each plot has a variety of its own, which makes the most totals.
    rows = [
        [{"label": longest(f"P{r}.{c}"), "variety": longest(f"V{r}.{c}")} for c in range(COLUMNS)]
        for r in range(ROWS)
    ]
    route = [plot for r, row in enumerate(rows) for plot in (row[::-1] if r % 2 else row)]
    labels = [plot["label"] for plot in route]
    timed(scientist, "POST", "/trials", {"name": longest("Largest"), "rows": rows})
    assert timed(recorder, "GET", "/trials/1")["rows"] == rows
    harvest = {"day": "2027-03-01", "route": {"kind": "back_and_forth", "start": "top_left"}}
    assert timed(recorder, "POST", "/trials/1/harvests", harvest)["route"] == route
    listed = {"kind": "listed", "plots": labels}
    timed(recorder, "POST", "/trials/1/harvests", {"day": "2027-03-08", "route": listed})

    def weigh(stop):
        weighing = {"plot": labels[stop], "grams": 10_000_000 - stop}
        return call(recorder, "POST", "/harvests/1/weighings", weighing, copy=stop % 2)

    began = time.monotonic()
    with ThreadPoolExecutor(4) as pool:
        weighings = list(pool.map(weigh, range(len(route))))
    print(f"{time.monotonic() - began:6.2f} s  {len(route)} weighings")

    # These weighings have all the samples and notes that they can.
    annotated = call(recorder, "GET", "/weighings")["items"][:ANNOTATED]
    for weighing in annotated:
        path = f"/weighings/{weighing['id']}"
        for n in range(20):
            call(recorder, "POST", f"{path}/samples", {"code": longest(f"L{weighing['id']}.{n}")})
            call(recorder, "POST", f"{path}/notes", {"text": LONGEST_REMARK})
    assert len(timed(recorder, "GET", "/weighings?harvest_id=1")["items"]) == 100
    code = longest(f"L{annotated[0]['id']}.0")
    retyped = code.lower()
    found = call(recorder, "GET", "/weighings?sample=" + urllib.parse.quote(retyped))["items"]
    assert [code in weighing["samples"] for weighing in found] == [True]

    # The copies race to add one code in two spellings.
    def add_sample(copy):
        path = f"/weighings/{weighings[-1 - copy]['id']}/samples"
        return send(recorder, "POST", path, {"code": "Ll"[copy] + "\U0001d160" * 79}, copy)[0]

    with ThreadPoolExecutor(2) as pool:
        statuses = sorted(pool.map(add_sample, range(2)))
    assert statuses == [201, 409], statuses

    timed(scientist, "PUT", "/harvests/1/route", listed)
    check_undoing(scientist, supervisor, labels, weighings)

    proposal = {"reason": LONGEST_REMARK, "slip": {"kind": "shift", "from": labels[0], "by": 1}}
    ids = [timed(scientist, "POST", "/harvests/1/corrections", proposal)["id"] for _ in PORTS]
    assert len(timed(supervisor, "GET", f"/corrections/{ids[0]}")["moves"]) == len(route)

    outdated = call(recorder, "GET", "/weighings?harvest_id=1")["next"]

    # The copies race to repair the same slip.
    def approve(copy):
        return send(supervisor, "POST", f"/corrections/{ids[copy]}/approve", copy=copy)[0]

    began = time.monotonic()
    with ThreadPoolExecutor(2) as pool:
        statuses = sorted(pool.map(approve, range(2)))
    print(f"{time.monotonic() - began:6.2f} s  two approvals")
    assert statuses == [200, 409], statuses

    shifted = zip([weighing["id"] for weighing in weighings], labels[1:] + [None])
    check_pages(recorder, outdated, sorted(shifted))

    grams = [weighing["grams"] for weighing in weighings]
    totals = timed(recorder, "GET", "/harvests/1")["totals"]
    assert [totals["varieties"][plot["variety"]]["grams"] for plot in route] == [0] + grams[:-1]
    held = timed(recorder, "GET", "/weighings?status=held")["items"]
    assert [weighing["grams"] for weighing in held] == grams[-1:]

    why = {"reason": LONGEST_REMARK}
    timed(supervisor, "POST", f"/weighings/{held[0]['id']}/dismiss", why)
    [loser] = call(supervisor, "GET", "/corrections?status=pending")["items"]
    timed(supervisor, "POST", f"/corrections/{loser['id']}/reject", why)

    slip = {"kind": "place", "weighing_id": held[0]["id"], "plot": labels[0]}
    placing = timed(scientist, "POST", "/harvests/1/corrections", {**proposal, "slip": slip})
    [move] = timed(supervisor, "POST", f"/corrections/{placing['id']}/approve")["moves"]
    assert move["dismissal_reason"] == LONGEST_REMARK

    # Every plot has a weight again, and the last one weighed is on the first.
    ids = [weighing["id"] for weighing in weighings]
    check_twenty_slips(scientist, supervisor, labels, ids[-1:] + ids[:-1])


def check_pages(recorder, outdated, sheet):
    """`outdated` is a `next` from before the last approval, and `sheet` has each id and plot."""
    path = "/weighings?harvest_id=1&after="
    for copy in range(2):
        status, reply = send(recorder, "GET", path + outdated, copy=copy)
        assert (status, json.loads(reply)["code"]) == (409, "sheet_changed")

    # The copies take turns to answer.
    began = time.monotonic()
    pages = [call(recorder, "GET", path)]
    while pages[-1].get("next"):
        pages.append(call(recorder, "GET", path + pages[-1]["next"], copy=len(pages) % 2))
    print(f"{time.monotonic() - began:6.2f} s  {len(pages)} pages")
    assert [(each["id"], each["plot"]) for page in pages for each in page["items"]] == sheet


def check_undoing(scientist, supervisor, labels, weighings):
    """`weighings` are on the plots in `labels`, which they were recorded for, and end there."""
    path = "/harvests/1/corrections"
    reversal = {"kind": "reverse", "from": labels[0], "to": labels[-1]}
    undos = []
    for slip in [reversal] + [{"kind": "shift", "from": labels[0], "by": 2}] * (UNDONE - 1):
        mistake = call(scientist, "POST", path, {"reason": "A mistake.", "slip": slip})
        call(supervisor, "POST", f"/corrections/{mistake['id']}/approve")
        undos.insert(0, {"kind": "undo", "correction_id": mistake["id"]})

    tried = timed(scientist, "POST", "/harvests/1/preview", {"slips": undos})
    proposed = timed(scientist, "POST", path, {"reason": LONGEST_REMARK, "slips": undos})
    shown = timed(supervisor, "GET", f"/corrections/{proposed['id']}")
    approved = timed(supervisor, "POST", f"/corrections/{proposed['id']}/approve")
    for part in ["moves", "totals"]:
        assert tried[part] == proposed[part] == shown[part] == approved[part]
    ends = [(move["weighing_id"], move["to_plot"]) for move in approved["moves"]]
    assert len(ends) == 5000
    assert ends == sorted((weighing["id"], weighing["recorded_plot"]) for weighing in weighings)

    # No two plots have the same variety or the same grams.
    totals = call(supervisor, "GET", "/harvests/1")["totals"]["varieties"]
    assert [total["grams"] for total in totals.values()] == [each["grams"] for each in weighings]


def check_twenty_slips(scientist, supervisor, labels, ids):
    """`ids` are those of the weighings on the plots in `labels`."""
    # This is the longest body, and its plots take the longest to find.
    swaps = [{"kind": "swap", "plots": [labels[-1], labels[-2 - n]]} for n in range(20)]
    proposal = {"reason": LONGEST_REMARK, "slips": swaps}
    assert len(timed(scientist, "POST", "/harvests/1/corrections", proposal)["moves"]) == 21

    shifts = [{"kind": "shift", "from": labels[0], "by": 1}] * 20
    tried = timed(scientist, "POST", "/harvests/1/preview", {"slips": shifts})
    assert tried["steps"] == [{"moved": 5000 - n, "pushed_off": [ids[-1 - n]]} for n in range(20)]
    assert tried["empty_plots"] == labels[:20]
    moves = [(move["weighing_id"], move["from_plot"], move["to_plot"]) for move in tried["moves"]]
    assert moves == sorted(zip(ids, labels, labels[20:] + [None] * 20))

    proposed = timed(scientist, "POST", "/harvests/1/corrections", {**proposal, "slips": shifts})
    approved = timed(supervisor, "POST", f"/corrections/{proposed['id']}/approve")
    for part in ["moves", "totals"]:
        assert tried[part] == proposed[part] == approved[part]
    held = call(supervisor, "GET", "/weighings?status=held")["items"]
    assert [weighing["id"] for weighing in held] == sorted(ids[-20:])
    totals = call(supervisor, "GET", "/harvests/1")["totals"]["varieties"]
    assert [total["weights"] for total in totals.values()] == [0] * 20 + [1] * 4980


servers = []
try:
    with open("servers.log", "w") as log:
        for copy, port in enumerate(PORTS):
            settings = {**os.environ, "PORT": str(port), "ADMIN_TOKEN": ADMIN}
            servers.append(subprocess.Popen([os.environ["PROGRAM"]], env=settings, stderr=log))
            wait_until_up(copy)
    check()
finally:
    for server in servers:
        server.terminate()
        server.wait()
    with open("servers.log") as log:
        print(*[line for line in log if "audit:" not in line][-20:], sep="", end="")
