#!/usr/bin/env python3
# Runs two copies of the built server on one database. Several students fill a lab through both at
# once, in the shape that makes the largest replies, and then each route is tried on it. Then the lab
# is rebuilt in the shape that makes the largest plans, again with the most beams to approve, and last
# with the most ties to darken.
import json, os, subprocess, time, urllib.error, urllib.request
from concurrent.futures import ThreadPoolExecutor

TOKEN = "a lab head's token for this script"
PORTS = [int(os.environ["PORT"]), int(os.environ["PORT"]) + 1]
SHIFTERS, SPLITTERS, BEAMS = 485, 33, 481  # With the laser, that's 1,000 parts.
RENAMED = 181  # One more would be over 64 KiB.
REFERENCE_KHZ = 384_230_484_468
LEADS, HELPERS = 499, 498  # With the laser and two beams, that's 1,000 parts too.
MOST_SPLITTERS, MOST_BEAMS = 63, 935  # With the laser, that leaves room for one part.
TIES, REPLACED = 998, 344  # Those leave room for one part, and one more replace is over 64 KiB.
MAX_KHZ = 5_000_000_000_000


def call(method, path, body=None, status=200, copy=0):
    request = urllib.request.Request(
        f"http://127.0.0.1:{PORTS[copy]}{path}",
        method=method,
        data=None if body is None else json.dumps(body).encode(),
        headers={"authorization": f"Bearer {TOKEN}", "content-type": "application/json"},
    )
    try:
        response = urllib.request.urlopen(request, timeout=60)
    except urllib.error.HTTPError as refusal:
        response = refusal
    text = response.read()
    assert response.status == status, (method, path, response.status, text[:300])
    return text


def timed(method, path, body=None, status=200, limit_s=60):
    start = time.monotonic()
    text = call(method, path, body, status)
    seconds = time.monotonic() - start
    print(f"{method} {path[:60]}: {seconds:.3f} s, {len(text)} bytes")
    assert seconds < limit_s, (path, seconds)
    return json.loads(text)


def wait_until_up(copy):
    for _ in range(300):
        try:
            return call("GET", "/healthz", copy=copy)
        except OSError:
            time.sleep(0.1)
    raise AssertionError("the server didn't start")


def name(kind, n):
    return f"{kind}{n:03}".rjust(40, "x")


def trunk():
    source = name("laser", 0)
    yield {"kind": "laser", "name": source, "power_mw": 1_000_000, "reference_khz": REFERENCE_KHZ}
    for n in range(SHIFTERS):
        yield {"kind": "shifter", "name": name("aom", n), "from": source, "passes": 16,
               "shift_khz": 1_000, "min_khz": -1_000_000_000, "max_khz": 1_000_000_000}
        source = name("aom", n)
    for n in range(SPLITTERS):
        yield {"kind": "splitter", "name": name("cube", n), "from": source, "shares": [0.0625] * 16}
        source = name("cube", n)


def endpoint(n, kind, target_khz):
    return {"kind": "endpoint", "name": name(kind, n), "experiment": name("experiment", n),
            "from": name("cube", n // 15), "output": n % 15 + 2,
            "target_khz": target_khz, "tolerance_khz": 1_000, "protected": True}


def fill_and_try():
    khz = REFERENCE_KHZ + SHIFTERS * 16_000
    adds = [{"op": "add", "part": part} for part in trunk()]
    for at in range(0, len(adds), 200):
        change(adds[at:at + 200])

    # The head reads these two before any beam is recorded. Only the second would move the beams.
    still, moving = [
        ask([{"op": "set_shift", "shifter": name("aom", 0), "shift_khz": shift_khz}])
        for shift_khz in [1_000, 1_001]
    ]
    seen = {path: approval(json.loads(call("GET", path, copy=1))) for path in [still, moving]}

    def record_beam(n):
        call("POST", "/parts", endpoint(n, "beam", khz), 201, copy=n % 2)

    with ThreadPoolExecutor(8) as students:
        list(students.map(record_beam, range(BEAMS)))

    listed = timed("GET", "/parts")
    assert len(listed["parts"]) == 1_000 and listed["revision"] == 3 + BEAMS
    one_more = {"kind": "laser", "name": "more", "power_mw": 1, "reference_khz": 0}
    assert timed("POST", "/parts", one_more, 409)["code"] == "lab_full"
    assert timed("POST", f"{moving}/approve", seen[moving], 409)["code"] == "stale_revision"
    assert timed("POST", f"{still}/approve", seen[still])["revision"] == 3 + BEAMS + 1

    beams = timed("GET", "/beams")["beams"]
    assert [beam["frequency_khz"] for beam in beams] == [khz] * BEAMS
    assert sum(beam["power_mw"] for beam in beams) <= 1_000_000

    last = name("beam", BEAMS - 1)
    assert len(timed("GET", f"/beams/{last}")["ancestry"]) == 1 + SHIFTERS + SPLITTERS + 1
    blocked = timed("GET", f"/beams/{last}/proposals?target_khz={khz + 5_000}")
    assert blocked["proposals"] == [] and len(blocked["ruled_out"]) == SHIFTERS
    proposals = timed("GET", f"/beams/{last}/proposals?target_khz={khz + 160}")["proposals"]
    assert len(proposals) == SHIFTERS and len(proposals[0]["also_moves"]) == BEAMS - 1
    plans = timed("GET", f"/beams/{last}/plans?target_khz={khz + 160}", limit_s=2)["plans"]
    assert [plan["edits"] for plan in plans] == [proposal["edits"] for proposal in proposals]

    edits = proposals[0]["edits"]
    effect = timed("POST", "/previews", {"edits": edits})["effect"]
    assert [beam["moved_khz"] for beam in effect["changed_beams"]] == [160] * BEAMS
    path = f"/changes/{timed('POST', '/changes', {'reason': 'Retune', 'edits': edits}, 201)['id']}"
    timed("POST", f"{path}/approve", approval(timed("GET", path)))
    assert timed("GET", path)["effect"] == effect
    beams = json.loads(call("GET", "/beams", copy=1))["beams"]
    assert [beam["frequency_khz"] for beam in beams] == [khz + 160] * BEAMS

    # As many beams as fit in a request are renamed, first out of tolerance and then in it.
    def renaming(target_khz):
        edits = []
        for n in range(RENAMED):
            edits.append({"op": "remove", "name": name("beam", n)})
            edits.append({"op": "add", "part": endpoint(n, "renamed", target_khz)})
        return {"reason": "Rename", "edits": edits}

    effect = timed("POST", "/previews", {"edits": renaming(0)["edits"]})["effect"]
    assert sorted(effect["harmed_beams"]) == [name("renamed", n) for n in range(RENAMED)]
    assert timed("POST", "/changes", renaming(0), 409)["part"] in effect["harmed_beams"]
    path = f"/changes/{timed('POST', '/changes', renaming(khz), 201)['id']}"
    timed("POST", f"{path}/approve", approval(timed("GET", path)))


def ask(edits):
    return f"/changes/{timed('POST', '/changes', {'reason': 'Tests', 'edits': edits}, 201)['id']}"


def approval(shown):
    return {"revision": shown["revision"], "receipt": shown["receipt"]}


def change(edits):
    path = ask(edits)
    timed("POST", f"{path}/approve", approval(timed("GET", path)))


def empty_the_lab():
    old = [{"op": "remove", "name": part["name"]} for part in timed("GET", "/parts")["parts"]]
    change(old[500:])
    change(old[:500])


# The leads are in a row, with the widest range. Behind them all is a row of helpers that can each
# take back just 1 kHz, so every plan turns every one. Their names are in no order.
def rows_of_ties():
    source = name("laser", 0)
    yield {"kind": "laser", "name": source, "power_mw": 1, "reference_khz": 0}
    for kind, count, offset_khz, reach_khz in [
        ("lead", LEADS, 0, MAX_KHZ),
        ("helper", HELPERS, 1 - MAX_KHZ, 1),
    ]:
        for n in range(count):
            tie = name(kind, n * 101 % count)
            yield {"kind": "tied_laser", "name": tie, "power_mw": 1, "tied_to": source,
                   "offset_khz": offset_khz, "min_offset_khz": offset_khz - reach_khz,
                   "max_offset_khz": offset_khz + reach_khz}
            source = tie
        yield {"kind": "endpoint", "name": f"after-{kind}s", "from": source, "experiment": "e",
               "target_khz": 0, "tolerance_khz": 0, "protected": kind == "lead"}


def rebuild_and_plan():
    empty_the_lab()
    adds = [{"op": "add", "part": part} for part in rows_of_ties()]
    assert len(adds) == 1_000
    for at in range(0, len(adds), 200):
        change(adds[at:at + 200])

    path = f"/beams/after-leads/plans?target_khz={MAX_KHZ}"
    plans = timed("GET", path, limit_s=2)["plans"]
    assert [len(plan["edits"]) for plan in plans] == [1 + HELPERS + 1] * LEADS

    # Several students may ask at once.
    with ThreadPoolExecutor(8) as students:
        assert len(set(students.map(lambda _: call("GET", path), range(8)))) == 1

    change(plans[0]["edits"])
    beams = [beam["frequency_khz"] for beam in timed("GET", "/beams")["beams"]]
    assert beams == [MAX_KHZ - HELPERS * MAX_KHZ, MAX_KHZ]


# An approval at an older revision works out two effects. Here each has every beam in it.
def rebuild_and_approve_late():
    empty_the_lab()
    laser = {"kind": "laser", "name": name("laser", 0), "power_mw": 1_000_000, "reference_khz": 0}
    parts = [laser]
    for n in range(MOST_SPLITTERS):
        parts.append({"kind": "splitter", "name": name("cube", n), "from": parts[-1]["name"],
                      "shares": [0.0625] * 16})
    parts += [endpoint(n, "beam", 0) for n in range(MOST_BEAMS)]
    for at in range(0, len(parts), 200):
        change([{"op": "add", "part": part} for part in parts[at:at + 200]])

    path = ask([{"op": "replace", "part": {**laser, "reference_khz": 1}}])
    shown = timed("GET", path)
    assert len(shown["effect"]["changed_beams"]) == MOST_BEAMS
    call("POST", "/parts", {**laser, "name": "spare"}, 201, copy=1)
    timed("POST", f"{path}/approve", approval(shown), limit_s=2)

    kept = timed("GET", path)
    assert (kept["revision"], kept["effect"]) == (shown["revision"], shown["effect"])
    assert len(timed("GET", "/parts")["parts"]) == 1_000
    assert [beam["frequency_khz"] for beam in timed("GET", "/beams")["beams"]] == [1] * MOST_BEAMS


# As many ties as fit in a request are replaced, and every tie loses its light.
def rebuild_and_darken():
    empty_the_lab()
    laser = {"kind": "laser", "name": name("laser", 0), "power_mw": 1, "reference_khz": 0}
    ties = [{"kind": "tied_laser", "name": name("tie", n), "power_mw": 1, "tied_to": laser["name"],
             "offset_khz": 0} for n in range(TIES)]
    for at in range(0, 1 + TIES, 200):
        change([{"op": "add", "part": part} for part in ([laser] + ties)[at:at + 200]])

    replaced = [{**laser, "power_mw": 0}] + [{**tie, "power_mw": 2} for tie in ties[-REPLACED:]]
    edits = [{"op": "replace", "part": part} for part in replaced]
    call("POST", "/changes", {"reason": "Tests", "edits": edits + edits[-1:]}, 413)
    path = ask(edits)

    last = ties[-1]["name"]
    change([{"op": "set_offset", "laser": last, "offset_khz": 1}])
    shown = timed("GET", path)
    assert (shown["obstacle"]["code"], shown["obstacle"]["part"]) == ("part_altered", last)
    assert timed("POST", f"{path}/approve", approval(shown), 409) == shown["obstacle"]

    change([{"op": "set_offset", "laser": last, "offset_khz": 0}])
    shown = timed("GET", path)
    assert shown["effect"]["dark_ties"] == [tie["name"] for tie in ties]
    assert timed("POST", "/previews", {"edits": edits})["effect"] == shown["effect"]
    call("POST", "/parts", {**laser, "name": "spare"}, 201, copy=1)
    timed("POST", f"{path}/approve", approval(shown), limit_s=2)
    assert timed("GET", path)["effect"] == shown["effect"]


servers = []
try:
    for copy, port in enumerate(PORTS):
        settings = {**os.environ, "PORT": str(port), "ADMIN_TOKEN": TOKEN}
        with open(f"server{copy}.log", "w") as log:
            servers.append(subprocess.Popen([os.environ["PROGRAM"]], env=settings, stderr=log))
        wait_until_up(copy)
    fill_and_try()
    rebuild_and_plan()
    rebuild_and_approve_late()
    rebuild_and_darken()
finally:
    for server in servers:
        server.terminate()
        server.wait()
