#!/usr/bin/env python3
# Runs two copies of the built server on one database. Several students fill a lab through both at
# once, in the shape that makes the largest replies, and then each route is tried on it.
import json, os, subprocess, time, urllib.error, urllib.request
from concurrent.futures import ThreadPoolExecutor

TOKEN = "a lab head's token for this script"
PORTS = [int(os.environ["PORT"]), int(os.environ["PORT"]) + 1]
SHIFTERS, SPLITTERS, BEAMS = 485, 33, 481  # With the laser, that's 1,000 parts.
RENAMED = 181  # One more would be over 64 KiB.
REFERENCE_KHZ = 384_230_484_468


def call(method, path, body=None, status=200, copy=0):
    request = urllib.request.Request(
        f"http://127.0.0.1:{PORTS[copy]}{path}",
        method=method,
        data=None if body is None else json.dumps(body).encode(),
        headers={"authorization": f"Bearer {TOKEN}", "content-type": "application/json"},
    )
    try:
        response = urllib.request.urlopen(request, timeout=60)
    except urllib.error.HTTPError as refusal:
        response = refusal
    text = response.read()
    assert response.status == status, (method, path, response.status, text[:300])
    return text


def timed(method, path, body=None, status=200):
    start = time.monotonic()
    text = call(method, path, body, status)
    print(f"{method} {path[:60]}: {time.monotonic() - start:.3f} s, {len(text)} bytes")
    return json.loads(text)


def wait_until_up(copy):
    for _ in range(300):
        try:
            return call("GET", "/healthz", copy=copy)
        except OSError:
            time.sleep(0.1)
    raise AssertionError("the server didn't start")


def name(kind, n):
    return f"{kind}{n:03}".rjust(40, "x")


def trunk():
    source = name("laser", 0)
    yield {"kind": "laser", "name": source, "power_mw": 1_000_000, "reference_khz": REFERENCE_KHZ}
    for n in range(SHIFTERS):
        yield {"kind": "shifter", "name": name("aom", n), "from": source, "passes": 16,
               "shift_khz": 1_000, "min_khz": -1_000_000_000, "max_khz": 1_000_000_000}
        source = name("aom", n)
    for n in range(SPLITTERS):
        yield {"kind": "splitter", "name": name("cube", n), "from": source, "shares": [0.0625] * 16}
        source = name("cube", n)


def endpoint(n, kind, target_khz):
    return {"kind": "endpoint", "name": name(kind, n), "experiment": name("experiment", n),
            "from": name("cube", n // 15), "output": n % 15 + 2,
            "target_khz": target_khz, "tolerance_khz": 1_000, "protected": True}


def fill_and_try():
    khz = REFERENCE_KHZ + SHIFTERS * 16_000
    adds = [{"op": "add", "part": part} for part in trunk()]
    for revision, at in enumerate(range(0, len(adds), 200)):
        asked = timed("POST", "/changes", {"reason": "Set up", "edits": adds[at:at + 200]}, 201)
        timed("POST", f"/changes/{asked['id']}/approve", {"revision": revision})

    def record_beam(n):
        call("POST", "/parts", endpoint(n, "beam", khz), 201, copy=n % 2)

    with ThreadPoolExecutor(8) as students:
        list(students.map(record_beam, range(BEAMS)))

    listed = timed("GET", "/parts")
    assert len(listed["parts"]) == 1_000 and listed["revision"] == 3 + BEAMS
    one_more = {"kind": "laser", "name": "more", "power_mw": 1, "reference_khz": 0}
    assert timed("POST", "/parts", one_more, 409)["code"] == "lab_full"

    beams = timed("GET", "/beams")["beams"]
    assert [beam["frequency_khz"] for beam in beams] == [khz] * BEAMS
    assert sum(beam["power_mw"] for beam in beams) <= 1_000_000

    last = name("beam", BEAMS - 1)
    assert len(timed("GET", f"/beams/{last}")["ancestry"]) == 1 + SHIFTERS + SPLITTERS + 1
    blocked = timed("GET", f"/beams/{last}/proposals?target_khz={khz + 5_000}")
    assert blocked["proposals"] == [] and len(blocked["ruled_out"]) == SHIFTERS
    proposals = timed("GET", f"/beams/{last}/proposals?target_khz={khz + 160}")["proposals"]
    assert len(proposals) == SHIFTERS and len(proposals[0]["also_moves"]) == BEAMS - 1

    edits = proposals[0]["edits"]
    effect = timed("POST", "/previews", {"edits": edits})["effect"]
    assert [beam["moved_khz"] for beam in effect["changed_beams"]] == [160] * BEAMS
    path = f"/changes/{timed('POST', '/changes', {'reason': 'Retune', 'edits': edits}, 201)['id']}"
    timed("POST", f"{path}/approve", {"revision": timed("GET", path)["revision"]})
    assert timed("GET", path)["effect"] == effect
    beams = json.loads(call("GET", "/beams", copy=1))["beams"]
    assert [beam["frequency_khz"] for beam in beams] == [khz + 160] * BEAMS

    # As many beams as fit in a request are renamed, first out of tolerance and then in it.
    def renaming(target_khz):
        edits = []
        for n in range(RENAMED):
            edits.append({"op": "remove", "name": name("beam", n)})
            edits.append({"op": "add", "part": endpoint(n, "renamed", target_khz)})
        return {"reason": "Rename", "edits": edits}

    effect = timed("POST", "/previews", {"edits": renaming(0)["edits"]})["effect"]
    assert sorted(effect["harmed_beams"]) == [name("renamed", n) for n in range(RENAMED)]
    assert timed("POST", "/changes", renaming(0), 409)["part"] in effect["harmed_beams"]
    path = f"/changes/{timed('POST', '/changes', renaming(khz), 201)['id']}"
    timed("POST", f"{path}/approve", {"revision": timed("GET", path)["revision"]})


servers = []
try:
    for copy, port in enumerate(PORTS):
        settings = {**os.environ, "PORT": str(port), "ADMIN_TOKEN": TOKEN}
        with open(f"server{copy}.log", "w") as log:
            servers.append(subprocess.Popen([os.environ["PROGRAM"]], env=settings, stderr=log))
        wait_until_up(copy)
    fill_and_try()
finally:
    for server in servers:
        server.terminate()
        server.wait()
