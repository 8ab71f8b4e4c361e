#!/usr/bin/env python3
"""Runs two copies of the built server on one database. Races approvals, losses and amendments
between them, and sends the largest requests that the limits allow."""
import concurrent.futures
import contextlib
import json
import os
import subprocess
import time
import urllib.error
import urllib.request

CURATOR = "a token for this test only"
PORTS = [int(os.environ["PORT"]), int(os.environ["PORT"]) + 1]
MOST_ITEMS = 2000
HEAVIEST = 10**12


def call(method, path, body=None, token=CURATOR, copy=0):
    request = urllib.request.Request(
        f"http://127.0.0.1:{PORTS[copy]}{path}",
        data=None if body is None else json.dumps(body).encode(),
        headers={"Authorization": f"Bearer {token}", "Content-Type": "application/json"},
        method=method,
    )
    try:
        with urllib.request.urlopen(request, timeout=60) as reply:
            return reply.status, reply.read()
    except urllib.error.HTTPError as refusal:
        return refusal.code, refusal.read()


def ok(method, path, body=None, token=CURATOR):
    began = time.monotonic()
    status, reply = call(method, path, body, token)
    assert status < 300, (method, path, status, reply)
    if (seconds := time.monotonic() - began) > 0.2:
        print(f"{method} {path} took {seconds:.1f} s")
    return json.loads(reply) if reply else None


def wait_until_up(copy):
    for _ in range(600):
        try:
            if call("GET", "/healthz", copy=copy)[0] == 200:
                return
        except OSError:
            pass
        time.sleep(0.1)
    raise TimeoutError("the server didn't start")


def add_lab(name):
    """Returns its id and a researcher's token."""
    lab = ok("POST", "/labs", {"name": name})["id"]
    account = ok("POST", "/accounts", {"name": name, "role": "researcher", "lab_id": lab})["id"]
    return lab, ok("POST", f"/accounts/{account}/token")["token"]


def send(lab, specimens, weight_mg, promised):
    """Returns a dispatch under a new permit that allows 1000 mg."""
    permit = ok("POST", "/permits", {
        "number": specimens[0], "valid_from": "2000-01-01", "expires_on": "9999-12-31",
        "max_days_away": 90, "allowance_mg": 1000, "specimens": specimens,
    })["id"]
    lines = [{"specimen": s, "weight_mg": weight_mg, "promised_results": promised} for s in specimens]
    return ok("POST", "/dispatches", {"permit_id": permit, "lab_id": lab, "lines": lines})


def lend(name, specimens, weight_mg, promised=()):
    lab, token = add_lab(name)
    return token, send(lab, specimens, weight_mg, promised)


def race_approvals():
    token, dispatch = lend("Wits", [f"SK {n}" for n in range(16)], 10_000)
    ids = [
        ok("POST", "/requests", {"line_id": line["id"], "analysis": "dna", "weight_mg": 300}, token)["id"]
        for line in dispatch["lines"]
    ]
    with concurrent.futures.ThreadPoolExecutor(len(ids)) as pool:
        replies = pool.map(lambda id: call("POST", f"/requests/{id}/approve", copy=id % 2), ids)
    statuses = sorted(status for status, _ in replies)
    assert statuses == [200] * 3 + [409] * 13, statuses
    assert ok("GET", f"/permits/{dispatch['permit_id']}")["sampling"]["remaining_mg"] == 100


def race_losses():
    """Whatever the order, the losses leave no room for any approval."""
    token, dispatch = lend("Uppsala", [f"StW {n}" for n in range(8)], 10_000)
    paths = []
    for line in dispatch["lines"]:
        request = ok("POST", "/requests", {"line_id": line["id"], "analysis": "dna", "weight_mg": 201}, token)
        loss = ok("POST", f"/lines/{line['id']}/losses", {"kind": "lost", "weight_mg": 100, "reason": "x"}, token)
        paths += [f"/requests/{request['id']}/approve", f"/losses/{loss['id']}/accept"]
    with concurrent.futures.ThreadPoolExecutor(len(paths)) as pool:
        statuses = list(pool.map(lambda at: call("POST", paths[at], copy=at // 2 % 2)[0], range(len(paths))))
    assert set(statuses[::2]) <= {200, 409} and statuses[1::2] == [200] * 8, statuses
    totals = ok("GET", f"/permits/{dispatch['permit_id']}")["sampling"]
    assert (totals["lost_mg"], totals["reserved_mg"], totals["remaining_mg"]) == (800, 0, 200), totals


def race_amendment():
    """A cut to 250 mg either comes in time to stop the third sample, or is refused."""
    for turn in range(8):
        token, dispatch = lend(f"Tartu {turn}", [f"DNH {turn}/{n}" for n in range(8)], 10_000)
        permit = f"/permits/{dispatch['permit_id']}"
        calls = []
        for line in dispatch["lines"]:
            id = ok("POST", "/requests", {"line_id": line["id"], "analysis": "dna", "weight_mg": 100}, token)["id"]
            ok("POST", f"/requests/{id}/approve")
            calls.append(("POST", f"/requests/{id}/sample", {"weight_mg": 100}, token))
        calls.insert(turn, ("PUT", f"{permit}/allowance", {"allowance_mg": 250, "reference": "cut"}))
        with concurrent.futures.ThreadPoolExecutor(len(calls)) as pool:
            statuses = list(pool.map(lambda at: call(*calls[at], copy=at % 2)[0], range(len(calls))))
        amended, taken = statuses.pop(turn), statuses.count(200)
        assert taken + statuses.count(409) == 8, statuses
        shown = ok("GET", permit)
        assert (shown["sampling"]["destroyed_mg"], shown["sampling"]["reserved_mg"]) == (100 * taken, 0), shown
        expected = (200, 250, "cut") if taken <= 2 else (409, 1000, None)
        assert (amended, shown["allowance_mg"], shown["allowance_reference"]) == expected, (amended, shown)


def lose_heaviest():
    token, dispatch = lend("Perth", ["Block 1", "Block 2"], HEAVIEST)
    words = "\U00020000" * 500
    for line in dispatch["lines"]:
        body = {"kind": "lost", "weight_mg": HEAVIEST, "reason": words}
        loss = ok("POST", f"/lines/{line['id']}/losses", body, token)["id"]
        assert ok("POST", f"/losses/{loss}/accept")["reason"] == words
    assert ok("GET", f"/permits/{dispatch['permit_id']}")["sampling"]["lost_mg"] == 2 * HEAVIEST
    assert ok("POST", f"/losses/{loss}/waive", {"reference": words})["reference"] == words
    assert ok("GET", "/owed", token=token)["items"][0]["lost_mg"] == 2 * HEAVIEST
    assert ok("POST", f"/losses/{loss}/cancel")["status"] == "cancelled"


def send_largest():
    specimens = [f"U.W. {n:093}" for n in range(MOST_ITEMS)]
    promised = [f"analysis-{n:04}" for n in range(50)]  # This fills most of the 2 MiB of a body.
    token, dispatch = lend("Oxford", specimens, HEAVIEST, promised)
    permit = dispatch["permit_id"]
    assert len(ok("GET", f"/permits/{permit}", token=token)["specimens"]) == MOST_ITEMS

    extension = {"permit_id": permit, "reference": "x", "until": "9999-12-31", "specimens": specimens}
    assert len(ok("POST", "/extensions", extension)["items"]) == MOST_ITEMS

    parcel = {"items": [{"label": f"{s}/a", "weight_mg": HEAVIEST} for s in specimens]}
    for _ in range(10):
        fragments = ok("POST", "/returns", parcel, token)["items"]
        assert [f["line_id"] for f in fragments] == [line["id"] for line in dispatch["lines"]]
    status, refusal = call("POST", "/returns", parcel, token)
    assert (status, json.loads(refusal)["code"]) == (409, "too_many")

    ok("PUT", f"/fragments/{fragments[0]['id']}/receipt", {"weight_mg": HEAVIEST})
    for analysis in promised:
        ok("POST", "/reports", {"label": specimens[0], "analysis": analysis, "findings": "x" * 20_000}, token)
    assert len(ok("GET", "/reports", token=token)["items"]) == len(promised)
    assert len(ok("GET", "/lines?status=closed", token=token)["items"]) == 1

    [debt] = ok("GET", "/owed", token=token)["items"]
    assert debt["owed_mg"] == (MOST_ITEMS - 1) * HEAVIEST
    assert debt["results_owed"] == (MOST_ITEMS - 1) * len(promised)

    reason = "\U00020000" * 500
    for weight_mg, status in [(1, "open"), (HEAVIEST, "closed")]:
        line = ok("PUT", f"/lines/{fragments[0]['line_id']}/weight", {"weight_mg": weight_mg, "reason": reason})
        assert (line["status"], line["weight_reason"]) == (status, reason)

    amended = ok("PUT", f"/permits/{permit}/allowance", {"allowance_mg": HEAVIEST, "reference": reason})
    assert (amended["sampling"]["remaining_mg"], amended["allowance_reference"]) == (HEAVIEST, reason)
    assert amended == ok("GET", f"/permits/{permit}", token=token)


def send_most_slashes():
    """Each slash gives a label another reading to look up, and these letters take four bytes."""
    specimens = [f"{n:04}" + "\U00020000" * 46 for n in range(MOST_ITEMS)]
    token, dispatch = lend("Leipzig", specimens, 10_000)
    parcel = {"items": [{"label": s + "/" * 50, "weight_mg": 1} for s in specimens]}
    fragments = ok("POST", "/returns", parcel, token)["items"]
    assert [f["line_id"] for f in fragments] == [line["id"] for line in dispatch["lines"]]


def send_most_accents():
    """Each of these letters comes apart into four when its key is worked out."""
    specimens = [f"{n:04}" + "\u1f8a" * 96 for n in range(MOST_ITEMS)]
    token, dispatch = lend("Athens", specimens, 10_000)
    fragments = ok("POST", "/returns", {"items": [{"label": s, "weight_mg": 1} for s in specimens]}, token)
    assert [f["line_id"] for f in fragments["items"]] == [line["id"] for line in dispatch["lines"]]


@contextlib.contextmanager
def two_servers():
    servers = []
    try:
        for copy, port in enumerate(PORTS):
            settings = {**os.environ, "PORT": str(port), "ADMIN_TOKEN": CURATOR}
            servers.append(subprocess.Popen([os.environ["PROGRAM"]], env=settings))
            wait_until_up(copy)
        yield
    finally:
        for server in servers:
            server.terminate()
            server.wait()


if __name__ == "__main__":
    with two_servers():
        race_approvals()
        race_losses()
        race_amendment()
        lose_heaviest()
        send_largest()
        send_most_slashes()
        send_most_accents()
