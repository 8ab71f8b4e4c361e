#!/usr/bin/env python3
"""Races approvals, losses and amendments between two copies of the built server."""
import concurrent.futures
import sys

sys.dont_write_bytecode = True
from harness import call, lend, ok, two_servers


def race_approvals():
    token, dispatch = lend("Wits", [f"SK {n}" for n in range(16)], 10_000)
    ids = [
        ok("POST", "/requests", {"line_id": line["id"], "analysis": "dna", "weight_mg": 300}, token)["id"]
        for line in dispatch["lines"]
    ]
    with concurrent.futures.ThreadPoolExecutor(len(ids)) as pool:
        replies = pool.map(lambda id: call("POST", f"/requests/{id}/approve", copy=id % 2), ids)
    statuses = sorted(status for status, _ in replies)
    assert statuses == [200] * 3 + [409] * 13, statuses
    assert ok("GET", f"/permits/{dispatch['permit_id']}")["sampling"]["remaining_mg"] == 100


def race_losses():
    """Whatever the order, the losses leave no room for any approval."""
    token, dispatch = lend("Uppsala", [f"StW {n}" for n in range(8)], 10_000)
    paths = []
    for line in dispatch["lines"]:
        request = ok("POST", "/requests", {"line_id": line["id"], "analysis": "dna", "weight_mg": 201}, token)
        loss = ok("POST", f"/lines/{line['id']}/losses", {"kind": "lost", "weight_mg": 100, "reason": "x"}, token)
        paths += [f"/requests/{request['id']}/approve", f"/losses/{loss['id']}/accept"]
    with concurrent.futures.ThreadPoolExecutor(len(paths)) as pool:
        statuses = list(pool.map(lambda at: call("POST", paths[at], copy=at // 2 % 2)[0], range(len(paths))))
    assert set(statuses[::2]) <= {200, 409} and statuses[1::2] == [200] * 8, statuses
    totals = ok("GET", f"/permits/{dispatch['permit_id']}")["sampling"]
    assert (totals["lost_mg"], totals["reserved_mg"], totals["remaining_mg"]) == (800, 0, 200), totals


def race_amendment():
    """A cut to 250 mg either comes in time to stop the third sample, or is refused."""
    for turn in range(8):
        token, dispatch = lend(f"Tartu {turn}", [f"DNH {turn}/{n}" for n in range(8)], 10_000)
        permit = f"/permits/{dispatch['permit_id']}"
        calls = []
        for line in dispatch["lines"]:
            id = ok("POST", "/requests", {"line_id": line["id"], "analysis": "dna", "weight_mg": 100}, token)["id"]
            ok("POST", f"/requests/{id}/approve")
            calls.append(("POST", f"/requests/{id}/sample", {"weight_mg": 100}, token))
        calls.insert(turn, ("PUT", f"{permit}/allowance", {"allowance_mg": 250, "reference": "cut"}))
        with concurrent.futures.ThreadPoolExecutor(len(calls)) as pool:
            statuses = list(pool.map(lambda at: call(*calls[at], copy=at % 2)[0], range(len(calls))))
        amended, taken = statuses.pop(turn), statuses.count(200)
        assert taken + statuses.count(409) == 8, statuses
        shown = ok("GET", permit)
        assert (shown["sampling"]["destroyed_mg"], shown["sampling"]["reserved_mg"]) == (100 * taken, 0), shown
        expected = (200, 250, "cut") if taken <= 2 else (409, 1000, None)
        assert (amended, shown["allowance_mg"], shown["allowance_reference"]) == expected, (amended, shown)


with two_servers():
    race_approvals()
    race_losses()
    race_amendment()
