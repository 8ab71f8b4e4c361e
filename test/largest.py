#!/usr/bin/env python3
"""Sends the built server the largest requests that the limits allow, and the most of them."""
import json
import sys

sys.dont_write_bytecode = True
from harness import MOST_ITEMS, call, lend, ok, two_servers

HEAVIEST = 10**12


def lose_heaviest():
    token, dispatch = lend("Perth", ["Block 1", "Block 2"], HEAVIEST)
    words = "\U00020000" * 500
    for line in dispatch["lines"]:
        body = {"kind": "lost", "weight_mg": HEAVIEST, "reason": words}
        loss = ok("POST", f"/lines/{line['id']}/losses", body, token)["id"]
        assert ok("POST", f"/losses/{loss}/accept")["reason"] == words
    assert ok("GET", f"/permits/{dispatch['permit_id']}")["sampling"]["lost_mg"] == 2 * HEAVIEST
    assert ok("POST", f"/losses/{loss}/waive", {"reference": words})["reference"] == words
    assert ok("GET", "/owed", token=token)["items"][0]["lost_mg"] == 2 * HEAVIEST
    assert ok("POST", f"/losses/{loss}/cancel")["status"] == "cancelled"


def send_largest():
    specimens = [f"U.W. {n:093}" for n in range(MOST_ITEMS)]
    promised = [f"analysis-{n:04}" for n in range(50)]  # This fills most of the 2 MiB of a body.
    token, dispatch = lend("Oxford", specimens, HEAVIEST, promised)
    permit = dispatch["permit_id"]
    assert len(ok("GET", f"/permits/{permit}", token=token)["specimens"]) == MOST_ITEMS

    extension = {"permit_id": permit, "reference": "x", "until": "9999-12-31", "specimens": specimens}
    assert len(ok("POST", "/extensions", extension)["items"]) == MOST_ITEMS

    parcel = {"items": [{"label": f"{s}/a", "weight_mg": HEAVIEST} for s in specimens]}
    for _ in range(10):
        fragments = ok("POST", "/returns", parcel, token)["items"]
        assert [f["line_id"] for f in fragments] == [line["id"] for line in dispatch["lines"]]
    status, refusal = call("POST", "/returns", parcel, token)
    assert (status, json.loads(refusal)["code"]) == (409, "too_many")

    ok("PUT", f"/fragments/{fragments[0]['id']}/receipt", {"weight_mg": HEAVIEST})
    for analysis in promised:
        ok("POST", "/reports", {"label": specimens[0], "analysis": analysis, "findings": "x" * 20_000}, token)
    assert len(ok("GET", "/reports", token=token)["items"]) == len(promised)
    assert len(ok("GET", "/lines?status=closed", token=token)["items"]) == 1

    [debt] = ok("GET", "/owed", token=token)["items"]
    assert debt["owed_mg"] == (MOST_ITEMS - 1) * HEAVIEST
    assert debt["results_owed"] == (MOST_ITEMS - 1) * len(promised)

    reason = "\U00020000" * 500
    for weight_mg, status in [(1, "open"), (HEAVIEST, "closed")]:
        line = ok("PUT", f"/lines/{fragments[0]['line_id']}/weight", {"weight_mg": weight_mg, "reason": reason})
        assert (line["status"], line["weight_reason"]) == (status, reason)

    amended = ok("PUT", f"/permits/{permit}/allowance", {"allowance_mg": HEAVIEST, "reference": reason})
    assert (amended["sampling"]["remaining_mg"], amended["allowance_reference"]) == (HEAVIEST, reason)
    assert amended == ok("GET", f"/permits/{permit}", token=token)


def send_most_slashes():
    """Each slash gives a label another reading to look up, and these letters take four bytes."""
    specimens = [f"{n:04}" + "\U00020000" * 46 for n in range(MOST_ITEMS)]
    token, dispatch = lend("Leipzig", specimens, 10_000)
    parcel = {"items": [{"label": s + "/" * 50, "weight_mg": 1} for s in specimens]}
    fragments = ok("POST", "/returns", parcel, token)["items"]
    assert [f["line_id"] for f in fragments] == [line["id"] for line in dispatch["lines"]]


def send_most_accents():
    """Each of these letters comes apart into four when its key is worked out."""
    specimens = [f"{n:04}" + "\u1f8a" * 96 for n in range(MOST_ITEMS)]
    token, dispatch = lend("Athens", specimens, 10_000)
    fragments = ok("POST", "/returns", {"items": [{"label": s, "weight_mg": 1} for s in specimens]}, token)
    assert [f["line_id"] for f in fragments["items"]] == [line["id"] for line in dispatch["lines"]]


with two_servers():
    lose_heaviest()
    send_largest()
    send_most_slashes()
    send_most_accents()
