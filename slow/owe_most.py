#!/usr/bin/env python3
"""Reads the built server's lists with 80,000 lines open. README.md says how to run it."""
import pathlib
import sys

sys.dont_write_bytecode = True
sys.path.insert(0, str(pathlib.Path(__file__).resolve().parent.parent / "test"))
from harness import CURATOR, MOST_ITEMS, add_lab, ok, send, two_servers


def owe_most():
    """Nothing limits how many lines a lab has open, and every list has to work all the same."""
    lab, token = add_lab("Sterkfontein")
    promised, dispatches = [f"analysis-{n:04}" for n in range(50)], 40
    for layer in range(dispatches):
        send(lab, [f"Layer {layer} bag {n}" for n in range(MOST_ITEMS)], 10_000, promised)

    for path in [
        "/labs", "/permits", "/dispatches", "/lines", "/lines?status=closed", f"/lines?lab_id={lab}",
        "/extensions", "/requests", "/fragments", "/reports", "/owed",
    ]:
        for caller in [CURATOR, token]:
            ok("GET", path, token=caller)

    [debt] = ok("GET", "/owed", token=token)["items"]
    lines = dispatches * MOST_ITEMS
    assert (debt["open_lines"], debt["owed_mg"]) == (lines, lines * 10_000)
    assert debt["results_owed"] == lines * len(promised)


with two_servers():
    owe_most()
