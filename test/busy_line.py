#!/usr/bin/env python3
"""Piles rows on one line, beside 40,000 others, and checks that the built server stays as quick.
It uses psql to add the rows that would take minutes to send, and to refresh Postgres's statistics,
which otherwise happens a minute or so later."""
import os
import subprocess
import sys
import time

sys.dont_write_bytecode = True
from run import MOST_ITEMS, add_lab, ok, send, two_servers


def psql(statement):
    command = ["psql", os.environ["DATABASE_URL"], "-XAtq", "-c", statement]
    return subprocess.run(command, check=True, stdout=subprocess.PIPE, text=True).stdout.split()


def seconds(work):
    began = time.monotonic()
    work()
    return time.monotonic() - began


def expect_as_quick(name, work, calm):
    """Other tests share the machine, so it has three tries."""
    tries = []
    while len(tries) < 3:
        tries.append(seconds(work))
        if tries[-1] < 2 * calm + 1:
            return
    raise AssertionError(f"{name} took {min(tries):.1f} s, and {calm:.1f} s with no busy line")


class Excavation:
    """Lab A has one line, the bag, and lab B has the rest."""

    def __init__(self):
        (self.a, self.a_token), (self.b, self.b_token) = add_lab("A"), add_lab("B")
        [self.bag] = send(self.a, ["Bag 1"], 10_000_000, [])["lines"]
        amendment = {"allowance_mg": 1_000_000, "reference": "x"}
        ok("PUT", f"/permits/{self.bag['permit_id']}/allowance", amendment)
        self.layers = 0
        for _ in range(20):
            self.send_layer()

    def send_layer(self):
        self.layers += 1
        return send(self.b, [f"Layer {self.layers} bag {n}" for n in range(MOST_ITEMS)], 5000, [])

    def add_fragments(self):
        for first in range(0, 20_000, MOST_ITEMS):
            items = [{"label": f"Bag 1/{first + n}", "weight_mg": 5} for n in range(MOST_ITEMS)]
            ok("POST", "/returns", {"items": items}, self.a_token)

    def add_samples(self):
        psql(f"""
            insert into request (permit_id, lab_id, line_id, analysis, weight_mg, status, was_approved,
              approved_on, taken_mg, taken_on)
            select {self.bag['permit_id']}, {self.a}, {self.bag['id']}, 'zooms', 10, 'taken', true,
              '{self.bag['sent_on']}', 10, '{self.bag['sent_on']}'
            from generate_series(1, 2000)""")

    def add_reports(self):
        psql(f"""
            insert into report (lab_id, line_id, label, analysis, findings, reported_on)
            select {self.a}, {self.bag['id']}, 'Bag 1', lpad(n::text, 60, 'x'), 'x', '{self.bag['sent_on']}'
            from generate_series(1, 99000) n""")

    def expect_owed(self, owed_mg, results_owed):
        debts = [(debt["owed_mg"], debt["results_owed"]) for debt in ok("GET", "/owed")["items"]]
        assert debts == [(owed_mg, results_owed), (200_000_000, 0)], debts


def keep_one_line_busy():
    site = Excavation()
    psql("analyze")
    calm = seconds(lambda: site.expect_owed(10_000_000, 0))
    for add_rows, owed in [
        (site.add_fragments, (10_000_000, 0)),
        (site.add_samples, (9_980_000, 1)),
        (site.add_reports, (9_980_000, 1)),
    ]:
        for step in [add_rows, lambda: psql("analyze")]:
            step()
            expect_as_quick(f"GET /owed after {add_rows.__name__}", lambda: site.expect_owed(*owed), calm)
    expect_as_quick("a dispatch", site.send_layer, calm)


with two_servers():
    keep_one_line_busy()
