#!/usr/bin/env python3
"""Piles rows on one line, beside 40,000 others, and checks that the built server stays as quick.
It uses psql to add the rows that would take minutes to send, and to refresh Postgres's statistics,
which otherwise happens a minute or so later."""
import functools
import os
import subprocess
import sys
import time

sys.dont_write_bytecode = True
from harness import CURATOR, MOST_ITEMS, add_lab, ok, send, two_servers


def psql(statement):
    command = ["psql", os.environ["DATABASE_URL"], "-XAtq", "-c", statement]
    return subprocess.run(command, check=True, stdout=subprocess.PIPE, text=True).stdout.split()


def analyze():
    psql("set client_min_messages = error; analyze")  # It would warn of each system table.


def seconds(work):
    began = time.monotonic()
    work()
    return time.monotonic() - began


def expect_as_quick(name, work, calm):
    """Other tests share the machine, so it has three tries."""
    tries = []
    while len(tries) < 3:
        tries.append(seconds(work))
        if tries[-1] < 2 * calm + 3:
            return
    raise AssertionError(f"{name} took {min(tries):.1f} s, and {calm:.1f} s with no busy line")


class Excavation:
    """Lab A has one line, the bag, and lab B has the rest."""

    def __init__(self):
        (self.a, self.a_token), (self.b, self.b_token) = add_lab("A"), add_lab("B")
        [self.bag] = send(self.a, ["Bag 1"], 10_000_000, [])["lines"]
        amendment = {"allowance_mg": 1_000_000, "reference": "x"}
        ok("PUT", f"/permits/{self.bag['permit_id']}/allowance", amendment)
        self.layers = 0
        for _ in range(20):
            self.send_layer()

    def send_layer(self):
        self.layers += 1
        return send(self.b, [f"Layer {self.layers} bag {n}" for n in range(MOST_ITEMS)], 5000, [])

    def add_fragments(self):
        for first in range(0, 20_000, MOST_ITEMS):
            items = [{"label": f"Bag 1/{first + n}", "weight_mg": 5} for n in range(MOST_ITEMS)]
            ok("POST", "/returns", {"items": items}, self.a_token)

    def add_samples(self):
        psql(f"""
            insert into request (permit_id, lab_id, line_id, analysis, weight_mg, status, was_approved,
              approved_on, taken_mg, taken_on)
            select {self.bag['permit_id']}, {self.a}, {self.bag['id']}, 'zooms', 10, 'taken', true,
              '{self.bag['sent_on']}', 10, '{self.bag['sent_on']}'
            from generate_series(1, 2000)""")

    def add_reports(self):
        psql(f"""
            insert into report (lab_id, line_id, label, analysis, findings, reported_on)
            select {self.a}, {self.bag['id']}, 'Bag 1', lpad(n::text, 60, 'x'), 'x', '{self.bag['sent_on']}'
            from generate_series(1, 99000) n""")

    def add_losses(self):
        psql(f"""
            insert into loss (permit_id, lab_id, line_id, kind, weight_mg, reason, reported_on, status)
            select {self.bag['permit_id']}, {self.a}, {self.bag['id']}, 'lost', 1, 'x',
              '{self.bag['sent_on']}', 'cancelled'
            from generate_series(1, 20000)""")

    def add_extensions(self):
        psql(f"""
            do $$ begin for n in 1..2000 loop
              insert into extension (line_id, reference, until)
              values ({self.bag['id']}, 'x', date '{self.bag['due_on']}' + n);
              commit;
            end loop; end $$""")

    def close_bag(self):
        """Only a line that can close has each of its samples compared with its reports."""
        psql(f"""
            update request set analysis = 'z' || id;
            insert into report (lab_id, line_id, label, analysis, findings, reported_on)
            select lab_id, line_id, 'Bag 1', analysis, 'x', taken_on from request;
            update fragment set received_mg = 499, received_on = reported_on;
            update line set closed_on = '{self.bag['sent_on']}' where id = {self.bag['id']}""")

    def send_and_take_back(self):
        """These writes each reach 2,000 lines. They leave no row, so the bag still has them all."""
        sent = self.send_layer()
        specimens = [line["specimen"] for line in sent["lines"]]
        extension = {"permit_id": sent["permit_id"], "reference": "x", "until": "9999-12-31"}
        ok("POST", "/extensions", {**extension, "specimens": specimens})
        ok("POST", "/returns", {"items": [{"label": s, "weight_mg": 1} for s in specimens]}, self.b_token)
        psql(f"delete from fragment where lab_id = {self.b}")
        ok("DELETE", f"/lines/{sent['lines'][0]['id']}")
        ok("DELETE", f"/dispatches/{sent['id']}")

    def jobs(self):
        """What reads or writes many lines, or reads all of the bag's rows."""
        jobs = {"writing 2,000 lines": self.send_and_take_back}
        for who, token in [("the curator", CURATOR), ("lab A", self.a_token), ("lab B", self.b_token)]:
            for path in ["/owed", "/lines", "/lines?status=open", "/lines?status=closed"]:
                jobs[f"GET {path} by {who}"] = functools.partial(ok, "GET", path, token=token)
        bag = f"/lines/{self.bag['id']}"
        jobs["a correction"] = lambda: ok("PUT", f"{bag}/weight", {"weight_mg": 10_000_000, "reason": "x"})
        jobs["a cancelled loss"] = lambda: self.report_and_cancel_loss(bag)
        return jobs

    def report_and_cancel_loss(self, line):
        loss = ok("POST", f"{line}/losses", {"kind": "lost", "weight_mg": 1, "reason": "x"}, self.a_token)
        ok("POST", f"/losses/{loss['id']}/cancel", token=self.a_token)

    def expect_every_table_busy(self):
        """A new kind of row that belongs to a line has to be piled up here too."""
        for table in psql("select conrelid::regclass from pg_constraint where confrelid = 'line'::regclass"):
            [count] = psql(f"select count(*) from {table} where line_id = {self.bag['id']}")
            assert int(count) >= 2000, table

    def expect_owed(self, owed_mg, results_owed):
        debts = [(debt["owed_mg"], debt["results_owed"]) for debt in ok("GET", "/owed")["items"]]
        assert debts == [(owed_mg, results_owed), (200_000_000, 0)], debts


def keep_one_line_busy():
    site = Excavation()
    analyze()
    calm = seconds(lambda: site.expect_owed(10_000_000, 0))
    calm_jobs = {name: seconds(job) for name, job in site.jobs().items()}
    for add_rows, owed in [
        (site.add_fragments, (10_000_000, 0)),
        (site.add_samples, (9_980_000, 1)),
        (site.add_reports, (9_980_000, 1)),
    ]:
        for step in [add_rows, analyze]:
            step()
            expect_as_quick(f"GET /owed after {add_rows.__name__}", lambda: site.expect_owed(*owed), calm)
    expect_as_quick("a dispatch", site.send_layer, calm)

    for add_rows in [site.add_losses, site.add_extensions, site.close_bag]:
        add_rows()
    site.expect_every_table_busy()
    analyze()
    for name, job in site.jobs().items():
        expect_as_quick(name, job, calm_jobs[name])


with two_servers():
    keep_one_line_busy()
