import keys
import tasks
import server/scenarios
import ./helpers {
  Lab, Loan, Terms, curator, outcome, record_unasked, send, skip_to, weigh_in, with_server,
}

with scenarios
with Keys, keys.KeyChecks = helpers.test_keys()

test "a line has the permit's spelling, tolerance and time limit" {
  with_server(() => {
    (lab, permit_id) = (Lab("Wits"), Terms {}.post().int_at("id"))
    sent = send(permit_id, lab, ["sk-2"], sent_on: "2027-02-01")
    expect sent.text_at("due_on") == "2027-03-03"

    line = lab.researcher.get("/lines/{sent.int_at("lines.0.id")}")
    expect line.text_at("specimen") == "SK 2" and line.text_at("due_on") == "2027-03-03"
    expect line.int_at("sent_mg") == 10_000 and line.int_at("tolerance_mg") == 100
    expect line.json_at("promised_results") == `["micro-ct"]`
  })
}

test "a specimen leaves only under a valid permit that names it" {
  with_server(() => {
    (lab, permit_id) = (Lab("Wits"), Terms { expires_on: "2027-02-20" }.post().int_at("id"))
    expect outcome(send(permit_id, lab, ["SK 1"], "2026-12-31")) == "permit_not_valid"
    expect outcome(send(permit_id, lab, ["SK 1"], "2027-02-21")) == "permit_not_valid"
    expect outcome(send(permit_id, lab, ["SK 1"], "2027-03-02")) == "400"
    expect outcome(send(permit_id, lab, ["SK 1", "sk1"], "2027-02-20")) == "400"
    expect outcome(send(99, lab, ["SK 1"], "2027-02-20")) == "404"

    unnamed = send(permit_id, lab, ["SK 1", "SK 9"], "2027-02-20")
    expect outcome(unnamed) == "not_on_permit" and unnamed.text_at("field") == "lines[1].specimen"
    expect curator().get("/dispatches").int_at("items.size") == 0

    expect send(permit_id, lab, ["SK 1"], "2027-02-20").text_at("due_on") == "2027-02-20"
  })
}

test "a line promises at most 50 results" {
  with_server(() => {
    (lab, permit_id) = (Lab("Wits"), Terms {}.post().int_at("id"))
    for (count, expected) in [(51, "400"), (50, "201")] {
      promised = List.filled_by(count, at => "test-{at}")
      expect outcome(send(permit_id, lab, ["SK 1"], promised: promised)) == expected
    }
  })
}

test "a lab sees only its own lines, and the permits that they left under" {
  with_server(() => {
    (loan, other) = (Loan(), Lab("Oxford").researcher)
    for path in ["/lines", "/dispatches", "/permits"] {
      expect other.get(path).int_at("items.size") == 0
      expect loan.lab.researcher.get(path).int_at("items.size") > 0
    }

    for path in ["/lines/{loan.line_ids[0]}", "/permits/{loan.permit_id}"] {
      expect outcome(other.get(path)) == "404" and outcome(loan.lab.researcher.get(path)) == "200"
    }
  })
}

test "a permit can't be deleted while it has a dispatch" {
  with_server(() => {
    loan = Loan()
    expect outcome(curator().delete("/permits/{loan.permit_id}")) == "in_use"
    expect outcome(curator().delete("/dispatches/{loan.dispatch_id}")) == "204"
    expect curator().get("/lines").int_at("items.size") == 0
    expect outcome(curator().delete("/permits/{loan.permit_id}")) == "204"
  })
}

test "a specimen can't leave again until it's back, even under another permit" {
  with_server(() => {
    loan = Loan()
    (lab, permit_id) = (Lab("Oxford"), Terms { number: "SAHRA 2" }.post().int_at("id"))
    _ = loan.lab.return_piece("SK 1a", 9000)
    expect outcome(send(permit_id, lab, ["SK 1"], "2027-03-01")) == "still_away"

    _ = loan.lab.return_piece("SK 1b", 1000)
    outcomes = tasks.map_index(3, _ => outcome(send(permit_id, lab, ["SK 1"], "2027-03-01")))
    expect outcomes.sorted() == ["201", "still_away", "still_away"]
  })
}

test "a dispatch can't be dated before its specimen came back" {
  with_server(() => {
    (wits, oxford) = (Lab("Wits"), Lab("Oxford"))
    _ = send(Terms {}.post().int_at("id"), wits, ["SK 1"], "2027-01-10")
    _ = wits.send_back([("SK 1", 10_000)])
    _ = weigh_in(1, 10_000, on: "2027-02-19")

    permit_id = Terms { number: "SAHRA 2" }.post().int_at("id")
    for (sent_on, expected) in [
      ("2027-01-09", "left_since"),
      ("2027-01-10", "still_away"),
      ("2027-01-30", "still_away"),
      ("2027-02-18", "still_away"),
      ("2027-02-19", "201"),
    ] {
      expect outcome(send(permit_id, oxford, ["SK 2", "SK 1"], sent_on)) == expected
    }
  })
}

test "a specimen is back from the day that its samples and receipts came within tolerance" {
  with_server(() => {
    loan = Loan()
    _ = loan.lab.send_back([("SK 1", 9899), ("SK 1/crumb", 100)])
    _ = (weigh_in(1, 9899, on: "2027-02-22"), weigh_in(2, 100, on: "2027-02-28"))
    _ = record_unasked(loan.line_ids[0], 1, on: "2027-02-24")

    expect outcome(send(loan.permit_id, loan.lab, ["SK 1"], "2027-02-23")) == "still_away"
    expect outcome(send(loan.permit_id, loan.lab, ["SK 1"], "2027-02-24")) == "201"
  })
}

test "a correction that leaves an earlier trip short stands, and stops the next dispatch" {
  with_server(() => {
    loan = Loan()
    first = loan.lab.return_piece("SK 1", 10_000).int_at("id")
    _ = send(loan.permit_id, loan.lab, ["SK 1"], "2027-03-01")
    _ = loan.lab.return_piece("SK 1", 10_000)

    expect outcome(weigh_in(first, 9000)) == "200"
    expect outcome(send(loan.permit_id, loan.lab, ["SK 1"], "2027-03-01")) == "still_away"
  })
}

fn Loan.send_again(self, sent_on: Str = "2027-03-01") -> Text {
  outcome(send(@permit_id, @lab, ["SK 1"], sent_on))
}

test "a loss counts whatever the dispatch's day, and cancelling it leaves that dispatch standing" {
  with_server(() => {
    loan = Loan.of_one(5000)
    skip_to(60)
    _ = loan.lab.return_piece("SK 1", 4900)
    skip_to(100)
    id = loan.report_loss(each("drying", "lost"), 100).int_at("id")
    expect loan.send_again("2027-04-29") == "still_away"

    _ = helpers.decide_loss(id, "accept")
    expect loan.send_again("2027-04-28") == "still_away" and loan.send_again("2027-04-29") == "201"

    later = curator().get("/lines/2")
    expect outcome(helpers.decide_loss(id, "cancel")) == "200"
    expect later.status() == 200 and curator().get("/lines/2").body == later.body
  })
}

test "drying that a corrected receipt has capped leaves a specimen still away" {
  with_server(() => {
    loan = Loan.of_one(5000)
    piece = loan.lab.return_piece("SK 1", 4000).int_at("id")
    _ = loan.write_off("drying", 1000)
    for (weight_mg, expected) in [(3959, "still_away"), (3960, "201")] {
      _ = weigh_in(piece, weight_mg)
      expect loan.send_again() == expected
    }
  })
}

test "a specimen that's all lost can't leave again until some is found, or before it left" {
  with_server(() => {
    loan = Loan.of_one(5000)
    _ = helpers.waive(loan.write_off("lost", 5000).int_at("id"))
    expect loan.send_again() == "nothing_left" and loan.send_again("2027-02-28") == "left_since"

    skip_to(2)
    _ = loan.lab.return_piece("SK 1", 1)
    expect loan.send_again() == "nothing_left" and loan.send_again("2027-03-02") == "201"
  })
}

test "a specimen that's all sampled can't leave again, whatever came back from an earlier trip" {
  is_second_trip = each(false, true)
  with_server(() => {
    var loan = Loan.of_one(300)
    if is_second_trip {
      _ = loan.lab.return_piece("SK 1", 300)
      permit_id = Terms { number: "SAHRA 2" }.post().int_at("id")
      loan = Loan.of_one(300, "SK 1", to: loan.lab, under: permit_id)
    }

    _ = loan.lab.report_sample(loan.get_approval(300), 300)
    expect loan.send_again() == "nothing_left"
  })
}
