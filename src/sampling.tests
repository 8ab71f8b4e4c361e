import keys
import tasks
import server/scenarios
import ./helpers {
  Lab, Loan, Terms, approve_on, correct_sample, curator, decide, is_saved, outcome, record_unasked,
  send, skip_to, with_server,
}

with scenarios
with Keys, keys.KeyChecks = helpers.test_keys()

test "a request is checked against what remains when it's made, and again when it's approved" {
  with_server(() => {
    loan = Loan()
    (first, second) = (loan.ask(600).int_at("id"), loan.ask(401).int_at("id"))
    expect loan.totals().remaining_mg == 1000
    expect decide(first, "approve").text_at("status") == "approved"
    expect loan.totals().remaining_mg == 400
    expect outcome(decide(second, "approve")) == "over_allowance"
    expect loan.ask(401).text_at("error") == "Only 400 mg of the permit's allowance remains."

    expect outcome(loan.lab.researcher.post("/requests/{first}/withdraw", "")) == "200"
    expect outcome(decide(second, "approve")) == "200" and loan.totals().remaining_mg == 599
    expect outcome(decide(second, "refuse")) == "already_decided"
    expect curator().get("/requests?status=withdrawn").int_at("items.0.id") == first
  })
}

test "labs share one allowance, and neither approves nor touches the other's requests" {
  with_server(() => {
    loan = Loan()
    other = Lab("Oxford")
    line_id = send(loan.permit_id, other, ["SK 3"]).int_at("lines.0.id")
    id = loan.ask(900).int_at("id")
    expect outcome(loan.lab.researcher.post("/requests/{id}/approve", "")) == "403"
    expect outcome(other.researcher.post("/requests/{id}/withdraw", "")) == "404"
    expect outcome(other.ask(loan.line_ids[0], 1)) == "404"
    expect other.researcher.get("/requests").int_at("items.size") == 0

    _ = decide(id, "approve")
    expect outcome(other.ask(line_id, 101)) == "over_allowance"
    expect other.researcher.get("/permits/{loan.permit_id}").int_at("sampling.remaining_mg") == 100
  })
}

test "approvals that are made at once never overdraw the permit" {
  with_server(() => {
    loan = Loan()
    ids = List.filled_by(6, at => loan.lab.ask(loan.line_ids[at % 2], 300).int_at("id"))
    outcomes = tasks.map_index(ids.size, at => outcome(decide(ids[at], "approve")))
    expect outcomes.count(it => it == "200") == 3
      and outcomes.count(it => it == "over_allowance") == 3
    expect loan.totals().remaining_mg == 100
  })
}

test "a lab can't be promised more of a specimen than it has" {
  with_server(() => {
    loan = Loan(Terms { allowance_mg: 50_000 })
    expect outcome(loan.ask(10_001)) == "not_held"
    (first, second) = (loan.ask(6000).int_at("id"), loan.ask(4001).int_at("id"))
    expect outcome(decide(first, "approve")) == "200"
    expect outcome(decide(second, "approve")) == "not_held" and loan.totals().remaining_mg == 44_000
  })
}

test "sampling ends with the time away, and an extension renews it for the named specimen alone" {
  with_server(() => {
    loan = Loan()
    id = loan.ask(100).int_at("id")
    skip_to(22)
    expect outcome(loan.ask(100)) == "201"  // It's the due date.

    skip_to(23)
    expect outcome(decide(id, "approve")) == "past_due"
    _ = loan.extend(["SK 1"], "2027-04-01")
    expect outcome(decide(id, "approve")) == "200"
    expect outcome(loan.lab.ask(loan.line_ids[1], 100)) == "past_due"
  })
}

test "a dispatch can't be deleted once its lab has made a request" {
  with_server(() => {
    loan = Loan()
    _ = loan.ask(100)
    expect outcome(curator().delete("/dispatches/{loan.dispatch_id}")) == "in_use"
  })
}

test "a sample uses the allowance that it weighed, and frees the rest of its approval" {
  with_server(() => {
    loan = Loan()
    expect outcome(loan.lab.report_sample(loan.ask(600).int_at("id"), 450)) == "not_approved"

    id = loan.get_approval(600)
    expect outcome(loan.lab.report_sample(id, 601)) == "beyond_approval"
    expect loan.lab.report_sample(id, 450).text_at("taken_on") == "2027-03-01"
    expect loan.totals().remaining_mg == 550
    expect loan.line().int_at("destroyed_mg") == 450 and loan.line().int_at("reserved_mg") == 0

    expect outcome(loan.lab.report_sample(id, 1)) == "not_approved"
    expect outcome(loan.lab.researcher.post("/requests/{id}/withdraw", "")) == "already_decided"
  })
}

test "a sample may be reported late, if it was taken in time" {
  with_server(() => {
    loan = Loan()
    id = loan.get_approval(600)
    skip_to(31)
    for (taken_on, expected) in [
      ("2027-02-19", "400"),
      ("2027-04-01", "400"),
      ("2027-03-23", "past_due"),
      ("2027-03-22", "200"),
    ] {
      expect outcome(loan.lab.report_sample(id, 600, on: taken_on)) == expected
    }
  })
}

test "an overrun is recorded as unapproved, and suspends approvals that no longer fit" {
  with_server(() => {
    loan = Loan()
    (overrun, other) = (loan.get_approval(500), loan.get_approval(300))
    expect correct_sample(overrun, 700).int_at("unapproved_mg") == 200
    expect loan.line().int_at("reserved_mg") == 300 and loan.totals().remaining_mg == 0

    expect correct_sample(overrun, 701).int_at("unapproved_mg") == 201
    expect curator().get("/requests?status=suspended").int_at("items.0.id") == other
    expect outcome(loan.lab.report_sample(other, 300)) == "not_approved"
    expect outcome(decide(other, "approve")) == "over_allowance"

    expect outcome(correct_sample(overrun, 10_001)) == "not_held"
    expect correct_sample(overrun, 70).int_at("unapproved_mg") == 0
    expect outcome(decide(other, "approve")) == "200" and loan.totals().remaining_mg == 630
  })
}

test "only the curator records a sample that was never asked for, even past the allowance" {
  with_server(() => {
    loan = Loan()
    (path, sample) = ("/lines/{loan.line_ids[0]}/samples", `{"analysis":"dna","weight_mg":1500}`)
    expect outcome(loan.lab.researcher.post(path, sample)) == "403"
    expect record_unasked(loan.line_ids[0], 1500).int_at("unapproved_mg") == 1500
    expect loan.permit().json_at("sampling")
      == `{"destroyed_mg":1500,"unapproved_mg":1500,"reserved_mg":0,"lost_mg":0,"remaining_mg":0,"is_overdrawn":true}`
    expect outcome(loan.ask(1)) == "over_allowance"
  })
}

test "sending a correction twice doesn't make an overrun approved" {
  with_server(() => {
    loan = Loan()
    id = loan.get_approval(600)
    _ = (loan.lab.report_sample(id, 60), loan.get_approval(800))
    for _ in 0..2 {
      expect correct_sample(id, 600).int_at("unapproved_mg") == 400
      expect curator().get("/requests?status=suspended").int_at("items.size") == 1
    }
  })
}

test "an approval doesn't cover a sample from the day before" {
  with_server(() => {
    loan = Loan.of_one(5000)
    skip_to(30)
    id = loan.get_approval(400)
    expect outcome(loan.lab.report_sample(id, 400, on: "2027-03-29")) == "before_approval"
    expect curator().get("/requests?status=approved").text_at("items.0.approved_on") == "2027-03-30"

    expect correct_sample(id, 400, on: "2027-03-29").int_at("unapproved_mg") == 400
    expect loan.totals().unapproved_mg == 400
    expect loan.totals().remaining_mg == 100
  })
}

test "an approval may be dated from the day that its line left until today" {
  with_server(() => {
    loan = Loan.of_one(5000)
    skip_to(30)
    id = loan.ask(400).int_at("id")
    for outside in ["2027-03-31", "2027-02-28"] { expect outcome(approve_on(outside, id)) == "400" }
    expect curator().get("/requests?status=pending").json_at("items.0.approved_on") == "null"

    expect approve_on("2027-03-10", id).text_at("approved_on") == "2027-03-10"
    expect loan.lab.report_sample(id, 400, on: "2027-03-10").int_at("unapproved_mg") == 0
  })
}

test "an approval that gives no day is today's, and a misspelled field isn't taken for none" {
  with_server(() => {
    path = "/requests/{Loan().ask(100).int_at("id")}/approve"
    expect outcome(curator().post(path, `{"approved":"2027-02-25"}`)) == "400"
    body = each("", `{}`, `{"approved_on":null}`)
    expect curator().post(path, body).text_at("approved_on") == "2027-03-01"
  })
}

test "an earlier day doesn't let a request be approved once its line is past due" {
  with_server(() => {
    id = Loan().ask(100).int_at("id")
    skip_to(23)
    expect outcome(approve_on("2027-03-10", id)) == "past_due"
  })
}

// Returns the id of a sample that's approved on day 2, and taken on day 5.
fn Loan.take_approved(self, weight_mg: Int) -> Int {
  skip_to(2)
  id = @get_approval(weight_mg)
  skip_to(5)
  expect outcome(@lab.report_sample(id, weight_mg)) == "200"
  id
}

test "undoing a correction gives a sample its cover back, even on an overdrawn permit" {
  with_server(() => {
    loan = Loan.of_one(5000)
    id = loan.take_approved(400)
    _ = loan.write_off("lost", 600)
    for (taken_on, weight_mg, unapproved_mg) in [
      ("2027-03-05", 40, 0),
      ("2027-03-05", 400, 0),
      ("2027-03-01", 400, 400),
      ("2027-03-05", 400, 0),
      ("2027-03-05", 0, 0),
      ("2027-03-05", 450, 50),
    ] {
      expect correct_sample(id, weight_mg, on: taken_on).int_at("unapproved_mg") == unapproved_mg
      expect loan.totals().is_overdrawn
    }
  })
}

test "a sample doesn't get back the cover that another has used since" {
  with_server(() => {
    loan = Loan.of_one(5000)
    id = loan.take_approved(400)
    _ = correct_sample(id, 40)
    _ = (loan.lab.report_sample(loan.get_approval(300), 300), loan.write_off("lost", 600))
    for _ in 0..2 {
      expect correct_sample(id, 400).int_at("unapproved_mg") == 200
    }

    expect curator().get("/requests").int_at("items.1.unapproved_mg") == 0
  })
}

test "a sample that gets its cover back suspends the approvals that no longer fit" {
  with_server(() => {
    loan = Loan.of_one(5000)
    id = loan.take_approved(400)
    _ = (correct_sample(id, 40), loan.get_approval(100), loan.write_off("lost", 300))
    expect curator().get("/requests").text_at("items.1.status") == "approved"

    expect correct_sample(id, 400).int_at("unapproved_mg") == 0
    expect curator().get("/requests").text_at("items.1.status") == "suspended"
    expect loan.totals().is_overdrawn and loan.totals().reserved_mg == 0
  })
}

test "a lab can't report a sample from after the day that all of its specimen was back" {
  with_server(() => {
    loan = Loan.of_one(800_000)
    skip_to(2)
    id = loan.get_approval(400)
    skip_to(10)
    _ = loan.lab.return_piece("SK 1", 800_000)
    skip_to(15)
    _ = Loan.of_one(800_000, "SK 1", to: Lab("Oxford"), under: loan.permit_id)

    skip_to(20)
    for taken_on in ["2027-03-20", "2027-03-11"] {
      expect outcome(loan.lab.report_sample(id, 400, on: taken_on)) == "not_held"
      expect curator().get("/requests").text_at("items.0.status") == "approved"
    }

    expect outcome(loan.lab.report_sample(id, 400, on: "2027-03-10")) == "200"
  })
}

test "a lab can report only as much as it had left, but the curator can record more" {
  with_server(() => {
    loan = Loan.of_one(5000)
    skip_to(2)
    id = loan.get_approval(400)
    skip_to(10)
    _ = loan.lab.return_piece("SK 1", 4700)

    skip_to(12)
    expect outcome(loan.lab.report_sample(id, 401)) == "beyond_approval"
    expect outcome(loan.lab.report_sample(id, 301)) == "not_held"
    expect outcome(loan.lab.report_sample(id, 300)) == "200"
    expect outcome(loan.lab.report_sample(id, 301)) == "not_approved"
    expect correct_sample(id, 400).int_at("unapproved_mg") == 0
    expect loan.line().text_at("weight") == "surplus"
  })
}

test "samples that are reported at once can't together weigh more than the lab had" {
  with_server(() => {
    loan = Loan.of_one(5000)
    ids = List.filled_by(4, _ => loan.get_approval(100))
    _ = loan.lab.return_piece("SK 1", 4701)
    skip_to(2)
    outcomes = tasks.map_index(ids.size, at => outcome(loan.lab.report_sample(ids[at], 100)))
    expect outcomes.sorted() == ["200", "200", "not_held", "not_held"]
  })
}

test "of several refusals that apply, the same one comes first" {
  with_server(() => {
    loan = Loan.of_one(5000)
    (first, second) = (loan.ask(400).int_at("id"), loan.ask(400).int_at("id"))
    skip_to(2)
    expect outcome(decide(first, "approve")) == "200"
    expect outcome(loan.ask(5000)) == "not_held"
    expect outcome(loan.lab.report_sample(first, 401, on: "2027-03-01")) == "beyond_approval"

    skip_to(92)
    expect outcome(loan.ask(5000)) == "past_due"
    expect outcome(decide(first, "approve")) == "already_decided"
    expect outcome(decide(second, "approve")) == "over_allowance"
    expect outcome(loan.lab.report_sample(second, 400)) == "past_due"
  })
}

// The curator sends what the lab would.
fn Lab.by_curator(self) -> Lab { Lab { ..self, researcher: curator() } }

test "what a lab had is less its later samples, but not what's in transit, whoever reports" {
  with_server(() => {
    loan = Loan.of_one(5000)
    skip_to(2)
    (first, second) = (loan.get_approval(200), loan.get_approval(200))
    skip_to(5)
    _ = (loan.lab.return_piece("SK 1", 4700), loan.lab.send_back([("SK 1", 300)]))
    skip_to(12)
    expect outcome(loan.lab.report_sample(first, 200)) == "200"

    by_curator = loan.lab.by_curator()
    for sender in [loan.lab, by_curator] {
      expect outcome(sender.report_sample(second, 101, on: "2027-03-08")) == "not_held"
    }

    expect outcome(by_curator.report_sample(second, 100, on: "2027-03-08")) == "200"
  })
}

test "a lab isn't sent to the curator with a sample that the curator couldn't record either" {
  with_server(() => {
    loan = Loan.of_one(300)
    id = loan.get_approval(200)
    _ = record_unasked(loan.line_ids[0], 101)
    for refused in [loan.lab.report_sample(id, 200), correct_sample(id, 200)] {
      expect refused.text_at("error") == "The samples would weigh more than was sent."
    }

    expect outcome(loan.lab.report_sample(id, 199)) == "200"
  })
}

test "a lab has at most 2,000 requests under a permit, counting those that have ended" {
  with_server(() => {
    loan = Loan.of_one(5000)
    other = Loan.of_one(5000, "SK 2", to: Lab("Oxford"), under: loan.permit_id)

    // Sending these would take minutes.
    expect is_saved("""
      insert into request (permit_id, lab_id, line_id, analysis, weight_mg, status)
      select 1, 1, 1, 'dna', 1, 'pending' from generate_series(1, 1999)
      """)
    expect outcome(decide(loan.ask(1).int_at("id"), "withdraw")) == "200"

    for sender in [loan.lab, loan.lab.by_curator()] {
      expect outcome(sender.ask(loan.line_ids[0], 1)) == "too_many"
    }

    expect outcome(other.ask(1)) == "201" and outcome(record_unasked(loan.line_ids[0], 1)) == "201"
  })
}
