import keys
import server/scenarios
import ./helpers {
  Lab, Loan, assign_to, correct_sample, curator, outcome, send, skip_to, with_server,
}

with scenarios
with Keys, keys.KeyChecks = helpers.test_keys()

test "a report meets only the promise that it names, on its own line" {
  with_server(() => {
    loan = Loan()
    expect loan.lab.report("SK 1", "isotopes").int_at("line_id") == loan.line_ids[0]
    expect outcome(loan.lab.report("SK 1", "Micro CT")) == "400"
    expect loan.line(0).json_at("results_owed") == `["micro-ct"]`

    _ = loan.lab.report("sk1/a", "micro-ct")
    expect loan.line(0).json_at("results_owed") == "[]"
    expect loan.line(1).json_at("results_owed") == `["micro-ct"]`
    expect outcome(curator().delete("/dispatches/{loan.dispatch_id}")) == "in_use"
  })
}

test "taking a sample promises its result" {
  with_server(() => {
    loan = Loan()
    id = loan.get_approval(100)
    expect loan.line().json_at("results_owed") == `["micro-ct"]`
    _ = loan.lab.report_sample(id, 100)
    expect loan.line().json_at("results_owed") == `["dna","micro-ct"]`
    _ = correct_sample(id, 0)
    expect loan.line().json_at("results_owed") == `["micro-ct"]`
  })
}

test "a report goes to the trip that owes it, and waits for the curator if two do" {
  with_server(() => {
    loan = Loan()
    _ = loan.lab.return_piece("SK 1", 10_000)
    second = send(loan.permit_id, loan.lab, ["SK 1"], "2027-03-01").int_at("lines.0.id")
    id = loan.lab.report("SK 1", "micro-ct").int_at("id")
    expect curator().get("/reports?matched=false").int_at("items.0.id") == id

    expect outcome(assign_to("/reports/{id}", second)) == "200"
    expect loan.lab.report("SK 1", "micro-ct").int_at("line_id") == loan.line_ids[0]
  })
}

test "another lab's report doesn't count, and a rejected one is owed again" {
  with_server(() => {
    (loan, other) = (Loan(), Lab("Oxford"))
    foreign = other.report("SK 1", "micro-ct")
    expect foreign.json_at("line_id") == "null"
    expect outcome(assign_to("/reports/{foreign.int_at("id")}", loan.line_ids[0])) == "other_lab"

    path = "/reports/{loan.lab.report("SK 1", "micro-ct").int_at("id")}"
    expect other.researcher.get("/reports").int_at("items.size") == 1
    expect outcome(loan.lab.researcher.delete(path)) == "403"
    expect outcome(curator().delete(path)) == "204"
    expect loan.line().json_at("results_owed") == `["micro-ct"]`
  })
}

test "a line stays open for the result of a sample that was taken after its last report" {
  with_server(() => {
    loan = Loan.of_one(5000)
    skip_to(2)
    _ = loan.lab.report_sample(loan.get_approval(100, "c14"), 100)
    skip_to(5)
    _ = loan.lab.report("SK 1", "c14")
    skip_to(8)
    _ = loan.lab.report_sample(loan.get_approval(300, "c14"), 300)
    skip_to(10)
    _ = loan.lab.return_piece("SK 1", 4600)
    expect loan.line().text_at("status") == "open" and loan.line().text_at("weight") == "balanced"
    expect loan.line().json_at("results_owed") == `["c14"]`
    expect curator().get("/owed").int_at("items.0.results_owed") == 1

    skip_to(12)
    id = loan.lab.report("SK 1", "c14").int_at("id")
    expect loan.line().text_at("status") == "closed"
    _ = curator().delete("/reports/{id}")
    expect loan.line().text_at("status") == "open"
  })
}

test "a sample's promise is judged afresh when its day is corrected" {
  with_server(() => {
    loan = Loan.of_one(5000)
    skip_to(2)
    (first, second) = (loan.get_approval(50), loan.get_approval(50))
    skip_to(3)
    _ = loan.lab.report_sample(first, 50)
    skip_to(5)
    _ = loan.lab.report("SK 1", "dna")
    skip_to(8)
    _ = loan.lab.report_sample(second, 50)
    expect loan.line().json_at("results_owed") == `["dna"]`

    for (day, weight_mg, owed) in [
      ("2027-03-05", 50, "[]"),
      ("2027-03-06", 50, `["dna"]`),
      ("2027-03-06", 0, "[]"),
    ] {
      expect outcome(correct_sample(second, weight_mg, on: day)) == "200"
      expect loan.line().json_at("results_owed") == owed
    }
  })
}

test "a trip is waiting for a report again once another sample has been taken" {
  with_server(() => {
    loan = Loan.of_one(5000)
    _ = loan.lab.report("SK 1", "dna")
    skip_to(2)
    _ = loan.lab.report_sample(loan.get_approval(100), 100)
    _ = loan.lab.return_piece("SK 1", 4900)
    expect outcome(send(loan.permit_id, loan.lab, ["SK 1"], "2027-03-02")) == "201"
    expect loan.lab.report("SK 1", "dna").int_at("line_id") == loan.line_ids[0]
  })
}

test "findings have at most 20,000 bytes" {
  with_server(() => {
    lab = Loan.of_one(5000).lab
    for (more, expected) in [("x", "400"), ("", "201")] {
      body = json.object().put("label", "SK 1").put("analysis", "dna")
      report = body.put("findings", "é".repeat(10_000) + more).finish()
      expect outcome(lab.researcher.post("/reports", report)) == expected
    }
  })
}

test "a report from the curator has to name its lab" {
  with_server(() => {
    _ = Loan.of_one(5000)
    for (report, expected) in [
      (`{"label":"SK 1","analysis":"dna","findings":"None."}`, "400"),
      (`{"label":"SK 1","analysis":"dna","findings":"None.","lab_id":1}`, "201"),
    ] {
      expect outcome(curator().post("/reports", report)) == expected
    }
  })
}
