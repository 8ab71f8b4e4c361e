import keys
import server/scenarios
import ./helpers { Lab, Loan, assign_to, curator, outcome, send, with_server }

with scenarios
with Keys, keys.KeyChecks = helpers.test_keys()

test "a report meets only the promise that it names, on its own line" {
  with_server(() => {
    loan = Loan()
    expect loan.lab.report("SK 1", "isotopes").int_at("line_id") == loan.line_ids[0]
    expect outcome(loan.lab.report("SK 1", "Micro CT")) == "400"
    expect loan.line(0).json_at("results_owed") == `["micro-ct"]`

    _ = loan.lab.report("sk1/a", "micro-ct")
    expect loan.line(0).json_at("results_owed") == "[]"
    expect loan.line(1).json_at("results_owed") == `["micro-ct"]`
    expect outcome(curator().delete("/dispatches/{loan.dispatch_id}")) == "in_use"
  })
}

test "taking a sample promises its result" {
  with_server(() => {
    loan = Loan()
    id = loan.get_approval(100)
    expect loan.line().json_at("results_owed") == `["micro-ct"]`
    _ = loan.lab.report_sample(id, 100)
    expect loan.line().json_at("results_owed") == `["dna","micro-ct"]`
    _ = helpers.correct_sample(id, 0)
    expect loan.line().json_at("results_owed") == `["micro-ct"]`
  })
}

test "a report goes to the trip that owes it, and waits for the curator if two do" {
  with_server(() => {
    loan = Loan()
    _ = loan.lab.return_piece("SK 1", 10_000)
    second = send(loan.permit_id, loan.lab, ["SK 1"], "2027-03-01").int_at("lines.0.id")
    id = loan.lab.report("SK 1", "micro-ct").int_at("id")
    expect curator().get("/reports?matched=false").int_at("items.0.id") == id

    expect outcome(assign_to("/reports/{id}", second)) == "200"
    expect loan.lab.report("SK 1", "micro-ct").int_at("line_id") == loan.line_ids[0]
  })
}

test "another lab's report doesn't count, and a rejected one is owed again" {
  with_server(() => {
    (loan, other) = (Loan(), Lab("Oxford"))
    foreign = other.report("SK 1", "micro-ct")
    expect foreign.json_at("line_id") == "null"
    expect outcome(assign_to("/reports/{foreign.int_at("id")}", loan.line_ids[0])) == "other_lab"

    path = "/reports/{loan.lab.report("SK 1", "micro-ct").int_at("id")}"
    expect other.researcher.get("/reports").int_at("items.size") == 1
    expect outcome(loan.lab.researcher.delete(path)) == "403"
    expect outcome(curator().delete(path)) == "204"
    expect loan.line().json_at("results_owed") == `["micro-ct"]`
  })
}
