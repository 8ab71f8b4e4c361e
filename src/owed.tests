import keys
import server/scenarios
import ./helpers { Loan, curator, send, with_server }

with scenarios
with Keys, keys.KeyChecks = helpers.test_keys()

test "the curator sees what every lab owes, and a lab sees its own debt" {
  with_server(() => {
    loan = Loan()
    (late, _) = (helpers.Lab("Oxford"), helpers.Lab("Leipzig"))
    _ = send(loan.permit_id, late, ["SK 3"], "2027-01-05")
    _ = loan.lab.report_sample(loan.get_approval(500), 500)
    _ = loan.ask(100)
    _ = loan.lab.return_piece("SK 1a", 2500)
    _ = loan.lab.return_piece("SK 2", 10_200)

    owed = curator().get("/owed")
    expect owed.json_at("items.0")
      == `{"lab_id":1,"lab":"Wits","open_lines":2,"owed_mg":7000,"results_owed":3,"open_requests":1,`
        + `"open_losses":0,"lost_mg":0,"overdue_lines":0,"surplus_lines":1,`
        + `"earliest_due_on":"2027-03-22"}`
    expect owed.int_at("items.1.overdue_lines") == 1 and owed.int_at("items.1.owed_mg") == 10_000
    expect owed.int_at("items.2.open_lines") == 0
    expect late.researcher.get("/owed").json_at("items") == "[{owed.json_at("items.1")}]"

    _ = late.return_piece("SK 3", 9900)
    _ = late.report("SK 3", "micro-ct")
    settled = late.researcher.get("/owed")
    expect settled.int_at("items.0.open_lines") == 0 and settled.int_at("items.0.owed_mg") == 0
    expect settled.json_at("items.0.earliest_due_on") == "null"
  })
}

test "a lab shows its undecided losses, and what it has lost, even if that's waived and closed" {
  with_server(() => {
    (loan, _) = (Loan.of_one(5000), helpers.Lab("Oxford"))
    _ = (loan.lab.return_piece("SK 1", 4600), loan.write_off("drying", 100))
    _ = (loan.write_off("lost", 200), helpers.waive(loan.write_off("lost", 100).int_at("id")))
    _ = Loan.of_one(5000, "SK 2", to: loan.lab, under: loan.permit_id).report_loss("lost", 50)

    owed = curator().get("/owed")
    expect owed.int_at("items.0.open_lines") == 1 and owed.int_at("items.0.owed_mg") == 5000
    expect owed.int_at("items.0.open_losses") == 1 and owed.int_at("items.0.lost_mg") == 300
    expect owed.int_at("items.1.open_losses") == 0 and owed.int_at("items.1.lost_mg") == 0
  })
}
