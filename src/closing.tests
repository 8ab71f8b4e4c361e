import keys
import tasks
import server/scenarios
import ./helpers {
  Loan, assign_to, correct_sample, curator, decide, outcome, skip_to, weigh_in, with_server,
}

with scenarios
with Keys, keys.KeyChecks = helpers.test_keys()

fn Loan.is_closed(self, at: Int = 0) -> Bool { @line(at).text_at("status") == "closed" }

test "a line closes when the last of its weight and results is in, and not before" {
  with_server(() => {
    loan = Loan()
    _ = loan.lab.report_sample(loan.get_approval(500), 500)
    _ = loan.lab.report("SK 1", "micro-ct")
    _ = loan.lab.return_piece("SK 1a", 9400)
    expect not loan.is_closed() and loan.line().json_at("closed_on") == "null"
    _ = loan.lab.report("SK 1", "dna")
    expect loan.is_closed() and loan.line().text_at("closed_on") == "2027-03-01"
    expect outcome(loan.ask(1)) == "line_closed"

    _ = loan.lab.report("SK 2", "micro-ct")
    id = loan.lab.send_back([("SK 2", 10_000)]).int_at("items.0.id")
    expect not loan.is_closed(1)
    expect curator().get("/lines?status=open").int_at("items.0.id") == loan.line_ids[1]
    _ = weigh_in(id, 10_000)
    expect loan.is_closed(1) and curator().get("/lines?status=closed").int_at("items.size") == 2
  })
}

test "an open request keeps a line open, even if it's within the tolerance" {
  with_server(() => {
    loan = Loan()
    (approved, pending) = (loan.get_approval(50), loan.ask(20).int_at("id"))
    _ = loan.lab.report("SK 1", "micro-ct")
    _ = loan.lab.return_piece("SK 1", 9950)
    _ = decide(approved, "withdraw")
    expect not loan.is_closed()
    _ = decide(pending, "refuse")
    expect loan.is_closed()
  })
}

test "a correction reopens a line, and more news doesn't move the day that it closed" {
  with_server(() => {
    loan = Loan()
    sample = loan.get_approval(500)
    _ = loan.lab.report_sample(sample, 500)
    _ = (loan.lab.report("SK 1", "micro-ct"), loan.lab.report("SK 1", "dna"))
    piece = loan.lab.return_piece("SK 1", 9500).int_at("id")
    skip_to(2)
    _ = loan.lab.report("SK 1", "isotopes")
    expect loan.line().text_at("closed_on") == "2027-03-01"

    _ = correct_sample(sample, 50)
    expect not loan.is_closed()
    _ = correct_sample(sample, 500)
    expect loan.line().text_at("closed_on") == "2027-03-02"
    _ = assign_to("/fragments/{piece}", loan.line_ids[1])
    expect not loan.is_closed()
    _ = assign_to("/fragments/{piece}", loan.line_ids[0])
    expect loan.is_closed()
    _ = curator().delete("/reports/1")
    expect not loan.is_closed()
  })
}

test "a line closes even if its last fragments and its report arrive at once" {
  with_server(() => {
    loan = Loan()
    _ = loan.lab.send_back([("SK 1a", 5000), ("SK 1b", 5000)])
    statuses = tasks.map_index(3, at => {
      if at == 0 {
        loan.lab.report("SK 1", "micro-ct").status()
      } else {
        weigh_in(at, 5000).status()
      }
    })

    expect statuses == [201, 200, 200] and loan.is_closed()
  })
}
