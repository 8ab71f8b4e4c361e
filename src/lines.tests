import keys
import tasks
import server/scenarios
import ./helpers {
  Lab, Loan, Terms, assign_to, correct_sample, curator, decide, listed, outcome, skip_to, weigh_in,
  with_server,
}

with scenarios
with Keys, keys.KeyChecks = helpers.test_keys()

fn Loan.is_closed(self, at: Int = 0) -> Bool { @line(at).text_at("status") == "closed" }

test "a line closes when the last of its weight and results is in, and not before" {
  with_server(() => {
    loan = Loan()
    _ = loan.lab.report_sample(loan.get_approval(500), 500)
    _ = loan.lab.report("SK 1", "micro-ct")
    _ = loan.lab.return_piece("SK 1a", 9400)
    expect not loan.is_closed() and loan.line().json_at("closed_on") == "null"
    _ = loan.lab.report("SK 1", "dna")
    expect loan.is_closed() and loan.line().text_at("closed_on") == "2027-03-01"
    expect outcome(loan.ask(1)) == "line_closed"

    _ = loan.lab.report("SK 2", "micro-ct")
    id = loan.lab.send_back([("SK 2", 10_000)]).int_at("items.0.id")
    expect not loan.is_closed(1)
    expect curator().get("/lines?status=open").int_at("items.0.id") == loan.line_ids[1]
    _ = weigh_in(id, 10_000)
    expect loan.is_closed(1) and curator().get("/lines?status=closed").int_at("items.size") == 2
  })
}

test "an open request keeps a line open, even if it's within the tolerance" {
  with_server(() => {
    loan = Loan()
    (approved, pending) = (loan.get_approval(50), loan.ask(20).int_at("id"))
    _ = loan.lab.report("SK 1", "micro-ct")
    _ = loan.lab.return_piece("SK 1", 9950)
    _ = decide(approved, "withdraw")
    expect not loan.is_closed()
    _ = decide(pending, "refuse")
    expect loan.is_closed()
  })
}

test "a correction reopens a line, and more news doesn't move the day that it closed" {
  with_server(() => {
    loan = Loan()
    sample = loan.get_approval(500)
    _ = loan.lab.report_sample(sample, 500)
    _ = (loan.lab.report("SK 1", "micro-ct"), loan.lab.report("SK 1", "dna"))
    piece = loan.lab.return_piece("SK 1", 9500).int_at("id")
    skip_to(2)
    _ = loan.lab.report("SK 1", "isotopes")
    expect loan.line().text_at("closed_on") == "2027-03-01"

    _ = correct_sample(sample, 50)
    expect not loan.is_closed()
    _ = correct_sample(sample, 500)
    expect loan.line().text_at("closed_on") == "2027-03-02"
    _ = assign_to("/fragments/{piece}", loan.line_ids[1])
    expect not loan.is_closed()
    _ = assign_to("/fragments/{piece}", loan.line_ids[0])
    expect loan.is_closed()
    _ = curator().delete("/reports/1")
    expect not loan.is_closed()
  })
}

test "a line closes even if its last fragments and its report arrive at once" {
  with_server(() => {
    loan = Loan()
    _ = loan.lab.send_back([("SK 1a", 5000), ("SK 1b", 5000)])
    statuses = tasks.map_index(3, at => {
      if at == 0 {
        loan.lab.report("SK 1", "micro-ct").status()
      } else {
        weigh_in(at, 5000).status()
      }
    })

    expect statuses == [201, 200, 200] and loan.is_closed()
  })
}

test "correcting a line's weight closes or reopens it, and it goes on showing its first weight" {
  with_server(() => {
    loan = Loan.of_one(42_000)
    _ = decide(loan.ask(100).int_at("id"), "withdraw")
    _ = loan.lab.return_piece("SK 1", 4170)
    expect loan.line().int_at("first_sent_mg") == 42_000
    expect loan.line().json_at("weight_reason") == "null"

    line = helpers.correct_weight(loan.line_ids[0], 4200, "extra zero")
    expect line.status() == 200 and line.body == loan.line().body
    expect line.text_at("status") == "closed" and line.text_at("weight_reason") == "extra zero"
    expect line.int_at("sent_mg") == 4200 and line.int_at("tolerance_mg") == 42
    expect line.int_at("first_sent_mg") == 42_000

    later = helpers.send(loan.permit_id, loan.lab, ["SK 1"], "2027-03-01")
    again = helpers.correct_weight(loan.line_ids[0], 4300, "misread")
    expect again.text_at("status") == "open" and again.text_at("weight_reason") == "misread"
    expect again.int_at("tolerance_mg") == 43 and again.int_at("owed_mg") == 130
    expect again.int_at("first_sent_mg") == 42_000
    expect curator().get("/lines").json_at("items.1") == later.json_at("lines.0")
  })
}

test "only the curator corrects a weight, with a reason, and not to less than is spoken for" {
  with_server(() => {
    loan = Loan.of_one(5000)
    _ = (loan.lab.report_sample(loan.get_approval(100), 100), loan.get_approval(200), loan.ask(50))
    for (weight_mg, reason, expected) in [
      (299, Text("typo"), "not_held"),
      (0, "typo", "400"),
      (300, " \u{a0}", "400"),
      (300, "é".repeat(501), "400"),
      (300, "é".repeat(500), "200"),
    ] {
      expect outcome(helpers.correct_weight(loan.line_ids[0], weight_mg, reason)) == expected
    }

    correction = `{"weight_mg":300,"reason":"typo"}`
    expect outcome(loan.lab.researcher.put("/lines/{loan.line_ids[0]}/weight", correction)) == "403"
    expect outcome(helpers.correct_weight(99, 300)) == "404"
  })
}

test "of a correction and an approval that don't both fit, just one goes ahead" {
  with_server(() => {
    loan = Loan.of_one(5000)
    id = loan.ask(400).int_at("id")
    (corrected, approved) = tasks.all(
      () => outcome(helpers.correct_weight(loan.line_ids[0], 399)),
      () => outcome(decide(id, "approve")),
    )

    expect [corrected, approved].sorted() == ["200", "not_held"]
  })
}

fn ids_at(path: Str) -> List<Int> { listed<Int>(curator().get(path), "id") }

test "lines, fragments and extensions are listed by their filters" {
  with_server(() => {
    first = Loan.of_one(5000)
    second = Loan.of_one(5000, "SK 2", to: Lab("Oxford"), under: first.permit_id)
    other_permit = Terms { number: "SAHRA 2", max_days_away: 90 }.post().int_at("id")
    third = Loan.of_one(5000, "SK 3", to: first.lab, under: other_permit)
    expect ids_at("/lines?permit_id={first.permit_id}") == [1, 2]
    expect ids_at("/lines?lab_id={first.lab.id}") == [1, 3]
    expect ids_at("/lines?permit_id={first.permit_id}&lab_id={first.lab.id}") == [1]
    expect ids_at("/lines?dispatch_id={second.dispatch_id}") == [2]
    expect first.lab.researcher.get("/lines?lab_id={second.lab.id}").int_at("items.size") == 0

    _ = (first.lab.send_back([("SK 1a", 100), ("SK 1b", 100)]), weigh_in(1, 100))
    expect ids_at("/fragments?received=true") == [1] and ids_at("/fragments?received=false") == [2]

    _ = (first.extend(["SK 1"], "2027-07-01"), third.extend(["SK 3"], "2027-07-01"))
    expect ids_at("/extensions") == [1, 2] and ids_at("/extensions?line_id=3") == [2]
  })
}
