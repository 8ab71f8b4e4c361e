import keys
import tasks
import server/scenarios
import ./helpers { Lab, Loan, Terms, curator, decide, listed, outcome, weigh_in, with_server }

with scenarios
with Keys, keys.KeyChecks = helpers.test_keys()

test "correcting a line's weight closes or reopens it, and it goes on showing its first weight" {
  with_server(() => {
    loan = Loan.of_one(42_000)
    _ = decide(loan.ask(100).int_at("id"), "withdraw")
    _ = loan.lab.return_piece("SK 1", 4170)
    expect loan.line().int_at("first_sent_mg") == 42_000
    expect loan.line().json_at("weight_reason") == "null"

    line = helpers.correct_weight(loan.line_ids[0], 4200, "extra zero")
    expect line.status() == 200 and line.body == loan.line().body
    expect line.text_at("status") == "closed" and line.text_at("weight_reason") == "extra zero"
    expect line.int_at("sent_mg") == 4200 and line.int_at("tolerance_mg") == 42
    expect line.int_at("first_sent_mg") == 42_000

    later = helpers.send(loan.permit_id, loan.lab, ["SK 1"], "2027-03-01")
    again = helpers.correct_weight(loan.line_ids[0], 4300, "misread")
    expect again.text_at("status") == "open" and again.text_at("weight_reason") == "misread"
    expect again.int_at("tolerance_mg") == 43 and again.int_at("owed_mg") == 130
    expect again.int_at("first_sent_mg") == 42_000
    expect curator().get("/lines").json_at("items.1") == later.json_at("lines.0")
  })
}

test "only the curator corrects a weight, with a reason, and not to less than is spoken for" {
  with_server(() => {
    loan = Loan.of_one(5000)
    _ = (loan.lab.report_sample(loan.get_approval(100), 100), loan.get_approval(200), loan.ask(50))
    for (weight_mg, reason, expected) in [
      (299, Text("typo"), "not_held"),
      (0, "typo", "400"),
      (300, " \u{a0}", "400"),
      (300, "é".repeat(501), "400"),
      (300, "é".repeat(500), "200"),
    ] {
      expect outcome(helpers.correct_weight(loan.line_ids[0], weight_mg, reason)) == expected
    }

    correction = `{"weight_mg":300,"reason":"typo"}`
    expect outcome(loan.lab.researcher.put("/lines/{loan.line_ids[0]}/weight", correction)) == "403"
    expect outcome(helpers.correct_weight(99, 300)) == "404"
  })
}

test "of a correction and an approval that don't both fit, just one goes ahead" {
  with_server(() => {
    loan = Loan.of_one(5000)
    id = loan.ask(400).int_at("id")
    (corrected, approved) = tasks.all(
      () => outcome(helpers.correct_weight(loan.line_ids[0], 399)),
      () => outcome(decide(id, "approve")),
    )

    expect [corrected, approved].sorted() == ["200", "not_held"]
  })
}

fn ids_at(path: Str) -> List<Int> { listed<Int>(curator().get(path), "id") }

test "lines, fragments and extensions are listed by their filters" {
  with_server(() => {
    first = Loan.of_one(5000)
    second = Loan.of_one(5000, "SK 2", to: Lab("Oxford"), under: first.permit_id)
    other_permit = Terms { number: "SAHRA 2", max_days_away: 90 }.post().int_at("id")
    third = Loan.of_one(5000, "SK 3", to: first.lab, under: other_permit)
    expect ids_at("/lines?permit_id={first.permit_id}") == [1, 2]
    expect ids_at("/lines?lab_id={first.lab.id}") == [1, 3]
    expect ids_at("/lines?permit_id={first.permit_id}&lab_id={first.lab.id}") == [1]
    expect ids_at("/lines?dispatch_id={second.dispatch_id}") == [2]
    expect first.lab.researcher.get("/lines?lab_id={second.lab.id}").int_at("items.size") == 0

    _ = (first.lab.send_back([("SK 1a", 100), ("SK 1b", 100)]), weigh_in(1, 100))
    expect ids_at("/fragments?received=true") == [1] and ids_at("/fragments?received=false") == [2]

    _ = (first.extend(["SK 1"], "2027-07-01"), third.extend(["SK 3"], "2027-07-01"))
    expect ids_at("/extensions") == [1, 2] and ids_at("/extensions?line_id=3") == [2]
  })
}

fn remove_line(id: Int) -> Text { outcome(curator().delete("/lines/{id}")) }

test "a line that was listed by mistake can be deleted, though another on its dispatch is in use" {
  with_server(() => {
    loan = Loan(Terms { specimens: ["SK 6", "SK 7"] })
    lab = loan.lab
    for id in loan.line_ids { _ = helpers.correct_weight(id, 5000) }
    _ = decide(loan.ask(100).int_at("id"), "withdraw")
    (kept, mistaken) = (loan.line(), loan.line_ids[1])

    expect outcome(lab.researcher.delete("/lines/{mistaken}")) == "403"
    expect remove_line(mistaken) == "204" and remove_line(mistaken) == "404"
    expect remove_line(loan.line_ids[0]) == "in_use" and loan.line().body == kept.body
    owed = lab.researcher.get("/owed")
    expect owed.int_at("items.0.open_lines") == 1 and owed.int_at("items.0.owed_mg") == 5000

    again = Loan.of_one(5000, "SK 7", to: Lab("Oxford"), under: loan.permit_id)
    expect outcome(again.extend(["SK 7"], "2027-06-01")) == "201"
    expect remove_line(again.line_ids[0]) == "204"
    expect curator().get("/extensions").int_at("items.size") == 0
    dispatches = curator().get("/dispatches")
    expect dispatches.int_at("items.size") == 1
      and dispatches.int_at("items.0.id") == loan.dispatch_id
  })
}

test "a dispatch goes with its last line, even if its lines are deleted at once" {
  with_server(() => {
    loan = Loan()
    expect tasks.map(loan.line_ids, id => remove_line(id)) == ["204", "204"]
    expect curator().get("/dispatches").int_at("items.size") == 0
  })
}

test "a line isn't deleted from under a request, a fragment, a report or a loss" {
  list = each("/requests", "/fragments", "/reports", "/losses")
  with_server(() => {
    loan = Loan()
    id = loan.line_ids[0]

    // Either the row comes in time to keep the line, or it never reaches it.
    (deleted, _) = tasks.all(() => remove_line(id), () => loan.add_to(list))
    rows = curator().get("{list}?line_id={id}").int_at("items.size")
    expect "{deleted} {rows} {loan.line().status()}" is "204 0 404" | "in_use 1 200"

    other = Loan { ..loan, line_ids: [loan.line_ids[1]] }
    expect outcome(other.add_to(list)) == "201" and remove_line(other.line_ids[0]) == "in_use"
  })
}

// Adds a row of this list to the loan's first line.
fn Loan.add_to(self, list: Str) -> scenarios.Reply {
  label = "SK {@line_ids[0]}"
  match list {
    "/requests" => @ask(100)
    "/fragments" => @lab.send_back([(label, 100)])
    "/reports" => @lab.report(label, "dna")
    else => @report_loss("lost", 100)
  }
}
