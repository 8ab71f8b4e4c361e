import keys
import tasks
import server/scenarios { Reply }
import ./helpers {
  Lab, Loan, Terms, curator, decide, decide_loss, listed, outcome, send, skip_to, weigh_in,
  with_server,
}

with scenarios
with Keys, keys.KeyChecks = helpers.test_keys()

test "a loss is reported with a kind, a weight and a reason" {
  with_server(() => {
    loan = Loan.of_one(5000)
    reported = loan.report_loss("drying", 100)
    expect reported.status() == 201
    expect reported.body
      == `{"id":1,"line_id":1,"permit_id":1,"kind":"drying","weight_mg":100,"reason":"It's gone.",`
        + `"reported_on":"2027-03-01","reference":null,"status":"reported"}`

    for (kind, weight_mg, reason, expected) in [
      ("lost", 1, Text(" \u{a0}"), "400"),
      ("lost", 0, "dropped", "400"),
      ("stolen", 1, "dropped", "400"),
      ("lost", 1, "é".repeat(501), "400"),
      ("lost", 5001, "é".repeat(500), "201"),
    ] {
      expect outcome(loan.lab.report_loss(1, kind, weight_mg, reason)) == expected
    }

    by_curator = `{"kind":"lost","weight_mg":1,"reason":"dropped"}`
    expect outcome(curator().post("/lines/1/losses", by_curator)) == "201"
    expect outcome(curator().post("/lines/9/losses", by_curator)) == "404"
  })
}

test "a lab reaches only its own losses, and may cancel a reported one once" {
  with_server(() => {
    (loan, other) = (Loan.of_one(5000), Lab("Oxford"))
    path = "/losses/{loan.report_loss("lost", 100).int_at("id")}/cancel"
    expect outcome(other.report_loss(loan.line_ids[0], "lost", 100)) == "404"
    expect outcome(other.researcher.post(path, "")) == "404"
    expect other.researcher.get("/losses").int_at("items.size") == 0

    expect loan.lab.researcher.get("/losses").int_at("items.size") == 1
    cancelled = loan.lab.researcher.post(path, "")
    expect cancelled.status() == 200 and cancelled.text_at("status") == "cancelled"
    expect outcome(loan.lab.researcher.post(path, "")) == "wrong_status"
  })
}

test "losses are listed by pages, and by status, kind, line and permit" {
  with_server(() => {
    loan = Loan()
    _ = send(Terms { number: "SAHRA 2" }.post().int_at("id"), loan.lab, ["SK 3"])
    for (line_id, kind) in [(1, "lost"), (2, "drying"), (3, "lost"), (1, "drying")] {
      _ = loan.lab.report_loss(line_id, kind, 100)
    }

    _ = decide_loss(2, "cancel")
    cases: List<(Text, List<Int>)> = [
      ("status=reported", [1, 3, 4]),
      ("kind=lost", [1, 3]),
      ("line_id=1", [1, 4]),
      ("permit_id=1", [1, 2, 4]),
      ("kind=drying&status=cancelled", [2]),
      ("after={curator().get("/losses?limit=3").text_at("next")}", [4]),
    ]

    for (query, ids) in cases {
      expect listed<Int>(curator().get("/losses?{query}"), "id") == ids
    }
  })
}

test "a dispatch with a loss can't be deleted, even once that's cancelled" {
  with_server(() => {
    loan = Loan.of_one(5000)
    _ = decide_loss(loan.report_loss("lost", 100).int_at("id"), "cancel")
    expect outcome(curator().delete("/dispatches/{loan.dispatch_id}")) == "in_use"
  })
}

test "a reported loss changes no weight, but keeps its line open until it's decided" {
  with_server(() => {
    loan = Loan.of_one(5000)
    _ = loan.lab.return_piece("SK 1", 4990)
    closed = loan.line()
    id = loan.report_loss(each("drying", "lost"), 10).int_at("id")
    line = loan.line()
    expect line.text_at("status") == "open" and line.int_at("open_losses") == 1
    expect line.int_at("unaccounted_mg") == 10

    _ = decide_loss(id, "cancel")
    expect closed.text_at("status") == "closed" and loan.line().body == closed.body
  })
}

fn figures(reply: Reply, names: [Str]) -> List<Int> { names.map(name => reply.int_at(name)) }

fn Loan.verdicts(self) -> Text {
  line = @line()
  "{line.text_at("status")} {line.text_at("weight")} {line.text_at("time")}"
}

fn Loan.request_status(self) -> Text {
  curator().get("/requests?line_id={@line_ids[0]}").text_at("items.0.status")
}

test "accepted drying closes a line in time, however late it's reported, and costs no allowance" {
  with_server(() => {
    loan = Loan.of_one(5000)
    skip_to(60)
    _ = loan.lab.return_piece("SK 1", 4900)
    skip_to(100)
    id = loan.report_loss("drying", 100).int_at("id")
    expect loan.verdicts() == "open short overdue"
    expect figures(loan.line(), ["owed_mg", "open_losses"]) == [100, 1]

    accepted = decide_loss(id, "accept")
    expect accepted.status() == 200 and accepted.text_at("status") == "accepted"
    expect loan.verdicts() == "closed balanced in_time" and loan.totals().remaining_mg == 500
    expect figures(loan.line(), ["dried_mg", "returned_mg", "unaccounted_mg"]) == [100, 4900, 0]
  })
}

test "drying counts for at most a quarter of the receipts, as they're corrected or deleted" {
  with_server(() => {
    loan = Loan.of_one(5000)
    piece = loan.lab.return_piece("SK 1", 4000).int_at("id")
    expect outcome(loan.write_off("drying", 1001)) == "not_held"
    _ = decide_loss(1, "cancel")
    _ = loan.write_off("drying", 1000)
    expect loan.verdicts() == "closed balanced in_time"

    _ = weigh_in(piece, 3003)
    expect loan.verdicts() == "open short away"
    expect figures(loan.line(), ["dried_mg", "owed_mg"]) == [750, 1247]
    expect outcome(loan.write_off("drying", 1)) == "beyond_drying"

    _ = curator().delete("/fragments/{piece}")
    expect figures(loan.line(), ["dried_mg", "owed_mg"]) == [0, 5000]
    expect curator().get("/losses?status=accepted").int_at("items.0.weight_mg") == 1000
  })
}

test "lost material suspends another lab's approval, and a waiver only frees the allowance" {
  with_server(() => {
    loan = Loan.of_one(5000)
    other = Loan.of_one(5000, "SK 2", to: Lab("Oxford"), under: loan.permit_id)
    request = other.get_approval(300)
    _ = (loan.lab.return_piece("SK 1", 4700), loan.write_off("lost", 200))
    expect other.request_status() == "approved" and loan.totals().remaining_mg == 0

    id = loan.write_off("lost", 100).int_at("id")
    expect loan.verdicts() == "closed balanced lost" and other.request_status() == "suspended"
    expect other.lab.researcher.get("/permits/{loan.permit_id}").json_at("sampling")
      == `{"destroyed_mg":0,"unapproved_mg":0,"reserved_mg":0,"lost_mg":300,"remaining_mg":200,`
        + `"is_overdrawn":false}`
    expect outcome(decide(request, "approve")) == "over_allowance"

    waived = helpers.waive(id)
    expect waived.text_at("status") == "waived" and waived.text_at("reference") == "letter 9"
    expect loan.totals().lost_mg == 200 and loan.totals().remaining_mg == 300
    expect loan.line().int_at("lost_mg") == 300
    expect other.request_status() == "suspended" and outcome(decide(request, "approve")) == "200"
  })
}

test "a specimen that's all lost overdraws its permit, and its results stay owed" {
  with_server(() => {
    loan = Loan.of_one(5000, promised: ["ct"])
    request = loan.get_approval(100)
    expect outcome(loan.write_off("lost", 5000)) == "not_held"
    _ = decide(request, "withdraw")
    expect outcome(decide_loss(1, "accept")) == "200"
    expect loan.verdicts() == "open balanced lost"
    expect loan.line().json_at("results_owed") == `["ct"]`
    expect loan.totals().is_overdrawn and loan.totals().remaining_mg == 0

    _ = helpers.waive(1)
    expect loan.totals().remaining_mg == 500 and outcome(loan.ask(1)) == "not_held"
  })
}

test "what's in transit can't be written off" {
  with_server(() => {
    loan = Loan.of_one(5000)
    _ = loan.lab.send_back([("SK 1", 4700)])
    expect outcome(loan.write_off("lost", 301)) == "not_held"
    expect outcome(loan.write_off("lost", 300)) == "200"
  })
}

test "a loss within the tolerance costs allowance, and the line can't be corrected to less" {
  with_server(() => {
    loan = Loan.of_one(800_000)
    _ = loan.lab.return_piece("SK 1", 792_000)
    expect loan.verdicts() == "closed balanced in_time"
    _ = curator().post("/lines/1/losses", `{"kind":"lost","weight_mg":8000,"reason":"a chip"}`)
    expect loan.verdicts() == "open balanced in_time"

    _ = decide_loss(1, "accept")
    expect loan.verdicts() == "closed balanced lost" and loan.line().int_at("unaccounted_mg") == 0
    expect loan.totals().lost_mg == 8000 and loan.totals().is_overdrawn
    expect outcome(helpers.correct_weight(1, 7999)) == "not_held"
    expect outcome(helpers.correct_weight(1, 8000)) == "200"
  })
}

test "only the curator accepts or waives a loss, or cancels one that's accepted or waived" {
  is_waived = each(false, true)
  with_server(() => {
    loan = Loan.of_one(5000)
    (lab, id) = (loan.lab.researcher, loan.report_loss("lost", 100).int_at("id"))
    expect outcome(lab.post("/losses/{id}/accept", "")) == "403"
    _ = (decide_loss(id, "accept"), loan.write_off("lost", 150))
    expect outcome(lab.post("/losses/{id}/waive", `{"reference":"letter 9"}`)) == "403"
    if is_waived { _ = helpers.waive(id) }
    expect outcome(lab.post("/losses/{id}/cancel", "")) == "403"

    expect outcome(decide_loss(id, "cancel")) == "200"
    expect loan.line().int_at("lost_mg") == 150 and loan.totals().lost_mg == 150
  })
}

fn move_loss(id: Int, decision: Str) -> Text {
  outcome(if decision == "waive" { helpers.waive(id) } else { decide_loss(id, decision) })
}

test "any other move gets wrong_status" {
  with_server(() => {
    loan = Loan.of_one(5000)
    _ = loan.lab.return_piece("SK 1", 4000)
    for (kind, earlier, allowed) in [
      ("lost", "", "accept cancel"),
      ("lost", "accept", "waive cancel"),
      ("lost", "accept waive", "cancel"),
      ("lost", "cancel", ""),
      ("drying", "", "accept cancel"),
      ("drying", "accept", "cancel"),
      ("drying", "accept cancel", ""),
    ] {
      for decision in ["accept", "waive", "cancel"] {
        id = loan.report_loss(kind, 1).int_at("id")
        for step in earlier.words() { expect move_loss(id, step) == "200" }
        expected = if allowed.contains(decision) { "200" } else { "wrong_status" }
        expect move_loss(id, decision) == expected
      }
    }
  })
}

test "a waiver's reference isn't blank, and has at most 500 characters" {
  with_server(() => {
    id = Loan.of_one(5000).write_off("lost", 100).int_at("id")
    expect outcome(helpers.waive(id, " ")) == "400"
    expect outcome(helpers.waive(id, "é".repeat(501))) == "400"
    expect outcome(helpers.waive(id, "é".repeat(500))) == "200"
  })
}

test "losses that are accepted at once count once each, and only as many as fit" {
  (kind, weight_mg, refusal) = each(("lost", 1001, "not_held"), ("drying", 376, "beyond_drying"))
  with_server(() => {
    loan = Loan.of_one(5000)
    _ = loan.lab.return_piece("SK 1", 3000)
    ids = List.filled_by(2, _ => loan.report_loss(kind, weight_mg).int_at("id"))
    outcomes = tasks.map_index(4, at => move_loss(ids[at % 2], "accept"))
    expect outcomes.sorted() == ["200", refusal, refusal, "wrong_status"]
    expect loan.line().int_at("unaccounted_mg") == 2000 - weight_mg
  })
}

test "an approval that races with lost material doesn't stay approved if they don't both fit" {
  with_server(() => {
    loan = Loan.of_one(5000)
    other = Loan.of_one(5000, "SK 2", to: Lab("Oxford"), under: loan.permit_id)
    (request, loss) = (other.ask(300).int_at("id"), loan.report_loss("lost", 201).int_at("id"))
    (approved, accepted) =
      tasks.all(() => outcome(decide(request, "approve")), () => move_loss(loss, "accept"))

    expect accepted == "200" and loan.totals().remaining_mg == 299
    expect "{approved} {other.request_status()}" is "200 suspended" | "over_allowance pending"
  })
}

test "a piece that's found again isn't credited to a later trip, and leaves its loss alone" {
  with_server(() => {
    first = Loan.of_one(5000)
    _ = first.lab.return_piece("SK 1", 4700)
    loss = first.write_off("lost", 300).int_at("id")
    second = Loan.of_one(4700, "SK 1", to: first.lab, under: first.permit_id)
    as_sent = second.line()

    found = first.lab.send_back([("SK 1", 300)])
    expect found.json_at("items.0.line_id") == "null"
    piece = found.int_at("items.0.id")
    _ = (helpers.assign_to("/fragments/{piece}", first.line_ids[0]), weigh_in(piece, 300))
    expect first.verdicts() == "open surplus lost" and first.line().int_at("unaccounted_mg") == -300

    _ = decide_loss(loss, "cancel")
    expect first.verdicts() == "closed balanced in_time" and first.line().int_at("lost_mg") == 0
    expect first.totals().remaining_mg == 500 and second.line().body == as_sent.body
  })
}

// All of it is weighed in on day 10, and it's now day 20.
fn closed_loan(back_mg: Int = 5000) -> Loan {
  loan = Loan.of_one(5000)
  skip_to(10)
  _ = loan.lab.return_piece("SK 1", back_mg)
  skip_to(20)
  loan
}

fn Loan.closed_on(self) -> Text { @line().json_at("closed_on") }

test "a line gets its closing day back once the losses that reopened it are all cancelled" {
  with_server(() => {
    loan = closed_loan()
    ids = List.filled_by(2, _ => loan.report_loss("lost", 1).int_at("id"))
    expect loan.verdicts() == "open balanced in_time" and loan.closed_on() == "null"
    _ = loan.lab.researcher.post("/losses/{ids[0]}/cancel", "")
    expect loan.verdicts() == "open balanced in_time" and loan.closed_on() == "null"

    skip_to(21)
    _ = loan.lab.researcher.post("/losses/{ids[1]}/cancel", "")
    expect loan.verdicts() == "closed balanced in_time" and loan.closed_on() == `"2027-03-10"`

    skip_to(22)
    id = loan.report_loss("lost", 1).int_at("id")
    _ = (weigh_in(1, 4000), weigh_in(1, 5000), decide_loss(id, "cancel"))
    expect loan.verdicts() == "closed balanced in_time" and loan.closed_on() == `"2027-03-22"`
  })
}

type Meanwhile = harmless_correction | request | accepted_loss | accepted_and_cancelled_loss

test "a line closes anew if a loss was accepted, or anything else kept it open in between" {
  meanwhile = each(Meanwhile.all)
  with_server(() => {
    loan = closed_loan(back_mg: 4990)
    id = loan.report_loss("lost", 1).int_at("id")
    reply = match meanwhile {
      :harmless_correction => weigh_in(1, 4980)
      :request => decide(loan.ask(5).int_at("id"), "withdraw")
      :accepted_loss => loan.write_off("drying", 5)
      :accepted_and_cancelled_loss => decide_loss(loan.write_off("lost", 5).int_at("id"), "cancel")
    }

    expect outcome(reply) == "200" and outcome(decide_loss(id, "cancel")) == "200"
    expect loan.closed_on()
      == if meanwhile == :harmless_correction { `"2027-03-10"` } else { `"2027-03-20"` }
  })
}

test "losses that are reported and cancelled at once leave a line's closing day alone" {
  with_server(() => {
    loan = closed_loan()
    outcomes =
      tasks.map_index(3, _ => move_loss(loan.report_loss("lost", 1).int_at("id"), "cancel"))
    expect outcomes == ["200", "200", "200"] and loan.closed_on() == `"2027-03-10"`
  })
}
