import keys
import server/scenarios
import ./helpers { Lab, Loan, Terms, curator, decide_loss, outcome, send, with_server }

with scenarios
with Keys, keys.KeyChecks = helpers.test_keys()

test "a loss is reported with a kind, a weight and a reason" {
  with_server(() => {
    loan = Loan.of_one(5000)
    reported = loan.report_loss("drying", 100)
    expect reported.status() == 201
    expect reported.body
      == `{"id":1,"line_id":1,"permit_id":1,"kind":"drying","weight_mg":100,"reason":"It's gone.",`
        + `"reported_on":"2027-03-01","reference":null,"status":"reported"}`

    for (kind, weight_mg, reason, expected) in [
      ("lost", 1, Text(" \u{a0}"), "400"),
      ("lost", 0, "dropped", "400"),
      ("stolen", 1, "dropped", "400"),
      ("lost", 1, "é".repeat(501), "400"),
      ("lost", 5001, "é".repeat(500), "201"),
    ] {
      expect outcome(loan.lab.report_loss(1, kind, weight_mg, reason)) == expected
    }

    by_curator = `{"kind":"lost","weight_mg":1,"reason":"dropped"}`
    expect outcome(curator().post("/lines/1/losses", by_curator)) == "201"
    expect outcome(curator().post("/lines/9/losses", by_curator)) == "404"
  })
}

test "a lab reaches only its own losses, and may cancel a reported one once" {
  with_server(() => {
    (loan, other) = (Loan.of_one(5000), Lab("Oxford"))
    path = "/losses/{loan.report_loss("lost", 100).int_at("id")}/cancel"
    expect outcome(other.report_loss(loan.line_ids[0], "lost", 100)) == "404"
    expect outcome(other.researcher.post(path, "")) == "404"
    expect other.researcher.get("/losses").int_at("items.size") == 0

    expect loan.lab.researcher.get("/losses").int_at("items.size") == 1
    cancelled = loan.lab.researcher.post(path, "")
    expect cancelled.status() == 200 and cancelled.text_at("status") == "cancelled"
    expect outcome(loan.lab.researcher.post(path, "")) == "wrong_status"
  })
}

fn listed_ids(query: Str) -> List<Int> {
  page = curator().get("/losses?{query}")
  List.filled_by(page.int_at("items.size"), at => page.int_at("items.{at}.id"))
}

test "losses are listed by pages, and by status, kind, line and permit" {
  with_server(() => {
    loan = Loan()
    _ = send(Terms { number: "SAHRA 2" }.post().int_at("id"), loan.lab, ["SK 3"])
    for (line_id, kind) in [(1, "lost"), (2, "drying"), (3, "lost"), (1, "drying")] {
      _ = loan.lab.report_loss(line_id, kind, 100)
    }

    _ = decide_loss(2, "cancel")
    expect listed_ids("status=reported") == [1, 3, 4] and listed_ids("kind=lost") == [1, 3]
    expect listed_ids("line_id=1") == [1, 4] and listed_ids("permit_id=1") == [1, 2, 4]
    expect listed_ids("kind=drying&status=cancelled") == [2]
    expect listed_ids("after={curator().get("/losses?limit=3").text_at("next")}") == [4]
  })
}

test "a dispatch with a loss can't be deleted, even once that's cancelled" {
  with_server(() => {
    loan = Loan.of_one(5000)
    _ = decide_loss(loan.report_loss("lost", 100).int_at("id"), "cancel")
    expect outcome(curator().delete("/dispatches/{loan.dispatch_id}")) == "in_use"
  })
}

test "a reported loss changes no weight, but keeps its line open until it's decided" {
  with_server(() => {
    loan = Loan.of_one(5000)
    _ = loan.lab.return_piece("SK 1", 4990)
    closed = loan.line()
    id = loan.report_loss(each("drying", "lost"), 10).int_at("id")
    line = loan.line()
    expect line.text_at("status") == "open" and line.int_at("open_losses") == 1
    expect line.int_at("unaccounted_mg") == 10

    _ = decide_loss(id, "cancel")
    expect closed.text_at("status") == "closed" and loan.line().body == closed.body
  })
}
