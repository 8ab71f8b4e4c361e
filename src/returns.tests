import keys
import server/scenarios
import ./helpers {
  Lab, Loan, Terms, assign_to, curator, outcome, send, skip_to, weigh_in, with_server,
}

with scenarios
with Keys, keys.KeyChecks = helpers.test_keys()

test "fragments are matched to their lines by label, and the rest wait for the curator" {
  with_server(() => {
    loan = Loan()
    _ = send(loan.permit_id, Lab("Oxford"), ["SK 3"])
    _ = Terms { number: "SAHRA 2", specimens: ["SK 1b"] }.post()

    written: List<Text> = ["sk-2", "SK 1a", "SK 1/tip", "SK 1b", "SK 3", "SK 11"]
    returned = loan.lab.send_back(written.map(label => (label, 100)))
    expect List.filled_by(6, at => returned.json_at("items.{at}.line_id"))
      == ["2", "1", "1", "null", "null", "null"]
    expect curator().get("/fragments?matched=false").int_at("items.size") == 3
  })
}

test "a label may have any number of slashes, and means the longest number that a permit names" {
  with_server(() => {
    specimens: List<Text> = ["UW 101-12", "2027", "2027/15"]
    lab = Lab("Wits")
    _ = send(Terms { specimens }.post().int_at("id"), lab, specimens)
    _ = Terms { number: "SAHRA 2", specimens: ["UW 101-12/9"] }.post()

    for (label, line_id) in [
      ("UW 101-12/1", "1"),
      ("UW 101-12/1/2", "1"),
      ("UW 101-12a/2/b", "1"),
      ("UW 101-12/9/1/2", "null"),
      ("2027/16/1", "2"),
      ("2027/15a", "3"),
      ("2027/15/1/2", "3"),
    ] {
      expect lab.send_back([(label, 100)]).json_at("items.0.line_id") == line_id
      expect lab.report(label, "dna").json_at("line_id") == line_id
    }
  })
}

test "only the curator's weight counts, and partial returns add up" {
  with_server(() => {
    loan = Loan()
    _ = loan.lab.report_sample(loan.get_approval(500), 500)
    returned = loan.lab.send_back([("SK 1a", 6000), ("SK 1b", 3500)])
    (first, second) = (returned.int_at("items.0.id"), returned.int_at("items.1.id"))
    expect loan.line().int_at("in_transit_mg") == 9500 and loan.line().int_at("owed_mg") == 9500
    expect outcome(loan.ask(1)) == "not_held"
    expect outcome(loan.lab.researcher.put("/fragments/{first}/receipt", `{"weight_mg":1}`))
      == "403"

    expect weigh_in(first, 5900).int_at("difference_mg") == -100
    expect loan.line().int_at("in_transit_mg") == 3500 and loan.line().int_at("owed_mg") == 3600
    for (weight_mg, balance) in [(3499, "short"), (3500, "balanced"), (3701, "surplus")] {
      _ = weigh_in(second, weight_mg)
      expect loan.line().text_at("weight") == balance
    }
  })
}

test "material is overdue after its due date, and is in time if it was received by then" {
  with_server(() => {
    loan = Loan()
    id = loan.lab.send_back([("SK 1", 10_000)]).int_at("items.0.id")
    expect loan.line().text_at("time") == "away"
    skip_to(23)
    expect loan.line().text_at("time") == "overdue"

    _ = weigh_in(id, 10_000)
    expect loan.line().text_at("time") == "late"
    _ = weigh_in(id, 10_000, on: "2027-03-22")
    expect loan.line().text_at("time") == "in_time"
    expect outcome(weigh_in(id, 1, on: "2027-02-19")) == "before_dispatch"
  })
}

test "a return is for the caller's own lab, unless the curator enters it" {
  with_server(() => {
    loan = Loan()
    other = Lab("Oxford").researcher
    for_wits = `{"lab_id":1,"items":[{"label":"SK 1","weight_mg":5}]}`
    expect outcome(other.post("/returns", for_wits)) == "404"
    expect outcome(curator().post("/returns", `{"items":[{"label":"SK 1","weight_mg":5}]}`))
      == "400"
    expect curator().post("/returns", for_wits).int_at("items.0.line_id") == loan.line_ids[0]
    from_wits = `{"dispatch_id":1,"items":[{"label":"SK 1","weight_mg":5}]}`
    expect outcome(other.post("/returns", from_wits)) == "404"
    expect other.get("/fragments").int_at("items.size") == 0
    expect outcome(curator().delete("/dispatches/{loan.dispatch_id}")) == "in_use"
  })
}

test "the curator matches a fragment by hand, but only to a line of the lab that sent it" {
  with_server(() => {
    loan = Loan()
    foreign = send(loan.permit_id, Lab("Oxford"), ["SK 3"]).int_at("lines.0.id")
    id = loan.lab.send_back([("small bag", 700)]).int_at("items.0.id")
    _ = weigh_in(id, 700)
    expect outcome(assign_to("/fragments/{id}", foreign)) == "other_lab"

    for chosen in [0, 1] {
      expect outcome(assign_to("/fragments/{id}", loan.line_ids[chosen])) == "200"
      expect loan.line(chosen).int_at("returned_mg") == 700
      expect loan.line(1 - chosen).int_at("returned_mg") == 0
    }
  })
}

test "a lab can take back a mistaken report of a fragment, until it has been received" {
  with_server(() => {
    loan = Loan()
    _ = loan.lab.send_back([("SK 1a", 100), ("SK 1b", 200)])
    _ = weigh_in(2, 200)
    expect outcome(Lab("Oxford").researcher.delete("/fragments/1")) == "404"
    expect outcome(loan.lab.researcher.delete("/fragments/1")) == "204"
    expect outcome(loan.lab.researcher.delete("/fragments/2")) == "403"
    expect outcome(curator().delete("/fragments/2")) == "204"
    expect loan.line().int_at("in_transit_mg") == 0 and loan.line().int_at("returned_mg") == 0
  })
}

test "of two trips to one lab, a fragment goes to the one that's short, or to the one that's named" {
  with_server(() => {
    loan = Loan()
    _ = loan.lab.return_piece("SK 1", 9950)
    second = send(loan.permit_id, loan.lab, ["SK 1"], "2027-03-01").int_at("lines.0.id")
    expect loan.lab.return_piece("SK 1", 10_000).int_at("line_id") == second
    expect loan.lab.return_piece("SK 1/crumb", 50).json_at("line_id") == "null"

    from_first = `{"dispatch_id":1,"items":[{"label":"SK 1/crumb","weight_mg":50}]}`
    expect loan.lab.researcher.post("/returns", from_first).int_at("items.0.line_id")
      == loan.line_ids[0]
  })
}

test "a raised number or an accent tells one specimen from another" {
  with_server(() => {
    specimens: List<Text> = ["SK 9 M¹", "O 5", "Ö 5"]
    lab = Lab("Wits")
    permit_id = Terms { specimens }.post().int_at("id")
    expect outcome(send(permit_id, lab, ["SK 9 M²"])) == "not_on_permit"

    _ = send(permit_id, lab, specimens)
    for (label, line_id) in [
      ("sk9 m¹", "1"),
      ("SK 9 M²", "null"),
      ("SK 9 M₁", "null"),
      ("O\u{308} 5", "3"),
    ] {
      expect lab.send_back([(label, 100)]).json_at("items.0.line_id") == line_id
      expect lab.report(label, "dna").json_at("line_id") == line_id
    }
  })
}

test "a return has at most 2,000 items" {
  with_server(() => {
    items = List.filled_by(2001, at => ("SK 1/{at}", 1))
    expect outcome(Loan.of_one(5000).lab.send_back(items)) == "400"
  })
}
