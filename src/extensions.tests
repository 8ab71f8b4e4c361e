import keys
import server/scenarios
import ./helpers {
  Loan, Terms, correct_sample, curator, listed, outcome, send, skip_to, weigh_in, with_server,
}

with scenarios
with Keys, keys.KeyChecks = helpers.test_keys()

fn due_dates() -> List<Text> { listed<Text>(curator().get("/lines"), "due_on") }

test "an extension covers only the specimens that it names, even past the permit's end" {
  with_server(() => {
    loan = Loan()
    granted = loan.extend(["sk2"], "2028-02-01")
    expect granted.int_at("items.size") == 1
      and granted.int_at("items.0.line_id") == loan.line_ids[1]
    expect due_dates() == ["2027-03-22", "2028-02-01"]
    expect loan.lab.researcher.get("/extensions").text_at("items.0.reference") == "letter 7"

    _ = send(loan.permit_id, loan.lab, ["SK 3"])
    expect due_dates() == ["2027-03-22", "2028-02-01", "2027-03-22"]
  })
}

test "an extension is refused whole if one of its specimens can't be extended" {
  with_server(() => {
    loan = Loan()
    other_permit = Terms { number: "SAHRA 2" }.post().int_at("id")
    _ = send(other_permit, loan.lab, ["SK 3"])

    refused = loan.extend(["SK 1", "SK 3"], "2027-06-01")
    expect outcome(refused) == "not_sent" and refused.text_at("field") == "specimens[1]"
    expect outcome(loan.extend(["SK 1"], "2027-03-22")) == "not_later"
    expect outcome(loan.extend([], "2027-06-01")) == "400"
    expect due_dates() == ["2027-03-22", "2027-03-22", "2027-03-22"]
  })
}

test "deleting an extension brings back the due date before it" {
  with_server(() => {
    loan = Loan()
    _ = loan.extend(["SK 1"], "2027-04-01")
    path = "/extensions/{loan.extend(["SK 1"], "2027-05-01").int_at("items.0.id")}"
    expect outcome(loan.lab.researcher.delete(path)) == "403"
    expect outcome(curator().delete(path)) == "204"
    expect due_dates() == ["2027-04-01", "2027-03-22"]
  })
}

test "an extension covers a specimen's latest trip, and no earlier or later one" {
  with_server(() => {
    loan = Loan()
    _ = loan.extend(["SK 1"], "2027-09-01")
    _ = loan.lab.return_piece("SK 1", 10_000)
    _ = send(loan.permit_id, loan.lab, ["SK 1"], "2027-03-01")
    expect due_dates() == ["2027-09-01", "2027-03-22", "2027-03-31"]
    _ = loan.extend(["SK 1"], "2027-10-01")
    expect due_dates() == ["2027-09-01", "2027-03-22", "2027-10-01"]
  })
}

test "of two trips on one day, an extension covers the one that was entered last" {
  with_server(() => {
    loan = Loan()
    _ = loan.lab.send_back([("SK 1", 10_000)])
    _ = weigh_in(1, 10_000, on: "2027-02-20")
    _ = send(loan.permit_id, loan.lab, ["SK 1"], "2027-02-20")
    _ = loan.extend(["SK 1"], "2027-10-01")
    expect due_dates() == ["2027-03-22", "2027-03-22", "2027-10-01"]
  })
}

test "a lab can't give itself an extension" {
  with_server(() => {
    extension = `{"permit_id":1,"reference":"ours","until":"2027-10-01","specimens":["SK 1"]}`
    expect outcome(Loan().lab.researcher.post("/extensions", extension)) == "403"
    expect due_dates() == ["2027-03-22", "2027-03-22"]
    expect outcome(curator().post("/extensions", extension)) == "201"
  })
}

test "an extension changes a line's time at once, and a sample only when it's recorded again" {
  with_server(() => {
    (loan, day_95) = (Loan.of_one(5000), "2027-06-03")
    id = loan.get_approval(400)
    skip_to(100)
    piece = loan.lab.send_back([("SK 1", 4600)]).int_at("items.0.id")
    _ = (correct_sample(id, 400, on: day_95), weigh_in(piece, 4600, on: day_95))
    expect loan.line().text_at("time") == "late" and unapproved_mg() == [400]

    extension = loan.extend(["SK 1"], day_95).int_at("items.0.id")
    expect loan.line().text_at("time") == "in_time" and unapproved_mg() == [400]
    expect correct_sample(id, 400).int_at("unapproved_mg") == 0

    _ = curator().delete("/extensions/{extension}")
    expect loan.line().text_at("time") == "late" and unapproved_mg() == [0]
    expect correct_sample(id, 400).int_at("unapproved_mg") == 400
  })
}

fn unapproved_mg() -> List<Int> { listed<Int>(curator().get("/requests"), "unapproved_mg") }

test "an extension's reference has at most 200 characters" {
  with_server(() => {
    loan = Loan.of_one(5000)
    expect outcome(loan.extend(["SK 1"], "2027-07-01", "é".repeat(201))) == "400"
    expect outcome(loan.extend(["SK 1"], "2027-07-01", "é".repeat(200))) == "201"
  })
}
