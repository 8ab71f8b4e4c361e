import keys
import random
import tasks
import server/scenarios
import ./helpers {
  Lab, Loan, Terms, amend, curator, decide, listed, outcome, record_unasked, with_server,
}
import ./rules/labels

with scenarios
with Keys, keys.KeyChecks = helpers.test_keys()

test "a permit keeps its terms and the specimens that it names" {
  with_server(() => {
    id = Terms { specimens: ["U.W. 101-2", "SK 1"], tolerance_percent: 2.5 }.post().int_at("id")
    permit = curator().get("/permits/{id}")
    expect permit.json_at("specimens") == `["SK 1","U.W. 101-2"]`
    expect permit.int_at("allowance_mg") == 1000 and permit.json_at("tolerance_percent") == "2.50"
    expect permit.text_at("expires_on") == "2027-12-31"
    expect curator().get("/permits").text_at("items.0.number") == "SAHRA 1"
  })
}

test "a new permit shows its first allowance, and no amendment, wherever it's shown" {
  with_server(() => {
    for (reply, at) in [
      (Terms { allowance_mg: 500 }.post(), ""),
      (curator().get("/permits/1"), ""),
      (curator().get("/permits"), "items.0."),
    ] {
      expect reply.int_at("{at}first_allowance_mg") == 500
      expect reply.json_at("{at}allowance_reference") == "null"
    }
  })
}

test "a permit that makes no sense is refused" {
  with_server(() => {
    for terms in [
      Terms { expires_on: "2026-12-31" },
      Terms { valid_from: "0000-01-01" },
      Terms { max_days_away: 0 },
      Terms { allowance_mg: -1 },
      Terms { tolerance_percent: 100 },
      Terms { specimens: [] },
      Terms { specimens: ["--"] },
      Terms { specimens: ["SK 1", "sk-1"] },
    ] {
      expect outcome(terms.post()) == "400"
    }
  })
}

test "a number is used once, and a curator can delete a mistaken permit" {
  with_server(() => {
    path = "/permits/{Terms {}.post().int_at("id")}"
    expect outcome(Terms {}.post()) == "number_taken"
    expect outcome(Lab("Wits").researcher.delete(path)) == "403"
    expect outcome(curator().delete(path)) == "204" and outcome(curator().get(path)) == "404"
    expect outcome(Terms {}.post()) == "201"
  })
}

test "a number is taken however it's spelled" {
  with_server(() => {
    for (number, expected) in [
      ("SAHRA 4012", "201"),
      ("sahra 4012", "number_taken"),
      ("SAHRA-4012", "number_taken"),
      ("SAHRA 4012 ", "number_taken"),
      ("SAHRA 40-12", "201"),
      ("SAHRA 4013", "201"),
    ] {
      expect outcome(Terms { number }.post()) == expected
    }
  })
}

// Every combination of these parts, some of which change the number and some just its spelling.
fn spellings() -> List<Text> {
  parts: List<List<Text>> = [
    ["SAHRA ", " s.a.h.r.a", "SÄHRA-", "SA\u{308}HRA\u{200b}"],
    ["4012", "40-12", "40\u{a0}12", "40/12", "40¹2"],
    ["", " ", "a", " A."],
  ]

  var numbers: List<Text> = [""]
  for choices in parts {
    numbers = numbers.flat_map(start => choices.map(part => start + part))
  }

  numbers
}

type Shuffle = Int where 0 <= it < 4

test "numbers are compared as labels are, and shown as they were typed" (seed: Shuffle) {
  var numbers = spellings(), rng = random.new(seed)
  rng.shuffle(edit numbers)
  with_server(() => {
    var taken = Set<Text>()
    for number in numbers {
      reply = Terms { number }.post()
      if taken.add(labels.key(number)) {
        expect curator().get("/permits/{reply.int_at("id")}").text_at("number") == number
      } else {
        expect outcome(reply) == "number_taken"
      }
    }

    expect taken.size == 2 * 4 * 2
  })
}

test "of several spellings that are entered at once, just one gets the number" {
  with_server(() => {
    numbers: List<Text> = ["SAHRA 1", "SAHRA 1", "sahra 1", "SAHRA-1"]
    outcomes = tasks.map(numbers, number => outcome(Terms { number }.post()))
    expect outcomes.sorted() == ["201", "number_taken", "number_taken", "number_taken"]
  })
}

// ## Amending the allowance

fn Loan.statuses(self) -> List<Text> {
  listed<Text>(curator().get("/requests?permit_id={@permit_id}"), "status")
}

test "a higher allowance applies at once, and the lab sees it" {
  with_server(() => {
    loan = Loan.of_one(5000)
    _ = loan.get_approval(400)
    expect outcome(loan.ask(300)) == "over_allowance"

    permit = amend(loan.permit_id, 800, "SAHRA letter 17")
    expect permit.status() == 200 and permit.text_at("allowance_reference") == "SAHRA letter 17"
    expect permit.int_at("allowance_mg") == 800 and permit.int_at("first_allowance_mg") == 500
    expect permit.int_at("sampling.reserved_mg") == 400
    expect permit.int_at("sampling.remaining_mg") == 400
    expect loan.lab.researcher.get("/permits/{loan.permit_id}").body == permit.body

    asked = loan.ask(300)
    expect outcome(asked) == "201" and outcome(decide(asked.int_at("id"), "approve")) == "200"
    expect loan.totals().remaining_mg == 100
  })
}

test "a lower allowance limits new requests" {
  with_server(() => {
    loan = Loan.of_one(5000)
    _ = loan.lab.report_sample(loan.get_approval(100), 100)
    permit = amend(loan.permit_id, 300)
    expect permit.int_at("sampling.destroyed_mg") == 100
    expect permit.int_at("sampling.unapproved_mg") == 0
    expect permit.int_at("sampling.remaining_mg") == 200
    expect outcome(loan.ask(201)) == "over_allowance" and outcome(loan.ask(200)) == "201"
  })
}

test "a pending request stays so, and is checked against the latest amendment" {
  with_server(() => {
    loan = Loan.of_one(5000)
    id = loan.ask(400).int_at("id")
    expect outcome(amend(loan.permit_id, 250)) == "200" and loan.statuses() == ["pending"]
    expect outcome(decide(id, "approve")) == "over_allowance"

    _ = amend(loan.permit_id, 400, "Letter 2")
    expect outcome(decide(id, "approve")) == "200"
    permit = loan.permit()
    expect permit.int_at("sampling.remaining_mg") == 0
    expect permit.json_at("sampling.is_overdrawn") == "false"
    expect permit.int_at("first_allowance_mg") == 500
    expect permit.text_at("allowance_reference") == "Letter 2"
  })
}

test "a higher allowance approves neither a suspended request nor an unapproved sample" {
  with_server(() => {
    loan = Loan.of_one(5000)
    id = loan.get_approval(300)
    _ = record_unasked(loan.line_ids[0], 400)
    permit = amend(loan.permit_id, 700)
    expect loan.statuses() == ["suspended", "taken"]
    expect permit.int_at("sampling.unapproved_mg") == 400
    expect permit.int_at("sampling.reserved_mg") == 0
    expect permit.int_at("sampling.remaining_mg") == 300

    expect outcome(decide(id, "approve")) == "200"
    expect loan.totals().remaining_mg == 0
  })
}

test "an amendment can end an overdraft, and changes no loss, line or other permit" {
  with_server(() => {
    loan = Loan.of_one(5000)
    other_id = Terms { number: "SAHRA 2", allowance_mg: 500 }.post().int_at("id")
    _ = Loan.of_one(5000, "SK 2", to: loan.lab, under: other_id).get_approval(100)
    _ = (loan.lab.return_piece("SK 1", 4400), loan.write_off("lost", 600))
    expect loan.totals().is_overdrawn
    paths: List<Text> = ["/permits/{other_id}", "/losses", "/lines", "/requests"]
    before = paths.map(path => curator().get(path).body)

    permit = amend(loan.permit_id, 1000)
    expect permit.json_at("sampling.is_overdrawn") == "false"
    expect permit.int_at("sampling.lost_mg") == 600
      and permit.int_at("sampling.remaining_mg") == 400
    expect paths.map(path => curator().get(path).body) == before
    expect curator().get("/losses").text_at("items.0.status") == "accepted"
    expect loan.line().text_at("status") == "closed" and loan.line().text_at("time") == "lost"
  })
}

test "an expired permit with no dispatch can be amended twice to one figure, and still deleted" {
  with_server(() => {
    id = Terms { expires_on: "2027-02-28", allowance_mg: 500 }.post().int_at("id")
    expect outcome(amend(id, 0, "A")) == "200" and outcome(amend(id, 0, "B")) == "200"
    expect curator().get("/permits").json_at("items.0")
      == `{"id":1,"number":"SAHRA 1","valid_from":"2027-01-01","expires_on":"2027-02-28",`
        + `"max_days_away":30,"allowance_mg":0,"first_allowance_mg":500,`
        + `"allowance_reference":"B","tolerance_percent":1.00}`
    expect outcome(curator().delete("/permits/{id}")) == "204"
  })
}

test "an amendment needs a curator, a permit, a figure in range and a reference" {
  with_server(() => {
    loan = Loan.of_one(5000)
    (id, path) = (loan.permit_id, "/permits/{loan.permit_id}/allowance")
    for reply in [
      amend(id, -1),
      amend(id, 1_000_000_000_001),
      curator().put(path, `{"allowance_mg":800}`),
      curator().put(path, `{"reference":"A"}`),
      amend(id, 800, " "),
      amend(id, 800, "é".repeat(501)),
    ] {
      expect outcome(reply) == "400"
    }

    expect outcome(loan.lab.researcher.put(path, `{"allowance_mg":800,"reference":"A"}`)) == "403"
    expect outcome(amend(id + 1, 800)) == "404"
    expect loan.permit().int_at("allowance_mg") == 500
    expect loan.permit().json_at("allowance_reference") == "null"
    expect outcome(amend(id, 1_000_000_000_000, "é".repeat(500))) == "200"
  })
}

test "a lower allowance suspends every lab's approvals once they no longer fit" {
  with_server(() => {
    loan = Loan.of_one(5000)
    other = Loan.of_one(5000, "SK 2", to: Lab("Oxford"), under: loan.permit_id)
    (id, _) = (loan.get_approval(300), other.get_approval(100))
    _ = (loan.ask(10), loan.write_off("lost", 50))
    expect amend(loan.permit_id, 450).int_at("sampling.remaining_mg") == 0
    expect loan.statuses() == ["approved", "approved", "pending"]

    expect amend(loan.permit_id, 449).int_at("sampling.remaining_mg") == 399
    expect loan.statuses() == ["suspended", "suspended", "pending"]
    expect outcome(loan.lab.report_sample(id, 300)) == "not_approved"
  })
}

test "an allowance can go below unapproved samples and losses, but not below approved samples" {
  with_server(() => {
    loan = Loan.of_one(5000)
    _ = (loan.lab.report_sample(loan.get_approval(200), 200), loan.get_approval(100))
    _ = (record_unasked(loan.line_ids[0], 50), loan.write_off("lost", 50))
    before = loan.permit().body
    expect outcome(amend(loan.permit_id, 199)) == "already_sampled" and loan.permit().body == before

    expect amend(loan.permit_id, 200).json_at("sampling")
      == `{"destroyed_mg":250,"unapproved_mg":50,"reserved_mg":0,"lost_mg":50,"remaining_mg":0,`
        + `"is_overdrawn":true}`
  })
}
