// No route should be able to break the database's rules, so these send statements of their own.
import error
import keys
import server/scenarios
import ./helpers { Loan, is_saved, send, weigh_in, with_server }

with scenarios
with Keys, keys.KeyChecks = helpers.test_keys()

test "the database refuses a dispatch that's outside its permit's limits" {
  with_server(() => {
    _ = Loan()
    for (sent_on, due_on, expected) in [
      ("2026-12-31", "2027-01-01", false),
      ("2027-01-01", "2027-01-31", true),
      ("2027-01-01", "2027-02-01", false),
      ("2027-12-31", "2027-12-31", true),
      ("2027-12-31", "2028-01-01", false),
    ] {
      expect expected == is_saved("""
        insert into dispatch (permit_id, lab_id, sent_on, due_on)
        values (1, 1, {sent_on}::date, {due_on}::date)
        """)
    }
  })
}

fn is_line_saved(dispatch_id: Int, key: Str) -> Bool {
  is_saved("""
    insert into line (dispatch_id, permit_id, lab_id, specimen_key, specimen, sent_mg,
      first_sent_mg, tolerance_mg, promised_results)
    values ({dispatch_id}, 1, 1, {key}, {key}, 9900, 9900, 99, array['dna'])
    """)
}

test "the database refuses a line whose specimen wasn't back on the day" {
  with_server(() => {
    loan = Loan()
    _ = loan.lab.send_back([("SK 1", 9900), ("SK 2", 9900)])
    _ = (weigh_in(1, 9900, on: "2027-02-25"), weigh_in(2, 9900, on: "2027-02-26"))
    dispatch_id = send(loan.permit_id, loan.lab, ["SK 3"], "2027-02-25").int_at("id")
    for (key, expected) in [("sk1", true), ("sk2", false)] {
      expect is_line_saved(dispatch_id, key) == expected
    }
  })
}

test "the database refuses an extension of an earlier trip, or one that adds no time" {
  with_server(() => {
    loan = Loan()
    _ = loan.lab.send_back([("SK 1", 10_000)])
    _ = weigh_in(1, 10_000, on: "2027-02-20")
    latest = send(loan.permit_id, loan.lab, ["SK 1"], "2027-02-20").int_at("lines.0.id")
    for (line_id, until, expected) in [
      (loan.line_ids[0], "2027-06-01", false),
      (latest, "2027-03-22", false),
      (latest, "2027-06-01", true),
      (latest, "2027-05-31", false),
    ] {
      expect expected == is_saved(
        "insert into extension (line_id, reference, until) values ({line_id}, 'x', {until}::date)"
      )
    }
  })
}

test "the database refuses to close a line that's owed, whoever asks" {
  with_server(() => {
    loan = Loan()
    _ = loan.lab.report("SK 1", "micro-ct")
    _ = loan.lab.return_piece("SK 2", 10_000)
    for at, id in loan.line_ids {
      expect not is_saved("update line set closed_on = '2027-03-01' where id = {id}")
      expect loan.line(at).text_at("status") == "open"
    }
  })
}

test "the database refuses to leave a line closed with a sample that's later than its reports" {
  with_server(() => {
    loan = Loan.of_one(5000)
    _ = loan.lab.report_sample(loan.get_approval(100), 100)
    _ = (loan.lab.report("SK 1", "dna"), loan.lab.return_piece("SK 1", 4900))
    expect not is_saved("update report set reported_on = '2027-02-28'")
    expect not is_saved("update request set taken_on = '2027-03-02'")
    expect is_saved("update report set reported_on = '2027-03-02'")
    expect is_saved("update request set taken_on = '2027-03-02'")
  })
}

test "the database refuses to count any of a sample as approved before its approval" {
  with_server(() => {
    loan = Loan()
    _ = loan.lab.report_sample(loan.get_approval(100), 100)
    expect not is_saved("update request set taken_on = '2027-02-28', unapproved_mg = 99")
    expect is_saved("update request set taken_on = '2027-02-28', unapproved_mg = 100")
  })
}

test "the database refuses a permit whose number's key is taken or missing" {
  with_server(() => {
    _ = helpers.Terms {}.post()
    cases: List<(Text?, Bool)> = [("sahra1", false), (none, false), ("sahra2", true)]
    for (key, expected) in cases {
      expect expected == is_saved("""
        insert into permit (number, number_key, valid_from, expires_on, max_days_away, allowance_mg,
          first_allowance_mg, tolerance_percent)
        values ('another', {key}, '2027-01-01', '2027-12-31', 30, 1000, 1000, 1)
        """)
    }
  })
}

test "the database refuses to change a line's first weight, or its weight with no reason" {
  with_server(() => {
    _ = Loan()
    expect not is_saved("update line set sent_mg = 9000")
    expect not is_saved("update line set sent_mg = 9000, first_sent_mg = 9000, weight_reason = 'x'")
    expect is_saved("update line set sent_mg = 9000, weight_reason = 'x'")
  })
}

test "a specimen that an earlier build stored under another key is still found by its label" {
  with_server(() => {
    (lab, specimens) = (helpers.Lab("Wits"), ["SK 9 M", "O 5", "Ö 5"].map(label => Text(label)))
    _ = send(helpers.Terms { specimens }.post().int_at("id"), lab, specimens)
    for (key, label) in [("sk9m", "SK 9 M¹"), ("o5", "O\u{308} 5")] {
      expect is_saved("update specimen set label = {label} where key = {key}")
    }

    scenarios.kill()
    scenarios.start([])
    expect lab.report("SK 9 M¹", "dna").int_at("line_id") == 1
    expect lab.report("Ö 5", "dna").int_at("line_id") == 3

    permit_id = helpers.Terms { number: "SAHRA 2", specimens: ["SK 9 M¹"] }.post().int_at("id")
    expect helpers.outcome(send(permit_id, lab, ["SK 9 M¹"])) == "still_away"
  })
}

test "the database closes a line by its accepted losses, with drying capped at a quarter" {
  with_server(() => {
    _ = Loan.of_one(5000).lab.return_piece("SK 1", 3960)
    expect is_saved("""
      with closed as (update line set closed_on = '2027-03-01')
      insert into loss (permit_id, lab_id, line_id, kind, weight_mg, reason, reported_on, status)
      values (1, 1, 1, 'drying', 1040, 'x', '2027-03-01', 'accepted'),
        (1, 1, 1, 'lost', 500, 'x', '2027-03-01', 'cancelled')
      """)
    expect not is_saved("update fragment set received_mg = 3959")
    expect not is_saved("update loss set status = 'cancelled'")
    expect not is_saved("update loss set status = 'reported' where kind = 'lost'")
  })
}

test "the database refuses lost material that its permit doesn't count" {
  with_server(() => {
    _ = Loan().report_loss("lost", 100)
    expect not is_saved("update loss set status = 'accepted'")
    expect not is_saved("update permit set lost_mg = 100")
    expect is_saved(
      "with charged as (update permit set lost_mg = 100) update loss set status = 'accepted'"
    )
  })
}

test "the database refuses a line whose specimen had nothing come back from its latest trip" {
  with_server(() => {
    loan = Loan()
    _ = (loan.write_off("lost", 10_000), loan.lab.return_piece("SK 2", 1))
    _ = helpers.decide_loss(loan.lab.report_loss(2, "lost", 9999).int_at("id"), "accept")
    dispatch_id = send(loan.permit_id, loan.lab, ["SK 3"], "2027-03-01").int_at("id")
    for (key, expected) in [("sk1", false), ("sk2", true)] {
      expect is_line_saved(dispatch_id, key) == expected
    }
  })
}

test "the database refuses to change a permit's first allowance, or its allowance with no letter" {
  with_server(() => {
    _ = helpers.Terms {}.post()
    expect not is_saved("update permit set allowance_mg = 900")
    expect not is_saved("update permit set first_allowance_mg = 900, allowance_reference = 'x'")
    expect is_saved("update permit set allowance_mg = 900, allowance_reference = 'x'")
  })
}

test "the database refuses to delete a line that has a request, a fragment, a report or a loss" {
  with_server(() => {
    (lab, specimens) = (helpers.Lab("Wits"), List.filled_by(5, at => "SK {at + 1}"))
    _ = send(helpers.Terms { specimens }.post().int_at("id"), lab, specimens)
    _ = (lab.ask(1, 100), lab.send_back([("SK 2", 100)]))
    _ = (lab.report("SK 3", "dna"), lab.report_loss(4, "lost", 100))

    // That's Postgres's code for a foreign key.
    for id in 1..=4 {
      expect is_saved("delete from line where id = {id}") fails error.Error { code: "23503", .. }
    }

    expect is_saved("delete from line where id = 5")
  })
}

test "the database keeps a line's old closing day only while reported losses alone keep it open" {
  with_server(() => {
    loan = Loan.of_one(5000)
    _ = loan.lab.return_piece("SK 1", 5000)
    _ = loan.report_loss("lost", 1)
    expect not is_saved("update fragment set received_mg = 4000")
    expect is_saved(
      "with forgotten as (update line set was_closed_on = null) update fragment set received_mg = 4000"
    )
  })
}
