// 10 g was sent with a tolerance of 100 mg, and 500 mg went to a test whose result is in.
fn with_returned(returned_mg: Total) -> Account {
  Account {
    sent_mg: 10_000,
    tolerance_mg: 100,
    returned_mg,
    destroyed_mg: 500,
    accepted_drying_mg: 0,
    lost_mg: 0,
    open_losses: 0,
    open_requests: 0,
    promised_results: ["dna"],
    reported_results: ["isotopes", "dna"],
  }
}

test "the tolerance reaches to the milligram, on both sides" {
  expect with_returned(9399).balance() == :short and with_returned(9399).owed_mg() == 101
  expect with_returned(each(9400, 9600)).can_close() and with_returned(9400).owed_mg() == 0
  expect with_returned(9601).balance() == :surplus and not with_returned(9601).can_close()
}

test "a missing result or an open request keeps a line open" {
  unreported = Account { ..with_returned(9500), promised_results: ["dna", "micro-ct"] }
  expect unreported.results_owed() == ["micro-ct"] and not unreported.can_close()
  expect not Account { ..with_returned(9500), open_requests: 1 }.can_close()
}

test "the due date itself is in time" {
  (due_on, after) = (Date.from_day_number(10), Date.from_day_number(11))
  expect with_returned(0).timing(due_on, due_on, today: due_on) == :away
  expect with_returned(0).timing(due_on, due_on, today: after) == :overdue
  expect with_returned(9500).timing(due_on, due_on, today: after) == :in_time
  expect with_returned(9500).timing(due_on, after, today: after) == :late
}

test "drying counts for at most a quarter of what's back, rounded down" {
  for (returned_mg, dried_mg) in [(0, 0), (3, 0), (3999, 999), (4000, 1000), (8500, 1000)] {
    account = Account { ..with_returned(returned_mg), accepted_drying_mg: 1000 }
    expect account.dried_mg() == dried_mg and account.owed_mg() == 9500 - returned_mg - dried_mg
  }
}

test "lost material shows only where the line would be in time" {
  (due_on, after) = (Date.from_day_number(10), Date.from_day_number(11))
  short = Account { ..with_returned(9000), lost_mg: 1 }
  expect short.timing(due_on, due_on, today: due_on) == :away
  expect short.timing(due_on, due_on, today: after) == :overdue

  balanced = Account { ..short, lost_mg: 500 }
  expect balanced.timing(due_on, due_on, today: after) == :lost
  expect balanced.timing(due_on, after, today: after) == :late
}
