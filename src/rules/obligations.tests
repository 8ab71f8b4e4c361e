import ./weights { Total }

// 10 g was sent with a tolerance of 100 mg, and 500 mg went to a test.
fn with_returned(returned_mg: Total) -> Tally {
  Tally {
    sent_mg: 10_000,
    tolerance_mg: 100,
    returned_mg,
    in_transit_mg: 0,
    destroyed_mg: 500,
    reserved_mg: 0,
    accepted_drying_mg: 0,
    lost_mg: 0,
  }
}

const all_in = Paperwork {
  open_losses: 0,
  open_requests: 0,
  promised_results: ["dna"],
  reported_results: ["isotopes", "dna"],
}

test "the tolerance reaches to the milligram, on both sides" {
  expect with_returned(9399).balance() == :short and with_returned(9399).owed_mg() == 101
  expect can_close(with_returned(each(9400, 9600)), all_in) and with_returned(9400).owed_mg() == 0
  expect with_returned(9601).balance() == :surplus and not can_close(with_returned(9601), all_in)
}

test "a missing result or an open request keeps a line open" {
  balanced = with_returned(9500)
  unreported = Paperwork { ..all_in, promised_results: ["dna", "micro-ct"] }
  expect unreported.results_owed() == ["micro-ct"] and not can_close(balanced, unreported)
  expect not can_close(balanced, Paperwork { ..all_in, open_requests: 1 })
}

test "the due date itself is in time" {
  (due_on, after) = (Date.from_day_number(10), Date.from_day_number(11))
  expect timing(with_returned(0), due_on, due_on, today: due_on) == :away
  expect timing(with_returned(0), due_on, due_on, today: after) == :overdue
  expect timing(with_returned(9500), due_on, due_on, today: after) == :in_time
  expect timing(with_returned(9500), due_on, after, today: after) == :late
}

test "drying counts for at most a quarter of what's back, rounded down" {
  for (returned_mg, dried_mg) in [(0, 0), (3, 0), (3999, 999), (4000, 1000), (8500, 1000)] {
    tally = Tally { ..with_returned(returned_mg), accepted_drying_mg: 1000 }
    expect tally.dried_mg() == dried_mg and tally.owed_mg() == 9500 - returned_mg - dried_mg
  }
}

test "lost material shows only where the line would be in time" {
  (due_on, after) = (Date.from_day_number(10), Date.from_day_number(11))
  short = Tally { ..with_returned(9000), lost_mg: 1 }
  expect timing(short, due_on, due_on, today: due_on) == :away
  expect timing(short, due_on, due_on, today: after) == :overdue

  balanced = Tally { ..short, lost_mg: 500 }
  expect timing(balanced, due_on, due_on, today: after) == :lost
  expect timing(balanced, due_on, after, today: after) == :late
}
