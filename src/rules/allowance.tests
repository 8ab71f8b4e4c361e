const day = Date.from_day_number(0)

// An allowance of 1000 mg, and pending requests whose ids count from 0.
fn pending(weights: [Weight]) -> Ledger {
  var ledger = Ledger { budget: Budget { allowance_mg: 1000 } }
  for id, weight_mg in weights {
    ledger.requests[id] = Request { line_id: 1, lab_id: 1, analysis: "dna", weight_mg }
  }

  ledger
}

test "an approval holds allowance before it's carried out, to the last milligram" {
  var ledger = pending([600, 401, 400])
  expect ledger.remaining_mg() == 1000
  ledger.approve(0, day)
  expect ledger.approve(1, day) fails :over_allowance(400)
  expect ledger.ask(1, 1, "dna", 401) fails :over_allowance(400)
  ledger.approve(2, day)
  expect ledger.remaining_mg() == 0
}

test "withdrawing an approval frees its weight, and a decision isn't made twice" {
  var ledger = pending([600, 100])
  ledger.approve(0, day)
  expect ledger.approve(0, day) fails :already_decided
  expect ledger.refuse(0) fails :already_decided
  ledger.withdraw(0)
  ledger.refuse(1)
  expect ledger.remaining_mg() == 1000
  expect ledger.approve(each(0, 1), day) fails :already_decided
}

test "a correction isn't covered by allowance that has gone to another request since" {
  var ledger = pending([600, 800])
  ledger.approve(0, day)
  ledger.report(0, 60, day)
  ledger.approve(1, day)
  ledger.report(1, 800, day)
  ledger.record(0, 600, day, due_on: day)
  expect ledger.requests[0].unapproved_mg == 400 and ledger.is_sound()
}

test "a late sample is unapproved, until its date is corrected" {
  var ledger = pending([900])
  ledger.approve(0, day)
  ledger.record(0, 900, Date.from_day_number(1), due_on: day)
  expect ledger.unapproved_mg() == 900
  ledger.record(0, 900, day, due_on: day)
  expect ledger.unapproved_mg() == 0
}

test "a suspended approval covers only what the permit still has room for" {
  for (unasked_mg, unapproved_mg) in [(401, 1), (900, 500), (1500, 600)] {
    var ledger = pending([600])
    ledger.approve(0, day)
    ledger.record_unasked(1, 1, "dna", unasked_mg, day)
    expect ledger.requests[0].status == :suspended
    ledger.record(0, 600, day, due_on: day)
    expect ledger.requests[0].unapproved_mg == unapproved_mg
  }
}

test "a reported sample keeps its cover when someone else overdraws the permit" {
  var ledger = pending([600])
  ledger.approve(0, day)
  ledger.report(0, 500, day)
  ledger.record_unasked(1, 1, "dna", 2000, day)
  ledger.record(0, 550, day, due_on: day)
  expect ledger.requests[0].unapproved_mg == 50
}

test "recording a sample again covers more of it only once the suspended approvals have ended" {
  var ledger = pending([600, 800])
  ledger.approve(0, day)
  ledger.report(0, 60, day)
  ledger.approve(1, day)
  ledger.record(0, 600, day, due_on: day)
  expect ledger.requests[0].unapproved_mg == 400 and ledger.requests[1].status == :suspended
  ledger.record(0, 600, day, due_on: day)
  expect ledger.requests[0].unapproved_mg == 400
  ledger.withdraw(1)
  ledger.record(0, 600, day, due_on: day)
  expect ledger.requests[0].unapproved_mg == 0 and ledger.is_sound()
}

test "an early sample is unapproved, until its date is corrected" {
  var ledger = pending([900])
  ledger.approve(0, day)
  ledger.record(0, 900, Date.from_day_number(-1), due_on: day)
  expect ledger.unapproved_mg() == 900
  ledger.record(0, 900, day, due_on: day)
  expect ledger.unapproved_mg() == 0
}

test "a request keeps the day of its first approval when it's approved again or withdrawn" {
  var ledger = pending([600, 400])
  for id in 0..2 { ledger.approve(id, day) }
  ledger.record_unasked(1, 1, "dna", 1, day)
  ledger.approve(0, Date.from_day_number(each(-1, 1)))
  ledger.withdraw(1)
  expect ledger.requests[0].approved_on == day and ledger.requests[1].approved_on == day
}

test "lost material suspends every approval once they no longer fit, and a refund restores none" {
  var ledger = pending([600, 100])
  for id in 0..2 { ledger.approve(id, day) }
  ledger.charge_loss(300)
  expect ledger.reserved_mg() == 700 and ledger.remaining_mg() == 0
  ledger.charge_loss(1)
  expect ledger.suspended_mg() == 700 and ledger.remaining_mg() == 699
  ledger.refund_loss(300)
  expect ledger.suspended_mg() == 700 and ledger.remaining_mg() == 999
}

test "a sample keeps its cover when a loss overdraws the permit, and gets no more" {
  var ledger = pending([600, 100])
  for id in 0..2 { ledger.approve(id, day) }
  ledger.report(0, 500, day)
  ledger.charge_loss(2000)
  expect ledger.is_overdrawn() and ledger.is_sound() and ledger.unapproved_mg() == 0
  ledger.record(0, 550, day, due_on: day)
  ledger.record(1, 100, day, due_on: day)
  expect ledger.requests[0].unapproved_mg == 50 and ledger.requests[1].unapproved_mg == 100
}
