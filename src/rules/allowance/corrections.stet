// Rules about recording a sample again. Nothing calls these functions. They're here to be proved.
part of allowance

// Recording the same sample a second time changes nothing more.
pub fn is_repeatable(
  take ledger: Ledger,
  id: Int,
  mg: Milligrams,
  day: Date,
  due_on: Date,
) -> Bool {
  require ledger.requests.has(id)

  claim if is_within_approval((old ledger).requests[id]) { result }

  prove if ledger.requests[id].status == :suspended {
    suspended_total(ledger) >= ledger.requests[id].weight_mg
  }

  ledger.record(id, mg, day, due_on)
  first = ledger
  ledger.record(id, mg, day, due_on)
  prove if is_within_approval((old ledger).requests[id]) {
    ledger.requests[id] == first.requests[id]
  }

  ledger == first
}

// Whatever a sample is corrected to, putting it back leaves no more of it unapproved than before,
// if the allowance is enough for all that has been approved.
pub fn is_undoable(
  take ledger: Ledger,
  id: Int,
  typo_mg: Milligrams,
  typo_on: Date,
  due_on: Date,
) -> Bool {
  require ledger.requests.has(id)

  spec was = (old ledger).requests[id]
  claim if was.status == :taken
      and is_within_approval(was)
      and (was.taken_on is some(day) and not is_before_approval(was, day) and day <= due_on)
      and approved_total(old ledger) + suspended_total(old ledger)
        <= (old ledger).budget.allowance_mg {
    result
  }

  sample = ledger.requests[id]
  taken_on = sample.taken_on else return false
  ledger.record(id, typo_mg, typo_on, due_on)
  ledger.record(id, sample.taken_mg, taken_on, due_on)
  ledger.requests[id].unapproved_mg <= sample.unapproved_mg
}
