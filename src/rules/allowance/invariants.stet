// The rules that every change to a ledger keeps. Their terms are worked out apart from the ledger's
// own totals, so that one slip can't change both.
part of allowance

// ## Terms for claims

spec fn destroyed(ledger: Ledger) -> Int {
  ledger.requests.values().sum(request => request.taken_mg)
}

spec fn destroyed_unapproved(ledger: Ledger) -> Int {
  ledger.requests.values().sum(request => request.unapproved_mg)
}

spec fn still_to_take(ledger: Ledger) -> Int {
  ledger.requests.values()
    .sum(request => if request.status == :approved { request.weight_mg } else { 0 })
}

spec fn suspended_total(ledger: Ledger) -> Int {
  ledger.requests.values()
    .sum(request => if request.status == :suspended { request.weight_mg } else { 0 })
}

spec fn approved_total(ledger: Ledger) -> Int {
  destroyed(ledger) - destroyed_unapproved(ledger) + still_to_take(ledger)
}

spec fn room(ledger: Ledger) -> Int {
  ledger.budget.allowance_mg - ledger.budget.lost_mg - destroyed(ledger) - still_to_take(ledger)
}

// What the allowance has for one sample, beside all else that's approved or suspended.
spec fn room_to_regain(ledger: Ledger, sample: Request) -> Int {
  ledger.budget.allowance_mg - approved_total(ledger) - suspended_total(ledger) + covered(sample)
}

// What one request adds to the totals above.
spec fn used_by(request: Request) -> Int {
  request.taken_mg + if request.status == :approved { request.weight_mg } else { 0 }
}

spec fn approved_part(request: Request) -> Int { used_by(request) - request.unapproved_mg }

spec fn suspended_weight(request: Request) -> Int {
  if request.status == :suspended { request.weight_mg } else { 0 }
}

spec fn covered(request: Request) -> Int { request.taken_mg - request.unapproved_mg }

spec fn best_cover(request: Request) -> Int {
  max(request.best_cover_when_recorded_mg, covered(request))
}

spec fn leaves_others(before: Ledger, after: Ledger, id: Int) -> Bool {
  every other: Int {
    other == id or after.requests.get(other) == before.requests.get(other)
  }
}

// The same, but that their open approvals are suspended.
spec fn suspends_others(before: Ledger, after: Ledger, id: Int) -> Bool {
  every other: Int {
    other == id or after.requests.get(other) == suspended(before.requests.get(other))
  }
}

spec fn suspended(request: Request?) -> Request? {
  if request is some(open) and open.status == :approved {
    Request { ..open, status: :suspended }
  } else {
    request
  }
}

// ## The rules

// A permit can only be past its allowance by its unapproved samples and losses, and then no
// approval stays open.
spec fn is_within_allowance(ledger: Ledger) -> Bool {
  approved_total(ledger) <= ledger.budget.allowance_mg
    and (room(ledger) >= 0 or still_to_take(ledger) == 0)
}

// A sample counts as approved only as far as its request was, and never after that was withdrawn or
// refused.
spec fn is_within_approval(request: Request) -> Bool {
  match request.status {
    :pending | :refused | :withdrawn => not request.was_approved and is_unsampled(request)
    :approved | :suspended => request.was_approved and is_unsampled(request)
    :taken => best_cover(request) <= if request.was_approved { request.weight_mg } else { 0 }
  }
}

spec fn is_unsampled(request: Request) -> Bool {
  request.taken_mg == 0 and request.best_cover_when_recorded_mg == 0
}

spec fn is_within_approvals(ledger: Ledger) -> Bool {
  every _, request in ledger.requests { is_within_approval(request) }
}

spec fn is_before_approval(request: Request, day: Date) -> Bool {
  request.approved_on is some(approved_on) and day < approved_on
}

// No part of a sample counts as approved if it's dated before its request's approval.
spec fn covers_nothing_early(ledger: Ledger) -> Bool {
  every _, request in ledger.requests {
    if request.taken_on is some(day) and is_before_approval(request, day) {
      request.unapproved_mg == request.taken_mg
    }
  }
}

// Every change to a stored ledger goes through here, so these are proved of each route that makes
// one.
pub fn keep_rules<E>(edit ledger: Ledger, change: pure fn(edit Ledger) fails E) {
  claim if succeeds and is_within_allowance(old ledger) { is_within_allowance(ledger) }
  claim if succeeds and is_within_approvals(old ledger) { is_within_approvals(ledger) }
  claim if succeeds and is_within_approvals(old ledger) and covers_nothing_early(old ledger) {
    covers_nothing_early(ledger)
  }

  // A change to the allowance changes nothing that's lost.
  claim if succeeds and ledger.budget.allowance_mg != (old ledger).budget.allowance_mg {
    ledger.budget.lost_mg == (old ledger).budget.lost_mg
  }

  // No lab is left with an approval that the permit can't afford.
  claim every _, request in ledger.requests {
    if succeeds and is_within_allowance(old ledger) and request.status == :approved {
      destroyed(ledger) + still_to_take(ledger) + ledger.budget.lost_mg
        <= ledger.budget.allowance_mg
    }
  }

  // A change to the allowance or to what's lost approves nothing, and changes no sample.
  claim every id: Int {
    if succeeds and ledger.budget != (old ledger).budget {
      ledger.requests.get(id) == (old ledger).requests.get(id)
        or ledger.requests.get(id) == suspended((old ledger).requests.get(id))
    }
  }

  // No request is lost, and a sample can't be withdrawn to get its allowance back.
  claim every id: Int {
    if succeeds and (old ledger).requests.get(id) is some(was) {
      ledger.requests.get(id) is some(now) and (was.status != :taken or now.status == :taken)
    }
  }

  // Nor can what was asked for be changed to fit what was taken.
  claim every id: Int {
    if succeeds
        and (old ledger).requests.get(id) is some(was)
        and ledger.requests.get(id) is some(now) {
      now.weight_mg == was.weight_mg and now.line_id == was.line_id and now.analysis == was.analysis
    }
  }

  // The cover that a sample can get back is the most that it has had: it's never forgotten, and
  // never made up.
  claim every id: Int {
    if succeeds
        and (old ledger).requests.get(id) is some(was)
        and is_within_approval(was)
        and ledger.requests.get(id) is some(now) {
      best_cover(now) == max(best_cover(was), covered(now))
    }
  }

  // A request only comes to count as approved by being an open approval, which holds allowance.
  claim every id: Int {
    if succeeds and ledger.requests.get(id) is some(now) and now.was_approved {
      now.status == :approved or ((old ledger).requests.get(id) is some(was) and was.was_approved)
    }
  }

  // Once a request has been decided, nothing changes the day of its approval.
  claim every id: Int {
    if succeeds and (old ledger).requests.get(id) is some(was) and was.status != :pending {
      ledger.requests.get(id) is some(now)
        and now.status != :pending
        and now.approved_on == was.approved_on
    }
  }

  change(edit ledger)
}
