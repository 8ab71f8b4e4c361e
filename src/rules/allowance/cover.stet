// A sample's cover is the part of it that counts as approved. The rest is its `unapproved_mg`.
part of allowance

// The curator records what was really taken, whatever was approved or reported before. An approval
// doesn't cover a sample that was taken before it, or after the specimen was due back.
pub fn Ledger.record(edit self, id: Int, taken_mg: Milligrams, taken_on: Date, due_on: Date) {
  require @requests.has(id)

  spec asked = (old @requests)[id]
  spec has_approval =
    asked.was_approved and not is_before_approval(asked, taken_on) and taken_on <= due_on
  spec beyond_request = max(taken_mg - asked.weight_mg, 0)

  // How far the sample takes the permit past its allowance, in place of what its request held.
  spec held = asked.taken_mg + if asked.status == :approved { asked.weight_mg } else { 0 }
  spec overdraft = taken_mg - held - room(old self)

  claim @requests[id].status == :taken and @requests[id].taken_mg == taken_mg
  claim @requests[id].taken_on == taken_on
  claim @requests[id].weight_mg == asked.weight_mg
    and @requests[id].was_approved == asked.was_approved
  claim if is_within_allowance(old self) { is_within_allowance(self) }
  claim if not has_approval { @requests[id].unapproved_mg == taken_mg }

  // An open approval covers the weight that it names, and nothing covers more.
  claim if has_approval and asked.status == :approved {
    @requests[id].unapproved_mg == beyond_request
  }

  // A correction keeps the cover that the sample had, and gets more only while the permit has room
  // for that and for the suspended approvals. To get back cover that it once had, it needs no room
  // for lost material or unapproved samples.
  spec regained = min(once_covered(asked), room_to_regain(old self, asked))
  claim if has_approval and asked.status == :taken {
    @requests[id].unapproved_mg == max(
      beyond_request,
      min(overdraft + on_hold(old self), taken_mg - max(covered(asked), regained)),
    )
  }

  claim @requests[id].best_cover_mg == max(once_covered(asked), covered(@requests[id]))

  // A suspended approval holds nothing, so it covers only what the permit still has room for.
  claim if has_approval and asked.status == :suspended and is_within_approval(asked) {
    @requests[id].unapproved_mg == max(beyond_request, taken_mg - max(room(old self), 0))
  }

  // Its own cover makes no difference to the room that it has to get cover back.
  claim if asked.status == :taken {
    room_to_regain(self, @requests[id]) == room_to_regain(old self, asked)
  }

  // What it frees by suspending approvals stays on hold for them.
  claim room(self) - on_hold(self)
    == -overdraft - on_hold(old self) + if asked.status == :suspended { asked.weight_mg } else { 0 }

  claim if overdraft > 0 {
    suspends_others(old self, self, id)
  } else {
    leaves_others(old self, self, id)
  }

  // No lab loses its approval to a sample that's shown as wholly approved, unless that got back
  // cover that it once had.
  spec regains = covered(asked) < taken_mg <= once_covered(asked)
  claim every other, was in old @requests {
    if is_within_allowance(old self) and @requests[id].unapproved_mg == 0 and not regains {
      other == id or @requests.get(other) == was
    }
  }

  request = @requests[id]
  is_in_time = not request.was_approved_after(taken_on) and taken_on <= due_on
  covered_mg = if is_in_time { @cover_for(id) } else { 0 }
  unapproved_mg = max(taken_mg - covered_mg, 0)
  best_cover_mg = max(request.once_covered_mg(), taken_mg - unapproved_mg)
  @requests[id] = Request {
    ..request,
    status: :taken,
    taken_mg,
    unapproved_mg,
    taken_on,
    best_cover_mg,
  }

  prove on_hold(self)
    == on_hold(old self) - if asked.status == :suspended { asked.weight_mg } else { 0 }
  prove approved_total(self)
    == approved_total(old self) - (held - asked.unapproved_mg) + (taken_mg - unapproved_mg)
  prove destroyed_unapproved(self) >= unapproved_mg
  prove if is_within_allowance(old self) { approved_total(self) <= @budget.allowance_mg }
  prove 0 <= still_to_take(self) <= still_to_take(old self)
  prove if is_within_allowance(old self) and unapproved_mg == 0 and overdraft > 0 and not regains {
    still_to_take(old self) == 0
  }

  prove every _, was in old @requests { was.status != :approved or still_to_take(old self) > 0 }
  @suspend_if_overdrawn()
}

// How much a request's approval can still cover. That may be less than its weight, since what a
// report or a suspension gave back may have been approved for another request.
fn Ledger.cover_for(self, id: Int) -> Milligrams {
  require @requests.has(id)

  // Any more cover than the request holds already has to fit the allowance.
  spec held = covered(@requests[id]) + @requests[id].reserved_mg()
  claim result <= held or approved_total(self) - held + result <= @budget.allowance_mg

  request = @requests[id]
  if not request.was_approved { return 0 }
  prove destroyed_unapproved(self) >= request.unapproved_mg

  own_mg = request.reserved_mg() + request.taken_mg
  var left_by_others_mg = @budget.allowance_mg - (@used_mg() - own_mg)

  // A sample that's already recorded may be what suspended the others, and mustn't gain by that.
  if request.status == :taken { left_by_others_mg -= @suspended_mg() }
  held_mg = own_mg - request.unapproved_mg

  // Only what's approved or suspended can keep a sample from the cover that it once had.
  promised_mg = @approved_samples_mg() + @reserved_mg() + @suspended_mg() - held_mg
  regained_mg = min(i128(request.once_covered_mg()), @budget.allowance_mg - promised_mg)
  Int(min(request.weight_mg, max(max(held_mg, regained_mg), left_by_others_mg)))
}
