// A sample's cover is the part of it that counts as approved. The rest is its `unapproved_mg`.
part of allowance

// The curator records what was really taken, whatever was approved or reported before. An approval
// doesn't cover a sample that was taken before it, or after the specimen was due back.
pub fn Ledger.record(edit self, id: Int, taken_mg: Milligrams, taken_on: Date, due_on: Date) {
  require @requests.has(id)

  spec asked = (old @requests)[id]
  spec has_approval =
    asked.was_approved and not is_before_approval(asked, taken_on) and taken_on <= due_on
  spec beyond_request = max(taken_mg - asked.weight_mg, 0)

  // How far the sample takes the permit past its allowance, in place of what its request used.
  spec overdraft = taken_mg - used_by(asked) - room(old self)

  // 1. The sample is stored as it was given.
  claim @requests[id].status == :taken and @requests[id].taken_mg == taken_mg
  claim @requests[id].taken_on == taken_on
  claim @requests[id].weight_mg == asked.weight_mg
    and @requests[id].was_approved == asked.was_approved
  claim @requests[id].best_cover_when_recorded_mg == max(best_cover(asked), covered(@requests[id]))

  // 2. Its cover depends on its approval. An open one covers the weight that it names.
  claim if not has_approval { @requests[id].unapproved_mg == taken_mg }
  claim if has_approval and asked.status == :approved {
    @requests[id].unapproved_mg == beyond_request
  }

  // A suspended one reserves nothing, so it covers only what the permit still has room for.
  claim if has_approval and asked.status == :suspended and is_within_approval(asked) {
    @requests[id].unapproved_mg == max(beyond_request, taken_mg - max(room(old self), 0))
  }

  // A correction keeps the cover that the sample had, and gets more only while the permit has room
  // for that and for the suspended approvals. To get back cover that it once had, it needs no room
  // for lost material or unapproved samples.
  spec regained = min(best_cover(asked), room_to_regain(old self, asked))
  claim if has_approval and asked.status == :taken {
    @requests[id].unapproved_mg == max(
      beyond_request,
      min(overdraft + suspended_total(old self), taken_mg - max(covered(asked), regained)),
    )
  }

  // 3. The permit stays within its allowance, if need be by suspending the other approvals.
  claim if is_within_allowance(old self) { is_within_allowance(self) }
  claim if overdraft > 0 {
    suspends_others(old self, self, id)
  } else {
    leaves_others(old self, self, id)
  }

  // No lab loses its approval to a sample that's shown as wholly approved, unless that got back
  // cover that it once had.
  spec regains = covered(asked) < taken_mg <= best_cover(asked)
  claim every other, was in old @requests {
    if is_within_allowance(old self) and @requests[id].unapproved_mg == 0 and not regains {
      other == id or @requests.get(other) == was
    }
  }

  // 4. Recording a sample makes no room for it to regain cover, or to get new cover, the next time.
  // The proofs in corrections.stet rest on these.
  claim if asked.status == :taken {
    room_to_regain(self, @requests[id]) == room_to_regain(old self, asked)
  }

  claim room(self) - suspended_total(self)
    == -overdraft - suspended_total(old self) + suspended_weight(asked)

  request = @requests[id]
  is_in_time = not request.was_approved_after(taken_on) and taken_on <= due_on
  cover_mg = if is_in_time { @cover_for(id) } else { 0 }
  @store_sample(id, taken_mg, taken_on, cover_mg)

  // These steps lead to the claims under 3.
  prove if is_within_allowance(old self) { approved_total(self) <= @budget.allowance_mg }
  prove if is_within_allowance(old self)
      and taken_mg <= cover_mg
      and overdraft > 0
      and not regains {
    still_to_take(old self) == 0
  }

  prove every _, was in old @requests { was.status != :approved or still_to_take(old self) > 0 }
  @suspend_if_overdrawn()
}

// Replaces a request's approval or its last sample with this one, in each of the ledger's totals.
fn Ledger.store_sample(
  edit self,
  id: Int,
  taken_mg: Milligrams,
  taken_on: Date,
  cover_mg: Milligrams,
) {
  require @requests.has(id)

  spec asked = (old @requests)[id]
  claim room(self) == room(old self) + used_by(asked) - taken_mg
  claim suspended_total(self) == suspended_total(old self) - suspended_weight(asked)
  claim approved_total(self)
    == approved_total(old self) - approved_part(asked) + min(taken_mg, cover_mg)
  claim destroyed_unapproved(self) >= @requests[id].unapproved_mg
  claim 0 <= still_to_take(self) <= still_to_take(old self)

  request = @requests[id]
  covered_mg = min(taken_mg, cover_mg)
  @requests[id] = Request {
    ..request,
    status: :taken,
    taken_mg,
    unapproved_mg: taken_mg - covered_mg,
    taken_on,
    best_cover_when_recorded_mg: max(request.best_cover_mg(), covered_mg),
  }
}

// How much a request's approval can still cover. That may be less than its weight, since what a
// report or a suspension gave back may have been approved for another request. Each of the three
// sources gives a whole figure, so the largest counts, and they aren't added up.
fn Ledger.cover_for(self, id: Int) -> Milligrams {
  require @requests.has(id)

  // Any more cover than the request has already has to fit the allowance.
  spec kept = approved_part(@requests[id])
  claim result <= kept or approved_total(self) - kept + result <= @budget.allowance_mg

  // A suspended approval has no cover to keep or regain.
  claim if @requests[id].status == :suspended and is_within_approval(@requests[id]) {
    result == min(@requests[id].weight_mg, max(room(self), 0))
  }

  request = @requests[id]
  if not request.was_approved { return 0 }
  prove destroyed_unapproved(self) >= request.unapproved_mg

  largest_mg =
    max(request.kept_cover_mg(), max(@regained_cover_mg(request), @new_cover_mg(request)))
  Int(min(request.weight_mg, largest_mg))
}

// A request keeps what it has now: an open approval's weight, or its sample's cover.
fn Request.kept_cover_mg(self) -> Int { @reserved_mg() + @covered_mg() }

// A sample gets back the best cover that it has had. Only what's approved or suspended can stand
// in the way of that, and not lost material or unapproved samples.
fn Ledger.regained_cover_mg(self, request: Request) -> i128 {
  others_mg = @approved_samples_mg() + @reserved_mg() + @suspended_mg() - request.kept_cover_mg()
  min(i128(request.best_cover_mg()), @budget.allowance_mg - others_mg)
}

// Cover that it never had can only come from what everything else leaves of the allowance.
fn Ledger.new_cover_mg(self, request: Request) -> i128 {
  others_mg = @used_mg() - request.reserved_mg() - request.taken_mg

  // A sample that's already recorded may be what suspended the others, and mustn't gain by that.
  set_aside_mg = if request.status == :taken { @suspended_mg() } else { 0 }
  @budget.allowance_mg - others_mg - set_aside_mg
}
