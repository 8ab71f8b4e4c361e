// How much of a permit's allowance has been promised, destroyed or lost, and what may still be
// approved.
import json { Json }
import maps
import sql { Row }
import time { Date }
import ./weights { Milligrams, Total, Weight }

// A suspended request was approved, until an unapproved sample, a loss or an amendment took its
// share.
pub type Status = pending | approved | suspended | refused | withdrawn | taken
pub Status is Json
pub Status is Row

// A lab's request to destroy part of a specimen.
pub data Request is Row {
  line_id: Int,
  lab_id: Int,
  analysis: Text,
  weight_mg: Weight,
  status: Status = :pending,
  was_approved: Bool = false,  // And not withdrawn or refused since.
  approved_on: Date? = none,   // Of its first approval, unless that was before this day was kept.
  taken_mg: Milligrams = 0,
  unapproved_mg: Milligrams = 0,  // The part of taken_mg that no approval covered.
  taken_on: Date? = none,
  // The most that was ever covered, as of the curator's last record.
  best_cover_mg: Milligrams = 0,
} where unapproved_mg <= taken_mg

fn Request.awaits_decision(self) -> Bool { @status is :pending | :suspended }

fn Request.was_approved_after(self, day: Date) -> Bool {
  @approved_on is some(approved_on) and approved_on > day
}

fn Request.reserved_mg(self) -> Milligrams {
  if @status == :approved { @weight_mg } else { 0 }
}

// The most of its sample that has ever counted as approved.
fn Request.once_covered_mg(self) -> Milligrams { max(@best_cover_mg, @taken_mg - @unapproved_mg) }

// `lost_mg` is the lost material that's accepted and not waived. It's kept as a total because
// nothing limits how many losses there are.
pub data Budget is Row { allowance_mg: Milligrams = 0, lost_mg: Total = 0 }

// One permit's allowance, and every lab's requests under it, by their ids.
pub data Ledger { budget: Budget = Budget {}, requests: Map<Int, Request> = Map() }

pub type Refusal =
  | over_allowance(remaining_mg: Milligrams)
  | already_decided
  | not_approved
  | beyond_approval
  | before_approval
  | already_sampled(approved_mg: Int)

// ## The rule

spec fn destroyed(ledger: Ledger) -> Int {
  ledger.requests.values().sum(request => request.taken_mg)
}

spec fn destroyed_unapproved(ledger: Ledger) -> Int {
  ledger.requests.values().sum(request => request.unapproved_mg)
}

spec fn still_to_take(ledger: Ledger) -> Int {
  ledger.requests.values()
    .sum(request => if request.status == :approved { request.weight_mg } else { 0 })
}

spec fn on_hold(ledger: Ledger) -> Int {
  ledger.requests.values()
    .sum(request => if request.status == :suspended { request.weight_mg } else { 0 })
}

spec fn approved_total(ledger: Ledger) -> Int {
  destroyed(ledger) - destroyed_unapproved(ledger) + still_to_take(ledger)
}

spec fn room(ledger: Ledger) -> Int {
  ledger.budget.allowance_mg - ledger.budget.lost_mg - destroyed(ledger) - still_to_take(ledger)
}

// What the allowance has for one sample, beside all else that's approved or suspended.
spec fn room_to_regain(ledger: Ledger, sample: Request) -> Int {
  ledger.budget.allowance_mg - approved_total(ledger) - on_hold(ledger) + covered(sample)
}

spec fn covered(request: Request) -> Int { request.taken_mg - request.unapproved_mg }

spec fn once_covered(request: Request) -> Int { max(request.best_cover_mg, covered(request)) }

// A permit can only be past its allowance by its unapproved samples and losses, and then no
// approval stays open.
spec fn is_within_allowance(ledger: Ledger) -> Bool {
  approved_total(ledger) <= ledger.budget.allowance_mg
    and (room(ledger) >= 0 or still_to_take(ledger) == 0)
}

// A sample counts as approved only as far as its request was, and never after that was withdrawn or
// refused.
spec fn is_within_approval(request: Request) -> Bool {
  match request.status {
    :pending | :refused | :withdrawn => not request.was_approved and is_unsampled(request)
    :approved | :suspended => request.was_approved and is_unsampled(request)
    :taken => once_covered(request) <= if request.was_approved { request.weight_mg } else { 0 }
  }
}

spec fn is_unsampled(request: Request) -> Bool {
  request.taken_mg == 0 and request.best_cover_mg == 0
}

spec fn is_within_approvals(ledger: Ledger) -> Bool {
  every _, request in ledger.requests { is_within_approval(request) }
}

spec fn is_before_approval(request: Request, day: Date) -> Bool {
  request.approved_on is some(approved_on) and day < approved_on
}

// No part of a sample counts as approved if it's dated before its request's approval.
spec fn covers_nothing_early(ledger: Ledger) -> Bool {
  every _, request in ledger.requests {
    if request.taken_on is some(day) and is_before_approval(request, day) {
      request.unapproved_mg == request.taken_mg
    }
  }
}

// Every change to a stored ledger goes through here, so these are proved of each route that makes
// one.
pub fn keep_rules<E>(edit ledger: Ledger, change: pure fn(edit Ledger) fails E) {
  claim if succeeds and is_within_allowance(old ledger) { is_within_allowance(ledger) }
  claim if succeeds and is_within_approvals(old ledger) { is_within_approvals(ledger) }
  claim if succeeds and is_within_approvals(old ledger) and covers_nothing_early(old ledger) {
    covers_nothing_early(ledger)
  }

  // A change to the allowance changes nothing that's lost.
  claim if succeeds and ledger.budget.allowance_mg != (old ledger).budget.allowance_mg {
    ledger.budget.lost_mg == (old ledger).budget.lost_mg
  }

  // No lab is left with an approval that the permit can't afford.
  claim every _, request in ledger.requests {
    if succeeds and is_within_allowance(old ledger) and request.status == :approved {
      destroyed(ledger) + still_to_take(ledger) + ledger.budget.lost_mg
        <= ledger.budget.allowance_mg
    }
  }

  // A change to the allowance or to what's lost approves nothing, and changes no sample.
  claim every id: Int {
    if succeeds and ledger.budget != (old ledger).budget {
      ledger.requests.get(id) == (old ledger).requests.get(id)
        or ledger.requests.get(id) == suspended((old ledger).requests.get(id))
    }
  }

  // No request is lost, and a sample can't be withdrawn to get its allowance back.
  claim every id: Int {
    if succeeds and (old ledger).requests.get(id) is some(was) {
      ledger.requests.get(id) is some(now) and (was.status != :taken or now.status == :taken)
    }
  }

  // Nor can what was asked for be changed to fit what was taken.
  claim every id: Int {
    if succeeds
        and (old ledger).requests.get(id) is some(was)
        and ledger.requests.get(id) is some(now) {
      now.weight_mg == was.weight_mg and now.line_id == was.line_id and now.analysis == was.analysis
    }
  }

  // The cover that a sample can get back is the most that it has had: it's never forgotten, and
  // never made up.
  claim every id: Int {
    if succeeds
        and (old ledger).requests.get(id) is some(was)
        and is_within_approval(was)
        and ledger.requests.get(id) is some(now) {
      once_covered(now) == max(once_covered(was), covered(now))
    }
  }

  // A request only comes to count as approved by being an open approval, which holds allowance.
  claim every id: Int {
    if succeeds and ledger.requests.get(id) is some(now) and now.was_approved {
      now.status == :approved or ((old ledger).requests.get(id) is some(was) and was.was_approved)
    }
  }

  // Once a request has been decided, nothing changes the day of its approval.
  claim every id: Int {
    if succeeds and (old ledger).requests.get(id) is some(was) and was.status != :pending {
      ledger.requests.get(id) is some(now)
        and now.status != :pending
        and now.approved_on == was.approved_on
    }
  }

  change(edit ledger)
}

// The same rule, to test what's loaded and saved.
pub fn Ledger.is_sound(self) -> Bool {
  claim result == is_within_allowance(self)

  @destroyed_mg() - @unapproved_mg() + @reserved_mg() <= @budget.allowance_mg
    and (not @is_overdrawn() or @reserved_mg() == 0)
}

// ## Totals

pub fn Ledger.destroyed_mg(self) -> i128 { maps.sum(@requests, request => request.taken_mg) }

pub fn Ledger.unapproved_mg(self) -> i128 { maps.sum(@requests, request => request.unapproved_mg) }

pub fn Ledger.reserved_mg(self) -> i128 { maps.sum(@requests, request => request.reserved_mg()) }

fn Ledger.suspended_mg(self) -> i128 {
  claim result == on_hold(self) and result >= 0

  maps.sum(@requests, request => if request.status == :suspended { request.weight_mg } else { 0 })
}

fn Ledger.approved_samples_mg(self) -> i128 { @destroyed_mg() - @unapproved_mg() }

fn Ledger.used_mg(self) -> i128 { @destroyed_mg() + @reserved_mg() + @budget.lost_mg }

pub fn Ledger.is_overdrawn(self) -> Bool { @used_mg() > @budget.allowance_mg }

pub fn Ledger.remaining_mg(self) -> Milligrams {
  claim result == max(room(self), 0)

  Int(max(@budget.allowance_mg - @used_mg(), 0))
}

// ## Changes

spec fn leaves_others(before: Ledger, after: Ledger, id: Int) -> Bool {
  every other: Int {
    other == id or after.requests.get(other) == before.requests.get(other)
  }
}

// The same, but that their open approvals are suspended.
spec fn suspends_others(before: Ledger, after: Ledger, id: Int) -> Bool {
  every other: Int {
    other == id or after.requests.get(other) == suspended(before.requests.get(other))
  }
}

spec fn suspended(request: Request?) -> Request? {
  if request is some(open) and open.status == :approved {
    Request { ..open, status: :suspended }
  } else {
    request
  }
}

fn Ledger.check_room(self, weight_mg: Weight) {
  if weight_mg > @remaining_mg() { fail Refusal.over_allowance(@remaining_mg()) }
}

// Adds a pending request, unless it couldn't be approved as things stand.
pub fn Ledger.ask(edit self, line_id: Int, lab_id: Int, analysis: Str, weight_mg: Weight) {
  claim succeeds == (weight_mg <= room(old self))
  claim if succeeds {
    any id, added in @requests {
      not (old @requests).has(id)
        and leaves_others(old self, self, id)
        and added == Request { line_id, lab_id, analysis, weight_mg }
    }
  }

  @check_room(weight_mg)
  maps.add(edit @requests, Request { line_id, lab_id, analysis, weight_mg })
}

pub fn Ledger.approve(edit self, id: Int, day: Date) {
  require @requests.has(id)

  // A request that fits is never turned down.
  spec asked = (old @requests)[id]
  claim succeeds == (asked.status is :pending | :suspended and asked.weight_mg <= room(old self))
  claim if succeeds { @requests[id].status == :approved }
  claim if succeeds and asked.status == :pending { @requests[id].approved_on == day }
  claim leaves_others(old self, self, id)

  if not @requests[id].awaits_decision() { fail Refusal.already_decided }
  @check_room(@requests[id].weight_mg)
  if @requests[id].status == :pending { @requests[id].approved_on = day }
  @requests[id].status = :approved
  @requests[id].was_approved = true
}

pub fn Ledger.refuse(edit self, id: Int) {
  require @requests.has(id)

  claim succeeds == ((old @requests)[id].status is :pending | :suspended)
  claim if succeeds { @requests[id].status == :refused }
  claim leaves_others(old self, self, id)

  if not @requests[id].awaits_decision() { fail Refusal.already_decided }
  @requests[id].status = :refused
  @requests[id].was_approved = false
}

// If it was approved, its weight is free again.
pub fn Ledger.withdraw(edit self, id: Int) {
  require @requests.has(id)

  claim succeeds == ((old @requests)[id].status is :pending | :approved | :suspended)
  claim if succeeds { @requests[id].status == :withdrawn }
  claim leaves_others(old self, self, id)

  if @requests[id].status is not (:pending | :approved | :suspended) {
    fail Refusal.already_decided
  }

  @requests[id].status = :withdrawn
  @requests[id].was_approved = false
}

// A lab reports that it has carried out an approved request. What it didn't use is free again.
pub fn Ledger.report(edit self, id: Int, taken_mg: Weight, taken_on: Date) {
  require @requests.has(id)

  spec asked = (old @requests)[id]
  claim succeeds
    == (asked.status == :approved
      and taken_mg <= asked.weight_mg
      and not is_before_approval(asked, taken_on))
  claim if succeeds {
    @requests[id].status == :taken and @requests[id].taken_mg == taken_mg
  }

  claim if succeeds {
    @requests[id].unapproved_mg == 0 and @requests[id].taken_on == taken_on
  }

  claim leaves_others(old self, self, id)

  request = @requests[id]
  if request.status != :approved { fail Refusal.not_approved }
  if taken_mg > request.weight_mg { fail Refusal.beyond_approval }
  if request.was_approved_after(taken_on) { fail Refusal.before_approval }
  @requests[id] = Request { ..request, status: :taken, taken_mg, unapproved_mg: 0, taken_on }
}

// The curator records what was really taken, whatever was approved or reported before. An approval
// doesn't cover a sample that was taken before it, or after the specimen was due back.
pub fn Ledger.record(edit self, id: Int, taken_mg: Milligrams, taken_on: Date, due_on: Date) {
  require @requests.has(id)

  spec asked = (old @requests)[id]
  spec has_approval =
    asked.was_approved and not is_before_approval(asked, taken_on) and taken_on <= due_on
  spec beyond_request = max(taken_mg - asked.weight_mg, 0)

  // How far the sample takes the permit past its allowance, in place of what its request held.
  spec held = asked.taken_mg + if asked.status == :approved { asked.weight_mg } else { 0 }
  spec overdraft = taken_mg - held - room(old self)

  claim @requests[id].status == :taken and @requests[id].taken_mg == taken_mg
  claim @requests[id].taken_on == taken_on
  claim @requests[id].weight_mg == asked.weight_mg
    and @requests[id].was_approved == asked.was_approved
  claim if is_within_allowance(old self) { is_within_allowance(self) }
  claim if not has_approval { @requests[id].unapproved_mg == taken_mg }

  // An open approval covers the weight that it names, and nothing covers more.
  claim if has_approval and asked.status == :approved {
    @requests[id].unapproved_mg == beyond_request
  }

  // A correction keeps the cover that the sample had, and gets more only while the permit has room
  // for that and for the suspended approvals. To get back cover that it once had, it needs no room
  // for lost material or unapproved samples.
  spec regained = min(once_covered(asked), room_to_regain(old self, asked))
  claim if has_approval and asked.status == :taken {
    @requests[id].unapproved_mg == max(
      beyond_request,
      min(overdraft + on_hold(old self), taken_mg - max(covered(asked), regained)),
    )
  }

  claim @requests[id].best_cover_mg == max(once_covered(asked), covered(@requests[id]))

  // A suspended approval holds nothing, so it covers only what the permit still has room for.
  claim if has_approval and asked.status == :suspended and is_within_approval(asked) {
    @requests[id].unapproved_mg == max(beyond_request, taken_mg - max(room(old self), 0))
  }

  // Its own cover makes no difference to the room that it has to get cover back.
  claim if asked.status == :taken {
    room_to_regain(self, @requests[id]) == room_to_regain(old self, asked)
  }

  // What it frees by suspending approvals stays on hold for them.
  claim room(self) - on_hold(self)
    == -overdraft - on_hold(old self) + if asked.status == :suspended { asked.weight_mg } else { 0 }

  claim if overdraft > 0 {
    suspends_others(old self, self, id)
  } else {
    leaves_others(old self, self, id)
  }

  // No lab loses its approval to a sample that's shown as wholly approved, unless that got back
  // cover that it once had.
  spec regains = covered(asked) < taken_mg <= once_covered(asked)
  claim every other, was in old @requests {
    if is_within_allowance(old self) and @requests[id].unapproved_mg == 0 and not regains {
      other == id or @requests.get(other) == was
    }
  }

  request = @requests[id]
  is_in_time = not request.was_approved_after(taken_on) and taken_on <= due_on
  covered_mg = if is_in_time { @cover_for(id) } else { 0 }
  unapproved_mg = max(taken_mg - covered_mg, 0)
  best_cover_mg = max(request.once_covered_mg(), taken_mg - unapproved_mg)
  @requests[id] = Request {
    ..request,
    status: :taken,
    taken_mg,
    unapproved_mg,
    taken_on,
    best_cover_mg,
  }

  prove on_hold(self)
    == on_hold(old self) - if asked.status == :suspended { asked.weight_mg } else { 0 }
  prove approved_total(self)
    == approved_total(old self) - (held - asked.unapproved_mg) + (taken_mg - unapproved_mg)
  prove destroyed_unapproved(self) >= unapproved_mg
  prove if is_within_allowance(old self) { approved_total(self) <= @budget.allowance_mg }
  prove 0 <= still_to_take(self) <= still_to_take(old self)
  prove if is_within_allowance(old self) and unapproved_mg == 0 and overdraft > 0 and not regains {
    still_to_take(old self) == 0
  }

  prove every _, was in old @requests { was.status != :approved or still_to_take(old self) > 0 }
  @suspend_if_overdrawn()
}

// Recording the same sample a second time changes nothing more. Nothing calls this. It's here to be
// proved.
pub fn is_repeatable(
  take ledger: Ledger,
  id: Int,
  mg: Milligrams,
  day: Date,
  due_on: Date,
) -> Bool {
  require ledger.requests.has(id)

  claim if is_within_approval((old ledger).requests[id]) { result }

  prove if ledger.requests[id].status == :suspended {
    on_hold(ledger) >= ledger.requests[id].weight_mg
  }

  ledger.record(id, mg, day, due_on)
  first = ledger
  ledger.record(id, mg, day, due_on)
  prove if is_within_approval((old ledger).requests[id]) {
    ledger.requests[id] == first.requests[id]
  }

  ledger == first
}

// Whatever a sample is corrected to, putting it back leaves no more of it unapproved than before,
// if the allowance is enough for all that has been approved. This too is only here to be proved.
pub fn is_undoable(
  take ledger: Ledger,
  id: Int,
  typo_mg: Milligrams,
  typo_on: Date,
  due_on: Date,
) -> Bool {
  require ledger.requests.has(id)

  spec was = (old ledger).requests[id]
  claim if was.status == :taken
      and is_within_approval(was)
      and (was.taken_on is some(day) and not is_before_approval(was, day) and day <= due_on)
      and approved_total(old ledger) + on_hold(old ledger) <= (old ledger).budget.allowance_mg {
    result
  }

  sample = ledger.requests[id]
  taken_on = sample.taken_on else return false
  ledger.record(id, typo_mg, typo_on, due_on)
  ledger.record(id, sample.taken_mg, taken_on, due_on)
  ledger.requests[id].unapproved_mg <= sample.unapproved_mg
}

// How much a request's approval can still cover. That may be less than its weight, since what a
// report or a suspension gave back may have been approved for another request.
fn Ledger.cover_for(self, id: Int) -> Milligrams {
  require @requests.has(id)

  // Any more cover than the request holds already has to fit the allowance.
  spec held = covered(@requests[id]) + @requests[id].reserved_mg()
  claim result <= held or approved_total(self) - held + result <= @budget.allowance_mg

  request = @requests[id]
  if not request.was_approved { return 0 }
  prove destroyed_unapproved(self) >= request.unapproved_mg

  own_mg = request.reserved_mg() + request.taken_mg
  var left_by_others_mg = @budget.allowance_mg - (@used_mg() - own_mg)

  // A sample that's already recorded may be what suspended the others, and mustn't gain by that.
  if request.status == :taken { left_by_others_mg -= @suspended_mg() }
  held_mg = own_mg - request.unapproved_mg

  // Only what's approved or suspended can keep a sample from the cover that it once had.
  promised_mg = @approved_samples_mg() + @reserved_mg() + @suspended_mg() - held_mg
  regained_mg = min(i128(request.once_covered_mg()), @budget.allowance_mg - promised_mg)
  Int(min(request.weight_mg, max(max(held_mg, regained_mg), left_by_others_mg)))
}

// The curator records a sample that the lab never asked for.
pub fn Ledger.record_unasked(
  edit self,
  line_id: Int,
  lab_id: Int,
  analysis: Str,
  taken_mg: Weight,
  taken_on: Date,
) {
  claim if is_within_allowance(old self) { is_within_allowance(self) }

  // All of it counts against the permit, and none of it as approved.
  claim destroyed(self) == destroyed(old self) + taken_mg
  claim destroyed_unapproved(self) == destroyed_unapproved(old self) + taken_mg
  claim any id, added in @requests {
    not (old @requests).has(id)
      and added.status == :taken
      and added.line_id == line_id
      and added.lab_id == lab_id
      and added.analysis == analysis
      and added.taken_on == taken_on
      and added.taken_mg == taken_mg
      and added.unapproved_mg == taken_mg
      and if taken_mg > room(old self) {
        suspends_others(old self, self, id)
      } else {
        leaves_others(old self, self, id)
      }
  }

  maps.add(edit @requests, Request {
    line_id,
    lab_id,
    analysis,
    weight_mg: taken_mg,
    status: :taken,
    taken_mg,
    unapproved_mg: taken_mg,
    taken_on,
  })

  // Without this step, the last claim takes the prover's longer search.
  prove room(self) == room(old self) - taken_mg
  @suspend_if_overdrawn()
}

// Lost material is charged in full, whether or not it fits.
pub fn Ledger.charge_loss(edit self, weight_mg: Weight) {
  claim @budget.lost_mg == (old @budget).lost_mg + weight_mg
  claim every id: Int {
    @requests.get(id)
      == if weight_mg > room(old self) {
        suspended((old @requests).get(id))
      } else {
        (old @requests).get(id)
      }
  }

  @budget.lost_mg += weight_mg
  @suspend_if_overdrawn()
}

// For a loss that was charged, and is now waived or cancelled.
pub fn Ledger.refund_loss(edit self, weight_mg: Weight) {
  require weight_mg <= @budget.lost_mg

  claim room(self) == room(old self) + weight_mg and @requests == old @requests

  @budget.lost_mg -= weight_mg
}

// Open approvals can be taken back to fit a lower allowance, but approved samples can't.
pub fn Ledger.amend(edit self, allowance_mg: Milligrams) {
  claim succeeds == (allowance_mg >= destroyed(old self) - destroyed_unapproved(old self))
  claim if succeeds { @budget == Budget { ..old @budget, allowance_mg } }
  claim if succeeds { is_within_allowance(self) }

  spec needed = destroyed(old self) + still_to_take(old self) + (old @budget).lost_mg
  claim every id: Int {
    @requests.get(id)
      == if succeeds and needed > allowance_mg {
        suspended((old @requests).get(id))
      } else {
        (old @requests).get(id)
      }
  }

  approved_mg = @approved_samples_mg()
  if allowance_mg < approved_mg { fail Refusal.already_sampled(Int(approved_mg)) }
  @budget.allowance_mg = allowance_mg
  @suspend_if_overdrawn()
}

// It's for the curator to choose which approvals to give again, so this takes back all of them.
fn Ledger.suspend_if_overdrawn(edit self) {
  claim @budget == old @budget
  claim destroyed(self) == destroyed(old self)
  claim destroyed_unapproved(self) == destroyed_unapproved(old self)
  claim on_hold(self) + still_to_take(self) == on_hold(old self) + still_to_take(old self)
  claim still_to_take(self) == if room(old self) < 0 { 0 } else { still_to_take(old self) }
  claim every id: Int {
    @requests.get(id)
      == if room(old self) < 0 {
        suspended((old @requests).get(id))
      } else {
        (old @requests).get(id)
      }
  }

  if not @is_overdrawn() { return }
  for _, edit request in @requests {
    if request.status == :approved { request.status = :suspended }
  }
}
