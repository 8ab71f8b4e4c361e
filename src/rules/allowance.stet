// How much of a permit's allowance has been promised or destroyed, and what may still be approved.
import json { Json }
import maps
import sql { Row }
import time { Date }
import ./weights { Milligrams, Weight }

// A suspended request was approved, until someone else's unapproved sample used up its share.
pub type Status = pending | approved | suspended | refused | withdrawn | taken
pub Status is Json
pub Status is Row

// A lab's request to destroy part of a specimen.
pub data Request is Row {
  line_id: Int,
  lab_id: Int,
  analysis: Text,
  weight_mg: Weight,
  status: Status = :pending,
  was_approved: Bool = false,  // And not withdrawn or refused since.
  taken_mg: Milligrams = 0,
  unapproved_mg: Milligrams = 0,  // The part of taken_mg that no approval covered.
  taken_on: Date? = none,
} where unapproved_mg <= taken_mg

fn Request.awaits_decision(self) -> Bool { @status is :pending | :suspended }

fn Request.reserved_mg(self) -> Milligrams {
  if @status == :approved { @weight_mg } else { 0 }
}

pub data Terms is Row { allowance_mg: Milligrams = 0 }

// One permit's allowance, and every lab's requests under it, by their ids.
pub data Ledger { terms: Terms = Terms {}, requests: Map<Int, Request> = Map() }

pub type Refusal =
  | over_allowance(remaining_mg: Milligrams)
  | already_decided
  | not_approved
  | beyond_approval

// ## The rule

spec fn destroyed(ledger: Ledger) -> Int {
  ledger.requests.values().sum(request => request.taken_mg)
}

spec fn destroyed_unapproved(ledger: Ledger) -> Int {
  ledger.requests.values().sum(request => request.unapproved_mg)
}

spec fn still_to_take(ledger: Ledger) -> Int {
  ledger.requests.values()
    .sum(request => if request.status == :approved { request.weight_mg } else { 0 })
}

spec fn approved_total(ledger: Ledger) -> Int {
  destroyed(ledger) - destroyed_unapproved(ledger) + still_to_take(ledger)
}

spec fn room(ledger: Ledger) -> Int {
  ledger.terms.allowance_mg - destroyed(ledger) - still_to_take(ledger)
}

// Only an unapproved sample can take a permit past its allowance, and then no approval stays open.
spec fn is_within_allowance(ledger: Ledger) -> Bool {
  approved_total(ledger) <= ledger.terms.allowance_mg
    and (room(ledger) >= 0 or still_to_take(ledger) == 0)
}

// Every change to a stored ledger goes through here, so these are proved of each route that makes
// one.
pub fn keep_rules<E>(edit ledger: Ledger, change: pure fn(edit Ledger) fails E) {
  claim if succeeds and is_within_allowance(old ledger) { is_within_allowance(ledger) }
  claim if succeeds { ledger.terms == (old ledger).terms }

  // No request is lost, and a sample can't be withdrawn to get its allowance back.
  claim every id: Int {
    if succeeds and (old ledger).requests.get(id) is some(was) {
      ledger.requests.get(id) is some(now) and (was.status != :taken or now.status == :taken)
    }
  }

  change(edit ledger)
}

// The same rule, to test what's loaded and saved.
pub fn Ledger.is_sound(self) -> Bool {
  claim result == is_within_allowance(self)

  @destroyed_mg() - @unapproved_mg() + @reserved_mg() <= @terms.allowance_mg
    and (not @is_overdrawn() or @reserved_mg() == 0)
}

// ## Totals

pub fn Ledger.destroyed_mg(self) -> i128 { maps.sum(@requests, request => request.taken_mg) }

pub fn Ledger.unapproved_mg(self) -> i128 { maps.sum(@requests, request => request.unapproved_mg) }

pub fn Ledger.reserved_mg(self) -> i128 { maps.sum(@requests, request => request.reserved_mg()) }

pub fn Ledger.is_overdrawn(self) -> Bool { @destroyed_mg() + @reserved_mg() > @terms.allowance_mg }

pub fn Ledger.remaining_mg(self) -> Milligrams {
  claim result == max(room(self), 0)

  Int(max(@terms.allowance_mg - @destroyed_mg() - @reserved_mg(), 0))
}

// ## Changes

fn Ledger.check_room(self, weight_mg: Weight) {
  if weight_mg > @remaining_mg() { fail Refusal.over_allowance(@remaining_mg()) }
}

// Adds a pending request, unless it couldn't be approved as things stand.
pub fn Ledger.ask(edit self, line_id: Int, lab_id: Int, analysis: Str, weight_mg: Weight) {
  claim succeeds == (weight_mg <= room(old self))

  @check_room(weight_mg)
  maps.add(edit @requests, Request { line_id, lab_id, analysis, weight_mg })
}

pub fn Ledger.approve(edit self, id: Int) {
  require @requests.has(id)

  // A request that fits is never turned down.
  spec asked = (old @requests)[id]
  claim succeeds == (asked.status is :pending | :suspended and asked.weight_mg <= room(old self))
  claim if succeeds { @requests[id].status == :approved }

  if not @requests[id].awaits_decision() { fail Refusal.already_decided }
  @check_room(@requests[id].weight_mg)
  @requests[id].status = :approved
  @requests[id].was_approved = true
}

pub fn Ledger.refuse(edit self, id: Int) {
  require @requests.has(id)

  if not @requests[id].awaits_decision() { fail Refusal.already_decided }
  @requests[id].status = :refused
  @requests[id].was_approved = false
}

// If it was approved, its weight is free again.
pub fn Ledger.withdraw(edit self, id: Int) {
  require @requests.has(id)

  if @requests[id].status is not (:pending | :approved | :suspended) {
    fail Refusal.already_decided
  }

  @requests[id].status = :withdrawn
  @requests[id].was_approved = false
}

// A lab reports that it has carried out an approved request. What it didn't use is free again.
pub fn Ledger.report(edit self, id: Int, taken_mg: Weight, taken_on: Date) {
  require @requests.has(id)

  spec asked = (old @requests)[id]
  claim succeeds == (asked.status == :approved and taken_mg <= asked.weight_mg)
  claim if succeeds {
    @requests[id].status == :taken and @requests[id].taken_mg == taken_mg
  }

  request = @requests[id]
  if request.status != :approved { fail Refusal.not_approved }
  if taken_mg > request.weight_mg { fail Refusal.beyond_approval }
  @requests[id] = Request { ..request, status: :taken, taken_mg, unapproved_mg: 0, taken_on }
}

// The curator records what was really taken, whatever was approved or reported before. An approval
// doesn't cover a sample that was taken after the specimen was due back.
pub fn Ledger.record(edit self, id: Int, taken_mg: Milligrams, taken_on: Date, is_in_time: Bool) {
  require @requests.has(id)

  spec asked = (old @requests)[id]
  claim @requests[id].status == :taken and @requests[id].taken_mg == taken_mg
  claim if is_within_allowance(old self) { is_within_allowance(self) }

  // An open approval covers the weight that it names, and nothing covers more.
  claim if asked.status == :approved and asked.was_approved and is_in_time {
    @requests[id].unapproved_mg == max(taken_mg - asked.weight_mg, 0)
  }

  claim if not (asked.was_approved and is_in_time) { @requests[id].unapproved_mg == taken_mg }

  request = @requests[id]
  covered_mg = if is_in_time { @cover_for(id) } else { 0 }
  unapproved_mg = max(taken_mg - covered_mg, 0)
  @requests[id] = Request { ..request, status: :taken, taken_mg, unapproved_mg, taken_on }
  @suspend_if_overdrawn()
}

// How much a request's approval can still cover. That may be less than its weight, since what a
// report or a suspension gave back may have been approved for another request.
fn Ledger.cover_for(self, id: Int) -> Milligrams {
  require @requests.has(id)

  request = @requests[id]
  if not request.was_approved { return 0 }

  own_mg = request.reserved_mg() + request.taken_mg
  left_by_others_mg = @terms.allowance_mg - (@destroyed_mg() + @reserved_mg() - own_mg)
  Int(min(request.weight_mg, max(own_mg - request.unapproved_mg, left_by_others_mg)))
}

// The curator records a sample that the lab never asked for.
pub fn Ledger.record_unasked(
  edit self,
  line_id: Int,
  lab_id: Int,
  analysis: Str,
  taken_mg: Weight,
  taken_on: Date,
) {
  claim if is_within_allowance(old self) { is_within_allowance(self) }

  maps.add(edit @requests, Request {
    line_id,
    lab_id,
    analysis,
    weight_mg: taken_mg,
    status: :taken,
    taken_mg,
    unapproved_mg: taken_mg,
    taken_on,
  })

  @suspend_if_overdrawn()
}

// It's for the curator to choose which approvals to give again, so this takes back all of them.
fn Ledger.suspend_if_overdrawn(edit self) {
  claim @terms == old @terms
  claim destroyed(self) == destroyed(old self)
  claim destroyed_unapproved(self) == destroyed_unapproved(old self)
  claim still_to_take(self) == if room(old self) < 0 { 0 } else { still_to_take(old self) }
  claim every id: Int {
    if (old @requests).get(id) is some(was) {
      @requests.get(id) is some(now) and (was.status == :approved or now == was)
    }
  }

  if not @is_overdrawn() { return }
  for _, edit request in @requests {
    if request.status == :approved { request.status = :suspended }
  }
}
