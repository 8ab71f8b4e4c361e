// How much of a permit's allowance has been reserved, destroyed or lost, and what may still be
// approved. Its parts are in allowance/: the rules that every change keeps, how much of a recorded
// sample is covered, and what's proved about correcting one.
import json { Json }
import maps
import sql { Row }
import time { Date }
import ./weights { Milligrams, Total, Weight }

part allowance/invariants, allowance/cover, allowance/corrections

// A suspended request was approved, until an unapproved sample, a loss or an amendment took its
// share.
pub type Status = pending | approved | suspended | refused | withdrawn | taken
pub Status is Json
pub Status is Row

// A lab's request to destroy part of a specimen.
pub data Request {
  line_id: Int,
  lab_id: Int,
  analysis: Text,
  weight_mg: Weight,
  status: Status = :pending,
  was_approved: Bool = false,  // And not withdrawn or refused since.
  approved_on: Date? = none,   // Of its first approval, unless that was before this day was kept.
  taken_mg: Milligrams = 0,
  unapproved_mg: Milligrams = 0,  // The part of taken_mg that no approval covered.
  taken_on: Date? = none,
  // What `best_cover_mg` was when the curator last recorded it, or 0 if they never have.
  best_cover_when_recorded_mg: Milligrams = 0,
} where unapproved_mg <= taken_mg

pub Request is Row { best_cover_when_recorded_mg as "best_cover_mg" }

fn Request.awaits_decision(self) -> Bool { @status is :pending | :suspended }

fn Request.was_approved_after(self, day: Date) -> Bool {
  @approved_on is some(approved_on) and approved_on > day
}

fn Request.reserved_mg(self) -> Milligrams {
  if @status == :approved { @weight_mg } else { 0 }
}

fn Request.covered_mg(self) -> Milligrams { @taken_mg - @unapproved_mg }

// The most of its sample that has ever counted as approved.
fn Request.best_cover_mg(self) -> Milligrams { max(@best_cover_when_recorded_mg, @covered_mg()) }

// `lost_mg` is the lost material that's accepted and not waived. It's kept as a total because
// nothing limits how many losses there are.
pub data Budget is Row { allowance_mg: Milligrams = 0, lost_mg: Total = 0 }

// One permit's allowance, and every lab's requests under it, by their ids.
pub data Ledger { budget: Budget = Budget {}, requests: Map<Int, Request> = Map() }

pub type Refusal =
  | over_allowance(remaining_mg: Milligrams)
  | already_decided
  | not_approved
  | beyond_approval
  | before_approval
  | already_sampled(approved_mg: Int)

// ## Totals

pub fn Ledger.destroyed_mg(self) -> i128 { maps.sum(@requests, request => request.taken_mg) }

pub fn Ledger.unapproved_mg(self) -> i128 { maps.sum(@requests, request => request.unapproved_mg) }

pub fn Ledger.reserved_mg(self) -> i128 { maps.sum(@requests, request => request.reserved_mg()) }

fn Ledger.suspended_mg(self) -> i128 {
  claim result == suspended_total(self) and result >= 0

  maps.sum(@requests, request => if request.status == :suspended { request.weight_mg } else { 0 })
}

fn Ledger.approved_samples_mg(self) -> i128 { @destroyed_mg() - @unapproved_mg() }

fn Ledger.used_mg(self) -> i128 { @destroyed_mg() + @reserved_mg() + @budget.lost_mg }

pub fn Ledger.is_overdrawn(self) -> Bool { @used_mg() > @budget.allowance_mg }

pub fn Ledger.remaining_mg(self) -> Milligrams {
  claim result == max(room(self), 0)

  Int(max(@budget.allowance_mg - @used_mg(), 0))
}

// Tests what's loaded and saved.
pub fn Ledger.is_sound(self) -> Bool {
  claim result == is_within_allowance(self)

  @destroyed_mg() - @unapproved_mg() + @reserved_mg() <= @budget.allowance_mg
    and (not @is_overdrawn() or @reserved_mg() == 0)
}

// ## Changes

fn Ledger.check_room(self, weight_mg: Weight) {
  if weight_mg > @remaining_mg() { fail Refusal.over_allowance(@remaining_mg()) }
}

// Adds a pending request, unless it couldn't be approved as things stand.
pub fn Ledger.ask(edit self, line_id: Int, lab_id: Int, analysis: Str, weight_mg: Weight) {
  claim succeeds == (weight_mg <= room(old self))
  claim if succeeds {
    any id, added in @requests {
      not (old @requests).has(id)
        and leaves_others(old self, self, id)
        and added == Request { line_id, lab_id, analysis, weight_mg }
    }
  }

  @check_room(weight_mg)
  maps.add(edit @requests, Request { line_id, lab_id, analysis, weight_mg })
}

pub fn Ledger.approve(edit self, id: Int, day: Date) {
  require @requests.has(id)

  // A request that fits is never turned down.
  spec asked = (old @requests)[id]
  claim succeeds == (asked.status is :pending | :suspended and asked.weight_mg <= room(old self))
  claim if succeeds { @requests[id].status == :approved }
  claim if succeeds and asked.status == :pending { @requests[id].approved_on == day }
  claim leaves_others(old self, self, id)

  if not @requests[id].awaits_decision() { fail Refusal.already_decided }
  @check_room(@requests[id].weight_mg)
  if @requests[id].status == :pending { @requests[id].approved_on = day }
  @requests[id].status = :approved
  @requests[id].was_approved = true
}

pub fn Ledger.refuse(edit self, id: Int) {
  require @requests.has(id)

  claim succeeds == ((old @requests)[id].status is :pending | :suspended)
  claim if succeeds { @requests[id].status == :refused }
  claim leaves_others(old self, self, id)

  if not @requests[id].awaits_decision() { fail Refusal.already_decided }
  @requests[id].status = :refused
  @requests[id].was_approved = false
}

// If it was approved, its weight is free again.
pub fn Ledger.withdraw(edit self, id: Int) {
  require @requests.has(id)

  claim succeeds == ((old @requests)[id].status is :pending | :approved | :suspended)
  claim if succeeds { @requests[id].status == :withdrawn }
  claim leaves_others(old self, self, id)

  if @requests[id].status is not (:pending | :approved | :suspended) {
    fail Refusal.already_decided
  }

  @requests[id].status = :withdrawn
  @requests[id].was_approved = false
}

// A lab reports that it has carried out an approved request. What it didn't use is free again.
pub fn Ledger.report(edit self, id: Int, taken_mg: Weight, taken_on: Date) {
  require @requests.has(id)

  spec asked = (old @requests)[id]
  claim succeeds
    == (asked.status == :approved
      and taken_mg <= asked.weight_mg
      and not is_before_approval(asked, taken_on))
  claim if succeeds {
    @requests[id].status == :taken and @requests[id].taken_mg == taken_mg
  }

  claim if succeeds {
    @requests[id].unapproved_mg == 0 and @requests[id].taken_on == taken_on
  }

  claim leaves_others(old self, self, id)

  request = @requests[id]
  if request.status != :approved { fail Refusal.not_approved }
  if taken_mg > request.weight_mg { fail Refusal.beyond_approval }
  if request.was_approved_after(taken_on) { fail Refusal.before_approval }
  @requests[id] = Request { ..request, status: :taken, taken_mg, unapproved_mg: 0, taken_on }
}

// The curator records a sample that the lab never asked for.
pub fn Ledger.record_unasked(
  edit self,
  line_id: Int,
  lab_id: Int,
  analysis: Str,
  taken_mg: Weight,
  taken_on: Date,
) {
  claim if is_within_allowance(old self) { is_within_allowance(self) }

  // All of it counts against the permit, and none of it as approved.
  claim destroyed(self) == destroyed(old self) + taken_mg
  claim destroyed_unapproved(self) == destroyed_unapproved(old self) + taken_mg
  claim any id, added in @requests {
    not (old @requests).has(id)
      and added.status == :taken
      and added.line_id == line_id
      and added.lab_id == lab_id
      and added.analysis == analysis
      and added.taken_on == taken_on
      and added.taken_mg == taken_mg
      and added.unapproved_mg == taken_mg
      and if taken_mg > room(old self) {
        suspends_others(old self, self, id)
      } else {
        leaves_others(old self, self, id)
      }
  }

  maps.add(edit @requests, Request {
    line_id,
    lab_id,
    analysis,
    weight_mg: taken_mg,
    status: :taken,
    taken_mg,
    unapproved_mg: taken_mg,
    taken_on,
  })

  // Without this step, the last claim takes the prover's longer search.
  prove room(self) == room(old self) - taken_mg
  @suspend_if_overdrawn()
}

// Lost material is charged in full, whether or not it fits.
pub fn Ledger.charge_loss(edit self, weight_mg: Weight) {
  claim @budget.lost_mg == (old @budget).lost_mg + weight_mg
  claim every id: Int {
    @requests.get(id)
      == if weight_mg > room(old self) {
        suspended((old @requests).get(id))
      } else {
        (old @requests).get(id)
      }
  }

  @budget.lost_mg += weight_mg
  @suspend_if_overdrawn()
}

// For a loss that was charged, and is now waived or cancelled.
pub fn Ledger.refund_loss(edit self, weight_mg: Weight) {
  require weight_mg <= @budget.lost_mg

  claim room(self) == room(old self) + weight_mg and @requests == old @requests

  @budget.lost_mg -= weight_mg
}

// Open approvals can be taken back to fit a lower allowance, but approved samples can't.
pub fn Ledger.amend(edit self, allowance_mg: Milligrams) {
  claim succeeds == (allowance_mg >= destroyed(old self) - destroyed_unapproved(old self))
  claim if succeeds { @budget == Budget { ..old @budget, allowance_mg } }
  claim if succeeds { is_within_allowance(self) }

  spec needed = destroyed(old self) + still_to_take(old self) + (old @budget).lost_mg
  claim every id: Int {
    @requests.get(id)
      == if succeeds and needed > allowance_mg {
        suspended((old @requests).get(id))
      } else {
        (old @requests).get(id)
      }
  }

  approved_mg = @approved_samples_mg()
  if allowance_mg < approved_mg { fail Refusal.already_sampled(Int(approved_mg)) }
  @budget.allowance_mg = allowance_mg
  @suspend_if_overdrawn()
}

// It's for the curator to choose which approvals to give again, so this takes back all of them.
fn Ledger.suspend_if_overdrawn(edit self) {
  claim @budget == old @budget
  claim destroyed(self) == destroyed(old self)
  claim destroyed_unapproved(self) == destroyed_unapproved(old self)
  claim suspended_total(self) + still_to_take(self)
    == suspended_total(old self) + still_to_take(old self)
  claim still_to_take(self) == if room(old self) < 0 { 0 } else { still_to_take(old self) }
  claim every id: Int {
    @requests.get(id)
      == if room(old self) < 0 {
        suspended((old @requests).get(id))
      } else {
        (old @requests).get(id)
      }
  }

  if not @is_overdrawn() { return }
  for _, edit request in @requests {
    if request.status == :approved { request.status = :suspended }
  }
}
