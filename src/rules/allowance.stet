// How much of a permit's allowance has been promised or destroyed, and what may still be approved.
import json { Json }
import maps
import sql { Row }
import time { Date }
import ./weights { Milligrams, Weight }

pub type Status = pending | approved | refused | withdrawn | taken
pub Status is Json
pub Status is Row

// A lab's request to destroy part of a specimen.
pub data Request is Row {
  line_id: Int,
  lab_id: Int,
  analysis: Text,
  weight_mg: Weight,
  status: Status = :pending,
  taken_mg: Milligrams = 0,
  taken_on: Date? = none,
}

fn Request.reserved_mg(self) -> Milligrams {
  if @status == :approved { @weight_mg } else { 0 }
}

pub data Terms is Row { allowance_mg: Milligrams = 0 }

// One permit's allowance, and every lab's requests under it, by their ids.
pub data Ledger { terms: Terms = Terms {}, requests: Map<Int, Request> = Map() }

pub type Refusal =
  | over_allowance(remaining_mg: Milligrams)
  | already_decided
  | not_approved
  | beyond_approval

// ## The rule

spec fn destroyed(ledger: Ledger) -> Int {
  ledger.requests.values().sum(request => request.taken_mg)
}

spec fn still_to_take(ledger: Ledger) -> Int {
  ledger.requests.values()
    .sum(request => if request.status == :approved { request.weight_mg } else { 0 })
}

spec fn room(ledger: Ledger) -> Int {
  ledger.terms.allowance_mg - destroyed(ledger) - still_to_take(ledger)
}

spec fn is_within_allowance(ledger: Ledger) -> Bool { room(ledger) >= 0 }

// Every change to a stored ledger goes through here, so these are proved of each route that makes
// one.
pub fn keep_rules<E>(edit ledger: Ledger, change: pure fn(edit Ledger) fails E) {
  claim if succeeds and is_within_allowance(old ledger) { is_within_allowance(ledger) }
  claim if succeeds { ledger.terms == (old ledger).terms }

  change(edit ledger)
}

// The same rule, to test what's loaded and saved.
pub fn Ledger.is_sound(self) -> Bool {
  claim result == is_within_allowance(self)

  @destroyed_mg() + @reserved_mg() <= @terms.allowance_mg
}

// ## Totals

pub fn Ledger.destroyed_mg(self) -> i128 { maps.sum(@requests, request => request.taken_mg) }

pub fn Ledger.reserved_mg(self) -> i128 { maps.sum(@requests, request => request.reserved_mg()) }

pub fn Ledger.remaining_mg(self) -> Milligrams {
  claim result == max(room(self), 0)

  Int(max(@terms.allowance_mg - @destroyed_mg() - @reserved_mg(), 0))
}

// ## Changes

fn Ledger.check_room(self, weight_mg: Weight) {
  if weight_mg > @remaining_mg() { fail Refusal.over_allowance(@remaining_mg()) }
}

// Adds a pending request, unless it couldn't be approved as things stand.
pub fn Ledger.ask(edit self, line_id: Int, lab_id: Int, analysis: Str, weight_mg: Weight) {
  claim succeeds == (weight_mg <= room(old self))

  @check_room(weight_mg)
  maps.add(edit @requests, Request { line_id, lab_id, analysis, weight_mg })
}

pub fn Ledger.approve(edit self, id: Int) {
  require @requests.has(id)

  // A request that fits is never turned down.
  spec asked = (old @requests)[id]
  claim succeeds == (asked.status == :pending and asked.weight_mg <= room(old self))
  claim if succeeds { @requests[id].status == :approved }

  if @requests[id].status != :pending { fail Refusal.already_decided }
  @check_room(@requests[id].weight_mg)
  @requests[id].status = :approved
}

pub fn Ledger.refuse(edit self, id: Int) {
  require @requests.has(id)

  if @requests[id].status != :pending { fail Refusal.already_decided }
  @requests[id].status = :refused
}

// If it was approved, its weight is free again.
pub fn Ledger.withdraw(edit self, id: Int) {
  require @requests.has(id)

  if @requests[id].status is not (:pending | :approved) { fail Refusal.already_decided }
  @requests[id].status = :withdrawn
}

// A lab reports that it has carried out an approved request. What it didn't use is free again.
pub fn Ledger.report(edit self, id: Int, taken_mg: Weight, taken_on: Date) {
  require @requests.has(id)

  spec asked = (old @requests)[id]
  claim succeeds == (asked.status == :approved and taken_mg <= asked.weight_mg)
  claim if succeeds {
    @requests[id].status == :taken and @requests[id].taken_mg == taken_mg
  }

  edit request = @requests[id]
  if request.status != :approved { fail Refusal.not_approved }
  if taken_mg > request.weight_mg { fail Refusal.beyond_approval }
  request.status = :taken
  request.taken_mg = taken_mg
  request.taken_on = taken_on
}
