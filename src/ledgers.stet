// Loads and saves a permit's ledger of sampling requests. Nothing else may write those rows, or
// change the permit's allowance or its total of lost material.
import error
import json { Json }
import sql { Row }
import server/db { Tx }
import server/db_group
import ./access { Member }
import ./rules/allowance { Ledger, Refusal, Request, Budget }

fn tables(edit ledger: Ledger, edit group: db_group.Tables) {
  group.required_row("permit (id)", edit ledger.budget)
  group.rows("request (permit_id, id)", edit ledger.requests)
}

// Returns the ledger as it's now stored. Changes to one permit's take turns. This reaches every
// lab's requests, so find the line, request or loss as the caller first. If `change` fails, even
// after it has edited the ledger, nothing is saved.
pub fn update(
  edit tx: Tx,
  permit_id: Int,
  change: pure fn(edit Ledger) fails Refusal | error.Error,
) -> Ledger {
  key = db_group.key(["{permit_id}"])
  (_, saved) = db_group.update(edit tx, key, Ledger {}, tables, Ledger.is_sound, ledger => {
    allowance.keep_rules(edit ledger, change) catch Refusal(refusal) { fail to_error(refusal) }
  })

  saved
}

fn to_error(refusal: Refusal) -> error.Error {
  match refusal {
    :over_allowance(remaining_mg) => error.conflict(
      "Only {remaining_mg} mg of the permit's allowance remains.",
      code: "over_allowance",
    )
    :already_decided => error.conflict("That request has been decided.", code: "already_decided")
    :not_approved => error.conflict(
      "That request isn't an open approval. If a sample was taken, the curator has to record it.",
      code: "not_approved",
    )
    :beyond_approval => error.conflict(
      "That's more than was approved, so the curator has to record it.",
      code: "beyond_approval",
    )
    :before_approval => error.conflict(
      "That's before it was approved, so the curator has to record it.",
      code: "before_approval",
    )
    :already_sampled(approved_mg) => error.conflict(
      "{approved_mg} mg has already been destroyed with approval, so the allowance can't be less.",
      code: "already_sampled",
    )
  }
}

pub data Totals is Json {
  destroyed_mg: Int,
  unapproved_mg: Int,
  reserved_mg: Int,
  lost_mg: Int,
  remaining_mg: Int,
  is_overdrawn: Bool,
}

data StoredRequest is Row { id: Int, request: Request }

// How much of a permit's allowance all of its labs have used.
pub fn totals(member: Member, edit tx: Tx, permit_id: Int) -> Totals {
  budget = error.found(tx.one<Budget>("select * from {member.permits()} where id = {permit_id}"))
  rows = tx.all<StoredRequest>(
    "select * from {member.requests_of_all_labs()} where permit_id = {permit_id}"
  )
  ledger = Ledger { budget, requests: Map.of(rows, stored => (stored.id, stored.request)) }
  Totals {
    destroyed_mg: Int(ledger.destroyed_mg()),
    unapproved_mg: Int(ledger.unapproved_mg()),
    reserved_mg: Int(ledger.reserved_mg()),
    lost_mg: budget.lost_mg,
    remaining_mg: ledger.remaining_mg(),
    is_overdrawn: ledger.is_overdrawn(),
  }
}
