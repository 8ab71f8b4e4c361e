// Labs report weight that dried away or was lost, and the curator decides whether to write it off.
import error
import json { Json }
import sql { Row }
import time { Date }
import server/db { Page, Tx }
import server/http { Created }
import server/row
import server/row_ids { Id }
import server/verbs { Verbs }
import ./access { Curator, Losses, Member }
import ./calendar
import ./closing
import ./fields { Paging, Remark }
import ./ledgers
import ./lines
import ./rules/weights { Weight }

pub fn add_routes(edit router: access.Router) {
  router.change("POST /lines/:id/losses", report_loss)
  router.query("GET /losses", list_losses)
  router.change("POST /losses/:id/accept", accept)
  router.change("POST /losses/:id/waive", waive)
  router.change("POST /losses/:id/cancel", cancel)
}

type Kind = drying | lost
Kind is Json
Kind is Row

type Status = reported | accepted | waived | cancelled
Status is Json
Status is Row

data Loss is Row {
  id: Id<Losses>,
  line_id: Int,
  permit_id: Int,
  kind: Kind,
  weight_mg: Weight,
  reason: Text,
  reported_on: Date,
  reference: Text?,  // Of the letter by which the permit's authority waived it.
  status: Status,
}

Loss is Json { writes_null = true }

fn Loss.costs_allowance(self) -> Bool { @kind == :lost and @status == :accepted }

data NewLoss is Json { kind: Kind, weight_mg: Weight, reason: Remark }

fn report_loss(member: Member, edit tx: Tx, id: Int, new: NewLoss) -> Created<Loss> {
  line = lines.find(member, edit tx, id)
  loss = row.required(tx.execute_one<Loss>("""
    insert into {member.losses()}
      (permit_id, lab_id, line_id, kind, weight_mg, reason, reported_on, status)
    values ({line.permit_id}, {line.lab_id}, {id}, {new.kind}, {new.weight_mg}, {new.reason},
      {calendar.today()}, 'reported')
    returning *
    """))
  closing.settle(member, edit tx, id)
  Created(loss)
}

fn find(member: Member, edit tx: Tx, id: Int) -> Loss {
  error.found(tx.find<Loss>(member.losses(), id))
}

// Saves a decision, and returns the loss as it then is.
fn save(member: Member, edit tx: Tx, before: Loss, take after: Loss) -> Loss {
  tx.save(member.losses(), before, after)
  if after.costs_allowance() != before.costs_allowance() {
    _ = ledgers.update(edit tx, after.permit_id, ledger => {
      if after.costs_allowance() {
        ledger.charge_loss(after.weight_mg)
      } else {
        ledger.refund_loss(after.weight_mg)
      }
    })
  }

  closing.settle(member, edit tx, after.line_id, is_write_off: after.status == :accepted)
  after
}

fn wrong_status(why: error.Sentence) -> error.Error { error.conflict(why, code: "wrong_status") }

fn accept(curator: Curator, edit tx: Tx, id: Int) -> Loss {
  member = access.as_member(curator)
  loss = find(member, edit tx, id)
  if loss.status != :reported { fail wrong_status("That loss has been decided.") }

  line = lines.find(member, edit tx, loss.line_id)
  if loss.weight_mg > line.tally.free_mg() {
    fail error.conflict("The lab doesn't have that much of it to lose.", code: "not_held")
  }

  if loss.kind == :drying and not line.tally.allows_drying(loss.weight_mg) {
    fail error.conflict(
      "Drying can't come to more than a quarter of what has been weighed in.",
      code: "beyond_drying",
    )
  }

  save(member, edit tx, loss, Loss { ..loss, status: :accepted })
}

data Waiver is Json { reference: Remark }

fn waive(curator: Curator, edit tx: Tx, id: Int, waiver: Waiver) -> Loss {
  member = access.as_member(curator)
  loss = find(member, edit tx, id)
  if not loss.costs_allowance() {
    fail wrong_status("Only accepted lost material can be waived.")
  }

  save(member, edit tx, loss, Loss { ..loss, status: :waived, reference: waiver.reference })
}

fn cancel(member: Member, edit tx: Tx, id: Int) -> Loss {
  loss = find(member, edit tx, id)
  if loss.status == :cancelled { fail wrong_status("That loss has already been cancelled.") }
  if loss.status != :reported and not member.is_curator() {
    fail error.forbidden("Only the curator can cancel a loss that has been accepted.")
  }

  save(member, edit tx, loss, Loss { ..loss, status: :cancelled })
}

data Filter is http.Query { status: Status?, kind: Kind?, line_id: Int?, permit_id: Int? }

fn list_losses(member: Member, edit tx: Tx, filter: Filter, paging: Paging) -> Page<Loss> {
  var rows = member.losses()
  if filter.status is some(status) { rows = rows.where("status = {status}") }
  if filter.kind is some(kind) { rows = rows.where("kind = {kind}") }
  if filter.line_id is some(id) { rows = rows.where("line_id = {id}") }
  if filter.permit_id is some(id) { rows = rows.where("permit_id = {id}") }
  tx.page<Loss>(rows, "id", paging.page())
}
