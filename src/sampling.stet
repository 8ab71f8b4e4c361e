// Labs ask to destroy part of a specimen for a test, and the curator decides.
import error
import json { Json }
import maps
import sql { Row }
import time { Date }
import server/db { Page, Tx }
import server/http { Created }
import server/row
import server/row_ids { Id }
import server/verbs { Verbs }
import ./access { Curator, Member, Requests }
import ./calendar
import ./closing
import ./fields { Analysis, Day, Paging }
import ./ledgers
import ./lines { Line }
import ./rules/allowance { Ledger, Refusal, Status }
import ./rules/weights { Milligrams, Weight }

pub fn add_routes(edit router: access.Router) {
  router.change("POST /requests", ask)
  router.query("GET /requests", list_requests)
  router.change("POST /requests/:id/approve", approve)
  router.change("POST /requests/:id/refuse", refuse)
  router.change("POST /requests/:id/withdraw", withdraw)
  router.change("POST /requests/:id/sample", report_sample)
  router.change("PUT /requests/:id/sample", record_sample)
  router.change("POST /lines/:id/samples", record_unasked_sample)
}

data Request is Row {
  id: Id<Requests>,
  permit_id: Int,
  line_id: Int,
  analysis: Text,
  weight_mg: Weight,
  status: Status,
  approved_on: Date?,
  taken_mg: Int,
  unapproved_mg: Int,
  taken_on: Date?,
}

Request is Json { writes_null = true }

fn find(member: Member, edit tx: Tx, id: Int) -> Request {
  error.found(tx.find<Request>(member.requests(), id))
}

// Changes a request that the caller has found, and returns it as it then is.
fn update(
  member: Member,
  edit tx: Tx,
  request: Request,
  change: pure fn(edit Ledger) fails Refusal | error.Error,
) -> Request {
  _ = ledgers.update(edit tx, request.permit_id, change)
  closing.settle(member, edit tx, request.line_id)
  find(member, edit tx, request.id.value)
}

// What's checked of the line, both when a request is made and when it's approved.
fn check_line(line: Line, weight_mg: Weight, today: Date) {
  if line.closed_on is not none {
    fail error.conflict("That line is closed.", code: "line_closed")
  }

  if today > line.deadline.due_on() {
    fail error.conflict("The specimen's time away is over.", code: "past_due")
  }

  if weight_mg > line.tally.free_mg() {
    fail error.conflict("The lab doesn't have that much of it to sample.", code: "not_held")
  }
}

// Each change loads all of a permit's requests, so no lab may make that slow for the others.
const max_requests_per_lab = 2000

data NewRequest is Json { line_id: Int, analysis: Analysis, weight_mg: Weight }

fn ask(member: Member, edit tx: Tx, new: NewRequest) -> Created<Request> {
  line = lines.find(member, edit tx, new.line_id)
  check_line(line, new.weight_mg, calendar.today())
  made = row.required(tx.one<Int>("""
    select count(*) from {member.requests()}
    where permit_id = {line.permit_id} and lab_id = {line.lab_id}
    """))
  if made >= max_requests_per_lab {
    fail error.conflict("The lab can't make more requests under this permit.", code: "too_many")
  }

  saved = ledgers.update(edit tx, line.permit_id, ledger => {
    ledger.ask(new.line_id, line.lab_id, new.analysis, new.weight_mg)
  })

  closing.settle(member, edit tx, new.line_id)
  Created(find(member, edit tx, maps.last_key(saved.requests)))
}

// The day of an approval or a sample can't be before its specimen left, or in the future.
fn day_since_sent(line: Line, field: Str, given: Date?) -> Date {
  day = calendar.past_or_today(field, given)
  if day < line.sent_on {
    fail error.with_field(error.bad_request("The specimen hadn't left by then."), field)
  }

  day
}

data Approval is Json { approved_on: Day? }

fn approve(
  curator: Curator,
  edit tx: Tx,
  id: Int,
  body: http.Body,
  approval: http.Later<Approval>,
) -> Request {
  given = if body.bytes.is_empty() { none } else { approval.read().approved_on }
  member = access.as_member(curator)
  request = find(member, edit tx, id)
  line = lines.find(member, edit tx, request.line_id)
  approved_on = day_since_sent(line, "approved_on", given)
  today = calendar.today()
  update(member, edit tx, request, ledger => {
    // The ledger's refusals come first, so that approving twice says so.
    ledger.approve(id, approved_on)
    check_line(line, request.weight_mg, today)
  })
}

fn refuse(curator: Curator, edit tx: Tx, id: Int) -> Request {
  member = access.as_member(curator)
  request = find(member, edit tx, id)
  update(member, edit tx, request, ledger => ledger.refuse(id))
}

fn withdraw(member: Member, edit tx: Tx, id: Int) -> Request {
  request = find(member, edit tx, id)
  update(member, edit tx, request, ledger => ledger.withdraw(id))
}

// Whoever sends them, a line's samples can't weigh more than was sent.
fn check_within_sent(line: Line, added_mg: Int) {
  if added_mg > line.tally.unsampled_mg() {
    fail error.conflict("The samples would weigh more than was sent.", code: "not_held")
  }
}

data Sample is Json { weight_mg: Weight, taken_on: Day? }

fn report_sample(member: Member, edit tx: Tx, id: Int, sample: Sample) -> Request {
  request = find(member, edit tx, id)
  line = lines.find(member, edit tx, request.line_id)
  taken_on = day_since_sent(line, "taken_on", sample.taken_on)
  if taken_on > line.deadline.due_on() {
    fail error.conflict(
      "The approval had ended with the time away, so the curator has to record the sample.",
      code: "past_due",
    )
  }

  // The lab may have sampled a piece on the day that that was weighed in.
  returned_mg = lines.returned_before_mg(member, edit tx, request.line_id, taken_on)
  update(member, edit tx, request, ledger => {
    // The ledger's refusals come first here too.
    ledger.report(id, sample.weight_mg, taken_on)
    check_within_sent(line, sample.weight_mg)
    if sample.weight_mg > line.tally.reportable_mg(returned_mg) {
      fail error.conflict(
        "The lab didn't have that much of it on that day, so the curator has to record the sample.",
        code: "not_held",
      )
    }
  })
}

// A weight of 0 says that a sample which was reported was never taken.
data Correction is Json { weight_mg: Milligrams, taken_on: Day? }

// Corrects a lab's report, or records a sample that went beyond its request.
fn record_sample(curator: Curator, edit tx: Tx, id: Int, sample: Correction) -> Request {
  member = access.as_member(curator)
  request = find(member, edit tx, id)
  line = lines.find(member, edit tx, request.line_id)
  taken_on = day_since_sent(line, "taken_on", sample.taken_on else request.taken_on)
  check_within_sent(line, sample.weight_mg - request.taken_mg)
  update(member, edit tx, request, ledger => {
    ledger.record(id, sample.weight_mg, taken_on, line.deadline.due_on())
  })
}

data UnaskedSample is Json { analysis: Analysis, weight_mg: Weight, taken_on: Day? }

fn record_unasked_sample(
  curator: Curator,
  edit tx: Tx,
  id: Int,
  sample: UnaskedSample,
) -> Created<Request> {
  member = access.as_member(curator)
  line = lines.find(member, edit tx, id)
  taken_on = day_since_sent(line, "taken_on", sample.taken_on)
  saved = ledgers.update(edit tx, line.permit_id, ledger => {
    ledger.record_unasked(id, line.lab_id, sample.analysis, sample.weight_mg, taken_on)
  })

  // `line` is from before the sample. A refusal rolls that back, but for the id that it used up.
  check_within_sent(line, sample.weight_mg)
  closing.settle(member, edit tx, id)
  Created(find(member, edit tx, maps.last_key(saved.requests)))
}

data Filter is http.Query { permit_id: Int?, line_id: Int?, status: Status? }

fn list_requests(member: Member, edit tx: Tx, filter: Filter, paging: Paging) -> Page<Request> {
  var rows = member.requests()
  if filter.permit_id is some(id) { rows = rows.where("permit_id = {id}") }
  if filter.line_id is some(id) { rows = rows.where("line_id = {id}") }
  if filter.status is some(status) { rows = rows.where("status = {status}") }
  tx.page<Request>(rows, "id", paging.page())
}
