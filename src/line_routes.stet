// Anyone reads the lines that they may see, and the curator corrects or deletes one.
import error
import json { Json }
import server/db { Page, Tx }
import server/http
import server/row
import server/verbs { Verbs }
import ./access { Curator, Member }
import ./calendar
import ./closing
import ./fields { Paging, Remark }
import ./lines { Line }
import ./permits { Permit }
import ./rules/weights { Weight }
import ./standings { Standing, Status }

pub fn add_routes(edit router: access.Router) {
  router.query("GET /lines", list_lines)
  router.query("GET /lines/:id", show_line)
  router.change("PUT /lines/:id/weight", correct_weight)
  router.change("DELETE /lines/:id", delete_line)
}

fn show_line(member: Member, edit tx: Tx, id: Int) -> Standing {
  Standing(lines.find(member, edit tx, id), calendar.today())
}

data Correction is Json { weight_mg: Weight, reason: Remark }

// For a weight that was mistyped on a dispatch.
fn correct_weight(curator: Curator, edit tx: Tx, id: Int, new: Correction) -> Standing {
  member = access.as_member(curator)
  line = lines.find(member, edit tx, id)
  if new.weight_mg < line.tally.least_sent_mg() {
    fail error.conflict(
      "Its samples, approved requests and lost material weigh more than that.",
      code: "not_held",
    )
  }

  permit = row.required(tx.find<Permit>(member.permits(), line.permit_id))
  tolerance_mg = weights.tolerance_of(new.weight_mg, permit.tolerance_percent)
  tx.must_change("""
    update {member.lines()}
    set sent_mg = {new.weight_mg}, tolerance_mg = {tolerance_mg}, weight_reason = {new.reason}
    where id = {id}
    """)
  closing.settle(member, edit tx, id)
  show_line(member, edit tx, id)
}

data Filter is http.Query { lab_id: Int?, permit_id: Int?, dispatch_id: Int?, status: Status? }

fn list_lines(member: Member, edit tx: Tx, filter: Filter, paging: Paging) -> Page<Standing> {
  var rows = lines.visible_to(member)
  if filter.lab_id is some(id) { rows = rows.where("lab_id = {id}") }
  if filter.permit_id is some(id) { rows = rows.where("permit_id = {id}") }
  if filter.dispatch_id is some(id) { rows = rows.where("dispatch_id = {id}") }
  if filter.status is some(status) { rows = rows.where("(closed_on is null) = {status == :open}") }

  page = tx.page<Line>(rows, "id", paging.page())
  today = calendar.today()
  Page { items: page.items.map(line => Standing(line, today)), next: page.next }
}

// For a specimen that was listed by mistake. A dispatch goes with its last line.
fn delete_line(curator: Curator, edit tx: Tx, id: Int) {
  member = access.as_member(curator)
  lines.check_unused(member, edit tx, member.lines().where("id = {id}").read_only())
  dispatch_id = error.found(
    tx.execute_one<Int>("delete from {member.lines()} where id = {id} returning dispatch_id")
  )
  if tx.one<Int>("select id from {member.lines()} where dispatch_id = {dispatch_id} limit 1")
      is none {
    tx.must_change("delete from {access.all_dispatches(curator)} where id = {dispatch_id}")
  }
}
