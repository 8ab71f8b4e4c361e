// A line is one specimen on one dispatch. Everything that a lab reports is counted against a line.
import error
import json { Json }
import sql { Row }
import time { Date }
import server/db { Page, Tx }
import server/http
import server/row_ids { Id }
import server/verbs { Verbs }
import ./access { Lines, Member }
import ./fields { Paging }

pub fn add_routes(edit router: http.Router<Text>) {
  router.query("GET /lines", list_lines)
  router.query("GET /lines/:id", show_line)
}

pub data Line is Json, Row {
  id: Id<Lines>,
  dispatch_id: Int,
  permit_id: Int,
  lab_id: Int,
  specimen: Text,
  specimen_key: Text,
  sent_on: Date,
  due_on: Date,  // With its extensions.
  sent_mg: Int,
  tolerance_mg: Int,
  destroyed_mg: Int,
  reserved_mg: Int,  // Approved for sampling, and not taken yet.
  promised_results: List<Text>,
}

pub fn visible_to(member: Member) -> sql.Rows<Line> {
  """
    select line.id, dispatch_id, line.permit_id, line.lab_id, specimen, specimen_key, sent_on,
      sent_mg, tolerance_mg, promised_results, sampled.*,
      greatest(due_on, (select max(until) from {member.extensions()} where line_id = line.id))
        as due_on
    from {member.lines()} join {member.dispatches()} on dispatch.id = line.dispatch_id,
      lateral (
        select coalesce(sum(taken_mg), 0)::bigint as destroyed_mg,
          coalesce(sum(weight_mg) filter (where status = 'approved'), 0)::bigint as reserved_mg
        from {member.requests()} where line_id = line.id) sampled
    """
}

// Another lab's line gets 404, as if it didn't exist.
pub fn find(member: Member, edit tx: Tx, id: Int) -> Line {
  error.found(tx.find<Line>(visible_to(member), id))
}

fn show_line(member: Member, edit tx: Tx, id: Int) -> Line { find(member, edit tx, id) }

data Filter is http.Query { lab_id: Int?, permit_id: Int?, dispatch_id: Int? }

fn list_lines(member: Member, edit tx: Tx, filter: Filter, paging: Paging) -> Page<Line> {
  var rows = visible_to(member)
  if filter.lab_id is some(id) { rows = rows.where("lab_id = {id}") }
  if filter.permit_id is some(id) { rows = rows.where("permit_id = {id}") }
  if filter.dispatch_id is some(id) { rows = rows.where("dispatch_id = {id}") }
  tx.page<Line>(rows, "id", paging.page())
}
