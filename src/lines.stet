// A line is one specimen on one dispatch. Everything that a lab reports is counted against a line.
// This module reads lines. standings.stet shows them, closing.stet closes them, and their routes
// are in line_routes.stet.
import error
import json { Json }
import sql { Row }
import time { Date }
import server/db { Tx }
import server/row
import server/row_ids { Id }
import ./access { Lines, Member }
import ./rules/deadlines { Deadline }
import ./rules/obligations { Paperwork }
import ./rules/tallies { Tally }

pub data Line is Row {
  id: Id<Lines>,
  dispatch_id: Int,
  permit_id: Int,
  lab_id: Int,
  specimen: Text,
  specimen_key: Text,
  sent_on: Date,
  deadline: Deadline,
  last_on: Date,  // The day of its latest receipt or sample, or else the day that it left.
  closed_on: Date?,
  // Its old `closed_on`, while only the losses that reopened it keep it open.
  was_closed_on: Date?,
  tally: Tally,
  paperwork: Paperwork,
  first_sent_mg: Int,    // As its dispatch gave it, before any correction.
  weight_reason: Text?,  // For the latest correction.
}

// These columns add up a line's fragments, requests and losses, for its Tally.
pub const fragment_totals: Sql = """
  coalesce(sum(received_mg), 0)::bigint as returned_mg,
  coalesce(sum(reported_mg) filter (where received_mg is null), 0)::bigint as in_transit_mg
  """

pub const request_totals: Sql = """
  coalesce(sum(taken_mg), 0)::bigint as destroyed_mg,
  coalesce(sum(weight_mg) filter (where status = 'approved'), 0)::bigint as reserved_mg
  """

// A waiver only frees the permit's allowance, so what's waived is still lost.
pub const loss_totals: Sql = """
  count(*) filter (where status = 'reported') as open_losses,
  coalesce(sum(weight_mg) filter (where kind = 'drying' and status = 'accepted'), 0)::bigint
    as accepted_drying_mg,
  coalesce(sum(weight_mg) filter (where kind = 'lost' and status in ('accepted', 'waived')), 0)::bigint
    as lost_mg
  """

// A line promises the results that its dispatch listed, and one for each kind of sample taken. An
// analysis counts as reported only if each of its samples has a report from that day or later.
// That's looked up by `max`, since Postgres would make a join of `not exists`, and could then read
// all of a line's reports for each of its samples.
pub fn visible_to(member: Member) -> sql.Rows<Line> {
  """
    select line.id, dispatch_id, line.permit_id, line.lab_id, specimen, specimen_key, sent_on,
      closed_on, was_closed_on, sent_mg, tolerance_mg, returned_mg, in_transit_mg, destroyed_mg,
      reserved_mg, open_requests, first_sent_mg, weight_reason, accepted_drying_mg, lost_mg,
      open_losses,
      array(
        select unnest(line.promised_results)
        union select analysis from {member.requests()} where line_id = line.id and taken_mg > 0
        order by 1) as promised_results,
      array(
        select analysis from {member.reports()}
        where line_id = line.id and analysis = any(line.promised_results)
        union select analysis from {member.requests()} where line_id = line.id and taken_mg > 0
        except select analysis from {member.requests()}
        where line_id = line.id and taken_mg > 0 and (taken_on <= (
          select max(reported_on) from {member.reports()}
          where line_id = line.id and analysis = request.analysis)) is not true
      ) as reported_results,
      due_on as first_due_on,
      array(select until from {member.extensions()} where line_id = line.id) as extended_until,
      greatest(sent_on, sampled_on, received_on) as last_on
    from {member.lines()} join {member.dispatches()} on dispatch.id = line.dispatch_id,
      lateral (
        select {request_totals},
          count(*) filter (where status in ('pending', 'approved', 'suspended')) as open_requests,
          max(taken_on) filter (where taken_mg > 0) as sampled_on
        from {member.requests()} where line_id = line.id) sampled,
      lateral (
        select {fragment_totals}, max(received_on) as received_on
        from {member.fragments()} where line_id = line.id) returned,
      lateral (select {loss_totals} from {member.losses()} where line_id = line.id) losses
    """
}

// Another lab's line gets 404, as if it didn't exist.
pub fn find(member: Member, edit tx: Tx, id: Int) -> Line {
  error.found(tx.find<Line>(visible_to(member), id))
}

// Nothing limits how many lines there are, and reading them all at once could take longer than a
// request may hold its core.
const lines_per_query = 500

// Calls `visit` with each of these lines, in no particular order.
pub fn for_each(member: Member, edit tx: Tx, wanted: sql.Rows<Lines>, visit: fn(Line)) {
  ids = tx.all<Int>("select id from {wanted}")
  for batch in ids.chunks(lines_per_query) {
    for line in tx.all<Line>("select * from {visible_to(member)} where id = any({batch})") {
      visit(line)
    }
  }
}

// What had been weighed in on a line by the day before this one.
pub fn returned_before_mg(member: Member, edit tx: Tx, id: Int, day: Date) -> Int {
  row.required(tx.one<Int>("""
    select coalesce(sum(received_mg), 0)::bigint from {member.fragments()}
    where line_id = {id} and received_on < {day}
    """))
}

// The line that a curator chooses for something that a lab has sent.
pub data Choice is Json { line_id: Int }

pub fn Line.check_lab(self, lab_id: Int) {
  if @lab_id != lab_id {
    fail error.conflict("That line went to another lab.", code: "other_lab")
  }
}

// Deleting a line deletes its extensions. The database refuses if anything else belongs to it.
pub fn check_unused(member: Member, edit tx: Tx, doomed: sql.Rows<Lines>) {
  used = tx.one<Int>("""
    select id from {doomed}
    where exists (select from {member.requests()} where line_id = line.id)
      or exists (select from {member.fragments()} where line_id = line.id)
      or exists (select from {member.reports()} where line_id = line.id)
      or exists (select from {member.losses()} where line_id = line.id)
    limit 1
    """)
  if used is not none {
    fail error.conflict("The lab has acted on it.", code: "in_use")
  }
}
