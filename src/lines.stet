// A line is one specimen on one dispatch. Everything that a lab reports is counted against a line.
import error
import json { Json }
import sql { Row }
import time { Date }
import server/db { Page, Tx }
import server/http
import server/row
import server/row_ids { Id }
import server/verbs { Verbs }
import ./access { Curator, Lines, Member }
import ./calendar
import ./fields { Paging, Remark }
import ./permits { Permit }
import ./rules/deadlines { Deadline }
import ./rules/obligations { Account, Balance, Timing }
import ./rules/weights { Weight }

pub fn add_routes(edit router: access.Router) {
  router.query("GET /lines", list_lines)
  router.query("GET /lines/:id", show_line)
  router.change("PUT /lines/:id/weight", correct_weight)
}

pub data Line is Row {
  id: Id<Lines>,
  dispatch_id: Int,
  permit_id: Int,
  lab_id: Int,
  specimen: Text,
  specimen_key: Text,
  sent_on: Date,
  deadline: Deadline,
  last_on: Date,  // The day of its latest receipt or sample, or else the day that it left.
  closed_on: Date?,
  // Its old `closed_on`, while only the losses that reopened it keep it open.
  was_closed_on: Date?,
  account: Account,
  first_sent_mg: Int,    // As its dispatch gave it, before any correction.
  weight_reason: Text?,  // For the latest correction.
  reserved_mg: Int,      // Approved for sampling, and not taken yet.
  in_transit_mg: Int,    // Sent back, by the lab's own weighing, and not received yet.
}

// The columns that add up some losses. A waiver only frees the permit's allowance, so what's waived
// is still lost.
pub const loss_totals: Sql = """
  count(*) filter (where status = 'reported') as open_losses,
  coalesce(sum(weight_mg) filter (where kind = 'drying' and status = 'accepted'), 0)::bigint
    as accepted_drying_mg,
  coalesce(sum(weight_mg) filter (where kind = 'lost' and status in ('accepted', 'waived')), 0)::bigint
    as lost_mg
  """

// A line promises the results that its dispatch listed, and one for each kind of sample taken. An
// analysis counts as reported only if each of its samples has a report from that day or later.
// That's looked up by `max`, since Postgres would make a join of `not exists`, and could then read
// all of a line's reports for each of its samples.
pub fn visible_to(member: Member) -> sql.Rows<Line> {
  """
    select line.id, dispatch_id, line.permit_id, line.lab_id, specimen, specimen_key, sent_on,
      closed_on, was_closed_on, sent_mg, tolerance_mg, returned_mg, in_transit_mg, destroyed_mg,
      reserved_mg, open_requests, first_sent_mg, weight_reason, accepted_drying_mg, lost_mg,
      open_losses,
      array(
        select unnest(line.promised_results)
        union select analysis from {member.requests()} where line_id = line.id and taken_mg > 0
        order by 1) as promised_results,
      array(
        select analysis from {member.reports()}
        where line_id = line.id and analysis = any(line.promised_results)
        union select analysis from {member.requests()} where line_id = line.id and taken_mg > 0
        except select analysis from {member.requests()}
        where line_id = line.id and taken_mg > 0 and (taken_on <= (
          select max(reported_on) from {member.reports()}
          where line_id = line.id and analysis = request.analysis)) is not true
      ) as reported_results,
      due_on as first_due_on,
      array(select until from {member.extensions()} where line_id = line.id) as extended_until,
      greatest(sent_on, sampled_on, received_on) as last_on
    from {member.lines()} join {member.dispatches()} on dispatch.id = line.dispatch_id,
      lateral (
        select coalesce(sum(taken_mg), 0)::bigint as destroyed_mg,
          coalesce(sum(weight_mg) filter (where status = 'approved'), 0)::bigint as reserved_mg,
          count(*) filter (where status in ('pending', 'approved', 'suspended')) as open_requests,
          max(taken_on) filter (where taken_mg > 0) as sampled_on
        from {member.requests()} where line_id = line.id) sampled,
      lateral (
        select coalesce(sum(received_mg), 0)::bigint as returned_mg,
          coalesce(sum(reported_mg) filter (where received_mg is null), 0)::bigint as in_transit_mg,
          max(received_on) as received_on
        from {member.fragments()} where line_id = line.id) returned,
      lateral (select {loss_totals} from {member.losses()} where line_id = line.id) losses
    """
}

// What the lab still has, and isn't already to sample.
pub fn Line.free_mg(self) -> Int { @account.unaccounted_mg() - @in_transit_mg - @reserved_mg }

pub type Status = open | closed
pub Status is Json

// A line as callers see it, with the verdict on each obligation.
pub data Standing {
  id: Id<Lines>,
  dispatch_id: Int,
  permit_id: Int,
  lab_id: Int,
  specimen: Text,
  status: Status,
  sent_on: Date,
  due_on: Date,
  closed_on: Date?,
  sent_mg: Int,
  first_sent_mg: Int,
  weight_reason: Text?,
  tolerance_mg: Int,
  returned_mg: Int,
  in_transit_mg: Int,
  destroyed_mg: Int,
  dried_mg: Int,
  lost_mg: Int,
  reserved_mg: Int,
  unaccounted_mg: Int,
  owed_mg: Int,
  weight: Balance,
  time: Timing,
  open_requests: Int,
  open_losses: Int,
  promised_results: List<Text>,
  results_owed: List<Text>,
}

pub Standing is Json { writes_null = true }

pub fn Line.standing(self, today: Date) -> Standing {
  claim result.due_on == @deadline.due_on()
  claim (result.time == :overdue) == (result.weight == :short and today > result.due_on)
  claim result.time == @account.timing(result.due_on, @last_on, today)
  claim (result.status == :closed) == (@closed_on is not none)
  claim result.weight == @account.balance() and result.owed_mg == @account.owed_mg()
  claim result.results_owed == @account.results_owed()

  // What's written off shows apart from what's returned or destroyed, and the figures add up.
  claim result.returned_mg == @account.returned_mg and result.destroyed_mg == @account.destroyed_mg
  claim result.lost_mg == @account.lost_mg and 4 * result.dried_mg <= result.returned_mg
  claim result.sent_mg - result.unaccounted_mg
    == result.returned_mg + result.destroyed_mg + result.dried_mg + result.lost_mg

  due_on = @deadline.due_on()
  Standing {
    id: @id,
    dispatch_id: @dispatch_id,
    permit_id: @permit_id,
    lab_id: @lab_id,
    specimen: @specimen,
    status: if @closed_on is none { :open } else { :closed },
    sent_on: @sent_on,
    due_on,
    closed_on: @closed_on,
    sent_mg: @account.sent_mg,
    first_sent_mg: @first_sent_mg,
    weight_reason: @weight_reason,
    tolerance_mg: @account.tolerance_mg,
    returned_mg: @account.returned_mg,
    in_transit_mg: @in_transit_mg,
    destroyed_mg: @account.destroyed_mg,
    dried_mg: @account.dried_mg(),
    lost_mg: @account.lost_mg,
    reserved_mg: @reserved_mg,
    unaccounted_mg: @account.unaccounted_mg(),
    owed_mg: @account.owed_mg(),
    weight: @account.balance(),
    time: @account.timing(due_on, @last_on, today),
    open_requests: @account.open_requests,
    open_losses: @account.open_losses,
    promised_results: @account.promised_results,
    results_owed: @account.results_owed(),
  }
}

// Another lab's line gets 404, as if it didn't exist.
pub fn find(member: Member, edit tx: Tx, id: Int) -> Line {
  error.found(tx.find<Line>(visible_to(member), id))
}

// Nothing limits how many lines there are, and reading them all at once could take longer than a
// request may hold its core.
const lines_per_query = 500

// Calls `visit` with each of these lines, in no particular order.
pub fn for_each(member: Member, edit tx: Tx, wanted: sql.Rows<Lines>, visit: fn(Line)) {
  ids = tx.all<Int>("select id from {wanted}")
  for batch in ids.chunks(lines_per_query) {
    for line in tx.all<Line>("select * from {visible_to(member)} where id = any({batch})") {
      visit(line)
    }
  }
}

// Closes or reopens a line. Call it after changing anything that counts toward one. What isn't
// matched has no line.
pub fn settle(member: Member, edit tx: Tx, line_id: Int?) {
  id = line_id else return
  line = find(member, edit tx, id)
  old_day = line.closed_on else line.was_closed_on
  closed_on: Date? = if line.account.can_close() { old_day else calendar.today() } else { none }
  was_closed_on = if line.account.awaits_only_losses() { old_day } else { none }
  tx.must_change("""
    update {member.lines()} set closed_on = {closed_on}, was_closed_on = {was_closed_on}
    where id = {id}
    """)
}

// If reported losses reopened this line, it won't now get its old `closed_on` back.
pub fn forget_closing(member: Member, edit tx: Tx, id: Int) {
  tx.must_change("update {member.lines()} set was_closed_on = null where id = {id}")
}

// The line that a curator chooses for something that a lab has sent.
pub data Choice is Json { line_id: Int }

pub fn Line.check_lab(self, lab_id: Int) {
  if @lab_id != lab_id {
    fail error.conflict("That line went to another lab.", code: "other_lab")
  }
}

fn show_line(member: Member, edit tx: Tx, id: Int) -> Standing {
  find(member, edit tx, id).standing(calendar.today())
}

data Correction is Json { weight_mg: Weight, reason: Remark }

// For a weight that was mistyped on a dispatch.
fn correct_weight(curator: Curator, edit tx: Tx, id: Int, new: Correction) -> Standing {
  member = access.as_member(curator)
  line = find(member, edit tx, id)
  if new.weight_mg < line.account.destroyed_mg + line.reserved_mg + line.account.lost_mg {
    fail error.conflict(
      "Its samples, approved requests and lost material weigh more than that.",
      code: "not_held",
    )
  }

  permit = row.required(tx.find<Permit>(member.permits(), line.permit_id))
  tolerance_mg = weights.tolerance_of(new.weight_mg, permit.tolerance_percent)
  tx.must_change("""
    update {member.lines()}
    set sent_mg = {new.weight_mg}, tolerance_mg = {tolerance_mg}, weight_reason = {new.reason}
    where id = {id}
    """)
  settle(member, edit tx, id)
  show_line(member, edit tx, id)
}

data Filter is http.Query { lab_id: Int?, permit_id: Int?, dispatch_id: Int?, status: Status? }

fn list_lines(member: Member, edit tx: Tx, filter: Filter, paging: Paging) -> Page<Standing> {
  var rows = visible_to(member)
  if filter.lab_id is some(id) { rows = rows.where("lab_id = {id}") }
  if filter.permit_id is some(id) { rows = rows.where("permit_id = {id}") }
  if filter.dispatch_id is some(id) { rows = rows.where("dispatch_id = {id}") }
  if filter.status is some(status) { rows = rows.where("(closed_on is null) = {status == :open}") }

  page = tx.page<Line>(rows, "id", paging.page())
  today = calendar.today()
  Page { items: page.items.map(line => line.standing(today)), next: page.next }
}
