// A line as callers see it, with the verdict on each obligation.
import json { Json }
import time { Date }
import server/row_ids { Id }
import ./access { Lines }
import ./lines { Line }
import ./rules/obligations { Timing }
import ./rules/tallies { Balance }

pub type Status = open | closed
pub Status is Json

pub data Standing {
  id: Id<Lines>,
  dispatch_id: Int,
  permit_id: Int,
  lab_id: Int,
  specimen: Text,
  status: Status,
  sent_on: Date,
  due_on: Date,
  closed_on: Date?,
  sent_mg: Int,
  first_sent_mg: Int,
  weight_reason: Text?,
  tolerance_mg: Int,
  returned_mg: Int,
  in_transit_mg: Int,
  destroyed_mg: Int,
  dried_mg: Int,
  lost_mg: Int,
  reserved_mg: Int,
  unaccounted_mg: Int,
  owed_mg: Int,
  weight: Balance,
  time: Timing,
  open_requests: Int,
  open_losses: Int,
  promised_results: List<Text>,
  results_owed: List<Text>,
}

pub Standing is Json { writes_null = true }

pub fn Standing.new(line: Line, today: Date) -> Standing {
  claim result.due_on == line.deadline.due_on()
  claim (result.time == :overdue) == (result.weight == :short and today > result.due_on)
  claim result.time == obligations.timing(line.tally, result.due_on, line.last_on, today)
  claim (result.status == :closed) == (line.closed_on is not none)
  claim result.weight == line.tally.balance() and result.owed_mg == line.tally.owed_mg()
  claim result.results_owed == line.paperwork.results_owed()

  // What's written off shows apart from what's returned or destroyed, and the figures add up.
  claim result.returned_mg == line.tally.returned_mg
    and result.destroyed_mg == line.tally.destroyed_mg
  claim result.lost_mg == line.tally.lost_mg and 4 * result.dried_mg <= result.returned_mg
  claim result.sent_mg - result.unaccounted_mg
    == result.returned_mg + result.destroyed_mg + result.dried_mg + result.lost_mg

  due_on = line.deadline.due_on()
  Standing {
    id: line.id,
    dispatch_id: line.dispatch_id,
    permit_id: line.permit_id,
    lab_id: line.lab_id,
    specimen: line.specimen,
    status: if line.closed_on is none { :open } else { :closed },
    sent_on: line.sent_on,
    due_on,
    closed_on: line.closed_on,
    sent_mg: line.tally.sent_mg,
    first_sent_mg: line.first_sent_mg,
    weight_reason: line.weight_reason,
    tolerance_mg: line.tally.tolerance_mg,
    returned_mg: line.tally.returned_mg,
    in_transit_mg: line.tally.in_transit_mg,
    destroyed_mg: line.tally.destroyed_mg,
    dried_mg: line.tally.dried_mg(),
    lost_mg: line.tally.lost_mg,
    reserved_mg: line.tally.reserved_mg,
    unaccounted_mg: line.tally.unaccounted_mg(),
    owed_mg: line.tally.owed_mg(),
    weight: line.tally.balance(),
    time: obligations.timing(line.tally, due_on, line.last_on, today),
    open_requests: line.paperwork.open_requests,
    open_losses: line.paperwork.open_losses,
    promised_results: line.paperwork.promised_results,
    results_owed: line.paperwork.results_owed(),
  }
}
