// What a lab owes on one line, and whether it has met each obligation.
import json { Json }
import sql { Row }
import time { Date }
import ./tallies { Tally }

// All but weight that a line can be waiting for.
pub data Paperwork is Row {
  open_losses: Size,    // Reported, and not decided yet.
  open_requests: Size,  // Sampling requests that haven't been carried out, refused or withdrawn.
  promised_results: List<Text>,
  reported_results: List<Text>,  // Promised ones with a report, and no sample after the last.
}

// ## Results

pub fn Paperwork.results_owed(self) -> List<Text> {
  claim every analysis: Text {
    result.has(analysis)
      == (@promised_results.has(analysis) and not @reported_results.has(analysis))
  }

  reported = Set.of(@reported_results)
  @promised_results.filter(analysis => not reported.has(analysis))
}

// ## Time

pub type Timing = away | overdue | in_time | lost | late
pub Timing is Json

// `last_on` is the day of the line's latest receipt or sample, or else the day that it left.
pub fn timing(tally: Tally, due_on: Date, last_on: Date, today: Date) -> Timing {
  claim (result == :overdue) == (tally.balance() == :short and today > due_on)
  claim (result == :in_time)
    == (tally.balance() != :short and last_on <= due_on and tally.lost_mg == 0)
  claim (result == :lost) == (tally.balance() != :short and last_on <= due_on and tally.lost_mg > 0)
  claim (result == :late) == (tally.balance() != :short and last_on > due_on)

  if tally.balance() == :short {
    return if today > due_on { :overdue } else { :away }
  }

  if last_on > due_on { :late } else if tally.lost_mg > 0 { :lost } else { :in_time }
}

// ## Closing

// An open request keeps a line open, since a sample within the tolerance could otherwise be taken
// and never reported.
pub fn can_close(tally: Tally, paperwork: Paperwork) -> Bool {
  spec has_results = every analysis in paperwork.promised_results {
    paperwork.reported_results.has(analysis)
  }

  claim result
    == (-tally.tolerance_mg <= tally.accounted() - tally.sent_mg <= tally.tolerance_mg
      and has_results
      and paperwork.open_requests == 0
      and paperwork.open_losses == 0)

  // A lab can't keep the whole specimen and owe nothing, however many reports it sends and however
  // much drying is accepted, unless it shows as lost.
  claim if result {
    tally.returned_mg > 0
      or tally.destroyed_mg > 0
      or tally.lost_mg >= tally.sent_mg - tally.tolerance_mg
  }

  tally.balance() == :balanced
    and paperwork.results_owed().is_empty()
    and paperwork.open_requests == 0
    and paperwork.open_losses == 0
}
