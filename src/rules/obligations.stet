// What a lab owes on one line, and whether it has met each obligation.
import json { Json }
import sql { Row }
import time { Date }
import ./weights { Milligrams, Total, Weight }

pub data Account is Row {
  sent_mg: Weight,
  tolerance_mg: Milligrams,
  returned_mg: Total,  // As the curator weighed it. What's still in transit doesn't count.
  destroyed_mg: Total,
  accepted_drying_mg: Total,  // Only `dried_mg` of this counts.
  lost_mg: Total,  // Accepted or waived.
  open_losses: Size,  // Reported, and not decided yet.
  open_requests: Size,  // Sampling requests that haven't been carried out, refused or withdrawn.
  promised_results: List<Text>,
  reported_results: List<Text>,  // Promised ones with a report, and no sample after the last.
} where tolerance_mg < sent_mg

// ## Weight

pub type Balance = short | balanced | surplus
pub Balance is Json

spec fn Account.accounted(self) -> Int {
  @returned_mg + @destroyed_mg + @lost_mg + min(@accepted_drying_mg, @returned_mg / 4)
}

fn Account.most_drying_mg(self) -> Total { @returned_mg / 4 }

// Less than was accepted counts if a receipt has since been corrected, moved or deleted.
pub fn Account.dried_mg(self) -> Total {
  claim 4 * result <= @returned_mg and result <= @accepted_drying_mg
  claim result == @accepted_drying_mg or 4 * (result + 1) > @returned_mg

  min(@accepted_drying_mg, @most_drying_mg())
}

pub fn Account.allows_drying(self, more_mg: Weight) -> Bool {
  claim result == (4 * (@accepted_drying_mg + more_mg) <= @returned_mg)

  @accepted_drying_mg + more_mg <= @most_drying_mg()
}

// It's negative if more has been counted than was sent.
pub fn Account.unaccounted_mg(self) -> Int {
  claim result == @sent_mg - @accounted()

  @sent_mg - @returned_mg - @destroyed_mg - @dried_mg() - @lost_mg
}

pub fn Account.balance(self) -> Balance {
  claim (result == :short) == (@accounted() < @sent_mg - @tolerance_mg)
  claim (result == :surplus) == (@accounted() > @sent_mg + @tolerance_mg)

  if @unaccounted_mg() > @tolerance_mg { return :short }
  if @unaccounted_mg() < -@tolerance_mg { :surplus } else { :balanced }
}

// What's missing within the tolerance isn't owed.
pub fn Account.owed_mg(self) -> Int {
  claim (result == 0) == (@accounted() >= @sent_mg - @tolerance_mg)
  claim result == 0 or @accounted() + result == @sent_mg

  if @balance() == :short { @unaccounted_mg() } else { 0 }
}

// ## Results

pub fn Account.results_owed(self) -> List<Text> {
  claim every analysis: Text {
    result.has(analysis)
      == (@promised_results.has(analysis) and not @reported_results.has(analysis))
  }

  reported = Set.of(@reported_results)
  @promised_results.filter(analysis => not reported.has(analysis))
}

// ## Time

pub type Timing = away | overdue | in_time | lost | late
pub Timing is Json

// `last_on` is the day of the line's latest receipt or sample, or else the day that it left.
pub fn Account.timing(self, due_on: Date, last_on: Date, today: Date) -> Timing {
  claim (result == :overdue) == (@balance() == :short and today > due_on)
  claim (result == :in_time) == (@balance() != :short and last_on <= due_on and @lost_mg == 0)
  claim (result == :lost) == (@balance() != :short and last_on <= due_on and @lost_mg > 0)
  claim (result == :late) == (@balance() != :short and last_on > due_on)

  if @balance() == :short {
    return if today > due_on { :overdue } else { :away }
  }

  if last_on > due_on { :late } else if @lost_mg > 0 { :lost } else { :in_time }
}

// ## Closing

// An open request keeps a line open, since a sample within the tolerance could otherwise be taken
// and never reported.
pub fn Account.can_close(self) -> Bool {
  claim result
    == (@sent_mg - @tolerance_mg <= @accounted() <= @sent_mg + @tolerance_mg
      and (every analysis in @promised_results { @reported_results.has(analysis) })
      and @open_requests == 0
      and @open_losses == 0)

  // A lab can't keep the whole specimen and owe nothing, however many reports it sends and however
  // much drying is accepted, unless it shows as lost.
  claim if result {
    @returned_mg > 0 or @destroyed_mg > 0 or @lost_mg >= @sent_mg - @tolerance_mg
  }

  @balance() == :balanced
    and @results_owed().is_empty()
    and @open_requests == 0
    and @open_losses == 0
}

// It would close if its reported losses were cancelled.
pub fn Account.awaits_only_losses(self) -> Bool {
  @open_losses > 0 and Account { ..self, open_losses: 0 }.can_close()
}
