// What has become of the weight that was sent on one line.
import json { Json }
import sql { Row }
import ./weights { Milligrams, Total, Weight }

pub data Tally is Row {
  sent_mg: Weight,
  tolerance_mg: Milligrams,
  returned_mg: Total,  // As the curator weighed it.
  in_transit_mg: Int,  // Sent back, by the lab's own weighing, and not received yet.
  destroyed_mg: Total,
  reserved_mg: Int,           // Approved for sampling, and not taken yet.
  accepted_drying_mg: Total,  // Only `dried_mg` of this counts.
  lost_mg: Total,             // Accepted or waived.
} where tolerance_mg < sent_mg

// ## What's accounted for

pub type Balance = short | balanced | surplus
pub Balance is Json

pub spec fn Tally.accounted(self) -> Int {
  @returned_mg + @destroyed_mg + @lost_mg + min(@accepted_drying_mg, @returned_mg / 4)
}

fn Tally.most_drying_mg(self) -> Total { @returned_mg / 4 }

// Less than was accepted counts if a receipt has since been corrected, moved or deleted.
pub fn Tally.dried_mg(self) -> Total {
  claim 4 * result <= @returned_mg and result <= @accepted_drying_mg
  claim result == @accepted_drying_mg or 4 * (result + 1) > @returned_mg

  min(@accepted_drying_mg, @most_drying_mg())
}

pub fn Tally.allows_drying(self, more_mg: Weight) -> Bool {
  claim result == (4 * (@accepted_drying_mg + more_mg) <= @returned_mg)

  @accepted_drying_mg + more_mg <= @most_drying_mg()
}

// It's negative if more has been counted than was sent.
pub fn Tally.unaccounted_mg(self) -> Int {
  claim result == @sent_mg - @accounted()

  @sent_mg - @returned_mg - @destroyed_mg - @dried_mg() - @lost_mg
}

// Whether the line was short before the last `later_mg` of its receipts and samples. Its losses,
// and the cap on drying, count as they are now.
pub fn Tally.is_short_without(self, later_mg: Int) -> Bool {
  claim result == (@accounted() - later_mg < @sent_mg - @tolerance_mg)

  @unaccounted_mg() + later_mg > @tolerance_mg
}

pub fn Tally.balance(self) -> Balance {
  claim (result == :short) == (@accounted() < @sent_mg - @tolerance_mg)
  claim (result == :surplus) == (@accounted() > @sent_mg + @tolerance_mg)

  if @is_short_without(0) { return :short }
  if @unaccounted_mg() < -@tolerance_mg { :surplus } else { :balanced }
}

// What's missing within the tolerance isn't owed.
pub fn Tally.owed_mg(self) -> Int {
  claim (result == 0) == (@accounted() >= @sent_mg - @tolerance_mg)
  claim result == 0 or @accounted() + result == @sent_mg

  if @balance() == :short { @unaccounted_mg() } else { 0 }
}

// ## What the lab has
// Each of these is behind a `not_held`. They differ since a decision about what's to come has to be
// safe, while a record of what has happened is only refused if it can't be true.

// The most that can now be asked for, approved or written off. All that has gone or is reserved is
// taken off, so that no milligram is spoken for twice.
pub fn Tally.free_mg(self) -> Int { @unaccounted_mg() - @in_transit_mg - @reserved_mg }

// The most that the curator can add to the line's samples. A receipt or a loss may be what's
// mistaken, so neither is taken off, and the line shows a surplus instead.
pub fn Tally.unsampled_mg(self) -> Int { @sent_mg - @destroyed_mg }

// The most that a lab can report as sampled on some day, given what was weighed in before that day.
// What's now in transit or written off isn't taken off, since the lab may still have had it then.
pub fn Tally.reportable_mg(self, returned_before_mg: Int) -> Int {
  @unsampled_mg() - returned_before_mg
}

// The least that `sent_mg` can be corrected to. Receipts, and the drying that hangs on them, may
// have to be corrected next, so here too they can only cause a surplus.
pub fn Tally.least_sent_mg(self) -> Int { @destroyed_mg + @reserved_mg + @lost_mg }
