// Weights are whole milligrams, so that sums and comparisons are exact.

const tonne = 1_000_000_000

pub type Milligrams = Int where 0 <= it <= 1000 * tonne
pub type Weight = Milligrams where it >= 1

// A sum of weights. This is as much as a million of the heaviest.
pub type Total = Int where 0 <= it <= 1_000_000_000_000_000_000

// How far a line's weights may be from adding up, as a percentage of what was sent.
pub type Percent = Decimal(2)
pub type Tolerance = Percent where 0 <= it < 100

// Rounds down, so that it's never more than the permit allows.
pub fn tolerance_of(sent: Weight, tolerance: Tolerance) -> Milligrams {
  claim result * 10_000 <= sent * tolerance.units < (result + 1) * 10_000

  // A specimen can't vanish within its tolerance.
  claim result < sent

  sent * tolerance.units / 10_000
}

expect tolerance_of(10_000, 2.5) == 250 and tolerance_of(99, 1) == 0
