// Weights are whole milligrams, so that sums and comparisons are exact.

const tonne = 1_000_000_000

pub type Milligrams = Int where 0 <= it <= 1000 * tonne
pub type Weight = Milligrams where it >= 1

// How far a line's weights may be from adding up, as a percentage of what was sent.
pub type Percent = Decimal(2)
pub type Tolerance = Percent where 0 <= it < 100
