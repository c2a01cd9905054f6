// What the tests of each function's line have in common.
import random { Rng }
import ../core/curves { Line }
import ../core/interval { Interval }
import ./exact { Exact }
import ./samples

// A wide or a narrow range, with a center that may be outside it, as a value's can be.
pub fn draw(edit rng: Rng) -> (Interval, F64) {
  start = if rng.chance(0.7) { samples.ordinary(edit rng) } else { samples.wild(edit rng) / 16.0 }
  width = 8.0 * rng.float().powi(rng.between(1, 12))
  range = if rng.chance(0.2) {
    samples.wild_interval(edit rng)
  } else {
    Interval(start, start + if rng.chance(0.5) { width } else { width * start.abs() })
  }

  (range, if rng.chance(0.8) { range.middle() } else { samples.ordinary(edit rng) })
}

// Whether the line keeps its promise at t, where the function's exact value is the answer.
pub fn holds(line: Line, center: F64, t: Exact, answer: Exact) -> Bool {
  if not answer.is_within(line.values.low(), line.values.high()) { return false }

  // A line whose offset has overflowed is never followed.
  if not line.offset.is_finite() { return true }
  answer.sub(Exact(line.slope).mul(t.sub(Exact(center))))
    .is_within(line.offset.low(), line.offset.high())
}
