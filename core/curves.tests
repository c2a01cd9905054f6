import random { Rng }
import ../tests/exact { Exact }
import ../tests/samples

// A wide or a narrow range, with a center that may be outside it, as a value's can be.
fn draw(edit rng: Rng) -> (Interval, F64) {
  start = if rng.chance(0.7) { samples.ordinary(edit rng) } else { samples.wild(edit rng) / 16.0 }
  width = 8.0 * rng.float().powi(rng.between(1, 12))
  range = if rng.chance(0.2) {
    samples.wild_interval(edit rng)
  } else {
    Interval { low: start, high: start + if rng.chance(0.5) { width } else { width * start.abs() } }
  }

  (range, if rng.chance(0.8) { range.middle() } else { samples.ordinary(edit rng) })
}

fn Line.holds(self, center: F64, t: Exact, answer: Exact) -> Bool {
  if not answer.is_within(@values.low, @values.high) { return false }

  // A line whose offset has overflowed is never followed.
  if not @offset.is_finite() { return true }
  answer.sub(Exact(@slope).mul(t.sub(Exact(center)))).is_within(@offset.low, @offset.high)
}

test "the line for a square holds over its range" (seed: Int) {
  var rng = random.new(seed)
  for _ in 0..50 {
    (range, center) = draw(edit rng)
    t = samples.inside(edit rng, range)
    expect square(range, center).holds(center, t, t.mul(t))
  }
}

test "the lines for a root and a reciprocal hold over their ranges" (seed: Int) {
  var rng = random.new(seed)
  for _ in 0..50 {
    (range, center) = draw(edit rng)
    t = samples.inside(edit rng, range)
    if range.low >= 0.0 { expect sqrt(range, center).holds(center, t, t.sqrt()) }
    if not range.contains(0.0) {
      expect reciprocal(range, center).holds(center, t, Exact(1.0).div(t))
    }
  }
}

fn Line.error(self) -> F64 { (@offset.high - @offset.low) / 2.0 }

test "the lines for a root and a reciprocal have the least error that any line could" {
  range = Interval { low: 1.0, high: 4.0 }
  expect sqrt(range, 2.5).error().is_near(1.0 / 24.0, 1e-12)
  expect reciprocal(range, 2.5).error().is_near(1.0 / 8.0, 1e-12)
}
