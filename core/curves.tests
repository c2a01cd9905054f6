import random
import ../tests/exact { Exact }
import ../tests/lines
import ../tests/samples

test "the line for a square holds over its range" (seed: Int) {
  var rng = random.new(seed)
  for _ in 0..50 {
    (range, center) = lines.draw(edit rng)
    t = samples.inside(edit rng, range)
    expect lines.holds(square(range, center), center, t, t.mul(t))
  }
}

test "the line for a multiple holds over its range, whichever the factor is" (seed: Int) {
  var rng = random.new(seed)
  factor = Interval(2.0, 3.0)
  for _ in 0..50 {
    (range, center) = lines.draw(edit rng)
    t = samples.inside(edit rng, range)
    answer = t.mul(samples.inside(edit rng, factor))
    expect lines.holds(scaled(range, center, factor), center, t, answer)
  }
}

test "the lines for a root and a reciprocal hold over their ranges" (seed: Int) {
  var rng = random.new(seed)
  for _ in 0..50 {
    (range, center) = lines.draw(edit rng)
    t = samples.inside(edit rng, range)
    if range.low() >= 0.0 { expect lines.holds(sqrt(range, center), center, t, t.sqrt()) }
    if not range.contains(0.0) {
      expect lines.holds(reciprocal(range, center), center, t, Exact(1.0).div(t))
    }
  }
}

test "the line for a semicircle holds over its range" (seed: Int) {
  var rng = random.new(seed)
  for _ in 0..50 {
    range = samples.sines(edit rng)
    center = if rng.chance(0.8) { range.middle() } else { samples.ordinary(edit rng) }
    t = samples.inside(edit rng, range)
    expect lines.holds(semicircle(range, center), center, t, Exact(1.0).sub(t.mul(t)).sqrt())
  }
}

fn Line.error(self) -> F64 { (@offset.high() - @offset.low()) / 2.0 }

test "the lines for a root and a reciprocal have the least error that any line could" {
  range = Interval(1.0, 4.0)
  expect sqrt(range, 2.5).error().is_near(1.0 / 24.0, 1e-12)
  expect reciprocal(range, 2.5).error().is_near(1.0 / 8.0, 1e-12)
}
