import random
import ../tests/exact { Exact }
import ../tests/samples

fn Interval.holds(self, x: Exact) -> Bool { x.is_within(@low(), @high()) }

fn span(low: F64, high: F64) -> Interval { Interval(low, high) }

test "each operation holds the exact answer for any numbers in its operands" (seed: Int) {
  var rng = random.new(seed)
  for _ in 0..50 {
    a = samples.wild_interval(edit rng)
    b = samples.wild_interval(edit rng)
    x = samples.inside(edit rng, a)
    y = samples.inside(edit rng, b)
    expect a.add(b).holds(x.add(y)) and a.sub(b).holds(x.sub(y))
    expect a.mul(b).holds(x.mul(y)) and a.square().holds(x.mul(x))
    expect around(a.middle(), a.reach_from(a.middle())).holds(x)
    if not b.contains(0.0) { expect a.div(b).holds(x.div(y)) }
    if a.low() >= 0.0 { expect a.sqrt().holds(x.sqrt()) }

    // These go on from an interval that may have overflowed.
    expect a.mul(b).mul(a.square()).sub(b).holds(x.mul(y).mul(x).mul(x).sub(y))
  }
}

test "an answer that floats can hold isn't widened" {
  expect span(1.0, 2.0).sub(span(1.0, 4.0)) == span(-3.0, 1.0)
  expect span(-1.0, 2.0).mul(span(-3.0, 4.0)) == span(-6.0, 8.0)
  expect span(-3.0, 2.0).square() == span(0.0, 9.0) and span(-3.0, -2.0).square() == span(4.0, 9.0)
  expect span(3.0, 6.0).div(span(-3.0, -1.0)) == span(-6.0, -1.0)
  expect span(0.0, 4.0).sqrt() == span(0.0, 2.0)
}
