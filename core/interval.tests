import random
import ../tests/exact { Exact }
import ../tests/plain/interval as plain
import ../tests/samples

fn Interval.holds(self, x: Exact) -> Bool { x.is_within(@low(), @high()) }

fn span(low: F64, high: F64) -> Interval { Interval(low, high) }

test "each operation holds the exact answer for any numbers in its operands" (seed: Int) {
  var rng = random.new(seed)
  for _ in 0..50 {
    a = samples.wild_interval(edit rng)
    b = samples.wild_interval(edit rng)
    x = samples.inside(edit rng, a)
    y = samples.inside(edit rng, b)
    expect a.add(b).holds(x.add(y)) and a.sub(b).holds(x.sub(y))
    expect a.mul(b).holds(x.mul(y)) and a.square().holds(x.mul(x))
    expect around(a.middle(), a.reach_from(a.middle())).holds(x)
    if not b.contains(0.0) { expect a.div(b).holds(x.div(y)) }
    if a.low() >= 0.0 { expect a.sqrt().holds(x.sqrt()) }

    // These go on from an interval that may have overflowed.
    expect a.mul(b).mul(a.square()).sub(b).holds(x.mul(y).mul(x).mul(x).sub(y))
  }
}

// Such a product is off by only 2^-104 of itself, so its error underflows long before it does.
test "a product that's only just inexact is rounded outward, at every size" {
  a = each(1.0 + F64.epsilon(), 1.0 - F64.epsilon(), -1.0 - F64.epsilon())
  for exponent in -1074..=1022 {
    b = F64(1.0 + F64.epsilon()).ldexp(exponent)
    answer = Exact(a).mul(Exact(b))
    expect product(a, b).holds(answer) and point(a).scale(b).holds(answer)
    expect point(a).mul(point(b)).holds(answer)
    expect answer.abs().compare(mul_magnitudes(a.abs(), b)) <= 0

    root = a.ldexp(exponent / 2)
    expect point(root).square().holds(Exact(root).mul(Exact(root)))
  }
}

test "an answer that floats can hold isn't widened" {
  expect span(1.0, 2.0).sub(span(1.0, 4.0)) == span(-3.0, 1.0)
  expect span(-1.0, 2.0).mul(span(-3.0, 4.0)) == span(-6.0, 8.0)
  expect span(-3.0, 2.0).square() == span(0.0, 9.0) and span(-3.0, -2.0).square() == span(4.0, 9.0)
  expect span(3.0, 6.0).div(span(-3.0, -1.0)) == span(-6.0, -1.0)
  expect span(0.0, 4.0).sqrt() == span(0.0, 2.0)
}

// A zero's sign counts, since it can become a center's.
fn Interval.matches(self, wanted: plain.Interval) -> Bool {
  @low().bits() == wanted.low.bits() and @high().bits() == wanted.high.bits()
}

// It's wild, or else narrow, so that its ends may be just within a factor of two of its center.
fn draw(edit rng: random.Rng) -> Interval {
  if rng.chance(0.5) { return samples.wild_interval(edit rng) }
  a = samples.wild(edit rng)
  b = a * [1.0, 0.5, 1.0 / 3.0, 0.3, rng.float()][rng.below(5)]
  Interval(min(a, b), max(a, b))
}

test "the shortcuts give the plain version's ends, to the last bit" (seed: Int) {
  var rng = random.new(seed)
  for _ in 0..100 {
    (a, b) = (draw(edit rng), draw(edit rng))
    p = plain.Interval { low: a.low(), high: a.high() }
    q = plain.Interval { low: b.low(), high: b.high() }
    expect a.mul(b).matches(p.mul(q)) and a.square().matches(p.square())
    expect a.mul(b).square().mul(a).matches(p.mul(q).square().mul(p))
    expect product(a.low(), b.high()).matches(plain.point(p.low).scale(q.high))
    expect a.scale(b.low()).matches(p.scale(q.low))
    for center in [a.middle(), a.low(), b.high()] {
      expect a.measured_from(center).matches(p.sub(plain.point(center)))
    }

    (center, reach) = a.center_and_reach() else panic("it's finite")
    expect center.bits() == p.middle().bits() and reach == p.reach_from(center)
    expect (a.mul(b).center_and_reach() is none) == not p.mul(q).is_finite()
  }
}
