// Floats for tests to draw, weighted toward the places where rounding goes wrong.
import random { Rng }
import ../core/interval { Interval }
import ./exact { Exact }

// A number of the size that a drawing has, which is often a round one.
pub fn ordinary(edit rng: Rng) -> F64 {
  match rng.below(3) {
    0 => F64(rng.between(-8, 8)) / 2.0
    1 => 2.0 * rng.float() - 1.0
    else => 1000.0 * rng.float() - 500.0
  }
}

// A number with so few digits that sums are exact, and with just enough that products may not be.
pub fn short(edit rng: Rng) -> F64 {
  size = if rng.chance(0.5) { 1.0 } else { F64(rng.below(1 << 28)).ldexp(rng.between(-48, -28)) }
  if rng.chance(0.5) { size } else { -size }
}

// Any finite number, including those that are about to overflow or underflow.
pub fn wild(edit rng: Rng) -> F64 {
  edges = [0.0, 5e-324, F64.smallest_normal(), 1.0, 1.0 + F64.epsilon(), F64.max_value()]
  size = match rng.below(6) {
    0 => edges[rng.below(edges.size)]
    1 => rng.float().ldexp(rng.between(-1074, -1000))
    2 => rng.float().ldexp(rng.between(1000, 1024))
    3 => rng.float().ldexp(rng.between(-540, 540))
    4 => rng.float().ldexp(rng.between(-60, 60))
    else => ordinary(edit rng)
  }

  if rng.chance(0.5) { size } else { -size }
}

pub fn wild_interval(edit rng: Rng) -> Interval {
  a = wild(edit rng)
  b = wild(edit rng)
  Interval(min(a, b), max(a, b))
}

// A number from -1 to 1, which is often at or close to an end or zero.
fn sine(edit rng: Rng) -> F64 {
  size = match rng.below(4) {
    0 => 1.0 - rng.float().ldexp(-rng.below(60))
    1 => min(wild(edit rng).abs(), 1.0)
    else => rng.float()
  }

  if rng.chance(0.5) { size } else { -size }
}

// A wide or a narrow range within -1 to 1.
pub fn sines(edit rng: Rng) -> Interval {
  a = sine(edit rng)
  b = if rng.chance(0.5) { sine(edit rng) } else { a * (1.0 - rng.float().ldexp(-rng.below(60))) }

  Interval(min(a, b), max(a, b))
}

// Ranges of each shape, at sizes whose products, quotients and slopes just overflow or underflow.
pub fn extremes() -> List<Interval> {
  sizes = [5e-324, 1e-308, 1e-270, 1e-160, 1e-100, 1.0, 1e100, 1e154, 1e200, F64.max_value()]
  shapes = [(1.0, 1.0), (1.0 - 1e-15, 1.0), (-1.0, -0.75), (1e-9, 1.0), (0.0, 1.0), (-1.0, 0.5)]
  sizes.flat_map(size => shapes.map(((low, high)) => Interval(size * low, size * high)))
}

// A number in the interval. It's usually an end, since that's where a bound is tightest.
pub fn inside(edit rng: Rng, range: Interval) -> Exact {
  match rng.below(3) {
    0 => Exact(range.low())
    1 => Exact(range.high())
    else =>
      Exact(range.high()).sub(Exact(range.low())).mul(Exact(rng.float())).add(Exact(range.low()))
  }
}
