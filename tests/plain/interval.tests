// Plain interval arithmetic, rounded outward. Everything about an operation that isn't a term is
// worked out with these, so its rounding errors are accounted for by construction.
import ./rounding { add_down, add_up, div_down, div_up, mul_down, mul_up, sqrt_down, sqrt_up }

// The real numbers from low to high. An end that has overflowed is infinite.
pub data Interval { low: F64, high: F64 }

// x has to be finite.
pub fn point(x: F64) -> Interval { Interval { low: x, high: x } }

pub fn around(center: F64, radius: F64) -> Interval {
  Interval { low: add_down(center, -radius), high: add_up(center, radius) }
}

pub fn Interval.is_finite(self) -> Bool { @low.is_finite() and @high.is_finite() }

pub fn Interval.contains(self, x: F64) -> Bool { @low <= x <= @high }

// Returns a float near the middle. Halving first keeps the sum from overflowing.
pub fn Interval.middle(self) -> F64 {
  if @low == @high { @low } else { 0.5 * @low + 0.5 * @high }
}

// Returns a distance from the center that reaches both ends.
pub fn Interval.reach_from(self, center: F64) -> F64 {
  max(add_up(@high, -center), add_up(center, -@low))
}

pub fn Interval.hull(self, other: Interval) -> Interval {
  Interval { low: min(@low, other.low), high: max(@high, other.high) }
}

// The two have to overlap, as they do when both contain the same answer.
pub fn Interval.intersect(self, other: Interval) -> Interval {
  Interval { low: max(@low, other.low), high: min(@high, other.high) }
}

pub fn Interval.neg(self) -> Interval { Interval { low: -@high, high: -@low } }

pub fn Interval.add(self, other: Interval) -> Interval {
  Interval { low: add_down(@low, other.low), high: add_up(@high, other.high) }
}

pub fn Interval.sub(self, other: Interval) -> Interval { @add(other.neg()) }

pub fn Interval.scale(self, factor: F64) -> Interval {
  (least, most) = if factor < 0.0 { (@high, @low) } else { (@low, @high) }
  Interval { low: mul_down(least, factor), high: mul_up(most, factor) }
}

pub fn Interval.mul(self, other: Interval) -> Interval {
  @scale(other.low).hull(@scale(other.high))
}

pub fn Interval.square(self) -> Interval {
  nearest = max(0.0, max(@low, -@high))
  farthest = max(-@low, @high)
  Interval { low: mul_down(nearest, nearest), high: mul_up(farthest, farthest) }
}

// Both have to be finite, and the divisor mustn't contain zero.
pub fn Interval.div(self, divisor: Interval) -> Interval {
  (top, bottom) = if divisor.low > 0.0 { (self, divisor) } else { (@neg(), divisor.neg()) }
  Interval {
    low: div_down(top.low, if top.low < 0.0 { bottom.low } else { bottom.high }),
    high: div_up(top.high, if top.high < 0.0 { bottom.high } else { bottom.low }),
  }
}

// The interval mustn't dip below zero.
pub fn Interval.sqrt(self) -> Interval { Interval { low: sqrt_down(@low), high: sqrt_up(@high) } }
