// Plain interval arithmetic, rounded outward. Everything about an operation that isn't a term is
// worked out with these, so its rounding errors are accounted for by construction.
//
// It's all inline, so that an interval stays in one vector register inside a `simd fn`.
import ./rounding { add_up, div_up, mul_up, sqrt_down, sqrt_up }

// The real numbers from low to high. An end that has overflowed is infinite.
pub type Interval {
  // These are -low and high. Both round upward, so one vector instruction serves the two.
  ends: [F64; 2],
}

pub inline fn Interval.new(low: F64, high: F64) -> Interval { Interval { ends: [-low, high] } }

pub inline fn Interval.low(self) -> F64 { -@ends[0] }

pub inline fn Interval.high(self) -> F64 { @ends[1] }

// Makes each end of an interval from that end of a and of b.
inline fn endwise(a: [F64; 2], b: [F64; 2], f: fn(F64, F64) -> F64) -> Interval {
  var ends = [0.0; 2]
  for k in 0..2 { ends[k] = f(a[k], b[k]) }
  Interval { ends }
}

// x has to be finite.
pub inline fn point(x: F64) -> Interval { Interval(x, x) }

pub inline fn around(center: F64, radius: F64) -> Interval {
  endwise(point(center).ends, [radius; 2], add_up)
}

pub inline fn Interval.is_finite(self) -> Bool { @ends[0].is_finite() and @ends[1].is_finite() }

pub inline fn Interval.contains(self, x: F64) -> Bool { @low() <= x <= @high() }

// Rounds to nearest.
pub inline fn Interval.width(self) -> F64 { @ends[1] + @ends[0] }

// Returns a float near the middle. Halving first keeps the sum from overflowing.
pub inline fn Interval.middle(self) -> F64 {
  halfway = 0.5 * @low() + 0.5 * @high()
  if @low() == @high() { @low() } else { halfway }
}

// Returns a distance from the center that reaches both ends.
pub inline fn Interval.reach_from(self, center: F64) -> F64 {
  reach = @sub(point(center))
  reach.hull(reach.neg()).ends[0]
}

pub inline fn Interval.hull(self, other: Interval) -> Interval { endwise(@ends, other.ends, max) }

// The two have to overlap, as they do when both contain the same answer.
pub inline fn Interval.intersect(self, other: Interval) -> Interval {
  endwise(@ends, other.ends, min)
}

pub inline fn Interval.neg(self) -> Interval { Interval { ends: [@ends[1], @ends[0]] } }

pub inline fn Interval.add(self, other: Interval) -> Interval { endwise(@ends, other.ends, add_up) }

pub inline fn Interval.sub(self, other: Interval) -> Interval { @add(other.neg()) }

pub inline fn Interval.scale(self, factor: F64) -> Interval {
  Interval { ends: scale_ends(@ends, @neg().ends, [factor; 2]) }
}

pub inline fn Interval.mul(self, other: Interval) -> Interval {
  (p, q, low, high) = (@ends[0], @ends[1], other.low(), other.high())
  ends = scale_ends([p, q, p, q], [q, p, q, p], [low, low, high, high])
  endwise([ends[0], ends[1]], [ends[2], ends[3]], max)
}

// A negative factor makes an interval's ends change places, so it takes the mirrored one.
inline fn scale_ends<n>(ends: [F64; n], mirrored: [F64; n], factors: [F64; n]) -> [F64; n] {
  var scaled = [0.0; n]
  for k in 0..n {
    scaled[k] = mul_up(if factors[k] < 0.0 { mirrored[k] } else { ends[k] }, factors[k].abs())
  }

  scaled
}

pub inline fn Interval.square(self) -> Interval {
  nearest = max(0.0, max(@low(), -@high()))
  farthest = max(-@low(), @high())
  endwise([-nearest, farthest], [nearest, farthest], mul_up)
}

// Both have to be finite, and the divisor mustn't contain zero.
pub inline fn Interval.div(self, divisor: Interval) -> Interval {
  (top, bottom) = if divisor.low() > 0.0 { (self, divisor) } else { (@neg(), divisor.neg()) }
  endwise(top.ends, top.ends, (end, _) => {
    div_up(end, if end > 0.0 { bottom.low() } else { bottom.high() })
  })
}

// The interval mustn't dip below zero.
pub inline fn Interval.sqrt(self) -> Interval { Interval(sqrt_down(@low()), sqrt_up(@high())) }
