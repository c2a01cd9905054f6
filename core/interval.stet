// Plain interval arithmetic, rounded outward. Everything about an operation that isn't a term is
// worked out with these, so its rounding errors are accounted for by construction.
//
// It's all inline, so that an interval stays in one vector register inside a `simd fn`.
import ./rounding {
  add_up, div_up, greater, lesser, mul_down, mul_magnitudes, mul_up, mul_up_unless_tiny, sqrt_down,
  sqrt_up, underflow_margin,
}

// The real numbers from low to high. An end that has overflowed is infinite.
pub type Interval {
  // These are -low and high. Both round upward, so one vector instruction serves the two.
  ends: [F64; 2],
}

pub inline fn Interval.new(low: F64, high: F64) -> Interval {
  claim identical(result.low(), low) and identical(result.high(), high)

  Interval { ends: [-low, high] }
}

pub inline fn Interval.low(self) -> F64 { -@ends[0] }

pub inline fn Interval.high(self) -> F64 { @ends[1] }

// Makes each end of an interval from that end of a and of b.
inline fn endwise(a: [F64; 2], b: [F64; 2], f: fn(F64, F64) -> F64) -> Interval {
  var ends = [0.0; 2]
  for k in 0..2 { ends[k] = f(a[k], b[k]) }
  Interval { ends }
}

// x has to be finite.
pub inline fn point(x: F64) -> Interval { Interval(x, x) }

pub inline fn around(center: F64, radius: F64) -> Interval {
  endwise(point(center).ends, [radius; 2], add_up)
}

pub inline fn Interval.is_finite(self) -> Bool { @ends[0].is_finite() and @ends[1].is_finite() }

pub inline fn Interval.contains(self, x: F64) -> Bool { @low() <= x <= @high() }

// Rounds to nearest.
pub inline fn Interval.width(self) -> F64 { @ends[1] + @ends[0] }

// Whether both ends are strictly inside center ± radius, even when that's rounded to nearest.
pub inline fn Interval.is_inside(self, center: F64, radius: F64) -> Bool {
  @ends[0] < radius - center and @ends[1] < radius + center
}

// Returns a float near the middle. Halving first keeps the sum from overflowing.
pub inline fn Interval.middle(self) -> F64 {
  claim if @is_finite() { result.is_finite() }

  proof halves_fit(@low(), @high())
  halfway = 0.5 * @low() + 0.5 * @high()
  if @low() == @high() { @low() } else { halfway }
}

proof fn halves_fit(a: F64, b: F64) {
  claim if a.is_finite() and b.is_finite() { (0.5 * a + 0.5 * b).is_finite() }

  if a.is_finite() and b.is_finite() {
    (least, most) = (0.5 * -F64.max_value(), 0.5 * F64.max_value())
    prove least <= 0.5 * a <= most and least <= 0.5 * b <= most
    prove least + 0.5 * b <= 0.5 * a + 0.5 * b <= most + 0.5 * b
    prove least + least <= least + 0.5 * b and most + 0.5 * b <= most + most
  }
}

// Returns a distance from the center that reaches both ends.
pub inline fn Interval.reach_from(self, center: F64) -> F64 {
  claim if @is_finite() and center.is_finite() { not result.is_nan() }

  ends = @sub(point(center)).ends
  max(ends[0], ends[1])
}

// Returns `middle` and the reach from it, or none if the interval isn't finite.
pub inline fn Interval.center_and_reach(self) -> (F64, F64)? {
  claim if result is some((middle, _)) { middle.is_finite() }

  // An interval that's narrow for its distance from zero needs no care over rounding.
  center = 0.5 * (@ends[1] - @ends[0])
  reach = greater(@ends[0] + center, @ends[1] - center)
  if reach.abs() + underflow_margin < 0.5 * center.abs() { return (center, reach) }

  if @is_finite() { (@middle(), @reach_from(@middle())) } else { none }
}

// Subtracts a center. That's exact for ends within a factor of two of it, by Sterbenz's lemma.
pub inline fn Interval.measured_from(self, center: F64) -> Interval {
  near = endwise(@ends, point(-center).ends, (end, shift) => end + shift)
  sizes = endwise(near.ends, near.ends, (end, _) => end.abs()).ends
  if greater(sizes[0], sizes[1]) < 0.5 * center.abs() { return near }
  @sub(point(center))
}

pub inline fn Interval.hull(self, other: Interval) -> Interval { endwise(@ends, other.ends, max) }

// The two have to overlap, as they do when both contain the same answer.
pub inline fn Interval.intersect(self, other: Interval) -> Interval {
  endwise(@ends, other.ends, min)
}

pub inline fn Interval.neg(self) -> Interval { Interval { ends: [@ends[1], @ends[0]] } }

pub inline fn Interval.add(self, other: Interval) -> Interval { endwise(@ends, other.ends, add_up) }

pub inline fn Interval.sub(self, other: Interval) -> Interval { @add(other.neg()) }

// Covers a * b.
pub inline fn product(a: F64, b: F64) -> Interval {
  if (a * b).abs() > underflow_margin { return endwise(point(a).ends, [b; 2], mul_up_unless_tiny) }
  endwise(point(a).ends, [b; 2], mul_up)
}

pub inline fn Interval.scale(self, factor: F64) -> Interval {
  (ends, size) = (if factor < 0.0 { @neg().ends } else { @ends }, factor.abs())
  if lesser(@ends[0].abs(), @ends[1].abs()) * size > underflow_margin {
    return endwise(ends, [size; 2], mul_up_unless_tiny)
  }

  endwise(ends, [size; 2], mul_up)
}

// Scales by each end of the other, in four lanes, and takes the hull.
pub inline fn Interval.mul(self, other: Interval) -> Interval {
  ends = [@ends[0], @ends[1], @ends[0], @ends[1]]
  mirrored = [@ends[1], @ends[0], @ends[1], @ends[0]]
  factors = [other.low(), other.low(), other.high(), other.high()]
  var a = [0.0; 4], b = [0.0; 4], scaled = [0.0; 4], tiny: u8 = 0
  for k in 0..4 {
    a[k] = if factors[k] < 0.0 { mirrored[k] } else { ends[k] }
  }

  for k in 0..4 { b[k] = factors[k].abs() }
  for k in 0..4 {
    tiny |= if (a[k] * b[k]).abs() > underflow_margin { 0 } else { u8(1) << k }
  }

  if tiny == 0 {
    for k in 0..4 { scaled[k] = mul_up_unless_tiny(a[k], b[k]) }
    return endwise([scaled[0], scaled[1]], [scaled[2], scaled[3]], greater)
  }

  for k in 0..4 { scaled[k] = mul_up(a[k], b[k]) }
  endwise([scaled[0], scaled[1]], [scaled[2], scaled[3]], max)
}

pub inline fn Interval.square(self) -> Interval {
  nearest = greater(-lesser(@ends[0], @ends[1]), 0.0)
  farthest = greater(@ends[0], @ends[1])
  if nearest * nearest > underflow_margin {
    return endwise([-nearest, farthest], [nearest, farthest], mul_up_unless_tiny)
  }

  Interval(
    if nearest > 0.0 { mul_down(nearest, nearest) } else { -0.0 },
    mul_magnitudes(farthest, farthest),
  )
}

// Both have to be finite, and the divisor mustn't contain zero.
pub inline fn Interval.div(self, divisor: Interval) -> Interval {
  (top, bottom) = if divisor.low() > 0.0 { (self, divisor) } else { (@neg(), divisor.neg()) }
  endwise(top.ends, top.ends, (end, _) => {
    div_up(end, if end > 0.0 { bottom.low() } else { bottom.high() })
  })
}

// The interval mustn't dip below zero.
pub inline fn Interval.sqrt(self) -> Interval { Interval(sqrt_down(@low()), sqrt_up(@high())) }
