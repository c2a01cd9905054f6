// Straight lines that stand in for curved functions over a range.
//
// A slope only decides how tight a line is. It's chosen with ordinary floats, and the offset is
// then worked out in interval arithmetic for whatever slope that gave.
import ./interval { Interval, point, product }
import ./rounding { add_down, add_up, div_up, mul_down, mul_up, sqrt_down }

// For every t in the range that it was made for, f(t) is in `values`, and equals
// slope * (t - center) plus some number in `offset`.
pub data Line { slope: F64, offset: Interval, values: Interval }

// Multiplies by a number that's only known to be in `factor`.
pub inline fn scaled(range: Interval, center: F64, factor: Interval) -> Line {
  slope = factor.middle()
  tilt = factor.measured_from(slope).mul(range.measured_from(center))
  Line { slope, offset: factor.scale(center).add(tilt), values: range.mul(factor) }
}

// t² is c² + 2c(t - c) + (t - c)².
pub inline fn square(range: Interval, center: F64) -> Line {
  offset = product(center, center).add(range.measured_from(center).square())
  Line { slope: 2.0 * center, offset, values: range.square() }
}

// The range mustn't dip below zero. The line is parallel to the chord, which has the least error.
pub inline fn sqrt(range: Interval, center: F64) -> Line {
  values = range.sqrt()
  if range.high() == 0.0 { return level(values) }
  slope = 1.0 / (values.low() + values.high())

  // The curve bends down, so it's lowest against the line at an end. And for any positive s,
  // sqrt(t) - st is at most 1 / 4s.
  ends = offset_at_ends(range, center, slope, t => t.sqrt())
  peak = add_up(div_up(0.25, slope), mul_up(slope, center))
  Line { slope, offset: Interval(ends.low(), peak), values }
}

// The range mustn't contain zero. The line is parallel to the chord, which has the least error.
pub inline fn reciprocal(range: Interval, center: F64) -> Line {
  if range.low() > 0.0 { return positive_reciprocal(range, center) }
  mirror = positive_reciprocal(range.neg(), -center)
  Line { slope: mirror.slope, offset: mirror.offset.neg(), values: mirror.values.neg() }
}

inline fn positive_reciprocal(range: Interval, center: F64) -> Line {
  values = point(1.0).div(range)
  steepness = values.low() * values.high()
  if not steepness.is_finite() { return level(values) }

  // The curve bends up, so it's highest against the line at an end. And 1/t + st is at least
  // 2 sqrt(s).
  ends = offset_at_ends(range, center, -steepness, t => point(1.0).div(t))
  trough = add_down(2.0 * sqrt_down(steepness), mul_down(-steepness, center))
  Line { slope: -steepness, offset: Interval(trough, ends.high()), values }
}

// Covers sqrt(1 - t²), in a form that keeps its digits when t is close to -1 or 1.
pub inline fn other_leg(t: Interval) -> Interval { point(1.0).sub(t).mul(point(1.0).add(t)).sqrt() }

// sqrt(1 - t²), for a range within -1 to 1. The line is parallel to the chord.
pub inline fn semicircle(range: Interval, center: F64) -> Line {
  (first, last) = (other_leg(point(range.low())), other_leg(point(range.high())))
  values = if range.contains(0.0) {
    Interval(first.hull(last).low(), 1.0)
  } else {
    first.hull(last)
  }

  slope = -(range.low() + range.high()) / (first.high() + last.high())
  if not slope.is_finite() { return level(values) }

  // The curve bends down, so it's lowest against the line at an end. And sqrt(1 - t²) - st is at
  // most sqrt(1 + s²).
  ends = offset_at_ends(range, center, slope, other_leg)
  peak = product(slope, slope).add(point(1.0)).sqrt().add(product(slope, center))
  Line { slope, offset: Interval(ends.low(), peak.high()), values }
}

// The line for when there's no useful slope.
pub inline fn level(values: Interval) -> Line { Line { slope: 0.0, offset: values, values } }

// Covers f(t) - slope * (t - center) at both ends of the range.
inline fn offset_at_ends(
  range: Interval,
  center: F64,
  slope: F64,
  f: fn(Interval) -> Interval,
) -> Interval {
  at_low = f(point(range.low())).sub(point(range.low()).sub(point(center)).scale(slope))
  at_high = f(point(range.high())).sub(point(range.high()).sub(point(center)).scale(slope))
  at_low.hull(at_high)
}
