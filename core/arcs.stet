// Angles in radians, with lines that stand in for arcsine and arccosine, and a plane for direction.
//
// These rely on the standard library's promise that `atan2` is within two units in the last place.
// It promises nothing of its `asin` and `acos`, so those aren't used.
import math { pi }
import ./curves { Line, level, other_leg }
import ./interval { Interval, around, point }
import ./planes { Operand, Plane }

// Covers the true pi, which is just above the float.
const half_turn = Interval(pi, pi.nextafter(4.0))
const quarter_turn = half_turn.scale(0.5)

pub const degrees_per_radian = point(180.0).div(half_turn)

// The range has to be within -1 to 1. The line is parallel to the chord, whose slope is finite even
// if the range ends where the curve is vertical.
pub simd fn asin(range: Interval, center: F64) -> Line {
  (first, last) = (asin_at(range.low()), asin_at(range.high()))
  values = first.hull(last)
  if range.low() == range.high() { return level(values) }
  slope = (last.middle() - first.middle()) / range.width()
  var offset = offset_at(point(range.low()), first, center, slope)
    .hull(offset_at(point(range.high()), last, center, slope))

  // The curve is furthest from the line at an end, or where the two are parallel. Its own slope is
  // 1 / sqrt(1 - t²), which is never below 1.
  if slope > 1.0 {
    parallel =
      point(slope).sub(point(1.0)).mul(point(slope).add(point(1.0))).sqrt().div(point(slope))
    for candidate in [parallel, parallel.neg()] {
      if candidate.high() < range.low() or candidate.low() > range.high() { continue }
      t = candidate.intersect(range)
      offset = offset.hull(offset_at(t, asin_at(t.low()).hull(asin_at(t.high())), center, slope))
    }
  }

  Line { slope, offset, values }
}

// It's a quarter turn less the arcsine. Its values are worked out afresh, since subtracting would
// lose a small angle's digits, and take it below zero.
pub simd fn acos(range: Interval, center: F64) -> Line {
  claim not result.values.low() < 0.0

  mirror = asin(range, center)
  values = acos_at(range.low()).hull(acos_at(range.high()))
  Line { slope: -mirror.slope, offset: quarter_turn.sub(mirror.offset), values }
}

inline fn offset_at(t: Interval, angle: Interval, center: F64, slope: F64) -> Interval {
  angle.sub(t.measured_from(center).scale(slope))
}

simd fn asin_at(t: F64) -> Interval {
  x = other_leg(point(t))
  angle = upper_angle(x.low(), t.abs()).hull(upper_angle(x.high(), t.abs()))
  if t < 0.0 { angle.neg() } else { angle }
}

simd fn acos_at(t: F64) -> Interval {
  y = other_leg(point(t))
  upper_angle(t, y.low()).hull(upper_angle(t, y.high()))
}

// The two ranges mustn't both contain zero. `range_of(a, b)` has to cover a * x + b * y. Where that
// knows that x and y grow together, the plane has next to no error, however much they grow.
pub inline fn direction(x: Operand, y: Operand, range_of: fn(F64, F64) -> Interval) -> Plane {
  points_back = x.range.high() < 0.0 and y.range.contains(0.0)
  values = at_corners(x.range, y.range, (s, t) => {
    placed(upper_angle(s, t.abs()), is_below: t < 0.0, points_back: points_back)
  })

  (x0, y0) = (x.anchor(), y.anchor())
  radius = x0.hypot(y0)
  (a, b) = (-y0 / radius / radius, x0 / radius / radius)
  if not a.is_finite() or not b.is_finite() { return planes.level(values) }

  // These are the point's coordinates along and across the heading (b, -a), which are about 1
  // and 0.
  (along, across) = (range_of(b, -a), range_of(a, b))
  if not (along.is_finite() and across.is_finite() and along.low() > 0.0) {
    return planes.level(values)
  }

  // The direction is that heading's plus atan(q), where q is across / along. Now q is
  // across + q(1 - along), and atan(q) is between q and q - q³ / 3.
  heading = placed(upper_angle(b, a.abs()), is_below: y0 < 0.0, points_back: points_back)
  q = narrow_tangent(across.div(along), values.sub(heading))
  bend = q.mul(q.square()).div(point(-3.0)).hull(point(0.0))
  planes.tilted(a, x, b, y, heading.add(q.mul(point(1.0).sub(along)).add(bend)), values)
}

// Narrows an angle's tangent by what's known of the angle, which lets a wide direction keep its
// terms. A cosine is at least 1 - t² / 2, so while that's positive, tan(t) is between t and t over
// that.
inline fn narrow_tangent(tangent: Interval, angle: Interval) -> Interval {
  cosine = point(1.0).sub(angle.square().scale(0.5)).hull(point(1.0))
  if cosine.low() > 0.0 { tangent.intersect(angle.div(cosine)) } else { tangent }
}

// Covers f at each corner of a box. A box's directions are furthest apart at two of those.
inline fn at_corners(x: Interval, y: Interval, f: fn(F64, F64) -> Interval) -> Interval {
  at_bottom = f(x.low(), y.low()).hull(f(x.high(), y.low()))
  at_bottom.hull(f(x.low(), y.high())).hull(f(x.high(), y.high()))
}

// Returns a point's direction, given that of the point or its mirror image above the x axis. If its
// bounds point straight back, angles carry on past pi, and don't jump to -pi.
inline fn placed(upper: Interval, is_below: Bool, points_back: Bool) -> Interval {
  if not is_below { return upper }
  if points_back { half_turn.scale(2.0).sub(upper) } else { upper.neg() }
}

const smallest_float = 5e-324

// Covers the direction, from 0 to pi, of a point that's neither below the x axis nor the origin.
simd fn upper_angle(x: F64, y: F64) -> Interval {
  claim not result.low() < 0.0

  if x == 0.0 { return quarter_turn }
  if y == 0.0 {
    return if x > 0.0 { point(0.0) } else { half_turn }
  }

  covering(y.atan2(x))
}

// Covers the true angle, from 0 to pi, allowing twice the error that the library promises.
inline fn covering(estimate: F64) -> Interval {
  last_place = max(F64.epsilon() * estimate, smallest_float)
  around(estimate, 4.0 * last_place).intersect(Interval(0.0, half_turn.high()))
}
