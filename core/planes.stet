// Planes that stand in for curved functions of two values, as lines do for functions of one.
import ./curves { Line }
import ./interval { Interval, point, product }
import ./rounding { mul_up }

// For every x and y that it was made for, f(x, y) is in `values`, and equals
// a * (x - x's center) + b * (y - y's center) plus some number in `offset`.
pub data Plane { a: F64, b: F64, offset: Interval, values: Interval }

// A slope can overflow, and then the plane only gives its `values`.
pub inline fn Plane.has_finite_slopes(self) -> Bool { @a.is_finite() and @b.is_finite() }

// What a plane needs to know of a value.
pub data Operand { center: F64, range: Interval }

// How far the exact answer can be from the center, on each side.
inline fn Operand.deviation(self) -> Interval { @range.measured_from(@center) }

// Where a plane should touch its function. A center can be outside its range, where the function
// may not even be defined.
pub inline fn Operand.anchor(self) -> F64 {
  if @range.contains(@center) { @center } else { @range.middle() }
}

// The plane for when there are no useful slopes.
pub inline fn level(values: Interval) -> Plane { Plane { a: 0.0, b: 0.0, offset: values, values } }

// The plane for a function that equals a * x + b * y plus some number in `rest`.
pub inline fn tilted(
  a: F64,
  x: Operand,
  b: F64,
  y: Operand,
  rest: Interval,
  values: Interval,
) -> Plane {
  Plane { a, b, offset: product(a, x.center).add(product(b, y.center)).add(rest), values }
}

// The plane for a function of x alone.
pub inline fn of_line(line: Line) -> Plane {
  Plane { a: line.slope, b: 0.0, offset: line.offset, values: line.values }
}

pub inline fn sum(a: F64, x: Operand, b: F64, y: Operand) -> Plane {
  tilted(a, x, b, y, point(0.0), x.range.scale(a).add(y.range.scale(b)))
}

// These two are `sum` with slopes of 1 and ±1, but quicker, since they multiply nothing.

pub inline fn plus(x: Operand, y: Operand) -> Plane {
  offset = point(x.center).add(point(y.center))
  Plane { a: 1.0, b: 1.0, offset, values: x.range.add(y.range) }
}

pub inline fn minus(x: Operand, y: Operand) -> Plane {
  offset = point(x.center).sub(point(y.center))
  Plane { a: 1.0, b: -1.0, offset, values: x.range.sub(y.range) }
}

// (x0 + dx)(y0 + dy) is y0 dx + x0 dy + (x0 y0 + dx dy).
pub inline fn times(x: Operand, y: Operand) -> Plane {
  cross = x.deviation().mul(y.deviation())
  offset = product(x.center, y.center).add(cross)
  Plane { a: y.center, b: x.center, offset, values: x.range.mul(y.range) }
}

// x / y, where y's range doesn't contain zero. It goes by the two ranges alone, which is quick, but
// leaves some error where x and y grow together. `ratio` is for when that matters.
pub inline fn quotient(x: Operand, y: Operand) -> Plane {
  values = x.range.div(y.range)
  inverse = curves.reciprocal(y.range, y.center)
  (a, b) = (inverse.offset.middle(), x.center * inverse.slope)
  if not a.is_finite() or not b.is_finite() { return Plane { a, b, offset: values, values } }

  // x / y is x0 / y + dx / y. The first part follows the reciprocal's line, apart from the rounding
  // of b, and the second is a dx, apart from how far 1 / y is from a.
  rounding = product(x.center, inverse.slope).sub(point(b)).mul(y.deviation())
  cross = x.deviation().mul(inverse.values.sub(point(a)))
  Plane { a, b, offset: inverse.offset.scale(x.center).add(rounding.add(cross)), values }
}

// The smaller of two values is the larger in a mirror. Only these three methods tell them apart,
// and the rest of the code is written for the larger.
pub type Extreme = smaller | larger

// Mirrors a range if need be, so that the wanted side is its high one. Doing it again undoes that.
pub inline fn Extreme.facing(self, range: Interval) -> Interval {
  match self {
    :smaller => range.neg()
    :larger => range
  }
}

// From zero to this far on the wanted side. `facing` would turn the zero into -0.0.
pub inline fn Extreme.from_zero(self, reach: F64) -> Interval {
  match self {
    :smaller => Interval(-reach, 0.0)
    :larger => Interval(0.0, reach)
  }
}

// Whether the range reaches the unwanted side of zero. `facing` would tell, but it loads both ends
// at once, which stalls on a value that has just been copied.
pub inline fn Extreme.is_past_zero(self, range: Interval) -> Bool {
  match self {
    :smaller => range.high() > 0.0
    :larger => range.low() < 0.0
  }
}

// The smaller or the larger of x and y, when either can be. Each one's lead is above zero, and is
// at least the most that it can beat the other by. The plane is parallel to the chord across the
// kink.
pub inline fn crossing(
  extreme: Extreme,
  x: Operand,
  x_lead: F64,
  y: Operand,
  y_lead: F64,
) -> Plane {
  claim result.a.is_finite() and result.b.is_finite()
  claim if x.range.is_finite() and y.range.is_finite() { result.values.is_finite() }

  (first, second) = (extreme.facing(x.range), extreme.facing(y.range))
  values = extreme.facing(Interval(first.intersect(second).low(), first.hull(second).high()))

  // The first share is at least a half, so the subtraction is exact and the slopes add up to 1.
  // That's what lets whatever x and y have in common through whole.
  major = 1.0 / (1.0 + min(x_lead, y_lead) / max(x_lead, y_lead))
  (a, b) = if x_lead >= y_lead { (major, 1.0 - major) } else { (1.0 - major, major) }

  // There are no shares if both leads have overflowed.
  if not a.is_finite() or not b.is_finite() { return level(values) }

  // x is b (x - y) from a x + b y, and y is a (y - x) from it.
  kink = max(mul_up(b, x_lead), mul_up(a, y_lead))
  tilted(a, x, b, y, extreme.from_zero(kink), values)
}

// In these two, `range_of(a, b)` has to cover a * x + b * y. Where that knows that x and y grow
// together, the plane has next to no error, however much they grow.

// x / y, where y's range is above zero. A joint needs an error of scale to drop out, so it pays for
// the extra merge of terms that `range_of` takes. `quotient` doesn't, and gives other bits.
pub inline fn ratio(x: Operand, y: Operand, range_of: fn(F64, F64) -> Interval) -> Plane {
  plain = x.range.div(y.range)
  a = 1.0 / y.anchor()
  b = -(x.anchor() * a) * a
  if not a.is_finite() or not b.is_finite() { return level(plain) }

  // x / y is -b / a + excess / growth, in which the excess is about 0 and the growth about 1.
  (base, excess, growth) = (point(-b).div(point(a)), range_of(a, b), y.range.scale(a))
  if not (excess.is_finite() and growth.is_finite() and growth.low() > 0.0) { return level(plain) }
  change = excess.div(growth).intersect(plain.sub(base))
  rest = base.add(change.mul(point(1.0).sub(growth)))
  tilted(a, x, b, y, rest, plain.intersect(base.add(change)))
}

// How far the point (x, y) is from the origin.
pub inline fn distance(x: Operand, y: Operand, range_of: fn(F64, F64) -> Interval) -> Plane {
  plain = hypot(x.range, y.range)
  radius = x.anchor().hypot(y.anchor())
  (a, b) = (x.anchor() / radius, y.anchor() / radius)
  if not (radius.is_finite() and a.is_finite() and b.is_finite()) { return level(plain) }

  // These are the point's coordinates along and across the heading (a, b), times its length.
  (along, across) = (range_of(a, b), range_of(-b, a))
  if not along.is_finite() or not across.is_finite() { return level(plain) }
  turned = hypot(along, across)
  if not turned.is_finite() { return level(plain) }
  length = hypot(point(a), point(b))
  values = plain.intersect(turned.div(length))

  // A hypotenuse is longer than its leg, and most so when that leg is least.
  least = point(along.low())
  beyond = Interval(0.0, hypot(least, across).sub(least).high())
  tilted(a, x, b, y, beyond.add(values.mul(point(1.0).sub(length))), values)
}

// Covers sqrt(x² + y²), for finite x and y.
simd fn hypot(x: Interval, y: Interval) -> Interval {
  (run, rise) = (magnitudes(x), magnitudes(y))
  hypot_at(run.low(), rise.low()).hull(hypot_at(run.high(), rise.high()))
}

inline fn magnitudes(x: Interval) -> Interval {
  Interval(max(0.0, max(x.low(), -x.high())), max(-x.low(), x.high()))
}

// Neither leg is negative. Dividing by the longer keeps the squares from overflowing or
// underflowing.
inline fn hypot_at(run: F64, rise: F64) -> Interval {
  (longer, shorter) = (max(run, rise), min(run, rise))
  if shorter == 0.0 { return point(longer) }
  point(shorter).div(point(longer)).square().add(point(1.0)).sqrt().scale(longer)
}
