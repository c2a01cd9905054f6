// The package as it was before it was tuned, less its claims. The files in this folder are the
// reference that same.tests compares the package with, bit for bit, so they share none of its
// arithmetic. To change an answer on purpose, change it here first.
import clock
import math { pi }
import ../../core/bounds
import ./curves { Line }
import ./interval { Interval, around, point }
import ./rounding { add_up }
import ./terms { Draft, Terms, no_terms }
import ./waves { Wave }

pub type Bounds = bounds.Bounds
pub type Term = terms.Term
pub type TermLimit = terms.TermLimit

// An operation whose result would have more terms than this condenses the smallest.
pub const max_terms = terms.max_terms

pub table Refusal    | reason: Str {
  division_by_zero   | "the divisor's range includes zero"
  negative_root      | "the range under a square root dips below zero"
  not_finite         | "a number is NaN or infinite"
  negative_tolerance | "a tolerance is negative"
  reversed_limits    | "a lower limit is above its upper limit"
  overflow           | "the result's bounds are too large for a float"
  wrong_workspace    | "a value came from another workspace"
}

// For every choice of dimensions there's one setting of all the symbols at which each value's
// center and terms add up to its exact answer.
pub type Affine {
  pub readonly center: F64,
  noise: Terms,
  // This holds the exact answer too. It's often tighter than the terms are after a curved step: it
  // knows that a square isn't negative, for one.
  range: Interval,
  workspace: Int,
}

// Returns bounds on the exact answer, for any choice of dimensions within tolerance.
pub fn Affine.bounds(self) -> Bounds {
  // Adding zero turns a -0.0 from rounding down into 0.0.
  Bounds { low: @range.low + 0.0, high: @range.high + 0.0 }
}

// Returns the value's terms, oldest symbol first.
pub fn Affine.terms(self) -> List<Term> { @noise.list() }

// Returns how far a dimension's tolerance moves this value, to each side, which shows the
// tolerances that are worth tightening. It's an estimate, and not a bound, since it leaves out
// whatever was approximated or condensed.
pub fn Affine.swing_from(self, dimension: Affine) -> F64 fails Refusal {
  if dimension.workspace != @workspace { fail :wrong_workspace }
  @noise.magnitude_on(dimension.noise)
}

// How far the exact answer can be from the center, on each side.
fn Affine.deviation(self) -> Interval { @range.sub(point(@center)) }

// Hands out noise symbols, and does the arithmetic that needs them. It can't be copied, since two
// copies would give one symbol to unrelated errors.
pub unique type Workspace { id: Int, next_symbol: Int, draft: Draft }

pub fn Workspace.new() -> Workspace {
  Workspace { id: clock.random_id(Int.max_value()), next_symbol: 0, draft: Draft() }
}

// Returns exactly this float. For a number that no float holds, use `near`.
pub fn Workspace.constant(self, x: F64) -> Affine fails Refusal {
  if not x.is_finite() { fail :not_finite }
  Affine { center: x, noise: no_terms, range: point(x), workspace: @id }
}

// Returns a new dimension, nominal ± tolerance, whose error is independent of every other.
pub fn Workspace.dimension(edit self, nominal: F64, tolerance: F64) -> Affine fails Refusal {
  if not nominal.is_finite() or not tolerance.is_finite() { fail :not_finite }
  if tolerance < 0.0 { fail :negative_tolerance }
  range = around(nominal, tolerance)
  if not range.is_finite() { fail :overflow }
  noise = Terms.single(@fresh_symbol(), tolerance)
  Affine { center: nominal, noise, range, workspace: @id }
}

// Returns a new dimension that's given by its limits, as a fit is.
pub fn Workspace.between(edit self, low: F64, high: F64) -> Affine fails Refusal {
  if not low.is_finite() or not high.is_finite() { fail :not_finite }
  if low > high { fail :reversed_limits }
  @spanning(Interval { low, high })
}

// Returns a value that covers every number that rounds to x, such as the true 0.1 or pi.
pub fn Workspace.near(edit self, x: F64) -> Affine fails Refusal {
  if not x.is_finite() { fail :not_finite }
  @spanning(Interval { low: x.nextafter(-F64.infinity()), high: x.nextafter(F64.infinity()) })
}

pub fn Workspace.add(edit self, x: Affine, y: Affine) -> Affine fails Refusal {
  @check_owns(x)
  @check_owns(y)
  offset = point(x.center).add(point(y.center))
  @combine(1.0, x.noise, 1.0, y.noise, offset, x.range.add(y.range))
}

pub fn Workspace.sub(edit self, x: Affine, y: Affine) -> Affine fails Refusal {
  @check_owns(x)
  @check_owns(y)
  offset = point(x.center).sub(point(y.center))
  @combine(1.0, x.noise, -1.0, y.noise, offset, x.range.sub(y.range))
}

pub fn Workspace.neg(edit self, x: Affine) -> Affine fails Refusal {
  @check_owns(x)
  @follow(x, Line { slope: -1.0, offset: point(-x.center), values: x.range.neg() })
}

// To multiply a value by itself, use `square`, which knows that the result isn't negative.
pub fn Workspace.mul(edit self, x: Affine, y: Affine) -> Affine fails Refusal {
  @check_owns(x)
  @check_owns(y)

  // (x0 + dx)(y0 + dy) is y0 dx + x0 dy + (x0 y0 + dx dy).
  offset = point(x.center).scale(y.center).add(x.deviation().mul(y.deviation()))
  @combine(y.center, x.noise, x.center, y.noise, offset, x.range.mul(y.range))
}

pub fn Workspace.square(edit self, x: Affine) -> Affine fails Refusal {
  @check_owns(x)
  @follow(x, curves.square(x.range, x.center))
}

// Refuses a divisor whose bounds include zero, even at one end.
pub fn Workspace.div(edit self, x: Affine, y: Affine) -> Affine fails Refusal {
  @check_owns(x)
  @check_owns(y)
  if y.range.contains(0.0) { fail :division_by_zero }

  enclosure = x.range.div(y.range)
  inverse = curves.reciprocal(y.range, y.center)
  a = inverse.offset.middle()
  b = x.center * inverse.slope
  if not a.is_finite() or not b.is_finite() { return @spanning(enclosure) }

  // x / y is x0 / y + dx / y. The first part follows the reciprocal's line, apart from the rounding
  // of b, and the second is a dx, apart from how far 1 / y is from a.
  rounding = point(x.center).scale(inverse.slope).sub(point(b)).mul(y.deviation())
  cross = x.deviation().mul(inverse.values.sub(point(a)))
  offset = inverse.offset.scale(x.center).add(rounding.add(cross))
  @combine(a, x.noise, b, y.noise, offset, enclosure)
}

// Refuses a value whose bounds dip below zero. They may end at zero.
pub fn Workspace.sqrt(edit self, x: Affine) -> Affine fails Refusal {
  @check_owns(x)
  if x.range.low < 0.0 { fail :negative_root }
  @follow(x, curves.sqrt(x.range, x.center))
}

pub fn Workspace.sin(edit self, radians: Affine) -> Affine fails Refusal {
  @check_owns(radians)
  @follow(radians, Wave.sine.line(radians.range, radians.center))
}

pub fn Workspace.cos(edit self, radians: Affine) -> Affine fails Refusal {
  @check_owns(radians)
  @follow(radians, Wave.cosine.line(radians.range, radians.center))
}

// Converts an angle, and allows for the error in the float that stands for pi / 180.
pub fn Workspace.to_radians(edit self, degrees: Affine) -> Affine fails Refusal {
  one_degree = @near(pi / 180.0)
  @mul(degrees, one_degree)
}

// Returns x with at most `limit` terms, by moving the smallest onto one fresh symbol. Its bounds
// stay the same, but the errors that were moved no longer cancel.
pub fn Workspace.condense(edit self, x: Affine, limit: TermLimit) -> Affine fails Refusal {
  @check_owns(x)
  if x.noise.size <= limit { return x }

  // Multiplying by 1 is exact, so there's no error to carry.
  _ = @draft.combine(1.0, x.noise, 0.0, no_terms)
  fresh = @fresh_symbol()
  Affine { ..x, noise: @draft.finish(0.0, fresh, limit) }
}

fn Workspace.check_owns(self, x: Affine) fails Refusal {
  if x.workspace != @id { fail :wrong_workspace }
}

fn Workspace.fresh_symbol(edit self) -> Int {
  @next_symbol += 1
  @next_symbol - 1
}

// Returns a value of which nothing is known but its range.
fn Workspace.spanning(edit self, range: Interval) -> Affine fails Refusal {
  if not range.is_finite() { fail :overflow }
  center = range.middle()
  noise = Terms.single(@fresh_symbol(), range.reach_from(center))
  Affine { center, noise, range, workspace: @id }
}

fn Workspace.follow(edit self, x: Affine, line: Line) -> Affine fails Refusal {
  @combine(line.slope, x.noise, 0.0, no_terms, line.offset, line.values)
}

// Terms are kept only while they're well short of overflowing, which leaves room to round their sum
// up when they're condensed.
const max_radius = F64.max_value() / 2.0

// Every operation ends here. Its exact answer has to be in `enclosure`, and has to equal
// a * x + b * y plus some number in `offset`.
fn Workspace.combine(
  edit self,
  a: F64,
  x: Terms,
  b: F64,
  y: Terms,
  offset: Interval,
  enclosure: Interval,
) -> Affine fails Refusal {
  if not offset.is_finite() { return @spanning(enclosure) }

  center = offset.middle()
  error = add_up(offset.reach_from(center), @draft.combine(a, x, b, y))
  radius = add_up(@draft.radius, error)
  if radius.is_nan() or radius > max_radius { return @spanning(enclosure) }

  range = enclosure.intersect(around(center, radius))
  if not range.is_finite() { fail :overflow }

  // If the error alone covers the whole range, the terms would only widen what follows.
  if 2.0 * error >= range.high - range.low { return @spanning(range) }

  fresh = @fresh_symbol()
  Affine { center, noise: @draft.finish(error, fresh, max_terms), range, workspace: @id }
}
