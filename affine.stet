// Affine arithmetic: numbers that put safe bounds on how tolerances add up.
//
// A value is a center plus a sum of terms. Each term is a coefficient times a noise symbol, which
// stands for one unknown number from -1 to 1. Values that depend on the same dimension share its
// symbol, so its error can cancel. Whatever an operation loses by approximating or rounding goes
// into one more term, on a fresh symbol.
//
// The calls are here, in joint.stet and in extremes.stet. specs.stet defines what their claims say.

pub module

must only panic explicitly

import math { pi }
import ./core/arcs
import ./core/bounds
import ./core/curves { Line }
import ./core/identity { Identity }
import ./core/interval { Interval, around, point }
import ./core/limits
import ./core/planes { Extreme, Operand, Plane }
import ./core/rounding { add_magnitudes }
import ./core/terms {
  Draft, Slots, Tally, Terms, goes_before, is_list_of, is_opposite, no_terms, copying_is_exact,
}
import ./core/waves { Samples, Wave }

part extremes, joint, specs

pub type Bounds = bounds.Bounds
pub type Places = bounds.Places
pub type Term = terms.Term
pub type TermLimit = limits.TermLimit

// An operation whose result would have more terms than this condenses the smallest.
pub const max_terms = limits.max_terms

pub table Refusal    | reason: Str {
  division_by_zero   | "the divisor's range includes zero"
  negative_root      | "the range under a square root dips below zero"
  not_finite         | "a number is NaN or infinite"
  negative_tolerance | "a tolerance is negative"
  reversed_limits    | "a lower limit is above its upper limit"
  overflow           | "the result's bounds are too large for a float"
  wrong_workspace    | "a value came from another workspace"
  outside_domain     | "the range of a sine or a cosine goes below -1 or above 1"
  no_direction       | "a point's range includes the origin, which has no direction"
  cannot_assemble    | "the links may not meet, for some dimensions within tolerance"
}

pub Refusal is Shown {
  fn text(self) -> Text { @reason }
}

// For every choice of dimensions there's one setting of all the symbols at which each value's
// center and terms add up to its exact answer.
pub type Affine {
  pub readonly center: F64,
  slots: Slots,
  tally: Tally,
  // This holds the exact answer too. It's often tighter than the terms are after a curved step: it
  // knows that a square isn't negative, for one.
  range: Interval,
  workspace: Int,
  // How many symbols its workspace had handed out by the time that it was made.
  horizon: Int,
}
  claim @range.low().is_finite() and @range.high().is_finite() and @range.low() <= @range.high()
  claim @center.is_finite() and @slots.hold(@tally.size)
  claim every symbol: Int { symbol < @horizon or @slots.on(@tally.size, symbol) == 0.0 }

pub Affine is Shown {
  fn text(self) -> Text { "{@bounds()}" }
}

// Returns bounds on the exact answer, for any choice of dimensions within tolerance.
pub fn Affine.bounds(self) -> Bounds {
  claim result.low.is_finite() and result.high.is_finite() and result.low <= result.high
  claim result.low == @range.low() and result.high == @range.high()

  // Adding zero turns a -0.0 from rounding down into 0.0.
  Bounds { low: @range.low() + 0.0, high: @range.high() + 0.0 }
}

// Returns the value's terms, oldest symbol first.
pub fn Affine.terms(self) -> List<Term> {
  claim result.size == @tally.size <= max_terms and is_list_of(result, @noise())

  @noise().list()
}

// Returns how far a dimension's tolerance moves this value, to each side, which shows the
// tolerances that are worth tightening. It's an estimate, and not a bound, since it leaves out
// whatever was approximated or condensed.
pub fn Affine.swing_from(self, dimension: Affine) -> F64 fails Refusal {
  claim if dimension.workspace == @workspace { succeeds } else { fails :wrong_workspace }

  if dimension.workspace != @workspace { fail :wrong_workspace }
  @noise().magnitude_on(dimension.noise())
}

inline fn Affine.noise(self) -> Terms { Terms { slots: @slots, tally: @tally } }

inline fn Affine.operand(self) -> Operand { Operand { center: @center, range: @range } }

// Hands out noise symbols, and does the arithmetic that needs them. It can't be copied, since two
// copies would give one symbol to unrelated errors.
pub unique type Workspace { id: Identity, next_symbol: Int, draft: Draft, samples: Samples }
  claim every method {
    @id.number == old @id.number and @next_symbol >= old @next_symbol
  }

// Every workspace numbers its symbols from 0, so it takes a random id by which to refuse the values
// of any other. Call it outside any `with` that gives Random a seeded or a fixed provider.
pub fn Workspace.new() -> Workspace uses Random {
  Workspace { id: Identity(), next_symbol: 0, draft: Draft(), samples: Samples() }
}

// Returns exactly this float. For a number that no float holds, use `near`.
pub fn Workspace.constant(self, x: F64) -> Affine fails Refusal {
  claim never allocates
  claim if x.is_finite() {
    succeeds and result.bounds() == Bounds { low: x, high: x }
  } else {
    fails :not_finite
  }

  claim if succeeds { @owns(result) and result.terms().is_empty() }

  if not x.is_finite() { fail :not_finite }
  Affine {
    center: x,
    slots: terms.blank_slots,
    tally: terms.empty_tally,
    range: point(x),
    workspace: @id.number,
    horizon: @next_symbol,
  }
}

// Returns a new dimension, nominal ± tolerance, whose error is independent of every other.
pub fn Workspace.dimension(edit self, nominal: F64, tolerance: F64) -> Affine fails Refusal {
  claim never allocates
  claim (fails :not_finite) == not (nominal.is_finite() and tolerance.is_finite())
  claim if nominal.is_finite() and tolerance.is_finite() {
    (fails :negative_tolerance) == (tolerance < 0.0)
  }

  // The prover only follows rounding for numbers of a limited size. Nor does it know that the
  // first of these is nominal - tolerance.
  claim if nominal.abs() <= 1e50 and 0.0 <= tolerance <= 1e50 {
    succeeds
      and result.bounds().contains(-(-nominal + tolerance))
      and result.bounds().contains(nominal + tolerance)
  }

  claim if succeeds {
    result.center == nominal and result.on(old @next_symbol) == tolerance
  }

  claim if succeeds { @has_made_new(old self, result) }

  if not nominal.is_finite() or not tolerance.is_finite() { fail :not_finite }
  if tolerance < 0.0 { fail :negative_tolerance }
  range = around(nominal, tolerance)
  check_range(range)
  @independent(nominal, tolerance, range)
}

// Returns a new dimension that's given by its limits, as a fit is.
pub fn Workspace.between(edit self, low: F64, high: F64) -> Affine fails Refusal {
  claim never allocates
  claim if not low.is_finite() or not high.is_finite() {
    fails :not_finite
  } else if low > high {
    fails :reversed_limits
  } else {
    succeeds and result.bounds() == Bounds { low, high }
  }

  claim if succeeds { @has_made_new(old self, result) }

  if not low.is_finite() or not high.is_finite() { fail :not_finite }
  if low > high { fail :reversed_limits }
  @spanning(Interval(low, high))
}

// Returns a value that covers every number that rounds to x, such as the true 0.1 or pi.
pub fn Workspace.near(edit self, x: F64) -> Affine fails Refusal {
  claim never allocates
  claim if not x.is_finite() {
    fails :not_finite
  } else if x.abs() == F64.max_value() {
    fails :overflow
  } else {
    succeeds and result.bounds().low < x < result.bounds().high
  }

  claim if succeeds { @has_made_new(old self, result) }

  if not x.is_finite() { fail :not_finite }
  @spanning(Interval(x.nextafter(-F64.infinity()), x.nextafter(F64.infinity())))
}

pub simd fn Workspace.add(edit self, x: Affine, y: Affine) -> Affine fails Refusal {
  claim never allocates
  claim (fails :wrong_workspace) == not ((old self).owns(x) and (old self).owns(y))
  claim if succeeds {
    @has_combined(old self, result, 1.0, x.noise(), 1.0, y.noise())
  }

  @check_owns(x)
  @check_owns(y)
  @combine(planes.plus(x.operand(), y.operand()), x.noise(), y.noise())
}

pub simd fn Workspace.sub(edit self, x: Affine, y: Affine) -> Affine fails Refusal {
  claim never allocates
  claim (fails :wrong_workspace) == not ((old self).owns(x) and (old self).owns(y))
  claim if succeeds {
    @has_combined(old self, result, 1.0, x.noise(), -1.0, y.noise())
  }

  @check_owns(x)
  @check_owns(y)
  @combine(planes.minus(x.operand(), y.operand()), x.noise(), y.noise())
}

pub simd fn Workspace.neg(edit self, x: Affine) -> Affine fails Refusal {
  claim never allocates
  claim if (old self).owns(x) { succeeds } else { fails :wrong_workspace }
  claim if succeeds {
    @has_combined(old self, result, -1.0, x.noise(), 0.0, no_terms())
  }

  @check_owns(x)
  @follow(x, Line { slope: -1.0, offset: point(-x.center), values: x.range.neg() })
}

// To multiply a value by itself, use `square`, which knows that the result isn't negative.
pub simd fn Workspace.mul(edit self, x: Affine, y: Affine) -> Affine fails Refusal {
  claim never allocates
  claim (fails :wrong_workspace) == not ((old self).owns(x) and (old self).owns(y))
  claim if succeeds {
    @has_combined(old self, result, y.center, x.noise(), x.center, y.noise())
  }

  @check_owns(x)
  @check_owns(y)
  @combine(planes.times(x.operand(), y.operand()), x.noise(), y.noise())
}

pub simd fn Workspace.square(edit self, x: Affine) -> Affine fails Refusal {
  claim never allocates
  claim (fails :wrong_workspace) == not (old self).owns(x)
  claim if succeeds { @has_scaled(old self, result, x) }

  @check_owns(x)
  @follow(x, curves.square(x.range, x.center))
}

// Refuses a divisor whose bounds include zero, even at one end.
pub simd fn Workspace.div(edit self, x: Affine, y: Affine) -> Affine fails Refusal {
  claim never allocates
  claim (fails :wrong_workspace) == not ((old self).owns(x) and (old self).owns(y))
  claim if succeeds { @has_mixed(old self, result, x, y) }
  claim if succeeds { not y.bounds().contains(0.0) }
  claim if (old self).owns(x) and (old self).owns(y) {
    (fails :division_by_zero) == (y.bounds().low <= 0.0 and 0.0 <= y.bounds().high)
  }

  @check_owns(x)
  @check_owns(y)
  if y.range.contains(0.0) { fail :division_by_zero }
  plane = planes.quotient(x.operand(), y.operand())
  if not plane.has_finite_slopes() { return @spanning(plane.values) }
  @combine(plane, x.noise(), y.noise())
}

// Refuses a value whose bounds dip below zero. They may end at zero.
pub simd fn Workspace.sqrt(edit self, x: Affine) -> Affine fails Refusal {
  claim never allocates
  claim (fails :wrong_workspace) == not (old self).owns(x)
  claim if succeeds { @has_scaled(old self, result, x) }
  claim if succeeds { x.bounds().low >= 0.0 }
  claim if (old self).owns(x) { (fails :negative_root) == (x.bounds().low < 0.0) }

  @check_owns(x)
  if x.range.low() < 0.0 { fail :negative_root }
  @follow(x, curves.sqrt(x.range, x.center))
}

pub simd fn Workspace.sin(edit self, radians: Affine) -> Affine fails Refusal {
  claim never allocates
  claim (fails :wrong_workspace) == not (old self).owns(radians)
  claim if succeeds { @has_scaled(old self, result, radians) }

  @check_owns(radians)
  @follow(radians, Wave.sine.line(radians.range, radians.center, edit @samples))
}

pub simd fn Workspace.cos(edit self, radians: Affine) -> Affine fails Refusal {
  claim never allocates
  claim (fails :wrong_workspace) == not (old self).owns(radians)
  claim if succeeds { @has_scaled(old self, result, radians) }

  @check_owns(radians)
  @follow(radians, Wave.cosine.line(radians.range, radians.center, edit @samples))
}

// Returns radians, from -pi / 2 to pi / 2. The bounds of x may end at -1 or 1, but not go beyond.
pub simd fn Workspace.asin(edit self, x: Affine) -> Affine fails Refusal {
  claim never allocates
  claim (fails :wrong_workspace) == not (old self).owns(x)
  claim if succeeds { @has_scaled(old self, result, x) }
  claim if (old self).owns(x) {
    (fails :outside_domain) == (x.bounds().low < -1.0 or x.bounds().high > 1.0)
  }

  @check_owns(x)
  check_domain(x.range)
  @follow(x, arcs.asin(x.range, x.center))
}

// Returns radians, from 0 to pi. The bounds of x may end at -1 or 1, but not go beyond.
pub simd fn Workspace.acos(edit self, x: Affine) -> Affine fails Refusal {
  claim never allocates
  claim (fails :wrong_workspace) == not (old self).owns(x)
  claim if succeeds { @has_scaled(old self, result, x) }
  claim if succeeds { result.bounds().low >= 0.0 }
  claim if (old self).owns(x) {
    (fails :outside_domain) == (x.bounds().low < -1.0 or x.bounds().high > 1.0)
  }

  @check_owns(x)
  check_domain(x.range)
  @follow(x, arcs.acos(x.range, x.center))
}

// Returns the angle of the point (x, y) in radians, anticlockwise from the x axis, from -pi to pi.
// But if x's bounds are below zero and y's include it, the angle is from 0 to 2 pi, so that its
// bounds don't jump to a whole turn. Refuses a point whose bounds include the origin.
pub simd fn Workspace.direction(edit self, x: Affine, y: Affine) -> Affine fails Refusal {
  claim never allocates
  claim (fails :wrong_workspace) == not ((old self).owns(x) and (old self).owns(y))
  claim if succeeds { @has_mixed(old self, result, x, y) }
  claim if (old self).owns(x) and (old self).owns(y) {
    (fails :no_direction) == (x.bounds().contains(0.0) and y.bounds().contains(0.0))
  }

  @check_owns(x)
  @check_owns(y)
  if x.range.contains(0.0) and y.range.contains(0.0) { fail :no_direction }
  plane = arcs.direction(x.operand(), y.operand(), (a, b) => range_of(edit @draft, a, x, b, y))
  @combine(plane, x.noise(), y.noise())
}

// Converts an angle, and allows for the error in the float that stands for pi / 180.
pub fn Workspace.to_radians(edit self, degrees: Affine) -> Affine fails Refusal {
  claim never allocates
  claim (fails :wrong_workspace) == not (old self).owns(degrees)
  claim if succeeds {
    @owns(result) and any slope: F64 { is_part_of(old self, result, slope, degrees) }
  }

  // `to_degrees` scales in one step, and this could too. But a product gives other last bits, and a
  // term for the factor's own error, and callers' answers would change with those.
  @check_owns(degrees)
  one_degree = @near(pi / 180.0)
  radians = @mul(degrees, one_degree)
  prove is_part_of(old self, radians, one_degree.center, degrees)
  radians
}

// Converts an angle, and allows for pi not being a float.
pub simd fn Workspace.to_degrees(edit self, radians: Affine) -> Affine fails Refusal {
  claim never allocates
  claim (fails :wrong_workspace) == not (old self).owns(radians)
  claim if succeeds { @has_scaled(old self, result, radians) }

  // Unlike `to_radians`, this puts the factor's error in the one fresh term, which leaves as much
  // room for the angle's terms as a sine does.
  @check_owns(radians)
  @follow(radians, curves.scaled(radians.range, radians.center, arcs.degrees_per_radian))
}

// Returns x with at most `limit` terms, by moving the smallest onto one fresh symbol. Its bounds
// stay the same, but the errors that were moved no longer cancel.
pub simd fn Workspace.condense(edit self, x: Affine, limit: TermLimit) -> Affine fails Refusal {
  claim never allocates
  claim if (old self).owns(x) { succeeds } else { fails :wrong_workspace }
  claim if succeeds { identical(result.bounds(), x.bounds()) }
  claim if succeeds {
    result.terms().size <= limit and @has_condensed(old self, result, x, limit)
  }

  @check_owns(x)
  if x.tally.size <= limit { return x }

  // Multiplying by 1 is exact, so there's no error to carry.
  _ = @draft.combine(1.0, x.noise(), 0.0, no_terms())
  proof copying_is_exact(@draft, x.noise())
  fresh = @fresh_symbol()
  @draft.finish(0.0, fresh, limit)
  Affine { ..x, slots: @draft.slots(), tally: @draft.tally(), horizon: @next_symbol }
}

// ## What the calls have in common

fn Workspace.check_owns(self, x: Affine) fails Refusal {
  claim if @owns(x) { succeeds } else { fails :wrong_workspace }

  // Even if two workspaces have the same id, a fresh symbol mustn't be one that the value has.
  if x.workspace != @id.number or x.horizon > @next_symbol { fail :wrong_workspace }
}

inline fn check_domain(range: Interval) fails Refusal {
  if range.low() < -1.0 or range.high() > 1.0 { fail :outside_domain }
}

inline fn check_range(range: Interval) fails Refusal {
  if not range.is_finite() { fail :overflow }

  // A range holds an exact answer, so it can't be empty. That takes reasoning about real numbers,
  // which the prover can't do. If it were ever wrong, a designer mustn't be given the bounds.
  if range.low() > range.high() { panic("a value's lower bound is above its upper one") }
}

fn Workspace.fresh_symbol(edit self) -> Int {
  // The count never goes back, so no symbol is handed out twice.
  claim old @next_symbol <= result < @next_symbol

  @next_symbol += 1
  @next_symbol - 1
}

// Returns a value of which nothing is known but its range.
fn Workspace.spanning(edit self, range: Interval) -> Affine fails Refusal {
  claim if range.is_finite() { succeeds } else { fails :overflow }
  claim if succeeds {
    @has_made_new(old self, result) and identical(result.range, range)
  }

  check_range(range)
  center = range.middle()
  @independent(center, range.reach_from(center), range)
}

// Returns a value whose one term is on a fresh symbol.
inline fn Workspace.independent(edit self, center: F64, reach: F64, range: Interval) -> Affine {
  proved require range.is_finite(),
    range.low() <= range.high(),
    center.is_finite(),
    not reach.is_nan()
  claim @has_made_new(old self, result) and identical(result.range, range)
  claim result.center == center and result.on(old @next_symbol) == reach

  fresh = @fresh_symbol()
  Affine {
    center,
    slots: Slots.single(fresh, reach),
    tally: Tally.single(reach),
    range,
    workspace: @id.number,
    horizon: @next_symbol,
  }
}

inline fn Workspace.follow(edit self, x: Affine, line: Line) -> Affine fails Refusal {
  proved require @owns(x)
  claim succeeds or (fails :overflow and not line.values.is_finite())
  claim if succeeds { result.range.low() >= line.values.low() }
  claim if succeeds {
    @has_made_new(old self, result)
      or (line.slope.is_finite()
        and @has_combined(old self, result, line.slope, x.noise(), 0.0, no_terms()))
  }

  if not line.slope.is_finite() { return @spanning(line.values) }
  @combine(planes.of_line(line), x.noise(), no_terms())
}

// Covers a * x + b * y, with their common errors cancelled, but doesn't make a value of it.
simd fn range_of(edit draft: Draft, a: F64, x: Affine, b: F64, y: Affine) -> Interval {
  proved require a.is_finite(), b.is_finite()

  plane = planes.sum(a, x.operand(), b, y.operand())
  error = draft.combine(a, x.noise(), b, y.noise())
  radius = add_magnitudes(draft.radius, error)
  by_terms = plane.offset.add(Interval(-radius, radius))
  if radius.is_finite() { plane.values.intersect(by_terms) } else { plane.values }
}

// Terms are kept only while they're well short of overflowing, which leaves room to round their sum
// up when they're condensed.
const max_radius = F64.max_value() / 2.0

// Makes the value that a plane describes, from its operands' terms. Arithmetic, angles and a
// joint's steps end here.
simd fn Workspace.combine(edit self, plane: Plane, x: Terms, y: Terms) -> Affine fails Refusal {
  proved require plane.has_finite_slopes(), x.is_valid(), y.is_valid()
  proved require every symbol: Int {
    symbol < @next_symbol or (x.on(symbol) == 0.0 and y.on(symbol) == 0.0)
  }

  claim succeeds or (fails :overflow and not plane.values.is_finite())
  claim if succeeds { result.range.low() >= plane.values.low() }
  claim if succeeds { @has_combined(old self, result, plane.a, x, plane.b, y) }

  outline = @start_draft(plane, x, y) else return @spanning(plane.values)

  // If the error alone covers the whole range, the terms would only widen what follows.
  if 2.0 * outline.error >= outline.range.width() { return @spanning(outline.range) }
  @finish_draft(outline)
}

// All of a result but its terms, which are in the workspace's draft.
data Outline { center: F64, error: F64, range: Interval }

// Puts a result's terms in the draft. Returns none if they or its center are about to overflow.
inline fn Workspace.start_draft(edit self, plane: Plane, x: Terms, y: Terms) -> Outline?
    fails Refusal {
  proved require plane.has_finite_slopes(), x.is_valid(), y.is_valid()
  proved require every symbol: Int {
    symbol < @next_symbol or (x.on(symbol) == 0.0 and y.on(symbol) == 0.0)
  }

  claim succeeds or (fails :overflow and not plane.values.is_finite())
  claim if succeeds and result is some(outline) {
    outline.range.low() >= plane.values.low()
      and @draft.has_no_nan()
      and every symbol: Int { symbol < @next_symbol or @draft.on(symbol) == 0.0 }
  }

  (center, reach) = try plane.offset.center_and_reach()
  error = add_magnitudes(reach, @draft.combine(plane.a, x, plane.b, y))
  prove every symbol: Int { symbol < @next_symbol or @draft.on(symbol) == 0.0 }

  // The plane's range is often plainly the tighter, and then the terms' needn't be worked out.
  rough_radius = @draft.radius + error
  var range = plane.values
  if not (rough_radius < max_radius and range.is_inside(center, rough_radius)) {
    radius = add_magnitudes(@draft.radius, error)
    if not radius.is_finite() or radius > max_radius { return none }
    range = range.intersect(around(center, radius))
  }

  check_range(range)
  Outline { center, error, range }
}

// Makes a value of the draft, with its error on a fresh symbol.
inline fn Workspace.finish_draft(edit self, outline: Outline) -> Affine {
  proved require @draft.is_valid(), @draft.has_no_nan()
  proved require every symbol: Int { symbol < @next_symbol or @draft.on(symbol) == 0.0 }
  proved require outline.center.is_finite(), outline.range.is_finite()
  proved require outline.range.low() <= outline.range.high()

  fresh = @fresh_symbol()
  @draft.finish(outline.error, fresh, max_terms)
  Affine {
    center: outline.center,
    slots: @draft.slots(),
    tally: @draft.tally(),
    range: outline.range,
    workspace: @id.number,
    horizon: @next_symbol,
  }
}
