// Sums, products, quotients and roots whose answers are known, up to where they overflow.
import affine { Affine, Workspace }
import math
import ./helpers { span, spans }

test "a result that's too large for a float is refused" {
  var space = Workspace()
  expect space.dimension(1e308, 1e308) fails :overflow
  expect space.near(F64.max_value()) fails :overflow
  widest = space.between(-F64.max_value(), F64.max_value())
  expect space.add(widest, widest) fails :overflow
  expect space.sub(widest, widest).bounds() == span(0.0, 0.0)
}

test "errors cancel if they have a common source, and add up if they don't" {
  var space = Workspace()
  jig = space.dimension(100.0, 0.5)
  left = space.add(jig, space.dimension(0.0, 0.125))
  right = space.add(jig, space.dimension(0.0, 0.125))
  expect spans(space.sub(left, right), -0.25, 0.25)
  expect space.sub(left, left).bounds() == span(0.0, 0.0)
  expect space.sub(jig, space.dimension(100.0, 0.5)).bounds() == span(-1.0, 1.0)
}

test "rounding is carried as a term" {
  var space = Workspace()
  sum = space.add(space.constant(1.0), space.constant(1e-30))
  expect sum.bounds() == span(1.0, 1.0 + F64.epsilon()) and sum.terms().size == 1
}

test "a value and its negation cancel exactly" {
  var space = Workspace()
  x = space.dimension(0.3, 0.1)
  expect space.add(x, space.neg(x)).bounds() == span(0.0, 0.0)
}

test "a product keeps the correlation of its factors" {
  var space = Workspace()
  ten = space.constant(10.0)
  x = space.dimension(0.0, 1.0)

  // Plain intervals would give 81 to 121.
  expect spans(space.mul(space.add(ten, x), space.sub(ten, x)), 99.0, 101.0)
  expect space.mul(x, space.constant(0.0)).terms().is_empty()
}

test "a square is never negative" {
  var space = Workspace()
  expect space.square(space.between(-1.0, 3.0)).bounds() == span(0.0, 9.0)
}

test "a square follows its tangent" {
  var space = Workspace()
  x = space.dimension(10.0, 0.5)
  expect spans(space.sub(space.square(x), space.mul(space.constant(20.0), x)), -100.0, -99.75)
}

test "repeated products of a wide range don't run away" {
  var space = Workspace(), x = space.between(0.0, 1.0)
  for _ in 0..2000 { x = space.mul(x, x) }
  expect x.bounds() == span(0.0, 1.0)
}

test "a divisor that includes zero is refused, even at one end" {
  var space = Workspace()
  (low, high) = each((-1.0, 1.0), (0.0, 1.0), (-1.0, 0.0), (-1.0, -0.0), (0.0, 0.0))
  expect space.div(space.constant(0.0), space.between(low, high)) fails :division_by_zero
}

test "a divisor may be negative" {
  var space = Workspace()
  quotient = space.div(space.dimension(6.0, 0.5), space.dimension(-2.0, 0.25))
  expect quotient.bounds().to_fixed(3) == "-3.715 to -2.444"
}

test "a divisor may come as close to zero as it likes" {
  var space = Workspace()
  sliver = space.between(5e-324, 1.0)
  expect space.div(space.constant(5e-324), sliver).bounds() == span(5e-324, 1.0)
  expect space.div(space.constant(1.0), sliver) fails :overflow
  expect space.div(space.constant(8.0), space.between(-4.0, -0.5)).bounds() == span(-16.0, -2.0)
}

test "a fit that just touches on the drawing clears zero in floats, unless it's given by near" {
  var space = Workspace()
  one = space.constant(1.0)
  in_floats = space.sub(space.dimension(0.4, 0.1), space.constant(0.3))
  expect 0.0 < in_floats.bounds().low < 1e-16
  expect space.div(one, in_floats) succeeds

  error = space.mul(space.near(0.1), space.dimension(0.0, 1.0))
  as_drawn = space.sub(space.add(space.near(0.4), error), space.near(0.3))
  expect space.div(one, as_drawn) fails :division_by_zero
}

test "a ratio of two lengths that grow together hardly moves" {
  var space = Workspace()
  growth = space.dimension(1.0, 0.001)
  long = space.mul(space.constant(600.0), growth)
  short = space.mul(space.constant(200.0), growth)

  // Plain intervals would give 2.994 to 3.006.
  expect spans(space.div(long, short), 3.0, 3.0, slack: 1e-5)
}

test "a root is refused if the range dips below zero, but not if it ends there" {
  var space = Workspace()
  expect space.sqrt(space.between(-5e-324, 4.0)) fails :negative_root
  expect space.sqrt(space.constant(-1.0)) fails :negative_root
  expect space.sqrt(space.dimension(2.0, 2.0)).bounds() == span(0.0, 2.0)
  expect space.sqrt(space.between(0.0, 0.1)).bounds().low == 0.0
  expect space.sqrt(space.constant(-0.0)).bounds() == span(0.0, 0.0)
}

test "a distance can be taken when both of its parts may be zero" {
  var space = Workspace()
  across = space.square(space.between(-0.3, 3.0))
  up = space.square(space.between(-4.0, 0.7))
  expect space.sqrt(space.add(across, up)).bounds() == span(0.0, 5.0)
}

test "a root undoes a square, nearly" {
  var space = Workspace()
  x = space.dimension(400.0, 0.2)
  expect spans(space.sub(space.sqrt(space.square(x)), x), 0.0, 0.0, slack: 1e-4)
}

test "a quotient keeps its whole range when its slope is too small for a float" {
  var space = Workspace()
  quotient = space.div(space.constant(1e-200), space.between(1e100, 2e100))
  expect spans(quotient, 5.0001e-301, 0.9999e-300, slack: 1e-303)
}

test "a quotient keeps its whole range when its slope is too large for a float" {
  var space = Workspace()
  quotient = space.div(space.between(1e200, 2e200), space.constant(1e-100))
  expect spans(quotient, 1.0001e300, 1.9999e300, slack: 1e297) and quotient.terms().size == 1
}

// Returns a value of about ±0.09 with a term of 1. Each sine narrows the range but keeps that term.
fn draw_wobble(edit space: Workspace) -> Affine {
  var wobble = space.between(-1.0, 1.0)
  for _ in 0..400 { wobble = space.sin(wobble) }
  wobble
}

test "terms are given up well before their sum could overflow" {
  var space = Workspace()
  wobble = draw_wobble(edit space)
  (share, is_kept) = each((0.45, true), (0.55, false), (1.5, false))
  scale = share * (F64.max_value() / math.sum_of(wobble.terms(), term => term.coefficient.abs()))
  huge = space.mul(wobble, space.constant(scale))
  expect (huge.swing_from(wobble) > 0.0) == is_kept
  expect spans(huge, -0.08 * scale, 0.08 * scale, slack: 0.01 * scale)
}

test "a product whose terms overflow keeps its range, even if they overflow both ways" {
  var space = Workspace()
  wobble = draw_wobble(edit space)
  (tenth, scale) = (space.constant(0.1), space.constant(5e154))
  x = space.mul(scale, space.add(tenth, wobble))
  y = space.mul(scale, each(space.add(tenth, wobble), space.sub(tenth, wobble)))
  expect (y.center * x.swing_from(wobble)).abs() == F64.infinity()

  found = space.mul(x, y)
  expect spans(found, 1e306, 8e307, slack: 1e307) and found.terms().size == 1
  expect found.terms()[0].coefficient.is_finite()
}
