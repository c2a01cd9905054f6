import math
import ./tests/exact { Exact }
import ./tests/helpers { add_all, span, spans, stack_up }

test "a dimension is bounded by its tolerance" {
  var space = Workspace()
  expect space.dimension(450.0, 0.25).bounds() == span(449.75, 450.25)
  expect space.between(0.1, 0.3).bounds() == span(0.1, 0.3)
  expect space.constant(0.1).bounds() == span(0.1, 0.1)
  expect space.dimension(3.0, 0.0).terms().is_empty()
}

test "near covers the decimal that a float only comes close to" {
  var space = Workspace()
  tenth = space.near(0.1).bounds()
  expect Exact(1.0).div(Exact(10.0)).is_within(tenth.low, tenth.high)
}

test "a number that makes no sense is refused" {
  var space = Workspace()
  bad = each(F64.nan(), F64.infinity(), -F64.infinity())
  expect space.constant(bad) fails :not_finite
  expect space.near(bad) fails :not_finite
  expect space.dimension(bad, 1.0) fails :not_finite
  expect space.dimension(1.0, bad) fails :not_finite
  expect space.between(bad, 1.0) fails :not_finite
  expect space.between(1.0, bad) fails :not_finite
  expect space.dimension(1.0, -0.1) fails :negative_tolerance
  expect space.between(2.0, 1.0) fails :reversed_limits
}

test "a result that's too large for a float is refused" {
  var space = Workspace()
  expect space.dimension(1e308, 1e308) fails :overflow
  expect space.near(F64.max_value()) fails :overflow
  widest = space.between(-F64.max_value(), F64.max_value())
  expect space.add(widest, widest) fails :overflow
  expect space.sub(widest, widest).bounds() == span(0.0, 0.0)
}

test "errors cancel if they have a common source, and add up if they don't" {
  var space = Workspace()
  jig = space.dimension(100.0, 0.5)
  left = space.add(jig, space.dimension(0.0, 0.125))
  right = space.add(jig, space.dimension(0.0, 0.125))
  expect spans(space.sub(left, right), -0.25, 0.25)
  expect space.sub(left, left).bounds() == span(0.0, 0.0)
  expect space.sub(jig, space.dimension(100.0, 0.5)).bounds() == span(-1.0, 1.0)
}

test "rounding is carried as a term" {
  var space = Workspace()
  sum = space.add(space.constant(1.0), space.constant(1e-30))
  expect sum.bounds() == span(1.0, 1.0 + F64.epsilon()) and sum.terms().size == 1
}

test "another workspace's value is refused, since its symbols mean something else" {
  var ours = Workspace(), theirs = Workspace()
  tube = ours.dimension(100.0, 0.5)
  foreign = theirs.dimension(100.0, 0.5)
  expect ours.sub(tube, foreign) fails :wrong_workspace
  expect ours.add(foreign, tube) fails :wrong_workspace
  expect ours.mul(tube, foreign) fails :wrong_workspace
  expect ours.neg(foreign) fails :wrong_workspace
  expect ours.square(foreign) fails :wrong_workspace
  expect ours.div(tube, foreign) fails :wrong_workspace
  expect ours.sqrt(foreign) fails :wrong_workspace
  expect ours.sin(foreign) fails :wrong_workspace
  expect ours.cos(foreign) fails :wrong_workspace
  expect tube.swing_from(foreign) fails :wrong_workspace
  expect ours.condense(foreign, 1) fails :wrong_workspace
}

test "the tubes of two new workspaces are never combined, in either one or in either order" {
  var front = Workspace(), rear = Workspace()
  front_tube = front.dimension(100.0, 0.5)
  rear_tube = rear.dimension(100.0, 0.5)
  edit space = if each(true, false) { front } else { rear }
  (x, y) = each((front_tube, rear_tube), (rear_tube, front_tube))
  expect space.sub(x, y) fails :wrong_workspace
  expect space.add(x, y) fails :wrong_workspace
  expect space.mul(x, y) fails :wrong_workspace
  expect space.div(x, y) fails :wrong_workspace
  expect x.swing_from(y) fails :wrong_workspace
}

test "a much used workspace refuses a new one's value, and then works as before" {
  var ours = Workspace(), theirs = Workspace()
  for _ in 0..200 { _ = ours.dimension(10.0, 0.25) }
  foreign = theirs.dimension(4.0, 1.0)
  expect ours.neg(foreign) fails :wrong_workspace
  expect ours.square(foreign) fails :wrong_workspace
  expect ours.sqrt(foreign) fails :wrong_workspace
  expect ours.sin(foreign) fails :wrong_workspace
  expect ours.cos(foreign) fails :wrong_workspace
  expect ours.to_radians(foreign) fails :wrong_workspace
  expect ours.condense(foreign, 1) fails :wrong_workspace

  tube = ours.dimension(100.0, 0.5)
  other_tube = ours.dimension(100.0, 0.5)
  expect "{ours.sub(tube, other_tube)}" == "-1 to 1"
  expect "{ours.sub(tube, tube)}" == "0 to 0"
}

// Answers as Random may in a test with parameters.
type ZeroBelow {}

ZeroBelow is Random {
  fn below(self, _n: Int) -> Int { 0 }
  forward bytes
}

test "workspaces are told apart even if Random.below repeats itself" with Random = ZeroBelow {} {
  var ours = Workspace(), theirs = Workspace()
  expect ours.sub(ours.dimension(100.0, 0.5), theirs.dimension(100.0, 0.5)) fails :wrong_workspace
}

test "new workspaces don't share an id" {
  expect Set.of(List.filled_by(10_000, _ => Workspace().id.number)).size == 10_000
}

test "each of an id's 63 bits is set about half the time" {
  ids = List.filled_by(1000, _ => Workspace().id.number)
  for bit in 0..63 { expect 400 < ids.count(id => ((id >> bit) & 1) == 1) < 600 }
}

test "a value with symbols that a workspace has yet to hand out is refused, whatever its id" {
  var ours = Workspace(), theirs = Workspace()
  foreign = Affine { ..theirs.dimension(100.0, 0.5), workspace: ours.id.number }
  expect ours.square(foreign) fails :wrong_workspace
}

test "a long stack keeps its whole range, and its largest tolerance still cancels" {
  var space = Workspace()
  tube = space.dimension(500.0, 8.0)
  stack = stack_up(edit space, tube, 200, 10.0, 0.25)
  expect stack.terms().size == max_terms
  expect stack.bounds() == span(2500.0 - 58.0, 2500.0 + 58.0)
  expect spans(space.sub(stack, tube), 2000.0 - 50.0, 2000.0 + 50.0)
}

// Adds up spacers of 10 ± 0.05, and then takes each off in the same order.
fn stack_and_unstack(count: Size) -> Affine {
  var space = Workspace()
  spacers = List.filled_by(count, _ => space.dimension(10.0, 0.05))
  var stack = add_all(edit space, space.constant(0.0), spacers)
  for spacer in spacers { stack = space.sub(stack, spacer) }
  stack
}

test "sixty dimensions cancel, and with more the bounds still hold" {
  expect spans(stack_and_unstack(60), 0.0, 0.0, slack: 1e-9)
  expect spans(stack_and_unstack(65), 0.0, 0.0, slack: 6.51)
}

test "twenty-one links each swing their chain, and in a longer one each still swings its own reach" {
  var space = Workspace(), total = space.constant(0.0)
  (count, hidden) = each((21, 0), (22, 3), (30, 30))
  lengths = List.filled_by(count, _ => space.dimension(100.0, 0.01))
  for i, length in lengths {
    reach = space.mul(length, space.cos(space.to_radians(space.dimension(20.0 + F64(i), 2.0))))
    expect reach.swing_from(length) > 0.006
    total = space.add(total, reach)
  }

  expect lengths.count(length => total.swing_from(length) == 0.0) == hidden
  expect lengths.count(length => total.swing_from(length) > 0.007) == count - hidden
}

test "condensing keeps the bounds, and gives up the correlation of the smallest terms" {
  var space = Workspace()
  large = space.dimension(0.0, 8.0)
  small = space.dimension(0.0, 1.0)
  sum = space.add(space.add(small, large), space.dimension(0.0, 2.0))
  condensed = space.condense(sum, 2)
  expect condensed.terms().size == 2 and condensed.bounds() == sum.bounds()
  expect spans(space.sub(condensed, large), -3.0, 3.0)
  expect spans(space.sub(condensed, small), -12.0, 12.0)
  expect space.condense(sum, 3).terms() == sum.terms()
}

test "of terms that tie, condensing keeps the newest, whatever order they were added in" {
  var space = Workspace()
  parts = List.filled_by(3, _ => space.dimension(0.0, 1.0))
  condensed = space.condense(space.add(space.add(parts[2], parts[1]), parts[0]), 2)
  expect "{condensed}" == "-3 to 3"
  expect parts.map(part => condensed.swing_from(part)) == [0.0, 0.0, 1.0]
}

test "two values that are condensed don't become correlated" {
  var space = Workspace()
  a = space.dimension(0.0, 1.0)
  b = space.dimension(0.0, 1.0)
  sum = space.condense(space.add(a, b), 1)
  difference = space.condense(space.sub(a, b), 1)
  expect spans(space.sub(sum, difference), -4.0, 4.0)
}

test "a value and its negation cancel exactly" {
  var space = Workspace()
  x = space.dimension(0.3, 0.1)
  expect space.add(x, space.neg(x)).bounds() == span(0.0, 0.0)
}

test "a product keeps the correlation of its factors" {
  var space = Workspace()
  ten = space.constant(10.0)
  x = space.dimension(0.0, 1.0)

  // Plain intervals would give 81 to 121.
  expect spans(space.mul(space.add(ten, x), space.sub(ten, x)), 99.0, 101.0)
  expect space.mul(x, space.constant(0.0)).terms().is_empty()
}

test "a square is never negative" {
  var space = Workspace()
  expect space.square(space.between(-1.0, 3.0)).bounds() == span(0.0, 9.0)
}

test "a square follows its tangent" {
  var space = Workspace()
  x = space.dimension(10.0, 0.5)
  expect spans(space.sub(space.square(x), space.mul(space.constant(20.0), x)), -100.0, -99.75)
}

test "repeated products of a wide range don't run away" {
  var space = Workspace(), x = space.between(0.0, 1.0)
  for _ in 0..2000 { x = space.mul(x, x) }
  expect x.bounds() == span(0.0, 1.0)
}

test "a divisor that includes zero is refused, even at one end" {
  var space = Workspace()
  (low, high) = each((-1.0, 1.0), (0.0, 1.0), (-1.0, 0.0), (-1.0, -0.0), (0.0, 0.0))
  expect space.div(space.constant(0.0), space.between(low, high)) fails :division_by_zero
}

test "a divisor may be negative" {
  var space = Workspace()
  quotient = space.div(space.dimension(6.0, 0.5), space.dimension(-2.0, 0.25))
  expect quotient.bounds().to_fixed(3) == "-3.715 to -2.444"
}

test "a divisor may come as close to zero as it likes" {
  var space = Workspace()
  sliver = space.between(5e-324, 1.0)
  expect space.div(space.constant(5e-324), sliver).bounds() == span(5e-324, 1.0)
  expect space.div(space.constant(1.0), sliver) fails :overflow
  expect space.div(space.constant(8.0), space.between(-4.0, -0.5)).bounds() == span(-16.0, -2.0)
}

test "a fit that just touches on the drawing clears zero in floats, unless it's given by near" {
  var space = Workspace()
  one = space.constant(1.0)
  in_floats = space.sub(space.dimension(0.4, 0.1), space.constant(0.3))
  expect 0.0 < in_floats.bounds().low < 1e-16
  expect space.div(one, in_floats) succeeds

  error = space.mul(space.near(0.1), space.dimension(0.0, 1.0))
  as_drawn = space.sub(space.add(space.near(0.4), error), space.near(0.3))
  expect space.div(one, as_drawn) fails :division_by_zero
}

test "a ratio of two lengths that grow together hardly moves" {
  var space = Workspace()
  growth = space.dimension(1.0, 0.001)
  long = space.mul(space.constant(600.0), growth)
  short = space.mul(space.constant(200.0), growth)

  // Plain intervals would give 2.994 to 3.006.
  expect spans(space.div(long, short), 3.0, 3.0, slack: 1e-5)
}

test "a root is refused if the range dips below zero, but not if it ends there" {
  var space = Workspace()
  expect space.sqrt(space.between(-5e-324, 4.0)) fails :negative_root
  expect space.sqrt(space.constant(-1.0)) fails :negative_root
  expect space.sqrt(space.dimension(2.0, 2.0)).bounds() == span(0.0, 2.0)
  expect space.sqrt(space.between(0.0, 0.1)).bounds().low == 0.0
  expect space.sqrt(space.constant(-0.0)).bounds() == span(0.0, 0.0)
}

test "a distance can be taken when both of its parts may be zero" {
  var space = Workspace()
  across = space.square(space.between(-0.3, 3.0))
  up = space.square(space.between(-4.0, 0.7))
  expect space.sqrt(space.add(across, up)).bounds() == span(0.0, 5.0)
}

test "a root undoes a square, nearly" {
  var space = Workspace()
  x = space.dimension(400.0, 0.2)
  expect spans(space.sub(space.sqrt(space.square(x)), x), 0.0, 0.0, slack: 1e-4)
}

test "an arm keeps its length as its hinge turns" {
  var space = Workspace()
  angle = space.to_radians(space.dimension(40.0, 0.1))
  total = space.add(space.square(space.sin(angle)), space.square(space.cos(angle)))

  // Plain intervals would give 1 ± 0.0034.
  expect spans(total, 1.0, 1.0, slack: 1e-5)
}

test "a sine or a cosine never goes beyond 1" {
  var space = Workspace()
  expect space.sin(space.between(-1e300, 1e300)).bounds() == span(-1.0, 1.0)
  expect space.cos(space.dimension(0.0, 0.1)).bounds().high == 1.0
  expect space.sin(space.between(0.0, 2.0)).bounds() == span(0.0, 1.0)
}

test "180 degrees is the true pi, whose sine is zero" {
  var space = Workspace()
  expect spans(space.sin(space.to_radians(space.constant(180.0))), 0.0, 0.0, slack: 1e-14)
}

test "the cosine of a large angle is bounded, even where it's all but zero" {
  var space = Workspace()
  angle = 5848238277.541742
  found = space.cos(space.constant(angle)).bounds()
  expect Exact(angle).sin_cos().1.is_within(found.low, found.high)
}

test "a value says how far each dimension moves it" {
  var space = Workspace()
  width = space.dimension(10.0, 0.5)
  height = space.dimension(-40.0, 0.25)
  area = space.mul(width, height)
  expect area.swing_from(width) == 20.0 and area.swing_from(height) == 2.5
  expect area.swing_from(space.dimension(1.0, 1.0)) == 0.0
}

test "a value prints as its bounds" {
  var space = Workspace()
  expect "{space.dimension(0.25, 0.25)}" == "0 to 0.5"
}

test "a printed fifteenth starts below 0.0666..." {
  var space = Workspace()
  fifteenth = space.div(space.constant(1.0), space.constant(15.0))
  expect "{fifteenth}" == "0.06666666666666666 to 0.06666666666666668"
}

test "one degree covers the true pi / 180" {
  var space = Workspace()
  degree = space.to_radians(space.constant(1.0)).bounds()

  // The sine changes sign at pi.
  expect Exact(degree.low).mul(Exact(180.0)).sin_cos().0.sign() > 0
  expect Exact(degree.high).mul(Exact(180.0)).sin_cos().0.sign() < 0
}

test "the float pi is a little less than 180 degrees" {
  var space = Workspace()
  degrees = space.to_degrees(space.constant(math.pi))
  expect degrees.bounds().low < 180.0 and spans(degrees, 180.0, 180.0, slack: 1e-13)
}

test "an angle that's converted to radians and back cancels with itself" {
  var space = Workspace()
  angle = space.dimension(120.0, 0.1)
  expect spans(space.sub(space.to_degrees(space.to_radians(angle)), angle), 0.0, 0.0, slack: 1e-12)
}

test "a quotient keeps its whole range when its slope is too small for a float" {
  var space = Workspace()
  quotient = space.div(space.constant(1e-200), space.between(1e100, 2e100))
  expect spans(quotient, 5.0001e-301, 0.9999e-300, slack: 1e-303)
}

test "a quotient keeps its whole range when its slope is too large for a float" {
  var space = Workspace()
  quotient = space.div(space.between(1e200, 2e200), space.constant(1e-100))
  expect spans(quotient, 1.0001e300, 1.9999e300, slack: 1e297) and quotient.terms().size == 1
}

// Returns a value of about ±0.09 with a term of 1. Each sine narrows the range but keeps that term.
fn draw_wobble(edit space: Workspace) -> Affine {
  var wobble = space.between(-1.0, 1.0)
  for _ in 0..400 { wobble = space.sin(wobble) }
  wobble
}

test "terms are given up well before their sum could overflow" {
  var space = Workspace()
  wobble = draw_wobble(edit space)
  (share, is_kept) = each((0.45, true), (0.55, false), (1.5, false))
  scale = share * (F64.max_value() / math.sum_of(wobble.terms(), term => term.coefficient.abs()))
  huge = space.mul(wobble, space.constant(scale))
  expect (huge.swing_from(wobble) > 0.0) == is_kept
  expect spans(huge, -0.08 * scale, 0.08 * scale, slack: 0.01 * scale)
}

test "a product whose terms overflow keeps its range, even if they overflow both ways" {
  var space = Workspace()
  wobble = draw_wobble(edit space)
  (tenth, scale) = (space.constant(0.1), space.constant(5e154))
  x = space.mul(scale, space.add(tenth, wobble))
  y = space.mul(scale, each(space.add(tenth, wobble), space.sub(tenth, wobble)))
  expect (y.center * x.swing_from(wobble)).abs() == F64.infinity()

  found = space.mul(x, y)
  expect spans(found, 1e306, 8e307, slack: 1e307) and found.terms().size == 1
  expect found.terms()[0].coefficient.is_finite()
}

test "an arcsine and an arccosine of one value add up to a right angle" {
  var space = Workspace()
  x = space.dimension(0.5, 0.01)
  (acos, asin) = (space.to_degrees(space.acos(x)), space.to_degrees(space.asin(x)))
  expect acos.bounds().to_fixed(2) == "59.33 to 60.66"
  expect asin.bounds().to_fixed(2) == "29.34 to 30.67"
  expect spans(space.add(acos, asin), 90.0, 90.0, slack: 0.02)

  unrelated = space.to_degrees(space.asin(space.dimension(0.5, 0.01)))
  expect space.add(acos, unrelated).bounds().to_fixed(2) == "88.67 to 91.33"
}

test "the operand of an arcsine or an arccosine may end at -1 or 1" {
  var space = Workspace()
  acos = space.to_degrees(space.acos(space.between(0.99, 1.0)))
  expect spans(acos, 0.0, 8.1096, slack: 0.0014) and acos.bounds().low == 0.0
  expect spans(space.to_degrees(space.asin(space.between(-1.0, 1.0))), -90.0, 90.0)
  expect spans(space.to_degrees(space.acos(space.constant(-1.0))), 180.0, 180.0)
  expect space.acos(space.constant(1.0)).bounds() == span(0.0, 0.0)
}

test "the operand of an arcsine or an arccosine is refused if it goes beyond -1 or 1" {
  var ours = Workspace(), theirs = Workspace()
  (nominal, tolerance) = each((0.95, 0.1), (-0.95, 0.1), (1.0, 1e-16), (-1.0, 1e-16), (5.0, 0.0))
  expect ours.asin(ours.dimension(nominal, tolerance)) fails :outside_domain
  expect ours.acos(ours.dimension(nominal, tolerance)) fails :outside_domain
  expect ours.asin(theirs.dimension(nominal, tolerance)) fails :wrong_workspace
  expect ours.acos(theirs.dimension(nominal, tolerance)) fails :wrong_workspace
}

test "an operand that goes beyond 1 has an arccosine once it's capped there" {
  var space = Workspace()
  cosine = space.dimension(0.95, 0.1)
  expect space.acos(cosine) fails :outside_domain
  capped = space.smaller(cosine, space.constant(1.0))
  expect space.to_degrees(space.acos(capped)).bounds().to_fixed(2) == "0.00 to 31.79"
}

fn Workspace.degrees_to(edit self, x: Affine, y: Affine) -> Affine { @to_degrees(@direction(x, y)) }

test "a direction is anticlockwise from the x axis, and negative below it" {
  var space = Workspace()
  (x, y, degrees) =
    each((3.0, 0.0, 0.0), (0.0, -5.0, -90.0), (-3.0, -3.0, -135.0), (-3.0, 3.0, 135.0))
  expect spans(space.degrees_to(space.constant(x), space.constant(y)), degrees, degrees)
}

test "a direction that may be straight back doesn't jump to a whole turn" {
  var space = Workspace()
  x = space.dimension(-400.0, 0.5)
  expect space.degrees_to(x, space.dimension(0.0, 1.0)).bounds().to_fixed(2) == "179.85 to 180.15"
  expect space.degrees_to(x, space.dimension(-2.0, 1.0)).bounds().to_fixed(2)
    == "-179.86 to -179.56"
  expect spans(
    space.degrees_to(x, space.between(-2.0, each(0.0, -0.0))),
    180.0,
    180.286,
    slack: 0.001,
  )
  expect spans(space.degrees_to(x, space.between(-0.0, 2.0)), 179.714, 180.0, slack: 0.001)
  expect spans(space.degrees_to(x, space.constant(-0.0)), 180.0, 180.0)
}

test "a direction is only refused if both of its coordinates may be zero" {
  var space = Workspace()
  x = space.dimension(0.0, 1.0)
  expect space.degrees_to(x, space.dimension(400.0, 0.5)).bounds().to_fixed(2) == "89.85 to 90.15"
  expect spans(space.degrees_to(x, space.between(5e-324, 5.0)), 1e-300, 180.0)
  expect space.direction(x, space.between(0.0, 5.0)) fails :no_direction
  expect space.direction(space.constant(0.0), space.constant(each(0.0, -0.0))) fails :no_direction
}

test "one saw's scale drops out of a direction, and two saws' don't" {
  var space = Workspace()
  (saw, other_saw) = (space.dimension(1.0, 0.002), space.dimension(1.0, 0.002))
  x = space.mul(space.constant(400.0), saw)
  by_one = space.degrees_to(x, space.mul(space.constant(300.0), saw)).bounds()
  expect by_one.low.is_near(36.8699, 0.002) and by_one.high.is_near(36.8699, 0.002)
  by_two = space.degrees_to(x, space.mul(space.constant(300.0), other_saw)).bounds()
  expect by_two.to_fixed(2) == "36.75 to 36.98"
}

test "a wide direction keeps its terms" {
  var space = Workspace()
  (x, y) = (space.between(1.0, 3.0), space.between(1.0, 3.0))
  expect space.direction(x, y).swing_from(x).is_near(0.25, 1e-9)
}

test "a refusal says why" {
  expect "{Refusal.division_by_zero}" == "the divisor's range includes zero"
}
