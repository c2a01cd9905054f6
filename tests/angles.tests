// Sines, cosines, their inverses, directions and degrees.
import affine { Affine, Workspace }
import math
import ./exact { Exact }
import ./helpers { span, spans }

test "an arm keeps its length as its hinge turns" {
  var space = Workspace()
  angle = space.to_radians(space.dimension(40.0, 0.1))
  total = space.add(space.square(space.sin(angle)), space.square(space.cos(angle)))

  // Plain intervals would give 1 ± 0.0034.
  expect spans(total, 1.0, 1.0, slack: 1e-5)
}

test "a sine or a cosine never goes beyond 1" {
  var space = Workspace()
  expect space.sin(space.between(-1e300, 1e300)).bounds() == span(-1.0, 1.0)
  expect space.cos(space.dimension(0.0, 0.1)).bounds().high == 1.0
  expect space.sin(space.between(0.0, 2.0)).bounds() == span(0.0, 1.0)
}

test "180 degrees is the true pi, whose sine is zero" {
  var space = Workspace()
  expect spans(space.sin(space.to_radians(space.constant(180.0))), 0.0, 0.0, slack: 1e-14)
}

test "the cosine of a large angle is bounded, even where it's all but zero" {
  var space = Workspace()
  angle = 5848238277.541742
  found = space.cos(space.constant(angle)).bounds()
  expect Exact(angle).sin_cos().1.is_within(found.low, found.high)
}

test "one degree covers the true pi / 180" {
  var space = Workspace()
  degree = space.to_radians(space.constant(1.0)).bounds()

  // The sine changes sign at pi.
  expect Exact(degree.low).mul(Exact(180.0)).sin_cos().0.sign() > 0
  expect Exact(degree.high).mul(Exact(180.0)).sin_cos().0.sign() < 0
}

test "the float pi is a little less than 180 degrees" {
  var space = Workspace()
  degrees = space.to_degrees(space.constant(math.pi))
  expect degrees.bounds().low < 180.0 and spans(degrees, 180.0, 180.0, slack: 1e-13)
}

test "an angle that's converted to radians and back cancels with itself" {
  var space = Workspace()
  angle = space.dimension(120.0, 0.1)
  expect spans(space.sub(space.to_degrees(space.to_radians(angle)), angle), 0.0, 0.0, slack: 1e-12)
}

test "an arcsine and an arccosine of one value add up to a right angle" {
  var space = Workspace()
  x = space.dimension(0.5, 0.01)
  (acos, asin) = (space.to_degrees(space.acos(x)), space.to_degrees(space.asin(x)))
  expect acos.bounds().to_fixed(2) == "59.33 to 60.66"
  expect asin.bounds().to_fixed(2) == "29.34 to 30.67"
  expect spans(space.add(acos, asin), 90.0, 90.0, slack: 0.02)

  unrelated = space.to_degrees(space.asin(space.dimension(0.5, 0.01)))
  expect space.add(acos, unrelated).bounds().to_fixed(2) == "88.67 to 91.33"
}

test "the operand of an arcsine or an arccosine may end at -1 or 1" {
  var space = Workspace()
  acos = space.to_degrees(space.acos(space.between(0.99, 1.0)))
  expect spans(acos, 0.0, 8.1096, slack: 0.0014) and acos.bounds().low == 0.0
  expect spans(space.to_degrees(space.asin(space.between(-1.0, 1.0))), -90.0, 90.0)
  expect spans(space.to_degrees(space.acos(space.constant(-1.0))), 180.0, 180.0)
  expect space.acos(space.constant(1.0)).bounds() == span(0.0, 0.0)
}

test "the operand of an arcsine or an arccosine is refused if it goes beyond -1 or 1" {
  var ours = Workspace(), theirs = Workspace()
  (nominal, tolerance) = each((0.95, 0.1), (-0.95, 0.1), (1.0, 1e-16), (-1.0, 1e-16), (5.0, 0.0))
  expect ours.asin(ours.dimension(nominal, tolerance)) fails :outside_domain
  expect ours.acos(ours.dimension(nominal, tolerance)) fails :outside_domain
  expect ours.asin(theirs.dimension(nominal, tolerance)) fails :wrong_workspace
  expect ours.acos(theirs.dimension(nominal, tolerance)) fails :wrong_workspace
}

test "an operand that goes beyond 1 has an arccosine once it's capped there" {
  var space = Workspace()
  cosine = space.dimension(0.95, 0.1)
  expect space.acos(cosine) fails :outside_domain
  capped = space.smaller(cosine, space.constant(1.0))
  expect space.to_degrees(space.acos(capped)).bounds().to_fixed(2) == "0.00 to 31.79"
}

fn Workspace.degrees_to(edit self, x: Affine, y: Affine) -> Affine { @to_degrees(@direction(x, y)) }

test "a direction is anticlockwise from the x axis, and negative below it" {
  var space = Workspace()
  (x, y, degrees) =
    each((3.0, 0.0, 0.0), (0.0, -5.0, -90.0), (-3.0, -3.0, -135.0), (-3.0, 3.0, 135.0))
  expect spans(space.degrees_to(space.constant(x), space.constant(y)), degrees, degrees)
}

test "a direction that may be straight back doesn't jump to a whole turn" {
  var space = Workspace()
  x = space.dimension(-400.0, 0.5)
  expect space.degrees_to(x, space.dimension(0.0, 1.0)).bounds().to_fixed(2) == "179.85 to 180.15"
  expect space.degrees_to(x, space.dimension(-2.0, 1.0)).bounds().to_fixed(2)
    == "-179.86 to -179.56"
  expect spans(
    space.degrees_to(x, space.between(-2.0, each(0.0, -0.0))),
    180.0,
    180.286,
    slack: 0.001,
  )
  expect spans(space.degrees_to(x, space.between(-0.0, 2.0)), 179.714, 180.0, slack: 0.001)
  expect spans(space.degrees_to(x, space.constant(-0.0)), 180.0, 180.0)
}

test "a direction is only refused if both of its coordinates may be zero" {
  var space = Workspace()
  x = space.dimension(0.0, 1.0)
  expect space.degrees_to(x, space.dimension(400.0, 0.5)).bounds().to_fixed(2) == "89.85 to 90.15"
  expect spans(space.degrees_to(x, space.between(5e-324, 5.0)), 1e-300, 180.0)
  expect space.direction(x, space.between(0.0, 5.0)) fails :no_direction
  expect space.direction(space.constant(0.0), space.constant(each(0.0, -0.0))) fails :no_direction
}

test "one saw's scale drops out of a direction, and two saws' don't" {
  var space = Workspace()
  (saw, other_saw) = (space.dimension(1.0, 0.002), space.dimension(1.0, 0.002))
  x = space.mul(space.constant(400.0), saw)
  by_one = space.degrees_to(x, space.mul(space.constant(300.0), saw)).bounds()
  expect by_one.low.is_near(36.8699, 0.002) and by_one.high.is_near(36.8699, 0.002)
  by_two = space.degrees_to(x, space.mul(space.constant(300.0), other_saw)).bounds()
  expect by_two.to_fixed(2) == "36.75 to 36.98"
}

test "a wide direction keeps its terms" {
  var space = Workspace()
  (x, y) = (space.between(1.0, 3.0), space.between(1.0, 3.0))
  expect space.direction(x, y).swing_from(x).is_near(0.25, 1e-9)
}
