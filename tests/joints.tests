// Linkages whose joints are known. linkages.tests checks random ones against exact arithmetic.
import affine { Affine, Bounds, Point, Side, Workspace }
import random
import ./helpers { spans }

fn pivot(space: Workspace, x: F64, y: F64) -> Point {
  Point { x: space.constant(x), y: space.constant(y) }
}

data Drawing {
  first: (F64, F64) = (10.0, 20.0),
  second: (F64, F64) = (10.0, 520.0),
  links: (F64, F64) = (300.0, 400.0),
}

fn Drawing.joint(self, side: Side) -> Point {
  var space = Workspace()
  (first, second) = (pivot(space, @first.0, @first.1), pivot(space, @second.0, @second.1))
  space.joint(first, second, space.constant(@links.0), space.constant(@links.1), side)
}

test "a joint is on the side that was asked for" {
  (left, right) = (Drawing {}.joint(:left), Drawing {}.joint(:right))
  expect spans(left.x, -230.0, -230.0) and spans(left.y, 200.0, 200.0)
  expect spans(right.x, 250.0, 250.0) and spans(right.y, 200.0, 200.0)
}

test "swapping the pivots swaps the side, and a joint can be the next one's pivot" {
  var space = Workspace()
  (origin, foot, five) = (pivot(space, 0.0, 0.0), pivot(space, 6.0, 0.0), space.constant(5.0))
  (first, second, side) = each((origin, foot, Side.left), (foot, origin, Side.right))
  joint = space.joint(first, second, five, five, side)
  expect spans(joint.x, 3.0, 3.0) and spans(joint.y, 4.0, 4.0)
  next = space.joint(joint, foot, space.constant(6.0), five, :left)
  expect spans(next.x, 9.0, 9.0) and spans(next.y, 4.0, 4.0)
}

test "links that can't meet are refused" {
  side = each(Side.all)
  for length in [-300.0, 0.0, 50.0, 950.0] {
    expect Drawing { links: (length, 400.0) }.joint(side) fails :cannot_assemble
    expect Drawing { links: (400.0, length) }.joint(side) fails :cannot_assemble
  }

  expect Drawing { links: (0.0, 500.0) }.joint(side) fails :cannot_assemble
  expect Drawing { second: (10.0, 20.0), links: (300.0, 300.0) }.joint(side) fails :cannot_assemble
}

test "links that only meet in line with their pivots are refused, since that's on neither side" {
  expect Drawing { links: (each(100.0, 900.0), 400.0) }.joint(:left) fails :cannot_assemble
  expect Drawing { links: (each(100.0 + 1e-9, 900.0 - 1e-9), 400.0) }.joint(:left) succeeds
}

test "a linkage goes together at any size" {
  unit = 1.0.ldexp(each(-1020, -600, 600, 1019))
  drawing = Drawing {
    first: (0.0, 0.0),
    second: (25.0 * unit, 0.0),
    links: (15.0 * unit, 20.0 * unit),
  }

  joint = drawing.joint(:left)
  expect spans(joint.x, 9.0 * unit, 9.0 * unit, slack: 1e-9 * unit)
  expect spans(joint.y, 12.0 * unit, 12.0 * unit, slack: 1e-9 * unit)
  expect Drawing { ..drawing, links: (unit, unit) }.joint(:left) fails :cannot_assemble
}

test "pivots may be as close together as they like" {
  joint = Drawing { first: (0.0, 0.0), second: (1e-300, 0.0), links: (300.0, 300.0) }.joint(:left)
  expect spans(joint.x, 5e-301, 5e-301) and spans(joint.y, 300.0, 300.0)
}

test "a joint only overflows if its links go together" {
  most = F64.max_value()
  apart = Drawing { first: (-most, -most), second: (most, most), links: (most, most) }
  expect apart.joint(:left) fails :cannot_assemble
  beyond = Drawing { first: (0.0, most), second: (1e308, most), links: (1e308, 1e308) }
  expect beyond.joint(:left) fails :overflow
  expect beyond.joint(:right) succeeds
}

// The second pivot is on the x axis, and everything is multiplied by the scale.
fn toggle(edit space: Workspace, gap: F64, scale: Affine) -> Point {
  [x, first, second] = [gap, 100.0, 100.0].map(size => space.mul(space.dimension(size, 0.1), scale))
    else panic("there are three lengths")
  space.joint(pivot(space, 0.0, 0.0), Point { x, y: space.constant(0.0) }, first, second, :left)
}

test "a toggle is refused if any of its parts wouldn't go together" {
  var space = Workspace()
  one = space.constant(1.0)
  joint = toggle(edit space, 199.6, one)
  expect spans(joint.y, 3.161, 8.363, slack: 0.137)
  expect toggle(edit space, 199.8, one) fails :cannot_assemble
}

test "a saw that's out by more than a toggle's slack neither refuses it nor turns it" {
  var space = Workspace()
  saw = space.dimension(1.0, 0.01)
  joint = toggle(edit space, 199.6, saw)
  expect space.to_degrees(space.direction(joint.x, joint.y)).swing_from(saw) < 1e-6
}

test "a slanted toggle's sideways error cancels, along the line of its pivots" {
  var space = Workspace()
  (first, second) = (space.dimension(100.0, 0.1), space.dimension(100.0, 0.1))
  joint = space.joint(pivot(space, 0.0, 0.0), pivot(space, 141.25, 141.25), first, second, :left)
  expect spans(space.add(joint.x, joint.y), 141.25, 141.25, slack: 0.15)
}

test "wide tolerances go together, so long as every choice does" {
  var space = Workspace()
  (origin, zero, link) = (pivot(space, 0.0, 0.0), space.constant(0.0), space.constant(100.0))
  slider = Point { x: space.between(1.0, 199.0), y: zero }
  joint = space.joint(origin, slider, link, link, :left)
  expect spans(joint.y, 9.9875, 99.9987, slack: 0.0075) and joint.y.bounds().high <= 100.0
  expect space.joint(origin, slider, slider.x, space.constant(1.5), :left) succeeds
}

test "with independent parts, a joint is refused just when some choice of them wouldn't meet" (
  seed: Int,
) {
  var space = Workspace(), rng = random.new(seed)
  for _ in 0..200 {
    parts = List.filled_by(6, _ => space.dimension(100.0 * rng.float(), 30.0 * rng.float().powi(4)))
    [x1, y1, x2, y2, r1, r2] = parts.map(part => part.bounds()) else panic("there are six parts")
    (run, rise) = (separation(x1, x2), separation(y1, y2))
    goes_together = run.high.hypot(rise.high) < r1.low + r2.low
      and run.low.hypot(rise.low) > separation(r1, r2).high
    (first, second) = (Point { x: parts[0], y: parts[1] }, Point { x: parts[2], y: parts[3] })
    if goes_together {
      expect space.joint(first, second, parts[4], parts[5], :left) succeeds
    } else {
      expect space.joint(first, second, parts[4], parts[5], :left) fails :cannot_assemble
    }
  }
}

// How far apart two numbers with these bounds can be.
fn separation(a: Bounds, b: Bounds) -> Bounds {
  Bounds {
    low: max(0.0, max(a.low - b.high, b.low - a.high)),
    high: max(a.high - b.low, b.high - a.low),
  }
}

test "another workspace's value is refused in any place, before links that can't meet" {
  var ours = Workspace(), theirs = Workspace(), values = List.filled(6, ours.constant(0.0))
  values[each(0..6)] = theirs.constant(0.0)
  (first, second) = (Point { x: values[0], y: values[1] }, Point { x: values[2], y: values[3] })
  expect ours.joint(first, second, values[4], values[5], :left) fails :wrong_workspace
}

// README.md points to this one as an example. One saw cuts all four bars. The crank turns about the
// origin, and drives the rocker about its foot through the coupler.
test "the saw drops out of a four-bar linkage's angle" {
  var space = Workspace()
  saw = space.dimension(1.0, 0.002)
  crank = space.mul(space.dimension(60.0, 0.05), saw)
  coupler = space.mul(space.dimension(200.0, 0.1), saw)
  rocker = space.mul(space.dimension(150.0, 0.1), saw)
  frame = space.mul(space.dimension(180.0, 0.1), saw)

  turn = space.to_radians(space.dimension(120.0, 0.1))
  tip = Point { x: space.mul(crank, space.cos(turn)), y: space.mul(crank, space.sin(turn)) }
  foot = Point { x: frame, y: space.constant(0.0) }
  joint = space.joint(tip, foot, coupler, rocker, :left)
  angle = space.to_degrees(space.direction(space.sub(joint.x, foot.x), space.sub(joint.y, foot.y)))

  expect spans(angle, 102.813, 103.066, slack: 0.023)
  expect angle.bounds().to_fixed(2) == "102.81 to 103.07"
  expect angle.swing_from(saw) < 0.001
}
