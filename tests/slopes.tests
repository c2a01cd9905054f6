// The claims let any result give up its operands' terms, and leave most slopes open. Plain
// intervals would meet them, and pass the chains too. This checks that the terms are there to
// cancel.
import affine { Affine, Point, Side, Workspace }
import math { pi }
import random { Rng }
import ./helpers { add_all }

// Small enough that every operation is all but straight over a dimension's range.
const share = 1e-7

// Returns a positive dimension from about 10^-digits to 10^digits.
fn draw(edit space: Workspace, edit rng: Rng, digits: Int) -> Affine {
  nominal = (1.0 + rng.float()) * F64.from_decimal(1, rng.between(-digits, digits))
  space.dimension(nominal, share * nominal)
}

// Whether the value moves with the dimension at this rate.
fn follows(value: Affine, dimension: Affine, slope: F64) -> Bool {
  [source] = dimension.terms() else panic("a dimension has one term")
  term = value.terms().first_where(t => t.symbol == source.symbol) else return false
  (term.coefficient / source.coefficient / slope - 1.0).abs() < 1e-6
}

test "a result moves with each operand as calculus says it should" (seed: Int) {
  var space = Workspace(), rng = random.new(seed)
  for _ in 0..50 {
    x = draw(edit space, edit rng, digits: 100)
    y = draw(edit space, edit rng, digits: 100)
    (a, b) = (x.center, y.center)
    product = space.mul(x, y)
    quotient = space.div(x, y)
    expect follows(product, x, b) and follows(product, y, a)
    expect follows(quotient, x, 1.0 / b) and follows(quotient, y, -a / b / b)
    expect follows(space.div(x, space.neg(y)), y, a / b / b)
    expect follows(space.add(x, x), x, 2.0)
    expect follows(space.sub(space.neg(x), x), x, -2.0)
    expect follows(space.square(x), x, 2.0 * a)
    expect follows(space.sqrt(x), x, 0.5 / a.sqrt())
    expect follows(space.to_radians(x), x, pi / 180.0)
    expect follows(space.to_degrees(x), x, 180.0 / pi)
  }
}

test "a sine and a cosine move with their angle, in each quadrant" {
  var space = Workspace()
  radians = F64(each(-20..20)) / 3.0 + 0.1
  angle = space.dimension(radians, share)
  expect follows(space.sin(angle), angle, radians.cos())
  expect follows(space.cos(angle), angle, -radians.sin())
}

test "an arcsine and an arccosine move with their operand" {
  var space = Workspace()
  t = F64(each(-9..=9)) / 9.01
  x = space.dimension(t, share)
  expect follows(space.asin(x), x, 1.0 / (1.0 - t * t).sqrt())
  expect follows(space.acos(x), x, -1.0 / (1.0 - t * t).sqrt())
}

test "a direction moves with its point, in each quadrant and at any size" {
  var space = Workspace()
  (radians, radius) = (F64(each(-9..=9)) / 3.0 + 0.1, each(1e-290, 400.0, 1e290))
  x = space.dimension(radius * radians.cos(), share * radius)
  y = space.dimension(radius * radians.sin(), share * radius)
  direction = space.direction(x, y)
  expect follows(direction, x, -radians.sin() / radius)
  expect follows(direction, y, radians.cos() / radius)
}

// The first is so much the widest that the errors from curving it dwarf the others.
fn uneven_sources(edit space: Workspace, count: Size) -> List<Affine> {
  List.filled_by(count, i => space.dimension(0.0, 1.0.ldexp(if i == 0 { -7 } else { -30 })))
}

test "an angle keeps as many terms as a sine does" {
  var space = Workspace()
  sources = uneven_sources(edit space, affine.max_terms - 1)
  t = add_all(edit space, space.constant(0.5), sources)
  (x, y) = (
    add_all(edit space, space.constant(0.5), sources[..30]),
    add_all(edit space, space.constant(0.25), sources[30..]),
  )
  for value in [
    space.sin(t),
    space.asin(t),
    space.acos(t),
    space.to_degrees(t),
    space.direction(x, y),
  ] {
    expect sources.all(source => value.swing_from(source) > 0.0)
  }
}

fn joint_of(edit space: Workspace, parts: [Affine], side: Side) -> Point {
  [x1, y1, x2, y2, r1, r2] = parts else panic("a joint has six parts")
  space.joint(Point { x: x1, y: y1 }, Point { x: x2, y: y2 }, r1, r2, side)
}

const linkage = [1.0, 2.0, 4.0, 6.0, 3.5, 4.5]

test "a joint keeps as many terms as a sine does" {
  var space = Workspace()
  sources = uneven_sources(edit space, each(54..affine.max_terms))
  parts = List.filled_by(6, i => {
    add_all(
      edit space,
      space.constant(linkage[i]),
      sources[i * sources.size / 6..(i + 1) * sources.size / 6],
    )
  })

  joint = joint_of(edit space, parts, :left)
  expect sources.all(
    source => joint.x.swing_from(source) > 0.0 and joint.y.swing_from(source) > 0.0
  )
}

test "a joint moves with each of its parts, at any size" {
  var space = Workspace()
  scale = each(1e-280, 1.0, 1e280)
  parts = linkage.map(nominal => space.dimension(scale * nominal, scale * share))
  joint = joint_of(edit space, parts, each(Side.all))

  // Each link keeps its length, which gives two linear equations for the joint's move.
  (ax, ay) = (joint.x.center / scale - linkage[0], joint.y.center / scale - linkage[1])
  (bx, by) = (joint.x.center / scale - linkage[2], joint.y.center / scale - linkage[3])
  pushes = [(ax, 0.0), (ay, 0.0), (0.0, bx), (0.0, by), (linkage[4], 0.0), (0.0, linkage[5])]
  for i, (on_first, on_second) in pushes {
    expect follows(joint.x, parts[i], (on_first * by - on_second * ay) / (ax * by - ay * bx))
    expect follows(joint.y, parts[i], (on_second * ax - on_first * bx) / (ax * by - ay * bx))
  }
}
