import random
import ../tests/exact { Exact }
import ../tests/lines
import ../tests/samples

// Whether the plane keeps its promise for operands that are dx and dy from their centers.
fn Plane.holds(self, dx: Exact, dy: Exact, answer: Exact) -> Bool {
  if not answer.is_within(@values.low(), @values.high()) { return false }

  // A plane whose offset has overflowed is never followed.
  if not @offset.is_finite() { return true }
  answer.sub(Exact(@a).mul(dx)).sub(Exact(@b).mul(dy)).is_within(@offset.low(), @offset.high())
}

test "each plane holds over its operands' ranges" (seed: Int) {
  var rng = random.new(seed)
  for _ in 0..50 {
    (x_range, x_center) = lines.draw(edit rng)
    (y_range, y_center) = lines.draw(edit rng)
    x = Operand { center: x_center, range: x_range }
    y = Operand { center: y_center, range: y_range }
    s = samples.inside(edit rng, x_range)
    t = samples.inside(edit rng, y_range)
    (dx, dy) = (s.sub(Exact(x_center)), t.sub(Exact(y_center)))

    expect sum(0.5, x, -1.0, y).holds(dx, dy, Exact(0.5).mul(s).sub(t))
    expect plus(x, y).holds(dx, dy, s.add(t)) and minus(x, y).holds(dx, dy, s.sub(t))
    expect times(x, y).holds(dx, dy, s.mul(t))
    expect distance(x, y, (a, b) => sum(a, x, b, y).values)
      .holds(dx, dy, s.mul(s).add(t.mul(t)).sqrt())
    if not y_range.contains(0.0) and quotient(x, y).has_finite_slopes() {
      expect quotient(x, y).holds(dx, dy, s.div(t))
    }

    if y_range.low() > 0.0 {
      expect ratio(x, y, (a, b) => sum(a, x, b, y).values).holds(dx, dy, s.div(t))
    }

    (above, below) = (x_range.sub(y_range).high(), y_range.sub(x_range).high())
    if above > 0.0 and below > 0.0 {
      expect crossing(:smaller, x, below, y, above).holds(dx, dy, s.smaller(t))
      expect crossing(:larger, x, above, y, below).holds(dx, dy, s.larger(t))
    }
  }
}

test "a ratio and a distance have no error but rounding, if their operands grow together" {
  growth = Interval(0.5, 1.5)
  x = Operand { center: 3.0, range: growth.scale(3.0) }
  y = Operand { center: 4.0, range: growth.scale(4.0) }
  share = ratio(x, y, (a, b) => growth.mul(product(a, 3.0).add(product(b, 4.0))))
  expect share.values.contains(0.75) and share.values.width() < 1e-14
  expect share.offset.width() < 1e-14
  length = distance(x, y, (a, b) => growth.mul(product(a, 3.0).add(product(b, 4.0))))
  expect length.offset.width() < 1e-14
}

test "the plane across a kink has the least error that any plane could" {
  x = Operand { center: 1.0, range: Interval(-1.0, 3.0) }
  plane = crossing(:larger, x, 3.0, Operand { center: 0.0, range: point(0.0) }, 1.0)
  expect plane
    == Plane { a: 0.75, b: 0.25, offset: Interval(0.75, 1.5), values: Interval(0.0, 3.0) }
}
