import random
import ../tests/exact { Exact }
import ../tests/lines
import ../tests/samples

// Whether the plane keeps its promise for operands that are dx and dy from their centers.
fn Plane.holds(self, dx: Exact, dy: Exact, answer: Exact) -> Bool {
  if not answer.is_within(@values.low(), @values.high()) { return false }

  // A plane whose offset has overflowed is never followed.
  if not @offset.is_finite() { return true }
  answer.sub(Exact(@a).mul(dx)).sub(Exact(@b).mul(dy)).is_within(@offset.low(), @offset.high())
}

test "each plane holds over its operands' ranges" (seed: Int) {
  var rng = random.new(seed)
  for _ in 0..50 {
    (x_range, x_center) = lines.draw(edit rng)
    (y_range, y_center) = lines.draw(edit rng)
    x = Operand { center: x_center, range: x_range }
    y = Operand { center: y_center, range: y_range }
    s = samples.inside(edit rng, x_range)
    t = samples.inside(edit rng, y_range)
    (dx, dy) = (s.sub(Exact(x_center)), t.sub(Exact(y_center)))

    expect sum(0.5, x, -1.0, y).holds(dx, dy, Exact(0.5).mul(s).sub(t))
    expect times(x, y).holds(dx, dy, s.mul(t))
    expect distance(x, y, (a, b) => sum(a, x, b, y).values)
      .holds(dx, dy, s.mul(s).add(t.mul(t)).sqrt())
    if y_range.low() > 0.0 {
      expect ratio(x, y, (a, b) => sum(a, x, b, y).values).holds(dx, dy, s.div(t))
    }
  }
}

test "a ratio and a distance have no error but rounding, if their operands grow together" {
  growth = Interval(0.5, 1.5)
  x = Operand { center: 3.0, range: growth.scale(3.0) }
  y = Operand { center: 4.0, range: growth.scale(4.0) }
  quotient = ratio(x, y, (a, b) => growth.mul(product(a, 3.0).add(product(b, 4.0))))
  expect quotient.values.contains(0.75) and quotient.values.width() < 1e-14
  expect quotient.offset.width() < 1e-14
  length = distance(x, y, (a, b) => growth.mul(product(a, 3.0).add(product(b, 4.0))))
  expect length.offset.width() < 1e-14
}
