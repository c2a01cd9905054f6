import random
import ../tests/exact { Exact, angle_of }
import ../tests/lines
import ../tests/samples

test "the lines for arcsine and arccosine hold over their ranges" (seed: Int) {
  var rng = random.new(seed)
  for _ in 0..20 {
    range = samples.sines(edit rng)
    center = if rng.chance(0.8) { range.middle() } else { samples.ordinary(edit rng) }
    t = samples.inside(edit rng, range)
    expect lines.holds(asin(range, center), center, t, t.asin())
    expect lines.holds(acos(range, center), center, t, t.acos())
  }
}

test "the line for arcsine holds where the curve is furthest from it" (seed: Int) {
  var rng = random.new(seed)
  for _ in 0..20 {
    range = samples.sines(edit rng)
    line = asin(range, range.middle())
    if line.slope < 1.0 { continue }
    cosine = Exact(1.0).div(Exact(line.slope))
    sine = Exact(1.0).sub(cosine.mul(cosine)).sqrt()
    for t in [sine.neg(), sine] {
      if t.is_within(range.low(), range.high()) {
        expect lines.holds(line, range.middle(), t, t.asin())
      }
    }
  }
}

// Whether the float is the exact number, apart from rounding.
fn is_rounded_from(x: F64, answer: Exact) -> Bool {
  answer.sub(Exact(x)).abs().compare(4e-15 * x.abs() + 1e-322) <= 0
}

test "an arcsine's and an arccosine's values are no wider than the true ones" (seed: Int) {
  var rng = random.new(seed)
  for _ in 0..10 {
    range = samples.sines(edit rng)
    (low, high) = (Exact(range.low()), Exact(range.high()))
    (rising, falling) = (asin(range, 0.0).values, acos(range, 0.0).values)
    expect is_rounded_from(rising.low(), low.asin()) and is_rounded_from(rising.high(), high.asin())
    expect is_rounded_from(falling.low(), high.acos())
      and is_rounded_from(falling.high(), low.acos())
  }
}

test "a direction's values are no wider than those of its box's corners" (seed: Int) {
  var rng = random.new(seed)
  for _ in 0..10 {
    (x, x_center) = lines.draw(edit rng)
    (y, y_center) = lines.draw(edit rng)
    if x.contains(0.0) and y.contains(0.0) { continue }
    turn = if x.high() < 0.0 and y.contains(0.0) {
      exact.half_turn().mul(Exact(2.0))
    } else {
      Exact(0.0)
    }

    corners = [x.low(), x.high()].flat_map(s => [y.low(), y.high()].map(t => {
      angle = angle_of(Exact(s), Exact(t))
      if t < 0.0 { angle.add(turn) } else { angle }
    }))

    (run, rise) = (Operand { center: x_center, range: x }, Operand { center: y_center, range: y })
    found = direction(run, rise, (a, b) => x.scale(a).add(y.scale(b))).values
    expect corners.all(angle => angle.is_within(found.low(), found.high()))
    expect corners.any(angle => is_rounded_from(found.low(), angle))
    expect corners.any(angle => is_rounded_from(found.high(), angle))
  }
}

test "the library's atan2 is as close as the bounds assume" (seed: Int) {
  var rng = random.new(seed)
  for _ in 0..40 {
    x = samples.wild(edit rng)
    y = if rng.chance(0.5) { samples.wild(edit rng).abs() } else { x.abs() * rng.float() }
    if x == 0.0 and y == 0.0 { continue }
    found = upper_angle(x, y)
    expect angle_of(Exact(x), Exact(y)).is_within(found.low(), found.high())
  }
}

test "an angle is widened by all the error that the library is allowed" {
  estimate = each(1e-323, 1e-308, 1e-300, 0.3, 1.0 - F64.epsilon() / 2.0, 1.0, 3.0)
  last_place = estimate.nextafter(4.0) - estimate
  expect covering(estimate).contains(estimate - 2.0 * last_place)
  expect covering(estimate).contains(estimate + 2.0 * last_place)
}
