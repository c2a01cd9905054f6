import math { pi }
import random
import ../tests/exact { Exact }
import ../tests/lines
import ../tests/samples

test "the lines for sine and cosine hold over their ranges" (seed: Int) {
  var rng = random.new(seed)
  for _ in 0..20 {
    (range, center) = lines.draw(edit rng)
    t = samples.inside(edit rng, range)
    (sine, cosine) = t.sin_cos()
    expect lines.holds(Wave.sine.line(range, center), center, t, sine)
    expect lines.holds(Wave.cosine.line(range, center), center, t, cosine)
  }
}

// The last is the float that comes closest to a multiple of pi / 2.
const hard_angles = [
  0.0,
  5e-324,
  1e-8,
  pi / 2.0,
  pi,
  2.0 * pi,
  1e22,
  F64.max_value(),
  5.319372648326541e255,
]

test "the library's sine and cosine are as close as the bounds assume, at the hardest angles" {
  angle = hard_angles[each(0..hard_angles.size)] * each(1.0, -1.0)
  (sine, cosine) = Exact(angle).sin_cos()
  for (wave, answer) in [(Wave.sine, sine), (Wave.cosine, cosine)] {
    found = wave.values(point(angle))
    expect answer.is_within(found.low(), found.high()) and found.high() - found.low() < 2e-15
  }
}

test "a wave's values include each peak and trough in the range, and little else" {
  wave = each(Wave.all)
  for tenths in -70..70 by 3 {
    for width in [0.1, 1.0, 2.9, 3.0, 3.2, 4.7, 5.9, 7.0] {
      start = F64(tenths) / 10.0
      heights = List.filled_by(201, i => wave.height(start + width * (F64(i) / 200.0)))
      found = wave.values(Interval(start, start + width))
      expect heights.all(height => found.contains(height))
      expect heights.any(height => height < found.low() + 1e-3)
      expect heights.any(height => height > found.high() - 1e-3)
    }
  }
}
