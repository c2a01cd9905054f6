import math { pi }
import random
import ../tests/quarter_turns { near_quarter_turns }
import ../tests/exact { Exact }
import ../tests/lines
import ../tests/samples

test "the lines for sine and cosine hold over their ranges" (seed: Int) {
  var rng = random.new(seed), latest = Samples()
  for _ in 0..20 {
    (range, center) = lines.draw(edit rng)
    t = samples.inside(edit rng, range)
    (sine, cosine) = t.sin_cos()
    expect lines.holds(Wave.sine.line(range, center, edit latest), center, t, sine)
    expect lines.holds(Wave.cosine.line(range, center, edit latest), center, t, cosine)
  }
}

// The last is the float that comes closest to a multiple of pi / 2.
const hard_angles = [
  0.0,
  5e-324,
  1e-8,
  pi / 2.0,
  pi,
  2.0 * pi,
  1e22,
  F64.max_value(),
  5.319372648326541e255,
]

test "the library's sine and cosine are as close as the bounds assume, at the hardest angles" {
  angle = hard_angles[each(0..hard_angles.size)] * each(1.0, -1.0)
  (sine, cosine) = Exact(angle).sin_cos()
  for (wave, answer) in [(Wave.sine, sine), (Wave.cosine, cosine)] {
    found = wave.values(point(angle))
    expect answer.is_within(found.low(), found.high()) and found.high() - found.low() < 2e-15
  }
}

test "a sample is covered, at angles of each size that are all but a multiple of pi / 2" {
  sign = each(1.0, -1.0)
  for size in near_quarter_turns(up_to_bits: 64) {
    angle = sign * size
    (sine, cosine) = Exact(angle).sin_cos()

    // Any one of the three angles may be the only large one.
    for at in [at_low, at_high, at_center] {
      angles = List.filled_by(3, k => if k == at { angle } else { 0.0 })
      found = sample(angles[at_low], angles[at_high], angles[at_center])
      for (estimate, answer) in [(found.sines[at], sine), (found.cosines[at], cosine)] {
        expect answer.is_within(covering(estimate).low(), covering(estimate).high())
      }
    }
  }
}

fn Wave.height_at(self, angle: F64) -> F64 {
  if self is :sine { angle.sin_full_range() } else { angle.cos_full_range() }
}

test "samples match the library's full-range functions, to the last bit" (seed: Int) {
  var rng = random.new(seed)
  for _ in 0..200 {
    quarter_turns = F64(rng.below(1 << rng.below(30))) * (pi / 2.0)
    angle = (rng.float() - 0.5).ldexp(rng.between(-40, 30))
    center = if rng.chance(0.5) { samples.wild(edit rng) } else { angle }
    found = sample(min(angle, quarter_turns), max(angle, quarter_turns), center)
    for k, x in found.angles[..3] {
      expect found.sines[k].bits() == x.sin_full_range().bits()
      expect found.cosines[k].bits() == x.cos_full_range().bits()
    }
  }
}

test "samples are taken again if any of their angles has changed" {
  var latest = sample(0.0, 1.0, 0.5)
  (low, high, center) = each((-0.0, 1.0, 0.5), (0.25, 1.0, 0.5), (0.0, 2.0, 0.5), (0.0, 1.0, 0.25))
  latest.update(Interval(low, high), center)
  expect latest.sines.map(x => x.bits()) == sample(low, high, center).sines.map(x => x.bits())
}

test "a wave's values include each peak and trough in the range, and little else" {
  wave = each(Wave.all)
  for tenths in -70..70 by 3 {
    for width in [0.1, 1.0, 2.9, 3.0, 3.2, 4.7, 5.9, 7.0] {
      start = F64(tenths) / 10.0
      heights = List.filled_by(201, i => wave.height_at(start + width * (F64(i) / 200.0)))
      found = wave.values(Interval(start, start + width))
      expect heights.all(height => found.contains(height))
      expect heights.any(height => height < found.low() + 1e-3)
      expect heights.any(height => height > found.high() - 1e-3)
    }
  }
}

test "a peak or a trough counts, however close it is to an end of the range" {
  hair = each(1e-3, 1e-7, 1e-12)
  for quarter_turns in -8..=8 {
    turn = F64(quarter_turns) * (pi / 2.0)
    wave = if quarter_turns % 2 == 0 { Wave.cosine } else { Wave.sine }
    extreme = wave.height_at(turn).round()
    for (before, after) in [(hair, 1.0), (1.0, hair), (hair, hair)] {
      expect wave.values(Interval(turn - before, turn + after)).contains(extreme)
    }

    // With a turn at each end, the slopes there have the same sign, as if there were none.
    expect wave.values(Interval(turn - hair, turn + pi + hair)) == full_swing
  }
}

test "a sample is widened by all the error that the library is allowed" {
  size = each(1e-300, 0.25, 0.3, 0.5 - F64.epsilon() / 4.0, 0.5, 0.9999999999)
  estimate = size * each(1.0, -1.0)
  last_place = size.nextafter(1.0) - size
  expect covering(estimate).contains(estimate - last_place)
  expect covering(estimate).contains(estimate + last_place)
}
