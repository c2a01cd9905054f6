// Straight lines that stand in for sine and cosine.
//
// These rely on the standard library's promise that its sine and cosine are within one unit in the
// last place, for any finite angle.
import ./curves { Line }
import ./interval { Interval, point }

pub type Wave = sine | cosine

// The sines and cosines of a range's low end, its high end and a center. A caller who asks for one
// wave usually wants the other next, so a workspace keeps its latest samples.
pub type Samples { angles: [F64; 4], sines: [F64; 4], cosines: [F64; 4] }

const at_low = 0
const at_high = 1
const at_center = 2

pub fn Samples.new() -> Samples { sample(0.0, 0.0, 0.0) }

// Up to here, `quick_samples` is well within the angles that it may be given.
const max_quick_angle = 1e8

// The fourth lane only fills up the vector.
simd fn sample(low: F64, high: F64, center: F64) -> Samples {
  angles = [low, high, center, center]
  if low.abs() < max_quick_angle
      and high.abs() < max_quick_angle
      and center.abs() < max_quick_angle {
    return quick_samples(angles)
  }

  Samples {
    angles,
    sines: [low.sin_full_range(), high.sin_full_range(), center.sin_full_range(), 0.0],
    cosines: [low.cos_full_range(), high.cos_full_range(), center.cos_full_range(), 0.0],
  }
}

inline fn quick_samples(angles: [F64; 4]) -> Samples {
  // The library only promises that `sin` and `cos` are within one unit in the last place this far.
  proved require every angle in angles { angle.abs() <= 200e6 }

  var sines = [0.0; 4], cosines = [0.0; 4]
  for k in 0..4 { sines[k] = angles[k].sin() }
  for k in 0..4 { cosines[k] = angles[k].cos() }
  Samples { angles, sines, cosines }
}

// It goes by the bits, since 0.0 and -0.0 have different sines.
inline fn Samples.update(edit self, range: Interval, center: F64) {
  if @angles[at_center].bits() != center.bits()
      or @angles[at_low].bits() != range.low().bits()
      or @angles[at_high].bits() != range.high().bits() {
    self = sample(range.low(), range.high(), center)
  }
}

// By Taylor's theorem, f(t) is f(c) + f'(c)(t - c) + f''(s)(t - c)² / 2 for some s between c and t,
// and both waves have f'' = -f.
pub inline fn Wave.line(self, range: Interval, center: F64, edit latest: Samples) -> Line {
  latest.update(range, center)
  values = if range.width() <= max_stretch { @values_between(latest) } else { @values(range) }
  passed = if range.contains(center) { values } else { @values(range.hull(point(center))) }
  slope = @slope(latest, at_center)
  deviation = range.measured_from(center)
  tilt = covering(slope).measured_from(slope).mul(deviation)
  bend = passed.scale(-0.5).mul(deviation.square())
  Line { slope, offset: covering(@height(latest, at_center)).add(tilt.add(bend)), values }
}

const full_swing = Interval(-1.0, 1.0)

// Peaks and troughs are pi apart, so a range that's no wider than this has at most one.
const max_stretch = 3.0

simd fn Wave.values(self, range: Interval) -> Interval {
  if range.width() <= max_stretch { return @values_from(range.low(), range.high()) }
  middle = range.middle()
  @values_from(range.low(), middle).hull(@values_from(middle, range.high()))
}

inline fn Wave.values_from(self, start: F64, end: F64) -> Interval {
  if end - start > max_stretch { full_swing } else { @values_between(sample(start, end, end)) }
}

// The slopes at the ends say whether the wave turns between them. That needs no multiple of pi,
// which would be too inexact for a large angle.
inline fn Wave.values_between(self, samples: Samples) -> Interval {
  ends = covering(@height(samples, at_low)).hull(covering(@height(samples, at_high)))
  (first_slope, last_slope) = (@slope(samples, at_low), @slope(samples, at_high))
  if first_slope < 0.0 and last_slope > 0.0 { return Interval(-1.0, ends.high()) }
  if first_slope > 0.0 and last_slope < 0.0 { return Interval(ends.low(), 1.0) }
  ends
}

inline fn Wave.height(self, samples: Samples, at: Int) -> F64 {
  match self {
    :sine => samples.sines[at]
    :cosine => samples.cosines[at]
  }
}

inline fn Wave.slope(self, samples: Samples, at: Int) -> F64 {
  match self {
    :sine => samples.cosines[at]
    :cosine => -samples.sines[at]
  }
}

// Covers the true sine or cosine, allowing twice the error that the library promises.
inline fn covering(estimate: F64) -> Interval {
  slack = Interval(1.0 - 2.0 * F64.epsilon(), 1.0 + 2.0 * F64.epsilon())
  wide = slack.scale(estimate)
  if estimate.abs() < 0.999_999_999 { wide } else { wide.intersect(full_swing) }
}
