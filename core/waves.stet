// Straight lines that stand in for sine and cosine.
//
// These rely on the standard library's promise that its sine and cosine are within one unit in the
// last place, for any finite angle.
import ./curves { Line }
import ./interval { Interval, point }

pub type Wave = sine | cosine

// By Taylor's theorem, f(t) is f(c) + f'(c)(t - c) + f''(s)(t - c)² / 2 for some s between c and t,
// and both waves have f'' = -f.
pub inline fn Wave.line(self, range: Interval, center: F64) -> Line {
  values = @values(range)
  passed = if range.contains(center) { values } else { @values(range.hull(point(center))) }
  slope = @slope(center)
  deviation = range.measured_from(center)
  tilt = covering(slope).sub(point(slope)).mul(deviation)
  bend = passed.scale(-0.5).mul(deviation.square())
  Line { slope, offset: covering(@height(center)).add(tilt.add(bend)), values }
}

const full_swing = Interval(-1.0, 1.0)

// Peaks and troughs are pi apart, so a range that's no wider than this has at most one.
const max_stretch = 3.0

inline fn Wave.values(self, range: Interval) -> Interval {
  if range.width() <= max_stretch { return @values_from(range.low(), range.high()) }
  middle = range.middle()
  @values_from(range.low(), middle).hull(@values_from(middle, range.high()))
}

// The slopes at the ends say whether the wave turns between them. That needs no multiple of pi,
// which would be too inexact for a large angle.
inline fn Wave.values_from(self, start: F64, end: F64) -> Interval {
  if end - start > max_stretch { return full_swing }
  ends = covering(@height(start)).hull(covering(@height(end)))
  (first_slope, last_slope) = (@slope(start), @slope(end))
  Interval(
    if first_slope < 0.0 and last_slope > 0.0 { -1.0 } else { ends.low() },
    if first_slope > 0.0 and last_slope < 0.0 { 1.0 } else { ends.high() },
  )
}

fn Wave.height(self, angle: F64) -> F64 {
  match self {
    :sine => angle.sin_full_range()
    :cosine => angle.cos_full_range()
  }
}

fn Wave.slope(self, angle: F64) -> F64 {
  match self {
    :sine => angle.cos_full_range()
    :cosine => -angle.sin_full_range()
  }
}

// Covers the true sine or cosine, allowing twice the error that the library promises.
inline fn covering(estimate: F64) -> Interval {
  slack = Interval(1.0 - 2.0 * F64.epsilon(), 1.0 + 2.0 * F64.epsilon())
  slack.scale(estimate).intersect(full_swing)
}
