// Straight lines that stand in for curved functions over a range.
//
// A slope only decides how tight a line is. It's chosen with ordinary floats, and the offset is
// then worked out in interval arithmetic for whatever slope that gave.
import ./interval { Interval, point }

// For every t in the range that it was made for, f(t) is in `values`, and equals
// slope * (t - center) plus some number in `offset`.
pub data Line { slope: F64, offset: Interval, values: Interval }

// t² is c² + 2c(t - c) + (t - c)².
pub fn square(range: Interval, center: F64) -> Line {
  offset = point(center).square().add(range.sub(point(center)).square())
  Line { slope: 2.0 * center, offset, values: range.square() }
}
