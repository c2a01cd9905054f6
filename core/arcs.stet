// Angles, in radians.
import math { pi }
import ./interval { Interval, point }

// Covers the true pi, which is just above the float.
const half_turn = Interval(pi, pi.nextafter(4.0))

pub const degrees_per_radian = point(180.0).div(half_turn)
