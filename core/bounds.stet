// The bounds that are reported for a value.

// The exact answer is from low to high, including both.
pub data Bounds { low: F64, high: F64 }

pub fn Bounds.contains(self, x: F64) -> Bool { @low <= x <= @high }
