// What the tests of the package's calls have in common.
import affine { Affine }

// Whether the bounds hold low to high, and go beyond those by less than the slack.
pub fn spans(value: Affine, low: F64, high: F64, slack: F64 = 1e-9) -> Bool {
  found = value.bounds()
  low - slack < found.low <= low and high <= found.high < high + slack
}
