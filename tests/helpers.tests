// What the tests of the package's calls have in common.
import affine { Affine, Bounds, Workspace }

pub fn span(low: F64, high: F64) -> Bounds { Bounds { low, high } }

// Whether the bounds hold low to high, and go beyond those by less than the slack.
pub fn spans(value: Affine, low: F64, high: F64, slack: F64 = 1e-9) -> Bool {
  found = value.bounds()
  low - slack < found.low <= low and high <= found.high < high + slack
}

pub fn add_all(edit space: Workspace, base: Affine, parts: [Affine]) -> Affine {
  var sum = copy base
  for part in parts { sum = space.add(sum, part) }
  sum
}

// Adds that many separate dimensions to the base, making each as it's needed.
pub fn stack_up(
  edit space: Workspace,
  base: Affine,
  count: Size,
  nominal: F64,
  tolerance: F64,
) -> Affine {
  var stack = copy base
  for _ in 0..count {
    stack = space.add(stack, space.dimension(nominal, tolerance))
  }

  stack
}
