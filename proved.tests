// Uses several workspaces by turns, and keeps its own record of which one made each value. The
// claims go by ids, and this never looks at one.
import random

data Made { maker: Int, value: Affine }

const unary: List<Call> = [
  :neg,
  :square,
  :sqrt,
  :sin,
  :cos,
  :asin,
  :acos,
  :to_radians,
  :to_degrees,
  :condense(1),
  :condense(64),
]

const binary: List<Call> = [:add, :sub, :mul, :div, :direction, :smaller, :larger]

// Some of these would be refused as a divisor or under a root, but `wrong_workspace` comes first.
const sources: List<Call> = [
  :dimension(100.0, 0.5),
  :constant(0.0),
  :between(-2.0, 1.0),
  :near(0.1),
]

test "a call is refused as another workspace's exactly when an operand is" (seed: Int) {
  var spaces = List.filled_by(3, _ => Workspace()), made = List<Made>(), rng = random.new(seed)
  for maker in 0..3 {
    count = if rng.chance(0.5) { 1 } else { rng.between(2, 200) }
    for _ in 0..count {
      made.push(Made { maker, value: spaces[maker].dimension(100.0, 0.5) })
    }
  }

  calls = sources + unary + binary
  for _ in 0..300 {
    maker = rng.below(3)
    call = calls[rng.below(calls.size)]
    x = made[rng.below(made.size)]
    y = made[rng.below(made.size)]
    if x.maker == y.maker {
      expect x.value.swing_from(y.value) >= 0.0
    } else {
      expect x.value.swing_from(y.value) fails :wrong_workspace
    }

    if (x.maker != maker and not sources.has(call)) or (y.maker != maker and binary.has(call)) {
      expect make(edit spaces[maker], call, x.value, y.value) fails :wrong_workspace
      continue
    }

    value = make(edit spaces[maker], call, x.value, y.value) catch refusal {
      expect refusal != :wrong_workspace
      continue
    }

    made.push(Made { maker, value })
  }
}
