// Laws about several calls. This file is only here for its proofs, and users can't import it.
import ./affine { Affine, Point, Side, TermLimit, Workspace }

// Each call that makes one value.
pub type Call =
  | constant(F64)
  | dimension(F64, F64)
  | between(F64, F64)
  | near(F64)
  | add
  | sub
  | neg
  | mul
  | square
  | div
  | sqrt
  | sin
  | cos
  | asin
  | acos
  | direction
  | to_radians
  | to_degrees
  | smaller
  | larger
  | condense(TermLimit)

// Two values' errors can only cancel on a symbol that they both have.
pub spec fn are_unrelated(x: Affine, y: Affine) -> Bool {
  every symbol: Int { x.on(symbol) == 0.0 or y.on(symbol) == 0.0 }
}

// No correlation is invented: a value that has nothing to do with the operands has nothing to do
// with the result. And the workspace still accepts both, so that goes for a chain of any length.
pub fn make(edit space: Workspace, call: Call, x: Affine, y: Affine) -> Affine {
  claim if succeeds { space.owns(result) }
  claim every other: Affine {
    if (old space).owns(other) { space.owns(other) }
  }

  claim if succeeds {
    every other: Affine {
      if (old space).owns(other) and are_unrelated(other, x) and are_unrelated(other, y) {
        are_unrelated(other, result)
      }
    }
  }

  match call {
    :constant(number) => space.constant(number)
    :dimension(nominal, tolerance) => space.dimension(nominal, tolerance)
    :between(low, high) => space.between(low, high)
    :near(number) => space.near(number)
    :add => space.add(x, y)
    :sub => space.sub(x, y)
    :neg => space.neg(x)
    :mul => space.mul(x, y)
    :square => space.square(x)
    :div => space.div(x, y)
    :sqrt => space.sqrt(x)
    :sin => space.sin(x)
    :cos => space.cos(x)
    :asin => space.asin(x)
    :acos => space.acos(x)
    :direction => space.direction(x, y)
    :to_radians => space.to_radians(x)
    :to_degrees => space.to_degrees(x)
    :smaller => space.smaller(x, y)
    :larger => space.larger(x, y)
    :condense(limit) => space.condense(x, limit)
  }
}

// The same goes for a joint, which makes two values from six.
pub fn make_joint(
  edit space: Workspace,
  first: Point,
  second: Point,
  first_link: Affine,
  second_link: Affine,
  side: Side,
) -> Point {
  claim if succeeds { space.owns_point(result) }
  claim every other: Affine {
    if (old space).owns(other) { space.owns(other) }
  }

  claim if succeeds {
    every other: Affine {
      if (old space).owns(other)
          and are_unrelated(other, first.x)
          and are_unrelated(other, first.y)
          and are_unrelated(other, second.x)
          and are_unrelated(other, second.y)
          and are_unrelated(other, first_link)
          and are_unrelated(other, second_link) {
        are_unrelated(other, result.x) and are_unrelated(other, result.y)
      }
    }
  }

  space.joint(first, second, first_link, second_link, side)
}

// Errors with a common source cancel: a value less itself depends on nothing that came before.
pub fn subtract_itself(edit space: Workspace, x: Affine) -> Affine {
  claim if succeeds {
    every other: Affine {
      if (old space).owns(other) { are_unrelated(other, result) }
    }
  }

  prove every symbol: Int { not (1.0 * x.on(symbol) + -1.0 * x.on(symbol)).abs() > 0.0 } by {
    cancels(x.on(symbol))
  }

  space.sub(x, x)
}

proof fn cancels(x: F64) { claim not (1.0 * x + -1.0 * x).abs() > 0.0 }
