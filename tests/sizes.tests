// A value's size is the larger of it and its negation. chains.tests draws all sorts of values.
import affine { Affine, Workspace }

// Expects a size from exactly 0 to about `most` in either order, and the same below zero from
// `smaller`.
fn expect_size_up_to(edit space: Workspace, value: Affine, most: F64) {
  negation = space.neg(value)
  (x, y) = each((value, negation), (negation, value))
  (size, opposite) = (space.larger(x, y), space.smaller(x, y))
  expect size.bounds().low == 0.0 and size.bounds().high.is_near(most, 1e-9)
  expect opposite.bounds().high == 0.0 and opposite.bounds().low.is_near(-most, 1e-9)
  expect space.sqrt(size) succeeds
}

// Adds up that many separate dimensions of 0 ± 0.125.
fn play_of(edit space: Workspace, count: Size) -> Affine {
  var stack = space.constant(0.0)
  for _ in 0..count { stack = space.add(stack, space.dimension(0.0, 0.125)) }
  stack
}

test "the size of a misalignment that can go either way starts at zero" {
  var space = Workspace()
  (nominal, tolerance, most) = each((0.1, 0.3, 0.4), (0.0, 1.0, 1.0))
  misalignment = space.dimension(nominal, tolerance)
  expect_size_up_to(edit space, misalignment, most)
}

test "the size of a value that's always negative is its negation" {
  var space = Workspace()
  overlap = space.dimension(-3.0, 0.5)
  (x, y) = each((overlap, space.neg(overlap)), (space.neg(overlap), overlap))
  expect space.larger(x, y).bounds().to_fixed(3) == "2.500 to 3.500"
}

test "the size of the difference of two stops on a bracket starts at zero" {
  var space = Workspace()
  bracket = space.dimension(300.0, 4.0)
  first = space.add(bracket, space.dimension(10.125, 0.25))
  second = space.add(bracket, space.dimension(10.0, 0.125))
  difference = space.sub(first, second)
  expect_size_up_to(edit space, difference, 0.5)
}

test "the size of a value with too many terms starts at zero" {
  var space = Workspace(), stack = space.constant(1.0)
  for _ in 0..70 { stack = space.add(stack, space.dimension(0.0, 0.125)) }
  expect_size_up_to(edit space, stack, 9.75)
}

// This gap's terms clear zero, but rounding has left its bounds a hair below. From 75 steps on, its
// negation's bounds are wholly below its own.
test "the size of a gap that only just clears zero doesn't dip below it" {
  var space = Workspace()
  bracket = space.dimension(0.0, 4.0)
  (upper, lower) = (play_of(edit space, 40), play_of(edit space, 40))
  shift = space.constant(10.0 * (1.0 + F64(each(0, 70, 77)) * F64.epsilon()))
  gap = space.sub(space.add(space.add(upper, bracket), shift), space.add(lower, bracket))
  expect gap.bounds().low < 0.0
  expect_size_up_to(edit space, gap, 20.0)
}

test "a like dimension's negation isn't a value's own, so the larger of those can be negative" {
  var space = Workspace()
  first = space.dimension(0.125, 0.375)
  second = space.neg(space.dimension(0.125, 0.375))
  (x, y) = each((first, second), (second, first))
  larger = space.larger(x, y)
  expect larger.bounds().contains(-0.25) and larger.bounds().contains(0.5)
  expect space.sqrt(larger) fails :negative_root
}
