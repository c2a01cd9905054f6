// A value's size is the larger of it and its negation. chains.tests draws all sorts of values.
import affine { Affine, Workspace }
import random
import ./chains { Chain }
import ./helpers { span, spans, stack_up }

// Expects a size from exactly 0 to about `most` in either order, and the same below zero from
// `smaller`.
fn expect_size_up_to(edit space: Workspace, value: Affine, most: F64) {
  negation = space.neg(value)
  (x, y) = each((value, negation), (negation, value))
  (size, opposite) = (space.larger(x, y), space.smaller(x, y))
  expect size.bounds().low == 0.0 and size.bounds().high.is_near(most, 1e-9)
  expect opposite.bounds().high == 0.0 and opposite.bounds().low.is_near(-most, 1e-9)
  expect space.sqrt(size) succeeds
}

test "the size of a misalignment that can go either way starts at zero" {
  var space = Workspace()
  (nominal, tolerance, most) = each((0.1, 0.3, 0.4), (0.0, 1.0, 1.0))
  misalignment = space.dimension(nominal, tolerance)
  expect_size_up_to(edit space, misalignment, most)
}

test "the size of a value that's always negative is its negation" {
  var space = Workspace()
  overlap = space.dimension(-3.0, 0.5)
  (x, y) = each((overlap, space.neg(overlap)), (space.neg(overlap), overlap))
  expect space.larger(x, y).bounds().to_fixed(3) == "2.500 to 3.500"
}

fn size_of(edit space: Workspace, value: Affine) -> Affine { space.larger(value, space.neg(value)) }

test "a constant has a size, and so does a size" {
  var space = Workspace()
  expect "{size_of(edit space, space.constant(-2.0))}" == "2 to 2"
  misalignment = space.dimension(0.125, 0.375)
  size = size_of(edit space, misalignment)
  again = size_of(edit space, size)
  expect spans(again, 0.0, 0.5) and space.sqrt(again) succeeds
}

test "the size of the difference of two stops on a bracket starts at zero" {
  var space = Workspace()
  bracket = space.dimension(300.0, 4.0)
  first = space.add(bracket, space.dimension(10.125, 0.25))
  second = space.add(bracket, space.dimension(10.0, 0.125))
  difference = space.sub(first, second)
  expect_size_up_to(edit space, difference, 0.5)
}

test "the size of a value with too many terms starts at zero" {
  var space = Workspace()
  stack = stack_up(edit space, space.constant(1.0), 70, 0.0, 0.125)
  expect_size_up_to(edit space, stack, 9.75)
}

// Returns a gap of about 0 to 20 that's been opened by a few roundings. Its bounds still dip a hair
// below zero.
fn narrow_gap(edit space: Workspace, roundings: Int) -> Affine {
  bracket = space.dimension(0.0, 4.0)
  upper = stack_up(edit space, space.constant(0.0), 40, 0.0, 0.125)
  lower = stack_up(edit space, space.constant(0.0), 40, 0.0, 0.125)
  shift = space.constant(10.0 * (1.0 + F64(roundings) * F64.epsilon()))
  gap = space.sub(space.add(space.add(upper, bracket), shift), space.add(lower, bracket))
  expect gap.bounds().low < 0.0
  gap
}

test "the size of a gap that just touches zero starts there" {
  var space = Workspace()
  gap = narrow_gap(edit space, 0)
  expect_size_up_to(edit space, gap, 20.0)
}

// At 70 only its terms show that it's the larger. At 77 its bounds do too.
test "a gap that only just clears zero is its own size, with bounds that stop at zero" {
  var space = Workspace()
  gap = narrow_gap(edit space, each(70, 77))
  negation = space.neg(gap)
  (x, y) = each((gap, negation), (negation, gap))
  expect space.larger(x, y).bounds() == span(0.0, gap.bounds().high)
  expect space.larger(x, y).terms() == gap.terms() and space.sqrt(space.larger(x, y)) succeeds
  expect space.smaller(x, y).bounds().high == min(negation.bounds().high, 0.0)
  expect space.smaller(x, y).bounds().low == negation.bounds().low
}

test "a like dimension's negation isn't a value's own, so the larger of those can be negative" {
  var space = Workspace()
  first = space.dimension(0.125, 0.375)
  second = space.neg(space.dimension(0.125, 0.375))
  (x, y) = each((first, second), (second, first))
  larger = space.larger(x, y)
  expect larger.bounds().contains(-0.25) and larger.bounds().contains(0.5)
  expect space.sqrt(larger) fails :negative_root
}

test "a difference that's taken each way round is rounded twice, so it needs neg for a size" {
  var space = Workspace()
  bracket = space.dimension(300.0, 4.0)
  first = space.add(bracket, space.dimension(10.125, 0.25))
  second = space.add(bracket, space.dimension(10.0, 0.125))
  expect space.larger(space.sub(first, second), space.sub(second, first)).bounds().to_fixed(2)
    == "-0.09 to 0.51"
}

// A value's bounds and its terms can disagree by a hair about whether it clears zero.
test "a size stays on its side of zero, for values that all but touch it" (seed: Int) {
  var rng = random.new(seed), chain = Chain(seed)
  for _ in 0..3 { chain.add_dimension(rng.float() - 0.5, rng.float()) }
  bracket = chain.latest()
  for _ in 0..rng.between(0, 80) { chain.stack(0.0, rng.float()) }
  chain.apply(:sub, chain.latest(), bracket)
  play = chain.latest()
  for _ in 0..8 {
    end = if rng.chance(0.5) { play.value.bounds().low } else { play.value.bounds().high }
    chain.add_dimension(end * (1.0 - F64(rng.between(-20, 150)) * F64.epsilon()), 0.0)
    chain.apply(:sub, play, chain.latest())
    chain.check_size(chain.latest())
  }
}
