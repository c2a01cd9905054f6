// The smaller and the larger of two values. chains.tests checks them against exact arithmetic.
import affine { Affine, Workspace }
import random { Rng }
import ./chains { Chain, Tracked }
import ./helpers { span, spans, stack_up }
import ./samples

fn is_same(x: Affine, y: Affine) -> Bool {
  x.center == y.center and x.bounds() == y.bounds() and x.terms() == y.terms()
}

test "of two gaps that are apart, the answer is one of them, with its terms" {
  var space = Workspace()
  (tight, loose) = (space.dimension(2.0, 0.125), space.dimension(5.0, 0.25))
  (x, y) = each((tight, loose), (loose, tight))
  (smaller, larger) = (space.smaller(x, y), space.larger(x, y))
  expect smaller.bounds().to_fixed(3) == "1.875 to 2.125" and is_same(smaller, tight)
  expect larger.bounds().to_fixed(3) == "4.750 to 5.250" and is_same(larger, loose)
  expect smaller.swing_from(tight) == 0.125 and smaller.swing_from(loose) == 0.0
  expect spans(space.sub(smaller, tight), 0.0, 0.0)
  expect spans(space.sub(smaller, space.dimension(2.0, 0.125)), -0.25, 0.25)
}

test "a bracket drops out of the nearer and the further of its stops" {
  var space = Workspace()
  bracket = space.dimension(300.0, 4.0)
  near = space.add(bracket, space.dimension(10.0, 0.125))
  far = space.add(bracket, space.dimension(12.0, 0.125))
  (x, y) = each((near, far), (far, near))
  expect is_same(space.smaller(x, y), near) and is_same(space.larger(x, y), far)
  expect spans(space.sub(space.smaller(x, y), bracket), 9.875, 10.125)
  expect spans(space.sub(space.larger(x, y), bracket), 11.875, 12.125)
}

test "stops that can touch, but not cross, come back unchanged" {
  var space = Workspace()
  bracket = space.dimension(300.0, each(0.0, 4.0))
  near = space.add(bracket, space.dimension(10.0, 1.0))
  far = space.add(bracket, space.dimension(12.0, 1.0))
  (x, y) = each((near, far), (far, near))
  expect is_same(space.smaller(x, y), near) and is_same(space.larger(x, y), far)
}

test "sign counts, and either value may be a constant" {
  var space = Workspace()
  (overlap, zero) = (space.dimension(-3.0, 0.5), space.constant(0.0))
  expect space.smaller(overlap, space.dimension(1.0, 0.25)).bounds().to_fixed(3)
    == "-3.500 to -2.500"
  (x, y) = each((overlap, zero), (zero, overlap))
  expect space.larger(x, y).bounds() == span(0.0, 0.0)
  expect space.sqrt(space.larger(x, y)) succeeds
}

test "the smaller or the larger of a tube and itself is that tube" {
  var space = Workspace()
  tube = space.dimension(400.0, 0.5)
  for found in [space.smaller(tube, tube), space.larger(tube, tube)] {
    expect found.bounds().to_fixed(3) == "399.500 to 400.500"
    expect spans(space.sub(found, tube), 0.0, 0.0)
  }
}

test "of equal values with different bounds, the answer is the same in either order" {
  var space = Workspace()
  (fit, far) = (space.between(1e-20, 1.0), space.constant(1024.0))
  rounded = space.sub(space.add(fit, far), far)
  expect rounded.terms() == fit.terms() and rounded.bounds() != fit.bounds()
  expect is_same(space.smaller(fit, rounded), space.smaller(rounded, fit))
  expect is_same(space.larger(fit, rounded), space.larger(rounded, fit))
}

test "values that are too far apart to subtract aren't refused" {
  var space = Workspace()
  (least, most) = (space.constant(-1.7e308), space.constant(1.7e308))
  (x, y) = each((least, most), (most, least))
  expect is_same(space.smaller(x, y), least) and is_same(space.larger(x, y), most)

  (wide, wider) = (space.dimension(0.0, 1.6e308), space.dimension(0.0, 1.7e308))
  expect space.smaller(wide, wider).bounds() == span(-1.7e308, 1.6e308)
  expect space.larger(wide, wider).bounds() == span(-1.6e308, 1.7e308)
}

test "another workspace's value is refused, even if it wouldn't have been the answer" {
  var ours = Workspace(), theirs = Workspace()
  gap = ours.dimension(2.0, 0.125)
  foreign = each(theirs.constant(-9.0), theirs.constant(9.0), theirs.dimension(2.0, 0.125))
  (x, y) = each((gap, foreign), (foreign, gap))
  expect ours.smaller(x, y) fails :wrong_workspace
  expect ours.larger(x, y) fails :wrong_workspace
}

test "if either gap can be the answer, it covers both, and both swing it" {
  var space = Workspace()
  (first, second) = (space.dimension(10.0, 1.0), space.dimension(10.5, 2.0))
  (x, y) = each((first, second), (second, first))
  smaller = space.smaller(x, y)
  expect spans(smaller, 8.5, 11.0) and spans(space.larger(x, y), 9.0, 12.5)
  expect smaller.swing_from(first).is_near(7.0 / 12.0, 1e-9)
  expect smaller.swing_from(second).is_near(10.0 / 12.0, 1e-9)
}

test "a bracket drops out of stops that cross, however loose it is" {
  var space = Workspace()
  bracket = space.dimension(300.0, each(0.0, 0.001, 4.0, 200.0))
  x = space.add(bracket, space.dimension(10.0, 0.125))
  y = space.add(bracket, space.dimension(10.0, 0.125))
  nearer = space.sub(space.smaller(x, y), bracket).bounds()
  further = space.sub(space.larger(x, y), bracket).bounds()

  // Both are truly 9.875 to 10.125, and the approximation adds up to 0.125 on one side.
  expect 9.75 - 1e-9 <= nearer.low <= 9.875 and 10.125 <= nearer.high <= 10.125 + 1e-9
  expect 9.875 - 1e-9 <= further.low <= 9.875 and 10.125 <= further.high <= 10.25 + 1e-9
}

test "a bracket's term is kept, even if the error is as wide as the answer's bounds" {
  var space = Workspace()
  bracket = space.dimension(300.0, 1e-6)
  stop = space.sub(bracket, space.square(space.between(-2.0, 10.0)))
  expect space.larger(bracket, stop).swing_from(bracket).is_near(1e-6, 1e-21)
}

test "the larger of anything and zero has a root, even if it only just clears zero" {
  var space = Workspace()
  bracket = space.dimension(0.0, 4.0)
  stack = stack_up(edit space, space.constant(0.0), 8, 0.0, 0.125)
  play = space.sub(space.add(stack, bracket), bracket)
  gap = space.add(play, space.constant(1.0 + F64(each(-2..16)) * F64.epsilon()))
  expect space.sqrt(space.larger(gap, space.constant(0.0))) succeeds
}

test "a tongue's offset swings each of its gaps, though not the tighter of the two" {
  var space = Workspace()
  (offset, clearance) = (space.dimension(0.0, 0.2), space.dimension(0.5, 0.05))
  (left, right) = (space.add(clearance, offset), space.sub(clearance, offset))
  expect left.swing_from(offset) == 0.2 and right.swing_from(offset) == 0.2

  tighter = space.smaller(left, right)
  expect tighter.bounds().contains(0.25) and tighter.bounds().contains(0.55)
  expect tighter.bounds().to_fixed(2) == "0.24 to 0.56" and tighter.swing_from(offset) == 0.0
}

fn smallest_of(edit space: Workspace, values: [Affine]) -> Affine {
  var smallest = copy values[0]
  for value in values[1..] { smallest = space.smaller(smallest, value) }
  smallest
}

test "the nearest stop gets looser with each one, unless they're measured from the bracket first" {
  var space = Workspace()
  (count, loose) = each((8, "9.29 to 10.13"), (16, "8.89 to 10.13"))
  bracket = space.dimension(300.0, 4.0)
  stops = List.filled_by(count, _ => space.add(bracket, space.dimension(10.0, 0.125)))
  nearest = smallest_of(edit space, stops)
  expect space.sub(nearest, bracket).bounds().to_fixed(2) == loose

  distances = stops.map(stop => space.sub(stop, bracket))
  shortest = smallest_of(edit space, distances)
  expect shortest.bounds().to_fixed(2) == "9.87 to 10.13" and spans(shortest, 9.875, 10.125)
}

test "the nearer stop can pass a tight one, unless they're measured from the bracket first" {
  var space = Workspace()
  bracket = space.dimension(300.0, 4.0)
  tight = space.add(bracket, space.dimension(10.0, 0.01))
  loose = space.add(bracket, space.between(9.5, 20.0))
  expect space.sub(space.smaller(tight, loose), bracket).bounds().to_fixed(2) == "9.48 to 10.50"
  expect spans(space.smaller(space.sub(tight, bracket), space.sub(loose, bracket)), 9.5, 10.01)
}

// Returns values that overlap, and have been worked out from common dimensions.
fn draw_stops(edit chain: Chain, edit rng: Rng) -> List<Tracked> {
  for _ in 0..3 { chain.add_dimension(rng.float() - 0.5, 2.0 * rng.float()) }
  chain.run(30)
  chain.values.filter(stop => stop.value.bounds().low > -100.0 and stop.value.bounds().high < 100.0)
}

test "a bracket drops out of the smaller and the larger, whatever its stops are" (seed: Int) {
  var rng = random.new(seed), chain = Chain(seed)
  stops = draw_stops(edit chain, edit rng)
  edit space = chain.space
  for _ in 0..300 {
    tolerance = [1e-6, 0.01, 4.0][rng.below(3)]
    bracket = space.dimension(300.0, tolerance)
    x = space.add(bracket, stops[rng.below(stops.size)].value)
    y = space.add(bracket, stops[rng.below(stops.size)].value)
    for found in [space.smaller(x, y), space.larger(x, y)] {
      expect space.sub(found, bracket).swing_from(bracket) <= 1e-15 * tolerance
    }
  }
}

test "the smaller and the larger stay within their operands' bounds, in either order" (seed: Int) {
  var rng = random.new(seed), chain = Chain(seed)
  _ = draw_stops(edit chain, edit rng)
  for range in rng.sample(samples.extremes(), 10) { chain.add_limits(range) }
  values = chain.values.map(tracked => tracked.value)
  edit space = chain.space
  for x in values {
    for y in values {
      (smaller, larger) = (space.smaller(x, y).bounds(), space.larger(x, y).bounds())
      expect space.smaller(y, x).bounds() == smaller and space.larger(y, x).bounds() == larger

      (a, b) = (x.bounds(), y.bounds())
      expect smaller.low >= min(a.low, b.low) and larger.high <= max(a.high, b.high)
      expect [a, b].has(smaller) or smaller.high <= min(a.high, b.high)
      expect [a, b].has(larger) or larger.low >= max(a.low, b.low)
    }
  }
}
