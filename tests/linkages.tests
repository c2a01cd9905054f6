// Random linkages, whose joints are checked against exact arithmetic as a chain's values are.
import affine { Affine, Point, Side }
import math { pi }
import random
import ./chains { Chain, Tracked }
import ./exact { Exact }
import ./samples

fn coefficient_of(value: Affine, symbol: Int) -> Exact {
  Exact(value.terms().first_where(term => term.symbol == symbol)?.coefficient else 0.0)
}

// Returns whether a joint was given. If so, its links have to meet, and one setting of its fresh
// symbols has to give both of the exact coordinates.
fn Chain.check_joint(edit self, parts: [Tracked]) -> Bool {
  [x1, y1, x2, y2, r1, r2] = parts.map(part => part.value) else panic("a joint has six parts")
  side = Side.all[@rng.below(2)]
  joint = @space.joint(Point { x: x1, y: y1 }, Point { x: x2, y: y2 }, r1, r2, side) catch refusal {
    is_huge = parts.any(part => max(-part.value.bounds().low, part.value.bounds().high) > 5e307)
    expect refusal == :cannot_assemble or (refusal == :overflow and is_huge)
    return false
  }

  (x, y) = exact.joint_of(parts.map(part => part.answer), is_left: side is :left)
    else panic("the links don't meet")
  (x_missing, y_missing) = (@shortfall(joint.x, x), @shortfall(joint.y, y))
  symbols = Set.of((joint.x.terms() + joint.y.terms()).map(term => term.symbol)).keys()
  moves = symbols
    .filter(symbol => not @settings.has(symbol))
    .map(symbol => (coefficient_of(joint.x, symbol), coefficient_of(joint.y, symbol)))

  // The fresh symbols sweep out a polygon, each of whose edges is parallel to one symbol's move.
  axes: List<(Exact, Exact)> = [(Exact(1.0), Exact(0.0)), (Exact(0.0), Exact(1.0))]
  for (run, rise) in moves + axes {
    var reach = Exact(0.0)
    for (dx, dy) in moves { reach = reach.add(dx.mul(rise).sub(dy.mul(run)).abs()) }
    expect reach.sub(x_missing.mul(rise).sub(y_missing.mul(run)).abs()).sign() >= 0
  }

  true
}

// Returns a joint's six parts, whose nominal links meet, and are often all but straight or folded.
fn Chain.draw_linkage(edit self) -> List<Tracked> {
  [x, y] = List.filled_by(2, _ => samples.ordinary(edit @rng)) else panic("there are two")
  [r1, r2] =
    List.filled_by(2, _ => samples.ordinary(edit @rng).abs() + 0.5) else panic("there are two")
  heading = if @rng.chance(0.2) { 0.0 } else { 7.0 * @rng.float() }
  bend = 3.0 * @rng.float().powi(3)
  onward = heading + if @rng.chance(0.5) { bend } else { pi - bend }
  (x2, y2) =
    (x + r1 * heading.cos() + r2 * onward.cos(), y + r1 * heading.sin() + r2 * onward.sin())

  scale = [1.0, 1.0, 1e-300, 1e300][@rng.below(4)]
  @add_dimension(scale, scale * [0.0, 0.002, 0.3][@rng.below(3)])
  saw = @latest()
  loosest = [0.0, 1e-12, 1e-6, 1e-3, 0.1, 30.0][@rng.below(6)]
  [x, y, x2, y2, r1, r2].map(nominal => {
    tolerance = if @rng.chance(0.3) { 0.0 } else { loosest * @rng.float() }
    @add_dimension(nominal, tolerance)
    @apply(:mul, @latest(), saw)
    @latest()
  })
}

test "the links of a joint meet, at a point that's in reach" (seed: Int) {
  var rng = random.new(seed), given = 0
  for _ in 0..40 {
    var chain = Chain(rng.below(Int.max_value()))
    parts = chain.draw_linkage()
    if chain.check_joint(parts) { given += 1 }
  }

  expect given >= 5
}

test "the links of a joint meet, whatever its parts were worked out from" (seed: Int) {
  var rng = random.new(seed), chain = Chain(seed)
  for _ in 0..6 { chain.add_dimension(1.0 + rng.float(), rng.float().powi(4)) }
  chain.run(20)
  for _ in 0..200 {
    parts = List.filled_by(6, _ => chain.values[rng.below(chain.values.size)])
    _ = chain.check_joint(parts)
  }
}

test "the links of a joint meet, for extreme ranges" (seed: Int) {
  var rng = random.new(seed), chain = Chain(seed)
  for range in samples.extremes() { chain.add_limits(range) }
  for _ in 0..200 {
    // Links of such different sizes would seldom meet, unless some of the parts were the same.
    few = rng.sample(chain.values, 3)
    _ = chain.check_joint(List.filled_by(6, _ => few[rng.below(3)]))
  }
}

test "the links of a joint meet, when its parts have too many terms" (seed: Int) {
  var rng = random.new(seed), chain = Chain(seed)
  parts = [1.0, 2.0, 4.0, 6.0, 3.5, 4.5].map(nominal => {
    chain.add_dimension(nominal, 0.01)
    for _ in 0..rng.between(8, 20) { chain.stack(0.0, 0.01 * rng.float()) }
    chain.latest()
  })

  expect chain.check_joint(parts)
}
