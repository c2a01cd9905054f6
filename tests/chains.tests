// Runs random chains of operations beside exact arithmetic, for one choice of the dimensions.
//
// Looking at the bounds alone would miss a wrong correlation until something happened to cancel. So
// this also keeps one setting of all the symbols, and after each step finds the setting of the
// fresh symbol that gives the exact answer. That has to be from -1 to 1.
import affine { Affine, Bounds, Point, Side, Workspace }
import math { pi }
import random { Rng }
import ../core/interval { Interval }
import ./exact { Exact, angle_of, half_turn }
import ./samples

type Operation =
  | add
  | sub
  | neg
  | mul
  | square
  | div
  | sqrt
  | sin
  | cos
  | asin
  | acos
  | direction
  | to_degrees
  | smaller
  | larger
  | size
  | condense

data Tracked { value: Affine, answer: Exact }

type Chain {
  space: Workspace,
  rng: Rng,
  settings: Map<Int, Exact> = Map(),
  values: List<Tracked> = [],
}

fn Chain.new(seed: Int) -> Chain { Chain { space: Workspace(), rng: random.stream(seed, 1) } }

// Checks a new value's bounds, and returns what its fresh terms have to add to give its exact
// answer.
fn Chain.shortfall(self, value: Affine, answer: Exact) -> Exact {
  bounds = value.bounds()
  expect bounds.low.is_finite() and bounds.high.is_finite()
  expect answer.is_within(bounds.low, bounds.high) and answer.is_within_printed("{value}")

  terms = value.terms()
  expect terms.size <= affine.max_terms
  var known = Exact(value.center)
  for term in terms {
    if @settings.get(term.symbol) is some(setting) {
      known = known.add(Exact(term.coefficient).mul(setting))
    }
  }

  answer.sub(known)
}

// Checks a new value against its exact answer, and keeps it for later steps.
fn Chain.track(edit self, value: Affine, answer: Exact) {
  (bounds, missing) = (value.bounds(), @shortfall(value, answer))
  known = answer.sub(missing)
  fresh_terms = value.terms().filter(term => not @settings.has(term.symbol))
  [fresh] = fresh_terms else {
    expect fresh_terms.is_empty() and missing.sign() == 0
    @values.push(Tracked { value, answer })
    return
  }

  expect missing.abs().compare(fresh.coefficient.abs()) <= 0

  // The setting has to be rounded, so later steps go on from the answer that it really gives. One
  // of the settings on each side of the true one keeps that within the bounds.
  for setting in missing.div(Exact(fresh.coefficient)).neighbors() {
    reached = known.add(Exact(fresh.coefficient).mul(setting))
    if setting.is_within(-1.0, 1.0) and reached.is_within(bounds.low, bounds.high) {
      @settings[fresh.symbol] = setting
      @values.push(Tracked { value, answer: reached })
      return
    }
  }

  panic("no rounded setting stays within the bounds")
}

fn Chain.add_dimension(edit self, nominal: F64, tolerance: F64) {
  value = @space.dimension(nominal, tolerance) catch :overflow { return }
  setting = samples.inside(edit @rng, Interval(-1.0, 1.0))
  @track(value, Exact(nominal).add(Exact(tolerance).mul(setting)))
}

fn Chain.add_limits(edit self, limits: Interval) {
  answer = samples.inside(edit @rng, limits)
  @track(@space.between(limits.low(), limits.high()), answer)
}

// Favors recent values, so that chains get deep.
fn Chain.pick(edit self) -> Tracked {
  reach = if @rng.chance(0.6) { min(4, @values.size) } else { @values.size }
  back = @rng.below(reach)
  @values[@values.size - 1 - back]
}

fn Chain.apply(edit self, operation: Operation, x: Tracked, y: Tracked) {
  match operation {
    :add => @track(@space.add(x.value, y.value), x.answer.add(y.answer))
    :sub => @track(@space.sub(x.value, y.value), x.answer.sub(y.answer))
    :neg => @track(@space.neg(x.value), x.answer.neg())
    :mul => @track(@space.mul(x.value, y.value), x.answer.mul(y.answer))
    :square => @track(@space.square(x.value), x.answer.mul(x.answer))
    :div => if y.value.bounds().contains(0.0) {
      expect @space.div(x.value, y.value) fails :division_by_zero
    } else {
      @track(@space.div(x.value, y.value), x.answer.div(y.answer))
    }
    :sqrt => if x.value.bounds().low < 0.0 {
      expect @space.sqrt(x.value) fails :negative_root
    } else {
      @track(@space.sqrt(x.value), x.answer.sqrt())
    }
    :sin => @track(@space.sin(x.value), x.answer.sin_cos().0)
    :cos => @track(@space.cos(x.value), x.answer.sin_cos().1)
    :asin | :acos if x.value.bounds().low < -1.0 or x.value.bounds().high > 1.0 => {
      expect @space.asin(x.value) fails :outside_domain
      expect @space.acos(x.value) fails :outside_domain
    }
    :asin => @track(@space.asin(x.value), x.answer.asin())
    :acos => @track(@space.acos(x.value), x.answer.acos())
    :direction => if x.value.bounds().contains(0.0) and y.value.bounds().contains(0.0) {
      expect @space.direction(x.value, y.value) fails :no_direction
    } else {
      @track(@space.direction(x.value, y.value), exact_direction(x, y))
    }
    :to_degrees => @track(@space.to_degrees(x.value), x.answer.to_degrees())
    :smaller => @track(@space.smaller(x.value, y.value), x.answer.smaller(y.answer))
    :larger => @track(@space.larger(x.value, y.value), x.answer.larger(y.answer))
    :size => @check_size(x)
    :condense => {
      limit = @rng.between(1, max(1, x.value.terms().size))
      condensed = @space.condense(x.value, limit)
      expect condensed.bounds() == x.value.bounds() and condensed.terms().size <= limit
      @track(condensed, x.answer)
    }
  }
}

// The larger of a value and its negation has a root, and the smaller is never above zero, unless
// the value's terms are about to overflow.
fn Chain.check_size(edit self, x: Tracked) {
  @apply(:neg, x, x)
  negation = @latest()
  is_huge = x.value.terms().sum(term => term.coefficient.abs()) > 0.499 * F64.max_value()
  for (first, second) in [(x, negation), (negation, x)] {
    @apply(:smaller, first, second)
    expect is_huge or @latest().value.bounds().high <= 0.0
    @apply(:larger, first, second)
    expect is_huge or @space.sqrt(@latest().value) succeeds
  }
}

fn exact_direction(x: Tracked, y: Tracked) -> Exact {
  angle = angle_of(x.answer, y.answer)
  starts_at_zero = x.value.bounds().high < 0.0 and y.value.bounds().contains(0.0)
  if starts_at_zero and angle.sign() < 0 { angle.add(half_turn()).add(half_turn()) } else { angle }
}

fn Chain.run(edit self, steps: Size) {
  for _ in 0..steps {
    operation = Operation.all[@rng.below(Operation.all.size)]
    x = @pick()
    y = @pick()
    @attempt(operation, x, y)
  }
}

fn Chain.attempt(edit self, operation: Operation, x: Tracked, y: Tracked) {
  @apply(operation, x, y) catch refusal {
    expect refusal == :overflow and could_overflow(operation, x.value.bounds(), y.value.bounds())
  }
}

// Whether the operation overflows, or nearly does, at some corner of its operands' bounds.
fn could_overflow(operation: Operation, x: Bounds, y: Bounds) -> Bool {
  [(x.low, y.low), (x.low, y.high), (x.high, y.low), (x.high, y.high)].any(((a, b)) => {
    answer = match operation {
      :add => a + b
      :sub => a - b
      :mul => a * b
      :square => a * a
      :div => a / b
      :to_degrees => a * 57.2957795131
      :neg | :sqrt | :sin | :cos | :asin | :acos | :direction => 0.0
      :smaller | :larger | :size | :condense => 0.0
    }

    answer.abs() >= F64.max_value()
  })
}

test "the exact answer is always in reach, for tolerances from loose to tiny" (seed: Int) {
  var rng = random.new(seed), chain = Chain(seed)
  for _ in 0..6 {
    tolerance = samples.ordinary(edit rng).abs() * [0.0, 1e-15, 1e-6, 1e-3, 0.1, 1.0][rng.below(6)]
    chain.add_dimension(samples.ordinary(edit rng), tolerance)
  }

  chain.run(97)
}

// Most steps on these are exact, so there's no slack from one rounding to hide the loss of another.
test "the exact answer is always in reach, for numbers with few digits" (seed: Int) {
  var rng = random.new(seed)
  for _ in 0..50 {
    var chain = Chain(rng.below(Int.max_value()))
    for _ in 0..2 {
      chain.add_dimension(samples.short(edit rng), samples.short(edit rng).abs())
    }

    (x, y) = (copy chain.values[0], copy chain.values[1])
    for operation in [Operation.mul, :div, :square, :add, :smaller, :larger] {
      chain.attempt(operation, x, y)
    }
  }
}

test "the exact answer is always in reach, near overflow and underflow" (seed: Int) {
  var rng = random.new(seed), chain = Chain(seed)
  for _ in 0..4 {
    nominal = samples.wild(edit rng)
    chain.add_dimension(nominal, nominal.abs() * rng.float().powi(8))
    chain.add_dimension(nominal, samples.wild(edit rng).abs())
    chain.add_limits(samples.wild_interval(edit rng))
  }

  chain.run(64)
}

test "the exact answer is always in reach, for every pair of extreme ranges" {
  set_time_limit(120s)
  var chain = Chain(each(1, 2))
  for range in samples.extremes() { chain.add_limits(range) }
  values = copy chain.values
  for x in values {
    for operation in [Operation.neg, :square, :sqrt, :sin, :cos, :asin, :acos, :to_degrees, :size] {
      chain.attempt(operation, x, x)
    }

    for y in values {
      for operation in [Operation.add, :sub, :mul, :div, :direction, :smaller, :larger] {
        chain.attempt(operation, x, y)
      }
    }
  }
}

test "the exact answer is always in reach, when values have too many terms" (seed: Int) {
  var rng = random.new(seed), chain = Chain(seed)
  chain.add_dimension(1.0, 1e-3)
  for _ in 0..70 {
    stack = copy chain.values[chain.values.size - 1]
    chain.add_dimension(0.01, F64(rng.between(1, 20)) * 1e-5)
    chain.apply(
      if rng.chance(0.5) { :add } else { :sub },
      stack,
      chain.values[chain.values.size - 1],
    )
  }

  expect chain.values[chain.values.size - 1].value.terms().size == affine.max_terms
  chain.run(48)
}

// Returns values that overlap, and have been worked out from common dimensions.
fn draw_stops(edit chain: Chain, edit rng: Rng) -> List<Tracked> {
  for _ in 0..3 { chain.add_dimension(rng.float() - 0.5, 2.0 * rng.float()) }
  chain.run(30)
  chain.values.filter(stop => stop.value.bounds().low > -100.0 and stop.value.bounds().high < 100.0)
}

test "a bracket drops out of the smaller and the larger, whatever its stops are" (seed: Int) {
  var rng = random.new(seed), chain = Chain(seed)
  stops = draw_stops(edit chain, edit rng)
  edit space = chain.space
  for _ in 0..300 {
    tolerance = [1e-6, 0.01, 4.0][rng.below(3)]
    bracket = space.dimension(300.0, tolerance)
    x = space.add(bracket, stops[rng.below(stops.size)].value)
    y = space.add(bracket, stops[rng.below(stops.size)].value)
    for found in [space.smaller(x, y), space.larger(x, y)] {
      expect space.sub(found, bracket).swing_from(bracket) <= 1e-15 * tolerance
    }
  }
}

test "the smaller and the larger stay within their operands' bounds, in either order" (seed: Int) {
  var rng = random.new(seed), chain = Chain(seed)
  _ = draw_stops(edit chain, edit rng)
  for range in rng.sample(samples.extremes(), 10) { chain.add_limits(range) }
  values = chain.values.map(tracked => tracked.value)
  edit space = chain.space
  for x in values {
    for y in values {
      (smaller, larger) = (space.smaller(x, y).bounds(), space.larger(x, y).bounds())
      expect space.smaller(y, x).bounds() == smaller and space.larger(y, x).bounds() == larger

      (a, b) = (x.bounds(), y.bounds())
      expect smaller.low >= min(a.low, b.low) and larger.high <= max(a.high, b.high)
      expect [a, b].has(smaller) or smaller.high <= min(a.high, b.high)
      expect [a, b].has(larger) or larger.low >= max(a.low, b.low)
    }
  }
}

// A value's bounds and its terms can disagree by a hair about whether it clears zero.
test "a size stays on its side of zero, for values that all but touch it" (seed: Int) {
  var rng = random.new(seed), chain = Chain(seed)
  for _ in 0..3 { chain.add_dimension(rng.float() - 0.5, rng.float()) }
  bracket = chain.latest()
  for _ in 0..rng.between(0, 80) {
    stack = chain.latest()
    chain.add_dimension(0.0, rng.float())
    chain.apply(:add, stack, chain.latest())
  }

  chain.apply(:sub, chain.latest(), bracket)
  play = chain.latest()
  for _ in 0..8 {
    end = if rng.chance(0.5) { play.value.bounds().low } else { play.value.bounds().high }
    chain.add_dimension(end * (1.0 - F64(rng.between(-20, 150)) * F64.epsilon()), 0.0)
    chain.apply(:sub, play, chain.latest())
    chain.check_size(chain.latest())
  }
}

// The parts are each pivot's x and y, and then the two lengths. Returns none unless the links meet,
// to one side of the pivots.
fn exact_joint(parts: [Exact], side: Side) -> (Exact, Exact)? {
  [x1, y1, x2, y2, r1, r2] = parts else panic("a joint has six parts")
  (dx, dy) = (x2.sub(x1), y2.sub(y1))
  gap_squared = dx.mul(dx).add(dy.mul(dy))
  along = gap_squared.add(r1.mul(r1)).sub(r2.mul(r2))
  across_squared = Exact(4.0).mul(gap_squared).mul(r1.mul(r1)).sub(along.mul(along))
  if r1.sign() <= 0 or r2.sign() <= 0 or across_squared.sign() <= 0 { return none }
  across = if side is :left { across_squared.sqrt() } else { across_squared.sqrt().neg() }
  divisor = gap_squared.add(gap_squared)
  x = along.mul(dx).sub(across.mul(dy)).div(divisor)
  y = along.mul(dy).add(across.mul(dx)).div(divisor)
  (x1.add(x), y1.add(y))
}

fn coefficient_of(value: Affine, symbol: Int) -> Exact {
  Exact(value.terms().first_where(term => term.symbol == symbol)?.coefficient else 0.0)
}

// Returns whether a joint was given. If so, its links have to meet, and one setting of its fresh
// symbols has to give both of the exact coordinates.
fn Chain.check_joint(edit self, parts: [Tracked]) -> Bool {
  [x1, y1, x2, y2, r1, r2] = parts.map(part => part.value) else panic("a joint has six parts")
  side = Side.all[@rng.below(2)]
  joint = @space.joint(Point { x: x1, y: y1 }, Point { x: x2, y: y2 }, r1, r2, side) catch refusal {
    is_huge = parts.any(part => max(-part.value.bounds().low, part.value.bounds().high) > 5e307)
    expect refusal == :cannot_assemble or (refusal == :overflow and is_huge)
    return false
  }

  (x, y) = exact_joint(parts.map(part => part.answer), side) else panic("the links don't meet")
  (x_missing, y_missing) = (@shortfall(joint.x, x), @shortfall(joint.y, y))
  symbols = Set.of((joint.x.terms() + joint.y.terms()).map(term => term.symbol)).keys()
  moves = symbols
    .filter(symbol => not @settings.has(symbol))
    .map(symbol => (coefficient_of(joint.x, symbol), coefficient_of(joint.y, symbol)))

  // The fresh symbols sweep out a polygon, each of whose edges is parallel to one symbol's move.
  axes: List<(Exact, Exact)> = [(Exact(1.0), Exact(0.0)), (Exact(0.0), Exact(1.0))]
  for (run, rise) in moves + axes {
    var reach = Exact(0.0)
    for (dx, dy) in moves { reach = reach.add(dx.mul(rise).sub(dy.mul(run)).abs()) }
    expect reach.sub(x_missing.mul(rise).sub(y_missing.mul(run)).abs()).sign() >= 0
  }

  true
}

fn Chain.latest(self) -> Tracked { @values[@values.size - 1] }

// Returns a joint's six parts, whose nominal links meet, and are often all but straight or folded.
fn Chain.draw_linkage(edit self) -> List<Tracked> {
  [x, y] = List.filled_by(2, _ => samples.ordinary(edit @rng)) else panic("there are two")
  [r1, r2] =
    List.filled_by(2, _ => samples.ordinary(edit @rng).abs() + 0.5) else panic("there are two")
  heading = if @rng.chance(0.2) { 0.0 } else { 7.0 * @rng.float() }
  bend = 3.0 * @rng.float().powi(3)
  onward = heading + if @rng.chance(0.5) { bend } else { pi - bend }
  (x2, y2) =
    (x + r1 * heading.cos() + r2 * onward.cos(), y + r1 * heading.sin() + r2 * onward.sin())

  scale = [1.0, 1.0, 1e-300, 1e300][@rng.below(4)]
  @add_dimension(scale, scale * [0.0, 0.002, 0.3][@rng.below(3)])
  saw = @latest()
  loosest = [0.0, 1e-12, 1e-6, 1e-3, 0.1, 30.0][@rng.below(6)]
  [x, y, x2, y2, r1, r2].map(nominal => {
    tolerance = if @rng.chance(0.3) { 0.0 } else { loosest * @rng.float() }
    @add_dimension(nominal, tolerance)
    @apply(:mul, @latest(), saw)
    @latest()
  })
}

test "the links of a joint meet, at a point that's in reach" (seed: Int) {
  var rng = random.new(seed), given = 0
  for _ in 0..40 {
    var chain = Chain(rng.below(Int.max_value()))
    parts = chain.draw_linkage()
    if chain.check_joint(parts) { given += 1 }
  }

  expect given >= 5
}

test "the links of a joint meet, whatever its parts were worked out from" (seed: Int) {
  var rng = random.new(seed), chain = Chain(seed)
  for _ in 0..6 { chain.add_dimension(1.0 + rng.float(), rng.float().powi(4)) }
  chain.run(20)
  for _ in 0..200 {
    parts = List.filled_by(6, _ => chain.values[rng.below(chain.values.size)])
    _ = chain.check_joint(parts)
  }
}

test "the links of a joint meet, for extreme ranges" (seed: Int) {
  var rng = random.new(seed), chain = Chain(seed)
  for range in samples.extremes() { chain.add_limits(range) }
  for _ in 0..200 {
    // Links of such different sizes would seldom meet, unless some of the parts were the same.
    few = rng.sample(chain.values, 3)
    _ = chain.check_joint(List.filled_by(6, _ => few[rng.below(3)]))
  }
}

test "the links of a joint meet, when its parts have too many terms" (seed: Int) {
  var rng = random.new(seed), chain = Chain(seed)
  parts = [1.0, 2.0, 4.0, 6.0, 3.5, 4.5].map(nominal => {
    chain.add_dimension(nominal, 0.01)
    for _ in 0..rng.between(8, 20) {
      stack = chain.latest()
      chain.add_dimension(0.0, 0.01 * rng.float())
      chain.apply(:add, stack, chain.latest())
    }

    chain.latest()
  })

  expect chain.check_joint(parts)
}
