// Runs random chains of operations beside exact arithmetic, for one choice of the dimensions.
//
// Looking at the bounds alone would miss a wrong correlation until something happened to cancel. So
// this also keeps one setting of all the symbols, and after each step finds the setting of the
// fresh symbol that gives the exact answer. That has to be from -1 to 1.
import affine { Affine, Bounds, Workspace }
import random { Rng }
import ../core/interval { Interval }
import ./exact { Exact, angle_of, half_turn }
import ./samples

pub type Operation =
  | add
  | sub
  | neg
  | mul
  | square
  | div
  | sqrt
  | sin
  | cos
  | asin
  | acos
  | direction
  | to_degrees
  | smaller
  | larger
  | size
  | condense

pub data Tracked { value: Affine, answer: Exact }

pub data Chain {
  space: Workspace,
  rng: Rng,
  settings: Map<Int, Exact> = Map(),
  values: List<Tracked> = [],
}

pub fn Chain.new(seed: Int) -> Chain { Chain { space: Workspace(), rng: random.stream(seed, 1) } }

// Checks a new value's bounds, and returns what its fresh terms have to add to give its exact
// answer.
pub fn Chain.shortfall(self, value: Affine, answer: Exact) -> Exact {
  bounds = value.bounds()
  expect bounds.low.is_finite() and bounds.high.is_finite()
  expect answer.is_within(bounds.low, bounds.high) and answer.is_within_printed("{value}")

  terms = value.terms()
  expect terms.size <= affine.max_terms
  var known = Exact(value.center)
  for term in terms {
    if @settings.get(term.symbol) is some(setting) {
      known = known.add(Exact(term.coefficient).mul(setting))
    }
  }

  answer.sub(known)
}

// Checks a new value against its exact answer, and keeps it for later steps.
fn Chain.track(edit self, value: Affine, answer: Exact) {
  (bounds, missing) = (value.bounds(), @shortfall(value, answer))
  known = answer.sub(missing)
  fresh_terms = value.terms().filter(term => not @settings.has(term.symbol))
  [fresh] = fresh_terms else {
    expect fresh_terms.is_empty() and missing.sign() == 0
    @values.push(Tracked { value, answer })
    return
  }

  expect missing.abs().compare(fresh.coefficient.abs()) <= 0

  // The setting has to be rounded, so later steps go on from the answer that it really gives. One
  // of the settings on each side of the true one keeps that within the bounds.
  for setting in missing.div(Exact(fresh.coefficient)).neighbors() {
    reached = known.add(Exact(fresh.coefficient).mul(setting))
    if setting.is_within(-1.0, 1.0) and reached.is_within(bounds.low, bounds.high) {
      @settings[fresh.symbol] = setting
      @values.push(Tracked { value, answer: reached })
      return
    }
  }

  panic("no rounded setting stays within the bounds")
}

pub fn Chain.add_dimension(edit self, nominal: F64, tolerance: F64) {
  value = @space.dimension(nominal, tolerance) catch :overflow { return }
  setting = samples.inside(edit @rng, Interval(-1.0, 1.0))
  @track(value, Exact(nominal).add(Exact(tolerance).mul(setting)))
}

pub fn Chain.add_limits(edit self, limits: Interval) {
  answer = samples.inside(edit @rng, limits)
  @track(@space.between(limits.low(), limits.high()), answer)
}

pub fn Chain.latest(self) -> Tracked { @values[@values.size - 1] }

// Adds a new dimension to the latest value, or subtracts it.
pub fn Chain.stack(edit self, nominal: F64, tolerance: F64, operation: Operation = :add) {
  below = @latest()
  @add_dimension(nominal, tolerance)
  @apply(operation, below, @latest())
}

// Favors recent values, so that chains get deep.
fn Chain.pick(edit self) -> Tracked {
  reach = if @rng.chance(0.6) { min(4, @values.size) } else { @values.size }
  back = @rng.below(reach)
  @values[@values.size - 1 - back]
}

pub fn Chain.apply(edit self, operation: Operation, x: Tracked, y: Tracked) {
  match operation {
    :add => @track(@space.add(x.value, y.value), x.answer.add(y.answer))
    :sub => @track(@space.sub(x.value, y.value), x.answer.sub(y.answer))
    :neg => @track(@space.neg(x.value), x.answer.neg())
    :mul => @track(@space.mul(x.value, y.value), x.answer.mul(y.answer))
    :square => @track(@space.square(x.value), x.answer.mul(x.answer))
    :div => if y.value.bounds().contains(0.0) {
      expect @space.div(x.value, y.value) fails :division_by_zero
    } else {
      @track(@space.div(x.value, y.value), x.answer.div(y.answer))
    }
    :sqrt => if x.value.bounds().low < 0.0 {
      expect @space.sqrt(x.value) fails :negative_root
    } else {
      @track(@space.sqrt(x.value), x.answer.sqrt())
    }
    :sin => @track(@space.sin(x.value), x.answer.sin_cos().0)
    :cos => @track(@space.cos(x.value), x.answer.sin_cos().1)
    :asin | :acos if x.value.bounds().low < -1.0 or x.value.bounds().high > 1.0 => {
      expect @space.asin(x.value) fails :outside_domain
      expect @space.acos(x.value) fails :outside_domain
    }
    :asin => @track(@space.asin(x.value), x.answer.asin())
    :acos => @track(@space.acos(x.value), x.answer.acos())
    :direction => if x.value.bounds().contains(0.0) and y.value.bounds().contains(0.0) {
      expect @space.direction(x.value, y.value) fails :no_direction
    } else {
      @track(@space.direction(x.value, y.value), exact_direction(x, y))
    }
    :to_degrees => @track(@space.to_degrees(x.value), x.answer.to_degrees())
    :smaller => @track(@space.smaller(x.value, y.value), x.answer.smaller(y.answer))
    :larger => @track(@space.larger(x.value, y.value), x.answer.larger(y.answer))
    :size => @check_size(x)
    :condense => {
      limit = @rng.between(1, max(1, x.value.terms().size))
      condensed = @space.condense(x.value, limit)
      expect condensed.bounds() == x.value.bounds() and condensed.terms().size <= limit
      @track(condensed, x.answer)
    }
  }
}

// The larger of a value and its negation has a root, and the smaller is never above zero, unless
// the value's terms are about to overflow.
pub fn Chain.check_size(edit self, x: Tracked) {
  @apply(:neg, x, x)
  negation = @latest()
  is_huge = x.value.terms().sum(term => term.coefficient.abs()) > 0.499 * F64.max_value()
  for (first, second) in [(x, negation), (negation, x)] {
    @apply(:smaller, first, second)
    expect is_huge or @latest().value.bounds().high <= 0.0
    @apply(:larger, first, second)
    expect is_huge or @space.sqrt(@latest().value) succeeds
  }
}

fn exact_direction(x: Tracked, y: Tracked) -> Exact {
  angle = angle_of(x.answer, y.answer)
  starts_at_zero = x.value.bounds().high < 0.0 and y.value.bounds().contains(0.0)
  if starts_at_zero and angle.sign() < 0 { angle.add(half_turn()).add(half_turn()) } else { angle }
}

pub fn Chain.run(edit self, steps: Size) {
  for _ in 0..steps {
    operation = Operation.all[@rng.below(Operation.all.size)]
    x = @pick()
    y = @pick()
    @attempt(operation, x, y)
  }
}

fn Chain.attempt(edit self, operation: Operation, x: Tracked, y: Tracked) {
  @apply(operation, x, y) catch refusal {
    expect refusal == :overflow and could_overflow(operation, x.value.bounds(), y.value.bounds())
  }
}

// Whether the operation overflows, or nearly does, at some corner of its operands' bounds.
fn could_overflow(operation: Operation, x: Bounds, y: Bounds) -> Bool {
  [(x.low, y.low), (x.low, y.high), (x.high, y.low), (x.high, y.high)].any(((a, b)) => {
    answer = match operation {
      :add => a + b
      :sub => a - b
      :mul => a * b
      :square => a * a
      :div => a / b
      :to_degrees => a * 57.2957795131
      :neg | :sqrt | :sin | :cos | :asin | :acos | :direction => 0.0
      :smaller | :larger | :size | :condense => 0.0
    }

    answer.abs() >= F64.max_value()
  })
}

test "the exact answer is always in reach, for tolerances from loose to tiny" (seed: Int) {
  var rng = random.new(seed), chain = Chain(seed)
  for _ in 0..6 {
    tolerance = samples.ordinary(edit rng).abs() * [0.0, 1e-15, 1e-6, 1e-3, 0.1, 1.0][rng.below(6)]
    chain.add_dimension(samples.ordinary(edit rng), tolerance)
  }

  chain.run(97)
}

// Most steps on these are exact, so there's no slack from one rounding to hide the loss of another.
test "the exact answer is always in reach, for numbers with few digits" (seed: Int) {
  var rng = random.new(seed)
  for _ in 0..50 {
    var chain = Chain(rng.below(Int.max_value()))
    for _ in 0..2 {
      chain.add_dimension(samples.short(edit rng), samples.short(edit rng).abs())
    }

    (x, y) = (copy chain.values[0], copy chain.values[1])
    for operation in [Operation.mul, :div, :square, :add, :smaller, :larger] {
      chain.attempt(operation, x, y)
    }
  }
}

test "the exact answer is always in reach, near overflow and underflow" (seed: Int) {
  var rng = random.new(seed), chain = Chain(seed)
  for _ in 0..4 {
    nominal = samples.wild(edit rng)
    chain.add_dimension(nominal, nominal.abs() * rng.float().powi(8))
    chain.add_dimension(nominal, samples.wild(edit rng).abs())
    chain.add_limits(samples.wild_interval(edit rng))
  }

  chain.run(64)
}

test "the exact answer is always in reach, for every pair of extreme ranges" {
  set_time_limit(120s)
  var chain = Chain(each(1, 2))
  for range in samples.extremes() { chain.add_limits(range) }
  values = copy chain.values
  for x in values {
    for operation in [Operation.neg, :square, :sqrt, :sin, :cos, :asin, :acos, :to_degrees, :size] {
      chain.attempt(operation, x, x)
    }

    for y in values {
      for operation in [Operation.add, :sub, :mul, :div, :direction, :smaller, :larger] {
        chain.attempt(operation, x, y)
      }
    }
  }
}

test "the exact answer is always in reach, when values have too many terms" (seed: Int) {
  var rng = random.new(seed), chain = Chain(seed)
  chain.add_dimension(1.0, 1e-3)
  for _ in 0..70 {
    tolerance = F64(rng.between(1, 20)) * 1e-5
    chain.stack(0.01, tolerance, if rng.chance(0.5) { :add } else { :sub })
  }

  expect chain.latest().value.terms().size == affine.max_terms
  chain.run(48)
}
