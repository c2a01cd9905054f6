// Runs the package beside its plain version. After every step the two have to agree to the last
// bit, in the center, the bounds and each term, or else give the same refusal.
import affine { Affine, Workspace }
import random { Rng }
import ./plain/workspace as plain
import ./samples

type Operation = add | sub | mul | div | neg | square | sqrt | sin | cos | to_radians

// One value, as each version has it.
data Twin { tuned: Affine, plain: plain.Affine }

type Twins { tuned: Workspace, plain: plain.Workspace }

fn Twins.new() -> Twins { Twins { tuned: Workspace(), plain: plain.Workspace() } }

// Makes the same call in each version, and returns none if both refuse it.
fn Twins.both(
  edit self,
  tuned_call: fn(edit Workspace) -> Affine fails affine.Refusal,
  plain_call: fn(edit plain.Workspace) -> plain.Affine fails plain.Refusal,
) -> Twin? {
  wanted = plain_call(edit @plain) catch wanted_refusal {
    _ = tuned_call(edit @tuned) catch refusal {
      expect refusal.name == wanted_refusal.name
      return none
    }

    panic("only the plain version refused, with {wanted_refusal.name}")
  }

  found = tuned_call(edit @tuned) catch refusal { panic("only the tuned one refused: {refusal}") }
  expect found.center.bits() == wanted.center.bits() and found.bounds() == wanted.bounds()
  expect found.terms().map(term => (term.symbol, term.coefficient))
    == wanted.terms().map(term => (term.symbol, term.coefficient))
  Twin { tuned: found, plain: wanted }
}

fn Twins.dimension(edit self, nominal: F64, tolerance: F64) -> Twin? {
  @both((edit s) => s.dimension(nominal, tolerance), (edit s) => s.dimension(nominal, tolerance))
}

fn Twins.between(edit self, low: F64, high: F64) -> Twin? {
  @both((edit s) => s.between(low, high), (edit s) => s.between(low, high))
}

fn Twins.constant(edit self, x: F64) -> Twin? {
  @both((edit s) => s.constant(x), (edit s) => s.constant(x))
}

fn Twins.near(edit self, x: F64) -> Twin? { @both((edit s) => s.near(x), (edit s) => s.near(x)) }

fn Twins.condense(edit self, x: Twin, limit: affine.TermLimit) -> Twin? {
  @both((edit s) => s.condense(x.tuned, limit), (edit s) => s.condense(x.plain, limit))
}

// An operation of one operand ignores y.
fn Twins.apply(edit self, operation: Operation, x: Twin, y: Twin) -> Twin? {
  (a, b, p, q) = (x.tuned, y.tuned, x.plain, y.plain)
  match operation {
    :add => @both((edit s) => s.add(a, b), (edit s) => s.add(p, q))
    :sub => @both((edit s) => s.sub(a, b), (edit s) => s.sub(p, q))
    :mul => @both((edit s) => s.mul(a, b), (edit s) => s.mul(p, q))
    :div => @both((edit s) => s.div(a, b), (edit s) => s.div(p, q))
    :neg => @both((edit s) => s.neg(a), (edit s) => s.neg(p))
    :square => @both((edit s) => s.square(a), (edit s) => s.square(p))
    :sqrt => @both((edit s) => s.sqrt(a), (edit s) => s.sqrt(p))
    :sin => @both((edit s) => s.sin(a), (edit s) => s.sin(p))
    :cos => @both((edit s) => s.cos(a), (edit s) => s.cos(p))
    :to_radians => @both((edit s) => s.to_radians(a), (edit s) => s.to_radians(p))
  }
}

// Favors recent values, so that chains get deep.
fn pick(edit rng: Rng, values: [Twin]) -> Twin {
  reach = if rng.chance(0.5) { min(4, values.size) } else { values.size }
  values[values.size - 1 - rng.below(reach)]
}

fn Twins.run(edit self, edit rng: Rng, take start: List<Twin>, steps: Size) {
  var values = start
  for _ in 0..steps {
    x = pick(edit rng, values)
    y = pick(edit rng, values)
    expect x.tuned.swing_from(y.tuned) == x.plain.swing_from(y.plain)
    made = if rng.chance(0.1) {
      limit = rng.between(1, max(1, x.tuned.terms().size))
      @condense(x, limit)
    } else {
      @apply(Operation.all[rng.below(Operation.all.size)], x, y)
    }

    if made is some(value) { values.push(value) }
  }
}

fn Twins.draw(edit self, edit rng: Rng, number: fn(edit Rng) -> F64) -> Twin? {
  (x, y) = (number(edit rng), number(edit rng))
  match rng.below(6) {
    0 => @constant(x)
    1 => @near(x)
    2 => @between(min(x, y), max(x, y))
    3 => @dimension(x, y.abs())
    else => @dimension(x, x.abs() * rng.float().powi(8))
  }
}

test "chains from a few values agree, whatever their size" (seed: Int, is_wild: Bool) {
  var rng = random.new(seed), twins = Twins(), values = List<Twin>()
  while values.size < 10 {
    drawn = twins.draw(edit rng, (edit r) => {
      if is_wild { samples.wild(edit r) } else { samples.ordinary(edit r) }
    })

    if drawn is some(value) { values.push(value) }
  }

  twins.run(edit rng, values, steps: 100)
}

test "each operation agrees on every pair of extreme ranges" {
  var twins = Twins()
  values = samples.extremes().filter_map(range => twins.between(range.low(), range.high()))
  operation = each(Operation.all)
  for x in values {
    for y in values { _ = twins.apply(operation, x, y) }
  }
}

fn Twins.step(edit self, operation: Operation, x: Twin, y: Twin) -> Twin {
  @apply(operation, x, y) else panic("{operation} was refused")
}

fn Twins.part(edit self, nominal: F64, tolerance: F64) -> Twin {
  @dimension(nominal, tolerance) else panic("{nominal} ± {tolerance} was refused")
}

// Round tolerances make terms tie and cancel, and the tiniest make them underflow.
test "chains from long sums of shared dimensions agree" (seed: Int, is_round: Bool) {
  var rng = random.new(seed), twins = Twins(), sums = List<Twin>()
  scale = [1.0, 1.0, 1.0, 1e-150, 1e-310, 1e300][rng.below(6)]
  dimensions = List.filled_by(rng.between(1, 130), _ => {
    tolerance = if is_round { F64(rng.between(1, 4)) / 1024.0 } else { rng.float().powi(6) / 100.0 }
    twins.part(scale, scale * tolerance)
  })

  for _ in 0..4 {
    var sum = twins.part(scale, 0.0)
    for dimension in rng.sample(dimensions, rng.below(min(dimensions.size, 80) + 1)) {
      sum = twins.step(if rng.chance(0.8) { :add } else { :sub }, sum, dimension)
    }

    sums.push(sum)
  }

  twins.run(edit rng, sums, steps: 60)
}

fn Twins.height(edit self, base: Twin, near_side: Twin, far_side: Twin) -> Twin {
  [base_squared, near_squared, far_squared] = [base, near_side, far_side].map(side => {
    @step(:square, side, side)
  }) else panic("there are three sides")

  reach = @step(:sub, @step(:add, base_squared, near_squared), far_squared)
  foot = @step(:div, reach, @step(:add, base, base))
  rest = @step(:sub, near_squared, @step(:square, foot, foot))
  @step(:sqrt, rest, rest)
}

fn Twins.cut(edit self, edit rng: Rng, saw: Twin, low: F64, high: F64) -> Twin {
  @step(:mul, @part(low + (high - low) * rng.float(), 0.05 + 0.45 * rng.float()), saw)
}

test "a folding frame agrees at each link" (seed: Int) {
  var rng = random.new(seed), twins = Twins()
  saw = twins.part(1.0, 0.002)
  var degrees = twins.part(0.0, 0.0), x = twins.part(0.0, 0.0), y = twins.part(0.0, 0.0)
  for link in 0..rng.between(12, 20) {
    length = if link % 5 == 4 {
      sides = List.filled_by(3, _ => twins.cut(edit rng, saw, 300.0, 450.0))
      twins.height(sides[0], sides[1], sides[2])
    } else {
      twins.cut(edit rng, saw, 50.0, 600.0)
    }

    hinge = twins.part(360.0 * rng.float() - 180.0, 0.05 + 0.45 * rng.float())
    degrees = twins.step(:add, degrees, hinge)
    heading = twins.step(:to_radians, degrees, degrees)
    x = twins.step(:add, x, twins.step(:mul, length, twins.step(:cos, heading, heading)))
    y = twins.step(:add, y, twins.step(:mul, length, twins.step(:sin, heading, heading)))
  }

  squared = twins.step(:add, twins.step(:square, x, x), twins.step(:square, y, y))
  _ = twins.step(:sqrt, squared, squared)
}
