import math
import random { Rng }
import ../tests/exact { Exact }
import ../tests/samples

// Later than every symbol that `draw` uses.
const fresh = 1000

data Drawn { slots: Slots, tally: Tally }

fn Drawn.terms(self) -> Terms { Terms { slots: @slots, tally: @tally } }

// Two draws may share all of their symbols, some or none.
fn draw(edit rng: Rng, is_wild: Bool) -> Drawn {
  var slots = Slots {}, size = 0, symbol = [0, 0, 200][rng.below(3)]
  gapless = rng.below(2 * max_terms)
  for i in 0..min(rng.below(80), max_terms) {
    symbol += if i < gapless { 1 } else { rng.between(1, 3) }
    coefficient = if is_wild { samples.wild(edit rng) / 1e6 } else { samples.ordinary(edit rng) }
    if coefficient == 0.0 { continue }
    slots.symbols[size] = symbol
    slots.coefficients[size] = coefficient
    size += 1
  }

  radius = upper_bound(math.sum_of(slots.coefficients, number => number.abs()), size)
  Drawn { slots, tally: Tally { size, radius } }
}

fn exact_radius(terms: [Term]) -> Exact {
  var total = Exact(0.0)
  for term in terms { total = total.add(Exact(term.coefficient).abs()) }
  total
}

fn Draft.list(self) -> List<Term> {
  List.filled_by(@size, i => Term { symbol: @symbols[i], coefficient: @coefficients[i] })
}

fn plain_combination(a: F64, x: Terms, b: F64, y: Terms) -> List<Term> {
  var sums = Map<Int, F64>()
  for term in x.list() { sums.get_or_insert(term.symbol, 0.0) += a * term.coefficient }
  for term in y.list() { sums.get_or_insert(term.symbol, 0.0) += b * term.coefficient }
  all = sums.map((symbol, coefficient) => Term { symbol, coefficient })
  all.filter(term => term.coefficient != 0.0).sorted_by(term => term.symbol)
}

// The sum of how far each coefficient is from the exact one.
fn exact_error(a: F64, x: Terms, b: F64, y: Terms, rounded: [Term]) -> Exact {
  var errors = Map<Int, Exact>(), total = Exact(0.0)
  for (factor, terms) in [(a, x.list()), (b, y.list()), (-1.0, copy rounded)] {
    for term in terms {
      edit error = errors.get_or_insert(term.symbol, Exact(0.0))
      error = error.add(Exact(factor).mul(Exact(term.coefficient)))
    }
  }

  for _, error in errors { total = total.add(error.abs()) }
  total
}

test "a combination matches the plain one, and bounds its rounding" (seed: Int, is_wild: Bool) {
  var rng = random.new(seed), draft = Draft()
  for _ in 0..5 {
    (first, second) = (draw(edit rng, is_wild), draw(edit rng, is_wild))
    (x, y) = (first.terms(), second.terms())
    factors = [1.0, -1.0, 0.0, samples.ordinary(edit rng), samples.ordinary(edit rng) * 1e-310]
    a = factors[rng.below(factors.size)]
    b = factors[rng.below(factors.size)]
    error = draft.combine(a, x, b, y)
    expect draft.list() == plain_combination(a, x, b, y)
    expect exact_radius(draft.list()).compare(draft.radius) <= 0
    expect exact_error(a, x, b, y, draft.list()).compare(error) <= 0
  }
}

fn single(coefficient: F64) -> Drawn {
  Drawn { slots: Slots.single(1, coefficient), tally: Tally.single(coefficient) }
}

// The roundings of many terms average out. Those of one that's just above a power of two don't.
test "the error covers both products and their sum, when all three round badly" (seed: Int) {
  var rng = random.new(seed), draft = Draft()
  for _ in 0..300 {
    [a, b, c, d] = List.filled_by(4, _ => 1.0 + rng.float() / 64.0) else panic("there are four")
    (x, y) = (single(c), single(if rng.chance(0.5) { d } else { -d }))
    error = draft.combine(a, x.terms(), b, y.terms())
    expect exact_error(a, x.terms(), b, y.terms(), draft.list()).compare(error) <= 0
  }
}

test "terms that cancel leave nothing, not even an error" (seed: Int) {
  var rng = random.new(seed), draft = Draft()
  x = draw(edit rng, is_wild: true)
  expect draft.combine(1.0, x.terms(), -1.0, x.terms()) == 0.0
  draft.finish(0.0, fresh, max_terms)
  expect draft.tally().size == 0 and draft.slots() == Slots {}
}

test "a distance covers the exact one closely, in either order" (seed: Int, is_wild: Bool) {
  var rng = random.new(seed)
  (first, second) = (draw(edit rng, is_wild), draw(edit rng, is_wild))
  (x, y) = (first.terms(), second.terms())
  distance = x.distance_from(y)
  expect exact_error(1.0, x, -1.0, y, []).is_within(distance * (1.0 - 1e-13), distance)
  expect y.distance_from(x) == distance and x.distance_from(x) == 0.0
}

test "a distance is only rounded up if no float holds it" {
  (a, b, distance) =
    each((3.0, 1.0, 2.0), (1.0, -1e-30, 1.0 + F64.epsilon()), (1e308, -1e308, F64.infinity()))
  (x, y) = (single(a), single(b))
  expect x.terms().distance_from(y.terms()) == distance
}

test "condensing moves the smallest terms into the fresh one" (seed: Int, is_wild: Bool) {
  var rng = random.new(seed), draft = Draft()
  for limit in [1, 2, rng.between(3, max_terms), max_terms, max_terms] {
    (x, y) = (draw(edit rng, is_wild), draw(edit rng, is_wild))
    _ = draft.combine(1.0, x.terms(), 1.0, y.terms())
    before = draft.list()
    error = if rng.chance(0.5) { 0.0 } else { rng.float() }
    draft.finish(error, fresh, limit)
    finished = Drawn { slots: draft.slots(), tally: draft.tally() }
    after = finished.terms().list()
    expect finished.slots.symbols[after.size..].all(symbol => symbol == blank_symbol)
    expect finished.slots.coefficients[after.size..].all(coefficient => coefficient == 0.0)

    fits = before.size + Int(error > 0.0) <= limit
    by_size = before.sorted_by(term => term.coefficient.abs())
    largest = by_size.last_items(if fits { before.size } else { limit - 1 })
    expect after.filter(term => term.symbol != fresh) == largest.sorted_by(term => term.symbol)
    expect after.size <= limit and after.map(term => term.symbol).is_sorted()

    // The range grows by the error, and by next to nothing else.
    needed = exact_radius(before).add(Exact(error))
    expect exact_radius(after).sub(needed).sign() >= 0
    expect exact_radius(after).compare(finished.tally.radius) <= 0
    expect needed.compare(finished.tally.radius * (1.0 - 1e-12) - 1e-320) >= 0
  }
}

test "a draft that overflows has no finite radius" {
  var draft = Draft()
  huge = single(1e308)
  for b in [10.0, -10.0] {
    _ = draft.combine(10.0, huge.terms(), b, huge.terms())
    expect not draft.radius.is_finite()
  }
}
