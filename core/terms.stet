// The sparse sum of noise symbols in a value, and the two things that an operation does with such
// sums: combine a pair of them, and condense the result until it fits.
import hint
import math
import sorted
import ./rounding { add_magnitudes, mul_magnitudes, next_magnitude, roundoff, underflow_margin }

pub const max_terms = 64

// How many terms to condense to. One is always needed for the fresh symbol.
pub type TermLimit = Int where 1 <= it <= max_terms

// The symbol stands for one unknown number from -1 to 1, the same in every value that has it.
pub data Term { symbol: Int, coefficient: F64 }

// The terms are stored in place, so nothing is allocated. Their symbols are in rising order, and no
// coefficient is zero.
pub type Terms {
  symbols: [Int; max_terms] = [0; max_terms],
  coefficients: [F64; max_terms] = [0.0; max_terms],
  pub readonly size: Size = 0,
  // At least the sum of the coefficients' magnitudes.
  pub readonly radius: F64 = 0.0,
} where size <= max_terms

pub const no_terms = Terms {}

pub fn Terms.single(symbol: Int, coefficient: F64) -> Terms {
  var terms = Terms { radius: coefficient.abs() }
  terms.push_unless_zero(symbol, coefficient)
  terms
}

pub fn Terms.list(self) -> List<Term> {
  List.filled_by(@size, i => Term { symbol: @symbols[i], coefficient: @coefficients[i] })
}

// Adds up the magnitudes of the terms whose symbols the other has too.
pub fn Terms.magnitude_on(self, other: Terms) -> F64 {
  var sum = 0.0
  for i in 0..@size {
    if other.symbols[..other.size].has(@symbols[i]) { sum += @coefficients[i].abs() }
  }

  sum
}

// Leaves the radius for the caller to set.
fn Terms.push_unless_zero(edit self, symbol: Int, coefficient: F64) {
  require @size < max_terms

  if coefficient == 0.0 { return }
  @symbols[@size] = symbol
  @coefficients[@size] = coefficient
  @size += 1
}

const draft_capacity = 2 * max_terms

// A result that hasn't been condensed yet. One Draft serves many operations, so that its arrays
// aren't cleared for each.
pub type Draft {
  symbols: [Int; draft_capacity] = [0; draft_capacity],
  coefficients: [F64; draft_capacity] = [0.0; draft_capacity],
  size: Size = 0,
  // At least the sum of the coefficients' magnitudes. It isn't finite if any of them overflowed.
  pub readonly radius: F64 = 0.0,
} where size <= draft_capacity

pub fn Draft.new() -> Draft { Draft {} }

// Sets the draft to a * x + b * y, and returns a bound on its total rounding error.
pub fn Draft.combine(edit self, a: F64, x: Terms, b: F64, y: Terms) -> F64 {
  // Which side has the next symbol is as good as random, so the merge doesn't branch on it. It
  // multiplies the other side's coefficient by zero.
  (x_factors, y_factors) = ([0.0, a], [0.0, b])
  var i = 0, j = 0, size = 0
  while i < x.size and j < y.size {
    (in_x, in_y) = (Int(x.symbols[i] <= y.symbols[j]), Int(y.symbols[j] <= x.symbols[i]))
    coefficient = x_factors[in_x] * x.coefficients[i] + y_factors[in_y] * y.coefficients[j]
    @symbols[size] = min(x.symbols[i], y.symbols[j])
    @coefficients[size] = coefficient
    size += Int(coefficient != 0.0)
    i += in_x
    j += in_y
  }

  @size = size
  @append_scaled(a, x, from: i)
  @append_scaled(b, y, from: j)
  @radius = total_magnitude(@coefficients[..@size])

  // Adding no error would change nothing, but would take as long as adding one.
  var error = scaling_error(a, x)
  if is_rounded(b, y) { error = add_magnitudes(error, scaling_error(b, y)) }

  // Only the coefficients of a shared symbol are added, and a sum can't underflow.
  if @size == x.size + y.size { return error }
  if is_rounded(a, x) or is_rounded(b, y) {
    add_magnitudes(roundoff(@radius), error)
  } else {
    roundoff(@radius)
  }
}

inline fn Draft.append_scaled(edit self, factor: F64, terms: Terms, from: Size) {
  var size = @size
  for i in from..terms.size {
    coefficient = factor * terms.coefficients[i]
    @symbols[size] = terms.symbols[i]
    @coefficients[size] = coefficient
    size += Int(coefficient != 0.0)
  }

  @size = size
}

// Returns the draft's terms, and a last one on the fresh symbol that carries the error. If that's
// more than the limit, the fresh term takes in the smallest of the others too. The draft's radius
// has to be finite, and the fresh symbol has to be later than any that's in use.
pub fn Draft.finish(edit self, error: F64, fresh: Int, limit: TermLimit) -> Terms {
  var terms = Terms {}, carried = error
  if @size + Int(error > 0.0) > limit {
    carried = add_magnitudes(error, @drop_smallest(@size + 1 - limit))
  }

  terms.size = @size
  terms.symbols[..@size].copy_from(@symbols[..@size])
  terms.coefficients[..@size].copy_from(@coefficients[..@size])
  if carried > 0.0 { terms.push_unless_zero(fresh, carried) }
  terms.radius = total_magnitude(terms.coefficients[..terms.size])
  terms
}

// Removes that many terms, and returns at least the sum of their magnitudes. Of terms that tie, the
// oldest go first.
fn Draft.drop_smallest(edit self, count: Size) -> F64 {
  require 1 <= count <= @size

  var magnitudes = [0.0; draft_capacity]
  for i in 0..@size { magnitudes[i] = @coefficients[i].abs() }
  move_smallest_to_front(edit magnitudes[..@size], count)
  cutoff = magnitudes[count - 1]

  var ties_to_drop = magnitudes[..count].count(magnitude => magnitude == cutoff), kept = 0
  for i in 0..@size {
    magnitude = @coefficients[i].abs()
    @symbols[kept] = @symbols[i]
    @coefficients[kept] = @coefficients[i]
    kept += Int(magnitude > cutoff)
    if magnitude == cutoff {
      if ties_to_drop > 0 { ties_to_drop -= 1 } else { kept += 1 }
    }
  }

  @size = kept
  total_magnitude(magnitudes[..count])
}

// Leaves the `count` smallest numbers at the front, with the largest of those last.
fn move_smallest_to_front(edit numbers: [F64], count: Size) {
  require 1 <= count <= numbers.size

  if count > 4 {
    return sorted.select_nth(edit numbers, count - 1, (a, b) => a < b)
  }

  // A full value usually has only a few terms too many, and then one pass that keeps the smallest
  // in order is quicker.
  for i in 1..numbers.size {
    var at = min(i, count)
    if numbers[i] >= numbers[at - 1] { continue }
    numbers.swap(i, at)
    while at > 0 and numbers[at] < numbers[at - 1] {
      numbers.swap(at, at - 1)
      at -= 1
    }
  }
}

inline fn is_rounded(factor: F64, terms: Terms) -> Bool {
  terms.size > 0 and factor.abs() > 0.0 and factor.abs() != 1.0
}

// Bounds the total error of multiplying each coefficient by the factor.
inline fn scaling_error(factor: F64, terms: Terms) -> F64 {
  if not is_rounded(factor, terms) { return 0.0 }
  scaled = mul_magnitudes(factor.abs(), terms.radius)

  // The smallest normal float is far more than all of the products can lose by underflowing. Adding
  // it to a much larger number just rounds that up.
  if scaled > underflow_margin { return next_magnitude(roundoff(scaled)) }
  hint.cold_path()
  add_magnitudes(roundoff(scaled), F64.smallest_normal())
}

// Returns at least the exact sum of the magnitudes.
fn total_magnitude(numbers: [F64]) -> F64 {
  sum = math.sum_of(numbers, number => number.abs())

  // In whatever order they're done, each addition may have lost a unit roundoff. Allowing two
  // covers how those compound.
  mul_magnitudes(sum, 1.0 + F64(numbers.size - 1) * F64.epsilon())
}
