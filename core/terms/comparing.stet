// Compares two values' terms without making a result, for `smaller` and `larger`.
part of terms

// Returns at least the most that the two sums can differ by, which may be infinite. Unlike a draft,
// it only allows for rounding that really happened, so it can tell values that touch from ones that
// cross. It's the same in either order.
pub simd fn Terms.distance_from(self, other: Terms) -> F64 {
  proved require @is_valid(), other.is_valid()

  var sum = 0.0, i = 0, j = 0
  while i < @tally.size or j < other.tally.size {
    (ours, theirs) = (@at(i), other.at(j))
    (is_ours, is_theirs) = (ours.symbol <= theirs.symbol, theirs.symbol <= ours.symbol)
    a = if is_ours { ours.coefficient } else { 0.0 }
    b = if is_theirs { theirs.coefficient } else { 0.0 }
    sum = add_magnitudes(sum, add_up(greater(a, b), -lesser(a, b)))
    i += Int(is_ours)
    j += Int(is_theirs)
  }

  sum
}

// Returns a blank after the last term.
inline fn Terms.at(self, i: Size) -> Term {
  if i >= @tally.size { return Term { symbol: blank_symbol, coefficient: 0.0 } }
  Term { symbol: @slots.symbols[i], coefficient: @slots.coefficients[i] }
}

pub spec fn is_opposite(x: Terms, y: Terms) -> Bool {
  every symbol: Int { x.on(symbol) == -y.on(symbol) }
}

// Whether the two have the same symbols, with opposite coefficients.
pub inline fn Terms.is_negation_of(self, other: Terms) -> Bool {
  proved require @is_valid(), other.is_valid()
  claim result == is_opposite(self, other)

  proof opposites_line_up(self, other, max_terms)
  if @tally.size != other.tally.size { return false }
  for row in 0..rows_for(@tally.size) {
    invariant is_mirrored(@slots, other.slots, row * lanes)

    differences = mask_of(k => {
      (@slots.symbols[row * lanes + k] != other.slots.symbols[row * lanes + k])
        | (@slots.coefficients[row * lanes + k] != -other.slots.coefficients[row * lanes + k])
    })

    if differences != 0 { return false }
  }

  true
}
