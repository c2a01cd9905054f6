// Sets a draft to a * x + b * y, symbol by symbol, and bounds the rounding in that.
part of terms

// Sets the draft to a * x + b * y, and returns a bound on its total rounding error.
pub inline fn Draft.combine(edit self, a: F64, x: Terms, b: F64, y: Terms) -> F64 {
  proved require a.is_finite(), b.is_finite(), x.is_valid(), y.is_valid()
  claim @is_valid() and @size <= x.tally.size + y.tally.size
  claim @radius.is_nan() or @has_no_nan()
  claim if a == 1.0 and y.tally.size == 0 { @size == x.tally.size }
  claim every symbol: Int { is_same(@on(symbol), a * x.on(symbol) + b * y.on(symbol)) }

  is_x_longer = x.tally.size >= y.tally.size
  long = if is_x_longer { x } else { y }
  short = if is_x_longer { y } else { x }
  (long_factor, short_factor) = if is_x_longer { (a, b) } else { (b, a) }
  @set_terms(long_factor, long, short_factor, short)
  prove every symbol: Int { is_same(@on(symbol), a * x.on(symbol) + b * y.on(symbol)) } by {
    sum_commutes(a * x.on(symbol), b * y.on(symbol))
  }

  @magnitude = sum_of_magnitudes(@coefficients, @size)
  @radius = upper_bound(@magnitude, @size)

  // Adding no error would change nothing, but would take as long as adding one.
  var error = scaling_error(a, x)
  if is_rounded(b, y) { error = add_magnitudes(error, scaling_error(b, y)) }

  // Only the coefficients of a shared symbol are added, and a sum can't underflow.
  if @size == x.tally.size + y.tally.size { return error }
  if is_rounded(a, x) or is_rounded(b, y) {
    add_magnitudes(roundoff(@radius), error)
  } else {
    roundoff(@radius)
  }
}

inline fn Draft.set_terms(edit self, a: F64, long: Terms, b: F64, short: Terms) {
  proved require a.is_finite(), b.is_finite(), long.is_valid(), short.is_valid()
  proved require long.tally.size >= short.tally.size
  claim @is_valid() and @size <= long.tally.size + short.tally.size
  claim if a == 1.0 and short.tally.size == 0 { @size == long.tally.size }
  claim every symbol: Int {
    is_same(@on(symbol), a * long.on(symbol) + b * short.on(symbol))
  }

  if short.tally.size == 0 {
    @scale(a, long)
  } else if short.tally.size == 1
      and short.slots.symbols[0] > long.slots.symbols[long.tally.size - 1] {
    // A term that's later than all the others needs no merge.
    @scale(a, long)
    prove every i in 0..@size { @on(@symbols[i]) != 0.0 }
    prove every i in 0..@size { long.on(@symbols[i]) != 0.0 }
    coefficient = b * short.slots.coefficients[0]
    if coefficient != 0.0 { @push(short.slots.symbols[0], coefficient) }
  } else {
    @merge(a, long, b, short)
  }
}

inline fn Draft.scale(edit self, factor: F64, terms: Terms) {
  proved require factor.is_finite(), terms.is_valid()
  claim @is_valid() and @size <= terms.tally.size
  claim if factor == 1.0 { @size == terms.tally.size }
  claim every symbol: Int { is_same(@on(symbol), factor * terms.on(symbol)) }

  var nonzero = 0
  for row in 0..rows_for(terms.tally.size) {
    invariant every i in 0..row * lanes {
      @symbols[i] == terms.slots.symbols[i]
        and identical(@coefficients[i], factor * terms.slots.coefficients[i])
    }

    invariant nonzero <= min(row * lanes, terms.tally.size)
    invariant if nonzero == min(row * lanes, terms.tally.size) {
      every i in 0..nonzero { @coefficients[i] != 0.0 }
    }

    products = row_of(0.0, k => factor * terms.slots.coefficients[row * lanes + k])
    store(edit @symbols, row * lanes, row_of(0, k => terms.slots.symbols[row * lanes + k]))
    store(edit @coefficients, row * lanes, products)
    is_nonzero = mask_of(k => products[k] != 0.0)
    proof count_is_full(is_nonzero, terms.tally.size - row * lanes)
    nonzero += is_nonzero.count_ones()
  }

  @size = terms.tally.size
  @store_blanks(rows_for(terms.tally.size) * lanes)
  prove @is_laid_out()
  prove if factor == 1.0 { @has_no_zeros() }
  if nonzero < terms.tally.size { @drop_zeros() }
}

inline fn Draft.merge(edit self, a: F64, long: Terms, b: F64, short: Terms) {
  proved require a.is_finite(), b.is_finite(), long.is_valid(), short.is_valid()
  claim @is_valid() and @size <= long.tally.size + short.tally.size
  claim every symbol: Int {
    is_same(@on(symbol), a * long.on(symbol) + b * short.on(symbol))
  }

  plan = merging.plan(long.slots.symbols, long.tally.size, short.slots.symbols, short.tally.size)
  var i = 0, j = 0, nonzero = 0
  for row in 0..(plan.size >> 3) + 1 {
    // i and j are where the plain merge would be, after a step for each lane so far.
    invariant cursor(long.slots.symbols, short.slots.symbols, row * lanes)
      == Cursor { long: i, short: j }
    invariant has_merged(@symbols, @coefficients, a, long.slots, b, short.slots, row * lanes)
    invariant nonzero <= min(row * lanes, plan.size)
    invariant if nonzero == min(row * lanes, plan.size) {
      every step in 0..nonzero { @coefficients[step] != 0.0 }
    }

    (in_long, in_short) = (plan.in_long[row], plan.in_short[row])
    proof cursor_in_row(long.slots.symbols, short.slots.symbols, row * lanes, in_long, in_short)
    (symbols, sums) =
      merge_row(a, long.slots, i, in_long, b, short.slots, j, in_short, proof_only(row * lanes))
    store(edit @symbols, row * lanes, symbols)
    store(edit @coefficients, row * lanes, sums)
    is_nonzero = mask_of(k => sums[k] != 0.0)
    proof blanks_follow(a, long.slots, b, short.slots, plan.size)
    proof count_is_full(is_nonzero, plan.size - row * lanes)
    nonzero += is_nonzero.count_ones()
    i += in_long.count_ones()
    j += in_short.count_ones()
  }

  @size = plan.size
  proof merging_combines(self, a, long, b, short)
  proof blanks_follow(a, long.slots, b, short.slots, plan.size)
  if nonzero < @size { @drop_zeros() }
}

// Returns the symbols and the sums for the row that starts at this step of the merge.
inline fn merge_row(
  a: F64,
  long: Slots,
  i: Size,
  in_long: u8,
  b: F64,
  short: Slots,
  j: Size,
  in_short: u8,
  step: ProofOnly<Int>,
) -> ([Int; lanes], [F64; lanes]) {
  proved require step >= 0,
    cursor(long.symbols, short.symbols, step) == Cursor { long: i, short: j }
  proved require is_row_of_steps(long.symbols, short.symbols, step, in_long, in_short)
  claim every k in 0..lanes { result.0[k] == merged_symbol(long, short, step + k) }
  claim every k in 0..lanes {
    identical(result.1[k], merged_coefficient(a, long, b, short, step + k))
  }

  proof cursor_in_row(long.symbols, short.symbols, step, in_long, in_short)
  long_symbols = spread(long.symbols, i, in_long, [blank_symbol; lanes])
  long_part = spread(long.coefficients, i, in_long, [0.0; lanes])
  short_part = spread(short.coefficients, j, in_short, [0.0; lanes])
  sums = row_of(0.0, k => a * long_part[k] + b * short_part[k])
  (spread(short.symbols, j, in_short, long_symbols), sums)
}

inline fn Draft.drop_zeros(edit self) {
  proved require @is_laid_out()
  claim @is_valid() and @size <= old @size
  claim if (old self).has_no_zeros() { @size == old @size }
  claim every symbol: Int { is_same(@on(symbol), (old self).on(symbol)) }

  @retain(Cut { magnitude: 0.0 })
}

inline fn is_rounded(factor: F64, terms: Terms) -> Bool {
  terms.tally.size > 0 and factor.abs() > 0.0 and factor.abs() != 1.0
}

// Bounds the total error of multiplying each coefficient by the factor.
inline fn scaling_error(factor: F64, terms: Terms) -> F64 {
  if not is_rounded(factor, terms) { return 0.0 }
  scaled = mul_magnitudes(factor.abs(), terms.tally.radius)

  // The smallest normal float is far more than all of the products can lose by underflowing. Adding
  // it to a much larger number just rounds that up.
  if scaled > underflow_margin { return next_magnitude(roundoff(scaled)) }
  add_magnitudes(roundoff(scaled), F64.smallest_normal())
}
