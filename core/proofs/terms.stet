// Why merging and cutting a row at a time give each symbol the coefficient that it should have,
// and why a negation can be known by its slots.
part of terms

// What's true of each symbol's coefficient is true of each term's, and the other way round.
proof fn numbers_on(draft: Draft) {
  require draft.is_valid()
  claim every i in 0..draft.size { identical(draft.on(draft.symbols[i]), draft.coefficients[i]) }
  claim draft.has_no_nan() == every symbol: Int { not draft.on(symbol).is_nan() }
}

pub proof fn copying_is_exact(draft: Draft, x: Terms) {
  require draft.is_valid(), x.is_valid()
  require every symbol: Int {
    is_same(draft.on(symbol), 1.0 * x.on(symbol) + 0.0 * no_terms().on(symbol))
  }

  claim draft.has_no_nan() and every symbol: Int { draft.on(symbol) == x.on(symbol) }

  numbers_on(draft)
}

// ## Cutting

// How many of the first `count` terms a cut keeps.
spec fn kept_before(draft: Draft, cut: Cut, count: Int) -> Int {
  claim 0 <= result <= max(count, 0)

  if count <= 0 {
    0
  } else {
    kept_before(draft, cut, count - 1) + Int(is_kept(draft, cut, count - 1))
  }
}

spec fn is_kept(draft: Draft, cut: Cut, at: Int) -> Bool {
  0 <= at < draft.size and cut.keeps(draft.symbols[at], draft.coefficients[at])
}

// Where the kept term that ends up at this place comes from.
spec fn source_of(draft: Draft, cut: Cut, count: Int, place: Int) -> Int {
  claim if 0 <= place < kept_before(draft, cut, count) {
    0 <= result < count and is_kept(draft, cut, result) and kept_before(draft, cut, result) == place
  }

  if count <= 0 { return 0 }
  if place < kept_before(draft, cut, count - 1) {
    source_of(draft, cut, count - 1, place)
  } else {
    count - 1
  }
}

// The terms that the cut keeps of the first `count` have been moved to the front.
spec fn has_packed(
  symbols: [Int; merged_capacity],
  coefficients: [F64; merged_capacity],
  before: Draft,
  cut: Cut,
  count: Int,
) -> Bool {
  every i in 0..count {
    if is_kept(before, cut, i) {
      symbols[kept_before(before, cut, i)] == before.symbols[i]
        and identical(coefficients[kept_before(before, cut, i)], before.coefficients[i])
    }
  }
}

proof fn kept_rises(draft: Draft, cut: Cut, count: Int) {
  claim every i in 0..count {
    kept_before(draft, cut, i) + Int(is_kept(draft, cut, i)) <= kept_before(draft, cut, count)
  }

  claim if count >= draft.size {
    kept_before(draft, cut, count) == kept_before(draft, cut, draft.size)
  }

  if count > 0 { kept_rises(draft, cut, count - 1) }
}

proof fn kept_in_row(draft: Draft, cut: Cut, from: Int, mask: u8) {
  require from >= 0, every k in 0..lanes { has_lane(mask, k) == is_kept(draft, cut, from + k) }
  claim every k in 0..=lanes {
    kept_before(draft, cut, from + k) == kept_before(draft, cut, from) + count_before(mask, k)
  }

  claim kept_before(draft, cut, from + lanes) == kept_before(draft, cut, from) + mask.count_ones()
}

proof fn one_more_is_kept(draft: Draft, before: Cut, after: Cut, at: Int, count: Int) {
  require at >= 0, count <= draft.size, not is_kept(draft, before, at), is_kept(draft, after, at)
  require every i in 0..draft.size {
    i == at or is_kept(draft, before, i) == is_kept(draft, after, i)
  }

  claim kept_before(draft, after, count) == kept_before(draft, before, count) + Int(at < count)

  if count > 0 { one_more_is_kept(draft, before, after, at, count - 1) }
}

proof fn packing_cuts(after: Draft, before: Draft, cut: Cut) {
  require is_rising(before.symbols, before.size),
    after.size == kept_before(before, cut, before.size)
  require has_packed(after.symbols, after.coefficients, before, cut, before.size)
  claim is_rising(after.symbols, after.size) and after.has_no_zeros()
  claim after.is_cut_from(before, cut)

  prove every j in 0..after.size {
    after.symbols[j] == before.symbols[source_of(before, cut, before.size, j)]
      and identical(
        after.coefficients[j],
        before.coefficients[source_of(before, cut, before.size, j)],
      )
  }
}

// A row's mask is full up to the size only if each of those lanes is set.
proof fn count_is_full(mask: u8, size: Int) {
  require size >= 0, every k in 0..lanes { k < size or not has_lane(mask, k) }
  claim mask.count_ones() <= min(size, lanes)
  claim if mask.count_ones() == min(size, lanes) {
    every k in 0..min(size, lanes) { has_lane(mask, k) }
  }
}

// ## Merging

// The symbol that the plain merge takes at a step, or a blank once it's done.
spec fn merged_symbol(long: Slots, short: Slots, step: Int) -> Int {
  at = cursor(long.symbols, short.symbols, step)
  min(symbol_at(long.symbols, at.long), symbol_at(short.symbols, at.short))
}

spec fn merged_coefficient(a: F64, long: Slots, b: F64, short: Slots, step: Int) -> F64 {
  at = cursor(long.symbols, short.symbols, step)
  long_part = if takes_long(long.symbols, short.symbols, step) {
    long.coefficients[at.long]
  } else {
    0.0
  }

  short_part = if takes_short(long.symbols, short.symbols, step) {
    short.coefficients[at.short]
  } else {
    0.0
  }

  a * long_part + b * short_part
}

spec fn has_merged(
  symbols: [Int; merged_capacity],
  coefficients: [F64; merged_capacity],
  a: F64,
  long: Slots,
  b: F64,
  short: Slots,
  steps: Int,
) -> Bool {
  0 <= steps <= merged_capacity and every step in 0..steps {
    symbols[step] == merged_symbol(long, short, step)
      and identical(coefficients[step], merged_coefficient(a, long, b, short, step))
  }
}

spec fn is_row_of_steps(
  long: Symbols,
  short: Symbols,
  from: Int,
  in_long: u8,
  in_short: u8,
) -> Bool {
  every k in 0..lanes {
    has_lane(in_long, k) == takes_long(long, short, from + k)
      and has_lane(in_short, k) == takes_short(long, short, from + k)
  }
}

proof fn blanks_follow(a: F64, long: Slots, b: F64, short: Slots, size: Int) {
  require a.is_finite(), b.is_finite(), size >= 0, ends_at(long.symbols, short.symbols, size)
  claim every step in size..merged_capacity {
    merged_symbol(long, short, step) == blank_symbol
      and merged_coefficient(a, long, b, short, step) == 0.0
  }
}

proof fn cursor_in_row(long: Symbols, short: Symbols, from: Int, in_long: u8, in_short: u8) {
  require from >= 0, is_row_of_steps(long, short, from, in_long, in_short)
  claim cursor(long, short, from + lanes) == Cursor {
    long: cursor(long, short, from).long + in_long.count_ones(),
    short: cursor(long, short, from).short + in_short.count_ones(),
  }

  claim every k in 0..=lanes {
    cursor(long, short, from + k).long == cursor(long, short, from).long + count_before(in_long, k)
      and cursor(long, short, from + k).short
        == cursor(long, short, from).short + count_before(in_short, k)
  }

  counts_rise(in_short)
  prove every k in 0..=lanes {
    cursor(long, short, from + k).long == cursor(long, short, from).long + count_before(in_long, k)
  }
}

// Up to any step, the merge has taken each symbol that comes before its next one, in order.
proof fn merged_so_far(symbols: [Int; merged_capacity], long: Terms, short: Terms, steps: Int) {
  require long.is_valid(), short.is_valid(), 0 <= steps <= max_merged
  require every step in 0..steps {
    symbols[step] == merged_symbol(long.slots, short.slots, step) and symbols[step] != blank_symbol
  }

  spec at = cursor(long.slots.symbols, short.slots.symbols, steps)
  claim is_rising(symbols, steps)
  claim every step in 0..steps {
    symbols[step] < merged_symbol(long.slots, short.slots, steps)
  }

  claim every i in 0..max_terms {
    if i < at.long { index_of(symbols, steps, long.slots.symbols[i]) >= 0 }
  }

  claim every j in 0..max_terms {
    if j < at.short { index_of(symbols, steps, short.slots.symbols[j]) >= 0 }
  }

  if steps > 0 { merged_so_far(symbols, long, short, steps - 1) }
}

proof fn step_combines(a: F64, long: Terms, b: F64, short: Terms, step: Int) {
  require long.is_valid(), short.is_valid(), step >= 0

  spec symbol = merged_symbol(long.slots, short.slots, step)
  claim identical(
    merged_coefficient(a, long.slots, b, short.slots, step),
    a * long.on(symbol) + b * short.on(symbol),
  )

  merge_is_in_order(
    long.slots.symbols, long.tally.size, short.slots.symbols, short.tally.size, step,
  )
}

proof fn merging_combines(draft: Draft, a: F64, long: Terms, b: F64, short: Terms) {
  require long.is_valid(), short.is_valid(), a.is_finite(), b.is_finite()
  require has_merged(draft.symbols, draft.coefficients, a, long.slots, b, short.slots, draft.size)
  require every step in 0..=draft.size {
    (step < draft.size) == (merged_symbol(long.slots, short.slots, step) != blank_symbol)
  }

  claim is_rising(draft.symbols, draft.size)
  claim every symbol: Int {
    is_same(draft.on(symbol), a * long.on(symbol) + b * short.on(symbol))
  } by {
    step = index_of(draft.symbols, draft.size, symbol)
    if step >= 0 { step_combines(a, long, b, short, step) }
  }

  merged_so_far(draft.symbols, long, short, draft.size)
  merge_is_in_order(
    long.slots.symbols, long.tally.size, short.slots.symbols, short.tally.size, draft.size,
  )
}

proof fn sum_commutes(a: F64, b: F64) { claim identical(a + b, b + a) }

// ## Negations

// The first `count` slots have the same symbols, with opposite coefficients.
spec fn is_mirrored(x: Slots, y: Slots, count: Int) -> Bool {
  every i in 0..min(count, max_terms) {
    x.symbols[i] == y.symbols[i] and x.coefficients[i] == -y.coefficients[i]
  }
}

// There's only one way to lay out a sum's terms, so comparing slots misses no negation.
proof fn opposites_line_up(x: Terms, y: Terms, count: Int) {
  require x.is_valid(), y.is_valid(), count <= max_terms
  claim if is_opposite(x, y) { is_mirrored(x.slots, y.slots, count) }

  if count > 0 and is_opposite(x, y) {
    opposites_line_up(x, y, count - 1)
    (ours, theirs) = (x.slots.symbols[count - 1], y.slots.symbols[count - 1])
    prove x.on(ours) == x.slots.coefficients[count - 1] and x.on(ours) == -y.on(ours)
    prove y.on(theirs) == y.slots.coefficients[count - 1] and x.on(theirs) == -y.on(theirs)
  }
}
