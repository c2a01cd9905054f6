// The sparse sum of noise symbols in a value, and the two things that an operation does with such
// sums: combine a pair of them, and condense the result until it fits.
import ./merging {
  Cursor, Symbols, blank_symbol, cursor, ends_at, has_step, is_padded, is_rising, merge_is_in_order,
  symbol_at, takes_long, takes_short,
}
import ./rounding {
  add_magnitudes, add_up, greater, lesser, mul_magnitudes, next_magnitude, roundoff,
  underflow_margin,
}
import ./rows { count_before, counts_rise, has_lane, lanes, mask_of, pack, row_of, spread, store }
import ./smallest
import ./sparse { coefficient_in, index_of, is_same }
import ./sums { adds_last_in_turn, has_no_nan, sum_of_magnitudes, upper_bound }

part proofs/terms

pub const max_terms = 64

// How many terms to condense to. One is always needed for the fresh symbol.
pub type TermLimit = Int where 1 <= it <= max_terms

// The symbol stands for one unknown number from -1 to 1, the same in every value that has it.
pub data Term { symbol: Int, coefficient: F64 }

// The terms are stored in place, so nothing is allocated. Their symbols are in rising order, and no
// coefficient is zero. After them come blanks, so that they can be worked on in whole rows.
pub type Slots {
  symbols: [Int; max_terms] = [blank_symbol; max_terms],
  coefficients: [F64; max_terms] = [0.0; max_terms],
}

// How many slots are in use, and at least the sum of their coefficients' magnitudes. Slots fill
// whole cache lines, so these are kept apart, where they can share a line with the rest of a value.
pub type Tally { pub readonly size: TermCount = 0, radius: F64 = 0.0 }

type TermCount = Int where 0 <= it <= max_terms

// Slots and the tally that goes with them.
pub data Terms { slots: read Slots, tally: Tally }

// The slots have this many terms, laid out as their type says, and no coefficient is NaN.
pub spec fn Slots.hold(self, size: Int) -> Bool {
  is_padded(@symbols, size) and every i, coefficient in @coefficients {
    if i < size { coefficient.abs() > 0.0 } else { coefficient == 0.0 }
  }
}

// The symbol's coefficient, which is zero if it has no term.
pub spec fn Slots.on(self, size: Int, symbol: Int) -> F64 {
  coefficient_in(@symbols, @coefficients, size, symbol)
}

pub spec fn Terms.is_valid(self) -> Bool { @slots.hold(@tally.size) }

pub spec fn Terms.on(self, symbol: Int) -> F64 { @slots.on(@tally.size, symbol) }

pub const blank_slots = Slots {}
pub const empty_tally = Tally {}

pub inline fn no_terms() -> Terms { Terms { slots: blank_slots, tally: empty_tally } }

// These two make a single term, or none if its coefficient is zero.

pub inline fn Slots.single(symbol: Int, coefficient: F64) -> Slots {
  proved require symbol < blank_symbol, not coefficient.is_nan()
  spec size = Int(coefficient != 0.0)
  claim result.hold(size)
  claim every other: Int {
    result.on(size, other) == if other == symbol { coefficient } else { 0.0 }
  }

  var slots = Slots {}
  if coefficient != 0.0 {
    slots.symbols[0] = symbol
    slots.coefficients[0] = coefficient
  }

  slots
}

pub inline fn Tally.single(coefficient: F64) -> Tally {
  Tally { size: Int(coefficient != 0.0), radius: coefficient.abs() }
}

// The list has each symbol whose coefficient isn't zero, with that coefficient, in rising order.
pub spec fn is_list_of(list: [Term], terms: Terms) -> Bool {
  (every j, term in list {
    term.coefficient.abs() > 0.0
      and term.coefficient == terms.on(term.symbol)
      and every i in 0..j { list[i].symbol < term.symbol }
  })
    and every symbol: Int {
      terms.on(symbol) == 0.0 or any term in list { term.symbol == symbol }
    }
}

pub fn Terms.list(self) -> List<Term> {
  proved require @is_valid()
  claim result.size == @tally.size and is_list_of(result, self)

  List.filled_by(@tally.size, i => Term {
    symbol: @slots.symbols[i],
    coefficient: @slots.coefficients[i],
  })
}

// Adds up the magnitudes of the terms whose symbols the other has too.
pub fn Terms.magnitude_on(self, other: Terms) -> F64 {
  var sum = 0.0
  for i in 0..@tally.size {
    if other.slots.symbols[..other.tally.size].has(@slots.symbols[i]) {
      sum += @slots.coefficients[i].abs()
    }
  }

  sum
}

// Returns at least the most that the two sums can differ by, which may be infinite. Unlike a draft,
// it only allows for rounding that really happened, so it can tell values that touch from ones that
// cross. It's the same in either order.
pub simd fn Terms.distance_from(self, other: Terms) -> F64 {
  proved require @is_valid(), other.is_valid()

  var sum = 0.0, i = 0, j = 0
  while i < @tally.size or j < other.tally.size {
    (ours, theirs) = (@at(i), other.at(j))
    (is_ours, is_theirs) = (ours.symbol <= theirs.symbol, theirs.symbol <= ours.symbol)
    a = if is_ours { ours.coefficient } else { 0.0 }
    b = if is_theirs { theirs.coefficient } else { 0.0 }
    sum = add_magnitudes(sum, add_up(greater(a, b), -lesser(a, b)))
    i += Int(is_ours)
    j += Int(is_theirs)
  }

  sum
}

// Whether the two have the same symbols, with opposite coefficients.
pub inline fn Terms.is_negation_of(self, other: Terms) -> Bool {
  proved require @is_valid(), other.is_valid()
  claim result == is_opposite(self, other)

  proof opposites_line_up(self, other, max_terms)
  if @tally.size != other.tally.size { return false }
  for row in 0..(@tally.size + 7) >> 3 {
    invariant is_mirrored(@slots, other.slots, row * lanes)

    differences = mask_of(k => {
      (@slots.symbols[row * lanes + k] != other.slots.symbols[row * lanes + k])
        | (@slots.coefficients[row * lanes + k] != -other.slots.coefficients[row * lanes + k])
    })

    if differences != 0 { return false }
  }

  true
}

// Returns a blank after the last term.
inline fn Terms.at(self, i: Size) -> Term {
  if i >= @tally.size { return Term { symbol: blank_symbol, coefficient: 0.0 } }
  Term { symbol: @slots.symbols[i], coefficient: @slots.coefficients[i] }
}

// Terms from which one may have been taken, with that one's magnitude or else zero.
pub data Split { slots: Slots, tally: Tally, taken: F64 }

pub inline fn Split.rest(self) -> Terms { Terms { slots: @slots, tally: @tally } }

// Takes off the last term, if its symbol is `since` or later.
pub inline fn Terms.split_last(self, since: Int) -> Split {
  proved require @is_valid()
  claim result.rest().is_valid()
  claim every symbol: Int {
    result.rest().on(symbol) == @on(symbol) or (symbol >= since and result.rest().on(symbol) == 0.0)
  }

  var split = Split { slots: @slots, tally: @tally, taken: 0.0 }
  last = @tally.size - 1
  if last >= 0 and @slots.symbols[last] >= since {
    split.taken = @slots.coefficients[last].abs()
    split.slots.symbols[last] = blank_symbol
    split.slots.coefficients[last] = 0.0
    split.tally.size = last
  }

  split
}

const max_draft_size = 2 * max_terms
const draft_capacity = max_draft_size + lanes

type DraftSize = Int where 0 <= it <= max_draft_size

// A result that hasn't been condensed yet. One Draft serves many operations, so that its arrays
// aren't cleared for each. It only has blanks as far as the end of the row that `size` indexes.
pub type Draft {
  symbols: [Int; draft_capacity] = [blank_symbol; draft_capacity],
  coefficients: [F64; draft_capacity] = [0.0; draft_capacity],
  scratch: [u64; draft_capacity] = [0; draft_capacity],
  pub readonly size: DraftSize = 0,
  // The sum of the coefficients' magnitudes when they were combined, rounded to nearest.
  magnitude: F64 = 0.0,
  // At least the sum of the coefficients' magnitudes. It isn't finite if any of them overflowed.
  pub readonly radius: F64 = 0.0,
}

pub fn Draft.new() -> Draft { Draft {} }

pub spec fn Draft.on(self, symbol: Int) -> F64 {
  coefficient_in(@symbols, @coefficients, @size, symbol)
}

// Its symbols rise, and its last row is filled up with blanks.
spec fn Draft.is_laid_out(self) -> Bool {
  is_rising(@symbols, @size) and every i in @size..(@size / lanes + 1) * lanes {
    @symbols[i] == blank_symbol and @coefficients[i] == 0.0
  }
}

spec fn Draft.has_no_zeros(self) -> Bool {
  every i in 0..@size { @coefficients[i] != 0.0 }
}

pub spec fn Draft.has_no_nan(self) -> Bool { has_no_nan(@coefficients, @size) }

pub spec fn Draft.is_valid(self) -> Bool { @is_laid_out() and @has_no_zeros() }

// Sets the draft to a * x + b * y, and returns a bound on its total rounding error.
pub inline fn Draft.combine(edit self, a: F64, x: Terms, b: F64, y: Terms) -> F64 {
  proved require a.is_finite(), b.is_finite(), x.is_valid(), y.is_valid()
  claim @is_valid() and @size <= x.tally.size + y.tally.size
  claim @radius.is_nan() or @has_no_nan()
  claim if a == 1.0 and y.tally.size == 0 { @size == x.tally.size }
  claim every symbol: Int { is_same(@on(symbol), a * x.on(symbol) + b * y.on(symbol)) }

  is_x_longer = x.tally.size >= y.tally.size
  long = if is_x_longer { x } else { y }
  short = if is_x_longer { y } else { x }
  (long_factor, short_factor) = if is_x_longer { (a, b) } else { (b, a) }
  @set_terms(long_factor, long, short_factor, short)
  prove every symbol: Int { is_same(@on(symbol), a * x.on(symbol) + b * y.on(symbol)) } by {
    sum_commutes(a * x.on(symbol), b * y.on(symbol))
  }

  @magnitude = sum_of_magnitudes(@coefficients, @size)
  @radius = upper_bound(@magnitude, @size)

  // Adding no error would change nothing, but would take as long as adding one.
  var error = scaling_error(a, x)
  if is_rounded(b, y) { error = add_magnitudes(error, scaling_error(b, y)) }

  // Only the coefficients of a shared symbol are added, and a sum can't underflow.
  if @size == x.tally.size + y.tally.size { return error }
  if is_rounded(a, x) or is_rounded(b, y) {
    add_magnitudes(roundoff(@radius), error)
  } else {
    roundoff(@radius)
  }
}

inline fn Draft.set_terms(edit self, a: F64, long: Terms, b: F64, short: Terms) {
  proved require a.is_finite(), b.is_finite(), long.is_valid(), short.is_valid()
  proved require long.tally.size >= short.tally.size
  claim @is_valid() and @size <= long.tally.size + short.tally.size
  claim if a == 1.0 and short.tally.size == 0 { @size == long.tally.size }
  claim every symbol: Int {
    is_same(@on(symbol), a * long.on(symbol) + b * short.on(symbol))
  }

  if short.tally.size == 0 {
    @scale(a, long)
  } else if short.tally.size == 1
      and short.slots.symbols[0] > long.slots.symbols[long.tally.size - 1] {
    // A term that's later than all the others needs no merge.
    @scale(a, long)
    prove every i in 0..@size { @on(@symbols[i]) != 0.0 }
    prove every i in 0..@size { long.on(@symbols[i]) != 0.0 }
    coefficient = b * short.slots.coefficients[0]
    if coefficient != 0.0 { @push(short.slots.symbols[0], coefficient) }
  } else {
    @merge(a, long, b, short)
  }
}

inline fn Draft.scale(edit self, factor: F64, terms: Terms) {
  proved require factor.is_finite(), terms.is_valid()
  claim @is_valid() and @size <= terms.tally.size
  claim if factor == 1.0 { @size == terms.tally.size }
  claim every symbol: Int { is_same(@on(symbol), factor * terms.on(symbol)) }

  var nonzero = 0
  for row in 0..(terms.tally.size + 7) >> 3 {
    invariant every i in 0..row * lanes {
      @symbols[i] == terms.slots.symbols[i]
        and identical(@coefficients[i], factor * terms.slots.coefficients[i])
    }

    invariant nonzero <= min(row * lanes, terms.tally.size)
    invariant if nonzero == min(row * lanes, terms.tally.size) {
      every i in 0..nonzero { @coefficients[i] != 0.0 }
    }

    products = row_of(0.0, k => factor * terms.slots.coefficients[row * lanes + k])
    store(edit @symbols, row * lanes, row_of(0, k => terms.slots.symbols[row * lanes + k]))
    store(edit @coefficients, row * lanes, products)
    is_nonzero = mask_of(k => products[k] != 0.0)
    proof count_is_full(is_nonzero, terms.tally.size - row * lanes)
    nonzero += is_nonzero.count_ones()
  }

  @size = terms.tally.size
  @store_blanks((terms.tally.size + 7) & ~7)
  prove @is_laid_out()
  prove if factor == 1.0 { @has_no_zeros() }
  if nonzero < terms.tally.size { @drop_zeros() }
}

inline fn Draft.store_blanks(edit self, at: DraftSize) {
  store(edit @symbols, at, [blank_symbol; lanes])
  store(edit @coefficients, at, [0.0; lanes])
}

inline fn Draft.merge(edit self, a: F64, long: Terms, b: F64, short: Terms) {
  proved require a.is_finite(), b.is_finite(), long.is_valid(), short.is_valid()
  claim @is_valid() and @size <= long.tally.size + short.tally.size
  claim every symbol: Int {
    is_same(@on(symbol), a * long.on(symbol) + b * short.on(symbol))
  }

  plan = merging.plan(long.slots.symbols, long.tally.size, short.slots.symbols, short.tally.size)
  var i = 0, j = 0, nonzero = 0
  for row in 0..(plan.size >> 3) + 1 {
    // i and j are where the plain merge would be, after a step for each lane so far.
    invariant cursor(long.slots.symbols, short.slots.symbols, row * lanes)
      == Cursor { long: i, short: j }
    invariant has_merged(@symbols, @coefficients, a, long.slots, b, short.slots, row * lanes)
    invariant nonzero <= min(row * lanes, plan.size)
    invariant if nonzero == min(row * lanes, plan.size) {
      every step in 0..nonzero { @coefficients[step] != 0.0 }
    }

    (in_long, in_short) = (plan.in_long[row], plan.in_short[row])
    proof cursor_in_row(long.slots.symbols, short.slots.symbols, row * lanes, in_long, in_short)
    (symbols, sums) =
      merge_row(a, long.slots, i, in_long, b, short.slots, j, in_short, proof_only(row * lanes))
    store(edit @symbols, row * lanes, symbols)
    store(edit @coefficients, row * lanes, sums)
    is_nonzero = mask_of(k => sums[k] != 0.0)
    proof blanks_follow(a, long.slots, b, short.slots, plan.size)
    proof count_is_full(is_nonzero, plan.size - row * lanes)
    nonzero += is_nonzero.count_ones()
    i += in_long.count_ones()
    j += in_short.count_ones()
  }

  @size = plan.size
  proof merging_combines(self, a, long, b, short)
  proof blanks_follow(a, long.slots, b, short.slots, plan.size)
  if nonzero < @size { @drop_zeros() }
}

// Returns the symbols and the sums for the row that starts at this step of the merge.
inline fn merge_row(
  a: F64,
  long: Slots,
  i: Size,
  in_long: u8,
  b: F64,
  short: Slots,
  j: Size,
  in_short: u8,
  step: ProofOnly<Int>,
) -> ([Int; lanes], [F64; lanes]) {
  proved require step >= 0,
    cursor(long.symbols, short.symbols, step) == Cursor { long: i, short: j }
  proved require is_row_of_steps(long.symbols, short.symbols, step, in_long, in_short)
  claim every k in 0..lanes { result.0[k] == merged_symbol(long, short, step + k) }
  claim every k in 0..lanes {
    identical(result.1[k], merged_coefficient(a, long, b, short, step + k))
  }

  proof cursor_in_row(long.symbols, short.symbols, step, in_long, in_short)
  long_symbols = spread(long.symbols, i, in_long, [blank_symbol; lanes])
  long_part = spread(long.coefficients, i, in_long, [0.0; lanes])
  short_part = spread(short.coefficients, j, in_short, [0.0; lanes])
  sums = row_of(0.0, k => a * long_part[k] + b * short_part[k])
  (spread(short.symbols, j, in_short, long_symbols), sums)
}

inline fn Draft.drop_zeros(edit self) {
  proved require @is_laid_out()
  claim @is_valid() and @size <= old @size
  claim if (old self).has_no_zeros() { @size == old @size }
  claim every symbol: Int { is_same(@on(symbol), (old self).on(symbol)) }

  @retain(Cut { magnitude: 0.0 })
}

// Keeps the terms that are larger than `magnitude`, and those that tie with it from the symbol
// `first_tie` on. It never keeps a zero.
data Cut { magnitude: F64, first_tie: Int = blank_symbol }

inline fn Cut.keeps(self, symbol: Int, coefficient: F64) -> Bool {
  size = coefficient.abs()
  (coefficient != 0.0) & (not (size < @magnitude)) & ((size != @magnitude) | (symbol >= @first_tie))
}

spec fn Draft.is_cut_from(self, before: Draft, cut: Cut) -> Bool {
  every symbol: Int {
    identical(
      @on(symbol),
      if cut.keeps(symbol, before.on(symbol)) { before.on(symbol) } else { 0.0 },
    )
  }
}

inline fn Draft.retain(edit self, cut: Cut) {
  proved require @is_laid_out()
  claim @is_valid() and @is_cut_from(old self, cut)
  claim @size == kept_before(old self, cut, old @size)

  spec before = self
  var kept = 0
  for row in 0..(@size >> 3) + 1 {
    invariant kept == kept_before(before, cut, row * lanes)
    invariant has_packed(@symbols, @coefficients, before, cut, row * lanes)
    invariant every i in row * lanes..draft_capacity {
      @symbols[i] == before.symbols[i] and identical(@coefficients[i], before.coefficients[i])
    }

    symbols = row_of(0, k => @symbols[row * lanes + k])
    coefficients = row_of(0.0, k => @coefficients[row * lanes + k])
    mask = mask_of(k => cut.keeps(symbols[k], coefficients[k]))
    proof kept_in_row(before, cut, row * lanes, mask)
    proof kept_rises(before, cut, row * lanes)
    store(edit @symbols, kept, pack(symbols, mask))
    store(edit @coefficients, kept, pack(coefficients, mask))
    prove has_packed(@symbols, @coefficients, before, cut, row * lanes)
    prove every k in 0..lanes {
      if has_lane(mask, k) {
        @symbols[kept + count_before(mask, k)] == symbols[k]
          and identical(@coefficients[kept + count_before(mask, k)], coefficients[k])
      }
    }

    kept += mask.count_ones()
  }

  @size = kept
  @store_blanks(@size)
  proof packing_cuts(self, before, cut)
}

// The order in which terms are condensed: the smaller first, and the older of two that tie.
pub spec fn goes_before(symbol: Int, coefficient: F64, other: Int, other_coefficient: F64) -> Bool {
  coefficient.abs() < other_coefficient.abs()
    or (coefficient.abs() == other_coefficient.abs() and symbol < other)
}

// Adds a last term, on the fresh symbol, that carries the error. If that makes more than the limit,
// the fresh term takes in the smallest of the others too. The draft's radius has to be finite.
pub inline fn Draft.finish(edit self, error: F64, fresh: Int, limit: TermLimit) {
  proved require @is_valid(), @has_no_nan()
  proved require fresh < blank_symbol, every symbol: Int { symbol < fresh or @on(symbol) == 0.0 }
  spec before = old self
  claim @is_valid() and @has_no_nan() and min(before.size, limit - 1) <= @size <= limit
  claim every symbol: Int {
    symbol == fresh
      or @on(symbol) == before.on(symbol)
      or (@on(symbol) == 0.0 and before.size >= limit)
  }

  claim every kept: Int {
    every dropped: Int {
      if kept != fresh and @on(kept) != 0.0 and @on(dropped) == 0.0 {
        goes_before(dropped, before.on(dropped), kept, @on(kept))
      }
    }
  }

  is_too_long = @size + Int(error > 0.0) > limit
  carried = if is_too_long {
    add_magnitudes(error, @drop_smallest(@size + 1 - limit))
  } else {
    error
  }

  proof numbers_on(self)
  if carried > 0.0 {
    @push(fresh, carried)
    is_sum_current = not is_too_long and adds_last_in_turn(@size)
    sum = if is_sum_current {
      @magnitude + carried
    } else {
      sum_of_magnitudes(@coefficients, @size)
    }

    @radius = upper_bound(sum, @size)
  }

  proof numbers_on(self)
}

// These two give a finished draft's terms.

pub inline fn Draft.slots(self) -> Slots {
  require @size <= max_terms
  proved require @is_valid(), @has_no_nan()
  claim result.hold(@size)
  claim every symbol: Int { identical(result.on(@size, symbol), @on(symbol)) }

  var slots = Slots {}
  for row in 0..(@size + 7) >> 3 {
    invariant every i in 0..max_terms {
      if i < row * lanes {
        slots.symbols[i] == @symbols[i] and identical(slots.coefficients[i], @coefficients[i])
      } else {
        slots.symbols[i] == blank_symbol and slots.coefficients[i] == 0.0
      }
    }

    store(edit slots.symbols, row * lanes, row_of(0, k => @symbols[row * lanes + k]))
    store(edit slots.coefficients, row * lanes, row_of(0.0, k => @coefficients[row * lanes + k]))
  }

  slots
}

pub inline fn Draft.tally(self) -> Tally {
  require @size <= max_terms

  Tally { size: @size, radius: @radius }
}

// It writes a whole row, since loading a row soon after a store to one of its lanes would stall.
inline fn Draft.push(edit self, symbol: Int, coefficient: F64) {
  proved require @is_valid(), @size < max_draft_size, coefficient != 0.0
  proved require symbol < blank_symbol, every i in 0..@size { @symbols[i] < symbol }
  claim @is_valid() and @size == old @size + 1
  claim every other: Int {
    identical(@on(other), if other == symbol { coefficient } else { (old self).on(other) })
  }

  (at, lane) = (@size & ~7, u8(1) << (@size & 7))
  symbols = row_of(0, k => if has_lane(lane, k) { symbol } else { @symbols[at + k] })
  numbers = row_of(0.0, k => if has_lane(lane, k) { coefficient } else { @coefficients[at + k] })
  store(edit @symbols, at, symbols)
  store(edit @coefficients, at, numbers)
  @size += 1
  if lane == 0x80 { @store_blanks(@size) }
  prove every i in 0..old @size {
    @symbols[i] == (old @symbols)[i] and identical(@coefficients[i], (old @coefficients)[i])
  }
}

// Removes that many terms, and returns at least the sum of their magnitudes. Of terms that tie, the
// oldest go first.
simd fn Draft.drop_smallest(edit self, count: Size) -> F64 {
  require 1 <= count <= @size
  proved require @is_valid(), @has_no_nan()
  spec before = old self
  claim @is_valid() and @has_no_nan() and @size == before.size - count
  claim every symbol: Int { @on(symbol) == before.on(symbol) or @on(symbol) == 0.0 }
  claim every kept: Int {
    every dropped: Int {
      if @on(kept) != 0.0 and @on(dropped) == 0.0 {
        goes_before(dropped, before.on(dropped), kept, @on(kept))
      }
    }
  }

  found = smallest.find(@coefficients, @size, count, edit @scratch)
  cut = @cut_leaving(@size - count, found.largest)
  spec uncut = self
  proof numbers_on(self)
  @retain(cut)
  proof numbers_on(self)
  prove every symbol: Int { identical(uncut.on(symbol), before.on(symbol)) }
  upper_bound(found.sum, count)
}

// Returns the cut at this magnitude that keeps just that many terms. Those that equal the magnitude
// fill whatever room the larger ones leave, starting from the newest.
inline fn Draft.cut_leaving(self, wanted: DraftSize, magnitude: F64) -> Cut {
  proved require @is_valid()
  claim kept_before(self, result, @size) == wanted

  var cut = Cut { magnitude }, room: Int = wanted
  for row in 0..(@size + 7) >> 3 {
    invariant room == wanted - kept_before(self, cut, row * lanes)

    larger = mask_of(k => cut.keeps(@symbols[row * lanes + k], @coefficients[row * lanes + k]))
    proof kept_in_row(self, cut, row * lanes, larger)
    room -= larger.count_ones()
  }

  var at = @size
  while room > 0 and at > 0 {
    invariant room == wanted - kept_before(self, cut, @size)
    invariant every i in 0..@size {
      if @coefficients[i].abs() == cut.magnitude { (@symbols[i] >= cut.first_tie) == (i >= at) }
    }

    at -= 1
    if @coefficients[at].abs() == cut.magnitude {
      spec before = cut
      cut.first_tie = @symbols[at]
      proof one_more_is_kept(self, before, cut, at, @size)
      room -= 1
    }
  }

  // `smallest.find` isn't proved, and this is all that the claims about condensing need of it.
  if room != 0 { panic("the smallest terms weren't found") }
  cut
}

inline fn is_rounded(factor: F64, terms: Terms) -> Bool {
  terms.tally.size > 0 and factor.abs() > 0.0 and factor.abs() != 1.0
}

// Bounds the total error of multiplying each coefficient by the factor.
inline fn scaling_error(factor: F64, terms: Terms) -> F64 {
  if not is_rounded(factor, terms) { return 0.0 }
  scaled = mul_magnitudes(factor.abs(), terms.tally.radius)

  // The smallest normal float is far more than all of the products can lose by underflowing. Adding
  // it to a much larger number just rounds that up.
  if scaled > underflow_margin { return next_magnitude(roundoff(scaled)) }
  add_magnitudes(roundoff(scaled), F64.smallest_normal())
}
