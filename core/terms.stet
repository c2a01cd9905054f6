// The sparse sum of noise symbols in a value, as it's stored. What's done with such sums is in
// terms/, whose files are parts of this module, so that no other can see the layout.
import ./limits { MergedCount, TermCount, TermLimit, max_merged, max_terms, merged_capacity }
import ./merging {
  Cursor, Symbols, blank_symbol, cursor, ends_at, has_step, is_padded, is_rising, merge_is_in_order,
  symbol_at, takes_long, takes_short,
}
import ./rounding {
  add_magnitudes, add_up, greater, lesser, mul_magnitudes, next_magnitude, roundoff,
  underflow_margin,
}
import ./rows {
  count_before, counts_rise, has_lane, lanes, mask_of, pack, row_of, rows_for, spread, store,
}
import ./smallest
import ./sparse { coefficient_in, index_of, is_same }
import ./sums { adds_last_in_turn, has_no_nan, sum_of_magnitudes, upper_bound }

part terms/draft, terms/combining, terms/condensing, terms/comparing, terms/splitting
part proofs/terms

// The symbol stands for one unknown number from -1 to 1, the same in every value that has it.
pub data Term { symbol: Int, coefficient: F64 }

// The terms are stored in place, so nothing is allocated. Their symbols are in rising order, and no
// coefficient is zero. After them come blanks, so that they can be worked on in whole rows.
pub type Slots {
  symbols: [Int; max_terms] = [blank_symbol; max_terms],
  coefficients: [F64; max_terms] = [0.0; max_terms],
}

// How many slots are in use, and at least the sum of their coefficients' magnitudes. Slots fill
// whole cache lines, so these are kept apart, where they can share a line with the rest of a value.
pub type Tally { pub readonly size: TermCount = 0, radius: F64 = 0.0 }

// Slots and the tally that goes with them.
pub data Terms { slots: read Slots, tally: Tally }

// The slots have this many terms, laid out as their type says, and no coefficient is NaN.
pub spec fn Slots.hold(self, size: Int) -> Bool {
  is_padded(@symbols, size) and every i, coefficient in @coefficients {
    if i < size { coefficient.abs() > 0.0 } else { coefficient == 0.0 }
  }
}

// The symbol's coefficient, which is zero if it has no term.
pub spec fn Slots.on(self, size: Int, symbol: Int) -> F64 {
  coefficient_in(@symbols, @coefficients, size, symbol)
}

pub spec fn Terms.is_valid(self) -> Bool { @slots.hold(@tally.size) }

pub spec fn Terms.on(self, symbol: Int) -> F64 { @slots.on(@tally.size, symbol) }

pub const blank_slots = Slots {}
pub const empty_tally = Tally {}

pub inline fn no_terms() -> Terms { Terms { slots: blank_slots, tally: empty_tally } }

// These two make a single term, or none if its coefficient is zero.

pub inline fn Slots.single(symbol: Int, coefficient: F64) -> Slots {
  proved require symbol < blank_symbol, not coefficient.is_nan()
  spec size = Int(coefficient != 0.0)
  claim result.hold(size)
  claim every other: Int {
    result.on(size, other) == if other == symbol { coefficient } else { 0.0 }
  }

  var slots = Slots {}
  if coefficient != 0.0 {
    slots.symbols[0] = symbol
    slots.coefficients[0] = coefficient
  }

  slots
}

pub inline fn Tally.single(coefficient: F64) -> Tally {
  Tally { size: Int(coefficient != 0.0), radius: coefficient.abs() }
}

// The list has each symbol whose coefficient isn't zero, with that coefficient, in rising order.
pub spec fn is_list_of(list: [Term], terms: Terms) -> Bool {
  (every j, term in list {
    term.coefficient.abs() > 0.0
      and term.coefficient == terms.on(term.symbol)
      and every i in 0..j { list[i].symbol < term.symbol }
  })
    and every symbol: Int {
      terms.on(symbol) == 0.0 or any term in list { term.symbol == symbol }
    }
}

pub fn Terms.list(self) -> List<Term> {
  proved require @is_valid()
  claim result.size == @tally.size and is_list_of(result, self)

  List.filled_by(@tally.size, i => Term {
    symbol: @slots.symbols[i],
    coefficient: @slots.coefficients[i],
  })
}

// Adds up the magnitudes of the terms whose symbols the other has too.
pub fn Terms.magnitude_on(self, other: Terms) -> F64 {
  var sum = 0.0
  for i in 0..@tally.size {
    if other.slots.symbols[..other.tally.size].has(@slots.symbols[i]) {
      sum += @slots.coefficients[i].abs()
    }
  }

  sum
}
