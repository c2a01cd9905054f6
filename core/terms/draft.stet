// The room in which a result's terms are worked out. combining.stet fills it, and condensing.stet
// trims it to fit a value.
part of terms

// A result that hasn't been condensed yet. One Draft serves many operations, so that its arrays
// aren't cleared for each. It only has blanks as far as the end of the row that `size` indexes.
pub type Draft {
  symbols: [Int; merged_capacity] = [blank_symbol; merged_capacity],
  coefficients: [F64; merged_capacity] = [0.0; merged_capacity],
  scratch: [u64; merged_capacity] = [0; merged_capacity],
  pub readonly size: MergedCount = 0,
  // The sum of the coefficients' magnitudes when they were combined, rounded to nearest.
  magnitude: F64 = 0.0,
  // At least the sum of the coefficients' magnitudes. It isn't finite if any of them overflowed.
  pub readonly radius: F64 = 0.0,
}

pub fn Draft.new() -> Draft { Draft {} }

pub spec fn Draft.on(self, symbol: Int) -> F64 {
  coefficient_in(@symbols, @coefficients, @size, symbol)
}

// Its symbols rise, and its last row is filled up with blanks.
spec fn Draft.is_laid_out(self) -> Bool {
  is_rising(@symbols, @size) and every i in @size..(@size / lanes + 1) * lanes {
    @symbols[i] == blank_symbol and @coefficients[i] == 0.0
  }
}

spec fn Draft.has_no_zeros(self) -> Bool {
  every i in 0..@size { @coefficients[i] != 0.0 }
}

pub spec fn Draft.has_no_nan(self) -> Bool { has_no_nan(@coefficients, @size) }

pub spec fn Draft.is_valid(self) -> Bool { @is_laid_out() and @has_no_zeros() }

// These two give a finished draft's terms.

pub inline fn Draft.slots(self) -> Slots {
  require @size <= max_terms
  proved require @is_valid(), @has_no_nan()
  claim result.hold(@size)
  claim every symbol: Int { identical(result.on(@size, symbol), @on(symbol)) }

  var slots = Slots {}
  for row in 0..rows_for(@size) {
    invariant every i in 0..max_terms {
      if i < row * lanes {
        slots.symbols[i] == @symbols[i] and identical(slots.coefficients[i], @coefficients[i])
      } else {
        slots.symbols[i] == blank_symbol and slots.coefficients[i] == 0.0
      }
    }

    store(edit slots.symbols, row * lanes, row_of(0, k => @symbols[row * lanes + k]))
    store(edit slots.coefficients, row * lanes, row_of(0.0, k => @coefficients[row * lanes + k]))
  }

  slots
}

pub inline fn Draft.tally(self) -> Tally {
  require @size <= max_terms

  Tally { size: @size, radius: @radius }
}

// It writes a whole row, since loading a row soon after a store to one of its lanes would stall.
inline fn Draft.push(edit self, symbol: Int, coefficient: F64) {
  proved require @is_valid(), @size < max_merged, coefficient != 0.0
  proved require symbol < blank_symbol, every i in 0..@size { @symbols[i] < symbol }
  claim @is_valid() and @size == old @size + 1
  claim every other: Int {
    identical(@on(other), if other == symbol { coefficient } else { (old self).on(other) })
  }

  (at, lane) = (@size & ~7, u8(1) << (@size & 7))
  symbols = row_of(0, k => if has_lane(lane, k) { symbol } else { @symbols[at + k] })
  numbers = row_of(0.0, k => if has_lane(lane, k) { coefficient } else { @coefficients[at + k] })
  store(edit @symbols, at, symbols)
  store(edit @coefficients, at, numbers)
  @size += 1
  if lane == 0x80 { @store_blanks(@size) }
  prove every i in 0..old @size {
    @symbols[i] == (old @symbols)[i] and identical(@coefficients[i], (old @coefficients)[i])
  }
}

inline fn Draft.store_blanks(edit self, at: MergedCount) {
  store(edit @symbols, at, [blank_symbol; lanes])
  store(edit @coefficients, at, [0.0; lanes])
}
