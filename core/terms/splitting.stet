// Takes a value's newest term off, so that a joint can pool its steps' errors.
part of terms

// Terms from which one may have been taken, with that one's magnitude or else zero.
pub data Split { slots: Slots, tally: Tally, taken: F64 }

pub inline fn Split.rest(self) -> Terms { Terms { slots: @slots, tally: @tally } }

// Takes off the last term, if its symbol is `since` or later.
pub inline fn Terms.split_last(self, since: Int) -> Split {
  proved require @is_valid()
  claim result.rest().is_valid()
  claim every symbol: Int {
    result.rest().on(symbol) == @on(symbol) or (symbol >= since and result.rest().on(symbol) == 0.0)
  }

  var split = Split { slots: @slots, tally: @tally, taken: 0.0 }
  last = @tally.size - 1
  if last >= 0 and @slots.symbols[last] >= since {
    split.taken = @slots.coefficients[last].abs()
    split.slots.symbols[last] = blank_symbol
    split.slots.coefficients[last] = 0.0
    split.tally.size = last
  }

  split
}
