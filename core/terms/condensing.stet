// Finishes a draft: adds the fresh term, and moves the smallest terms into it if there are too
// many.
part of terms

// The order in which terms are condensed: the smaller first, and the older of two that tie.
pub spec fn goes_before(symbol: Int, coefficient: F64, other: Int, other_coefficient: F64) -> Bool {
  coefficient.abs() < other_coefficient.abs()
    or (coefficient.abs() == other_coefficient.abs() and symbol < other)
}

// Adds a last term, on the fresh symbol, that carries the error. If that makes more than the limit,
// the fresh term takes in the smallest of the others too. The draft's radius has to be finite.
pub inline fn Draft.finish(edit self, error: F64, fresh: Int, limit: TermLimit) {
  proved require @is_valid(), @has_no_nan()
  proved require fresh < blank_symbol, every symbol: Int { symbol < fresh or @on(symbol) == 0.0 }
  spec before = old self
  claim @is_valid() and @has_no_nan() and min(before.size, limit - 1) <= @size <= limit
  claim every symbol: Int {
    symbol == fresh
      or @on(symbol) == before.on(symbol)
      or (@on(symbol) == 0.0 and before.size >= limit)
  }

  claim every kept: Int {
    every dropped: Int {
      if kept != fresh and @on(kept) != 0.0 and @on(dropped) == 0.0 {
        goes_before(dropped, before.on(dropped), kept, @on(kept))
      }
    }
  }

  is_too_long = @size + Int(error > 0.0) > limit
  carried = if is_too_long {
    add_magnitudes(error, @drop_smallest(@size + 1 - limit))
  } else {
    error
  }

  proof numbers_on(self)
  if carried > 0.0 {
    @push(fresh, carried)
    is_sum_current = not is_too_long and adds_last_in_turn(@size)
    sum = if is_sum_current {
      @magnitude + carried
    } else {
      sum_of_magnitudes(@coefficients, @size)
    }

    @radius = upper_bound(sum, @size)
  }

  proof numbers_on(self)
}

// Removes that many terms, and returns at least the sum of their magnitudes. Of terms that tie, the
// oldest go first.
simd fn Draft.drop_smallest(edit self, count: Size) -> F64 {
  require 1 <= count <= @size
  proved require @is_valid(), @has_no_nan()
  spec before = old self
  claim @is_valid() and @has_no_nan() and @size == before.size - count
  claim every symbol: Int { @on(symbol) == before.on(symbol) or @on(symbol) == 0.0 }
  claim every kept: Int {
    every dropped: Int {
      if @on(kept) != 0.0 and @on(dropped) == 0.0 {
        goes_before(dropped, before.on(dropped), kept, @on(kept))
      }
    }
  }

  found = smallest.find(@coefficients, @size, count, edit @scratch)
  cut = @cut_leaving(@size - count, found.largest)
  spec uncut = self
  proof numbers_on(self)
  @retain(cut)
  proof numbers_on(self)
  prove every symbol: Int { identical(uncut.on(symbol), before.on(symbol)) }
  upper_bound(found.sum, count)
}

// Returns the cut at this magnitude that keeps just that many terms. Those that equal the magnitude
// fill whatever room the larger ones leave, starting from the newest.
inline fn Draft.cut_leaving(self, wanted: MergedCount, magnitude: F64) -> Cut {
  proved require @is_valid()
  claim kept_before(self, result, @size) == wanted

  var cut = Cut { magnitude }, room: Int = wanted
  for row in 0..rows_for(@size) {
    invariant room == wanted - kept_before(self, cut, row * lanes)

    larger = mask_of(k => cut.keeps(@symbols[row * lanes + k], @coefficients[row * lanes + k]))
    proof kept_in_row(self, cut, row * lanes, larger)
    room -= larger.count_ones()
  }

  var at = @size
  while room > 0 and at > 0 {
    invariant room == wanted - kept_before(self, cut, @size)
    invariant every i in 0..@size {
      if @coefficients[i].abs() == cut.magnitude { (@symbols[i] >= cut.first_tie) == (i >= at) }
    }

    at -= 1
    if @coefficients[at].abs() == cut.magnitude {
      spec before = cut
      cut.first_tie = @symbols[at]

      // The symbols rise, so moving the first tie back to this one keeps just one more term.
      proof one_more_is_kept(self, before, cut, at, @size)
      room -= 1
    }
  }

  // `smallest.find` isn't proved, and this is all that the claims about condensing need of it.
  if room != 0 { panic("the smallest terms weren't found") }
  cut
}

// Keeps the terms that are larger than `magnitude`, and those that tie with it from the symbol
// `first_tie` on. It never keeps a zero.
data Cut { magnitude: F64, first_tie: Int = blank_symbol }

inline fn Cut.keeps(self, symbol: Int, coefficient: F64) -> Bool {
  size = coefficient.abs()
  (coefficient != 0.0) & (not (size < @magnitude)) & ((size != @magnitude) | (symbol >= @first_tie))
}

spec fn Draft.is_cut_from(self, before: Draft, cut: Cut) -> Bool {
  every symbol: Int {
    identical(
      @on(symbol),
      if cut.keeps(symbol, before.on(symbol)) { before.on(symbol) } else { 0.0 },
    )
  }
}

inline fn Draft.retain(edit self, cut: Cut) {
  proved require @is_laid_out()
  claim @is_valid() and @is_cut_from(old self, cut)
  claim @size == kept_before(old self, cut, old @size)

  spec before = self
  var kept = 0
  for row in 0..(@size >> 3) + 1 {
    invariant kept == kept_before(before, cut, row * lanes)
    invariant has_packed(@symbols, @coefficients, before, cut, row * lanes)
    invariant every i in row * lanes..merged_capacity {
      @symbols[i] == before.symbols[i] and identical(@coefficients[i], before.coefficients[i])
    }

    symbols = row_of(0, k => @symbols[row * lanes + k])
    coefficients = row_of(0.0, k => @coefficients[row * lanes + k])
    mask = mask_of(k => cut.keeps(symbols[k], coefficients[k]))
    proof kept_in_row(before, cut, row * lanes, mask)
    proof kept_rises(before, cut, row * lanes)
    store(edit @symbols, kept, pack(symbols, mask))
    store(edit @coefficients, kept, pack(coefficients, mask))
    prove has_packed(@symbols, @coefficients, before, cut, row * lanes)
    prove every k in 0..lanes {
      if has_lane(mask, k) {
        @symbols[kept + count_before(mask, k)] == symbols[k]
          and identical(@coefficients[kept + count_before(mask, k)], coefficients[k])
      }
    }

    kept += mask.count_ones()
  }

  @size = kept
  @store_blanks(@size)
  proof packing_cuts(self, before, cut)
}
