// Works out where the symbols of two sorted lists go when they're merged.
//
// Each step of a plain merge has to wait for the one before. This looks up the short list's symbols
// in the long one instead, and those searches can all run at once.
import ./limits { MergedCount, TermCount, max_merged, max_terms, merged_capacity }
import ./rows {
  count_before, counts_rise, tables_count, has_lane, lanes, lanes_before, mask_of, row_of, rows_for,
}

part proofs/merging

// A plan is worked out in words, with a bit for each step of the merge.
const word_bits = 64

// The searches take a full list to be a square of rows, and the longest merge to fill two words.
expect max_terms == lanes * lanes and max_merged == 2 * word_bits

// The symbols rise, and are followed by blanks.
pub type Symbols = [Int; max_terms]

// A mask for each row of a merged list. They're stored a word at a time, and the row of blanks
// after the longest merge is in a third word.
const max_masks = 3 * word_bits / lanes

type Masks = [u8; max_masks]

// Later than every real symbol.
pub const blank_symbol = Int.max_value()

// The first `size` symbols rise, so none comes twice, and none of them is a blank.
pub spec fn is_rising(symbols: [Int], size: Int) -> Bool {
  0 <= size <= symbols.size and every j in 0..size {
    symbols[j] < blank_symbol and every i in 0..j { symbols[i] < symbols[j] }
  }
}

pub spec fn is_padded(symbols: Symbols, size: Int) -> Bool {
  is_rising(symbols, size) and every i in size..max_terms { symbols[i] == blank_symbol }
}

// The plain merge, which a plan has to match. Each step takes the earlier of the two lists' next
// symbols, from both lists if they both have it.

pub spec data Cursor { long: Int, short: Int }

pub spec fn symbol_at(symbols: Symbols, at: Int) -> Int {
  if 0 <= at < max_terms { symbols[at] } else { blank_symbol }
}

pub spec fn is_next(symbol: Int, other: Int) -> Bool { symbol != blank_symbol and symbol <= other }

// How many symbols the merge has taken from each list, after this many steps.
pub spec fn cursor(long: Symbols, short: Symbols, steps: Int) -> Cursor {
  if steps <= 0 { return Cursor { long: 0, short: 0 } }
  at = cursor(long, short, steps - 1)
  (a, b) = (symbol_at(long, at.long), symbol_at(short, at.short))
  Cursor { long: at.long + Int(is_next(a, b)), short: at.short + Int(is_next(b, a)) }
}

pub spec fn takes_long(long: Symbols, short: Symbols, step: Int) -> Bool {
  at = cursor(long, short, step)
  is_next(symbol_at(long, at.long), symbol_at(short, at.short))
}

pub spec fn takes_short(long: Symbols, short: Symbols, step: Int) -> Bool {
  at = cursor(long, short, step)
  is_next(symbol_at(short, at.short), symbol_at(long, at.long))
}

// For each row of the merged list, a mask of the lanes whose symbols are in each side. That goes as
// far as the row that `size` indexes, even if it's empty.
pub data Plan { size: MergedCount, in_long: Masks, in_short: Masks }

pub spec fn has_step(masks: Masks, step: Int) -> Bool {
  0 <= step < max_masks * lanes and has_lane(masks[step / lanes], step % lanes)
}

pub spec fn ends_at(long: Symbols, short: Symbols, size: Int) -> Bool {
  every step in 0..merged_capacity {
    (step < size) == (takes_long(long, short, step) or takes_short(long, short, step))
  }
}

pub spec fn Plan.matches(self, long: Symbols, short: Symbols) -> Bool {
  ends_at(long, short, @size) and every step in 0..(@size / lanes + 1) * lanes {
    has_step(@in_long, step) == takes_long(long, short, step)
      and has_step(@in_short, step) == takes_short(long, short, step)
  }
}

// Up to here it's quicker to look symbols up singly than to rearrange the long list for `search`.
const few_symbols = 4

pub inline fn plan(
  long: Symbols,
  long_size: TermCount,
  short: Symbols,
  short_size: TermCount,
) -> Plan {
  proved require is_padded(long, long_size), is_padded(short, short_size)
  claim result.matches(long, short) and result.size <= long_size + short_size

  if short_size <= few_symbols and long_size + short_size < word_bits {
    plan_singly(long, long_size, short, short_size)
  } else {
    plan_in_rows(long, long_size, short, short_size)
  }
}

inline fn plan_singly(
  long: Symbols,
  long_size: TermCount,
  short: Symbols,
  short_size: TermCount,
) -> Plan {
  require long_size + short_size < word_bits
  proved require is_padded(long, long_size), is_padded(short, short_size)
  claim result.matches(long, short) and result.size <= long_size + short_size

  var in_short: u64 = 0, short_only: u64 = 0, added = 0
  for done, wanted in short[..short_size] {
    invariant added == added_before(long, short, done)
    invariant every step in 0..word_bits {
      has_bit(in_short, step) == is_short_step(long, short, done, step)
    }

    invariant every step in 0..word_bits {
      has_bit(short_only, step) == is_added_step(long, short, done, step)
    }

    // Halve the list three times, which leaves the one row where the symbol would be.
    var at = if long[31] < wanted { 32 } else { 0 }
    at = if long[at + 15] < wanted { at + 16 } else { at }
    at = if long[at + 7] < wanted { at + 8 } else { at }
    earlier = mask_of(k => long[at + k] < wanted)
    place = at + earlier.count_ones() + added
    is_added = Int(mask_of(k => long[at + k] == wanted) == 0)
    proof rank_in_row(long, wanted, at, earlier)
    prove place == place_of(long, short, done)
    prove is_added == Int(not long.has(wanted))
    proof place_is_its_step(long, long_size, short, short_size, done)
    in_short |= u64(1) << place
    short_only |= u64(is_added) << place
    added += is_added
  }

  size = long_size + added
  proof merge_ends(long, long_size, short, short_size)
  in_long = ~short_only & ((u64(1) << size) - 1)
  Plan { size, in_long: masks_of(in_long, 0), in_short: masks_of(in_short, 0) }
}

inline fn plan_in_rows(
  long: Symbols,
  long_size: TermCount,
  short: Symbols,
  short_size: TermCount,
) -> Plan {
  proved require is_padded(long, long_size), is_padded(short, short_size)
  claim result.matches(long, short) and result.size <= long_size + short_size

  var columns = [[0; lanes]; lanes]
  for column in 0..lanes {
    for row in 0..lanes { columns[column][row] = long[row * lanes + column] }
  }

  var in_short = PlaceSet {}, short_only = PlaceSet {}, added = 0
  for row in 0..rows_for(short_size) {
    invariant added == added_before(long, short, row * lanes)
    invariant every step in 0..max_merged {
      in_short.has(step) == is_short_step(long, short, row * lanes, step)
    }

    invariant every step in 0..max_merged {
      short_only.has(step) == is_added_step(long, short, row * lanes, step)
    }

    wanted = row_of(0, k => short[row * lanes + k])
    (earlier, is_missing) = search(long, columns, wanted)
    is_real = mask_of(k => wanted[k] != blank_symbol)
    is_added = is_missing & is_real
    places = row_of(0, k => earlier[k] + added + Int(lanes_before[is_added][k]))
    proof tables_count(is_added)
    prove every k in 0..lanes { places[k] == place_of(long, short, row * lanes + k) }
    proof places_in_row(long, long_size, short, short_size, row * lanes, places, is_real, is_added)
    in_short.add(places, is_real)
    short_only.add(places, is_added)
    added += is_added.count_ones()
  }

  proof merge_ends(long, long_size, short, short_size)
  size = MergedCount(long_size + added)
  var merged = Plan {
    size,
    in_long: masks_of(~short_only.word(0), ~short_only.word(1)),
    in_short: masks_of(in_short.word(0), in_short.word(1)),
  }

  merged.in_long[size >> 3] &= (u8(1) << (size & 7)) - 1
  merged
}

// Cuts two words of bits into a mask for each row.
inline fn masks_of(low: u64, high: u64) -> Masks {
  claim every step in 0..merged_capacity {
    has_step(result, step) == (has_bit(low, step) or has_bit(high, step - word_bits))
  }

  var masks = [u8(0); max_masks]
  masks.store_le64(0, low)
  masks.store_le64(8, high)

  masks
}

// A set of places in the merged list, as two words of bits. Each lane collects its own.
type PlaceSet { words: [[u64; lanes]; 2] = [[0; lanes]; 2] }

spec fn PlaceSet.has(self, place: Int) -> Bool {
  0 <= place < max_merged
    and any k in 0..lanes { has_bit(@words[place / word_bits][k], place % word_bits) }
}

inline fn PlaceSet.add(edit self, places: [Int; lanes], mask: u8) {
  proved require every k in 0..lanes {
    if has_lane(mask, k) { 0 <= places[k] < max_merged }
  }

  claim every place in 0..max_merged {
    @has(place) == ((old self).has(place) or is_listed(places, mask, place))
  }

  bits =
    row_of(u64(0), k => if has_lane(mask, k) { u64(1) << (places[k] & (word_bits - 1)) } else { 0 })
  for k in 0..lanes {
    @words[0][k] |= if places[k] < word_bits { bits[k] } else { 0 }
  }

  for k in 0..lanes {
    @words[1][k] |= if places[k] < word_bits { 0 } else { bits[k] }
  }

  prove every k in 0..lanes {
    @words[0][k] == ((old @words)[0][k] | if places[k] < word_bits { bits[k] } else { 0 })
  }

  prove every k in 0..lanes {
    @words[1][k] == ((old @words)[1][k] | if places[k] < word_bits { 0 } else { bits[k] })
  }

  prove every k in 0..lanes {
    every place in 0..max_merged {
      has_bit(@words[place / word_bits][k], place % word_bits)
        == (has_bit((old @words)[place / word_bits][k], place % word_bits)
          or (has_lane(mask, k) and places[k] == place))
    }
  }
}

inline fn PlaceSet.word(self, which: Int) -> u64 {
  require 0 <= which < 2
  claim every bit in 0..word_bits { has_bit(result, bit) == @has(word_bits * which + bit) }

  var word: u64 = 0
  for k in 0..lanes { word |= @words[which][k] }
  word
}

// Returns how many of the long list's symbols come before each wanted one, and the lanes whose
// symbol isn't there. Each lane finds its row by the rows' last symbols, and then does a binary
// search of it. `columns` is the same list, turned so that one shuffle reads a column for every
// lane.
inline fn search(
  long: Symbols,
  columns: [[Int; lanes]; lanes],
  wanted: [Int; lanes],
) -> ([Int; lanes], u8) {
  proved require never_falls(long)
  proved require every row in 0..lanes {
    every column in 0..lanes { columns[column][row] == long[row * lanes + column] }
  }

  claim every k in 0..lanes { result.0[k] == rank(long, wanted[k]) }
  claim every k in 0..lanes { has_lane(result.1, k) == not long.has(wanted[k]) }

  var rows = [0; lanes]
  for row in 0..lanes - 1 {
    invariant every k in 0..lanes { rows[k] == min(row, rank(long, wanted[k]) / lanes) }

    for k in 0..lanes {
      rows[k] += if long[row * lanes + lanes - 1] < wanted[k] { 1 } else { 0 }
    }
  }

  var left = [[0; lanes]; lanes], earlier = row_of(0, k => rows[k] * lanes)
  for column in 0..lanes {
    invariant every i in 0..column {
      every k in 0..lanes { left[i][k] == columns[i][rows[k]] }
    }

    left[column] = row_of(0, k => columns[column][rows[k]])
  }

  prove is_narrowed(long, wanted, left, earlier, 8)
  halve<4>(edit left, edit earlier, wanted)
  prove is_narrowed(long, wanted, left, earlier, 4)
  halve<2>(edit left, edit earlier, wanted)
  halve<1>(edit left, edit earlier, wanted)
  for k in 0..lanes {
    earlier[k] += if left[0][k] < wanted[k] { 1 } else { 0 }
  }

  (earlier, mask_of(k => left[0][k] != wanted[k]))
}

// Each lane has twice `half` symbols left to search, and keeps the half that its own would be in.
inline fn halve<half>(
  edit left: [[Int; lanes]; lanes],
  edit earlier: [Int; lanes],
  wanted: [Int; lanes],
) {
  claim every k in 0..lanes {
    skipped = if (old left)[half - 1][k] < wanted[k] { half } else { 0 }
    earlier[k] == (old earlier)[k] + skipped
      and every i in 0..half { left[i][k] == (old left)[skipped + i][k] }
  }

  middle = copy left[half - 1]
  for k in 0..lanes {
    earlier[k] += if middle[k] < wanted[k] { half } else { 0 }
  }

  for i in 0..half {
    left[i] = row_of(0, k => if middle[k] < wanted[k] { left[half + i][k] } else { left[i][k] })
  }
}
