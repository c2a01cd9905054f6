// Works out where the symbols of two sorted lists go when they're merged.
//
// Each step of a plain merge has to wait for the one before. This looks up the short list's symbols
// in the long one instead, and those searches can all run at once.
import ./rows { has_lane, lanes, lanes_before, mask_of, row_of }

// The symbols rise, and are followed by blanks.
pub type Symbols = [Int; 64]
pub type Count = Int where 0 <= it <= 64
pub type MergedCount = Int where 0 <= it <= 128

// Later than every real symbol.
pub const blank_symbol = Int.max_value()

// For each row of the merged list, a mask of the lanes whose symbols are in each side. That goes as
// far as the row that `size` indexes, even if it's empty.
pub data Plan { size: MergedCount, in_long: [u8; 24], in_short: [u8; 24] }

// Up to here it's quicker to look symbols up singly than to rearrange the long list for `search`.
const few_symbols = 4

pub inline fn plan(long: Symbols, long_size: Count, short: Symbols, short_size: Count) -> Plan {
  if short_size <= few_symbols and long_size + short_size < 64 {
    plan_singly(long, long_size, short, short_size)
  } else {
    plan_in_rows(long, long_size, short, short_size)
  }
}

inline fn plan_singly(long: Symbols, long_size: Count, short: Symbols, short_size: Count) -> Plan {
  require long_size + short_size < 64

  var in_short: u64 = 0, short_only: u64 = 0, added = 0
  for wanted in short[..short_size] {
    var at = if long[31] < wanted { 32 } else { 0 }
    at = if long[at + 15] < wanted { at + 16 } else { at }
    at = if long[at + 7] < wanted { at + 8 } else { at }
    place = at + mask_of(k => long[at + k] < wanted).count_ones() + added
    is_added = Int(mask_of(k => long[at + k] == wanted) == 0)
    in_short |= u64(1) << place
    short_only |= u64(is_added) << place
    added += is_added
  }

  size = long_size + added
  var merged = Plan { size, in_long: [0; 24], in_short: [0; 24] }
  merged.in_long.store_le64(0, ~short_only & ((u64(1) << size) - 1))
  merged.in_short.store_le64(0, in_short)
  merged
}

inline fn plan_in_rows(long: Symbols, long_size: Count, short: Symbols, short_size: Count) -> Plan {
  var columns = [[0; lanes]; lanes]
  for column in 0..lanes {
    for row in 0..lanes { columns[column][row] = long[row * lanes + column] }
  }

  var in_short = Places {}, short_only = Places {}, added = 0
  for row in 0..(short_size + 7) >> 3 {
    wanted = row_of(0, k => short[row * lanes + k])
    (earlier, is_missing) = search(long, columns, wanted)
    is_real = mask_of(k => wanted[k] != blank_symbol)
    is_added = is_missing & is_real
    places = row_of(0, k => earlier[k] + added + Int(lanes_before[is_added][k]))
    in_short.add(places, is_real)
    short_only.add(places, is_added)
    added += is_added.count_ones()
  }

  size = MergedCount(long_size + added)
  var merged = Plan { size, in_long: [0; 24], in_short: [0; 24] }
  for word in 0..2 {
    merged.in_long.store_le64(8 * word, ~short_only.word(word))
    merged.in_short.store_le64(8 * word, in_short.word(word))
  }

  merged.in_long[size >> 3] &= (u8(1) << (size & 7)) - 1
  merged
}

// A set of places in the merged list, as two words of bits. Each lane collects its own.
type Places { words: [[u64; lanes]; 2] = [[0; lanes]; 2] }

inline fn Places.add(edit self, places: [Int; lanes], mask: u8) {
  bits = row_of(u64(0), k => if has_lane(mask, k) { u64(1) << (places[k] & 63) } else { 0 })
  for k in 0..lanes {
    @words[0][k] |= if places[k] < 64 { bits[k] } else { 0 }
  }

  for k in 0..lanes {
    @words[1][k] |= if places[k] < 64 { 0 } else { bits[k] }
  }
}

inline fn Places.word(self, which: Int) -> u64 {
  var word: u64 = 0
  for k in 0..lanes { word |= @words[which][k] }
  word
}

// Returns how many of the long list's symbols come before each wanted one, and the lanes whose
// symbol isn't there. Each lane finds its row by the rows' last symbols, and then does a binary
// search of it. `columns` is the same list, turned so that one shuffle reads a column for every
// lane.
inline fn search(
  long: Symbols,
  columns: [[Int; lanes]; lanes],
  wanted: [Int; lanes],
) -> ([Int; lanes], u8) {
  var rows = [0; lanes]
  for row in 0..lanes - 1 {
    for k in 0..lanes {
      rows[k] += if long[row * lanes + lanes - 1] < wanted[k] { 1 } else { 0 }
    }
  }

  var left = [[0; lanes]; lanes], earlier = row_of(0, k => rows[k] * lanes)
  for column in 0..lanes { left[column] = row_of(0, k => columns[column][rows[k]]) }
  halve<4>(edit left, edit earlier, wanted)
  halve<2>(edit left, edit earlier, wanted)
  halve<1>(edit left, edit earlier, wanted)
  for k in 0..lanes {
    earlier[k] += if left[0][k] < wanted[k] { 1 } else { 0 }
  }

  (earlier, mask_of(k => left[0][k] != wanted[k]))
}

// Each lane has twice `half` symbols left to search, and keeps the half that its own would be in.
inline fn halve<half>(
  edit left: [[Int; lanes]; lanes],
  edit earlier: [Int; lanes],
  wanted: [Int; lanes],
) {
  middle = copy left[half - 1]
  for k in 0..lanes {
    earlier[k] += if middle[k] < wanted[k] { half } else { 0 }
  }

  for i in 0..half {
    left[i] = row_of(0, k => if middle[k] < wanted[k] { left[half + i][k] } else { left[i][k] })
  }
}
