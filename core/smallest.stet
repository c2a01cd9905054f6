// Finds the smallest magnitudes among a draft's coefficients.
import math
import sorted
import ./rounding { greater, lesser }
import ./rows { has_lane, lanes, mask_of, row_of, store }

// `sum` is rounded to nearest at each step, and `largest` is the last to be among the smallest.
pub data Smallest { sum: F64, largest: F64 }

// The numbers mustn't be zero or NaN, and have to be followed by zeros to the end of their last
// row. What's in `scratch` doesn't matter, before or after.
pub inline fn find<n>(
  numbers: [F64; n],
  size: Size,
  count: Size,
  edit scratch: [u64; n],
) -> Smallest {
  require 1 <= count <= size, size + lanes <= n

  // A full value usually has only a few terms too many.
  if count == 1 { return find_few<1>(numbers, size, count) }
  if count <= 4 { return find_few<4>(numbers, size, count) }

  // Magnitudes are in the same order as their bits, which are quicker to compare.
  for at in 0..size by lanes {
    store(edit scratch, at, row_of(u64(0), k => numbers[at + k].abs().bits()))
  }

  // The order that this leaves them in decides the last bits of their sum, and so of later bounds.
  sorted.select_nth(edit scratch[..size], count - 1, (a, b) => a < b)
  Smallest {
    sum: math.sum_of(scratch[..count], F64.from_bits),
    largest: F64.from_bits(scratch[count - 1]),
  }
}

// Each lane keeps its `depth` smallest in rising order, and then the least of all is taken off, one
// after another.
inline fn find_few<depth>(numbers: [F64], size: Size, count: Size) -> Smallest {
  require size + lanes <= numbers.size

  var least = [[F64.infinity(); lanes]; depth]
  for at in 0..size by lanes {
    var row =
      row_of(0.0, k => if numbers[at + k] == 0.0 { F64.infinity() } else { numbers[at + k].abs() })
    for level in 0..depth {
      held = copy least[level]
      least[level] = row_of(0.0, k => lesser(held[k], row[k]))
      row = row_of(0.0, k => greater(held[k], row[k]))
    }
  }

  var sum = 0.0, largest = 0.0
  for _ in 0..count {
    largest = least_of(least[0])
    sum += largest
    holders = mask_of(k => least[0][k] == largest)
    first = holders & (0 -% holders)
    for level in 0..depth - 1 {
      least[level] =
        row_of(0.0, k => if has_lane(first, k) { least[level + 1][k] } else { least[level][k] })
    }
  }

  Smallest { sum, largest }
}

inline fn least_of(row: [F64; lanes]) -> F64 {
  var fours = [0.0; 4], twos = [0.0; 2]
  for k in 0..4 { fours[k] = lesser(row[k], row[k + 4]) }
  for k in 0..2 { twos[k] = lesser(fours[k], fours[k + 2]) }
  lesser(twos[0], twos[1])
}
