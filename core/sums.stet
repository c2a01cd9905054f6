// Adds up the magnitudes of a list's numbers, a row at a time.
//
// The order of the additions decides the last bits of every bound, so it's the one that `math.sum`
// documents. This version is quicker on short lists, since it can count on zeros after the end.
import ./rounding { mul_magnitudes }
import ./rows { lanes }

pub spec fn has_no_nan(numbers: [F64], size: Int) -> Bool {
  every i in 0..min(size, numbers.size) { not numbers[i].is_nan() }
}

// Returns the sum, rounded to nearest at each step. The numbers have to be followed by zeros, as
// far as the end of the row that `size` indexes.
pub inline fn sum_of_magnitudes<n>(numbers: [F64; n], size: Size) -> F64 {
  require size + lanes <= n
  claim result.is_nan() or has_no_nan(numbers, size)

  var sum = 0.0
  if size < 16 {
    for at in 0..size by 4 {
      invariant sum.is_nan() or has_no_nan(numbers, at)

      group = magnitudes<4>(numbers, at)
      sum = sum + group[0] + group[1] + group[2] + group[3]
    }

    return sum
  }

  fours = if size < 32 { sum_short(numbers, size) } else { sum_long(numbers, size) }
  twos = [fours[0] + fours[2], fours[1] + fours[3]]
  rest = magnitudes<4>(numbers, size & ~3)
  twos[0] + twos[1] + rest[0] + rest[1] + rest[2]
}

// Whether the sum of this many numbers is the sum of all but the last, plus the last.
pub inline fn adds_last_in_turn(size: Size) -> Bool { size < 16 or (size & 3) != 0 }

// Returns at least the exact sum of `size` magnitudes, given their rounded one.
pub inline fn upper_bound(sum: F64, size: Size) -> F64 {
  claim if sum.is_nan() { result.is_nan() }

  // In whatever order they're done, each addition may have lost a unit roundoff. Allowing two
  // covers how those compound.
  mul_magnitudes(sum, 1.0 + F64(size - 1) * F64.epsilon())
}

// These two return four running sums, of all but the last `size % 4` numbers.

inline fn sum_short(numbers: [F64], size: Size) -> [F64; 4] {
  require 4 <= size <= numbers.size
  claim if has_no_nan(result, 4) { has_no_nan(numbers, size & ~3) }

  var sums = magnitudes<4>(numbers, 0)
  for group in 1..size >> 2 {
    invariant if has_no_nan(sums, 4) { has_no_nan(numbers, 4 * group) }

    sums = plus(sums, magnitudes<4>(numbers, 4 * group))
  }

  sums
}

inline fn sum_long(numbers: [F64], size: Size) -> [F64; 4] {
  require 32 <= size <= numbers.size
  claim if has_no_nan(result, 4) { has_no_nan(numbers, size & ~3) }

  var sums = [[0.0; lanes]; 4]
  for row in 0..4 { sums[row] = magnitudes<lanes>(numbers, row * lanes) }
  for block in 1..size >> 5 {
    invariant if every row in 0..4 { has_no_nan(sums[row], lanes) } {
      has_no_nan(numbers, 32 * block)
    }

    for row in 0..4 {
      sums[row] = plus(sums[row], magnitudes<lanes>(numbers, 32 * block + row * lanes))
    }
  }

  var low = plus(sums[0], sums[2]), high = plus(sums[1], sums[3])
  prove if has_no_nan(low, lanes) and has_no_nan(high, lanes) { has_no_nan(numbers, size & ~31) }
  if (size & 16) != 0 {
    low = plus(low, magnitudes<lanes>(numbers, size & ~31))
    high = plus(high, magnitudes<lanes>(numbers, (size & ~31) + lanes))
  }

  var eights = plus(low, high)
  prove if has_no_nan(eights, lanes) { has_no_nan(numbers, size & ~15) }
  if (size & 8) != 0 {
    eights = plus(eights, magnitudes<lanes>(numbers, size & ~15))
  }

  prove if has_no_nan(eights, lanes) { has_no_nan(numbers, size & ~7) }
  var fours = [0.0; 4]
  for k in 0..4 { fours[k] = eights[k] + eights[k + 4] }
  prove if has_no_nan(fours, 4) { has_no_nan(eights, lanes) }
  if (size & 4) != 0 { fours = plus(fours, magnitudes<4>(numbers, size & ~7)) }
  fours
}

inline fn magnitudes<width>(numbers: [F64], at: Size) -> [F64; width] {
  require at + width <= numbers.size
  claim if has_no_nan(result, width) {
    every i in at..at + width { not numbers[i].is_nan() }
  }

  var row = [0.0; width]
  for k in 0..width { row[k] = numbers[at + k].abs() }
  row
}

inline fn plus<width>(a: [F64; width], b: [F64; width]) -> [F64; width] {
  claim if has_no_nan(result, width) { has_no_nan(a, width) and has_no_nan(b, width) }

  var row = [0.0; width]
  for k in 0..width { row[k] = a[k] + b[k] }
  row
}
