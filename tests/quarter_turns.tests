// The floats that come closest to a multiple of pi / 2. A sine or a cosine is all but zero there,
// so it takes many more digits of pi to get right than at any angle that's drawn at random.
import big { Integer }
import ./exact { Exact, precision }

// Returns a few such angles for each power of two, up to 2^up_to_bits.
pub fn near_quarter_turns(up_to_bits: Size) -> List<F64> {
  quarter = quarter_turn()
  var angles = List<F64>()
  for bits in 1..=up_to_bits {
    // The floats of this size are whole numbers of this unit.
    unit = bits - 53
    counts = best_numerators(quarter.mantissa, Integer.from_int(1).shl(unit - quarter.exponent))
    for count in counts.last_items(3) { angles.push_unique(F64(count).ldexp(unit)) }
  }

  angles
}

// Adding its cosine to a guess at pi / 2 triples the digits that are right.
fn quarter_turn() -> Exact {
  var guess = Exact(1.5)
  for _ in 0..5 { guess = guess.add(guess.sin_cos().1).truncated(precision) }
  guess
}

// Expands top / bottom as a continued fraction, and returns the numerators that a float can hold.
// Each is closer to a whole multiple of top / bottom than any smaller number is.
fn best_numerators(top: Integer, bottom: Integer) -> List<Int> {
  var dividend = copy top, divisor = copy bottom, before = 0, latest = 1, found = List<Int>()
  while dividend.div_rem_truncated(divisor) is some(division) {
    next = division.quotient.mul_int(latest).add_int(before).to_int() else break
    if next >= 1 << 53 { break }
    if next > 0 { found.push(next) }
    (dividend, divisor, before, latest) = (divisor, division.remainder, latest, next)
  }

  found
}

test "the angles are all but multiples of pi / 2, and include known ones" {
  angles = near_quarter_turns(up_to_bits: 64)
  expect angles.all(angle => (angle.sin_full_range() * angle.cos_full_range()).abs() < 1e-9)
  expect angles.has(1.5707963267948966) and angles.has(5848238277.541742)
}
