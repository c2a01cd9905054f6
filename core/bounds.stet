// The bounds that are reported for a value, and how they're printed without being narrowed.
import big { Integer }
import ./rounding { mul_down, mul_up }

// The exact answer is from low to high, including both.
pub data Bounds { low: F64, high: F64 }

// Rounds each end outward, to as many digits as it takes to read back the same float. A float's own
// text is rounded to nearest, which could leave the exact answer outside what's printed.
pub Bounds is Shown {
  fn text(self) -> Text { "{full_text(@low, :floor)} to {full_text(@high, :ceiling)}" }
}

pub fn Bounds.contains(self, x: F64) -> Bool { @low <= x <= @high }

// A float has no more than about 15 decimal digits.
pub type Places = Int where 0 <= it <= 15

// Prints the bounds as in "-0.13 to 0.26", rounding each end outward. A float's own `to_fixed`
// rounds to nearest, which could leave the exact answer outside what's printed.
pub fn Bounds.to_fixed(self, places: Places) -> Text {
  scale = F64(Int(10).pow(places))
  low = fixed_text(@low, mul_down(@low, scale).floor(), places)
  high = fixed_text(@high, mul_up(@high, scale).ceil(), places)
  "{low} to {high}"
}

// Prints x, given the whole number of units in the last place that it's been rounded to.
fn fixed_text(x: F64, units: F64, places: Places) -> Text {
  // A whole number needs no rounding, and may be so large that its units have overflowed.
  if x == x.floor() { return (x + 0.0).to_fixed(places) }

  sign = if units < 0.0 { "-" } else { "" }
  sign + scaled_digits(units.abs().to_fixed(0), -places)
}

// One unit in the last of this many digits is less than half the gap between two floats.
const max_digits = 18

// A power of ten, with room for any digit of any float.
type Exponent = Int where -500 <= it <= 500

fn full_text(x: F64, rounding: Round) -> Text {
  if x == 0.0 { return "0" }
  (_, coarsest) = x.decimal_digits() else return "{x}"
  var text = ""
  for extra in 0..max_digits {
    exponent = coarsest - extra
    text = decimal_text(count_units(x, exponent, rounding), exponent)
    if text.to_float() == x { break }
  }

  text
}

// Returns x / 10^exponent as a whole number. It's exact until that one rounding.
fn count_units(x: F64, exponent: Exponent, rounding: Round) -> Integer {
  (fraction, bits) = x.frexp()
  (twos, ten) = (bits - 53, Integer.from_int(10))
  mantissa = Integer.from_float(fraction.ldexp(53)) else panic("a bound isn't finite")
  top = mantissa.shl(max(twos, 0)).mul(ten.pow(max(-exponent, 0)))
  bottom = ten.pow(max(exponent, 0)).shl(max(-twos, 0))
  top.div_rounded(bottom, rounding) else panic("a power of ten is zero")
}

// Prints units * 10^exponent. As with a float, only a huge or a tiny number shows an exponent.
fn decimal_text(units: Integer, exponent: Exponent) -> Text {
  sign = if units.negative { "-" } else { "" }
  digits = units.magnitude.decimal()
  power = exponent + digits.size - 1
  if -7 < power < 21 { return sign + scaled_digits(digits, exponent) }
  "{sign}{scaled_digits(digits, 1 - digits.size)}e{if power < 0 { "" } else { "+" }}{power}"
}

// Prints digits * 10^exponent, with a point if it needs one.
fn scaled_digits(digits: Str, exponent: Int) -> Text {
  require -(1 << 56) < exponent <= 500

  if exponent >= 0 { return digits + "0".repeat(exponent) }
  places = -exponent
  padded = digits.pad_start(places + 1, '0')
  "{padded.first_bytes(padded.size - places)}.{padded.last_bytes(places)}"
}
