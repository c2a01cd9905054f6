// The bounds that are reported for a value, and how they're printed without being narrowed.
import ./rounding { mul_down, mul_up }

// The exact answer is from low to high, including both.
pub data Bounds { low: F64, high: F64 }

// Prints each end with as many digits as it takes to read back the same float.
pub Bounds is Shown {
  fn text(self) -> Text { "{@low} to {@high}" }
}

pub fn Bounds.contains(self, x: F64) -> Bool { @low <= x <= @high }

// A float has no more than about 15 decimal digits.
pub type Places = Int where 0 <= it <= 15

// Prints the bounds as in "-0.13 to 0.26", rounding each end outward. A float's own `to_fixed`
// rounds to nearest, which could leave the exact answer outside what's printed.
pub fn Bounds.to_fixed(self, places: Places) -> Text {
  scale = F64(Int(10).pow(places))
  low = fixed_text(@low, mul_down(@low, scale).floor(), places)
  high = fixed_text(@high, mul_up(@high, scale).ceil(), places)
  "{low} to {high}"
}

// Prints x, given the whole number of units in the last place that it's been rounded to.
fn fixed_text(x: F64, units: F64, places: Places) -> Text {
  // A whole number needs no rounding, and may be so large that its units have overflowed.
  if x == x.floor() { return (x + 0.0).to_fixed(places) }

  sign = if units < 0.0 { "-" } else { "" }
  digits = units.abs().to_fixed(0).pad_start(places + 1, '0')
  if places == 0 { return "{sign}{digits}" }
  "{sign}{digits.first_bytes(digits.size - places)}.{digits.last_bytes(places)}"
}
