// Arithmetic that rounds up or down instead of to the nearest float.
//
// The processor's rounding mode is never changed. Each function rounds to nearest, works out which
// side of the exact answer that fell on, and steps to the next float if it was the wrong side. So
// an exact answer stays exact, and a range that ends at zero doesn't creep across it.
//
// An infinite operand of a sum or a product stands for a finite number of unknown size.

pub fn add_up(a: F64, b: F64) -> F64 {
  sum = a + b

  // Taking away the larger operand is exact, and taking away the other can't raise a false alarm.
  step_up_if(sum, (sum - a < b) | (sum - b < a))
}

pub fn add_down(a: F64, b: F64) -> F64 { -add_up(-a, -b) }

pub fn mul_up(a: F64, b: F64) -> F64 {
  if a == 0.0 or b == 0.0 { return 0.0 }
  product = a * b
  step_up_if(product, is_negative((-a).mul_add(b, product)))
}

pub fn mul_down(a: F64, b: F64) -> F64 { -mul_up(-a, b) }

// The divisor mustn't be zero.
pub fn div_up(a: F64, b: F64) -> F64 {
  quotient = a / b
  step_up_if(quotient, is_negative(quotient.mul_add(b.abs(), if b < 0.0 { a } else { -a })))
}

pub fn div_down(a: F64, b: F64) -> F64 { -div_up(-a, b) }

// x mustn't be below zero.
pub fn sqrt_up(x: F64) -> F64 {
  root = x.sqrt()
  step_up_if(root, is_negative(root.mul_add(root, -x)))
}

// x mustn't be below zero.
pub fn sqrt_down(x: F64) -> F64 {
  if x == 0.0 { return 0.0 }
  root = x.sqrt()
  -step_up_if(-root, is_negative((-root).mul_add(root, x)))
}

// Rounding goes either way at random, so a branch here would be mispredicted half of the time.
inline fn step_up_if(x: F64, is_too_low: Bool) -> F64 {
  F64.from_ordered_bits(x.ordered_bits() +% u64(Int(is_too_low)))
}

// A residual that's too small for a float still keeps its sign, so -0.0 counts as negative here.
// One that's exactly zero comes out as 0.0.
inline fn is_negative(residual: F64) -> Bool { residual.ordered_bits() < F64(0.0).ordered_bits() }
