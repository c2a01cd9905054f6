// Arithmetic that rounds up or down instead of to the nearest float.
//
// The processor's rounding mode is never changed. Each function rounds to nearest, works out which
// side of the exact answer that fell on, and steps to the next float if it was the wrong side. So
// an exact answer stays exact, and a range that ends at zero doesn't creep across it.
//
// Rounding goes either way at random, so they choose between values and don't branch on it. That
// also lets most of them run in the lanes of a vector.
//
// An infinite operand of a sum or a product stands for a finite number of unknown size.

pub inline fn add_up(a: F64, b: F64) -> F64 {
  claim if a.is_finite() and b.is_finite() { result >= -F64.max_value() }
  claim if a.abs() <= 1e50 and b.abs() <= 1e50 { a + b <= result <= 1e51 }

  (sum, next) = (a + b, next_up(a + b))

  // Taking away the larger operand is exact, and taking away the other can't raise a false alarm.
  if (sum - a < b) | (sum - b < a) { next } else { sum }
}

pub inline fn add_down(a: F64, b: F64) -> F64 { -add_up(-a, -b) }

pub inline fn mul_up(a: F64, b: F64) -> F64 {
  product = a * b
  rounded = step_up_if(product, is_negative((-a).mul_add(b, product)))
  if (a == 0.0) | (b == 0.0) { 0.0 } else { rounded }
}

// Gives mul_up's answer sooner, if the product is further from zero than `underflow_margin`.
pub inline fn mul_up_unless_tiny(a: F64, b: F64) -> F64 {
  (product, next) = (a * b, next_up(a * b))
  if (-a).mul_add(b, product) < 0.0 { next } else { product }
}

pub inline fn mul_down(a: F64, b: F64) -> F64 { -mul_up(-a, b) }

// The divisor mustn't be zero.
pub inline fn div_up(a: F64, b: F64) -> F64 {
  quotient = a / b
  step_up_if(quotient, is_negative(quotient.mul_add(b.abs(), if b < 0.0 { a } else { -a })))
}

// x mustn't be below zero.
pub inline fn sqrt_up(x: F64) -> F64 {
  root = x.sqrt()
  step_up_if(root, is_negative(root.mul_add(root, -x)))
}

// x mustn't be below zero.
pub inline fn sqrt_down(x: F64) -> F64 {
  root = x.sqrt()
  rounded = -step_up_if(-root, is_negative((-root).mul_add(root, x)))
  if x == 0.0 { 0.0 } else { rounded }
}

// Errors and radii are worked out one from another, so an operation spends much of its time waiting
// for these. They give the answers of add_up and mul_up sooner, for operands that aren't negative.

pub inline fn add_magnitudes(a: F64, b: F64) -> F64 {
  (sum, larger, smaller) = (a + b, greater(a, b), lesser(a, b))
  next = next_magnitude(sum)
  if sum - larger < smaller { next } else { sum }
}

pub inline fn mul_magnitudes(a: F64, b: F64) -> F64 {
  product = a * b
  if product > underflow_margin {
    next = next_magnitude(product)
    return if (-a).mul_add(b, product) < 0.0 { next } else { product }
  }

  mul_up(a, b)
}

// Bounds what rounding to nearest can lose from an answer of this magnitude, unless it underflows.
pub inline fn roundoff(magnitude: F64) -> F64 {
  if magnitude > underflow_margin { return magnitude * unit_roundoff }
  mul_up(magnitude, unit_roundoff)
}

// Above this, even the rounding error of a number's rounding error is a normal float.
pub const underflow_margin = 1e-270

const unit_roundoff = F64.epsilon() / 2.0

// Adding this share of a normal float goes just over halfway to the next, and rounding does the
// rest.
const half_step = unit_roundoff * (1.0 + F64.epsilon())

// Returns the next float above x, which mustn't be zero or subnormal, but may have overflowed.
inline fn next_up(x: F64) -> F64 { greater(x.abs().mul_add(half_step, x), -F64.max_value()) }

// The same, for an x that isn't negative.
pub inline fn next_magnitude(x: F64) -> F64 { x.mul_add(half_step, x) }

// x is never -0.0 when it's too low, since it has the sign of the exact answer.
inline fn step_up_if(x: F64, is_too_low: Bool) -> F64 {
  step = if is_negative(x) { u64.max_value() } else { 1 }
  F64.from_bits(x.bits() +% if is_too_low { step } else { 0 })
}

// A residual that's too small for a float still keeps its sign, so -0.0 counts as negative here.
// One that's exactly zero comes out as 0.0.
inline fn is_negative(x: F64) -> Bool { Int.wrap(x.bits()) < 0 }

// Each of these is one instruction, where `max` and `min` take several. They return b on a tie, or
// if either is NaN.
pub inline fn greater(a: F64, b: F64) -> F64 {
  if a > b { a } else { b }
}

pub inline fn lesser(a: F64, b: F64) -> F64 {
  if a < b { a } else { b }
}
