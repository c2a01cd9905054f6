import random
import ../tests/exact { Exact }
import ../tests/samples

// This is how an interval's low end is divided.
fn div_down(a: F64, b: F64) -> F64 { -div_up(-a, b) }

// Whether low and high are the closest floats on each side of the answer.
fn is_tight(answer: Exact, low: F64, high: F64) -> Bool {
  if low == high { return answer.compare(low) == 0 }
  answer.compare(low) > 0 and answer.compare(high) < 0 and low.nextafter(high) == high
}

test "each operation gives the closest floats around the exact answer" (seed: Int) {
  var rng = random.new(seed)
  for _ in 0..100 {
    a = samples.wild(edit rng)
    b = samples.wild(edit rng)
    expect is_tight(Exact(a).add(Exact(b)), add_down(a, b), add_up(a, b))
    expect is_tight(Exact(a).mul(Exact(b)), mul_down(a, b), mul_up(a, b))
    if b != 0.0 {
      expect is_tight(Exact(a).div(Exact(b)), div_down(a, b), div_up(a, b))
    }

    if a >= 0.0 { expect is_tight(Exact(a).sqrt(), sqrt_down(a), sqrt_up(a)) }
  }
}

test "an answer that's too small for a float keeps its side of zero" {
  expect mul_down(1e-200, 1e-200) == 0.0 and mul_up(1e-200, 1e-200) == 5e-324
  expect div_down(-1e-200, 1e200) == -5e-324 and div_up(-1e-200, 1e200) == 0.0
}

test "an answer that's too large for a float is only infinite on its far side" {
  largest = F64.max_value()
  expect add_down(largest, largest) == largest and add_up(largest, largest) == F64.infinity()
  expect mul_up(largest, -2.0) == -largest and mul_down(largest, -2.0) == -F64.infinity()
}

test "an infinite operand is a number of unknown size" {
  unbounded = F64.infinity()
  expect mul_up(unbounded, 0.0) == 0.0 and mul_up(unbounded, 2.0) == unbounded
  expect add_up(unbounded, -1.0) == unbounded and add_down(-unbounded, 1.0) == -unbounded
}

test "the shortcuts for magnitudes round as the general functions do" (seed: Int) {
  var rng = random.new(seed)
  for _ in 0..100 {
    a = samples.wild(edit rng).abs()
    b = samples.wild(edit rng).abs()
    expect add_magnitudes(a, b) == add_up(a, b) and mul_magnitudes(a, b) == mul_up(a, b)
    expect roundoff(a) == mul_up(a, unit_roundoff)
  }
}

test "a sum steps to the very next float, on each side of every power of two" {
  for exponent in -1020..=1023 {
    power = F64(1.0).ldexp(exponent)
    for x in [power.nextafter(0.0), power, power.nextafter(F64.infinity())] {
      expect add_magnitudes(x, 5e-324) == x.nextafter(F64.infinity())
      expect add_up(x, 5e-324) == x.nextafter(F64.infinity())
      expect add_up(-x, 5e-324) == (-x).nextafter(0.0)
    }
  }
}
