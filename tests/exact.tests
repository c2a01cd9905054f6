// The reference that the tests measure floats against: binary numbers with as many digits as they
// need. It shares no code with the package.
import big { Integer }

// Stands for mantissa * 2^exponent.
pub data Exact { mantissa: Integer, exponent: Int }

// The bits that are kept of a result that would never end, such as a third.
pub const precision = 256

pub fn Exact.new(x: F64) -> Exact {
  (fraction, exponent) = x.frexp()
  mantissa = Integer.from_float(fraction.ldexp(53)) else panic("{x} isn't finite")
  Exact { mantissa, exponent: exponent - 53 }
}

pub fn Exact.sign(self) -> Int { @mantissa.sign() }
pub fn Exact.neg(self) -> Exact { Exact { mantissa: @mantissa.neg(), exponent: @exponent } }
pub fn Exact.abs(self) -> Exact { Exact { mantissa: @mantissa.abs(), exponent: @exponent } }

pub fn Exact.add(self, other: Exact) -> Exact {
  if @sign() == 0 { return other }
  if other.sign() == 0 { return self }
  exponent = min(@exponent, other.exponent)
  left = @mantissa.shl(@exponent - exponent)
  Exact { mantissa: left.add(other.mantissa.shl(other.exponent - exponent)), exponent }
}

pub fn Exact.sub(self, other: Exact) -> Exact { @add(other.neg()) }

pub fn Exact.smaller(self, other: Exact) -> Exact {
  if @sub(other).sign() < 0 { self } else { other }
}

pub fn Exact.larger(self, other: Exact) -> Exact {
  if @sub(other).sign() > 0 { self } else { other }
}

pub fn Exact.mul(self, other: Exact) -> Exact {
  Exact { mantissa: @mantissa.mul(other.mantissa), exponent: @exponent + other.exponent }
}

// Rounds toward zero, and is exact whenever the quotient has an end.
pub fn Exact.div(self, divisor: Exact) -> Exact {
  shift = precision + divisor.mantissa.magnitude.bit_length()
  division = @mantissa.shl(shift).div_rem_truncated(divisor.mantissa) else panic("a zero divisor")
  Exact { mantissa: division.quotient, exponent: @exponent - shift - divisor.exponent }
}

// Rounds toward zero, and is exact whenever the root has an end.
pub fn Exact.sqrt(self) -> Exact {
  require @sign() >= 0

  shift = 2 * precision + @exponent.floor_mod(2)
  root = @mantissa.magnitude.shl(shift).sqrt()
  Exact { mantissa: root.to_integer(), exponent: (@exponent - shift) / 2 }
}

// Returns the sine and the cosine, to within about 2^-precision. It halves the angle until Taylor's
// series is quick, and then doubles it back, so it needs no value for pi.
pub fn Exact.sin_cos(self) -> (Exact, Exact) {
  halvings = max(0, @mantissa.magnitude.bit_length() + @exponent + 16)
  bits = precision + 2 * halvings
  angle = Exact { mantissa: @mantissa, exponent: @exponent - halvings }.truncated(bits)
  var sine = Exact(0.0), cosine = Exact(0.0)
  var term = Exact { mantissa: Integer.from_int(1).shl(bits), exponent: -bits }
  for n in 0..bits / 16 + 2 {
    signed = if n % 4 < 2 { copy term } else { term.neg() }
    if n % 2 == 0 { cosine = cosine.add(signed) } else { sine = sine.add(signed) }
    term = term.mul(angle).div(Exact(F64(n + 1))).truncated(bits)
  }

  for _ in 0..halvings {
    doubled_sine = sine.mul(cosine).mul(Exact(2.0)).truncated(bits)
    cosine = cosine.mul(cosine).sub(sine.mul(sine)).truncated(bits)
    sine = doubled_sine
  }

  (sine.truncated(precision), cosine.truncated(precision))
}

// Returns pi, to within 2^-precision.
pub fn half_turn() -> Exact {
  digits = "363771576891766324280234942777729862653393377328392429958772151117938894466185"
  Exact { mantissa: Integer.parse_decimal(digits) else panic("pi isn't a number"), exponent: -256 }
}

// Returns the direction of a point other than the origin, from -pi to pi. It halves the angle until
// Taylor's series is quick.
pub fn angle_of(x: Exact, y: Exact) -> Exact {
  if y.sign() < 0 { return angle_of(x, y.neg()).neg() }
  if x.sign() < 0 { return half_turn().sub(angle_of(x.neg(), y)) }
  (halvings, rise) = (5, y.truncated(precision))
  var run = x.truncated(precision)
  for _ in 0..halvings {
    run = run.add(run.mul(run).add(rise.mul(rise)).truncated(precision).sqrt()).truncated(precision)
  }

  var power = rise.div(run).truncated(precision), sum = Exact(0.0)
  ratio = power.mul(power).neg().truncated(precision)
  for n in 0..precision / 8 {
    sum = sum.add(power.div(Exact(F64(2 * n + 1))))
    power = power.mul(ratio).truncated(precision)
    if power.is_within(-1e-100, 1e-100) and n > 0 { break }
  }

  sum.mul(Exact(F64(1 << halvings))).truncated(precision)
}

pub fn Exact.asin(self) -> Exact { angle_of(Exact(1.0).sub(@mul(self)).sqrt(), self) }
pub fn Exact.acos(self) -> Exact { angle_of(self, Exact(1.0).sub(@mul(self)).sqrt()) }
pub fn Exact.to_degrees(self) -> Exact { @mul(Exact(180.0)).div(half_turn()) }

// The parts are each pivot's x and y, and then the two lengths. Returns none unless the links meet,
// to one side of the pivots.
pub fn joint_of(parts: [Exact], is_left: Bool) -> (Exact, Exact)? {
  [x1, y1, x2, y2, r1, r2] = parts else panic("a joint has six parts")
  (dx, dy) = (x2.sub(x1), y2.sub(y1))
  gap_squared = dx.mul(dx).add(dy.mul(dy))
  along = gap_squared.add(r1.mul(r1)).sub(r2.mul(r2))
  across_squared = Exact(4.0).mul(gap_squared).mul(r1.mul(r1)).sub(along.mul(along))
  if r1.sign() <= 0 or r2.sign() <= 0 or across_squared.sign() <= 0 { return none }
  across = if is_left { across_squared.sqrt() } else { across_squared.sqrt().neg() }
  divisor = gap_squared.add(gap_squared)
  x = along.mul(dx).sub(across.mul(dy)).div(divisor)
  y = along.mul(dy).add(across.mul(dx)).div(divisor)
  (x1.add(x), y1.add(y))
}

// Rounds toward zero, to at most that many bits.
pub fn Exact.truncated(self, bits: Size) -> Exact {
  excess = max(0, @mantissa.magnitude.bit_length() - bits)
  mantissa = Integer.from_sign_and_magnitude(@mantissa.negative, @mantissa.magnitude.shr(excess))
  Exact { mantissa, exponent: @exponent + excess }
}

// Returns this number rounded toward zero to the precision, and then the next one away from zero.
pub fn Exact.neighbors(self) -> [Exact; 2] {
  inner = @truncated(precision)
  [inner, Exact { mantissa: inner.mantissa.add_int(@sign()), exponent: inner.exponent }]
}

// Returns -1, 0 or 1 as this is below, at or above the float, which may be infinite.
pub fn Exact.compare(self, x: F64) -> Int {
  require not x.is_nan()

  if x.is_finite() { @sub(Exact(x)).sign() } else if x > 0.0 { -1 } else { 1 }
}

pub fn Exact.is_within(self, low: F64, high: F64) -> Bool {
  @compare(low) >= 0 and @compare(high) <= 0
}

// Whether this is inside a printed range, such as "0.25 to 1.5e+30". It reads each end as a person
// would, as an exact decimal, and not as the nearest float.
pub fn Exact.is_within_printed(self, range: Str) -> Bool {
  [low, "to", high] = range.words().list() else panic("{range} isn't a range")
  @compare_decimal(low) >= 0 and @compare_decimal(high) <= 0
}

fn Exact.compare_decimal(self, text: Str) -> Int {
  (digits, power) = text.cut('e')
  (whole, fraction) = digits.cut('.')
  places = fraction else ""
  mantissa = Integer.parse_decimal("{whole}{places}") else panic("{text} isn't a number")
  tens = ((power else "0").to_int() else panic("{text} has a bad exponent")) - places.size
  decimal = Exact { mantissa, exponent: 0 }
  scale = Exact { mantissa: Integer.from_int(10).pow(tens.abs()), exponent: 0 }
  if tens < 0 { @mul(scale).sub(decimal).sign() } else { @sub(decimal.mul(scale)).sign() }
}

test "the reference reads printed numbers as exact decimals" {
  expect Exact(-0.25).is_within_printed("-0.250 to -2.5e-1")
  expect Exact(1e22).is_within_printed("1e+22 to 10000000000000000000000")
  expect not Exact(0.1).is_within_printed("0 to 0.1")
  expect not Exact(0.3).is_within_printed("0.3 to 1")
}

test "the reference keeps what floats lose" {
  expect Exact(1e300).add(Exact(5e-324)).sub(Exact(1e300)).compare(5e-324) == 0
  expect Exact(0.1).mul(Exact(10.0)).compare(1.0) == 1
  expect Exact(-6.0).div(Exact(3.0)).compare(-2.0) == 0
  expect Exact(1.0).div(Exact(3.0)).compare(1.0 / 3.0) == 1
  expect Exact(0.25).sqrt().compare(0.5) == 0
  expect Exact(2.0).sqrt().is_within(1.414213562373095, 1.4142135623730951)
}

test "the reference's sine and cosine match known values" {
  (sine, cosine) = Exact(1e22).sin_cos()
  expect sine.is_within(-0.852200849767189, -0.852200849767188)
  expect cosine.is_within(0.523214785395138, 0.523214785395140)
  expect sine.mul(sine).add(cosine.mul(cosine)).sub(Exact(1.0)).is_within(-1e-70, 1e-70)
}

test "the reference's pi is where the sine is zero" {
  expect half_turn().is_within(3.14, 3.15) and half_turn().sin_cos().0.is_within(-1e-70, 1e-70)
}

test "the reference's angle undoes its sine and cosine" {
  angle = Exact(each(-3.0, -1.5, 1e-300, 1e-20, 0.3, 1.6, 3.14))
  (sine, cosine) = angle.sin_cos()
  expect angle_of(cosine, sine).div(angle).sub(Exact(1.0)).is_within(-1e-70, 1e-70)
}
