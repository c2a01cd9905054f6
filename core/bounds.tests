import big { Integer }
import random
import ../tests/exact { Exact }
import ../tests/samples

test "printed bounds are rounded outward" {
  expect Bounds { low: -0.121, high: 0.251 }.to_fixed(2) == "-0.13 to 0.26"
  expect Bounds { low: 0.009, high: 0.25 }.to_fixed(2) == "0.00 to 0.25"
  expect Bounds { low: -3.0, high: -0.001 }.to_fixed(1) == "-3.0 to 0.0"
  expect Bounds { low: 449.9, high: 450.1 }.to_fixed(0) == "449 to 451"
}

// Reads a printed number as a count of units in its last place.
fn units(text: Str) -> Exact {
  mantissa = Integer.parse_decimal(text.replace(".", "")) else panic("{text} isn't a number")
  Exact { mantissa, exponent: 0 }
}

test "printed bounds hold the bounds, whatever their size" (seed: Int, places: Places) {
  var rng = random.new(seed)
  scale = Exact(F64(Int(10).pow(places)))
  for _ in 0..20 {
    x = samples.wild(edit rng)
    [low, "to", high] = Bounds { low: x, high: x }.to_fixed(places).words().list() else {
      panic("it should be three words")
    }

    scaled = Exact(x).mul(scale)
    expect scaled.sub(units(low)).sign() >= 0 and units(high).sub(scaled).sign() >= 0
  }
}
