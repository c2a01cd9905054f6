import random
import ../tests/exact { Exact }
import ../tests/samples

test "printed bounds are rounded outward" {
  expect Bounds { low: -0.121, high: 0.251 }.to_fixed(2) == "-0.13 to 0.26"
  expect Bounds { low: 0.009, high: 0.25 }.to_fixed(2) == "0.00 to 0.25"
  expect Bounds { low: -3.0, high: -0.001 }.to_fixed(1) == "-3.0 to 0.0"
  expect Bounds { low: 449.9, high: 450.1 }.to_fixed(0) == "449 to 451"
}

test "bounds that are printed in full only get more digits where they need them" {
  expect "{Bounds { low: 0.1, high: 0.3 }}" == "0.1 to 0.3"
  expect "{Bounds { low: 0.3, high: 0.4 }}" == "0.29999999999999998 to 0.40000000000000003"
  expect "{Bounds { low: -0.0, high: 1500.0 }}" == "0 to 1500"
  expect "{Bounds { low: 1e20, high: 1e21 }}" == "100000000000000000000 to 1e+21"
  expect "{Bounds { low: -1.5e-7, high: 1e-6 }}" == "-1.5e-7 to 0.000001"
  expect "{Bounds { low: 1e23, high: 1e23 }}" == "9.999999999999999e+22 to 1e+23"
  expect "{Bounds { low: 5e-324, high: F64.max_value() }}" == "4e-324 to 1.7976931348623158e+308"
  expect "{Bounds { low: -F64.infinity(), high: F64.nan() }}" == "-Infinity to NaN"
}

test "printed bounds hold the bounds, whatever their size" (seed: Int, places: Places) {
  var rng = random.new(seed)
  for _ in 0..20 {
    x = samples.wild(edit rng)
    bounds = Bounds { low: x, high: x }
    expect Exact(x).is_within_printed(bounds.to_fixed(places))
    expect Exact(x).is_within_printed("{bounds}")
  }
}

test "bounds that are printed in full read back as the same floats" (seed: Int) {
  var rng = random.new(seed)
  for _ in 0..20 {
    range = samples.wild_interval(edit rng)
    text = "{Bounds { low: range.low(), high: range.high() }}"
    expect text.words().filter_map(word => word.to_float()) == [range.low(), range.high()]
  }
}
