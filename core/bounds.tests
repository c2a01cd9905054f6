import random
import ../tests/exact { Exact }
import ../tests/samples

test "printed bounds are rounded outward" {
  expect Bounds { low: -0.121, high: 0.251 }.to_fixed(2) == "-0.13 to 0.26"
  expect Bounds { low: 0.009, high: 0.25 }.to_fixed(2) == "0.00 to 0.25"
  expect Bounds { low: -3.0, high: -0.001 }.to_fixed(1) == "-3.0 to 0.0"
  expect Bounds { low: 449.9, high: 450.1 }.to_fixed(0) == "449 to 451"
}

test "printed bounds hold the bounds, whatever their size" (seed: Int, places: Places) {
  var rng = random.new(seed)
  for _ in 0..20 {
    x = samples.wild(edit rng)
    bounds = Bounds { low: x, high: x }
    expect Exact(x).is_within_printed(bounds.to_fixed(places))
    expect Exact(x).is_within_printed("{bounds}")
  }
}

test "bounds that are printed in full read back as the same floats" (seed: Int) {
  var rng = random.new(seed)
  for _ in 0..20 {
    range = samples.wild_interval(edit rng)
    text = "{Bounds { low: range.low(), high: range.high() }}"
    expect text.words().filter_map(word => word.to_float()) == [range.low(), range.high()]
  }
}
