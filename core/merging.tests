import random { Rng }

fn padded(symbols: [Int]) -> Symbols {
  var all = [blank_symbol; max_terms]
  all[..symbols.size].copy_from(symbols)
  all
}

// Returns the merged symbols at the places that the masks name.
fn picked(merged: [Int], masks: [u8]) -> List<Int> {
  places = List.filled_by((merged.size / lanes + 1) * lanes, at => at)
  places.filter(at => has_lane(masks[at / lanes], at % lanes)).map(at => merged[at])
}

fn check_plan(long: [Int], short: [Int]) {
  merged = Set.of(long).union(Set.of(short)).keys().sorted()
  found = plan(padded(long), long.size, padded(short), short.size)
  expect found.size == merged.size
  expect picked(merged, found.in_long) == long and picked(merged, found.in_short) == short
}

test "a plan puts each symbol in its place, whatever the two sizes" {
  var rng = random.new(1)
  sources = each(max_terms, 80, 1000)
  pool = List.filled_by(sources, i => i * (Int.max_value() / sources))
  for long_size in 0..=max_terms {
    for short_size in 0..=long_size {
      check_plan(rng.sample(pool, long_size).sorted(), rng.sample(pool, short_size).sorted())
    }
  }
}

test "two full lists may follow one another, or alternate" {
  (early, late) = (List.filled_by(max_terms, i => i), List.filled_by(max_terms, i => max_terms + i))
  check_plan(early, late)
  check_plan(late, early)
  check_plan(early.map(i => 2 * i), early.map(i => 2 * i + 1))
}
