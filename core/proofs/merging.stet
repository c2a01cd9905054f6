// Why looking up each of the short list's symbols gives the plain merge's steps.
part of merging

spec fn never_falls(symbols: Symbols) -> Bool {
  every j in 0..max_terms {
    every i in 0..j { symbols[i] <= symbols[j] }
  }
}

// How many symbols come before the wanted one.
spec fn rank(symbols: Symbols, wanted: Int) -> Int {
  claim 0 <= result <= max_terms
  claim every i in 0..result { symbols[i] < wanted }
  claim result == max_terms or symbols[result] >= wanted

  symbols.find_where(symbol => symbol >= wanted) else max_terms
}

// Each lane has `width` symbols left. Its own would be among them, unless it's later than all the
// rest.
spec fn is_narrowed(
  long: Symbols,
  wanted: [Int; lanes],
  left: [[Int; lanes]; lanes],
  earlier: [Int; lanes],
  width: Int,
) -> Bool {
  1 <= width <= lanes and every k in 0..lanes {
    0 <= earlier[k] <= min(rank(long, wanted[k]), max_terms - 1) < earlier[k] + width <= max_terms
      and every i in 0..width { left[i][k] == long[earlier[k] + i] }
  }
}

spec fn is_added(long: Symbols, short: Symbols, at: Int) -> Bool {
  symbol_at(short, at) != blank_symbol and not long.has(symbol_at(short, at))
}

// How many of the short list's first symbols aren't in the long one.
spec fn added_before(long: Symbols, short: Symbols, at: Int) -> Int {
  claim 0 <= result <= max(at, 0)

  if at <= 0 {
    0
  } else {
    added_before(long, short, at - 1) + Int(is_added(long, short, at - 1))
  }
}

// Where a plan puts one of the short list's symbols.
spec fn place_of(long: Symbols, short: Symbols, at: Int) -> Int {
  rank(long, symbol_at(short, at)) + added_before(long, short, at)
}

// Whether the step takes one of the short list's first `done` symbols.
spec fn is_short_step(long: Symbols, short: Symbols, done: Int, step: Int) -> Bool {
  takes_short(long, short, step) and cursor(long, short, step).short < done
}

spec fn is_added_step(long: Symbols, short: Symbols, done: Int, step: Int) -> Bool {
  is_short_step(long, short, done, step) and not takes_long(long, short, step)
}

spec fn is_listed(places: [Int; lanes], mask: u8, place: Int) -> Bool {
  any k in 0..lanes { has_lane(mask, k) and places[k] == place }
}

// All that the merge has taken comes before all that it hasn't.
pub proof fn merge_is_in_order(
  long: Symbols,
  long_size: Int,
  short: Symbols,
  short_size: Int,
  step: Int,
) {
  require is_padded(long, long_size), is_padded(short, short_size), step >= 0

  spec at = cursor(long, short, step)
  claim 0 <= at.long <= long_size and 0 <= at.short <= short_size
  claim at.long == 0 or long[at.long - 1] < symbol_at(short, at.short)
  claim at.short == 0 or short[at.short - 1] < symbol_at(long, at.long)

  if step > 0 {
    merge_is_in_order(long, long_size, short, short_size, step - 1)
  }
}

// Each step takes one of the long list's symbols or adds one, until both lists have run out.
proof fn steps_add_up(long: Symbols, long_size: Int, short: Symbols, short_size: Int, step: Int) {
  require is_padded(long, long_size), is_padded(short, short_size), step >= 0

  spec at = cursor(long, short, step)
  claim step >= at.long + added_before(long, short, at.short)
  claim step == at.long + added_before(long, short, at.short)
    or (at.long == long_size and at.short == short_size)

  if step > 0 {
    steps_add_up(long, long_size, short, short_size, step - 1)
    merge_is_in_order(long, long_size, short, short_size, step - 1)
  }
}

// When the merge takes a short symbol, it has passed just the long ones that come before it.
proof fn step_finds_its_place(
  long: Symbols,
  long_size: Int,
  short: Symbols,
  short_size: Int,
  step: Int,
) {
  require is_padded(long, long_size), is_padded(short, short_size), step >= 0

  spec at = cursor(long, short, step)
  claim if takes_short(long, short, step) {
    rank(long, symbol_at(short, at.short)) == at.long
      and is_added(long, short, at.short) == not takes_long(long, short, step)
  }

  claim if at.short < short_size and not takes_short(long, short, step) {
    rank(long, symbol_at(short, at.short)) > at.long
  }

  merge_is_in_order(long, long_size, short, short_size, step)
}

// The merge has taken a symbol just when it has passed that symbol's place.
proof fn taken_after_place(
  long: Symbols,
  long_size: Int,
  short: Symbols,
  short_size: Int,
  at: Int,
  step: Int,
) {
  require is_padded(long, long_size), is_padded(short, short_size), 0 <= at < short_size, step >= 0
  claim (cursor(long, short, step).short > at) == (step > place_of(long, short, at))

  if step > 0 {
    taken_after_place(long, long_size, short, short_size, at, step - 1)
    merge_is_in_order(long, long_size, short, short_size, step - 1)
    steps_add_up(long, long_size, short, short_size, step - 1)
  }
}

// Exactly one step takes each short symbol, and it's the one at that symbol's place.
proof fn place_is_its_step(
  long: Symbols,
  long_size: Int,
  short: Symbols,
  short_size: Int,
  at: Int,
) {
  require is_padded(long, long_size), is_padded(short, short_size), 0 <= at < short_size

  spec place = place_of(long, short, at)
  claim 0 <= place < long_size + short_size
  claim takes_long(long, short, place) == not is_added(long, short, at)
  claim every step in 0..max_merged {
    (takes_short(long, short, step) and cursor(long, short, step).short == at) == (step == place)
  } by {
    taken_after_place(long, long_size, short, short_size, at, step)
    taken_after_place(long, long_size, short, short_size, at, step + 1)
  }

  taken_after_place(long, long_size, short, short_size, at, place)
  taken_after_place(long, long_size, short, short_size, at, place + 1)
  step_finds_its_place(long, long_size, short, short_size, place)
}

// The merge has a step for each long symbol and each added one, and no more.
proof fn merge_ends(long: Symbols, long_size: Int, short: Symbols, short_size: Int) {
  require is_padded(long, long_size), is_padded(short, short_size)

  spec size = long_size + added_before(long, short, short_size)
  claim every at in short_size..max_terms + lanes {
    added_before(long, short, at) == added_before(long, short, short_size)
  }

  claim every step in 0..merged_capacity {
    0 <= cursor(long, short, step).short <= short_size
      and (step < size) == (takes_long(long, short, step) or takes_short(long, short, step))
  } by {
    merge_is_in_order(long, long_size, short, short_size, step)
    steps_add_up(long, long_size, short, short_size, step)
  }
}

proof fn rank_in_row(long: Symbols, wanted: Int, at: Int, mask: u8) {
  require never_falls(long),
    0 <= at <= max_terms - lanes,
    at == 0 or long[at - 1] < wanted,
    wanted <= long[at + 7]
  require every k in 0..lanes { has_lane(mask, k) == (long[at + k] < wanted) }
  claim rank(long, wanted) == at + mask.count_ones()
  claim long.has(wanted) == (long[rank(long, wanted)] == wanted)
}

// The same as `place_is_its_step`, for a row of the short list at once.
proof fn places_in_row(
  long: Symbols,
  long_size: Int,
  short: Symbols,
  short_size: Int,
  from: Int,
  places: [Int; lanes],
  real: u8,
  added: u8,
) {
  require is_padded(long, long_size), is_padded(short, short_size), from >= 0
  require every k in 0..lanes {
    places[k] == place_of(long, short, from + k)
      and has_lane(real, k) == (from + k < short_size)
      and has_lane(added, k) == is_added(long, short, from + k)
  }

  claim every k in 0..lanes {
    if has_lane(real, k) { 0 <= places[k] < max_merged }
  }

  claim every step in 0..max_merged {
    is_short_step(long, short, from + lanes, step)
        == (is_short_step(long, short, from, step) or is_listed(places, real, step))
      and is_added_step(long, short, from + lanes, step)
        == (is_added_step(long, short, from, step) or is_listed(places, added, step))
  } by {
    prove every k in 0..lanes {
      if from + k < short_size {
        (places[k] == step)
            == (takes_short(long, short, step) and cursor(long, short, step).short == from + k)
          and takes_long(long, short, places[k]) == not has_lane(added, k)
      }
    } by {
      place_is_its_step(long, long_size, short, short_size, from + k)
    }
  }
}
