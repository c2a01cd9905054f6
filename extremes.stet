// Finds the smaller or the larger of two values.
part of affine

// Each is the other's negation, for every choice of dimensions.
spec fn are_opposite(x: Affine, y: Affine) -> Bool {
  x.center == -y.center and every symbol: Int { x.on(symbol) == -y.on(symbol) }
}

// `made` is the winner, unchanged, except that a size's bounds stop at zero.
spec fn is_given_back(extreme: Extreme, made: Affine, winner: Affine, loser: Affine) -> Bool {
  if not are_opposite(winner, loser) { return identical(made, winner) }
  (low, high) = (winner.range.low(), winner.range.high())
  identical(made, Affine { ..winner, range: made.range }) and match extreme {
    :smaller => made.range.low() == low and made.range.high() == min(high, 0.0)
    :larger => made.range.low() == max(low, 0.0) and made.range.high() == high
  }
}

// Returns x or y unchanged, if it's always the smaller. If that depends on the dimensions, neither
// one's bounds would do, so it returns a new value that has a share of each one's terms. The
// smaller of a value and its negation is never above zero.
pub fn Workspace.smaller(edit self, x: Affine, y: Affine) -> Affine fails Refusal {
  claim never allocates
  claim if (old self).owns(x) and (old self).owns(y) { succeeds } else { fails :wrong_workspace }
  claim if succeeds { @has_derived(old self, result, x, y) }
  claim if succeeds and x.bounds().high < y.bounds().low { is_given_back(:smaller, result, x, y) }
  claim if succeeds and y.bounds().high < x.bounds().low { is_given_back(:smaller, result, y, x) }
  claim if succeeds and are_opposite(x, y) { result.bounds().high <= 0.0 }

  @extreme(:smaller, x, y)
}

// Likewise, for the larger. That of a value and its negation is its size, which has a root.
pub fn Workspace.larger(edit self, x: Affine, y: Affine) -> Affine fails Refusal {
  claim never allocates
  claim if (old self).owns(x) and (old self).owns(y) { succeeds } else { fails :wrong_workspace }
  claim if succeeds { @has_derived(old self, result, x, y) }
  claim if succeeds and x.bounds().high < y.bounds().low { is_given_back(:larger, result, y, x) }
  claim if succeeds and y.bounds().high < x.bounds().low { is_given_back(:larger, result, x, y) }
  claim if succeeds and are_opposite(x, y) { result.bounds().low >= 0.0 }

  @extreme(:larger, x, y)
}

simd fn Workspace.extreme(edit self, extreme: Extreme, x: Affine, y: Affine) -> Affine
    fails Refusal {
  claim if (old self).owns(x) and (old self).owns(y) { succeeds } else { fails :wrong_workspace }
  claim if succeeds { @has_derived(old self, result, x, y) }
  claim if succeeds and is_clear_of(extreme, x, y) { is_given_back(extreme, result, x, y) }
  claim if succeeds and is_clear_of(extreme, y, x) { is_given_back(extreme, result, y, x) }
  claim if succeeds and are_opposite(x, y) {
    if extreme is :smaller { result.range.high() <= 0.0 } else { result.range.low() >= 0.0 }
  }

  var found = @choose_or_cover(extreme, x, y)

  // Of a value and its negation, the larger is at least zero and the smaller at most. A plane
  // across the kink doesn't show that, and rounding can leave the winner's own bounds past zero.
  if is_past_zero(extreme, found.range) and is_negation(x, y) {
    range = match extreme {
      :smaller => Interval(found.range.low(), 0.0)
      :larger => Interval(0.0, found.range.high())
    }

    check_range(range)
    found.range = range
  }

  found
}

inline fn is_past_zero(extreme: Extreme, range: Interval) -> Bool {
  if extreme is :smaller { range.high() > 0.0 } else { range.low() < 0.0 }
}

inline fn is_negation(x: Affine, y: Affine) -> Bool {
  x.center == -y.center and x.noise().is_negation_of(y.noise())
}

inline fn Workspace.choose_or_cover(edit self, extreme: Extreme, x: Affine, y: Affine) -> Affine
    fails Refusal {
  claim if (old self).owns(x) and (old self).owns(y) { succeeds } else { fails :wrong_workspace }
  claim if succeeds { @has_derived(old self, result, x, y) }
  claim if succeeds and is_clear_of(extreme, x, y) { identical(result, x) }
  claim if succeeds and is_clear_of(extreme, y, x) { identical(result, y) }

  @check_owns(x)
  @check_owns(y)
  if is_clear_of(extreme, x, y) { return x }
  if is_clear_of(extreme, y, x) { return y }

  // A value's lead is the most that it can beat the other by.
  margin = if extreme is :smaller { difference(y, x) } else { difference(x, y) }
  (x_lead, y_lead) = (margin.high(), -margin.low())
  if x_lead > 0.0 and y_lead > 0.0 {
    plane = planes.crossing(extreme, x.operand(), x_lead, y.operand(), y_lead)
    prove every symbol: Int {
      if x.on(symbol) == 0.0 and y.on(symbol) == 0.0 {
        plane.a * x.on(symbol) + plane.b * y.on(symbol) == 0.0
      }
    }

    // What x and y have in common has to cancel later, even if it's no wider than the error.
    return @combine(
      plane.a,
      x.noise(),
      plane.b,
      y.noise(),
      plane.offset,
      plane.values,
      keeps_terms: true,
    )
  }

  if x_lead > 0.0 { return x }
  if y_lead > 0.0 { return y }

  // Equal values can have different bounds, and their order mustn't choose between those.
  if (x.range.high(), -x.range.low()) <= (y.range.high(), -y.range.low()) { x } else { y }
}

// Whether x's bounds are wholly beyond y's, on the side that's wanted.
inline fn is_clear_of(extreme: Extreme, x: Affine, y: Affine) -> Bool {
  match extreme {
    :smaller => x.range.high() < y.range.low()
    :larger => x.range.low() > y.range.high()
  }
}

// Covers x - y, with their common errors cancelled. Unlike `range_of`, it's exact if nothing
// rounds.
inline fn difference(x: Affine, y: Affine) -> Interval {
  by_bounds = x.range.sub(y.range)

  // Terms can clear a constant by a hair where the bounds don't. Going by the bounds means that the
  // larger of anything and zero always has a root.
  if x.tally.size == 0 or y.tally.size == 0 { return by_bounds }

  reach = x.noise().distance_from(y.noise())
  by_bounds.intersect(point(x.center).sub(point(y.center)).add(Interval(-reach, reach)))
}
