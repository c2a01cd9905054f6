// Finds the smaller or the larger of two values.
part of affine

// Returns x or y unchanged, if it's always the smaller. If that depends on the dimensions, neither
// one's bounds would do, so it returns a new value that has a share of each one's terms. The
// smaller of a value and its negation is never above zero.
pub fn Workspace.smaller(edit self, x: Affine, y: Affine) -> Affine fails Refusal {
  claim never allocates
  claim if (old self).owns(x) and (old self).owns(y) { succeeds } else { fails :wrong_workspace }
  claim if succeeds { @has_derived(old self, result, x, y) }
  claim if succeeds and x.bounds().high < y.bounds().low { is_given_back(:smaller, result, x, y) }
  claim if succeeds and y.bounds().high < x.bounds().low { is_given_back(:smaller, result, y, x) }
  claim if succeeds and are_opposite(x, y) { result.bounds().high <= 0.0 }

  @extreme(:smaller, x, y)
}

// Likewise, for the larger. That of a value and its negation is its size, which has a root.
pub fn Workspace.larger(edit self, x: Affine, y: Affine) -> Affine fails Refusal {
  claim never allocates
  claim if (old self).owns(x) and (old self).owns(y) { succeeds } else { fails :wrong_workspace }
  claim if succeeds { @has_derived(old self, result, x, y) }
  claim if succeeds and x.bounds().high < y.bounds().low { is_given_back(:larger, result, y, x) }
  claim if succeeds and y.bounds().high < x.bounds().low { is_given_back(:larger, result, x, y) }
  claim if succeeds and are_opposite(x, y) { result.bounds().low >= 0.0 }

  @extreme(:larger, x, y)
}

// There are two steps: find a value that holds the answer, and if that's a size, stop it at zero.
simd fn Workspace.extreme(edit self, extreme: Extreme, x: Affine, y: Affine) -> Affine
    fails Refusal {
  @check_owns(x)
  @check_owns(y)
  var found = match contest(extreme, x, y) {
    :first_wins => x
    :second_wins => y
    :crossing(plane) => @cover(plane, x, y)
  }

  if size_range(extreme, x, y, found.range) is some(range) {
    check_range(range)
    found.range = range
  }

  found
}

// Which of two values is always the answer, or else a plane that stands in for the answer.
type Contest = first_wins | second_wins | crossing(Plane)

inline fn contest(extreme: Extreme, x: Affine, y: Affine) -> Contest {
  (first, second) = (extreme.facing(x.range), extreme.facing(y.range))
  if first.low() > second.high() { return :first_wins }
  if second.low() > first.high() { return :second_wins }

  // A value's lead is the most that it can beat the other by.
  margin = extreme.facing(difference(x, y))
  (x_lead, y_lead) = (margin.high(), -margin.low())
  if x_lead > 0.0 and y_lead > 0.0 {
    return :crossing(planes.crossing(extreme, x.operand(), x_lead, y.operand(), y_lead))
  }

  if x_lead > 0.0 { return :first_wins }
  if y_lead > 0.0 { return :second_wins }

  // Equal values can have different bounds, and their order mustn't choose between those.
  is_first = (x.range.high(), -x.range.low()) <= (y.range.high(), -y.range.low())
  if is_first { :first_wins } else { :second_wins }
}

// Covers x - y, with their common errors cancelled. Unlike `range_of`, it's exact if nothing
// rounds.
inline fn difference(x: Affine, y: Affine) -> Interval {
  by_bounds = x.range.sub(y.range)

  // Terms can clear a constant by a hair where the bounds don't. Going by the bounds means that the
  // larger of anything and zero always has a root.
  if x.tally.size == 0 or y.tally.size == 0 { return by_bounds }

  reach = x.noise().distance_from(y.noise())
  by_bounds.intersect(point(x.center).sub(point(y.center)).add(Interval(-reach, reach)))
}

// Makes a new value that covers two that cross. Unlike `combine`, it keeps their terms however wide
// its error is, since what they have in common has to cancel later.
simd fn Workspace.cover(edit self, plane: Plane, x: Affine, y: Affine) -> Affine fails Refusal {
  proved require plane.has_finite_slopes(), @owns(x), @owns(y)
  claim if succeeds { @has_derived(old self, result, x, y) } else { not plane.values.is_finite() }

  prove every symbol: Int {
    if x.on(symbol) == 0.0 and y.on(symbol) == 0.0 {
      plane.a * x.on(symbol) + plane.b * y.on(symbol) == 0.0
    }
  }

  outline = @start_draft(plane, x.noise(), y.noise()) else return @spanning(plane.values)
  @finish_draft(outline)
}

// Of a value and its negation, the larger is at least zero and the smaller at most. A plane across
// the kink doesn't show that, and rounding can leave a winner's own bounds past zero. So this
// returns the answer's range cut at zero, or none if there's no such cut to make.
inline fn size_range(extreme: Extreme, x: Affine, y: Affine, range: Interval) -> Interval? {
  if not extreme.is_past_zero(range) { return none }
  if x.center != -y.center or not x.noise().is_negation_of(y.noise()) { return none }
  extreme.from_zero(extreme.facing(range).high())
}
