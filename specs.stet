// The words that the calls' claims are written in. None of this is ever run.
part of affine

// ## Values and workspaces

// The symbol's coefficient, which is zero if the value has no term on it.
pub spec fn Affine.on(self, symbol: Int) -> F64 { @slots.on(@tally.size, symbol) }

// Whether the workspace could have made the value. If so, it will never hand out one of its
// symbols.
pub spec fn Workspace.owns(self, x: Affine) -> Bool {
  x.workspace == @id.number and x.horizon <= @next_symbol
}

// It's the same workspace, later on, so it still owns all that it did. Its own methods all claim
// this.
spec fn Workspace.comes_after(self, before: Workspace) -> Bool {
  @id.number == before.id.number and @next_symbol >= before.next_symbol
}

pub spec fn Workspace.owns_point(self, at: Point) -> Bool { @owns(at.x) and @owns(at.y) }

// Whether either coordinate has a term on the symbol.
pub spec fn Point.has(self, symbol: Int) -> Bool { @x.on(symbol) != 0.0 or @y.on(symbol) != 0.0 }

// ## What a result is made of

// The workspace made this value since `before`, and it shares no symbol with any earlier value.
spec fn Workspace.has_made_new(self, before: Workspace, made: Affine) -> Bool {
  @owns(made) and every symbol: Int { symbol >= before.next_symbol or made.on(symbol) == 0.0 }
}

// The workspace made this value since `before`, and each earlier symbol that it has is x's or y's.
spec fn Workspace.has_derived(self, before: Workspace, made: Affine, x: Affine, y: Affine) -> Bool {
  @owns(made) and every symbol: Int {
    symbol >= before.next_symbol
      or made.on(symbol) == 0.0
      or x.on(symbol) != 0.0
      or y.on(symbol) != 0.0
  }
}

// The workspace made this value since `before`, from a * x + b * y. Each earlier symbol has that
// sum of its own two coefficients, or has been given up. Unless they've all been given up, as they
// are when only a range is known, that only happens if x and y have too many terms between them.
spec fn Workspace.has_combined(
  self,
  before: Workspace,
  made: Affine,
  a: F64,
  x: Terms,
  b: F64,
  y: Terms,
) -> Bool {
  @has_made_new(before, made)
    or (@owns(made) and every symbol: Int {
      symbol >= before.next_symbol
        or made.on(symbol) == a * x.on(symbol) + b * y.on(symbol)
        or (made.on(symbol) == 0.0 and x.tally.size + y.tally.size >= max_terms)
    })
}

// The same, for some two slopes.
spec fn Workspace.has_mixed(self, before: Workspace, made: Affine, x: Affine, y: Affine) -> Bool {
  any a: F64 {
    any b: F64 {
      a.is_finite() and b.is_finite() and @has_combined(before, made, a, x.noise(), b, y.noise())
    }
  }
}

// The same, for x times some slope.
spec fn Workspace.has_scaled(self, before: Workspace, made: Affine, x: Affine) -> Bool {
  any slope: F64 {
    slope.is_finite() and @has_combined(before, made, slope, x.noise(), 0.0, no_terms())
  }
}

// Each earlier symbol has the slope times x's coefficient, or has been given up.
spec fn is_part_of(before: Workspace, made: Affine, slope: F64, x: Affine) -> Bool {
  slope.is_finite() and every symbol: Int {
    symbol >= before.next_symbol
      or made.on(symbol) == slope * x.on(symbol)
      or made.on(symbol) == 0.0
  }
}

// The workspace made this value since `before`, from x. It's x itself if that fits the limit, and
// otherwise all but fills it. Those of x's terms that it has are the largest, and are unchanged.
spec fn Workspace.has_condensed(
  self,
  before: Workspace,
  made: Affine,
  x: Affine,
  limit: Int,
) -> Bool {
  @owns(made)
    and (if x.tally.size <= limit { identical(made, x) } else { made.tally.size >= limit - 1 })
    and every kept: Int {
      if kept < before.next_symbol and made.on(kept) != 0.0 {
        made.on(kept) == x.on(kept) and every dropped: Int {
          made.on(dropped) != 0.0 or goes_before(dropped, x.on(dropped), kept, x.on(kept))
        }
      }
    }
}

// ## The smaller and the larger

// Each is the other's negation, for every choice of dimensions.
spec fn are_opposite(x: Affine, y: Affine) -> Bool {
  x.center == -y.center and is_opposite(x.noise(), y.noise())
}

// `made` is the winner, unchanged, except that a size's bounds stop at zero.
spec fn is_given_back(extreme: Extreme, made: Affine, winner: Affine, loser: Affine) -> Bool {
  if not are_opposite(winner, loser) { return identical(made, winner) }
  (low, high) = (winner.range.low(), winner.range.high())
  identical(made, Affine { ..winner, range: made.range }) and match extreme {
    :smaller => made.range.low() == low and made.range.high() == min(high, 0.0)
    :larger => made.range.low() == max(low, 0.0) and made.range.high() == high
  }
}
