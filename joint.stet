// Closes a loop of links, by finding where two of them meet.
part of affine

pub data Point { x: Affine, y: Affine }

// As seen from the first pivot looking at the second, with x to the right and y up.
pub type Side = left | right

// Returns the point where two links meet, given each one's pivot and length. It's refused with
// `cannot_assemble` unless they meet, to one side of the pivots, for every choice of dimensions.
pub fn Workspace.joint(
  edit self,
  first: Point,
  second: Point,
  first_link: Affine,
  second_link: Affine,
  side: Side,
) -> Point fails Refusal {
  spec is_ours = (old self).owns_point(first)
    and (old self).owns_point(second)
    and (old self).owns(first_link)
    and (old self).owns(second_link)
  claim never allocates
  claim if is_ours {
    succeeds or fails :cannot_assemble or fails :overflow
  } else {
    fails :wrong_workspace
  }

  claim if is_ours and (first_link.bounds().low <= 0.0 or second_link.bounds().low <= 0.0) {
    fails :cannot_assemble
  }

  claim if succeeds {
    @owns_point(result) and every symbol: Int {
      if symbol < old @next_symbol and result.has(symbol) {
        first.has(symbol)
          or second.has(symbol)
          or first_link.on(symbol) != 0.0
          or second_link.on(symbol) != 0.0
      }
    }
  }

  @check_owns(first.x)
  @check_owns(first.y)
  @check_owns(second.x)
  @check_owns(second.y)
  @check_owns(first_link)
  @check_owns(second_link)
  if first_link.range.low() <= 0.0 or second_link.range.low() <= 0.0 { fail :cannot_assemble }

  since = @next_symbol

  // These five are all halved, so that only the gap can overflow, and then no links could span it.
  run = @sum(since, -0.5, first.x, 0.5, second.x)
  rise = @sum(since, -0.5, first.y, 0.5, second.y)
  gap = @distance(since, run, rise) catch :overflow { fail :cannot_assemble }
  stretched = @sum(since, 0.5, first_link, 0.5, second_link)
  folded = @sum(since, 0.5, first_link, -0.5, second_link)

  // The links meet just if |folded| < gap < stretched. These two ratios give the triangle's shape,
  // so an error in its scale has dropped out before anything steep is approximated.
  lean = @proper_ratio(since, folded, gap)
  spread = @proper_ratio(since, gap, stretched)

  // By the law of cosines, the joint is this far along and across from the middle of the pivots.
  height = @times(since, @semicircle(since, lean), @semicircle(since, spread))
  offset = @scaled(since, Point { x: lean, y: height }, stretched)
  heading = Point {
    x: @ratio(since, run, gap, full_ratio),
    y: @ratio(since, rise, gap, full_ratio),
  }

  // Near a toggle, the height has a large error. If x and y share its symbol, it drops out of
  // whatever is measured along the links. But that mustn't take room from the operands' terms.
  shared = @place(@next_symbol, first, second, heading, offset, side)
  if shared.x.tally.size < max_terms and shared.y.tally.size < max_terms { return shared }
  @place(since, first, second, heading, offset, side)
}

// Starts from the middle of the pivots, and goes offset.x along the heading and offset.y to one
// side.
fn Workspace.place(
  edit self,
  since: Int,
  first: Point,
  second: Point,
  heading: Point,
  offset: Point,
  side: Side,
) -> Point fails Refusal {
  proved require @owns_point(first), @owns_point(second), @owns_point(heading), @owns_point(offset)
  claim succeeds or fails :overflow
  claim if succeeds {
    @owns_point(result) and every symbol: Int {
      if symbol < old @next_symbol and result.has(symbol) {
        first.has(symbol) or second.has(symbol) or heading.has(symbol) or offset.has(symbol)
      }
    }
  }

  turn = if side is :left { 1.0 } else { -1.0 }
  (along, across) = (@scaled(since, heading, offset.x), @scaled(since, heading, offset.y))
  x = @sum(since, 1.0, along.x, -turn, across.y)
  y = @sum(since, 1.0, along.y, turn, across.x)
  Point {
    x: @sum(since, 1.0, x, 1.0, @sum(since, 0.5, first.x, 0.5, second.x)),
    y: @sum(since, 1.0, y, 1.0, @sum(since, 0.5, first.y, 0.5, second.y)),
  }
}

fn Workspace.scaled(edit self, since: Int, at: Point, factor: Affine) -> Point fails Refusal {
  proved require @owns_point(at), @owns(factor)

  Point { x: @times(since, at.x, factor), y: @times(since, at.y, factor) }
}

const full_ratio = Interval(-1.0, 1.0)

// Returns part / whole, or refuses unless the part is always the smaller in size.
fn Workspace.proper_ratio(edit self, since: Int, part: Affine, whole: Affine) -> Affine
    fails Refusal {
  proved require @owns(part), @owns(whole)
  claim if succeeds {
    @has_derived(old self, result, part, whole)
  } else {
    fails :overflow or fails :cannot_assemble
  }

  // These are straight, so unlike the ratio they're as exact as their operands are.
  above = range_of(edit @draft, -1.0, part, 1.0, whole).low()
  below = range_of(edit @draft, 1.0, part, 1.0, whole).low()
  if not (whole.range.low() > 0.0 and above > 0.0 and below > 0.0) { fail :cannot_assemble }

  least = point(below).div(whole.range).sub(point(1.0))
  most = point(1.0).sub(point(above).div(whole.range))
  @ratio(since, part, whole, Interval(least.low(), most.high()))
}

// The whole has to be above zero, and the exact ratio within what's allowed.
simd fn Workspace.ratio(
  edit self,
  since: Int,
  part: Affine,
  whole: Affine,
  allowed: Interval,
) -> Affine fails Refusal {
  proved require @owns(part), @owns(whole)
  claim if succeeds { @has_derived(old self, result, part, whole) } else { fails :overflow }

  plane = planes.ratio(
    part.operand(),
    whole.operand(),
    (a, b) => range_of(edit @draft, a, part, b, whole),
  )
  @step(since, part, whole, Plane { ..plane, values: plane.values.intersect(allowed) })
}

simd fn Workspace.distance(edit self, since: Int, x: Affine, y: Affine) -> Affine fails Refusal {
  proved require @owns(x), @owns(y)
  claim if succeeds { @has_derived(old self, result, x, y) } else { fails :overflow }

  plane = planes.distance(x.operand(), y.operand(), (a, b) => range_of(edit @draft, a, x, b, y))
  @step(since, x, y, plane)
}

simd fn Workspace.sum(edit self, since: Int, a: F64, x: Affine, b: F64, y: Affine) -> Affine
    fails Refusal {
  proved require @owns(x), @owns(y)
  claim if succeeds { @has_derived(old self, result, x, y) } else { fails :overflow }

  @step(since, x, y, planes.sum(a, x.operand(), b, y.operand()))
}

simd fn Workspace.times(edit self, since: Int, x: Affine, y: Affine) -> Affine fails Refusal {
  proved require @owns(x), @owns(y)
  claim if succeeds { @has_derived(old self, result, x, y) } else { fails :overflow }

  @step(since, x, y, planes.times(x.operand(), y.operand()))
}

simd fn Workspace.semicircle(edit self, since: Int, x: Affine) -> Affine fails Refusal {
  proved require @owns(x)
  claim if succeeds { @has_derived(old self, result, x, x) } else { fails :overflow }

  @step(since, x, x, planes.of_line(curves.semicircle(x.range, x.center)))
}

// If each of a joint's steps left its error on a symbol of its own, those would crowd out the
// operands' terms. So x's and y's errors from the symbol `since` on go into this step's. Each has
// only one such term, as it was made the same way.
simd fn Workspace.step(edit self, since: Int, x: Affine, y: Affine, plane: Plane) -> Affine
    fails Refusal {
  proved require @owns(x), @owns(y)
  claim if succeeds { @has_derived(old self, result, x, y) } else { fails :overflow }

  if not plane.has_finite_slopes() { return @spanning(plane.values) }
  (of_x, of_y) = (x.noise().split_last(since), y.noise().split_last(since))
  carried = around(0.0, of_x.taken).scale(plane.a).add(around(0.0, of_y.taken).scale(plane.b))
  prove every symbol: Int {
    if x.on(symbol) == 0.0 and y.on(symbol) == 0.0 {
      plane.a * of_x.rest().on(symbol) + plane.b * of_y.rest().on(symbol) == 0.0
    }
  }

  @combine(Plane { ..plane, offset: plane.offset.add(carried) }, of_x.rest(), of_y.rest())
}
