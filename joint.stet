// Closes a loop of links, by finding where two of them meet.
//
// That takes some two dozen steps. If each left its error on a symbol of its own, as ordinary
// arithmetic does, those would crowd out the operands' terms. So a joint's steps pool their errors:
// each takes its operands' error terms into its own, and so has only one. Pooled errors can't
// cancel, which is why nothing but a joint works this way.
part of affine

pub data Point { x: Affine, y: Affine }

// As seen from the first pivot looking at the second, with x to the right and y up.
pub type Side = left | right

// Arithmetic that pools the errors on every symbol from `since` on. A value that it makes has at
// most one term on those, which is its last.
type Pool { since: Int }

// Returns the point where two links meet, given each one's pivot and length. It's refused with
// `cannot_assemble` unless they meet, to one side of the pivots, for every choice of dimensions.
pub fn Workspace.joint(
  edit self,
  first: Point,
  second: Point,
  first_link: Affine,
  second_link: Affine,
  side: Side,
) -> Point fails Refusal {
  spec is_ours = (old self).owns_point(first)
    and (old self).owns_point(second)
    and (old self).owns(first_link)
    and (old self).owns(second_link)
  claim never allocates
  claim if is_ours {
    succeeds or fails :cannot_assemble or fails :overflow
  } else {
    fails :wrong_workspace
  }

  claim if is_ours and (first_link.bounds().low <= 0.0 or second_link.bounds().low <= 0.0) {
    fails :cannot_assemble
  }

  claim if succeeds {
    @owns_point(result) and every symbol: Int {
      if symbol < old @next_symbol and result.has(symbol) {
        first.has(symbol)
          or second.has(symbol)
          or first_link.on(symbol) != 0.0
          or second_link.on(symbol) != 0.0
      }
    }
  }

  @check_owns(first.x)
  @check_owns(first.y)
  @check_owns(second.x)
  @check_owns(second.y)
  @check_owns(first_link)
  @check_owns(second_link)
  if first_link.range.low() <= 0.0 or second_link.range.low() <= 0.0 { fail :cannot_assemble }

  pool = Pool { since: @next_symbol }

  // These five are all halved, so that only the gap can overflow, and then no links could span it.
  run = pool.sum(edit self, -0.5, first.x, 0.5, second.x)
  rise = pool.sum(edit self, -0.5, first.y, 0.5, second.y)
  gap = pool.distance(edit self, run, rise) catch :overflow { fail :cannot_assemble }
  stretched = pool.sum(edit self, 0.5, first_link, 0.5, second_link)
  folded = pool.sum(edit self, 0.5, first_link, -0.5, second_link)

  // The links meet just if |folded| < gap < stretched. These two ratios give the triangle's shape,
  // so an error in its scale has dropped out before anything steep is approximated.
  lean = pool.proper_ratio(edit self, folded, gap)
  spread = pool.proper_ratio(edit self, gap, stretched)

  // By the law of cosines, the joint is this far along and across from the middle of the pivots.
  lean_leg = pool.semicircle(edit self, lean)
  spread_leg = pool.semicircle(edit self, spread)
  height = pool.times(edit self, lean_leg, spread_leg)
  offset = pool.scaled(edit self, Point { x: lean, y: height }, stretched)
  heading = Point {
    x: pool.ratio(edit self, run, gap, full_ratio),
    y: pool.ratio(edit self, rise, gap, full_ratio),
  }

  // Near a toggle, the height has a large error. A new pool leaves that on a symbol that x and y
  // share, so it drops out of whatever is measured along the links. But that mustn't take room from
  // the operands' terms.
  new_pool = Pool { since: @next_symbol }
  shared = new_pool.place(edit self, first, second, heading, offset, side)
  if shared.x.tally.size < max_terms and shared.y.tally.size < max_terms { return shared }
  pool.place(edit self, first, second, heading, offset, side)
}

// Makes the value that a plane describes, with x's and y's pooled errors in its own. Every other
// method of a pool ends here.
simd fn Pool.step(self, edit space: Workspace, plane: Plane, x: Affine, y: Affine) -> Affine
    fails Refusal {
  proved require space.owns(x), space.owns(y)
  claim space.comes_after(old space)
  claim if succeeds { space.has_derived(old space, result, x, y) } else { fails :overflow }

  if not plane.has_finite_slopes() { return space.spanning(plane.values) }
  (of_x, of_y) = (x.noise().split_last(@since), y.noise().split_last(@since))
  carried = around(0.0, of_x.taken).scale(plane.a).add(around(0.0, of_y.taken).scale(plane.b))
  prove every symbol: Int {
    if x.on(symbol) == 0.0 and y.on(symbol) == 0.0 {
      plane.a * of_x.rest().on(symbol) + plane.b * of_y.rest().on(symbol) == 0.0
    }
  }

  space.combine(Plane { ..plane, offset: plane.offset.add(carried) }, of_x.rest(), of_y.rest())
}

// Starts from the middle of the pivots, and goes offset.x along the heading and offset.y to one
// side.
fn Pool.place(
  self,
  edit space: Workspace,
  first: Point,
  second: Point,
  heading: Point,
  offset: Point,
  side: Side,
) -> Point fails Refusal {
  proved require space.owns_point(first), space.owns_point(second)
  proved require space.owns_point(heading), space.owns_point(offset)
  claim space.comes_after(old space)
  claim succeeds or fails :overflow
  claim if succeeds {
    space.owns_point(result) and every symbol: Int {
      if symbol < old space.next_symbol and result.has(symbol) {
        first.has(symbol) or second.has(symbol) or heading.has(symbol) or offset.has(symbol)
      }
    }
  }

  turn = if side is :left { 1.0 } else { -1.0 }
  along = @scaled(edit space, heading, offset.x)
  across = @scaled(edit space, heading, offset.y)
  run = @sum(edit space, 1.0, along.x, -turn, across.y)
  rise = @sum(edit space, 1.0, along.y, turn, across.x)
  Point {
    x: @sum(edit space, 1.0, run, 1.0, @sum(edit space, 0.5, first.x, 0.5, second.x)),
    y: @sum(edit space, 1.0, rise, 1.0, @sum(edit space, 0.5, first.y, 0.5, second.y)),
  }
}

fn Pool.scaled(self, edit space: Workspace, at: Point, factor: Affine) -> Point fails Refusal {
  proved require space.owns_point(at), space.owns(factor)

  Point { x: @times(edit space, at.x, factor), y: @times(edit space, at.y, factor) }
}

const full_ratio = Interval(-1.0, 1.0)

// Returns part / whole, or refuses unless the part is always the smaller in size.
fn Pool.proper_ratio(self, edit space: Workspace, part: Affine, whole: Affine) -> Affine
    fails Refusal {
  proved require space.owns(part), space.owns(whole)
  claim space.comes_after(old space)
  claim if succeeds {
    space.has_derived(old space, result, part, whole)
  } else {
    fails :overflow or fails :cannot_assemble
  }

  // These are straight, so unlike the ratio they're as exact as their operands are.
  above = range_of(edit space.draft, -1.0, part, 1.0, whole).low()
  below = range_of(edit space.draft, 1.0, part, 1.0, whole).low()
  if not (whole.range.low() > 0.0 and above > 0.0 and below > 0.0) { fail :cannot_assemble }

  least = point(below).div(whole.range).sub(point(1.0))
  most = point(1.0).sub(point(above).div(whole.range))
  @ratio(edit space, part, whole, Interval(least.low(), most.high()))
}

// The whole has to be above zero, and the exact ratio within what's allowed.
simd fn Pool.ratio(
  self,
  edit space: Workspace,
  part: Affine,
  whole: Affine,
  allowed: Interval,
) -> Affine fails Refusal {
  proved require space.owns(part), space.owns(whole)
  claim space.comes_after(old space)
  claim if succeeds { space.has_derived(old space, result, part, whole) } else { fails :overflow }

  plane = planes.ratio(
    part.operand(),
    whole.operand(),
    (a, b) => range_of(edit space.draft, a, part, b, whole),
  )
  @step(edit space, Plane { ..plane, values: plane.values.intersect(allowed) }, part, whole)
}

simd fn Pool.distance(self, edit space: Workspace, x: Affine, y: Affine) -> Affine fails Refusal {
  proved require space.owns(x), space.owns(y)
  claim space.comes_after(old space)
  claim if succeeds { space.has_derived(old space, result, x, y) } else { fails :overflow }

  plane =
    planes.distance(x.operand(), y.operand(), (a, b) => range_of(edit space.draft, a, x, b, y))
  @step(edit space, plane, x, y)
}

simd fn Pool.sum(self, edit space: Workspace, a: F64, x: Affine, b: F64, y: Affine) -> Affine
    fails Refusal {
  proved require space.owns(x), space.owns(y)
  claim space.comes_after(old space)
  claim if succeeds { space.has_derived(old space, result, x, y) } else { fails :overflow }

  @step(edit space, planes.sum(a, x.operand(), b, y.operand()), x, y)
}

simd fn Pool.times(self, edit space: Workspace, x: Affine, y: Affine) -> Affine fails Refusal {
  proved require space.owns(x), space.owns(y)
  claim space.comes_after(old space)
  claim if succeeds { space.has_derived(old space, result, x, y) } else { fails :overflow }

  @step(edit space, planes.times(x.operand(), y.operand()), x, y)
}

simd fn Pool.semicircle(self, edit space: Workspace, x: Affine) -> Affine fails Refusal {
  proved require space.owns(x)
  claim space.comes_after(old space)
  claim if succeeds { space.has_derived(old space, result, x, x) } else { fails :overflow }

  @step(edit space, planes.of_line(curves.semicircle(x.range, x.center)), x, x)
}
