// Closes a loop of links, by finding where two of them meet.
part of affine

pub data Point { x: Affine, y: Affine }

// As seen from the first pivot looking at the second, with x to the right and y up.
pub type Side = left | right

pub spec fn Workspace.owns_point(self, at: Point) -> Bool { @owns(at.x) and @owns(at.y) }

// Returns the point where two links meet, given each one's pivot and length. It's refused with
// `cannot_assemble` unless they meet, to one side of the pivots, for every choice of dimensions.
pub fn Workspace.joint(
  edit self,
  first: Point,
  second: Point,
  first_link: Affine,
  second_link: Affine,
  side: Side,
) -> Point fails Refusal {
  @check_owns(first.x)
  @check_owns(first.y)
  @check_owns(second.x)
  @check_owns(second.y)
  @check_owns(first_link)
  @check_owns(second_link)
  if first_link.range.low() <= 0.0 or second_link.range.low() <= 0.0 { fail :cannot_assemble }

  // These five are all halved, so that only the gap can overflow, and then no links could span it.
  run = @sum(-0.5, first.x, 0.5, second.x)
  rise = @sum(-0.5, first.y, 0.5, second.y)
  gap = @distance(run, rise) catch :overflow { fail :cannot_assemble }
  stretched = @sum(0.5, first_link, 0.5, second_link)
  folded = @sum(0.5, first_link, -0.5, second_link)

  // The links meet just if |folded| < gap < stretched. These two ratios give the triangle's shape,
  // so an error in its scale has dropped out before anything steep is approximated.
  lean = @proper_ratio(folded, gap)
  spread = @proper_ratio(gap, stretched)

  // By the law of cosines, the joint is this far along and across from the middle of the pivots.
  along = @times(stretched, lean)
  across = @times(stretched, @times(@semicircle(lean), @semicircle(spread)))
  heading = Point { x: @ratio(run, gap, full_ratio), y: @ratio(rise, gap, full_ratio) }

  turn = if side is :left { 1.0 } else { -1.0 }
  x = @sum(1.0, @times(along, heading.x), -turn, @times(across, heading.y))
  y = @sum(1.0, @times(along, heading.y), turn, @times(across, heading.x))
  Point {
    x: @sum(1.0, x, 1.0, @sum(0.5, first.x, 0.5, second.x)),
    y: @sum(1.0, y, 1.0, @sum(0.5, first.y, 0.5, second.y)),
  }
}

const full_ratio = Interval(-1.0, 1.0)

// Returns part / whole, or refuses unless the part is always the smaller in size.
fn Workspace.proper_ratio(edit self, part: Affine, whole: Affine) -> Affine fails Refusal {
  // These are straight, so unlike the ratio they're as exact as their operands are.
  above = range_of(edit @draft, -1.0, part, 1.0, whole).low()
  below = range_of(edit @draft, 1.0, part, 1.0, whole).low()
  if not (whole.range.low() > 0.0 and above > 0.0 and below > 0.0) { fail :cannot_assemble }

  least = point(below).div(whole.range).sub(point(1.0))
  most = point(1.0).sub(point(above).div(whole.range))
  @ratio(part, whole, Interval(least.low(), most.high()))
}

// The whole has to be above zero, and the exact ratio within the limits.
simd fn Workspace.ratio(edit self, part: Affine, whole: Affine, limits: Interval) -> Affine
    fails Refusal {
  plane = planes.ratio(
    part.operand(),
    whole.operand(),
    (a, b) => range_of(edit @draft, a, part, b, whole),
  )
  @step(part, whole, Plane { ..plane, values: plane.values.intersect(limits) })
}

simd fn Workspace.distance(edit self, x: Affine, y: Affine) -> Affine fails Refusal {
  plane = planes.distance(x.operand(), y.operand(), (a, b) => range_of(edit @draft, a, x, b, y))
  @step(x, y, plane)
}

simd fn Workspace.sum(edit self, a: F64, x: Affine, b: F64, y: Affine) -> Affine fails Refusal {
  @step(x, y, planes.sum(a, x.operand(), b, y.operand()))
}

simd fn Workspace.times(edit self, x: Affine, y: Affine) -> Affine fails Refusal {
  @step(x, y, planes.times(x.operand(), y.operand()))
}

simd fn Workspace.semicircle(edit self, x: Affine) -> Affine fails Refusal {
  @step(x, x, planes.of_line(curves.semicircle(x.range, x.center)))
}

simd fn Workspace.step(edit self, x: Affine, y: Affine, plane: Plane) -> Affine fails Refusal {
  if not plane.a.is_finite() or not plane.b.is_finite() { return @spanning(plane.values) }
  @combine(plane.a, x.noise(), plane.b, y.noise(), plane.offset, plane.values)
}
