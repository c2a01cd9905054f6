// A designer's sweep of a folding frame. It works a chain of links through to the latch at each
// position of the fold, and keeps the gap there.
//
//     sweep [POSITIONS]
import affine { Affine, Workspace }
import random { Rng }

// Every few links, one is the height of a braced triangle and not a plain tube.
const links_per_triangle = 5

data Triangle { base: Affine, near_side: Affine, far_side: Affine }

type Span = tube(Affine) | brace(Triangle)

// The hinge is in degrees, and turns by `travel` more as the frame goes from open to folded.
data Link { span: Span, hinge: Affine, travel: F64 }

data Frame { links: List<Link>, saw: Affine, catch_x: Affine, catch_y: Affine }

fn draw(edit rng: Rng, low: F64, high: F64) -> F64 { low + (high - low) * rng.float() }

fn draw_part(edit space: Workspace, edit rng: Rng, low: F64, high: F64) -> Affine {
  nominal = draw(edit rng, low, high)
  space.dimension(nominal, draw(edit rng, 0.05, 0.5))
}

fn draw_span(edit space: Workspace, edit rng: Rng, is_braced: Bool) -> Span {
  if not is_braced { return :tube(draw_part(edit space, edit rng, 50.0, 600.0)) }
  :brace(Triangle {
    base: draw_part(edit space, edit rng, 300.0, 450.0),
    near_side: draw_part(edit space, edit rng, 300.0, 450.0),
    far_side: draw_part(edit space, edit rng, 300.0, 450.0),
  })
}

fn draw_frame(edit space: Workspace, edit rng: Rng, link_count: Size) -> Frame {
  saw = space.dimension(1.0, 0.002)
  links = List.filled_by(link_count, i => Link {
    span: draw_span(edit space, edit rng, is_braced: (i + 1) % links_per_triangle == 0),
    hinge: draw_part(edit space, edit rng, -60.0, 60.0),
    travel: draw(edit rng, -90.0, 90.0),
  })

  catch_x = draw_part(edit space, edit rng, 50.0, 600.0)
  Frame { links, saw, catch_x, catch_y: draw_part(edit space, edit rng, 50.0, 600.0) }
}

// By the law of cosines.
fn height(edit space: Workspace, triangle: Triangle, saw: Affine) -> Affine {
  base = space.mul(triangle.base, saw)
  near_squared = space.square(space.mul(triangle.near_side, saw))
  far_squared = space.square(space.mul(triangle.far_side, saw))
  reach = space.sub(space.add(space.square(base), near_squared), far_squared)
  foot = space.div(reach, space.add(base, base))
  space.sqrt(space.sub(near_squared, space.square(foot)))
}

// Returns how far the end of the chain is from the catch. The fold goes from 0 to 1.
fn gap_at(edit space: Workspace, frame: Frame, fold: F64) -> Affine {
  var degrees = space.constant(0.0), x = space.neg(frame.catch_x), y = space.neg(frame.catch_y)
  for link in frame.links {
    length = match link.span {
      :tube(tube) => space.mul(tube, frame.saw)
      :brace(triangle) => height(edit space, triangle, frame.saw)
    }

    degrees = space.add(degrees, space.add(link.hinge, space.constant(link.travel * fold)))
    heading = space.to_radians(degrees)
    x = space.add(x, space.mul(length, space.cos(heading)))
    y = space.add(y, space.mul(length, space.sin(heading)))
  }

  space.sqrt(space.add(space.square(x), space.square(y)))
}

fn sweep(link_count: Size, positions: Size) {
  var space = Workspace(), rng = random.new(link_count), gaps = List<Affine>(), total_width = 0.0
  frame = draw_frame(edit space, edit rng, link_count)
  for position in 0..positions {
    gap = gap_at(edit space, frame, F64(position) / F64(positions))
    bounds = gap.bounds()
    total_width += bounds.high - bounds.low
    gaps.push(gap)
  }

  closest = gaps.min_by(gap => gap.center) else return
  Console.print("{link_count} links: the closest gap is {closest} mm")
  Console.print("  The saw moves it by {closest.swing_from(frame.saw)} mm")
  Console.print("  The widths of all {gaps.size} gaps add up to {total_width} mm")
}

fn main() {
  positions = match Env.args() {
    [count] => Size.of(count.to_int() else -1) else panic("POSITIONS has to be a count")
    else => 20_000
  }

  for link_count in [12, 16, 20] { sweep(link_count, positions) }
}
