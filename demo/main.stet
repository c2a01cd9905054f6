// Will the latch still meet when the bicycle is folded?
//
// This is a side view in millimetres, with the rear hinge at the origin and the main tube along x.
// The rear triangle swings under the frame until it hits a stop. A hook at its axle then has to
// drop into a catch, on a bracket that hangs from the main tube.
import affine { Affine, Point, Workspace }

// How far the hook can be from the middle of the catch, and still drop in.
const latch_play = 1.5

table Part      | label: Str               | nominal: F64 | tolerance: F64 {
  strut         | "hinge strut, mm"        | 240.0        | 0.05
  chain_stay    | "chain stay, mm"         | 425.0        | 0.05
  seat_stay     | "seat stay, mm"          | 375.0        | 0.05
  main_tube     | "main tube, mm"          | 370.0        | 0.05
  bracket       | "bracket, mm"            | 139.4        | 0.05
  hinge_stop    | "hinge stop, degrees"    | -80.0        | 0.05
  bracket_angle | "bracket angle, degrees" | -76.4        | 0.1
  saw_scale     | "saw's scale"            | 1.0          | 0.002
}

// Returns where the hook is, measured from the catch. `size` gives each part's dimension.
fn hook_from_catch(edit space: Workspace, size: Map<Part, Affine>) -> Point {
  // One saw cuts every tube, so they're all too long or all too short together.
  saw = size[:saw_scale]
  strut = space.mul(size[:strut], saw)
  chain_stay = space.mul(size[:chain_stay], saw)
  seat_stay = space.mul(size[:seat_stay], saw)
  main_tube = space.mul(size[:main_tube], saw)
  bracket = space.mul(size[:bracket], saw)

  hook = turned(edit space, apex(edit space, strut, chain_stay, seat_stay), size[:hinge_stop])
  tip = turned(edit space, Point { x: bracket, y: space.constant(0.0) }, size[:bracket_angle])
  Point { x: space.sub(hook.x, space.add(main_tube, tip.x)), y: space.sub(hook.y, tip.y) }
}

// Returns the top of a triangle whose base runs along x from the origin, by the law of cosines.
fn apex(edit space: Workspace, base: Affine, near_side: Affine, far_side: Affine) -> Point {
  near_squared = space.square(near_side)
  reach = space.sub(space.add(space.square(base), near_squared), space.square(far_side))
  x = space.div(reach, space.add(base, base))
  Point { x, y: space.sqrt(space.sub(near_squared, space.square(x))) }
}

// Turns a point anticlockwise about the origin.
fn turned(edit space: Workspace, point: Point, degrees: Affine) -> Point {
  angle = space.to_radians(degrees)
  (sin, cos) = (space.sin(angle), space.cos(angle))
  Point {
    x: space.sub(space.mul(point.x, cos), space.mul(point.y, sin)),
    y: space.add(space.mul(point.x, sin), space.mul(point.y, cos)),
  }
}

fn dimensions(edit space: Workspace) -> Map<Part, Affine> {
  Map.of(Part.all, part => (part, space.dimension(part.nominal, part.tolerance)))
}

fn main() {
  var space = Workspace()
  size = dimensions(edit space)
  gap = hook_from_catch(edit space, size)
  miss = space.sqrt(space.add(space.square(gap.x), space.square(gap.y))).bounds()

  Console.print("How far each tolerance moves the hook, in mm:")
  Console.print("{"along".pad_start(50)}{"up".pad_start(8)}")
  for part, dimension in size {
    drawing = "{part.nominal} ± {part.tolerance}"
    along = gap.x.swing_from(dimension).to_fixed(3).pad_start(8)
    up = gap.y.swing_from(dimension).to_fixed(3).pad_start(8)
    Console.print("  {part.label.pad_end(26)}{drawing.pad_end(14)}{along}{up}")
  }

  Console.print("")
  Console.print("Gap along the frame: {gap.x.bounds().to_fixed(3)} mm")
  Console.print("Gap upward:          {gap.y.bounds().to_fixed(3)} mm")
  Console.print("Distance to catch:   {miss.to_fixed(3)} mm")
  verdict = if miss.high <= latch_play { "always meets" } else { "may not meet" }
  Console.print("With {latch_play} mm of play, the latch {verdict}.")
}
