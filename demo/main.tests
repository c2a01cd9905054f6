import system { FakeLog, FakeStdout }

// One real bicycle's gap in plain floats, found by angles and not by coordinates.
fn plain_gap(size: Map<Part, F64>) -> (F64, F64) {
  (strut, stay, far) = (size[:strut], size[:chain_stay], size[:seat_stay])
  opening = ((strut * strut + stay * stay - far * far) / (2.0 * strut * stay)).acos()
  hook_angle = opening + size[:hinge_stop].to_radians()
  bracket_angle = size[:bracket_angle].to_radians()
  along = stay * hook_angle.cos() - size[:main_tube] - size[:bracket] * bracket_angle.cos()
  up = stay * hook_angle.sin() - size[:bracket] * bracket_angle.sin()
  (along * size[:saw_scale], up * size[:saw_scale])
}

test "the bounds hold every bicycle at the ends of its tolerances, and are nearly reached" {
  var space = Workspace(), gaps = List<(F64, F64)>()
  size = dimensions(edit space)
  gap = hook_from_catch(edit space, size)
  for corner in 0..(1 << Part.all.size) {
    gaps.push(plain_gap(Map.of(Part.all, part => {
      direction = if ((corner >> Int(part)) & 1) == 1 { 1.0 } else { -1.0 }
      (part, part.nominal + direction * part.tolerance)
    })))
  }

  for (bounds, real) in [
    (gap.x.bounds(), gaps.map(g => g.0)),
    (gap.y.bounds(), gaps.map(g => g.1)),
  ] {
    expect real.all(x => bounds.contains(x))
    expect real.any(x => x < bounds.low + 0.05) and real.any(x => x > bounds.high - 0.05)
  }
}

test "the demo prints the gap, and that the latch always meets" {
  var stdout = FakeStdout.new()
  code = with Console = edit stdout, Log = FakeLog.new() { main() }
  expect code == 0
  printed = stdout.out.utf8_lossy()
  expect printed.contains("Gap along the frame: -0.413 to 0.538 mm\n")
  expect printed.contains("Gap upward:          -0.591 to 0.695 mm\n")
  expect printed.contains("Distance to catch:   0.000 to 0.874 mm\n")
  expect printed.ends_with("With 1.5 mm of play, the latch always meets.\n")
}
