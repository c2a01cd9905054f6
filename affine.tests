// How workspaces are told apart, which takes a look at their private ids. The tests of each call
// are in tests/, by subject.

test "another workspace's value is refused, since its symbols mean something else" {
  var ours = Workspace(), theirs = Workspace()
  tube = ours.dimension(100.0, 0.5)
  foreign = theirs.dimension(100.0, 0.5)
  expect ours.sub(tube, foreign) fails :wrong_workspace
  expect ours.add(foreign, tube) fails :wrong_workspace
  expect ours.mul(tube, foreign) fails :wrong_workspace
  expect ours.neg(foreign) fails :wrong_workspace
  expect ours.square(foreign) fails :wrong_workspace
  expect ours.div(tube, foreign) fails :wrong_workspace
  expect ours.sqrt(foreign) fails :wrong_workspace
  expect ours.sin(foreign) fails :wrong_workspace
  expect ours.cos(foreign) fails :wrong_workspace
  expect tube.swing_from(foreign) fails :wrong_workspace
  expect ours.condense(foreign, 1) fails :wrong_workspace
}

test "the tubes of two new workspaces are never combined, in either one or in either order" {
  var front = Workspace(), rear = Workspace()
  front_tube = front.dimension(100.0, 0.5)
  rear_tube = rear.dimension(100.0, 0.5)
  edit space = if each(true, false) { front } else { rear }
  (x, y) = each((front_tube, rear_tube), (rear_tube, front_tube))
  expect space.sub(x, y) fails :wrong_workspace
  expect space.add(x, y) fails :wrong_workspace
  expect space.mul(x, y) fails :wrong_workspace
  expect space.div(x, y) fails :wrong_workspace
  expect x.swing_from(y) fails :wrong_workspace
}

test "a much used workspace refuses a new one's value, and then works as before" {
  var ours = Workspace(), theirs = Workspace()
  for _ in 0..200 { _ = ours.dimension(10.0, 0.25) }
  foreign = theirs.dimension(4.0, 1.0)
  expect ours.neg(foreign) fails :wrong_workspace
  expect ours.square(foreign) fails :wrong_workspace
  expect ours.sqrt(foreign) fails :wrong_workspace
  expect ours.sin(foreign) fails :wrong_workspace
  expect ours.cos(foreign) fails :wrong_workspace
  expect ours.to_radians(foreign) fails :wrong_workspace
  expect ours.condense(foreign, 1) fails :wrong_workspace

  tube = ours.dimension(100.0, 0.5)
  other_tube = ours.dimension(100.0, 0.5)
  expect "{ours.sub(tube, other_tube)}" == "-1 to 1"
  expect "{ours.sub(tube, tube)}" == "0 to 0"
}

// Answers as Random may in a test with parameters.
type ZeroBelow {}

ZeroBelow is Random {
  fn below(self, _n: Int) -> Int { 0 }
  forward bytes
}

test "workspaces are told apart even if Random.below repeats itself" with Random = ZeroBelow {} {
  var ours = Workspace(), theirs = Workspace()
  expect ours.sub(ours.dimension(100.0, 0.5), theirs.dimension(100.0, 0.5)) fails :wrong_workspace
}

test "new workspaces don't share an id" {
  expect Set.of(List.filled_by(10_000, _ => Workspace().id.number)).size == 10_000
}

test "each of an id's 63 bits is set about half the time" {
  ids = List.filled_by(1000, _ => Workspace().id.number)
  for bit in 0..63 { expect 400 < ids.count(id => ((id >> bit) & 1) == 1) < 600 }
}

test "a value with symbols that a workspace has yet to hand out is refused, whatever its id" {
  var ours = Workspace(), theirs = Workspace()
  foreign = Affine { ..theirs.dimension(100.0, 0.5), workspace: ours.id.number }
  expect ours.square(foreign) fails :wrong_workspace
}
