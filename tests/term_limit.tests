// Values with too many terms, and what condensing them keeps.
import affine { Affine, Workspace, max_terms }
import ./helpers { add_all, span, spans, stack_up }

test "a long stack keeps its whole range, and its largest tolerance still cancels" {
  var space = Workspace()
  tube = space.dimension(500.0, 8.0)
  stack = stack_up(edit space, tube, 200, 10.0, 0.25)
  expect stack.terms().size == max_terms
  expect stack.bounds() == span(2500.0 - 58.0, 2500.0 + 58.0)
  expect spans(space.sub(stack, tube), 2000.0 - 50.0, 2000.0 + 50.0)
}

// Adds up spacers of 10 ± 0.05, and then takes each off in the same order.
fn stack_and_unstack(count: Size) -> Affine {
  var space = Workspace()
  spacers = List.filled_by(count, _ => space.dimension(10.0, 0.05))
  var stack = add_all(edit space, space.constant(0.0), spacers)
  for spacer in spacers { stack = space.sub(stack, spacer) }
  stack
}

test "sixty dimensions cancel, and with more the bounds still hold" {
  expect spans(stack_and_unstack(60), 0.0, 0.0, slack: 1e-9)
  expect spans(stack_and_unstack(65), 0.0, 0.0, slack: 6.51)
}

test "twenty-one links each swing their chain, and in a longer one each still swings its own reach" {
  var space = Workspace(), total = space.constant(0.0)
  (count, hidden) = each((21, 0), (22, 3), (30, 30))
  lengths = List.filled_by(count, _ => space.dimension(100.0, 0.01))
  for i, length in lengths {
    reach = space.mul(length, space.cos(space.to_radians(space.dimension(20.0 + F64(i), 2.0))))
    expect reach.swing_from(length) > 0.006
    total = space.add(total, reach)
  }

  expect lengths.count(length => total.swing_from(length) == 0.0) == hidden
  expect lengths.count(length => total.swing_from(length) > 0.007) == count - hidden
}

test "condensing keeps the bounds, and gives up the correlation of the smallest terms" {
  var space = Workspace()
  large = space.dimension(0.0, 8.0)
  small = space.dimension(0.0, 1.0)
  sum = space.add(space.add(small, large), space.dimension(0.0, 2.0))
  condensed = space.condense(sum, 2)
  expect condensed.terms().size == 2 and condensed.bounds() == sum.bounds()
  expect spans(space.sub(condensed, large), -3.0, 3.0)
  expect spans(space.sub(condensed, small), -12.0, 12.0)
  expect space.condense(sum, 3).terms() == sum.terms()
}

test "of terms that tie, condensing keeps the newest, whatever order they were added in" {
  var space = Workspace()
  parts = List.filled_by(3, _ => space.dimension(0.0, 1.0))
  condensed = space.condense(space.add(space.add(parts[2], parts[1]), parts[0]), 2)
  expect "{condensed}" == "-3 to 3"
  expect parts.map(part => condensed.swing_from(part)) == [0.0, 0.0, 1.0]
}

test "two values that are condensed don't become correlated" {
  var space = Workspace()
  a = space.dimension(0.0, 1.0)
  b = space.dimension(0.0, 1.0)
  sum = space.condense(space.add(a, b), 1)
  difference = space.condense(space.sub(a, b), 1)
  expect spans(space.sub(sum, difference), -4.0, 4.0)
}
