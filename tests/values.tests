// Making a value, and reading one.
import affine { Refusal, Workspace }
import ./exact { Exact }
import ./helpers { span }

test "a dimension is bounded by its tolerance" {
  var space = Workspace()
  expect space.dimension(450.0, 0.25).bounds() == span(449.75, 450.25)
  expect space.between(0.1, 0.3).bounds() == span(0.1, 0.3)
  expect space.constant(0.1).bounds() == span(0.1, 0.1)
  expect space.dimension(3.0, 0.0).terms().is_empty()
}

test "near covers the decimal that a float only comes close to" {
  var space = Workspace()
  tenth = space.near(0.1).bounds()
  expect Exact(1.0).div(Exact(10.0)).is_within(tenth.low, tenth.high)
}

test "a number that makes no sense is refused" {
  var space = Workspace()
  bad = each(F64.nan(), F64.infinity(), -F64.infinity())
  expect space.constant(bad) fails :not_finite
  expect space.near(bad) fails :not_finite
  expect space.dimension(bad, 1.0) fails :not_finite
  expect space.dimension(1.0, bad) fails :not_finite
  expect space.between(bad, 1.0) fails :not_finite
  expect space.between(1.0, bad) fails :not_finite
  expect space.dimension(1.0, -0.1) fails :negative_tolerance
  expect space.between(2.0, 1.0) fails :reversed_limits
}

test "a value says how far each dimension moves it" {
  var space = Workspace()
  width = space.dimension(10.0, 0.5)
  height = space.dimension(-40.0, 0.25)
  area = space.mul(width, height)
  expect area.swing_from(width) == 20.0 and area.swing_from(height) == 2.5
  expect area.swing_from(space.dimension(1.0, 1.0)) == 0.0
}

test "a value prints as its bounds" {
  var space = Workspace()
  expect "{space.dimension(0.25, 0.25)}" == "0 to 0.5"
}

test "a printed fifteenth starts below 0.0666..." {
  var space = Workspace()
  fifteenth = space.div(space.constant(1.0), space.constant(15.0))
  expect "{fifteenth}" == "0.06666666666666666 to 0.06666666666666668"
}

test "a refusal says why" {
  expect "{Refusal.division_by_zero}" == "the divisor's range includes zero"
}
