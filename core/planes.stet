// Planes that stand in for curved functions of two values, as lines do for functions of one.
import ./interval { Interval, product }

// For every x and y that it was made for, f(x, y) is in `values`, and equals
// a * (x - x's center) + b * (y - y's center) plus some number in `offset`.
pub data Plane { a: F64, b: F64, offset: Interval, values: Interval }

// What a plane needs to know of a value.
pub data Operand { center: F64, range: Interval }

// Where a plane should touch its function. A center can be outside its range, where the function
// may not even be defined.
pub inline fn Operand.anchor(self) -> F64 {
  if @range.contains(@center) { @center } else { @range.middle() }
}

// The plane for when there are no useful slopes.
pub inline fn level(values: Interval) -> Plane { Plane { a: 0.0, b: 0.0, offset: values, values } }

// The plane for a function that equals a * x + b * y plus some number in `rest`.
pub inline fn tilted(
  a: F64,
  x: Operand,
  b: F64,
  y: Operand,
  rest: Interval,
  values: Interval,
) -> Plane {
  Plane { a, b, offset: product(a, x.center).add(product(b, y.center)).add(rest), values }
}
