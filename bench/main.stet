// Times each operation on values of a few dozen terms and on full ones, and then a long chain that
// has to condense at every step. Angles, joints, and the smaller and the larger come last.
import affine { Affine, Point, Workspace }
import random { Rng }

const pool_size = 256
const calls_per_row = 250_000
const chain_rounds = 400_000
const angles_per_row = 1_000_000
const joints_per_row = 100_000
const extremes_per_row = 1_000_000

type Operation = add | mul | div | sqrt | sin
type Angle = asin | acos | direction
type Extreme = smaller | larger

// Returns values that each depend on `count` dimensions, drawn at random from `sources` of them.
fn pool(edit space: Workspace, edit rng: Rng, count: Size, sources: Size) -> List<Affine> {
  dimensions = List.filled_by(sources, _ => space.dimension(1.0, 1e-3))
  List.filled_by(pool_size, _ => {
    var sum = space.constant(1.0)
    for dimension in rng.sample(dimensions, count) {
      sum = space.add(sum, space.mul(dimension, space.constant(rng.float())))
    }

    space.condense(sum, affine.TermLimit(count))
  })
}

fn apply(edit space: Workspace, operation: Operation, x: Affine, y: Affine) -> Affine {
  match operation {
    :add => space.add(x, y)
    :mul => space.mul(x, y)
    :div => space.div(x, y)
    :sqrt => space.sqrt(x)
    :sin => space.sin(x)
  }
}

fn time_operations(count: Size, sources: Size) {
  var space = Workspace(), rng = random.new(1)
  values = pool(edit space, edit rng, count, sources)
  for operation in Operation.all {
    start = Clock.monotonic()
    var total = 0.0
    for _ in 0..calls_per_row {
      (i, j) = (rng.below(pool_size), rng.below(pool_size))
      total += apply(edit space, operation, values[i], values[j]).bounds().high
    }

    report("{operation.name}, {count} of {sources} symbols", calls_per_row, start, "sum {total}")
  }
}

// Each round is five operations, and draws the value back toward the pool's.
fn time_chain() {
  var space = Workspace(), rng = random.new(2)
  values = pool(edit space, edit rng, 36, 48)
  start = Clock.monotonic()
  var x = copy values[0]
  for _ in 0..chain_rounds {
    y = values[rng.below(pool_size)]
    x = space.add(space.sqrt(space.mul(x, y)), space.div(space.cos(x), y))
  }

  report("chain, {x.terms().size} terms", 5 * chain_rounds, start, x.bounds().to_fixed(4))
}

// Each angle is converted to degrees too.
fn time_angles(count: Size, sources: Size) {
  var space = Workspace(), rng = random.new(3)
  values = pool(edit space, edit rng, count, sources).map(x => space.mul(x, space.constant(0.02)))
  for angle in Angle.all {
    start = Clock.monotonic()
    var total = 0.0
    for _ in 0..angles_per_row {
      (i, j) = (rng.below(pool_size), rng.below(pool_size))
      radians = match angle {
        :asin => space.asin(values[i])
        :acos => space.acos(values[i])
        :direction => space.direction(values[i], values[j])
      }

      total += space.to_degrees(radians).bounds().high
    }

    report("{angle.name}, {count} of {sources} symbols", angles_per_row, start, "sum {total}")
  }
}

fn time_joints(count: Size, sources: Size) {
  var space = Workspace(), rng = random.new(4), total = 0.0
  values = pool(edit space, edit rng, count, sources)
  doubled = values.map(x => space.add(x, x))
  start = Clock.monotonic()
  for _ in 0..joints_per_row {
    first = Point { x: values[rng.below(pool_size)], y: values[rng.below(pool_size)] }
    second = Point { x: doubled[rng.below(pool_size)], y: doubled[rng.below(pool_size)] }
    link = doubled[rng.below(pool_size)]
    total += space.joint(first, second, link, link, :left).y.bounds().high
  }

  report("joint, {count} of {sources} symbols", joints_per_row, start, "sum {total}")
}

// The values are all centered on zero, so either of two can be the answer, which is the slow case.
fn time_extremes(count: Size, sources: Size) {
  var space = Workspace(), rng = random.new(5)
  values =
    pool(edit space, edit rng, count, sources).map(x => space.sub(x, space.constant(x.center)))
  for extreme in Extreme.all {
    start = Clock.monotonic()
    var total = 0.0
    for _ in 0..extremes_per_row {
      (i, j) = (rng.below(pool_size), rng.below(pool_size))
      found = match extreme {
        :smaller => space.smaller(values[i], values[j])
        :larger => space.larger(values[i], values[j])
      }

      total += found.bounds().high
    }

    report("{extreme.name}, {count} of {sources} symbols", extremes_per_row, start, "sum {total}")
  }
}

// Printing the answer keeps the compiler from dropping the work.
fn report(label: Str, calls: Int, start: MonotonicTime, answer: Str) {
  nanoseconds = (Clock.monotonic() - start).float_seconds() * 1e9 / F64(calls)
  Console.print("{label.pad_end(28)}{nanoseconds.to_fixed(0).pad_start(6)} ns each  ({answer})")
}

fn main() {
  start = Clock.monotonic()
  time_operations(count: 36, sources: 48)
  time_operations(count: 64, sources: 128)
  time_chain()
  calls = 2 * Operation.all.size * calls_per_row + 5 * chain_rounds
  Console.print("{calls.with_commas()} operations in {Clock.monotonic() - start}")

  time_angles(count: 36, sources: 48)
  time_joints(count: 36, sources: 48)
  time_extremes(count: 36, sources: 48)
  time_extremes(count: 64, sources: 128)
}
