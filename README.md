# affine

Will the latch still meet when every tube and hinge of a folding bicycle is slightly off? This package
gives a designer a number type that bounds the answer. You enter each dimension with its tolerance and
do the linkage's arithmetic, and the result's bounds hold the exact answer for any parts within
tolerance. Errors with a common source cancel, where plain intervals would add them up.

## Bounding a gap

Add the package to your program with `stet add DIR bikes/affine`, where DIR is this folder. Then write
`may use Random` on an indented line below its entry in package.stet. It only uses that to give each
workspace an id. Save this as src/main.stet, and run it with `stet run src/main.stet`.

```stet
import bikes/affine { Workspace }

fn main() {
  var space = Workspace()

  // Two arms are cut on one jig, and each hangs from a hinge of its own.
  arm = space.dimension(400.0, 0.5)
  left = space.to_radians(space.dimension(30.0, 0.05))
  right = space.to_radians(space.dimension(30.0, 0.05))

  left_drop = space.mul(arm, space.sin(left))
  right_drop = space.mul(arm, space.sin(right))
  Console.print(left_drop.bounds().to_fixed(2))  // 199.44 to 200.56

  // The jig's error cancels in the gap between them, which leaves the hinges' errors.
  gap = space.sub(left_drop, right_drop)
  Console.print(gap.bounds().to_fixed(2))  // -0.61 to 0.61
  Console.print(gap.swing_from(left).to_fixed(2))  // 0.30
}
```

demo/main.stet is a whole linkage, in which a rear triangle folds under the frame and hooks into a
catch. Run `stet run demo/main.stet` in this folder to see the gap, and what each tolerance adds to it.
For a closed loop, see the four-bar linkage at the end of tests/joints.tests.

## Calls

A `Workspace` makes values and does their arithmetic. Each value is an `Affine`, which is a center plus
a sum of *terms*. A term says how far one source of error moves the value, and has a *symbol* that
names that source.

| On a `Workspace` | What it gives |
|-|-|
| `dimension(nominal, tolerance)`, `between(low, high)` | A value whose error is independent of every other |
| `constant(x)` | Exactly that float |
| `near(x)` | A value that covers a number that no float holds, such as 0.1 or π |
| `add`, `sub`, `neg`, `mul`, `div` | Arithmetic |
| `square`, `sqrt` | A square or a root. Unlike `mul(x, x)`, `square(x)` is never negative |
| `sin`, `cos` | The sine or the cosine of an angle in radians |
| `asin`, `acos` | Radians, from -π/2 to π/2 and from 0 to π |
| `direction(x, y)` | A point's angle in radians, anticlockwise from the x axis. Note that x comes first |
| `to_radians`, `to_degrees` | The converted angle, allowing for π not being a float |
| `joint(first, second, first_link, second_link, side)` | The `Point { x, y }` where links from two pivots meet. The side is `:left` or `:right`, looking from the first pivot at the second, with x to the right and y up |
| `smaller(x, y)`, `larger(x, y)` | The smaller or the larger, by sign |
| `condense(x, limit)` | x with at most that many terms, from 1 to 64 |

| On an `Affine` | What it gives |
|-|-|
| `bounds()` | `low` and `high`. Print them together, whole or with their `to_fixed(places)`, since both of those round outward. The places are from 0 to 15 |
| `swing_from(dimension)` | Its *swing*, which is an estimate of how far that tolerance moves it |
| `center`, `terms()` | The center, which needn't be the nominal answer, and each symbol with its coefficient |

A call that can't give safe bounds fails with a `Refusal`.

| Refusal | When |
|-|-|
| `not_finite`, `negative_tolerance`, `reversed_limits` | An argument is NaN or infinite, a tolerance is negative, or `low` is above `high` |
| `division_by_zero` | The divisor's bounds include zero |
| `negative_root` | The bounds under a root dip below zero |
| `outside_domain` | The bounds given to `asin` or `acos` go below -1 or above 1 |
| `no_direction` | The bounds of both x and y include zero |
| `cannot_assemble` | For some choice of dimensions a length is zero or less, the pivots coincide, or they're further apart than the lengths' sum or closer than their difference |
| `overflow` | The result's bounds are too large for a float |
| `wrong_workspace` | A value came from another workspace. This is the only refusal of `smaller` and `larger` |

## What to watch for

### A swing of 0 doesn't show that a tolerance is harmless

A swing only counts the dimension's own term, which is missing in cases like these. The bounds still
hold in each.
- **The value is at the top of a curve.** A 400 mm arm at 0 ± 5° loses up to 1.5 mm of reach, which the
  bounds include and the swing doesn't.
- **The term was condensed,** because the value ran out of room. Ask each link, or each shorter run of
  them, for its swings before you add them up.
- **Either of two values can be the smaller or the larger,** as in a size. A tolerance that pulls them
  opposite ways then has too small a swing, or none, so ask each of the two for its swings as well. If a
  tongue sits 0 ± 0.2 off the middle of its slot, that swings each gap by 0.2, and the tighter gap by 0.

### A value has room for 64 terms

Each dimension takes a term, and so does each step that rounds or approximates: a sine, a cosine, a
product, a quotient, a square, a root, an angle, a joint, or a new value from `smaller` or `larger`.
Past 64, the smallest are *condensed* into one. The bounds still hold, but those errors stop cancelling,
so subtract the parts that should cancel before you add the rest. Rounding is tiny and goes first, but
an approximation can outweigh a tight tolerance.
- **A stack has room for about 60 spacers.** Add up 60 of 10 ± 0.05 and take each off again, and the
  bounds are within 1e-9 of zero. With 65, they're about ±6.5.
- **A chain has room for about 21 links,** since each has a length, an angle and a cosine. Add up the
  reach of links of 100 ± 0.01, at 20° ± 2°, 21° ± 2° and so on. With 22 links, three lengths lose their
  terms, and with 30 they all do. Other chains can have less room, as when each angle is measured from
  the link before.
- **A joint has room for 63 of its operands' terms.**

### The smaller or the larger of two can be loose

If their bounds or their terms show that one value is always the answer, it comes back unchanged.
Otherwise you get a new value that covers both, and keeps what they have in common, such as a bracket.
That's an approximation, and it gets looser with each stop.

Put stops of 10 ± 0.125 on a bracket of 300 ± 4, and measure the nearest from the bracket. The truth is
9.875 to 10.125, but the low bound is 9.74 for two stops, 9.29 for eight and 8.89 for sixteen. The answer
can even reach beyond a stop: with one at 10 ± 0.01 and one from 9.5 to 20, it reaches 10.50. **So
measure each stop from the bracket first, and then take the smaller.** That gives the truth in all of
these, apart from rounding.

**For a value's size, write `space.larger(x, space.neg(x))`.** It has no bound below zero, so you can
take its root, and the smaller of the two has none above zero. That holds unless x's terms are about to
overflow, at a sum of about 9e307. Always get the negation from `neg`. If `a` and `b` share a dimension,
`sub(a, b)` and `sub(b, a)` round separately, and the larger of those can dip well below zero.

### Directions and joints have edges

**Two directions on each side of straight back can differ by a whole turn.** A direction is from -π to
π, unless x's bounds are wholly below zero and y's include zero. Then it's from 0 to 2π, so that its
bounds stay narrow. With x = -400 ± 0.5, it's 179.85° to 180.15° for y = 0 ± 1, and -179.86° to
-179.56° for y = -2 ± 1, so subtracting them gives about 360°.

**A linkage that only just goes together may be refused.** The wider its tolerances are, the more slack
it may need.

### Arguments are floats, and not the decimals on the drawing

A fit that just touches on the drawing may come out a hair to either side of zero. For instance,
`dimension(0.4, 0.1)` less `constant(0.3)` clears it by 3e-17, and dividing by that is accepted. Where
that matters, use `near`. Dividing by `near(0.4)` plus `near(0.1)` times `dimension(0.0, 1.0)`, less
`near(0.3)`, is refused.

### A limit or a count of places that's out of range isn't a refusal

A limit outside 1 to 64, or places outside 0 to 15, doesn't compile as a literal, and panics if it's
worked out at run time. Check such a number first with `affine.TermLimit.of(limit)` or
`affine.Places.of(places)`, which give none if it's out of range. For a higher limit, pass
`min(limit, affine.max_terms)`. For more places, print the bounds whole.

### Use one workspace for a whole calculation

Every call that takes a value, `swing_from` included, refuses one from another workspace. They're told
apart by an id that `Workspace()` draws at random. The chance that two draw the same one is about 1 in
9 × 10^18, or 1 in 18 million for any two among a million, and it only matters if their values meet.

You can't choose an id. `Workspace()` doesn't compile under a provider of Random that keeps state, such
as a seeded one, and it panics under one that always gives the same answer. So make your workspaces
outside that `with`, and use them inside it.

The package has to trust any other source of Random: a fake in a .tests file, a host in another
language, or a provider that reads the clock, a file or the real Random. If one of those gives two
workspaces the same id, their errors can cancel.

## Speed

These times are for a native build from `stet build`, on one core of a Xeon with AVX-512. **JavaScript
is about a hundred times slower.** With only AVX2, the sweep below takes about 1.6 times as long, and
combining two long values takes two or three times as long.

| Call | On 36 terms | On 64 terms |
|-|-|-|
| Arithmetic, a sine or a cosine | 0.1 to 0.35 µs | Up to 0.9 µs |
| `smaller` or `larger` | Up to about 1.1 µs | Up to about 2.7 µs |
| `asin`, `acos` or `direction`, in degrees | 0.7 to 1.5 µs | |
| `joint` | About 12 µs | |

bench/main.stet measures those. bench/sweep.stet works three frames through 20,000 positions each, and
its ten million operations take about 2.3 seconds. A value takes 1,088 bytes.

    stet build bench/sweep.stet -o tmp/sweep && tmp/sweep

## How it works

Each curved step follows a straight line, which is a tangent or is parallel to a chord. What the line
misses goes into one new term, along with the step's rounding. Ranges are rounded outward to the very
next float. Each value also carries a plain interval, and reports the overlap of the two ranges, which
keeps wide tolerances from running away.

## What's proved, and what's only tested

**That the exact answer is inside the bounds is only tested,** since the prover can't compare a float
with a real number. Random chains of calls and random linkages run beside big-number arithmetic, from
the smallest floats to the largest. The bounds rely on the standard library's sine and cosine being
within one unit in the last place, and its `atan2` within two. They allow for twice that, and it's tested.

These are proved, for calls that return:
- A result never shares an error with an earlier value that shares none with its operands.
- The terms that a sum, a difference or a product keeps are combined source by source, so `sub(x, x)`
  has none of x's. Other arithmetic, and each angle, multiplies those that it keeps by one slope for
  each operand.
- `condense` meets its limit, leaves the bounds as they were, and keeps the largest terms unchanged.
- Within one workspace, bad arguments, divisors, roots, arcsines, arccosines and directions are refused
  exactly as listed, and an arccosine is never negative. A joint refuses a length whose bounds reach
  zero, and its only refusals are `cannot_assemble`, `overflow` and `wrong_workspace`.
- A workspace refuses every value with another id, and none of its own as another's.
- `smaller` and `larger` accept any two values of their workspace. If one's bounds are wholly below the
  other's, the right one comes back unchanged, except that a size's bounds are cut at zero. The larger
  of two exact opposites has no bound below zero, and the smaller has none above it.
- `constant` and `between` have just the bounds that they're given. `near`'s are on each side of its
  float, and `dimension`'s hold its two ends as floats, for numbers up to 1e50.
- Bounds are never NaN or infinite, and a value has at most 64 terms. No call that makes a value
  allocates, no index is out of range, and no integer overflows before 2^63 symbols have been used.

Three things are checked as the program runs, and it panics if one is ever false. A low bound is at most
its high one, the search for the smallest terms found them, and Random didn't repeat itself. The proof
of `condense` relies on the second.

These are only tested:
- Errors with a common source cancel in the bounds, and by the right amount. The proofs would let a
  result give up its terms.
- A joint's links meet there, on the side that was asked for. With six independent parts, it's refused
  just when some choice of them wouldn't go together, apart from rounding.
- Arcsines, arccosines and directions never overflow, and are no wider than the true function over their
  operands' bounds, apart from rounding. Arithmetic is only refused for overflow if its operands'
  bounds could overflow, or nearly.
- `smaller` and `larger` behave as described when the two values' bounds overlap, in either order, and
  `neg` gives an exact opposite.
- Condensing never shrinks the range that the terms cover, and takes no more of them than it has to.
- Each workspace gets its own id, which an importing program can't choose.
- Swings add up the right terms, printed bounds are rounded outward, and the demo's bounds hold at every
  corner of its tolerances.
- The tuned code agrees to the last bit with the plain version in tests/plain, which has no inverse
  angles, degrees, joints, `smaller` or `larger`. Millions of operations take seconds.
