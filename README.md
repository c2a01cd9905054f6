# affine

Will the latch still meet when every tube and hinge of a folding bicycle is slightly off? This
package has a number type that bounds the answer. A value is a center plus a sparse sum of shared
noise symbols, so errors with a common source cancel, where plain intervals would add them up.

Add it to your program with `stet add DIR bikes/affine`, and write `may use Random` on an indented
line below its entry in package.stet. It only uses that to give each workspace an id.

```stet
import bikes/affine { Workspace }

fn main() {
  var space = Workspace()

  // Two arms are cut on one jig, and each hangs from a hinge of its own.
  arm = space.dimension(400.0, 0.5)
  left = space.to_radians(space.dimension(30.0, 0.05))
  right = space.to_radians(space.dimension(30.0, 0.05))

  left_drop = space.mul(arm, space.sin(left))
  right_drop = space.mul(arm, space.sin(right))
  Console.print(left_drop.bounds().to_fixed(2))  // 199.44 to 200.56

  // The jig's error cancels, which leaves the hinges'.
  Console.print(space.sub(left_drop, right_drop).bounds().to_fixed(2))  // -0.61 to 0.61
}
```

demo/main.stet is a whole linkage: a rear triangle that folds under the frame and hooks into a catch.
It prints the gap, and how much each tolerance adds to it.

    stet build demo/main.stet -o tmp/demo && tmp/demo

## A closed loop

In a four-bar linkage, a crank drives a rocker through a coupler. `joint` finds where those two meet,
and `direction` gives the angle at which the rocker stands.

```stet
import bikes/affine { Point, Workspace }

fn main() {
  var space = Workspace()

  // One saw cuts all four bars.
  saw = space.dimension(1.0, 0.002)
  crank = space.mul(space.dimension(60.0, 0.05), saw)
  coupler = space.mul(space.dimension(200.0, 0.1), saw)
  rocker = space.mul(space.dimension(150.0, 0.1), saw)
  frame = space.mul(space.dimension(180.0, 0.1), saw)

  // The crank turns about the origin, and the rocker about its foot.
  turn = space.to_radians(space.dimension(120.0, 0.1))
  tip = Point { x: space.mul(crank, space.cos(turn)), y: space.mul(crank, space.sin(turn)) }
  foot = Point { x: frame, y: space.constant(0.0) }

  // This fails with `cannot_assemble` unless the parts always go together.
  joint = space.joint(tip, foot, coupler, rocker, :left)
  angle = space.to_degrees(space.direction(space.sub(joint.x, foot.x), space.sub(joint.y, foot.y)))
  Console.print(angle.bounds().to_fixed(2))  // 102.81 to 103.07

  // The saw changes the linkage's size, and not its shape.
  Console.print(angle.swing_from(saw).to_fixed(3))  // 0.000
}
```

**Two directions on each side of straight back can differ by a whole turn.** A direction is from -π to
π, unless x's bounds are wholly below zero and y's include zero. Then it's from 0 to 2π, so that its
bounds stay narrow. With x = -400 ± 0.5, it's 179.85° to 180.15° for y = 0 ± 1, and -179.86° to
-179.56° for y = -2 ± 1. Those are less than a degree apart, but subtracting them gives about 360°.

## The nearer of two stops

```stet
import bikes/affine { Workspace }

fn main() {
  var space = Workspace()
  bracket = space.dimension(300.0, 4.0)
  first = space.add(bracket, space.dimension(10.0, 0.125))
  second = space.add(bracket, space.dimension(12.0, 0.125))

  // The first stop is always the nearer, wherever the bracket is.
  rest = space.smaller(first, second)
  Console.print(space.sub(rest, bracket).bounds().to_fixed(2))  // 9.87 to 10.13

  // Either of these two can be.
  twin = space.add(bracket, space.dimension(10.0, 0.125))
  either = space.smaller(first, twin)
  Console.print(space.sub(either, bracket).bounds().to_fixed(2))  // 9.74 to 10.13
}
```

If their bounds or their terms show that one value is always the answer, `smaller` and `larger` return
it unchanged. **If either can be the answer, you get a new value that covers both.** It keeps what the
two have in common, so the bracket still drops out, and has a share of each one's other terms. It's an
approximation, so what you work out from it can be loose: the last answer above is truly 9.875 to
10.125.

**That looseness grows with each stop.** For eight such stops, the nearest less the bracket prints
"9.29 to 10.13", and for sixteen "8.89 to 10.13". It can even reach beyond a stop: with one at
10 ± 0.01 and one from 9.5 to 20, it reaches 10.50. **So measure each stop from the bracket first, and
then take the smaller.** That gives the truth in all of these, apart from rounding:

```stet
import bikes/affine { Workspace }

fn main() {
  var space = Workspace()
  bracket = space.dimension(300.0, 4.0)
  stops = List.filled_by(8, _ => space.add(bracket, space.dimension(10.0, 0.125)))

  var nearest = space.sub(stops[0], bracket)
  for stop in stops[1..] { nearest = space.smaller(nearest, space.sub(stop, bracket)) }
  Console.print(nearest.bounds().to_fixed(2))  // 9.87 to 10.13
}
```

**Where either can be the answer, a swing can be too small, or 0. So ask each of the two values for
its swings as well.** A tolerance that pulls the two opposite ways cancels in their shares:

```stet
import bikes/affine { Workspace }

fn main() {
  var space = Workspace()

  // A tongue sits off the middle of its slot, with a gap on each side.
  offset = space.dimension(0.0, 0.2)
  clearance = space.dimension(0.5, 0.05)
  (left, right) = (space.add(clearance, offset), space.sub(clearance, offset))
  tighter = space.smaller(left, right)
  Console.print(tighter.bounds().to_fixed(2))  // 0.24 to 0.56

  // The offset takes up to 0.2 off the tighter gap, but only the two gaps' own swings show that.
  Console.print(tighter.swing_from(offset).to_fixed(2))  // 0.00
  Console.print(left.swing_from(offset).to_fixed(2))  // 0.20
  Console.print(right.swing_from(offset).to_fixed(2))  // 0.20
}
```

## A misalignment's size

A value's size is the larger of it and its negation. That never has a bound below zero, so you can
take its root. Nor does the smaller of the two have one above zero.

```stet
import bikes/affine { Workspace }

fn main() {
  var space = Workspace()
  misalignment = space.dimension(0.1, 0.3)
  size = space.larger(misalignment, space.neg(misalignment))
  Console.print(size.bounds().to_fixed(3))  // 0.000 to 0.401
  Console.print(space.sqrt(size).bounds().to_fixed(3))  // 0.000 to 0.633
}
```

That goes for any value, unless its terms are about to overflow, which takes a sum of about 9e307.
**Get the negation from `neg`.** If `a` and `b` share a dimension, `sub(a, b)` and `sub(b, a)` each
carry a rounding error of their own, and the larger of those two can dip well below zero.

## Calls

| On a `Workspace` | What it gives |
|-|-|
| `dimension(nominal, tolerance)`, `between(low, high)` | A value whose error is independent of every other |
| `constant(x)` | Exactly that float |
| `near(x)` | A value that covers a number that no float holds, such as 0.1 or pi |
| `add`, `sub`, `neg`, `mul`, `div` | Arithmetic |
| `square`, `sqrt` | Unlike `mul(x, x)`, `square(x)` is never negative, so you can take its root |
| `sin`, `cos`, `to_radians` | Angles, in radians |
| `asin`, `acos` | Radians, from -π/2 to π/2 and from 0 to π |
| `direction(x, y)` | A point's angle in radians, anticlockwise from the x axis. Note that x comes first |
| `to_degrees` | An angle in degrees, allowing for π not being a float |
| `joint(first, second, first_link, second_link, side)` | The `Point` where links from two pivots meet. The side is `:left` or `:right`, looking from the first pivot at the second, with x to the right and y up |
| `smaller(x, y)`, `larger(x, y)` | The smaller or the larger, by sign. Their only refusal is `wrong_workspace` |
| `condense(x, limit)` | x with at most that many terms. The limit is from 1 to 64 |

| On an `Affine` | What it gives |
|-|-|
| `bounds()` | `low` and `high`. Print them together, whole or with their `to_fixed(places)`, which both round outward. The places are from 0 to 15 |
| `swing_from(dimension)` | An estimate of how far that tolerance moves the value. See below for when it's 0 |
| `center`, `terms()` | The center, which needn't be the nominal answer, and each symbol with its coefficient |

A call fails with a `Refusal` if a divisor's bounds include zero, a root's dip below it, an argument
isn't finite, a tolerance is negative, limits are reversed, the result's bounds overflow, or a value
came from another workspace. Angles and joints have three more:
- `outside_domain`, if the bounds of an arcsine's or an arccosine's operand go below -1 or above 1.
- `no_direction`, if the bounds of both x and y include zero.
- `cannot_assemble`, if for any choice of dimensions a length is zero or less, the pivots coincide, or
  they're further apart than the lengths' sum or closer than their difference. A linkage that only
  just goes together may be refused too, and the wider its tolerances, the more slack it may need.

**A limit outside 1 to 64, or places outside 0 to 15, isn't a `Refusal`.** As a literal it doesn't
compile, and if it's worked out at run time, your program panics. So check such a number first, with
`affine.TermLimit.of(limit)` or `affine.Places.of(places)`, which give none if it's out of range. No
value has more than 64 terms, so for a higher limit, pass `min(limit, affine.max_terms)`. For more than
15 places, print the bounds whole.

Arguments are the exact floats that they are, in `dimension` and `between` as in `constant`, and not
the decimals on the drawing. So a fit that just touches on the drawing may come out a hair to either
side of zero: `dimension(0.4, 0.1)` less `constant(0.3)` clears it by 3e-17, and dividing by that is
accepted. Where that matters, `near` covers the drawing's decimals. Take `near(0.4)` plus `near(0.1)`
times `dimension(0.0, 1.0)`, less `near(0.3)`, and dividing by it is refused.

**A value has room for 64 terms, and dimensions aren't all that use them up.** Each step that rounds or
approximates adds one too: a sine, a cosine, a product, a quotient, a square, a root, an angle, a
joint, or a new value from `smaller` or `larger`. Past 64, the smallest are condensed. The bounds still
hold, but those errors stop cancelling, and those dimensions' swings are 0. Rounding is tiny and goes
first, but an approximation can outweigh a tight tolerance.
- **A stack of spacers has room for about 60.** Add up 60 of 10 ± 0.05 and take each off again, and the
  bounds are within 1e-9 of zero. With 65 spacers they're about ±6.5.
- **A chain has room for about 21 links,** which is 42 dimensions, since a link's cosine takes a term
  beside its length and its angle. Add up the reach of links of 100 ± 0.01, at 20° ± 2°, 21° ± 2° and so
  on. With 21 links, every length swings it. With 22, three have a swing of 0, and with 30 they all do.
  Other chains can have less room, as when each angle is measured from the link before.

Past those limits, ask each link, or each shorter run of them, for its swings before you add them up.
And where errors should cancel, subtract those parts before you add the rest.

A swing of 0 doesn't show that a tolerance is harmless. `swing_from` only sees the dimension's own
term, and there's none once it has been condensed, or at the top of a curve: a 400 mm arm at 0 ± 5°
loses up to 1.5 mm of reach, which the bounds include and the swing doesn't. It can also be 0 for the
smaller or the larger of two values, as for the tongue above, and for a size.

## Workspaces

Use one workspace for all the values of a calculation. Every call that takes a value, `swing_from`
included, refuses one from another workspace with `wrong_workspace`.

Workspaces are told apart by an id that `Workspace()` draws at random. The chance that two draw the
same one is 1 in 2^63 - 1, or about 1 in 9 × 10^18. Among a million workspaces, the chance that any
two do is about 1 in 18 million, and it only matters if the values of those two then meet.

No call takes an id, and seeding Random doesn't choose one. Under a provider that keeps state,
`Workspace()` doesn't compile, and under one that always gives the same answer it panics. So make
your workspaces outside that `with`. You can still use them inside it.

The package has to trust what answers Random from outside the program's own state: a fake in a .tests
file, a host in another language, or a provider that makes its answers from the clock, a file or the
real Random. If one of those gives two workspaces the same id, their errors can cancel.

## How it works

- **Approximations.** A root or a reciprocal follows the line with the least error. Products, squares,
  sines and cosines follow their tangents. What the line misses goes into a term on a fresh symbol.
  Arcsines and arccosines go parallel to their chords, and a direction follows its tangent plane.
- **A joint** is worked out from the ratios of its triangle's sides, so that an error of scale drops
  out first. Its steps pool their errors, which leaves room for 63 of its operands' terms.
- **Rounding.** Centers and ranges are rounded outward to the very next float, and the terms' rounding
  is bounded and goes into the same fresh term. Sine and cosine rely on the standard library's being
  within one unit in the last place, and allow for two. Angles rely on its `atan2` being within two,
  and allow for four.
- **The term limit** is 64. Beyond that, the smallest terms go into the fresh one too, whether
  they're dimensions or earlier fresh terms. A value holds its terms in place, and takes 1,088 bytes.
- **Bounds.** Each value also carries a plain interval, and reports the overlap of the two ranges.
  That keeps wide tolerances from running away.

## Speed

bench/sweep.stet works frames of 12, 16 and 20 links through 20,000 positions each. Its ten million
operations take about 2.3 seconds on one core of a Xeon server with AVX-512.

    stet build bench/sweep.stet -o tmp/sweep && tmp/sweep

bench/main.stet times each operation. One takes 0.1 to 0.35 µs on values of 36 terms, and up to 0.9 µs
on full ones that need condensing. On values of 36 terms, an angle in degrees takes 0.7 to 1.5 µs, and
a joint about 12 µs. `smaller` and `larger` take up to about 1.1 µs, or 2.7 µs on full values.

Terms are merged eight at a time, by shuffles that AVX2 has to piece together. With only AVX2, the
sweep takes about 1.6 times as long, and merging two long values two or three times as long.

## What's proved, and what's tested

**That the exact answer is inside the bounds is only tested,** since the prover can't compare a float
with a real number. What it follows is the terms: which symbols a result has, and with what coefficients.

Proved, for calls that return:
- **No correlation is invented with an unrelated value.** A result has terms only on its operands'
  symbols, and on fresh ones that no earlier value has. So a value that shares no symbol with the
  operands shares none with the result. proved.stet says that of every call.
- **The terms that a result keeps are combined symbol by symbol.** In a sum or a difference, a symbol's
  coefficient is the rounded sum or difference of its two, so `sub(x, x)` has none of x's symbols. In a
  negation it changes sign, and in a product each operand's is multiplied by the other's center. Other
  arithmetic, and each angle, multiplies all of an operand's coefficients by one slope.
- **`condense` meets its limit,** accepts any value of its workspace, and leaves its bounds exactly as
  they were. The terms that it keeps are unchanged. They're the largest, and the newest of any that
  tie. This relies on the check of the cutoff, below.
- Given values of its own workspace, `div` fails with `division_by_zero` exactly when the divisor's
  bounds include zero, and `sqrt` with `negative_root` exactly when its operand's dip below it.
- Likewise, `asin` and `acos` fail with `outside_domain`, and `direction` with `no_direction`, exactly
  as listed above. An arccosine's low bound is never below zero.
- `joint` only fails with `wrong_workspace`, `cannot_assemble` or `overflow`. It refuses a length whose
  bounds reach zero. Which other linkages it refuses is only tested.
- `smaller` and `larger` accept any two values of their workspace, however large. If one's bounds are
  wholly below the other's, they return the right one of the two, unchanged, except that a size's
  bounds are cut at zero.
- If two values' centers and terms are exactly opposite, the larger has no bound below zero, and the
  smaller none above it. That `neg` gives such a value is only tested.
- A workspace never refuses one of its own values as another's. It always refuses a value with another
  id, and `swing_from` refuses two values whose ids differ. That two workspaces' ids differ is only
  tested.
- Bounds and centers are never NaN or infinite. A value has at most 64 terms, its symbols rise, and no
  coefficient is zero or NaN.
- `constant` and `between` have exactly the bounds that they're given, and `near`'s are on each side
  of its float. `dimension`'s hold the floats nominal ± tolerance, if both are at most 1e50 in size.
  Each refuses the bad arguments that are listed above.
- The standard library's quick sine and cosine only get angles for which it promises their accuracy.
  That promise is assumed, and tested at the floats that come closest to a multiple of pi / 2.
- No index, size or shift is out of range, and no integer overflows but the count of symbols, after 2^63.
- No call that makes an `Affine` or a `Point` allocates.

Checked on every call, and a panic if it's ever false:
- **A bound's low is at most its high.**
- The search for the smallest terms gave a cutoff that leaves the right number of them.
- Random gave `Workspace()` two different answers in a row.

Only tested:
- **The exact answer is inside the bounds.** Random chains of operations run beside big-number
  arithmetic, from the smallest floats to the largest, and so does every pair of 60 extreme ranges.
  After each step, one setting of the symbols still has to give every value's exact answer. The
  allowances for rounding are also tried at their worst cases.
- **Errors with a common source cancel in the bounds, and by the right amount.** The proofs would let a
  result give up its operands' terms, or have bounds that ignore them. Nor do they say how large a slope
  is, what coefficients a joint or a new value from `smaller` or `larger` has, or which errors a joint's
  x and y share.
- **If a joint is given, its links meet there, on the side that was asked for.** Random linkages, many
  of them all but straight or folded, run beside big-number arithmetic. With six independent parts, a
  joint is refused just when some choice of them wouldn't go together, apart from rounding.
- Arcsines, arccosines and directions never overflow. Apart from rounding, their bounds are no wider
  than the true function's over their operands' bounds. The library's `atan2` is as close as they assume.
- Where two values' bounds touch or overlap, `smaller` and `larger` return one unchanged if it's shown
  to be always the answer, apart from that cut at zero. A bracket that both have drops out, within the
  term limit. Swapping the two doesn't change the answer's bounds.
- **The larger of any value and its `neg` has a root,** unless its terms are about to overflow. The
  random chains take sizes, some of them of values that all but touch zero.
- Each workspace gets its own id, of 63 random bits, so values from two are never combined. The
  compiler keeps an id from being built or copied, and test/chosen_ids.sh tries seeded and fixed
  providers of Random from an importing program.
- The fresh term covers the terms that were condensed, so their range never shrinks. No more are
  condensed than the limit needs.
- Arithmetic on a workspace's own values succeeds, unless it's refused as above. It's only refused for
  overflow if its operands' bounds could overflow, or nearly. No coefficient is infinite.
- The tuned code gives the same centers, bounds, terms and refusals as the plain version in
  tests/plain, to the last bit. Its merging and its choice of terms are proved against models, as
  above, but its rounding and the order of its sums aren't. There's no plain version of `asin`,
  `acos`, `direction`, `to_degrees`, `joint`, `smaller` or `larger`.
- `swing_from` adds up the right terms, printed bounds are rounded outward, and the demo's hold at
  every corner of its tolerances.
- Millions of operations take seconds, as do a million angles, a million of `smaller` or `larger`, or a
  hundred thousand joints.
