# Reviews

## 2027-01-07, at 8f67622

**No bug found.** I tried these from a program that imports the package:
- Random chains of every call but `near`, `between` and `constant`, about 1.4 million values and 35,000
  joints in all, beside mpmath at several choices of the dimensions each. They had ordinary sizes, many
  ties, full values, and floats from the smallest to the largest. No exact answer was outside its
  bounds, no printed range was narrower than the bounds, and nothing panicked or was infinite.
- 40,000 joints of six independent parts, many within 1e-9 of straight or folded. Each was refused just
  when it should be. A 3-4-5 triangle and joints close to a toggle held their known answers.
- Swapping the values of `smaller` and `larger`, a clamp before `acos`, directions on each side of
  straight back, and README.md's examples. Copying a workspace or changing a center doesn't compile.
- Times for tied, rising, falling, huge and tiny terms. Only subnormal ones were much slower: with
  tolerances of 1e-315, a million of `smaller` would take 10 to 18 s.

### For the owner to decide
README.md or NOTES.md allows each of these, and the bounds hold in all of them. But the first four can
make a good design look bad, and the last can hide a tolerance.

1. **The nearest of several stops gets looser with each stop.** Put stops of 10 ± 0.125 on a bracket of
   300 ± 4, take `smaller` of them in turn, and subtract the bracket. The truth is always 9.875 to
   10.125. The low bound is 9.75 for two stops, 9.56 for four, 9.29 for eight and 8.89 for sixteen.
   README.md only shows two. With a bracket of 300 ± 0, every count gives the truth.
2. **A stop that's always the nearer may not come back unchanged.** One stop is that bracket, and the
   other is the bracket plus `between(0.1, 2)` times another `between(0.1, 2)`, which is at least 0.01.
   The smaller, less the bracket, is exactly 0, and prints "-1.80 to 1.24".
3. **A size taken with `larger` can dip below zero.** For x = 0.1 ± 0.3, `larger(x, neg(x))` prints
   "-0.067 to 0.401", and its root is refused. For 0 ± 1 it dips by 2e-16, and is refused too.
4. **A rigid triangle is refused if its hinge swings far.** One pivot is at the origin, the other is
   exactly 390 from it at 30° ± 20°, and both links are exactly 200. They always have 10 to spare, but
   `joint` fails with `cannot_assemble`. At ± 10° it's accepted.
5. **The term limit is reached well before README.md's "about 60 dimensions",** since each curved step
   takes a term too. Add up the reach of links of 100 ± 0.01, at 20° ± 2°, 21° ± 2° and so on. With 22
   links (44 dimensions), three lengths have a swing of 0, and with 30 links they all do. Add up 25
   values that are each the smaller of two 10 ± 0.125 (50 dimensions), and take each off again: the
   bounds are about ±1.9, where 21 of them leave 5e-15.

## 2027-01-07, at bf54715

**No bug found.** The code is the same as in the review above, so I tried what that one left out, again
from a program that imports the package:
- Random chains that start from `between`, `near` and `constant` too, with 2.3 million values and 46,000
  joints, beside mpmath. Each exact answer was inside its bounds, and agreed with its terms. Ranges
  printed at 0 to 15 places were never too narrow, nor needlessly wide.
- Half of those chains in six builds: plain, `--dev`, `--min`, `--no-avx512`, JavaScript and Wasm. They
  agreed to the last bit. I didn't try ARM, or an x86 without AVX2.
- How tight the answers are, in about 800 four-bar linkages with a common saw and bracket. None was
  refused, 99% of the bounds were within 11% of the true width, and the worst was 34% over. Every swing
  was within 3% of that width of what the true slope gives.
- Joints that build on joints, in a truss of links of 200 ± 0.1. It's within 4% after 20 joints, and
  loosens quickly past the term limit. A joint kept all 63 of its operands' terms, and one within 1e-8
  of straight kept its swings.
- Workspaces made in an importer's tasks, generated tests and simulations were all told apart. Copying
  one by `List.filled`, an array, `Frozen`, a constant or `Bytes` doesn't compile. An importer's
  `stet release` passes.

### For the owner to decide
The bounds hold in all of these, and none breaks a rule. The first can hide a tolerance, and the next
two can make a good design look bad. The five above still stand.

1. **The tighter of two opposite gaps shows no swing from what closes it.** A tongue sits 0 ± 0.2 off
   the middle of a slot, with 0.5 ± 0.05 of clearance. `smaller` of the clearance plus and minus that
   offset prints "0.24 to 0.56", which is right. But the offset swings it by 0 and the clearance by
   0.05, though the offset takes 0.2 off the gap. README.md warns of a swing of 0 at the top of a
   curve, and doesn't say that `smaller` and `larger` can give one.
2. **Measured from its bracket, the nearer of two stops can be beyond one of them.** On a bracket of
   300 ± 4, one stop is at 10 ± 0.01 and the other at `between(9.5, 20)`. The smaller, less the bracket,
   prints "9.48 to 10.50", though it can't pass 10.01. Likewise the larger of the bracket and the
   bracket plus 0 ± 1, less the bracket, prints "-0.51 to 1.01" for a true 0 to 1. With a bracket of
   300 ± 0, both give the truth.
3. **An arm that swings a quarter turn has no direction.** For an arm of 400 ± 0.5 at `between(0, 90)`
   degrees, `direction` of its tip fails with `no_direction`, though the tip is never near the origin.
   Up to 89° it's accepted.
4. **README.md doesn't give the ranges of `condense`'s limit (1 to 64) or `to_fixed`'s places (0 to
   15).** Their types do. A literal outside them doesn't compile, but a limit of 100 that's worked out
   at run time panics in the caller.
5. **A JavaScript build is about a hundred times slower.** An operation on 36 terms takes 13 to 15 µs
   there, so three million would take about 40 s. In Wasm it takes under 1 µs.

## What the owner decided
- A size no longer dips below zero. That's rule 12 in NOTES.md.
- These answers are accepted, and README.md gives each limit and what to do about it: the tongue's swing
  of 0, the term limit in a chain of links, the looseness of the nearest stop, and the ranges of
  `condense`'s limit and `to_fixed`'s places.
- Two refusals stay: the direction of an arm that swings from 0° to 90°, and the rigid triangle whose
  hinge swings ±20°.
- Not decided: a stop that's always the nearer but doesn't come back unchanged, and JavaScript's speed.
