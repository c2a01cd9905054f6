# Notes

## Open questions about the spec
None.

## Rules that must always hold
1. Whatever dimensions I pick within tolerance, the exact answer of every call is inside the reported
   bounds, and inside what's printed for them.
2. Errors cancel when they have a common source, and never when they don't.
3. Condensing never shrinks a value's range or invents a correlation, and it gives up the smallest
   terms first.
4. Dividing by a range that includes zero, or taking the root of one that dips below it, is refused.
5. I get finite bounds or a refusal, never a NaN or an infinity.
6. In a native build, a few million operations on values of a few dozen terms take seconds, with little
   allocation. So do a million angles, a million of `smaller` or `larger`, or a hundred thousand
   joints, with none.
7. A workspace refuses every value of another's, even a constant, and never refuses one of its own as
   another's.
8. If I'm given a joint, the links meet there, on the side that I asked for, for every choice of
   dimensions within tolerance.
9. `smaller` and `larger` give the same bounds in either order, apart from rounding. Where either value
   can be the answer, they give a new value that covers both, and a bracket that carries both stops
   still drops out when I measure from it.
10. The larger of a value and its negation is never below zero, so I can always take its root, and the
    smaller is never above zero. That goes for any value, unless its terms are about to overflow.

## Other rules
- **The last bits of a bound aren't promised.** A change may move them, so long as the bound stays
  outward and is no wider in any digit that a designer reads.
- **The reported bounds decide a refusal,** and they can be wider than the true range. So a divisor or
  a root that only just clears zero may be refused, though never the other way round. The direction of
  an arm that swings from 0° to 90° is refused too.
- **Links that can lie exactly in line with their pivots are refused,** since that joint is on neither
  side. Parts that were worked out from common dimensions may need more slack than independent ones:
  two links of 200 are refused if their pivots are 390 apart on a hinge that swings ±20°.
- **`wrong_workspace` comes before any other refusal,** as when another workspace's zero is the divisor,
  and `cannot_assemble` comes before `overflow`.
- **An angle, its degrees and a joint keep their operands' terms as a sine does,** within the same limit.
- **A result may give up its operands' terms, and keep just its range on one fresh symbol,** when:
  - Its error alone covers its range, as for the sine of a very wide angle. Because of rule 9, that
    doesn't apply to `smaller` and `larger`.
  - Its terms are about to overflow, or it's the smaller or the larger of two values that cross and
    can differ by more than a float holds.
  - It's a quotient whose divisor is above about 1e154 or below about 1e-154 in size, or whose
    dividend over the divisor's square is too large or small for a float.
  - It's a direction or a joint whose lengths are below about 1e-308.
- **Of terms that tie for smallest, the oldest is condensed first.** A bracket's term is condensed like
  any other, if its two stops cross and have 64 or more terms between them.
- **`smaller` and `larger` go by bounds, centers and terms alone.** If those show that one value is
  always the answer, it comes back unchanged even if the two can touch, apart from the cut at zero
  that rule 10 needs. If only what an earlier step rounded, approximated or condensed would show it,
  either counts as a possible answer. Likewise, two values are only each other's negation if their
  centers and terms are exactly opposite.
- **Two workspaces that draw the same id can't be told apart,** except that one refuses a value that the
  other made after handing out more symbols.
- **Users never have to mark the package `trusted`.** To keep them from choosing an id, it's enough to
  stop a seeded or a fixed provider of Random.
