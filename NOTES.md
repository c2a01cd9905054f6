# Notes

## Open questions about the spec
None.

## Rules that must always hold
1. Whatever dimensions I pick within tolerance, the exact answer is inside the reported bounds, and
   inside what's printed for them. That goes for an angle, a joint, and the smaller or larger of two too.
2. Errors cancel when they have a common source, and never when they don't.
3. Condensing never shrinks a value's range or invents a correlation, and it gives up the smallest
   terms first.
4. Dividing by a range that includes zero, or taking the root of one that dips below it, is refused.
5. I get finite bounds or a refusal, never a NaN or an infinity.
6. A few million operations on values of a few dozen terms take seconds, with little allocation.
   So do a million angles, a million of `smaller` or `larger`, or a hundred thousand joints, with none.
7. Values from two workspaces are never combined into an answer. The call is refused.
8. A workspace never refuses one of its own values as another's.
9. If I'm given a joint, the links meet there, on the side that I asked for, for every choice of
   dimensions within tolerance.
10. A bracket that carries both stops still drops out when I measure the nearer or the further stop
    from it.
11. Swapping the two values of `smaller` or `larger` doesn't change the answer's bounds, apart from
    rounding.
12. The larger of a value and its negation is never below zero, so I can always take its root, and the
    smaller is never above zero. That goes for either order and for any value, unless its terms are
    about to overflow.
13. Where either value can be the smaller or the larger, the answer is a new value that covers both.

## Other rules
- The reported bounds decide a refusal. They can be wider than the true range, so a divisor or a root
  that only just clears zero may be refused, though never the other way round.
- The last bits of a bound aren't promised. A change may move them, so long as the bound stays outward
  and is no wider in any digit that a designer reads.
- If an operation's error alone covers its result's range, as for the sine of a very wide angle, the
  result keeps that range on one fresh symbol and gives up its other terms. So does one whose terms
  are about to overflow. `smaller` and `larger` only do so for overflow, because of rule 10.
- A quotient may give up its operands' terms if its divisor is above about 1e154 or below about
  1e-154 in size, or if the dividend over the divisor's square is too large or small for a float.
- Apart from rounding, an arcsine's, an arccosine's or a direction's bounds are no wider than the true
  function's range over its operands' bounds. Those three never overflow.
- An angle, its degrees and a joint keep their operands' terms as a sine does, within the same limit.
- A joint never fails with `division_by_zero` or `negative_root`.
- With six independent parts, a joint's refusal is exact, apart from rounding. Parts that were worked
  out from common dimensions may need more slack.
- Links that can lie exactly in line with their pivots are refused, since that joint is on neither side.
- `cannot_assemble` comes before `overflow`.
- A direction or a joint may give up its operands' terms if its lengths are below about 1e-308.
- `smaller` and `larger` return one of their two values unchanged if the bounds or the terms show that
  it's always the answer, even if the two can touch. If only what an earlier step rounded, approximated
  or condensed would show it, they're treated as if either could be the answer. Rule 12 comes first:
  if rounding left that value's bounds a hair past zero, they're cut there.
- Rule 12 knows a negation by its center and terms being exactly opposite, as `neg` makes them. Two
  values that were rounded or condensed separately, as `sub(a, b)` and `sub(b, a)` can be, aren't.
- If either could be the answer, and they can differ by more than a float holds, `smaller` and `larger`
  may give up their terms, as any result does whose terms are about to overflow.
- If either could be the answer, and they have 64 or more terms between them, the smallest are
  condensed as rule 3 says, even if a bracket's is one of those.
- When terms tie for smallest, the oldest is condensed first.
- A value from another workspace is refused even if it's a constant.
- A program that imports the package can't choose a workspace's id by a seeded or a fixed provider of
  Random. Stopping those is enough, and users mustn't have to mark the package `trusted`.
- `wrong_workspace` comes before any other refusal, as when another workspace's zero is the divisor.
- Two workspaces that happen to draw the same id can't be told apart, except that one refuses a value
  that the other made after handing out more symbols. The owner accepts that chance.
