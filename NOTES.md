# Notes

## Open questions about the spec
- **Is it enough to stop seeded and fixed providers of Random?** A fake in a .tests file, a host in
  another language, or a provider that makes its answers from outside input can still repeat an id.
  A package that's only granted Random can't tell those from the system. A private port with a default
  would go around a program's providers, but every user would have to mark the package `trusted`,
  which gives it all of their program's rights.
- **Is 0.1 the decimal or the float?** Arguments are taken as the exact floats that they are.
  Widening each one would make a range such as 1 ± 1 dip below zero and lose its square root. For a
  number that no float holds, such as 0.1 or pi, `near` gives a value that covers it. It can decide a
  refusal: `dimension(0.4, 0.1)` less `constant(0.3)` clears zero by 3e-17, so dividing by it gives
  bounds up to 3.6e16, where the drawing's decimals would be refused.
- **Should condensed terms crowd out the dimensions?** The spec condenses the smallest, so they do. In
  a stack of 130 equal tolerances no dimension has its own term left, and one more that's half as
  large again is condensed at once. The bounds hold, but none of those errors cancel, and `swing_from`
  gives 0 for each. Merging the condensed terms with each other first would keep more dimensions.
- **Which range decides a refusal?** The reported bounds do. They can be wider than the true range,
  so a divisor or a root that only just clears zero may be refused, though never the other way round.
- **Do the last bits of a bound have to stay the same?** The spec leaves the rounding method open, but
  tuning has to keep every answer, so they do. That fixes each directed rounding and the order of each
  sum, which are now much of an operation's time. Looser last bits would allow a faster package.

## Rules that must always hold
1. Whatever dimensions I pick within tolerance, the exact answer is inside the reported bounds, and
   inside what's printed for them.
2. Errors cancel when they have a common source, and never when they don't.
3. Condensing never shrinks a value's range or invents a correlation, and it gives up the smallest
   terms first.
4. Dividing by a range that includes zero, or taking the root of one that dips below it, is refused.
5. I get finite bounds or a refusal, never a NaN or an infinity.
6. A few million operations on values of a few dozen terms take seconds, with little allocation.
7. Values from two workspaces are never combined into an answer. The call is refused.
8. A workspace never refuses one of its own values as another's.

## Other rules
- If an operation's error alone covers its result's range, as for the sine of a very wide angle, the
  result keeps that range on one fresh symbol and gives up its other terms. So does one whose terms
  are about to overflow.
- A quotient may give up its operands' terms if its divisor is above about 1e154 or below about
  1e-154 in size, or if the dividend over the divisor's square is too large or small for a float.
- A fresh term is condensed by its size like any other.
- When terms tie for smallest, the oldest is condensed first.
- A value from another workspace is refused even if it's a constant.
- A program that imports the package can't choose a workspace's id, apart from the question above.
- `wrong_workspace` comes before any other refusal, as when another workspace's zero is the divisor.
- Two workspaces that happen to draw the same id can't be told apart, except that one refuses a value
  that the other made after handing out more symbols. The owner accepts that chance.
