# Notes

## Open questions about the spec
- **Is it enough to stop seeded and fixed providers of Random?** A fake in a .tests file, a host in
  another language, or a provider that makes its answers from outside input can still repeat an id.
  A package that's only granted Random can't tell those from the system. A private port with a default
  would go around a program's providers, but every user would have to mark the package `trusted`,
  which gives it all of their program's rights.

## Rules that must always hold
1. Whatever dimensions I pick within tolerance, the exact answer is inside the reported bounds, and
   inside what's printed for them.
2. Errors cancel when they have a common source, and never when they don't.
3. Condensing never shrinks a value's range or invents a correlation, and it gives up the smallest
   terms first.
4. Dividing by a range that includes zero, or taking the root of one that dips below it, is refused.
5. I get finite bounds or a refusal, never a NaN or an infinity.
6. A few million operations on values of a few dozen terms take seconds, with little allocation.
7. Values from two workspaces are never combined into an answer. The call is refused.
8. A workspace never refuses one of its own values as another's.

## Other rules
- The reported bounds decide a refusal. They can be wider than the true range, so a divisor or a root
  that only just clears zero may be refused, though never the other way round.
- The last bits of a bound aren't promised. A change may move them, so long as the bound stays outward
  and is no wider in any digit that a designer reads.
- If an operation's error alone covers its result's range, as for the sine of a very wide angle, the
  result keeps that range on one fresh symbol and gives up its other terms. So does one whose terms
  are about to overflow.
- A quotient may give up its operands' terms if its divisor is above about 1e154 or below about
  1e-154 in size, or if the dividend over the divisor's square is too large or small for a float.
- When terms tie for smallest, the oldest is condensed first.
- A value from another workspace is refused even if it's a constant.
- A program that imports the package can't choose a workspace's id, apart from the question above.
- `wrong_workspace` comes before any other refusal, as when another workspace's zero is the divisor.
- Two workspaces that happen to draw the same id can't be told apart, except that one refuses a value
  that the other made after handing out more symbols. The owner accepts that chance.
