# Reviews

## 2027-01-07, at 8f67622

**No bug found.** I tried these from a program that imports the package:
- Random chains of every call but `near`, `between` and `constant`, about 1.4 million values and 35,000
  joints in all, beside mpmath at several choices of the dimensions each. They had ordinary sizes, many
  ties, full values, and floats from the smallest to the largest. No exact answer was outside its
  bounds, no printed range was narrower than the bounds, and nothing panicked or was infinite.
- 40,000 joints of six independent parts, many within 1e-9 of straight or folded. Each was refused just
  when it should be. A 3-4-5 triangle and joints close to a toggle held their known answers.
- Swapping the values of `smaller` and `larger`, a clamp before `acos`, directions on each side of
  straight back, and README.md's examples. Copying a workspace or changing a center doesn't compile.
- Times for tied, rising, falling, huge and tiny terms. Only subnormal ones were much slower: with
  tolerances of 1e-315, a million of `smaller` would take 10 to 18 s.

### For the owner to decide
README.md or NOTES.md allows each of these, and the bounds hold in all of them. But the first four can
make a good design look bad, and the last can hide a tolerance.

1. **The nearest of several stops gets looser with each stop.** Put stops of 10 ± 0.125 on a bracket of
   300 ± 4, take `smaller` of them in turn, and subtract the bracket. The truth is always 9.875 to
   10.125. The low bound is 9.75 for two stops, 9.56 for four, 9.29 for eight and 8.89 for sixteen.
   README.md only shows two. With a bracket of 300 ± 0, every count gives the truth.
2. **A stop that's always the nearer may not come back unchanged.** One stop is that bracket, and the
   other is the bracket plus `between(0.1, 2)` times another `between(0.1, 2)`, which is at least 0.01.
   The smaller, less the bracket, is exactly 0, and prints "-1.80 to 1.24".
3. **A size taken with `larger` can dip below zero.** For x = 0.1 ± 0.3, `larger(x, neg(x))` prints
   "-0.067 to 0.401", and its root is refused. For 0 ± 1 it dips by 2e-16, and is refused too.
4. **A rigid triangle is refused if its hinge swings far.** One pivot is at the origin, the other is
   exactly 390 from it at 30° ± 20°, and both links are exactly 200. They always have 10 to spare, but
   `joint` fails with `cannot_assemble`. At ± 10° it's accepted.
5. **The term limit is reached well before README.md's "about 60 dimensions",** since each curved step
   takes a term too. Add up the reach of links of 100 ± 0.01, at 20° ± 2°, 21° ± 2° and so on. With 22
   links (44 dimensions), three lengths have a swing of 0, and with 30 links they all do. Add up 25
   values that are each the smaller of two 10 ± 0.125 (50 dimensions), and take each off again: the
   bounds are about ±1.9, where 21 of them leave 5e-15.
