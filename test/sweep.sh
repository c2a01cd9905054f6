#!/bin/sh
# The other tests run vector code a lane at a time. This runs the real instructions, with and
# without AVX-512, and expects the very floats that the package gave before it was tuned.
set -e
work=$(mktemp -d)
trap 'rm -r "$work"' EXIT

cat > "$work/expected" <<'END'
12 links: the closest gap is 1342.8358183281325 to 1421.8593475698324 mm
  The saw moves it by 2.0886734314674564 mm
  The widths of all 20000 gaps add up to 1284946.0831190154 mm
16 links: the closest gap is 3290.2790988618839 to 3423.860310061561 mm
  The saw moves it by 6.971985230773693 mm
  The widths of all 20000 gaps add up to 2766963.48303956 mm
20 links: the closest gap is 3126.0677474855669 to 3289.5469647120527 mm
  The saw moves it by 6.770127262686524 mm
  The widths of all 20000 gaps add up to 3554901.4437163305 mm
END

stet build bench/sweep.stet -o "$work/widest"
stet build bench/sweep.stet --no-avx512 -o "$work/avx2"
for program in widest avx2; do
  timeout 45 "$work/$program" > "$work/found"
  diff "$work/expected" "$work/found"
done

stet test --optimized tests/same.tests
