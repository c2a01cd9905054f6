#!/bin/sh
# Millions of operations have to take seconds. The limit leaves room for a slow or busy machine.
set -e
work=$(mktemp -d)
trap 'rm -r "$work"' EXIT

stet build bench/main.stet -o "$work/bench"
timeout 45 "$work/bench" > "$work/report"
cat "$work/report"

# After two million steps that each condensed, the chain's bounds are still tight.
grep -q '^chain, 64 terms .*(18\.86[0-9]* to 18\.90[0-9]*)$' "$work/report"
grep -q '^4,500,000 operations' "$work/report"

# The same time limit covers three million angles and a hundred thousand joints.
test "$(grep -cE '^(asin|acos|direction|joint), ' "$work/report")" = 4

# And a million each of the smaller and the larger, on values of a few dozen terms and on full ones.
test "$(grep -cE '^(smaller|larger), ' "$work/report")" = 4
