#!/bin/sh
# What a program that imports the package gets for a limit or a count of places, in range and out.
set -e
package=$PWD
work=$(mktemp -d)
trap 'rm -rf "$work"' EXIT

cd "$work"
stet new . tool empty
stet add "$package" bikes/affine
echo '  may use Random' >> package.stet

cat > src/main.stet <<'END'
import bikes/affine { Workspace }

fn main() {
  var space = Workspace()
  tube = space.dimension(1.0, 0.25)
  [call, number] = Env.args() else panic("give a call and a number")
  n = number.to_int() else panic("that isn't a number")
  if call == "condense" { Console.print("{space.condense(tube, n)}") }
  if call == "to_fixed" { Console.print(tube.bounds().to_fixed(n)) }
  if call == "capped" { Console.print("{space.condense(tube, min(n, affine.max_terms))}") }
  if call == "check" {
    Console.print("limit {affine.TermLimit.of(n) is not none}, places {affine.Places.of(n) is not none}")
  }
}
END
stet build src/main.stet --dev -o program

# Runs the command, and expects it to say these words.
expect_said() {
  words=$1
  shift
  "$@" > said 2>&1 || true
  if ! grep -q "$words" said; then
    echo "$* should have said: $words"
    cat said
    exit 1
  fi
}

for limit in 1 64; do expect_said '^0.75 to 1.25$' ./program condense $limit; done
for limit in 0 65 100; do expect_said '^stopped: Where at src/main.stet:8' ./program condense $limit; done
expect_said '^0.75 to 1.25$' ./program capped 100

expect_said '^0 to 2$' ./program to_fixed 0
expect_said '^0.750000000000000 to 1.250000000000000$' ./program to_fixed 15
for places in -1 16; do expect_said '^stopped: Where at src/main.stet:9' ./program to_fixed $places; done

expect_said '^limit false, places true$' ./program check 0
expect_said '^limit true, places false$' ./program check 16
expect_said '^limit false, places false$' ./program check 100

# Literals that are out of range don't compile.
sed 's/condense(tube, n)/condense(tube, 100)/' src/main.stet > src/literal.stet
expect_said 'error: literal-range: .*TermLimit' stet check src/literal.stet
sed 's/to_fixed(n)/to_fixed(16)/' src/main.stet > src/literal.stet
expect_said 'error: literal-range: .*Places' stet check src/literal.stet
