#!/bin/sh
# A program that imports the package can't choose a workspace's id. Each program here makes two
# workspaces by one helper, and subtracts a tube of one from a tube of the other.
set -e
package=$PWD
work=$(mktemp -d)
trap 'rm -rf "$work"' EXIT

cd "$work"
stet new . tool empty
stet add "$package" bikes/affine
echo '  may use Random' >> package.stet

# Runs the program with the helper that's on standard input, and expects it to end with these words.
expect_stop() {
  cat > src/main.stet <<END
import bikes/affine { Workspace }
$(cat)

fn main() {
  var front = make_workspace(), rear = make_workspace()
  front_tube = front.dimension(100.0, 0.5)
  rear_tube = rear.dimension(100.0, 0.5)
  Console.print("{front.sub(front_tube, rear_tube)}")
}
END
  if stet run src/main.stet > said 2>&1 || ! grep -q "$1" said; then
    echo "This program should have been stopped with: $1"
    cat src/main.stet said
    exit 1
  fi
}

expect_stop 'a value came from another workspace' <<'END'
fn make_workspace() -> Workspace { Workspace() }
END

expect_stop 'error: .*with_id' <<'END'
fn make_workspace() -> Workspace { Workspace.with_id(1) }
END

# A provider that keeps state could be started again from the same state.
expect_stop 'error: effect-not-allowed' <<'END'
import random { Rng }

type Seeded { rng: Rng }

Seeded is Random {
  fn below(edit self, n: Int) -> Int { @rng.below(n) }
  fn bytes(edit self, n: Int) -> List<u8> { List.filled_by(n, _ => u8(@rng.below(256))) }
}

fn make_workspace() -> Workspace { with Random = Seeded { rng: random.new(1) } { Workspace() } }
END

# It can't keep its state behind another port either.
expect_stop 'error: effect-not-allowed' <<'END'
port Count { next() -> u8 }

shared type Counter { last: u8 = 0 }

Counter is Count {
  fn next(edit self) -> u8 {
    @last = @last +% 1
    @last
  }
}

type Counted {}

Counted is Random {
  fn below(self, n: Int) -> Int { Int(Count.next()) % n }
  fn bytes(self, n: Int) -> List<u8> { List.filled_by(n, _ => Count.next()) }
}

fn make_workspace() -> Workspace { with Count = Counter {}, Random = Counted {} { Workspace() } }
END

# One that keeps no state gives the same answer each time.
for byte in 0 1 255; do
  expect_stop 'Random repeats itself' <<END
type Fixed {}

Fixed is Random {
  fn below(self, n: Int) -> Int { $byte % n }
  fn bytes(self, n: Int) -> List<u8> { List.filled(n, u8($byte)) }
}

fn make_workspace() -> Workspace { with Random = Fixed {} { Workspace() } }
END
done
