// Every workspace numbers its symbols from 0, so only its id keeps its errors from cancelling with
// another's. This is the one place where an id can be made.

import clock

// No other module can build, change or copy one. So no call can give a workspace an id that its
// caller chose, or one that another workspace holds.
pub unique type Identity { pub readonly number: Int }

// A caller could choose the id by providing Random itself. A provider that keeps state, as a seeded
// one does, is rejected at compile time by `readonly`. One that keeps none repeats its answer.
pub fn Identity.new() -> Identity uses Random {
  number = without_edits(draw)
  if without_edits(draw) == number {
    panic("Random repeats itself, so workspaces can't be told apart. Make them outside its `with`.")
  }

  Identity { number }
}

// `Random.below` won't do, since a test with parameters often gets the same answer from it twice.
fn draw() -> Int { clock.random_id(Int.max_value()) }

// The limit also binds whichever provider answers the call.
fn without_edits(call: readonly fn() -> Int) -> Int { call() }
