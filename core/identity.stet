// Every workspace numbers its symbols from 0, so only its id keeps its errors from cancelling with
// another's. This is the one place where an id can be made.

import clock

// No other module can build, change or copy one. So no call can give a workspace an id that its
// caller chose, or one that another workspace holds.
pub unique type Identity { pub readonly number: Int }

pub fn Identity.new() -> Identity uses Random {
  // `Random.below` won't do, since a test with parameters often gets the same answer from it twice.
  Identity { number: clock.random_id(Int.max_value()) }
}
