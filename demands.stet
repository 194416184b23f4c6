// Checks what a declared type asks of a scalar, beyond what its plain type does. Nothing here
// writes, so a demand can only decide whether a value is accepted.

import ./values { Problem, Value }

pub type Demand = max_chars(Int)

// A value of the wrong kind passes, since it's for the plain type to reject that.
pub fn check(demand: Demand, value: Value) fails Problem {
  claim succeeds == meets(demand, value)

  match demand {
    :max_chars(limit) => if value is :text(text) and text.char_count() > limit {
      fail :text_too_long(limit)
    }
  }
}

pub spec fn meets(demand: Demand, value: Value) -> Bool {
  match (demand, value) {
    (:max_chars(limit), :text(text)) => utf8_chars(text.bytes).size <= limit
    else => true
  }
}
