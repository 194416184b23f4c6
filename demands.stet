// Checks what a declared type asks of a scalar, beyond what its plain type does. Nothing here
// writes, so a demand can only decide whether a value is accepted.

import ./values { Places, Problem, Value }

pub type Demand = max_chars(Int) | max_digits(Digits)

// How many digits a number may have before the point, and after it.
pub data Digits { before: Size, after: Size }

// A value of the wrong kind passes, since it's for the plain type to reject that.
pub fn check(demand: Demand, value: Value) fails Problem {
  claim succeeds == meets(demand, value)

  match demand {
    :max_chars(limit) => if value is :text(text) and text.char_count() > limit {
      fail :text_too_long(limit)
    }
    :max_digits(limits) => if value is :decimal(units, places) {
      check_digits(limits, units, places)
    }
  }
}

fn check_digits(limits: Digits, units: Int, places: Places) fails Problem {
  claim succeeds == is_stored_exactly(limits, units, places)

  // An Int has at most 19 digits.
  digits = limits.before + places
  if digits < 19 and not (-(10.pow(digits)) < units < 10.pow(digits)) {
    fail :number_too_large(limits.before)
  }

  if places > limits.after and units % 10.pow(places - limits.after) != 0 {
    fail :would_be_rounded(limits.after)
  }
}

pub spec fn meets(demand: Demand, value: Value) -> Bool {
  match (demand, value) {
    (:max_chars(limit), :text(text)) => utf8_chars(text.bytes).size <= limit
    (:max_digits(limits), :decimal(units, places)) => is_stored_exactly(limits, units, places)
    else => true
  }
}

// The number is `units` / 10^`places`. It has to be a whole count of the column's smallest step,
// and nearer to 0 than 10^`before`.
spec fn is_stored_exactly(limits: Digits, units: Int, places: Places) -> Bool {
  size = max(units, -units)
  size * 10.power(limits.after) % 10.power(places) == 0
    and size < 10.power(limits.before) * 10.power(places)
}
