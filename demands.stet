// Checks what a declared type asks of a scalar, beyond what its plain type does. Nothing here
// writes, so a demand can only decide whether a value is accepted.

import ./json_text
import ./spec/json_grammar
import ./uuids
import ./values { Places, Problem, Value, text_in }

pub type Demand = max_chars(Int) | max_digits(Digits) | one_of(Set<Text>) | uuid | json

// How many digits a number may have before the point, and after it.
pub data Digits { before: Size, after: Size }

pub fn check_text(demand: Demand, text: Str) fails Problem {
  claim succeeds == text_meets(demand, text)

  match demand {
    :max_chars(limit) => if text.char_count() > limit { fail :text_too_long(limit) }
    :one_of(labels) => if not labels.has(text) { fail :unknown_label }
    :uuid => if not uuids.is_valid(text) { fail :invalid_uuid }
    :json => json_text.check(text) catch problem { fail :invalid_json(problem) }
    :max_digits(_) => {}
  }
}

pub fn check_digits(limits: Digits, units: Int, places: Places) fails Problem {
  claim succeeds == is_stored_exactly(limits, units, places)

  // An Int has at most 19 digits.
  digits = limits.before + places
  if digits < 19 and not (-(10.pow(digits)) < units < 10.pow(digits)) {
    fail :number_too_large(limits.before)
  }

  if places > limits.after and units % 10.pow(places - limits.after) != 0 {
    fail :would_be_rounded(limits.after)
  }
}

// Compares two values that meet the demand. This is false if it gives them no order of its own.
pub fn is_above(demand: Demand, a: Value, b: Value) -> Bool {
  proved require meets(demand, a) and meets(demand, b)
  claim result == not are_in_order(demand, a, b)

  (some(x), some(y)) = (text_in(a), text_in(b)) else return false
  match demand {
    :one_of(labels) => labels.position(x) is some(i) and labels.position(y) is some(j) and i > j
    :uuid => uuids.is_above(x, y)
    :max_chars(_) | :max_digits(_) | :json => false
  }
}

// A value of the wrong kind meets a demand, since it's for the plain type to reject that.
pub spec fn meets(demand: Demand, value: Value) -> Bool {
  if demand is :max_digits(limits) and value is :decimal(units, places) {
    return is_stored_exactly(limits, units, places)
  }

  if text_in(value) is some(text) { text_meets(demand, text) } else { true }
}

spec fn text_meets(demand: Demand, text: Str) -> Bool {
  match demand {
    :max_chars(limit) => utf8_chars(text.bytes).size <= limit
    :one_of(labels) => any label in labels.keys() { label == text }
    :uuid => uuids.is_uuid(text.bytes)
    :json => json_grammar.is_json(text.bytes)
    :max_digits(_) => true
  }
}

pub spec fn are_in_order(demand: Demand, low: Value, high: Value) -> Bool {
  match (demand, text_in(low), text_in(high)) {
    (:one_of(labels), some(x), some(y)) => {
      listed = labels.keys()
      every i, label in listed {
        if label == x {
          every j in 0..i { listed[j] != y }
        }
      }
    }
    (:uuid, some(x), some(y)) => uuids.number_of(x.bytes) <= uuids.number_of(y.bytes)
    else => true
  }
}

// The number is `units` / 10^`places`. It has to be a whole count of the column's smallest step,
// and nearer to 0 than 10^`before`.
spec fn is_stored_exactly(limits: Digits, units: Int, places: Places) -> Bool {
  size = max(units, -units)
  size * 10.power(limits.after) % 10.power(places) == 0
    and size < 10.power(limits.before) * 10.power(places)
}
