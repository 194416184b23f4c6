// Finds the ranges that are well formed, but that the database would still refuse.

import ./demands { Demand }
import ./scalars
import ./spec/nesting
import ./values { Bound, Problem, Type, Value, bytes_in }

pub fn problem(bound_type: Type, lower: Bound, upper: Bound, demand: Demand?) -> Problem? {
  proved require nesting.bound_fits(:scalar(bound_type, demand), lower)
  proved require nesting.bound_fits(:scalar(bound_type, demand), upper)
  claim (result is none) == can_be_stored(bound_type, lower, upper, demand)

  if lower is :inclusive(low) | :exclusive(low)
      and upper is :inclusive(high) | :exclusive(high)
      and (is_above(low, high)
        or (demand is some(wanted) and demands.is_above(wanted, low, high))) {
    return :reversed_range
  }

  // The database stores (1,5] as [2,6), and that step can overflow. It has no such range of int16.
  if bound_type is :int16 { return none }
  largest = try scalars.largest_int(bound_type)
  if lower is :exclusive(:int(first)) and first == largest {
    // An upper bound can only be equal to it, and then the range is stored as empty.
    return if upper is :unbounded { :out_of_range } else { none }
  }

  if upper is :inclusive(:int(last)) and last == largest { return :out_of_range }
  none
}

// This is false for text and containers. Unless a demand gives their order, only the database knows
// it.
fn is_above(a: Value, b: Value) -> Bool {
  match a {
    :boolean(x) => b is :boolean(y) and x > y
    :int(x) => b is :int(y) and x > y
    // The database puts NaN above every number.
    :float(x) => b is :float(y) and (x > y or (x.is_nan() and not y.is_nan()))
    :decimal(x, x_places) => b is :decimal(y, y_places)
      and i128(x) * i128(10.pow(y_places)) > i128(y) * i128(10.pow(x_places))
    _ if bytes_in(a) is some(x) => bytes_in(b) is some(y) and y.less(x)
    :date(x) => b is :date(y) and x.is_after(y)
    :timestamp(x) => b is :timestamp(y) and x > y
    else => false
  }
}

pub spec fn can_be_stored(bound_type: Type, lower: Bound, upper: Bound, demand: Demand?) -> Bool {
  if lower is :inclusive(low) | :exclusive(low) and upper is :inclusive(high) | :exclusive(high) {
    if not are_in_order(low, high) { return false }
    if demand is some(wanted) and not demands.are_in_order(wanted, low, high) { return false }
  }

  if bound_type is not :int32 | :int64 { return true }

  // The database stores such a range as empty, or else as [start,end), and both have to fit.
  start: Int? = match lower {
    :inclusive(:int(number)) => number
    :exclusive(:int(number)) => number + 1
    else => none
  }

  end: Int? = match upper {
    :inclusive(:int(number)) => number + 1
    :exclusive(:int(number)) => number
    else => none
  }

  if start is some(first) and end is some(after_last) and first >= after_last { return true }
  overflow = if bound_type is :int32 { 1 << 31 } else { 1 << 63 }
  (start else 0) < overflow and (end else 0) < overflow
}

spec fn are_in_order(low: Value, high: Value) -> Bool {
  match (low, high) {
    (:boolean(x), :boolean(y)) => y or not x
    (:int(x), :int(y)) => x <= y
    (:float(x), :float(y)) => x <= y or y.is_nan()
    (:decimal(x, x_places), :decimal(y, y_places)) =>
      x * 10.power(y_places) <= y * 10.power(x_places)
    _ if bytes_in(low) is some(x) and bytes_in(high) is some(y) => not y.less(x)
    (:date(x), :date(y)) => not y.is_before(x)
    (:timestamp(x), :timestamp(y)) => x <= y
    else => true
  }
}
