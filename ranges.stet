// Finds the ranges that are well formed, but that the database would still refuse.

import ./scalars
import ./values { Bound, Problem, Type, Value }

pub fn problem(bound_type: Type, lower: Bound, upper: Bound) -> Problem? {
  if lower is :inclusive(low) | :exclusive(low)
      and upper is :inclusive(high) | :exclusive(high)
      and is_above(low, high) {
    return :reversed_range
  }

  // The database stores (1,5] as [2,6), and that step can overflow. It has no such range of int16.
  if bound_type is :int16 { return none }
  largest = try scalars.largest_int(bound_type)
  if lower is :exclusive(:int(first)) and first == largest { return :out_of_range }
  if upper is :inclusive(:int(last)) and last == largest { return :out_of_range }
  none
}

// This is false for text and containers, whose order only the database knows.
fn is_above(a: Value, b: Value) -> Bool {
  match a {
    :boolean(x) => b is :boolean(y) and x > y
    :int(x) => b is :int(y) and x > y
    // The database puts NaN above every number.
    :float(x) => b is :float(y) and (x > y or (x.is_nan() and not y.is_nan()))
    :decimal(x, x_places) => b is :decimal(y, y_places)
      and i128(x) * i128(10.pow(y_places)) > i128(y) * i128(10.pow(x_places))
    :bytes(x) => b is :bytes(y) and y.less(x)
    :date(x) => b is :date(y) and x.is_after(y)
    :timestamp(x) => b is :timestamp(y) and x > y
    :missing | :text(_) | :array(_) | :record(_) | :range(_, _) | :empty_range => false
  }
}
