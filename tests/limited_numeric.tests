import bulkload { Places, Type }
import ./helpers/model { digits_needed }
import ./helpers/outcomes { expect_refused, outcome }
import ./helpers/shapes { closed_range }

fn as_numeric(p: Int, s: Int, units: Int, places: Places) -> Text {
  outcome(:limited_numeric(p, s), :decimal(units, places))
}

test as_numeric {
  5, 2, 99_999, 2            => "999.99"
  5, 2, -99_999, 2           => "-999.99"
  5, 2, 1500, 3              => "1.500"
  5, 2, 7, 0                 => "7"
  5, 2, 1005, 3              => "c: the number would be rounded to 2 digits after the point"
  5, 2, 999_995, 3           => "c: the number would be rounded to 2 digits after the point"
  5, 2, 1000, 0              => "c: the number needs more than 3 digits before the point"
  5, 2, -10_000, 1           => "c: the number needs more than 3 digits before the point"
  5, 2, 1_000_005, 3         => "c: the number needs more than 3 digits before the point"
  2, 2, 99, 2                => "0.99"
  2, 2, 0, 0                 => "0"
  2, 2, 100, 2               => "c: the number needs more than 0 digits before the point"
  38, 18, Int.min_value(), 0 => "-9223372036854775808"
  20, 2, Int.min_value(), 0  => "c: the number needs more than 18 digits before the point"
  1000, 1000, 1, 18          => "0.000000000000000001"
}

test "a number is accepted just if the column has the digits that it needs" (
  any_units: Int,
  places: Places,
) {
  powers = List.filled_by(19, exponent => 10.pow(exponent))
  edges = powers.flat_map(power => [power, -power, power - 1, 1 - power].list())
  for units in edges + [any_units, Int.min_value(), Int.max_value()] {
    (before, after) = digits_needed(units, places)
    expect as_numeric(max(before + after, 1), after, units, places)
      == outcome(:numeric, :decimal(units, places))
    if before > 0 {
      expect as_numeric(before + 17, 18, units, places).contains("before the point")
    }

    if after > 0 {
      expect as_numeric(1000, after - 1, units, places).contains("rounded")
    }
  }
}

test "digits outside their limits are refused" {
  expect_refused(:limited_numeric(each(0, 1001, Int.min_value()), 0), :invalid_precision)
  expect_refused(:limited_numeric(3, each(4, -1, Int.min_value())), :invalid_scale)
}

test "a limited numeric takes only decimals" {
  expect outcome(:limited_numeric(5, 2), :int(1)) == "c: expected numeric, but found int"
}

test "bounds of a limited numeric are compared like other numbers" {
  prices = Type.range(:limited_numeric(5, 2))
  expect outcome(prices, closed_range(:decimal(15, 1), :decimal(2, 0))) == "[1.5,2]"
  expect outcome(prices, closed_range(:decimal(2, 0), :decimal(15, 1)))
    == "c: the lower bound is above the upper bound"
}
