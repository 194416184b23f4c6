import time

fn plain_problem(bound_type: Type, lower: Bound, upper: Bound) -> Problem? {
  problem(bound_type, lower, upper, demand: none)
}

fn expect_in_order(bound_type: Type, low: Value, high: Value) {
  expect plain_problem(bound_type, :inclusive(low), :exclusive(high)) is none
  expect plain_problem(bound_type, :inclusive(low), :inclusive(low)) is none
  expect plain_problem(bound_type, :exclusive(high), :exclusive(high)) is none
  expect plain_problem(bound_type, :inclusive(high), :exclusive(low)) == :reversed_range
  expect plain_problem(bound_type, :exclusive(high), :inclusive(low)) == :reversed_range
}

test "bounds may be equal, but not reversed" {
  expect_in_order(:boolean, :boolean(false), :boolean(true))
  expect_in_order(:int32, :int(9), :int(10))
  expect_in_order(:float64, :float(-0.5), :float(0.0))
  expect_in_order(:float64, :float(F64.infinity()), :float(0.0 / 0.0))
  expect_in_order(:numeric, :decimal(199, 2), :decimal(2, 0))
  expect_in_order(:numeric, :decimal(Int.min_value(), 0), :decimal(Int.min_value(), 18))
  expect_in_order(:bytes, :bytes([1, 255]), :bytes([2]))
  expect_in_order(:timestamp, :timestamp(Moment.epoch()), :timestamp(Moment.epoch() + 1us))

  new_year = time.Date { year: 2027, month: 1, day: 1 }
  expect_in_order(:date, :date(time.Date { year: 2026, month: 12, day: 31 }), :date(new_year))
}

test "the order of text is left to the database" {
  expect plain_problem(:text, :inclusive(:text("a")), :inclusive(:text("B"))) is none
}

test "an integer range can't need a bound past the largest integer" {
  largest = Value.int(2147483647)
  expect plain_problem(:int32, :unbounded, :inclusive(largest)) == :out_of_range
  expect plain_problem(:int32, :exclusive(largest), :unbounded) == :out_of_range
  expect plain_problem(:int32, :inclusive(largest), :exclusive(largest)) is none
  expect plain_problem(:int16, :unbounded, :inclusive(:int(32767))) is none
  expect plain_problem(:int64, :unbounded, :inclusive(largest)) is none
}

test "a range that's empty at the largest integer is accepted" {
  (bound_type, largest) = each((Type.int32, 2147483647), (Type.int64, Int.max_value()))
  last = Value.int(largest)
  expect plain_problem(bound_type, :exclusive(last), :inclusive(last)) is none
  expect plain_problem(bound_type, :exclusive(last), :exclusive(last)) is none
  expect plain_problem(bound_type, :inclusive(last), :inclusive(last)) == :out_of_range
}
