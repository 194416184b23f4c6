import ./values { Mismatch }

fn written(expected: Type, value: Value) -> Text {
  var out = List<u8>()
  add(edit out, expected, value, demand: none)
  out.utf8_lossy()
}

fn at(timestamp: Str) -> Value {
  :timestamp(time.parse(timestamp) else panic("not a timestamp"))
}

test written {
  :text, :text("a \"b\"")                               => `a "b"`
  :boolean, :boolean(true)                              => "t"
  :boolean, :boolean(false)                             => "f"
  :int16, :int(-32768)                                  => "-32768"
  :int16, :int(32767)                                   => "32767"
  :int32, :int(-2147483648)                             => "-2147483648"
  :int32, :int(2147483647)                              => "2147483647"
  :int64, :int(Int.min_value())                         => "-9223372036854775808"
  :int64, :int(Int.max_value())                         => "9223372036854775807"
  :float64, :float(0.1)                                 => "0.1"
  :float64, :float(0.0)                                 => "0"
  :float64, :float(-0.0)                                => "-0"
  :float64, :float(1e300)                               => "1e+300"
  :float64, :float(-F64.infinity())                     => "-Infinity"
  :float64, :float(0.0 / 0.0)                           => "NaN"
  :numeric, :decimal(1250, 2)                           => "12.50"
  :numeric, :decimal(-50, 2)                            => "-0.50"
  :numeric, :decimal(-5, 3)                             => "-0.005"
  :numeric, :decimal(0, 1)                              => "0.0"
  :numeric, :decimal(7, 0)                              => "7"
  :numeric, :decimal(Int.min_value(), 18)               => "-9.223372036854775808"
  :bytes, :bytes([0, 10, 255])                          => `\x000aff`
  :bytes, :bytes([])                                    => `\x`
  :date, :date(time.Date { year: 1, month: 2, day: 3 }) => "0001-02-03"
  :timestamp, at("0001-01-01T00:00:00Z")                => "0001-01-01T00:00:00.000Z"
  :timestamp, at("9999-12-31T23:59:59.999999Z")         => "9999-12-31T23:59:59.999999Z"
  :timestamp, at("1969-12-31T23:59:59.000001Z")         => "1969-12-31T23:59:59.000001Z"
}

test "what the database would refuse is refused" {
  expect written(:int16, :int(each(-32769, 32768))) fails :out_of_range
  expect written(:int32, :int(each(-2147483649, 2147483648))) fails :out_of_range
  expect written(:date, :date(time.Date { year: 0, month: 12, day: 31 })) fails :out_of_range
  expect written(:timestamp, at("0000-12-31T23:59:59.999999Z")) fails :out_of_range
  expect written(:timestamp, :timestamp(Moment.from_seconds(253_402_300_800))) fails :out_of_range
  expect written(:text, :text("a\u{0}b")) fails :nul_in_text
  expect written(:text_separated_by(';'), :text("a\u{0}b")) fails :nul_in_text
}

test "a value is never converted to another type" {
  expect written(:int32, :text("1")) fails :wrong_type(Mismatch {
    expected: "int32",
    found: "text",
  })

  expect written(each(Type.text, :boolean, :float64, :numeric, :date), :int(1)) fails :wrong_type(_)
}

test "each type takes its own kind of value, and no other" {
  // The name of the type, the type, the name of its values' kind, and such a value.
  samples: List<(Text, Type, Text, Value)> = [
    ("text", :text, "text", :text("1")),
    ("text", :text_separated_by(';'), "text", :text("1")),
    ("boolean", :boolean, "boolean", :boolean(true)),
    ("int16", :int16, "int", :int(1)),
    ("int32", :int32, "int", :int(1)),
    ("int64", :int64, "int", :int(1)),
    ("float64", :float64, "float", :float(1.0)),
    ("numeric", :numeric, "decimal", :decimal(1, 0)),
    ("bytes", :bytes, "bytes", :bytes("1".bytes)),
    ("date", :date, "date", :date(time.Date { year: 1970, month: 1, day: 1 })),
    ("timestamp", :timestamp, "timestamp", :timestamp(Moment.epoch())),
  ]

  (expected, declared, own_kind, _) = samples[each(0..samples.size)]
  (_, _, found, value) = samples[each(0..samples.size)]
  if found == own_kind {
    expect written(declared, value) succeeds
  } else {
    expect written(declared, value) fails :wrong_type(kinds)
      and kinds == Mismatch { expected, found }
  }
}
