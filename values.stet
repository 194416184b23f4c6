// Column types, the values that go in them, and the ways in which a value can fail to fit.

import time

// For a type that isn't here, such as uuid, json or an enum, use `text`.
pub type Type =
  | text
  | boolean
  | int16
  | int32
  | int64
  | float64
  | numeric
  | bytes
  | date
  | timestamp

// A value borrows its text and bytes, so making one doesn't copy them.
pub type Value =
  | missing
  | text(Str)
  | boolean(Bool)
  | int(Int)
  | float(F64)
  | decimal(Int, Places)  // :decimal(1250, 2) is 12.50.
  | bytes([u8])
  | date(time.Date)
  | timestamp(Moment)

// An Int holds 18 digits in full.
pub type Places = Int where 0 <= it <= 18

// Why a row is rejected. None of these repeats the value, so they're safe to log.
pub type Problem = wrong_type(Mismatch<Text>) | out_of_range | nul_in_text

pub data Mismatch<T> { expected: T, found: T }

Problem is Shown {
  fn text(self) -> Text {
    match self {
      :wrong_type(kinds) => "expected {kinds.expected}, but found {kinds.found}"
      :out_of_range => "the value is outside its type's range"
      :nul_in_text => "text can't contain a NUL character"
    }
  }
}

pub fn wrong_type(expected: Type, found: Value) -> Problem {
  :wrong_type(Mismatch { expected: type_name(expected), found: kind_name(found) })
}

table type_name(expected: Type) -> Str {
  :text      => "text"
  :boolean   => "boolean"
  :int16     => "int16"
  :int32     => "int32"
  :int64     => "int64"
  :float64   => "float64"
  :numeric   => "numeric"
  :bytes     => "bytes"
  :date      => "date"
  :timestamp => "timestamp"
}

table kind_name(value: Value) -> Str {
  :missing       => "missing"
  :text(_)       => "text"
  :boolean(_)    => "boolean"
  :int(_)        => "int"
  :float(_)      => "float"
  :decimal(_, _) => "decimal"
  :bytes(_)      => "bytes"
  :date(_)       => "date"
  :timestamp(_)  => "timestamp"
}
