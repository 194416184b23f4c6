// Column types, the values that go in them, and the ways in which a value can fail to fit.

import time
import ./json_text { JsonProblem }

// For a type that isn't here, such as inet or interval, use `text`.
pub type Type =
  | text
  | boolean
  | int16
  | int32
  | int64
  | float64
  | numeric
  | bytes
  | date
  | timestamp
  // Text for a type whose arrays have their own separator, such as ';' for PostgreSQL's box.
  | text_separated_by(Ascii)
  // An array of arrays is one array with two dimensions, so it has to be rectangular.
  | array(Type)
  | record(List<Field>)
  | range(Type)
  // Rejects a missing value. It changes nothing on a range's bound or an array's inner row.
  | required(Type)
  // Text of at most that many code points, as in varchar(n). The limit has to be at least 1.
  | limited_text(Int)
  // As in numeric(p, s): p digits, from 1 to 1,000, of which s are after the point, from 0 to p.
  | limited_numeric(Int, Int)
  // Text that equals one of these labels. Their order is that of a range's bounds.
  | enum(List<Text>)
  // Text of 32 hex digits, with no hyphens or grouped 8-4-4-4-12.
  | uuid
  // Text that's exactly one JSON value, for a json or jsonb column.
  | json

// A column, or a field of a record. The name is only used in messages.
pub data Field { name: Text, type: Type }

// `:text` and `:bytes` borrow what they hold, so making one doesn't copy it.
pub type Value =
  | missing
  | text(Str)
  | boolean(Bool)
  | int(Int)
  | float(F64)
  | decimal(Int, Places)  // :decimal(1250, 2) is 12.50.
  | bytes([u8])
  | date(time.Date)
  | timestamp(Moment)
  | array(List<Value>)
  | record(List<Value>)
  | range(Bound, Bound)
  | empty_range
  // The same as `:text` and `:bytes`, but they own what they hold, so you can make it on the spot.
  | made_text(Text)
  | made_bytes(List<u8>)

// Ask this and `bytes_in` for what a value holds, so that it can't matter whether that's borrowed
// or made.
pub fn text_in(value: Value) -> Str? {
  claim (result is not none) == (value is :text(_) | :made_text(_))

  match value {
    :text(text) => text
    :made_text(text) => text[..]
    else => none
  }
}

pub fn bytes_in(value: Value) -> [u8]? {
  claim (result is not none) == (value is :bytes(_) | :made_bytes(_))

  match value {
    :bytes(bytes) => bytes
    :made_bytes(bytes) => bytes[..]
    else => none
  }
}

pub type Bound = unbounded | inclusive(Value) | exclusive(Value)

// An Int holds 18 digits in full.
pub type Places = Int where 0 <= it <= 18

// Why a row is rejected. None of these repeats the value, so they're safe to log.
pub type Problem =
  | wrong_type(Mismatch<Text>)
  | wrong_field_count(Mismatch<Int>)
  | ragged_array
  | empty_inner_array
  | missing_bound
  | reversed_range
  | out_of_range
  | nul_in_text
  | too_large(Int)
  | missing_required
  | text_too_long(Int)
  | number_too_large(Int)  // The digits that are allowed before the point.
  | would_be_rounded(Int)  // The digits that are allowed after it.
  | unknown_label
  | invalid_uuid
  | invalid_json(JsonProblem)
  | would_be_missing  // A column's text is empty, and so is the marker for a missing column.

pub data Mismatch<T> { expected: T, found: T }

Problem is Shown {
  fn text(self) -> Text {
    match self {
      :wrong_type(kinds) => "expected {kinds.expected}, but found {kinds.found}"
      :wrong_field_count(counts) => {
        "expected {counts.expected.with_noun("field", "fields")}, but found {counts.found}"
      }
      :ragged_array => "the array is ragged"
      :empty_inner_array => "an array of empty arrays can't be stored"
      :missing_bound => "a bound can't be missing, though it can be unbounded"
      :reversed_range => "the lower bound is above the upper bound"
      :out_of_range => "the value is outside its type's range"
      :nul_in_text => "text can't contain a NUL character"
      :too_large(limit) => "the row is longer than max_row_bytes, which is {limit}"
      :missing_required => "a required value is missing"
      :text_too_long(limit) =>
        "the text is longer than {limit.with_noun("character", "characters")}"
      :number_too_large(limit) => "the number needs more than {digits(limit)} before the point"
      :would_be_rounded(limit) => "the number would be rounded to {digits(limit)} after the point"
      :unknown_label => "the text isn't one of the enum's labels"
      :invalid_uuid => "a uuid has to be 32 hex digits, with no hyphens or grouped 8-4-4-4-12"
      :invalid_json(problem) => "{problem}"
      :would_be_missing => "empty text would be read as missing, since missing_marker is empty"
    }
  }
}

fn digits(count: Int) -> Text { count.with_noun("digit", "digits") }

pub fn wrong_type(expected: Str, found: Value) -> Problem {
  :wrong_type(Mismatch { expected, found: kind_name(found) })
}

pub table type_name(expected: Type) -> Str {
  :text                  => "text"
  :boolean               => "boolean"
  :int16                 => "int16"
  :int32                 => "int32"
  :int64                 => "int64"
  :float64               => "float64"
  :numeric               => "numeric"
  :bytes                 => "bytes"
  :date                  => "date"
  :timestamp             => "timestamp"
  :text_separated_by(_)  => "text"
  :array(_)              => "array"
  :record(_)             => "record"
  :range(_)              => "range"
  :required(inner)       => type_name(inner)
  :limited_text(_)       => "text"
  :limited_numeric(_, _) => "numeric"
  :enum(_)               => "text"
  :uuid                  => "text"
  :json                  => "text"
}

table kind_name(value: Value) -> Str {
  :missing       => "missing"
  :text(_)       => "text"
  :boolean(_)    => "boolean"
  :int(_)        => "int"
  :float(_)      => "float"
  :decimal(_, _) => "decimal"
  :bytes(_)      => "bytes"
  :date(_)       => "date"
  :timestamp(_)  => "timestamp"
  :array(_)      => "array"
  :record(_)     => "record"
  :range(_, _)   => "range"
  :empty_range   => "range"
  :made_text(_)  => "text"
  :made_bytes(_) => "bytes"
}
