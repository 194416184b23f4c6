// Writes a value that isn't a container, before any quoting. What the database would refuse is
// refused here, since there it would end the whole load.

import time
import ./demands { Demand }
import ./values { Places, Problem, Type, Value, bytes_in, text_in }

// The database has no year 0, and Stet's dates end with the year 9999.
const first_moment = time.Date { year: 1, month: 1, day: 1 }.start_of_day()
const end_of_moments = time.Date { year: 9999, month: 12, day: 31 }.start_of_day() + 24h

// No scalar's text is longer than this, unless it's text or bytes.
pub const max_short_size = 100

// Left as a call, this makes a load of small values take a tenth more instructions.
pub inline fn add(edit out: List<u8>, expected: Type, value: Value, demand: Demand?) fails Problem {
  claim succeeds
    == (fits(expected, value)
      and if demand is some(wanted) { demands.meets(wanted, value) } else { true })
  claim if succeeds { out == old out + written(value) } else { out == old out }
  claim if text_in(value) is none and bytes_in(value) is none {
    out.size <= old out.size + max_short_size
  }

  match value {
    :boolean(flag) if expected is :boolean => out.push(if flag { 't' } else { 'f' })
    :int(number) if largest_int(expected) is some(largest) => {
      if not (-largest - 1 <= number <= largest) { fail :out_of_range }
      out.extend_number(number, 10)
    }
    :float(number) if expected is :float64 => add_float(edit out, number)
    :decimal(units, places) if expected is :numeric => {
      if demand is some(:max_digits(limits)) { demands.check_digits(limits, units, places) }
      add_decimal(edit out, units, places)
    }
    :date(date) if expected is :date => {
      if date.year == 0 { fail :out_of_range }
      out.extend("{date}")
    }
    :timestamp(moment) if expected is :timestamp => {
      if not (first_moment <= moment < end_of_moments) { fail :out_of_range }
      out.extend(time.format(moment))
    }
    _ if expected is :text | :text_separated_by(_) and text_in(value) is some(text) => {
      if text.has(0) { fail :nul_in_text }
      if demand is some(wanted) { demands.check_text(wanted, text) }
      out.extend(text)
    }
    _ if expected is :bytes and bytes_in(value) is some(bytes) => add_hex(edit out, bytes)
    else => fail values.wrong_type(values.type_name(expected), value)
  }
}

// Returns none for a type that isn't an integer.
pub table largest_int(expected: Type) -> Int? {
  :int16 => 0x7fff
  :int32 => 0x7fff_ffff
  :int64 => 0x7fff_ffff_ffff_ffff
  else   => none
}

fn add_float(edit out: List<u8>, number: F64) {
  // Stet prints both zeros as 0.
  if number.bits() == 1 << 63 { out.extend("-0") } else { out.extend("{number}") }
}

fn add_decimal(edit out: List<u8>, units: Int, places: Places) {
  claim out == old out + with_point(units, places)

  if units < 0 { out.push('-') }
  start = out.size
  out.extend("{units}".trim_prefix("-"))
  if places == 0 { return }

  for _ in out.size - start..=places { out.insert(start, '0') }
  out.insert(out.size - places, '.')
}

fn add_hex(edit out: List<u8>, bytes: [u8]) {
  claim out == old out + ['\\', 'x'] + hex(bytes)

  digits = "0123456789abcdef"
  out.extend(`\x`)
  for byte in bytes {
    out.push(digits[byte >> 4])
    out.push(digits[byte & 15])
  }
}

// Which values belong to a type. The limits are spelled out again, so as not to share the code's.
pub spec fn fits(expected: Type, value: Value) -> Bool {
  match expected {
    :text | :text_separated_by(_) => text_in(value) is some(text) and not text.has(0)
    :boolean => value is :boolean(_)
    :int16 => value is :int(number) and -(1 << 15) <= number < 1 << 15
    :int32 => value is :int(number) and -(1 << 31) <= number < 1 << 31
    :int64 => value is :int(_)
    :float64 => value is :float(_)
    :numeric => value is :decimal(_, _)
    :bytes => bytes_in(value) is not none
    :date => value is :date(date) and 1 <= date.year <= 9999
    :timestamp => value is :timestamp(moment)
      and -62_135_596_800_000_000 <= moment.micros() < 253_402_300_800_000_000
    // A layout's scalar is never a container, and has its demand apart from its type.
    else => false
  }
}

// A scalar's text. That of a float, a date or a timestamp is whatever Stet's library prints.
// It doesn't ask `text_in` or `bytes_in`, as the code does, so that a slip in those is caught.
pub spec fn written(value: Value) -> [u8] {
  match value {
    :text(text) => text.bytes
    :made_text(text) => text.bytes
    :boolean(flag) => if flag { ['t'] } else { ['f'] }
    :int(number) => signed_decimal(number)
    :float(number) => if number.bits() == 1 << 63 { ['-', '0'] } else { "{number}".bytes }
    :decimal(units, places) => with_point(units, places)
    :bytes(bytes) => ['\\', 'x'] + hex(bytes)
    :made_bytes(bytes) => ['\\', 'x'] + hex(bytes)
    :date(date) => "{date}".bytes
    :timestamp(moment) => time.format(moment).bytes
    :missing | :array(_) | :record(_) | :range(_, _) | :empty_range => []
  }
}

spec fn with_point(units: Int, places: Places) -> [u8] {
  if places == 0 { return signed_decimal(units) }

  sign: [u8] = if units < 0 { ['-'] } else { [] }
  digits = zero_padded(max(units, -units), places + 1)
  sign + digits[..digits.size - places] + ['.'] + digits[digits.size - places..]
}

spec fn hex(bytes: [u8]) -> [u8] {
  claim result.size == 2 * bytes.size

  last = bytes.last() else return []
  hex(bytes[..bytes.size - 1]) + [hex_digit(last / 16), hex_digit(last % 16)]
}

spec fn hex_digit(digit: u8) -> u8 {
  require digit < 16

  if digit < 10 { '0' + digit } else { 'a' + (digit - 10) }
}
