// The outermost layer of the format: a row is a line, its fields are separated by tabs, and a
// backslash starts an escape. A database also takes `\.` for the end of the load, and a marker,
// usually `\N`, for a missing value. It looks for the marker before it undoes the escapes.

import ./values { Problem }

const special = ascii_set("\\\t\n\r")

pub const default_marker: Text = `\N`

// What's written for a missing field.
pub type Marker { pub readonly text: Text, is_default: Bool }
  claim is_marker(@text.bytes) and @is_default == (@text.bytes == ['\\', 'N'])

// Returns none if the text would start an escape, end its field or be refused by the database.
pub fn Marker.new(text: Str) -> Marker? {
  claim (result is not none) == is_marker(text.bytes)
  claim if result is some(marker) { marker.text == text }

  is_default = text == default_marker
  if not is_default and text.bytes.any(byte => byte == 0 or special.has(byte)) { return none }
  Marker { text, is_default }
}

// Appends a field that has a value.
pub fn add_field(edit out: List<u8>, marker: Marker, text: [u8]) fails Problem {
  claim succeeds == can_write(marker.text.bytes, text)
  claim out == old out + if succeeds { written(marker.text.bytes, text) } else { [] }

  // The usual escapes already set a text apart from the default marker.
  if not marker.is_default and text == marker.text.bytes {
    if text.is_empty() { fail :would_be_missing }
    add_disguised(edit out, text)
  } else {
    add_escaped(edit out, text)
  }
}

// Escapes the first character, so that the text isn't taken for the marker. A backslash alone would
// change some ASCII characters, as in `\n` or `\.`, and octal would split any other character.
fn add_disguised(edit out: List<u8>, text: [u8]) {
  proved require text.size > 0
  claim out == old out + disguised(text)

  first = text[0]
  out.push('\\')
  if first < 128 {
    out.extend(['0' + first / 64, '0' + first / 8 % 8, '0' + first % 8])
  } else {
    out.push(first)
  }

  out.extend(text[1..])
}

fn add_escaped(edit out: List<u8>, text: [u8]) {
  claim out == old out + escaped(text)

  var at = 0
  loop {
    invariant 0 <= at <= text.size and out == old out + escaped(text[..at])
    decreases text.size - at

    end = at + text[at..].find_in_or_end(special)
    out.extend(text[at..end])
    prove every i in at..=end { escaped(text[..i]) == escaped(text[..at]) + text[at..i] }
    if end == text.size { return }

    out.push('\\')
    out.push(match text[end] {
      '\t' => 't'
      '\n' => 'n'
      '\r' => 'r'
      else => '\\'
    })

    at = end + 1
  }
}

pub fn add_missing_field(edit out: List<u8>, marker: Marker) {
  claim out == old out + marker.text.bytes

  out.extend(marker.text)
}

pub spec fn is_marker(text: [u8]) -> Bool { text == ['\\', 'N'] or is_literal(text) }

// Whether the database reads this just as it stands.
spec fn is_literal(text: [u8]) -> Bool {
  every byte in text { byte is not '\\' | '\t' | '\n' | '\r' | 0 }
}

// Empty text has nothing to escape, so it can't be told from an empty marker.
pub spec fn can_write(marker: [u8], field: [u8]?) -> Bool {
  if field is some(text) { text.size > 0 or marker.size > 0 } else { true }
}

// The text of a field, which is none if it's missing.
pub spec fn written(marker: [u8], field: [u8]?) -> [u8] {
  text = field else return marker
  if text == marker and marker != ['\\', 'N'] { disguised(text) } else { escaped(text) }
}

spec fn disguised(text: [u8]) -> [u8] {
  first = text.first() else return []
  if first >= 128 { return ['\\'] + text }
  ['\\', '0' + first / 64, '0' + first / 8 % 8, '0' + first % 8] + text[1..]
}

pub spec fn escaped(text: [u8]) -> [u8] {
  claim text.size <= result.size <= 2 * text.size

  last = text.last() else return []
  escaped(text[..text.size - 1]) + escaped_byte(last)
}

spec fn escaped_byte(byte: u8) -> [u8] {
  match byte {
    '\\' => ['\\', '\\']
    '\t' => ['\\', 't']
    '\n' => ['\\', 'n']
    '\r' => ['\\', 'r']
    else => [byte]
  }
}

// The rest of this file describes the database's side, reading from left to right.

// A field's text, which is none if it's missing, and the input that's left after it.
pub spec data FieldReading { text: [u8]?, rest: [u8] }

pub spec fn next_field(marker: [u8], input: [u8]) -> FieldReading {
  end = input.find_where(byte => byte is '\t' | '\n' | '\r') else input.size
  text: [u8]? = if input[..end] == marker { none } else { read_field(input[..end]) }
  FieldReading { text, rest: input[end..] }
}

// The text of the field that `input` starts with. It ends at the first tab or line break.
spec fn read_field(input: [u8]) -> [u8] {
  first = input.first() else return []
  if first is '\t' | '\n' | '\r' { return [] }
  if first != '\\' or input.size == 1 { return [first] + read_field(input[1..]) }
  if octal_escape(input) is some(byte) { return [byte] + read_field(input[4..]) }

  byte: u8 = match input[1] {
    't' => '\t'
    'n' => '\n'
    'r' => '\r'
    else => input[1]
  }

  [byte] + read_field(input[2..])
}

// The character, if `input` starts with a backslash and the three octal digits of an ASCII one.
spec fn octal_escape(input: [u8]) -> u8? {
  ['\\', high, middle, low, ..] = input else return none
  if not ('0' <= high <= '1' and '0' <= middle <= '7' and '0' <= low <= '7') { return none }
  64 * (high - '0') + 8 * (middle - '0') + (low - '0')
}

// Whether a reader gets through all of `input` without meeting the end of a row or of the load,
// and isn't left in the middle of an escape. The only escapes allowed are those that this module
// means to write, so `\.` is ruled out.
pub spec fn stays_in_row(input: [u8]) -> Bool {
  first = input.first() else return true
  if first != '\\' {
    return first != '\n' and first != '\r' and stays_in_row(input[1..])
  }

  input.size >= 2
    and (input[1] is '\\' | 't' | 'n' | 'r' | 'N'
      or input[1] >= 128
      or octal_escape(input) is not none)
    and stays_in_row(input[2..])
}

// A field is read back exactly, as missing only if it was, and the reader stops just where it ends.
pub proof fn written_reads_back(marker: [u8], field: [u8]?, rest: [u8]) {
  require is_marker(marker), can_write(marker, field)
  require rest.size > 0, rest[0] is '\t' | '\n'
  claim next_field(marker, written(marker, field) + rest) == FieldReading { text: field, rest }

  written_ends_nothing(marker, field)
  has_no_line_break(written(marker, field))
  if field is some(text) {
    text_is_not_the_marker(marker, text)
    text_reads_back(marker, text)
  }
}

// Nothing that's written for a field, whatever its text and even if it's missing, ends that field,
// its row or the load.
pub proof fn written_ends_nothing(marker: [u8], field: [u8]?) {
  require is_marker(marker)
  claim stays_in_row(written(marker, field))
  claim not written(marker, field).has('\t')

  if field is some(text) { escaped_ends_nothing(text) }
}

// row.stet uses these two to join fields into a line.

pub proof fn joining_stays_in_row(a: [u8], b: [u8]) {
  require stays_in_row(a), stays_in_row(b)
  claim stays_in_row(a + b)

  if a.first() is some(first) {
    joining_stays_in_row(a[if first == '\\' { 2 } else { 1 }..], b)
  }
}

pub proof fn has_no_line_break(input: [u8]) {
  require stays_in_row(input)
  claim not input.has('\n') and not input.has('\r')

  if input.first() is some(first) {
    has_no_line_break(input[if first == '\\' { 2 } else { 1 }..])
  }
}

// The rest are steps toward `written_reads_back` and `written_ends_nothing`.

proof fn text_reads_back(marker: [u8], text: [u8]) {
  require is_marker(marker)
  claim read_field(written(marker, text)) == text

  escaped_reads_back(text, [])
  if text == marker and is_literal(marker) and text.size > 0 { literal_is_read_as_it_is(text[1..]) }
}

proof fn literal_is_read_as_it_is(text: [u8]) {
  require is_literal(text)
  claim read_field(text) == text

  if text.size > 0 { literal_is_read_as_it_is(text[1..]) }
}

proof fn escaped_reads_back(text: [u8], rest: [u8]) {
  claim read_field(escaped(text) + rest) == text + read_field(rest)

  if text.last() is some(last) {
    escaped_reads_back(text[..text.size - 1], escaped_byte(last) + rest)
  }
}

proof fn text_is_not_the_marker(marker: [u8], text: [u8]) {
  require is_marker(marker), can_write(marker, text)
  claim written(marker, text) != marker

  escaped_reads_back(text, [])
  if is_literal(marker) { literal_is_read_as_it_is(marker) }
}

proof fn escaped_ends_nothing(text: [u8]) {
  claim stays_in_row(escaped(text))
  claim not escaped(text).has('\t')

  if text.last() is some(last) {
    escaped_ends_nothing(text[..text.size - 1])
    joining_stays_in_row(escaped(text[..text.size - 1]), escaped_byte(last))
  }
}
