// The outermost layer of the format: a row is a line, its fields are separated by tabs, and a
// backslash starts an escape. A database also takes `\N` for a missing value, and `\.` for the end
// of the load.

const special = ascii_set("\\\t\n\r")

// Appends a field that has a value.
pub fn add_field(edit out: List<u8>, text: [u8]) {
  claim out == old out + escaped(text)

  var at = 0
  loop {
    invariant 0 <= at <= text.size and out == old out + escaped(text[..at])
    decreases text.size - at

    end = at + text[at..].find_in_or_end(special)
    out.extend(text[at..end])
    prove every i in at..=end { escaped(text[..i]) == escaped(text[..at]) + text[at..i] }
    if end == text.size { return }

    out.push('\\')
    out.push(match text[end] {
      '\t' => 't'
      '\n' => 'n'
      '\r' => 'r'
      else => '\\'
    })

    at = end + 1
  }
}

pub fn add_missing_field(edit out: List<u8>) {
  claim out == old out + ['\\', 'N']

  out.push('\\')
  out.push('N')
}

// The text of a field, which is none if it's missing.
pub spec fn written(field: [u8]?) -> [u8] {
  if field is some(text) { escaped(text) } else { ['\\', 'N'] }
}

pub spec fn escaped(text: [u8]) -> [u8] {
  claim text.size <= result.size <= 2 * text.size

  last = text.last() else return []
  escaped(text[..text.size - 1]) + escaped_byte(last)
}

spec fn escaped_byte(byte: u8) -> [u8] {
  match byte {
    '\\' => ['\\', '\\']
    '\t' => ['\\', 't']
    '\n' => ['\\', 'n']
    '\r' => ['\\', 'r']
    else => [byte]
  }
}

// The rest of this file describes the database's side, reading from left to right.

// A field's text, which is none if it's missing, and the input that's left after it.
pub spec data FieldReading { text: [u8]?, rest: [u8] }

pub spec fn next_field(input: [u8]) -> FieldReading {
  end = input.find_where(byte => byte is '\t' | '\n' | '\r') else input.size
  text: [u8]? = if input[..end] == ['\\', 'N'] { none } else { read_field(input[..end]) }
  FieldReading { text, rest: input[end..] }
}

// The text of the field that `input` starts with. It ends at the first tab or line break.
spec fn read_field(input: [u8]) -> [u8] {
  first = input.first() else return []
  if first is '\t' | '\n' | '\r' { return [] }
  if first != '\\' or input.size == 1 { return [first] + read_field(input[1..]) }

  byte: u8 = match input[1] {
    't' => '\t'
    'n' => '\n'
    'r' => '\r'
    else => input[1]
  }

  [byte] + read_field(input[2..])
}

// Whether a reader gets through all of `input` without meeting the end of a row or of the load,
// and isn't left in the middle of an escape. The only escapes allowed are those that this module
// means to write, so `\.` is ruled out.
pub spec fn stays_in_row(input: [u8]) -> Bool {
  first = input.first() else return true
  if first != '\\' {
    return first != '\n' and first != '\r' and stays_in_row(input[1..])
  }

  input.size >= 2 and input[1] is '\\' | 't' | 'n' | 'r' | 'N' and stays_in_row(input[2..])
}

// A field is read back exactly, as missing only if it was, and the reader stops just where it ends.
pub proof fn written_reads_back(field: [u8]?, rest: [u8]) {
  require rest.size > 0, rest[0] is '\t' | '\n'
  claim next_field(written(field) + rest) == FieldReading { text: field, rest }

  if field is some(text) {
    field_reads_back(text, [])
    field_ends_nothing(text)
    has_no_line_break(escaped(text))
  }
}

// Any text is read back exactly, whatever follows its field.
pub proof fn field_reads_back(text: [u8], rest: [u8]) {
  claim read_field(escaped(text) + rest) == text + read_field(rest)

  if text.last() is some(last) {
    field_reads_back(text[..text.size - 1], escaped_byte(last) + rest)
  }
}

// No text is written as the mark of a missing value.
pub proof fn field_is_not_missing(text: [u8]) { claim escaped(text) != ['\\', 'N'] }

// No text ends its field, its row or the load.
pub proof fn field_ends_nothing(text: [u8]) {
  claim stays_in_row(escaped(text))
  claim not escaped(text).has('\t')

  if text.last() is some(last) {
    field_ends_nothing(text[..text.size - 1])
    joining_stays_in_row(escaped(text[..text.size - 1]), escaped_byte(last))
  }
}

pub proof fn joining_stays_in_row(a: [u8], b: [u8]) {
  require stays_in_row(a), stays_in_row(b)
  claim stays_in_row(a + b)

  if a.first() is some(first) {
    joining_stays_in_row(a[if first == '\\' { 2 } else { 1 }..], b)
  }
}

pub proof fn has_no_line_break(input: [u8]) {
  require stays_in_row(input)
  claim not input.has('\n') and not input.has('\r')

  if input.first() is some(first) {
    has_no_line_break(input[if first == '\\' { 2 } else { 1 }..])
  }
}
