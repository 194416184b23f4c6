// Says which texts are JSON, by RFC 8259's grammar and the limits on what's accepted. None of this
// runs. json_text.stet is proved to follow it, and the limits are spelled out again here, so as not
// to share the code's.
//
// Each function gives the end of what starts at `at`, or none if it isn't there.

pub spec fn is_json(text: [u8]) -> Bool { value_end(text, space_end(text, 0), 0) == text.size }

// A value that's inside `depth` arrays and objects, and the white space after it.
pub spec fn value_end(text: [u8], at: Int, depth: Int) -> Int? {
  decreases (text.size - at, 0)
  claim if result is some(end) { at < end <= text.size }

  first = try text.get(at)
  if first is not '[' | '{' { return space_end(text, try scalar_end(text, at)) }
  if depth >= 1000 { return none }

  closer: u8 = if first == '[' { ']' } else { '}' }
  inside = space_end(text, at + 1)
  mark_end(text, inside, closer) else items_end(text, inside, closer, depth + 1)
}

// One or more elements or members, and the closing bracket.
pub spec fn items_end(text: [u8], at: Int, closer: u8, depth: Int) -> Int? {
  decreases (text.size - at, 1)
  claim if result is some(end) { at < end <= text.size }

  start = if closer == ']' { at } else { try key_end(text, at) }
  later_items_end(text, try value_end(text, start, depth), closer, depth)
}

// What follows an element or a member.
pub spec fn later_items_end(text: [u8], at: Int, closer: u8, depth: Int) -> Int? {
  decreases (text.size - at, 0)
  claim if result is some(end) { at < end <= text.size }

  mark_end(text, at, closer) else items_end(text, try mark_end(text, at, ','), closer, depth)
}

pub spec fn key_end(text: [u8], at: Int) -> Int? {
  claim if result is some(end) { 0 <= at < end <= text.size }

  mark_end(text, space_end(text, try string_end(text, at)), ':')
}

pub spec fn mark_end(text: [u8], at: Int, mark: u8) -> Int? {
  if text.get(at) == mark { space_end(text, at + 1) } else { none }
}

pub spec fn space_end(text: [u8], at: Int) -> Int {
  decreases text.size - at
  claim at <= result <= max(at, text.size)

  if text.get(at) is some(' ' | '\t' | '\n' | '\r') { space_end(text, at + 1) } else { at }
}

pub spec fn scalar_end(text: [u8], at: Int) -> Int? {
  claim if result is some(end) { at < end <= text.size }

  string_end(text, at)
    else number_end(text, at)
    else word_end(text, at, "true")
    else word_end(text, at, "false")
    else word_end(text, at, "null")
}

pub spec fn word_end(text: [u8], at: Int, word: [u8]) -> Int? {
  end = at + word.size
  if 0 <= at and end <= text.size and text[at..end] == word { end } else { none }
}

pub spec fn string_end(text: [u8], at: Int) -> Int? {
  if text.get(at) == '"' { characters_end(text, at + 1) } else { none }
}

// The rest of a string, with its closing quote.
pub spec fn characters_end(text: [u8], at: Int) -> Int? {
  decreases text.size - at
  claim if result is some(end) { at < end <= text.size }

  match try text.get(at) {
    '"' => at + 1
    '\\' => characters_end(text, try escape_end(text, at))
    0..=0x1f => none
    else => characters_end(text, at + 1)
  }
}

// A surrogate pair counts as one escape.
pub spec fn escape_end(text: [u8], at: Int) -> Int? {
  if text.get(at + 1) is some('"' | '\\' | '/' | 'b' | 'f' | 'n' | 'r' | 't') { return at + 2 }

  first = try code_unit(text, at)
  if 0 < first < 0xd800 or first >= 0xe000 { return at + 6 }
  second = try code_unit(text, at + 6)
  if 0xd800 <= first < 0xdc00 <= second < 0xe000 { at + 12 } else { none }
}

// The number in an escape of four hex digits.
pub spec fn code_unit(text: [u8], at: Int) -> Int? {
  if at < 0 or at + 6 > text.size or text[at] != '\\' or text[at + 1] != 'u' { return none }
  hex = text[at + 2..at + 6]
  if hex.all(digit => digit_of(digit) < 16) { value_of_digits(hex, 16) } else { none }
}

pub spec fn number_end(text: [u8], at: Int) -> Int? {
  claim if result is some(end) { at < end <= text.size }

  sign = if text.get(at) == '-' { at + 1 } else { at }
  whole = if text.get(sign) == '0' { sign + 1 } else { try digits_end(text, sign) }
  fraction = if text.get(whole) == '.' { try digits_end(text, whole + 1) } else { whole }
  has_exponent = text.get(fraction) is some('e' | 'E')
  end = if has_exponent { try exponent_end(text, fraction + 1) } else { fraction }
  if end - at <= 1000 { end } else { none }
}

pub spec fn exponent_end(text: [u8], at: Int) -> Int? {
  sign = if text.get(at) is some('+' | '-') { at + 1 } else { at }
  end = try digits_end(text, sign)
  if value_of_digits(text[sign..end], 10) <= 1000 { end } else { none }
}

// One or more digits.
pub spec fn digits_end(text: [u8], at: Int) -> Int? {
  decreases text.size - at
  claim if result is some(end) { 0 <= at < end <= text.size }

  if text.get(at) is some('0'..='9') { digits_end(text, at + 1) else at + 1 } else { none }
}
