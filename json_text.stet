// Checks that text is exactly one JSON value, by RFC 8259, and one that jsonb can store. Stet's own
// parser would build a document, which can take many times the row's limit in memory.
//
// Each function that takes `at` reads what starts there, and returns where it ends.

import ./spec/json_grammar as grammar

const max_depth = 1000
const max_number_size = 1000
const max_exponent = 1000

const white_space = ascii_set(" \t\n\r")
const digits = ascii_set("0123456789")
const special_in_string = ascii_set_where(byte => byte < ' ' or byte is '"' | '\\')

pub type JsonProblem =
  | malformed
  | escaped_nul
  | lone_surrogate
  | too_deep
  | number_too_long
  | exponent_too_large

JsonProblem is Shown {
  fn text(self) -> Text {
    match self {
      :malformed => "the text isn't exactly one JSON value"
      :escaped_nul => "JSON can't have an escaped NUL character"
      :lone_surrogate => "JSON can't have an escaped surrogate outside a pair"
      :too_deep => "JSON can't have more than {max_depth} levels of arrays and objects"
      :number_too_long => "a number in JSON can't be longer than {max_number_size} characters"
      :exponent_too_large => "a number in JSON can't have an exponent beyond ±{max_exponent}"
    }
  }
}

// It doesn't recurse, since a browser's stack may not hold `max_depth` levels.
pub fn check(text: [u8]) fails JsonProblem {
  claim succeeds == grammar.is_json(text)

  // The closing bracket of each array and object that's open.
  var closers = List<u8>(), at = skip_space(text, 0)
  loop {
    invariant 0 <= at <= text.size and closers.size <= max_depth
    invariant grammar.is_json(text)
      == ends_well(text, grammar.value_end(text, at, closers.size), closers)

    if text.get(at) is some('[' | '{') {
      if closers.size == max_depth { fail :too_deep }
      closer: u8 = if text[at] == '[' { ']' } else { '}' }
      closers.push(closer)
      at = skip_space(text, at + 1)
      if text.get(at) != closer {
        at = skip_key(text, at, closer)
        continue
      }
    } else {
      at = skip_space(text, skip_scalar(text, at))
    }

    while closers.size > 0 and text.get(at) == closers.last() {
      invariant every closer in closers { closer is ']' | '}' }
      invariant grammar.is_json(text) == ends_well(text, at, closers)

      _ = closers.pop()
      at = skip_space(text, at + 1)
    }

    innermost = closers.last() else break
    at = skip_key(text, skip_mark(text, at, ','), innermost)
  }

  if at != text.size { fail :malformed }
}

// Whether what follows a value closes the open arrays and objects, and then ends.
spec fn ends_well(text: [u8], value_end: Int?, closers: [u8]) -> Bool {
  decreases closers.size

  at = value_end else return false
  innermost = closers.last() else return at == text.size
  end = grammar.later_items_end(text, at, innermost, closers.size)
  ends_well(text, end, closers[..closers.size - 1])
}

fn skip_space(text: [u8], at: Size) -> Size {
  claim result == grammar.space_end(text, at)

  text.skip(at, white_space)
}

// Skips the white space after the mark too.
fn skip_mark(text: [u8], at: Size, mark: u8) -> Size fails JsonProblem {
  if text.get(at) != mark { fail :malformed }
  skip_space(text, at + 1)
}

// An object's values each follow a key and a colon, and an array's follow nothing.
fn skip_key(text: [u8], at: Size, closer: u8) -> Size fails JsonProblem {
  if closer == ']' { return at }
  skip_mark(text, skip_space(text, skip_string(text, at)), ':')
}

fn skip_scalar(text: [u8], at: Size) -> Size fails JsonProblem {
  claim if grammar.scalar_end(text, at) is some(after) {
    succeeds and result == after
  } else {
    fails
  }

  match text.get(at) {
    some('"') => skip_string(text, at)
    some('t') => skip_word(text, at, "true")
    some('f') => skip_word(text, at, "false")
    some('n') => skip_word(text, at, "null")
    else => skip_number(text, at)
  }
}

fn skip_word(text: [u8], at: Size, word: [u8]) -> Size fails JsonProblem {
  if not text[at..].starts_with(word) { fail :malformed }
  at + word.size
}

fn skip_string(text: [u8], at: Size) -> Size fails JsonProblem {
  claim if grammar.string_end(text, at) is some(after) {
    succeeds and result == after
  } else {
    fails
  }

  if text.get(at) != '"' { fail :malformed }
  var end = at + 1
  loop {
    invariant 0 <= end <= text.size
    invariant grammar.characters_end(text, end) == grammar.string_end(text, at)

    spec start = end
    end += text[end..].find_in_or_end(special_in_string)
    prove every i in start..=end {
      grammar.characters_end(text, i) == grammar.characters_end(text, start)
    }

    match text.get(end) {
      some('"') => return end + 1
      some('\\') => end = skip_escape(text, end)
      else => fail :malformed
    }
  }
}

fn skip_escape(text: [u8], at: Size) -> Size fails JsonProblem {
  claim if grammar.escape_end(text, at) is some(after) {
    succeeds and result == after
  } else {
    fails
  }

  if text.get(at + 1) is some('"' | '\\' | '/' | 'b' | 'f' | 'n' | 'r' | 't') { return at + 2 }
  unit = code_unit(text, at) else fail :malformed
  match unit {
    0 => fail :escaped_nul
    0xd800..=0xdbff if code_unit(text, at + 6) is some(0xdc00..=0xdfff) => at + 12
    0xd800..=0xdfff => fail :lone_surrogate
    else => at + 6
  }
}

// The number in an escape such as \u00e9, if there's one at `at`.
fn code_unit(text: [u8], at: Size) -> Int? {
  claim result == grammar.code_unit(text, at)

  if at > text.size - 6 or text[at] != '\\' or text[at + 1] != 'u' { return none }
  text[at + 2..at + 6].parse_digits(16)
}

fn skip_number(text: [u8], at: Size) -> Size fails JsonProblem {
  claim if grammar.number_end(text, at) is some(after) {
    succeeds and result == after
  } else {
    fails
  }

  var end = if text.get(at) == '-' { at + 1 } else { at }
  end = if text.get(end) == '0' { end + 1 } else { skip_digits(text, end) }
  if text.get(end) == '.' { end = skip_digits(text, end + 1) }
  if text.get(end) is some('e' | 'E') { end = skip_exponent(text, end + 1) }
  if end - at > max_number_size { fail :number_too_long }
  end
}

fn skip_exponent(text: [u8], at: Size) -> Size fails JsonProblem {
  claim if grammar.exponent_end(text, at) is some(after) {
    succeeds and result == after
  } else {
    fails
  }

  start = if text.get(at) is some('+' | '-') { at + 1 } else { at }
  end = skip_digits(text, start)
  exponent = text[start..end].parse_digits(10) else fail :exponent_too_large
  if exponent > max_exponent { fail :exponent_too_large }
  end
}

// There has to be at least one.
fn skip_digits(text: [u8], at: Size) -> Size fails JsonProblem {
  claim if grammar.digits_end(text, at) is some(after) {
    succeeds and result == after
  } else {
    fails
  }

  end = text.skip(at, digits)
  prove every i in at..end { grammar.digits_end(text, i) == grammar.digits_end(text, at) }
  if end == at { fail :malformed }
  end
}
