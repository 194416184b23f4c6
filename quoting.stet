// Quotes one element of one container. An element that is itself a container gets here as text
// that's already finished, which is how the escapes come to be applied from the inside out.

// How one kind of container is written. An element is put in quotes if it's empty, if it's the
// `missing` word in any mix of cases, or if it has white space, one of the five marks or one of
// `also_quoted`.
pub data Quoting {
  open: Ascii,
  close: Ascii,
  separator: Ascii = ',',
  quote: Ascii = '"',
  // Between quotes, this is written twice. If the format has no escape, make it the quote.
  escape: Ascii = '\\',
  // Between quotes, a quote is written twice if this is true, and otherwise follows an escape.
  doubles_quotes: Bool,
  // What's written, without quotes, for a missing element.
  missing: Text,
  // It takes only ASCII.
  also_quoted: Text = "",
}

const white_space = ascii_set(" \t\n\r\u{b}\u{c}")

// A Quoting that's known to be unambiguous, with the sets that it searches for.
pub type Quoter { pub readonly rules: Quoting, needs_quotes: AsciiSet, needs_escape: AsciiSet }
  claim every byte: u8 { @needs_quotes.has(byte) == @rules.is_special(byte) }
  claim every byte: u8 {
    @needs_escape.has(byte) == (byte == @rules.quote or byte == @rules.escape)
  }
  claim every byte in @rules.missing.bytes { not @rules.is_special(byte) }
  claim @rules.close != @rules.open and @rules.close != @rules.separator
  claim @rules.quote != @rules.close and @rules.quote != @rules.separator

// The rules have to have passed the checks of `setup.quoter_for`.
pub fn Quoter.new(take rules: Quoting) -> Quoter {
  proved require rules.also_quoted.is_ascii() and rules.is_word(rules.missing)
  proved require rules.close != rules.open and rules.close != rules.separator
  proved require rules.quote != rules.close and rules.quote != rules.separator
  claim result.rules == old rules

  needs_quotes = ascii_set_where(byte => rules.is_special(byte))
  needs_escape = ascii_set_where(byte => byte == rules.quote or byte == rules.escape)
  Quoter { rules, needs_quotes, needs_escape }
}

// The marks that have to differ from each other.
pub fn Quoting.marks(self) -> List<u8> {
  var marks: List<u8> = [@open, @close, @separator, @quote]
  if @escape != @quote { marks.push(@escape) }
  marks
}

// Whether this can be written without quotes, as a word with a meaning of its own.
pub fn Quoting.is_word(self, word: Str) -> Bool {
  word.bytes.all(byte => byte != 0 and not @is_special(byte))
}

internal fn Quoting.is_special(self, byte: u8) -> Bool {
  byte == @open
    or byte == @close
    or byte == @separator
    or byte == @quote
    or byte == @escape
    or white_space.has(byte)
    or (byte < 128 and @also_quoted.has(byte))
}

pub fn Quoter.add_missing(self, edit out: List<u8>) {
  claim out == old out + @written(none)

  out.extend(@rules.missing)
}

// Takes all of `out` from `start` on as one element, and puts it in quotes if it needs them.
pub fn Quoter.finish_element(self, edit out: List<u8>, start: Size, edit scratch: List<u8>) {
  require start <= out.size
  claim out == (old out)[..start] + @written((old out)[start..])
  claim scratch.size <= max(old scratch.size, old out.size)

  if @can_be_bare(out[start..]) { return }

  scratch.clear()
  scratch.extend(out[start..])
  out.truncate(start)
  out.push(@rules.quote)
  @add_escaped(edit out, scratch)
  out.push(@rules.quote)
}

fn Quoter.can_be_bare(self, text: [u8]) -> Bool {
  claim result == is_bare(@rules, text)

  text.size > 0
    and text.find_in_or_end(@needs_quotes) == text.size
    and not text.equals_no_case_ascii(@rules.missing)
}

fn Quoter.add_escaped(self, edit out: List<u8>, text: [u8]) {
  claim out == old out + escaped(@rules, text)

  var at = 0
  loop {
    invariant 0 <= at <= text.size and out == old out + escaped(@rules, text[..at])
    decreases text.size - at

    end = at + text[at..].find_in_or_end(@needs_escape)
    out.extend(text[at..end])
    prove every i in at..=end {
      escaped(@rules, text[..i]) == escaped(@rules, text[..at]) + text[at..i]
    }

    if end == text.size { return }
    out.push(if @rules.doubles_quotes { text[end] } else { @rules.escape })
    out.push(text[end])
    at = end + 1
  }
}

// The text of an element, which is none if it's missing.
pub spec fn Quoter.written(self, element: [u8]?) -> [u8] {
  claim if element is some(text) { text.size <= result.size <= 2 * text.size + 2 }

  text = element else return @rules.missing.bytes
  if is_bare(@rules, text) { text } else { [@rules.quote] + escaped(@rules, text) + [@rules.quote] }
}

spec fn is_bare(rules: Quoting, text: [u8]) -> Bool {
  text.size > 0
    and not text.equals_no_case_ascii(rules.missing)
    and every byte in text { not rules.is_special(byte) }
}

spec fn escaped(rules: Quoting, text: [u8]) -> [u8] {
  claim text.size <= result.size <= 2 * text.size

  last = text.last() else return []
  escaped(rules, text[..text.size - 1]) + escaped_byte(rules, last)
}

spec fn escaped_byte(rules: Quoting, byte: u8) -> [u8] {
  if byte == rules.quote and rules.doubles_quotes { return [rules.quote, rules.quote] }
  if byte == rules.quote or byte == rules.escape { [rules.escape, byte] } else { [byte] }
}

// The rest of this file describes the database's side, reading from left to right.

spec data Reading { text: [u8], rest: [u8] }

// Reads up to and including the closing quote.
spec fn read_quoted(rules: Quoting, input: [u8]) -> Reading {
  claim result.text.size + result.rest.size <= input.size

  first = input.first() else return Reading { text: [], rest: [] }
  is_pair = input.size >= 2
    and if first == rules.quote {
      input[1] == rules.quote and (rules.doubles_quotes or rules.escape == rules.quote)
    } else {
      first == rules.escape
    }

  if first == rules.quote and not is_pair { return Reading { text: [], rest: input[1..] } }
  size = if is_pair { 2 } else { 1 }
  later = read_quoted(rules, input[size..])
  Reading { text: [input[size - 1]] + later.text, rest: later.rest }
}

// Whether a byte means something outside quotes. It's apart from `is_special`, so that a mark which
// the code forgets to quote is still one to the reader. A database may drop white space there,
// whatever the rules say, so the reader never takes that as part of an element.
spec fn has_meaning(rules: Quoting, byte: u8) -> Bool {
  [rules.open, rules.close, rules.separator, rules.quote, rules.escape].has(byte)
    or byte is ' ' | '\t'..='\r'
    or (byte < 128 and rules.also_quoted.has(byte))
}

// Reads up to the first byte that means something to the container.
spec fn read_bare(rules: Quoting, input: [u8]) -> Reading {
  claim result.text.size + result.rest.size <= input.size

  if input.size == 0 or has_meaning(rules, input[0]) { return Reading { text: [], rest: input } }
  later = read_bare(rules, input[1..])
  Reading { text: [input[0]] + later.text, rest: later.rest }
}

// An element's text, which is none if it's missing, and the input that's left after it.
pub spec data Element { text: [u8]?, rest: [u8] }

pub spec fn read_element(rules: Quoting, input: [u8]) -> Element {
  claim result.rest.size <= input.size
  claim if result.text is some(text) { text.size <= input.size }

  is_quoted = input.size > 0 and input[0] == rules.quote
  found = if is_quoted { read_quoted(rules, input[1..]) } else { read_bare(rules, input) }
  is_missing = not is_quoted and found.text.equals_no_case_ascii(rules.missing)
  Element { text: if is_missing { none } else { found.text }, rest: found.rest }
}

// Under any rules, an element that's followed by a separator or a bracket is read back exactly. It
// is read as missing only if it was, and the reader stops just where it ends.
pub proof fn element_reads_back(quoter: Quoter, element: [u8]?, rest: [u8]) {
  require rest.size > 0, rest[0] != quoter.rules.quote
  require rest[0] == quoter.rules.separator
    or rest[0] == quoter.rules.close
    or quoter.rules.is_special(rest[0])
  claim read_element(quoter.rules, quoter.written(element) + rest)
    == Element { text: element, rest }

  if element is some(text) and not is_bare(quoter.rules, text) {
    quoted_reads_back(quoter.rules, text, [quoter.rules.quote] + rest)
  } else {
    bare_reads_back(quoter.rules, quoter.written(element), rest)
  }
}

proof fn bare_reads_back(rules: Quoting, text: [u8], rest: [u8]) {
  require every byte in text { not rules.is_special(byte) }
  require rest.size > 0, rules.is_special(rest[0])
  claim read_bare(rules, text + rest).text == text and read_bare(rules, text + rest).rest == rest

  if text.size > 0 { bare_reads_back(rules, text[1..], rest) }
}

proof fn quoted_reads_back(rules: Quoting, text: [u8], rest: [u8]) {
  claim read_quoted(rules, escaped(rules, text) + rest).text == text + read_quoted(rules, rest).text
  claim read_quoted(rules, escaped(rules, text) + rest).rest == read_quoted(rules, rest).rest

  if text.last() is some(last) {
    quoted_reads_back(rules, text[..text.size - 1], escaped_byte(rules, last) + rest)
  }
}
