// A slow, plain reader of the format, which works from the outside in as a database does. It's
// written from PostgreSQL's manual, and calls none of the package's code.
import bulkload { Places, Quoting, Rules, Type }
import codec
import time

// A value that owns its text. A range's absent bound is `:missing`, and isn't included.
pub type Tree = missing | leaf(Leaf) | array(List<Tree>) | record(List<Tree>) | range(Span) | empty
pub data Span { has_lower: Bool, lower: Tree, upper: Tree, has_upper: Bool }

pub type Leaf =
  | text(Text)
  | boolean(Bool)
  | int(Int)
  | float(u64)  // Its bits, so that 0 and -0 differ.
  | nan
  | decimal(Int, Places)
  | bytes(List<u8>)
  | date(time.Date)
  | timestamp(Moment)

// The types have to be plain, since a demand doesn't change how a value is read.
pub fn read_rows(types: [Type], text: Str, rules: Rules, marker: Str) -> List<List<Tree>> {
  expect not text.has('\r') and not text.has(0)
  lines = text.split('\n').list()
  expect lines.last() == ""
  lines[..lines.size - 1].map(line => {
    fields = line.split('\t').list()
    expect fields.size == types.size
    List.filled_by(types.size, i => {
      if fields[i] == marker {
        Tree.missing
      } else {
        read_value(types[i], unescape(fields[i]), rules)
      }
    })
  })
}

fn unescape(field: Str) -> Text {
  var text = "", input = field
  while input.next_char() is some(c) {
    text.push_char(
      if c != '\\' {
        c
      } else {
        match input.next_char() {
          some('\\') => '\\'
          some('t') => '\t'
          some('n') => '\n'
          some('r') => '\r'
          some(first) if first is '0'..='1' => {
            rest = input[..2]
            input = input[2..]
            Char(u8("{first}{rest}".parse_digits(8) else panic("not octal, in {field}")))
          }
          some(other) if Int(other) >= 128 => other
          else => panic("an end marker, or some other stray escape, in {field}")
        }
      }
    )
  }

  text
}

fn read_value(declared: Type, text: Str, rules: Rules) -> Tree {
  var input = Input { chars: text.char_list() }
  tree = match declared {
    :array(element) => input.array(element, rules)
    :record(fields) => input.record(fields.map(field => field.type), rules)
    :range(_) if text == rules.range.empty => return :empty
    :range(bound) => input.range(bound, rules)
    else => return :leaf(read_leaf(declared, text) else panic("{text} isn't a {declared}"))
  }

  expect input.at == input.chars.size
  tree
}

fn read_leaf(declared: Type, text: Str) -> Leaf? {
  match declared {
    :text | :text_separated_by(_) => :text(text)
    :boolean => if text == "t" or text == "f" { :boolean(text == "t") } else { none }
    :int16 | :int32 | :int64 => :int(try text.to_int())
    :float64 => match text {
      "NaN" => :nan
      "Infinity" => :float(F64.infinity().bits())
      "-Infinity" => :float((-F64.infinity()).bits())
      else => :float((try text.to_float()).bits())
    }
    :numeric => {
      (whole, after_point) = text.cut('.')
      fraction = after_point else ""
      :decimal(try "{whole}{fraction}".to_int(), try Places.of(fraction.size))
    }
    :bytes => :bytes(try codec.from_hex(try text.strip_prefix(`\x`)))
    :date => :date(try time.Date.parse(text))
    :timestamp => :timestamp(try time.parse(text))
    else => none
  }
}

type Input { chars: List<Char>, at: Int = 0 }

fn Input.eat(edit self, mark: Ascii) -> Bool {
  is_there = @chars.get(@at) == Char(mark)
  if is_there { @at += 1 }
  is_there
}

fn Input.next(edit self) -> Char {
  @at += 1
  @chars[@at - 1]
}

fn Input.array(edit self, element: Type, rules: Rules) -> Tree {
  marks = Quoting { ..rules.array, separator: own_separator(element) else rules.array.separator }
  var items = List<Tree>()
  expect @eat(marks.open)
  while not @eat(marks.close) {
    if not items.is_empty() { expect @eat(marks.separator) }
    items.push(
      if element is :array(inner) {
        @array(inner, rules)
      } else {
        @element(element, marks, [marks.separator, marks.open, marks.close], rules)
      }
    )
  }

  :array(items)
}

fn own_separator(element: Type) -> Ascii? {
  match element {
    :text_separated_by(separator) => separator
    :array(inner) => own_separator(inner)
    else => none
  }
}

fn Input.record(edit self, types: [Type], rules: Rules) -> Tree {
  marks = rules.record
  var fields = List<Tree>()
  expect @eat(marks.open)
  for declared in types {
    if not fields.is_empty() { expect @eat(marks.separator) }
    fields.push(@element(declared, marks, [marks.separator, marks.close], rules))
  }

  expect @eat(marks.close)
  :record(fields)
}

fn Input.range(edit self, bound: Type, rules: Rules) -> Tree {
  marks = rules.range.bounds
  ends = [marks.separator, marks.close, rules.range.close_exclusive]
  has_lower = @eat(marks.open)
  if not has_lower { expect @eat(rules.range.open_exclusive) }
  lower = @element(bound, marks, ends, rules)
  expect @eat(marks.separator)
  upper = @element(bound, marks, ends, rules)
  has_upper = @eat(marks.close)
  if not has_upper { expect @eat(rules.range.close_exclusive) }
  :range(Span { has_lower, lower, upper, has_upper })
}

fn Input.element(edit self, declared: Type, marks: Quoting, ends: [Ascii], rules: Rules) -> Tree {
  var text = "", is_in_quotes = false, was_quoted = false
  while is_in_quotes or not ends.any(end => @chars[@at] == Char(end)) {
    if @eat(marks.quote) {
      may_be_doubled = marks.doubles_quotes or marks.escape == marks.quote
      is_doubled = is_in_quotes and may_be_doubled and @eat(marks.quote)
      if is_doubled { text.push(marks.quote) } else { is_in_quotes = not is_in_quotes }
      was_quoted = true
    } else {
      _ = @eat(marks.escape)
      text.push_char(@next())
    }
  }

  if was_quoted { return read_value(declared, text, rules) }

  // A database may drop the white space around an element that isn't quoted, whatever the rules
  // say.
  bare = text.trim_chars(ascii_set(" \t\n\r\u{b}\u{c}"))
  if bare.lower_ascii() == marks.missing.lower_ascii() { return :missing }
  read_value(declared, bare, rules)
}
