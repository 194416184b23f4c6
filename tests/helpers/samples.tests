// Makes nested types, and awkward values for them.
import bulkload { Bound, Quoting, RangeQuoting, Rules, Type, Value }
import random { Rng }
import time
import ./model { without_required }
import ./reader { Leaf, Span, Tree }
import ./shapes { record_of }

const pieces: List<Text> = [
  "NULL",
  "null",
  "nil",
  "empty",
  `\N`,
  `\.`,
  "\n\\.\n",
  `\`,
  `"`,
  "'",
  "^",
  ",",
  ";",
  "|",
  "\{",
  "}",
  "(",
  ")",
  "[",
  "]",
  "<",
  ">",
  " ",
  "\t",
  "\n",
  "\r",
  "\u{b}",
  "\u{c}",
  "a",
  "N",
  ".",
  "é",
  "😀",
]

const other_scalars: List<Type> = [
  :boolean,
  :int16,
  :int32,
  :int64,
  :float64,
  :numeric,
  :bytes,
  :date,
  :timestamp,
]

fn pick<T: Copy>(edit rng: Rng, choices: [T]) -> T { choices[rng.below(choices.size)] }

// These marks and words also turn up in scalars, in other containers and in the row's own escapes.
const marks = "\{}()[]<>,;|'\"\\^ \t\n\r.-:01Nnatfx"
const words: List<Text> = ["", "NULL", "nil", "empty", "N", "t", "0", "nan", "é", `\N`, `\.`]

// They're often ambiguous.
pub fn any_rules(edit rng: Rng) -> Rules {
  Rules {
    array: any_quoting(edit rng),
    record: any_quoting(edit rng),
    range: RangeQuoting {
      bounds: any_quoting(edit rng),
      open_exclusive: any_mark(edit rng),
      close_exclusive: any_mark(edit rng),
      empty: pick(edit rng, words),
    },
  }
}

// The default, an empty marker, or one that the samples often spell.
pub fn any_marker(edit rng: Rng) -> Text {
  if rng.below(2) == 0 { return pick(edit rng, [`\N`, ""]) }
  choices = pieces + ["0", "t", "f", "NaN", `{}`, "()", "(,)"]
  pick(edit rng, choices.filter(text => text.find_in(ascii_set("\\\t\n\r")) is none))
}

fn any_quoting(edit rng: Rng) -> Quoting {
  quote = any_mark(edit rng)
  others: List<Text> = ["", " \t\n\r\u{b}\u{c}", "e-"]
  Quoting {
    open: any_mark(edit rng),
    close: any_mark(edit rng),
    separator: any_mark(edit rng),
    quote,
    escape: if rng.below(4) == 0 { quote } else { any_mark(edit rng) },
    doubles_quotes: rng.below(2) == 0,
    missing: pick(edit rng, words),
    also_quoted: pick(edit rng, others),
  }
}

fn any_mark(edit rng: Rng) -> Ascii { marks[rng.below(marks.size)] }

// Most of them are text, which is the hardest to quote.
fn any_scalar(edit rng: Rng) -> Type {
  if rng.below(3) == 0 { return any_limited_scalar(edit rng) }
  match rng.below(6) {
    0 | 1 => :text
    2 => :text_separated_by(if rng.below(2) == 0 { ';' } else { ' ' })
    else => pick(edit rng, other_scalars)
  }
}

fn any_limited_scalar(edit rng: Rng) -> Type {
  match rng.below(5) {
    0 => :limited_text(1 + rng.below(8))
    1 => :uuid
    2 => :json
    3 => {
      var labels = pieces + [""]
      rng.shuffle(edit labels)
      :enum(copy labels[..1 + rng.below(4)])
    }
    else => {
      precision = pick(edit rng, [1, 2, 5, 18, 19, 20, 38, 1000])
      :limited_numeric(precision, rng.below(precision + 1))
    }
  }
}

pub fn any_type(edit rng: Rng, depth: Int) -> Type {
  if rng.below(6) == 0 { return :required(any_type(edit rng, depth)) }
  if depth == 0 { return any_scalar(edit rng) }
  match rng.below(6) {
    0 => any_scalar(edit rng)
    1 | 2 => :array(any_type(edit rng, depth - 1))
    3 => :range(any_type(edit rng, depth - 1))
    else => record_of(List.filled_by(1 + rng.below(3), _ => any_type(edit rng, depth - 1)))
  }
}

// About one part in 40 is made without regard to its type.
pub fn any_tree(edit rng: Rng, declared: Type) -> Tree {
  if rng.below(40) == 0 { return any_tree(edit rng, any_type(edit rng, 2)) }
  if rng.below(if declared is :required(_) { 20 } else { 7 }) == 0 { return :missing }
  bare = without_required(declared)
  match bare {
    :array(element) => any_array(edit rng, element, List.filled_by(6, _ => rng.below(4)))
    :record(fields) => :record(fields.map(field => any_tree(edit rng, field.type)))
    :range(_) if rng.below(6) == 0 => :empty
    :range(bound) => {
      lower = any_tree(edit rng, bound)
      upper = any_tree(edit rng, bound)
      has_lower = rng.below(if lower == :missing { 20 } else { 2 }) == 0
      has_upper = rng.below(if upper == :missing { 20 } else { 2 }) == 0
      :range(Span { has_lower, lower, upper, has_upper })
    }
    else => :leaf(any_leaf(edit rng, bare))
  }
}

// A few are just outside their type.
fn any_leaf(edit rng: Rng, declared: Type) -> Leaf {
  match declared {
    :boolean => :boolean(rng.below(2) == 0)
    :int16 => :int(around(edit rng, -32_768, 32_767))
    :int32 => :int(around(edit rng, -2_147_483_648, 2_147_483_647))
    :int64 => :int(any_int(edit rng))
    :float64 => {
      odd = [0.0, -0.0, 0.1, 5e-324, F64.infinity(), -F64.infinity(), 0.0 / 0.0]
      number = if rng.below(2) == 0 { pick(edit rng, odd) } else { F64.from_bits(rng.next()) }
      if number.is_nan() { :nan } else { :float(number.bits()) }
    }
    :numeric => :decimal(any_int(edit rng), rng.below(19))
    :limited_numeric(_, scale) => {
      units = if rng.below(8) == 0 { any_int(edit rng) } else { rng.between(-11, 11) * 10 }
      :decimal(units, min(scale + rng.below(3), 18))
    }
    :enum(labels) if rng.below(8) > 0 => :text(pick(edit rng, labels))
    :uuid => :text(any_uuid(edit rng))
    :json => :text(any_json(edit rng, 2))
    :bytes => :bytes(rng.bytes(rng.below(4)))
    :date => {
      year = min(around(edit rng, 1, 9999), 9999)
      :date(time.Date { year, month: 1 + rng.below(12), day: 1 + rng.below(28) })
    }
    :timestamp => {
      second = Moment.from_seconds(around(edit rng, -62_135_596_800, 253_402_300_799))
      :timestamp(second + pick(edit rng, [0us, 1us, 500ms, 999_999us]))
    }
    else => {
      text = List.filled_by(rng.below(3), _ => pick(edit rng, pieces)).join("")
      :text(if rng.below(60) == 0 { text + "\u{0}" } else { text })
    }
  }
}

// They're mostly zeros, so that any digit may be the one that decides their order.
pub fn any_uuid(edit rng: Rng) -> Text {
  var text = List.filled(32, u8('0'))
  for _ in 0..rng.below(3) { text[rng.below(32)] = pick(edit rng, "19aAbBfF".bytes) }
  if rng.below(2) == 0 {
    for at in [20, 16, 12, 8] { text.insert(at, '-') }
  }

  if rng.below(8) == 0 {
    text[rng.below(text.size)] = pick(edit rng, "-0/:@G`g +".bytes)
  }

  if rng.below(30) == 0 { _ = text.remove(rng.below(text.size)) }
  text.utf8_lossy()
}

const json_scalars = `null true false 0 -0 10 1.50 -0.5e3 2E+1000 1e-01000 1e1001`
const json_characters = `a é , ] \" \\ \/ \n u0000 \u00e9 \ud7ff \uE000 \ud800\udc00 \uDBFF\uDFFF`
const json_slips = `[ ] { } , : " \ 0 - + . e u x \u0000 \ud800 \udfff \u12`

fn any_word(edit rng: Rng, list: Str) -> Text { pick(edit rng, list.words().list()) }

// A few have a slip, which may be at any depth.
pub fn any_json(edit rng: Rng, depth: Int) -> Text {
  var text = match rng.below(if depth == 0 { 2 } else { 4 }) {
    0 => any_word(edit rng, json_scalars)
    1 => any_json_string(edit rng)
    2 => "[" + List.filled_by(rng.below(3), _ => any_json(edit rng, depth - 1)).join(",") + "]"
    else => {
      members = List.filled_by(rng.below(3), _ => {
        any_json_string(edit rng) + any_space(edit rng) + ":" + any_json(edit rng, depth - 1)
      })

      "\{" + any_space(edit rng) + members.join("," + any_space(edit rng)) + "}"
    }
  }

  if rng.below(8) == 0 {
    start = text.first_bytes(rng.below(text.size + 1))
    end = text.last_bytes(max(text.size - start.size - rng.below(2), 0))
    slip = if rng.below(2) == 0 { any_word(edit rng, json_slips) } else { any_space(edit rng) }
    text = "{start}{slip}{end}"
  }

  any_space(edit rng) + text + any_space(edit rng)
}

fn any_json_string(edit rng: Rng) -> Text {
  "\"" + List.filled_by(rng.below(3), _ => any_word(edit rng, json_characters)).join("") + "\""
}

fn any_space(edit rng: Rng) -> Text {
  if rng.below(4) == 0 { pick(edit rng, [" ", "\t", "\r\n"]) } else { "" }
}

fn around(edit rng: Rng, low: Int, high: Int) -> Int {
  if rng.below(20) == 0 { return pick(edit rng, [low - 1, high + 1]) }
  if rng.below(4) == 0 { pick(edit rng, [low, high]) } else { rng.between(low, high) }
}

fn any_int(edit rng: Rng) -> Int {
  if rng.below(4) == 0 { return pick(edit rng, [Int.min_value(), 0, Int.max_value()]) }
  Int.wrap(rng.next()) >> rng.below(64)
}

fn any_array(edit rng: Rng, element: Type, sizes: [Int]) -> Tree {
  size = if rng.below(12) == 0 { rng.below(3) } else { sizes[0] }
  :array(List.filled_by(size, _ => {
    if without_required(element) is :array(inner) and rng.below(40) > 0 {
      any_array(edit rng, inner, sizes[1..])
    } else {
      any_tree(edit rng, element)
    }
  }))
}

pub fn value_of(tree: Tree) -> Value {
  match tree {
    :missing => :missing
    :leaf(:text(text)) => :text(text)
    :leaf(:boolean(flag)) => :boolean(flag)
    :leaf(:int(number)) => :int(number)
    :leaf(:float(bits)) => :float(F64.from_bits(bits))
    :leaf(:nan) => :float(0.0 / 0.0)
    :leaf(:decimal(units, places)) => :decimal(units, places)
    :leaf(:bytes(bytes)) => :bytes(bytes)
    :leaf(:date(date)) => :date(date)
    :leaf(:timestamp(moment)) => :timestamp(moment)
    :array(items) => :array(items.map(value_of))
    :record(fields) => :record(fields.map(value_of))
    :range(span) =>
      :range(bound_of(span.lower, span.has_lower), bound_of(span.upper, span.has_upper))
    :empty => :empty_range
  }
}

fn bound_of(tree: Tree, is_included: Bool) -> Bound {
  if tree is :missing and not is_included { return :unbounded }
  if is_included { :inclusive(value_of(tree)) } else { :exclusive(value_of(tree)) }
}
