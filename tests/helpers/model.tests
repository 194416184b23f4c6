// A plain statement of which values belong to a type. It shares nothing with the code or claims.
import bulkload { Field, Type }
import json
import time
import uuid
import ./reader { Leaf, Span, Tree }

pub fn fits(declared: Type, tree: Tree) -> Bool {
  if declared is :required(inner) { return tree != :missing and fits(inner, tree) }
  match tree {
    :missing => true
    :leaf(leaf) => leaf_fits(declared, leaf)
    :array(items) =>
      declared is :array(_) and (items.is_empty() or shape(declared, tree) is not none)
    :record(found) => declared is :record(fields)
      and found.size == fields.size
      and List.filled_by(found.size, i => i).all(i => fits(fields[i].type, found[i]))
    :range(span) => declared is :range(bound) and span_fits(without_required(bound), span)
    :empty => declared is :range(_)
  }
}

// With an empty marker, a column of empty text has no spelling of its own.
pub fn is_accepted(columns: [Field], row: [Tree], marker: Str) -> Bool {
  fits(:record(columns), :record(row)) and not (marker == "" and row.has(:leaf(:text(""))))
}

pub fn without_required(declared: Type) -> Type {
  if declared is :required(inner) { without_required(inner) } else { declared }
}

// The type with none of its demands, at any depth.
pub fn plain(declared: Type) -> Type {
  match declared {
    :required(inner) => plain(inner)
    :limited_text(_) | :enum(_) | :uuid | :json => :text
    :limited_numeric(_, _) => :numeric
    :array(element) => :array(plain(element))
    :record(fields) => :record(fields.map(plain_field))
    :range(bound) => :range(plain(bound))
    else => declared
  }
}

pub fn plain_field(field: Field) -> Field { Field { name: field.name, type: plain(field.type) } }

// The size of each dimension, if there's one such size and it isn't 0.
fn shape(declared: Type, tree: Tree) -> List<Int>? {
  :array(element) = without_required(declared) else {
    return if fits(declared, tree) { List<Int>() } else { none }
  }

  :array(items) = tree else return none
  inner = try shape(element, try items.first())
  if items.all(item => shape(element, item) == inner) { [items.size].list() + inner } else { none }
}

fn leaf_fits(declared: Type, leaf: Leaf) -> Bool {
  match leaf {
    :text(text) => text_fits(declared, text) and not text.contains("\u{0}")
    :boolean(_) => declared is :boolean
    :int(number) => declared is :int64
      or (declared is :int32 and i32.of(number) is not none)
      or (declared is :int16 and i16.of(number) is not none)
    :float(_) | :nan => declared is :float64
    :decimal(units, places) => {
      :limited_numeric(p, s) = declared else return declared is :numeric
      (before, after) = digits_needed(units, places)
      before <= p - s and after <= s
    }
    :bytes(_) => declared is :bytes
    :date(date) => declared is :date and date.year >= 1
    :timestamp(moment) => declared is :timestamp
      and at("0001-01-01T00:00:00Z") <= moment <= at("9999-12-31T23:59:59.999999Z")
  }
}

fn text_fits(declared: Type, text: Str) -> Bool {
  match declared {
    :text | :text_separated_by(_) => true
    :limited_text(limit) => text.char_list().size <= limit
    :enum(labels) => labels.any(label => label == text)
    :uuid => text.size is 32 | 36 and uuid.parse_any_form(text) is not none
    :json => is_json(text)
    else => false
  }
}

pub fn is_json(text: Str) -> Bool {
  options = json.Options { max_depth: 1000, allow_duplicates: true, from_request: true }
  document = json.parse_with(text, options) catch _ { return false }
  not json.has_nul(text) and not json.has_lone_surrogate(text) and numbers_fit(document.root())
}

fn numbers_fit(node: json.Node) -> Bool {
  match node.value() {
    :number(number) => number.size <= 1000
      and (number.lower_ascii().cut('e').1 else "0").to_int() is some(-1000..=1000)
    :list(items) => items.all(numbers_fit)
    :object(members) => members.all(member => numbers_fit(member.value))
    else => true
  }
}

// Counts the digits before the point and after it, leaving out the zeros at both ends.
pub fn digits_needed(units: Int, places: Int) -> (Int, Int) {
  digits = "{units}".trim_prefix("-").pad_start(places, '0')
  whole = digits[..digits.size - places].bytes
  fraction = digits[digits.size - places..].bytes.reversed()
  (whole.size - whole.skip(0, "0"), fraction.size - fraction.skip(0, "0"))
}

fn at(timestamp: Str) -> Moment { time.parse(timestamp) else panic("not a timestamp") }

fn span_fits(bound: Type, span: Span) -> Bool {
  if not fits(bound, span.lower) or not fits(bound, span.upper) { return false }
  if span.has_lower and span.lower is :missing { return false }
  if span.has_upper and span.upper is :missing { return false }
  if span.lower == span.upper and not (span.has_lower and span.has_upper) { return true }  // Empty.
  if not span.has_lower and is_last(bound, span.lower) { return false }
  if span.has_upper and is_last(bound, span.upper) { return false }
  not (span.lower is :leaf(low) and span.upper is :leaf(high) and is_below(bound, high, low))
}

// Whether the database would overflow in adding 1 to this bound.
fn is_last(bound: Type, tree: Tree) -> Bool {
  (bound is :int32 and tree == :leaf(:int(2_147_483_647)))
    or (bound is :int64 and tree == :leaf(:int(Int.max_value())))
}

fn is_below(bound: Type, a: Leaf, b: Leaf) -> Bool {
  match (a, b) {
    (:text(x), :text(y)) if bound is :enum(labels) =>
      x != y and labels.first_where(label => label == x or label == y) == x
    (:text(x), :text(y)) if bound is :uuid => uuid.parse_any_form(x) is some(first)
      and uuid.parse_any_form(y) is some(second)
      and (first.high, first.low) < (second.high, second.low)
    (:boolean(false), :boolean(true)) | (:float(_), :nan) => true
    (:int(x), :int(y)) => x < y
    (:float(x), :float(y)) => F64.from_bits(x) < F64.from_bits(y)
    (:decimal(x, x_places), :decimal(y, y_places)) =>
      i128(x) * i128(10.pow(18 - x_places)) < i128(y) * i128(10.pow(18 - y_places))
    (:bytes(x), :bytes(y)) => x < y
    (:date(x), :date(y)) => x.day_number() < y.day_number()
    (:timestamp(x), :timestamp(y)) => x < y
    else => false
  }
}
