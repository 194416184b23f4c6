// Checks the caller's types and quoting rules once, and joins them into what the encoder follows.

import ./demands { Demand, Digits }
import ./options { RangeQuoting, Rules }
import ./quoting { Quoter, Quoting }
import ./values { Field, Type }

// PostgreSQL's limits.
const max_dimensions = 6
const max_precision = 1000

pub type SetupError =
  | ambiguous_array_rules
  | ambiguous_record_rules
  | ambiguous_range_rules
  | too_many_dimensions
  | invalid_text_limit
  | invalid_precision
  | invalid_scale
  | no_labels
  | repeated_label
  | nul_in_label
  | invalid_missing_marker
  | non_ascii_also_quoted

SetupError is Shown {
  fn text(self) -> Text {
    match self {
      :too_many_dimensions => "an array can't have more than {max_dimensions} dimensions"
      :ambiguous_array_rules => "the quoting rules for arrays are ambiguous"
      :ambiguous_record_rules => "the quoting rules for records are ambiguous"
      :ambiguous_range_rules => "the quoting rules for ranges are ambiguous"
      :invalid_text_limit => "a limit on text has to be at least 1 character"
      :invalid_precision => "a numeric has to have from 1 to {max_precision} digits"
      :invalid_scale => "a numeric can have from none to all of its digits after the point"
      :no_labels => "an enum has to have a label"
      :repeated_label => "an enum can't have the same label twice"
      :nul_in_label => "an enum's label can't contain a NUL character"
      :invalid_missing_marker =>
        `missing_marker has to be \N, or have no backslash, tab, line break or NUL`
      :non_ascii_also_quoted => "also_quoted takes only ASCII characters"
    }
  }
}

// Whether a value may be missing is up to the field or the array that holds it.
pub type Layout =
  // The plain type that it's written as, and what else was declared of it.
  | scalar(Type, Demand?)
  | array(ArrayLayout)
  | record(RecordLayout)
  | range(RangeLayout)

pub data FieldLayout { name: Text, layout: Layout, is_required: Bool }
pub data RecordLayout { fields: List<FieldLayout>, quoter: Quoter }

pub type ArrayLayout {
  pub readonly dimensions: Int,
  pub readonly element: Layout,
  pub readonly requires_elements: Bool,
  pub readonly quoter: Quoter,
}
  claim 1 <= @dimensions <= max_dimensions and @element is not :array(_)
  claim @quoter.rules.missing.size > 0

pub type RangeLayout {
  pub readonly bound: Layout,
  pub readonly rules: RangeQuoting,
  pub readonly quoter: Quoter,
}
  claim quotes_bounds(@quoter.rules, @rules)
  claim @rules.open_exclusive != @rules.bounds.open
  claim @rules.close_exclusive != @rules.bounds.close, @rules.close_exclusive != @rules.bounds.quote
  claim @rules.empty.size > 0 and not @quoter.rules.is_special(@rules.empty[0])

pub fn of_fields(fields: [Field], rules: Rules) -> List<FieldLayout> fails SetupError {
  claim if succeeds { describes_fields(result, fields, rules) }

  fields.map(field => FieldLayout {
    name: field.name,
    layout: of_type(field.type, rules),
    is_required: field.type is :required(_),
  })
}

pub fn of_type(declared: Type, rules: Rules) -> Layout fails SetupError {
  claim if succeeds { describes(result, declared, rules) }

  match declared {
    :array(element) => :array(of_array(element, false, 1, rules))
    :record(fields) => {
      check_also_quoted(rules.record)
      quoter = Quoter.new(rules.record) else fail :ambiguous_record_rules
      :record(RecordLayout { fields: of_fields(fields, rules), quoter })
    }
    :range(bound) => :range(of_range(bound, rules))
    :required(inner) => of_type(inner, rules)
    :limited_text(limit) => {
      if limit < 1 { fail :invalid_text_limit }
      :scalar(:text, Demand.max_chars(limit))
    }
    :limited_numeric(precision, scale) => {
      if not (1 <= precision <= max_precision) { fail :invalid_precision }
      if not (0 <= scale <= precision) { fail :invalid_scale }
      :scalar(:numeric, Demand.max_digits(Digits { before: precision - scale, after: scale }))
    }
    :enum(labels) => :scalar(:text, Demand.one_of(label_set(labels)))
    :uuid => :scalar(:text, Demand.uuid)
    :json => :scalar(:text, Demand.json)
    else => :scalar(declared, none)
  }
}

fn check_also_quoted(rules: Quoting) fails SetupError {
  if not rules.also_quoted.is_ascii() { fail :non_ascii_also_quoted }
}

// A Set keeps the labels' order, and finds one quickly however many there are.
fn label_set(labels: [Text]) -> Set<Text> fails SetupError {
  claim if succeeds { result.keys() == labels and are_labels(labels) }

  if labels.is_empty() { fail :no_labels }
  if labels.any(label => label.has(0)) { fail :nul_in_label }
  set = Set.of(labels)
  if set.size != labels.size { fail :repeated_label }
  set
}

// `is_required` says whether `element` was inside a `:required`.
fn of_array(element: Type, is_required: Bool, dimensions: Int, rules: Rules) -> ArrayLayout
    fails SetupError {
  require dimensions >= 1
  claim if succeeds {
    describes_items(result, dimensions, element, is_required, rules)
  }

  if dimensions > max_dimensions { fail :too_many_dimensions }
  if element is :required(inner) { return of_array(inner, true, dimensions, rules) }
  if element is :array(inner) { return of_array(inner, false, dimensions + 1, rules) }

  check_also_quoted(rules.array)

  // With no word for it, an array of one missing element would look like an empty array.
  if rules.array.missing.is_empty() { fail :ambiguous_array_rules }

  separator = if element is :text_separated_by(own) { own } else { rules.array.separator }
  quoter = Quoter.new(Quoting { ..rules.array, separator }) else fail :ambiguous_array_rules
  ArrayLayout {
    dimensions,
    element: of_type(element, rules),
    requires_elements: is_required,
    quoter,
  }
}

fn of_range(bound: Type, rules: Rules) -> RangeLayout fails SetupError {
  claim if succeeds {
    result.rules == rules.range and describes(result.bound, bound, rules)
  }

  range = rules.range
  check_also_quoted(range.bounds)
  var bounds = copy range.bounds
  bounds.also_quoted.push(range.open_exclusive)
  bounds.also_quoted.push(range.close_exclusive)

  var marks = bounds.marks()
  marks.push(range.open_exclusive)
  marks.push(range.close_exclusive)
  if not quoting.are_distinct_marks(marks) { fail :ambiguous_range_rules }
  if range.empty.is_empty() or not bounds.is_word(range.empty) { fail :ambiguous_range_rules }

  quoter = Quoter.new(bounds) else fail :ambiguous_range_rules
  RangeLayout { bound: of_type(bound, rules), rules: range, quoter }
}

// Whether a layout has just the caller's type and the caller's rules, at every level. No layout
// describes a type whose limits or labels have to be refused.
pub spec fn describes(layout: Layout, declared: Type, rules: Rules) -> Bool {
  match declared {
    :array(item) => layout is :array(array) and describes_items(array, 1, item, false, rules)
    :record(fields) => layout is :record(record)
      and record.quoter.rules == rules.record
      and describes_fields(record.fields, fields, rules)
    :range(bound) => layout is :range(range)
      and range.rules == rules.range
      and describes(range.bound, bound, rules)
    :required(inner) => describes(layout, inner, rules)
    :limited_text(limit) => layout is :scalar(:text, some(:max_chars(n))) and n == limit and n >= 1
    :limited_numeric(p, s) => layout is :scalar(:numeric, some(:max_digits(limits)))
      and limits.before == p - s
      and limits.after == s
      and 1 <= p <= 1000
      and 0 <= s <= p
    :enum(labels) =>
      layout is :scalar(:text, some(:one_of(set))) and set.keys() == labels and are_labels(labels)
    :uuid => layout is :scalar(:text, some(:uuid))
    :json => layout is :scalar(:text, some(:json))
    else => layout is :scalar(expected, none) and expected == declared
  }
}

spec fn are_labels(labels: [Text]) -> Bool {
  labels.size > 0 and every i, label in labels {
    not label.has(0) and every j in 0..i { labels[j] != label }
  }
}

pub spec fn describes_fields(layouts: [FieldLayout], fields: [Field], rules: Rules) -> Bool {
  layouts.size == fields.size and every i, field in fields {
    layouts[i].name == field.name
      and layouts[i].is_required == (field.type is :required(_))
      and describes(layouts[i].layout, field.type, rules)
  }
}

// `item` is the type that's `depth` levels inside the array, and maybe inside a `:required`.
pub spec fn describes_items(
  array: ArrayLayout,
  depth: Int,
  item: Type,
  is_required: Bool,
  rules: Rules,
) -> Bool {
  if item is :required(inner) { return describes_items(array, depth, inner, true, rules) }
  if item is :array(inner) {
    return describes_items(array, depth + 1, inner, false, rules)
  }

  separator = if item is :text_separated_by(own) { own } else { rules.array.separator }
  array.dimensions == depth
    and array.requires_elements == is_required
    and array.quoter.rules == Quoting { ..rules.array, separator }
    and describes(array.element, item, rules)
}

// A bound is also quoted if it has one of the exclusive brackets.
spec fn quotes_bounds(used: Quoting, range: RangeQuoting) -> Bool {
  used == Quoting { ..range.bounds, also_quoted: used.also_quoted }
    and used.also_quoted.bytes
      == range.bounds.also_quoted.bytes + [range.open_exclusive, range.close_exclusive]
}
