// Joins the caller's types and quoting rules into the layouts that the encoder follows. Each part
// goes through its check in setup.stet on the way.

import ./demands { Demand }
import ./options { RangeQuoting, Rules }
import ./quoting { Quoter, Quoting }
import ./setup { SetupError }
import ./values { Field, Type }

// Whether a value may be missing is up to the field or the array that holds it.
pub type Layout =
  // The plain type that it's written as, and what else was declared of it.
  | scalar(Type, Demand?)
  | array(ArrayLayout)
  | record(RecordLayout)
  | range(RangeLayout)

pub data FieldLayout { name: Text, layout: Layout, is_required: Bool }
pub data RecordLayout { fields: List<FieldLayout>, quoter: Quoter }

pub type ArrayLayout {
  pub readonly dimensions: Int,
  pub readonly element: Layout,
  pub readonly requires_elements: Bool,
  pub readonly quoter: Quoter,
}
  claim 1 <= @dimensions <= setup.max_dimensions and @element is not :array(_)
  claim @quoter.rules.missing.size > 0

pub type RangeLayout {
  pub readonly bound: Layout,
  pub readonly rules: RangeQuoting,
  pub readonly quoter: Quoter,
}
  claim quotes_bounds(@quoter.rules, @rules)
  claim @rules.open_exclusive != @rules.bounds.open
  claim @rules.close_exclusive != @rules.bounds.close, @rules.close_exclusive != @rules.bounds.quote
  claim @rules.empty.size > 0 and not @quoter.rules.is_special(@rules.empty[0])

pub fn of_fields(fields: [Field], rules: Rules) -> List<FieldLayout> fails SetupError {
  claim if succeeds { describes_fields(result, fields, rules) }

  fields.map(field => FieldLayout {
    name: field.name,
    layout: of_type(field.type, rules),
    is_required: field.type is :required(_),
  })
}

pub fn of_type(declared: Type, rules: Rules) -> Layout fails SetupError {
  claim if succeeds { describes(result, declared, rules) }

  match declared {
    :array(element) => :array(of_array(element, rules, dimensions: 1, is_required: false))
    :record(fields) => {
      quoter = setup.quoter_for(:record, rules)
      :record(RecordLayout { fields: of_fields(fields, rules), quoter })
    }
    :range(bound) => :range(of_range(bound, rules))
    :required(inner) => of_type(inner, rules)
    :limited_text(limit) => :scalar(:text, Demand.max_chars(setup.text_limit(limit)))
    :limited_numeric(precision, scale) =>
      :scalar(:numeric, Demand.max_digits(setup.digit_limits(precision, scale)))
    :enum(labels) => :scalar(:text, Demand.one_of(setup.label_set(labels)))
    :uuid => :scalar(:text, Demand.uuid)
    :json => :scalar(:text, Demand.json)
    else => :scalar(declared, none)
  }
}

// `item` is the type inside that many arrays, and `is_required` says whether it's in a `:required`.
fn of_array(item: Type, rules: Rules, dimensions: Int, is_required: Bool) -> ArrayLayout
    fails SetupError {
  require dimensions >= 1
  claim if succeeds {
    describes_items(result, item, rules, dimensions, is_required)
  }

  setup.check_dimensions(dimensions)
  if item is :required(inner) { return of_array(inner, rules, dimensions, is_required: true) }
  if item is :array(inner) {
    return of_array(inner, rules, dimensions + 1, is_required: false)
  }

  separator = if item is :text_separated_by(own) { own } else { rules.array.separator }
  quoter = setup.quoter_for(:array(separator), rules)
  ArrayLayout { dimensions, element: of_type(item, rules), requires_elements: is_required, quoter }
}

fn of_range(bound: Type, rules: Rules) -> RangeLayout fails SetupError {
  claim if succeeds {
    result.rules == rules.range and describes(result.bound, bound, rules)
  }

  quoter = setup.quoter_for(:range, rules)
  RangeLayout { bound: of_type(bound, rules), rules: rules.range, quoter }
}

// Whether a layout has just the caller's type and the caller's rules, at every level. No layout
// describes a type whose limits or labels have to be refused.
pub spec fn describes(layout: Layout, declared: Type, rules: Rules) -> Bool {
  match declared {
    :array(item) => layout is :array(array)
      and describes_items(array, item, rules, dimensions: 1, is_required: false)
    :record(fields) => layout is :record(record)
      and record.quoter.rules == rules.record
      and describes_fields(record.fields, fields, rules)
    :range(bound) => layout is :range(range)
      and range.rules == rules.range
      and describes(range.bound, bound, rules)
    :required(inner) => describes(layout, inner, rules)
    :limited_text(limit) => layout is :scalar(:text, some(:max_chars(n))) and n == limit and n >= 1
    :limited_numeric(p, s) => layout is :scalar(:numeric, some(:max_digits(limits)))
      and limits.before == p - s
      and limits.after == s
      and 1 <= p <= 1000
      and 0 <= s <= p
    :enum(labels) => layout is :scalar(:text, some(:one_of(set)))
      and set.keys() == labels
      and setup.are_labels(labels)
    :uuid => layout is :scalar(:text, some(:uuid))
    :json => layout is :scalar(:text, some(:json))
    else => layout is :scalar(expected, none) and expected == declared
  }
}

pub spec fn describes_fields(layouts: [FieldLayout], fields: [Field], rules: Rules) -> Bool {
  layouts.size == fields.size and every i, field in fields {
    layouts[i].name == field.name
      and layouts[i].is_required == (field.type is :required(_))
      and describes(layouts[i].layout, field.type, rules)
  }
}

// `item`, `dimensions` and `is_required` are as in `of_array`.
pub spec fn describes_items(
  array: ArrayLayout,
  item: Type,
  rules: Rules,
  dimensions: Int,
  is_required: Bool,
) -> Bool {
  if item is :required(inner) {
    return describes_items(array, inner, rules, dimensions, is_required: true)
  }

  if item is :array(inner) {
    return describes_items(array, inner, rules, dimensions + 1, is_required: false)
  }

  separator = if item is :text_separated_by(own) { own } else { rules.array.separator }
  array.dimensions == dimensions
    and array.requires_elements == is_required
    and array.quoter.rules == Quoting { ..rules.array, separator }
    and describes(array.element, item, rules)
}

// A bound is also quoted if it has one of the exclusive brackets.
spec fn quotes_bounds(used: Quoting, range: RangeQuoting) -> Bool {
  used == Quoting { ..range.bounds, also_quoted: used.also_quoted }
    and used.also_quoted.bytes
      == range.bounds.also_quoted.bytes + [range.open_exclusive, range.close_exclusive]
}
