// Proves that a demand only decides whether a row is accepted: a row that's accepted has the same
// line as it would with the plain types. None of this runs.

import ../layout { ArrayLayout, FieldLayout, Layout, RecordLayout }
import ../options { Rules }
import ../quoting { Quoter }
import ../row { RowFormat }
import ../values { Field, Type, Value }
import ./nesting

// Whether `plain` is `declared` with all its demands taken out.
spec fn is_plain_type(plain: Type, declared: Type) -> Bool {
  match declared {
    :required(inner) => is_plain_type(plain, inner)
    :limited_text(_) | :enum(_) | :uuid | :json => plain is :text
    :limited_numeric(_, _) => plain is :numeric
    :array(element) => plain is :array(other) and is_plain_type(other, element)
    :record(fields) => plain is :record(others) and are_plain_fields(others, fields)
    :range(bound) => plain is :range(other) and is_plain_type(other, bound)
    else => plain == declared
  }
}

pub spec fn are_plain_fields(plain: [Field], declared: [Field]) -> Bool {
  plain.size == declared.size
    and every i, field in declared { is_plain_type(plain[i].type, field.type) }
}

pub proof fn demands_change_no_byte(
  declared: [Field],
  plain: [Field],
  rules: Rules,
  format: RowFormat,
  plain_format: RowFormat,
  found: [Value],
) {
  require are_plain_fields(plain, declared)
  require layout.describes_fields(format.columns, declared, rules)
  require layout.describes_fields(plain_format.columns, plain, rules)
  require plain_format.marker.text == format.marker.text, plain_format.max_bytes == format.max_bytes
  claim if format.line_for(found) is some(line) { plain_format.line_for(found) == line }

  fields_are_relaxed(plain, declared, rules, plain_format.columns, format.columns)
  if nesting.fields_fit(format.columns, found) {
    relaxing_keeps_fields(plain_format.columns, format.columns, found)
  }
}

// Whether `a` is written just as `b` is, and demands nothing.
spec fn relaxes(a: Layout, b: Layout) -> Bool {
  match b {
    :scalar(expected, _) => a is :scalar(same, none) and same == expected
    :array(y) => a is :array(x) and relaxes_array(x, y)
    :record(y) =>
      a is :record(x) and x.quoter.rules == y.quoter.rules and relaxes_fields(x.fields, y.fields)
    :range(y) => a is :range(x)
      and x.rules == y.rules
      and x.quoter.rules == y.quoter.rules
      and relaxes(x.bound, y.bound)
  }
}

spec fn relaxes_array(a: ArrayLayout, b: ArrayLayout) -> Bool {
  a.dimensions == b.dimensions
    and a.quoter.rules == b.quoter.rules
    and not a.requires_elements
    and relaxes(a.element, b.element)
}

spec fn relaxes_fields(a: [FieldLayout], b: [FieldLayout]) -> Bool {
  a.size == b.size
    and every i, field in b { not a[i].is_required and relaxes(a[i].layout, field.layout) }
}

proof fn plain_is_not_required(plain: Type, declared: Type) {
  require is_plain_type(plain, declared)
  claim plain is not :required(_)

  if declared is :required(inner) { plain_is_not_required(plain, inner) }
}

proof fn type_is_relaxed(plain: Type, declared: Type, rules: Rules, a: Layout, b: Layout) {
  require is_plain_type(plain, declared)
  require layout.describes(a, plain, rules), layout.describes(b, declared, rules)
  claim relaxes(a, b)

  if declared is :required(inner) { type_is_relaxed(plain, inner, rules, a, b) }
  if (plain, declared, a, b) is (:array(p), :array(d), :array(x), :array(y)) {
    items_are_relaxed(p, d, rules, x, y, dimensions: 1, is_required: false)
  }

  if (plain, declared, a, b) is (:record(p), :record(d), :record(x), :record(y)) {
    fields_are_relaxed(p, d, rules, x.fields, y.fields)
  }

  if (plain, declared, a, b) is (:range(p), :range(d), :range(x), :range(y)) {
    type_is_relaxed(p, d, rules, x.bound, y.bound)
  }
}

proof fn items_are_relaxed(
  plain: Type,
  declared: Type,
  rules: Rules,
  a: ArrayLayout,
  b: ArrayLayout,
  dimensions: Int,
  is_required: Bool,
) {
  require is_plain_type(plain, declared)
  require layout.describes_items(a, plain, rules, dimensions, is_required: false)
  require layout.describes_items(b, declared, rules, dimensions, is_required)
  claim relaxes_array(a, b)

  match declared {
    :required(inner) => items_are_relaxed(plain, inner, rules, a, b, dimensions, is_required: true)
    :array(d) => if plain is :array(p) {
      items_are_relaxed(p, d, rules, a, b, dimensions + 1, is_required: false)
    }
    else => type_is_relaxed(plain, declared, rules, a.element, b.element)
  }
}

proof fn fields_are_relaxed(
  plain: [Field],
  declared: [Field],
  rules: Rules,
  a: [FieldLayout],
  b: [FieldLayout],
) {
  require are_plain_fields(plain, declared)
  require layout.describes_fields(a, plain, rules), layout.describes_fields(b, declared, rules)
  claim relaxes_fields(a, b)

  prove every i in 0..b.size { not a[i].is_required and relaxes(a[i].layout, b[i].layout) } by {
    plain_is_not_required(plain[i].type, declared[i].type)
    type_is_relaxed(plain[i].type, declared[i].type, rules, a[i].layout, b[i].layout)
  }
}

// Whether a value fits `a`, and has the same text there as in `b`.
spec fn keeps_value(a: Layout, b: Layout, value: Value) -> Bool {
  value is :missing
    or (nesting.fits(a, value) and nesting.text_of(a, value) == nesting.text_of(b, value))
}

proof fn relaxing_keeps_value(a: Layout, b: Layout, value: Value) {
  require relaxes(a, b), value is :missing or nesting.fits(b, value)
  claim keeps_value(a, b, value)

  if a is :array(x) and b is :array(y) and value is :array(items) {
    relaxing_keeps_items(x, y, nesting.first_sizes(y.dimensions, items), items)
  }

  if a is :record(x) and b is :record(y) and value is :record(found) {
    relaxing_keeps_fields(x.fields, y.fields, found)
    record_text_is_kept(x, y, found, 0)
  }

  if a is :range(x) and b is :range(y) and value is :range(lower, upper) {
    if lower is :inclusive(low) | :exclusive(low) { relaxing_keeps_value(x.bound, y.bound, low) }
    if upper is :inclusive(high) | :exclusive(high) { relaxing_keeps_value(x.bound, y.bound, high) }
  }
}

proof fn relaxing_keeps_items(a: ArrayLayout, b: ArrayLayout, sizes: [Int], items: [Value]) {
  require relaxes_array(a, b), nesting.is_rectangular(b, sizes, items)
  claim nesting.is_rectangular(a, sizes, items)
  claim nesting.items_from(a, sizes.size, items, 0) == nesting.items_from(b, sizes.size, items, 0)

  if sizes.size == 1 {
    prove every item in items { keeps_value(a.element, b.element, item) } by {
      relaxing_keeps_value(a.element, b.element, item)
    }
  } else {
    prove every item in items {
      item is :array(inner)
        and nesting.is_rectangular(a, sizes[1..], inner)
        and nesting.item_text(a, sizes.size, item) == nesting.item_text(b, sizes.size, item)
    } by {
      if item is :array(list) { relaxing_keeps_items(a, b, sizes[1..], list) }
    }
  }

  list_text_is_kept(a, b, sizes.size, items, 0)
}

proof fn list_text_is_kept(
  a: ArrayLayout,
  b: ArrayLayout,
  dimensions: Int,
  items: [Value],
  done: Int,
) {
  require a.quoter.rules == b.quoter.rules, 0 <= done
  require every item in items {
    nesting.item_text(a, dimensions, item) == nesting.item_text(b, dimensions, item)
  }

  claim nesting.items_from(a, dimensions, items, done)
    == nesting.items_from(b, dimensions, items, done)

  if done < items.size { list_text_is_kept(a, b, dimensions, items, done + 1) }
}

spec fn keeps_fields(a: [FieldLayout], b: [FieldLayout], found: [Value]) -> Bool {
  a.size == found.size
    and b.size == found.size
    and every i, value in found { keeps_value(a[i].layout, b[i].layout, value) }
}

proof fn relaxing_keeps_fields(a: [FieldLayout], b: [FieldLayout], found: [Value]) {
  require relaxes_fields(a, b), nesting.fields_fit(b, found)
  claim keeps_fields(a, b, found) and nesting.fields_fit(a, found)

  prove every i in 0..found.size { keeps_value(a[i].layout, b[i].layout, found[i]) } by {
    relaxing_keeps_value(a[i].layout, b[i].layout, found[i])
  }
}

proof fn record_text_is_kept(a: RecordLayout, b: RecordLayout, found: [Value], done: Int) {
  require a.quoter.rules == b.quoter.rules, keeps_fields(a.fields, b.fields, found), 0 <= done
  claim nesting.fields_from(a, found, done) == nesting.fields_from(b, found, done)

  if done < found.size { record_text_is_kept(a, b, found, done + 1) }
}
