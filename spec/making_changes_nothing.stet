// Proves that it makes no difference whether a row's text and bytes are borrowed or made on the
// spot: the same rows are accepted, and have the same lines. None of this runs.

import ../layout { ArrayLayout, FieldLayout, Layout, RecordLayout }
import ../row { RowFormat }
import ../values { Bound, Value }
import ./nesting

// Whether `a` is `b`, with any of its text and bytes made instead of borrowed, at any depth.
spec fn is_alike(a: Value, b: Value) -> Bool {
  match a {
    :made_text(x) => b is :text(y) and x == y
    :made_bytes(x) => b is :bytes(y) and x == y
    :array(x) => b is :array(y) and are_alike(x, y)
    :record(x) => b is :record(y) and are_alike(x, y)
    :range(a_lower, a_upper) => b is :range(b_lower, b_upper)
      and is_bound_alike(a_lower, b_lower)
      and is_bound_alike(a_upper, b_upper)
    else => identical(a, b)
  }
}

pub spec fn are_alike(a: [Value], b: [Value]) -> Bool {
  a.size == b.size and every i, value in a { is_alike(value, b[i]) }
}

spec fn is_bound_alike(a: Bound, b: Bound) -> Bool {
  match a {
    :unbounded => b is :unbounded
    :inclusive(x) => b is :inclusive(y) and is_alike(x, y)
    :exclusive(x) => b is :exclusive(y) and is_alike(x, y)
  }
}

pub proof fn making_changes_nothing(format: RowFormat, a: [Value], b: [Value]) {
  require are_alike(a, b)
  claim format.line_for(a) == format.line_for(b)

  fields_agree(format.columns, a, b)
}

// Whether two values are both missing or neither is, both fit or neither does, and have one text.
spec fn agree(layout: Layout, a: Value, b: Value) -> Bool {
  (a is :missing) == (b is :missing)
    and nesting.fits(layout, a) == nesting.fits(layout, b)
    and nesting.text_of(layout, a) == nesting.text_of(layout, b)
}

proof fn values_agree(layout: Layout, a: Value, b: Value) {
  require is_alike(a, b)
  claim agree(layout, a, b)

  if layout is :array(array) and a is :array(x) and b is :array(y) {
    sizes_agree(array.dimensions, x, y)
    shapes_agree(array, nesting.first_sizes(array.dimensions, x), x, y)
    items_agree(array, array.dimensions, x, y, 0)
  }

  if layout is :record(record) and a is :record(x) and b is :record(y) {
    fields_agree(record.fields, x, y)
    records_agree(record, x, y, 0)
  }

  if layout is :range(range) and a is :range(a_lower, a_upper) and b is :range(b_lower, b_upper) {
    bounds_agree(range.bound, a_lower, b_lower)
    bounds_agree(range.bound, a_upper, b_upper)
  }
}

proof fn bounds_agree(layout: Layout, a: Bound, b: Bound) {
  require is_bound_alike(a, b)
  claim if a is :inclusive(x) | :exclusive(x) and b is :inclusive(y) | :exclusive(y) {
    agree(layout, x, y)
  }

  if a is :inclusive(x) | :exclusive(x) and b is :inclusive(y) | :exclusive(y) {
    values_agree(layout, x, y)
  }
}

proof fn sizes_agree(dimensions: Int, a: [Value], b: [Value]) {
  require are_alike(a, b)
  claim nesting.first_sizes(dimensions, a) == nesting.first_sizes(dimensions, b)

  if a.size > 0 and a[0] is :array(x) and b[0] is :array(y) { sizes_agree(dimensions - 1, x, y) }
}

proof fn shapes_agree(array: ArrayLayout, sizes: [Int], a: [Value], b: [Value]) {
  require are_alike(a, b), sizes.size > 0
  claim nesting.is_rectangular(array, sizes, a) == nesting.is_rectangular(array, sizes, b)

  if sizes.size == 1 {
    prove every i in 0..a.size { agree(array.element, a[i], b[i]) } by {
      values_agree(array.element, a[i], b[i])
    }
  } else {
    prove every i in 0..a.size {
      if a[i] is :array(x) and b[i] is :array(y) {
        nesting.is_rectangular(array, sizes[1..], x) == nesting.is_rectangular(array, sizes[1..], y)
      }
    } by {
      if a[i] is :array(p) and b[i] is :array(q) { shapes_agree(array, sizes[1..], p, q) }
    }
  }
}

proof fn items_agree(array: ArrayLayout, dimensions: Int, a: [Value], b: [Value], done: Int) {
  require are_alike(a, b), 0 <= done
  claim nesting.items_from(array, dimensions, a, done)
    == nesting.items_from(array, dimensions, b, done)

  if done < a.size {
    values_agree(array.element, a[done], b[done])
    if a[done] is :array(x) and b[done] is :array(y) { items_agree(array, dimensions - 1, x, y, 0) }
    items_agree(array, dimensions, a, b, done + 1)
  }
}

spec fn agree_on_fields(fields: [FieldLayout], a: [Value], b: [Value]) -> Bool {
  a.size == b.size
    and every i in 0..min(a.size, fields.size) { agree(fields[i].layout, a[i], b[i]) }
}

proof fn fields_agree(fields: [FieldLayout], a: [Value], b: [Value]) {
  require are_alike(a, b)
  claim agree_on_fields(fields, a, b)
  claim nesting.fields_fit(fields, a) == nesting.fields_fit(fields, b)

  prove every i in 0..min(a.size, fields.size) { agree(fields[i].layout, a[i], b[i]) } by {
    values_agree(fields[i].layout, a[i], b[i])
  }
}

proof fn records_agree(record: RecordLayout, a: [Value], b: [Value], done: Int) {
  require agree_on_fields(record.fields, a, b), 0 <= done
  claim nesting.fields_from(record, a, done) == nesting.fields_from(record, b, done)

  if done < a.size { records_agree(record, a, b, done + 1) }
}
