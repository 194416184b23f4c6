// Says which nested values fit a layout, and what their text is. None of this runs. The encoder is
// proved to follow it, and reading.stet proves that the text reads back.

import ../demands
import ../layout { ArrayLayout, FieldLayout, Layout, RangeLayout, RecordLayout }
import ../quoting { Quoter }
import ../ranges
import ../scalars
import ../values { Bound, Value }

// This is false for `:missing`, since it's up to the container whether that's allowed.
pub spec fn fits(layout: Layout, value: Value) -> Bool {
  match layout {
    :scalar(expected, demand) => scalars.fits(expected, value)
      and if demand is some(wanted) { demands.meets(wanted, value) } else { true }
    :array(array) =>
      value is :array(items) and is_rectangular(array, first_sizes(array.dimensions, items), items)
    :record(record) => value is :record(found) and fields_fit(record.fields, found)
    :range(range) => value is :empty_range
      or (value is :range(lower, upper)
        and bound_fits(range.bound, lower)
        and bound_fits(range.bound, upper)
        and if range.bound is :scalar(bound_type, demand) {
          ranges.can_be_stored(bound_type, lower, upper, demand)
        } else {
          true
        })
  }
}

pub spec fn fields_fit(fields: [FieldLayout], found: [Value]) -> Bool {
  found.size == fields.size
    and every i, value in found { fits_place(fields[i].layout, fields[i].is_required, value) }
}

// Whether a value can be a column, a field or an element.
pub spec fn fits_place(layout: Layout, is_required: Bool, value: Value) -> Bool {
  if value is :missing { not is_required } else { fits(layout, value) }
}

// Whether every list at each depth has that depth's size, no inner list is empty, and the elements
// all fit.
pub spec fn is_rectangular(array: ArrayLayout, sizes: [Int], items: [Value]) -> Bool {
  sizes.size > 0 and items.size == sizes[0] and every item in items {
    if sizes.size == 1 {
      fits_place(array.element, array.requires_elements, item)
    } else {
      item is :array(inner) and inner.size > 0 and is_rectangular(array, sizes[1..], inner)
    }
  }
}

// The size of the first list at each depth.
pub spec fn first_sizes(dimensions: Int, items: [Value]) -> [Int] {
  claim result.size == max(dimensions, 1) and result[0] == items.size

  if dimensions <= 1 { return [items.size] }
  inner: [Value] = if items.first() is some(:array(first)) { first } else { [] }
  [items.size] + first_sizes(dimensions - 1, inner)
}

pub spec fn bound_fits(layout: Layout, bound: Bound) -> Bool {
  match bound {
    :unbounded => true
    :inclusive(value) | :exclusive(value) => fits(layout, value)
  }
}

// The text of a value that fits.
pub spec fn text_of(layout: Layout, value: Value) -> [u8] {
  match layout {
    :scalar(_, _) => scalars.written(value)
    :array(array) => {
      :array(items) = value else return []
      [array.quoter.rules.open] + items_from(array, array.dimensions, items, 0)
    }
    :record(record) => {
      :record(found) = value else return []
      [record.quoter.rules.open] + fields_from(record, found, 0)
    }
    :range(range) => {
      rules = range.rules
      :range(lower, upper) = value else return rules.empty.bytes
      open = if lower is :inclusive(_) { rules.bounds.open } else { rules.open_exclusive }
      close = if upper is :inclusive(_) { rules.bounds.close } else { rules.close_exclusive }
      [open]
        + bound_text(range, lower)
        + [rules.bounds.separator]
        + bound_text(range, upper)
        + [close]
    }
  }
}

pub spec fn element_text(quoter: Quoter, layout: Layout, value: Value) -> [u8] {
  if value is :missing { quoter.written(none) } else { quoter.written(text_of(layout, value)) }
}

// What's left of a list's text once `done` of its items are written, with the closing bracket.
pub spec fn items_from(array: ArrayLayout, dimensions: Int, items: [Value], done: Int) -> [u8] {
  rules = array.quoter.rules
  if not (0 <= done < items.size) { return [rules.close] }
  separator_before(done, rules.separator)
    + item_text(array, dimensions, items[done])
    + items_from(array, dimensions, items, done + 1)
}

// An inner dimension isn't quoted.
pub spec fn item_text(array: ArrayLayout, dimensions: Int, item: Value) -> [u8] {
  if dimensions == 1 { return element_text(array.quoter, array.element, item) }
  :array(inner) = item else return []
  [array.quoter.rules.open] + items_from(array, dimensions - 1, inner, 0)
}

// What's left of a record's text once `done` of its fields are written, with the closing bracket.
pub spec fn fields_from(record: RecordLayout, found: [Value], done: Int) -> [u8] {
  rules = record.quoter.rules
  if not (0 <= done < found.size and done < record.fields.size) { return [rules.close] }
  separator_before(done, rules.separator)
    + element_text(record.quoter, record.fields[done].layout, found[done])
    + fields_from(record, found, done + 1)
}

pub spec fn bound_text(range: RangeLayout, bound: Bound) -> [u8] {
  match bound {
    :unbounded => range.quoter.written(none)
    :inclusive(value) | :exclusive(value) => element_text(range.quoter, range.bound, value)
  }
}

pub spec fn separator_before(index: Int, separator: u8) -> [u8] {
  if index > 0 { [separator] } else { [] }
}
