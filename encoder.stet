// Checks a value against its layout, and writes it as the text that its type's parser expects.
// Each element is written in full and then quoted where it stands, so the innermost escapes come
// first. The recursion follows the layout, so a value can't make it deeper than its column's type.
//
// Each method claims that it adds the text that spec/nesting.stet describes, and that it only fails
// if the value doesn't fit or that text would pass the limit.

import ./layout { ArrayLayout, FieldLayout, Layout, RangeLayout, RecordLayout }
import ./quoting { Quoter }
import ./ranges
import ./scalars
import ./spec/nesting
import ./values { Bound, Mismatch, Problem, Value, bytes_in, text_in }

// A problem, and the way to it from the value that was being written, such as `[2].name`.
pub data Flaw { path: Text = "", problem: Problem }

pub fn Flaw.inside(take self, step: Str) -> Flaw { Flaw { path: step + @path, problem: @problem } }

// Brackets and short scalars are written before they're measured, and can pass the limit by this.
pub const slack = scalars.max_short_size

// It keeps its buffers from one value to the next.
pub type Encoder {
  pub readonly max_bytes: Size,
  pub readonly text: List<u8> = [],
  scratch: List<u8> = [],
}
  // Text is within the limit and the slack when it's quoted, which at most doubles it.
  claim @text.size <= 2 * (@max_bytes + slack) + 2
  claim @scratch.size <= @max_bytes + slack

pub fn Encoder.new(max_bytes: Size) -> Encoder { Encoder { max_bytes } }

// Leaves the value's text in `text`. A missing value has none, so that's for the caller to write.
pub fn Encoder.encode(edit self, layout: Layout, value: Value) fails Flaw {
  proved require least_size(layout, value) <= @max_bytes
  spec fits = nesting.fits(layout, value)
  spec whole = nesting.text_of(layout, value)
  claim if succeeds { fits and @text == whole } else { not fits or whole.size > @max_bytes }
  claim if succeeds { @text.size <= @max_bytes + slack }

  @text.clear()
  @add(layout, value)
}

pub fn check_field_count(fields: [FieldLayout], found: [Value]) fails Flaw {
  claim succeeds == (found.size == fields.size)

  if found.size != fields.size {
    fail Flaw { problem: :wrong_field_count(Mismatch { expected: fields.size, found: found.size }) }
  }
}

pub fn check_required(is_required: Bool, value: Value) fails Flaw {
  if is_required and value is :missing { fail Flaw { problem: :missing_required } }
}

pub fn check_size(size: Int, max_bytes: Int) fails Flaw {
  if size > max_bytes { fail Flaw { problem: :too_large(max_bytes) } }
}

// A value's text is at least this long. It covers the kinds of text that have no limit and are
// written in one piece, so that those can be refused before they're copied.
pub fn least_size(layout: Layout, value: Value) -> Size {
  claim result <= nesting.text_of(layout, value).size

  match layout {
    :scalar(:text | :text_separated_by(_), _) if text_in(value) is some(text) => text.size
    :scalar(:bytes, _) if bytes_in(value) is some(bytes) => 2 * bytes.size
    :range(range) if value is :empty_range => range.rules.empty.size
    else => 0
  }
}

fn Encoder.check_room(self, size: Size) fails Flaw { check_size(@text.size + size, @max_bytes) }

fn Encoder.add(edit self, layout: Layout, value: Value) fails Flaw {
  proved require @text.size + least_size(layout, value) <= @max_bytes
  spec fits = nesting.fits(layout, value)
  spec whole = old @text + nesting.text_of(layout, value)
  claim if succeeds { fits and @text == whole } else { not fits or whole.size > @max_bytes }
  claim if succeeds { @text.size <= @max_bytes + slack }

  match layout {
    :scalar(expected, demand) => scalars.add(edit @text, expected, value, demand) catch problem {
      fail Flaw { problem }
    }
    :array(array) => {
      :array(items) = value else fail Flaw { problem: values.wrong_type("array", value) }
      @add_array(array, array.dimensions, items, items)
    }
    :record(record) => @add_record(record, value)
    :range(range) => @add_range(range, value)
  }
}

fn Encoder.add_element(edit self, quoter: Quoter, layout: Layout, value: Value) fails Flaw {
  spec fits = value is :missing or nesting.fits(layout, value)
  spec whole = old @text + nesting.element_text(quoter, layout, value)
  claim if succeeds { fits and @text == whole } else { not fits or whole.size > @max_bytes }
  claim if succeeds { @text.size <= @max_bytes }

  if value is :missing { return @add_missing(quoter) }

  @check_room(least_size(layout, value))
  start = @text.size
  @add(layout, value)
  quoter.finish_element(edit @text, start, edit @scratch)

  // Every level can double the size, so waiting for the whole row could run out of memory.
  @check_room(0)
}

fn Encoder.add_missing(edit self, quoter: Quoter) fails Flaw {
  @check_room(quoter.rules.missing.size)
  quoter.add_missing(edit @text)
}

// `first` is the array's first list at this depth, which all the others have to match in size.
fn Encoder.add_array(edit self, array: ArrayLayout, dimensions: Int, items: [Value], first: [Value])
    fails Flaw {
  proved require 1 <= dimensions <= array.dimensions
  spec sizes = nesting.first_sizes(dimensions, first)
  spec fits = nesting.is_rectangular(array, sizes, items)
  spec whole =
    old @text + [array.quoter.rules.open] + nesting.items_from(array, dimensions, items, 0)
  claim if succeeds { fits and @text == whole } else { not fits or whole.size > @max_bytes }
  claim if succeeds { @text.size <= @max_bytes + dimensions + 1 }

  if items.size != first.size { fail Flaw { problem: :ragged_array } }

  // A long list of empty lists has no element that would stop it.
  @check_room(0)

  rules = array.quoter.rules
  @text.push(rules.open)
  for index, item in items {
    invariant @text + nesting.items_from(array, dimensions, items, index) == whole

    if index > 0 { @text.push(rules.separator) }
    {
      if dimensions == 1 {
        check_required(array.requires_elements, item)
        @add_element(array.quoter, array.element, item)
      } else {
        @add_array(array, dimensions - 1, inner_items(item), inner_items(first[0]))
      }
    } catch flaw {
      fail flaw.inside("[{index}]")
    }
  }

  @text.push(rules.close)

  // The database would refuse `{{},{}}`, or silently store it as `{}`.
  if items.first() is some(:array([])) { fail Flaw { problem: :empty_inner_array } }
}

fn inner_items(value: Value) -> [Value] fails Flaw {
  match value {
    :array(items) => items
    :missing => fail Flaw { problem: :ragged_array }
    else => fail Flaw { problem: values.wrong_type("array", value) }
  }
}

fn Encoder.add_record(edit self, record: RecordLayout, value: Value) fails Flaw {
  proved require @text.size <= @max_bytes
  spec fits = nesting.fits(:record(record), value)
  spec whole = old @text + nesting.text_of(:record(record), value)
  claim if succeeds { fits and @text == whole } else { not fits or whole.size > @max_bytes }
  claim if succeeds { @text.size <= @max_bytes + 2 }

  :record(found) = value else fail Flaw { problem: values.wrong_type("record", value) }
  check_field_count(record.fields, found)

  rules = record.quoter.rules
  @text.push(rules.open)
  for index, field in record.fields {
    invariant @text + nesting.fields_from(record, found, index) == whole

    if index > 0 { @text.push(rules.separator) }
    {
      check_required(field.is_required, found[index])
      @add_element(record.quoter, field.layout, found[index])
    } catch flaw {
      fail flaw.inside(".{field.name}")
    }
  }

  @text.push(rules.close)
}

fn Encoder.add_range(edit self, range: RangeLayout, value: Value) fails Flaw {
  proved require @text.size + least_size(:range(range), value) <= @max_bytes
  spec fits = nesting.fits(:range(range), value)
  spec whole = old @text + nesting.text_of(:range(range), value)
  claim if succeeds { fits and @text == whole } else { not fits or whole.size > @max_bytes }
  claim if succeeds { @text.size <= @max_bytes + 1 }

  rules = range.rules
  if value is :empty_range { return @text.extend(rules.empty) }
  :range(lower, upper) = value else fail Flaw { problem: values.wrong_type("range", value) }

  @text.push(if lower is :inclusive(_) { rules.bounds.open } else { rules.open_exclusive })
  @add_bound(range, lower) catch flaw { fail flaw.inside(".lower") }
  @text.push(rules.bounds.separator)
  @add_bound(range, upper) catch flaw { fail flaw.inside(".upper") }
  @text.push(if upper is :inclusive(_) { rules.bounds.close } else { rules.close_exclusive })

  if range.bound is :scalar(bound_type, demand)
      and ranges.problem(bound_type, lower, upper, demand) is some(problem) {
    fail Flaw { problem }
  }
}

fn Encoder.add_bound(edit self, range: RangeLayout, bound: Bound) fails Flaw {
  spec fits = nesting.bound_fits(range.bound, bound)
  spec whole = old @text + nesting.bound_text(range, bound)
  claim if succeeds { fits and @text == whole } else { not fits or whole.size > @max_bytes }
  claim if succeeds { @text.size <= @max_bytes }

  match bound {
    :unbounded => @add_missing(range.quoter)
    :inclusive(value) | :exclusive(value) => {
      // It would be read as unbounded, which turns "unknown" into "forever".
      if value is :missing { fail Flaw { problem: :missing_bound } }
      @add_element(range.quoter, range.bound, value)
    }
  }
}
