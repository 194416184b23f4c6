// Describes how a database reads a nested value, from the outside in, and proves that it finds the
// value that was written. None of this runs.

import ../layout { ArrayLayout, Layout, RangeLayout, RecordLayout }
import ../quoting { Quoter }
import ../scalars
import ../values { Bound, Value }
import ./nesting

// What a reader finds. A scalar is the text that's handed to its type's parser.
pub spec type Tree =
  | missing
  | scalar(List<u8>)
  | array(List<Tree>)
  | record(List<Tree>)
  | range(End, End)
  | empty_range

// One end of a range. If it's unbounded, its tree is `:missing`.
pub spec data End { is_included: Bool, tree: Tree }

// What a reader should find for a value.
pub spec fn tree_of(value: Value) -> Tree {
  match value {
    :missing => :missing
    :array(items) => :array(items.map(item => tree_of(item)))
    :record(found) => :record(found.map(item => tree_of(item)))
    :range(lower, upper) => :range(end_of(lower), end_of(upper))
    :empty_range => :empty_range
    else => :scalar(scalars.written(value))
  }
}

spec fn end_of(bound: Bound) -> End {
  match bound {
    :unbounded => End { is_included: false, tree: :missing }
    :inclusive(value) => End { is_included: true, tree: tree_of(value) }
    :exclusive(value) => End { is_included: false, tree: tree_of(value) }
  }
}

// What was read from the start of some input, and the input that's left.
spec data Part { tree: Tree, rest: [u8] }
pub spec data Parts { trees: [Tree], rest: [u8] }

// Reads all of `text` as one value. Like the functions below, it gives none for malformed input.
pub spec fn read_value(layout: Layout, text: [u8]) -> Tree? {
  decreases (text.size, 1)

  match layout {
    :scalar(_, _) => Tree.scalar(text)
    :array(array) => {
      inside = try after_mark(array.quoter.rules.open, text)
      items = try read_items(array, array.dimensions, inside, 0)
      if items.rest.size == 0 { Tree.array(items.trees) } else { none }
    }
    :record(record) => {
      fields = try read_fields(record, try after_mark(record.quoter.rules.open, text), 0)
      if fields.rest.size == 0 { Tree.record(fields.trees) } else { none }
    }
    :range(range) => read_range(range, text)
  }
}

spec fn read_element(quoter: Quoter, layout: Layout, input: [u8]) -> Part? {
  decreases (input.size, 2)
  claim if result is some(part) { part.rest.size <= input.size }

  element = quoting.read_element(quoter.rules, input)
  text = element.text else return Part { tree: :missing, rest: element.rest }
  Part { tree: try read_value(layout, text), rest: element.rest }
}

// Reads the rest of a list, of which `done` items have been read.
spec fn read_items(array: ArrayLayout, dimensions: Int, input: [u8], done: Int) -> Parts? {
  require done >= 0
  decreases (input.size, if done > 0 { 4 } else { 5 })
  claim if result is some(parts) { parts.rest.size <= input.size }

  rules = array.quoter.rules
  if after_mark(rules.close, input) is some(rest) { return Parts { trees: [], rest } }
  item = try read_item(array, dimensions, try after_separator(done, rules.separator, input))
  later = try read_items(array, dimensions, item.rest, done + 1)
  Parts { trees: [item.tree] + later.trees, rest: later.rest }
}

spec fn read_item(array: ArrayLayout, dimensions: Int, input: [u8]) -> Part? {
  decreases (input.size, 3)
  claim if result is some(part) { part.rest.size <= input.size }

  if dimensions == 1 { return read_element(array.quoter, array.element, input) }
  items = try read_items(array, dimensions - 1, try after_mark(array.quoter.rules.open, input), 0)
  Part { tree: :array(items.trees), rest: items.rest }
}

// Reads the rest of a record, of which `done` fields have been read.
spec fn read_fields(record: RecordLayout, input: [u8], done: Int) -> Parts? {
  require done >= 0
  decreases (input.size, if done > 0 { 4 } else { 5 })

  rules = record.quoter.rules
  if done >= record.fields.size {
    return Parts { trees: [], rest: try after_mark(rules.close, input) }
  }

  start = try after_separator(done, rules.separator, input)
  field = try read_element(record.quoter, record.fields[done].layout, start)
  later = try read_fields(record, field.rest, done + 1)
  Parts { trees: [field.tree] + later.trees, rest: later.rest }
}

spec fn read_range(range: RangeLayout, text: [u8]) -> Tree? {
  decreases (text.size, 0)

  rules = range.rules
  if text == rules.empty.bytes { return Tree.empty_range }
  open = try text.first()
  if open != rules.bounds.open and open != rules.open_exclusive { return none }

  lower = try read_element(range.quoter, range.bound, text[1..])
  second = try after_mark(rules.bounds.separator, lower.rest)
  upper = try read_element(range.quoter, range.bound, second)
  if upper.rest != [rules.bounds.close] and upper.rest != [rules.close_exclusive] { return none }

  Tree.range(
    End { is_included: open == rules.bounds.open, tree: lower.tree },
    End { is_included: upper.rest == [rules.bounds.close], tree: upper.tree },
  )
}

pub spec fn after_mark(mark: u8, input: [u8]) -> [u8]? {
  if input.size > 0 and input[0] == mark { input[1..] } else { none }
}

// There's no separator before the first item.
pub spec fn after_separator(done: Int, separator: u8, input: [u8]) -> [u8]? {
  if done > 0 { after_mark(separator, input) } else { input }
}

// Under any rules that are accepted, a value that fits reads back the same, however deep it is.
pub proof fn value_reads_back(layout: Layout, value: Value) {
  require nesting.fits(layout, value)
  claim read_value(layout, nesting.text_of(layout, value)) == tree_of(value)

  if layout is :array(array) and value is :array(items) {
    items_read_back(array, nesting.first_sizes(array.dimensions, items), items, 0, [])
  }

  if layout is :record(record) and value is :record(found) { fields_read_back(record, found, 0) }
  if layout is :range(range) and value is :range(lower, upper) {
    rules = range.rules
    close = if upper is :inclusive(_) { rules.bounds.close } else { rules.close_exclusive }
    bound_reads_back(
      range,
      lower,
      [rules.bounds.separator] + nesting.bound_text(range, upper) + [close],
    )
    bound_reads_back(range, upper, [close])
  }
}

proof fn element_reads_back(quoter: Quoter, layout: Layout, value: Value, rest: [u8]) {
  require value is :missing or nesting.fits(layout, value)
  require ends_element(quoter, rest)
  claim read_element(quoter, layout, nesting.element_text(quoter, layout, value) + rest)
    == Part { tree: tree_of(value), rest }

  if value is :missing {
    quoting.element_reads_back(quoter, none, rest)
  } else {
    quoting.element_reads_back(quoter, nesting.text_of(layout, value), rest)
    value_reads_back(layout, value)
  }
}

spec fn ends_element(quoter: Quoter, rest: [u8]) -> Bool {
  rest.size > 0 and rest[0] != quoter.rules.quote and quoter.rules.is_special(rest[0])
}

proof fn items_read_back(array: ArrayLayout, sizes: [Int], items: [Value], done: Int, rest: [u8]) {
  require nesting.is_rectangular(array, sizes, items), 0 <= done <= items.size
  claim read_items(
    array,
    sizes.size,
    nesting.items_from(array, sizes.size, items, done) + rest,
    done,
  ) == Parts { trees: items.map(item => tree_of(item))[done..], rest }

  if done < items.size {
    later = nesting.items_from(array, sizes.size, items, done + 1) + rest
    item_is_not_the_end(array, sizes.size, items[done])
    item_reads_back(array, sizes, items[done], later)
    items_read_back(array, sizes, items, done + 1, rest)
  }
}

proof fn item_reads_back(array: ArrayLayout, sizes: [Int], item: Value, rest: [u8]) {
  require sizes.size > 0, ends_element(array.quoter, rest)
  require if sizes.size == 1 {
    item is :missing or nesting.fits(array.element, item)
  } else {
    item is :array(inner) and nesting.is_rectangular(array, sizes[1..], inner)
  }

  claim read_item(array, sizes.size, nesting.item_text(array, sizes.size, item) + rest)
    == Part { tree: tree_of(item), rest }

  if sizes.size == 1 { element_reads_back(array.quoter, array.element, item, rest) }
  if sizes.size > 1 and item is :array(inner) { items_read_back(array, sizes[1..], inner, 0, rest) }
}

// So a list that has an item isn't taken for an empty one.
proof fn item_is_not_the_end(array: ArrayLayout, dimensions: Int, item: Value) {
  spec text = nesting.item_text(array, dimensions, item)

  require dimensions == 1 or item is :array(_)

  claim text.size > 0 and text[0] != array.quoter.rules.close
}

proof fn fields_read_back(record: RecordLayout, found: [Value], done: Int) {
  require nesting.fields_fit(record.fields, found), 0 <= done <= found.size
  claim read_fields(record, nesting.fields_from(record, found, done), done)
    == Parts { trees: found.map(item => tree_of(item))[done..], rest: [] }

  if done < found.size {
    later = nesting.fields_from(record, found, done + 1)
    element_reads_back(record.quoter, record.fields[done].layout, found[done], later)
    fields_read_back(record, found, done + 1)
  }
}

proof fn bound_reads_back(range: RangeLayout, bound: Bound, rest: [u8]) {
  require nesting.bound_fits(range.bound, bound), ends_element(range.quoter, rest)
  claim read_element(range.quoter, range.bound, nesting.bound_text(range, bound) + rest)
    == Part { tree: end_of(bound).tree, rest }

  if bound is :inclusive(value) | :exclusive(value) {
    element_reads_back(range.quoter, range.bound, value, rest)
  }
}
