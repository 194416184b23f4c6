// Writes one row as one line, apart from the output, so that a flaw in its last field can't leave
// the first ones behind.

import ./copy_text { Marker }
import ./encoder { Encoder, Flaw }
import ./layout { FieldLayout }
import ./spec/nesting
import ./spec/reading { Parts, Tree }
import ./values { Value }

pub type RowWriter {
  pub readonly columns: List<FieldLayout>,
  pub readonly marker: Marker,
  pub readonly max_bytes: Size,
  encoder: Encoder,
  pub readonly line: List<u8> = [],
}
  claim @encoder.max_bytes == @max_bytes

  // However wide a row is, only one field gets past the limit, and its escapes at most double it.
  claim @line.size <= 3 * @max_bytes + 2 * encoder.slack + 1

pub fn RowWriter.new(
  take columns: List<FieldLayout>,
  take marker: Marker,
  max_bytes: Size,
) -> RowWriter {
  RowWriter { columns, marker, max_bytes, encoder: Encoder.new(max_bytes) }
}

// Leaves the row in `line`, which means nothing after a failure.
pub fn RowWriter.write(edit self, values: [Value]) fails Flaw {
  spec marker = (old @marker).text.bytes
  claim succeeds == (line_for(@columns, marker, @max_bytes, values) is not none)
  claim if succeeds { @line == line_from(@columns, marker, values, 0) }
  claim if succeeds { is_row(@line, @columns.size) and @line.size <= @max_bytes }
  claim if succeeds { reads_as(@columns, marker, @line, values) } by {
    row_reads_back(@columns, marker, values, 0, [])
  }

  encoder.check_field_count(@columns, values)
  @line.clear()
  for index, column in @columns {
    invariant @line + line_from(@columns, marker, values, index)
      == line_from(@columns, marker, values, 0)

    value = values[index]
    encoder.check_required(column.is_required, value) catch flaw { fail flaw.inside(column.name) }
    if value is :missing {
      encoder.check_size(@line.size + @marker.text.size, @max_bytes)
      add_field(edit @line, @marker, index, none)
    } else {
      encoder.check_size(@line.size + encoder.least_size(column.layout, value), @max_bytes)
      @encoder.encode(column.layout, value) catch flaw { fail flaw.inside(column.name) }
      add_field(edit @line, @marker, index, @encoder.text[..]) catch flaw {
        fail flaw.inside(column.name)
      }
    }

    // Each column may be within the limit, while all of them together are many times over it.
    encoder.check_size(@line.size, @max_bytes)
  }

  @line.push('\n')
  encoder.check_size(@line.size, @max_bytes)
}

fn add_field(edit line: List<u8>, marker: Marker, index: Size, field: [u8]?) fails Flaw {
  proved require has_fields(line, index)
  spec written = copy_text.written(marker.text.bytes, field)
  claim succeeds == copy_text.can_write(marker.text.bytes, field)
  claim if succeeds { has_fields(line, index + 1) }
  claim line
    == old line + nesting.separator_before(index, '\t') + if succeeds { written } else { [] }

  if index > 0 {
    proof copy_text.joining_stays_in_row(line, ['\t'])
    line.push('\t')
  }

  proof copy_text.written_ends_nothing(marker.text.bytes, field)
  proof copy_text.joining_stays_in_row(line, written)
  if field is some(text) {
    copy_text.add_field(edit line, marker, text) catch problem { fail Flaw { problem } }
  } else {
    copy_text.add_missing_field(edit line, marker)
  }
}

// A row's line, or none if the row has to be rejected.
pub spec fn line_for(
  columns: [FieldLayout],
  marker: [u8],
  max_bytes: Int,
  values: [Value],
) -> [u8]? {
  line = line_from(columns, marker, values, 0)
  if can_write(columns, marker, values) and line.size <= max_bytes { line } else { none }
}

spec fn can_write(columns: [FieldLayout], marker: [u8], values: [Value]) -> Bool {
  nesting.fields_fit(columns, values)
    and every i, value in values { copy_text.can_write(marker, field_text(columns[i], value)) }
}

// What's left of a row's line once `done` of its fields are written.
pub spec fn line_from(columns: [FieldLayout], marker: [u8], values: [Value], done: Int) -> [u8] {
  if not (0 <= done < values.size and done < columns.size) { return ['\n'] }
  nesting.separator_before(done, '\t')
    + copy_text.written(marker, field_text(columns[done], values[done]))
    + line_from(columns, marker, values, done + 1)
}

pub spec fn field_text(column: FieldLayout, value: Value) -> [u8]? {
  if value is :missing { none } else { nesting.text_of(column.layout, value) }
}

// Whether a database reads this as exactly one row of that many fields, and then carries on.
pub spec fn is_row(line: [u8], field_count: Int) -> Bool {
  line.size > 0 and line[line.size - 1] == '\n' and has_fields(line[..line.size - 1], field_count)
}

spec fn has_fields(text: [u8], field_count: Int) -> Bool {
  copy_text.stays_in_row(text) and text.count(byte => byte == '\t') == max(field_count - 1, 0)
}

// Whether a database finds just these values in the line, at every depth.
pub spec fn reads_as(columns: [FieldLayout], marker: [u8], line: [u8], values: [Value]) -> Bool {
  read_row(columns, marker, line, 0)
    == Parts { trees: values.map(value => reading.tree_of(value)), rest: [] }
}

// Reads the rest of a row, of which `done` fields have been read.
spec fn read_row(columns: [FieldLayout], marker: [u8], input: [u8], done: Int) -> Parts? {
  require done >= 0
  decreases columns.size - done

  if done >= columns.size {
    return Parts { trees: [], rest: try reading.after_mark('\n', input) }
  }

  field = copy_text.next_field(marker, try reading.after_separator(done, '\t', input))
  tree = if field.text is some(text) {
    try reading.read_value(columns[done].layout, text)
  } else {
    Tree.missing
  }

  later = try read_row(columns, marker, field.rest, done + 1)
  Parts { trees: [tree] + later.trees, rest: later.rest }
}

// A row that fits is read back exactly, whatever follows it, and the reader stops where it ends.
pub proof fn row_reads_back(
  columns: [FieldLayout],
  marker: [u8],
  values: [Value],
  done: Int,
  rest: [u8],
) {
  require copy_text.is_marker(marker), can_write(columns, marker, values)
  require 0 <= done <= values.size
  claim read_row(columns, marker, line_from(columns, marker, values, done) + rest, done)
    == Parts { trees: values.map(value => reading.tree_of(value))[done..], rest }

  if done < values.size {
    later = line_from(columns, marker, values, done + 1) + rest
    copy_text.written_reads_back(marker, field_text(columns[done], values[done]), later)
    if values[done] is not :missing { reading.value_reads_back(columns[done].layout, values[done]) }
    row_reads_back(columns, marker, values, done + 1, rest)
  }
}

pub proof fn has_one_newline(line: [u8], field_count: Int) {
  require is_row(line, field_count)
  claim line.count(byte => byte == '\n') == 1

  copy_text.has_no_line_break(line[..line.size - 1])
}
