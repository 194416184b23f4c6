// Writes one row as one line, apart from the output, so that a flaw in its last field can't leave
// the first ones behind.

import ./copy_text
import ./encoder { Encoder, Flaw }
import ./layout { FieldLayout }
import ./nesting
import ./values { Value }

pub type RowWriter {
  pub readonly columns: List<FieldLayout>,
  pub readonly max_bytes: Int,
  encoder: Encoder,
  pub readonly line: List<u8> = [],
}
  claim @encoder.max_bytes == @max_bytes

pub fn RowWriter.new(take columns: List<FieldLayout>, max_bytes: Int) -> RowWriter {
  RowWriter { columns, max_bytes, encoder: Encoder.new(max_bytes) }
}

// Leaves the row in `line`, which means nothing after a failure.
pub fn RowWriter.write(edit self, values: [Value]) fails Flaw {
  claim succeeds == (line_for(@columns, @max_bytes, values) is not none)
  claim if succeeds { @line == line_from(@columns, values, 0) }
  claim if succeeds { is_row(@line, @columns.size) and @line.size <= @max_bytes }

  encoder.check_field_count(@columns, values)
  @line.clear()
  for index, column in @columns {
    invariant @line + line_from(@columns, values, index) == line_from(@columns, values, 0)

    value = values[index]
    if value is :missing {
      add_field(edit @line, index, none)
    } else {
      encoder.check_size(@line.size + encoder.least_size(column.layout, value), @max_bytes)
      @encoder.encode(column.layout, value) catch flaw { fail flaw.inside(column.name) }
      add_field(edit @line, index, @encoder.text[..])
    }

    // Each column may be within the limit, while all of them together are many times over it.
    encoder.check_size(@line.size, @max_bytes)
  }

  @line.push('\n')
  encoder.check_size(@line.size, @max_bytes)
}

fn add_field(edit line: List<u8>, index: Size, field: [u8]?) {
  proved require has_fields(line, index)
  claim has_fields(line, index + 1)
  claim line == old line + nesting.separator_before(index, '\t') + copy_text.written(field)

  if index > 0 {
    proof copy_text.joining_stays_in_row(line, ['\t'])
    line.push('\t')
  }

  if field is some(text) {
    proof copy_text.field_ends_nothing(text)
    proof copy_text.joining_stays_in_row(line, copy_text.escaped(text))
    copy_text.add_field(edit line, text)
  } else {
    proof copy_text.joining_stays_in_row(line, ['\\', 'N'])
    copy_text.add_missing_field(edit line)
  }
}

// A row's line, or none if the row has to be rejected.
pub spec fn line_for(columns: [FieldLayout], max_bytes: Int, values: [Value]) -> [u8]? {
  line = line_from(columns, values, 0)
  if nesting.fields_fit(columns, values) and line.size <= max_bytes { line } else { none }
}

// What's left of a row's line once `done` of its fields are written.
pub spec fn line_from(columns: [FieldLayout], values: [Value], done: Int) -> [u8] {
  if not (0 <= done < values.size and done < columns.size) { return ['\n'] }
  nesting.separator_before(done, '\t')
    + copy_text.written(field_text(columns[done], values[done]))
    + line_from(columns, values, done + 1)
}

pub spec fn field_text(column: FieldLayout, value: Value) -> [u8]? {
  if value is :missing { none } else { nesting.text_of(column.layout, value) }
}

// Whether a database reads this as exactly one row of that many fields, and then carries on.
pub spec fn is_row(line: [u8], field_count: Int) -> Bool {
  line.size > 0 and line[line.size - 1] == '\n' and has_fields(line[..line.size - 1], field_count)
}

spec fn has_fields(text: [u8], field_count: Int) -> Bool {
  copy_text.stays_in_row(text) and text.count(byte => byte == '\t') == max(field_count - 1, 0)
}

pub proof fn has_one_newline(line: [u8], field_count: Int) {
  require is_row(line, field_count)
  claim line.count(byte => byte == '\n') == 1

  copy_text.has_no_line_break(line[..line.size - 1])
}
