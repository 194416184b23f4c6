// Writes one row as one line, apart from the output, so that a flaw in its last field can't leave
// the first ones behind.

import ./copy_text { Marker }
import ./encoder { Encoder, Flaw }
import ./layout { FieldLayout }
import ./options { Options }
import ./setup { SetupError }
import ./spec/nesting
import ./spec/reading { Parts, Tree }
import ./values { Field, Value }

// All that decides whether a row is accepted, and what its line is.
pub data RowFormat { columns: List<FieldLayout>, marker: Marker, max_bytes: Size }

pub fn RowFormat.new(columns: [Field], options: Options) -> RowFormat fails SetupError {
  claim if succeeds { result.follows(columns, options) }
  claim if succeeds {
    identical(result.columns, layout.of_fields(columns, options.rules))
  }

  marker = setup.marker_for(options.missing_marker)
  RowFormat {
    columns: layout.of_fields(columns, options.rules),
    marker,
    max_bytes: options.max_row_bytes,
  }
}

pub type RowWriter {
  pub readonly format: RowFormat,
  encoder: Encoder,
  pub readonly line: List<u8> = [],
}
  claim @encoder.max_bytes == @format.max_bytes

  // However wide a row is, only one field gets past the limit, and its escapes at most double it.
  claim @line.size <= 3 * @format.max_bytes + 2 * encoder.slack + 1

pub fn RowWriter.new(take format: RowFormat) -> RowWriter {
  RowWriter { encoder: Encoder.new(format.max_bytes), format }
}

// Leaves the row in `line`, which means nothing after a failure.
pub fn RowWriter.write(edit self, values: [Value]) fails Flaw {
  claim succeeds == (@format.line_for(values) is not none)
  claim if succeeds { @line == @format.line_from(values, 0) }
  claim if succeeds { @format.is_row(@line) and @line.size <= @format.max_bytes }
  claim if succeeds { @format.reads_as(@line, values) } by {
    row_reads_back(@format, values, 0, [])
  }

  encoder.check_field_count(@format.columns, values)
  @line.clear()
  for index, column in @format.columns {
    // What's written so far, and what's left to write, always make up the whole line.
    invariant @line + @format.line_from(values, index) == @format.line_from(values, 0)

    value = values[index]
    encoder.check_required(column.is_required, value) catch flaw { fail flaw.inside(column.name) }
    if value is :missing {
      encoder.check_size(@line.size + @format.marker.text.size, @format.max_bytes)
      add_field(edit @line, @format.marker, index, none)
    } else {
      encoder.check_size(@line.size + encoder.least_size(column.layout, value), @format.max_bytes)
      @encoder.encode(column.layout, value) catch flaw { fail flaw.inside(column.name) }
      add_field(edit @line, @format.marker, index, @encoder.text[..]) catch flaw {
        fail flaw.inside(column.name)
      }
    }

    // Each column may be within the limit, while all of them together are many times over it.
    encoder.check_size(@line.size, @format.max_bytes)
  }

  @line.push('\n')
  encoder.check_size(@line.size, @format.max_bytes)
}

fn add_field(edit line: List<u8>, marker: Marker, index: Size, field: [u8]?) fails Flaw {
  proved require has_fields(line, index)
  spec written = copy_text.written(marker.text.bytes, field)
  claim succeeds == copy_text.can_write(marker.text.bytes, field)
  claim if succeeds { has_fields(line, index + 1) }
  claim line
    == old line + nesting.separator_before(index, '\t') + if succeeds { written } else { [] }

  if index > 0 {
    proof copy_text.joining_stays_in_row(line, ['\t'])
    line.push('\t')
  }

  proof copy_text.written_ends_nothing(marker.text.bytes, field)
  proof copy_text.joining_stays_in_row(line, written)
  if field is some(text) {
    copy_text.add_field(edit line, marker, text) catch problem { fail Flaw { problem } }
  } else {
    copy_text.add_missing_field(edit line, marker)
  }
}

// Whether it has just the caller's types, quoting rules, marker and limit.
pub spec fn RowFormat.follows(self, columns: [Field], options: Options) -> Bool {
  layout.describes_fields(@columns, columns, options.rules)
    and @marker.text == options.missing_marker
    and @max_bytes == options.max_row_bytes
}

// A row's line, or none if the row has to be rejected.
pub spec fn RowFormat.line_for(self, values: [Value]) -> [u8]? {
  line = @line_from(values, 0)
  if @can_write(values) and line.size <= @max_bytes { line } else { none }
}

spec fn RowFormat.can_write(self, values: [Value]) -> Bool {
  nesting.fields_fit(@columns, values) and every i, value in values {
    copy_text.can_write(@marker.text.bytes, field_text(@columns[i], value))
  }
}

// What's left of a row's line once `done` of its fields are written.
spec fn RowFormat.line_from(self, values: [Value], done: Int) -> [u8] {
  if not (0 <= done < values.size and done < @columns.size) { return ['\n'] }
  nesting.separator_before(done, '\t')
    + copy_text.written(@marker.text.bytes, field_text(@columns[done], values[done]))
    + @line_from(values, done + 1)
}

spec fn field_text(column: FieldLayout, value: Value) -> [u8]? {
  if value is :missing { none } else { nesting.text_of(column.layout, value) }
}

// Whether a database reads this as exactly one row, with a field for each column, and then carries
// on.
pub spec fn RowFormat.is_row(self, line: [u8]) -> Bool {
  line.size > 0 and line[line.size - 1] == '\n' and has_fields(line[..line.size - 1], @columns.size)
}

spec fn has_fields(text: [u8], field_count: Int) -> Bool {
  copy_text.stays_in_row(text) and text.count(byte => byte == '\t') == max(field_count - 1, 0)
}

// Whether a database finds just these values in the line, at every depth.
pub spec fn RowFormat.reads_as(self, line: [u8], values: [Value]) -> Bool {
  @read_row(line, 0) == Parts { trees: values.map(value => reading.tree_of(value)), rest: [] }
}

// Reads the rest of a row, of which `done` fields have been read.
spec fn RowFormat.read_row(self, input: [u8], done: Int) -> Parts? {
  require done >= 0
  decreases @columns.size - done

  if done >= @columns.size {
    return Parts { trees: [], rest: try reading.after_mark('\n', input) }
  }

  field = copy_text.next_field(@marker.text.bytes, try reading.after_separator(done, '\t', input))
  tree = if field.text is some(text) {
    try reading.read_value(@columns[done].layout, text)
  } else {
    Tree.missing
  }

  later = try @read_row(field.rest, done + 1)
  Parts { trees: [tree] + later.trees, rest: later.rest }
}

// A row that fits is read back exactly, whatever follows it, and the reader stops where it ends.
pub proof fn row_reads_back(format: RowFormat, values: [Value], done: Int, rest: [u8]) {
  require format.can_write(values), 0 <= done <= values.size
  claim format.read_row(format.line_from(values, done) + rest, done)
    == Parts { trees: values.map(value => reading.tree_of(value))[done..], rest }

  if done < values.size {
    column = format.columns[done]
    later = format.line_from(values, done + 1) + rest
    copy_text.written_reads_back(format.marker.text.bytes, field_text(column, values[done]), later)
    if values[done] is not :missing { reading.value_reads_back(column.layout, values[done]) }
    row_reads_back(format, values, done + 1, rest)
  }
}

pub proof fn has_one_newline(format: RowFormat, line: [u8]) {
  require format.is_row(line)
  claim line.count(byte => byte == '\n') == 1

  copy_text.has_no_line_break(line[..line.size - 1])
}
