// Gathers rows into chunks, and keeps track of which record each line came from.

import ./layout { Rules, SetupError }
import ./line_map { LineMap }
import ./row { RowWriter }
import ./values { Field, Problem, Value }

pub data Options {
  rules: Rules = layout.postgres,
  // A chunk is only longer than this if it's a single row.
  max_chunk_bytes: Size = 1 << 20,
  // A longer row is rejected. PostgreSQL ends the load at a line of 1 GiB.
  max_row_bytes: Size = 1_000_000_000,
}

// Whole rows, in UTF-8. Its `lines` count from its own first row.
pub type Chunk { pub readonly bytes: List<u8> = [], pub readonly lines: LineMap = LineMap.new() }
  claim @bytes.count(byte => byte == '\n') == @lines.line_count
  claim @bytes.size == 0 or @bytes[@bytes.size - 1] == '\n'

// `source` is the record's position, from 0. `path` leads to the value that's wrong, as in
// `stops[2].window.lower`, and is empty if the problem is with the row as a whole.
pub data Rejection { source: Int, path: Text, problem: Problem }

Rejection is Shown {
  fn text(self) -> Text {
    place = if @path.is_empty() { "" } else { ", at {@path}" }
    "record {@source}{place}: {@problem}"
  }
}

pub type Writer {
  internal readonly row: RowWriter,
  internal readonly max_chunk_bytes: Size,
  internal readonly pending: Chunk = Chunk {},
  // How many records have been given, whether or not they were accepted.
  pub readonly record_count: Size = 0,
  // Its lines count from the first row of the first chunk.
  pub readonly lines: LineMap = LineMap.new(),
}
  claim @pending.bytes.size <= @max_chunk_bytes or @pending.lines.line_count == 1
  claim every method { @has_setup_of(old self) }

pub fn Writer.new(columns: [Field], options: Options = Options {}) -> Writer fails SetupError {
  claim if succeeds {
    layout.describes_fields(result.row.columns, columns, options.rules)
      and identical(result.row.columns, layout.of_fields(columns, options.rules))
      and result.row.max_bytes == options.max_row_bytes
      and result.max_chunk_bytes == options.max_chunk_bytes
  }

  claim if succeeds {
    result.record_count == 0 and result.lines.line_count == 0 and result.pending.bytes.size == 0
  }

  Writer {
    row: RowWriter.new(layout.of_fields(columns, options.rules), options.max_row_bytes),
    max_chunk_bytes: options.max_chunk_bytes,
  }
}

// Adds the next record's row. If the current chunk has no room for it, that chunk is returned, and
// the row starts a new one. After a rejection, the writer is ready for the next record.
pub fn Writer.add(edit self, values: [Value]) -> Chunk? fails Rejection {
  claim @record_count == old @record_count + 1

  // A row is accepted exactly if it fits and isn't too long, and its line is that of its values.
  claim if @line_for(values) is some(line) {
    succeeds and @row.line == line
  } else {
    fails rejection and rejection.source == old @record_count
  }

  // The database reads back the values that were given.
  claim if succeeds { row.reads_as(@row.columns, @row.line, values) }

  // A rejected row leaves nothing behind.
  claim if fails {
    identical(@pending, old @pending) and identical(@lines, old @lines)
  }

  // An accepted one adds exactly one row to the output, and loses none of the earlier ones.
  claim if succeeds { row.is_row(@row.line, @row.columns.size) }
  claim if succeeds {
    if result is some(full) {
      identical(full, old @pending) and @pending.bytes == @row.line
    } else {
      @pending.bytes == old @pending.bytes + @row.line
    }
  }

  // A chunk is returned just when it has rows, and no room for this one.
  spec used = old @pending.bytes.size
  claim if succeeds {
    (result is not none) == (used > 0 and used + @row.line.size > @max_chunk_bytes)
  }

  // Both maps lead from the new line to this record, and from the other lines where they did.
  claim if succeeds { adds_line(old @lines, @lines, old @record_count) }
  claim if succeeds {
    if result is none {
      adds_line(old @pending.lines, @pending.lines, old @record_count)
    } else {
      @pending.lines.line_count == 1 and @pending.lines.source_of(1) == old @record_count
    }
  }

  source = @record_count
  @record_count += 1
  @row.write(values) catch flaw {
    fail Rejection { source, path: flaw.path, problem: flaw.problem }
  }

  full = if @pending.bytes.size + @row.line.size > @max_chunk_bytes { @flush() } else { none }
  proof row.has_one_newline(@row.line, @row.columns.size)
  @pending.bytes.extend(@row.line)
  @pending.lines.add_line(source)
  @lines.add_line(source)
  full
}

// Returns the rows that aren't in a chunk yet, if there are any. Call it after the last record.
pub fn Writer.flush(edit self) -> Chunk? {
  claim if result is some(chunk) {
    identical(chunk, old @pending)
  } else {
    old @pending.bytes.size == 0
  }

  claim if result is some(chunk) { chunk.lines.line_count >= 1 }
  claim @pending.bytes.size == 0
  claim identical(@lines, old @lines) and @record_count == old @record_count

  if @pending.bytes.is_empty() { return none }
  replace(edit @pending, Chunk {})
}

internal spec fn Writer.line_for(self, values: [Value]) -> [u8]? {
  row.line_for(@row.columns, @row.max_bytes, values)
}

internal spec fn Writer.has_setup_of(self, other: Writer) -> Bool {
  identical(@row.columns, other.row.columns)
    and @row.max_bytes == other.row.max_bytes
    and @max_chunk_bytes == other.max_chunk_bytes
}

spec fn adds_line(before: LineMap, after: LineMap, source: Int) -> Bool {
  after.line_count == before.line_count + 1
    and after.source_of(after.line_count) == source
    and after.sources() == before.sources() + [source]
    and every line in 1..after.line_count { after.source_of(line) == before.source_of(line) }
}
