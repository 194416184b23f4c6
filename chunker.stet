// Gathers rows into chunks, each with a map of which record its lines came from. Both a Writer and
// `write` are built on this.

import ./line_map { LineMap }
import ./options { Options }
import ./row { RowFormat, RowWriter }
import ./setup { SetupError }
import ./values { Field, Problem, Value }

// Whole rows, in UTF-8. Its `lines` count from its own first row.
pub type Chunk { pub readonly bytes: List<u8> = [], pub readonly lines: LineMap = LineMap.new() }
  claim @bytes.count(byte => byte == '\n') == @lines.line_count
  claim @bytes.size == 0 or @bytes[@bytes.size - 1] == '\n'

// `source` is the record's position, from 0. `path` leads to the value that's wrong, as in
// `stops[2].window.lower`, and is empty if the problem is with the row as a whole.
pub data Rejection { source: Int, path: Text, problem: Problem }

Rejection is Shown {
  fn text(self) -> Text {
    place = if @path.is_empty() { "" } else { ", at {@path}" }
    "record {@source}{place}: {@problem}"
  }
}

// Unlike a Writer, it can be dropped. `write` holds one while it calls `values_of`, and a web page
// can't wait in there if `write` holds a value that has to be ended.
pub type Chunker {
  pub readonly row: RowWriter,
  pub readonly max_chunk_bytes: Size,
  pub readonly pending: Chunk = Chunk {},
}
  claim @pending.bytes.size <= @max_chunk_bytes or @pending.lines.line_count == 1
  claim every method { @has_setup_of(old self) }

pub fn Chunker.new(columns: [Field], options: Options) -> Chunker fails SetupError {
  Chunker {
    row: RowWriter.new(RowFormat.new(columns, options)),
    max_chunk_bytes: options.max_chunk_bytes,
  }
}

// Adds the row of the record at `source`, and returns the current chunk if it has no room for it.
pub fn Chunker.add(edit self, source: Size, values: [Value]) -> Chunk? fails Rejection {
  claim if @row.format.line_for(values) is some(line) {
    succeeds and @row.line == line
  } else {
    fails rejection and rejection.source == source
  }

  @row.write(values) catch flaw {
    fail Rejection { source, path: flaw.path, problem: flaw.problem }
  }

  full = if @pending.bytes.size + @row.line.size > @max_chunk_bytes { @flush() } else { none }
  proof row.has_one_newline(@row.format, @row.line)
  @pending.bytes.extend(@row.line)
  @pending.lines.add_line(source)
  full
}

pub fn Chunker.flush(edit self) -> Chunk? {
  if @pending.bytes.is_empty() { return none }
  replace(edit @pending, Chunk {})
}

pub spec fn Chunker.has_setup_of(self, other: Chunker) -> Bool {
  identical(@row.format, other.row.format) and @max_chunk_bytes == other.max_chunk_bytes
}
