// Gives rows to a Writer, and takes the chunks that it hands over.
import bulkload { Chunk, Field, Load, Options, Rejection, Value, Writer }

pub fn add_row(edit writer: Writer, row: [Value]) -> Chunk? { writer.add(row).take_chunk() }

pub fn add_good(edit writer: Writer, row: [Value]) -> Chunk? {
  add_row(edit writer, row) catch rejection { panic("{rejection}") }
}

// Returns the chunks that the rows fill, and the rejections.
pub fn add_rows(edit writer: Writer, rows: [List<Value>]) -> (List<Chunk>, List<Rejection>) {
  var chunks = List<Chunk>(), rejections = List<Rejection>()
  for row in rows {
    full = add_row(edit writer, row) catch rejection {
      rejections.push(rejection)
      continue
    }

    if full is some(chunk) { chunks.push(chunk) }
  }

  (chunks, rejections)
}

// A whole load through a Writer, in the form that `write` returns.
pub fn stream(columns: [Field], rows: [List<Value>], options: Options = Options {}) -> Load {
  var writer = Writer.new(columns, options) catch e { panic("{e}") }
  (full, rejections) = add_rows(edit writer, rows)
  finished = writer.finish()
  chunks = if finished.last_chunk.take_chunk() is some(last) { full + [last] } else { full }
  Load { chunks, lines: finished.lines, rejections }
}
