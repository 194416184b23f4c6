import bulkload { Chunk, Field, Value, Writer, value }
import ./helpers/shapes { one_column }
import ./helpers/streaming { add_good, add_row, add_rows }

const columns: List<Field> = [
  Field { name: "id", type: :int32 },
  Field { name: "tags", type: :array(:text) },
]

fn post(id: Int) -> List<Value> { [value(id), :array([value("a"), value("b c")])] }

// Adds the posts with ids from 0, and returns the chunks that they fill.
fn add_posts(edit writer: Writer, count: Int) -> List<Chunk> {
  (chunks, rejections) = add_rows(edit writer, List.filled_by(count, post))
  expect rejections.is_empty()
  chunks
}

fn row_count(chunk: Chunk) -> Int { chunk.bytes.lines().size }

test "finishing hands over the rows that are waiting" {
  var writer = Writer.new(columns)
  chunks = add_posts(edit writer, 100_000)
  finished = writer.finish()
  expect chunks.map(row_count) == [66_230]
  expect finished.last_chunk.take_chunk().map(row_count) == 33_770
  expect finished.record_count == 100_000
  expect finished.lines.source_of(100_000) == 99_999
}

test "abandoning says how many rows were waiting" {
  var writer = Writer.new(columns)
  chunks = add_posts(edit writer, 70_000)
  abandoned = writer.abandon()
  expect chunks.map(row_count) == [66_230]
  expect abandoned.discarded_rows == 3_770
  expect abandoned.lines.source_of(66_230) == 66_229
  expect abandoned.lines.line_count == 70_000
}

test "a rejected record is counted, but has no line" {
  var writer = Writer.new(columns)
  expect add_row(edit writer, post(1 << 40)) fails _
  expect add_good(edit writer, [value(7), :array([])]) is none
  finished = writer.finish()
  expect finished.last_chunk.take_chunk() is some(chunk) and chunk.bytes == "7\t\{}\n".bytes
  expect finished.record_count == 2
  expect finished.lines.source_of(1) == 1 and finished.lines.source_of(2) is none
}

test "a flush doesn't end the writer, and its rows aren't handed over again" {
  var writer = Writer.new(columns)
  expect add_posts(edit writer, 2).is_empty()
  expect writer.flush().take_chunk().map(row_count) == 2
  expect add_good(edit writer, post(2)) is none
  expect writer.flush().take_chunk().map(row_count) == 1
  finished = writer.finish()
  expect finished.last_chunk.take_chunk() is none
  expect finished.lines.source_of(3) == 2
}

test "a new writer finishes with no chunk" {
  finished = Writer.new(columns).finish()
  expect finished.last_chunk.take_chunk() is none and finished.record_count == 0
}

test "a rejected row isn't counted as thrown away" {
  var writer = Writer.new(columns)
  expect add_row(edit writer, post(1 << 40)) fails _
  expect writer.abandon().discarded_rows == 0
}

test "a chunk that's been handed over isn't thrown away, even if it's taken after the end" {
  var writer = Writer.new(one_column(:int32))
  for id in [1, 2] { expect add_good(edit writer, [value(id)]) is none }
  flushed = writer.flush()
  expect add_good(edit writer, [value(3)]) is none
  abandoned = writer.abandon()
  expect abandoned.discarded_rows == 1
  expect abandoned.lines.line_count == 3 and abandoned.lines.source_of(3) == 2
  expect flushed.take_chunk() is some(chunk) and chunk.bytes == "1\n2\n".bytes
}
