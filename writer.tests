import ./tests/helpers/streaming { add_good, add_row }

const columns: List<Field> = [
  Field { name: "word", type: :text },
  Field { name: "grid", type: :array(:array(:int32)) },
]

fn chunk_text(chunk: Chunk?) -> Text { (chunk else panic("expected a chunk")).bytes.utf8_lossy() }

test "a rejected row leaves no text, and the next row is written as usual" {
  var writer = Writer.new(columns)
  ragged = Value.array([:array([:int(1)]), :array([])])
  expect add_good(edit writer, [:text("a"), :missing]) is none
  expect add_row(edit writer, [:text("b"), ragged]) fails Rejection {
    source: 1,
    path: "grid[1]",
    problem: :ragged_array,
  }

  expect add_good(edit writer, [:text("c"), :array([])]) is none
  expect chunk_text(writer.flush().take_chunk()) == "a\t\\N\nc\t\{}\n"
  expect writer.lines.source_of(2) == 2
  expect writer.flush().take_chunk() is none
  expect writer.finish().last_chunk.take_chunk() is none
}

test "a chunk is filled exactly to its limit, and a longer row gets its own" {
  var writer = Writer.new(columns[..1], Options { max_chunk_bytes: 4 })
  expect add_good(edit writer, [:text("a")]) is none
  expect add_good(edit writer, [:text("b")]) is none
  expect chunk_text(add_good(edit writer, [:text("longer")])) == "a\nb\n"
  expect chunk_text(add_good(edit writer, [:text("")])) == "longer\n"
  expect chunk_text(writer.flush().take_chunk()) == "\n"
  expect writer.finish().last_chunk.take_chunk() is none
}

test "a rejection says where and why" {
  expect "{Rejection { source: 3, path: "grid[1]", problem: :ragged_array }}"
    == "record 3, at grid[1]: the array is ragged"

  expect "{Rejection { source: 0, path: "", problem: :too_large(9) }}"
    == "record 0: the row is longer than max_row_bytes, which is 9"
}

type Padding = u8 where it < 12
type Step = good(Padding) | bad | flush

test "every good record is in one chunk or counted as thrown away, and its line maps to it" (
  steps: List<Step>,
  limit: u8,
  is_abandoned: Bool,
) {
  max_chunk_bytes = Int(limit) % 40
  var writer = Writer.new(columns, Options { max_chunk_bytes })
  var chunks = List<Chunk>(), expected = List<(Int, Text)>(), source = 0
  for step in steps {
    chunk = match step {
      :good(padding) => {
        word = "{source}" + "x".repeat(padding)
        expected.push((source, "{word}\t\\N"))
        add_good(edit writer, [:text(word), :missing])
      }
      :bad => {
        mistyped = Value.array([:array([:int(1), :text("2")])])
        expect add_row(edit writer, [:text("partial"), mistyped]) fails _
        none
      }
      :flush => writer.flush().take_chunk()
    }

    if step is not :flush { source += 1 }
    if chunk is some(full) { chunks.push(full) }
  }

  for index, (record, _) in expected { expect writer.lines.source_of(index + 1) == record }

  (lines, discarded_rows) = if is_abandoned {
    abandoned = writer.abandon()
    (abandoned.lines, abandoned.discarded_rows)
  } else {
    finished = writer.finish()
    expect finished.record_count == source
    if finished.last_chunk.take_chunk() is some(chunk) { chunks.push(chunk) }
    (finished.lines, 0)
  }

  var line = 0
  for chunk in chunks {
    rows = chunk.bytes.lines()
    expect rows.size == chunk.lines.line_count and chunk.bytes.ends_with("\n")
    expect chunk.bytes.size <= max_chunk_bytes or rows.size == 1
    for index, written in rows {
      (record, text) = expected[line]
      line += 1
      expect written == text.bytes
      expect chunk.lines.source_of(index + 1) == record
    }
  }

  expect line + discarded_rows == expected.size and lines.line_count == expected.size
  for index, (record, _) in expected { expect lines.source_of(index + 1) == record }
}
