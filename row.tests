import ./tests/helpers/shapes { columns_of }
import ./values { Type }

fn writer_for(types: [Type], max_bytes: Int, marker: Str = `\N`) -> RowWriter {
  options = Options { max_row_bytes: max_bytes, missing_marker: marker }
  RowWriter.new(RowFormat.new(columns_of(types), options))
}

fn line_of(types: [Type], row: [Value], max_bytes: Int = 1000) -> Text {
  var writer = writer_for(types, max_bytes)
  writer.write(row)
  writer.line.utf8_lossy()
}

test "a row keeps missing, empty and NULL apart" {
  row: List<Value> = [:missing, :text(""), :text("NULL"), :text(`\N`)]
  expect line_of([:text, :text, :text, :text], row) == "\\N\t\tNULL\t\\\\N\n"
}

test "the row's escapes come after the container's" {
  row: List<Value> = [:array([:text("a\tb\\")]), :bytes([1])]
  expect line_of([:array(:text), :bytes], row) == `{"a\tb\\\\"}` + "\t" + `\\x01` + "\n"
}

test "a lone field can't be the end marker" {
  expect line_of([:text], [:text(`\.`)]) == `\\.` + "\n"
  expect line_of([:text], [:text("")]) == "\n"
}

test "a flaw's path starts with its column" {
  expect line_of(
    [:text, :array(:int16)],
    [:text("a"), :array([:int(1), :int(40_000)])],
  ) fails Flaw { path: "c1[1]", problem: :out_of_range }

  expect line_of([:text], []) fails Flaw { path: "", problem: :wrong_field_count(_) }
}

test "the size limit counts the escapes and the newline" {
  expect line_of([:text], [:text("a\n")], max_bytes: 4) == "a\\n\n"
  expect line_of([:text], [:text("a\n")], max_bytes: 3) fails Flaw { problem: :too_large(3), .. }
}

test "a wide row is rejected as soon as it's too long" {
  var writer = writer_for(List.filled(1000, Type.array(:text)), 100)
  value = each(Value.missing, :array([:text(`"`)]))
  expect writer.write(List.filled(1000, value)) fails Flaw { path: "", problem: :too_large(100) }
  expect writer.line.size <= 110
}

test "a long value is rejected before it's copied, and its type still comes first" {
  long = "a".repeat(2000)
  var writer = writer_for([:text], 100)
  expect writer.write([:text(long)]) fails Flaw { path: "", problem: :too_large(100) }
  expect writer.line.is_empty() and writer.encoder.text.is_empty()

  expect line_of([:bytes], [:text(long)]) fails Flaw { path: "c0", problem: :wrong_type(_) }
}

test "a long marker is rejected before it's copied" {
  var writer = writer_for([:text], 100, "a".repeat(2000))
  expect writer.write([:missing]) fails Flaw { path: "", problem: :too_large(100) }
  expect writer.line.is_empty()
}
