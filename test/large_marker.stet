// Writes a missing column, and text that's spelled like the marker, when the marker is very long.
// It takes the marker's size in bytes as an optional argument.
import bulkload { Options, Value }
import /tests/helpers/shapes { one_column }

fn main() {
  size = if Env.args() is [arg] { arg.to_int() else panic("not a number") } else { 50_000_000 }
  marker = "N".repeat(size)
  columns = one_column(:text)
  values: List<Value> = [:missing, :text(marker)]

  start = Clock.monotonic()
  load = bulkload.write(columns, values, value => [value], Options { missing_marker: marker })
  Console.print("a marker of {size} bytes: {Clock.monotonic() - start}")

  [missing, text] = load.chunks else panic("each row should fill a chunk: {load.rejections}")
  if missing.bytes != "{marker}\n".bytes { panic("the missing column isn't the marker") }
  if text.bytes != concat([`\116`, marker[1..], "\n"]) { panic("the text isn't escaped") }
}
