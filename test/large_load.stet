// Streams millions of nested rows through a Writer, checks what comes out, and prints the time.
// It takes the number of records as an optional argument.
import bulkload { Chunk, Field, LineMap, Value, Writer, value }

const stop_fields: List<Field> = [
  Field { name: "address", type: :text },
  Field { name: "hours", type: :range(:int32) },
]

const columns: List<Field> = [
  Field { name: "id", type: :int64 },
  Field { name: "seen", type: :timestamp },
  Field { name: "price", type: :numeric },
  Field { name: "stops", type: :array(:record(stop_fields)) },
  Field { name: "grid", type: :array(:array(:float64)) },
]

// Every thousandth record has a ragged grid.
fn row(id: Int) -> List<Value> {
  hours = Value.range(:inclusive(:int(id % 12)), :exclusive(:int(17)))
  stops = Value.array([
    :record([:text(`The "Swan", Mill Lane`), hours]),
    :record([:missing, :empty_range]),
  ])
  last: List<Value> = if id % 1000 == 0 { [] } else { [:float(F64(id) / 8.0), :missing] }
  grid = Value.array([:array([:float(0.5), :float(-1.0)]), :array(last)])
  [:int(id), value(Moment.from_seconds(id)), :decimal(id, 2), stops, grid]
}

type Totals { lines: Int = 0, bytes: Int = 0 }

// A line starts with its record's id, so both line maps can be checked against the text.
fn Totals.check(edit self, chunk: Chunk, whole_load: LineMap) {
  if chunk.bytes.size > 1 << 20 { panic("a chunk is too long") }
  @bytes += chunk.bytes.size
  for index, line in chunk.bytes.lines() {
    @lines += 1
    id = line.cut('\t').0.to_int()
    if id != chunk.lines.source_of(index + 1) or id != whole_load.source_of(@lines) {
      panic("line {@lines} maps to the wrong record")
    }
  }
}

fn main() {
  count = if Env.args() is [arg] { arg.to_int() else panic("not a number") } else { 2_000_000 }
  start = Clock.monotonic()
  var writer = Writer.new(columns), totals = Totals {}
  for id in 0..count {
    added = writer.add(row(id)) catch rejection {
      if id % 1000 != 0 { panic("rejected {rejection}") }
      continue
    }

    if added.take_chunk() is some(chunk) { totals.check(chunk, writer.lines) }
  }

  finished = writer.finish()
  if finished.last_chunk.take_chunk() is some(chunk) { totals.check(chunk, finished.lines) }
  if totals.lines != count - count.ceil_div(1000) { panic("wrote {totals.lines} lines") }
  Console.print("{totals.lines} rows, {totals.bytes} bytes, in {Clock.monotonic() - start}")
}
