// Gives a Writer rows that are far over the size limit, each in a different way, and checks that
// rejecting them adds no more than a few times that limit to the process's peak memory.
import bulkload { Options, Quoting, Rules, Type, Value, Writer, postgres }
import unix { Process }
import /tests/helpers/shapes { columns_of, record_of }

const limit = 1_000_000
const allowed_growth = 10 * limit

data Case {
  name: Text,
  types: List<Type>,
  row: List<Value>,
  rules: Rules = postgres,
  missing_marker: Text = `\N`,
}

// Each column's text is half of the limit, so only their total is too long.
fn wide_row() -> Case {
  var declared = Type.text, value = Value.text(`"`)
  for _ in 0..18 {
    declared = record_of([declared])
    value = :record([value])
  }

  Case { name: "a wide row", types: List.filled(1000, declared), row: List.filled(1000, value) }
}

fn missing_elements() -> Case {
  Case {
    name: "missing elements",
    types: [:array(:text)],
    row: [:array(List.filled(100_000, Value.missing))],
    rules: Rules { ..postgres, array: Quoting { ..postgres.array, missing: "N".repeat(500) } },
  }
}

// The JSON is within the limit, so all of it is checked before the next column proves too long.
fn dense_json(json: Str, long: Str) -> Case {
  Case { name: "dense JSON", types: [:json, :text], row: [:text(json), :text(long)] }
}

fn peak_memory() -> Int {
  :ok(_, _, peak) = Process.resource_usage() else panic("can't measure memory")
  peak
}

fn main() {
  long = `\`.repeat(50 * limit)
  long_marker = "N".repeat(50 * limit)
  json = "[" + "[],".repeat(limit / 4) + "0]"
  var cases: List<Case> = [
    dense_json(json, long),
    wide_row(),
    missing_elements(),
    Case { name: "a long marker", types: [:text], row: [:missing], missing_marker: long_marker },
    Case { name: "a long text", types: [:text], row: [:text(long)] },
    Case { name: "long bytes", types: [:bytes], row: [:bytes(long.bytes)] },
    Case { name: "long made text", types: [:text], row: [:made_text(long)] },
    Case { name: "long made bytes", types: [:bytes], row: [:made_bytes(copy long.bytes)] },
    Case { name: "a long element", types: [:array(:text)], row: [:array([:text(long)])] },
  ]

  for declared in [Type.required(:text), :limited_text(1 << 40), :enum(["a"]), :uuid, :json] {
    cases.push(Case { name: "a long {declared}", types: [declared], row: [:text(long)] })
  }

  // The peak never falls, so all that isn't being measured is allocated first.
  var writers = List<Writer>()
  for case in cases {
    columns = columns_of(case.types)
    options = Options {
      rules: case.rules,
      max_row_bytes: limit,
      missing_marker: case.missing_marker,
    }

    writers.push(Writer.new(columns, options) catch e { panic("{case.name}: {e}") })
  }

  var is_over = false
  for index, case in cases {
    before = peak_memory()
    _ = writers[index].add(case.row).take_chunk() catch rejection {
      if rejection.problem != :too_large(limit) { panic("{case.name}: {rejection}") }
      growth = peak_memory() - before
      Console.print("{case.name}: {growth} bytes")
      is_over = is_over or growth > allowed_growth
      continue
    }

    panic("{case.name} was accepted")
  }

  for writer in take writers { _ = writer.abandon() }

  if is_over {
    panic("a row took more than {allowed_growth} bytes to reject")
  }
}
