// Gives one Writer rows that nearly fill the limit, which is its argument, and rows that are over
// it. test/wasm_rows.stet runs it as Wasm, where memory is short.
import bulkload { Options, Type, Value, Writer }
import /tests/helpers/shapes { columns_of, one_column, record_of }

const depth = 40
const width = 1000

// The row has `values` from the column `at` on, and is missing elsewhere.
data Case { name: Text, at: Size, values: List<Value>, fits: Bool }

const deep_at = 0
const bytes_at = 1
const text_at = 2
const array_at = text_at + width

fn deep_type() -> Type {
  var deep = Type.text
  for _ in 0..depth { deep = record_of([deep]) }
  deep
}

fn column_types() -> List<Type> {
  types: List<Type> = [deep_type(), :bytes]
  types + List.filled(width, Type.text) + [:array(:text)]
}

fn in_records(take inner: Value, levels: Int) -> Value {
  var value = inner
  for _ in 0..levels { value = :record([value]) }
  value
}

// `letters` and `slashes` are each as long as a row has room for.
fn cases(letters: Str, slashes: Str) -> List<Case> {
  room = letters.size
  half = slashes[..room / 2]

  // Each level doubles the quotes, so this is the deepest that fits.
  var levels = 1
  while 2 << levels <= room { levels += 1 }

  narrow = List.filled(width, Value.text(letters[..room / width]))
  [
    Case { name: "deep", at: deep_at, values: [in_records(:missing, levels)], fits: true },
    Case { name: "too deep", at: deep_at, values: [in_records(:text("a b"), depth)], fits: false },
    Case { name: "wide", at: text_at, values: narrow, fits: true },
    Case {
      name: "too wide",
      at: text_at,
      values: List.filled(width, Value.text(half)),
      fits: false,
    },
    Case { name: "long text", at: text_at, values: [:text(letters)], fits: true },
    Case { name: "long made text", at: text_at, values: [:made_text(letters)], fits: true },
    Case { name: "long bytes", at: bytes_at, values: [:bytes(half.bytes)], fits: true },
    Case { name: "long escapes", at: text_at, values: [:text(slashes)], fits: false },
    Case {
      name: "long array",
      at: array_at,
      values: [:array(List.filled(room / 100, Value.text(letters[..99])))],
      fits: true,
    },
    Case { name: "long element", at: array_at, values: [:array([:text(slashes)])], fits: false },
    // The line is already full when a second column is written, and then doubled by its escapes.
    Case {
      name: "two long columns",
      at: array_at - 1,
      values: [:text(letters), :array([:text(half)])],
      fits: false,
    },
  ]
}

fn check(edit writer: Writer, take case: Case, limit: Size) {
  var row = List.filled(case.at, Value.missing) + take case.values
  row.grow_to(array_at + 1, :missing)
  added = writer.add(row) catch rejection {
    if case.fits or rejection.problem != :too_large(limit) { panic("{case.name}: {rejection}") }
    return Console.print("{case.name}: rejected")
  }

  _ = added.take_chunk()
  if not case.fits { panic("{case.name} was accepted") }
  Console.print("{case.name}: accepted")
}

fn check_whole_load(limit: Size) {
  columns = one_column(deep_type())
  values: List<Value> = [in_records(:text("a b"), depth), :missing]
  load = bulkload.write(columns, values, value => [value], Options { max_row_bytes: limit })
  if load.rejections.map(rejection => rejection.problem) != [:too_large(limit)] {
    panic("the deep row gave {load.rejections}")
  }

  if not (load.chunks is [chunk] and chunk.bytes == "\\N\n".bytes) {
    panic("the next row is wrong")
  }
}

fn main() {
  [arg] = Env.args() else panic("give the limit")
  limit = arg.to_int() else panic("not a number")
  check_whole_load(limit)

  // This leaves room for the tabs and the missing columns.
  room = limit - 10 * width
  letters = "a".repeat(room)
  slashes = `\`.repeat(room)

  // A Writer keeps its buffers, so each row meets them as large as the earlier ones left them.
  var writer = Writer.new(columns_of(column_types()), Options { max_row_bytes: limit })
  for case in take cases(letters, slashes) { check(edit writer, case, limit) }
  _ = writer.abandon()
}
