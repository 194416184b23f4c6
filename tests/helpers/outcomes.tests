// Writes one row, and says how that went.
import bulkload { Field, Options, SetupError, Type, Value, Writer }
import ./shapes { one_column, record_of }

// The row's line with → for a tab, or else the path and the message of its rejection.
pub fn row_outcome(columns: [Field], row: [Value], options: Options = Options {}) -> Text {
  load = bulkload.write(columns, [0], _ => copy row, options) catch e { panic("{e}") }
  if load.rejections is [rejection] {
    expect load.chunks.is_empty()
    return "{rejection.path}: {rejection.problem}"
  }

  load.chunks[0].bytes.utf8_lossy().trim_suffix("\n").replace("\t", "→")
}

// The same, for a row of one column named c.
pub fn outcome(declared: Type, value: Value) -> Text { row_outcome(one_column(declared), [value]) }

// Checks that a declaration is refused before any row is written, wherever it stands.
pub fn expect_refused(declared: Type, error: SetupError) {
  places: List<Type> = [declared, :array(record_of([declared])), :range(:required(declared))]
  for place in places {
    columns = one_column(place)
    expect bulkload.write(columns, [0], _ => panic("a row was asked for")) fails e and e == error
    writer = Writer.new(columns) catch e {
      expect e == error
      continue
    }

    _ = writer.abandon()
    panic("a Writer accepted {place}")
  }
}
