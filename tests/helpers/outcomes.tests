// Says how a load, a row or a setup went, in a form that's easy to compare.
import bulkload { Field, Load, Options, Rules, SetupError, Type, Value, Writer }
import ./shapes { one_column, record_of }

pub fn chunk_texts(load: Load) -> List<Text> {
  load.chunks.map(chunk => chunk.bytes.utf8() else panic("not UTF-8"))
}

// The row's line with → for a tab, or else the path and the message of its rejection.
pub fn row_outcome(columns: [Field], row: [Value], options: Options = Options {}) -> Text {
  load = bulkload.write(columns, [0], _ => copy row, options) catch e { panic("{e}") }
  if load.rejections is [rejection] {
    expect load.chunks.is_empty()
    return "{rejection.path}: {rejection.problem}"
  }

  chunk_texts(load)[0].trim_suffix("\n").replace("\t", "→")
}

// The same, for a row of one column named c.
pub fn outcome(declared: Type, value: Value) -> Text { row_outcome(one_column(declared), [value]) }

// The setup's error, if any. `write` and a Writer have to agree on it, before any row is asked for.
pub fn setup_error(columns: [Field], options: Options = Options {}) -> SetupError? {
  writer = Writer.new(columns, options) catch error {
    for records in [List<Int>(), [0]] {
      expect bulkload.write(columns, records, _ => panic("a row was asked for"), options) fails e
        and e == error
    }

    return error
  }

  _ = writer.abandon()
  expect bulkload.write(columns, List<Int>(), _ => [], options) succeeds
  none
}

// The same, for one column under these rules.
pub fn rules_error(declared: Type, rules: Rules) -> SetupError? {
  setup_error(one_column(declared), Options { rules })
}

// Checks that a declaration is refused before any row is written, wherever it stands.
pub fn expect_refused(declared: Type, error: SetupError) {
  places: List<Type> = [declared, :array(record_of([declared])), :range(:required(declared))]
  for place in places { expect setup_error(one_column(place)) == error }
}
