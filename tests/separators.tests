import bulkload { Options, Quoting, Rules, Type, Value, postgres }
import ./helpers/outcomes { row_outcome }
import ./helpers/shapes { columns_of, one_column, record_of }

fn separated_by(array: Ascii, record: Ascii, declared: Type, value: Value) -> Text {
  rules = Rules {
    ..postgres,
    array: Quoting { ..postgres.array, separator: array },
    record: Quoting { ..postgres.record, separator: record },
  }

  row_outcome(one_column(declared), [value], Options { rules })
}

const pair = record_of([:text, :text])

test "an ambiguous separator does no harm if no column uses it" {
  expect separated_by('}', ',', pair, :record([:text("a"), :text("b")])) == "(a,b)"
}

test "a separator may be white space" {
  tags = Value.array([:text("a"), :text("b c"), :text("d,e"), :missing])
  expect separated_by(' ', ',', :array(:text), tags) == `{a "b c" d,e NULL}`
  expect separated_by(',', '\t', pair, :record([:text("a"), :text("b,c")])) == `(a\tb,c)`
}

test "a type's own separator counts only in its arrays" {
  own = Type.text_separated_by(';')
  columns = columns_of([own, record_of([own, own]), :array(:array(own))])
  both: List<Value> = [:text("a;b"), :text("c,d")]
  grid = Value.array([:array(both), :array([:text("e"), :missing])])
  expect row_outcome(columns, [:text("a;b"), :record(both), grid])
    == `a;b→(a;b,"c,d")→{{"a;b";c,d};{e;NULL}}`
}
