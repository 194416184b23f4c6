import bulkload { Field, Options, Type, Value }
import ./helpers/outcomes { chunk_texts, row_outcome, setup_error }
import ./helpers/shapes { columns_of, one_column, record_of }
import ./helpers/streaming { stream }

const columns: List<Field> = [
  Field { name: "id", type: :int32 },
  Field { name: "name", type: :text },
  Field { name: "note", type: :text },
]

fn ann() -> List<Value> { [:int(1), :text("Ann"), :missing] }

fn marked(missing_marker: Str, row: [Value]) -> Text {
  row_outcome(columns, row, Options { missing_marker })
}

test marked {
  "NULL", ann()                          => "1→Ann→NULL"
  "NULL", [:missing, :missing, :missing] => "NULL→NULL→NULL"
  "", ann()                              => "1→Ann→"
  "", [:missing, :missing, :missing]     => "→→"
  `\N`, ann()                            => `1→Ann→\N`
  "n/a", ann()                           => "1→Ann→n/a"
  " ", ann()                             => "1→Ann→ "
}

expect row_outcome(columns, ann()) == `1→Ann→\N`

test "the marker is only for whole columns" {
  nested = columns_of([:array(:text), record_of([:text, :text])])
  options = Options { missing_marker: "<none>" }
  row: List<Value> = [:array([:text("a"), :missing]), :record([:text("Oslo"), :missing])]
  expect row_outcome(nested, row, options) == `{a,NULL}→(Oslo,)`
  expect row_outcome(nested, [:missing, :missing], options) == "<none>→<none>"
}

test "a required column still rejects a missing value" {
  named = [columns[0], Field { name: "name", type: :required(:text) }, columns[2]]
  rows: List<List<Value>> = [
    ann(),
    [:int(2), :missing, :text("x")],
    [:int(3), :text("Bo"), :missing],
  ]

  load = bulkload.write(named, rows, row => copy row, Options { missing_marker: "NULL" })
  expect load.rejections.map(rejection => (rejection.source, rejection.path, rejection.problem))
    == [(1, "name", :missing_required)]
  expect chunk_texts(load) == ["1\tAnn\tNULL\n3\tBo\tNULL\n"]
  expect load.lines.source_of(2) == 2
}

fn limited(missing_marker: Str, max_row_bytes: Size, row: [Value]) -> Text {
  row_outcome(columns, row, Options { missing_marker, max_row_bytes })
}

test limited {
  "NULL", 11, ann() => "1→Ann→NULL"
  "NULL", 10, ann() => ": the row is longer than max_row_bytes, which is 10"
  "∅", 10, ann()    => "1→Ann→∅"
  "∅", 9, ann()     => ": the row is longer than max_row_bytes, which is 9"
  "Ann", 13, ann()  => `1→\101nn→Ann`
  "Ann", 12, ann()  => ": the row is longer than max_row_bytes, which is 12"
}

test "a marker with a backslash, a tab, a line break or a NUL is refused, even with no records" {
  options = Options { missing_marker: each("a\tb", "\n", "\r", "\u{0}", `\`, `\n`, `\N `, `\.`) }
  expect setup_error(columns, options) == :invalid_missing_marker
}

test "the marker counts toward a chunk's limit, in whole and streamed loads" {
  options = Options { missing_marker: "", max_chunk_bytes: 14 }
  whole = bulkload.write(columns, [0; 5], _ => ann(), options)
  expect whole.chunks.map(chunk => chunk.bytes.size) == [14, 14, 7]

  streamed = stream(columns, List.filled(5, ann()), options)
  expect streamed.rejections.is_empty() and chunk_texts(streamed) == chunk_texts(whole)
}

fn lookalike(missing_marker: Str, declared: Type, value: Value) -> Text {
  row_outcome(one_column(declared), [value], Options { missing_marker })
}

// A value that's spelled like the marker is never read as missing, whatever its type.
test lookalike {
  "NULL", :text, :text("NULL")                      => `\116ULL`
  "NULL", :required(:enum(["NULL"])), :text("NULL") => `\116ULL`
  "null", :json, :text("null")                      => `\156ull`
  "0", :int32, :int(0)                              => `\060`
  "t", :boolean, :boolean(true)                     => `\164`
  `{}`, :array(:text), :array([])                   => `\173}`
  "empty", :range(:int32), :empty_range             => `\145mpty`
  `\N`, :text, :text(`\N`)                          => `\\N`
  "x", :array(:text), :array([:text("x")])          => `{x}`
  "", :array(:text), :array([:text("")])            => `{""}`
  "", :bytes, :bytes([])                            => `\\x`
}

test "an empty marker rejects a column of empty text, unless that has another problem" {
  declared = each(Type.text, :required(:text), :limited_text(1), :enum([""]))
  expect lookalike("", declared, :text(""))
    == "c: empty text would be read as missing, since missing_marker is empty"
  expect lookalike("", :int32, :text("")) == "c: expected int32, but found text"
  expect lookalike("", :enum(["a"]), :text("")) == "c: the text isn't one of the enum's labels"
}
