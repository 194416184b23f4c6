import bulkload { Field, Load, Options, Value }
import ./helpers/outcomes { chunk_texts, row_outcome }
import ./helpers/shapes { one_column }

fn text_load(values: [Value], options: Options) -> Load {
  bulkload.write(one_column(:text), values, value => [value], options)
}

test "with no room in a chunk, each row gets its own" {
  load = text_load([:text("a"), :text(""), :text("b")], Options { max_chunk_bytes: 0 })
  expect chunk_texts(load) == ["a\n", "\n", "b\n"]
}

test "only empty text fits a row of one byte, and nothing fits a row of none" {
  values: List<Value> = [:text("a"), :text(""), :missing]
  one = text_load(values, Options { max_row_bytes: 1 })
  expect chunk_texts(one) == ["\n"]
  expect one.rejections.map(rejection => (rejection.source, rejection.problem))
    == [(0, :too_large(1)), (2, :too_large(1))]

  zero = text_load(values, Options { max_row_bytes: 0 })
  expect zero.chunks.is_empty()
  expect zero.rejections.map(rejection => (rejection.source, rejection.problem))
    == [(0, :too_large(0)), (1, :too_large(0)), (2, :too_large(0))]
}

fn in_ten_bytes(a: Int, b: Str, c: Int) -> Text {
  columns = [
    Field { name: "a", type: :int16 },
    Field { name: "b", type: :text },
    Field { name: "c", type: :int16 },
  ]

  row_outcome(columns, [:int(a), :text(b), :int(c)], Options { max_row_bytes: 10 })
}

// A row's size is a problem like any other, and the first from the left is the one that's named.
test in_ten_bytes {
  40_000, "x".repeat(20), 1 => "a: the value is outside its type's range"
  1, "x".repeat(20), 40_000 => ": the row is longer than max_row_bytes, which is 10"
  1, "x", 40_000            => "c: the value is outside its type's range"
}
