import bulkload { Field, Value }
import ./helpers/outcomes { chunk_texts, outcome }
import ./helpers/shapes { record_of }

test "with no columns, each row is an empty line" {
  rows: List<List<Value>> = [[], [:int(1)], []]
  load = bulkload.write(List<Field>(), rows, row => copy row)
  expect chunk_texts(load) == ["\n\n"]
  expect [1, 2, 3].map(line => load.lines.source_of(line)) == [0, 2, none]
  expect load.rejections.map(rejection => "{rejection}")
    == ["record 1: expected 0 fields, but found 1"]
}

test "a record of no fields isn't a missing one" {
  expect outcome(record_of([]), :record([])) == "()"
  expect outcome(record_of([]), :missing) == `\N`
}
