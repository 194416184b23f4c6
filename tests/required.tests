import bulkload { Field, Type, Value }
import ./helpers/outcomes { outcome, row_outcome }
import ./helpers/shapes { closed_range, one_column, record_of }

const address: List<Field> = [
  Field { name: "city", type: :required(:text) },
  Field { name: "zip", type: :text },
]

const columns: List<Field> = [
  Field { name: "id", type: :required(:int32) },
  Field { name: "name", type: :required(:text) },
  Field { name: "tags", type: :array(:required(:text)) },
  Field { name: "address", type: :record(address) },
]

fn person(id: Int, name: Value, tags: List<Value>, home: Value) -> Text {
  row_outcome(columns, [:int(id), name, :array(tags), home])
}

test person {
  1, :text(""), [], :missing                            => `1→→{}→\N`
  2, :text("NULL"), [:text("NULL")], :record([:text("Oslo"), :missing]) => `2→NULL→{"NULL"}→(Oslo,)`
  3, :missing, [], :missing                             => "name: a required value is missing"
  4, :text("a"), [:text("a"), :missing], :missing       => "tags[1]: a required value is missing"
  5, :text("a"), [], :record([:missing, :text("0150")]) => "address.city: a required value is missing"
}

test "an empty container isn't missing, and needn't have required parts" {
  expect outcome(:required(:array(:text)), :array([])) == `{}`
  expect outcome(:required(:array(:text)), :array([:missing])) == `{NULL}`
  expect outcome(:required(:range(:int32)), :empty_range) == "empty"
  expect outcome(:required(record_of([:text])), :record([:missing])) == "()"
}

test "a missing container is rejected if it's required, and not if its parts are" {
  part = Type.required(:text)
  declared = each(Type.array(part), record_of([part]), Type.range(part))
  expect outcome(declared, :missing) == `\N`
  expect outcome(:required(declared), :missing) == "c: a required value is missing"
  expect outcome(:required(:required(declared)), :missing) == "c: a required value is missing"
}

test "required changes nothing on a range's bound" {
  value = each(
    Value.range(:unbounded, :unbounded),
    closed_range(:int(1), :int(2)),
    closed_range(:int(2), :int(1)),
    closed_range(:missing, :int(1)),
    closed_range(:int(1), :int(2_147_483_647)),
  )

  expect outcome(:range(:required(:int32)), value) == outcome(:range(:int32), value)
}

test "required changes nothing on an array's inner row" {
  row = Value.array([:int(1), :missing])
  value = Value.array([row, each(row, :missing, :array([]))])
  expect outcome(:array(:required(:array(:int32))), value) == outcome(:array(:array(:int32)), value)
  expect outcome(:array(:required(:array(:required(:int32)))), value)
    == "c[0][1]: a required value is missing"
}

test "an array's dimensions are counted through required" {
  var declared = Type.int32
  for _ in 0..6 { declared = :required(:array(declared)) }
  expect outcome(declared, :array([])) == `{}`
  expect bulkload.write(one_column(:array(declared)), [0], _ => [
    :missing,
  ]) fails :too_many_dimensions
}

test "a required element keeps its own separator" {
  boxes = Value.array([:text("1,1"), :text("2,2")])
  expect outcome(:array(:required(:text_separated_by(';'))), boxes) == `{1,1;2,2}`
}
