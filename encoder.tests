import ./layout { postgres }
import ./values { Field, Type }

fn written(declared: Type, value: Value, rules: layout.Rules = postgres) -> Text {
  var encoder = Encoder.new(1000)
  encoder.encode(layout.of_type(declared, rules), value)
  encoder.text.utf8_lossy()
}

// Returns where the value is wrong, and how.
fn refusal(declared: Type, value: Value) -> Text {
  text = written(declared, value) catch Flaw(flaw) { return "{flaw.path}: {flaw.problem}" }
  "accepted as {text}"
}

fn record_of(types: [Type]) -> Type {
  :record(List.filled_by(types.size, i => Field { name: "f{i}", type: types[i] }))
}

test "a record keeps missing, empty and NULL apart" {
  three = record_of([:text, :text, :text])
  expect written(three, :record([:missing, :text(""), :text("NULL")])) == `(,"",NULL)`
}

test "a record inside a record is quoted again" {
  nested = record_of([:int32, record_of([:text, :bytes])])
  value = Value.record([:int(1), :record([:text(`a "b"`), :bytes([255])])])
  expect written(nested, value) == `(1,"(""a """"b"""""",""\\\\xff"")")`
}

test "a missing record isn't a record of missing fields" {
  nested = record_of([record_of([:text])])
  expect written(nested, :record([:missing])) == "()"
  expect written(nested, :record([:record([:missing])])) == `("()")`
}

test "a record of the wrong shape is refused" {
  nested = record_of([:int32, record_of([:text])])
  expect refusal(nested, :int(1)) == ": expected record, but found int"
  expect refusal(nested, :record([:int(1)])) == ": expected 2 fields, but found 1"
  expect refusal(nested, :record([:int(1), :record([:missing, :missing])]))
    == ".f1: expected 1 field, but found 2"

  expect refusal(nested, :record([:int(1), :record([:int(2)])]))
    == ".f1.f0: expected text, but found int"
}

test "quotes that double at each of 64 levels are stopped at the limit" {
  var declared = Type.text, value = Value.text("")
  for _ in 0..64 {
    declared = record_of([declared])
    value = :record([value])
  }

  expect written(declared, value) fails Flaw { problem: :too_large(1000), .. }
}
