import ./options { Rules, postgres }
import ./tests/helpers/shapes { half_open_range, record_of }
import ./values { Type }

fn written(declared: Type, value: Value, rules: Rules = postgres) -> Text {
  var encoder = Encoder.new(1000)
  encoder.encode(layout.of_type(declared, rules), value)
  encoder.text.utf8_lossy()
}

// Returns where the value is wrong, and how.
fn refusal(declared: Type, value: Value) -> Text {
  text = written(declared, value) catch Flaw(flaw) { return "{flaw.path}: {flaw.problem}" }
  "accepted as {text}"
}

test "a record keeps missing, empty and NULL apart" {
  three = record_of([:text, :text, :text])
  expect written(three, :record([:missing, :text(""), :text("NULL")])) == `(,"",NULL)`
}

test "a record inside a record is quoted again" {
  nested = record_of([:int32, record_of([:text, :bytes])])
  value = Value.record([:int(1), :record([:text(`a "b"`), :bytes([255])])])
  expect written(nested, value) == `(1,"(""a """"b"""""",""\\\\xff"")")`
}

test "a missing record isn't a record of missing fields" {
  nested = record_of([record_of([:text])])
  expect written(nested, :record([:missing])) == "()"
  expect written(nested, :record([:record([:missing])])) == `("()")`
}

test "a record of the wrong shape is refused" {
  nested = record_of([:int32, record_of([:text])])
  expect refusal(nested, :int(1)) == ": expected record, but found int"
  expect refusal(nested, :record([:int(1)])) == ": expected 2 fields, but found 1"
  expect refusal(nested, :record([:int(1), :record([:missing, :missing])]))
    == ".f1: expected 1 field, but found 2"

  expect refusal(nested, :record([:int(1), :record([:int(2)])]))
    == ".f1.f0: expected text, but found int"
}

test "quotes that double at each of 64 levels are stopped at the limit" {
  var declared = Type.text, value = Value.text("")
  for _ in 0..64 {
    declared = record_of([declared])
    value = :record([value])
  }

  expect written(declared, value) fails Flaw { problem: :too_large(1000), .. }
}

fn ints(numbers: [Int]) -> Value { :array(numbers.map(number => Value.int(number))) }

const grid = Type.array(:array(:int32))

test "an array keeps missing, empty and NULL apart" {
  expect written(:array(:text), :array([:missing, :text(""), :text("NULL")])) == `{NULL,"","NULL"}`
  expect written(:array(:text), :array([])) == `{}`
}

test "the dimensions of an array aren't quoted" {
  expect written(grid, :array([ints([1, 2]), ints([3, 4])])) == `{{1,2},{3,4}}`
  expect written(grid, :array([])) == `{}`
}

test "arrays and records each apply their own escapes" {
  tagged = Type.array(record_of([:array(:text)]))
  value = Value.array([:record([:array([:text(`"`), :missing])]), :missing])
  expect written(tagged, value) == `{"(\"{\"\"\\\\\"\"\"\",NULL}\")",NULL}`
}

test "an element type can have its own separator" {
  boxes = Value.array([:text("(1,1),(0,0)"), :text("a;b")])
  expect written(:array(:text_separated_by(';')), boxes) == `{(1,1),(0,0);"a;b"}`
}

test "a ragged array is refused" {
  expect refusal(grid, :array([ints([1, 2]), ints([3])])) == "[1]: the array is ragged"
  expect refusal(grid, :array([ints([]), ints([3])])) == "[1]: the array is ragged"
  expect refusal(grid, :array([ints([1]), :missing])) == "[1]: the array is ragged"
  expect refusal(grid, :array([:missing, ints([1])])) == "[0]: the array is ragged"

  // Each half is rectangular, but the two differ.
  halves = Value.array([:array([ints([1, 2])]), :array([ints([3])])])
  expect refusal(:array(grid), halves) == "[1][0]: the array is ragged"
}

test "an array with the wrong dimensions is refused" {
  expect refusal(grid, ints([1])) == "[0]: expected array, but found int"
  expect refusal(:array(:int32), :array([ints([1])])) == "[0]: expected int32, but found array"
  expect refusal(grid, :array([ints([]), ints([])])) == ": an array of empty arrays can't be stored"
}

test "a range shows which bounds it includes" {
  numbers = Type.range(:int32)
  expect written(numbers, half_open_range(:int(1), :int(5))) == "[1,5)"
  expect written(numbers, :range(:exclusive(:int(1)), :inclusive(:int(5)))) == "(1,5]"
  expect written(numbers, :range(:unbounded, :unbounded)) == "(,)"
  expect written(numbers, :empty_range) == "empty"
}

test "a range keeps unbounded, empty and NULL apart" {
  words = Type.range(:text)
  expect written(words, :range(:inclusive(:text("")), :unbounded)) == `["",)`
  expect written(words, half_open_range(:text("NULL"), :text("empty"))) == `[NULL,empty)`
}

test "a bound with any of the four brackets is quoted" {
  bracket = each("(", ")", "[", "]")
  expect written(:range(:text), :range(:unbounded, :exclusive(:text(bracket))))
    == "(,\"{bracket}\")"
}

test "a range is quoted inside an array" {
  spans = Value.array([half_open_range(:int(1), :int(2)), :empty_range, :missing])
  expect written(:array(:range(:int64)), spans) == `{"[1,2)",empty,NULL}`
}

test "a range with a bad bound is refused" {
  numbers = Type.range(:int32)
  expect refusal(numbers, :int(1)) == ": expected range, but found int"
  expect refusal(numbers, half_open_range(:int(1), :text("2")))
    == ".upper: expected int32, but found text"
  expect written(numbers, half_open_range(:missing, :int(1))) fails Flaw {
    path: ".lower",
    problem: :missing_bound,
  }

  expect written(numbers, half_open_range(:int(2), :int(1))) fails Flaw {
    problem: :reversed_range,
    ..,
  }
}

test "an array is stopped at the limit, whatever its items are" {
  long = "a".repeat(2000)
  (declared, item) = each(
    (Type.text, Value.missing),
    (Type.text, Value.text(long)),
    (Type.bytes, Value.bytes(long.bytes)),
    (Type.array(:text), Value.array([])),
  )

  var encoder = Encoder.new(100)
  array = layout.of_type(:array(declared), postgres)
  items = Value.array(List.filled(1000, item))
  expect encoder.encode(array, items) fails Flaw { problem: :too_large(100), .. }
  expect encoder.text.size <= 110
}
