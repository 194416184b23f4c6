import time
import ./tests/helpers/outcomes { chunk_texts }
import ./tests/helpers/shapes { one_column }

data Reading { sensor: Text, level: Int }

const columns: List<Field> = [
  Field { name: "sensor", type: :text },
  Field { name: "level", type: :int16 },
]

fn reading_values(reading: Reading) -> List<Value> { [:text(reading.sensor), :int(reading.level)] }

test "records of the caller's type become chunks, a line map and rejections" {
  readings = [
    Reading { sensor: "a", level: 99_999 },
    Reading { sensor: "b", level: 1 },
    Reading { sensor: "c", level: 2 },
    Reading { sensor: "\u{0}", level: 3 },
    Reading { sensor: "e", level: 4 },
  ]

  load = write(columns, readings, reading_values, Options { max_chunk_bytes: 8 })
  expect chunk_texts(load) == ["b\t1\nc\t2\n", "e\t4\n"]
  expect [1, 2, 3, 4].map(line => load.lines.source_of(line)) == [1, 2, 4, none]
  expect load.chunks[1].lines.source_of(1) == 4
  expect load.rejections.map(rejection => "{rejection}") == [
    "record 0, at level: the value is outside its type's range",
    "record 3, at sensor: text can't contain a NUL character",
  ]
}

test "with no good records, there are no chunks" {
  expect write(columns, List<Reading>(), reading_values).chunks.is_empty()
  expect write(columns, [Reading { sensor: "", level: 1 << 20 }], reading_values).chunks.is_empty()
}

test "the caller's quoting rules are used" {
  array = Quoting {
    open: '<',
    close: '>',
    separator: '|',
    quote: '\'',
    escape: '\'',
    doubles_quotes: true,
    missing: "nil",
  }

  options = Options { rules: Rules { ..postgres, array } }
  list = one_column(:array(:text))
  load =
    write(list, ["it's", "NIL", "NULL", "a,b"], word => [:array([:text(word), :missing])], options)
  expect chunk_texts(load) == ["<'it''s'|nil>\n<'NIL'|nil>\n<NULL|nil>\n<a,b|nil>\n"]

  ambiguous = Options { rules: Rules { ..postgres, array: Quoting { ..array, separator: '>' } } }
  expect write(list, [0], _ => [:missing], ambiguous) fails SetupError.ambiguous_array_rules
}

data Unreadable {}

test "the caller's own failure is passed on" {
  expect write(columns, [0], _ => fail Unreadable {}) fails Unreadable {}
}

test "a failure after some rows are written is passed on too, and leaves nothing to end" {
  var calls = 0
  expect write(columns, ["a", "b", "c", "d"], sensor => {
    calls += 1
    if sensor == "c" { fail Unreadable {} }
    [:text(sensor), :int(1)]
  }) fails Unreadable {}

  expect calls == 3
}

test "a `values_of` with effects is called once for each record, in order" {
  var calls = 0
  load = write(columns, ["a", "\u{0}", "c"], sensor => {
    calls += 1
    [:text(sensor), :int(calls)]
  })

  expect chunk_texts(load) == ["a\t1\nc\t3\n"] and calls == 3
}

type Usd = Decimal(2)

test "ordinary values are converted" {
  words: List<Text?> = ["a", none]
  grid: List<List<Int>> = [[1], [2]]
  day = time.Date { year: 2027, month: 1, day: 8 }
  price: Usd = 12.50
  expect value(words) == :array([:text("a"), :missing])
  expect value(grid) == :array([:array([:int(1)]), :array([:int(2)])])
  expect value("b") == :text("b") and value(true) == :boolean(true) and value(0.5) == :float(0.5)
  expect value(day) == :date(day) and value(Moment.epoch()) == :timestamp(Moment.epoch())
  expect decimal(price) == :decimal(1250, 2)
}
