import bulkload { Field, Options, Quoting, RangeQuoting, Rules, Type, Value, postgres }
import random { Rng }
import ./helpers/model { fits, is_accepted, plain, plain_field }
import ./helpers/outcomes { chunk_texts, setup_error }
import ./helpers/reader
import ./helpers/samples
import ./helpers/shapes { columns_of }
import ./helpers/streaming { stream }

// Each container has other marks than in PostgreSQL, and escapes in another way.
const unusual = Rules {
  array: Quoting {
    open: '<',
    close: '>',
    separator: '|',
    quote: '\'',
    escape: '\'',
    doubles_quotes: true,
    missing: "nil",
  },
  record: Quoting {
    open: '{',
    close: '}',
    separator: '\t',
    escape: '^',
    doubles_quotes: false,
    missing: "null",
  },
  range: RangeQuoting {
    bounds: Quoting { open: '(', close: ')', separator: '.', doubles_quotes: false, missing: "N" },
    open_exclusive: '[',
    close_exclusive: ']',
    empty: "a",
  },
}

fn any_columns(edit rng: Rng) -> List<Field> {
  columns_of(List.filled_by(1 + rng.below(2), _ => samples.any_type(edit rng, 4)))
}

fn expect_round_trip(edit rng: Rng, columns: [Field], rules: Rules, marker: Str = `\N`) {
  types = columns.map(column => column.type)
  rows = List.filled_by(12, _ => types.map(declared => samples.any_tree(edit rng, declared)))
  options = Options { rules, max_chunk_bytes: rng.below(300), missing_marker: marker }
  load = bulkload.write(columns, rows, row => row.map(samples.value_of), options)

  var good = List<Int>(), bad = List<Int>()
  for source, row in rows {
    if is_accepted(columns, row, marker) { good.push(source) } else { bad.push(source) }
  }

  expect load.rejections.map(rejection => rejection.source) == bad
  read_back = load.chunks.flat_map(chunk => {
    reader.read_rows(types.map(plain), chunk.bytes.utf8() else panic("not UTF-8"), rules, marker)
  })

  expect read_back == good.map(source => rows[source])
  for index, source in good { expect load.lines.source_of(index + 1) == source }

  // A demand only decides whether a row is accepted.
  plain_load =
    bulkload.write(columns.map(plain_field), good, i => rows[i].map(samples.value_of), options)
  expect chunk_texts(plain_load) == chunk_texts(load)
}

test "exactly the rows that fit are written, and they read back the same" (
  seed: u32,
  is_unusual: Bool,
) {
  var rng = random.new(seed)
  for _ in 0..4 {
    columns = any_columns(edit rng)
    expect_round_trip(edit rng, columns, if is_unusual { unusual } else { postgres })
  }
}

test "rows read back under any rules that are accepted" (seed: u32) {
  var rng = random.new(seed), accepted = 0
  columns = any_columns(edit rng)
  for _ in 0..1000 {
    rules = samples.any_rules(edit rng)
    if setup_error(columns, Options { rules }) is not none { continue }
    expect_round_trip(edit rng, columns, rules)
    accepted += 1
    if accepted == 4 { break }
  }

  expect accepted == 4
}

test "rows read back under any marker" (seed: u32, is_unusual: Bool) {
  var rng = random.new(seed)
  for _ in 0..8 {
    // A short value is the likeliest to be spelled like the marker.
    short = columns_of(List.filled_by(2, _ => samples.any_type(edit rng, 0)))
    columns = if rng.below(4) == 0 { any_columns(edit rng) } else { short }
    marker = samples.any_marker(edit rng)
    expect_round_trip(edit rng, columns, if is_unusual { unusual } else { postgres }, marker)
  }
}

test "text that's the marker reads back as text, whatever it starts with" {
  first = Char(u8(each(1..256)))
  if first is '\\' | '\t' | '\n' | '\r' { return }

  marker = "{first}{each("", "7", "é")}"
  row: List<Value> = [:text(marker), :missing]
  line = streamed_line(columns_of([:text, :text]), row, marker, 100)
  expect reader.read_rows([:text, :text], line.utf8() else panic("not UTF-8"), postgres, marker)
    == [[:leaf(:text(marker)), :missing]]
}

fn streamed_line(
  columns: [Field],
  row: [Value],
  missing_marker: Str,
  max_row_bytes: Size,
) -> List<u8> {
  load = stream(columns, [copy row], Options { max_row_bytes, missing_marker })
  if load.rejections is [rejection] { fail rejection }
  load.chunks[0].bytes
}

test "a row is accepted at exactly the size limit, and rejected at any that's lower" (seed: u32) {
  var rng = random.new(seed)
  columns = any_columns(edit rng)
  expect_exact_limit(edit rng, columns, `\N`)
  marker = samples.any_marker(edit rng)
  expect_exact_limit(edit rng, columns, marker)
}

fn expect_exact_limit(edit rng: Rng, columns: [Field], marker: Str) {
  for _ in 0..12 {
    trees = columns.map(column => samples.any_tree(edit rng, column.type))
    if not is_accepted(columns, trees, marker) { continue }

    row = trees.map(samples.value_of)
    line = streamed_line(columns, row, marker, 1 << 30)
    expect streamed_line(columns, row, marker, line.size) == line
    for limit in [line.size - 1, rng.below(line.size)] {
      expect streamed_line(columns, row, marker, limit) fails rejection
        and rejection.problem == :too_large(limit)
    }
  }
}

test "the samples have both good and bad rows in plenty" {
  var rng = random.new(1)
  grid = Type.array(:array(:range(:text)))
  trees = List.filled_by(200, _ => samples.any_tree(edit rng, grid))
  expect 40 < trees.count(tree => fits(grid, tree)) < 160
}
