import bulkload { Field, Options, Quoting, RangeQuoting, Rules, Type, postgres }
import random
import ./model { fits }
import ./reader
import ./samples

// Each container has other marks than in PostgreSQL, and escapes in another way.
const unusual = Rules {
  array: Quoting {
    open: '<',
    close: '>',
    separator: '|',
    quote: '\'',
    escape: '\'',
    doubles_quotes: true,
    missing: "nil",
  },
  record: Quoting {
    open: '{',
    close: '}',
    separator: '\t',
    escape: '^',
    doubles_quotes: false,
    missing: "null",
  },
  range: RangeQuoting {
    bounds: Quoting { open: '(', close: ')', separator: '.', doubles_quotes: false, missing: "N" },
    open_exclusive: '[',
    close_exclusive: ']',
    empty: "a",
  },
}

test "exactly the rows that fit are written, and they read back the same" (
  seed: u32,
  is_unusual: Bool,
) {
  rules = if is_unusual { unusual } else { postgres }
  var rng = random.new(seed)
  types = List.filled_by(1 + rng.below(2), _ => samples.any_type(edit rng, 4))
  rows = List.filled_by(12, _ => types.map(declared => samples.any_tree(edit rng, declared)))

  columns = types.map(declared => Field { name: "column", type: declared })
  options = Options { rules, max_chunk_bytes: rng.below(300) }
  load = bulkload.write(columns, rows, row => row.map(samples.value_of), options)

  var good = List<Int>(), bad = List<Int>()
  for source, row in rows {
    if fits(:record(columns), :record(row)) { good.push(source) } else { bad.push(source) }
  }

  expect load.rejections.map(rejection => rejection.source) == bad
  read_back = load.chunks.flat_map(chunk => {
    reader.read_rows(types, chunk.bytes.utf8() else panic("not UTF-8"), rules)
  })

  expect read_back == good.map(source => rows[source])
  for index, source in good { expect load.lines.source_of(index + 1) == source }
}

test "the samples have both good and bad rows in plenty" {
  var rng = random.new(1)
  grid = Type.array(:array(:range(:text)))
  trees = List.filled_by(200, _ => samples.any_tree(edit rng, grid))
  expect 40 < trees.count(tree => fits(grid, tree)) < 160
}
