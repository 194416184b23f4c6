// Gives one Writer rows that are near or over the limit, which is its argument. test/wasm_rows.stet
// runs it as Wasm, where memory is short.
import bulkload { Field, Options, Type, Value, Writer }

data Case { name: Text, types: List<Type>, row: List<Value>, is_accepted: Bool }

fn nested(name: Str, depth: Int) -> Case {
  var declared = Type.text, value = Value.text("a b")
  for _ in 0..depth {
    declared = :record([Field { name: "f", type: declared }])
    value = :record([value])
  }

  Case { name, types: [declared], row: [value], is_accepted: false }
}

// After the huge row, the Writer has to go on to a row of missing values.
fn check(case: Case, limit: Size) {
  columns = case.types.map(declared => Field { name: "column", type: declared })
  rows: List<List<Value>> = [case.row, List.filled(columns.size, Value.missing)]
  load = bulkload.write(columns, rows, row => row, Options { max_row_bytes: limit })
  problems = load.rejections.map(rejection => rejection.problem)
  if problems != if case.is_accepted { [] } else { [:too_large(limit)] } {
    panic("{case.name}: {load.rejections}")
  }

  missing = List.filled(columns.size, `\N`).join("\t") + "\n"
  if load.chunks.last()?.bytes != missing.bytes { panic("{case.name}: the next row is wrong") }
  Console.print("{case.name}: passed")
}

fn main() {
  [arg] = Env.args() else panic("give the limit")
  limit = arg.to_int() else panic("not a number")
  check(nested("records 40 deep", 40), limit)
}
