test "it agrees with a list of every line's source" (are_accepted: List<Bool>) {
  var map = LineMap.new(), sources = List<Int>()
  for source, is_accepted in are_accepted {
    if is_accepted {
      map.add_line(source)
      sources.push(source)
    }
  }

  expect map.line_count == sources.size
  for line in -1..sources.size + 3 { expect map.source_of(line) == sources.get(line - 1) }
}

test "it only grows where a record was left out" {
  var map = LineMap.new()
  for source in 0..10_000 {
    if source != 5_000 { map.add_line(source) }
  }

  expect map.runs.size == 2
  expect map.source_of(each(Int.min_value(), Int.max_value())) is none
}
