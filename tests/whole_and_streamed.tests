import bulkload { Field, Rejection, Value }
import ./helpers/outcomes { chunk_texts }
import ./helpers/streaming { stream }

const item: List<Field> = [Field { name: "sku", type: :limited_text(12) }]
const columns: List<Field> = [Field { name: "items", type: :array(:record(item)) }]

fn order_values(order: Int) -> List<Value> {
  usual = Value.record([:text("AB-1042")])
  third = if order == 70_000 { Value.record([:text("AB-1042-LARGE")]) } else { usual }
  [:array([usual, usual, third])]
}

test "one long code among 100,000 orders costs just its order, whether or not they're streamed" {
  set_time_limit(120s)
  orders = List.filled_by(100_000, order => order)
  load = bulkload.write(columns, orders, order_values)
  expect load.rejections
    == [Rejection { source: 70_000, path: "items[2].sku", problem: :text_too_long(12) }]
  expect "{load.rejections[0]}"
    == "record 70000, at items[2].sku: the text is longer than 12 characters"
  expect load.lines.line_count == 99_999
  expect load.lines.source_of(70_000) == 69_999 and load.lines.source_of(70_001) == 70_001

  streamed = stream(columns, orders.map(order_values))
  expect streamed.rejections == load.rejections
  expect chunk_texts(streamed) == chunk_texts(load)
  expect streamed.lines.line_count == 99_999 and streamed.lines.source_of(70_001) == 70_001
}
