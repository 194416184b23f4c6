// Checks very large values against their demands, and prints how long each takes. It takes their
// size in bytes as an optional argument.
import bulkload { Problem, Type, Value }
import /tests/helpers/shapes { closed_range, one_column }

fn expect_problem(name: Str, declared: Type, value: Value, expected: Problem?) {
  start = Clock.monotonic()
  load = bulkload.write(one_column(declared), [0], _ => [value]) catch e { panic("{name}: {e}") }
  if load.rejections.first()?.problem != expected { panic("{name}: {load.rejections}") }
  Console.print("{name}: {Clock.monotonic() - start}")
}

fn check_text(size: Int) {
  text = "é".repeat(size / 2)
  limit = size / 2
  expect_problem("text at its limit", :limited_text(limit), :text(text), none)
  expect_problem("longer text", :limited_text(limit - 1), :text(text), :text_too_long(limit - 1))
}

fn check_json(size: Int) {
  nested = "[".repeat(999) + "]".repeat(999) + ","
  for item in ["0,", `"\ud83d\ude00",`, nested] {
    text = "[" + item.repeat(size / (item.size + item.count(`\`))) + "0]"
    expect_problem("JSON of {item.first_bytes(20)}", :json, :text(text), none)
  }

  expect_problem("open brackets", :json, :text("[".repeat(size)), :invalid_json(:too_deep))
  expect_problem("a long number", :json, :text("1".repeat(size)), :invalid_json(:number_too_long))
}

// Neither the setup nor a lookup may go through all the labels for each one.
fn check_labels(count: Int) {
  labels = List.filled_by(count, i => "label {i}")
  last = Value.text(labels[count - 1])
  ranges = labels.map(label => closed_range(:text(label), last))
  expect_problem("{count} labels", :array(:range(:enum(labels))), :array(ranges), none)
}

fn main() {
  size = if Env.args() is [arg] { arg.to_int() else panic("not a number") } else { 50_000_000 }
  check_text(size)
  check_json(size)
  check_labels(size / 100)
}
