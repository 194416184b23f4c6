// Text and bytes that are made while a record is turned into its values.
import bulkload { Bound, Options, ToValue, Type, Value, value }
import json { Json }
import random { Rng }
import ./helpers/outcomes { chunk_texts, outcome, row_outcome }
import ./helpers/samples
import ./helpers/shapes { closed_range, half_open_range, one_column, record_of }

fn lines_of(load: bulkload.Load) -> List<Text> {
  expect load.rejections.is_empty()
  chunk_texts(load).flat_map(text => text.lines().map(line => copy line))
}

test "a whole load can make text and bytes from each record" {
  texts = bulkload.write(one_column(:text), [1, 2], id => [:made_text("row {id}")])
  expect lines_of(texts) == ["row 1", "row 2"]

  lists = bulkload.write(one_column(:array(:text)), [[1, 2]], ids => {
    [:array(ids.map(id => :made_text("row {id}")))]
  })

  expect lines_of(lists) == [`{"row 1","row 2"}`]

  bytes = bulkload.write(one_column(:bytes), [u16(0xdead)], n => [:made_bytes(n.be_bytes().list())])
  expect lines_of(bytes) == [`\\xdead`]
}

data Post { id: Int, tags: List<Text?> }

Post is Json

test "a record can be turned into JSON for a JSON column" {
  posts = [Post { id: 7, tags: ["a", none] }]
  load = bulkload.write(one_column(:json), posts, post => [:made_text(json.encode(post))])
  expect lines_of(load) == [`{"id":7,"tags":["a",null]}`]
}

data Host { number: u8 }

Host is ToValue {
  fn to_value(self) -> Value { :made_text("10.0.0.{@number}") }
}

test "a caller's type can format itself as text" {
  hosts: List<Host> = [Host { number: 1 }, Host { number: 2 }]
  load = bulkload.write(one_column(:array(:text)), [hosts], list => [value(list)])
  expect lines_of(load) == [`{10.0.0.1,10.0.0.2}`]
}

test "text can be made at any depth, beside text that's borrowed" {
  item = record_of([:text, :range(:text), :text])
  load = bulkload.write(one_column(:array(item)), ["a"], name => {
    span = closed_range(:made_text("{name}1"), :made_text("{name}2"))
    [:array([:record([value(name), span, value(Host { number: 3 })])])]
  })

  expect lines_of(load) == [`{"(a,\\"[a1,a2]\\",10.0.0.3)"}`]
}

fn made(text: Str) -> Value { :made_text(copy text) }

test "made text is checked, quoted and escaped as other text is" {
  expect outcome(:limited_text(5), made("row 9")) == "row 9"
  expect outcome(:limited_text(5), made("row 10")) == "c: the text is longer than 5 characters"
  expect outcome(:array(:text), :array([made("NULL")])) == `{"NULL"}`
  expect row_outcome(one_column(:text), [made("NULL")], Options { missing_marker: "NULL" })
    == `\116ULL`
  expect outcome(:int32, made("7")) == "c: expected int32, but found text"

  statuses = Type.range(:enum(["new", "paid", "sent"]))
  expect outcome(statuses, closed_range(made("sent"), made("new")))
    == "c: the lower bound is above the upper bound"
}

test "borrowed bytes and made bytes are compared as a range's bounds" {
  expect outcome(:range(:bytes), half_open_range(:bytes([1]), :made_bytes([1, 0])))
    == `["\\\\x01","\\\\x0100")`
  expect outcome(:range(:bytes), half_open_range(:bytes([2]), :made_bytes([1, 255])))
    == "c: the lower bound is above the upper bound"
}

// The same value, with about half of its texts and bytes made instead of borrowed.
fn partly_made(edit rng: Rng, held: Value) -> Value {
  match held {
    :text(text) if rng.below(2) == 0 => :made_text(copy text)
    :bytes(bytes) if rng.below(2) == 0 => :made_bytes(copy bytes)
    :array(items) => :array(items.map(item => partly_made(edit rng, item)))
    :record(fields) => :record(fields.map(field => partly_made(edit rng, field)))
    :range(lower, upper) => :range(made_bound(edit rng, lower), made_bound(edit rng, upper))
    else => held
  }
}

fn made_bound(edit rng: Rng, bound: Bound) -> Bound {
  match bound {
    :unbounded => :unbounded
    :inclusive(held) => :inclusive(partly_made(edit rng, held))
    :exclusive(held) => :exclusive(partly_made(edit rng, held))
  }
}

test "a row has the same line or rejection, whichever of its parts are made" (seed: u32) {
  var rng = random.new(seed)
  for _ in 0..20 {
    declared = samples.any_type(edit rng, rng.below(4))
    options = Options {
      max_row_bytes: if rng.below(3) == 0 { rng.below(30) } else { 1 << 20 },
      missing_marker: samples.any_marker(edit rng),
    }

    for _ in 0..8 {
      tree = samples.any_tree(edit rng, declared)
      held = samples.value_of(tree)
      expect row_outcome(one_column(declared), [partly_made(edit rng, held)], options)
        == row_outcome(one_column(declared), [held], options)
    }
  }
}
