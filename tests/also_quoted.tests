import bulkload { Options, Quoting, RangeQuoting, Rules, SetupError, Type, Value, postgres }
import random
import ./helpers/outcomes { row_outcome, rules_error }
import ./helpers/samples
import ./helpers/shapes { half_open_range, one_column, record_of }

fn also_quoting(base: Rules, array: Str, record: Str, range: Str) -> Rules {
  Rules {
    array: Quoting { ..base.array, also_quoted: array },
    record: Quoting { ..base.record, also_quoted: record },
    range: RangeQuoting {
      ..base.range,
      bounds: Quoting { ..base.range.bounds, also_quoted: range },
    },
  }
}

fn tags_with_bar(tags: List<Text?>) -> Text {
  rules = Rules { ..postgres, array: Quoting { ..postgres.array, also_quoted: "|" } }
  row_outcome(one_column(:array(:text)), [bulkload.value(tags)], Options { rules })
}

test tags_with_bar {
  [" NULL", "a ", "b c", "x|y", "plain", none] => `{" NULL","a ","b c","x|y",plain,NULL}`
  ["a", " "]                                   => `{a," "}`
  ["\tz"]                                      => `{"\tz"}`
}

test "white space is quoted in records and ranges when `also_quoted` is empty" {
  options = Options { rules: also_quoting(postgres, "", "", "") }
  pair = record_of([:text, :text])
  expect row_outcome(one_column(pair), [:record([:text(" a"), :text(" ")])], options)
    == `(" a"," ")`

  span = half_open_range(:text(" a"), :text("b "))
  expect row_outcome(one_column(:range(:text)), [span], options) == `[" a","b ")`
}

test "a word with white space is ambiguous when `also_quoted` is empty" {
  bare = also_quoting(postgres, "", "", "")
  array = Quoting { ..bare.array, missing: "NOT SET" }
  expect rules_error(:array(:text), Rules { ..bare, array }) == :ambiguous_array_rules

  record = Quoting { ..bare.record, missing: "NOT SET" }
  expect rules_error(record_of([:text]), Rules { ..bare, record }) == :ambiguous_record_rules

  range = RangeQuoting { ..bare.range, empty: "no range" }
  expect rules_error(:range(:text), Rules { ..bare, range }) == :ambiguous_range_rules
}

test "`also_quoted` only adds its own characters to those that are quoted by default" {
  tag = "a{Char(u8(each(1..128)))}"
  setting = each("", "|", "-\t")
  (declared, value) = each(
    (Type.array(:text), Value.array([:text(tag)])),
    (record_of([:text]), Value.record([:text(tag)])),
    (Type.range(:text), Value.range(:inclusive(:text(tag)), :unbounded)),
  )

  rules = also_quoting(postgres, setting, setting, setting)
  is_quoted = row_outcome(one_column(declared), [value], Options { rules })[1] == '"'
  is_quoted_by_default = row_outcome(one_column(declared), [value])[1] == '"'
  expect is_quoted == (is_quoted_by_default or setting.has(tag[1]))
  if " \t\n\r\u{b}\u{c}".has(tag[1]) { expect is_quoted }
}

test "a character outside ASCII is refused with an error of its own" {
  (declared, rules) = each(
    (Type.array(:text), also_quoting(postgres, "\u{a0}", "", "")),
    (record_of([:text]), also_quoting(postgres, "", "é", "")),
    (Type.range(:text), also_quoting(postgres, "", "", "é")),
  )

  expect rules_error(declared, rules) == :non_ascii_also_quoted
  expect "{SetupError.non_ascii_also_quoted}" == "also_quoted takes only ASCII characters"
}

test "the `also_quoted` of a container that no column uses isn't checked" {
  options = Options { rules: also_quoting(postgres, "", "é", "") }
  expect row_outcome(one_column(:array(:text)), [:array([:text("a")])], options) == `{a}`
}

type Container = array | record | range

fn has_container(declared: Type, container: Container) -> Bool {
  match declared {
    :array(element) => container is :array or has_container(element, container)
    :record(fields) =>
      container is :record or fields.any(field => has_container(field.type, container))
    :range(bound) => container is :range or has_container(bound, container)
    :required(inner) => has_container(inner, container)
    else => false
  }
}

fn also_quoting_more(base: Rules, container: Container, more: Str) -> Rules {
  var rules = base
  match container {
    :array => rules.array.also_quoted.add(more)
    :record => rules.record.also_quoted.add(more)
    :range => rules.range.bounds.also_quoted.add(more)
  }

  rules
}

test "a character outside ASCII gets its own error where it's used, and never causes another" (
  seed: u32,
  container: Container,
  text: Text,
) {
  var rng = random.new(seed)
  more = if text.is_ascii() { "{text}é" } else { text }
  for _ in 0..20 {
    declared = samples.any_type(edit rng, 3)
    base = if rng.below(2) == 0 { postgres } else { samples.any_rules(edit rng) }
    before = rules_error(declared, base)
    after = rules_error(declared, also_quoting_more(base, container, more))
    if not has_container(declared, container) {
      expect after == before
    } else {
      // Rules that have two faults may be refused for either.
      expect after is some(error) and (error == :non_ascii_also_quoted or error == before)
    }
  }
}
