const like_array = Quoting { open: '{', close: '}', doubles_quotes: false, missing: "NULL" }
const like_record = Quoting { open: '(', close: ')', doubles_quotes: true, missing: "" }

fn element(rules: Quoting, text: Str) -> Text {
  quoter = Quoter.new(rules)
  var out = concat(["before ", text]), scratch = List<u8>()
  quoter.finish_element(edit out, 7, edit scratch)
  expect out.starts_with("before ")
  out[7..].utf8_lossy()
}

test element {
  like_array, "plain"  => "plain"
  like_array, "(é)"    => "(é)"
  like_array, "NULLS"  => "NULLS"
  like_array, ""       => `""`
  like_array, "NULL"   => `"NULL"`
  like_array, "nUlL"   => `"nUlL"`
  like_array, " a"     => `" a"`
  like_array, "a\u{b}" => "\"a\u{b}\""
  like_array, "a,b"    => `"a,b"`
  like_array, `{a}`    => `"{a}"`
  like_array, `a"b\c`  => `"a\"b\\c"`
  like_record, ""      => `""`
  like_record, "NULL"  => "NULL"
  like_record, `{a}`   => `{a}`
  like_record, "a)"    => `"a)"`
  like_record, `a"b\c` => `"a""b\\c"`
}

test "a format with no escape only doubles its quotes" {
  rules = Quoting { ..like_array, quote: '\'', escape: '\'', doubles_quotes: each(true, false) }
  expect element(rules, `it's a\b`) == `'it''s a\b'`
}
