import bulkload { Type }
import ./helpers/outcomes { expect_refused, outcome }
import ./helpers/shapes { closed_range }

fn as_element(text: Str) -> Text { outcome(:array(:limited_text(3)), :array([:text(text)])) }

test as_element {
  "é😀a"       => `{é😀a}`
  `"\"`        => `{"\\"\\\\\\""}`
  ""           => `{""}`
  "abcd"       => "c[0]: the text is longer than 3 characters"
  "abc "       => "c[0]: the text is longer than 3 characters"
  "e\u{301}ab" => "c[0]: the text is longer than 3 characters"
  "a\u{0}"     => "c[0]: text can't contain a NUL character"
}

test "a limit can be as low as 1, and as high as any" {
  expect outcome(:limited_text(each(1, Int.max_value())), :text("😀")) == "😀"
  expect outcome(:limited_text(1), :text("ab")) == "c: the text is longer than 1 character"
  expect_refused(:limited_text(each(0, -1, Int.min_value())), :invalid_text_limit)
}

test "limited text takes only text" {
  expect outcome(:limited_text(3), :int(1)) == "c: expected text, but found int"
}

test "bounds of limited text are measured, but not compared" {
  words = Type.range(:limited_text(1))
  expect outcome(words, closed_range(:text("b"), :text("a"))) == "[b,a]"
  expect outcome(words, closed_range(:text("a"), :text("bb")))
    == "c.upper: the text is longer than 1 character"
}
