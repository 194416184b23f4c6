import bulkload { Type, Value }
import ./helpers/outcomes { expect_refused, outcome }
import ./helpers/shapes { closed_range }

const level = Type.enum(["low", "high", "NULL", ""])

test "labels are quoted like other text" {
  levels = Value.array([:text("low"), :text("NULL"), :text(""), :missing])
  expect outcome(:array(level), levels) == `{low,"NULL","",NULL}`
}

test "a value has to equal a label exactly" {
  expect outcome(level, :text(each("Low", "low ", "lo", "null")))
    == "c: the text isn't one of the enum's labels"
  expect outcome(level, :int(0)) == "c: expected text, but found int"
}

test "bounds are ordered as the labels are listed" {
  levels = Type.range(each(level, :required(level)))
  expect outcome(levels, closed_range(:text("low"), :text("high"))) == "[low,high]"
  expect outcome(levels, closed_range(:text("high"), :text("high"))) == "[high,high]"
  expect outcome(levels, :range(:exclusive(:text("")), :unbounded)) == `("",)`
  expect outcome(levels, closed_range(:text("high"), :text("low")))
    == "c: the lower bound is above the upper bound"
  expect outcome(levels, closed_range(:text("high"), :text("Low")))
    == "c.upper: the text isn't one of the enum's labels"
}

test "labels that no enum could have are refused" {
  expect_refused(:enum([]), :no_labels)
  expect_refused(:enum(["a", "b", "a"]), :repeated_label)
  expect_refused(:enum(["a", "b\u{0}"]), :nul_in_label)
  expect outcome(:enum(["a", "A", "a "]), :text("A")) == "A"
}
