import bulkload { Options, Quoting, RangeQuoting, Rules, Type, postgres }
import ./helpers/outcomes { rules_error, setup_error }
import ./helpers/shapes { one_column, record_of }

test "the marker is checked before the columns" {
  columns = one_column(:enum([]))
  expect setup_error(columns, Options { missing_marker: "\t" }) == :invalid_missing_marker
  expect setup_error(columns) is some(error) and "{error}" == "an enum has to have a label"
}

test "an array can have six dimensions, but not seven" {
  six = Type.array(:array(:array(:array(:array(:array(:int32))))))
  expect setup_error(one_column(six)) is none
  expect setup_error(one_column(:array(six))) == :too_many_dimensions
}

fn array_error(separator: Ascii, also_quoted: Str) -> Text? {
  array = Quoting { ..postgres.array, separator, also_quoted }
  rules_error(:array(:text), Rules { ..postgres, array }).map(error => "{error}")
}

test array_error {
  '|', ""  => none
  '}', ""  => "the quoting rules for arrays are ambiguous"
  0, ""    => "the quoting rules for arrays are ambiguous"
  '}', "é" => "also_quoted takes only ASCII characters"
}

test "marks that clash, a word that needs quotes, and a NUL in either, are ambiguous anywhere" {
  quoting = each(
    Quoting { ..postgres.array, separator: '"' },
    Quoting { ..postgres.array, close: '{' },
    Quoting { ..postgres.array, escape: ',' },
    Quoting { ..postgres.array, quote: 0 },
    Quoting { ..postgres.array, missing: "a,b" },
    Quoting { ..postgres.array, missing: "no value" },
    Quoting { ..postgres.array, missing: "\u{0}" },
  )

  range = RangeQuoting { ..postgres.range, bounds: quoting }
  rules = Rules { array: quoting, record: quoting, range }
  expect rules_error(:array(:text), rules) == :ambiguous_array_rules
  expect rules_error(record_of([:text]), rules) == :ambiguous_record_rules
  expect rules_error(:range(:text), rules) == :ambiguous_range_rules
}

test "an array needs a word for a missing element, and its type's separator is checked too" {
  no_word = Rules { ..postgres, array: postgres.record }
  expect rules_error(:array(:array(:int32)), no_word) == :ambiguous_array_rules
  expect rules_error(:array(:text_separated_by('"')), postgres) == :ambiguous_array_rules
}

test "a record's rules are checked even if it has no fields" {
  record = Quoting { ..postgres.record, separator: ')' }
  expect rules_error(record_of([]), Rules { ..postgres, record }) == :ambiguous_record_rules
}

test "a range's exclusive brackets and its word for empty can be ambiguous too" {
  range = each(
    RangeQuoting { ..postgres.range, open_exclusive: '[' },
    RangeQuoting { ..postgres.range, open_exclusive: 0 },
    RangeQuoting { ..postgres.range, close_exclusive: ',' },
    RangeQuoting { ..postgres.range, empty: "" },
    RangeQuoting { ..postgres.range, empty: "(,)" },
    RangeQuoting { ..postgres.range, empty: "a\u{0}" },
    RangeQuoting { ..postgres.range, bounds: Quoting { ..postgres.range.bounds, missing: ")" } },
  )

  expect rules_error(:range(:text), Rules { ..postgres, range }) == :ambiguous_range_rules
}
