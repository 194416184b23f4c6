import bulkload { Options, Quoting, RangeQuoting, Rules, postgres }
import ./helpers/outcomes { setup_error }
import ./helpers/shapes { one_column, record_of }

test "the marker is checked before the columns" {
  columns = one_column(:enum([]))
  expect setup_error(columns, Options { missing_marker: "\t" }) == :invalid_missing_marker
  expect setup_error(columns) is some(error) and "{error}" == "an enum has to have a label"
}

fn array_error(separator: Ascii, also_quoted: Str) -> Text? {
  rules = Rules { ..postgres, array: Quoting { ..postgres.array, separator, also_quoted } }
  setup_error(one_column(:array(:text)), Options { rules }).map(error => "{error}")
}

test array_error {
  '|', ""  => none
  '}', ""  => "the quoting rules for arrays are ambiguous"
  0, ""    => "the quoting rules for arrays are ambiguous"
  '}', "é" => "also_quoted takes only ASCII characters"
}

test "a NUL as a mark or in a word is refused as ambiguous" {
  record = Quoting { ..postgres.record, missing: "a\u{0}" }
  options = Options { rules: Rules { ..postgres, record } }
  expect setup_error(one_column(record_of([:text])), options) == :ambiguous_record_rules

  range = each(
    RangeQuoting { ..postgres.range, open_exclusive: 0 },
    RangeQuoting { ..postgres.range, empty: "a\u{0}" },
  )

  expect setup_error(one_column(:range(:text)), Options { rules: Rules { ..postgres, range } })
    == :ambiguous_range_rules
}
