fn field(text: Str) -> Text {
  var out = List<u8>()
  add_field(edit out, text)
  out.utf8_lossy()
}

test field {
  ""           => ""
  "NULL"       => "NULL"
  "naïve café" => "naïve café"
  "a\tb\r\nc"  => `a\tb\r\nc`
  `C:\new`     => `C:\\new`
  `\N`         => `\\N`
  "\n\\.\n"    => `\n\\.\n`
}

test "a missing field is a backslash and an N" {
  var out = List<u8>()
  add_missing_field(edit out)
  expect out.utf8() == `\N`
}
