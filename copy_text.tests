fn marker_of(text: Str) -> Marker { Marker.new(text) else panic("not a marker") }

fn field(text: Str) -> Text { field_beside(default_marker, text) }

fn field_beside(marker: Str, text: Str) -> Text {
  var out = List<u8>()
  add_field(edit out, marker_of(marker), text)
  out.utf8_lossy()
}

test field {
  ""           => ""
  "NULL"       => "NULL"
  "naïve café" => "naïve café"
  "a\tb\r\nc"  => `a\tb\r\nc`
  `C:\new`     => `C:\\new`
  `\N`         => `\\N`
  "\n\\.\n"    => `\n\\.\n`
}

test field_beside {
  "NULL", "NULL"    => `\116ULL`
  "NULL", "null"    => "null"
  "NULL", "NULL "   => "NULL "
  "NULL", ""        => ""
  "NULL", `\N`      => `\\N`
  "NULL", `\116ULL` => `\\116ULL`
  "n/a", "n/a"      => `\156/a`
  ".", "."          => `\056`
  "00", "00"        => `\0600`
  "∅", "∅"          => `\∅`
  "", "a\tb"        => `a\tb`
}

expect field_beside("", "") fails :would_be_missing

test "a missing field is a backslash and an N" {
  var out = List<u8>()
  add_missing_field(edit out, marker_of(default_marker))
  expect out.utf8() == `\N`
}
