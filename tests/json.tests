import bulkload { JsonProblem }
import random
import ./helpers/model { is_json }
import ./helpers/outcomes { outcome }
import ./helpers/samples
import ./helpers/shapes { closed_range, one_column }

fn problem_in(text: Str) -> JsonProblem? {
  load = bulkload.write(one_column(:json), [0], _ => [:text(text)]) catch e { panic("{e}") }
  rejection = try load.rejections.first()
  :invalid_json(problem) = rejection.problem else panic("{rejection}")
  problem
}

fn arrays(depth: Int) -> Text { "[".repeat(depth) + "]".repeat(depth) }

fn objects(depth: Int) -> Text { `{"a":`.repeat(depth) + "0" + "}".repeat(depth) }

test problem_in {
  ` {"a":[1,-0.5e3,"\ud83d\ude00"],"a":2} ` => none
  `"\\u0000"`                               => none
  "\t\r\n [ ] "                             => none
  "\"\u{7f}\\b\\f\\r\\t\\uffff\""           => none
  ""                                        => :malformed
  " "                                       => :malformed
  `{"a":1,}`                                => :malformed
  `[1}`                                     => :malformed
  "01"                                      => :malformed
  "NaN"                                     => :malformed
  "1 2"                                     => :malformed
  "\"a\tb\""                                => :malformed
  "\"\u{1f}\""                              => :malformed
  "\u{feff}1"                               => :malformed
  "\u{c}1"                                  => :malformed
  `"\u+123"`                                => :malformed
  `"\u0000"`                                => :escaped_nul
  `{"\\\u0000":1}`                          => :escaped_nul
  `"\ud83d"`                                => :lone_surrogate
  `"\ude00\ud83d"`                          => :lone_surrogate
  `"\ud83d\ud83d\ude00"`                    => :lone_surrogate
  `["\ud83d","\ude00"]`                     => :lone_surrogate
  "1e1000"                                  => none
  "1E-1000"                                 => none
  "1e+" + "0".repeat(900) + "1000"          => none
  "1e1001"                                  => :exponent_too_large
  "0e-1001"                                 => :exponent_too_large
  "1e18446744073709551617"                  => :exponent_too_large
  "-1." + "0".repeat(994) + "e+1"           => none
  "-1." + "0".repeat(995) + "e+1"           => :number_too_long
  "9".repeat(1001)                          => :number_too_long
  arrays(1000)                              => none
  objects(1000)                             => none
  "[{arrays(999)},{objects(999)}]"          => none
  arrays(1001)                              => :too_deep
  "[{objects(1000)}]"                       => :too_deep
  "[".repeat(1_000_000)                     => :too_deep
}

test "a message gives the limit that was passed" {
  text = each(arrays(1001), "9".repeat(1001), "1e1001")
  expect outcome(:json, :text(text)).contains("1000")
}

test "JSON's null isn't missing" {
  expect outcome(:array(:required(:json)), :array([:text("null")])) == `{"null"}`
}

test "bounds of JSON aren't compared" {
  expect outcome(:range(:json), closed_range(:text("2"), :text("1"))) == "[2,1]"
}

test "generated JSON is judged as by Stet's own parser" (seed: u32) {
  var rng = random.new(seed), accepted = 0
  for _ in 0..200 {
    text = samples.any_json(edit rng, 3)
    expect (text, problem_in(text) is none) == (text, is_json(text))
    if is_json(text) { accepted += 1 }
  }

  expect 60 < accepted < 190
}

test "so is every short text of JSON's marks, and of a number's characters" {
  set_time_limit(120s)
  pieces = each(`[ ] { } , : "" 1`, "0 1 - + . e").words().list()
  var texts: List<Text> = [""]
  for _ in 0..5 {
    texts = texts.flat_map(text => pieces.map(piece => "{text}{piece}"))
    for text in texts {
      expect (text, problem_in(text) is none) == (text, is_json(text))
    }
  }
}
