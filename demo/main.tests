import system { FakeLog, FakeStdout }

test "the demo prints the two good routes" {
  var stdout = FakeStdout.new()
  code = with Console, Stdout = edit stdout, Log = FakeLog.new() { main() }
  expect code == 0

  stops = `{"(Mill,,\\"[9,17)\\")","(\\"The \\"\\"Swan\\"\\"\\",\\"\\",\\"[11,23)\\")"}`
  expect stdout.out.utf8_lossy().lines()[3..] == [
    ["101", "NULL", stops, `{{0,7},{8,0}}`].join("\t"),
    ["103", `\N`, `{}`, `{}`].join("\t"),
    `\.`,
  ]
}

test "the demo tells the database that the rows are in UTF-8" {
  var stdout = FakeStdout.new()
  _ = with Console, Stdout = edit stdout, Log = FakeLog.new() { main() }
  expect stdout.out.utf8_lossy().lines()[2] == "copy routes from stdin (encoding 'UTF8');"
}
