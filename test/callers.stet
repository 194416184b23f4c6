// Tries the package from callers' projects, for what only shows when their programs are checked.
import exec { RunResult, Start }
import io

// A page's code can be stopped at any wait, so it can't hold a value that has to be ended there.
const waiting_page = """
  import local/bulkload \{ Field, Value, value }

  const columns: List<Field> = [Field \{ name: "id", type: :int32 }]
  var line_count = 0

  fn slow_values(id: Int) -> List<Value> \{
    await sleep(1ms)
    [value(id)]
  }

  action write_all() \{
    skip if running

    load = await bulkload.write(columns, [1, 2], id => slow_values(id))
    @line_count = load.lines.line_count
  }

  view Page() \{ <button on.click=\{write_all()}>\{@line_count}</button> }
  """

fn expect_success(run: RunResult) {
  if run.code() != 0 {
    panic("{concat([run.unchecked_output, run.error]).utf8_lossy()}")
  }
}

fn add_package(project: Path) {
  package = exec.any_argument(io.real_path("."))
  expect_success(exec.run("stet add {package} local/bulkload", Start { folder: project }))
}

fn check_waiting_page(project: Path) {
  expect_success(exec.run("stet new . web", Start { folder: project }))
  add_package(project)
  io.remove("{project}/site/src/app.tests")
  io.save("{project}/site/src/app.stet", waiting_page)
  expect_success(exec.run("stet check", Start { folder: project }))
}

// The part of `text` that starts at `first`, and stops before the next `stop`.
fn between(text: Str, first: Str, stop: Str) -> Text {
  start = text.find_bytes(first) else panic("README.md's example has no {first}")
  text[start..].cut_text(stop).0
}

fn run_example(project: Path, example: Str) {
  io.save("{project}/src/main.stet", example)
  expect_success(exec.run("stet build src/main.stet --dev -o posts", Start { folder: project }))

  program: Path = "{project}/posts"
  sent = exec.run("{program}")
  expect_success(sent)
  rows = List.filled_by(100_000, id => "{id}\t\{a,\"b c\"}\n").join("")
  if sent.unchecked_output != rows.bytes { panic("the example printed the wrong rows") }

  // The first chunk can't be sent, and the row that didn't fit in it is waiting.
  unsent = exec.run("{program}", Start { output: :file("/dev/full", :append) })
  if unsent.code() != 1 or not unsent.error.contains("threw away 1 more") {
    panic("the example didn't abandon its load: {unsent.error.utf8_lossy()}")
  }
}

// A slip in the example, and the start of what `stet check` has to say about it.
data Slip { from: Text, to: Text, report: Text }

fn slips(example: Str) -> List<Slip> {
  ending = between(example, "  Finished \{", "}\n\n")
  abandoning = between(example, "abandoned = ", "fail e")
  only_flush = "  if writer.flush().take_chunk() is some(chunk) \{ Stdout.write(chunk.bytes) }\n"
  unended = "error: not-finished"
  [
    Slip { from: ending, to: "", report: unended },
    Slip { from: ending, to: only_flush, report: unended },
    Slip { from: "continue", to: "return", report: unended },
    Slip { from: abandoning, to: "", report: unended },
    Slip { from: ending, to: ending + only_flush, report: "error: use-after-move" },
    Slip { from: "fail e", to: "Log.line(\"\{e}\")", report: "error: use-after-move" },
  ]
}

// Each of these ends the Writer properly, but overlooks a chunk.
fn dropped_chunks(example: Str) -> List<Slip> {
  ending = between(example, "  Finished \{", "}\n\n")
  adding = between(example, "added = writer.add", "\n  }\n")
  taking_apart = between(example, "Finished \{", "  Log.line")
  reading_counts = """
      finished = writer.finish()
      Log.line("sent \{finished.lines.line_count} of \{finished.record_count} posts")

    """

  edits: List<(Text, Text)> = [
    (ending, reading_counts),
    (ending, "  _ = writer.finish()\n"),
    (taking_apart, "Finished \{ lines, record_count, .. } = writer.finish()\n"),
    (adding, "_ = writer.add(post_values(post)) catch _ \{ continue }"),
    (ending, "  _ = writer.flush()\n" + ending),
    (between(example, "if last_chunk", "Log.line"), ""),
    ("if added", "if post.id == 7 \{ continue }\n    if added"),
  ]

  edits.map(((from, to)) => Slip { from, to, report: "error: not-finished" })
}

fn check_streaming(project: Path) {
  expect_success(exec.run("stet new . tool empty", Start { folder: project }))
  add_package(project)
  example = between(io.read_text("README.md"), "import io", "```")
  run_example(project, example)

  for slip in slips(example) + dropped_chunks(example) {
    io.save("{project}/src/main.stet", example.replace(slip.from, slip.to))
    checked = exec.run("stet check", Start { folder: project })
    if not checked.error.contains(slip.report) {
      panic("replacing {slip.from} with {slip.to} gave: {checked.error.utf8_lossy()}")
    }
  }
}

fn check_demands(project: Path) {
  expect_success(exec.run("stet new . tool empty", Start { folder: project }))
  add_package(project)
  example = between(io.read_text("README.md"), "// create type status", "```")
  io.save("{project}/src/main.stet", example)
  expect_success(exec.run("stet build src/main.stet --dev -o orders", Start { folder: project }))

  program: Path = "{project}/orders"
  run = exec.run("{program}")
  expect_success(run)
  row = "a0eebc999c0b4ef8bb6d6bb9bd380a11\tpaid\t\{\"(AB-1042,1.500)\"}\t[1]\n"
  if run.unchecked_output != row.bytes
      or not run.error.contains(between(example, "record 0", `"`)) {
    panic("the example printed {concat([run.unchecked_output, run.error]).utf8_lossy()}")
  }
}

// Checks what's printed by the example in README.md that starts with `start`.
fn check_output(project: Path, start: Str, expected: Str) {
  expect_success(exec.run("stet new . tool empty", Start { folder: project }))
  add_package(project)
  io.save("{project}/src/main.stet", between(io.read_text("README.md"), start, "```"))
  expect_success(exec.run("stet build src/main.stet --dev -o example", Start { folder: project }))

  program: Path = "{project}/example"
  run = exec.run("{program}")
  expect_success(run)
  if run.unchecked_output != expected.bytes {
    panic("the example printed {run.unchecked_output.utf8_lossy()}")
  }
}

fn check_marker(project: Path) {
  check_output(project, "// COPY people", "Ann\nNULL\n\\116ULL\n")
}

fn check_made_json(project: Path) {
  check_output(project, "import json", "7\t" + `{"id":7,"tags":["a",null]}` + "\n")
}

fn main() {
  io.with_temp_folder(check_marker)
  io.with_temp_folder(check_made_json)
  io.with_temp_folder(check_demands)
  io.with_temp_folder(check_streaming)
  io.with_temp_folder(check_waiting_page)
}
