// Tries the package from callers' projects. It runs each example in README.md, and checks what only
// shows when a caller's program is checked.
import exec { RunResult, Start }
import io

// A page's code can be stopped at any wait, so it can't hold a value that has to be ended there.
const waiting_page = """
  import local/bulkload \{ Field, Value, value }

  const columns: List<Field> = [Field \{ name: "id", type: :int32 }]
  var line_count = 0

  fn slow_values(id: Int) -> List<Value> \{
    await sleep(1ms)
    [value(id)]
  }

  action write_all() \{
    skip if running

    load = await bulkload.write(columns, [1, 2], id => slow_values(id))
    @line_count = load.lines.line_count
  }

  view Page() \{ <button on.click=\{write_all()}>\{@line_count}</button> }
  """

// The `file=` of an example in README.md, and what that program has to print and log.
data Example { file: Text, printed: Text, logged: List<Text> = [] }

const streaming_file = "stream_posts.stet"

fn examples() -> List<Example> {
  [
    Example {
      file: "load_posts.stet",
      printed: readme_block("text file=load_posts.sql"),
      logged: ["record 0, at id: the value is outside its type's range", "line 1 is post 7"],
    },
    Example {
      file: streaming_file,
      printed: List.filled_by(100_000, id => "{id}\t\{a,\"b c\"}\n").join(""),
      logged: ["sent 100000 of 100000 posts"],
    },
    Example { file: "made_json.stet", printed: "7\t" + `{"id":7,"tags":["a",null]}` + "\n" },
    Example {
      file: "demands.stet",
      printed: "a0eebc999c0b4ef8bb6d6bb9bd380a11\tpaid\t\{\"(AB-1042,1.500)\"}\t[1]\n",
      logged: [
        "record 0, at items[0].price: the number would be rounded to 2 digits after the point",
      ],
    },
    Example { file: "null_marker.stet", printed: "Ann\nNULL\n\\116ULL\n" },
  ]
}

// What's in the block of README.md whose fence has this label.
fn readme_block(label: Str) -> Text {
  readme = io.read_text("README.md")
  rest = readme.cut_text("```{label}\n").1 else panic("README.md has no block for {label}")
  rest.cut_text("```").0
}

fn source_of(file: Str) -> Text { readme_block("stet file={file}") }

fn expect_success(run: RunResult) {
  if run.code() != 0 {
    panic("{concat([run.unchecked_output, run.error]).utf8_lossy()}")
  }
}

fn add_package(project: Path) {
  package = exec.any_argument(io.real_path("."))
  expect_success(exec.run("stet add {package} local/bulkload", Start { folder: project }))
}

fn run_program(project: Path, source: Str, start: Start = Start {}) -> RunResult {
  io.save("{project}/src/main.stet", source)
  exec.run("stet run src/main.stet", Start { ..start, folder: project })
}

fn check_examples(project: Path) {
  expected = examples()
  if io.read_text("README.md").count("```stet") != expected.size {
    panic("each example in README.md has to be listed in `examples`")
  }

  for example in expected {
    source = source_of(example.file)
    run = run_program(project, source)
    expect_success(run)
    if run.unchecked_output != example.printed.bytes {
      panic("{example.file} printed {run.unchecked_output.utf8_lossy().first_bytes(1000)}")
    }

    // A log puts quotes around text that it's given.
    log = run.error.utf8_lossy().replace(`"`, "")
    if log.lines().map(line => copy line) != example.logged { panic("{example.file} logged {log}") }
    for line in example.logged {
      if not source.contains("\"{line}\"") {
        panic("{example.file} doesn't say that it logs {line}")
      }
    }
  }
}

// The first chunk can't be sent, and the row that didn't fit in it is waiting.
fn check_failed_send(project: Path) {
  run = run_program(project, source_of(streaming_file), Start {
    output: :file("/dev/full", :append),
  })

  if run.code() != 1 or not run.error.contains("threw away 1 more") {
    panic("the example didn't abandon its load: {run.error.utf8_lossy()}")
  }
}

// A slip in the streaming example, and the error that `stet check` has to give for it.
data Slip { from: Text, to: Text, error: Text = "not-finished" }

// The part of `source` that starts at `first`, and stops before the next `stop`.
fn excerpt(source: Str, first: Str, stop: Str) -> Text {
  start = source.find_bytes(first) else panic("README.md's example has no {first}")
  source[start..].cut_text(stop).0
}

fn slips(source: Str) -> List<Slip> {
  adding = excerpt(source, "added = writer.add", "\n  }\n")
  abandoning = excerpt(source, "abandoned = ", "fail e")
  ending = excerpt(source, "  Finished \{", "}\n\n")
  taking_apart = excerpt(source, "Finished \{", "  Log.line")
  only_flush = "  if writer.flush().take_chunk() is some(chunk) \{ Stdout.write(chunk.bytes) }\n"
  reading_counts = """
      finished = writer.finish()
      Log.line("sent \{finished.lines.line_count} of \{finished.record_count} posts")

    """

  [
    // These don't end the Writer.
    Slip { from: ending, to: "" },
    Slip { from: ending, to: only_flush },
    Slip { from: "continue", to: "return" },
    Slip { from: abandoning, to: "" },
    // These use it after its end.
    Slip { from: ending, to: ending + only_flush, error: "use-after-move" },
    Slip { from: "fail e", to: "Log.line(\"\{e}\")", error: "use-after-move" },
    // These end it properly, but overlook a chunk.
    Slip { from: ending, to: reading_counts },
    Slip { from: ending, to: "  _ = writer.finish()\n" },
    Slip { from: taking_apart, to: "Finished \{ lines, record_count, .. } = writer.finish()\n" },
    Slip { from: adding, to: "_ = writer.add(post_values(post)) catch _ \{ continue }" },
    Slip { from: ending, to: "  _ = writer.flush()\n" + ending },
    Slip { from: excerpt(source, "if last_chunk", "Log.line"), to: "" },
    Slip { from: "if added", to: "if post.id == 7 \{ continue }\n    if added" },
  ]
}

fn check_slips(project: Path) {
  source = source_of(streaming_file)
  for slip in slips(source) {
    io.save("{project}/src/main.stet", source.replace(slip.from, slip.to))
    checked = exec.run("stet check", Start { folder: project })
    if not checked.error.contains("error: {slip.error}") {
      panic("replacing {slip.from} with {slip.to} gave: {checked.error.utf8_lossy()}")
    }
  }
}

fn check_from_tool(project: Path) {
  expect_success(exec.run("stet new . tool empty", Start { folder: project }))
  add_package(project)
  check_examples(project)
  check_failed_send(project)
  check_slips(project)
}

fn check_from_page(project: Path) {
  expect_success(exec.run("stet new . web", Start { folder: project }))
  add_package(project)
  io.remove("{project}/site/src/app.tests")
  io.save("{project}/site/src/app.stet", waiting_page)
  expect_success(exec.run("stet check", Start { folder: project }))
}

fn main() {
  io.with_temp_folder(check_from_tool)
  io.with_temp_folder(check_from_page)
}
