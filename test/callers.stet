// Tries the package from callers' projects, for what only shows when their programs are checked.
import exec { RunResult, Start }
import io

// A page's code can be stopped at any wait, so it can't hold a value that has to be ended there.
const waiting_page = """
  import local/bulkload \{ Field, Value, value }

  const columns: List<Field> = [Field \{ name: "id", type: :int32 }]
  var line_count = 0

  fn slow_values(id: Int) -> List<Value> \{
    await sleep(1ms)
    [value(id)]
  }

  action write_all() \{
    skip if running

    load = await bulkload.write(columns, [1, 2], id => slow_values(id))
    @line_count = load.lines.line_count
  }

  view Page() \{ <button on.click=\{write_all()}>\{@line_count}</button> }
  """

fn expect_success(run: RunResult) {
  if run.code() != 0 {
    panic("{concat([run.unchecked_output, run.error]).utf8_lossy()}")
  }
}

fn add_package(project: Path) {
  package = exec.any_argument(io.real_path("."))
  expect_success(exec.run("stet add {package} local/bulkload", Start { folder: project }))
}

fn check_waiting_page(project: Path) {
  expect_success(exec.run("stet new . web", Start { folder: project }))
  add_package(project)
  io.remove("{project}/site/src/app.tests")
  io.save("{project}/site/src/app.stet", waiting_page)
  expect_success(exec.run("stet check", Start { folder: project }))
}

fn main() { io.with_temp_folder(check_waiting_page) }
