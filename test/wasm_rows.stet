// Runs deep, wide and long rows as Wasm, under the limit on a row that README.md gives for it.
import exec
import io

fn readme_limit() -> Int {
  readme = io.read_text("README.md")
  after =
    readme.cut_text("As Wasm, lower `max_row_bytes` to ").1 else panic("README.md has no figure")
  after.cut('.').0.replace(",", "").to_int() else panic("README.md's figure isn't a number")
}

fn main() {
  limit = readme_limit()
  run = exec.run("stet run wasm/huge_rows.stet --wasm -- {limit}")
  output = concat([run.unchecked_output, run.error]).utf8_lossy()
  if run.code() != 0 { panic("with a limit of {limit}: {output}") }
  Console.print(output)
}
