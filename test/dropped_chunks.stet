// Checks that a caller is refused however it ignores a chunk, and whichever call that came from.
import exec
import io

// Each is how a function has to hold the Writer, and an expression that may have a chunk in it.
const sources: List<(Text, Text)> = [
  ("edit", "writer.add([])"),
  ("edit", "writer.flush()"),
  ("take", "writer.finish()"),
  ("take", "writer.finish().last_chunk"),
]

const ways_to_ignore: List<Text> = [
  "_ = SOURCE",
  "_unused = SOURCE",
  "look_at(SOURCE)",
  "kept = SOURCE; look_at(kept)",
  "(_, count) = (SOURCE, 1); look_at(count)",
  "look_at((SOURCE, 1).1)",
  "kept = [SOURCE]; look_at(kept.size)",
  "kept = some(SOURCE); look_at(kept is none)",
  "for item in take [SOURCE] \{ look_at(item) }",
]

fn check_caller(folder: Path, access: Str, body: Str) -> Text {
  program = """
    import bulkload \{ Writer }

    pub fn look_at<T: Any>(_item: T) \{}

    pub fn caller({access} writer: Writer) \{ {body} }
    """

  file: Path = "{folder}/caller.stet"
  io.save(file, program)
  exec.run("stet check {exec.any_argument(file)}").error.utf8_lossy()
}

fn main() {
  folder: Path = "tmp/dropped_chunks"
  io.make_folders(folder)
  var missed = 0
  for (access, source) in sources {
    for way in ways_to_ignore {
      body = way.replace("SOURCE", source)
      report = check_caller(folder, access, body)
      if not report.contains("error: not-finished") {
        Log.line("{body} gave: {report}")
        missed += 1
      }
    }
  }

  if missed > 0 {
    panic("{missed} callers weren't refused for ignoring a chunk")
  }
}
