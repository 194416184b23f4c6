// Writes one row, and says how that went.
import bulkload { Field, Type, Value }

// The row's line with → for a tab, or else the path and the message of its rejection.
pub fn row_outcome(columns: [Field], row: [Value]) -> Text {
  load = bulkload.write(columns, [0], _ => copy row) catch e { panic("{e}") }
  if load.rejections is [rejection] {
    expect load.chunks.is_empty()
    return "{rejection.path}: {rejection.problem}"
  }

  load.chunks[0].bytes.utf8_lossy().trim_suffix("\n").replace("\t", "→")
}

// The same, for a row of one column named c.
pub fn outcome(declared: Type, value: Value) -> Text {
  row_outcome([Field { name: "c", type: declared }], [value])
}

pub fn record_of(declared: Type) -> Type { :record([Field { name: "f", type: declared }]) }

pub fn between(lower: Value, upper: Value) -> Value { :range(:inclusive(lower), :inclusive(upper)) }
