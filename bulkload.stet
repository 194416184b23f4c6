// Writes typed rows as database bulk-load text, applying the separate quoting rules of arrays,
// records and ranges at every level of nesting.
//
// `write` takes all the rows at once. A `Writer` takes them one by one, and holds only one chunk.

pub module

import ./conversions
import ./layout
import ./line_map
import ./quoting
import ./values
import ./writer

pub type Places = values.Places

// What the caller describes.
pub type Field = values.Field
pub type Type = values.Type
pub type Value = values.Value
pub type Bound = values.Bound
pub trait ToValue = conversions.ToValue
pub type Options = writer.Options
pub type Rules = layout.Rules
pub type Quoting = quoting.Quoting
pub type RangeQuoting = layout.RangeQuoting

// PostgreSQL's quoting rules, which are the default.
pub const postgres: Rules = layout.postgres

// What comes back.
pub type Writer = writer.Writer
pub type Chunk = writer.Chunk
pub type LineMap = line_map.LineMap
pub type Rejection = writer.Rejection
pub type Problem = values.Problem
pub type Mismatch<T> = values.Mismatch<T>
pub type SetupError = layout.SetupError

// `lines` counts through all the chunks, as a database does if they're sent as one load.
pub data Load { chunks: List<Chunk>, lines: LineMap, rejections: List<Rejection> }

// Writes a line for each record whose values fit the columns, and a rejection for each other one.
// `values_of` returns a record's values, in the order of the columns.
pub fn write<Record: Any, E>(
  columns: [Field],
  records: [Record],
  values_of: fn(Record) -> List<Value> fails E,
  options: Options = Options {},
) -> Load fails SetupError | E {
  claim if succeeds {
    result.lines.line_count + result.rejections.size == records.size
  }

  var output = Writer.new(columns, options)
  var chunks = List<Chunk>(), rejections = List<Rejection>()
  for record in records {
    row = values_of(record)
    full = output.add(row) catch rejection {
      rejections.push(rejection)
      continue
    }

    if take full is some(chunk) { chunks.push(chunk) }
  }

  if take output.flush() is some(chunk) { chunks.push(chunk) }
  Load { chunks, lines: output.lines, rejections }
}

// Converts text, a Bool, an Int, an F64, a date or a Moment. A List becomes an array, none becomes
// `:missing`, and a type of your own can join in by meeting ToValue.
pub fn value<T: ToValue>(item: T) -> Value { item.to_value() }

// Converts an amount of a Decimal type, for a numeric column.
pub fn decimal<D: Decimal>(amount: D) -> Value { :decimal(amount.units, D.places) }
