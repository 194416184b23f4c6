// Writes typed rows as database bulk-load text, applying the separate quoting rules of arrays,
// records and ranges at every level of nesting.
//
// `write` takes all the rows at once. A `Writer` takes them one by one, and holds only one chunk.

pub module

import ./chunker { Chunker }
import ./collector { Collector }
import ./conversions
import ./copy_text
import ./json_text
import ./line_map
import ./options
import ./quoting
import ./row { RowFormat }
import ./setup
import ./values
import ./writer

pub type Places = values.Places

// What the caller describes.
pub type Field = values.Field
pub type Type = values.Type
pub type Value = values.Value
pub type Bound = values.Bound
pub trait ToValue = conversions.ToValue
pub type Options = options.Options
pub type Rules = options.Rules
pub type Quoting = quoting.Quoting
pub type RangeQuoting = options.RangeQuoting

// PostgreSQL's quoting rules, which are the default.
pub const postgres: Rules = options.postgres

// What comes back.
pub type Load = collector.Load
pub type Writer = writer.Writer
pub type Handover = writer.Handover
pub type Finished = writer.Finished
pub type Abandoned = writer.Abandoned
pub type Chunk = chunker.Chunk
pub type LineMap = line_map.LineMap
pub type Rejection = chunker.Rejection
pub type Problem = values.Problem
pub type JsonProblem = json_text.JsonProblem
pub type Mismatch<T> = values.Mismatch<T>
pub type SetupError = setup.SetupError

// Writes a line for each record whose values fit the columns, and a rejection for each other one.
// `values_of` returns a record's values, in the order of the columns.
pub fn write<Record: Any, E>(
  columns: [Field],
  records: [Record],
  values_of: fn(Record) -> List<Value> fails E,
  options: Options = Options {},
) -> Load fails SetupError | E {
  claim if succeeds {
    result.lines.line_count + result.rejections.size == records.size
  }

  // Just the records that fit are written, in order, and the maps and rejections lead back to them.
  spec format = RowFormat.new(columns, options)
  spec wanted = records.map(record => format.line_for(values_of(record)))
  claim if succeeds { format.follows(columns, options) }
  claim if succeeds {
    collector.is_load_of(result, wanted, options.max_chunk_bytes)
  }

  claim if succeeds { copy_text.is_marker(options.missing_marker.bytes) }

  var load = Collector.new(Chunker.new(columns, options))
  spec fresh = load.output
  for done, record in records {
    invariant load.output.has_setup_of(fresh) and load.wanted.size == done
    invariant every i in 0..done {
      values_of(records[i]) returns found and load.wanted[i] == fresh.row.format.line_for(found)
    }

    load.add(values_of(record))
  }

  load.finish()
}

// Converts text, a Bool, an Int, an F64, a date or a Moment. A List becomes an array, none becomes
// `:missing`, and a type of your own can join in by meeting ToValue.
pub fn value<T: ToValue>(item: T) -> Value { item.to_value() }

// Converts an amount of a Decimal type, for a numeric column.
pub fn decimal<D: Decimal>(amount: D) -> Value { :decimal(amount.units, D.places) }
