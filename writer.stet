// Streams a load one record at a time, and keeps track of which record each line came from.

import ./chunker { Chunk, Chunker, Rejection }
import ./line_map { LineMap }
import ./options { Options }
import ./row { RowFormat }
import ./setup { SetupError }
import ./values { Field, Value }

// It holds rows that aren't in a chunk yet, so it has to end by `finish` or `abandon`.
pub unique type Writer {
  chunker: Chunker,
  // How many records have been given, whether or not they were accepted.
  pub readonly record_count: Size = 0,
  // Its lines count from the first row of the first chunk.
  pub readonly lines: LineMap = LineMap.new(),
  // The record of each row in the chunks that have been returned so far.
  handed_over: ProofOnly<List<Int>> = proof_only([]),
} must finish
  claim @handed_over + @chunker.pending.lines.sources() == @lines.sources()
  claim every method { @chunker.has_setup_of(old @chunker) }

// A chunk, if there was one to return. It can't be dropped, so its rows can't be overlooked.
pub unique type Handover { chunk: Chunk? } must finish

// From here on, sending the chunk is up to the caller.
pub fn Handover.take_chunk(take self) -> Chunk? {
  claim identical(result, @chunk)

  Handover { chunk } = take self
  chunk
}

// `last_chunk` holds none if no rows were waiting. `record_count` includes the rejected records.
pub data Finished { last_chunk: Handover, lines: LineMap, record_count: Size }

// The rows that were thrown away are the last `discarded_rows` of `lines`.
pub data Abandoned { discarded_rows: Size, lines: LineMap }

pub fn Writer.new(columns: [Field], options: Options = Options {}) -> Writer fails SetupError {
  claim if succeeds {
    result.chunker.row.format.follows(columns, options)
      and identical(result.chunker.row.format, RowFormat.new(columns, options))
      and result.chunker.max_chunk_bytes == options.max_chunk_bytes
  }

  claim if succeeds {
    result.record_count == 0
      and result.lines.line_count == 0
      and result.chunker.pending.bytes.size == 0
  }

  Writer { chunker: Chunker.new(columns, options) }
}

// Adds the next record's row. If the current chunk has no room for it, that chunk is handed over,
// and the row starts a new one. After a rejection, the writer is ready for the next record.
pub fn Writer.add(edit self, values: [Value]) -> Handover fails Rejection {
  spec format = (old @chunker).row.format
  claim @record_count == old @record_count + 1

  // A row is accepted exactly if it fits and isn't too long, and its line is that of its values.
  claim if format.line_for(values) is some(line) {
    succeeds and @chunker.row.line == line
  } else {
    fails rejection and rejection.source == old @record_count
  }

  // The database reads back the values that were given.
  claim if succeeds { format.reads_as(@chunker.row.line, values) }

  // A rejected row leaves nothing behind.
  claim if fails {
    identical(@chunker.pending, old @chunker.pending) and identical(@lines, old @lines)
  }

  // An accepted one adds exactly one row to the output, and loses none of the earlier ones.
  claim if succeeds { format.is_row(@chunker.row.line) }
  claim if succeeds {
    if result.chunk is some(full) {
      identical(full, old @chunker.pending) and @chunker.pending.bytes == @chunker.row.line
    } else {
      @chunker.pending.bytes == old @chunker.pending.bytes + @chunker.row.line
    }
  }

  // A chunk is returned just when it has rows, and no room for this one.
  spec used = old @chunker.pending.bytes.size
  claim if succeeds {
    (result.chunk is not none)
      == (used > 0 and used + @chunker.row.line.size > @chunker.max_chunk_bytes)
  }

  // Both maps lead from the new line to this record, and from the other lines where they did.
  claim if succeeds { adds_line(old @lines, @lines, old @record_count) }
  claim if succeeds {
    if result.chunk is none {
      adds_line(old @chunker.pending.lines, @chunker.pending.lines, old @record_count)
    } else {
      @chunker.pending.lines.line_count == 1
        and @chunker.pending.lines.source_of(1) == old @record_count
    }
  }

  claim @handed_over == old @handed_over + if succeeds { sources_in(result.chunk) } else { [] }

  source = @record_count
  @record_count += 1
  full = @chunker.add(source, values)
  @lines.add_line(source)
  @handed_over = proof_only(@handed_over + sources_in(full))
  Handover { chunk: full }
}

// Hands over the rows that aren't in a chunk yet, if there are any. It doesn't end the writer.
pub fn Writer.flush(edit self) -> Handover {
  claim if result.chunk is some(chunk) {
    identical(chunk, old @chunker.pending)
  } else {
    old @chunker.pending.bytes.size == 0
  }

  claim if result.chunk is some(chunk) { chunk.lines.line_count >= 1 }
  claim @chunker.pending.bytes.size == 0
  claim identical(@lines, old @lines) and @record_count == old @record_count
  claim @handed_over == old @handed_over + sources_in(result.chunk)

  waiting = @chunker.flush()
  @handed_over = proof_only(@handed_over + sources_in(waiting))
  Handover { chunk: waiting }
}

// Ends a load after its last record. The caller still has to take and send the last chunk.
pub fn Writer.finish(take self) -> Finished {
  claim if @chunker.pending.bytes.size > 0 {
    result.last_chunk.chunk is some(chunk) and identical(chunk, @chunker.pending)
  } else {
    result.last_chunk.chunk is none
  }

  claim identical(result.lines, @lines) and result.record_count == @record_count

  // Over the whole load, each accepted row is handed over once, and in order.
  claim @handed_over + sources_in(result.last_chunk.chunk) == result.lines.sources()

  last_chunk = @flush()
  Writer { lines, record_count, .. } = take self
  Finished { last_chunk, lines, record_count }
}

// Ends a load that has failed, and throws away the rows that aren't in a chunk yet.
pub fn Writer.abandon(take self) -> Abandoned {
  claim result.discarded_rows == @chunker.pending.bytes.count(byte => byte == '\n')
  claim identical(result.lines, @lines)

  // Each accepted row was handed over once and in order, except for that many at the end.
  claim @handed_over.size + result.discarded_rows == result.lines.line_count
  claim @handed_over == result.lines.sources()[..@handed_over.size]

  discarded_rows = @chunker.pending.lines.line_count
  Writer { lines, .. } = take self
  Abandoned { discarded_rows, lines }
}

spec fn sources_in(chunk: Chunk?) -> [Int] {
  if chunk is some(found) { found.lines.sources() } else { [] }
}

spec fn adds_line(before: LineMap, after: LineMap, source: Int) -> Bool {
  after.line_count == before.line_count + 1
    and after.source_of(after.line_count) == source
    and after.sources() == before.sources() + [source]
    and every line in 1..after.line_count { after.source_of(line) == before.source_of(line) }
}
