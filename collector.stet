// Keeps all the chunks and rejections that come out of a Chunker. It's apart from `write`, which is
// generic, so that its proofs don't depend on a caller's types and closures.

import ./chunker { Chunk, Chunker, Rejection }
import ./line_map { LineMap }
import ./values { Value }

// `lines` counts through all the chunks, as a database does if they're sent as one load.
pub data Load { chunks: List<Chunk>, lines: LineMap, rejections: List<Rejection> }

pub type Collector {
  pub readonly output: Chunker,
  chunks: List<Chunk> = [],
  lines: LineMap = LineMap.new(),
  rejections: List<Rejection> = [],
  // The line for each record so far, or none if it has to be rejected.
  pub readonly wanted: ProofOnly<List<List<u8>?>> = proof_only([]),
}
  claim @lines.line_count + @rejections.size == @wanted.size
  claim @lines.sources() == accepted(@wanted)
  claim @rejections.map(rejection => rejection.source) == rejected(@wanted)
  claim sources_of(@chunks) + @output.pending.lines.sources() == accepted(@wanted)
  claim holds_its_lines(@output.pending, @wanted)
  claim every chunk in @chunks { holds_its_lines(chunk, @wanted) }
  claim every chunk in @chunks { has_allowed_size(chunk, @output.max_chunk_bytes) }

pub fn Collector.new(take output: Chunker) -> Collector {
  proved require output.pending.bytes.size == 0
  claim identical(result.output, output) and result.wanted.size == 0

  Collector { output }
}

pub fn Collector.add(edit self, values: [Value]) {
  claim @wanted == old @wanted + [(old @output).row.format.line_for(values)]
  claim @output.has_setup_of(old @output)

  spec line = @output.row.format.line_for(values)
  proof later_records_change_nothing(@output.pending, @wanted, line)
  prove every chunk in @chunks { holds_its_lines(chunk, @wanted + [line]) } by {
    later_records_change_nothing(chunk, @wanted, line)
  }

  @wanted = proof_only(@wanted + [line])
  source = @lines.line_count + @rejections.size
  full = @output.add(source, values) catch rejection { return @rejections.push(rejection) }
  @lines.add_line(source)
  prove accepted(@wanted) == accepted(old @wanted) + [source]
  if take full is some(chunk) { @chunks.push(chunk) }
}

pub fn Collector.finish(take self) -> Load {
  claim is_load_of(result, @wanted, @output.max_chunk_bytes)
  claim result.lines.line_count + result.rejections.size == @wanted.size

  if take @output.flush() is some(chunk) { @chunks.push(chunk) }
  Load { chunks: take @chunks, lines: take @lines, rejections: take @rejections }
}

// `wanted` has each record's line, or none if it has to be rejected. A record with a line is in
// exactly one chunk, in order, and both maps lead to it. Each other one has exactly one rejection.
pub spec fn is_load_of(load: Load, wanted: [[u8]?], max_chunk_bytes: Int) -> Bool {
  load.lines.sources() == accepted(wanted)
    and load.rejections.map(rejection => rejection.source) == rejected(wanted)
    and sources_of(load.chunks) == accepted(wanted)
    and every chunk in load.chunks {
      holds_its_lines(chunk, wanted) and has_allowed_size(chunk, max_chunk_bytes)
    }
}

spec fn accepted(wanted: [[u8]?]) -> [Int] {
  range_list(0, wanted.size).filter(source => wanted[source] is not none)
}

spec fn rejected(wanted: [[u8]?]) -> [Int] {
  range_list(0, wanted.size).filter(source => wanted[source] is none)
}

spec fn sources_of(chunks: [Chunk]) -> [Int] { chunks.flat_map(chunk => chunk.lines.sources()) }

spec fn has_allowed_size(chunk: Chunk, max_chunk_bytes: Int) -> Bool {
  chunk.lines.line_count == 1 or 0 < chunk.bytes.size <= max_chunk_bytes
}

// Whether a chunk is the lines of the records that its map names, and nothing else.
spec fn holds_its_lines(chunk: Chunk, wanted: [[u8]?]) -> Bool {
  lines_of(chunk.lines.sources(), wanted) == chunk.bytes[..]
}

// This is none if one of the records has no line.
spec fn lines_of(sources: [Int], wanted: [[u8]?]) -> [u8]? {
  last = sources.last() else return []
  earlier = try lines_of(sources[..sources.size - 1], wanted)
  if 0 <= last < wanted.size and wanted[last] is some(line) { earlier + line } else { none }
}

proof fn later_records_change_nothing(chunk: Chunk, wanted: [[u8]?], line: [u8]?) {
  require holds_its_lines(chunk, wanted)
  claim holds_its_lines(chunk, wanted + [line])

  lines_stay(chunk.lines.sources(), wanted, line)
}

proof fn lines_stay(sources: [Int], wanted: [[u8]?], line: [u8]?) {
  require lines_of(sources, wanted) is not none
  claim lines_of(sources, wanted + [line]) == lines_of(sources, wanted)

  if sources.size > 0 { lines_stay(sources[..sources.size - 1], wanted, line) }
}
