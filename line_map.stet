// Maps line numbers back to source records. Lines and records advance together until a record is
// rejected, so only those breaks are stored, and a clean load of any size takes one entry.

// From `first_line` on, consecutive lines came from consecutive records.
type Run { first_line: Size, first_source: Size }

pub type LineMap { runs: List<Run> = [], pub readonly line_count: Size = 0 }
  claim (@runs.size == 0) == (@line_count == 0)
  claim if @runs.size > 0 { @runs[0].first_line == 1 }
  claim every run in @runs { run.first_line <= @line_count }
  claim every i in 0..@runs.size {
    every j in 0..i { @runs[j].first_line < @runs[i].first_line }
  }

pub fn LineMap.new() -> LineMap {
  claim result.line_count == 0

  LineMap {}
}

// Returns the position of a line's record among all those that were given, rejected ones included.
// Lines count from 1, as in a database's messages, and positions from 0, as in a list.
pub fn LineMap.source_of(self, line: Int) -> Int? {
  claim (result is not none) == (1 <= line <= @line_count)

  if not (1 <= line <= @line_count) { return none }
  run = @runs[@runs.partition_point(each_run => each_run.first_line <= line) - 1]
  run.first_source + (line - run.first_line)
}

// The record that each line leads to.
internal spec fn LineMap.sources(self) -> [Int] {
  range_list(0, @line_count).map(index => @source_of(index + 1) else never)
}

internal fn LineMap.add_line(edit self, source: Size) {
  claim @line_count == old @line_count + 1
  claim @source_of(@line_count) == source
  claim every line in 1..@line_count { @source_of(line) == (old self).source_of(line) }
  claim @sources() == (old self).sources() + [source]

  line = @line_count + 1
  continues_run = @runs.last() is some(run) and source - run.first_source == line - run.first_line
  if not continues_run { @runs.push(Run { first_line: line, first_source: source }) }
  @line_count = line
}
