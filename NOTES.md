# Notes

## Open questions about the spec
- SPEC.md names no database. Its arrays, records and ranges are PostgreSQL's, so the rows are in the
  default text format of PostgreSQL's `COPY`, and PostgreSQL's quoting rules come with the package.
  The caller can change the rules of each container, but not those of the row around them.
- SPEC.md doesn't say whether line numbers count from the start of the load or of each chunk. That
  depends on whether the chunks are sent as one `COPY` or as one each, so there's a map for both.
- SPEC.md says that no value can end the load early. That's taken to mean by its text, but a value
  that PostgreSQL refuses also fails the whole `COPY`. Should the package reject these two as well?
  - A range whose bounds are text or containers, in the wrong order. It's written today. Containers
    could be compared in PostgreSQL's default order, but text would need the column's collation.
  - An array that's too large to store, though its line is within the default `max_row_bytes`. It's
    written today. A lower default would stop it, but would also reject long texts that load now.
- Should a caller be made to call `flush`? A `Writer` that's dropped loses its last rows with no
  error. `must finish` would make that a compile error, but every caller would have to change.

## Rules that must always hold
1. What the database reads is what I wrote, however deeply it's nested.
2. A missing value, an empty string and the word NULL are never taken for each other, at any depth.
3. No value ends a row or the load early.
4. A row with a ragged array or a mistyped field is rejected, and leaves nothing in the output.
5. A chunk holds only whole rows, and each accepted row is in exactly one chunk, in order.
6. A line number leads back to the record that the line was written from.
7. Writing or rejecting a row takes at most a few times `max_row_bytes` in memory.

## Other rules
- A value is never converted: an `:int` in a float64, numeric or text column is a mistyped field.
- An array has the dimensions that its type declares, six at most. An empty list fits any of them.
- A missing row of a two-dimensional array makes it ragged. A missing element doesn't.
- Dates and timestamps have to be in the years 1 to 9999. Timestamps are written in UTC.
- A range of int32 or int64 can't end by including the type's largest value, or start by excluding
  it, since PostgreSQL would add 1 to it. It can if that leaves it empty, as in `(max,max]`.
- Equal bounds are accepted, and NaN is above every other float, as in PostgreSQL.
- A rejection names only the first problem in its row, and never repeats the value. A row is
  `:too_large` as soon as it's known to pass the limit, so a wrong value after that isn't found.
- Only the quoting rules of containers that the columns use are checked.
- A container's marks all have to differ, except that the escape may be the quote. So ranges can't be
  written as `]1,2[`.
- There may be no columns, and then each row is an empty line. No chunk is ever empty.
