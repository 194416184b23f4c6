# Notes

## Open questions about the spec
None.

## Rules that must always hold
1. What the database reads is what I wrote, however deeply it's nested. That includes a value's white
   space, whatever I put in `also_quoted`.
2. A missing value, an empty string and the word NULL are never taken for each other, at any depth.
   Every missing column, and no other, is written as the marker that I chose.
3. No value ends a row or the load early.
4. A row with a ragged array or a mistyped field is rejected, and leaves nothing in the output.
5. A chunk holds only whole rows, and each accepted row reaches me in exactly one chunk, in order,
   unless I abandon the load, and then I'm told how many didn't. So that none goes missing by an
   oversight, my program is refused when it's checked unless it finishes or abandons each `Writer` on
   every path, doesn't use it afterwards, and takes each chunk. A caller of `write` has nothing to end.
6. A line number leads back to the record that the line was written from, even after the `Writer`
   has ended.
7. Writing or rejecting a row takes at most a few times `max_row_bytes` in memory. As Wasm, that has
   to fit at README.md's figure for the limit, and needn't at the default.
8. The database never refuses, cuts or rounds an accepted value over a demand that I declared, however
   deep the value lies. A demand only decides whether a row is accepted, and that row is written byte
   for byte as it would be with the plain types.
9. Text and bytes that I make are checked, counted, quoted and rejected exactly as those that I
   already hold, and a value doesn't copy what I already hold.

## Other rules
The setup:
- The caller can change the quoting rules of each container. Of the row around them, only the marker
  for a missing column can change.
- The marker is checked before the columns are, and even if no column can be missing. Its error is
  `:invalid_missing_marker`.
- Only the quoting rules of containers that the columns use are checked. If one's rules are ambiguous
  and its `also_quoted` isn't ASCII either, the error is `:non_ascii_also_quoted`.
- A container's marks all have to differ, except that the escape may be the quote. So ranges can't be
  written as `]1,2[`. A mark may be white space, but a NUL is refused as ambiguous.
- A word for a missing element or an empty range is ambiguous if it has a NUL, or a character that
  needs quotes, as the space in `NOT SET` does. Only a record's or a bound's `missing` may be empty.
- There may be no columns, and then each row is an empty line.

Values:
- A value is never converted: an `:int` in a float64, numeric or text column is a mistyped field.
- An array has the dimensions that its type declares, six at most. An empty list fits any of them.
- A missing inner row is `:ragged_array`, and a missing bound is `:missing_bound`, required or not.
  A missing element doesn't make an array ragged.
- Dates and timestamps have to be in the years 1 to 9999. Timestamps are written in UTC.
- A range of int32 or int64 can't end by including the type's largest value, or start by excluding
  it, since PostgreSQL would add 1 to it. It can if that leaves it empty, as in `(max,max]`.
- Equal bounds are accepted, and NaN is above every other float, as in PostgreSQL.
- A JSON number's length includes its signs, point and exponent. Its exponent is the one that's
  written, so `1e0001000` is accepted and `0e1001` isn't. A byte order mark isn't white space.
- When a column's text is just the marker, its first character is written in octal if it's ASCII, and
  otherwise after a backslash. Empty text under an empty marker is rejected as `:would_be_missing`,
  but inside a container it's quoted as usual.

Which problem a rejection names:
- It names only the first in its row, and never repeats the value. A row is `:too_large` as soon as
  it's known to pass the limit, so a wrong value after that isn't found.
- A value is checked against its plain type, then its demand, and then an empty marker. So an `:int`
  in a uuid column is mistyped ("expected text"), and a NUL in an enum's value is `:nul_in_text`.
- A number that's too large and would also be rounded is reported as too large. That goes by the
  digits as given, so 999.995 for `numeric(5,2)` is reported as rounded.
