# Notes

## Open questions about the spec
None.

## Rules that must always hold
1. What the database reads is what I wrote, however deeply it's nested.
2. A missing value, an empty string and the word NULL are never taken for each other, at any depth.
3. No value ends a row or the load early.
4. A row with a ragged array or a mistyped field is rejected, and leaves nothing in the output.
5. A chunk holds only whole rows, and each accepted row reaches me in exactly one chunk, in order,
   unless I abandon the load, and then I'm told how many didn't.
6. A line number leads back to the record that the line was written from, even after the `Writer`
   has ended.
7. Writing or rejecting a row takes at most a few times `max_row_bytes` in memory. As Wasm, that has
   to fit at README.md's figure for the limit, and needn't at the default.
8. A program is refused when it's checked unless it finishes or abandons each `Writer`, on every
   path, and doesn't use it afterwards. It also has to take each chunk from adding, flushing or
   finishing, so that no row goes missing by an oversight. A caller of `write` has nothing to end.
9. The database never refuses, cuts or rounds an accepted value over a demand that I declared, however
   deep the value lies. The demands are required, limited text, limited numeric, enum, uuid and JSON.
10. A demand only decides whether a row is accepted. An accepted row is written byte for byte as it
    would be with the plain types.
11. Every missing column of an accepted row is written as the marker that I chose.
12. A load that chooses no marker gives the same answers as before there was a choice, and is as fast.
13. White space in a value reaches the database unchanged, whatever I put in `also_quoted`.
14. Text and bytes that I make are checked, counted, quoted and rejected exactly as those that I
    already hold, and a value doesn't copy what I already hold.

## Other rules
- The caller can change the quoting rules of each container. Of the row around them, only the marker
  for a missing column can change.
- A column of any type whose text is just the marker gets an escape, to keep rule 2. Its first
  character is written in octal if it's ASCII, and otherwise after a backslash.
- Empty text has to fit its column's type and demand before it's rejected over an empty marker.
- The marker is checked before the columns are, and even if no column can be missing.
- A value is never converted: an `:int` in a float64, numeric or text column is a mistyped field.
- An array has the dimensions that its type declares, six at most. An empty list fits any of them.
- A missing row of a two-dimensional array makes it ragged. A missing element doesn't.
- Dates and timestamps have to be in the years 1 to 9999. Timestamps are written in UTC.
- A range of int32 or int64 can't end by including the type's largest value, or start by excluding
  it, since PostgreSQL would add 1 to it. It can if that leaves it empty, as in `(max,max]`.
- Equal bounds are accepted, and NaN is above every other float, as in PostgreSQL.
- A rejection names only the first problem in its row, and never repeats the value. A row is
  `:too_large` as soon as it's known to pass the limit, so a wrong value after that isn't found.
- Only the quoting rules of containers that the columns use are checked. If one's rules are ambiguous
  and its `also_quoted` isn't ASCII either, the error is the one about ASCII.
- A container's marks all have to differ, except that the escape may be the quote. So ranges can't be
  written as `]1,2[`.
- A word for a missing element or an empty range is ambiguous if it has a character that needs
  quotes, as the space in `NOT SET` does. A mark may be white space.
- There may be no columns, and then each row is an empty line. No chunk is ever empty.
- A value has to fit its plain type before its demand is looked at. So an `:int` in a uuid column is
  a mistyped field ("expected text"), and a NUL in an enum's value is `:nul_in_text`.
- A number that's too large and would also be rounded is reported as too large. That goes by the
  digits as given, so 999.995 for `numeric(5,2)` is reported as rounded.
- A missing bound is `:missing_bound`, and a missing inner row is `:ragged_array`, required or not.
- A JSON number's length includes its signs, point and exponent. Its exponent is the one that's
  written, so `1e0001000` is accepted and `0e1001` isn't. A byte order mark isn't white space.
- JSON has no size limit of its own. `max_row_bytes` is the way to set one.
