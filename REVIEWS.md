# Reviews

## 2027-01-09, at a4e02f5
**No bug was found.**

### What was tried
All of it ran from a caller's project. None of it ran on PostgreSQL, which an earlier session found
won't start here.
- About a million generated rows natively, and 140,000 as JavaScript, with every type and demand
  nested up to five deep. Their text resembled NULL, `\N`, `\.`, brackets, quotes and the marker. A
  separate model of PostgreSQL's readers, written in Python for this review, agreed on which rows are
  accepted and read each one back as it was given.
- The same loads under markers such as `NULL`, `{}`, `t`, `0`, `∅` and the empty one, with chunk
  limits from 0 to 2^56, and with the row limit at a line's size and one byte under. `write` and a
  `Writer` gave the same chunks, rejections and line maps.
- The edges of integers, decimals, floats, dates, timestamps and JSON, and ranges with equal bounds.
- A line of exactly 10^9 bytes and one of a byte more, 100,000 columns, 200,000 labels, 10 million
  elements, and 10 million streamed records with every other one rejected. Time followed the size of
  the output. The slowest was 7 seconds, to reject a record nested 40 deep.

### Gaps for the owner to decide
README.md or NOTES.md names each of these. The first three can lose or change data with no error.
1. **A caller can finish a `Writer` and still lose its last rows.** In README.md's streaming example,
   replace the three lines from `Finished { … }` on with `finished = writer.finish()` and
   `Log.line("sent {finished.lines.line_count} of {finished.record_count} posts")`. `stet check` passes
   with no warning. The program prints 66,230 rows, logs "sent 100000 of 100000 posts" and exits with
   0. `_ = writer.finish()` and `Finished { lines, record_count, .. }` lose the same rows. The warning
   only comes if `last_chunk` is named and then not used. Should these be refused too?
2. **Replacing `also_quoted` drops the quotes around white space.** With `also_quoted: "|"` in the
   array's rules, the element `" NULL"` is written as `{ NULL}`, which PostgreSQL reads as missing.
   Should white space always be quoted?
3. **Nothing ties the chunks to the `COPY` command.** A missing column is written as `\N` unless the
   caller sets the marker, so a job with `NULL 'NULL'` that forgets to still loads the letter N. The
   encoding has to be named by hand too. Should the package supply the command's options?
4. **Under the empty marker, a row with a column of empty text is rejected.** The `NULL ''` job loses
   each such row unless it reads the rejections. This is the open question in NOTES.md.
5. **The demands and the marker's escapes have never been loaded into PostgreSQL.** They agree with
   this review's model, but that isn't the database either.

The owner has already settled three more, and they behave as README.md says. Each is accepted, and
would fail the whole `COPY`: the text range `[z,a]`, an array of 134,217,728 booleans, and, for
`jsonb`, an array of 16,777,217 zeros.

## 2027-01-09, at f7e758d
**No bug was found.** This review looked where the one above didn't, and its five gaps still stand.

### What was tried
Again, none of it ran on PostgreSQL.
- 40 wrong ways to end or use a `Writer`, such as overwriting it, taking it apart, or losing it in a
  list, a map, a task or a failure. `stet check` refused each. It allows `_ = writer.add(…)`, which
  drops a full chunk, as in gap 1 above.
- Eight tasks that shared one `Writer`. No row was lost, and each line led back to its record.
- `value` and `decimal` on optionals, ranged types and extreme amounts, and a `values_of` that fails,
  keeps a count or calls `write` itself.
- About 40 cases checked by hand: other quoting rules (marks such as a tab, a line feed, a backslash
  or a digit), a type's own separator, byte order marks, the paths of deep rejections, setup errors.
- 14 large loads, such as ranges over 100,000 labels, a record of 100,000 fields, six dimensions and
  a flush after every row. Development, optimized, release, JavaScript and Wasm builds gave the same
  answers, and time followed size. The project's 110 tests pass as JavaScript and as Wasm too.
- README.md's examples and the demo, also with a full disk, where each exits with an error.

### Gaps for the owner to decide
None of these three loses or changes data without an error.
1. **As Wasm, the default `max_row_bytes` is too high to protect the program.** Put the text `a b` in
   records nested 29 deep, or 300 million backslashes in an array. Natively that row is rejected as
   too large, but as Wasm the program stops with "ran out of memory". With a limit of 500,000,000, a
   record 40 deep is rejected there too. It takes a line of around a gigabyte, so I didn't count it
   as a bug. Should the default be lower, or README.md say to lower it?
2. **`values_of` can't return text that it makes.** `post => [value(json.encode(post))]` doesn't
   compile (`borrow-escapes`), and nor does `id => [value("row {id}")]`. So to fill a JSON column, a
   caller of `write` has to make all the text first, or use a `Writer`. README.md doesn't say so.
3. **`also_quoted` only takes ASCII, which nothing tells the caller.** Adding a no-break space to the
   array's set fails with "the quoting rules for arrays are ambiguous", though more quotes can't make
   them so. Should it be accepted, or have an error of its own?

A column type nested 3,000 deep works natively, and runs out of stack as JavaScript or Wasm. README.md
names that limit, and no real table comes near it.
