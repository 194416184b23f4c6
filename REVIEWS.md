# Reviews

## 2027-01-09, at a4e02f5
**No bug was found.**

### What was tried
All of it ran from a caller's project. None of it ran on PostgreSQL, which an earlier session found
won't start here.
- About a million generated rows natively, and 140,000 as JavaScript, with every type and demand
  nested up to five deep. Their text resembled NULL, `\N`, `\.`, brackets, quotes and the marker. A
  separate model of PostgreSQL's readers, written in Python for this review, agreed on which rows are
  accepted and read each one back as it was given.
- The same loads under markers such as `NULL`, `{}`, `t`, `0`, `∅` and the empty one, with chunk
  limits from 0 to 2^56, and with the row limit at a line's size and one byte under. `write` and a
  `Writer` gave the same chunks, rejections and line maps.
- The edges of integers, decimals, floats, dates, timestamps and JSON, and ranges with equal bounds.
- A line of exactly 10^9 bytes and one of a byte more, 100,000 columns, 200,000 labels, 10 million
  elements, and 10 million streamed records with every other one rejected. Time followed the size of
  the output. The slowest was 7 seconds, to reject a record nested 40 deep.

### Gaps for the owner to decide
README.md or NOTES.md names each of these. The first three can lose or change data with no error.
1. **A caller can finish a `Writer` and still lose its last rows.** In README.md's streaming example,
   replace the three lines from `Finished { … }` on with `finished = writer.finish()` and
   `Log.line("sent {finished.lines.line_count} of {finished.record_count} posts")`. `stet check` passes
   with no warning. The program prints 66,230 rows, logs "sent 100000 of 100000 posts" and exits with
   0. `_ = writer.finish()` and `Finished { lines, record_count, .. }` lose the same rows. The warning
   only comes if `last_chunk` is named and then not used. Should these be refused too?
2. **Replacing `also_quoted` drops the quotes around white space.** With `also_quoted: "|"` in the
   array's rules, the element `" NULL"` is written as `{ NULL}`, which PostgreSQL reads as missing.
   Should white space always be quoted?
3. **Nothing ties the chunks to the `COPY` command.** A missing column is written as `\N` unless the
   caller sets the marker, so a job with `NULL 'NULL'` that forgets to still loads the letter N. The
   encoding has to be named by hand too. Should the package supply the command's options?
4. **Under the empty marker, a row with a column of empty text is rejected.** The `NULL ''` job loses
   each such row unless it reads the rejections. This is the open question in NOTES.md.
5. **The demands and the marker's escapes have never been loaded into PostgreSQL.** They agree with
   this review's model, but that isn't the database either.

The owner has already settled three more, and they behave as README.md says. Each is accepted, and
would fail the whole `COPY`: the text range `[z,a]`, an array of 134,217,728 booleans, and, for
`jsonb`, an array of 16,777,217 zeros.
