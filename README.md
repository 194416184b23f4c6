# bulkload

A Stet package that writes typed rows as the text that PostgreSQL's `COPY … FROM STDIN` reads. Arrays,
records and ranges can be nested in each other, and each level gets its own quotes and escapes. You
get back chunks of whole rows, a map from line numbers to your records, and the reason for each
record that was left out.

Add it to your project with `stet add PATH/TO/THIS/FOLDER local/bulkload`.

```stet file=load_posts.stet
import local/bulkload { Field, Value, value }

data Post { id: Int, tags: List<Text?> }

const columns: List<Field> = [
  Field { name: "id", type: :int32 },
  Field { name: "tags", type: :array(:text) },
]

fn post_values(post: Post) -> List<Value> { [value(post.id), value(post.tags)] }

fn main() {
  posts = [Post { id: 1 << 40, tags: [] }, Post { id: 7, tags: [none, "", "NULL", `a"b`] }]
  load = bulkload.write(columns, posts, post_values)

  // Logs "record 0, at id: the value is outside its type's range".
  for rejection in load.rejections { Log.line("{rejection}") }

  // Send these after COPY posts FROM STDIN (ENCODING 'UTF8').
  // Prints 7, a tab, and {NULL,"","NULL","a\\"b"}
  for chunk in load.chunks { Stdout.write(chunk.bytes) }

  // Logs "line 1 is post 7".
  if load.lines.source_of(1) is some(source) { Log.line("line 1 is post {posts[source].id}") }
}
```

demo/main.stet is a longer example, with records and ranges inside an array.

## Chunks and line numbers
The chunks are UTF-8, and have no `COPY` command or end marker. **Name the encoding in your command,**
as in `COPY posts FROM STDIN (ENCODING 'UTF8')`. Otherwise PostgreSQL uses the connection's, and if
that's another one, it can garble text or end the load early, with no error.

If you send all the chunks as one `COPY`, look up a line in `load.lines`. If you send each as its
own, use `chunk.lines`. Lines count from 1, and records from 0, with the rejected ones included.

## Streaming
For more rows than fit in memory, use a `Writer`, which holds one chunk at a time. You have to end it
on every path, by `finish` or `abandon`, and can't use it afterwards. Each chunk comes in a
`Handover`, and you have to call `take_chunk` on each of those, which gives the chunk or none.
Otherwise `stet check` refuses your program.

```stet file=stream_posts.stet
import io
import local/bulkload { Field, Finished, Value, Writer, value }

data Post { id: Int, tags: List<Text?> }

const columns: List<Field> = [
  Field { name: "id", type: :int32 },
  Field { name: "tags", type: :array(:text) },
]

fn post_values(post: Post) -> List<Value> { [value(post.id), value(post.tags)] }

fn print_posts(posts: [Post]) {
  var writer = Writer.new(columns)
  for post in posts {
    added = writer.add(post_values(post)) catch rejection {
      Log.line("{rejection}")
      continue
    }

    if added.take_chunk() is some(chunk) {
      io.write_stdout(chunk.bytes) catch e {
        abandoned = writer.abandon()
        Log.line("couldn't send a chunk, and threw away {abandoned.discarded_rows} more row(s)")
        fail e
      }
    }
  }

  Finished { last_chunk, lines, record_count } = writer.finish()
  if last_chunk.take_chunk() is some(chunk) { io.write_stdout(chunk.bytes) }
  Log.line("sent {lines.line_count} of {record_count} posts")
}

// Logs "sent 100000 of 100000 posts".
fn main() { print_posts(List.filled_by(100_000, id => Post { id, tags: ["a", "b c"] })) }
```

| Call | When | It returns |
|-|-|-|
| `add` | for each record | a `Handover` of the chunk that had no room for this row, or of none |
| `finish` | after the last record | `last_chunk`, a `Handover` of the rows that were waiting, or of none; the whole load's `lines`; and `record_count`, which includes the rejected records |
| `abandon` | when the load has failed | `discarded_rows`, the number of waiting rows that it threw away; and `lines` as it stood, with those rows as its last lines |
| `flush` | to get the waiting rows early | a `Handover` of their chunk, or of none. It doesn't end the `Writer`. |

**The check stops at `take_chunk`.** What that returns is an ordinary value, and sending it is up to
you. So `_ = added.take_chunk()` passes, and throws the rows away. `discarded_rows` counts no chunk
that's been handed over, whether or not you've taken it yet.

A panic skips both endings, so the waiting rows are lost, and so are those in a `Handover`. A web page
can't hold a `Writer` or a `Handover` across an `await`, but it can use `write`.

Until it ends, `writer.lines` maps the whole load so far. test/large_load.stet wrote 10 million nested
rows (1.4 GB) this way in 16 seconds and 2 MB of memory, counting the time to make and check them.

## Types and values
| Type | Value | Or convert with |
|-|-|-|
| any | `:missing` | `value(x)`, of an optional that's none |
| `:text`, also for inet, interval and other types that aren't here | `:text(s)` | `value(s)` |
| `:text_separated_by(';')`, for a type such as box whose arrays have their own separator | `:text(s)` | `value(s)` |
| `:boolean` | `:boolean(b)` | `value(b)` |
| `:int16`, `:int32`, `:int64` | `:int(n)` | `value(n)` |
| `:float64` | `:float(x)` | `value(x)` |
| `:numeric` | `:decimal(1250, 2)` for 12.50 | `decimal(amount)`, of a Decimal |
| `:bytes` | `:bytes(b)` | |
| `:date`, `:timestamp` | `:date(d)`, `:timestamp(moment)` | `value(d)`, `value(moment)` |
| `:array(T)`, and `:array(:array(T))` for two dimensions | `:array(items)` | `value(list)` |
| `:record(fields)` | `:record(values)` | `value(x)`, once your type meets `ToValue` |
| `:range(T)` | `:empty_range`, or `:range(lower, upper)` of `:inclusive(v)`, `:exclusive(v)` or `:unbounded` | |

A row is rejected for a value of the wrong type, a wrong number of fields, a ragged array, an array
of empty arrays, a number or date outside its type, a NUL in text, a range bound that's `:missing`,
bounds in the wrong order, its size, a demand that it doesn't meet, or a column of empty text when
`missing_marker` is empty.

### Text and bytes that you make
`:text`, `:bytes` and `value` borrow what you give them, so they copy nothing, and a function can't
return one that borrows text which it has just made. Use `:made_text(s)` or `:made_bytes(b)` for that,
in `values_of` or in your type's `to_value`. They own what they hold, can stand wherever `:text` or
`:bytes` can, and are treated just the same.

```stet file=made_json.stet
import json { Json }
import local/bulkload { Field, Value, value }

data Post { id: Int, tags: List<Text?> }

Post is Json

const columns: List<Field> = [
  Field { name: "id", type: :int32 },
  Field { name: "body", type: :json },
]

fn post_values(post: Post) -> List<Value> { [value(post.id), :made_text(json.encode(post))] }

fn main() {
  load = bulkload.write(columns, [Post { id: 7, tags: ["a", none] }], post_values)
  for rejection in load.rejections { Log.line("{rejection}") }

  // Prints 7, a tab, and {"id":7,"tags":["a",null]}
  for chunk in load.chunks { Stdout.write(chunk.bytes) }
}
```

For a list, make each element, as in `:array(ids.map(id => :made_text("row {id}")))`. A helper of
yours that puts such a value inside another has to `take` it.

## Demands
Six more types say what your table would refuse or alter. They can stand wherever a type can, at any
depth. They only decide whether a row is accepted, and it's written as it would be without them.

```stet file=demands.stet
// create type status as enum ('new', 'paid', 'sent');
// create type item as (sku varchar(12), price numeric(5,2));
// create table orders (id uuid not null, status status not null, items item[], extra jsonb);
import local/bulkload { Field, Value, value }

const item_fields: List<Field> = [
  Field { name: "sku", type: :limited_text(12) },
  Field { name: "price", type: :limited_numeric(5, 2) },
]

const columns: List<Field> = [
  Field { name: "id", type: :required(:uuid) },
  Field { name: "status", type: :required(:enum(["new", "paid", "sent"])) },
  Field { name: "items", type: :array(:record(item_fields)) },
  Field { name: "extra", type: :json },
]

fn order_values(mills: Int) -> List<Value> {
  item = Value.record([value("AB-1042"), :decimal(mills, 3)])
  [value("a0eebc999c0b4ef8bb6d6bb9bd380a11"), value("paid"), :array([item]), value("[1]")]
}

fn main() {
  load = bulkload.write(columns, [1005, 1500], order_values)

  // Logs "record 0, at items[0].price: the number would be rounded to 2 digits after the point".
  for rejection in load.rejections { Log.line("{rejection}") }
  for chunk in load.chunks { Stdout.write(chunk.bytes) }
}
```

| Type | It takes | Or else `rejection.problem` is |
|-|-|-|
| `:required(T)` | any value of T but `:missing` | `:missing_required` |
| `:limited_text(n)` | text of at most n code points, spaces included | `:text_too_long(n)` |
| `:limited_numeric(p, s)` | a decimal that needs at most p − s digits before the point, and s after it | `:number_too_large(p - s)` or `:would_be_rounded(s)` |
| `:enum(labels)` | text that equals a label exactly | `:unknown_label` |
| `:uuid` | text of 32 hex digits in either case, with no hyphens or grouped 8-4-4-4-12 | `:invalid_uuid` |
| `:json`, for json or jsonb | text that's exactly one JSON value, by RFC 8259 | `:invalid_json(why)`, of a `JsonProblem` |

- `:required` is about that one place. A required array or record may be empty or have missing parts,
  and a required field asks nothing of a record that's missing. On a range's bound or an array's inner
  row, it changes nothing.
- Leading zeros, and zeros that end a fraction, don't count as digits.
- JSON may repeat a key, and its `null` isn't missing. It can't have the escape `\u0000`, an escaped
  surrogate outside a pair, more than 1,000 levels of arrays and objects, or a number that's over
  1,000 characters long or has an exponent beyond ±1,000.
- A range's bounds have to be in the order of an enum's labels, or of a uuid's 128-bit value.
- You get a `SetupError` before any row is written unless n is at least 1, p is from 1 to 1,000 and s
  is from 0 to p, and an enum has labels that all differ and have no NUL.

## What the database can still refuse
The database can still refuse a row, and **then that whole `COPY` fails.** The line map leads from its
message to your record. The package doesn't check:
- that your declarations match your table, such as an enum's labels and their order
- your other constraints, such as `UNIQUE`, `CHECK` and foreign keys, or the syntax of a type that you
  pass as plain `:text`
- the order of bounds that are plain or limited text, JSON, arrays, records or ranges
- text in a database whose own encoding isn't UTF-8, which may lack a character or count in bytes
- the size that a value takes once it's stored. PostgreSQL allows 1 GiB, and 134,217,727 elements in
  an array. A line that's well within the default `max_row_bytes` can exceed those, so lower it if
  your arrays could be that long.
- the size of a JSON value, which has no limit of its own, so use `max_row_bytes` to set one. `jsonb`
  allows only 256 MiB as stored, and short values reach its limits much sooner: PostgreSQL 15 loaded
  an array of 16,777,216 zeros, which is 34 MB, and refused one with a zero more.

`jsonb` also keeps only the last of a repeated key, and drops white space.

## Options
`write` and `Writer.new` take an `Options` as their last argument.

| Field | Default | |
|-|-|-|
| `max_chunk_bytes` | 1 MiB | A row that's longer gets a chunk of its own. |
| `max_row_bytes` | 10^9 | A longer row is rejected. Each level of nesting can double a value's size. However wide or deep a row is, its buffers hold at most six times this limit, plus about 500 bytes. Lower it for Wasm. |
| `rules` | `postgres` | The `Quoting` of arrays, records and ranges: brackets, separator, quote, escape, the word for a missing element, and other characters that need quotes. |
| `missing_marker` | `\N` | What's written for a missing column. See below. |

**As Wasm, lower `max_row_bytes` to 100,000,000.** The default is more than Wasm's memory can serve,
so a huge row can stop your program with "ran out of memory" before it's rejected. That figure has
been tried there on deep, wide and long rows, both within it and over it: up to 40 levels, 1,000
columns, a million elements, or one value that fills the row. The same trial ran out of memory at
300,000,000. Go lower still if your program holds much else, or its host limits its memory. `write`
keeps all of a load's chunks, so stream a large load.

To change a rule, write `Rules { ..postgres, array: Quoting { ..postgres.array, separator: '|' } }`.
Rules that would be ambiguous fail with a `SetupError` before any row is written. Nothing checks that
they're your database's rules.

An element, a field or a bound is always quoted if it has white space: a space, a tab, a line feed, a
carriage return, a vertical tab or a form feed. `also_quoted` only adds to those, and is empty by
default. It takes only ASCII. Any other character fails the setup with `:non_ascii_also_quoted`, if
your columns use that kind of container.

### The marker for a missing column
Set `missing_marker` to the `NULL` of your `COPY` command. Nothing checks that they match.

| Your command | Your options |
|-|-|
| `COPY people FROM STDIN (ENCODING 'UTF8')` | none, or ``Options { missing_marker: `\N` }`` |
| `COPY people FROM STDIN (ENCODING 'UTF8', NULL 'NULL')` | `Options { missing_marker: "NULL" }` |
| `COPY people FROM STDIN (ENCODING 'UTF8', NULL '')` | `Options { missing_marker: "" }` |

```stet file=null_marker.stet
// COPY people FROM STDIN (ENCODING 'UTF8', NULL 'NULL')
import local/bulkload { Field, Options, value }

const columns: List<Field> = [Field { name: "name", type: :text }]

fn main() {
  names: List<Text?> = ["Ann", none, "NULL"]
  load = bulkload.write(columns, names, name => [value(name)], Options { missing_marker: "NULL" })
  for rejection in load.rejections { Log.line("{rejection}") }

  // Prints the lines Ann, NULL and \116ULL. The database reads the last as the word NULL.
  for chunk in load.chunks { Stdout.write(chunk.bytes) }
}
```

- Any marker but `\N` is refused with `:invalid_missing_marker`, before any row is written, if it has
  a backslash, a tab, a line feed, a carriage return or a NUL.
- It's written as you gave it, and counts toward the limits on a row and a chunk. It's only for whole
  columns: inside an array, a record or a range, `rules` says what's written.
- A column of any type whose text is just the marker has its first character escaped, so that it
  isn't read as missing. That adds at most three bytes, which count too.
- **With the empty marker, a row is rejected if a column is empty text,** as `:would_be_missing`.
  `NULL ''` leaves no way to write that. If you want it loaded as missing, pass `:missing`. Empty text
  inside a container is quoted as usual.

## What's proved
These hold for any columns, quoting rules and marker that the setup accepts.

Which rows are accepted:
- A row is accepted exactly if its values fit the columns, its line is within `max_row_bytes`, and it
  has no column of empty text when the marker is empty. So a mistyped field or a ragged array is
  always rejected, at any depth.
- To fit, a value has to meet each demand on it, at any depth. A range of enum labels or uuids also
  has to have its bounds in order.
- Giving text or bytes as `:made_text` or `:made_bytes`, at any depth, changes neither whether a row
  is accepted nor its line.
- The setup fails if a text limit, a numeric's digits, an enum's labels or the marker breaks the rules
  given above.

What's written:
- An accepted row reads back as the values that you gave: the same arrays, records and bounds, with
  each scalar's text unchanged. A missing value, an empty string and the word NULL stay apart at
  every depth. Inside a container, a value's white space is always between quotes, whatever is in
  `also_quoted`.
- An accepted row is exactly one line, with one field for each column. Nothing in a value is read as
  the end of its field, its row or the load.
- Each missing column is written as your marker, and no other column is.
- Demands don't change an accepted row's line, by even a byte.
- The buffers that a row is written in hold at most six times `max_row_bytes`, plus 503 bytes,
  whether it's accepted or not.

What you get back:
- `write`'s chunks hold the lines of the accepted records, once each and in order, and nothing else.
  Each other record has exactly one rejection. No chunk is empty, or over `max_chunk_bytes` unless
  it's a single row.
- A `Writer` that's finished has returned each accepted row in exactly one chunk, in order. One that's
  abandoned has returned all but the last `discarded_rows`. It starts a new chunk only when the next
  row doesn't fit, or you call `flush`.
- A rejected row leaves nothing in the chunks or the line maps, and its rejection has its record's
  position.
- Each line leads back to its record, in its chunk's map and in the whole load's. That's still so
  after a `Writer` has ended, and `finish` counts every record.

### Where the proofs stop
- **They're about a model of the database, and not PostgreSQL itself.** The model reads with the
  quoting rules and the marker that you give, and converts no encoding. So if those don't match your
  database and your `COPY` command, a value can be misread with no error. The model stops at a
  scalar's text, and doesn't parse it. It's in spec/reading.stet, row.stet, quoting.stet and
  copy_text.stet.
- **An accepted row can still fail the whole `COPY`.** See "What the database can still refuse". What
  fits is this package's own definition, in spec/nesting.stet, scalars.stet, ranges.stet, demands.stet,
  uuids.stet and spec/json_grammar.stet.
- **They cover returning a chunk, and not sending it.** If you take a chunk and don't send it, its
  rows are lost, though `lines` still counts them.
- The text of a float, a date or a timestamp is whatever Stet's library prints.
- `write`'s loop over your records is proved only for the demo's record type and `values_of`, which
  has no effects. What it does with each row's values is proved for any rows.
- The limit on buffers counts the bytes in use after each value and row. It leaves out their spare
  capacity, your own values and options, the chunks, the line maps, the rejections, and the list of up
  to 1,000 open brackets in a JSON value.
- It isn't proved that a call never panics. Indexes and arithmetic that aren't proved safe are checked
  at run time, and so is the stack, whose depth follows that of your column types.

## What's only tested
- That the `postgres` rules are the ones that PostgreSQL's manual gives.
- That a scalar's text parses to the same value, and that chunks are UTF-8 with no NUL. Generated
  rows, with every type of scalar and under generated quoting rules and markers, are compared with an
  independent reader and a separate statement of what fits.
- That made text and bytes get the same rejection as borrowed ones.
- That the proofs' JSON and uuids are what another parser takes them to be. Generated texts are
  compared with Stet's own parsers.
- A rejection's path, problem and message, which `SetupError` you get, that sound rules, types and
  markers get none, that the default marker is `\N`, that `write` fills its chunks as a `Writer` does,
  and the conversions by `value` and `decimal`.
- That `stet check` refuses a caller who doesn't end a `Writer`, uses it afterwards, or doesn't take a
  chunk. That's the language's rule for those types. test/callers.stet tries it on the streaming
  example above, and test/dropped_chunks.stet on each call that returns a chunk.
- The real memory that it takes to reject a row. test/row_memory.stet allows ten times the limit, for
  wide rows, long values, long arrays, JSON and a long marker. test/wasm_rows.stet tries the limit
  that's given for Wasm.

The tests need no database. As a one-time check, some 23,000 generated rows of 900 random types were
tried on PostgreSQL 15. Each row that loaded matched the same value built in SQL, and each that the
package rejected was refused there too. The only others were ranges whose bounds were text or
containers, in the wrong order. That was before the demands and `missing_marker` were added, and those
haven't been tried on a database. The escapes for text that's spelled like the marker follow the
format as PostgreSQL documents it.
