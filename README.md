# bulkload

This Stet package loads your records into PostgreSQL, by writing them as the text that
`COPY … FROM STDIN` reads. Arrays, records and ranges can be nested in each other, and each level gets
its own quotes and escapes. You get back chunks of whole rows, a map from line numbers to your
records, and the reason for each record that was left out. Sending the chunks is up to you.

## Load a table
Make a project, and add the package to it.

```sh
stet new . tool empty
stet add PATH/TO/THIS/FOLDER local/bulkload
```

Save this as src/main.stet. It describes the columns, turns each record into values, and prints a
script for psql.

```stet file=load_posts.stet
import local/bulkload { Field, Value, value }

data Post { id: Int, tags: List<Text?> }

const columns: List<Field> = [
  Field { name: "id", type: :int32 },
  Field { name: "tags", type: :array(:text) },
]

fn post_values(post: Post) -> List<Value> { [value(post.id), value(post.tags)] }

fn main() {
  posts = [Post { id: 1 << 40, tags: [] }, Post { id: 7, tags: [none, "", "NULL", `a"b`] }]
  load = bulkload.write(columns, posts, post_values)

  // Logs "record 0, at id: the value is outside its type's range".
  for rejection in load.rejections { Log.line("{rejection}") }

  Console.print("BEGIN;")
  Console.print("CREATE TABLE posts (id integer, tags text[]);")
  Console.print("COPY posts FROM STDIN (ENCODING 'UTF8');")
  for chunk in load.chunks { Stdout.write(chunk.bytes) }
  Console.print(`\.`)
  Console.print("COMMIT;")

  // If the database complains about a line, this finds its record. Logs "line 1 is post 7".
  if load.lines.source_of(1) is some(source) { Log.line("line 1 is post {posts[source].id}") }
}
```

`stet run src/main.stet` prints this, with a tab after the 7.

```text file=load_posts.sql
BEGIN;
CREATE TABLE posts (id integer, tags text[]);
COPY posts FROM STDIN (ENCODING 'UTF8');
7	{NULL,"","NULL","a\\"b"}
\.
COMMIT;
```

Pipe it to your database.

```sh
stet run src/main.stet | psql -v ON_ERROR_STOP=1 YOUR_DATABASE
```

The table `posts` then has one row. Its tags are a missing value, empty text, the word NULL and `a"b`.
The other post was rejected, since its id is too large. demo/main.stet is a longer example.

Lines count from 1, and records from 0, with the rejected ones included. If you send each chunk as its
own `COPY`, look up its lines in `chunk.lines`.

## How data can be lost or changed
These give no error, so guard against each one.
- **Read the rejections.** A rejected record is left out, and the rest still load.
- **Name the encoding in your command,** as above. The chunks are UTF-8, and PostgreSQL otherwise uses
  the connection's encoding, which can garble text or end the load early.
- **Match `missing_marker` to your command's `NULL`, and `rules` to your database.** Nothing checks
  that they match, and otherwise a value can be misread. The defaults are PostgreSQL's.
- **The empty marker rejects a row with a column of empty text,** since `NULL ''` leaves no way to
  write that. To load it as missing, pass `:missing`.
- **Send each chunk that you take.** `_ = added.take_chunk()` passes the check and throws the rows
  away, though `lines` still counts them.
- **A panic loses the rows that are waiting** in a `Writer` or a `Handover`.
- **Declare your columns' limits as [demands](#demands),** or the database may round a number or cut
  the spaces that end a text. `jsonb` always drops white space, and keeps the last of a repeated key.

**The database can still refuse a row, and then that whole `COPY` fails.** The package doesn't check:
- that your declarations match your table, such as an enum's labels and their order
- constraints such as `UNIQUE`, `CHECK` and foreign keys, or the syntax of a type passed as `:text`
- the order of bounds that are plain or limited text, JSON, arrays, records or ranges
- text for a database that isn't in UTF-8, which may lack a character or count in bytes
- a value's size once it's stored, so lower `max_row_bytes` if yours could be huge. PostgreSQL allows
  1 GiB, 134,217,727 elements in an array, and 256 MiB of `jsonb`. Version 15 refused a JSON array of
  16,777,217 zeros, which is only 34 MB of text.

**As Wasm, lower `max_row_bytes` to 100,000,000.** At the default, a huge row can use up the memory
before it's rejected. Go lower still if your program holds much else, or its host limits its memory.

## Stream a large load
`write` keeps all of a load's chunks, while a `Writer` holds one at a time. `stet check` refuses your
program unless you end each `Writer` on every path, don't use it afterwards, and call `take_chunk` on
each `Handover` that it returns. That call gives a chunk or none.

```stet file=stream_posts.stet
import io
import local/bulkload { Field, Finished, Value, Writer, value }

data Post { id: Int, tags: List<Text?> }

const columns: List<Field> = [
  Field { name: "id", type: :int32 },
  Field { name: "tags", type: :array(:text) },
]

fn post_values(post: Post) -> List<Value> { [value(post.id), value(post.tags)] }

fn print_posts(posts: [Post]) {
  var writer = Writer.new(columns)
  for post in posts {
    added = writer.add(post_values(post)) catch rejection {
      Log.line("{rejection}")
      continue
    }

    if added.take_chunk() is some(chunk) {
      io.write_stdout(chunk.bytes) catch e {
        abandoned = writer.abandon()
        Log.line("couldn't send a chunk, and threw away {abandoned.discarded_rows} more row(s)")
        fail e
      }
    }
  }

  Finished { last_chunk, lines, record_count } = writer.finish()
  if last_chunk.take_chunk() is some(chunk) { io.write_stdout(chunk.bytes) }
  Log.line("sent {lines.line_count} of {record_count} posts")
}

// Logs "sent 100000 of 100000 posts".
fn main() { print_posts(List.filled_by(100_000, id => Post { id, tags: ["a", "b c"] })) }
```

- `add` hands over the chunk that had no room for this row, if any.
- `flush` hands over the waiting rows early, and doesn't end the `Writer`.
- `finish` ends a load, and hands over its last rows. Its `record_count` includes rejected records.
- `abandon` ends a failed load, and throws the waiting rows away. They're the last `discarded_rows` of
  its `lines`. That counts no chunk that's been handed over, even one that you haven't taken yet.

Until it ends, `writer.lines` maps the load so far. A web page can't hold a `Writer` or a `Handover`
across an `await`, but it can use `write`.

## Types and values
| Type | Value | Or convert with |
|-|-|-|
| any | `:missing` | `value(x)`, of an optional that's none |
| `:text`, also for inet, interval and other types that aren't here | `:text(s)` | `value(s)` |
| `:text_separated_by(';')`, for a type such as box whose arrays have their own separator | `:text(s)` | `value(s)` |
| `:boolean` | `:boolean(b)` | `value(b)` |
| `:int16`, `:int32`, `:int64` | `:int(n)` | `value(n)` |
| `:float64` | `:float(x)` | `value(x)` |
| `:numeric` | `:decimal(1250, 2)` for 12.50 | `decimal(amount)`, of a Decimal |
| `:bytes` | `:bytes(b)` | |
| `:date`, `:timestamp` | `:date(d)`, `:timestamp(moment)` | `value(d)`, `value(moment)` |
| `:array(T)`, and `:array(:array(T))` for two dimensions | `:array(items)` | `value(list)` |
| `:record(fields)` | `:record(values)` | `value(x)`, once your type meets `ToValue` |
| `:range(T)` | `:empty_range`, or `:range(lower, upper)` of `:inclusive(v)`, `:exclusive(v)` or `:unbounded` | |

A row is rejected for a value of the wrong type, a wrong number of fields, a ragged array, an array
of empty arrays, a number or date outside its type, a NUL in text, a range bound that's `:missing`,
bounds in the wrong order, its size, or a demand that it doesn't meet.

`:text`, `:bytes` and `value` borrow what you give them. To return text or bytes that you've just made,
use `:made_text(s)` or `:made_bytes(b)`, which own what they hold and are otherwise the same. A helper
of yours that puts such a value inside another has to `take` it.

```stet file=made_json.stet
import json { Json }
import local/bulkload { Field, Value, value }

data Post { id: Int, tags: List<Text?> }

Post is Json

const columns: List<Field> = [
  Field { name: "id", type: :int32 },
  Field { name: "body", type: :json },
]

fn post_values(post: Post) -> List<Value> { [value(post.id), :made_text(json.encode(post))] }

fn main() {
  load = bulkload.write(columns, [Post { id: 7, tags: ["a", none] }], post_values)
  for rejection in load.rejections { Log.line("{rejection}") }

  // Prints 7, a tab, and {"id":7,"tags":["a",null]}
  for chunk in load.chunks { Stdout.write(chunk.bytes) }
}
```

### Demands
Six more types say what your table would refuse or alter. They can stand at any depth, and only
decide whether a row is accepted.

| Type | It takes | Or else `rejection.problem` is |
|-|-|-|
| `:required(T)` | any value of T but `:missing` | `:missing_required` |
| `:limited_text(n)` | text of at most n code points, spaces included | `:text_too_long(n)` |
| `:limited_numeric(p, s)` | a decimal that needs at most p − s digits before the point, and s after it | `:number_too_large(p - s)` or `:would_be_rounded(s)` |
| `:enum(labels)` | text that equals a label exactly | `:unknown_label` |
| `:uuid` | text of 32 hex digits in either case, with no hyphens or grouped 8-4-4-4-12 | `:invalid_uuid` |
| `:json`, for json or jsonb | text that's exactly one JSON value, by RFC 8259 | `:invalid_json(why)`, of a `JsonProblem` |

```stet file=demands.stet
// create type status as enum ('new', 'paid', 'sent');
// create type item as (sku varchar(12), price numeric(5,2));
// create table orders (id uuid not null, status status not null, items item[], extra jsonb);
import local/bulkload { Field, Value, value }

const item_fields: List<Field> = [
  Field { name: "sku", type: :limited_text(12) },
  Field { name: "price", type: :limited_numeric(5, 2) },
]

const columns: List<Field> = [
  Field { name: "id", type: :required(:uuid) },
  Field { name: "status", type: :required(:enum(["new", "paid", "sent"])) },
  Field { name: "items", type: :array(:record(item_fields)) },
  Field { name: "extra", type: :json },
]

fn order_values(mills: Int) -> List<Value> {
  item = Value.record([value("AB-1042"), :decimal(mills, 3)])
  [value("a0eebc999c0b4ef8bb6d6bb9bd380a11"), value("paid"), :array([item]), value("[1]")]
}

fn main() {
  load = bulkload.write(columns, [1005, 1500], order_values)

  // Logs "record 0, at items[0].price: the number would be rounded to 2 digits after the point".
  for rejection in load.rejections { Log.line("{rejection}") }
  for chunk in load.chunks { Stdout.write(chunk.bytes) }
}
```

- `:required` is about that one place. A required array or record may be empty or have missing parts,
  and a required field asks nothing of a record that's missing. On a range's bound or an array's inner
  row, it changes nothing.
- Leading zeros, and zeros that end a fraction, don't count as digits.
- JSON may repeat a key, and its `null` isn't missing. It can't have the escape `\u0000`, an escaped
  surrogate outside a pair, more than 1,000 levels, or a number that's over 1,000 characters long or
  has an exponent beyond ±1,000. Only `max_row_bytes` limits its size.
- A range's bounds have to be in the order of an enum's labels, or of a uuid's 128-bit value.
- n has to be at least 1, p from 1 to 1,000 and s from 0 to p. An enum needs labels, which all differ
  and have no NUL.

## Options
`write` and `Writer.new` take an `Options` as their last argument. A type or an option that can't work
fails with a `SetupError`, before any row is written.

| Field | Default | What it does |
|-|-|-|
| `max_chunk_bytes` | 1 MiB | A row that's longer gets a chunk of its own. |
| `max_row_bytes` | 10^9 | A longer row is rejected. Each level of nesting can double a value's size. |
| `rules` | `postgres` | It gives the `Quoting` of arrays, records and ranges. Ambiguous rules are refused. |
| `missing_marker` | `\N` | It's written for a missing column, and not inside a container. |

To change a rule, write `Rules { ..postgres, array: Quoting { ..postgres.array, separator: '|' } }`.
An element, a field or a bound is always quoted if it has a space, a tab, a line feed, a carriage
return, a vertical tab or a form feed. `also_quoted` adds to those, and takes only ASCII.

A marker other than `\N` can't have a backslash, a tab, a line feed, a carriage return or a NUL. A
column whose text is just the marker gets an escape, so that it isn't read as missing. Markers and
escapes count toward both limits.

```stet file=null_marker.stet
// COPY people FROM STDIN (ENCODING 'UTF8', NULL 'NULL')
import local/bulkload { Field, Options, value }

const columns: List<Field> = [Field { name: "name", type: :text }]

fn main() {
  names: List<Text?> = ["Ann", none, "NULL"]
  load = bulkload.write(columns, names, name => [value(name)], Options { missing_marker: "NULL" })
  for rejection in load.rejections { Log.line("{rejection}") }

  // Prints the lines Ann, NULL and \116ULL. The database reads the last as the word NULL.
  for chunk in load.chunks { Stdout.write(chunk.bytes) }
}
```

## What's proved
These hold for any columns and options that the setup accepts.
- A row is accepted exactly if its values fit the columns, its line is within `max_row_bytes`, and it
  has no column of empty text under an empty marker. So at any depth, a mistyped field, a ragged
  array, an unmet demand, or enum or uuid bounds in the wrong order, always reject their row.
- An accepted row reads back as the arrays, records and bounds that you gave, with each scalar's text
  unchanged. A missing value, an empty string and the word NULL stay apart at every depth. Inside a
  container, a value's white space is always between quotes.
- An accepted row is one line, with one field for each column. Nothing in a value ends its field, its
  row or the load. Each missing column is written as your marker, and no other column is.
- Demands don't change an accepted row's line. Making text or bytes, instead of borrowing them,
  changes neither its line nor whether it's accepted.
- `write`'s chunks hold the accepted records' lines, once each and in order, and nothing else. Each
  other record has exactly one rejection, with its position. No chunk is empty, or over
  `max_chunk_bytes` unless it's a single row.
- A finished `Writer` has returned each accepted row once and in order, and counted every record. An
  abandoned one has returned all but the last `discarded_rows`. It starts a new chunk only when the
  next row doesn't fit, or you call `flush`.
- Each line leads back to its record, in its chunk's map and the whole load's, even after a `Writer`
  has ended. A rejected row leaves nothing in the chunks or the maps.
- A row's buffers hold at most six times `max_row_bytes`, plus 503 bytes, even if it's rejected.

It's also proved that the setup fails if a text limit, a numeric's digits, an enum's labels or the
marker breaks the rules above.

### Where the proofs stop
- **They're about a model of the database, and not PostgreSQL itself.** The model reads with your
  rules and marker, converts no encoding, and doesn't parse a scalar's text. What fits is this
  package's own definition. The text of a float, a date or a timestamp is whatever Stet prints.
- They cover returning a chunk, and not sending it.
- `write`'s loop is proved only for the demo's record type and `values_of`, which has no effects. What
  it does with each row's values is proved for any rows.
- The limit on buffers counts the bytes in use after each value and row. It leaves out spare capacity,
  your values and options, the chunks, the maps, the rejections, and up to 1,000 open JSON brackets.
- It isn't proved that a call never panics. Some indexes and arithmetic are checked at run time, and
  so is the stack, whose depth follows that of your column types.

## What's only tested
- The `postgres` rules are those in PostgreSQL's manual, and the default marker is `\N`.
- A scalar's text parses to the same value, and chunks are UTF-8 with no NUL. Generated rows, under
  generated rules and markers, are compared with an independent reader and model.
- The proofs' JSON and uuids are what Stet's own parsers take them to be.
- A rejection has the right path, problem and message, whether its text is made or borrowed.
- You get the right `SetupError`, and none for sound types and options.
- `write` fills its chunks as a `Writer` does, and `value` and `decimal` convert correctly.
- `stet check` refuses a caller who misuses a `Writer` or overlooks a chunk.
- Rejecting a huge row takes under ten times `max_row_bytes` of real memory. The figure for Wasm holds
  for 40 levels, 1,000 columns, a million elements, or one value that fills the row. The same rows ran
  out of memory at 300,000,000.
- The examples above print what they say. No test pipes them to psql, since none needs a database.

Generated rows have twice been loaded into PostgreSQL 15 by hand, and each that loaded matched the same
value built in SQL. The first trial had some 23,000 rows of 900 types. The database refused each row
that the package rejected, and otherwise only ranges of text or containers in the wrong order. The
second had 14,770 rows under the default quoting rules, with demands, markers and made text among them.

## Where things are
- The code that runs is at the top, and callers import bulkload.stet. A file's `spec` and `proof`
  functions are only for its claims. Those in row.stet, quoting.stet and copy_text.stet model the
  database, with spec/reading.stet.
- Nothing in spec/ runs. It says what fits and what's written, and holds the longer proofs.
- A module's tests are beside it. tests/ uses the package as a caller does, and tests/helpers/ has what
  the tests share. The scripts in test/ run these examples and the largest inputs.
- NOTES.md has the rules that must always hold, and the finer ones that aren't here.
