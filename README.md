# bulkload

A Stet package that writes typed rows as the text that PostgreSQL's `COPY … FROM STDIN` reads. Arrays,
records and ranges can be nested in each other, and each level gets its own quotes and escapes. You
get back chunks of whole rows, a map from line numbers to your records, and the reason for each
record that was left out.

Add it to your project with `stet add PATH/TO/THIS/FOLDER local/bulkload`.

```stet
import local/bulkload { Field, Value, value }

data Post { id: Int, tags: List<Text?> }

const columns: List<Field> = [
  Field { name: "id", type: :int32 },
  Field { name: "tags", type: :array(:text) },
]

fn post_values(post: Post) -> List<Value> { [value(post.id), value(post.tags)] }

fn main() {
  posts = [Post { id: 1 << 40, tags: [] }, Post { id: 7, tags: [none, "", "NULL", `a"b`] }]
  load = bulkload.write(columns, posts, post_values)

  // Logs "record 0, at id: the value is outside its type's range".
  for rejection in load.rejections { Log.line("{rejection}") }

  // Prints 7, a tab, and {NULL,"","NULL","a\\"b"}
  for chunk in load.chunks { Stdout.write(chunk.bytes) }

  // The database's "line 1" is posts[1].
  if load.lines.source_of(1) is some(source) { Log.line("line 1 is post {posts[source].id}") }
}
```

demo/main.stet is a longer example, with records and ranges inside an array.

## Chunks and line numbers
The chunks are UTF-8, and have no `COPY` command or end marker. If you send them all as one `COPY`,
look up a line in `load.lines`. If you send each as its own, use `chunk.lines`. Lines count from 1,
and records from 0, with the rejected ones included.

For more rows than fit in memory, use a `Writer`, which holds one chunk at a time:

```stet
fn print_posts(posts: [Post]) {
  var writer = bulkload.Writer.new(columns)
  for post in posts {
    full = writer.add(post_values(post)) catch rejection {
      Log.line("{rejection}")
      continue
    }

    if full is some(chunk) { Stdout.write(chunk.bytes) }
  }

  // Without this, the last rows are never written.
  if writer.flush() is some(chunk) { Stdout.write(chunk.bytes) }
}
```

`writer.lines` maps the whole load so far. test/large_load.stet wrote 10 million nested rows (1.4 GB)
this way in 16 seconds and 2 MB of memory, counting the time to make and check them.

## Types and values
| Type | Value | Or convert with |
|-|-|-|
| any | `:missing` | `value(x)`, of an optional that's none |
| `:text`, also for uuid, json, enums and so on | `:text(s)` | `value(s)` |
| `:text_separated_by(';')`, for a type such as box whose arrays have their own separator | `:text(s)` | `value(s)` |
| `:boolean` | `:boolean(b)` | `value(b)` |
| `:int16`, `:int32`, `:int64` | `:int(n)` | `value(n)` |
| `:float64` | `:float(x)` | `value(x)` |
| `:numeric` | `:decimal(1250, 2)` for 12.50 | `decimal(amount)`, of a Decimal |
| `:bytes` | `:bytes(b)` | |
| `:date`, `:timestamp` | `:date(d)`, `:timestamp(moment)` | `value(d)`, `value(moment)` |
| `:array(T)`, and `:array(:array(T))` for two dimensions | `:array(items)` | `value(list)` |
| `:record(fields)` | `:record(values)` | `value(x)`, once your type meets `ToValue` |
| `:range(T)` | `:empty_range`, or `:range(lower, upper)` of `:inclusive(v)`, `:exclusive(v)` or `:unbounded` | |

A row is rejected for a value of the wrong type, a wrong number of fields, a ragged array, an array
of empty arrays, a number or date outside its type, a NUL in text, a range bound that's `:missing`,
bounds in the wrong order, or its size.

The database can still refuse a row for what only it knows: its constraints, the syntax of a type
that you pass as text, and the order of bounds that are text or containers. The line map leads from
its message to your record.

## Options
`write` and `Writer.new` take an `Options` as their last argument.

| Field | Default | |
|-|-|-|
| `max_chunk_bytes` | 1 MiB | A row that's longer gets a chunk of its own. |
| `max_row_bytes` | 10^9 | A longer row is rejected. Each level of nesting can double a value's size, and a row can take a few times this limit in memory before it's rejected. |
| `rules` | `postgres` | The `Quoting` of arrays, records and ranges: brackets, separator, quote, escape, the word for a missing element, and other characters that need quotes. |

To change a rule, write `Rules { ..postgres, array: Quoting { ..postgres.array, separator: '|' } }`.
Rules that would be ambiguous fail with a `SetupError` before any row is written.

## What's proved
The proofs are against descriptions of a reader in copy_text.stet and quoting.stet.
- An accepted row is exactly one line, with one field for each column. No value can end its field,
  its row or the load.
- A field's escapes read back as the same text, and no text is written as the mark of a missing field.
- Under any rules that are accepted, one element of one container reads back as the same text, ends
  where it should, and is read as missing only if it was.
- When a `Writer` rejects a row, its output and line maps stay as they were. When it accepts one, it
  adds that whole line after the earlier ones, and both maps lead from the line to its record.
- A chunk ends with a whole line, and has as many lines as its map.
- `write` gives as many lines and rejections, together, as there are records.

## What's only tested
- That the levels add up to the right nested value, and that just the right rows are rejected.
  Generated types and values are compared with an independent reader and a plain statement of what
  fits, under PostgreSQL's rules and under very different ones.
- The text of numbers, dates and bytes, the checks on ranges, the refusal of ambiguous rules, and
  that `write` collects the chunks in order.

The tests need no database. As a one-time check, some 8,000 generated rows of 400 random types were
loaded into PostgreSQL 15, and each matched the same value built in SQL.
