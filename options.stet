// What a caller can choose about a load, and the defaults. setup.stet says which are refused.

import ./copy_text
import ./quoting { Quoting }

pub data Options {
  rules: Rules = postgres,
  // A chunk is only longer than this if it's a single row.
  max_chunk_bytes: Size = 1 << 20,
  // A longer row is rejected. PostgreSQL ends the load at a line of 1 GiB.
  max_row_bytes: Size = 1_000_000_000,
  // What's written for a missing column, which has to be the `NULL` of your `COPY` command. Unless
  // it's `\N`, it can't have a backslash, a tab, a line feed, a carriage return or a NUL.
  missing_marker: Text = copy_text.default_marker,
}

// The quoting rules for each kind of container.
pub data Rules { array: Quoting, record: Quoting, range: RangeQuoting }

pub data RangeQuoting {
  // Its brackets are for inclusive bounds, and its `missing` is written where there's no bound.
  bounds: Quoting,
  open_exclusive: Ascii,
  close_exclusive: Ascii,
  // What's written for the whole of an empty range.
  empty: Text,
}

pub const postgres = Rules {
  array: Quoting { open: '{', close: '}', doubles_quotes: false, missing: "NULL" },
  record: Quoting { open: '(', close: ')', doubles_quotes: true, missing: "" },
  range: RangeQuoting {
    bounds: Quoting { open: '[', close: ']', doubles_quotes: true, missing: "" },
    open_exclusive: '(',
    close_exclusive: ')',
    empty: "empty",
  },
}
