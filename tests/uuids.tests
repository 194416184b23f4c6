import bulkload { Type }
import random
import ./helpers/model { fits }
import ./helpers/outcomes { outcome }
import ./helpers/reader { Span }
import ./helpers/samples
import ./helpers/shapes { closed_range }

const grouped = "A0EEBC99-9C0B-4EF8-BB6D-6BB9BD380A11"
const ungrouped = "a0eebc999c0b4ef8bb6d6bb9bd380a11"
const refusal = "c: a uuid has to be 32 hex digits, with no hyphens or grouped 8-4-4-4-12"

test "both forms are written as they're given, and a slip in either is rejected" {
  id = each(grouped, ungrouped)
  expect outcome(:uuid, :text(id)) == id
  for slip in ["{id[1..]}", "{id}0", "g{id[1..]}", "\{{id}}", "{id} ", "urn:uuid:{id}", ""] {
    expect outcome(:uuid, :text(slip)) == refusal
  }
}

test "hyphens have to be in just their four places" {
  id = each(
    "A0EEBC999-C0B-4EF8-BB6D-6BB9BD380A11",
    "A0EEBC99-9C0B-4EF8-BB6D6BB9BD380A11",
    "A0EEBC99-9C0B-4EF8-BB6D06BB9BD380A11",
    "A0EEBC99-9C0B-4EF8-BB6D-6BB9BD38",
  )

  expect outcome(:uuid, :text(id)) == refusal
}

test "bounds are ordered by their value, whatever their case and form" {
  ids = Type.range(:uuid)
  low = "a" + "0".repeat(31)
  high = "B0000000-0000-0000-0000-000000000000"
  expect outcome(ids, closed_range(:text(low), :text(high))) == "[{low},{high}]"
  expect outcome(ids, closed_range(:text(high), :text(low)))
    == "c: the lower bound is above the upper bound"
  expect outcome(ids, closed_range(:text(grouped), :text(ungrouped))) == "[{grouped},{ungrouped}]"
  expect outcome(ids, closed_range(:text(ungrouped), :text(grouped))) == "[{ungrouped},{grouped}]"
}

test "ranges of uuids are judged as by Stet's own parser" (seed: u32) {
  var rng = random.new(seed)
  for _ in 0..50 {
    low = samples.any_uuid(edit rng)
    high = samples.any_uuid(edit rng)
    span = Span {
      has_lower: true,
      lower: :leaf(:text(low)),
      upper: :leaf(:text(high)),
      has_upper: true,
    }

    is_accepted = outcome(:range(:uuid), closed_range(:text(low), :text(high))) == "[{low},{high}]"
    expect is_accepted == fits(:range(:uuid), :range(span))
  }
}
