// Builds columns, record types and ranges. It isn't a .tests file, so the scripts can use it too.
import bulkload { Field, Type, Value }

// The columns of a table that has only one, named c.
pub fn one_column(declared: Type) -> List<Field> { [Field { name: "c", type: declared }] }

// The columns are named c0, c1 and so on.
pub fn columns_of(types: [Type]) -> List<Field> { numbered("c", types) }

// The fields are named f0, f1 and so on.
pub fn record_of(types: [Type]) -> Type { :record(numbered("f", types)) }

fn numbered(prefix: Str, types: [Type]) -> List<Field> {
  List.filled_by(types.size, i => Field { name: "{prefix}{i}", type: types[i] })
}

pub fn closed_range(take lower: Value, take upper: Value) -> Value {
  :range(:inclusive(lower), :inclusive(upper))
}

pub fn half_open_range(take lower: Value, take upper: Value) -> Value {
  :range(:inclusive(lower), :exclusive(upper))
}
