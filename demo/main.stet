// Prints a script that loads some delivery routes into PostgreSQL, and logs the one that can't be
// loaded. Pipe it to psql.
import bulkload { Field, ToValue, Value, value }

data Stop { address: Text, note: Text?, opens: Int, closes: Int }
data Route { id: Int, driver: Text?, stops: List<Stop>, minutes_between: List<List<Int>> }

const create_table = """
  create type stop as (address text, note text, hours int4range);
  create table routes (id bigint, driver text, stops stop[], minutes_between int[][]);
  """

const stop_fields: List<Field> = [
  Field { name: "address", type: :text },
  Field { name: "note", type: :text },
  Field { name: "hours", type: :range(:int32) },
]

const columns: List<Field> = [
  Field { name: "id", type: :int64 },
  Field { name: "driver", type: :text },
  Field { name: "stops", type: :array(:record(stop_fields)) },
  Field { name: "minutes_between", type: :array(:array(:int32)) },
]

Stop is ToValue {
  fn to_value(self) -> Value {
    hours = Value.range(:inclusive(value(@opens)), :exclusive(value(@closes)))
    :record([value(@address), value(@note), hours])
  }
}

fn route_values(route: Route) -> List<Value> {
  [value(route.id), value(route.driver), value(route.stops), value(route.minutes_between)]
}

fn main() {
  mill = Stop { address: "Mill", note: none, opens: 9, closes: 17 }
  inn = Stop { address: `The "Swan"`, note: "", opens: 11, closes: 23 }
  routes = [
    Route { id: 101, driver: "NULL", stops: [mill, inn], minutes_between: [[0, 7], [8, 0]] },
    Route { id: 102, driver: "Bo", stops: [inn, mill], minutes_between: [[0, 8], [7]] },
    Route { id: 103, driver: none, stops: [], minutes_between: [] },
  ]

  load = bulkload.write(columns, routes, route_values)
  for rejection in load.rejections { Log.line("left out {rejection}") }

  Console.print(create_table)

  // Otherwise the database reads the rows in the connection's encoding, and may misread them.
  Console.print("copy routes from stdin (encoding 'UTF8');")
  for chunk in load.chunks { Stdout.write(chunk.bytes) }
  Console.print(`\.`)

  // If the database complains about "line 2", this is how to find the route.
  if load.lines.source_of(2) is some(source) { Log.line("line 2 is route {routes[source].id}") }
}
