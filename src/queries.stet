// The commands that only read.
import ./fixed
import ./protocol { Query }
import ./state { State }
import ./surface
import ./words

// Returns the reply.
pub fn run(state: State, query: Query) -> Text {
  match query {
    :show => listing("OK {state.revision}", everything(state))
    :lookup(name, temperature, speed) =>
      "OK {fixed.text(surface.output(state.table_named(name).grid, temperature, speed))}"
  }
}

// The first line ends with the number of lines that follow it.
fn listing(heading: Str, lines: [Text]) -> Text {
  var reply = "{heading} {lines.size}"
  for line in lines { reply.add("\n{line}") }
  reply
}

fn everything(state: State) -> List<Text> {
  var lines = List<Text>()
  for row in state.tables.all() {
    (name, table) = (row.key(), row.value())
    lines.push("TABLE {name} {words.grid_text(table.grid)}")
    for limit in table.limits { lines.push("LIMIT {name} {words.limit_text(limit)}") }
  }

  for row in state.relations.all() {
    (lower, upper) = row.key()
    lines.push("RELATE {lower} {upper} {fixed.text(row.value())}")
  }

  lines
}
