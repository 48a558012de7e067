// The commands that only read.
import ./fixed
import ./protocol { Query }
import ./state { State }
import ./surface
import ./words

// Returns the reply.
pub fn run(state: State, query: Query) -> Text {
  match query {
    :show => listing("OK {state.revision}", everything(state))
    :lookup(name, temperature, speed) =>
      "OK {fixed.text(surface.output(state.table_named(name), temperature, speed))}"
  }
}

// The first line ends with the number of lines that follow it.
fn listing(heading: Str, lines: [Text]) -> Text {
  var reply = "{heading} {lines.size}"
  for line in lines { reply.add("\n{line}") }
  reply
}

fn everything(state: State) -> List<Text> {
  state.tables.all().map(row => "TABLE {row.key()} {words.grid_text(row.value())}")
}
