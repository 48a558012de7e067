// The commands that only read.
import ./facts
import ./fixed
import ./protocol { Query }
import ./state { State }
import ./surface

// Returns the reply.
pub fn run(state: State, query: Query) -> Text {
  match query {
    :show => listing("OK {state.revision}", facts.of_state(state))
    :review(id) => listing("OK {id}", facts.of_contents(state.sets.contents_of(id)))
    :lookup(name, temperature, speed) =>
      "OK {fixed.text(surface.output(state.table_named(name).grid, temperature, speed))}"
  }
}

// The first line ends with the number of lines that follow it.
pub fn listing(heading: Str, lines: [Text]) -> Text {
  var reply = "{heading} {lines.size}"
  for line in lines { reply.add("\n{line}") }
  reply
}
