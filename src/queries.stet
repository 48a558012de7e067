// The commands that only read.
import ./facts
import ./fixed
import ./protocol { Query }
import ./state { State }
import ./surface

// Returns the reply.
pub fn run(state: State, query: Query) -> Text {
  match query {
    :show => listing("OK {state.revision}", facts.of_state(state))
    :review(id) => listing("OK {id}", facts.of_contents(state.sets.contents_of(id)))
    :lookup(name, temperature, speed) =>
      "OK {fixed.text(surface.output(state.table_named(name).grid, temperature, speed))}"
  }
}

// Counts the numbers in the tables that the reply lists.
pub fn number_count(state: State, query: Query) -> Size {
  match query {
    :show => state.number_count()
    :review(id) => state.sets.number_count(id)
    :lookup(_, _, _) => 0
  }
}

// The first line ends with the number of lines that follow it.
pub fn listing(heading: Str, lines: [Text]) -> Text {
  var reply = "{heading} {lines.size}"
  for line in lines { reply.add("\n{line}") }
  reply
}
