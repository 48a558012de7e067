// The commands that only read.
import ./axis
import ./editing
import ./facts
import ./fixed
import ./protocol { Query, Step }
import ./state { State }
import ./surface
import ./words { Name }

// Returns the reply.
pub fn run(state: State, query: Query) -> Text {
  match query {
    :show => listing("OK {state.revision}", facts.of_state(state))
    :review(id) => listing("OK {id}", facts.of_contents(state.sets.contents_of(id)))
    :lookup(name, temperature, speed) =>
      "OK {fixed.text(surface.output(state.table_named(name).grid, temperature, speed))}"
    :preview(steps) => listing("OK {state.revision}", editing.preview(state, steps))
  }
}

// Counts the numbers in the tables that the reply lists.
pub fn number_count(state: State, query: Query) -> Size {
  match query {
    :show => state.number_count()
    :review(id) => state.sets.number_count(id)
    :lookup(_, _, _) => 0
    :preview(steps) => most_numbers_in(state, steps)
  }
}

// A step's fact lists no more than its whole table, which earlier steps may have made larger.
fn most_numbers_in(state: State, steps: [Step]) -> Size {
  var counts = Map<Name, Size>(), total: Size = 0
  for step in steps {
    name = step.table() else continue
    stored = state.tables.read(name, table => table.grid.number_count()) else 0
    edit count = counts.get_or_insert(name, stored)
    if step is :create(_, grid) { count = grid.number_count() }
    if step is :insert(_, _, _) { count += 1 + axis.max_points }
    total += count
  }

  total
}

// The first line ends with the number of lines that follow it.
pub fn listing(heading: Str, lines: [Text]) -> Text {
  var reply = "{heading} {lines.size}"
  for line in lines { reply.add("\n{line}") }
  reply
}
