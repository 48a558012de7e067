// The requests that only read.
import ./axis
import ./editing
import ./facts
import ./fixed
import ./output { Line }
import ./protocol { Query, Step }
import ./state { State }
import ./surface
import ./words { Name }

// Returns the reply.
pub fn run(state: State, query: Query) -> List<Line> {
  match query {
    :show => listing("OK {state.revision}", facts.of_state(state))
    :review(id) => listing("OK {id}", facts.of_contents(state.sets.contents_of(id)))
    :lookup(name, temperature, speed) => {
      found = surface.output(state.table_named(name).grid, temperature, speed)
      [Line { start: "OK {fixed.text(found)}" }]
    }
  }
}

// The first line ends with the number of lines that follow it.
pub fn listing(heading: Str, take lines: List<Line>) -> List<Line> {
  lines.insert(0, Line { start: "{heading} {lines.size}" })
  lines
}

// ## TRY

// Returns the reply. Unlike a Query, this takes as much time and memory as the batch would.
pub fn preview(state: State, steps: [Step]) -> List<Line> {
  var lines = List<Line>()
  for fact in take editing.preview(state, steps) { lines.push(Line { start: fact }) }
  listing("OK {state.revision}", lines)
}

// A number takes 8 bytes in the draft, and up to 13 in each of three copies of the facts.
pub fn preview_memory(state: State, steps: [Step]) -> Size {
  most_numbers_in(state, steps) * (8 + 3 * 13)
}

// A step's fact lists no more than its whole table, which earlier steps may have made larger.
fn most_numbers_in(state: State, steps: [Step]) -> Size {
  var counts = Map<Name, Size>(), total: Size = 0
  for step in steps {
    if step is :drop(_) { continue }  // This mustn't wait for memory, since it's how to free some.
    name = step.table() else continue
    stored = state.tables.read(name, table => table.grid.number_count()) else 0
    edit count = counts.get_or_insert(name, stored)
    if step is :create(_, grid) { count = grid.number_count() }
    if step is :insert(_, _, _) { count += 1 + axis.max_points }
    total += count
  }

  total
}
