// The commands that write. Each one edits a draft of the State, which is discarded if the command
// is refused, so a command doesn't have to undo its earlier edits.
import ./edits
import ./protocol { Command }
import ./state { Revision, State }

// Returns the revision that the command made.
pub fn run(edit state: State, command: Command) -> Revision {
  state.begin_revision()
  match command {
    :create(name, grid) => state.create_table(name, grid)
    :insert(name, direction, point) =>
      state.replace_table(name, edits.with_point(state.table_named(name), direction, point))
  }

  state.revision
}
