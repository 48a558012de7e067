// The commands that write. Each one edits a draft of the State, which is discarded if the command
// is refused, so a command doesn't have to undo its earlier edits.
import ./edits
import ./protocol { Command, Selection }
import ./region { Region }
import ./rejection { Rejection }
import ./state { Revision, State }

// Returns the revision that the command made.
pub fn run(edit state: State, command: Command) -> Revision {
  state.begin_revision()
  match command {
    :create(name, grid) => state.create_table(name, grid)
    :drop(name) => state.drop_table(name)
    :insert(name, direction, point) =>
      state.replace_grid(name, edits.with_point(state.table_named(name).grid, direction, point))
    :raise(selection, amount) => {
      grid = state.table_named(selection.name).grid
      state.replace_grid(selection.name, edits.raised(grid, region_of(state, selection), amount))
    }
    :smooth(selection) => {
      grid = state.table_named(selection.name).grid
      state.replace_grid(selection.name, edits.smoothed(grid, region_of(state, selection)))
    }
    :limit(name, limit) => state.set_limit(name, limit)
    :unlimit(name, kind) => state.remove_limit(name, kind)
    :relate(lower, upper, gap) => state.relate(lower, upper, gap)
    :unrelate(lower, upper) => state.unrelate(lower, upper)
  }

  state.revision
}

// Translates columns and rows into the temperatures and speeds that their author saw there.
fn region_of(state: State, selection: Selection) -> Region {
  seen = state.axes_at(selection.name, selection.seen)
  Region.of(seen, selection.columns, selection.rows)
    else fail Rejection(:bad, "the table had no such cells at revision {selection.seen}")
}
