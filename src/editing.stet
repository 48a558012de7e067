// Carries out the steps that edit tables, limits and relations, in a revision that has been begun.
import ./edits
import ./effects
import ./facts
import ./grid { Grid }
import ./protocol { Selection, Step }
import ./region { Region }
import ./rejection { Rejection }
import ./state { State }

// Returns the line that tells editors what changed.
pub fn run_step(edit state: State, step: Step) -> Text {
  match step {
    :create(name, grid) => {
      state.create_table(name, grid)
      facts.new_table(name, grid)
    }
    :drop(name) => {
      state.drop_table(name)
      "DROP {name}"
    }
    :insert(name, direction, point) => {
      refined = edits.with_point(state.table_named(name).grid, direction, point)
      state.replace_grid(name, refined)
      facts.new_point(name, refined, direction, point)
    }
    :raise(selection, amount) =>
      edit_cells(edit state, selection, (grid, region) => edits.raised(grid, region, amount))
    :smooth(selection) =>
      edit_cells(edit state, selection, (grid, region) => edits.smoothed(grid, region))
    :limit(name, limit) => {
      state.set_limit(name, limit)
      facts.limit(name, limit)
    }
    :unlimit(name, kind) => {
      state.remove_limit(name, kind)
      "UNLIMIT {name} {kind.name}"
    }
    :relate(lower, upper, gap) => {
      state.relate(lower, upper, gap)
      facts.relation(lower, upper, gap)
    }
    :unrelate(lower, upper) => {
      state.unrelate(lower, upper)
      "UNRELATE {lower} {upper}"
    }
  }
}

fn edit_cells(
  edit state: State,
  selection: Selection,
  edited: fn(Grid, Region) -> Grid fails Rejection,
) -> Text {
  before = state.table_named(selection.name).grid
  after = edited(before, region_of(state, selection))
  state.replace_grid(selection.name, after)
  facts.changed_cells(selection.name, before, after)
}

// Translates columns and rows into the temperatures and speeds that their author saw there.
fn region_of(state: State, selection: Selection) -> Region {
  claim if succeeds { selection.seen < state.revision }
  claim if state.knows_its_axes() and selection.seen < state.revision {
    succeeds == (effects.recalled_region(state, selection) is not none)
  }

  claim if succeeds and state.knows_its_axes() {
    effects.recalled_region(state, selection) == result
  }

  seen = state.axes_at(selection.name, selection.seen)
  Region.of(seen, selection.columns, selection.rows)
    else fail Rejection(:bad, "the table had no such cells at revision {selection.seen}")
}
