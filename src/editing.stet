// Carries out the steps that edit tables, limits and relations, in a revision that has been begun.
part proofs/editing

import ./edits
import ./effects
import ./facts
import ./grid { Axes, Grid }
import ./protocol { Selection, Step }
import ./region { Region }
import ./rejection { Rejection }
import ./state { State }
import ./words { Name }

// Returns the line that tells editors what changed.
pub fn run_single(edit state: State, step: Step) -> Text {
  claim if succeeds and (old state).keeps_limits() { state.keeps_limits() }
  claim if succeeds and (old state).keeps_relations() { state.keeps_relations() }
  claim if (old state).knows_its_axes()
      and (old state).keeps_limits()
      and effects.selects_before(step, (old state).revision)
      and effects.can_run(old state, step, effects.selected_by(old state, [], step))
      and effects.breaks_no_rule(old state, step) {
    succeeds
  }

  fact = run_step(edit state, [], step)
  if find_limit_breach(state, [step]) is some((_, breach)) { fail Rejection(:limit, breach) }
  check_relations(state, [step])
  fact
}

// Returns such a line for each step.
pub fn run_batch(edit state: State, steps: [Step]) -> List<Text> {
  claim if succeeds and (old state).keeps_limits() { state.keeps_limits() }
  claim if succeeds and (old state).keeps_relations() { state.keeps_relations() }

  spec is_timely = every step in steps { effects.selects_before(step, (old state).revision) }
  claim if succeeds { is_timely }
  claim if succeeds and (old state).knows_its_axes() {
    state.knows_its_axes()
      and effects.only_drop_forgets_axes(old state, state, steps)
      and effects.steps_follow(old state, state, steps)
  }

  claim if (old state).knows_its_axes() and is_timely and effects.can_finish(old state, steps) {
    succeeds
  }

  var step_facts = List<Text>()
  for done, step in steps {
    invariant only_breaks_what_is_checked(old state, state, steps[..done])
    invariant if (old state).knows_its_axes() {
      state.knows_its_axes()
        and effects.only_drop_forgets_axes(old state, state, steps[..done])
        and effects.steps_follow(old state, state, steps[..done])
    }

    proof selection_is_unmoved(old state, state, steps[..done], step)
    fact = run_step(edit state, steps[..done], step) catch refusal { fail refusal.at_step(done) }
    step_facts.push(fact)
  }

  if find_limit_breach(state, steps) is some((name, breach)) {
    fail Rejection(:limit, "{name} {breach}")
  }

  check_relations(state, steps)
  step_facts
}

// Runs a batch on a copy of the State, as the next revision. The copy shares its rows.
pub fn preview(state: State, steps: [Step]) -> List<Text> {
  var draft = copy state

  // allow(lost-edit): a preview is never saved
  draft.begin_revision()
  run_batch(edit draft, steps)
}

// ## Judging the result
// All the limits and relations held before the steps, so only those that they may have broken are
// checked.

// Returns the table's name, and how it breaks a limit.
fn find_limit_breach(state: State, steps: [Step]) -> (Name, Text)? {
  claim (result is none) == every step in steps {
    if step.table() is some(name) { state.keeps_limits_of(name) }
  }

  for step in steps {
    if step.table() is some(name) and state.find_limit_breach(name) is some(breach) {
      return (name, breach)
    }
  }

  none
}

// This is the slow part of an edit, so no relation is checked twice.
fn check_relations(state: State, steps: [Step]) {
  claim if succeeds {
    every lower: Name {
      every upper: Name {
        if steps.any(step => may_break_relation(step, lower, upper)) {
          state.keeps_relation(lower, upper)
        }
      }
    }
  }

  claim if state.keeps_relations_exactly() { succeeds }

  pairs = state.relations.all().keys()
  for done, (lower, upper) in pairs {
    invariant every pair in pairs[..done] {
      if steps.any(step => may_break_relation(step, pair.0, pair.1)) {
        state.keeps_relation(pair.0, pair.1)
      }
    }

    if steps.any(step => may_break_relation(step, lower, upper)) {
      state.check_relation(lower, upper)
    }
  }
}

fn may_break_relation(step: Step, lower: Name, upper: Name) -> Bool {
  match step {
    :insert(name, _, _) | :remove(name, _, _) => name == lower or name == upper
    :raise(selection, _) | :smooth(selection) => selection.name == lower or selection.name == upper
    :relate(low, high, _) => low == lower and high == upper
    :create(_, _) | :drop(_) | :limit(_, _) | :unlimit(_, _) | :unrelate(_, _) => false
  }
}

// ## One step

// `earlier` has the steps of the same batch that have already run.
fn run_step(edit state: State, earlier: [Step], step: Step) -> Text {
  spec is_timely = effects.selects_before(step, (old state).revision)
  spec selected = effects.selected_by(old state, earlier, step)
  claim if succeeds { is_timely }
  claim if (old state).knows_its_axes()
      and is_timely
      and effects.can_run(old state, step, selected) {
    succeeds
  }

  claim if succeeds and (old state).knows_its_axes() { state.knows_its_axes() }
  claim if succeeds and (old state).knows_its_axes() {
    effects.grids_follow(old state, state, step, selected)
  }

  claim if succeeds and (old state).knows_its_axes() {
    effects.only_drop_forgets_axes(old state, state, [step])
  }

  claim if succeeds { effects.limits_follow(old state, state, step) }
  claim if succeeds { effects.relations_follow(old state, state, step) }
  claim if succeeds { only_breaks_what_is_checked(old state, state, [step]) }

  match step {
    :create(name, grid) => {
      state.create_table(name, grid)
      facts.new_table(name, grid)
    }
    :drop(name) => {
      state.drop_table(name)
      facts.dropped_table(name)
    }
    :insert(name, direction, point) => {
      refined = edits.with_point(state.table_named(name).grid, direction, point)
      state.replace_grid(name, refined)
      facts.new_point(name, refined, direction, point)
    }
    :remove(name, direction, point) => {
      before = state.table_named(name).grid
      state.replace_grid(name, edits.without_point(before, direction, point))
      facts.removed_point(name, before, direction, point)
    }
    :raise(selection, amount) => edit_cells(
      edit state,
      earlier,
      selection,
      (grid, region) => edits.raised(grid, region, amount),
    )
    :smooth(selection) =>
      edit_cells(edit state, earlier, selection, (grid, region) => edits.smoothed(grid, region))
    :limit(name, limit) => {
      state.set_limit(name, limit)
      facts.limit(name, limit)
    }
    :unlimit(name, kind) => {
      state.remove_limit(name, kind)
      facts.removed_limit(name, kind)
    }
    :relate(lower, upper, gap) => {
      state.relate(lower, upper, gap)
      facts.relation(lower, upper, gap)
    }
    :unrelate(lower, upper) => {
      state.unrelate(lower, upper)
      facts.removed_relation(lower, upper)
    }
  }
}

fn edit_cells(
  edit state: State,
  earlier: [Step],
  selection: Selection,
  edited: fn(Grid, Region) -> Grid fails Rejection,
) -> Text {
  before = state.table_named(selection.name).grid
  region = region_of(state, earlier, selection)
  if not region.lands_in_full(before.axes) {
    fail Rejection(:stale, "a selected point was removed after revision {selection.seen}")
  }

  if not region.keeps_neighbours(before.axes) {
    fail Rejection(
      :stale,
      "a point next to the selection was removed after revision {selection.seen}",
    )
  }

  after = edited(before, region)
  state.replace_grid(selection.name, after)
  facts.changed_cells(selection.name, before, after)
}

// Translates columns and rows into the temperatures and speeds that their author saw there.
fn region_of(state: State, earlier: [Step], selection: Selection) -> Region {
  claim if succeeds { selection.seen < state.revision }
  claim if state.knows_its_axes() and selection.seen < state.revision {
    succeeds == (effects.recalled_region(state, earlier, selection) is not none)
  }

  claim if succeeds and state.knows_its_axes() {
    effects.recalled_region(state, earlier, selection) == result
  }

  past = state.axes_at(selection.name, selection.seen)
  seen = with_own_points(past, selection.name, earlier) else {
    if past is none and state.may_have_trimmed_axes(selection.name) {
      fail Rejection(:stale, "the axes have changed too often after revision {selection.seen}")
    }

    if past is none {
      fail Rejection(:stale, "{selection.name} was created after revision {selection.seen}")
    }

    fail Rejection(:stale, "the earlier steps don't fit the axes of revision {selection.seen}")
  }

  Region.of(seen, selection.columns, selection.rows)
    else fail Rejection(:bad, "the table had no such cells at revision {selection.seen}")
}

// An author has seen what their own earlier steps did to a table's axes. Those ran on today's axes,
// so the past ones may already have a point that was inserted, or lack one that was removed.
fn with_own_points(past: Axes?, name: Name, earlier: [Step]) -> Axes? {
  claim result == effects.axes_seen(past, name, earlier)

  var seen = copy past
  for step in earlier {
    if step is :create(named, grid) and named == name {
      seen = grid.axes
    } else if step is :drop(named) and named == name {
      seen = none
    } else if step is :insert(named, direction, point) and named == name and seen is some(axes) {
      if not axes.has_point(direction, point) { seen = axes.with_point(direction, point) }
    } else if step is :remove(named, direction, point) and named == name and seen is some(axes) {
      if axes.has_point(direction, point) { seen = axes.without_point(direction, point) }
    }
  }

  seen
}
