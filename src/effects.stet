// What each accepted command does to the stored data, and what it leaves alone. These are terms for
// the claims in commands.stet. Each gives one part of the State after a command, and its `else`
// holds any command that's added later to leaving that part as it was.
import ./edits
import ./grid { Axes }
import ./limits { Limit }
import ./protocol { Command, Selection, Step }
import ./region { Region }
import ./sets { Relation, SetId, Status }
import ./state { Revision, State }
import ./words { Name }

pub spec fn is_carried_out(before: State, after: State, author: Name, command: Command) -> Bool {
  after.revision == before.revision + 1
    and contents_follow(before, after, command)
    and only_drop_or_age_forgets_axes(before, after, steps_of(command))
    and latest_edit_follows(before, after, command)
    and set_tables_follow(before, after, command)
    and set_relations_follow(before, after, command)
    and statuses_follow(before, after, author, command)
    and benches_follow(before, after, command)
}

// ## Tables

pub spec fn contents_follow(before: State, after: State, command: Command) -> Bool {
  match command {
    :single(step) => step_follows(before, after, step, selected_by(before, [], step))
    :batch(steps) => batch_follows(before, after, steps)
    else => after.has_same_contents(before)
  }
}

// **A batch does what all of its steps do,** in order, each to what the earlier ones left.
pub spec fn batch_follows(before: State, after: State, steps: [Step]) -> Bool {
  any first: State {
    any last: State {
      first.has_same_workspace(before)
        and steps_follow(first, last, steps)
        and after.has_same_contents(last)
    }
  }
}

pub spec fn steps_follow(before: State, after: State, steps: [Step]) -> Bool {
  step = steps.last() else return after.has_same_workspace(before)
  earlier = steps[..steps.size - 1]
  any between: State {
    steps_follow(before, between, earlier)
      and step_follows(between, after, step, selected_by(before, earlier, step))
  }
}

pub spec fn step_follows(before: State, after: State, step: Step, selected: Region?) -> Bool {
  grids_follow(before, after, step, selected)
    and limits_follow(before, after, step)
    and relations_follow(before, after, step)
}

// **A step makes its edit to the table that it names,** and changes no other's cells or axes.
pub spec fn grids_follow(before: State, after: State, step: Step, selected: Region?) -> Bool {
  every name: Name {
    (earlier, later) = (before.grid_of(name), after.grid_of(name))
    match step {
      :create(named, grid) if named == name => earlier is none and later == grid
      :drop(named) if named == name => later is none
      :insert(named, direction, point) if named == name => earlier is some(was)
        and later is some(now)
        and edits.gains_point(was, now, direction, point)
      :remove(named, direction, point) if named == name => earlier is some(was)
        and later is some(now)
        and edits.loses_point(was, now, direction, point)
      :raise(selection, amount) if selection.name == name => earlier is some(was)
        and later is some(now)
        and selected is some(region)
        and region.fits(was.axes)
        and edits.is_raised(was, now, region, amount)
      :smooth(selection) if selection.name == name => earlier is some(was)
        and later is some(now)
        and selected is some(region)
        and region.fits(was.axes)
        and edits.is_smoothed(was, now, region)
      else => later == earlier
    }
  }
}

pub spec fn selected_by(state: State, earlier: [Step], step: Step) -> Region? {
  match step {
    :raise(selection, _) | :smooth(selection) => recalled_region(state, earlier, selection)
    else => none
  }
}

pub spec fn recalled_region(state: State, earlier: [Step], selection: Selection) -> Region? {
  Region.of(
    try axes_seen(state.recalled_axes(selection.name, selection.seen), selection.name, earlier),
    selection.columns,
    selection.rows,
  )
}

// The author of a step has seen the axes at the named revision, and what their earlier steps did.
pub spec fn axes_seen(named: Axes?, name: Name, earlier: [Step]) -> Axes? {
  step = earlier.last() else return named
  seen = axes_seen(named, name, earlier[..earlier.size - 1])
  match step {
    :create(table, grid) if table == name => grid.axes
    :drop(table) if table == name => none
    :insert(table, direction, point) if table == name => {
      axes = try seen
      if axes.has_point(direction, point) { seen } else { axes.with_point(direction, point) }
    }
    :remove(table, direction, point) if table == name => {
      axes = try seen
      if axes.has_point(direction, point) { axes.without_point(direction, point) } else { seen }
    }
    else => seen
  }
}

// **What's recalled of an earlier revision never changes,** until the table is dropped or outgrows
// it. It was true at that revision, by `State.knows_its_axes`.
pub spec fn only_drop_or_age_forgets_axes(before: State, after: State, steps: [Step]) -> Bool {
  every name: Name {
    every at: Revision {
      if at < after.revision {
        if steps.has(:drop(name)) {
          after.recalled_axes(name, at) is none
        } else {
          after.recalls_or_has_outgrown(before, name, at)
        }
      }
    }
  }
}

// This holds while a command's steps run, since past axes are only trimmed after the last one.
pub spec fn only_drop_forgets_axes(before: State, after: State, steps: [Step]) -> Bool {
  every name: Name {
    if steps.has(:drop(name)) {
      every at: Revision {
        if at < after.revision { after.recalled_axes(name, at) is none }
      }
    } else {
      after.recalls_same_past(before, name)
    }
  }
}

pub spec fn steps_of(command: Command) -> [Step] {
  match command {
    :single(step) => [step]
    :batch(steps) => steps
    else => []
  }
}

// **A limit stays** until it's replaced or removed, or its table is dropped.
pub spec fn limits_follow(before: State, after: State, step: Step) -> Bool {
  every name: Name {
    every limit: Limit {
      after.has_limit(name, limit) == match step {
        :limit(named, declared) if named == name and declared.kind == limit.kind =>
          limit == declared
        :unlimit(named, kind) if named == name and kind == limit.kind => false
        :drop(named) if named == name => false
        else => before.has_limit(name, limit)
      }
    }
  }
}

// **A relation stays** until it's replaced or removed.
pub spec fn relations_follow(before: State, after: State, step: Step) -> Bool {
  every pair: (Name, Name) {
    match step {
      :relate(lower, upper, gap) if pair == (lower, upper) => after.relations.row(pair) == gap
      :unrelate(lower, upper) if pair == (lower, upper) => after.relations.row(pair) is none
      else => after.relations.row(pair) == before.relations.row(pair)
    }
  }
}

// **Every edit is noted, and nothing else is.** A proposal is only accepted if it names the latest
// edit's revision or a later one.
pub spec fn latest_edit_follows(before: State, after: State, command: Command) -> Bool {
  if is_edit(command) {
    after.latest_edit() == after.revision
  } else {
    after.latest_edit() == before.latest_edit()
      and after.has_same_contents(before)
      and if command is :propose(seen) { before.latest_edit() <= seen }
  }
}

pub spec fn is_edit(command: Command) -> Bool { command is :single(_) | :batch(_) }

// ## Sets

// **A set has every table as it was when the set was proposed,** and no others, until it's
// discarded.
pub spec fn set_tables_follow(before: State, after: State, command: Command) -> Bool {
  every id: SetId {
    every name: Name {
      table = after.sets.table_in(id, name)
      match command {
        :propose(_) if id == after.revision => table == before.tables.row(name)
        :discard(named) if named == id => table is none
        else => table == before.sets.table_in(id, name)
      }
    }
  }
}

// **The same goes for its relations.**
pub spec fn set_relations_follow(before: State, after: State, command: Command) -> Bool {
  every id: SetId {
    every relation: Relation {
      after.sets.has_relation(id, relation) == match command {
        :propose(_) if id == after.revision => before.has_relation(relation)
        :discard(named) if named == id => false
        else => before.sets.has_relation(id, relation)
      }
    }
  }
}

// **A set's proposer and approver are those who sent the commands,** and they aren't the same.
pub spec fn statuses_follow(before: State, after: State, author: Name, command: Command) -> Bool {
  every id: SetId {
    (earlier, later) = (before.sets.statuses.row(id), after.sets.statuses.row(id))
    match command {
      :propose(_) if id == after.revision => earlier is none
        and later == Status { proposer: author }
      :approve(named) if named == id => earlier is some(status)
        and status.approver is none
        and status.proposer != author
        and later == Status { proposer: status.proposer, approver: author }
      :discard(named) if named == id => later is none
      else => later == earlier
    }
  }
}

// **SWITCH moves all the benches that it names,** and nothing else moves one.
pub spec fn benches_follow(before: State, after: State, command: Command) -> Bool {
  every bench: Name {
    match command {
      :switch(id, named) if named.has(bench) => after.sets.benches.row(bench) == id
      else => after.sets.benches.row(bench) == before.sets.benches.row(bench)
    }
  }
}

// ## What has to be accepted

// A server that refused everything would keep all of the rules above.
pub spec fn is_allowed(state: State, author: Name, command: Command) -> Bool {
  match command {
    :single(step) =>
      can_run(state, step, selected_by(state, [], step)) and breaks_no_rule(state, step)
    :batch(steps) => every first: State {
      if first.has_same_workspace(state) { can_finish(first, steps) }
    }
    :propose(seen) => state.latest_edit() <= seen
      and state.tables.count_in(:all) > 0
      and state.sets.statuses.count_in(:all) < 100
    :approve(id) => state.sets.statuses.row(id) is some(status)
      and status.approver is none
      and status.proposer != author
    :switch(id, _) => state.sets.statuses.row(id)?.approver is not none
    :discard(id) => state.sets.statuses.row(id) is not none
      and every bench: Name { state.sets.benches.row(bench) != id }
  }
}

// Each step can run on what the earlier ones leave, and only the end result has to keep the rules.
pub spec fn can_finish(first: State, steps: [Step]) -> Bool {
  each_can_run = every done, step in steps {
    every reached: State {
      if steps_follow(first, reached, steps[..done]) {
        can_run(reached, step, selected_by(first, steps[..done], step))
      }
    }
  }

  each_can_run and every last: State {
    if steps_follow(first, last, steps) { last.keeps_limits() and last.keeps_relations_exactly() }
  }
}

// This leaves out whether limits and relations would hold.
pub spec fn can_run(state: State, step: Step, selected: Region?) -> Bool {
  match step {
    :create(name, _) => state.grid_of(name) is none and state.tables.count_in(:all) < 64
    :drop(name) => state.grid_of(name) is not none and state.is_unrelated(name)
    :insert(name, direction, point) =>
      state.grid_of(name) is some(was) and edits.with_point(was, direction, point) returns _
    :remove(name, direction, point) =>
      state.grid_of(name) is some(was) and edits.without_point(was, direction, point) returns _
    :raise(selection, amount) => state.grid_of(selection.name) is some(was)
      and selected is some(region)
      and region.fits(was.axes)
      and edits.raised(was, region, amount) returns _
    :smooth(selection) => state.grid_of(selection.name) is some(was)
      and selected is some(region)
      and region.fits(was.axes)
    :limit(name, _) => state.grid_of(name) is not none
    :unlimit(name, kind) =>
      state.tables.row(name) is some(table) and table.limits.any(limit => limit.kind == kind)
    :relate(lower, upper, _) => state.can_relate(lower, upper)
    :unrelate(lower, upper) => state.relations.row((lower, upper)) is not none
  }
}

// Whether they would, after this step alone.
pub spec fn breaks_no_rule(state: State, step: Step) -> Bool {
  match step {
    :insert(name, direction, point) => state.grid_of(name) is some(was)
      and edits.with_point(was, direction, point) returns now
      and state.allows_grid(name, now)
    :remove(name, direction, point) => state.grid_of(name) is some(was)
      and edits.without_point(was, direction, point) returns now
      and state.allows_grid(name, now)
    :raise(selection, amount) => state.grid_of(selection.name) is some(was)
      and recalled_region(state, [], selection) is some(region)
      and edits.raised(was, region, amount) returns now
      and state.allows_grid(selection.name, now)
    :smooth(selection) => state.grid_of(selection.name) is some(was)
      and recalled_region(state, [], selection) is some(region)
      and state.allows_grid(selection.name, edits.smoothed(was, region))
    :limit(name, limit) => state.grid_of(name) is some(grid) and limit.holds_for(grid)
    :relate(lower, upper, gap) => state.allows_relation(lower, upper, gap)
    :create(_, _) | :drop(_) | :unlimit(_, _) | :unrelate(_, _) => true
  }
}

// Whether the command names no revision from `next` on.
pub spec fn is_based_before(command: Command, next: Revision) -> Bool {
  match command {
    :single(step) => selects_before(step, next)
    :batch(steps) => every step in steps { selects_before(step, next) }
    :propose(seen) => seen < next
    else => true
  }
}

pub spec fn selects_before(step: Step, next: Revision) -> Bool {
  if step is :raise(selection, _) | :smooth(selection) { selection.seen < next }
}
