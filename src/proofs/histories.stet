// The rules that span several commands. Nothing calls these functions. Each runs the real commands,
// with any number of other requests in between, and is proved to return true.
part of commands

pub data Request { author: Name, ticket: Ticket?, command: Command }

// Runs a request as the store does, on a draft that's discarded if it's refused.
fn attempt(edit state: State, request: Request) {
  claim if (old state).is_valid() {
    state.is_valid() and (identical(state, old state) or is_one_step(old state, state, request))
  }

  var draft = copy state
  if request.ticket is some(ticket) {
    _ = run_once(edit draft, request.author, ticket, request.command) catch _ { return }
  } else {
    _ = run(edit draft, request.author, request.command) catch _ { return }
  }

  state = draft
}

spec fn is_one_step(before: State, after: State, request: Request) -> Bool {
  effects.is_carried_out(before, after, request.author, request.command)
    and if request.ticket is some(ticket) {
      after.receipts.gains(before.receipts, request.author, ticket, after.revision)
        and before.receipts.receipt(request.author, ticket.key) is none
    } else {
      identical(after.receipts, before.receipts)
    }
}

// ## Older edits

// **An older edit lands where its author meant,** which is on those columns and rows of the table
// that they saw, whatever has happened since. `amount` is none for a SMOOTH.
pub fn older_edit_lands(
  edit state: State,
  meanwhile: [Request],
  author: Name,
  selection: Selection,
  amount: Fixed?,
) -> ProofOnly<Bool> {
  proved require state.is_valid(), selection.seen == state.revision
  claim result

  attempt_all(edit state, meanwhile)
  spec before = state
  command: Command = if amount is some(added) {
    :single(:raise(selection, added))
  } else {
    :single(:smooth(selection))
  }

  _ = run(edit state, author, command) catch _ { return proof_only(true) }
  proof_only(
    region_seen(old state, selection) is some(region)
      and before.grid_of(selection.name) is some(was)
      and state.grid_of(selection.name) is some(now)
      and region.fits(was.axes)
      and if amount is some(added) {
        edits.is_raised(was, now, region, added)
      } else {
        edits.is_smoothed(was, now, region)
      }
  )
}

// **Two increases that were made on the same revision both count** in the stored table. The other
// requests come before the pair, since a SMOOTH between them would change the sum.
pub fn both_increases_are_stored(
  edit state: State,
  meanwhile: [Request],
  a: Increase,
  b: Increase,
) -> ProofOnly<Bool> {
  proved require state.is_valid(), a.selection.name == b.selection.name
  proved require a.selection.seen == state.revision, b.selection.seen == state.revision
  claim result

  attempt_all(edit state, meanwhile)
  spec before = state
  _ = run(edit state, a.author, :single(:raise(a.selection, a.amount))) catch _ {
    return proof_only(true)
  }

  // Both increases were made on the axes that are still recalled.
  prove effects.selected_by(before, [], :raise(a.selection, a.amount))
    == region_seen(old state, a.selection)
  prove if effects.selected_by(state, [], :raise(b.selection, b.amount)) is some(region) {
    region_seen(old state, b.selection) == region
  }

  _ = run(edit state, b.author, :single(:raise(b.selection, b.amount))) catch _ {
    return proof_only(true)
  }

  proof_only(
    region_seen(old state, a.selection) is some(a_region)
      and region_seen(old state, b.selection) is some(b_region)
      and before.grid_of(a.selection.name) is some(was)
      and state.grid_of(a.selection.name) is some(now)
      and now.axes == was.axes
      and every row,
    speed in was.axes.speed.points {
      every column, temperature in was.axes.temperature.points {
        now.rows[row][column] - was.rows[row][column]
          == edits.share(a_region, a.amount, temperature, speed)
            + edits.share(b_region, b.amount, temperature, speed)
      }
    },
  )
}

pub data Increase { author: Name, selection: Selection, amount: Fixed }

// This reads the table itself, and not the record of its past axes.
spec fn region_seen(seen: State, selection: Selection) -> Region? {
  Region.of((try seen.grid_of(selection.name)).axes, selection.columns, selection.rows)
}

fn attempt_all(edit state: State, requests: [Request]) {
  proved require state.is_valid()
  claim state.is_valid() and recalls_truly(state, old state)
  claim if state.latest_edit() <= (old state).revision { state.has_same_contents(old state) }

  for request in requests { attempt(edit state, request) }
}

spec fn recalls_truly(later: State, earlier: State) -> Bool {
  later.revision >= earlier.revision and every name: Name {
    if later.recalled_axes(name, earlier.revision) is some(axes) {
      earlier.grid_of(name)?.axes == axes
    }
  }
}

// ## Removals

// **Inserting a point and removing it straight away leaves every table as it was.** The removal is
// accepted if the relations held before rounding, which is how they're checked.
pub fn insertion_can_be_undone(
  edit state: State,
  author: Name,
  name: Name,
  direction: Direction,
  point: Fixed,
) -> ProofOnly<Bool> {
  proved require state.is_valid()
  claim result

  first = state.table_named(name).grid catch _ { return proof_only(true) }
  _ = run(edit state, author, :single(:insert(name, direction, point))) catch _ {
    return proof_only(true)
  }

  refined = state.table_named(name).grid catch _ { return proof_only(false) }
  proof edits.removal_undoes_insertion(first, refined, direction, point)
  prove if (old state).keeps_relations_exactly() { state.allows_grid(name, first) }
  restored = edits.without_point(refined, direction, point) catch _ { return proof_only(false) }
  prove restored == first
  _ = run(edit state, author, :single(:remove(name, direction, point))) catch _ {
    return proof_only(not (old state).keeps_relations_exactly())
  }

  proof_only(
    every table: Name {
      state.grid_of(table) == (old state).grid_of(table) and every limit: Limit {
        state.has_limit(table, limit) == (old state).has_limit(table, limit)
      }
    }
  )
}

// ## Batches

// **Each step of a batch lands where its author meant,** whatever has happened since the revision
// that it names. The other steps may name other revisions.
pub fn older_step_lands(
  edit state: State,
  meanwhile: [Request],
  author: Name,
  steps: List<Step>,
  index: Size,
) -> ProofOnly<Bool> {
  require index < steps.size
  proved require state.is_valid()
  claim result

  selection = match steps[index] {
    :raise(cells, _) | :smooth(cells) if cells.seen == state.revision => cells
    else => return proof_only(true)
  }

  attempt_all(edit state, meanwhile)
  spec before = state
  _ = run(edit state, author, :batch(steps)) catch _ { return proof_only(true) }

  // This reads the table itself, and not the record of its past axes.
  spec named = (old state).grid_of(selection.name)?.axes
  proof own_table_needs_no_past(named, selection.name, steps[..index])
  proof_only(
    effects.batch_follows(before, state, steps)
      and if effects.selected_by(before, steps[..index], steps[index]) is some(region) {
        effects.axes_seen(named, selection.name, steps[..index]) is some(seen)
          and Region.of(seen, selection.columns, selection.rows) == region
      }
  )
}

proof fn own_table_needs_no_past(named: Axes?, name: Name, earlier: [Step]) {
  claim if effects.axes_seen(none, name, earlier) is some(seen) {
    effects.axes_seen(named, name, earlier) == seen
  }

  if earlier.size > 0 {
    own_table_needs_no_past(named, name, earlier[..earlier.size - 1])
  }
}

// **A step counts the named revision's points and its own batch's,** less those that its batch
// removed, and no others.
pub proof fn only_seen_points_count(
  named: Axes,
  name: Name,
  earlier: [Step],
  direction: Direction,
  point: Fixed,
) {
  spec latest = earlier.find_last_where(
    step => step == :insert(name, direction, point) or step == :remove(name, direction, point)
  )

  require not earlier.any(step => step is :create(table, _) and table == name)

  claim if effects.axes_seen(named, name, earlier) is some(seen) {
    seen.has_point(direction, point)
      == if latest is some(at) {
        earlier[at] is :insert(_, _, _)
      } else {
        named.has_point(direction, point)
      }
  }

  if earlier.size > 0 {
    only_seen_points_count(named, name, earlier[..earlier.size - 1], direction, point)
  }
}

// **TRY gives the facts that BATCH would record, or the refusal that it would get.**
pub fn preview_is_exact(edit state: State, author: Name, steps: List<Step>) -> ProofOnly<Bool> {
  claim result

  previewed = editing.preview(state, steps) catch foreseen {
    _ = run(edit state, author, :batch(steps)) catch refusal {
      return proof_only(refusal == foreseen)
    }

    return proof_only(false)
  }

  revision = run(edit state, author, :batch(steps)) catch _ { return proof_only(false) }
  proof_only(
    state.changes.row(revision) is some(change)
      and change.step_facts.size == previewed.size
      and every i, fact in previewed { change.step_facts[i].value == fact },
  )
}

// ## Proposals

// **A set has exactly the tables, limits and relations of the revision that its proposer named,**
// whatever was sent meanwhile.
pub fn set_is_what_was_seen(
  edit state: State,
  meanwhile: [Request],
  proposal: Request,
) -> ProofOnly<Bool> {
  proved require state.is_valid(), proposal.command == :propose(state.revision)
  claim result

  attempt_all(edit state, meanwhile)
  latest = state.revision
  attempt(edit state, proposal)
  if state.revision == latest { return proof_only(true) }  // It was refused, or was a repeat.

  id = state.revision
  proof_only(
    (every name: Name {
      state.sets.table_in(id, name) == (old state).tables.row(name)
    })
      and every relation: Relation {
        state.sets.has_relation(id, relation) == (old state).has_relation(relation)
      }
  )
}

// **A proposal is refused as stale just when an edit has been accepted since its revision.**
pub fn is_stale_only_after_an_edit(
  edit state: State,
  meanwhile: [Request],
  author: Name,
) -> ProofOnly<Bool> {
  proved require state.is_valid()
  claim result

  seen = state.revision
  spec var is_edited = false
  for request in meanwhile {
    invariant is_edited == (state.latest_edit() > seen)

    latest = state.revision
    attempt(edit state, request)
    spec is_edited = is_edited or (state.revision != latest and effects.is_edit(request.command))
  }

  _ = run(edit state, author, :propose(seen)) catch refusal {
    return proof_only((refusal.reason is :stale) == is_edited)
  }

  proof_only(not is_edited)
}

// ## Repeats

// **A command that's sent again with ONCE counts once,** if its author has sent fewer than 1,000
// others in between. It doesn't matter how many their colleagues have sent.
pub fn repeat_counts_once(
  edit state: State,
  author: Name,
  ticket: Ticket,
  command: Command,
  meanwhile: [Request],
) -> ProofOnly<Bool> {
  proved require state.is_valid(), meanwhile.count(request => request.author == author) < 1_000
  claim result

  if (state.receipts.find(author, ticket) catch _ { return proof_only(true) }) is not none {
    return proof_only(true)  // The key has to be a new one.
  }

  first = run_once(edit state, author, ticket, command) catch _ { return proof_only(true) }
  spec var keys_since: List<Name> = [ticket.key]
  for done, request in meanwhile {
    invariant state.receipts.receipt(author, ticket.key)
      == Receipt { digest: ticket.digest, revision: first }

    // The author's newer receipts are too few to push that one out.
    invariant state.receipts.has_only_since(author, first, keys_since)
    invariant keys_since.size <= 1 + meanwhile[..done].count(other => other.author == author)

    if request.author == author and request.ticket is some(own) {
      receipts.recent_key_stays(state.receipts, author, ticket.key, proof_only(keys_since))
      spec keys_since += [own.key]
    }

    attempt(edit state, request)
  }

  spec before = state
  again = run_once(edit state, author, ticket, command) catch _ { return proof_only(false) }
  proof_only(again == first and identical(state, before))
}
