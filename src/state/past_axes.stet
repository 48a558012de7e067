// The axes that each table had at earlier revisions, which an older edit's columns and rows count.
// They're forgotten in two ways: a DROP clears them, and an edit trims those that are too old.
part of state

// An edit may name a revision after which this many have changed its table's axes.
const kept_axis_changes = 1_000

// Older data may have any number of past axes, and there isn't memory to forget them all at once.
// At this rate, the longest batch forgets about as many as a DROP.
const axes_trimmed_per_step = 16

// ## Remembering

// Returns the axes that a table had at an earlier revision than the one that's being made, or none
// if it was created after that or they've been forgotten.
pub fn State.axes_at(self, name: Name, revision: Revision) -> Axes? {
  claim succeeds == (revision < @revision)
  claim if succeeds and @knows_its_axes() { result == @recalled_axes(name, revision) }

  @check_is_past(revision)
  @find_axes(name, revision)
}

fn State.find_axes(self, name: Name, revision: Revision) -> Axes? {
  claim if @has_no_future_axes() { result == @recalled_axes(name, revision) }

  keys = @past_axes.all().under(name).through((name, revision)).reversed().limit(1).keys()
  prove every key in keys { key.0 == name and key.1 <= revision }
  prove every made: Revision {
    if made <= revision and @past_axes.row((name, made)) is not none {
      keys.size == 1 and made <= keys[0].1
    }
  }

  proof skips_gap(@past_axes, name, if keys.size == 0 { -1 } else { keys[0].1 }, revision)
  latest = try keys.first()
  @past_axes.get(latest) else panic("the key was just found")
}

fn State.remember_axes(edit self, name: Name, axes: Axes) {
  claim if (old self).has_no_future_axes() { @has_no_future_axes() }
  claim every other: Name {
    every at: Revision {
      if (old self).has_no_future_axes() {
        @recalled_axes(other, at)
          == if other == name and at >= @revision {
            some(axes)
          } else {
            (old self).recalled_axes(other, at)
          }
      }
    }
  } by {
    last_row_decides(old @past_axes, @past_axes, name, @revision, other, at)
  }

  // In a batch, these replace any axes that an earlier step made. If they undo those, the revision
  // hasn't changed the axes, and mustn't push older ones out.
  if @past_axes.has((name, @revision)) and @find_axes(name, @revision - 1) == axes {
    @past_axes.remove((name, @revision))
  } else {
    @past_axes.put((name, @revision), axes)
  }
}

// ## Forgetting

// A new table with this name mustn't inherit the dropped one's axes.
fn State.clear_past_axes(edit self, name: Name) {
  claim if (old self).has_no_future_axes() { @has_no_future_axes() }
  claim every other: Name {
    every at: Revision {
      @recalled_axes(other, at)
        == if other == name { none } else { (old self).recalled_axes(other, at) }
    }
  } by {
    removed_rows_are_forgotten(old @past_axes, @past_axes, name, other, at)
  }

  keys = @past_axes.all().under(name).keys()
  prove every key in keys { key.0 == name }
  prove every made: Revision {
    if @past_axes.row((name, made)) is not none { keys.has((name, made)) }
  }

  for done, key in keys {
    invariant every other: (Name, Revision) {
      @past_axes.row(other)
        == if keys[..done].has(other) { none } else { (old @past_axes).row(other) }
    }

    @past_axes.remove(key)
  }
}

// `names` has the table of each step that has just run, so it may have one several times.
pub fn State.trim_past_axes(edit self, names: [Name]) {
  claim if (old self).knows_its_axes() { @knows_its_axes() and @loses_only_outgrown_axes(old self) }

  for name in names {
    invariant if (old self).knows_its_axes() {
      @knows_its_axes() and @loses_only_outgrown_axes(old self)
    }

    for _ in 0..axes_trimmed_per_step {
      // One row has the axes from before those changes.
      if @past_axes.count_under(name) <= kept_axis_changes + 1 { break }
      @remove_oldest_axes(name)
    }
  }
}

// Whether the table has as many past axes as are kept, so that older ones may be gone.
pub fn State.may_have_trimmed_axes(self, name: Name) -> Bool {
  @past_axes.count_under(name) > kept_axis_changes
}

fn State.remove_oldest_axes(edit self, name: Name) {
  claim if (old self).knows_its_axes() { @knows_its_axes() }
  claim if (old self).knows_its_axes() and (old @past_axes).count_in(:under(name)) > 1_001 {
    @loses_only_outgrown_axes(old self)
  }

  keys = @past_axes.all().under(name).limit(2).keys()
  [oldest, next] = keys[..] else panic("a table's present axes are never forgotten")
  prove oldest.0 == name and next.0 == name and oldest.1 < next.1
  prove every made: Revision {
    if @past_axes.row((name, made)) is not none { made == oldest.1 or made >= next.1 }
  }

  @past_axes.remove(oldest)
  prove every other: Name {
    every at: Revision {
      if (old self).has_no_future_axes() {
        @recalled_axes(other, at)
          == if other == name and at < next.1 { none } else { (old self).recalled_axes(other, at) }
      }
    }
  } by {
    oldest_row_is_forgotten(old @past_axes, @past_axes, name, next.1, other, at)
  }
}

// ## Terms for claims

// This is none if the table doesn't exist, was created after that revision, or has outgrown it.
pub spec fn State.recalled_axes(self, name: Name, revision: Revision) -> Axes? {
  latest_axes(@past_axes, name, revision)
}

spec fn latest_axes(past: store.Table<(Name, Revision), Axes>, name: Name, at: Revision) -> Axes? {
  if at < 0 { none } else { past.row((name, at)) else latest_axes(past, name, at - 1) }
}

// What's recalled of the present is true.
pub spec fn State.knows_its_axes(self) -> Bool {
  @has_no_future_axes() and every name: Name {
    every at: Revision {
      if at >= @revision { @recalled_axes(name, at) == @grid_of(name)?.axes }
    }
  }
}

pub spec fn State.recalls_same_past(self, before: State, name: Name) -> Bool {
  every at: Revision {
    if at < @revision { @recalled_axes(name, at) == before.recalled_axes(name, at) }
  }
}

// Whether more than 1,000 later revisions have given the table new axes.
pub spec fn State.has_outgrown(self, name: Name, at: Revision) -> Bool {
  @past_axes.count_in(:under(name)) > 1_000 and every made: Revision {
    if @past_axes.row((name, made)) is not none { made > at }
  }
}

// **Past axes are never forgotten sooner than that,** and never recalled wrongly.
pub spec fn State.recalls_or_has_outgrown(self, before: State, name: Name, at: Revision) -> Bool {
  @recalled_axes(name, at) == before.recalled_axes(name, at)
    or (@recalled_axes(name, at) is none and @has_outgrown(name, at))
}

pub spec fn State.loses_only_outgrown_axes(self, before: State) -> Bool {
  every name: Name {
    every at: Revision {
      @recalls_or_has_outgrown(before, name, at)
        and if before.has_outgrown(name, at) { @has_outgrown(name, at) }
    }
  }
}

spec fn State.has_no_future_axes(self) -> Bool {
  @revision >= 0 and every key: (Name, Revision) {
    if @past_axes.row(key) is not none { 0 <= key.1 <= @revision }
  }
}
