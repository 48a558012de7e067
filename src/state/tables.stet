// The present tables and their limits. An edit may break a limit, and editing.stet checks them once
// a command's edits are made.
part of state

const max_tables = 64

pub fn State.table_named(self, name: Name) -> Table {
  @tables.get(name) else fail Rejection(:missing, "there's no table {name}")
}

pub fn State.create_table(edit self, name: Name, grid: Grid) {
  claim if succeeds and (old self).keeps_relations() { @keeps_relations() }
  claim if succeeds and (old self).knows_its_axes() {
    @knows_its_axes() and every other: Name { @recalls_same_past(old self, other) }
  }

  claim succeeds == ((old @tables).row(name) is none and (old @tables).count_in(:all) < 64)
  claim if succeeds {
    @tables.row(name) is some(table)
      and table.grid == grid
      and table.limits == []
      and @tables.differs_only_at(old @tables, name)
  }

  if @tables.has(name) { fail Rejection(:exists, "there's already a table {name}") }
  if @tables.size() >= max_tables { fail Rejection(:full, "there are {max_tables} tables") }
  @tables.insert(name, Table(grid))
  @remember_axes(name, grid.axes)
}

pub fn State.drop_table(edit self, name: Name) {
  claim if succeeds and (old self).keeps_relations() { @keeps_relations() }
  claim succeeds == ((old @tables).row(name) is not none and @is_unrelated(name))
  claim if succeeds and (old self).knows_its_axes() {
    @knows_its_axes() and every other: Name { other == name or @recalls_same_past(old self, other) }
  }

  claim if succeeds {
    every at: Revision { @recalled_axes(name, at) is none }
  }

  claim if succeeds {
    @tables.row(name) is none and @tables.differs_only_at(old @tables, name)
  }

  _ = @table_named(name)
  if @relations_of(name).first() is some((lower, upper)) {
    fail Rejection(:used, "{lower} is related to {upper}")
  }

  @tables.remove(name)
  @clear_past_axes(name)
}

pub fn State.replace_grid(edit self, name: Name, grid: Grid) {
  claim succeeds == ((old @tables).row(name) is not none)
  claim if succeeds and (old self).knows_its_axes() {
    @knows_its_axes() and every other: Name { @recalls_same_past(old self, other) }
  }

  claim if succeeds {
    (old @tables).row(name) is some(was)
      and @tables.row(name) is some(now)
      and now.grid == grid
      and now.limits == was.limits
      and @tables.differs_only_at(old @tables, name)
  }

  before = @table_named(name)
  @tables.put(name, before.with_grid(grid))
  if grid.axes != before.grid.axes { @remember_axes(name, grid.axes) }
}

pub fn State.set_limit(edit self, name: Name, limit: Limit) {
  claim if succeeds and (old self).keeps_relations() { @keeps_relations() }
  claim succeeds == ((old @tables).row(name) is not none)
  claim if succeeds {
    @grid_of(name) == (old self).grid_of(name) and @tables.differs_only_at(old @tables, name)
  }

  claim if succeeds {
    every other: Limit {
      @has_limit(name, other)
        == (other == limit or (other.kind != limit.kind and (old self).has_limit(name, other)))
    }
  }

  @tables.put(name, @table_named(name).with_limit(limit))
}

pub fn State.remove_limit(edit self, name: Name, kind: Kind) {
  claim if succeeds and (old self).keeps_relations() { @keeps_relations() }
  claim succeeds
    == ((old @tables).row(name) is some(was) and was.limits.any(limit => limit.kind == kind))
  claim if succeeds {
    @grid_of(name) == (old self).grid_of(name) and @tables.differs_only_at(old @tables, name)
  }

  claim if succeeds {
    every other: Limit {
      @has_limit(name, other) == (other.kind != kind and (old self).has_limit(name, other))
    }
  }

  before = @table_named(name)
  if not before.limits.any(limit => limit.kind == kind) {
    fail Rejection(:missing, "{name} has no {kind.name} limit")
  }

  @tables.put(name, before.without_limit(kind))
}

pub fn State.find_limit_breach(self, name: Name) -> Text? {
  claim (result is none) == @keeps_limits_of(name)

  try @tables.read(name, table => table.find_breach())
}

// ## Terms for claims

pub spec fn State.grid_of(self, name: Name) -> Grid? { @tables.row(name)?.grid }

pub spec fn State.has_limit(self, name: Name, limit: Limit) -> Bool {
  @tables.row(name) is some(table) and table.limits.has(limit)
}

// **No table breaks its limits.**
pub spec fn State.keeps_limits(self) -> Bool {
  every name: Name { @keeps_limits_of(name) }
}

pub spec fn State.keeps_limits_of(self, name: Name) -> Bool {
  if @tables.row(name) is some(table) { table.keeps_limits() }
}
