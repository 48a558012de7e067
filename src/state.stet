// The stored data, and the rules that every change to it has to follow.
import server/saved_state
import server/store
import ./grid { Axes, Grid }
import ./limits { Kind, Limit, Table }
import ./rejection { Rejection }
import ./words { Name }

const max_tables = 64

// Counts the accepted changes, from 0 in a new store.
pub type Revision = distinct Int

pub type State {
  pub readonly revision: Revision = 0,
  pub readonly tables: store.Table<Name, Table> = store.Table(),

  // All the axes that each table has had, by the revision that made them. Points are only ever
  // added, so a table has at most 127 of these.
  past_axes: store.Table<(Name, Revision), Axes> = store.Table(),
}

pub State is store.Tables

pub const database = saved_state.Database<State>.new()

pub fn State.new() -> State { State {} }

pub State is saved_state.Stored {
  // This runs after every change, and nothing is saved if a rule is broken.
  fn rules(_before: State, _after: State, edit _tx: saved_state.Tx) {}
}

// Every command begins with this, so `revision` is that of the change that's being made.
pub fn State.begin_revision(edit self) { @revision += 1 }

// ## Tables

pub fn State.table_named(self, name: Name) -> Table {
  @tables.get(name) else fail Rejection(:missing, "there's no table {name}")
}

pub fn State.create_table(edit self, name: Name, grid: Grid) {
  if @tables.has(name) { fail Rejection(:exists, "there's already a table {name}") }
  if @tables.size() >= max_tables { fail Rejection(:full, "there are {max_tables} tables") }
  @tables.insert(name, Table(grid))
  @past_axes.insert((name, @revision), grid.axes)
}

pub fn State.replace_grid(edit self, name: Name, grid: Grid) {
  before = @table_named(name)
  @tables.put(name, before.with_grid(grid))
  if grid.axes != before.grid.axes { @past_axes.insert((name, @revision), grid.axes) }
}

pub fn State.set_limit(edit self, name: Name, limit: Limit) {
  @tables.put(name, @table_named(name).with_limit(limit))
}

pub fn State.remove_limit(edit self, name: Name, kind: Kind) {
  before = @table_named(name)
  if not before.limits.any(limit => limit.kind == kind) {
    fail Rejection(:missing, "{name} has no {kind.name} limit")
  }

  @tables.put(name, before.without_limit(kind))
}

// Returns the axes that a table had at an earlier revision than the one that's being made.
pub fn State.axes_at(self, name: Name, revision: Revision) -> Axes {
  if revision >= @revision {
    fail Rejection(:missing, "there's no revision {revision} yet")
  }

  var earlier = @past_axes.all().under(name).through((name, revision)).reversed()
  latest =
    earlier.next() else fail Rejection(:stale, "{name} was created after revision {revision}")
  latest.value()
}
