// The stored data, and the rules that every change to it has to follow.
part proofs/state

import server/saved_state
import server/store
import ./fixed { Fixed }
import ./grid { Axes, Grid }
import ./limits { Kind, Limit, Table }
import ./receipts { Receipts }
import ./rejection { Rejection }
import ./relations
import ./sets { Contents, Relation, Sets }
import ./words { Name }

const max_tables = 64
const max_relations = 64
const kept_changes = 2_000

// An edit may name a revision after which this many have changed its table's axes.
const kept_axis_changes = 1_000

// Older data may have any number of past axes, and there isn't memory to forget them all at once.
// At this rate, the longest batch forgets about as many as a DROP.
const axes_forgotten_per_step = 16

// Counts the accepted changes, from 0 in a new store.
pub type Revision = distinct Int

// `fact` is the line that tells editors what changed, and a batch has another for each step. Those
// can take megabytes, so they're shared with the editors that are being sent them.
pub data Change { author: Name, fact: Text, step_facts: List<Frozen<Text>> = [] }

// A batch counts as one change for each step. This is how many that is beyond the first.
fn Change.extra_count(self) -> Size {
  if @step_facts.is_empty() { 0 } else { @step_facts.size - 1 }
}

pub type State {
  pub readonly revision: Revision = 0,

  // How many of the latest revisions weren't edits. It's a count so that data that was saved
  // without it takes its last revision for an edit.
  revisions_since_edit: Size = 0,
  pub readonly tables: store.Table<Name, Table> = store.Table(),

  // The gap between each related pair of tables, by the lower one's name and the upper one's.
  pub readonly relations: store.Table<(Name, Name), Fixed> = store.Table(),

  // The latest axes that each table has had, by the revision that made them.
  past_axes: store.Table<(Name, Revision), Axes> = store.Table(),

  // The latest changes, for editors to catch up on.
  pub readonly changes: store.Table<Revision, Change> = store.Table(),

  // The sum of those changes' `extra_count`.
  extra_changes: Size = 0,
  pub sets: Sets = Sets.new(),
  pub receipts: Receipts = Receipts.new(),
}

pub State is store.Tables

pub const database = saved_state.Database<State>.new()

pub fn State.new() -> State { State {} }

pub State is saved_state.Stored {
  // This runs after every change, and nothing is saved if a rule is broken.
  fn rules(before: State, after: State, edit tx: saved_state.Tx) {
    // A new table won't compile until it's listed here. Editors don't see those that are ignored.
    State {
      revision,
      tables,
      relations: gaps,
      changes,
      sets: all_sets,
      revisions_since_edit: _,
      past_axes: _,
      extra_changes: _,
      receipts: _,
    } = after

    is_recorded = revision == before.revision + 1 and changes.has(revision)
    edits_nothing = tables.all_changes(before.tables, (_, _, _) => false)
      and gaps.all_changes(before.relations, (_, _, _) => false)
      and all_sets.are_unchanged(before.sets)
    kept_told = tx.keeps_rule(
      "editors are told of every change",
      is_recorded or (revision == before.revision and edits_nothing),
    )
    proved require kept_told

    // An old change may be removed, since an editor that needs it gets a snapshot.
    is_only_extended = changes.all_changes(
      before.changes,
      (at, _, change) => change is none or before.revision < at <= revision,
    )
    kept_history = tx.keeps_rule("the feed's past is never rewritten", is_only_extended)
    proved require kept_history

    kept_frozen = tx.keeps_rule("a set's tables never change", all_sets.stay_frozen(before.sets))
    proved require kept_frozen

    kept_fair = tx.keeps_rule(
      "a set is approved once, and not by its proposer",
      all_sets.are_approved_fairly(before.sets),
    )
    proved require kept_fair

    are_approved = all_sets.keep_benches_approved(before.sets)
    tx.guard_rule("a bench only has an approved set", are_approved)

    if not tx.skips_proof {
      proved require if before.is_valid() { are_approved }
      proved require if before.is_valid() { after.is_valid() }
    }
  }
}

// What's true of a new store, and stays true through every change. Nothing tests it at run time.
pub spec fn State.is_valid(self) -> Bool {
  @keeps_limits()
    and @keeps_relations()
    and @knows_its_axes()
    and @sets.is_valid()
    and @receipts.are_up_to(@revision)
}

pub proof fn new_state_is_valid() { claim State {}.is_valid() }

// Every command begins with this, so `revision` is that of the change that's being made.
pub fn State.begin_revision(edit self) {
  @revision += 1
  @revisions_since_edit += 1
}

// Makes this revision the latest edit.
pub fn State.mark_edit(edit self) { @revisions_since_edit = 0 }

// The tables, limits and relations have been the same since this revision.
pub fn State.latest_edit(self) -> Revision { @revision - Revision(@revisions_since_edit) }

// Every command ends with this.
pub fn State.record(edit self, take change: Change) {
  claim @changes.row(@revision) == old change

  oldest = @revision - Revision(@changes.size())
  @extra_changes += change.extra_count()
  @changes.insert(@revision, change)
  for past in oldest..@revision {
    if @changes.size() + @extra_changes <= kept_changes { return }
    extra = @changes.read(past, kept => kept.extra_count()) else panic("the feed has no gaps")
    @extra_changes -= extra
    @changes.remove(past)
  }
}

// A command can only name an earlier revision than the one that it's making.
pub fn State.check_is_past(self, revision: Revision) {
  if revision >= @revision {
    fail Rejection(:missing, "there's no revision {revision} yet")
  }
}

pub fn State.check_unedited_since(self, seen: Revision) {
  @check_is_past(seen)
  if @latest_edit() > seen {
    fail Rejection(:stale, "edited at revision {@latest_edit()}")
  }
}

pub fn State.contents(self) -> Contents {
  claim result.tables.size == @tables.count_in(:all)
  claim every (name, table) in result.tables { @tables.row(name) == table }
  claim every name: Name {
    if @tables.row(name) is not none { result.tables.any(entry => entry.0 == name) }
  }

  claim every relation: Relation { result.relations.has(relation) == @has_relation(relation) }

  Contents {
    tables: @tables.all().to_list(),
    relations: @relations.all()
      .to_list()
      .map((((lower, upper), gap)) => Relation { lower, upper, gap }),
  }
}

// ## Tables
// An edit may break a limit or a relation. editing.stet checks those once a command's edits are
// made.

pub fn State.table_named(self, name: Name) -> Table {
  @tables.get(name) else fail Rejection(:missing, "there's no table {name}")
}

pub spec fn State.grid_of(self, name: Name) -> Grid? { @tables.row(name)?.grid }

pub spec fn State.has_limit(self, name: Name, limit: Limit) -> Bool {
  @tables.row(name) is some(table) and table.limits.has(limit)
}

pub spec fn State.has_same_contents(self, other: State) -> Bool {
  (every name: Name { @tables.row(name) == other.tables.row(name) })
    and every pair: (Name, Name) { @relations.row(pair) == other.relations.row(pair) }
}

// Whether the two agree on all that a step reads or edits, apart from the revision.
pub spec fn State.has_same_workspace(self, other: State) -> Bool {
  identical(@tables, other.tables)
    and identical(@relations, other.relations)
    and identical(@past_axes, other.past_axes)
}

pub fn State.create_table(edit self, name: Name, grid: Grid) {
  claim if succeeds and (old self).keeps_relations() { @keeps_relations() }
  claim if succeeds and (old self).knows_its_axes() {
    @knows_its_axes() and every other: Name { @recalls_same_past(old self, other) }
  }

  claim succeeds == ((old @tables).row(name) is none and (old @tables).count_in(:all) < 64)
  claim if succeeds {
    @tables.row(name) is some(table)
      and table.grid == grid
      and table.limits == []
      and @tables.differs_only_at(old @tables, name)
  }

  if @tables.has(name) { fail Rejection(:exists, "there's already a table {name}") }
  if @tables.size() >= max_tables { fail Rejection(:full, "there are {max_tables} tables") }
  @tables.insert(name, Table(grid))
  @remember_axes(name, grid.axes)
}

pub fn State.drop_table(edit self, name: Name) {
  claim if succeeds and (old self).keeps_relations() { @keeps_relations() }
  claim succeeds == ((old @tables).row(name) is not none and @is_unrelated(name))
  claim if succeeds and (old self).knows_its_axes() {
    @knows_its_axes() and every other: Name { other == name or @recalls_same_past(old self, other) }
  }

  claim if succeeds {
    every at: Revision { @recalled_axes(name, at) is none }
  }

  claim if succeeds {
    @tables.row(name) is none and @tables.differs_only_at(old @tables, name)
  }

  _ = @table_named(name)
  if @relations_of(name).first() is some((lower, upper)) {
    fail Rejection(:used, "{lower} is related to {upper}")
  }

  @tables.remove(name)
  @forget_axes(name)
}

pub fn State.replace_grid(edit self, name: Name, grid: Grid) {
  claim succeeds == ((old @tables).row(name) is not none)
  claim if succeeds and (old self).knows_its_axes() {
    @knows_its_axes() and every other: Name { @recalls_same_past(old self, other) }
  }

  claim if succeeds {
    (old @tables).row(name) is some(was)
      and @tables.row(name) is some(now)
      and now.grid == grid
      and now.limits == was.limits
      and @tables.differs_only_at(old @tables, name)
  }

  before = @table_named(name)
  @tables.put(name, before.with_grid(grid))
  if grid.axes != before.grid.axes { @remember_axes(name, grid.axes) }
}

pub fn State.set_limit(edit self, name: Name, limit: Limit) {
  claim if succeeds and (old self).keeps_relations() { @keeps_relations() }
  claim succeeds == ((old @tables).row(name) is not none)
  claim if succeeds {
    @grid_of(name) == (old self).grid_of(name) and @tables.differs_only_at(old @tables, name)
  }

  claim if succeeds {
    every other: Limit {
      @has_limit(name, other)
        == (other == limit or (other.kind != limit.kind and (old self).has_limit(name, other)))
    }
  }

  @tables.put(name, @table_named(name).with_limit(limit))
}

pub fn State.remove_limit(edit self, name: Name, kind: Kind) {
  claim if succeeds and (old self).keeps_relations() { @keeps_relations() }
  claim succeeds
    == ((old @tables).row(name) is some(was) and was.limits.any(limit => limit.kind == kind))
  claim if succeeds {
    @grid_of(name) == (old self).grid_of(name) and @tables.differs_only_at(old @tables, name)
  }

  claim if succeeds {
    every other: Limit {
      @has_limit(name, other) == (other.kind != kind and (old self).has_limit(name, other))
    }
  }

  before = @table_named(name)
  if not before.limits.any(limit => limit.kind == kind) {
    fail Rejection(:missing, "{name} has no {kind.name} limit")
  }

  @tables.put(name, before.without_limit(kind))
}

pub fn State.find_limit_breach(self, name: Name) -> Text? {
  claim (result is none) == @keeps_limits_of(name)

  try @tables.read(name, table => table.find_breach())
}

// **No table breaks its limits.**
pub spec fn State.keeps_limits(self) -> Bool {
  every name: Name { @keeps_limits_of(name) }
}

pub spec fn State.keeps_limits_of(self, name: Name) -> Bool {
  if @tables.row(name) is some(table) { table.keeps_limits() }
}

// ## Past axes

// Returns the axes that a table had at an earlier revision than the one that's being made, or none
// if it was created after that or they've been forgotten.
pub fn State.axes_at(self, name: Name, revision: Revision) -> Axes? {
  claim succeeds == (revision < @revision)
  claim if succeeds and @knows_its_axes() { result == @recalled_axes(name, revision) }

  @check_is_past(revision)
  @find_axes(name, revision)
}

fn State.find_axes(self, name: Name, revision: Revision) -> Axes? {
  claim if @has_no_future_axes() { result == @recalled_axes(name, revision) }

  keys = @past_axes.all().under(name).through((name, revision)).reversed().limit(1).keys()
  prove every key in keys { key.0 == name and key.1 <= revision }
  prove every made: Revision {
    if made <= revision and @past_axes.row((name, made)) is not none {
      keys.size == 1 and made <= keys[0].1
    }
  }

  proof skips_gap(@past_axes, name, if keys.size == 0 { -1 } else { keys[0].1 }, revision)
  latest = try keys.first()
  @past_axes.get(latest) else panic("the key was just found")
}

fn State.remember_axes(edit self, name: Name, axes: Axes) {
  claim if (old self).has_no_future_axes() { @has_no_future_axes() }
  claim every other: Name {
    every at: Revision {
      if (old self).has_no_future_axes() {
        @recalled_axes(other, at)
          == if other == name and at >= @revision {
            some(axes)
          } else {
            (old self).recalled_axes(other, at)
          }
      }
    }
  } by {
    last_row_decides(old @past_axes, @past_axes, name, @revision, other, at)
  }

  // In a batch, these replace any axes that an earlier step made. If they undo those, the revision
  // hasn't changed the axes, and mustn't push older ones out.
  if @past_axes.has((name, @revision)) and @find_axes(name, @revision - 1) == axes {
    @past_axes.remove((name, @revision))
  } else {
    @past_axes.put((name, @revision), axes)
  }
}

pub fn State.forget_excess_axes(edit self, name: Name) {
  claim if (old self).knows_its_axes() { @knows_its_axes() and @forgets_only_old_axes(old self) }

  for _ in 0..axes_forgotten_per_step {
    // One row has the axes from before those changes.
    if @past_axes.count_under(name) <= kept_axis_changes + 1 { return }
    @forget_oldest_axes(name)
  }
}

fn State.forget_oldest_axes(edit self, name: Name) {
  claim if (old self).knows_its_axes() { @knows_its_axes() }
  claim if (old self).knows_its_axes() and (old @past_axes).count_in(:under(name)) > 1_001 {
    @forgets_only_old_axes(old self)
  }

  keys = @past_axes.all().under(name).limit(2).keys()
  [oldest, next] = keys[..] else panic("a table's present axes are never forgotten")
  prove oldest.0 == name and next.0 == name and oldest.1 < next.1
  prove every made: Revision {
    if @past_axes.row((name, made)) is not none { made == oldest.1 or made >= next.1 }
  }

  @past_axes.remove(oldest)
  prove every other: Name {
    every at: Revision {
      if (old self).has_no_future_axes() {
        @recalled_axes(other, at)
          == if other == name and at < next.1 { none } else { (old self).recalled_axes(other, at) }
      }
    }
  } by {
    oldest_row_is_forgotten(old @past_axes, @past_axes, name, next.1, other, at)
  }
}

// Whether any of the table's past axes may have been forgotten for their age.
pub fn State.has_full_history(self, name: Name) -> Bool {
  @past_axes.count_under(name) > kept_axis_changes
}

fn State.forget_axes(edit self, name: Name) {
  claim if (old self).has_no_future_axes() { @has_no_future_axes() }
  claim every other: Name {
    every at: Revision {
      @recalled_axes(other, at)
        == if other == name { none } else { (old self).recalled_axes(other, at) }
    }
  } by {
    removed_rows_are_forgotten(old @past_axes, @past_axes, name, other, at)
  }

  keys = @past_axes.all().under(name).keys()
  prove every key in keys { key.0 == name }
  prove every made: Revision {
    if @past_axes.row((name, made)) is not none { keys.has((name, made)) }
  }

  for done, key in keys {
    invariant every other: (Name, Revision) {
      @past_axes.row(other)
        == if keys[..done].has(other) { none } else { (old @past_axes).row(other) }
    }

    @past_axes.remove(key)
  }
}

// This is none if the table doesn't exist, was created after that revision, or has outgrown it.
pub spec fn State.recalled_axes(self, name: Name, revision: Revision) -> Axes? {
  latest_axes(@past_axes, name, revision)
}

spec fn latest_axes(past: store.Table<(Name, Revision), Axes>, name: Name, at: Revision) -> Axes? {
  if at < 0 { none } else { past.row((name, at)) else latest_axes(past, name, at - 1) }
}

// What's recalled of the present is true.
pub spec fn State.knows_its_axes(self) -> Bool {
  @has_no_future_axes() and every name: Name {
    every at: Revision {
      if at >= @revision { @recalled_axes(name, at) == @grid_of(name)?.axes }
    }
  }
}

pub spec fn State.recalls_same_past(self, before: State, name: Name) -> Bool {
  every at: Revision {
    if at < @revision { @recalled_axes(name, at) == before.recalled_axes(name, at) }
  }
}

// Whether more than 1,000 later revisions have given the table new axes.
pub spec fn State.has_outgrown(self, name: Name, at: Revision) -> Bool {
  @past_axes.count_in(:under(name)) > 1_000 and every made: Revision {
    if @past_axes.row((name, made)) is not none { made > at }
  }
}

// **Past axes are never forgotten sooner than that,** and never recalled wrongly.
pub spec fn State.recalls_or_has_outgrown(self, before: State, name: Name, at: Revision) -> Bool {
  @recalled_axes(name, at) == before.recalled_axes(name, at)
    or (@recalled_axes(name, at) is none and @has_outgrown(name, at))
}

pub spec fn State.forgets_only_old_axes(self, before: State) -> Bool {
  every name: Name {
    every at: Revision {
      @recalls_or_has_outgrown(before, name, at)
        and if before.has_outgrown(name, at) { @has_outgrown(name, at) }
    }
  }
}

spec fn State.has_no_future_axes(self) -> Bool {
  @revision >= 0 and every key: (Name, Revision) {
    if @past_axes.row(key) is not none { 0 <= key.1 <= @revision }
  }
}

// ## Relations

// The gap replaces any that the pair had.
pub fn State.relate(edit self, lower: Name, upper: Name, gap: Fixed) {
  claim succeeds == (old self).can_relate(lower, upper)

  if lower == upper { fail Rejection(:bad, "a relation is between two tables") }
  @relations.put((lower, upper), gap)
  if @relations.size() > max_relations {
    fail Rejection(:full, "there are {max_relations} relations")
  }

  for name in [lower, upper] { _ = @table_named(name) }
}

pub fn State.unrelate(edit self, lower: Name, upper: Name) {
  claim if succeeds and (old self).keeps_relations() { @keeps_relations() }

  if not @relations.has((lower, upper)) {
    fail Rejection(:missing, "{lower} isn't related to {upper}")
  }

  @relations.remove((lower, upper))
}

fn State.relations_of(self, name: Name) -> List<(Name, Name)> {
  claim every pair in result {
    @relations.row(pair) is not none and (pair.0 == name or pair.1 == name)
  }

  claim every lower: Name {
    every upper: Name {
      if @relations.row((lower, upper)) is not none and (lower == name or upper == name) {
        result.has((lower, upper))
      }
    }
  }

  @relations.all().keys().filter(((lower, upper)) => lower == name or upper == name)
}

pub fn State.check_relation(self, lower: Name, upper: Name) {
  claim if succeeds { @keeps_relation(lower, upper) }
  claim if @keeps_relation_exactly(lower, upper) { succeeds }

  gap = @relations.get((lower, upper)) else panic("the tables are related")
  breach = relations.find_breach(@table_named(lower).grid, @table_named(upper).grid, gap)
  if breach is some((temperature, speed)) {
    fail Rejection(:relation, "{lower} {upper} at {fixed.text(temperature)} {fixed.text(speed)}")
  }
}

// Every relation is between two tables that exist, and holds at every temperature and speed.
pub spec fn State.keeps_relations(self) -> Bool {
  every lower: Name {
    every upper: Name { @keeps_relation(lower, upper) }
  }
}

pub spec fn State.keeps_relation(self, lower: Name, upper: Name) -> Bool {
  if @relations.row((lower, upper)) is some(gap) {
    @tables.row(lower) is some(low)
      and @tables.row(upper) is some(high)
      and relations.holds(low.grid, high.grid, gap)
  }
}

// The same before rounding.
pub spec fn State.keeps_relations_exactly(self) -> Bool {
  every lower: Name {
    every upper: Name { @keeps_relation_exactly(lower, upper) }
  }
}

pub spec fn State.keeps_relation_exactly(self, lower: Name, upper: Name) -> Bool {
  if @relations.row((lower, upper)) is some(gap) { @allows_relation(lower, upper, gap) }
}

pub spec fn State.has_relation(self, relation: Relation) -> Bool {
  @relations.row((relation.lower, relation.upper)) == relation.gap
}

pub spec fn State.is_unrelated(self, name: Name) -> Bool {
  every pair: (Name, Name) {
    if @relations.row(pair) is not none { pair.0 != name and pair.1 != name }
  }
}

pub spec fn State.can_relate(self, lower: Name, upper: Name) -> Bool {
  others = @relations.count_in(:all) - if @relations.row((lower, upper)) is none { 0 } else { 1 }
  lower != upper and others < 64 and @grid_of(lower) is not none and @grid_of(upper) is not none
}

pub spec fn State.allows_relation(self, lower: Name, upper: Name, gap: Fixed) -> Bool {
  have_gap(@grid_of(lower), @grid_of(upper), gap)
}

// Whether the table would keep all of its limits and relations with this grid.
pub spec fn State.allows_grid(self, name: Name, grid: Grid) -> Bool {
  table = @tables.row(name) else return false
  (every limit in table.limits { limit.holds_for(grid) }) and every pair: (Name, Name) {
    if @relations.row(pair) is some(gap) and (pair.0 == name or pair.1 == name) {
      lower = if pair.0 == name { some(grid) } else { @grid_of(pair.0) }
      upper = if pair.1 == name { some(grid) } else { @grid_of(pair.1) }
      have_gap(lower, upper, gap)
    }
  }
}

spec fn have_gap(lower: Grid?, upper: Grid?, gap: Fixed) -> Bool {
  lower is some(low) and upper is some(high) and relations.holds_exactly(low, high, gap)
}
