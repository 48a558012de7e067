// The stored data, and the rules that every change to it has to follow.
part state/changes, state/past_axes, state/relations, state/tables, proofs/past_axes

import server/saved_state
import server/store
import ./fixed { Fixed }
import ./grid { Axes, Grid }
import ./limits { Kind, Limit, Table }
import ./receipts { Receipts }
import ./rejection { Rejection }
import ./relations
import ./sets { Contents, Relation, Sets }
import ./words { Name }

// Counts the accepted changes, from 0 in a new store.
pub type Revision = distinct Int

pub type State {
  pub readonly revision: Revision = 0,

  // How many of the latest revisions weren't edits. It's a count so that data that was saved
  // without it takes its last revision for an edit.
  revisions_since_edit: Size = 0,
  pub readonly tables: store.Table<Name, Table> = store.Table(),

  // The gap between each related pair of tables, by the lower one's name and the upper one's.
  pub readonly relations: store.Table<(Name, Name), Fixed> = store.Table(),

  // The latest axes that each table has had, by the revision that made them.
  past_axes: store.Table<(Name, Revision), Axes> = store.Table(),

  // The latest changes, for editors to catch up on.
  pub readonly changes: store.Table<Revision, Change> = store.Table(),

  // The sum of those changes' `extra_count`.
  extra_changes: Size = 0,
  pub sets: Sets = Sets.new(),
  pub receipts: Receipts = Receipts.new(),
}

pub State is store.Tables

pub const database = saved_state.Database<State>.new()

pub fn State.new() -> State { State {} }

// ## Rules for every change

pub State is saved_state.Stored {
  // This runs after every change, and nothing is saved if a rule is broken.
  fn rules(before: State, after: State, edit tx: saved_state.Tx) {
    // A new table won't compile until it's listed here. Editors don't see those that are ignored.
    State {
      revision,
      tables,
      relations: gaps,
      changes,
      sets: all_sets,
      revisions_since_edit: _,
      past_axes: _,
      extra_changes: _,
      receipts: _,
    } = after

    is_recorded = revision == before.revision + 1 and changes.has(revision)
    edits_nothing = tables.all_changes(before.tables, (_, _, _) => false)
      and gaps.all_changes(before.relations, (_, _, _) => false)
      and all_sets.are_unchanged(before.sets)
    kept_told = tx.keeps_rule(
      "editors are told of every change",
      is_recorded or (revision == before.revision and edits_nothing),
    )
    proved require kept_told

    // An old change may be removed, since an editor that needs it gets a snapshot.
    is_only_extended = changes.all_changes(
      before.changes,
      (at, _, change) => change is none or before.revision < at <= revision,
    )
    kept_feed = tx.keeps_rule("the feed's past is never rewritten", is_only_extended)
    proved require kept_feed

    kept_frozen = tx.keeps_rule("a set's tables never change", all_sets.stay_frozen(before.sets))
    proved require kept_frozen

    kept_fair = tx.keeps_rule(
      "a set is approved once, and not by its proposer",
      all_sets.are_approved_fairly(before.sets),
    )
    proved require kept_fair

    are_approved = all_sets.keep_benches_approved(before.sets)
    tx.guard_rule("a bench only has an approved set", are_approved)

    if not tx.skips_proof {
      proved require if before.is_valid() { are_approved }
      proved require if before.is_valid() { after.is_valid() }
    }
  }
}

// What's true of a new store, and stays true through every change. Nothing tests it at run time.
pub spec fn State.is_valid(self) -> Bool {
  @keeps_limits()
    and @keeps_relations()
    and @knows_its_axes()
    and @sets.is_valid()
    and @receipts.are_up_to(@revision)
}

pub proof fn new_state_is_valid() { claim State {}.is_valid() }

// ## Revisions

// Every command begins with this, so `revision` is that of the change that's being made.
pub fn State.begin_revision(edit self) {
  @revision += 1
  @revisions_since_edit += 1
}

// Makes this revision the latest edit.
pub fn State.mark_edit(edit self) { @revisions_since_edit = 0 }

// The tables, limits and relations have been the same since this revision.
pub fn State.latest_edit(self) -> Revision { @revision - Revision(@revisions_since_edit) }

// A command can only name an earlier revision than the one that it's making.
pub fn State.check_is_past(self, revision: Revision) {
  if revision >= @revision {
    fail Rejection(:missing, "there's no revision {revision} yet")
  }
}

pub fn State.check_unedited_since(self, seen: Revision) {
  @check_is_past(seen)
  if @latest_edit() > seen {
    fail Rejection(:stale, "edited at revision {@latest_edit()}")
  }
}

// ## Tables and relations together

pub fn State.contents(self) -> Contents {
  claim result.tables.size == @tables.count_in(:all)
  claim every (name, table) in result.tables { @tables.row(name) == table }
  claim every name: Name {
    if @tables.row(name) is not none { result.tables.any(entry => entry.0 == name) }
  }

  claim every relation: Relation { result.relations.has(relation) == @has_relation(relation) }

  Contents {
    tables: @tables.all().to_list(),
    relations: @relations.all()
      .to_list()
      .map((((lower, upper), gap)) => Relation { lower, upper, gap }),
  }
}

pub spec fn State.has_same_contents(self, other: State) -> Bool {
  (every name: Name { @tables.row(name) == other.tables.row(name) })
    and every pair: (Name, Name) { @relations.row(pair) == other.relations.row(pair) }
}

// Whether the two agree on all that a step reads or edits, apart from the revision.
pub spec fn State.has_same_workspace(self, other: State) -> Bool {
  identical(@tables, other.tables)
    and identical(@relations, other.relations)
    and identical(@past_axes, other.past_axes)
}
