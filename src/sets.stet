// A set is a frozen copy of all the tables, which a second engineer may approve. Benches are
// switched from one approved set to another.
import server/store
import ./fixed { Fixed }
import ./limits { Table }
import ./rejection { Rejection }
import ./state { Revision }
import ./words { Name }

const max_sets = 100

// A set is named by the revision at which it was proposed, so a name is never used again.
pub type SetId = Revision

pub data Relation { lower: Name, upper: Name, gap: Fixed }

// The limits and relations are kept too, since a reviewer has to see whether any were removed.
pub data Contents { tables: List<(Name, Table)>, relations: List<Relation> }

pub data Status { proposer: Name, approver: Name? = none }

pub type Sets {
  pub readonly statuses: store.Table<SetId, Status> = store.Table(),
  tables: store.Table<(SetId, Name), Table> = store.Table(),
  relations: store.Table<SetId, List<Relation>> = store.Table(),
  pub readonly benches: store.Table<Name, SetId> = store.Table(),
}

pub Sets is store.Tables

pub fn Sets.new() -> Sets { Sets {} }

pub fn Sets.contents_of(self, id: SetId) -> Contents {
  // A reviewer sees just the tables that a bench would get.
  claim if succeeds { @is_listed_in(id, result.tables) }

  relations = @relations.get(id) else fail no_such_set(id)
  Contents { tables: @tables_of(id), relations }
}

fn Sets.tables_of(self, id: SetId) -> List<(Name, Table)> {
  claim @is_listed_in(id, result)

  rows = @tables.all().under(id).to_list()
  prove every row in rows { row.0.0 == id }
  prove every j in 0..rows.size {
    every i in 0..j { rows[i].0 < rows[j].0 }
  }

  prove every j in 0..rows.size {
    every i in 0..j { rows[i].0.1 != rows[j].0.1 }
  }

  rows.map((((_, name), table)) => (name, table))
}

fn Sets.status_of(self, id: SetId) -> Status { @statuses.get(id) else fail no_such_set(id) }

fn no_such_set(id: SetId) -> Rejection { Rejection(:missing, "there's no set {id}") }

pub fn Sets.propose(edit self, id: SetId, proposer: Name, take contents: Contents) {
  spec are_within_limits = every (_, table) in (old contents).tables { table.keeps_limits() }
  claim if succeeds and (old self).is_valid() and are_within_limits { @is_valid() }
  claim if succeeds {
    (old @statuses).row(id) is none
      and @statuses.row(id) == Status { proposer }
      and @statuses.differs_only_at(old @statuses, id)
  }

  claim succeeds == (contents.tables.size > 0 and (old self).statuses.count_in(:all) < 100)
  claim if succeeds {
    every (name, table) in contents.tables { @table_in(id, name) == table }
  }

  claim if succeeds {
    every other: SetId {
      every name: Name {
        @table_in(other, name) == (old self).table_in(other, name)
          or (other == id and contents.tables.any(entry => entry.0 == name))
      }
    }
  }

  claim if succeeds {
    @relations.row(id) == contents.relations and @relations.differs_only_at(old @relations, id)
  }

  if contents.tables.is_empty() { fail Rejection(:missing, "there are no tables") }
  if @statuses.size() >= max_sets { fail Rejection(:full, "there are {max_sets} sets") }
  @statuses.insert(id, Status { proposer })
  @relations.insert(id, contents.relations)

  // Nothing is shared after a restart, so sets that only fit by sharing couldn't be loaded again.
  for (name, table) in contents.tables { @tables.insert((id, name), table.with_own_grid()) }
}

pub fn Sets.approve(edit self, id: SetId, approver: Name) {
  claim if succeeds and (old self).is_valid() { @is_valid() }
  claim succeeds
    == ((old @statuses).row(id) is some(was) and was.approver is none and was.proposer != approver)
  claim if succeeds and (old @statuses).row(id) is some(was) {
    @statuses.row(id) == Status { ..was, approver } and @statuses.differs_only_at(old @statuses, id)
  }

  status = @status_of(id)
  if status.approver is some(earlier) { fail Rejection(:exists, "{earlier} has approved set {id}") }
  if status.proposer == approver {
    fail Rejection(:denied, "another engineer has to approve your set")
  }

  @statuses.put(id, Status { ..status, approver })
}

fn Sets.is_approved(self, id: SetId) -> Bool { @statuses.get(id)?.approver is not none }

// The benches are all switched in one change.
pub fn Sets.switch(edit self, id: SetId, benches: [Name]) {
  claim if succeeds and (old self).is_valid() { @is_valid() }
  claim succeeds == (@statuses.row(id)?.approver is not none)
  claim if succeeds {
    every bench: Name {
      @benches.row(bench) == if benches.has(bench) { some(id) } else { (old @benches).row(bench) }
    }
  }

  _ = @status_of(id)
  if not @is_approved(id) { fail Rejection(:unapproved, "set {id} hasn't been approved") }
  for bench in benches { @benches.put(bench, id) }
}

// Returns none until the bench is first switched.
pub fn Sets.set_for(self, bench: Name) -> (SetId, List<(Name, Table)>)? {
  // **A bench is handed all of one approved set,** and it's the one that it was switched to.
  claim (result is none) == (@benches.row(bench) is none)
  claim if result is some((id, tables)) {
    @benches.row(bench) == id
      and @is_listed_in(id, tables)
      and @statuses.row(id)?.approver is not none
  }

  // It takes two engineers to put a table on a bench.
  claim if @is_valid() and result is some((id, _)) {
    @statuses.row(id) is some(status)
      and status.approver is some(approver)
      and approver != status.proposer
  }

  // A bench's tables are within their limits.
  claim if @is_valid() and result is some((_, tables)) {
    every (_, table) in tables { table.keeps_limits() }
  }

  id = try @benches.get(bench)
  if not @is_approved(id) { panic("a bench only has an approved set") }
  (id, @tables_of(id))
}

fn Sets.bench_with(self, id: SetId) -> Name? {
  @benches.all().to_list().first_where(((_, set)) => set == id)?.0
}

pub fn Sets.discard(edit self, id: SetId) {
  claim if succeeds and (old self).is_valid() { @is_valid() }
  claim succeeds
    == ((old @statuses).row(id) is not none and every bench: Name { @benches.row(bench) != id })
  claim if succeeds {
    @statuses.row(id) is none and @statuses.differs_only_at(old @statuses, id)
  }

  claim if succeeds {
    every other: SetId {
      every name: Name {
        @table_in(other, name) == if other == id { none } else { (old self).table_in(other, name) }
      }
    }
  }

  claim if succeeds {
    @relations.row(id) is none and @relations.differs_only_at(old @relations, id)
  }

  _ = @status_of(id)
  if @bench_with(id) is some(bench) { fail Rejection(:used, "{bench} has set {id}") }
  @statuses.remove(id)
  @relations.remove(id)
  keys = @tables.all().under(id).keys()
  prove every key in keys { key.0 == id }
  prove every name: Name {
    if @table_in(id, name) is not none { keys.has((id, name)) }
  }

  for done, key in keys {
    invariant every other: (SetId, Name) {
      @tables.row(other) == if keys[..done].has(other) { none } else { (old @tables).row(other) }
    }

    @tables.remove(key)
  }
}

// ## Rules for every change

// A set's rows are only added when it's proposed, and only removed when it's discarded.
pub fn Sets.stay_frozen(self, before: Sets) -> Bool {
  @tables.all_changes(
    before.tables,
    ((id, _), _, table) => @comes_or_goes(before, id, table is not none),
  )
    and @relations.all_changes(
      before.relations,
      (id, _, gaps) => @comes_or_goes(before, id, gaps is not none),
    )
}

fn Sets.comes_or_goes(self, before: Sets, id: SetId, comes: Bool) -> Bool {
  @statuses.has(id) == comes and before.statuses.has(id) != comes
}

pub fn Sets.are_approved_fairly(self, before: Sets) -> Bool {
  @statuses.all_changes(before.statuses, (_, earlier, later) => match (earlier, later) {
    (_, none) => true
    (none, some(status)) => status.approver is none
    (some(was), some(status)) => was.approver is none
      and status.proposer == was.proposer
      and status.approver != status.proposer
  })
}

// This can be broken by switching a bench, or by changing or removing the set that it has.
pub fn Sets.keep_benches_approved(self, before: Sets) -> Bool {
  spec none_loses_its_set = every bench: Name {
    if before.benches.row(bench) is not none { @benches.row(bench) is not none }
  }

  claim if @is_valid() and none_loses_its_set and @benches.has_same_origin(before.benches) {
    result
  }

  @benches.all_changes(before.benches, (_, _, set) => set is some(id) and @is_approved(id))
    and @statuses.all_changes(
      before.statuses,
      (id, _, _) => @is_approved(id) or @bench_with(id) is none,
    )
}

pub fn Sets.are_unchanged(self, before: Sets) -> Bool {
  // A new table won't compile until it's listed here.
  Sets { statuses, tables, relations, benches } = self
  statuses.all_changes(before.statuses, (_, _, _) => false)
    and tables.all_changes(before.tables, (_, _, _) => false)
    and relations.all_changes(before.relations, (_, _, _) => false)
    and benches.all_changes(before.benches, (_, _, _) => false)
}

// ## Terms for claims

pub spec fn Sets.table_in(self, id: SetId, name: Name) -> Table? { @tables.row((id, name)) }

pub spec fn Sets.has_relation(self, id: SetId, relation: Relation) -> Bool {
  @relations.row(id) is some(relations) and relations.has(relation)
}

// The list has each of the set's tables once, and no others.
pub spec fn Sets.is_listed_in(self, id: SetId, tables: [(Name, Table)]) -> Bool {
  (every (name, table) in tables { @table_in(id, name) == table })
    and (every name: Name {
      if @table_in(id, name) is not none { tables.any(entry => entry.0 == name) }
    })
    and every j in 0..tables.size {
      every i in 0..j { tables[i].0 != tables[j].0 }
    }
}

pub spec fn Sets.is_valid(self) -> Bool {
  none_is_self_approved = every id: SetId {
    if @statuses.row(id) is some(status) { status.approver != status.proposer }
  }

  benches_are_approved = every bench: Name {
    if @benches.row(bench) is some(id) { @statuses.row(id)?.approver is not none }
  }

  no_table_is_left_over = every id: SetId {
    every name: Name {
      if @table_in(id, name) is not none { @statuses.row(id) is not none }
    }
  }

  limits_are_kept = every id: SetId {
    every name: Name {
      if @table_in(id, name) is some(table) { table.keeps_limits() }
    }
  }

  none_is_self_approved and benches_are_approved and no_table_is_left_over and limits_are_kept
}
