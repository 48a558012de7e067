// A set is a frozen copy of all the tables, which a second engineer may approve. Benches are
// switched from one approved set to another.
import server/store
import ./fixed { Fixed }
import ./limits { Table }
import ./rejection { Rejection }
import ./state { Revision }
import ./words { Name }

const max_sets = 100

// A set is named by the revision at which it was proposed, so a name is never used again.
pub type SetId = Revision

pub data Relation { lower: Name, upper: Name, gap: Fixed }

// The limits and relations are kept too, since a reviewer has to see whether any were removed.
pub data Contents { tables: List<(Name, Table)>, relations: List<Relation> }

pub data Status { proposer: Name, approver: Name? = none }

pub type Sets {
  pub readonly statuses: store.Table<SetId, Status> = store.Table(),
  tables: store.Table<(SetId, Name), Table> = store.Table(),
  relations: store.Table<SetId, List<Relation>> = store.Table(),
  pub readonly benches: store.Table<Name, SetId> = store.Table(),
}

pub Sets is store.Tables

pub fn Sets.new() -> Sets { Sets {} }

pub fn Sets.contents_of(self, id: SetId) -> Contents {
  relations = @relations.get(id) else fail no_such_set(id)
  Contents { tables: @tables_of(id), relations }
}

fn Sets.tables_of(self, id: SetId) -> List<(Name, Table)> {
  @tables.all().under(id).to_list().map((((_, name), table)) => (name, table))
}

fn Sets.status_of(self, id: SetId) -> Status { @statuses.get(id) else fail no_such_set(id) }

fn no_such_set(id: SetId) -> Rejection { Rejection(:missing, "there's no set {id}") }

pub fn Sets.propose(edit self, id: SetId, proposer: Name, take contents: Contents) {
  if contents.tables.is_empty() { fail Rejection(:missing, "there are no tables") }
  if @statuses.size() >= max_sets { fail Rejection(:full, "there are {max_sets} sets") }
  @statuses.insert(id, Status { proposer })
  @relations.insert(id, contents.relations)
  for (name, table) in contents.tables { @tables.insert((id, name), table) }
}

pub fn Sets.approve(edit self, id: SetId, approver: Name) {
  status = @status_of(id)
  if status.approver is some(earlier) { fail Rejection(:exists, "{earlier} has approved set {id}") }
  if status.proposer == approver {
    fail Rejection(:denied, "another engineer has to approve your set")
  }

  @statuses.put(id, Status { ..status, approver })
}

fn Sets.is_approved(self, id: SetId) -> Bool { @statuses.get(id)?.approver is not none }

// The benches are all switched in one change.
pub fn Sets.switch(edit self, id: SetId, benches: [Name]) {
  _ = @status_of(id)
  if not @is_approved(id) { fail Rejection(:unapproved, "set {id} hasn't been approved") }
  for bench in benches { @benches.put(bench, id) }
}

// Returns none until the bench is first switched.
pub fn Sets.set_for(self, bench: Name) -> (SetId, List<(Name, Table)>)? {
  // **Only an approved set is handed out for a bench,** and it's the one that it was switched to.
  claim if result is some((id, tables)) {
    @benches.row(bench) == id
      and every (name, table) in tables { @tables.row((id, name)) == table }
      and @statuses.row(id)?.approver is not none
  }

  id = try @benches.get(bench)
  if not @is_approved(id) { panic("a bench only has an approved set") }
  (id, @tables_of(id))
}

fn Sets.bench_with(self, id: SetId) -> Name? {
  @benches.all().to_list().first_where(((_, set)) => set == id)?.0
}

pub fn Sets.discard(edit self, id: SetId) {
  _ = @status_of(id)
  if @bench_with(id) is some(bench) { fail Rejection(:used, "{bench} has set {id}") }
  @statuses.remove(id)
  @relations.remove(id)
  for key in @tables.all().under(id).keys() { @tables.remove(key) }
}

// ## Rules for every change

// A set's rows are only added when it's proposed, and only removed when it's discarded.
pub fn Sets.stay_frozen(self, before: Sets) -> Bool {
  @tables.all_changes(
    before.tables,
    ((id, _), _, table) => @comes_or_goes(before, id, table is not none),
  )
    and @relations.all_changes(
      before.relations,
      (id, _, gaps) => @comes_or_goes(before, id, gaps is not none),
    )
}

fn Sets.comes_or_goes(self, before: Sets, id: SetId, comes: Bool) -> Bool {
  @statuses.has(id) == comes and before.statuses.has(id) != comes
}

pub fn Sets.are_approved_fairly(self, before: Sets) -> Bool {
  @statuses.all_changes(before.statuses, (_, earlier, later) => match (earlier, later) {
    (_, none) => true
    (none, some(status)) => status.approver is none
    (some(was), some(status)) => was.approver is none
      and status.proposer == was.proposer
      and status.approver != status.proposer
  })
}

// This can be broken by switching a bench, or by changing or removing the set that it has.
pub fn Sets.keep_benches_approved(self, before: Sets) -> Bool {
  @benches.all_changes(before.benches, (_, _, set) => set is some(id) and @is_approved(id))
    and @statuses.all_changes(
      before.statuses,
      (id, _, _) => @is_approved(id) or @bench_with(id) is none,
    )
}

pub fn Sets.are_unchanged(self, before: Sets) -> Bool {
  // A new table won't compile until it's listed here.
  Sets { statuses, tables, relations, benches } = self
  statuses.all_changes(before.statuses, (_, _, _) => false)
    and tables.all_changes(before.tables, (_, _, _) => false)
    and relations.all_changes(before.relations, (_, _, _) => false)
    and benches.all_changes(before.benches, (_, _, _) => false)
}

// ## What's true of the sets between changes

pub spec fn Sets.is_valid(self) -> Bool {
  (every id: SetId {
    if @statuses.row(id) is some(status) { status.approver != status.proposer }
  })
    and every bench: Name {
      if @benches.row(bench) is some(id) { @statuses.row(id)?.approver is not none }
    }
}
