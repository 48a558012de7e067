// A set is a frozen copy of all the tables, which a second engineer may approve.
import server/saved_state
import server/store
import ./fixed { Fixed }
import ./limits { Table }
import ./rejection { Rejection }
import ./state { Revision }
import ./words { Name }

const max_sets = 100

// A set is named by the revision at which it was proposed, so a name is never used again.
pub type SetId = Revision

pub data Relation { lower: Name, upper: Name, gap: Fixed }

// The limits and relations are kept too, since a reviewer has to see whether any were removed.
pub data Contents { tables: List<(Name, Table)>, relations: List<Relation> }

pub data Status { proposer: Name, approver: Name? = none }

pub type Sets {
  pub readonly statuses: store.Table<SetId, Status> = store.Table(),
  contents: store.Table<SetId, Contents> = store.Table(),
}

pub Sets is store.Tables

pub fn Sets.new() -> Sets { Sets {} }

pub fn Sets.check_rules(self, before: Sets, edit tx: saved_state.Tx) {
  are_frozen = @contents.all_changes(before.contents, (_, was, now) => was is none or now is none)
  tx.guard_rule("a set's tables never change", are_frozen)
}

pub fn Sets.contents_of(self, id: SetId) -> Contents { @contents.get(id) else fail no_such_set(id) }

fn Sets.status_of(self, id: SetId) -> Status { @statuses.get(id) else fail no_such_set(id) }

fn no_such_set(id: SetId) -> Rejection { Rejection(:missing, "there's no set {id}") }

pub fn Sets.propose(edit self, id: SetId, proposer: Name, take contents: Contents) {
  if contents.tables.is_empty() { fail Rejection(:missing, "there are no tables") }
  if @statuses.size() >= max_sets { fail Rejection(:full, "there are {max_sets} sets") }
  @statuses.insert(id, Status { proposer })
  @contents.insert(id, contents)
}

pub fn Sets.approve(edit self, id: SetId, approver: Name) {
  status = @status_of(id)
  if status.approver is some(earlier) { fail Rejection(:exists, "{earlier} has approved set {id}") }
  if status.proposer == approver {
    fail Rejection(:denied, "another engineer has to approve your set")
  }

  @statuses.put(id, Status { ..status, approver })
}

pub fn Sets.discard(edit self, id: SetId) {
  _ = @status_of(id)
  @statuses.remove(id)
  @contents.remove(id)
}
