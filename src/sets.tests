// These tests break each rule about sets on purpose, which the commands never do.
import server/saved_state
import ./state { Change, State }
import ./words

fn one_table(cell: Str) -> Contents {
  Contents { tables: [("fan", Table(words.read_grid("0", "0", cell)))], relations: [] }
}

// Starts with set 1 approved and on a bench, and set 2 only proposed.
fn is_allowed(make_edit: fn(edit Sets) fails Rejection) -> Bool {
  var before = State.new()
  before.sets.propose(1, "ann", one_table("1"))
  before.sets.approve(1, "bob")
  before.sets.switch(1, ["rig1"])
  before.sets.propose(2, "ann", one_table("2"))

  var after = copy before, tx = saved_state.fake_tx("", Moment.epoch())
  after.begin_revision()
  make_edit(edit after.sets)
  after.record(Change { author: "ann", fact: "an edit" })
  saved_state.run_rules(before, after, edit tx)
  tx.broken_rule is none
}

test "a set's tables can't be changed" {
  expect is_allowed(sets => sets.discard(2))
  (_, other) = one_table("3").tables[0]
  expect not is_allowed(sets => sets.tables.put((2, "fan"), other))
  expect not is_allowed(sets => sets.tables.put((2, "pump"), other))
  expect not is_allowed(sets => sets.tables.remove((2, "fan")))
  expect not is_allowed(sets => sets.relations.put(2, [
    Relation { lower: "a", upper: "b", gap: 0 },
  ]))
  expect not is_allowed(sets => {
    sets.discard(2)
    sets.tables.put((2, "pump"), other)
  })
}

test "a bench can't be left with a set that isn't approved" {
  expect is_allowed(sets => sets.switch(1, ["rig2"]))
  expect not is_allowed(sets => sets.benches.put("rig1", 2))
  expect not is_allowed(sets => sets.statuses.put(1, Status { proposer: "ann" }))
  expect not is_allowed(sets => sets.statuses.remove(1))
  expect not is_allowed(sets => sets.benches.remove("rig1"))
}

test "a set can't be approved by its proposer, twice or as it's proposed" {
  expect is_allowed(sets => sets.approve(2, "bob"))

  (id, status): (SetId, Status) = each(
    (2, Status { proposer: "ann", approver: "ann" }),
    (2, Status { proposer: "bob", approver: "ann" }),
    (1, Status { proposer: "ann", approver: "cy" }),
    (3, Status { proposer: "ann", approver: "bob" }),
  )
  expect not is_allowed(sets => sets.statuses.put(id, status))
}
