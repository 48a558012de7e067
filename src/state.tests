// These tests break each of the State's rules on purpose, which the commands never do.
import ./words

fn flat(cell: Str) -> Grid { words.read_grid("0", "0", cell) }

// Starts at revision 1 with three tables, a relation, set 1 approved and set 2 only proposed.
fn rule_broken_by(make_edit: fn(edit State) fails Rejection) -> Text? {
  var before = State.new()
  before.begin_revision()
  for name in ["fan", "pump", "spare"] { before.create_table(words.read_name(name), flat("1")) }
  before.relate("fan", "pump", 0)
  before.sets.propose(1, "ann", before.contents())
  before.sets.approve(1, "bob")
  before.sets.propose(2, "ann", before.contents())
  before.record(Change { author: "ann", fact: "first" })

  var after = copy before, tx = saved_state.fake_tx("", Moment.epoch())
  make_edit(edit after)
  saved_state.run_rules(before, after, edit tx)
  "{try tx.broken_rule}"
}

type Edit = create | drop | cells | limit | relate | unrelate | propose | approve | switch | discard

fn Edit.make(self, edit state: State) {
  match self {
    :create => state.create_table("boost", flat("1"))
    :drop => state.drop_table("spare")
    :cells => state.replace_grid("fan", flat("0"))
    :limit => state.set_limit("fan", Limit { kind: :output, least: 0, most: 9 })
    :relate => state.relate("fan", "spare", 0)
    :unrelate => state.unrelate("fan", "pump")
    :propose => state.sets.propose(3, "ann", state.contents())
    :approve => state.sets.approve(2, "bob")
    :switch => state.sets.switch(1, ["rig1"])
    :discard => state.sets.discard(2)
  }
}

test "a change that editors can see needs one new revision, and a line in the feed" {
  change = each(Edit.all)
  (revisions, is_recorded) = each((0, false), (1, false), (2, true), (1, true))
  broken = rule_broken_by(state => {
    for _ in 0..revisions { state.begin_revision() }
    change.make(edit state)
    if is_recorded { state.record(Change { author: "ann", fact: "second" }) }
  })

  if revisions == 1 and is_recorded {
    expect broken is none
  } else {
    expect broken == "editors are told of every change"
  }
}

test "a change that edits nothing, such as a repeated ONCE, needs no revision" {
  expect rule_broken_by(_ => {}) is none
}

test "a line of the feed can be forgotten, but not rewritten or written early" {
  expect rule_broken_by(state => state.changes.remove(1)) is none

  revision: Revision = each(0, 1, 2)
  expect rule_broken_by(state => state.changes.put(revision, Change { author: "bob", fact: "x" }))
    == "the feed's past is never rewritten"
}

test "data that was saved without a count of revisions since an edit takes its last for one" {
  var state = State { revision: 7 }
  state.begin_revision()
  state.check_unedited_since(7)
  expect state.check_unedited_since(6) fails Rejection(:stale, "edited at revision 7")
}
