// The commands that write. Each one edits a draft of the State, which is discarded if the command
// is refused, so a command doesn't have to undo its earlier edits.
part proofs/histories

import ./editing
import ./edits
import ./effects
import ./facts
import ./fixed { Fixed }
import ./grid { Axes, Direction }
import ./limits { Limit }
import ./protocol { Command, Selection, Step }
import ./receipts { Receipt, Ticket }
import ./region { Region }
import ./rejection { Rejection }
import ./sets { Relation }
import ./state { Change, Revision, State }
import ./words { Name }

// Returns the revision that the command made.
pub fn run(edit state: State, author: Name, command: Command) -> Revision {
  // **No accepted command breaks a limit or a relation.**
  claim if succeeds and (old state).keeps_limits() { state.keeps_limits() }
  claim if succeeds and (old state).keeps_relations() { state.keeps_relations() }
  claim if succeeds and (old state).is_valid() { state.is_valid() }

  // **A command does what effects.stet says,** in one new revision.
  claim if succeeds {
    result == state.revision and result == (old state).revision + 1
  }

  claim if succeeds and (old state).is_valid() {
    effects.is_carried_out(old state, state, author, command)
  }

  // It records no other revision for the feed.
  claim if succeeds {
    every at: Revision {
      if at != result and state.changes.row(at) is not none {
        identical(state.changes.row(at), (old state).changes.row(at))
      }
    }
  }

  // **A valid command is accepted,** unless it names a revision that's still to come.
  spec is_timely = effects.is_based_before(command, (old state).revision + 1)
  claim if succeeds { is_timely }
  claim if (old state).is_valid() and is_timely and effects.is_allowed(old state, author, command) {
    succeeds
  }

  // **A proposal is stale just when it's older than the latest edit,** whatever else is wrong.
  claim if command is :propose(seen) and is_timely {
    (fails Rejection { reason: :stale, .. }) == ((old state).latest_edit() > seen)
  }

  state.begin_revision()
  change = apply(edit state, author, command)

  // This waits until all the steps have run, or an earlier one could make a later one stale.
  state.trim_past_axes(command.tables())
  if command.is_edit() { state.mark_edit() }
  state.record(change)
  state.revision
}

// Like `run`, but safe to repeat.
pub fn run_once(edit state: State, author: Name, ticket: Ticket, command: Command) -> Revision {
  claim if succeeds and (old state).keeps_relations() { state.keeps_relations() }
  claim if succeeds and (old state).is_valid() { state.is_valid() }

  // **A repeat changes nothing,** and gets the first one's revision.
  spec kept = (old state).receipts.receipt(author, ticket.key)
  claim if kept is some(receipt) {
    identical(state, old state)
      and if receipt.digest == ticket.digest {
        succeeds and result == receipt.revision
      } else {
        fails
      }
  }

  // A valid command with a new key is accepted, carried out and remembered.
  claim if kept is none
      and (old state).is_valid()
      and effects.is_based_before(command, (old state).revision + 1)
      and effects.is_allowed(old state, author, command) {
    succeeds
  }

  claim if succeeds and kept is none {
    result == state.revision and state.receipts.gains((old state).receipts, author, ticket, result)
  }

  claim if succeeds and kept is none and (old state).is_valid() {
    effects.is_carried_out(old state, state, author, command)
  }

  claim if kept is none and command is :propose(seen) and seen <= (old state).revision {
    (fails Rejection { reason: :stale, .. }) == ((old state).latest_edit() > seen)
  }

  if state.receipts.find(author, ticket) is some(earlier) { return earlier }
  revision = run(edit state, author, command)
  state.receipts.add(author, ticket, revision)
  revision
}

// Returns what editors are told.
fn apply(edit state: State, author: Name, command: Command) -> Change {
  // These split the proof of `run` into smaller ones. The new revision has already begun here.
  spec is_timely = effects.is_based_before(command, (old state).revision)
  claim if succeeds { is_timely }
  claim if (old state).knows_its_axes()
      and (old state).keeps_limits()
      and is_timely
      and effects.is_allowed(old state, author, command) {
    succeeds
  }

  claim if succeeds and (old state).knows_its_axes() { state.knows_its_axes() }
  claim if succeeds and (old state).knows_its_axes() {
    effects.contents_follow(old state, state, command)
  }

  claim if succeeds and (old state).knows_its_axes() {
    effects.only_drop_forgets_axes(old state, state, effects.steps_of(command))
  }

  claim if not effects.is_edit(command) { state.has_same_contents(old state) }
  claim if succeeds and command is :propose(seen) { (old state).latest_edit() <= seen }
  claim if command is :propose(seen) and is_timely {
    (fails Rejection { reason: :stale, .. }) == ((old state).latest_edit() > seen)
  }

  claim if succeeds and (old state).sets.is_valid() {
    effects.set_tables_follow(old state, state, command)
  }

  claim if succeeds { effects.set_relations_follow(old state, state, command) }
  claim if succeeds { effects.statuses_follow(old state, state, author, command) }
  claim if succeeds { effects.benches_follow(old state, state, command) }

  fact: Text = match command {
    :single(step) => editing.run_single(edit state, step)
    :batch(steps) => return facts.of_batch(author, editing.run_batch(edit state, steps))
    :propose(seen) => {
      state.check_unedited_since(seen)
      state.sets.propose(state.revision, author, state.contents())
      facts.proposal(state.revision, author)
    }
    :approve(id) => {
      state.sets.approve(id, author)
      facts.approval(id, author)
    }
    :switch(id, benches) => {
      state.sets.switch(id, benches)
      facts.switch(id, benches)
    }
    :discard(id) => {
      state.sets.discard(id)
      facts.discarded_set(id)
    }
  }

  Change { author, fact }
}
