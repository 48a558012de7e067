// What a watching editor is sent. The feed is read from the saved changes, so it has each of them
// in order, and a slow editor holds up nobody.
import ./facts
import ./queries
import ./state { Revision, State }

const batch_size = 32 << 10

// Whole lines that bring an editor up to `revision`.
pub data Update { text: Text, revision: Revision }

pub fn snapshot(state: State) -> Update {
  lines = facts.of_state(state)
  Update {
    text: "{queries.listing("SNAPSHOT {state.revision}", lines)}\n",
    revision: state.revision,
  }
}

// Returns the next batch of changes for an editor that has revision `seen`, or none if they're no
// longer kept.
pub fn changes_after(state: State, seen: Revision) -> Update? {
  var update = Update { text: "", revision: seen }
  while update.revision < state.revision and update.text.size < batch_size {
    update.revision += 1
    change = try state.changes.get(update.revision)
    update.text.add("CHANGE {update.revision} {change.author} {change.fact}\n")
  }

  update
}
