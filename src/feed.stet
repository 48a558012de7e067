// What a watching editor is sent. The feed is read from the saved changes, so it has each of them
// in order, and a slow editor holds up nobody.
import ./facts
import ./output { Line }
import ./queries
import ./state { Revision, State }

const update_size = 32 << 10

// Whole lines that bring an editor up to `revision`. If `text` ends partway through a batch, `rest`
// has the other facts, so a slow editor gets them even once the feed has dropped that batch.
pub data Update { text: Text, rest: List<Frozen<Text>> = [], revision: Revision }

pub data Snapshot { lines: List<Line>, revision: Revision }

pub fn snapshot(state: State) -> Snapshot {
  Snapshot {
    lines: queries.listing("SNAPSHOT {state.revision}", facts.of_state(state)),
    revision: state.revision,
  }
}

// Returns the next few changes for an editor that has revision `seen`, or none if they're no
// longer kept.
pub fn changes_after(state: State, seen: Revision) -> Update? {
  var update = Update { text: "", revision: seen }
  while update.revision < state.revision and update.text.size < update_size {
    update.revision += 1
    change = try state.changes.get(update.revision)
    update.text.add("CHANGE {update.revision} {change.author} {change.fact}\n")
    for fact in change.step_facts {
      if update.text.size < update_size {
        update.text.add("{fact.value}\n")
      } else {
        update.rest.push(fact)
      }
    }
  }

  update
}
