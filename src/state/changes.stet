// The record of the latest changes, which the feed is read from.
part of state

const kept_changes = 2_000

// `fact` is the line that tells editors what changed, and a batch has another for each step. Those
// can take megabytes, so they're shared with the editors that are being sent them.
pub data Change { author: Name, fact: Text, step_facts: List<Frozen<Text>> = [] }

// A batch counts as one change for each step. This is how many that is beyond the first.
fn Change.extra_count(self) -> Size {
  if @step_facts.is_empty() { 0 } else { @step_facts.size - 1 }
}

// Every command ends with this.
pub fn State.record(edit self, take change: Change) {
  claim @changes.row(@revision) == old change
  claim every at: Revision {
    if at != @revision and @changes.row(at) is not none {
      identical(@changes.row(at), (old @changes).row(at))
    }
  }

  oldest = @revision - Revision(@changes.size())
  @extra_changes += change.extra_count()
  @changes.insert(@revision, change)
  for past in oldest..@revision {
    if @changes.size() + @extra_changes <= kept_changes { return }
    extra = @changes.read(past, kept => kept.extra_count()) else panic("the feed has no gaps")
    @extra_changes -= extra
    @changes.remove(past)
  }
}
