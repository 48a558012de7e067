// What stays true from one step of a batch to the next.
part of editing

spec fn only_breaks_what_is_checked(before: State, after: State, steps: [Step]) -> Bool {
  other_limits_hold = every name: Name {
    if before.keeps_limits_of(name) and not steps.any(step => step.table() == name) {
      after.keeps_limits_of(name)
    }
  }

  other_limits_hold and every lower: Name {
    every upper: Name {
      if before.keeps_relation(lower, upper)
          and not steps.any(step => may_break_relation(step, lower, upper)) {
        after.keeps_relation(lower, upper)
      }
    }
  }
}

// A step selects the same cells in the State that the earlier ones left as in the first.
proof fn selection_is_unmoved(first: State, reached: State, earlier: [Step], step: Step) {
  claim if effects.only_drop_forgets_axes(first, reached, earlier)
      and effects.selects_before(step, reached.revision) {
    effects.selected_by(reached, earlier, step) == effects.selected_by(first, earlier, step)
  }

  if step is :raise(selection, _) | :smooth(selection) {
    dropped_axes_are_unseen(
      first.recalled_axes(selection.name, selection.seen),
      selection.name,
      earlier,
    )
  }
}

proof fn dropped_axes_are_unseen(named: Axes?, name: Name, earlier: [Step]) {
  claim if earlier.has(:drop(name)) {
    effects.axes_seen(named, name, earlier) == effects.axes_seen(none, name, earlier)
  }

  if earlier.size > 0 {
    dropped_axes_are_unseen(named, name, earlier[..earlier.size - 1])
  }
}
