// How the rows of `past_axes` decide which axes are recalled. Each lemma counts down from `at`.
part of state

type PastAxes = store.Table<(Name, Revision), Axes>

proof fn skips_gap(past: PastAxes, name: Name, made: Revision, at: Revision) {
  spec is_gap = every later: Revision {
    if made < later <= at { past.row((name, later)) is none }
  }

  claim if is_gap and (made <= at or made < 0) {
    latest_axes(past, name, at) == latest_axes(past, name, made)
  }

  if at >= 0 and at > made { skips_gap(past, name, made, at - 1) }
}

proof fn last_row_decides(
  before: PastAxes,
  after: PastAxes,
  name: Name,
  made: Revision,
  other: Name,
  at: Revision,
) {
  require made >= 0, after.differs_only_at(before, (name, made))
  require every later: Revision {
    if later > made { before.row((name, later)) is none }
  }

  claim latest_axes(after, other, at)
    == if other == name and at >= made {
      after.row((name, made)) else latest_axes(before, name, made - 1)
    } else {
      latest_axes(before, other, at)
    }

  if at >= 0 { last_row_decides(before, after, name, made, other, at - 1) }
}

proof fn oldest_row_is_forgotten(
  before: PastAxes,
  after: PastAxes,
  name: Name,
  first_kept: Revision,
  other: Name,
  at: Revision,
) {
  require before.row((name, first_kept)) is not none
  require every made: Revision {
    after.row((other, made))
      == if other == name and made < first_kept { none } else { before.row((other, made)) }
  }

  claim latest_axes(after, other, at)
    == if other == name and at < first_kept { none } else { latest_axes(before, other, at) }

  if at >= 0 {
    oldest_row_is_forgotten(before, after, name, first_kept, other, at - 1)
  }
}

proof fn removed_rows_are_forgotten(
  before: PastAxes,
  after: PastAxes,
  name: Name,
  other: Name,
  at: Revision,
) {
  require every made: Revision {
    after.row((other, made)) == if other == name { none } else { before.row((other, made)) }
  }

  claim latest_axes(after, other, at)
    == if other == name { none } else { latest_axes(before, other, at) }

  if at >= 0 {
    removed_rows_are_forgotten(before, after, name, other, at - 1)
  }
}
