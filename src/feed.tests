// Three engineers send random commands, while an editor mirrors the feed. The editor is written
// from README.md and uses none of the server's code, so it also serves as a plain model of the
// rules.
import sim
import ./helpers { reply_to, send, text_of }
import ./state { Change }
import ./words

data MirroredTable { temperatures: List<F64>, speeds: List<F64>, rows: List<List<F64>> }

data Mirror {
  tables: Map<Text, MirroredTable> = Map(),
  limits: Map<(Text, Text), (F64, F64)> = Map(),
  relations: Map<(Text, Text), F64> = Map(),
  sets: Map<Text, List<Text>> = Map(),  // The proposer, and then the approver.
  benches: Map<Text, Text> = Map(),
}

fn number(word: Str) -> F64 { word.to_float() else panic("not a number") }
fn index(word: Str) -> Int { word.to_int() else panic("not an index") }
fn numbers(word: Str) -> List<F64> { word.split(',').map(part => number(part)) }
fn block(word: Str) -> List<List<F64>> { word.split('/').map(row => numbers(row)) }

fn Mirror.apply(edit self, fact: [Str]) {
  match fact {
    ["TABLE", name, temperatures, speeds, rows] => @tables[name] = MirroredTable {
      temperatures: numbers(temperatures),
      speeds: numbers(speeds),
      rows: block(rows),
    }
    ["DROP", name] => {
      @tables.swap_remove(name)
      @limits.retain((key, _) => key.0 != name)
    }
    ["POINT", name, "temperature", at, point, cells] => {
      edit table = @tables[name]
      table.temperatures.insert(index(at), number(point))
      for row, cell in numbers(cells) { table.rows[row].insert(index(at), cell) }
    }
    ["POINT", name, "speed", at, point, cells] => {
      edit table = @tables[name]
      table.speeds.insert(index(at), number(point))
      table.rows.insert(index(at), numbers(cells))
    }
    ["UNPOINT", name, "temperature", at, point] => {
      edit table = @tables[name]
      expect table.temperatures.remove(index(at)) == number(point)
      for edit row in table.rows { _ = row.remove(index(at)) }
    }
    ["UNPOINT", name, "speed", at, point] => {
      edit table = @tables[name]
      expect table.speeds.remove(index(at)) == number(point)
      _ = table.rows.remove(index(at))
    }
    ["CELLS", name, left, first, rows] => {
      edit table = @tables[name]
      for row, cells in block(rows) {
        for column, cell in cells { table.rows[index(first) + row][index(left) + column] = cell }
      }
    }
    ["UNCHANGED", _] => {}
    ["LIMIT", name, kind, least, most] => @limits[(name, kind)] = (number(least), number(most))
    ["UNLIMIT", name, kind] => _ = @limits.swap_remove((name, kind))
    ["RELATE", lower, upper, gap] => @relations[(lower, upper)] = number(gap)
    ["UNRELATE", lower, upper] => _ = @relations.swap_remove((lower, upper))
    ["SET", id, proposer] => @sets[id] = [proposer]
    ["APPROVED", id, approver] => @sets[id].push(approver)
    ["DISCARD", id] => _ = @sets.swap_remove(id)
    ["SWITCH", id, benches] => for bench in benches.split(',') { @benches[bench] = id }
    else => panic("the editor doesn't know this fact")
  }
}

fn mirror_of_snapshot(state: State) -> Mirror {
  var mirror = Mirror {}
  text = text_of(snapshot(state).lines)
  for line in text.lines()[1..] { mirror.apply(line.words().list()) }
  mirror
}

// A set is named by its revision, so it has to have what the editor showed then.
fn expect_frozen_sets(state: State, history: [Mirror]) {
  for id, _ in history[history.size - 1].sets {
    var reviewed = Mirror {}
    text = reply_to(state, "REVIEW {id}")
    for line in text.lines()[1..] { reviewed.apply(line.words().list()) }
    expect reviewed == Mirror { ..history[index(id)], sets: Map(), benches: Map() }
  }
}

// ## The plain model

const edit_verbs: List<Text> = [
  "CREATE", "DROP", "INSERT", "REMOVE", "RAISE", "SMOOTH", "LIMIT", "UNLIMIT", "RELATE", "UNRELATE",
]

// `verbs` has the verb of each accepted request, beginning with revision 1's.
fn reply_to_proposal(seen: Int, verbs: [Text], mirror: Mirror) -> Text {
  if seen > verbs.size { return "ERR missing there's no revision {seen} yet" }
  if verbs.find_last_where(verb => verb == "BATCH" or edit_verbs.has(verb)) is some(at)
      and at + 1 > seen {
    return "ERR stale edited at revision {at + 1}"
  }

  if mirror.tables.is_empty() { "ERR missing there are no tables" } else { "OK {verbs.size + 1}" }
}

fn along(points: [F64], values: [F64], at: F64) -> F64 {
  if at <= points[0] { return values[0] }
  for i in 1..points.size {
    if at <= points[i] {
      return values[i - 1]
        + (values[i] - values[i - 1]) * (at - points[i - 1]) / (points[i] - points[i - 1])
    }
  }

  values[values.size - 1]
}

fn MirroredTable.at(self, temperature: F64, speed: F64) -> F64 {
  along(@speeds, @rows.map(row => along(@temperatures, row, temperature)), speed)
}

const float_error = 1e-9
const half_a_thousandth = 0.0005 + float_error

fn places() -> List<(F64, F64)> {
  List.filled_by(81, i => (F64(i % 9) * 3.1 - 2.0, F64(i / 9) * 3.1 - 2.0))
}

fn slopes(points: [F64], values: [F64]) -> List<F64> {
  List.filled_by(points.size - 1, i => (values[i + 1] - values[i]) / (points[i + 1] - points[i]))
}

fn Mirror.expect_rules(self) {
  for _, table in @tables {
    for points in [table.temperatures, table.speeds] {
      for i in 1..points.size { expect points[i - 1] < points[i] }
    }
  }

  for (name, kind), (least, most) in @limits {
    table = @tables[name]
    limited = match kind {
      "output" => table.rows.flat_map(row => row)
      "temperature_slope" => table.rows.flat_map(row => slopes(table.temperatures, row))
      else => List
        .filled_by(
          table.temperatures.size,
          i => slopes(table.speeds, table.rows.map(row => row[i])),
        )
        .flat_map(column => column)
    }

    expect limited.all(value => least - float_error <= value <= most + float_error)
  }

  for (lower, upper), gap in @relations {
    for (x, y) in places() {
      expect @tables[lower].at(x, y) + gap <= @tables[upper].at(x, y) + float_error
    }
  }

  for _, id in @benches {
    expect @sets[id] is [proposer, approver] and proposer != approver
  }
}

// An increase adds what it would have added to the outputs of the table that its author saw.
fn expect_increase(
  seen: MirroredTable,
  before: MirroredTable,
  after: MirroredTable,
  request: [Str],
) {
  increase = MirroredTable {
    ..seen,
    rows: List.filled_by(seen.speeds.size, row => List.filled_by(seen.temperatures.size, column => {
      if selects(request[3], column) and selects(request[4], row) {
        number(request[5])
      } else {
        0.0
      }
    })),
  }

  for row, y in before.speeds {
    for column, x in before.temperatures {
      added = after.rows[row][column] - before.rows[row][column]
      expect (added - increase.at(x, y)).abs() <= half_a_thousandth
    }
  }

  // Each selected output gets all of it, even if its own cell has been removed.
  for y in seen.speeds {
    for x in seen.temperatures {
      if spans(request[3], seen.temperatures, x) and spans(request[4], seen.speeds, y) {
        expect (after.at(x, y) - before.at(x, y) - number(request[5])).abs() <= float_error
      }
    }
  }
}

fn selects(word: Str, at: Int) -> Bool {
  (first, last) = word.cut('-')
  index(first) <= at <= index(last else first)
}

// Smoothing works on today's cells, between the temperatures and speeds that its author selected.
fn expect_smoothing(
  seen: MirroredTable,
  before: MirroredTable,
  after: MirroredTable,
  request: [Str],
) {
  for row, y in before.speeds {
    for column, x in before.temperatures {
      cell = before.rows[row][column]
      if spans(request[3], seen.temperatures, x) and spans(request[4], seen.speeds, y) {
        in_row = without_cell(before.temperatures, before.rows[row], column)
        in_column = without_cell(before.speeds, before.rows.map(cells => cells[column]), row)
        exact = cell / 2.0 + in_row / 4.0 + in_column / 4.0
        expect (after.rows[row][column] - exact).abs() <= half_a_thousandth
      } else {
        expect after.rows[row][column] == cell
      }
    }
  }
}

fn spans(word: Str, points: [F64], at: F64) -> Bool {
  (first, last) = word.cut('-')
  points[index(first)] <= at <= points[index(last else first)]
}

// Returns what a cell's neighbours would give in its place, or the cell itself at an end.
fn without_cell(points: [F64], values: [F64], i: Int) -> F64 {
  if i == 0 or i == points.size - 1 { return values[i] }
  along([points[i - 1], points[i + 1]], [values[i - 1], values[i + 1]], points[i])
}

// No output changes at or beyond the points that the author saw next to the selection.
fn expect_no_stray_change(
  seen: MirroredTable,
  before: MirroredTable,
  after: MirroredTable,
  request: [Str],
) {
  for y in seen.speeds + before.speeds {
    for x in seen.temperatures + before.temperatures {
      if leaves_out(request[3], seen.temperatures, x) or leaves_out(request[4], seen.speeds, y) {
        expect (after.at(x, y) - before.at(x, y)).abs() <= float_error
      }
    }
  }
}

fn leaves_out(word: Str, points: [F64], at: F64) -> Bool {
  (first, last) = word.cut('-')
  points[..index(first)].any(point => at <= point)
    or points[index(last else first) + 1..].any(point => at >= point)
}

// Gives the points of the named revision, or of the table that an earlier step created, and those
// that earlier steps inserted, less those that they removed. The cells aren't used.
fn table_seen(name: Str, named: Mirror, earlier: [[Str]]) -> MirroredTable {
  created = earlier.find_last_where(step => step[0] == "CREATE" and step[1] == name)
  var seen = if created is some(at) {
    MirroredTable {
      temperatures: numbers(earlier[at][2]),
      speeds: numbers(earlier[at][3]),
      rows: [],
    }
  } else {
    named.tables[name]
  }

  for step in earlier[(created else 0)..] {
    if step is ["INSERT" | "REMOVE", table, direction, point] and table == name {
      edit points = if direction == "speed" { seen.speeds } else { seen.temperatures }
      points.retain(other => other != number(point))
      if step[0] == "INSERT" { points.push(number(point)) }
      points.sort_by(each_point => each_point)
    }
  }

  seen
}

// Applies the fact that a command or a step brought, and checks its arithmetic.
fn Mirror.follow(edit self, history: [Mirror], earlier: [[Str]], step: [Str], fact: Str) {
  before = copy @tables
  @apply(fact.words().list())
  if step is ["RAISE" | "SMOOTH", name, revision, ..] {
    seen = table_seen(name, history[index(revision)], earlier)
    expect_no_stray_change(seen, before[name], @tables[name], step)
    if step[0] == "RAISE" {
      expect_increase(seen, before[name], @tables[name], step)
    } else {
      expect_smoothing(seen, before[name], @tables[name], step)
    }
  } else if step is ["INSERT", name, ..] {
    for (x, y) in places() {
      expect (@tables[name].at(x, y) - before[name].at(x, y)).abs() <= half_a_thousandth
    }
  } else if step is ["REMOVE", name, direction, point] {
    expect fact.starts_with("UNPOINT {name} {direction} ") and fact.ends_with(" {point}")
  }
}

// ## Random sessions

fn pick(choices: [Text]) -> Text { choices[Sim.below(choices.size)] }

fn random_indexes() -> Text {
  first = Sim.below(3)
  "{first}-{first + Sim.below(3)}"
}

// Gives an axis, and one of its points if the table exists.
fn random_point(mirror: Mirror, name: Str) -> Text {
  table = mirror.tables.get(name) else return "speed 0"
  pick(table.temperatures.map(x => "temperature {x}") + table.speeds.map(y => "speed {y}"))
}

fn random_request(revision: Int, mirror: Mirror) -> Text {
  (name, other) = (pick(["a", "b"]), pick(["a", "b"]))
  selection = "{name} {max(revision - Sim.below(12), 0)} {random_indexes()} {random_indexes()}"
  kind = pick(["output", "temperature_slope", "speed_slope"])
  set = pick(mirror.sets.keys() + ["0"])
  match Sim.below(31) {
    0..=1 => "CREATE {name} {pick(["0,7,20", "1,3,18"])} 0,11,20 0,1,2/1,2,3/2,3,4"
    2..=5 => "INSERT {name} {pick(["temperature", "speed"])} {Sim.below(25) - 2}.{Sim.below(1000)}"
    6..=12 => "RAISE {selection} {Sim.below(9) - 4}.{Sim.below(1000)}"
    13..=14 => "SMOOTH {selection}"
    15..=16 => "LIMIT {name} {kind} -{Sim.below(4)} {1 + Sim.below(8)}"
    17..=18 => "RELATE {name} {other} -{Sim.below(4)}"
    19 => pick(["UNLIMIT {name} {kind}", "UNRELATE {name} {other}", "DROP {name}", "DISCARD {set}"])
    20 => "PROPOSE {revision}"
    21..=23 => "PROPOSE {max(revision + 1 - Sim.below(6), 0)}"
    24 => "APPROVE {set}"
    25..=27 => "REMOVE {name} {random_point(mirror, name)}"
    28 => "INSERT {name} speed {pick(["0", "11", "20"])}"  // This may put a point back.
    else => "SWITCH {set} {pick(["rig1", "rig1,rig2"])}"
  }
}

// Most steps that can't run are left out, or few batches would be accepted.
fn random_batch(state: State, mirror: Mirror) -> Text {
  var steps = List<Text>()
  size = 1 + Sim.below(8)
  while steps.size < size {
    step = random_request(Int(state.revision), mirror)
    if not edit_verbs.has(step.cut(' ').0) { continue }
    steps.push(step)
    is_refused = reply_to(state, "TRY {steps.join(" ; ")}").contains(" step {steps.size} ")
    if is_refused and Sim.below(30) > 0 { _ = steps.pop() }
  }

  "BATCH {steps.join(" ; ")}"
}

fn expect_mirror_follows(request_count: Int, has_batches: Bool) {
  simulate(() => {
    var state = State.new(), history: List<Mirror> = [Mirror {}], verbs = List<Text>()
    for turn in 0..request_count {
      before = history[history.size - 1]
      request = if has_batches and turn % 3 == 0 {
        random_batch(state, before)
      } else {
        random_request(history.size - 1, before)
      }

      start = state.revision
      previewed = request.strip_prefix("BATCH ").map(steps => reply_to(state, "TRY {steps}"))
      author = words.read_name(pick(["ann", "bob", "cy"]))
      reply = send(edit state, request, author)
      parts = request.words().list()
      if parts[..] is ["PROPOSE", seen] {
        expect reply == reply_to_proposal(index(seen), verbs, before)
      }

      if reply.starts_with("ERR ") {
        if previewed is some(refusal) { expect refusal == reply }
        continue
      }

      sent = feed_after(state, start)
      prefix = "CHANGE {history.size} {author} "
      expect sent.starts_with(prefix)
      lines = sent.trim_prefix(prefix).lines()
      var after = copy before
      if previewed is some(preview) {
        steps = parts[1..].split_where(word => word == ";")
        expect lines[0] == "BATCH {steps.size}" and lines.size == 1 + steps.size
        expect preview == "OK {start} {steps.size}\n{lines[1..].join("\n")}"
        for i, step in steps { after.follow(history, steps[..i], step, lines[1 + i]) }
      } else {
        expect lines.size == 1
        after.follow(history, [], parts, lines[0])
      }

      expect after == mirror_of_snapshot(state)
      after.expect_rules()
      if parts[..] is ["PROPOSE", seen] {
        expect after == Mirror { ..history[index(seen)], sets: after.sets, benches: after.benches }
      }

      history.push(after)
      verbs.push(parts[0])
    }

    expect_frozen_sets(state, history)
  })
}

test "an editor's mirror always equals the server's tables, and keeps the rules" {
  expect_mirror_follows(90, has_batches: false)
}

test "an editor's mirror follows batches, each of which does what its preview said" {
  expect_mirror_follows(30, has_batches: true)
}

// ## What's kept

fn feed_after(state: State, start: Revision) -> Text {
  var seen = start, sent = ""
  while seen < state.revision {
    update = changes_after(state, seen) else panic("the change is kept")
    sent.add(update.text)
    for fact in update.rest { sent.add("{fact.value}\n") }
    seen = update.revision
  }

  sent
}

test "an editor can catch up on the latest 2,000 changes, in order and with none left out" {
  var state = State.new()
  for i in 1..=2_001 {
    state.begin_revision()
    state.record(Change { author: "ann", fact: "UNCHANGED t{i}" })
  }

  expect changes_after(state, 0) is none

  expect feed_after(state, 1)
    == List.filled_by(2_000, i => "CHANGE {i + 2} ann UNCHANGED t{i + 2}\n").join("")
}

// 0 stands for a single command.
type StepCount = Int where 0 <= it <= 64

test "the feed keeps as many whole batches as fit in 2,000 changes" (pattern: [StepCount; 4]) {
  var state = State.new(), changes = List<Text>(), counts = List<Int>()
  while counts.sum() < 2_200 {
    for size in pattern {
      state.begin_revision()
      steps = List.filled_by(size, i => "UNCHANGED a-long-name-{i}")
      if size == 0 {
        state.record(Change { author: "ann", fact: "DROP t" })
        changes.push("CHANGE {state.revision} ann DROP t\n")
      } else {
        state.record(facts.of_batch("ann", steps))
        changes.push("CHANGE {state.revision} ann BATCH {size}\n{steps.join("\n")}\n")
      }

      counts.push(max(size, 1))
    }
  }

  var dropped = 0
  while counts[dropped..].sum() > 2_000 { dropped += 1 }
  expect state.changes.size() == changes.size - dropped
  expect changes_after(state, Revision(dropped - 1)) is none
  expect feed_after(state, Revision(dropped)) == changes[dropped..].join("")
}
