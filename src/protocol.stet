// Parses a line into a request. README.md lists the commands.
import sha256
import ./fixed { Fixed }
import ./grid { Direction, Grid }
import ./limits { Kind, Limit }
import ./receipts { Ticket }
import ./region { Indexes }
import ./rejection { Rejection }
import ./sets { SetId }
import ./state { Revision }
import ./words {
  Name, read_count, read_direction, read_grid, read_indexes, read_kind, read_limit, read_name,
  read_number,
}

const max_steps = 64

pub type Request =
  | query(Query)
  | preview(List<Step>)
  | command(Command)
  | once(Ticket, Command)
  | watch(after: Revision?)

pub type Query = show | lookup(name: Name, temperature: Fixed, speed: Fixed) | review(SetId)

pub type Command =
  | single(Step)
  | batch(List<Step>)
  | propose(seen: Revision)
  | approve(SetId)
  | switch(SetId, benches: List<Name>)
  | discard(SetId)

// An edit of a table, a limit or a relation.
pub type Step =
  | create(name: Name, grid: Grid)
  | drop(name: Name)
  | insert(name: Name, direction: Direction, point: Fixed)
  | remove(name: Name, direction: Direction, point: Fixed)
  | raise(selection: Selection, amount: Fixed)
  | smooth(selection: Selection)
  | limit(name: Name, limit: Limit)
  | unlimit(name: Name, kind: Kind)
  | relate(lower: Name, upper: Name, gap: Fixed)
  | unrelate(lower: Name, upper: Name)

// Returns the table whose grid or limits the step changes.
pub fn Step.table(self) -> Name? {
  match self {
    :create(name, _) | :drop(name) | :limit(name, _) | :unlimit(name, _) => name
    :insert(name, _, _) | :remove(name, _, _) => name
    :raise(selection, _) | :smooth(selection) => selection.name
    :relate(_, _, _) | :unrelate(_, _) => none
  }
}

// Returns that table for each of the command's steps.
pub fn Command.tables(self) -> List<Name> {
  match self {
    :single(step) if step.table() is some(name) => [name]
    :batch(steps) => steps.filter_map(step => step.table())
    else => []
  }
}

// An edit makes a proposal of any earlier revision stale, even if it changes nothing.
pub fn Command.is_edit(self) -> Bool {
  self is not :propose(_) | :approve(_) | :switch(_, _) | :discard(_)
}

// Some cells of a table, as its columns and rows were numbered at revision `seen`.
pub data Selection { name: Name, seen: Revision, columns: Indexes, rows: Indexes }

pub fn parse(line: [u8]) -> Request {
  text = line.utf8() else fail Rejection(:unknown, "a request is a line of text")
  parts = text.words().list()
  if parts[..] is not ["ONCE", _, _, ..] { return parse_words(parts) }

  :command(command) =
    parse_words(parts[2..]) else fail Rejection(:bad, "ONCE is for a command that writes")
  :once(Ticket { key: read_name(parts[1]), digest: sha256.sha256(parts[2..].join(" ")) }, command)
}

fn parse_words(parts: [Str]) -> Request {
  if parse_step(parts) is some(step) { return :command(:single(step)) }

  match parts {
    ["BATCH", _, ..] => :command(:batch(parse_steps(parts[1..])))
    ["PROPOSE", seen] => :command(:propose(read_revision(seen)))
    ["APPROVE", id] => :command(:approve(read_revision(id)))
    ["SWITCH", id, benches] =>
      :command(:switch(read_revision(id), benches.split(',').map(name => read_name(name))))
    ["DISCARD", id] => :command(:discard(read_revision(id)))
    ["REVIEW", id] => :query(:review(read_revision(id)))
    ["TRY", _, ..] => :preview(parse_steps(parts[1..]))
    ["SHOW"] => :query(:show)
    ["LOOKUP", name, temperature, speed] =>
      :query(:lookup(read_name(name), read_number(temperature), read_number(speed)))
    ["WATCH"] => :watch(none)
    ["WATCH", after] => :watch(read_revision(after))
    [verb, ..] if misuse(other_usages, verb) is some(refusal) => fail refusal
    else => fail Rejection(:unknown, "there's no such command")
  }
}

fn parse_steps(parts: [Str]) -> List<Step> {
  if parts.count(word => word == ";") >= max_steps {
    fail Rejection(:full, "a batch has at most {max_steps} steps")
  }

  var steps = List<Step>()
  for index, step_words in parts.split_where(word => word == ";") {
    found = parse_step(step_words) catch refusal { fail refusal.at_step(index) }
    step =
      found else fail Rejection(:bad, "a step edits a table, a limit or a relation").at_step(index)
    steps.push(step)
  }

  steps
}

// Returns none if the words don't begin with a step's verb.
fn parse_step(parts: [Str]) -> Step? {
  match parts {
    ["CREATE", name, temperatures, speeds, rows] =>
      :create(read_name(name), read_grid(temperatures, speeds, rows))
    ["DROP", name] => :drop(read_name(name))
    ["INSERT", name, direction, point] =>
      :insert(read_name(name), read_direction(direction), read_number(point))
    ["REMOVE", name, direction, point] =>
      :remove(read_name(name), read_direction(direction), read_number(point))
    ["RAISE", name, seen, columns, rows, amount] =>
      :raise(read_selection(name, seen, columns, rows), read_number(amount))
    ["SMOOTH", name, seen, columns, rows] => :smooth(read_selection(name, seen, columns, rows))
    ["LIMIT", name, kind, least, most] => :limit(read_name(name), read_limit(kind, least, most))
    ["UNLIMIT", name, kind] => :unlimit(read_name(name), read_kind(kind))
    ["RELATE", lower, upper, gap] => :relate(read_name(lower), read_name(upper), read_number(gap))
    ["UNRELATE", lower, upper] => :unrelate(read_name(lower), read_name(upper))
    [verb, ..] if misuse(step_usages, verb) is some(refusal) => fail refusal
    else => none
  }
}

fn read_revision(word: Str) -> Revision { Revision(read_count(word)) }

fn read_selection(name: Str, seen: Str, columns: Str, rows: Str) -> Selection {
  Selection {
    name: read_name(name),
    seen: read_revision(seen),
    columns: read_indexes(columns),
    rows: read_indexes(rows),
  }
}

const step_usages: List<Text> = [
  "CREATE table temperatures speeds rows",
  "DROP table",
  "INSERT table axis point",
  "REMOVE table axis point",
  "RAISE table revision columns rows amount",
  "SMOOTH table revision columns rows",
  "LIMIT table kind least most",
  "UNLIMIT table kind",
  "RELATE lower upper gap",
  "UNRELATE lower upper",
]

const other_usages: List<Text> = [
  "BATCH step ; step ; ...",
  "TRY step ; step ; ...",
  "PROPOSE revision",
  "REVIEW set",
  "APPROVE set",
  "SWITCH set benches",
  "DISCARD set",
  "ONCE key command",
  "SHOW",
  "LOOKUP table temperature speed",
  "WATCH [revision]",
]

// Returns the refusal for the wrong number of arguments, if one of the usages is this verb's.
fn misuse(usages: [Text], verb: Str) -> Rejection? {
  usage = try usages.first_where(line => line.cut(' ').0 == verb)
  Rejection(:args, "usage: {usage}")
}
