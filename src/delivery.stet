// How a set travels to a bench, and how the bench puts it together again. Every line names its set,
// so a bench checks for itself that it has all of one set and nothing of another.
must only panic explicitly

import ./grid { Grid }
import ./limits { Table }
import ./output { Line }
import ./rejection { Rejection }
import ./sets { SetId }
import ./state { Revision }
import ./words { Name }

pub data Part { set: SetId, name: Name, grid: Grid }

pub type Message = begin(set: SetId, table_count: Size) | load(Part) | end(set: SetId) | idle

pub const heartbeat = "IDLE\n"

pub fn lines_of(id: SetId, tables: [(Name, Table)]) -> List<Line> {
  loads = tables.map(((name, table)) => Line { start: "LOAD {id} {name} ", grid: table.grid })
  [Line { start: "BEGIN {id} {tables.size}" }] + loads + [Line { start: "END {id}" }]
}

pub fn parse(line: [u8]) -> Message {
  match line.utf8_lossy().words().list()[..] {
    ["BEGIN", set, count] => :begin(read_set(set), words.read_count(count))
    ["LOAD", set, name, temperatures, speeds, rows] => :load(Part {
      set: read_set(set),
      name: words.read_name(name),
      grid: words.read_grid(temperatures, speeds, rows),
    })
    ["END", set] => :end(read_set(set))
    ["IDLE"] => :idle
    else => fail Rejection(:unknown, "there's no such message")
  }
}

fn read_set(word: Str) -> SetId { Revision(words.read_count(word)) }

// The only thing that a bench can run.
pub type WholeSet {
  pub readonly id: SetId,
  pub readonly parts: List<Part>,
  pub readonly table_count: Size,
}
  // **A bench never mixes sets.** It has as many tables as were announced, all different, and all
  // from that one set.
  claim @parts.size == @table_count and are_all_from(@parts, @id)

pub spec fn are_all_from(parts: [Part], id: SetId) -> Bool {
  every j, part in parts {
    part.set == id and every i in 0..j { parts[i].name != part.name }
  }
}

// A set that has begun to arrive. It belongs to one connection, and is dropped if that's lost.
pub type Arrival {
  pub readonly id: SetId,
  pub readonly table_count: Size,
  pub readonly parts: List<Part> = [],
}
  claim @parts.size <= @table_count and are_all_from(@parts, @id)

pub fn Arrival.new(id: SetId, table_count: Size) -> Arrival { Arrival { id, table_count } }

pub fn Arrival.add(edit self, take part: Part) {
  claim succeeds
    == (part.set == @id
      and old @parts.size < @table_count
      and not (old @parts).any(other => other.name == part.name))
  claim @id == old @id and @table_count == old @table_count
  claim if succeeds { @parts == old @parts + [part] }

  if part.set != @id { fail Rejection(:bad, "a table is from another set") }
  if @parts.size == @table_count { fail Rejection(:bad, "a set has too many tables") }
  if @parts.any(other => other.name == part.name) { fail Rejection(:bad, "a table came twice") }
  @parts.push(part)
}

pub fn Arrival.finish(self, ended: SetId) -> WholeSet {
  claim succeeds == (ended == @id and @parts.size == @table_count)
  claim if succeeds {
    result.id == @id and result.parts == @parts and result.table_count == @table_count
  }

  if ended != @id or @parts.size != @table_count { fail Rejection(:bad, "a set is incomplete") }
  WholeSet { id: @id, parts: @parts, table_count: @table_count }
}

// Returns the set that this message completes, if it completes one.
pub fn receive(edit arrival: Arrival?, take message: Message) -> WholeSet? {
  match take message {
    :idle => none
    :begin(id, table_count) => {
      arrival = Arrival(id, table_count)
      none
    }
    :load(part) => {
      edit begun = arrival else fail Rejection(:bad, "a table came before its set")
      begun.add(part)
      none
    }
    :end(id) => (arrival.take() else fail Rejection(:bad, "a set ended before it began")).finish(id)
  }
}
