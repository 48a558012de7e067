// The lines that an editor mirrors, which are all written here. A snapshot is a list of them. Each
// change is one more, except that a batch is a heading and then a line for each step. They give
// results and not operations, so an editor needs no arithmetic of its own.
import ./fixed { Fixed }
import ./grid { Direction, Grid }
import ./limits { Kind, Limit }
import ./output { Line }
import ./sets { Contents, SetId }
import ./state { Change, State }
import ./words { Name }

// ## Tables

pub fn new_table(name: Name, grid: Grid) -> Text { "{table_start(name)}{words.grid_text(grid)}" }

// The grid comes after this. A listing doesn't write that out until it's sent.
fn table_start(name: Name) -> Text { "TABLE {name} " }

pub fn dropped_table(name: Name) -> Text { "DROP {name}" }

// Gives the column or row that `grid` has at a point that was just inserted.
pub fn new_point(name: Name, grid: Grid, direction: Direction, point: Fixed) -> Text {
  index = grid.axes.along(direction).points.find(point) else panic("the point was inserted")
  cells: List<Fixed> = match direction {
    :temperature => grid.rows.map(row => row[index])
    :speed => grid.rows[index]
  }

  "POINT {name} {direction.name} {index} {fixed.text(point)} {words.numbers_text(cells)}"
}

// Gives the index that a point had in the grid that it was removed from.
pub fn removed_point(name: Name, before: Grid, direction: Direction, point: Fixed) -> Text {
  index = before.axes.along(direction).points.find(point) else panic("the point was there")
  "UNPOINT {name} {direction.name} {index} {fixed.text(point)}"
}

// Gives the smallest block of cells that has all those that differ. The axes have to be the same.
pub fn changed_cells(name: Name, before: Grid, after: Grid) -> Text {
  var columns = List<Int>(), rows = List<Int>()
  for row, cells in after.rows {
    for column, cell in cells {
      if cell == before.rows[row][column] { continue }
      columns.push(column)
      rows.push(row)
    }
  }

  (some(left), some(right), some(first), some(last)) =
    (columns.min(), columns.max(), rows.min(), rows.max()) else return "UNCHANGED {name}"
  block = after.rows[first..=last].map(cells => copy cells[left..=right])
  "CELLS {name} {left} {first} {words.rows_text(block)}"
}

// ## Limits and relations

pub fn limit(name: Name, declared: Limit) -> Text {
  "LIMIT {name} {declared.kind.name} {fixed.text(declared.least)} {fixed.text(declared.most)}"
}

pub fn removed_limit(name: Name, kind: Kind) -> Text { "UNLIMIT {name} {kind.name}" }

pub fn relation(lower: Name, upper: Name, gap: Fixed) -> Text {
  "RELATE {lower} {upper} {fixed.text(gap)}"
}

pub fn removed_relation(lower: Name, upper: Name) -> Text { "UNRELATE {lower} {upper}" }

// ## Sets

pub fn proposal(id: SetId, proposer: Name) -> Text { "SET {id} {proposer}" }

pub fn approval(id: SetId, approver: Name) -> Text { "APPROVED {id} {approver}" }

pub fn switch(id: SetId, benches: [Name]) -> Text { "SWITCH {id} {benches.join(",")}" }

pub fn discarded_set(id: SetId) -> Text { "DISCARD {id}" }

// ## Batches and listings

pub fn of_batch(author: Name, take facts: List<Text>) -> Change {
  claim result.step_facts.size == (old facts).size
  claim every i, fact in old facts { result.step_facts[i].value == fact }

  // `map` would copy them, which there may be no room for.
  var step_facts = List<Frozen<Text>>()
  for fact in take facts { step_facts.push(Frozen.of(fact)) }
  Change { author, fact: "BATCH {step_facts.size}", step_facts }
}

pub fn of_contents(contents: Contents) -> List<Line> {
  var lines = List<Line>()
  for (name, table) in contents.tables {
    lines.push(Line { start: table_start(name), grid: table.grid })
    for declared in table.limits { lines.push(Line { start: limit(name, declared) }) }
  }

  for related in contents.relations {
    lines.push(Line { start: relation(related.lower, related.upper, related.gap) })
  }

  lines
}

pub fn of_state(state: State) -> List<Line> {
  var lines = of_contents(state.contents())
  for (id, status) in state.sets.statuses.all().to_list() {
    lines.push(Line { start: proposal(id, status.proposer) })
    if status.approver is some(approver) { lines.push(Line { start: approval(id, approver) }) }
  }

  for (bench, id) in state.sets.benches.all().to_list() {
    lines.push(Line { start: switch(id, [bench]) })
  }

  lines
}
