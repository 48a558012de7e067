// The lines that an editor mirrors. A snapshot is a list of them, and each change is one more. They
// give results and not operations, so an editor needs no arithmetic of its own.
import ./fixed { Fixed }
import ./grid { Direction, Grid }
import ./limits { Limit }
import ./output { Line }
import ./sets { Contents, SetId }
import ./state { State }
import ./words { Name }

pub fn new_table(name: Name, grid: Grid) -> Text { "TABLE {name} {words.grid_text(grid)}" }

pub fn limit(name: Name, declared: Limit) -> Text {
  "LIMIT {name} {declared.kind.name} {fixed.text(declared.least)} {fixed.text(declared.most)}"
}

pub fn relation(lower: Name, upper: Name, gap: Fixed) -> Text {
  "RELATE {lower} {upper} {fixed.text(gap)}"
}

pub fn proposal(id: SetId, proposer: Name) -> Text { "SET {id} {proposer}" }

pub fn approval(id: SetId, approver: Name) -> Text { "APPROVED {id} {approver}" }

pub fn switch(id: SetId, benches: [Name]) -> Text { "SWITCH {id} {benches.join(",")}" }

pub fn of_contents(contents: Contents) -> List<Line> {
  var lines = List<Line>()
  for (name, table) in contents.tables {
    lines.push(Line { start: "TABLE {name} ", grid: table.grid })
    for declared in table.limits { lines.push(Line { start: limit(name, declared) }) }
  }

  for related in contents.relations {
    lines.push(Line { start: relation(related.lower, related.upper, related.gap) })
  }

  lines
}

pub fn of_state(state: State) -> List<Line> {
  var lines = of_contents(state.contents())
  for (id, status) in state.sets.statuses.all().to_list() {
    lines.push(Line { start: proposal(id, status.proposer) })
    if status.approver is some(approver) { lines.push(Line { start: approval(id, approver) }) }
  }

  for (bench, id) in state.sets.benches.all().to_list() {
    lines.push(Line { start: switch(id, [bench]) })
  }

  lines
}

// Gives the column or row that `grid` has at a point that was just inserted.
pub fn new_point(name: Name, grid: Grid, direction: Direction, point: Fixed) -> Text {
  index = grid.axes.along(direction).points.find(point) else panic("the point was inserted")
  cells: List<Fixed> = match direction {
    :temperature => grid.rows.map(row => row[index])
    :speed => grid.rows[index]
  }

  "POINT {name} {direction.name} {index} {fixed.text(point)} {words.numbers_text(cells)}"
}

// Gives the index that a point had in the grid that it was removed from.
pub fn removed_point(name: Name, before: Grid, direction: Direction, point: Fixed) -> Text {
  index = before.axes.along(direction).points.find(point) else panic("the point was there")
  "UNPOINT {name} {direction.name} {index} {fixed.text(point)}"
}

// Gives the smallest block of cells that has all those that differ. The axes have to be the same.
pub fn changed_cells(name: Name, before: Grid, after: Grid) -> Text {
  var columns = List<Int>(), rows = List<Int>()
  for row, cells in after.rows {
    for column, cell in cells {
      if cell == before.rows[row][column] { continue }
      columns.push(column)
      rows.push(row)
    }
  }

  (some(left), some(right), some(first), some(last)) =
    (columns.min(), columns.max(), rows.min(), rows.max()) else return "UNCHANGED {name}"
  block = after.rows[first..=last].map(cells => copy cells[left..=right])
  "CELLS {name} {left} {first} {words.rows_text(block)}"
}
