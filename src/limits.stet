// A table: a grid, and the limits that were declared for it.
must only panic explicitly

import bytes { Bytes }
import ./fixed { Fixed }
import ./grid { Grid }
import ./surface

// A slope is the change in output for one degree, or for one unit of speed.
pub type Kind = output | temperature_slope | speed_slope

// Both ends are allowed.
pub data Limit { kind: Kind, least: Fixed, most: Fixed }

// A table may break its limits partway through a change, but not when it's saved
// (`State.is_valid`). Its copies share one grid, so a reader can hold all the tables in little
// memory.
pub type Table { pub readonly grid: Frozen<Grid>, pub readonly limits: List<Limit> = [] }

pub Table is Bytes, Equal

pub fn Table.new(take grid: Grid) -> Table { Table { grid: Frozen.of(grid) } }

pub fn Table.with_grid(self, take grid: Grid) -> Table {
  // An edit never removes a limit.
  claim result.grid == grid and result.limits == @limits

  Table { grid: Frozen.of(grid), limits: @limits }
}

pub fn Table.with_own_grid(self) -> Table {
  claim result == self

  @with_grid(@grid.value)
}

// The limit replaces any other of its kind.
pub fn Table.with_limit(self, limit: Limit) -> Table {
  claim result.grid == @grid and result.limits == @without_limit(limit.kind).limits + [limit]

  Table { grid: @grid, limits: @without_limit(limit.kind).limits + [limit] }
}

pub fn Table.without_limit(self, kind: Kind) -> Table {
  claim result.grid == @grid and result.limits == @limits.filter(limit => limit.kind != kind)

  Table { grid: @grid, limits: @limits.filter(limit => limit.kind != kind) }
}

// Returns the kind of a limit that's broken and where, as in "output at 90 0".
pub fn Table.find_breach(self) -> Text? {
  claim (result is none) == @keeps_limits()

  for limit in @limits {
    if limit.find_breach(@grid) is some(breach) { return breach }
  }

  none
}

fn Limit.find_breach(self, grid: Grid) -> Text? {
  claim (result is none) == @holds_for(grid)

  for row, speed in grid.axes.speed.points {
    for column, temperature in grid.axes.temperature.points {
      if not @allows_cell(grid, column, row) {
        return "{@kind.name} at {fixed.text(temperature)} {fixed.text(speed)}"
      }
    }
  }

  none
}

// Tests a cell, or the slope from it to the next one.
fn Limit.allows_cell(self, grid: Grid, column: Size, row: Size) -> Bool {
  require column < grid.axes.temperature.points.size, row < grid.axes.speed.points.size
  claim result == @holds_at(grid, column, row)

  (temperatures, speeds) = (grid.axes.temperature.points[..], grid.axes.speed.points[..])
  cell = grid.rows[row][column]
  match @kind {
    :output => @least <= cell <= @most
    :temperature_slope => column + 1 == temperatures.size
      or @allows_slope(
        cell,
        grid.rows[row][column + 1],
        temperatures[column],
        temperatures[column + 1],
      )
    :speed_slope => row + 1 == speeds.size
      or @allows_slope(cell, grid.rows[row + 1][column], speeds[row], speeds[row + 1])
  }
}

// This multiplies where it could divide, so that nothing is rounded.
fn Limit.allows_slope(self, first: Fixed, second: Fixed, start: Fixed, end: Fixed) -> Bool {
  run = end.units - start.units
  @least.units * run <= (second.units - first.units) * 1000 <= @most.units * run
}

// ## What a limit means

pub spec fn Table.keeps_limits(self) -> Bool {
  every limit in @limits { limit.holds_for(@grid) }
}

pub spec fn Limit.holds_for(self, grid: Grid) -> Bool {
  every row in 0..grid.axes.speed.points.size {
    every column in 0..grid.axes.temperature.points.size { @holds_at(grid, column, row) }
  }
}

pub spec fn Limit.holds_at(self, grid: Grid, column: Int, row: Int) -> Bool {
  (x, y) = (grid.axes.temperature, grid.axes.speed)
  cell = grid.cell(column, row)
  match @kind {
    :output => @least.units <= cell <= @most.units
    :temperature_slope => if column + 1 < x.points.size {
      @bounds_slope(grid.cell(column + 1, row) - cell, x.point(column + 1) - x.point(column))
    }
    :speed_slope => if row + 1 < y.points.size {
      @bounds_slope(grid.cell(column, row + 1) - cell, y.point(row + 1) - y.point(row))
    }
  }
}

pub spec fn Limit.bounds_slope(self, rise: Int, run: Int) -> Bool {
  @least.units * run <= 1000 * rise <= @most.units * run
}

// **A bench never gets an output that's out of range,** between the cells or beyond the axes
// either.
pub proof fn outputs_are_in_range(table: Table, limit: Limit, temperature: Fixed, speed: Fixed) {
  require table.keeps_limits(), table.limits.has(limit), limit.kind is :output
  claim limit.least <= surface.output(table.grid, temperature, speed) <= limit.most

  surface.output_is_between(table.grid, limit.least, limit.most, temperature, speed)
}
