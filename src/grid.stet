// A table's numbers: two axes, and a cell wherever their points cross.
must only panic explicitly

import bytes { Bytes }
import ./axis { Axis }
import ./fixed { Fixed }

pub type Direction = temperature | speed

pub data Axes { temperature: Axis, speed: Axis }

pub fn Axes.along(self, direction: Direction) -> read Axis {
  match direction {
    :temperature => @temperature
    :speed => @speed
  }
}

pub fn Axes.has_point(self, direction: Direction, point: Fixed) -> Bool {
  @along(direction).points.has(point)
}

pub fn Axes.with_axis(self, direction: Direction, take axis: Axis) -> Axes {
  match direction {
    :temperature => Axes { ..self, temperature: axis }
    :speed => Axes { ..self, speed: axis }
  }
}

// Returns none if that axis has the point already, or has no room for it.
pub fn Axes.with_point(self, direction: Direction, point: Fixed) -> Axes? {
  @with_axis(direction, try @along(direction).with_point(point))
}

// Returns none if that axis doesn't have the point, or has no other.
pub fn Axes.without_point(self, direction: Direction, point: Fixed) -> Axes? {
  @with_axis(direction, try @along(direction).without_point(point))
}

// There's a row for each speed, and in it a column for each temperature.
pub type Grid { pub readonly axes: Axes, pub readonly rows: List<List<Fixed>> }
  claim @rows.size == @axes.speed.points.size
  claim every row in @rows { row.size == @axes.temperature.points.size }

pub Grid is Bytes, Equal

// Returns none if the rows don't match the axes.
pub fn Grid.of(take axes: Axes, take rows: List<List<Fixed>>) -> Grid? {
  if rows.size != axes.speed.size() { return none }
  if rows.any(row => row.size != axes.temperature.size()) { return none }
  Grid { axes, rows }
}

// `cell` is given each crossing's temperature and speed.
pub inline fn Grid.filled_by(axes: Axes, cell: fn(Fixed, Fixed) -> Fixed) -> Grid {
  rows = axes.speed.points.map(
    speed => axes.temperature.points.map(temperature => cell(temperature, speed))
  )
  Grid { axes, rows }
}

// Counts the cells and the points of both axes.
pub fn Grid.number_count(self) -> Size {
  (columns, rows) = (@axes.temperature.size(), @axes.speed.size())
  columns * rows + columns + rows
}

// A cell in thousandths, for claims.
pub spec fn Grid.cell(self, column: Int, row: Int) -> Int {
  if 0 <= row < @rows.size and 0 <= column < @rows[row].size { @rows[row][column].units } else { 0 }
}

// Whether the two have the same cell at every temperature and speed where both have one.
pub spec fn Grid.agrees_with(self, other: Grid) -> Bool {
  every row, speed in @axes.speed.points {
    every column, temperature in @axes.temperature.points {
      if other.axes.speed.points.find(speed) is some(other_row)
          and other.axes.temperature.points.find(temperature) is some(other_column) {
        @rows[row][column] == other.rows[other_row][other_column]
      }
    }
  }
}
