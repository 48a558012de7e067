import ./region { Indexes }
import ./words

// These are in thousandths. They're small so that ties are common.
type SmallCell = Int where -12 <= it <= 12
type SmallStep = Int where 1 <= it <= 4

fn written(numbers: [Int]) -> Text {
  numbers.map(units => fixed.Thousandths.units(units).text()).join(",")
}

test "a smoothed cell is the nearest thousandth to its exact value, and a tie goes up" (
  cells: [SmallCell; 5],
  steps: [SmallStep; 4],
) {
  [middle, left, right, below, above] = cells
  [to_left, to_right, to_below, to_above] = steps
  grid = words.read_grid(
    written([-to_left, 0, to_right]),
    written([-to_below, 0, to_above]),
    "{written([99, below, 99])}/{written([left, middle, right])}/{written([99, above, 99])}",
  )
  center = Indexes { first: 1, last: 1 }
  selected = Region.of(grid.axes, center, center) else panic("the grid has a middle cell")

  // 840 is a multiple of every width, so these divisions are exact.
  in_row = 840 * left + 840 * (right - left) * to_left / (to_left + to_right)
  in_column = 840 * below + 840 * (above - below) * to_below / (to_below + to_above)
  excess =
    smoothed(grid, selected).rows[1][1].units * 840 * 4 - (2 * 840 * middle + in_row + in_column)
  expect -840 * 2 < excess <= 840 * 2
}

fn grid_of(temperatures: [Fixed; 3], speeds: [Fixed; 3], cells: [Fixed; 9]) -> Grid {
  axes = Axes { temperature: axis_of(temperatures), speed: axis_of(speeds) }
  rows = List.filled_by(axes.speed.size(), row => copy cells[3 * row..][..axes.temperature.size()])
  Grid.of(axes, rows) else panic("there's a cell for each crossing")
}

fn axis_of(points: [Fixed; 3]) -> Axis {
  var increasing = points.sorted()
  increasing.dedup()
  Axis.of(increasing) else panic("the points increase")
}

test "removing a point takes out its column or its row, and nothing else" (
  temperatures: [Fixed; 3],
  speeds: [Fixed; 3],
  cells: [Fixed; 9],
  direction: Direction,
) {
  grid = grid_of(temperatures, speeds, cells)
  points = grid.axes.along(direction).points
  if points.size == 1 {
    expect without_point(grid, direction, points[0]) fails Rejection { reason: :bad, .. }
    return
  }

  for index, point in points {
    var xs = copy grid.axes.temperature.points, ys = copy grid.axes.speed.points
    var rows = copy grid.rows
    if direction is :speed {
      _ = ys.remove(index)
      _ = rows.remove(index)
    } else {
      _ = xs.remove(index)
      for edit row in rows { _ = row.remove(index) }
    }

    rest = without_point(grid, direction, point)
    expect rest.axes.temperature.points == xs and rest.axes.speed.points == ys and rest.rows == rows
    expect without_point(rest, direction, point) fails Rejection { reason: :missing, .. }
  }
}

test "removing a point undoes inserting it" (
  temperatures: [Fixed; 3],
  speeds: [Fixed; 3],
  cells: [Fixed; 9],
  direction: Direction,
  point: Fixed,
) {
  grid = grid_of(temperatures, speeds, cells)
  if grid.axes.has_point(direction, point) { return }
  expect without_point(with_point(grid, direction, point), direction, point) == grid
}
