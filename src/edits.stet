// What engineers do to a grid. Each edit returns a new one.
must only panic explicitly

import ./axis { Axis, Distance }
import ./fixed { Fixed }
import ./grid { Axes, Direction, Grid }
import ./rejection { Rejection }
import ./region { Region }
import ./surface { mix, output }

// ## Inserting

pub fn with_point(grid: Grid, direction: Direction, point: Fixed) -> Grid {
  spec points = grid.axes.along(direction).points
  claim succeeds == (not points.has(point) and points.size < axis.max_points)
  claim if succeeds { gains_point(grid, result, direction, point) }

  coarser = grid.axes.along(direction)
  finer = coarser.with_point(point) else {
    if coarser.points.has(point) { fail Rejection(:exists, "the axis has that point already") }
    fail Rejection(:full, "the axis has {axis.max_points} points")
  }

  refined = surface.resampled(grid, grid.axes.with_axis(direction, finer))
  prove every temperature: Fixed {
    every speed: Fixed {
      -0.001 <= output(refined, temperature, speed) - output(grid, temperature, speed) <= 0.001
    }
  } by {
    surface.finer_axes_keep_outputs(grid, refined, temperature, speed)
  }

  refined
}

pub spec fn gains_point(before: Grid, after: Grid, direction: Direction, point: Fixed) -> Bool {
  opaque

  // The axis gains that point and no other, and the other axis stays as it was.
  longer = before.axes.along(direction).with_point(point) else return false

  // Each cell is the output that the table had there.
  if not surface.is_sampled_from(after, before) { return false }

  // **Inserting a point** changes no output, anywhere, by more than rounding.
  after.axes == before.axes.with_axis(direction, longer) and every temperature: Fixed {
    every speed: Fixed {
      -0.001 <= output(after, temperature, speed) - output(before, temperature, speed) <= 0.001
    }
  }
}

// ## Removing

pub fn without_point(grid: Grid, direction: Direction, point: Fixed) -> Grid {
  spec points = grid.axes.along(direction).points
  claim succeeds == (points.has(point) and points.size > 1)
  claim if succeeds { loses_point(grid, result, direction, point) }

  coarser = grid.axes.without_point(direction, point) else {
    if grid.axes.has_point(direction, point) {
      fail Rejection(:bad, "that's the axis's only point")
    }

    fail Rejection(:missing, "the axis has no such point")
  }

  // The output at a crossing is exactly its cell, so nothing is rounded.
  rest = surface.resampled(grid, coarser)
  proof surface.samples_keep_cells(rest, grid)
  rest
}

// **Removing a point** leaves every other point and cell as it was.
pub spec fn loses_point(before: Grid, after: Grid, direction: Direction, point: Fixed) -> Bool {
  opaque
  before.axes.without_point(direction, point) == after.axes and after.agrees_with(before)
}

pub proof fn removal_undoes_insertion(
  first: Grid,
  refined: Grid,
  direction: Direction,
  point: Fixed,
) {
  require gains_point(first, refined, direction, point)
  claim refined.axes.without_point(direction, point) == first.axes
  claim every last: Grid {
    if loses_point(refined, last, direction, point) { last == first }
  }

  surface.samples_keep_cells(refined, first)
}

// ## Raising

// Adds `amount` to a region, which may have been selected on older axes. What's added is the change
// in output that its author would have seen, so a point that was inserted on the slope beside the
// region gets its share.
pub fn raised(grid: Grid, region: Region, amount: Fixed) -> Grid {
  claim if succeeds { is_raised(grid, result, region, amount) }
  claim succeeds == every row, speed in grid.axes.speed.points {
    every column, temperature in grid.axes.temperature.points {
      Fixed.of(grid.rows[row][column] + share(region, amount, temperature, speed)) is not none
    }
  }

  var rows = copy grid.rows
  shares = surface.resampled(increase(region, amount), grid.axes)
  for row in 0..rows.size {
    for column in 0..rows[row].size {
      rows[row][column] = Fixed.of(grid.rows[row][column] + shares.rows[row][column])
        else fail Rejection(:range, "an output would be over 1000000 from 0")
    }
  }

  Grid.of(grid.axes, rows) else panic("the rows have the same sizes as before")
}

// The increase alone, as a grid on the axes that its author saw.
fn increase(region: Region, amount: Fixed) -> Grid {
  claim result.axes == region.seen()
  claim every row, speed in result.axes.speed.points {
    every column, temperature in result.axes.temperature.points {
      result.rows[row][column] == if region.contains(temperature, speed) { amount } else { 0 }
    }
  }

  claim never panics

  Grid.filled_by(region.seen(), (temperature, speed) => if region.contains(temperature, speed) {
    amount
  } else {
    0
  })
}

// How much an increase adds to a cell at this temperature and speed.
pub spec fn share(region: Region, amount: Fixed, temperature: Fixed, speed: Fixed) -> Fixed {
  // **An increase lands where it was meant to.** A cell in the region gets all of it, one beyond
  // the next points that its author saw gets none, and one in between gets a part.
  claim if region.contains(temperature, speed) { result == amount }
  claim if not region.reaches(temperature, speed) { result == 0 }
  claim min(amount, 0) <= result <= max(amount, 0)

  alone = increase(region, amount)
  proof surface.output_is_between(alone, min(amount, 0), max(amount, 0), temperature, speed)
  if region.contains(temperature, speed) {
    proof surface.output_is_between(alone, amount, amount, temperature, speed)
  }

  if not region.reaches(temperature, speed) {
    proof surface.output_is_between(alone, 0, 0, temperature, speed)
  }

  output(alone, temperature, speed)
}

pub spec fn is_raised(before: Grid, after: Grid, region: Region, amount: Fixed) -> Bool {
  after.axes == before.axes and every row, speed in before.axes.speed.points {
    every column, temperature in before.axes.temperature.points {
      after.rows[row][column]
        == before.rows[row][column] + share(region, amount, temperature, speed)
    }
  }
}

// **An increase that fits raises every selected output by all of its amount,** whatever points have
// been inserted or removed.
pub proof fn increase_lands_in_full(
  before: Grid,
  after: Grid,
  region: Region,
  amount: Fixed,
  temperature: Fixed,
  speed: Fixed,
) {
  require region.fits(before.axes), is_raised(before, after, region, amount)
  require region.contains(temperature, speed)
  claim output(after, temperature, speed) == output(before, temperature, speed) + amount

  surface.output_rises_with_cells(before, after, amount, temperature, speed)
}

// **Two increases both count,** and it doesn't matter which of them arrives first.
pub proof fn both_increases_count(
  grid: Grid,
  a: Region,
  a_amount: Fixed,
  b: Region,
  b_amount: Fixed,
) {
  claim if raised(grid, a, a_amount) returns first and raised(first, b, b_amount) returns both {
    every row, speed in grid.axes.speed.points {
      every column, temperature in grid.axes.temperature.points {
        both.rows[row][column] - grid.rows[row][column]
          == share(a, a_amount, temperature, speed) + share(b, b_amount, temperature, speed)
      }
    }
  }
}

// ## Smoothing

// Smooths the cells that are in the region now, including any that its author hadn't seen.
pub fn smoothed(grid: Grid, region: Region) -> Grid {
  claim is_smoothed(grid, result, region)

  Axes { temperature: xs, speed: ys } = grid.axes
  rows = List.filled_by(ys.size(), row => List.filled_by(xs.size(), column => {
    is_selected = region.contains(xs.points[column], ys.points[row])
    if is_selected { smoothed_cell(grid, column, row) } else { grid.rows[row][column] }
  }))

  Grid.of(grid.axes, rows) else panic("there's a cell for each crossing")
}

fn smoothed_cell(grid: Grid, column: Size, row: Size) -> Fixed {
  require column < grid.axes.temperature.points.size, row < grid.axes.speed.points.size
  claim smooths_to(grid, column, row, result.units)

  // A cell stays within the range that it and its neighbours had.
  spec around = [
    grid.rows[row][column],
    grid.rows[row][max(column - 1, 0)],
    grid.rows[row][min(column + 1, grid.rows[row].size - 1)],
    grid.rows[max(row - 1, 0)][column],
    grid.rows[min(row + 1, grid.rows.size - 1)][column],
  ]
  claim around.any(cell => cell <= result) and around.any(cell => cell >= result)

  by_temperature = between_neighbours(grid.axes.temperature, column, at => grid.rows[row][at])
  by_speed = between_neighbours(grid.axes.speed, row, at => grid.rows[at][column])
  blend(grid.rows[row][column], by_temperature, by_speed)
}

// The value that is `offset` of `width` on the way from `low` to `high`, with nothing rounded.
data Between { low: Fixed, high: Fixed, offset: Distance, width: Distance }
  where offset <= width, width >= 1

// Returns the value in thousandths, times `width`.
fn Between.total(self) -> Int {
  claim result == mix(@low.units, @high.units, @offset, @width)
  claim min(@low, @high).units * @width <= result <= max(@low, @high).units * @width

  @low.units * (@width - @offset) + @high.units * @offset
}

// Returns the value that would put a cell on the straight line between its neighbours. That goes by
// their distances, so smoothing leaves an even slope alone, however its points are spaced.
inline fn between_neighbours(axis: Axis, index: Size, cell: fn(Size) -> Fixed) -> Between {
  if index == 0 or index + 1 == axis.size() {
    return Between { low: cell(index), high: cell(index), offset: 0, width: 1 }
  }

  start = axis.points[index - 1].units
  offset = axis.points[index].units - start
  width = axis.points[index + 1].units - start
  Between { low: cell(index - 1), high: cell(index + 1), offset, width }
}

// Returns half of `cell` and a quarter each of `x` and `y`.
fn blend(cell: Fixed, x: Between, y: Between) -> Fixed {
  spec least = min(cell, min(min(x.low, x.high), min(y.low, y.high)))
  spec most = max(cell, max(max(x.low, x.high), max(y.low, y.high)))
  claim blends_to(
    cell.units,
    Fraction { total: x.total(), scale: x.width },
    Fraction { total: y.total(), scale: y.width },
    result.units,
  )
  claim least <= result <= most

  area = i128(x.width) * y.width
  total = 2 * area * cell.units + i128(x.total()) * y.width + i128(y.total()) * x.width
  prove least.units * x.width <= x.total() <= most.units * x.width
  prove least.units * y.width <= y.total() <= most.units * y.width
  prove least.units * area <= x.total() * y.width <= most.units * area
  prove least.units * area <= y.total() * x.width <= most.units * area
  prove least.units * area <= cell.units * area <= most.units * area
  prove least.units * 4 * area <= total <= most.units * 4 * area
  surface.rounded(total, 4 * area)
}

// **An edit that fits changes no output at or beyond the points next to its selection,** whatever
// points have been inserted or removed.
pub proof fn edit_stays_within_reach(
  before: Grid,
  after: Grid,
  region: Region,
  amount: Fixed,
  temperature: Fixed,
  speed: Fixed,
) {
  require region.fits(before.axes), not region.reaches(temperature, speed)
  require is_raised(before, after, region, amount) or is_smoothed(before, after, region)
  claim output(after, temperature, speed) == output(before, temperature, speed)

  surface.output_rises_with_cells(before, after, 0, temperature, speed)
}

// ## What smoothing means
// These terms are for claims, and count in thousandths.

pub spec fn is_smoothed(before: Grid, after: Grid, region: Region) -> Bool {
  after.axes == before.axes and every row, speed in before.axes.speed.points {
    every column, temperature in before.axes.temperature.points {
      if region.contains(temperature, speed) {
        smooths_to(before, column, row, after.rows[row][column].units)
      } else {
        after.rows[row][column] == before.rows[row][column]
      }
    }
  }
}

// **Smoothing** keeps half of a cell, and takes a quarter from the straight line between its
// neighbours on each axis. The exact sum is rounded once, and a tie goes up.
pub spec fn smooths_to(grid: Grid, column: Int, row: Int, smooth: Int) -> Bool {
  opaque
  cell = grid.cell(column, row)
  blends_to(cell, line_in_row(grid, column, row), line_in_column(grid, column, row), smooth)
}

pub spec data Fraction { total: Int, scale: Int }

pub spec fn blends_to(cell: Int, x: Fraction, y: Fraction, nearest: Int) -> Bool {
  area = x.scale * y.scale
  surface.rounds_to(2 * area * cell + x.total * y.scale + y.total * x.scale, 4 * area, nearest)
}

pub spec fn line_in_row(grid: Grid, column: Int, row: Int) -> Fraction {
  (left, right) = (grid.cell(column - 1, row), grid.cell(column + 1, row))
  line_at(grid.axes.temperature, column, left, grid.cell(column, row), right)
}

pub spec fn line_in_column(grid: Grid, column: Int, row: Int) -> Fraction {
  (below, above) = (grid.cell(column, row - 1), grid.cell(column, row + 1))
  line_at(grid.axes.speed, row, below, grid.cell(column, row), above)
}

// At the end of an axis there's no line, and the cell stands in for it.
pub spec fn line_at(axis: Axis, index: Int, previous: Int, cell: Int, next: Int) -> Fraction {
  if index == 0 or index == axis.points.size - 1 { return Fraction { total: cell, scale: 1 } }

  (start, at, end) = (axis.point(index - 1), axis.point(index), axis.point(index + 1))
  Fraction { total: previous * (end - at) + next * (at - start), scale: end - start }
}

// **Smoothing doesn't bend an even slope.**
pub proof fn even_slope_stays(grid: Grid, column: Size, row: Size) {
  spec cell = grid.cell(column, row)
  spec x = line_in_row(grid, column, row)
  spec y = line_in_column(grid, column, row)

  require column < grid.axes.temperature.points.size, row < grid.axes.speed.points.size
  require x.total == cell * x.scale, y.total == cell * y.scale

  claim smoothed_cell(grid, column, row).units == cell
}

// **Smoothing takes at least half off a spike,** but for rounding.
pub proof fn spike_is_halved(grid: Grid, column: Size, row: Size, level: Fixed) {
  require 0 < column < grid.axes.temperature.points.size - 1,
    0 < row < grid.axes.speed.points.size - 1
  require grid.rows[row][column - 1] <= level, grid.rows[row][column + 1] <= level
  require grid.rows[row - 1][column] <= level, grid.rows[row + 1][column] <= level
  claim 2 * smoothed_cell(grid, column, row).units <= grid.cell(column, row) + level.units + 1

  (x, y) = (line_in_row(grid, column, row), line_in_column(grid, column, row))
  prove x.scale >= 1 and x.total <= level.units * x.scale
  prove y.scale >= 1 and y.total <= level.units * y.scale
  blend_is_at_most(
    grid.cell(column, row),
    x,
    y,
    level.units,
    smoothed_cell(grid, column, row).units,
  )
}

proof fn blend_is_at_most(cell: Int, x: Fraction, y: Fraction, level: Int, nearest: Int) {
  require x.scale >= 1, x.total <= level * x.scale, y.scale >= 1, y.total <= level * y.scale
  require blends_to(cell, x, y, nearest)
  claim 2 * nearest <= cell + level + 1
}
