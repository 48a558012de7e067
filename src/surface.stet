// A grid's output at any temperature and speed, by bilinear interpolation.
must only panic explicitly

part proofs/surface

import ./axis { Axis, Distance, Position }
import ./fixed { Fixed, Thousandths }
import ./grid { Axes, Grid }

const max_units = 1_000_000_000  // The largest Fixed, in thousandths.

// An exact output, which is `total / scale` thousandths.
pub data Exact { total: i128, scale: Int }
  where 1 <= scale <= 4 * max_units * max_units and -max_units * scale <= total <= max_units * scale

// Returns the output to the nearest thousandth. A tie goes up whatever its sign, so that raising a
// whole table raises every output by just as much.
pub fn output(grid: Grid, temperature: Fixed, speed: Fixed) -> Fixed {
  spec patch = patch_at(grid, temperature, speed)

  // **Interpolation.** An output is the exact bilinear value, rounded once.
  claim rounds_to(patch.total(temperature, speed), patch.scale(), result.units)
  claim never panics

  exact = exact_output(grid, temperature, speed)
  rounded(exact.total, exact.scale)
}

pub fn exact_output(grid: Grid, temperature: Fixed, speed: Fixed) -> Exact {
  spec patch = patch_at(grid, temperature, speed)
  claim result.total == patch.total(temperature, speed) and result.scale == patch.scale()
  claim never panics

  x = grid.axes.temperature.locate(temperature)
  y = grid.axes.speed.locate(speed)
  below = along_row(grid.rows[y.low], x)
  above = along_row(grid.rows[y.high], x)
  Exact {
    total: i128(below) * (y.width - y.offset) + i128(above) * y.offset,
    scale: x.width * y.width,
  }
}

fn along_row(row: [Fixed], x: Position) -> Int {
  require x.low < row.size, x.high < row.size
  claim result == mix(row[x.low].units, row[x.high].units, x.offset, x.width)
  claim -max_units * x.width <= result <= max_units * x.width

  row[x.low].units * (x.width - x.offset) + row[x.high].units * x.offset
}

// Returns the number that's nearest to `total / scale` thousandths.
pub fn rounded(total: i128, scale: i128) -> Fixed {
  require 1 <= scale <= 1 << 64, -max_units * scale <= total <= max_units * scale
  claim rounds_to(total, scale, result.units)

  Thousandths.units(Int((2 * total + scale).floor_div(2 * scale)))
}

// Returns the grid on other axes, with its outputs at their crossings as the cells.
pub fn resampled(grid: Grid, axes: Axes) -> Grid {
  claim result.axes == axes and is_sampled_from(result, grid)

  Grid.filled_by(axes, (temperature, speed) => output(grid, temperature, speed))
}

pub spec fn is_sampled_from(samples: Grid, source: Grid) -> Bool {
  every row, speed in samples.axes.speed.points {
    every column, temperature in samples.axes.temperature.points {
      samples.rows[row][column] == output(source, temperature, speed)
    }
  }
}

// ## What an output is
// These terms are for claims, and count in thousandths.

// The part of a grid that one segment of each axis covers.
pub spec data Patch { grid: Grid, column: Int, row: Int }

pub spec fn patch_at(grid: Grid, temperature: Fixed, speed: Fixed) -> Patch {
  Patch {
    grid,
    column: grid.axes.temperature.segment_of(temperature),
    row: grid.axes.speed.segment_of(speed),
  }
}

// The exact output is `total / scale`.
pub spec fn Patch.total(self, temperature: Fixed, speed: Fixed) -> Int {
  y = @grid.axes.speed
  below = @row_total(y.low(@row), temperature)
  above = @row_total(y.high(@row), temperature)
  mix(below, above, y.offset(@row, speed), y.width(@row))
}

pub spec fn Patch.scale(self) -> Int {
  claim result >= 1

  @grid.axes.temperature.width(@column) * @grid.axes.speed.width(@row)
}

pub spec fn Patch.row_total(self, row: Int, temperature: Fixed) -> Int {
  x = @grid.axes.temperature
  left = @grid.cell(x.low(@column), row)
  right = @grid.cell(x.high(@column), row)
  mix(left, right, x.offset(@column, temperature), x.width(@column))
}

// The value that is `offset` of `width` on the way from `low` to `high`, times `width`.
pub spec fn mix(low: Int, high: Int, offset: Int, width: Int) -> Int {
  low * (width - offset) + high * offset
}

pub spec fn rounds_to(numerator: Int, denominator: Int, nearest: Int) -> Bool {
  -denominator <= 2 * (numerator - nearest * denominator) < denominator
}
