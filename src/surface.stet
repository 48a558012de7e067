// A grid's output at any temperature and speed, by bilinear interpolation.
import ./axis
import ./fixed { Fixed, Thousandths }
import ./grid { Grid }

// An exact output, which is `total / scale` thousandths.
pub data Exact { total: i128, scale: i128 }
  where 1 <= scale <= 4_000_000_000_000_000_000
    and -1_000_000_000 * scale <= total <= 1_000_000_000 * scale

// Returns the output to the nearest thousandth. A tie goes up whatever its sign, so that raising a
// whole table raises every output by just as much.
pub fn output(grid: Grid, temperature: Fixed, speed: Fixed) -> Fixed {
  spec column = grid.axes.temperature.segment_of(temperature)
  spec row = grid.axes.speed.segment_of(speed)

  // **Interpolation.** An output is the exact bilinear value, rounded once.
  claim rounds_to(
    total(grid, column, row, temperature.units, speed.units),
    scale(grid, column, row),
    result.units,
  )

  exact_output(grid, temperature, speed).rounded()
}

pub fn exact_output(grid: Grid, temperature: Fixed, speed: Fixed) -> Exact {
  spec column = grid.axes.temperature.segment_of(temperature)
  spec row = grid.axes.speed.segment_of(speed)
  claim result.total == total(grid, column, row, temperature.units, speed.units)
  claim result.scale == scale(grid, column, row)

  x = grid.axes.temperature.locate(temperature)
  y = grid.axes.speed.locate(speed)
  below = along_row(grid.rows[y.low], x)
  above = along_row(grid.rows[y.high], x)
  Exact { total: below * (y.width - y.offset) + above * y.offset, scale: i128(x.width) * y.width }
}

fn along_row(row: [Fixed], x: axis.Position) -> i128 {
  i128(row[x.low].units) * (x.width - x.offset) + i128(row[x.high].units) * x.offset
}

fn Exact.rounded(self) -> Fixed {
  claim rounds_to(@total, @scale, result.units)

  Thousandths.units(Int((2 * @total + @scale).floor_div(2 * @scale)))
}

// ## What an output is
// These terms are for claims. They count in thousandths, and `column` and `row` are the segments of
// the two axes that cover the temperature and the speed.

// The value that is `offset` of `width` on the way from `low` to `high`, times `width`.
pub spec fn mix(low: Int, high: Int, offset: Int, width: Int) -> Int {
  low * (width - offset) + high * offset
}

// One row's value at a temperature, times the segment's width.
pub spec fn row_total(grid: Grid, index: Int, column: Int, temperature: Int) -> Int {
  x = grid.axes.temperature
  mix(
    grid.cell(x.low(column), index),
    grid.cell(x.high(column), index),
    x.offset(column, temperature),
    x.width(column),
  )
}

// The exact output is `total / scale`.
pub spec fn total(grid: Grid, column: Int, row: Int, temperature: Int, speed: Int) -> Int {
  y = grid.axes.speed
  mix(
    row_total(grid, y.low(row), column, temperature),
    row_total(grid, y.high(row), column, temperature),
    y.offset(row, speed),
    y.width(row),
  )
}

pub spec fn scale(grid: Grid, column: Int, row: Int) -> Int {
  claim result >= 1

  grid.axes.temperature.width(column) * grid.axes.speed.width(row)
}

pub spec fn rounds_to(numerator: Int, denominator: Int, nearest: Int) -> Bool {
  -denominator <= 2 * (numerator - nearest * denominator) < denominator
}
