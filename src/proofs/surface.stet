// Why a grid keeps its shape when it's resampled on finer axes. Within one patch of the coarser
// grid the exact output is bilinear, so interpolating between exact samples gives it back. Each
// sample is within half a thousandth of exact, and so is any mix of them.
part of surface

// Resampling on finer axes changes no output by more than one thousandth.
pub proof fn finer_axes_keep_outputs(coarse: Grid, fine: Grid, temperature: Fixed, speed: Fixed) {
  require fine.axes.temperature.refines(coarse.axes.temperature)
  require fine.axes.speed.refines(coarse.axes.speed)
  require is_sampled_from(fine, coarse)
  claim -0.001 <= output(fine, temperature, speed) - output(coarse, temperature, speed) <= 0.001

  patch = patch_at(coarse, temperature, speed)
  fine_patch = patch_at(fine, temperature, speed)
  x = finer_span(coarse.axes.temperature, fine.axes.temperature, temperature)
  y = finer_span(coarse.axes.speed, fine.axes.speed, speed)
  prove fine_patch.total(temperature, speed) == mixed_samples(coarse, x, y)
  samples_mix_closely(patch, x, y)
  close_values_round_close(
    patch.total(temperature, speed),
    patch.scale(),
    output(coarse, temperature, speed).units,
    fine_patch.total(temperature, speed),
    fine_patch.scale(),
    output(fine, temperature, speed).units,
  )
}

// Resampling leaves a cell as it was, wherever the source has one.
pub proof fn samples_keep_cells(samples: Grid, source: Grid) {
  require is_sampled_from(samples, source)
  claim samples.agrees_with(source)

  prove every row, speed in source.axes.speed.points {
    every column, temperature in source.axes.temperature.points {
      output(source, temperature, speed) == source.rows[row][column]
    }
  } by {
    output_is_between(
      source,
      source.rows[row][column],
      source.rows[row][column],
      temperature,
      speed,
    )
  }
}

// An output is in any range that the cells around it are in.
pub proof fn output_is_between(
  grid: Grid,
  least: Fixed,
  most: Fixed,
  temperature: Fixed,
  speed: Fixed,
) {
  require every row in 0..grid.rows.size {
    every column in 0..grid.axes.temperature.points.size {
      if grid.axes.speed.is_next_to(row, speed)
          and grid.axes.temperature.is_next_to(column, temperature) {
        least <= grid.rows[row][column] <= most
      }
    }
  }

  claim least <= output(grid, temperature, speed) <= most

  patch = patch_at(grid, temperature, speed)
  (x, y) = (grid.axes.temperature, grid.axes.speed)
  row_is_between(patch, y.low(patch.row), least, most, temperature)
  if y.offset(patch.row, speed) > 0 {
    row_is_between(patch, y.high(patch.row), least, most, temperature)
  }

  mix_is_between(
    patch.row_total(y.low(patch.row), temperature),
    patch.row_total(y.high(patch.row), temperature),
    y.offset(patch.row, speed),
    y.width(patch.row),
    least.units * x.width(patch.column),
    most.units * x.width(patch.column),
  )
}

proof fn row_is_between(patch: Patch, row: Int, least: Fixed, most: Fixed, temperature: Fixed) {
  spec x = patch.grid.axes.temperature

  require 0 <= row < patch.grid.rows.size, x.covers(patch.column, temperature)
  require every column, cell in patch.grid.rows[row] {
    if x.is_next_to(column, temperature) { least <= cell <= most }
  }

  claim least.units * x.width(patch.column)
    <= patch.row_total(row, temperature)
    <= most.units * x.width(patch.column)
}

// An output rises by just as much as the cells around it, if they all rise alike.
pub proof fn output_rises_with_cells(
  before: Grid,
  after: Grid,
  amount: Fixed,
  temperature: Fixed,
  speed: Fixed,
) {
  require after.axes == before.axes
  require every row in 0..before.rows.size {
    every column in 0..before.axes.temperature.points.size {
      if before.axes.speed.is_next_to(row, speed)
          and before.axes.temperature.is_next_to(column, temperature) {
        after.cell(column, row) == before.cell(column, row) + amount.units
      }
    }
  }

  claim output(after, temperature, speed) == output(before, temperature, speed) + amount

  (was, now) = (patch_at(before, temperature, speed), patch_at(after, temperature, speed))
  y = before.axes.speed
  row_rises(was, now, y.low(was.row), amount, temperature)
  if y.offset(was.row, speed) > 0 { row_rises(was, now, y.high(was.row), amount, temperature) }
  prove now.total(temperature, speed) == was.total(temperature, speed) + amount.units * was.scale()
  rounding_keeps_rise(
    was.total(temperature, speed),
    was.scale(),
    amount.units,
    output(before, temperature, speed).units,
    output(after, temperature, speed).units,
  )
}

proof fn row_rises(was: Patch, now: Patch, row: Int, amount: Fixed, temperature: Fixed) {
  spec x = was.grid.axes.temperature

  require now.grid.axes.temperature == x,
    now.column == was.column,
    x.covers(was.column, temperature)
  require every column in 0..x.points.size {
    if x.is_next_to(column, temperature) {
      now.grid.cell(column, row) == was.grid.cell(column, row) + amount.units
    }
  }

  claim now.row_total(row, temperature)
    == was.row_total(row, temperature) + amount.units * x.width(was.column)
}

// ## A patch is bilinear

// A coordinate, `at`, as a mix of two others.
pub spec data Span { at: Fixed, low: Fixed, high: Fixed, offset: Int, width: Int }

pub spec fn Span.mix(self, low: Int, high: Int) -> Int { mix(low, high, @offset, @width) }

// All three coordinates are in one segment, and their offsets there mix in the same way.
pub spec fn Span.lies_in(self, axis: Axis, segment: Int) -> Bool {
  0 <= @offset <= @width
    and @width >= 1
    and axis.covers(segment, @at)
    and axis.covers(segment, @low)
    and axis.covers(segment, @high)
    and axis.offset(segment, @at) * @width
      == @mix(axis.offset(segment, @low), axis.offset(segment, @high))
}

spec fn finer_span(coarse: Axis, fine: Axis, at: Fixed) -> Span {
  claim if fine.refines(coarse) { result.lies_in(coarse, coarse.segment_of(at)) }

  segment = fine.segment_of(at)
  Span {
    at,
    low: fine.points[fine.low(segment)],
    high: fine.points[fine.high(segment)],
    offset: fine.offset(segment, at),
    width: fine.width(segment),
  }
}

pub spec fn Patch.covers(self, temperature: Fixed, speed: Fixed) -> Bool {
  @grid.axes.temperature.covers(@column, temperature) and @grid.axes.speed.covers(@row, speed)
}

pub proof fn is_linear_in_temperature(patch: Patch, x: Span, speed: Fixed) {
  require x.lies_in(patch.grid.axes.temperature, patch.column)
  claim patch.total(x.at, speed) * x.width
    == x.mix(patch.total(x.low, speed), patch.total(x.high, speed))
}

pub proof fn is_linear_in_speed(patch: Patch, temperature: Fixed, y: Span) {
  require y.lies_in(patch.grid.axes.speed, patch.row)
  claim patch.total(temperature, y.at) * y.width
    == y.mix(patch.total(temperature, y.low), patch.total(temperature, y.high))
}

// ## Patches meet without a step

pub proof fn patches_agree(a: Patch, b: Patch, temperature: Fixed, speed: Fixed) {
  require a.grid == b.grid, a.covers(temperature, speed), b.covers(temperature, speed)
  claim a.total(temperature, speed) * b.scale() == b.total(temperature, speed) * a.scale()

  corner = Patch { ..a, column: b.column }
  columns_agree(a, b.column, temperature, speed)
  rows_agree(corner, b.row, temperature, speed)
}

proof fn columns_agree(patch: Patch, column: Int, temperature: Fixed, speed: Fixed) {
  spec other = Patch { ..patch, column }

  require patch.covers(temperature, speed), patch.grid.axes.temperature.covers(column, temperature)

  claim patch.total(temperature, speed) * other.scale()
    == other.total(temperature, speed) * patch.scale()

  y = patch.grid.axes.speed

  // An output is a mix of two rows, and each of them agrees.
  row_totals_agree(patch, column, y.low(patch.row), temperature)
  row_totals_agree(patch, column, y.high(patch.row), temperature)
}

proof fn row_totals_agree(patch: Patch, column: Int, row: Int, temperature: Fixed) {
  spec x = patch.grid.axes.temperature

  require x.covers(patch.column, temperature), x.covers(column, temperature)

  claim patch.row_total(row, temperature) * x.width(column)
    == Patch { ..patch, column }.row_total(row, temperature) * x.width(patch.column)
}

proof fn rows_agree(patch: Patch, row: Int, temperature: Fixed, speed: Fixed) {
  spec other = Patch { ..patch, row }

  require patch.covers(temperature, speed), patch.grid.axes.speed.covers(row, speed)

  claim patch.total(temperature, speed) * other.scale()
    == other.total(temperature, speed) * patch.scale()

  prove -1 <= patch.row - row <= 1
}

pub proof fn any_patch_rounds_alike(patch: Patch, temperature: Fixed, speed: Fixed) {
  require patch.covers(temperature, speed)
  claim rounds_to(
    patch.total(temperature, speed),
    patch.scale(),
    output(patch.grid, temperature, speed).units,
  )

  used = patch_at(patch.grid, temperature, speed)
  patches_agree(used, patch, temperature, speed)
  equal_ratios_round_alike(
    used.total(temperature, speed),
    used.scale(),
    patch.total(temperature, speed),
    patch.scale(),
    output(patch.grid, temperature, speed).units,
  )
}

// ## Mixing rounded samples

spec fn mixed_row(grid: Grid, x: Span, speed: Fixed) -> Int {
  x.mix(output(grid, x.low, speed).units, output(grid, x.high, speed).units)
}

spec fn mixed_samples(grid: Grid, x: Span, y: Span) -> Int {
  y.mix(mixed_row(grid, x, y.low), mixed_row(grid, x, y.high))
}

// `exact / scale` and `rounded` differ by at most half of `weight`.
spec fn is_close(exact: Int, rounded: Int, scale: Int, weight: Int) -> Bool {
  -scale * weight <= 2 * (exact - rounded * scale) <= scale * weight
}

proof fn row_mixes_closely(patch: Patch, x: Span, speed: Fixed) {
  require x.lies_in(patch.grid.axes.temperature, patch.column),
    patch.grid.axes.speed.covers(patch.row, speed)
  claim is_close(
    patch.total(x.at, speed) * x.width,
    mixed_row(patch.grid, x, speed),
    patch.scale(),
    x.width,
  )

  any_patch_rounds_alike(patch, x.low, speed)
  any_patch_rounds_alike(patch, x.high, speed)
  is_linear_in_temperature(patch, x, speed)
  mix_stays_close(
    patch.total(x.low, speed),
    output(patch.grid, x.low, speed).units,
    patch.total(x.high, speed),
    output(patch.grid, x.high, speed).units,
    patch.scale(),
    1,
    x,
  )
}

proof fn samples_mix_closely(patch: Patch, x: Span, y: Span) {
  require x.lies_in(patch.grid.axes.temperature, patch.column),
    y.lies_in(patch.grid.axes.speed, patch.row)
  claim is_close(
    patch.total(x.at, y.at) * (x.width * y.width),
    mixed_samples(patch.grid, x, y),
    patch.scale(),
    x.width * y.width,
  )

  row_mixes_closely(patch, x, y.low)
  row_mixes_closely(patch, x, y.high)  // Both rows are close, so their mix is too.
  is_linear_in_speed(patch, x.at, y)
  multiply_both_sides(
    patch.total(x.at, y.at) * y.width,
    y.mix(patch.total(x.at, y.low), patch.total(x.at, y.high)),
    x.width,
  )
  mix_stays_close(
    patch.total(x.at, y.low) * x.width,
    mixed_row(patch.grid, x, y.low),
    patch.total(x.at, y.high) * x.width,
    mixed_row(patch.grid, x, y.high),
    patch.scale(),
    x.width,
    y,
  )
}

// ## Arithmetic

proof fn mix_is_between(low: Int, high: Int, offset: Int, width: Int, least: Int, most: Int) {
  require 0 <= offset <= width
  require offset == width or least <= low <= most, offset == 0 or least <= high <= most
  claim least * width <= mix(low, high, offset, width) <= most * width
}

proof fn mix_stays_close(
  exact_low: Int,
  low: Int,
  exact_high: Int,
  high: Int,
  scale: Int,
  weight: Int,
  span: Span,
) {
  require 0 <= span.offset <= span.width
  require is_close(exact_low, low, scale, weight), is_close(exact_high, high, scale, weight)
  claim is_close(span.mix(exact_low, exact_high), span.mix(low, high), scale, weight * span.width)
}

proof fn equal_ratios_round_alike(a: Int, a_scale: Int, b: Int, b_scale: Int, nearest: Int) {
  require a_scale >= 1, b_scale >= 1, a * b_scale == b * a_scale, rounds_to(a, a_scale, nearest)
  claim rounds_to(b, b_scale, nearest)
}

proof fn close_values_round_close(
  a: Int,
  a_scale: Int,
  a_rounded: Int,
  b: Int,
  b_scale: Int,
  b_rounded: Int,
) {
  require a_scale >= 1, b_scale >= 1
  require rounds_to(a, a_scale, a_rounded), rounds_to(b, b_scale, b_rounded)
  require is_close(a * b_scale, b, a_scale, b_scale)
  claim -1 <= b_rounded - a_rounded <= 1
}

proof fn rounding_keeps_rise(total: Int, scale: Int, rise: Int, before: Int, after: Int) {
  require scale >= 1, rounds_to(total, scale, before), rounds_to(total + rise * scale, scale, after)
  claim after == before + rise
}
