// Why a relation that holds where the axes cross holds everywhere. Any place is a mix of four such
// crossings, which are all in the same patch of each table as it is.
part of relations

proof fn crossings_are_enough(
  lower: Grid,
  upper: Grid,
  gap: Fixed,
  temperatures: [Fixed],
  speeds: [Fixed],
  temperature: Fixed,
  speed: Fixed,
) {
  require has_points_of(temperatures, lower.axes.temperature),
    has_points_of(temperatures, upper.axes.temperature)
  require has_points_of(speeds, lower.axes.speed), has_points_of(speeds, upper.axes.speed)
  require every y in speeds {
    every x in temperatures { holds_at(lower, upper, gap, x, y) }
  }

  claim output(lower, temperature, speed) + gap <= output(upper, temperature, speed)

  (low, high) = (patch_at(lower, temperature, speed), patch_at(upper, temperature, speed))
  x = joint_span(lower.axes.temperature, upper.axes.temperature, temperature)
  y = joint_span(lower.axes.speed, upper.axes.speed, speed)
  prove temperatures.has(x.low)
    and temperatures.has(x.high)
    and speeds.has(y.low)
    and speeds.has(y.high)
  row_is_apart(low, high, gap, x, y.low)
  row_is_apart(low, high, gap, x, y.high)

  // Between those two rows, both tables are straight lines.
  surface.is_linear_in_speed(low, temperature, y)
  surface.is_linear_in_speed(high, temperature, y)  // So is their difference.
  mixes_stay_apart(
    low.total(temperature, y.low),
    low.total(temperature, y.high),
    low.total(temperature, speed),
    low.scale(),
    high.total(temperature, y.low),
    high.total(temperature, y.high),
    high.total(temperature, speed),
    high.scale(),
    gap.units,
    y,
  )
  rounding_keeps_gap(
    low.total(temperature, speed),
    low.scale(),
    output(lower, temperature, speed).units,
    high.total(temperature, speed),
    high.scale(),
    output(upper, temperature, speed).units,
    gap.units,
  )
}

spec fn has_points_of(points: [Fixed], axis: Axis) -> Bool {
  every point in axis.points { points.has(point) }
}

// Returns `at` as a mix of the nearest points of either axis.
spec fn joint_span(a: Axis, b: Axis, at: Fixed) -> Span {
  claim result.at == at
    and result.lies_in(a, a.segment_of(at))
    and result.lies_in(b, b.segment_of(at))
  claim a.points.has(result.low) or b.points.has(result.low)
  claim a.points.has(result.high) or b.points.has(result.high)

  (i, j) = (a.segment_of(at), b.segment_of(at))
  (a_low, a_high) = (a.points[a.low(i)], a.points[a.high(i)])
  (b_low, b_high) = (b.points[b.low(j)], b.points[b.high(j)])
  low = if i == 0 { b_low } else if j == 0 { a_low } else { max(a_low, b_low) }
  high = if i == a.points.size {
    b_high
  } else if j == b.points.size {
    a_high
  } else {
    min(a_high, b_high)
  }

  if i == 0 and j == 0 { return Span { at, low: high, high, offset: 0, width: 1 } }
  if i == a.points.size and j == b.points.size {
    return Span { at, low, high: low, offset: 0, width: 1 }
  }

  Span { at, low, high, offset: at.units - low.units, width: high.units - low.units }
}

proof fn row_is_apart(low: Patch, high: Patch, gap: Fixed, x: Span, speed: Fixed) {
  require x.lies_in(low.grid.axes.temperature, low.column),
    x.lies_in(high.grid.axes.temperature, high.column)
  require low.grid.axes.speed.covers(low.row, speed), high.grid.axes.speed.covers(high.row, speed)
  require holds_at(low.grid, high.grid, gap, x.low, speed),
    holds_at(low.grid, high.grid, gap, x.high, speed)
  claim are_apart(low, high, gap, x.at, speed)

  any_patches_are_apart(low, high, gap, x.low, speed)
  any_patches_are_apart(low, high, gap, x.high, speed)

  // Between those two crossings, both tables are straight lines.
  surface.is_linear_in_temperature(low, x, speed)
  surface.is_linear_in_temperature(high, x, speed)  // So is their difference.
  mixes_stay_apart(
    low.total(x.low, speed),
    low.total(x.high, speed),
    low.total(x.at, speed),
    low.scale(),
    high.total(x.low, speed),
    high.total(x.high, speed),
    high.total(x.at, speed),
    high.scale(),
    gap.units,
    x,
  )
}

proof fn any_patches_are_apart(low: Patch, high: Patch, gap: Fixed, x: Fixed, y: Fixed) {
  require low.covers(x, y), high.covers(x, y), holds_at(low.grid, high.grid, gap, x, y)
  claim are_apart(low, high, gap, x, y)

  (used_low, used_high) = (patch_at(low.grid, x, y), patch_at(high.grid, x, y))
  surface.patches_agree(used_low, low, x, y)
  surface.patches_agree(used_high, high, x, y)
  equal_low_is_apart(
    used_low.total(x, y),
    used_low.scale(),
    low.total(x, y),
    low.scale(),
    used_high.total(x, y),
    used_high.scale(),
    gap.units,
  )

  // The upper table's patch is exchanged in the same way.
  equal_high_is_apart(
    low.total(x, y),
    low.scale(),
    used_high.total(x, y),
    used_high.scale(),
    high.total(x, y),
    high.scale(),
    gap.units,
  )
}

// ## Arithmetic

proof fn equal_low_is_apart(
  low: Int,
  low_scale: Int,
  same: Int,
  same_scale: Int,
  high: Int,
  high_scale: Int,
  gap: Int,
) {
  require low_scale >= 1, same_scale >= 1, low * same_scale == same * low_scale
  require fractions_are_apart(low, low_scale, high, high_scale, gap)
  claim fractions_are_apart(same, same_scale, high, high_scale, gap)
}

proof fn equal_high_is_apart(
  low: Int,
  low_scale: Int,
  high: Int,
  high_scale: Int,
  same: Int,
  same_scale: Int,
  gap: Int,
) {
  require high_scale >= 1, same_scale >= 1, high * same_scale == same * high_scale
  require fractions_are_apart(low, low_scale, high, high_scale, gap)
  claim fractions_are_apart(low, low_scale, same, same_scale, gap)
}

proof fn mixes_stay_apart(
  low_start: Int,
  low_end: Int,
  low: Int,
  low_scale: Int,
  high_start: Int,
  high_end: Int,
  high: Int,
  high_scale: Int,
  gap: Int,
  span: Span,
) {
  require 0 <= span.offset <= span.width, span.width >= 1
  require low * span.width == span.mix(low_start, low_end),
    high * span.width == span.mix(high_start, high_end)
  require fractions_are_apart(low_start, low_scale, high_start, high_scale, gap)
  require fractions_are_apart(low_end, low_scale, high_end, high_scale, gap)
  claim fractions_are_apart(low, low_scale, high, high_scale, gap)

  start = high_start * low_scale - (low_start + gap * low_scale) * high_scale
  end = high_end * low_scale - (low_end + gap * low_scale) * high_scale
  mix_of_nonnegatives(start, end, high * low_scale - (low + gap * low_scale) * high_scale, span)
}

proof fn mix_of_nonnegatives(start: Int, end: Int, mixed: Int, span: Span) {
  require 0 <= span.offset <= span.width, span.width >= 1
  require start >= 0, end >= 0, mixed * span.width == span.mix(start, end)
  claim mixed >= 0
}

proof fn wholes_decide(a: Int, a_scale: Int, a_whole: Int, b: Int, b_scale: Int, b_whole: Int) {
  require a_scale >= 1, b_scale >= 1, a < (a_whole + 1) * a_scale, b_whole * b_scale <= b
  claim if a_whole < b_whole { a * b_scale < b * a_scale }
}

proof fn rounding_keeps_gap(
  low: Int,
  low_scale: Int,
  low_rounded: Int,
  high: Int,
  high_scale: Int,
  high_rounded: Int,
  gap: Int,
) {
  require low_scale >= 1,
    high_scale >= 1,
    fractions_are_apart(low, low_scale, high, high_scale, gap)
  require surface.rounds_to(low, low_scale, low_rounded),
    surface.rounds_to(high, high_scale, high_rounded)
  claim low_rounded + gap <= high_rounded
}
