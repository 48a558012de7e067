// A relation says that one table's output stays at least some gap below another's, at every
// temperature and speed. The two tables may have different axes.
must only panic explicitly

part proofs/relations

import ./axis { Axis }
import ./fixed { Fixed }
import ./grid { Grid }
import ./surface { exact_output, output, Patch, patch_at, Span }

// Returns a temperature and a speed at which the relation is broken, if there is one. Between the
// points of both tables' axes their difference is bilinear, so it's enough to test where those
// cross.
pub fn find_breach(lower: Grid, upper: Grid, gap: Fixed) -> (Fixed, Fixed)? {
  // **A relation that passes holds everywhere.**
  claim if result is none { holds(lower, upper, gap) }

  // One that fails is really broken, though perhaps by less than rounding would show.
  claim if result is some((temperature, speed)) {
    not holds_at(lower, upper, gap, temperature, speed)
  }

  temperatures = points_of_both(lower.axes.temperature, upper.axes.temperature)
  speeds = points_of_both(lower.axes.speed, upper.axes.speed)
  for speed in speeds {
    for column, temperature in temperatures {
      invariant every x in temperatures[..column] { holds_at(lower, upper, gap, x, speed) }

      if not has_gap(lower, upper, gap, temperature, speed) { return (temperature, speed) }
    }
  }

  prove every temperature: Fixed {
    every speed: Fixed {
      output(lower, temperature, speed) + gap <= output(upper, temperature, speed)
    }
  } by {
    crossings_are_enough(lower, upper, gap, temperatures, speeds, temperature, speed)
  }

  none
}

fn points_of_both(a: Axis, b: Axis) -> List<Fixed> {
  claim has_points_of(result, a) and has_points_of(result, b)

  a.points + b.points.filter(point => not a.points.has(point))
}

// This compares exact outputs. Two rounded ones could be equal here, and in the wrong order nearby.
fn has_gap(lower: Grid, upper: Grid, gap: Fixed, temperature: Fixed, speed: Fixed) -> Bool {
  claim result == holds_at(lower, upper, gap, temperature, speed)

  low = exact_output(lower, temperature, speed)
  high = exact_output(upper, temperature, speed)
  is_at_most(low.total + i128(gap.units) * low.scale, low.scale, high.total, high.scale)
}

// Compares two fractions, whose cross products may not fit in an i128.
fn is_at_most(a: i128, a_scale: Int, b: i128, b_scale: Int) -> Bool {
  require a_scale >= 1, b_scale >= 1
  claim result == (a * b_scale <= b * a_scale)

  (a_whole, b_whole) = (a.floor_div(a_scale), b.floor_div(b_scale))
  proof wholes_decide(a, a_scale, a_whole, b, b_scale, b_whole)
  proof wholes_decide(b, b_scale, b_whole, a, a_scale, a_whole)
  if a_whole != b_whole { return a_whole < b_whole }
  a.floor_mod(a_scale) * b_scale <= b.floor_mod(b_scale) * a_scale
}

// ## What a relation means

pub spec fn holds(lower: Grid, upper: Grid, gap: Fixed) -> Bool {
  opaque
  every temperature: Fixed {
    every speed: Fixed {
      output(lower, temperature, speed) + gap <= output(upper, temperature, speed)
    }
  }
}

// The same before rounding.
pub spec fn holds_exactly(lower: Grid, upper: Grid, gap: Fixed) -> Bool {
  every temperature: Fixed {
    every speed: Fixed { holds_at(lower, upper, gap, temperature, speed) }
  }
}

// The same at one place.
pub spec fn holds_at(
  lower: Grid,
  upper: Grid,
  gap: Fixed,
  temperature: Fixed,
  speed: Fixed,
) -> Bool {
  opaque
  are_apart(
    patch_at(lower, temperature, speed),
    patch_at(upper, temperature, speed),
    gap,
    temperature,
    speed,
  )
}

pub spec fn are_apart(
  lower: Patch,
  upper: Patch,
  gap: Fixed,
  temperature: Fixed,
  speed: Fixed,
) -> Bool {
  fractions_are_apart(
    lower.total(temperature, speed),
    lower.scale(),
    upper.total(temperature, speed),
    upper.scale(),
    gap.units,
  )
}

pub spec fn fractions_are_apart(
  low: Int,
  low_scale: Int,
  high: Int,
  high_scale: Int,
  gap: Int,
) -> Bool {
  (low + gap * low_scale) * high_scale <= high * low_scale
}
