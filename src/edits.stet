// What engineers do to a grid. Each edit returns a new one.
import ./axis
import ./fixed { Fixed }
import ./grid { Direction, Grid }
import ./rejection { Rejection }
import ./region { Region }
import ./surface { output }

// ## Inserting

pub fn with_point(grid: Grid, direction: Direction, point: Fixed) -> Grid {
  spec points = grid.axes.along(direction).points
  claim succeeds == (not points.has(point) and points.size < axis.max_points)
  claim if succeeds { result.axes.along(direction).points.has(point) }

  // **Inserting a point** changes no output, anywhere, by more than rounding.
  claim if succeeds {
    every temperature: Fixed {
      every speed: Fixed {
        -0.001 <= output(result, temperature, speed) - output(grid, temperature, speed) <= 0.001
      }
    }
  }

  coarser = grid.axes.along(direction)
  finer = coarser.with_point(point) else {
    if coarser.points.has(point) { fail Rejection(:exists, "the axis has that point already") }
    fail Rejection(:full, "the axis has {axis.max_points} points")
  }

  refined = surface.resampled(grid, grid.axes.with_axis(direction, finer))
  prove every temperature: Fixed {
    every speed: Fixed {
      -0.001 <= output(refined, temperature, speed) - output(grid, temperature, speed) <= 0.001
    }
  } by {
    surface.finer_axes_keep_outputs(grid, refined, temperature, speed)
  }

  refined
}

// ## Raising

// Adds `amount` to a region, which may have been selected on older axes. What's added is the change
// in output that its author would have seen, so a point that was inserted on the slope beside the
// region gets its share, as it would have if the increase had come first.
pub fn raised(grid: Grid, region: Region, amount: Fixed) -> Grid {
  claim if succeeds { is_raised(grid, result, region, amount) }
  claim succeeds == every row, speed in grid.axes.speed.points {
    every column, temperature in grid.axes.temperature.points {
      Fixed.of(grid.rows[row][column] + share(region, amount, temperature, speed)) is not none
    }
  }

  var rows = copy grid.rows
  shares = surface.resampled(increase(region, amount), grid.axes)
  for row in 0..rows.size {
    for column in 0..rows[row].size {
      rows[row][column] = Fixed.of(grid.rows[row][column] + shares.rows[row][column])
        else fail Rejection(:range, "an output would be over 1000000 from 0")
    }
  }

  Grid.of(grid.axes, rows) else panic("the rows have the same sizes as before")
}

// The increase alone, as a grid on the axes that its author saw.
fn increase(region: Region, amount: Fixed) -> Grid {
  claim result.axes == region.seen()
  claim every row, speed in result.axes.speed.points {
    every column, temperature in result.axes.temperature.points {
      result.rows[row][column] == if region.contains(temperature, speed) { amount } else { 0 }
    }
  }

  claim never panics

  Grid.filled_by(region.seen(), (temperature, speed) => if region.contains(temperature, speed) {
    amount
  } else {
    0
  })
}

// How much an increase adds to a cell at this temperature and speed.
pub spec fn share(region: Region, amount: Fixed, temperature: Fixed, speed: Fixed) -> Fixed {
  // **An increase lands where it was meant to.** A cell in the region gets all of it, one beyond
  // the next points that its author saw gets none, and one in between gets a part.
  claim if region.contains(temperature, speed) { result == amount }
  claim if not region.reaches(temperature, speed) { result == 0 }
  claim min(amount, 0) <= result <= max(amount, 0)

  alone = increase(region, amount)
  proof surface.output_is_between(alone, min(amount, 0), max(amount, 0), temperature, speed)
  if region.contains(temperature, speed) {
    proof surface.output_is_between(alone, amount, amount, temperature, speed)
  }

  if not region.reaches(temperature, speed) {
    proof surface.output_is_between(alone, 0, 0, temperature, speed)
  }

  output(alone, temperature, speed)
}

pub spec fn is_raised(before: Grid, after: Grid, region: Region, amount: Fixed) -> Bool {
  after.axes == before.axes and every row, speed in before.axes.speed.points {
    every column, temperature in before.axes.temperature.points {
      after.rows[row][column]
        == before.rows[row][column] + share(region, amount, temperature, speed)
    }
  }
}

// **Two increases both count,** and it doesn't matter which of them arrives first.
pub proof fn both_increases_count(
  grid: Grid,
  a: Region,
  a_amount: Fixed,
  b: Region,
  b_amount: Fixed,
) {
  claim if raised(grid, a, a_amount) returns first and raised(first, b, b_amount) returns both {
    every row, speed in grid.axes.speed.points {
      every column, temperature in grid.axes.temperature.points {
        both.rows[row][column] - grid.rows[row][column]
          == share(a, a_amount, temperature, speed) + share(b, b_amount, temperature, speed)
      }
    }
  }
}
