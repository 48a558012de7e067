// What engineers do to a grid. Each edit returns a new one.
import ./axis
import ./fixed { Fixed }
import ./grid { Direction, Grid }
import ./rejection { Rejection }
import ./surface { output }

pub fn with_point(grid: Grid, direction: Direction, point: Fixed) -> Grid {
  spec points = grid.axes.along(direction).points
  claim succeeds == (not points.has(point) and points.size < axis.max_points)
  claim if succeeds { result.axes.along(direction).points.has(point) }

  // **Inserting a point** changes no output, anywhere, by more than rounding.
  claim if succeeds {
    every temperature: Fixed {
      every speed: Fixed {
        -0.001 <= output(result, temperature, speed) - output(grid, temperature, speed) <= 0.001
      }
    }
  }

  coarser = grid.axes.along(direction)
  finer = coarser.with_point(point) else {
    if coarser.points.has(point) { fail Rejection(:exists, "the axis has that point already") }
    fail Rejection(:full, "the axis has {axis.max_points} points")
  }

  refined = surface.resampled(grid, grid.axes.with_axis(direction, finer))
  prove every temperature: Fixed {
    every speed: Fixed {
      -0.001 <= output(refined, temperature, speed) - output(grid, temperature, speed) <= 0.001
    }
  } by {
    surface.finer_axes_keep_outputs(grid, refined, temperature, speed)
  }

  refined
}
