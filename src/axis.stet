// The temperatures or the speeds at which a table has cells.
import bytes { Bytes }
import ./fixed { Fixed }

pub const max_points = 64

pub type Axis { pub readonly points: List<Fixed> }
  claim 1 <= @points.size <= max_points
  // **Axes always increase strictly.**
  // allow(slow-guard): an axis has at most 64 points
  claim every j in 0..@points.size {
    every i in 0..j { @points[i] < @points[j] }
  }

pub Axis is Bytes, Equal

pub fn Axis.of(points: [Fixed]) -> Axis? {
  claim (result is not none) == (1 <= points.size <= max_points and increases(points))
  claim if result is some(axis) { axis.points == points }

  if not (1 <= points.size <= max_points and increases(points)) { return none }
  Axis { points }
}

fn increases(points: [Fixed]) -> Bool {
  claim result == every j in 0..points.size {
    every i in 0..j { points[i] < points[j] }
  }

  for next in 1..points.size {
    invariant every j in 0..next {
      every i in 0..j { points[i] < points[j] }
    }

    if points[next - 1] >= points[next] { return false }
  }

  true
}

pub fn Axis.size(self) -> Size { @points.size }
