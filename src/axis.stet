// The temperatures or the speeds at which a table has cells.
must only panic explicitly

import bytes { Bytes }
import ./fixed { Fixed }

pub const max_points = 64

pub type Axis { pub readonly points: List<Fixed> }
  claim 1 <= @points.size <= max_points
  // **Axes always increase strictly.**
  // allow(slow-guard): an axis has at most 64 points
  claim every j in 0..@points.size {
    every i in 0..j { @points[i] < @points[j] }
  }

pub Axis is Bytes, Equal

pub fn Axis.of(points: [Fixed]) -> Axis? {
  claim (result is not none) == (1 <= points.size <= max_points and increases(points))
  claim if result is some(axis) { axis.points == points }

  if not (1 <= points.size <= max_points and increases(points)) { return none }
  Axis { points }
}

fn increases(points: [Fixed]) -> Bool {
  claim result == every j in 0..points.size {
    every i in 0..j { points[i] < points[j] }
  }

  for next in 1..points.size {
    if points[next - 1] >= points[next] { return false }
  }

  true
}

pub fn Axis.size(self) -> Size { @points.size }

// Returns none if the axis has that point already, or has no room for it.
pub fn Axis.with_point(self, point: Fixed) -> Axis? {
  claim (result is none) == (@points.has(point) or @points.size == max_points)
  claim if result is some(finer) {
    finer.refines(self) and finer.points.has(point) and finer.points.size == @points.size + 1
  }

  if @points.has(point) or @size() == max_points { return none }
  var points = copy @points
  points.insert(@segment_of(point), point)
  Axis { points }
}

// Returns none if the axis doesn't have that point, or has no other.
pub fn Axis.without_point(self, point: Fixed) -> Axis? {
  claim (result is none) == (not @points.has(point) or @points.size == 1)
  claim if result is some(coarser) {
    every other: Fixed {
      coarser.points.has(other) == (@points.has(other) and other != point)
    }
  }

  if @size() == 1 { return none }
  var points = copy @points
  _ = points.remove(try @points.find(point))
  Axis { points }
}

pub spec fn Axis.refines(self, coarser: Axis) -> Bool {
  every point in coarser.points { @points.has(point) }
}

// ## Segments
// The n points of an axis cut the number line into n + 1 segments. Segment k runs from point k - 1
// to point k, so the first and the last are beyond the ends of the axis, where a table is flat.

// Where a coordinate is: `offset` of the `width` thousandths from point `low` to point `high`.
pub data Position { low: Size, high: Size, offset: Distance, width: Distance }
  where offset <= width, width >= 1

pub type Distance = Int where 0 <= it <= 2_000_000_000

pub fn Axis.segment_of(self, at: Fixed) -> Size {
  claim @covers(result, at)
  claim result == @points.size or at < @points[result]

  @points.partition_point(point => point <= at)
}

pub fn Axis.locate(self, at: Fixed) -> Position {
  spec segment = @segment_of(at)
  claim result.low == @low(segment) and result.high == @high(segment)
  claim result.offset == @offset(segment, at) and result.width == @width(segment)
  claim result.low <= result.high < @points.size

  high = @segment_of(at)
  if high == 0 { return Position { low: 0, high: 0, offset: 0, width: 1 } }

  low = high - 1
  if high == @size() { return Position { low, high: low, offset: 0, width: 1 } }
  start = @points[low].units
  Position { low, high, offset: at.units - start, width: @points[high].units - start }
}

// The terms below are for claims, and count in thousandths.

pub spec fn Axis.point(self, index: Int) -> Int {
  if 0 <= index < @points.size { @points[index].units } else { 0 }
}

// A segment includes both of its ends, so two of them cover each point of the axis.
pub spec fn Axis.covers(self, segment: Int, at: Fixed) -> Bool {
  0 <= segment <= @points.size
    and (segment == 0 or @point(segment - 1) <= at.units)
    and (segment == @points.size or at.units <= @point(segment))
}

// Whether the cells at this point have any part in the output at a coordinate.
pub spec fn Axis.is_next_to(self, index: Int, at: Fixed) -> Bool {
  (index == 0 or @point(index - 1) < at.units)
    and (index == @points.size - 1 or at.units < @point(index + 1))
}

pub spec fn Axis.low(self, segment: Int) -> Int { max(segment - 1, 0) }
pub spec fn Axis.high(self, segment: Int) -> Int { min(segment, @points.size - 1) }

pub spec fn Axis.width(self, segment: Int) -> Int {
  claim result >= 1

  if 0 < segment < @points.size { @point(segment) - @point(segment - 1) } else { 1 }
}

pub spec fn Axis.offset(self, segment: Int, at: Fixed) -> Int {
  claim if @covers(segment, at) { 0 <= result <= @width(segment) }

  if 0 < segment < @points.size { at.units - @point(segment - 1) } else { 0 }
}
