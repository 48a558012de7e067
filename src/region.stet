// The cells that an engineer selected, as temperatures and speeds. A region keeps the axes that its
// author saw, so it means the same however the table's axes have changed since.
must only panic explicitly

import ./axis { Axis }
import ./fixed { Fixed }
import ./grid { Axes }

// Some neighbouring columns or rows, counted from 0. Both ends are included.
pub data Indexes { first: Size, last: Size } where first <= last

pub data Extent { axis: Axis, indexes: Indexes } where indexes.last < axis.points.size

pub fn Extent.contains(self, at: Fixed) -> Bool {
  @axis.points[@indexes.first] <= at <= @axis.points[@indexes.last]
}

// Changing the selected cells changes outputs up to the next point on each side, or without end if
// there's no such point.
pub spec fn Extent.reaches(self, at: Fixed) -> Bool {
  (@indexes.first == 0 or at > @axis.points[@indexes.first - 1])
    and (@indexes.last == @axis.points.size - 1 or at < @axis.points[@indexes.last + 1])
}

// Whether the outputs in the extent still come only from cells in it. If one of its ends has been
// removed, they also come from any point beyond that end.
fn Extent.lands_in_full(self, present: Axis) -> Bool {
  // It does while all the points that were selected are there.
  claim if @axis.points.all(point => present.points.has(point) or not @contains(point)) { result }

  (first, last) = (@axis.points[@indexes.first], @axis.points[@indexes.last])
  (present.points.has(first) or first < present.points[0])
    and (present.points.has(last) or last > present.points[present.size() - 1])
}

// Without the next point on each side, a change to the extent would spread to outputs beyond it.
fn Extent.keeps_neighbours(self, present: Axis) -> Bool {
  (@indexes.first == 0 or present.points.has(@axis.points[@indexes.first - 1]))
    and (@indexes.last == @axis.size() - 1 or present.points.has(@axis.points[@indexes.last + 1]))
}

pub data Region { temperatures: Extent, speeds: Extent }

// Returns none if the axes don't have those columns and rows.
pub fn Region.of(seen: Axes, columns: Indexes, rows: Indexes) -> Region? {
  claim (result is not none)
    == (columns.last < seen.temperature.points.size and rows.last < seen.speed.points.size)
  claim if result is some(region) {
    region.seen() == seen
      and region.temperatures.indexes == columns
      and region.speeds.indexes == rows
  }

  if columns.last >= seen.temperature.size() or rows.last >= seen.speed.size() { return none }
  Region {
    temperatures: Extent { axis: seen.temperature, indexes: columns },
    speeds: Extent { axis: seen.speed, indexes: rows },
  }
}

// A region runs from the first temperature and speed that were selected to the last.
pub proof fn region_has_what_was_selected(
  seen: Axes,
  columns: Indexes,
  rows: Indexes,
  temperature: Fixed,
  speed: Fixed,
) {
  spec xs = seen.temperature.points
  spec ys = seen.speed.points
  claim if Region.of(seen, columns, rows) is some(region) {
    region.contains(temperature, speed)
      == (xs[columns.first] <= temperature <= xs[columns.last]
        and ys[rows.first] <= speed <= ys[rows.last])
  }
}

pub fn Region.seen(self) -> Axes {
  Axes { temperature: @temperatures.axis, speed: @speeds.axis }
}

pub fn Region.contains(self, temperature: Fixed, speed: Fixed) -> Bool {
  @temperatures.contains(temperature) and @speeds.contains(speed)
}

pub fn Region.lands_in_full(self, present: Axes) -> Bool {
  @temperatures.lands_in_full(present.temperature) and @speeds.lands_in_full(present.speed)
}

pub fn Region.keeps_neighbours(self, present: Axes) -> Bool {
  @temperatures.keeps_neighbours(present.temperature) and @speeds.keeps_neighbours(present.speed)
}

// Whether an edit of the region can be carried to these axes.
pub spec fn Region.fits(self, present: Axes) -> Bool {
  @lands_in_full(present) and @keeps_neighbours(present)
}

// **An edit fits while the points that it selected, and those next to them, are there.**
pub proof fn other_removals_leave_a_fit(region: Region, present: Axes) {
  require region.temperatures.has_lost_no_nearby_point(present.temperature)
  require region.speeds.has_lost_no_nearby_point(present.speed)
  claim region.fits(present)
}

spec fn Extent.has_lost_no_nearby_point(self, present: Axis) -> Bool {
  every index, point in @axis.points {
    if @indexes.first - 1 <= index <= @indexes.last + 1 { present.points.has(point) }
  }
}

pub spec fn Region.reaches(self, temperature: Fixed, speed: Fixed) -> Bool {
  @temperatures.reaches(temperature) and @speeds.reaches(speed)
}
