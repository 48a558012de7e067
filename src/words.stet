// How names, numbers and grids are written in a line, in both directions.
import ./axis { Axis }
import ./fixed { Fixed }
import ./grid { Axes, Direction, Grid }
import ./limits { Kind, Limit }
import ./region { Indexes }
import ./rejection { Rejection }

// The largest grid takes about 55 KB.
pub const max_line_size = 64 << 10

pub type Name = Text where is_name(it)

fn is_name(text: Str) -> Bool {
  1 <= text.size <= 32 and text.bytes.all(c => c is 'a'..='z' | '0'..='9' | '-' | '_')
}

pub fn read_name(word: Str) -> Name {
  Name.of(word) else fail Rejection(:bad, "a name is 1 to 32 of a-z, 0-9, - and _")
}

pub fn read_number(word: Str) -> Fixed {
  fixed.read(word)
    else fail Rejection(:bad, "a number has at most 3 decimals, and is within 1000000 of 0")
}

pub fn read_direction(word: Str) -> Direction {
  Direction.from_name(word) else fail Rejection(:bad, "the axes are temperature and speed")
}

pub fn read_count(word: Str) -> Size {
  if word.parse_digits(10) is some(number) and Size.of(number) is some(count) { return count }
  fail Rejection(:bad, "expected a whole number")
}

// Reads `2-5`, or `2` for `2-2`.
pub fn read_indexes(word: Str) -> Indexes {
  (before, after) = word.cut('-')
  (first, last) = (read_count(before), read_count(after else before))
  if first > last { fail Rejection(:bad, "a selection ends before it starts") }
  Indexes { first, last }
}

fn read_numbers(word: Str) -> List<Fixed> { word.split(',').map(part => read_number(part)) }

fn read_axis(word: Str) -> Axis {
  Axis.of(read_numbers(word))
    else fail Rejection(:bad, "an axis has 1 to {axis.max_points} points that increase strictly")
}

pub fn read_grid(temperatures: Str, speeds: Str, rows: Str) -> Grid {
  axes = Axes { temperature: read_axis(temperatures), speed: read_axis(speeds) }
  Grid.of(axes, rows.split('/').map(row => read_numbers(row)))
    else fail Rejection(:bad, "a table has a row for each speed, and a column for each temperature")
}

pub fn read_kind(word: Str) -> Kind {
  Kind.from_name(word)
    else fail Rejection(:bad, "the limits are output, temperature_slope and speed_slope")
}

pub fn read_limit(kind: Str, least: Str, most: Str) -> Limit {
  limit = Limit { kind: read_kind(kind), least: read_number(least), most: read_number(most) }
  if limit.least > limit.most { fail Rejection(:bad, "a limit's least is above its most") }
  limit
}

pub fn numbers_text(numbers: [Fixed]) -> Text {
  numbers.map(number => fixed.text(number)).join(",")
}

pub fn rows_text(rows: [List<Fixed>]) -> Text { rows.map(row => numbers_text(row)).join("/") }

pub fn grid_text(grid: Grid) -> Text {
  var text = ""
  write_grid(grid, part => text.add(part))
  text
}

// No part is longer than a row or an axis.
pub fn write_grid<E>(grid: Grid, add: fn(Str) fails E) fails E {
  add("{numbers_text(grid.axes.temperature.points)} ")
  add("{numbers_text(grid.axes.speed.points)} ")
  for index, row in grid.rows {
    if index > 0 { add("/") }
    add(numbers_text(row))
  }
}
