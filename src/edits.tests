import ./region { Indexes }
import ./words

// These are in thousandths. They're small so that ties are common.
type SmallCell = Int where -12 <= it <= 12
type SmallStep = Int where 1 <= it <= 4

fn written(numbers: [Int]) -> Text {
  numbers.map(units => fixed.Thousandths.units(units).text()).join(",")
}

test "a smoothed cell is the nearest thousandth to its exact value, and a tie goes up" (
  cells: [SmallCell; 5],
  steps: [SmallStep; 4],
) {
  [middle, left, right, below, above] = cells
  [to_left, to_right, to_below, to_above] = steps
  grid = words.read_grid(
    written([-to_left, 0, to_right]),
    written([-to_below, 0, to_above]),
    "{written([99, below, 99])}/{written([left, middle, right])}/{written([99, above, 99])}",
  )
  center = Indexes { first: 1, last: 1 }
  selected = Region.of(grid.axes, center, center) else panic("the grid has a middle cell")

  // 840 is a multiple of every width, so these divisions are exact.
  in_row = 840 * left + 840 * (right - left) * to_left / (to_left + to_right)
  in_column = 840 * below + 840 * (above - below) * to_below / (to_below + to_above)
  excess =
    smoothed(grid, selected).rows[1][1].units * 840 * 4 - (2 * 840 * middle + in_row + in_column)
  expect -840 * 2 < excess <= 840 * 2
}
