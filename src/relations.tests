import ./words

fn curve(temperatures: Str, cells: Str) -> Grid { words.read_grid(temperatures, "0", cells) }

test "a relation may be met exactly, and its gap may be negative" {
  (lower, upper) = (curve("0,30", "0,10"), curve("0,15,30", "5,10,15"))
  expect find_breach(lower, upper, 5) is none
  expect find_breach(lower, upper, 5.001) == (0, 0)
  expect find_breach(upper, lower, -5) is none
}

test "a breach is found at a point that only one table has, or beyond the other's axis" {
  expect find_breach(curve("0,20", "5,5"), curve("0,10,20", "9,4,9"), 0) == (10, 0)
  expect find_breach(curve("0,10,20", "0,6,0"), curve("0,20", "5,5"), 0) == (10, 0)
  expect find_breach(curve("0,50", "0,9"), curve("0,20", "5,5"), 0) == (50, 0)
}

test "a breach is found where one table's temperature crosses the other's speed" {
  ridge = words.read_grid("0,1,2", "0", "0,6,0")
  valley = words.read_grid("0", "0,1,2", "9/5/9")
  expect find_breach(ridge, valley, 0) == (1, 1)
}

test "a breach that rounding hides at the crossings is still found" {
  (lower, upper) = (curve("0,10", "0,0.001"), curve("0,4,10", "0,0,0.001"))
  expect output(lower, 4, 0) == output(upper, 4, 0) and output(lower, 6, 0) > output(upper, 6, 0)
  expect find_breach(lower, upper, 0) == (4, 0)
}

test "the widest axes and the largest cells don't overflow" {
  wide = words.read_grid("-1000000,1000000", "-1000000,1000000", "999999,1000000/1000000,999999")
  other =
    words.read_grid("-999999.999,1000000", "-999999.999,1000000", "999999,1000000/1000000,999999")
  expect find_breach(wide, other, -0.001) is none and find_breach(wide, other, 0) is not none
}
