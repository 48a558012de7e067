type PointCount = Int where 1 <= it <= 64

test "the pieces are small, and add up to the lines" (sizes: [(PointCount, PointCount); 3]) {
  var lines = List<Line>(), expected = ""
  for (columns, rows) in sizes {
    temperatures = List.filled_by(columns, i => "{i - 800_000}.125").join(",")
    speeds = List.filled_by(rows, i => "{i}").join(",")
    cells = List.filled_by(rows, _ => temperatures).join("/")
    grid = Frozen.of(words.read_grid(temperatures, speeds, cells))
    lines += [Line { start: "TABLE t ", grid }, Line { start: "DROP t" }]
    expected.add("TABLE t {temperatures} {speeds} {cells}\nDROP t\n")
  }

  var pieces = List<Text>()
  write(lines, (piece, is_last) => {
    pieces.push(piece)
    expect is_last == (pieces.sum(sent => sent.size) == expected.size)
  })

  expect pieces.join("") == expected and pieces.all(piece => piece.size <= 16 << 10)
}
