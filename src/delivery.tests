import ./fixed { Fixed }
import ./helpers { text_of }

// Returns the ids of the sets that these lines complete.
fn sets_in(lines: Str) -> List<SetId> {
  var arrival: Arrival? = none, ids = List<SetId>()
  for line in lines.split(';') {
    if receive(edit arrival, parse(line)) is some(set) { ids.push(set.id) }
  }

  ids
}

test "a set is only complete at its END" {
  expect sets_in("BEGIN 3 2;LOAD 3 a 0 0 1;IDLE;LOAD 3 b 0 0 1") == []
  expect sets_in("BEGIN 3 2;LOAD 3 a 0 0 1;LOAD 3 b 0 0 1;END 3;BEGIN 7 1;LOAD 7 a 0 0 2;END 7")
    == [3, 7]
  expect sets_in("BEGIN 3 2;LOAD 3 a 0 0 1;BEGIN 7 1;LOAD 7 a 0 0 2;END 7") == [7]
}

test "a set that's short, long or mixed is refused" {
  lines = each(
    "BEGIN 3 2;LOAD 3 a 0 0 1;END 3",
    "BEGIN 3 1;LOAD 3 a 0 0 1;LOAD 3 b 0 0 1",
    "BEGIN 3 2;LOAD 3 a 0 0 1;LOAD 3 a 0 0 1",
    "BEGIN 3 2;LOAD 3 a 0 0 1;LOAD 7 b 0 0 2",
    "BEGIN 3 2;LOAD 3 a 0 0 1;BEGIN 7 2;LOAD 7 b 0 0 2;END 7",
    "BEGIN 3 1;LOAD 3 a 0 0 1;END 7",
    "BEGIN 3 1;LOAD 3 a 0 0 1;END 3;END 3",
    "BEGIN 3 1;LOAD 3 a 1,0 0 1,1",
    "LOAD 3 a 0 0 1",
  )
  expect sets_in(lines) fails Rejection { reason: :bad, .. }
}

test "a bench ends up with every table that was sent, as it was sent" (
  cells: List<(Fixed, Fixed)>,
) {
  tables = List.filled_by(cells.size, i => {
    row = words.numbers_text([cells[i].0, cells[i].1])
    (words.read_name("t{i}"), Table(words.read_grid("-0.5,{i}", "0,7.125", "{row}/1,2")))
  })

  var arrival: Arrival? = none, received: WholeSet? = none
  lines = text_of(lines_of(7, tables))
  for line in lines.lines() {
    expect received is none
    received = receive(edit arrival, parse(line))
  }

  sent = tables.map(((name, table)) => Part { set: 7, name, grid: table.grid })
  expect received is some(set) and set.id == 7 and set.parts == sent
}
