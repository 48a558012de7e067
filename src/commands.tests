import ./queries

const create_fan = "CREATE fan 60,80,100 0,100 0,40,100/0,20,60"

// Handles a request as talk.stet does, but without a disk. A refused request's draft is discarded.
fn send(edit state: State, line: Str) -> Text {
  var draft = copy state
  reply = respond(edit draft, line) catch e { return e.reply() }
  state = draft
  reply
}

fn respond(edit state: State, line: Str) -> Text {
  match protocol.parse(line) {
    :query(query) => queries.run(state, query)
    :command(command) => "OK {run(edit state, command)}"
  }
}

fn state_after(lines: [Str]) -> State {
  var state = State.new()
  for line in lines { expect send(edit state, line) == "OK {state.revision}" }

  state
}

// Expects each request to be refused with the reason beside it.
fn expect_refusals(state: State, cases: [(Str, Str)]) {
  for (line, reason) in cases {
    var draft = copy state
    reply = send(edit draft, line)
    expect (line, reply.words().list().first_items(2).join(" ")) == (line, "ERR {reason}")
  }
}

test "a table has to have increasing axes, and cells that match them" {
  expect_refusals(state_after([create_fan]), [
    ("", "unknown"),
    ("CREATE pump 1 1", "args"),
    ("CREATE Pump 1 1 1", "bad"),
    ("CREATE pump 1,1 1 0,0", "bad"),
    ("CREATE pump 1 2,1 0/0", "bad"),
    ("CREATE pump 1,2 1 0", "bad"),
    ("CREATE pump 1 1 0/0", "bad"),
    ("CREATE pump 1, 1 0,0", "bad"),
    ("CREATE pump 1 1 0.0005", "bad"),
    ("CREATE pump 1 1 1000001", "bad"),
    ("CREATE fan 1 1 1", "exists"),
  ])
}

test "there are at most 64 tables, and an axis has at most 64 points" {
  var state = State.new()
  points = List.filled_by(65, i => "{i}").join(",")
  expect_refusals(state, [("CREATE wide {points} 0 {points}", "bad")])

  for i in 1..=64 { expect send(edit state, "CREATE t{i} 0 0 0") == "OK {i}" }
  expect_refusals(state, [(create_fan, "full")])
}

test "LOOKUP interpolates" {
  var state = state_after([create_fan])
  expect send(edit state, "LOOKUP fan 90 25") == "OK 62.5"
  expect_refusals(state, [("LOOKUP pump 90 25", "missing"), ("LOOKUP fan hot 25", "bad")])
}

test "INSERT interpolates between points, and repeats the edge beyond them" {
  var state = state_after([create_fan, "INSERT fan temperature 90", "INSERT fan speed -10"])
  expect send(edit state, "SHOW")
    == "OK 3 1\nTABLE fan 60,80,90,100 -10,0,100 0,40,70,100/0,40,70,100/0,20,40,60"
  expect_refusals(state, [("INSERT fan speed 100", "exists"), ("INSERT fan load 5", "bad")])

  for point in 1..=61 {
    expect send(edit state, "INSERT fan speed {point}").starts_with("OK")
  }

  expect_refusals(state, [("INSERT fan speed 99", "full")])
}
