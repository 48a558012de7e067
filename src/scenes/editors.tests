// What editors are sent: the feed, snapshots and listings.
import server/scenarios { set_disk_fault, wait, write_bytes }
import ../helpers { create_fan, create_one_row_fan }
import ./harness { fan, receive, restart, send, send_burst, with_server }

with scenarios

// ## Watching

test "an editor gets a snapshot, and then each accepted change, including its own" {
  with_server(() => {
    expect send("ann", create_fan) == "OK 1"
    expect send("bob", "WATCH") == "OK\nSNAPSHOT 1 1\n{fan}"
    expect send("ann", "INSERT fan temperature 70") == "OK 2"
    expect send("ann", "LIMIT fan output 0 110") == "OK 3"
    expect send("ann", "RAISE fan 1 2 0 11") == "ERR limit output at 100 0"
    expect receive("bob").lines()
      == ["CHANGE 2 ann POINT fan temperature 1 70 20,10", "CHANGE 3 ann LIMIT fan output 0 110"]
    expect send("bob", "RAISE fan 1 1 1 4") == "OK 4\nCHANGE 4 bob CELLS fan 1 1 12,24"

    wait(2h)
    expect send("bob", "RAISE fan 1 1 1 0") == "OK 5\nCHANGE 5 bob UNCHANGED fan"
  })
}

test "an editor can carry on from its revision after a restart" {
  with_server(() => {
    for request in [create_fan, "DROP fan"] { expect send("ann", request).starts_with("OK") }
    restart()
    expect send("bob", "WATCH 3") == "ERR missing there's no revision 3 yet"
    expect send("bob", "WATCH 1") == "OK\nCHANGE 2 ann DROP fan"
  })
}

test "an editor can WATCH again on the same connection, and still gets each later change once" {
  with_server(() => {
    expect send("ann", create_one_row_fan) == "OK 1"
    expect send("bob", "WATCH 1") == "OK"
    expect send("ann", "RAISE fan 1 0 0 5") == "OK 2"
    expect receive("bob") == "CHANGE 2 ann CELLS fan 0 0 5"

    expect send("bob", "WATCH 3") == "ERR missing there's no revision 3 yet"
    expect send("bob", "WATCH 1") == "OK\nCHANGE 2 ann CELLS fan 0 0 5"
    expect send("bob", "WATCH") == "OK\nSNAPSHOT 2 1\nTABLE fan 60,80,100 0 5,40,100"
    expect send("ann", "DROP fan") == "OK 3"
    expect receive("bob") == "CHANGE 3 ann DROP fan" and receive("bob") == ""
  })
}

test "an editor isn't told of a change that couldn't be saved" {
  with_server(() => {
    expect send("bob", "WATCH 0") == "OK"
    set_disk_fault(:full)
    expect send("ann", create_fan) == "ERR down nothing was saved"
    expect receive("bob") == ""
  })
}

// ## Slow readers

test "an editor that stops reading holds up nobody, and gets a snapshot if it falls too far behind" {
  set_time_limit(120s)
  with_server(() => {
    expect send("bob", "WATCH 0") == "OK"
    expect send("ann", create_fan) == "OK 1"
    send_burst("ann", ["RAISE fan 1 0-2 0-1 0.001"], times: 3_500, revision: 3501)

    pushed = receive("bob").lines().map(line => copy line)
    changes = pushed[..pushed.size - 2]
    for i, line in changes { expect line.starts_with("CHANGE {i + 1} ann ") }
    expect pushed.last_items(2)
      == ["SNAPSHOT 3501 1", "TABLE fan 60,80,100 0,100 3.5,43.5,103.5/3.5,23.5,63.5"]
  })
}

test "an editor that's stuck in a batch gets the rest of it before a reply or a snapshot" {
  set_time_limit(120s)
  with_server(() => {
    axis = List.filled_by(40, i => "{i}").join(",")
    rows = List.filled_by(40, _ => axis).join("/")
    expect send("ann", "BATCH CREATE large {axis} {axis} {rows} ; CREATE small 0 0 0") == "OK 1"
    steps = List.filled_by(64, _ => "RAISE large 1 0-39 0-39 1000.001").join(" ; ")
    previewed = send("ann", "TRY {steps}")
    expect send("bob", "WATCH 1") == "OK" and send("ann", "BATCH {steps}") == "OK 2"

    // These push that batch out of the feed.
    small_steps = List.filled_by(64, _ => "RAISE small 1 0 0 1").join(" ; ")
    for revision in 3..=34 { expect send("ann", "BATCH {small_steps}") == "OK {revision}" }

    pushed = send("bob", "LOOKUP small 0 0")
    lines = pushed.lines()
    expect lines[0] == "CHANGE 2 ann BATCH 64" and lines[1..=64] == previewed.lines()[1..]
    expect lines[65..].filter(line => not line.starts_with("TABLE ")).sorted()
      == ["OK 2048", "SNAPSHOT 34 2"]
  })
}

test "a reader that's stuck in a listing gets all of it as it was, whatever is removed meanwhile" {
  with_server(() => {
    axis = List.filled_by(64, i => "{i - 800_000}.125").join(",")
    grid = "{axis} {axis} {List.filled_by(64, _ => axis).join("/")}"
    for name in ["a", "b", "c"] { expect send("ann", "CREATE {name} {grid}").starts_with("OK") }
    expect send("ann", "PROPOSE 3") == "OK 4"

    tables = "TABLE a {grid}\nTABLE b {grid}\nTABLE c {grid}"
    (request, expected): (Text, Text) = each(
      ("SHOW", "OK 4 4\n{tables}\nSET 4 ann"),
      ("REVIEW 4", "OK 4 3\n{tables}"),
      (
        "WATCH",
        "OK\nSNAPSHOT 4 4\n{tables}\nSET 4 ann\nCHANGE 5 ann DROP c\nCHANGE 6 ann DISCARD 4",
      ),
    )
    begun = write_bytes("bob", "{request}\n", 0s).bytes().utf8_lossy()
    wait(1s)
    expect send("ann", "DROP c") == "OK 5" and send("ann", "DISCARD 4") == "OK 6"
    wait(30s)
    expect begun == "" and receive("bob") == expected
  })
}
