// What a write's reply promises, when disks fail and requests are repeated or sent in a burst.
import tasks
import server/scenarios { set_disk_fault, wait, write_bytes }
import ../helpers { create_fan }
import ./harness {
  engineers, fan, receive, reconnect, restart, send, send_at_once, token_of, with_server,
}

with scenarios

type BurstRequest = write | once | refused | lookup | show

// ## Failures

test "a confirmed table is shared, and survives a power failure" {
  with_server(() => {
    expect send("ann", create_fan) == "OK 1"
    expect send("bob", create_fan) == "ERR exists there's already a table fan"

    restart()
    expect send("bob", "SHOW") == "OK 1 1\n{fan}"
  })
}

test "a write that can't be saved isn't visible, and works once there's room" {
  with_server(() => {
    set_disk_fault(:full)
    expect send("ann", create_fan) == "ERR down nothing was saved"
    expect send("bob", "SHOW") == "OK 0 0"

    set_disk_fault(:ok)
    expect send("ann", create_fan) == "OK 1"
  })
}

test "a write whose sync fails isn't reported as unsaved" {
  with_server(() => {
    expect send("ann", create_fan) == "OK 1"
    set_disk_fault(:error)
    expect send("ann", "RAISE fan 1 0 0 1") == "ERR unsure it may have been saved"
  })
}

// ## Repeats

// This runs many times, each with a different crash, power loss or disk fault inside `simulate`.
test "whatever fails, two increases that are retried with ONCE each count exactly once" {
  with_server(() => {
    expect send("ann", create_fan) == "OK 1"
    requests = ["ONCE k RAISE fan 1 0 0 1", "ONCE k RAISE fan 1 0 0 10"]
    first_replies = simulate(() => send_at_once(requests))

    for i, request in requests {
      reconnect(engineers[i])
      reply = send(engineers[i], request)
      expect reply is "OK 2" | "OK 3"
      if first_replies[i].starts_with("OK") { expect reply == first_replies[i] }
    }

    expect send("ann", "LOOKUP fan 60 0") == "OK 11"
  })
}

test "an increase that races its own repeat and a colleague's counts once, even after a restart" {
  with_server(() => {
    expect send("ann", create_fan) == "OK 1"
    expect send("ann-again", "ENGINEER {token_of("ann")}") == "OK ann"
    request = "ONCE k RAISE fan 1 0 0 1"
    replies =
      simulate(only: [], () => tasks.map(["ann", "ann-again", "bob"], name => send(name, request)))
    expect replies[0] == replies[1] and replies[1..].sorted() == ["OK 2", "OK 3"]

    restart()
    expect send("ann", request) == replies[0]
    expect send("ann", "LOOKUP fan 60 0") == "OK 2"
  })
}

test "a repeat isn't confirmed before the first one is on disk" {
  with_server(() => {
    expect send("ann", create_fan) == "OK 1"
    expect send("ann-again", "ENGINEER {token_of("ann")}") == "OK ann"
    set_disk_fault(:slow(5s))
    for name in ["ann", "ann-again"] {
      expect write_bytes(name, "ONCE k RAISE fan 1 0 0 1\n", 1s).bytes() == ""
    }

    wait(10s)
    expect receive("ann") == "OK 2" and receive("ann-again") == "OK 2"
  })
}

// ## Bursts

test "a saved write is confirmed without waiting for those that were sent after it" {
  with_server(() => {
    expect send("ann", create_fan) == "OK 1"
    set_disk_fault(:slow(2s))
    replies = write_bytes("ann", "RAISE fan 1 0 0 1\n".repeat(3), 3s)
    expect replies.bytes().utf8_lossy() == "OK 2\n"
  })
}

test "whatever an editor sends in a burst, it has been told of every write that others can see" (
  burst: [BurstRequest; 6],
  is_watching: Bool,
) {
  with_server(() => {
    expect send("ann", create_fan) == "OK 1"
    if is_watching { expect send("ann", "WATCH 1") == "OK" }
    lines = List.filled_by(burst.size, i => match burst[i] {
      :write => "RAISE fan 1 0 0 {i}\n"
      :once => "ONCE k{i} RAISE fan 1 0 0 1\n"
      :refused => "DROP t{i}\n"
      :lookup => "LOOKUP fan 100 {i}\n"
      :show => "SHOW\n"
    })

    set_disk_fault(:slow(5s))
    var told = write_bytes("ann", lines.join(""), 1s).bytes().utf8_lossy()
    for _ in burst {
      wait(5s)
      saved = send("bob", "SHOW").words().get(1)?.to_int() else panic("SHOW gives the revision")
      told.add("{receive("ann")}\n")
      for revision in 2..=saved {
        expect told.contains("OK {revision}\n")
        expect told.contains("CHANGE {revision} ") == is_watching
      }
    }

    writes = burst.count(request => request is :write | :once)
    expect send("bob", "SHOW").starts_with("OK {1 + writes} ")
  })
}
