// The program's `bench` command, against the real server or one that the scene plays.
import server/scenarios { HostProcess, listen_at, start_command, wait }
import ../helpers { create_fan }
import ./harness {
  approve_two_sets, engineer_tokens, engineers, receive, reconnect, send, set_3, set_7, sign_in,
  start_bench, start_server, token_of, with_server, without_server,
}

with scenarios

// Asks the bench for a reading, and returns what it prints.
fn reading(rig: HostProcess) -> Text {
  printed = rig.stdout().size
  rig.type_text("90 25\n")
  wait(1s)
  rig.stdout()[printed..].trim_end()
}

fn each_padding() -> Text {
  each("", " ", "\n", "\r\n", "x", " x ", "\nx\n", "x".repeat(600))
}

// ## Running a set

test "a simulated bench waits for a set, follows switches, and outlasts the server" {
  without_server(() => {
    server = start_server()
    for name in engineers { sign_in(name) }
    approve_two_sets()
    rig = start_bench(token_of("rig1"))
    expect reading(rig) == ""
    expect send("ann", "SWITCH 3 rig1") == "OK 9"
    expect reading(rig) == "set 3: fan=1 pump=1"

    wait(5m)
    expect not rig.stderr().contains("lost the server")
    server.signal(:kill)
    expect reading(rig) == "set 3: fan=1 pump=1"

    _ = start_server()
    reconnect("ann")
    expect send("ann", "SWITCH 7 rig1") == "OK 10"
    wait(5s)
    expect reading(rig) == "set 7: fan=2 pump=2"

    rig.close_input()
    expect rig.wait_for_exit(1s) == 0
  })
}

test "a simulated bench interpolates by temperature and speed, as LOOKUP does" {
  with_server(() => {
    expect send("ann", create_fan) == "OK 1" and send("ann", "PROPOSE 1") == "OK 2"
    expect send("bob", "APPROVE 2") == "OK 3" and send("bob", "SWITCH 2 rig1") == "OK 4"
    expect send("ann", "LOOKUP fan 90 25") == "OK 62.5"
    expect reading(start_bench(token_of("rig1"))) == "set 2: fan=62.5"
  })
}

test "a simulated bench rolls back to an older set" {
  with_server(() => {
    approve_two_sets()
    rig = start_bench(token_of("rig1"))
    expect send("ann", "SWITCH 7 rig1") == "OK 9"
    expect reading(rig) == "set 7: fan=2 pump=2"
    expect send("ann", "SWITCH 3 rig1") == "OK 10"
    expect reading(rig) == "set 3: fan=1 pump=1"
  })
}

// ## A server that fails

test "a simulated bench reconnects when the server goes silent" {
  without_server(() => {
    listen_at("server", 9000)
    rig = start_bench(token_of("rig1"), 9000)
    expect receive("server") == "BENCH {token_of("rig1")}"
    _ = send("server", "OK rig1\n{set_3}")

    listen_at("restarted", 9000)
    wait(25s)
    expect receive("restarted") == "BENCH {token_of("rig1")}"
    _ = send("restarted", "OK rig1\n{set_7}")
    expect reading(rig) == "set 7: fan=2 pump=2"
  })
}

test "a simulated bench keeps its set when the next one is cut off at any line" {
  without_server(() => {
    listen_at("server", 9000)
    rig = start_bench(token_of("rig1"), 9000)
    expect receive("server") == "BENCH {token_of("rig1")}"
    lines = set_7.lines()
    cut = each(1..4)
    _ = send("server", "OK rig1\n{set_3}\n{lines[..cut].join("\n")}")
    expect reading(rig) == "set 3: fan=1 pump=1"

    // The rest arrives on a new connection, and mustn't be joined to the first part.
    listen_at("server", 9000)
    _ = send("server", "OK rig1\n{lines[cut..].join("\n")}")
    expect reading(rig) == "set 3: fan=1 pump=1"
    expect rig.stderr().contains("can't use what the server sent")
  })
}

// ## Its token and its input

test "a simulated bench stops if its token is refused, or its input is wrong" {
  with_server(() => {
    expect start_bench(token_of("ann")).wait_for_exit(5s) == 2

    approve_two_sets()
    expect send("ann", "SWITCH 3 rig1") == "OK 9"
    rig = start_bench(token_of("rig1"))
    rig.type_text("hot fast\n")
    expect rig.wait_for_exit(5s) == 1
  })
}

test "a simulated bench signs in with the longest token" {
  without_server(() => {
    token = "x".repeat(500)
    _ = start_server([engineer_tokens, "BENCHES=rig1:{token}"])
    for name in engineers { sign_in(name) }
    approve_two_sets()
    expect send("ann", "SWITCH 3 rig1") == "OK 9"
    rig = start_bench(token)
    expect reading(rig) == "set 3: fan=1 pump=1"
  })
}

test "a simulated bench stays connected when its token ends with a newline, as a file's does" {
  with_server(() => {
    approve_two_sets()
    expect send("ann", "SWITCH 3 rig1") == "OK 9"
    rig = start_bench("{token_of("rig1")}\n")
    wait(10s)
    expect rig.stderr() == "running set 3\n"
  })
}

test "whatever surrounds its token, a simulated bench either stays connected or exits with 2" {
  with_server(() => {
    approve_two_sets()
    expect send("ann", "SWITCH 3 rig1") == "OK 9"
    (before, after) = (each_padding(), each_padding())
    token = "{before}{token_of("rig1")}{after}"
    rig = start_bench(token)
    if before.is_blank() and after.is_blank() {
      wait(10s)
      expect rig.stderr() == "running set 3\n"
    } else {
      expect rig.wait_for_exit(10s) == 2 and not rig.stderr().contains(token_of(""))
    }
  })
}
