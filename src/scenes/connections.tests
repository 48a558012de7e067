// Who may connect, and what ends a connection.
import server/scenarios { wait, write_bytes }
import ../helpers { create_fan, create_one_row_fan }
import ./harness {
  connect_bench, send, start_bench, start_server, token_of, with_server, without_server,
}

with scenarios

// ## Signing in

test "nothing is run for a caller who hasn't signed in" {
  with_server(() => {
    greeting = each("SHOW", "ENGINEER", "ENGINEER guess", create_fan)
    reply = write_bytes("stranger", "{greeting}\n{create_fan}\n", 1s)
    expect reply.bytes().starts_with("ERR denied ") and reply.is_closed()
    expect send("ann", "SHOW") == "OK 0 0"
  })
}

test "a bench can't edit, and an engineer can't pass for a bench" {
  with_server(() => {
    expect connect_bench("rig1") == "OK rig1"
    expect send("rig1", create_fan) == "ERR denied a bench only listens"
    expect send("first", "ENGINEER {token_of("rig1")}") == "ERR denied that token is wrong"
    expect send("second", "BENCH {token_of("ann")}") == "ERR denied that token is wrong"
  })
}

test "no token appears in a reply or a log, even one that's sent in the wrong place" {
  without_server(() => {
    server = start_server()
    (ann, rig1) = (token_of("ann"), token_of("rig1"))
    var written = [
      send("first", "BENCH {ann}"),
      send("second", "ENGINEER {rig1}"),
      send("third", "ENGINER {ann}"),
      send("rig1", "BENCH {rig1}\nBENCH {rig1}"),
      send("ann", "ENGINEER {ann}\n{create_fan}\nWATCH 0\nSHOW\nENGINEER {ann}"),
    ].join("\n")
    expect written.count("ERR denied") == 4 and written.count("ERR unknown") == 1

    rig = start_bench(token_of("ann"))
    expect rig.wait_for_exit(5s) == 2
    for process in [server, rig] { written.add("{process.stdout()}{process.stderr()}") }
    expect not written.contains(token_of(""))
  })
}

// ## Being disconnected

test "a line that isn't a command closes the connection, and the lines after it aren't run" {
  with_server(() => {
    reply = write_bytes("ann", "HELLO\n{create_fan}\n", 1s)
    expect reply.bytes() == "ERR unknown there's no such command\n" and reply.is_closed()
    expect send("bob", "SHOW") == "OK 0 0"
  })
}

test "a line that isn't UTF-8 closes the connection, even if it begins as a batch" {
  with_server(() => {
    expect send("ann", create_one_row_fan) == "OK 1"
    reply = write_bytes("ann", concat(["BATCH DROP ", [255], "\nDROP fan\n"]), 1s)
    expect reply.bytes() == "ERR unknown a request is a line of text\n" and reply.is_closed()
    expect send("bob", "SHOW") == "OK 1 1\nTABLE fan 60,80,100 0 0,40,100"
  })
}

test "a line that's too long closes the connection" {
  with_server(() => {
    reply = write_bytes("ann", "SHOW {" ".repeat(70_000)}\n", 1s)
    expect reply.bytes() == "ERR bad the line is too long\n" and reply.is_closed()
  })
}

test "a caller has 30 seconds to sign in, and an engineer may be silent for 30 minutes" {
  with_server(() => {
    expect not write_bytes("stranger", "", 25s).is_closed()
    expect write_bytes("stranger", "", 10s).is_closed()

    wait(28m)
    expect send("ann", "SHOW") == "OK 0 0"
    wait(5m)
    expect write_bytes("bob", "", 1s).is_closed()
  })
}
