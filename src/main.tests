// These tests run the real main on a simulated network, disk and clock.
import tasks
import server/scenarios {
  checkpoint, close, run_command, power_loss, send_sigterm, set_disk_fault, start, write_bytes,
}

with scenarios

const create_fan = "CREATE fan 60,80,100 0,100 0,40,100/0,20,60"
const fan = "TABLE fan 60,80,100 0,100 0,40,100/0,20,60"

const engineers: List<Text> = ["ann", "bob", "cy"]

fn token_of(name: Str) -> Text { "the-test-token-of-{name}" }

fn tokens_of(names: [Text]) -> Text { names.map(name => "{name}:{token_of(name)}").join(",") }

// Starts the server, and gives each engineer a connection with their name.
fn with_server(scenario: fn()) {
  scenarios.run(
    main,
    settings: ["--listen", "127.0.0.1:8090", "ENGINEERS={tokens_of(engineers)}"],
    () => {
      for name in engineers { sign_in(name) }
      scenario()
    },
  )
}

fn sign_in(engineer: Str) {
  expect send(engineer, "ENGINEER {token_of(engineer)}") == "OK {engineer}"
}

fn reconnect(engineer: Str) {
  close(engineer)
  sign_in(engineer)
}

// Sends a request on the named connection, which stays open. Returns what arrives, which is empty
// if nothing does.
fn send(connection: Str, request: Str) -> Text {
  write_bytes(connection, "{request}\n", 10s).bytes().utf8_lossy().trim_end()
}

test "a confirmed table is shared, and survives a power failure" {
  with_server(() => {
    expect send("ann", create_fan) == "OK 1"
    expect send("bob", create_fan) == "ERR exists there's already a table fan"

    power_loss()
    start([])
    reconnect("bob")
    expect send("bob", "SHOW") == "OK 1 1\n{fan}"
  })
}

test "a line that isn't a command closes the connection, and the lines after it aren't run" {
  with_server(() => {
    reply = write_bytes("ann", "HELLO\n{create_fan}\n", 1s)
    expect reply.bytes() == "ERR unknown there's no such command\n" and reply.is_closed()
    expect send("bob", "SHOW") == "OK 0 0"
  })
}

test "a line that's too long closes the connection" {
  with_server(() => {
    reply = write_bytes("ann", "SHOW {" ".repeat(70_000)}\n", 1s)
    expect reply.bytes() == "ERR bad the line is too long\n" and reply.is_closed()
  })
}

test "a write that can't be saved isn't visible, and works once there's room" {
  with_server(() => {
    set_disk_fault(:full)
    expect send("ann", create_fan) == "ERR down nothing was saved"
    expect send("bob", "SHOW") == "OK 0 0"

    set_disk_fault(:ok)
    expect send("ann", create_fan) == "OK 1"
  })
}

test "a shutdown doesn't wait for an idle client" {
  with_server(() => {
    expect send("ann", create_fan) == "OK 1"
    since = checkpoint()
    send_sigterm()
    expect since.exit_codes() == [0]
    expect checkpoint().at - since.at < 1000
  })
}

test "increases and an insertion that arrive at once all count, in any order" {
  with_server(() => {
    expect send("ann", create_fan) == "OK 1"
    requests = ["RAISE fan 1 1-2 0 4", "RAISE fan 1 1-2 0 6", "INSERT fan temperature 70"]
    replies = simulate(only: [], () => tasks.map_index(3, i => send(engineers[i], requests[i])))
    expect replies.sorted() == ["OK 2", "OK 3", "OK 4"]
    expect send("ann", "SHOW") == "OK 4 1\nTABLE fan 60,70,80,100 0,100 0,25,50,110/0,10,20,60"
  })
}

test "nothing is run for a caller who hasn't signed in" {
  with_server(() => {
    greeting = each("SHOW", "ENGINEER", "ENGINEER guess", create_fan)
    reply = write_bytes("stranger", "{greeting}\n{create_fan}\n", 1s)
    expect reply.bytes().starts_with("ERR denied ") and reply.is_closed()
    expect send("ann", "SHOW") == "OK 0 0"
  })
}

test "the server doesn't start with a name that would break a line" {
  scenarios.run(main, autostart: false, () => {
    expect run_command("'ENGINEERS=a b:{token_of("a")}' --listen 127.0.0.1:8090").exit_code == 2
  })
}
