// What the scenes share. A scene runs the real main on a simulated network, disk and clock.
import net
import shlex
import tasks
import server/scenarios {
  HostProcess, close, power_loss, start, start_command, wait, write_bytes, write_bytes_until,
}
import ../main

pub const engineers: List<Text> = ["ann", "bob", "cy"]
pub const benches: List<Text> = ["rig1", "rig2"]

pub fn token_of(name: Str) -> Text { "the-test-token-of-{name}" }

pub fn tokens_of(names: [Text]) -> Text { names.map(name => "{name}:{token_of(name)}").join(",") }

pub const engineer_tokens: Text = "ENGINEERS={tokens_of(engineers)}"
const all_tokens: List<Text> = [engineer_tokens, "BENCHES={tokens_of(benches)}"]

// ## Processes

fn server_arguments(tokens: [Text] = all_tokens, port: net.Port = scenarios.port) -> List<Text> {
  tokens + ["serve", "--listen", "127.0.0.1:{port}"]
}

pub fn server_command(tokens: [Text] = all_tokens, port: net.Port = scenarios.port) -> Text {
  shlex.join(server_arguments(tokens, port))
}

// Starts the server, and gives each engineer a connection with their name.
pub fn with_server(scene: fn()) {
  scenarios.run(main.main, settings: server_arguments(), () => {
    for name in engineers { sign_in(name) }
    scene()
  })
}

// Cuts the power under `with_server`, starts the server again and reconnects the engineers.
pub fn restart() {
  power_loss()
  start([])
  for name in engineers { reconnect(name) }
}

// The scene starts its own processes.
pub fn without_server(scene: fn()) { scenarios.run(main.main, autostart: false, scene) }

// This server is a process of its own, so a scene can read its output, or kill it and not a bench.
pub fn start_server(tokens: [Text] = all_tokens) -> HostProcess {
  server = start_command(server_command(tokens))
  wait(1s)
  server
}

pub fn start_bench(token: Str, port: net.Port = scenarios.port) -> HostProcess {
  start_command(shlex.join(["BENCH_TOKEN={token}", "bench", "--server", "127.0.0.1:{port}"]))
}

// ## Connections

pub fn sign_in(engineer: Str) {
  expect send(engineer, "ENGINEER {token_of(engineer)}") == "OK {engineer}"
}

pub fn reconnect(engineer: Str) {
  close(engineer)
  sign_in(engineer)
}

pub fn connect_bench(bench: Str) -> Text { send(bench, "BENCH {token_of(bench)}") }

// Sends a request on the named connection, which stays open. Returns what arrives, which is empty
// if nothing does.
pub fn send(connection: Str, request: Str) -> Text {
  write_bytes(connection, "{request}\n", 10s).bytes().utf8_lossy().trim_end()
}

// Returns what has been pushed to a connection.
pub fn receive(connection: Str) -> Text {
  write_bytes(connection, "", 1s).bytes().utf8_lossy().trim_end()
}

// Ann sends the first request, Bob the second and Cy any third. The replies are in that order.
pub fn send_at_once(requests: [Str]) -> List<Text> {
  tasks.map_index(requests.size, i => send(engineers[i], requests[i]))
}

// Repeats the requests without waiting for replies, and expects the last one to make `revision`.
pub fn send_burst(connection: Str, requests: [Str], times: Size, revision: Int) {
  (burst, last_reply) = ("{requests.join("\n")}\n".repeat(times), "OK {revision}\n")
  replies = write_bytes_until(connection, burst, 50s, reply => reply.bytes().ends_with(last_reply))
  expect replies.bytes().ends_with(last_reply)
}

// ## Data to start from

// How SHOW lists the table of `helpers.create_fan`.
pub const fan = "TABLE fan 60,80,100 0,100 0,40,100/0,20,60"

// Makes sets 3 and 7, in which both tables are all 1 and all 2. That takes revisions 1 to 8.
pub fn approve_two_sets() {
  for request in ["CREATE fan 0 0 1", "CREATE pump 0 0 1", "PROPOSE 2"] { _ = send("ann", request) }
  expect send("bob", "APPROVE 3") == "OK 4"
  for request in ["RAISE fan 4 0 0 1", "RAISE pump 4 0 0 1", "PROPOSE 6"] {
    _ = send("ann", request)
  }

  expect send("bob", "APPROVE 7") == "OK 8"
}

// How those sets are sent to a bench.
pub const set_3 = "BEGIN 3 2\nLOAD 3 fan 0 0 1\nLOAD 3 pump 0 0 1\nEND 3"
pub const set_7 = "BEGIN 7 2\nLOAD 7 fan 0 0 2\nLOAD 7 pump 0 0 2\nEND 7"
