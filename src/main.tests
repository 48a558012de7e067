// These tests run the real main on a simulated network, disk and clock.
import json
import tasks
import server/scenarios {
  HostProcess, checkpoint, listen_at, start_command, close, run_command, power_loss, send_sigterm,
  set_disk_fault, start, wait, write_bytes, write_bytes_until,
}
import ./helpers { create_fan, create_one_row_fan }
import ./scenes/harness {
  approve_two_sets, benches, connect_bench, engineer_tokens, engineers, fan, receive, reconnect,
  restart, send, send_at_once, send_burst, server_command, set_3, set_7, sign_in, start_server,
  token_of, tokens_of, with_server, without_server,
}

with scenarios

test "a confirmed table is shared, and survives a power failure" {
  with_server(() => {
    expect send("ann", create_fan) == "OK 1"
    expect send("bob", create_fan) == "ERR exists there's already a table fan"

    restart()
    expect send("bob", "SHOW") == "OK 1 1\n{fan}"
  })
}

test "a line that isn't a command closes the connection, and the lines after it aren't run" {
  with_server(() => {
    reply = write_bytes("ann", "HELLO\n{create_fan}\n", 1s)
    expect reply.bytes() == "ERR unknown there's no such command\n" and reply.is_closed()
    expect send("bob", "SHOW") == "OK 0 0"
  })
}

test "a line that isn't UTF-8 closes the connection, even if it begins as a batch" {
  with_server(() => {
    expect send("ann", create_one_row_fan) == "OK 1"
    reply = write_bytes("ann", concat(["BATCH DROP ", [255], "\nDROP fan\n"]), 1s)
    expect reply.bytes() == "ERR unknown a request is a line of text\n" and reply.is_closed()
    expect send("bob", "SHOW") == "OK 1 1\nTABLE fan 60,80,100 0 0,40,100"
  })
}

test "a line that's too long closes the connection" {
  with_server(() => {
    reply = write_bytes("ann", "SHOW {" ".repeat(70_000)}\n", 1s)
    expect reply.bytes() == "ERR bad the line is too long\n" and reply.is_closed()
  })
}

test "a write that can't be saved isn't visible, and works once there's room" {
  with_server(() => {
    set_disk_fault(:full)
    expect send("ann", create_fan) == "ERR down nothing was saved"
    expect send("bob", "SHOW") == "OK 0 0"

    set_disk_fault(:ok)
    expect send("ann", create_fan) == "OK 1"
  })
}

test "a write whose sync fails isn't reported as unsaved" {
  with_server(() => {
    expect send("ann", create_fan) == "OK 1"
    set_disk_fault(:error)
    expect send("ann", "RAISE fan 1 0 0 1") == "ERR unsure it may have been saved"
  })
}

test "a second server on the same data exits with 3, and the first carries on" {
  with_server(() => {
    expect send("ann", create_one_row_fan) == "OK 1"
    second = start_command(server_command(port: 8091))
    expect second.wait_for_exit(1m) == 3 and second.stdout() == ""
    expect send("ann", "RAISE fan 1 0 0 5") == "OK 2"
  })
}

test "a shutdown doesn't wait for an idle client" {
  with_server(() => {
    expect send("ann", create_fan) == "OK 1"
    since = checkpoint()
    send_sigterm()
    expect since.exit_codes() == [0]
    expect checkpoint().at - since.at < 1000
  })
}

test "increases and an insertion that arrive at once all count, in any order" {
  with_server(() => {
    expect send("ann", create_fan) == "OK 1"
    requests = ["RAISE fan 1 1-2 0 4", "RAISE fan 1 1-2 0 6", "INSERT fan temperature 70"]
    replies = simulate(only: [], () => send_at_once(requests))
    expect replies.sorted() == ["OK 2", "OK 3", "OK 4"]
    expect send("ann", "SHOW") == "OK 4 1\nTABLE fan 60,70,80,100 0,100 0,25,50,110/0,10,20,60"
  })
}

test "nothing is run for a caller who hasn't signed in" {
  with_server(() => {
    greeting = each("SHOW", "ENGINEER", "ENGINEER guess", create_fan)
    reply = write_bytes("stranger", "{greeting}\n{create_fan}\n", 1s)
    expect reply.bytes().starts_with("ERR denied ") and reply.is_closed()
    expect send("ann", "SHOW") == "OK 0 0"
  })
}

test "the server doesn't start with a name that would break a line" {
  without_server(() => {
    expect run_command(server_command(["ENGINEERS=a b:{token_of("a")}"])).exit_code == 2
  })
}

test "the server doesn't start if a bench has an engineer's token" {
  without_server(() => {
    tokens = [engineer_tokens, "BENCHES=rig1:{token_of("ann")}"]
    expect run_command(server_command(tokens)).exit_code == 2
  })
}

fn expect_token_is_refused(tokens: [Text], setting: Str) {
  server = start_command(server_command(tokens))
  expect server.wait_for_exit(1s) == 2 and server.stdout() == ""
  expect server.stderr() == "error: {setting}: a token has to be one word of up to 500 bytes\n"
}

test "the server doesn't start with a token that has a space or is too long" {
  without_server(() => {
    (tokens, setting): (List<Text>, Text) = each(
      (["ENGINEERS=ann:ann-0123456789 abcdef"], "ENGINEERS"),
      (["ENGINEERS=ann:{"x".repeat(600)}"], "ENGINEERS"),
      ([engineer_tokens, "BENCHES=rig1:{"x".repeat(501)}"], "BENCHES"),
    )
    expect_token_is_refused(tokens, setting)
  })
}

// Gives rig1 or Ann a token in either form of the setting, with other tokens around it.
fn expect_sign_in_or_refusal(token: Str) {
  (setting, role, name) = each(("ENGINEERS", "ENGINEER", "ann"), ("BENCHES", "BENCH", "rig1"))
  pairs: List<(Text, Text)> = [(token_of("a"), "a"), (token, name), (token_of("z"), "z")]
  value =
    each(pairs.map(pair => "{pair.1}:{pair.0}").join(","), " {json.encode(Map.of_pairs(pairs))}")
  tokens = ["ENGINEERS={tokens_of(["bob"])}", "{setting}={value}"]
  if 1 <= token.size <= 500 and not token.bytes.any(byte => byte.is_space()) {
    _ = start_server(tokens)
    expect send(name, "{role} {token}\r") == "OK {name}"
  } else {
    expect_token_is_refused(tokens, setting)
  }
}

test "whatever is in a token, either it signs in or the server doesn't start" {
  without_server(() => {
    odd = each(" ", "\t", "\n", "\r", "\u{c}", ":", " x:", "/", "\u{a0}")
    token = token_of("ann")
    expect_sign_in_or_refusal(each("{odd}{token}", "{token}{odd}x", "{token}{odd}"))
  })
}

test "however long a token is, either it signs in or the server doesn't start" {
  without_server(() => {
    letter = each("x", "é")
    expect_sign_in_or_refusal(letter.repeat(each(0, 1, 250, 251, 500, 501, 504, 20_000)))
  })
}

test "a simulated bench signs in with the longest token" {
  without_server(() => {
    token = "x".repeat(500)
    _ = start_server([engineer_tokens, "BENCHES=rig1:{token}"])
    for name in engineers { sign_in(name) }
    approve_two_sets()
    expect send("ann", "SWITCH 3 rig1") == "OK 9"
    rig = start_command("BENCH_TOKEN={token} bench --server 127.0.0.1:8090")
    expect reading(rig) == "set 3: fan=1 pump=1"
  })
}

test "a caller has 30 seconds to sign in, and an engineer may be silent for 30 minutes" {
  with_server(() => {
    expect not write_bytes("stranger", "", 25s).is_closed()
    expect write_bytes("stranger", "", 10s).is_closed()

    wait(28m)
    expect send("ann", "SHOW") == "OK 0 0"
    wait(5m)
    expect write_bytes("bob", "", 1s).is_closed()
  })
}

test "an editor gets a snapshot, and then each accepted change, including its own" {
  with_server(() => {
    expect send("ann", create_fan) == "OK 1"
    expect send("bob", "WATCH") == "OK\nSNAPSHOT 1 1\n{fan}"
    expect send("ann", "INSERT fan temperature 70") == "OK 2"
    expect send("ann", "LIMIT fan output 0 110") == "OK 3"
    expect send("ann", "RAISE fan 1 2 0 11") == "ERR limit output at 100 0"
    expect receive("bob").lines()
      == ["CHANGE 2 ann POINT fan temperature 1 70 20,10", "CHANGE 3 ann LIMIT fan output 0 110"]
    expect send("bob", "RAISE fan 1 1 1 4") == "OK 4\nCHANGE 4 bob CELLS fan 1 1 12,24"

    wait(2h)
    expect send("bob", "RAISE fan 1 1 1 0") == "OK 5\nCHANGE 5 bob UNCHANGED fan"
  })
}

test "an editor can carry on from its revision after a restart" {
  with_server(() => {
    for request in [create_fan, "DROP fan"] { expect send("ann", request).starts_with("OK") }
    restart()
    expect send("bob", "WATCH 3") == "ERR missing there's no revision 3 yet"
    expect send("bob", "WATCH 1") == "OK\nCHANGE 2 ann DROP fan"
  })
}

test "an editor can WATCH again on the same connection, and still gets each later change once" {
  with_server(() => {
    expect send("ann", create_one_row_fan) == "OK 1"
    expect send("bob", "WATCH 1") == "OK"
    expect send("ann", "RAISE fan 1 0 0 5") == "OK 2"
    expect receive("bob") == "CHANGE 2 ann CELLS fan 0 0 5"

    expect send("bob", "WATCH 3") == "ERR missing there's no revision 3 yet"
    expect send("bob", "WATCH 1") == "OK\nCHANGE 2 ann CELLS fan 0 0 5"
    expect send("bob", "WATCH") == "OK\nSNAPSHOT 2 1\nTABLE fan 60,80,100 0 5,40,100"
    expect send("ann", "DROP fan") == "OK 3"
    expect receive("bob") == "CHANGE 3 ann DROP fan" and receive("bob") == ""
  })
}

test "an editor isn't told of a change that couldn't be saved" {
  with_server(() => {
    expect send("bob", "WATCH 0") == "OK"
    set_disk_fault(:full)
    expect send("ann", create_fan) == "ERR down nothing was saved"
    expect receive("bob") == ""
  })
}

test "an editor that stops reading holds up nobody, and gets a snapshot if it falls too far behind" {
  set_time_limit(120s)
  with_server(() => {
    expect send("bob", "WATCH 0") == "OK"
    expect send("ann", create_fan) == "OK 1"
    send_burst("ann", ["RAISE fan 1 0-2 0-1 0.001"], times: 3_500, revision: 3501)

    pushed = receive("bob").lines().map(line => copy line)
    changes = pushed[..pushed.size - 2]
    for i, line in changes { expect line.starts_with("CHANGE {i + 1} ann ") }
    expect pushed.last_items(2)
      == ["SNAPSHOT 3501 1", "TABLE fan 60,80,100 0,100 3.5,43.5,103.5/3.5,23.5,63.5"]
  })
}

// This runs many times, each with a different crash, power loss or disk fault inside `simulate`.
test "whatever fails, two increases that are retried with ONCE each count exactly once" {
  with_server(() => {
    expect send("ann", create_fan) == "OK 1"
    requests = ["ONCE k RAISE fan 1 0 0 1", "ONCE k RAISE fan 1 0 0 10"]
    first_replies = simulate(() => send_at_once(requests))

    for i, request in requests {
      reconnect(engineers[i])
      reply = send(engineers[i], request)
      expect reply is "OK 2" | "OK 3"
      if first_replies[i].starts_with("OK") { expect reply == first_replies[i] }
    }

    expect send("ann", "LOOKUP fan 60 0") == "OK 11"
  })
}

test "an increase that races its own repeat and a colleague's counts once, even after a restart" {
  with_server(() => {
    expect send("ann", create_fan) == "OK 1"
    expect send("ann-again", "ENGINEER {token_of("ann")}") == "OK ann"
    request = "ONCE k RAISE fan 1 0 0 1"
    replies =
      simulate(only: [], () => tasks.map(["ann", "ann-again", "bob"], name => send(name, request)))
    expect replies[0] == replies[1] and replies[1..].sorted() == ["OK 2", "OK 3"]

    restart()
    expect send("ann", request) == replies[0]
    expect send("ann", "LOOKUP fan 60 0") == "OK 2"
  })
}

test "a repeat isn't confirmed before the first one is on disk" {
  with_server(() => {
    expect send("ann", create_fan) == "OK 1"
    expect send("ann-again", "ENGINEER {token_of("ann")}") == "OK ann"
    set_disk_fault(:slow(5s))
    for name in ["ann", "ann-again"] {
      expect write_bytes(name, "ONCE k RAISE fan 1 0 0 1\n", 1s).bytes() == ""
    }

    wait(10s)
    expect receive("ann") == "OK 2" and receive("ann-again") == "OK 2"
  })
}

test "a saved write is confirmed without waiting for those that were sent after it" {
  with_server(() => {
    expect send("ann", create_fan) == "OK 1"
    set_disk_fault(:slow(2s))
    replies = write_bytes("ann", "RAISE fan 1 0 0 1\n".repeat(3), 3s)
    expect replies.bytes().utf8_lossy() == "OK 2\n"
  })
}

type BurstRequest = write | once | refused | lookup | show

test "whatever an editor sends in a burst, it has been told of every write that others can see" (
  burst: [BurstRequest; 6],
  is_watching: Bool,
) {
  with_server(() => {
    expect send("ann", create_fan) == "OK 1"
    if is_watching { expect send("ann", "WATCH 1") == "OK" }
    lines = List.filled_by(burst.size, i => match burst[i] {
      :write => "RAISE fan 1 0 0 {i}\n"
      :once => "ONCE k{i} RAISE fan 1 0 0 1\n"
      :refused => "DROP t{i}\n"
      :lookup => "LOOKUP fan 100 {i}\n"
      :show => "SHOW\n"
    })

    set_disk_fault(:slow(5s))
    var told = write_bytes("ann", lines.join(""), 1s).bytes().utf8_lossy()
    for _ in burst {
      wait(5s)
      saved = send("bob", "SHOW").words().get(1)?.to_int() else panic("SHOW gives the revision")
      told.add("{receive("ann")}\n")
      for revision in 2..=saved {
        expect told.contains("OK {revision}\n")
        expect told.contains("CHANGE {revision} ") == is_watching
      }
    }

    writes = burst.count(request => request is :write | :once)
    expect send("bob", "SHOW").starts_with("OK {1 + writes} ")
  })
}

test "a proposal is refused just if there has been an edit since its revision, however long ago" {
  set_time_limit(120s)
  with_server(() => {
    expect send("ann", "CREATE fan 60,80,100 0 20,40,100") == "OK 1"
    expect send("ann", "SHOW") == "OK 1 1\nTABLE fan 60,80,100 0 20,40,100"
    expect send("bob", "RAISE fan 1 2 0 -90") == "OK 2"
    expect send("ann", "PROPOSE 1") == "ERR stale edited at revision 2"
    expect send("ann", "PROPOSE 2") == "OK 3"
    expect send("ann", "REVIEW 3") == "OK 3 1\nTABLE fan 60,80,100 0 20,40,10"

    // Work on sets isn't an edit, and nor is a refused request.
    expect send("bob", "APPROVE 3") == "OK 4" and send("bob", "SWITCH 3 rig1") == "OK 5"
    expect send("ann", "PROPOSE 2") == "OK 6" and send("ann", "DISCARD 6") == "OK 7"
    expect send("bob", "RAISE fan 2 0 0 1000000").starts_with("ERR range ")
    expect send("ann", "PROPOSE 2") == "OK 8"

    // An edit still counts once it has been reversed.
    expect send("ann", "LIMIT fan output 0 100") == "OK 9"
    expect send("ann", "UNLIMIT fan output") == "OK 10"
    expect send("ann", "PROPOSE 8") == "ERR stale edited at revision 10"
    expect send("ann", "PROPOSE 11") == "ERR missing there's no revision 11 yet"
    expect send("ann", "PROPOSE") == "ERR args usage: PROPOSE revision"
    expect send("ann", "PROPOSE 10") == "OK 11"

    // A repeat gets its first reply, and a refusal doesn't use up its key.
    expect send("ann", "ONCE k PROPOSE 11") == "OK 12"
    expect send("bob", "RAISE fan 12 0 0 0") == "OK 13"
    restart()
    expect send("ann", "ONCE k PROPOSE 11") == "OK 12"
    expect send("ann", "ONCE j PROPOSE 11") == "ERR stale edited at revision 13"
    expect send("ann", "ONCE j PROPOSE 13") == "OK 14"

    // These push the latest edit out of the feed.
    send_burst("bob", ["SWITCH 3 rig1"], times: 2_100, revision: 2114)
    if each(false, true) { restart() }
    expect send("ann", "PROPOSE 12") == "ERR stale edited at revision 13"
    expect send("ann", "PROPOSE 13") == "OK 2115"
  })
}

test "when a proposal races an edit, it's either refused or has the table that its author saw" {
  with_server(() => {
    expect send("ann", create_fan) == "OK 1"
    requests = [each("PROPOSE 1", "ONCE k PROPOSE 1"), "RAISE fan 1 2 0 -90"]
    replies = simulate(only: [], () => send_at_once(requests))
    if replies[0] == "OK 2" {
      expect replies[1] == "OK 3" and send("ann", "REVIEW 2") == "OK 2 1\n{fan}"
    } else {
      expect replies == ["ERR stale edited at revision 2", "OK 2"]
    }
  })
}

test "whatever fails, a proposal is only refused for an edit that was saved" {
  with_server(() => {
    expect send("ann", create_fan) == "OK 1"
    requests = ["RAISE fan 1 2 0 -90", "PROPOSE 1"]
    replies = simulate(() => send_at_once(requests))

    wait(1m)
    reconnect("cy")
    is_edited = send("cy", "LOOKUP fan 100 0") == "OK 10"
    if replies[1].starts_with("ERR stale") { expect is_edited }
    expect send("cy", "PROPOSE 1").starts_with(if is_edited { "ERR stale " } else { "OK " })
  })
}

test "a proposal isn't refused for an edit that's still on its way to the disk" {
  with_server(() => {
    expect send("ann", create_fan) == "OK 1"
    set_disk_fault(:slow(5s))
    expect write_bytes("bob", "RAISE fan 1 2 0 -90\n", 1s).bytes() == ""
    expect write_bytes("ann", "PROPOSE 1\n", 1s).bytes() == ""
    wait(10s)
    expect receive("bob") == "OK 2" and receive("ann") == "ERR stale edited at revision 2"
  })
}

const create_pair =
  "BATCH CREATE off 60,90 0 0,80 ; CREATE on 60,90 0 5,85 ; RELATE off on 5 ; RELATE on off -5"

const raise_pair = "RAISE on 1 0-1 0 2 ; RAISE off 1 0-1 0 2"
const raised_pair = "CELLS on 0 0 7,87\nCELLS off 0 0 2,82"

test "a batch raises two related tables together, as its preview said that it would" {
  with_server(() => {
    expect send("cy", "WATCH") == "OK\nSNAPSHOT 0 0"
    setup = [
      "CREATE off 60,90 0 0,80",
      "CREATE on 60,90 0 5,85",
      "RELATE off on 5",
      "RELATE on off -5",
    ]
    for i, request in setup { expect send("ann", request) == "OK {i + 1}" }
    expect receive("cy").ends_with("CHANGE 4 ann RELATE on off -5")

    expect send("ann", "RAISE on 4 0-1 0 2").starts_with("ERR relation ")
    both = "RAISE on 4 0-1 0 2 ; RAISE off 4 0-1 0 2"
    expect send("ann", "TRY {both}") == "OK 4 2\n{raised_pair}"
    expect send("ann", "LOOKUP on 60 0") == "OK 5"
    expect send("ann", "BATCH {both}") == "OK 5"
    expect receive("cy") == "CHANGE 5 ann BATCH 2\n{raised_pair}"
  })
}

test "batches insert points in two related tables, raise those points, and then limit a table" {
  with_server(() => {
    expect send("ann", create_pair) == "OK 1" and send("ann", "BATCH {raise_pair}") == "OK 2"
    expect send("cy", "WATCH 2") == "OK"
    expect send("bob", "INSERT on temperature 70").starts_with("ERR relation ")
    expect send("bob", "BATCH INSERT on temperature 70 ; INSERT off temperature 70") == "OK 3"

    // Ann's column 1 is her own new point, and not Bob's.
    inserts = "INSERT on temperature 80 ; INSERT off temperature 80"
    expect send("ann", "BATCH {inserts} ; RAISE on 2 1 0 4 ; RAISE off 2 1 0 4") == "OK 4"
    expect receive("cy").lines()[3..] == [
      "CHANGE 4 ann BATCH 4",
      "POINT on temperature 2 80 60.334",
      "POINT off temperature 2 80 55.334",
      "CELLS on 1 0 35.667,64.334",
      "CELLS off 1 0 30.667,59.334",
    ]

    // This limit is broken until the next step.
    expect send("ann", "BATCH LIMIT on output 0 85 ; RAISE on 4 3 0 -2 ; RAISE off 4 3 0 -2")
      == "OK 5"
    expect receive("cy").starts_with("CHANGE 5 ann BATCH 3\n")
    expect send("ann", "SHOW").lines() == [
      "OK 5 5",
      "TABLE off 60,70,80,90 0 2,30.667,59.334,80",
      "TABLE on 60,70,80,90 0 7,35.667,64.334,85",
      "LIMIT on output 0 85",
      "RELATE off on 5",
      "RELATE on off -5",
    ]
  })
}

test "a refused batch or a preview changes nothing, tells no editor, and isn't an edit" {
  with_server(() => {
    expect send("ann", create_pair) == "OK 1" and send("ann", "LIMIT on output 0 85") == "OK 2"
    expect send("cy", "WATCH 2") == "OK"
    shown = send("ann", "SHOW")
    not_a_step = "bad step 2 a step edits a table, a limit or a relation"
    cases = [
      ("RAISE on 2 1 0 1", "limit on output at 90 0"),
      ("RAISE on 2 0 0 1 ; RAISE off 2 0 0 2", "relation off on at 60 0"),
      ("RAISE on 2 1 0 1 ; DROP off", "used step 2 off is related to on"),
      (
        "RAISE off 2 1 0 1000000 ; RAISE off 2 1 0 -1000000",
        "range step 1 an output would be over 1000000 from 0",
      ),
      ("RAISE on 3 0 0 0", "missing step 1 there's no revision 3 yet"),
      ("DROP nope ; PROPOSE 2", not_a_step),
      ("DROP nope ; HELLO", not_a_step),
      ("UNLIMIT on output ;", not_a_step),
      ("UNLIMIT on output ; DROP", "args step 2 usage: DROP table"),
    ]
    for (steps, refusal) in cases {
      for verb in ["BATCH", "TRY"] { expect send("ann", "{verb} {steps}") == "ERR {refusal}" }
    }

    expect send("ann", "TRY UNLIMIT on output") == "OK 2 1\nUNLIMIT on output"
    expect send("ann", "ONCE t TRY UNLIMIT on output")
      == "ERR bad ONCE is for a command that writes"
    expect send("ann", "BATCH") == "ERR args usage: BATCH step ; step ; ..."
    expect send("ann", "SHOW") == shown and receive("cy") == ""
    expect send("ann", "PROPOSE 2") == "OK 3"
  })
}

test "a batch's table, its axes, its facts and its ONCE key all survive a restart" {
  with_server(() => {
    expect send("ann", create_pair) == "OK 1"
    steps = "CREATE fan 60,100 0 0,40 ; INSERT fan temperature 80 ; RAISE fan 1 1 0 20 ; SMOOTH fan 1 0-2 0"
    expect send("ann", "ONCE k BATCH {steps}") == "OK 2"

    restart()
    expect send("ann", "ONCE k BATCH {steps}") == "OK 2"
    expect send("cy", "WATCH 1").lines() == [
      "OK",
      "CHANGE 2 ann BATCH 4",
      "TABLE fan 60,100 0 0,40",
      "POINT fan temperature 1 80 20",
      "CELLS fan 1 0 40",
      "CELLS fan 1 0 35",
    ]
    expect send("ann", "PROPOSE 1") == "ERR stale edited at revision 2"
    expect send("bob", "RAISE fan 2 1 0 1") == "OK 3" and send("ann", "LOOKUP fan 80 0") == "OK 36"

    // Those axes go with the table.
    expect send("ann", "BATCH DROP fan ; CREATE fan 50,110 0 0,100") == "OK 4"
    expect send("bob", "RAISE fan 3 0 0 1") == "ERR stale fan was created after revision 3"
  })
}

test "a batch has at most 64 steps, and each counts toward the feed's limit, even across a restart" {
  set_time_limit(120s)
  with_server(() => {
    expect send("ann", create_pair) == "OK 1" and send("ann", "CREATE fan 50,110 0 0,100") == "OK 2"
    expect send("cy", "WATCH 2") == "OK"
    step = "RAISE fan 2 0 0 0.001"
    longest = "BATCH {step}{" ; {step}".repeat(63)}"
    expect send("ann", "{longest} ; {step}") == "ERR full a batch has at most 64 steps"
    for revision in 3..=34 {
      if revision == 20 { restart() }
      expect send("ann", longest) == "OK {revision}"
    }

    // The feed has room for all but the first of those 32.
    expect send("ann", "LOOKUP fan 50 0") == "OK 2.048"
    expect send("bob", "WATCH 3").starts_with("OK\nCHANGE 4 ann BATCH 64\n")
    expect send("cy", "WATCH 2").starts_with("OK\nSNAPSHOT 34 ")
  })
}

test "whatever fails, a batch is saved whole or not at all, and counts once when it's retried" {
  with_server(() => {
    expect send("ann", create_pair) == "OK 1"
    before = send("ann", "SHOW")
    request = "ONCE k BATCH {raise_pair}"
    reply = simulate(() => send("ann", request))

    wait(1m)
    for name in engineers { reconnect(name) }
    found = send("bob", "SHOW")
    expect send("ann", request) == "OK 2"
    expect found == send("bob", "SHOW") or (found == before and reply != "OK 2")
    expect send("bob", "LOOKUP on 60 0") == "OK 7" and send("bob", "LOOKUP off 60 0") == "OK 2"
    expect send("cy", "WATCH 1") == "OK\nCHANGE 2 ann BATCH 2\n{raised_pair}"
  })
}

test "a reader, a preview or a set that races a batch finds all of it or none" {
  with_server(() => {
    expect send("ann", create_pair) == "OK 1"
    before = send("ann", "SHOW")
    requests: List<Text> = ["BATCH {raise_pair}", "TRY {raise_pair}", each("SHOW", "PROPOSE 1")]
    replies = simulate(only: [], () => send_at_once(requests))

    made = if replies[2] == "OK 2" { 3 } else { 2 }
    expect replies[0] == "OK {made}"
    expect replies[1] == "OK {made} 2\nCELLS on 0 0 9,89\nCELLS off 0 0 4,84"
      or [1, made - 1].any(revision => replies[1] == "OK {revision} 2\n{raised_pair}")
    if requests[2] == "SHOW" {
      expect replies[2] == before or replies[2] == send("cy", "SHOW")
    } else if made == 3 {
      expect send("cy", "REVIEW 2").lines()[1..] == before.lines()[1..]
    } else {
      expect replies[2] == "ERR stale edited at revision 2"
    }
  })
}

test "batches that arrive at once each land on their author's points, in any order" {
  with_server(() => {
    expect send("ann", "CREATE fan 0,10,20,30 0 0,0,0,0") == "OK 1"
    requests = List.filled_by(
      3,
      i => "BATCH INSERT fan temperature {10 * i + 5} ; RAISE fan 1 {i + 1} 0 {i + 1}",
    )
    replies = simulate(only: [], () => send_at_once(requests))
    expect replies.sorted() == ["OK 2", "OK 3", "OK 4"]
    expect send("ann", "SHOW") == "OK 4 1\nTABLE fan 0,5,10,15,20,25,30 0 0,1,0,2,0,3,0"
  })
}

test "nothing of a preview is saved, even along with the next write" {
  with_server(() => {
    expect send("ann", create_fan) == "OK 1"
    expect send("ann", "TRY DROP fan ; CREATE pump 0 0 0") == "OK 1 2\nDROP fan\nTABLE pump 0 0 0"
    expect send("ann", "CREATE t 0 0 0") == "OK 2"
    if each(false, true) { restart() }
    expect send("ann", "SHOW") == "OK 2 2\n{fan}\nTABLE t 0 0 0"
    expect send("ann", "RAISE fan 1 0 0 1") == "OK 3"
  })
}

test "an editor that's stuck in a batch gets the rest of it before a reply or a snapshot" {
  set_time_limit(120s)
  with_server(() => {
    axis = List.filled_by(40, i => "{i}").join(",")
    rows = List.filled_by(40, _ => axis).join("/")
    expect send("ann", "BATCH CREATE large {axis} {axis} {rows} ; CREATE small 0 0 0") == "OK 1"
    steps = List.filled_by(64, _ => "RAISE large 1 0-39 0-39 1000.001").join(" ; ")
    previewed = send("ann", "TRY {steps}")
    expect send("bob", "WATCH 1") == "OK" and send("ann", "BATCH {steps}") == "OK 2"

    // These push that batch out of the feed.
    small_steps = List.filled_by(64, _ => "RAISE small 1 0 0 1").join(" ; ")
    for revision in 3..=34 { expect send("ann", "BATCH {small_steps}") == "OK {revision}" }

    pushed = send("bob", "LOOKUP small 0 0")
    lines = pushed.lines()
    expect lines[0] == "CHANGE 2 ann BATCH 64" and lines[1..=64] == previewed.lines()[1..]
    expect lines[65..].filter(line => not line.starts_with("TABLE ")).sorted()
      == ["OK 2048", "SNAPSHOT 34 2"]
  })
}

test "a reader that's stuck in a listing gets all of it as it was, whatever is removed meanwhile" {
  with_server(() => {
    axis = List.filled_by(64, i => "{i - 800_000}.125").join(",")
    grid = "{axis} {axis} {List.filled_by(64, _ => axis).join("/")}"
    for name in ["a", "b", "c"] { expect send("ann", "CREATE {name} {grid}").starts_with("OK") }
    expect send("ann", "PROPOSE 3") == "OK 4"

    tables = "TABLE a {grid}\nTABLE b {grid}\nTABLE c {grid}"
    (request, expected): (Text, Text) = each(
      ("SHOW", "OK 4 4\n{tables}\nSET 4 ann"),
      ("REVIEW 4", "OK 4 3\n{tables}"),
      (
        "WATCH",
        "OK\nSNAPSHOT 4 4\n{tables}\nSET 4 ann\nCHANGE 5 ann DROP c\nCHANGE 6 ann DISCARD 4",
      ),
    )
    begun = write_bytes("bob", "{request}\n", 0s).bytes().utf8_lossy()
    wait(1s)
    expect send("ann", "DROP c") == "OK 5" and send("ann", "DISCARD 4") == "OK 6"
    wait(30s)
    expect begun == "" and receive("bob") == expected
  })
}

test "a point that's inserted and removed leaves its table as it was" {
  with_server(() => {
    expect send("cy", "WATCH") == "OK\nSNAPSHOT 0 0"
    requests = [create_fan, "INSERT fan temperature 850", "REMOVE fan temperature 850"]
    for i, request in requests { expect send("ann", request) == "OK {i + 1}" }
    expect receive("cy").ends_with("\nCHANGE 3 ann UNPOINT fan temperature 3 850")
    expect send("ann", "SHOW") == "OK 3 1\n{fan}"
  })
}

test "a removal reaches editors and renumbers the columns, but leaves sets and benches alone" {
  with_server(() => {
    expect send("cy", "WATCH") == "OK\nSNAPSHOT 0 0" and connect_bench("rig1") == "OK rig1"
    expect send("ann", create_fan) == "OK 1" and send("ann", "PROPOSE 1") == "OK 2"
    expect send("bob", "APPROVE 2") == "OK 3" and send("bob", "SWITCH 2 rig1") == "OK 4"
    expect receive("rig1").ends_with("END 2")

    expect send("ann", "REMOVE fan temperature 80.0") == "OK 5"
    expect receive("cy").ends_with("\nCHANGE 5 ann UNPOINT fan temperature 1 80")
    expect send("ann", "LOOKUP fan 80 0") == "OK 50"
    expect send("ann", "REVIEW 2") == "OK 2 1\n{fan}" and receive("rig1") == ""

    expect send("ann", "RAISE fan 5 1 0 -10") == "OK 6"
    expect receive("cy") == "CHANGE 6 ann CELLS fan 1 0 90"
    expect send("ann", "SHOW")
      == "OK 6 4\nTABLE fan 60,100 0,100 0,90/0,60\nSET 2 ann\nAPPROVED 2 bob\nSWITCH 2 rig1"
  })
}

test "a refused removal changes nothing" {
  with_server(() => {
    expect send("ann", create_fan) == "OK 1" and send("ann", "REMOVE fan temperature 80") == "OK 2"
    cases = [
      ("REMOVE fan temperature 80", "missing the axis has no such point"),
      ("REMOVE nope speed 0", "missing there's no table nope"),
      ("REMOVE fan load 0", "bad the axes are temperature and speed"),
      ("REMOVE fan speed", "args usage: REMOVE table axis point"),
      (
        "BATCH REMOVE fan speed 0 ; REMOVE fan speed 100",
        "bad step 2 that's the axis's only point",
      ),
    ]
    for (request, refusal) in cases { expect send("ann", request) == "ERR {refusal}" }
    expect send("ann", "SHOW") == "OK 2 1\nTABLE fan 60,100 0,100 0,100/0,60"
  })
}

test "a removal can be a step, and is previewed and fed to an editor like any other" {
  with_server(() => {
    expect send("ann", "CREATE fan 60,100 0,100 0,90/0,60") == "OK 1"
    expect send("cy", "WATCH 1") == "OK"
    steps = "INSERT fan temperature 80 ; REMOVE fan temperature 60 ; RAISE fan 1 0 0-1 5"
    facts = "POINT fan temperature 1 80 45,30\nUNPOINT fan temperature 0 60\nCELLS fan 0 0 50/35"
    expect send("ann", "TRY {steps}") == "OK 1 3\n{facts}"
    expect send("ann", "BATCH {steps}") == "OK 2"
    expect receive("cy") == "CHANGE 2 ann BATCH 3\n{facts}"
  })
}

test "a removal, its fact and its ONCE key all survive a restart" {
  with_server(() => {
    expect send("ann", "CREATE fan 80,100 0,100 50,90/35,60") == "OK 1"
    expect send("ann", "ONCE k REMOVE fan speed 0") == "OK 2"

    restart()
    expect send("ann", "ONCE k REMOVE fan speed 0") == "OK 2"
    expect send("cy", "WATCH 1") == "OK\nCHANGE 2 ann UNPOINT fan speed 0 0"
    expect send("ann", "SHOW") == "OK 2 1\nTABLE fan 80,100 100 35,60"
    expect send("ann", "LOOKUP fan 60 0") == "OK 35"
    expect send("ann", "PROPOSE 1") == "ERR stale edited at revision 2"
  })
}

test "an increase that races a removal lands on its own point or is refused" {
  with_server(() => {
    expect send("ann", "CREATE fan 60,80,100,120 0 0,40,100,100") == "OK 1"
    requests = ["REMOVE fan temperature 60", "RAISE fan 1 0 0 4", "RAISE fan 1 2 0 6"]
    replies = simulate(only: [], () => send_at_once(requests))
    if replies[1] == "ERR stale a selected point was removed after revision 1" {
      expect replies.sorted()[1..] == ["OK 2", "OK 3"]
    } else {
      expect replies.sorted() == ["OK 2", "OK 3", "OK 4"] and replies[1] < replies[0]
    }

    expect send("ann", "SHOW").lines()[1..] == ["TABLE fan 80,100,120 0 40,106,100"]
  })
}

test "an increase that races a move of the point next to it comes first or is refused" {
  with_server(() => {
    expect send("ann", create_one_row_fan) == "OK 1"
    requests = ["RAISE fan 1 1 0 10", "REMOVE fan temperature 100\nINSERT fan temperature 95"]
    replies = simulate(only: [], () => send_at_once(requests))
    wait(1s)
    if replies[0] == "OK 2" {
      expect send("cy", "SHOW") == "OK 4 1\nTABLE fan 60,80,95 0 0,50,50"
    } else {
      expect replies[0] == "ERR stale a point next to the selection was removed after revision 1"
      expect send("cy", "SHOW") == "OK 3 1\nTABLE fan 60,80,95 0 0,40,40"
    }
  })
}

test "an increase is carried across 1,000 changes to its axes, and a restart" {
  set_time_limit(120s)
  with_server(() => {
    expect send("ann", create_one_row_fan) == "OK 1"
    requests = ["INSERT fan temperature 70", "REMOVE fan temperature 70"]
    send_burst("bob", requests, times: 499, revision: 999)
    expect send("bob", "INSERT fan temperature 70") == "OK 1000"
    expect send("bob", "INSERT fan temperature 90") == "OK 1001"

    restart()
    expect send("ann", "RAISE fan 1 1 0 10") == "OK 1002"
    expect send("ann", "SHOW") == "OK 1002 1\nTABLE fan 60,70,80,90,100 0 0,25,50,75,100"
  })
}

test "when all the points of an axis are removed at once, one is left" {
  with_server(() => {
    expect send("ann", "CREATE fan 0,1,2 0 10,11,12") == "OK 1"
    requests = List.filled_by(3, i => "REMOVE fan temperature {i}")
    replies = simulate(only: [], () => send_at_once(requests))
    expect replies.sorted() == ["ERR bad that's the axis's only point", "OK 2", "OK 3"]
    left = replies.find_where(reply => reply.starts_with("ERR ")) else panic("one was refused")
    expect send("ann", "SHOW") == "OK 3 1\nTABLE fan {left} 0 {10 + left}"
  })
}

test "when everyone approves a set at once, just one does, and it isn't the proposer" {
  with_server(() => {
    expect send("ann", create_fan) == "OK 1" and send("ann", "PROPOSE 1") == "OK 2"
    request = each("APPROVE 2", "ONCE k APPROVE 2")
    replies = simulate(only: [], () => tasks.map(engineers, name => send(name, request)))
    expect replies[0].starts_with("ERR ") and replies.count(reply => reply.starts_with("OK")) == 1

    approver = engineers[replies.find("OK 3") else panic("one of them was accepted")]
    expect send("ann", "SHOW") == "OK 3 3\n{fan}\nSET 2 ann\nAPPROVED 2 {approver}"
  })
}

test "a bench is sent its whole set when it's switched and when it connects, and nothing else" {
  with_server(() => {
    expect connect_bench("rig1") == "OK rig1"
    approve_two_sets()
    expect receive("rig1") == ""
    expect send("ann", "SWITCH 3 rig1,rig3") == "ERR missing there's no bench rig3"
    expect send("ann", "SWITCH 3 rig1,rig2") == "OK 9"
    expect receive("rig1") == set_3
    expect connect_bench("rig2") == "OK rig2\n{set_3}"

    expect send("ann", "SWITCH 7 rig2") == "OK 10"
    expect receive("rig2") == set_7
    expect receive("rig1") == ""
    wait(10s)
    expect receive("rig1") == "IDLE"
  })
}

test "a bench is sent nothing for a switch to the set that it has, or for a DROP of its table" {
  with_server(() => {
    expect send("ann", create_one_row_fan) == "OK 1" and send("ann", "PROPOSE 1") == "OK 2"
    expect send("bob", "APPROVE 2") == "OK 3" and send("bob", "SWITCH 2 rig1") == "OK 4"
    welcome = "OK rig1\nBEGIN 2 1\nLOAD 2 fan 60,80,100 0 0,40,100\nEND 2"
    expect connect_bench("rig1") == welcome

    expect send("bob", "SWITCH 2 rig1") == "OK 5" and send("ann", "DROP fan") == "OK 6"
    expect receive("rig1") == ""
    close("rig1")
    expect connect_bench("rig1") == welcome
  })
}

test "a bench can't edit, and an engineer can't pass for a bench" {
  with_server(() => {
    expect connect_bench("rig1") == "OK rig1"
    expect send("rig1", create_fan) == "ERR denied a bench only listens"
    expect send("first", "ENGINEER {token_of("rig1")}") == "ERR denied that token is wrong"
    expect send("second", "BENCH {token_of("ann")}") == "ERR denied that token is wrong"
  })
}

test "a bench that has lost its token can't sign in, but can be switched off its last set" {
  with_server(() => {
    approve_two_sets()
    expect send("ann", "SWITCH 3 rig1") == "OK 9"
    send_sigterm()
    start(["BENCHES=rig3:{token_of("rig3")}"])
    reconnect("ann")
    expect connect_bench("rig1") == "ERR denied that token is wrong"

    once = each("", "ONCE k ")
    expect send("ann", "{once}SWITCH 7 rig1,rig2") == "ERR missing there's no bench rig2"
    expect send("ann", "{once}SWITCH 7 rig1,rig3") == "OK 10"
    expect send("ann", "DISCARD 3") == "OK 11"
  })
}

test "a shutdown doesn't wait for an editor that's watching, or for a bench" {
  with_server(() => {
    expect send("bob", "WATCH 0") == "OK" and connect_bench("rig1") == "OK rig1"
    since = checkpoint()
    send_sigterm()
    expect since.exit_codes() == [0]
    expect checkpoint().at - since.at < 1000
  })
}

test "when switches and a discard race, a bench gets only whole sets, and ends on its saved one" {
  with_server(() => {
    approve_two_sets()
    expect connect_bench("rig1") == "OK rig1"
    requests = ["SWITCH 3 rig1", "SWITCH 7 rig1", "DISCARD 3"]
    _ = simulate(only: [], () => send_at_once(requests))

    pushed = receive("rig1")
    if send("ann", "SHOW").ends_with("SWITCH 3 rig1") {
      expect pushed == set_3 or pushed == "{set_7}\n{set_3}"
    } else {
      expect pushed == set_7 or pushed == "{set_3}\n{set_7}"
    }
  })
}

test "whatever fails, benches are switched together or not at all" {
  with_server(() => {
    approve_two_sets()
    expect send("ann", "SWITCH 3 rig1,rig2") == "OK 9"
    reply = simulate(() => send("ann", "SWITCH 7 rig1,rig2"))

    // If Ann was cut off, her switch may still be on its way to the disk.
    wait(1m)
    pushed = benches.map(bench => connect_bench(bench).trim_prefix("OK {bench}\n") + "")
    expect pushed == [set_7, set_7] or (pushed == [set_3, set_3] and reply != "OK 10")
  })
}

test "a bench that connects while a switch is being saved gets all of the old set, and then the new" {
  with_server(() => {
    approve_two_sets()
    expect send("ann", "SWITCH 3 rig1") == "OK 9"
    set_disk_fault(:slow(5s))
    expect write_bytes("ann", "SWITCH 7 rig1\n", 1s).bytes() == ""
    close("ann")

    expect connect_bench("rig1") == "OK rig1\n{set_3}"
    wait(5s)
    expect receive("rig1") == set_7
  })
}

fn start_bench(name: Str, port: Int = 8090) -> HostProcess {
  start_command("BENCH_TOKEN={token_of(name)} bench --server 127.0.0.1:{port}")
}

// Asks the bench for a reading, and returns what it prints.
fn reading(rig: HostProcess) -> Text {
  printed = rig.stdout().size
  rig.type_text("90 25\n")
  wait(1s)
  rig.stdout()[printed..].trim_end()
}

test "a simulated bench waits for a set, follows switches, and outlasts the server" {
  without_server(() => {
    server = start_server()
    for name in engineers { sign_in(name) }
    approve_two_sets()
    rig = start_bench("rig1")
    expect reading(rig) == ""
    expect send("ann", "SWITCH 3 rig1") == "OK 9"
    expect reading(rig) == "set 3: fan=1 pump=1"

    wait(5m)
    expect not rig.stderr().contains("lost the server")
    server.signal(:kill)
    expect reading(rig) == "set 3: fan=1 pump=1"

    _ = start_server()
    reconnect("ann")
    expect send("ann", "SWITCH 7 rig1") == "OK 10"
    wait(5s)
    expect reading(rig) == "set 7: fan=2 pump=2"

    rig.close_input()
    expect rig.wait_for_exit(1s) == 0
  })
}

test "a simulated bench interpolates by temperature and speed, as LOOKUP does" {
  with_server(() => {
    expect send("ann", create_fan) == "OK 1" and send("ann", "PROPOSE 1") == "OK 2"
    expect send("bob", "APPROVE 2") == "OK 3" and send("bob", "SWITCH 2 rig1") == "OK 4"
    expect send("ann", "LOOKUP fan 90 25") == "OK 62.5"
    expect reading(start_bench("rig1")) == "set 2: fan=62.5"
  })
}

test "a simulated bench rolls back to an older set" {
  with_server(() => {
    approve_two_sets()
    rig = start_bench("rig1")
    expect send("ann", "SWITCH 7 rig1") == "OK 9"
    expect reading(rig) == "set 7: fan=2 pump=2"
    expect send("ann", "SWITCH 3 rig1") == "OK 10"
    expect reading(rig) == "set 3: fan=1 pump=1"
  })
}

test "a simulated bench reconnects when the server goes silent" {
  without_server(() => {
    listen_at("server", 9000)
    rig = start_bench("rig1", 9000)
    expect receive("server") == "BENCH {token_of("rig1")}"
    _ = send("server", "OK rig1\n{set_3}")

    listen_at("restarted", 9000)
    wait(25s)
    expect receive("restarted") == "BENCH {token_of("rig1")}"
    _ = send("restarted", "OK rig1\n{set_7}")
    expect reading(rig) == "set 7: fan=2 pump=2"
  })
}

test "a simulated bench keeps its set when the next one is cut off at any line" {
  without_server(() => {
    listen_at("server", 9000)
    rig = start_bench("rig1", 9000)
    expect receive("server") == "BENCH {token_of("rig1")}"
    lines = set_7.lines()
    cut = each(1..4)
    _ = send("server", "OK rig1\n{set_3}\n{lines[..cut].join("\n")}")
    expect reading(rig) == "set 3: fan=1 pump=1"

    // The rest arrives on a new connection, and mustn't be joined to the first part.
    listen_at("server", 9000)
    _ = send("server", "OK rig1\n{lines[cut..].join("\n")}")
    expect reading(rig) == "set 3: fan=1 pump=1"
    expect rig.stderr().contains("can't use what the server sent")
  })
}

test "a simulated bench stops if its token is refused, or its input is wrong" {
  with_server(() => {
    expect start_bench("ann").wait_for_exit(5s) == 2

    approve_two_sets()
    expect send("ann", "SWITCH 3 rig1") == "OK 9"
    rig = start_bench("rig1")
    rig.type_text("hot fast\n")
    expect rig.wait_for_exit(5s) == 1
  })
}

test "a simulated bench stays connected when its token ends with a newline, as a file's does" {
  with_server(() => {
    approve_two_sets()
    expect send("ann", "SWITCH 3 rig1") == "OK 9"
    rig = start_command("'BENCH_TOKEN={token_of("rig1")}\n' bench --server 127.0.0.1:8090")
    wait(10s)
    expect rig.stderr() == "running set 3\n"
  })
}

fn each_padding() -> Text {
  each("", " ", "\n", "\r\n", "x", " x ", "\nx\n", "x".repeat(600))
}

test "whatever surrounds its token, a simulated bench either stays connected or exits with 2" {
  with_server(() => {
    approve_two_sets()
    expect send("ann", "SWITCH 3 rig1") == "OK 9"
    (before, after) = (each_padding(), each_padding())
    token = "{before}{token_of("rig1")}{after}"
    rig = start_command("'BENCH_TOKEN={token}' bench --server 127.0.0.1:8090")
    if before.is_blank() and after.is_blank() {
      wait(10s)
      expect rig.stderr() == "running set 3\n"
    } else {
      expect rig.wait_for_exit(10s) == 2 and not rig.stderr().contains(token_of(""))
    }
  })
}

test "a bench gets its heartbeat while engineers keep editing" {
  with_server(() => {
    expect connect_bench("rig1") == "OK rig1"
    expect send("ann", create_fan) == "OK 1"
    for _ in 0..5 {
      wait(5s)
      expect send("ann", "RAISE fan 1 0 0 1").starts_with("OK")
    }

    expect receive("rig1") == "IDLE\nIDLE"
  })
}

test "no token appears in a reply or a log, even one that's sent in the wrong place" {
  without_server(() => {
    server = start_server()
    (ann, rig1) = (token_of("ann"), token_of("rig1"))
    var written = [
      send("first", "BENCH {ann}"),
      send("second", "ENGINEER {rig1}"),
      send("third", "ENGINER {ann}"),
      send("rig1", "BENCH {rig1}\nBENCH {rig1}"),
      send("ann", "ENGINEER {ann}\n{create_fan}\nWATCH 0\nSHOW\nENGINEER {ann}"),
    ].join("\n")
    expect written.count("ERR denied") == 4 and written.count("ERR unknown") == 1

    rig = start_bench("ann")
    expect rig.wait_for_exit(5s) == 2
    for process in [server, rig] { written.add("{process.stdout()}{process.stderr()}") }
    expect not written.contains(token_of(""))
  })
}
