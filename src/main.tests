// Scenes in which the server starts, refuses to start, and stops. The others are in scenes/.
import json
import server/scenarios { checkpoint, run_command, send_sigterm, start_command }
import ./helpers { create_fan, create_one_row_fan }
import ./scenes/harness {
  connect_bench, engineer_tokens, send, server_command, start_server, token_of, tokens_of,
  with_server, without_server,
}

with scenarios

fn expect_token_is_refused(tokens: [Text], setting: Str) {
  server = start_command(server_command(tokens))
  expect server.wait_for_exit(1s) == 2 and server.stdout() == ""
  expect server.stderr() == "error: {setting}: a token has to be one word of up to 500 bytes\n"
}

// Gives rig1 or Ann a token in either form of the setting, with other tokens around it.
fn expect_sign_in_or_refusal(token: Str) {
  (setting, role, name) = each(("ENGINEERS", "ENGINEER", "ann"), ("BENCHES", "BENCH", "rig1"))
  pairs: List<(Text, Text)> = [(token_of("a"), "a"), (token, name), (token_of("z"), "z")]
  value =
    each(pairs.map(pair => "{pair.1}:{pair.0}").join(","), " {json.encode(Map.of_pairs(pairs))}")
  tokens = ["ENGINEERS={tokens_of(["bob"])}", "{setting}={value}"]
  if 1 <= token.size <= 500 and not token.bytes.any(byte => byte.is_space()) {
    _ = start_server(tokens)
    expect send(name, "{role} {token}\r") == "OK {name}"
  } else {
    expect_token_is_refused(tokens, setting)
  }
}

// ## Starting

test "the server doesn't start with a name that would break a line" {
  without_server(() => {
    expect run_command(server_command(["ENGINEERS=a b:{token_of("a")}"])).exit_code == 2
  })
}

test "the server doesn't start if a bench has an engineer's token" {
  without_server(() => {
    tokens = [engineer_tokens, "BENCHES=rig1:{token_of("ann")}"]
    expect run_command(server_command(tokens)).exit_code == 2
  })
}

test "the server doesn't start with a token that has a space or is too long" {
  without_server(() => {
    (tokens, setting): (List<Text>, Text) = each(
      (["ENGINEERS=ann:ann-0123456789 abcdef"], "ENGINEERS"),
      (["ENGINEERS=ann:{"x".repeat(600)}"], "ENGINEERS"),
      ([engineer_tokens, "BENCHES=rig1:{"x".repeat(501)}"], "BENCHES"),
    )
    expect_token_is_refused(tokens, setting)
  })
}

test "whatever is in a token, either it signs in or the server doesn't start" {
  without_server(() => {
    odd = each(" ", "\t", "\n", "\r", "\u{c}", ":", " x:", "/", "\u{a0}")
    token = token_of("ann")
    expect_sign_in_or_refusal(each("{odd}{token}", "{token}{odd}x", "{token}{odd}"))
  })
}

test "however long a token is, either it signs in or the server doesn't start" {
  without_server(() => {
    letter = each("x", "é")
    expect_sign_in_or_refusal(letter.repeat(each(0, 1, 250, 251, 500, 501, 504, 20_000)))
  })
}

test "a second server on the same data exits with 3, and the first carries on" {
  with_server(() => {
    expect send("ann", create_one_row_fan) == "OK 1"
    second = start_command(server_command(port: 8091))
    expect second.wait_for_exit(1m) == 3 and second.stdout() == ""
    expect send("ann", "RAISE fan 1 0 0 5") == "OK 2"
  })
}

// ## Stopping

test "a shutdown doesn't wait for an idle client" {
  with_server(() => {
    expect send("ann", create_fan) == "OK 1"
    since = checkpoint()
    send_sigterm()
    expect since.exit_codes() == [0]
    expect checkpoint().at - since.at < 1000
  })
}

test "a shutdown doesn't wait for an editor that's watching, or for a bench" {
  with_server(() => {
    expect send("bob", "WATCH 0") == "OK" and connect_bench("rig1") == "OK rig1"
    since = checkpoint()
    send_sigterm()
    expect since.exit_codes() == [0]
    expect checkpoint().at - since.at < 1000
  })
}
