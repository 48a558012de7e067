// What the server sends to a bench. These scenes play the bench themselves.
import server/scenarios { close, send_sigterm, set_disk_fault, start, wait, write_bytes }
import ../helpers { create_fan, create_one_row_fan }
import ./harness {
  approve_two_sets, benches, connect_bench, receive, reconnect, send, send_at_once, set_3, set_7,
  token_of, with_server,
}

with scenarios

// ## Switches and heartbeats

test "a bench is sent its whole set when it's switched and when it connects, and nothing else" {
  with_server(() => {
    expect connect_bench("rig1") == "OK rig1"
    approve_two_sets()
    expect receive("rig1") == ""
    expect send("ann", "SWITCH 3 rig1,rig3") == "ERR missing there's no bench rig3"
    expect send("ann", "SWITCH 3 rig1,rig2") == "OK 9"
    expect receive("rig1") == set_3
    expect connect_bench("rig2") == "OK rig2\n{set_3}"

    expect send("ann", "SWITCH 7 rig2") == "OK 10"
    expect receive("rig2") == set_7
    expect receive("rig1") == ""
    wait(10s)
    expect receive("rig1") == "IDLE"
  })
}

test "a bench is sent nothing for a switch to the set that it has, or for a DROP of its table" {
  with_server(() => {
    expect send("ann", create_one_row_fan) == "OK 1" and send("ann", "PROPOSE 1") == "OK 2"
    expect send("bob", "APPROVE 2") == "OK 3" and send("bob", "SWITCH 2 rig1") == "OK 4"
    welcome = "OK rig1\nBEGIN 2 1\nLOAD 2 fan 60,80,100 0 0,40,100\nEND 2"
    expect connect_bench("rig1") == welcome

    expect send("bob", "SWITCH 2 rig1") == "OK 5" and send("ann", "DROP fan") == "OK 6"
    expect receive("rig1") == ""
    close("rig1")
    expect connect_bench("rig1") == welcome
  })
}

test "a bench that has lost its token can't sign in, but can be switched off its last set" {
  with_server(() => {
    approve_two_sets()
    expect send("ann", "SWITCH 3 rig1") == "OK 9"
    send_sigterm()
    start(["BENCHES=rig3:{token_of("rig3")}"])
    reconnect("ann")
    expect connect_bench("rig1") == "ERR denied that token is wrong"

    once = each("", "ONCE k ")
    expect send("ann", "{once}SWITCH 7 rig1,rig2") == "ERR missing there's no bench rig2"
    expect send("ann", "{once}SWITCH 7 rig1,rig3") == "OK 10"
    expect send("ann", "DISCARD 3") == "OK 11"
  })
}

test "a bench gets its heartbeat while engineers keep editing" {
  with_server(() => {
    expect connect_bench("rig1") == "OK rig1"
    expect send("ann", create_fan) == "OK 1"
    for _ in 0..5 {
      wait(5s)
      expect send("ann", "RAISE fan 1 0 0 1").starts_with("OK")
    }

    expect receive("rig1") == "IDLE\nIDLE"
  })
}

// ## Races and failures

test "when switches and a discard race, a bench gets only whole sets, and ends on its saved one" {
  with_server(() => {
    approve_two_sets()
    expect connect_bench("rig1") == "OK rig1"
    requests = ["SWITCH 3 rig1", "SWITCH 7 rig1", "DISCARD 3"]
    _ = simulate(only: [], () => send_at_once(requests))

    pushed = receive("rig1")
    if send("ann", "SHOW").ends_with("SWITCH 3 rig1") {
      expect pushed == set_3 or pushed == "{set_7}\n{set_3}"
    } else {
      expect pushed == set_7 or pushed == "{set_3}\n{set_7}"
    }
  })
}

test "whatever fails, benches are switched together or not at all" {
  with_server(() => {
    approve_two_sets()
    expect send("ann", "SWITCH 3 rig1,rig2") == "OK 9"
    reply = simulate(() => send("ann", "SWITCH 7 rig1,rig2"))

    // If Ann was cut off, her switch may still be on its way to the disk.
    wait(1m)
    pushed = benches.map(bench => connect_bench(bench).trim_prefix("OK {bench}\n") + "")
    expect pushed == [set_7, set_7] or (pushed == [set_3, set_3] and reply != "OK 10")
  })
}

test "a bench that connects while a switch is being saved gets all of the old set, and then the new" {
  with_server(() => {
    approve_two_sets()
    expect send("ann", "SWITCH 3 rig1") == "OK 9"
    set_disk_fault(:slow(5s))
    expect write_bytes("ann", "SWITCH 7 rig1\n", 1s).bytes() == ""
    close("ann")

    expect connect_bench("rig1") == "OK rig1\n{set_3}"
    wait(5s)
    expect receive("rig1") == set_7
  })
}
