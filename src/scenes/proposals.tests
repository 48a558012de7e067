// Proposing and approving sets.
import tasks
import server/scenarios { set_disk_fault, wait, write_bytes }
import ../helpers { create_fan }
import ./harness {
  engineers, fan, receive, reconnect, restart, send, send_at_once, send_burst, with_server,
}

with scenarios

test "a proposal is refused just if there has been an edit since its revision, however long ago" {
  set_time_limit(120s)
  with_server(() => {
    expect send("ann", "CREATE fan 60,80,100 0 20,40,100") == "OK 1"
    expect send("ann", "SHOW") == "OK 1 1\nTABLE fan 60,80,100 0 20,40,100"
    expect send("bob", "RAISE fan 1 2 0 -90") == "OK 2"
    expect send("ann", "PROPOSE 1") == "ERR stale edited at revision 2"
    expect send("ann", "PROPOSE 2") == "OK 3"
    expect send("ann", "REVIEW 3") == "OK 3 1\nTABLE fan 60,80,100 0 20,40,10"

    // Work on sets isn't an edit, and nor is a refused request.
    expect send("bob", "APPROVE 3") == "OK 4" and send("bob", "SWITCH 3 rig1") == "OK 5"
    expect send("ann", "PROPOSE 2") == "OK 6" and send("ann", "DISCARD 6") == "OK 7"
    expect send("bob", "RAISE fan 2 0 0 1000000").starts_with("ERR range ")
    expect send("ann", "PROPOSE 2") == "OK 8"

    // An edit still counts once it has been reversed.
    expect send("ann", "LIMIT fan output 0 100") == "OK 9"
    expect send("ann", "UNLIMIT fan output") == "OK 10"
    expect send("ann", "PROPOSE 8") == "ERR stale edited at revision 10"
    expect send("ann", "PROPOSE 11") == "ERR missing there's no revision 11 yet"
    expect send("ann", "PROPOSE") == "ERR args usage: PROPOSE revision"
    expect send("ann", "PROPOSE 10") == "OK 11"

    // A repeat gets its first reply, and a refusal doesn't use up its key.
    expect send("ann", "ONCE k PROPOSE 11") == "OK 12"
    expect send("bob", "RAISE fan 12 0 0 0") == "OK 13"
    restart()
    expect send("ann", "ONCE k PROPOSE 11") == "OK 12"
    expect send("ann", "ONCE j PROPOSE 11") == "ERR stale edited at revision 13"
    expect send("ann", "ONCE j PROPOSE 13") == "OK 14"

    // These push the latest edit out of the feed.
    send_burst("bob", ["SWITCH 3 rig1"], times: 2_100, revision: 2114)
    if each(false, true) { restart() }
    expect send("ann", "PROPOSE 12") == "ERR stale edited at revision 13"
    expect send("ann", "PROPOSE 13") == "OK 2115"
  })
}

test "when a proposal races an edit, it's either refused or has the table that its author saw" {
  with_server(() => {
    expect send("ann", create_fan) == "OK 1"
    requests = [each("PROPOSE 1", "ONCE k PROPOSE 1"), "RAISE fan 1 2 0 -90"]
    replies = simulate(only: [], () => send_at_once(requests))
    if replies[0] == "OK 2" {
      expect replies[1] == "OK 3" and send("ann", "REVIEW 2") == "OK 2 1\n{fan}"
    } else {
      expect replies == ["ERR stale edited at revision 2", "OK 2"]
    }
  })
}

test "whatever fails, a proposal is only refused for an edit that was saved" {
  with_server(() => {
    expect send("ann", create_fan) == "OK 1"
    requests = ["RAISE fan 1 2 0 -90", "PROPOSE 1"]
    replies = simulate(() => send_at_once(requests))

    wait(1m)
    reconnect("cy")
    is_edited = send("cy", "LOOKUP fan 100 0") == "OK 10"
    if replies[1].starts_with("ERR stale") { expect is_edited }
    expect send("cy", "PROPOSE 1").starts_with(if is_edited { "ERR stale " } else { "OK " })
  })
}

test "a proposal isn't refused for an edit that's still on its way to the disk" {
  with_server(() => {
    expect send("ann", create_fan) == "OK 1"
    set_disk_fault(:slow(5s))
    expect write_bytes("bob", "RAISE fan 1 2 0 -90\n", 1s).bytes() == ""
    expect write_bytes("ann", "PROPOSE 1\n", 1s).bytes() == ""
    wait(10s)
    expect receive("bob") == "OK 2" and receive("ann") == "ERR stale edited at revision 2"
  })
}

test "when everyone approves a set at once, just one does, and it isn't the proposer" {
  with_server(() => {
    expect send("ann", create_fan) == "OK 1" and send("ann", "PROPOSE 1") == "OK 2"
    request = each("APPROVE 2", "ONCE k APPROVE 2")
    replies = simulate(only: [], () => tasks.map(engineers, name => send(name, request)))
    expect replies[0].starts_with("ERR ") and replies.count(reply => reply.starts_with("OK")) == 1

    approver = engineers[replies.find("OK 3") else panic("one of them was accepted")]
    expect send("ann", "SHOW") == "OK 3 3\n{fan}\nSET 2 ann\nAPPROVED 2 {approver}"
  })
}
