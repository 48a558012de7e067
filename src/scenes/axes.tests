// Inserting and removing points, and carrying edits across those changes.
import server/scenarios { wait }
import ../helpers { create_fan, create_one_row_fan }
import ./harness {
  connect_bench, fan, receive, restart, send, send_at_once, send_burst, with_server,
}

with scenarios

// ## Removals

test "a point that's inserted and removed leaves its table as it was" {
  with_server(() => {
    expect send("cy", "WATCH") == "OK\nSNAPSHOT 0 0"
    requests = [create_fan, "INSERT fan temperature 850", "REMOVE fan temperature 850"]
    for i, request in requests { expect send("ann", request) == "OK {i + 1}" }
    expect receive("cy").ends_with("\nCHANGE 3 ann UNPOINT fan temperature 3 850")
    expect send("ann", "SHOW") == "OK 3 1\n{fan}"
  })
}

test "a removal reaches editors and renumbers the columns, but leaves sets and benches alone" {
  with_server(() => {
    expect send("cy", "WATCH") == "OK\nSNAPSHOT 0 0" and connect_bench("rig1") == "OK rig1"
    expect send("ann", create_fan) == "OK 1" and send("ann", "PROPOSE 1") == "OK 2"
    expect send("bob", "APPROVE 2") == "OK 3" and send("bob", "SWITCH 2 rig1") == "OK 4"
    expect receive("rig1").ends_with("END 2")

    expect send("ann", "REMOVE fan temperature 80.0") == "OK 5"
    expect receive("cy").ends_with("\nCHANGE 5 ann UNPOINT fan temperature 1 80")
    expect send("ann", "LOOKUP fan 80 0") == "OK 50"
    expect send("ann", "REVIEW 2") == "OK 2 1\n{fan}" and receive("rig1") == ""

    expect send("ann", "RAISE fan 5 1 0 -10") == "OK 6"
    expect receive("cy") == "CHANGE 6 ann CELLS fan 1 0 90"
    expect send("ann", "SHOW")
      == "OK 6 4\nTABLE fan 60,100 0,100 0,90/0,60\nSET 2 ann\nAPPROVED 2 bob\nSWITCH 2 rig1"
  })
}

test "a refused removal changes nothing" {
  with_server(() => {
    expect send("ann", create_fan) == "OK 1" and send("ann", "REMOVE fan temperature 80") == "OK 2"
    cases = [
      ("REMOVE fan temperature 80", "missing the axis has no such point"),
      ("REMOVE nope speed 0", "missing there's no table nope"),
      ("REMOVE fan load 0", "bad the axes are temperature and speed"),
      ("REMOVE fan speed", "args usage: REMOVE table axis point"),
      (
        "BATCH REMOVE fan speed 0 ; REMOVE fan speed 100",
        "bad step 2 that's the axis's only point",
      ),
    ]
    for (request, refusal) in cases { expect send("ann", request) == "ERR {refusal}" }
    expect send("ann", "SHOW") == "OK 2 1\nTABLE fan 60,100 0,100 0,100/0,60"
  })
}

test "a removal can be a step, and is previewed and fed to an editor like any other" {
  with_server(() => {
    expect send("ann", "CREATE fan 60,100 0,100 0,90/0,60") == "OK 1"
    expect send("cy", "WATCH 1") == "OK"
    steps = "INSERT fan temperature 80 ; REMOVE fan temperature 60 ; RAISE fan 1 0 0-1 5"
    facts = "POINT fan temperature 1 80 45,30\nUNPOINT fan temperature 0 60\nCELLS fan 0 0 50/35"
    expect send("ann", "TRY {steps}") == "OK 1 3\n{facts}"
    expect send("ann", "BATCH {steps}") == "OK 2"
    expect receive("cy") == "CHANGE 2 ann BATCH 3\n{facts}"
  })
}

test "a removal, its fact and its ONCE key all survive a restart" {
  with_server(() => {
    expect send("ann", "CREATE fan 80,100 0,100 50,90/35,60") == "OK 1"
    expect send("ann", "ONCE k REMOVE fan speed 0") == "OK 2"

    restart()
    expect send("ann", "ONCE k REMOVE fan speed 0") == "OK 2"
    expect send("cy", "WATCH 1") == "OK\nCHANGE 2 ann UNPOINT fan speed 0 0"
    expect send("ann", "SHOW") == "OK 2 1\nTABLE fan 80,100 100 35,60"
    expect send("ann", "LOOKUP fan 60 0") == "OK 35"
    expect send("ann", "PROPOSE 1") == "ERR stale edited at revision 2"
  })
}

test "when all the points of an axis are removed at once, one is left" {
  with_server(() => {
    expect send("ann", "CREATE fan 0,1,2 0 10,11,12") == "OK 1"
    requests = List.filled_by(3, i => "REMOVE fan temperature {i}")
    replies = simulate(only: [], () => send_at_once(requests))
    expect replies.sorted() == ["ERR bad that's the axis's only point", "OK 2", "OK 3"]
    left = replies.find_where(reply => reply.starts_with("ERR ")) else panic("one was refused")
    expect send("ann", "SHOW") == "OK 3 1\nTABLE fan {left} 0 {10 + left}"
  })
}

// ## Older edits

test "increases and an insertion that arrive at once all count, in any order" {
  with_server(() => {
    expect send("ann", create_fan) == "OK 1"
    requests = ["RAISE fan 1 1-2 0 4", "RAISE fan 1 1-2 0 6", "INSERT fan temperature 70"]
    replies = simulate(only: [], () => send_at_once(requests))
    expect replies.sorted() == ["OK 2", "OK 3", "OK 4"]
    expect send("ann", "SHOW") == "OK 4 1\nTABLE fan 60,70,80,100 0,100 0,25,50,110/0,10,20,60"
  })
}

test "an increase that races a removal lands on its own point or is refused" {
  with_server(() => {
    expect send("ann", "CREATE fan 60,80,100,120 0 0,40,100,100") == "OK 1"
    requests = ["REMOVE fan temperature 60", "RAISE fan 1 0 0 4", "RAISE fan 1 2 0 6"]
    replies = simulate(only: [], () => send_at_once(requests))
    if replies[1] == "ERR stale a selected point was removed after revision 1" {
      expect replies.sorted()[1..] == ["OK 2", "OK 3"]
    } else {
      expect replies.sorted() == ["OK 2", "OK 3", "OK 4"] and replies[1] < replies[0]
    }

    expect send("ann", "SHOW").lines()[1..] == ["TABLE fan 80,100,120 0 40,106,100"]
  })
}

test "an increase that races a move of the point next to it comes first or is refused" {
  with_server(() => {
    expect send("ann", create_one_row_fan) == "OK 1"
    requests = ["RAISE fan 1 1 0 10", "REMOVE fan temperature 100\nINSERT fan temperature 95"]
    replies = simulate(only: [], () => send_at_once(requests))
    wait(1s)
    if replies[0] == "OK 2" {
      expect send("cy", "SHOW") == "OK 4 1\nTABLE fan 60,80,95 0 0,50,50"
    } else {
      expect replies[0] == "ERR stale a point next to the selection was removed after revision 1"
      expect send("cy", "SHOW") == "OK 3 1\nTABLE fan 60,80,95 0 0,40,40"
    }
  })
}

test "an increase is carried across 1,000 changes to its axes, and a restart" {
  set_time_limit(120s)
  with_server(() => {
    expect send("ann", create_one_row_fan) == "OK 1"
    requests = ["INSERT fan temperature 70", "REMOVE fan temperature 70"]
    send_burst("bob", requests, times: 499, revision: 999)
    expect send("bob", "INSERT fan temperature 70") == "OK 1000"
    expect send("bob", "INSERT fan temperature 90") == "OK 1001"

    restart()
    expect send("ann", "RAISE fan 1 1 0 10") == "OK 1002"
    expect send("ann", "SHOW") == "OK 1002 1\nTABLE fan 60,70,80,90,100 0 0,25,50,75,100"
  })
}
