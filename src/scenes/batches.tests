// BATCH and TRY.
import server/scenarios { wait }
import ../helpers { create_fan }
import ./harness { engineers, fan, receive, reconnect, restart, send, send_at_once, with_server }

with scenarios

// Two tables that are held exactly 5 apart, so neither can be edited alone.
const create_pair =
  "BATCH CREATE off 60,90 0 0,80 ; CREATE on 60,90 0 5,85 ; RELATE off on 5 ; RELATE on off -5"

const raise_pair = "RAISE on 1 0-1 0 2 ; RAISE off 1 0-1 0 2"
const raised_pair = "CELLS on 0 0 7,87\nCELLS off 0 0 2,82"

// ## One at a time

test "a batch raises two related tables together, as its preview said that it would" {
  with_server(() => {
    expect send("cy", "WATCH") == "OK\nSNAPSHOT 0 0"
    setup = [
      "CREATE off 60,90 0 0,80",
      "CREATE on 60,90 0 5,85",
      "RELATE off on 5",
      "RELATE on off -5",
    ]
    for i, request in setup { expect send("ann", request) == "OK {i + 1}" }
    expect receive("cy").ends_with("CHANGE 4 ann RELATE on off -5")

    expect send("ann", "RAISE on 4 0-1 0 2").starts_with("ERR relation ")
    both = "RAISE on 4 0-1 0 2 ; RAISE off 4 0-1 0 2"
    expect send("ann", "TRY {both}") == "OK 4 2\n{raised_pair}"
    expect send("ann", "LOOKUP on 60 0") == "OK 5"
    expect send("ann", "BATCH {both}") == "OK 5"
    expect receive("cy") == "CHANGE 5 ann BATCH 2\n{raised_pair}"
  })
}

test "batches insert points in two related tables, raise those points, and then limit a table" {
  with_server(() => {
    expect send("ann", create_pair) == "OK 1" and send("ann", "BATCH {raise_pair}") == "OK 2"
    expect send("cy", "WATCH 2") == "OK"
    expect send("bob", "INSERT on temperature 70").starts_with("ERR relation ")
    expect send("bob", "BATCH INSERT on temperature 70 ; INSERT off temperature 70") == "OK 3"

    // Ann's column 1 is her own new point, and not Bob's.
    inserts = "INSERT on temperature 80 ; INSERT off temperature 80"
    expect send("ann", "BATCH {inserts} ; RAISE on 2 1 0 4 ; RAISE off 2 1 0 4") == "OK 4"
    expect receive("cy").lines()[3..] == [
      "CHANGE 4 ann BATCH 4",
      "POINT on temperature 2 80 60.334",
      "POINT off temperature 2 80 55.334",
      "CELLS on 1 0 35.667,64.334",
      "CELLS off 1 0 30.667,59.334",
    ]

    // This limit is broken until the next step.
    expect send("ann", "BATCH LIMIT on output 0 85 ; RAISE on 4 3 0 -2 ; RAISE off 4 3 0 -2")
      == "OK 5"
    expect receive("cy").starts_with("CHANGE 5 ann BATCH 3\n")
    expect send("ann", "SHOW").lines() == [
      "OK 5 5",
      "TABLE off 60,70,80,90 0 2,30.667,59.334,80",
      "TABLE on 60,70,80,90 0 7,35.667,64.334,85",
      "LIMIT on output 0 85",
      "RELATE off on 5",
      "RELATE on off -5",
    ]
  })
}

test "a refused batch or a preview changes nothing, tells no editor, and isn't an edit" {
  with_server(() => {
    expect send("ann", create_pair) == "OK 1" and send("ann", "LIMIT on output 0 85") == "OK 2"
    expect send("cy", "WATCH 2") == "OK"
    shown = send("ann", "SHOW")
    not_a_step = "bad step 2 a step edits a table, a limit or a relation"
    cases = [
      ("RAISE on 2 1 0 1", "limit on output at 90 0"),
      ("RAISE on 2 0 0 1 ; RAISE off 2 0 0 2", "relation off on at 60 0"),
      ("RAISE on 2 1 0 1 ; DROP off", "used step 2 off is related to on"),
      (
        "RAISE off 2 1 0 1000000 ; RAISE off 2 1 0 -1000000",
        "range step 1 an output would be over 1000000 from 0",
      ),
      ("RAISE on 3 0 0 0", "missing step 1 there's no revision 3 yet"),
      ("DROP nope ; PROPOSE 2", not_a_step),
      ("DROP nope ; HELLO", not_a_step),
      ("UNLIMIT on output ;", not_a_step),
      ("UNLIMIT on output ; DROP", "args step 2 usage: DROP table"),
    ]
    for (steps, refusal) in cases {
      for verb in ["BATCH", "TRY"] { expect send("ann", "{verb} {steps}") == "ERR {refusal}" }
    }

    expect send("ann", "TRY UNLIMIT on output") == "OK 2 1\nUNLIMIT on output"
    expect send("ann", "ONCE t TRY UNLIMIT on output")
      == "ERR bad ONCE is for a command that writes"
    expect send("ann", "BATCH") == "ERR args usage: BATCH step ; step ; ..."
    expect send("ann", "SHOW") == shown and receive("cy") == ""
    expect send("ann", "PROPOSE 2") == "OK 3"
  })
}

// ## Restarts and failures

test "a batch's table, its axes, its facts and its ONCE key all survive a restart" {
  with_server(() => {
    expect send("ann", create_pair) == "OK 1"
    steps = "CREATE fan 60,100 0 0,40 ; INSERT fan temperature 80 ; RAISE fan 1 1 0 20 ; SMOOTH fan 1 0-2 0"
    expect send("ann", "ONCE k BATCH {steps}") == "OK 2"

    restart()
    expect send("ann", "ONCE k BATCH {steps}") == "OK 2"
    expect send("cy", "WATCH 1").lines() == [
      "OK",
      "CHANGE 2 ann BATCH 4",
      "TABLE fan 60,100 0 0,40",
      "POINT fan temperature 1 80 20",
      "CELLS fan 1 0 40",
      "CELLS fan 1 0 35",
    ]
    expect send("ann", "PROPOSE 1") == "ERR stale edited at revision 2"
    expect send("bob", "RAISE fan 2 1 0 1") == "OK 3" and send("ann", "LOOKUP fan 80 0") == "OK 36"

    // Those axes go with the table.
    expect send("ann", "BATCH DROP fan ; CREATE fan 50,110 0 0,100") == "OK 4"
    expect send("bob", "RAISE fan 3 0 0 1") == "ERR stale fan was created after revision 3"
  })
}

test "a batch has at most 64 steps, and each counts toward the feed's limit, even across a restart" {
  set_time_limit(120s)
  with_server(() => {
    expect send("ann", create_pair) == "OK 1" and send("ann", "CREATE fan 50,110 0 0,100") == "OK 2"
    expect send("cy", "WATCH 2") == "OK"
    step = "RAISE fan 2 0 0 0.001"
    longest = "BATCH {step}{" ; {step}".repeat(63)}"
    expect send("ann", "{longest} ; {step}") == "ERR full a batch has at most 64 steps"
    for revision in 3..=34 {
      if revision == 20 { restart() }
      expect send("ann", longest) == "OK {revision}"
    }

    // The feed has room for all but the first of those 32.
    expect send("ann", "LOOKUP fan 50 0") == "OK 2.048"
    expect send("bob", "WATCH 3").starts_with("OK\nCHANGE 4 ann BATCH 64\n")
    expect send("cy", "WATCH 2").starts_with("OK\nSNAPSHOT 34 ")
  })
}

test "whatever fails, a batch is saved whole or not at all, and counts once when it's retried" {
  with_server(() => {
    expect send("ann", create_pair) == "OK 1"
    before = send("ann", "SHOW")
    request = "ONCE k BATCH {raise_pair}"
    reply = simulate(() => send("ann", request))

    wait(1m)
    for name in engineers { reconnect(name) }
    found = send("bob", "SHOW")
    expect send("ann", request) == "OK 2"
    expect found == send("bob", "SHOW") or (found == before and reply != "OK 2")
    expect send("bob", "LOOKUP on 60 0") == "OK 7" and send("bob", "LOOKUP off 60 0") == "OK 2"
    expect send("cy", "WATCH 1") == "OK\nCHANGE 2 ann BATCH 2\n{raised_pair}"
  })
}

test "nothing of a preview is saved, even along with the next write" {
  with_server(() => {
    expect send("ann", create_fan) == "OK 1"
    expect send("ann", "TRY DROP fan ; CREATE pump 0 0 0") == "OK 1 2\nDROP fan\nTABLE pump 0 0 0"
    expect send("ann", "CREATE t 0 0 0") == "OK 2"
    if each(false, true) { restart() }
    expect send("ann", "SHOW") == "OK 2 2\n{fan}\nTABLE t 0 0 0"
    expect send("ann", "RAISE fan 1 0 0 1") == "OK 3"
  })
}

// ## Races

test "a reader, a preview or a set that races a batch finds all of it or none" {
  with_server(() => {
    expect send("ann", create_pair) == "OK 1"
    before = send("ann", "SHOW")
    requests: List<Text> = ["BATCH {raise_pair}", "TRY {raise_pair}", each("SHOW", "PROPOSE 1")]
    replies = simulate(only: [], () => send_at_once(requests))

    made = if replies[2] == "OK 2" { 3 } else { 2 }
    expect replies[0] == "OK {made}"
    expect replies[1] == "OK {made} 2\nCELLS on 0 0 9,89\nCELLS off 0 0 4,84"
      or [1, made - 1].any(revision => replies[1] == "OK {revision} 2\n{raised_pair}")
    if requests[2] == "SHOW" {
      expect replies[2] == before or replies[2] == send("cy", "SHOW")
    } else if made == 3 {
      expect send("cy", "REVIEW 2").lines()[1..] == before.lines()[1..]
    } else {
      expect replies[2] == "ERR stale edited at revision 2"
    }
  })
}

test "batches that arrive at once each land on their author's points, in any order" {
  with_server(() => {
    expect send("ann", "CREATE fan 0,10,20,30 0 0,0,0,0") == "OK 1"
    requests = List.filled_by(
      3,
      i => "BATCH INSERT fan temperature {10 * i + 5} ; RAISE fan 1 {i + 1} 0 {i + 1}",
    )
    replies = simulate(only: [], () => send_at_once(requests))
    expect replies.sorted() == ["OK 2", "OK 3", "OK 4"]
    expect send("ann", "SHOW") == "OK 4 1\nTABLE fan 0,5,10,15,20,25,30 0 0,1,0,2,0,3,0"
  })
}
