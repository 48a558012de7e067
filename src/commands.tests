import ./helpers { create_fan, create_one_row_fan, expect_accepted, reply_to, send, state_after }
import ./queries

const create_boost = "CREATE boost 60,100 0 10,110"

// Expects each request to be refused with the reason beside it.
fn expect_refusals(state: State, cases: [(Str, Str)]) {
  for (line, reason) in cases {
    reply = reply_to(state, line)
    expect (line, reply.words().list().first_items(2).join(" ")) == (line, "ERR {reason}")
  }
}

// Returns the axes and rows of the table named fan, after these commands have edited it.
fn fan_after(lines: [Str]) -> Text {
  var state = state_after([create_fan])
  for line in lines { expect_accepted(edit state, line) }

  send(edit state, "SHOW").lines()[1].trim_prefix("TABLE fan ")
}

// ## Tables

test "a table has to have increasing axes, and cells that match them" {
  expect_refusals(state_after([create_fan]), [
    ("", "unknown"),
    ("CREATE pump 1 1", "args"),
    ("CREATE Pump 1 1 1", "bad"),
    ("CREATE pump 1,1 1 0,0", "bad"),
    ("CREATE pump 1 2,1 0/0", "bad"),
    ("CREATE pump 1,2 1 0", "bad"),
    ("CREATE pump 1 1 0/0", "bad"),
    ("CREATE pump 1, 1 0,0", "bad"),
    ("CREATE pump 1 1 0.0005", "bad"),
    ("CREATE pump 1 1 1000001", "bad"),
    ("CREATE fan 1 1 1", "exists"),
  ])
}

test "there are at most 64 tables, and an axis has at most 64 points" {
  var state = State.new()
  points = List.filled_by(65, i => "{i}").join(",")
  expect_refusals(state, [("CREATE wide {points} 0 {points}", "bad")])

  for i in 1..=64 { expect send(edit state, "CREATE t{i} 0 0 0") == "OK {i}" }
  expect_refusals(state, [(create_fan, "full")])
}

test "LOOKUP interpolates" {
  var state = state_after([create_fan])
  expect send(edit state, "LOOKUP fan 90 25") == "OK 62.5"
  expect_refusals(state, [("LOOKUP pump 90 25", "missing"), ("LOOKUP fan hot 25", "bad")])
}

test "INSERT interpolates between points, and repeats the edge beyond them" {
  var state = state_after([create_fan, "INSERT fan temperature 90", "INSERT fan speed -10"])
  expect send(edit state, "SHOW")
    == "OK 3 1\nTABLE fan 60,80,90,100 -10,0,100 0,40,70,100/0,40,70,100/0,20,40,60"
  expect_refusals(state, [("INSERT fan speed 100", "exists"), ("INSERT fan load 5", "bad")])

  for point in 1..=61 {
    expect send(edit state, "INSERT fan speed {point}").starts_with("OK")
  }

  expect_refusals(state, [("INSERT fan speed 99", "full")])
}

// ## Raising and smoothing

test "two increases that were made on the same revision both count" {
  expect fan_after(["RAISE fan 1 0-1 0-1 5", "RAISE fan 1 1-2 1 -0.5"])
    == "60,80,100 0,100 5,45,100/5,24.5,59.5"
}

test "an older increase lands on the temperatures that its author selected" {
  inserts = ["INSERT fan temperature 50", "INSERT fan temperature 75", "INSERT fan temperature 90"]
  expect fan_after([inserts[0], inserts[1], inserts[2], "RAISE fan 1 1-2 0 8"])
    == "50,60,75,80,90,100 0,100 0,0,36,48,78,108/0,0,15,20,40,60"

  // The same column numbers mean other temperatures at each revision.
  expect fan_after([inserts[0], inserts[1], inserts[2], "RAISE fan 2 1-2 0 8"])
    == "50,60,75,80,90,100 0,100 0,8,38,48,74,100/0,0,15,20,40,60"
}

test "an increase and an insertion give the same table in either order" {
  raise = "RAISE fan 1 2 1 10"
  insert = each("INSERT fan temperature 85", "INSERT fan temperature 120", "INSERT fan speed 25")
  expect fan_after([raise, insert]) == fan_after([insert, raise])
}

test "an increase has to name cells that its author could have seen" {
  expect_refusals(state_after([create_fan, "INSERT fan speed 50"]), [
    ("RAISE pump 1 0 0 1", "missing"),
    ("RAISE fan 0 0 0 1", "stale"),
    ("RAISE fan 3 0 0 1", "missing"),
    ("RAISE fan 1 0 2 1", "bad"),
    ("RAISE fan 2 0-3 0 1", "bad"),
    ("RAISE fan 2 1-0 0 1", "bad"),
    ("RAISE fan 2 -1 0 1", "bad"),
    ("RAISE fan 99999999999999999999 0 0 1", "bad"),
    ("RAISE fan 2 0-2 0 999950", "range"),
  ])
}

test "SMOOTH halves a spike, and leaves cells outside the selection alone" {
  var state = state_after([
    "CREATE fan 0,1,2,3,4 0,1,2 0,0,0,0,0/0,0,8,0,0/0,0,0,0,0",
    "SMOOTH fan 1 2-4 0-2",
  ])
  expect send(edit state, "SHOW")
    == "OK 2 1\nTABLE fan 0,1,2,3,4 0,1,2 0,0,0,0,0/0,0,4,1,0/0,0,0,0,0"
}

test "SMOOTH leaves an even slope alone, however its points are spaced" {
  plane = "0,1,10 0,7,8 0,2,20/7,9,27/8,10,28"
  var state = state_after(["CREATE fan {plane}", "SMOOTH fan 1 0-2 0-2"])
  expect send(edit state, "SHOW") == "OK 2 1\nTABLE fan {plane}"
}

test "SMOOTH rounds once, and a tie goes up whatever its sign" {
  (cells, middle) = each(
    ("0,0,0.004", "0.001"),  // The exact value is 0.0005.
    ("0,0,-0.004", "0"),
    ("0,0,-0.012", "-0.001"),
    ("0,0,0.011", "0.001"),  // It's 0.001375, but 0.0015 if the line's 0.0055 is rounded first.
  )
  var state = state_after(["CREATE s 0,1,2 0 {cells}", "SMOOTH s 1 1 0"])
  expect send(edit state, "LOOKUP s 1 0") == "OK {middle}"
}

test "SMOOTH doesn't overflow on the widest axes and the largest cells" {
  (points, low) = ("-1000000,0,1000000", "-1000000,-1000000,-1000000")
  var state = state_after([
    "CREATE s {points} {points} {low}/-1000000,1000000,-1000000/{low}",
    "SMOOTH s 1 0-2 0-2",
  ])
  expect send(edit state, "LOOKUP s 0 0") == "OK 0"
}

test "an older SMOOTH covers the points and the increases that its author hadn't seen" {
  expect fan_after([
    "INSERT fan temperature 70",
    "INSERT fan temperature 90",
    "RAISE fan 3 3 0 8",
    "SMOOTH fan 1 1-2 0",
  ]) == "60,70,80,90,100 0,100 0,20,42.25,76,100/0,10,20,40,60"
}

test "an edit of a dropped table isn't carried to a new one with its name" {
  state = state_after([create_fan, "INSERT fan speed 50", "DROP fan", create_fan])
  expect_refusals(state, [("RAISE fan 2 0 0 1", "stale"), ("SMOOTH fan 3 0 0", "stale")])
}

// ## Limits

test "an edit may reach a limit, but not pass it" {
  var state = state_after([
    create_fan,
    "LIMIT fan output 0 100",
    "LIMIT fan temperature_slope 0 3",
    "LIMIT fan speed_slope -0.5 0",
  ])
  expect send(edit state, "RAISE fan 4 0-2 0-1 0.001") == "ERR limit output at 100 0"
  expect send(edit state, "RAISE fan 4 0 0-1 -0.001") == "ERR limit output at 60 0"
  expect send(edit state, "RAISE fan 4 1 0 -0.001") == "ERR limit temperature_slope at 80 0"
  expect send(edit state, "RAISE fan 4 0 0-1 20.001") == "ERR limit temperature_slope at 60 100"
  expect send(edit state, "RAISE fan 4 2 1 -10.001") == "ERR limit speed_slope at 100 0"
  expect send(edit state, "RAISE fan 4 2 1 -10") == "OK 5"
  expect send(edit state, "RAISE fan 4 0 0-1 20") == "OK 6"
}

test "of two increases that only break a limit together, the second is refused" {
  var state = state_after([create_fan, "LIMIT fan output 0 110", "RAISE fan 2 2 0 6"])
  expect send(edit state, "RAISE fan 2 2 0 6") == "ERR limit output at 100 0"
}

test "smoothing and the rounding in an insertion can't break a limit either" {
  var state = state_after(["CREATE pump 0,2 0 0,1", "LIMIT pump temperature_slope 0 0.5"])
  expect send(edit state, "INSERT pump temperature 0.001") == "ERR limit temperature_slope at 0 0"
  expect send(edit state, "INSERT pump temperature 0.002") == "OK 3"

  state = state_after(["CREATE fan 0,1,2 0,1 0,8,8/0,8,8", "LIMIT fan speed_slope 0 0"])
  expect send(edit state, "SMOOTH fan 2 1 1") == "ERR limit speed_slope at 1 0"
}

test "a limit has to hold when it's declared, and can be replaced or removed" {
  var state = state_after([
    create_fan,
    "LIMIT fan output 0 100",
    "LIMIT fan speed_slope -1 1",
    "LIMIT fan output -5 120",
  ])
  expect_refusals(state, [
    ("LIMIT fan output 0 99", "limit"),
    ("LIMIT fan output 1 0", "bad"),
    ("LIMIT fan noise 0 1", "bad"),
    ("LIMIT pump output 0 1", "missing"),
    ("UNLIMIT fan temperature_slope", "missing"),
  ])
  expect send(edit state, "UNLIMIT fan speed_slope") == "OK 5"
  expect send(edit state, "SHOW").lines()[2..] == ["LIMIT fan output -5 120"]
}

// ## Relations

test "an edit to either table can't break a relation" {
  var state = state_after([create_fan, create_boost, "RELATE fan boost 5"])
  expect send(edit state, "RAISE fan 3 1 0 15.001") == "ERR relation fan boost at 80 0"
  expect send(edit state, "RAISE boost 3 1 0 -5.001") == "ERR relation fan boost at 100 0"
  expect send(edit state, "RAISE boost 3 1 0 -5") == "OK 4"
  expect send(edit state, "RELATE fan boost 6") == "ERR relation fan boost at 100 0"
  expect send(edit state, "SHOW").ends_with("\nRELATE fan boost 5")

  expect send(edit state, "UNRELATE fan boost") == "OK 5"
  expect send(edit state, "RAISE fan 3 1 0 50") == "OK 6"
}

test "a relation needs two tables, and keeps them from being dropped" {
  expect_refusals(state_after([create_fan, create_boost, "RELATE fan boost 0"]), [
    ("RELATE fan fan 0", "bad"),
    ("RELATE fan pump 0", "missing"),
    ("RELATE boost fan 0", "relation"),
    ("UNRELATE boost fan", "missing"),
    ("DROP fan", "used"),
    ("DROP boost", "used"),
    ("DROP pump", "missing"),
  ])
}

test "there are at most 64 relations" {
  var state = State.new()
  for i in 0..9 { _ = send(edit state, "CREATE t{i} 0 0 0") }
  for i in 0..81 { _ = send(edit state, "RELATE t{i / 9} t{i % 9} 0") }
  expect state.relations.size() == 64
  expect_refusals(state, [("RELATE t8 t1 0", "full")])
  expect send(edit state, "RELATE t0 t1 -1").starts_with("OK")
}

// ## ONCE

test "a command that's sent again with ONCE counts once, and each engineer has their own keys" {
  var state = state_after([create_fan, "ONCE k1 RAISE fan 1 0 0 5", "RAISE fan 1 0 0 1"])
  expect send(edit state, "ONCE k1  RAISE fan 1 0 0 5") == "OK 2"
  expect send(edit state, "ONCE k1 RAISE fan 1 0 0 5", "bob") == "OK 4"
  expect send(edit state, "LOOKUP fan 60 0") == "OK 11"
  expect_refusals(state, [
    ("ONCE k1 RAISE fan 1 0 0 6", "exists"),
    ("ONCE k2 SHOW", "bad"),
    ("ONCE K2 DROP fan", "bad"),
    ("ONCE k2", "args"),
    ("ONCE k2 ONCE k3 DROP fan", "args"),
  ])
}

test "ONCE refuses a read without using up its key, and a repeated DROP spares a new table" {
  var state = state_after([create_one_row_fan])
  expect send(edit state, "ONCE k TRY DROP") == "ERR args step 1 usage: DROP table"
  expect send(edit state, "ONCE k WATCH") == "ERR bad ONCE is for a command that writes"
  expect send(edit state, "ONCE k DROP fan") == "OK 2"
  expect send(edit state, create_one_row_fan) == "OK 3"
  expect send(edit state, "ONCE k DROP fan") == "OK 2"
  expect send(edit state, "LOOKUP fan 80 0") == "OK 40"
}

test "ONCE tells apart commands that differ only in their verb, or in where a word ends" {
  var state =
    state_after([create_fan, "PROPOSE 1", "ONCE k1 RAISE fan 1 0 0 11", "ONCE k2 DISCARD 2"])
  for line in ["ONCE k1 RAISE fan 1 0 01 1", "ONCE k2 APPROVE 2"] {
    expect send(edit state, line) == "ERR exists that key was used for another command"
  }
}

test "an engineer's last 1,000 keys are remembered, however busy the others are" {
  var state = state_after([create_fan, "ONCE first RAISE fan 1 0 0 5"])
  for i in 1..=1_001 { _ = send(edit state, "ONCE k{i} RAISE fan 1 0 0 1", "bob") }
  expect send(edit state, "ONCE first RAISE fan 1 0 0 5") == "OK 2"
  expect send(edit state, "ONCE k2 RAISE fan 1 0 0 1", "bob") == "OK 4"
  expect send(edit state, "ONCE k1 RAISE fan 1 0 0 1", "bob") == "OK 1004"
}

// ## Sets

test "a set keeps all the tables, limits and relations as they were when it was proposed" {
  var state =
    state_after([create_fan, create_boost, "LIMIT fan output 0 100", "RELATE fan boost 5"])
  tables = send(edit state, "SHOW").trim_prefix("OK 4 4")
  expect send(edit state, "PROPOSE 4") == "OK 5"
  for line in ["UNRELATE fan boost", "DROP boost", "RAISE fan 1 0 0 1"] {
    expect send(edit state, line).starts_with("OK")
  }

  expect send(edit state, "REVIEW 5") == "OK 5 4{tables}"
}

test "a proposal has to name a revision that has been made" {
  expect_refusals(state_after([create_fan]), [
    ("PROPOSE", "args"),
    ("ONCE k PROPOSE", "args"),
    ("PROPOSE 1 1", "args"),
    ("PROPOSE -1", "bad"),
    ("PROPOSE latest", "bad"),
    ("PROPOSE 2", "missing"),
  ])
}

test "every kind of edit makes a proposal stale, even its author's own that changes nothing" {
  var state = state_after([
    create_fan,
    create_boost,
    "CREATE spare 0 0 0",
    "LIMIT fan output 0 100",
    "RELATE fan boost 5",
  ])
  line = each(
    "CREATE pump 0 0 0",
    "DROP spare",
    "INSERT spare speed 1",
    "REMOVE fan speed 100",
    "RAISE fan 5 0 0 0",
    "SMOOTH spare 5 0 0",
    "LIMIT fan output 0 100",
    "UNLIMIT fan output",
    "RELATE fan boost 5",
    "UNRELATE fan boost",
  )
  expect send(edit state, "{each("", "ONCE k ")}{line}") == "OK 6"
  expect send(edit state, "PROPOSE 5") == "ERR stale edited at revision 6"
  expect send(edit state, "PROPOSE 6") == "OK 7"
}

test "the repeat of an edit doesn't make a proposal stale" {
  var state = state_after([create_fan, "ONCE k RAISE fan 1 0 0 1", "PROPOSE 2"])
  expect send(edit state, "ONCE k RAISE fan 1 0 0 1") == "OK 2"
  expect send(edit state, "PROPOSE 2") == "OK 4"
}

test "a proposal is refused as stale before it's refused for no tables or too many sets" {
  var state = state_after(["CREATE t 0 0 1", "DROP t"])
  expect send(edit state, "PROPOSE 1") == "ERR stale edited at revision 2"
  expect send(edit state, "PROPOSE 2") == "ERR missing there are no tables"

  state = state_after([create_fan])
  for id in 2..=101 { expect send(edit state, "PROPOSE 1") == "OK {id}" }
  expect send(edit state, "PROPOSE 0") == "ERR stale edited at revision 1"
}

test "a set is approved once, by someone other than its proposer" {
  var state = state_after([create_fan, "PROPOSE 1"])
  expect_refusals(state, [
    ("APPROVE 2", "denied"),
    ("APPROVE 1", "missing"),
    ("REVIEW 1", "missing"),
  ])
  expect send(edit state, "APPROVE 2", "bob") == "OK 3"
  expect send(edit state, "APPROVE 2", "cy") == "ERR exists bob has approved set 2"
  expect send(edit state, "SHOW").ends_with("\nSET 2 ann\nAPPROVED 2 bob")
}

test "a set can't be empty, and discarding one makes room for another" {
  expect_refusals(State.new(), [("PROPOSE 0", "missing")])

  var state = state_after([create_fan])
  for id in 2..=101 { expect send(edit state, "PROPOSE 1") == "OK {id}" }
  expect_refusals(state, [("PROPOSE 1", "full")])
  expect send(edit state, "DISCARD 7") == "OK 102"
  expect_refusals(state, [("DISCARD 7", "missing"), ("REVIEW 7", "missing")])
  expect send(edit state, "PROPOSE 1") == "OK 103"
}

test "a bench is only switched to an approved set, which then can't be discarded" {
  var state = state_after([create_fan, "PROPOSE 1"])
  expect_refusals(state, [("SWITCH 2 rig1", "unapproved"), ("SWITCH 1 rig1", "missing")])
  expect send(edit state, "APPROVE 2", "bob") == "OK 3"
  expect send(edit state, "SWITCH 2 rig2,rig1") == "OK 4"
  expect_refusals(state, [("DISCARD 2", "used"), ("SWITCH 2 rig1,", "bad")])
  expect send(edit state, "SHOW").ends_with("\nSWITCH 2 rig1\nSWITCH 2 rig2")
}

// ## Batches

test "a step counts its batch's earlier points, but not a colleague's or another table's" {
  steps = "CREATE pump 0 0 0 ; INSERT pump temperature 55 ; INSERT fan temperature 70"
  expect fan_after([
    "INSERT fan temperature 65",
    "BATCH {steps} ; INSERT fan speed 50 ; RAISE fan 1 1 1 8 ; INSERT fan temperature 50",
  ]) == "50,60,65,70,80,100 0,50,100 0,0,10,20,40,100/0,0,11.5,23,30,80/0,0,5,10,20,60"
}

test "a later edit counts all of a batch's points or none, by the revision that it names" {
  batch = "BATCH INSERT fan temperature 70 ; INSERT fan temperature 65"
  expect fan_after([batch, "RAISE fan 2 1 0 8"])
    == "60,65,70,80,100 0,100 0,18,20,40,100/0,5,10,20,60"
  expect fan_after([batch, "RAISE fan 1 1 0 8"])
    == "60,65,70,80,100 0,100 0,12,24,48,100/0,5,10,20,60"
}

test "a table that a batch creates again has none of the old one's points or limits" {
  steps = "INSERT fan temperature 5 ; DROP fan ; CREATE fan 10,30 0 0,0 ; INSERT fan temperature 20"
  expect fan_after(["LIMIT fan output 0 100", "BATCH {steps} ; RAISE fan {each(0..3)} 1 0 500"])
    == "10,20,30 0 0,500,0"
}

test "a table that a batch creates again is new, even with the same axes" {
  state = state_after([create_fan, "BATCH DROP fan ; {create_fan}"])
  expect_refusals(state, [("RAISE fan 1 0 0 1", "stale")])
}

test "a limit or a relation may be broken between steps, if it's mended, replaced or removed" {
  var state =
    state_after([create_fan, create_boost, "LIMIT boost output 0 110", "RELATE fan boost 5"])
  steps = each(
    "RAISE boost 4 1 0 1 ; RAISE boost 4 1 0 -1",
    "RAISE boost 4 1 0 1 ; LIMIT boost output 0 111",
    "RAISE boost 4 1 0 1 ; UNLIMIT boost output",
    "RAISE boost 4 1 0 1 ; UNRELATE fan boost ; DROP boost",
    "LIMIT fan output 0 99 ; RAISE fan 4 2 0 -1",
    "RELATE fan boost 11 ; RAISE fan 4 0-2 0-1 -1",
    "RELATE boost fan 0 ; UNRELATE boost fan",
    "RAISE fan 4 2 0 6 ; RELATE fan boost 4",
  )
  expect send(edit state, "BATCH {steps}") == "OK 5"
}

test "a batch or its preview gets the first refusal that applies" {
  var state =
    state_after([create_fan, create_boost, "LIMIT fan output 0 100", "RELATE fan boost 5"])
  verb = each("BATCH", "TRY")
  not_a_step = "a step edits a table, a limit or a relation"
  cases: List<(Text, Text)> = [
    ("; ".repeat(64), "full a batch has at most 64 steps"),
    ("; ".repeat(63), "bad step 1 {not_a_step}"),
    ("DROP pump ; PROPOSE", "bad step 2 {not_a_step}"),
    ("DROP pump ; SHOW ; DROP", "bad step 2 {not_a_step}"),
    ("BATCH DROP fan", "bad step 1 {not_a_step}"),
    ("ONCE k DROP fan", "bad step 1 {not_a_step}"),
    ("DROP fan; DROP boost", "args step 1 usage: DROP table"),
    ("DROP pump ; INSERT fan load 5", "bad step 2 the axes are temperature and speed"),
    ("RAISE fan 4 2 0 9 ; DROP boost", "used step 2 fan is related to boost"),
    ("CREATE t 0 0 0 ; RELATE t fan 0 ; DROP t", "used step 3 t is related to fan"),
    ("RELATE t fan 0 ; CREATE t 0 0 0", "missing step 1 there's no table t"),
    ("RELATE fan t 0 ; UNRELATE fan t", "missing step 1 there's no table t"),
    ("CREATE t 0 0 0 ; DROP t ; RAISE t 4 0 0 1", "missing step 3 there's no table t"),
    ("CREATE t 0 0 0 ; RAISE t 5 0 0 1", "missing step 2 there's no revision 5 yet"),
    ("INSERT fan speed 5 ; INSERT fan speed 5", "exists step 2 the axis has that point already"),
    ("INSERT fan speed 5 ; SMOOTH fan 0 0 0", "stale step 2 fan was created after revision 0"),
    (
      "INSERT fan speed 5 ; SMOOTH fan 4 0 3",
      "bad step 2 the table had no such cells at revision 4",
    ),
    ("RELATE fan boost 99 ; RAISE fan 4 2 0 1", "limit fan output at 100 0"),
    ("LIMIT boost output 0 99 ; CREATE t 0 0 0", "limit boost output at 100 0"),
    ("RELATE fan boost 99 ; CREATE t 0 0 0", "relation fan boost at 60 0"),
  ]
  for (steps, refusal) in cases { expect send(edit state, "{verb} {steps}") == "ERR {refusal}" }
}

test "there has to be room for a table or a relation at each step" {
  tables = List.filled_by(64, i => "CREATE t{i} 0 0 0").join(" ; ")
  ring = List.filled_by(64, i => "RELATE t{i} t{(i + 1) % 64} 0").join(" ; ")
  var state = state_after(["BATCH {tables}", "BATCH {ring}"])
  (addition, removal) = each(
    ("CREATE fan 0 0 0", "UNRELATE t0 t1 ; UNRELATE t1 t2 ; DROP t1"),
    ("RELATE t1 t0 0", "UNRELATE t0 t1"),
  )
  expect send(edit state, "BATCH {addition} ; {removal}").starts_with("ERR full step 1 ")
  expect send(edit state, "BATCH {removal} ; {addition}") == "OK 3"
}

test "TRY shows what a SMOOTH would do, and isn't an edit" {
  var state = state_after(["CREATE fan 0,1,2 0 0,8,0"])
  expect send(edit state, "TRY SMOOTH fan 1 0-2 0 ; SMOOTH fan 1 0 0")
    == "OK 1 2\nCELLS fan 1 0 6\nUNCHANGED fan"
  expect send(edit state, "SHOW") == "OK 1 1\nTABLE fan 0,1,2 0 0,8,0"
  expect send(edit state, "PROPOSE 1") == "OK 2"
  expect_refusals(state, [("TRY", "args"), ("ONCE k TRY DROP fan", "bad")])
}

// ## Removing points

test "REMOVE takes a point from the middle or an end of either axis" {
  expect fan_after(["REMOVE fan temperature 60"]) == "80,100 0,100 40,100/20,60"
  expect fan_after(["REMOVE fan temperature 80"]) == "60,100 0,100 0,100/0,60"
  expect fan_after(["REMOVE fan temperature 100", "REMOVE fan speed 100"]) == "60,80 0 0,40"
}

test "REMOVE needs a point that's on that axis, and isn't its only one" {
  expect_refusals(state_after([create_boost]), [
    ("REMOVE boost speed 0", "bad"),
    ("REMOVE boost speed 60", "missing"),
    ("REMOVE boost temperature 60.001", "missing"),
    ("REMOVE boost temperature 60.0001", "bad"),
    ("REMOVE Boost temperature 60", "bad"),
    ("REMOVE boost temperature 60 100", "args"),
  ])
}

test "REMOVE frees a place on a full axis, for a new point or the same one" {
  points = List.filled_by(64, i => "{i}").join(",")
  state = state_after([
    "CREATE wide {points} 0 {points}",
    "REMOVE wide temperature 7",
    "INSERT wide temperature {each(7, 64)}",
  ])
  expect_refusals(state, [("INSERT wide temperature 65", "full")])
}

test "a removal from either table can't break a relation, unless its batch mends it" {
  var state =
    state_after(["CREATE off 0,1,2 0 0,9,0", "CREATE on 0,1,2 0 5,14,5", "RELATE off on 5"])
  expect send(edit state, "REMOVE on temperature 1") == "ERR relation off on at 1 0"
  expect send(edit state, "{each("", "BATCH ", "TRY ")}REMOVE off temperature 0")
    == "ERR relation off on at 0 0"
  expect send(edit state, "BATCH REMOVE on temperature 1 ; REMOVE off temperature 1") == "OK 4"
}

test "a table keeps its limits when a point is removed" {
  var state = state_after([create_fan, "LIMIT fan output 0 100", "REMOVE fan temperature 80"])
  expect send(edit state, "RAISE fan 3 1 0 1") == "ERR limit output at 100 0"
}

test "a step doesn't count a point that its batch removed, but does count one that a colleague did" {
  expect fan_after([
    "INSERT fan temperature 90",
    "REMOVE fan temperature 60",
    "BATCH REMOVE fan temperature 80 ; REMOVE fan speed 0 ; RAISE fan 2 2 0 8",
  ]) == "90,100 100 40,68"
}

test "a batch may insert a point that a colleague removed, or remove one that they inserted" {
  expect fan_after([
    "REMOVE fan temperature 80",
    "BATCH INSERT fan temperature 80 ; RAISE fan 1 1 0 8",
  ]) == "60,80,100 0,100 0,58,100/0,30,60"
  expect fan_after([
    "INSERT fan temperature 70",
    "BATCH REMOVE fan temperature 70 ; RAISE fan 1 1 0 8",
  ]) == "60,80,100 0,100 0,48,100/0,20,60"
}

test "a step is stale if its batch would empty or overfill an axis of the revision that it names" {
  points = List.filled_by(64, i => "{i}").join(",")
  var state = state_after([
    "CREATE wide {points} 0 {points}",
    "BATCH REMOVE wide temperature 7 ; INSERT wide speed 1",
  ])
  step = each("INSERT wide temperature 64", "REMOVE wide speed 0")
  expect send(edit state, "{each("BATCH", "TRY")} {step} ; RAISE wide 1 0 0 1")
    == "ERR stale step 2 the earlier steps don't fit the axes of revision 1"
  expect send(edit state, "BATCH {step} ; RAISE wide 2 0 0 1") == "OK 3"
}

test "an older increase that still fits gives the same table as if it had come before a removal" {
  (raise, remove) = each(
    ("RAISE fan 1 2 0 8", "REMOVE fan temperature 60"),
    ("RAISE fan 1 0 1 8", "REMOVE fan temperature 100"),
    ("RAISE fan 1 0-2 0 8", "REMOVE fan temperature 80"),
    ("RAISE fan 1 1-2 0 8", "REMOVE fan temperature 100"),
    ("RAISE fan 1 1 0-1 8", "REMOVE fan speed 0"),
  )
  expect fan_after([remove, raise]) == fan_after([raise, remove])
}

test "an older edit is refused if a removal keeps it from landing in full" {
  (point, cells) = each(
    ("temperature 80", "1 0"),
    ("temperature 80", "0-1 0"),
    ("temperature 80", "1-2 0"),
    ("temperature 100", "2 0"),
    ("speed 0", "0-2 0"),
  )
  var state = state_after([create_fan, "REMOVE fan {point}"])
  step = each("RAISE fan 1 {cells} 8", "SMOOTH fan 1 {cells}")
  detail = "a selected point was removed after revision 1"
  expect send(edit state, step) == "ERR stale {detail}"
  for verb in ["BATCH", "TRY"] {
    expect send(edit state, "{verb} {step}") == "ERR stale step 1 {detail}"
  }
}

test "an older edit lands on a point that was removed and inserted again" {
  expect fan_after(["REMOVE fan temperature 80", "INSERT fan temperature 80", "RAISE fan 1 1 0 8"])
    == "60,80,100 0,100 0,58,100/0,30,60"
}

test "an older SMOOTH blends with the neighbours that are left" {
  var state =
    state_after(["CREATE s 0,1,2,3 0 0,8,8,0", "REMOVE s temperature 1", "SMOOTH s 1 0-2 0"])
  expect send(edit state, "SHOW") == "OK 3 1\nTABLE s 0,2,3 0 0,6,0"
}

const neighbour_is_gone = "a point next to the selection was removed after revision 1"

test "an older edit is refused when a colleague removes or moves the point next to it" {
  var state = state_after([create_one_row_fan, "REMOVE fan temperature 100"])
  expect send(edit state, "RAISE fan 1 1 0 -30") == "ERR stale {neighbour_is_gone}"

  expect send(edit state, "INSERT fan temperature 95") == "OK 3"
  for line in ["RAISE fan 1 1 0 10", "SMOOTH fan 1 1 0"] {
    expect send(edit state, line) == "ERR stale {neighbour_is_gone}"
  }

  for verb in ["TRY", "BATCH"] {
    expect send(edit state, "{verb} RAISE fan 1 0 0 4 ; RAISE fan 1 1 0 10")
      == "ERR stale step 2 {neighbour_is_gone}"
  }

  expect send(edit state, "RAISE fan 1 0 0 4") == "OK 4"
  expect send(edit state, "RAISE fan 3 1-2 0 10") == "OK 5"
  expect send(edit state, "SHOW") == "OK 5 1\nTABLE fan 60,80,95 0 4,50,50"
}

test "an older edit is accepted once the point next to it is back, with the shares that it had" {
  var state =
    state_after([create_one_row_fan, "REMOVE fan temperature 80", "INSERT fan temperature 70"])
  expect send(edit state, "RAISE fan 1 0 0 10") == "ERR stale {neighbour_is_gone}"
  expect send(edit state, "INSERT fan temperature 80") == "OK 4"
  expect send(edit state, "RAISE fan 1 0 0 10") == "OK 5"
  expect send(edit state, "SHOW") == "OK 5 1\nTABLE fan 60,70,80,100 0 10,30,50,100"
}

test "a batch may remove the point next to its own selection" {
  var state = state_after([
    "CREATE fan 60 0,50,100,150 0/20/40/60",
    "BATCH REMOVE fan speed 50 ; RAISE fan 1 0 1 10",
  ])
  expect send(edit state, "RAISE fan 1 0 2 10") == "ERR stale {neighbour_is_gone}"
  expect send(edit state, "RAISE fan 1 0 3 10") == "OK 3"
  expect send(edit state, "SHOW") == "OK 3 1\nTABLE fan 60 0,100,150 0/50/70"
}

test "an older edit needs the next point on both sides of both axes" {
  (point, cells) = each(
    ("temperature 60", "1 0"),
    ("temperature 80", "2 1"),
    ("temperature 100", "0-1 0"),
    ("speed 0", "1 1"),
    ("speed 100", "0-2 0"),
  )
  var state = state_after([create_fan, "REMOVE fan {point}"])
  step = each("RAISE fan 1 {cells} 8", "SMOOTH fan 1 {cells}")
  expect send(edit state, step) == "ERR stale {neighbour_is_gone}"
}

test "with one point left, an older edit is refused for its own point first, or lands on what's left" {
  var state = state_after([
    create_one_row_fan,
    "BATCH REMOVE fan temperature 80 ; REMOVE fan temperature 100",
  ])
  expect send(edit state, "RAISE fan 1 1 0 5")
    == "ERR stale a selected point was removed after revision 1"
  expect send(edit state, "RAISE fan 1 3 0 5")
    == "ERR bad the table had no such cells at revision 1"
  expect send(edit state, "RAISE fan 1 0-2 0 5") == "OK 3"
  expect send(edit state, "SHOW") == "OK 3 1\nTABLE fan 60 0 5"
}

// ## Past axes

// Each round changes the fan's axes twice, and leaves them as they began.
fn insert_and_remove_point(edit state: State, rounds: Int) {
  for _ in 0..rounds {
    for verb in ["INSERT", "REMOVE"] { expect_accepted(edit state, "{verb} fan temperature 70") }
  }
}

test "an edit is only stale for its age after more than 1,000 changes, not counting its own batch" {
  var state = state_after([create_fan])
  insert_and_remove_point(edit state, rounds: 500)
  steps = "INSERT fan speed 50 ; RAISE fan 1 0 1 8"
  expect send(edit state, "TRY {steps}")
    == "OK 1001 2\nPOINT fan speed 1 50 0,30,80\nCELLS fan 0 1 8"
  expect send(edit state, "BATCH {steps}") == "OK 1002"

  for line in ["RAISE fan 1 0 0 1", "SMOOTH fan 1 0 0"] {
    expect send(edit state, line) == "ERR stale the axes have changed too often after revision 1"
  }

  expect send(edit state, "RAISE fan 2 3 0 1") == "OK 1003"
}

test "an edit is stale for its age once its axes are forgotten, until its table is created again" {
  var state = state_after([create_one_row_fan])
  insert_and_remove_point(edit state, rounds: 501)
  expect send(edit state, "TRY RAISE fan 2 0 0 5")
    == "ERR stale step 1 the axes have changed too often after revision 2"
  expect send(edit state, "TRY RAISE fan 3 0 0 5") == "OK 1003 1\nCELLS fan 0 0 5"

  expect send(edit state, "DROP fan") == "OK 1004"
  expect send(edit state, create_one_row_fan) == "OK 1005"
  expect send(edit state, "RAISE fan 3 0 0 5") == "ERR stale fan was created after revision 3"
}

test "a preview of a DROP needs no memory set aside" {
  expect queries.preview_memory(state_after([create_fan]), [:drop("fan")]) == 0
}
