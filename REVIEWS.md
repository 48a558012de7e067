# Reviews

Bugs 1 to 6 below have been fixed. The owner has decided the gaps, and NOTES.md has today's rules.

## 2027-01-08, at 6f56bcb (after REMOVE)

### Bugs, worst first

**1. After a removal, a point that's inserted beside an older increase gets the wrong share.** Bob
moves a point while Ann's increase is on its way:

    ann> CREATE fan 60,80,100 0 0,40,100     OK 1
    bob> REMOVE fan temperature 100          OK 2
    bob> INSERT fan temperature 95           OK 3
    ann> RAISE fan 1 1 0 10                  OK 4

- Right: `TABLE fan 60,80,95 0 0,50,50`. NOTES.md says that such a point "gets the share that it would
  have had if the increase had come first, to within rounding", and that's what SHOW lists if the RAISE
  is sent before Bob's two lines.
- Seen: `TABLE fan 60,80,95 0 0,50,42.5`, with no warning. The fan now slows down as the engine gets
  hotter, which neither of them asked for.
- It happens inside an axis too. On the same new table, `REMOVE fan temperature 80`,
  `INSERT fan temperature 85` and `RAISE fan 1 0 0 10` leave `10,62.5,100`. With the RAISE first, they
  leave `10,66.25,100`.

**2. A table whose old axes have filled the memory can't be dropped.** Create `fan` with 63
temperatures and one speed. Repeat `INSERT fan speed N` and `REMOVE fan speed N` until one gets
`ERR down`, and then send `DROP fan`. With 20 connections, each with its own N, that took 110,000 edits
under `STET_MEMORY=64M`, and 1.9 million (3 minutes) under the 1 GB that README.md recommends.

- Right: `OK revision`. The DROP is valid and only removes data, and it's the one way that README.md and
  NOTES.md give to free old axes. A write that can't be saved should at least get `ERR down`.
- Seen: the connection is reset with no reply, each time, and again after a restart. The same goes for
  `TRY DROP fan`, and `BATCH DROP fan` gets `ERR down`. Nothing is lost. The DROP works after a restart
  with half as much memory again, though the larger one takes 4.5 s, where README.md says that the
  slowest edit takes about 0.15 s.

**3. When memory is full, PROPOSE can reset the connection.** Under `STET_MEMORY=128M`, create 64
tables of 64 by 64 cells, and repeat `PROPOSE 64`.

- Right: `ERR down` once there's no room, as NOTES.md says of any write that adds data.
- Seen: after about 40 sets, the connection is reset with no reply, so the proposer can't tell why, or
  whether the set was saved. It also happened under 64M, but not under 256M.

### Gaps for the owner to decide
Each of these was seen, and none breaks a written rule.
- **Should REMOVE be able to get around a slope limit?** On `fan 60,80,100 0 0,40,100` with
  `LIMIT fan temperature_slope 1 5`, removing 100 and then 80 both get OK. The fan is then at 0 at every
  temperature, while SHOW still lists a limit that says it must rise. Slopes only bind between points.
  The limit then refuses `INSERT fan temperature 100`.
- **Should an older RAISE be stale if a point next to its selection was removed?** On
  `fan 60,80,100 0 50,50,50`, remove 100, and then send `RAISE fan 1 1 0 -30`. Its author left 100 degrees
  out, but the output there falls from 50 to 20. An older RAISE of the removed point itself is refused,
  which is NOTES.md's first open question.
- **Should old axes have a bound?** This is NOTES.md's second open question, and bug 2 shows its cost.
- **Should a revision from before a restore be refused?** Ann saw her own increase at revision 2. After
  a restore to revision 1 and a REMOVE by Bob, her `PROPOSE 2` froze a table that she had never seen,
  and her `WATCH 2` never brought his change. README.md warns of it, but the server doesn't.
- **Should ONCE refuse a key that it has forgotten?** After 1,000 other keys of the same engineer, a
  repeated `ONCE k RAISE …` gets OK, and counts a second time.

### Tried, with nothing found
- 60,000 random edits and batches, with older revisions, removals, limits and relations, against a new
  model in exact fractions. The reasons for refusals, the tables, TRY and a watcher's mirror all agreed,
  through 43 kills and restarts, each followed by a repeat under ONCE. The model works out a share on
  its author's axes, as the server does, so it couldn't see bug 1.
- The largest data under 1 GB, with 100 TRYs or 200 SHOWs at once, and a restart. Bursts of up to
  500,000 requests from a client that then closes its sending side. A switch while a bench is flooded
  with input.
- Odd numbers, huge revisions and indexes, empty steps, CR LF, and a last line with no newline.
- A stranger, a token of the wrong kind, and a bench that tries to edit.
- Data files that were cut short, a data folder behind a link, and two servers on one folder.

## 2027-01-08, at dc6404d (a second look at the same code)

This looked where the review above didn't. Its three bugs are still open, so these are numbered from 4.
All three below were seen with 64 tables of 64 by 64 cells, whose numbers are as long as `-800000.125`.

### Bugs, worst first

**4. README.md's way to roll back when memory is full gets OK, but leaves the bench on the bad set.**
Under `STET_MEMORY=256M`, create the tables, and approve a good set (65) and a bad one (68). Switch a
simulated bench to 68, and leave it connected. Repeat `PROPOSE 67` until it gets `ERR down`, which took
82 more sets. Then do as README.md says, and "DISCARD sets that no bench has until it's accepted":

    SWITCH 65 rig0     ERR down nothing was saved
    DISCARD 152        OK 153
    SWITCH 65 rig0     OK 154

- Right: the bench gets set 65, since README.md gives this as the way to recover, "even for a rollback".
  NOTES.md allows that a set may be too large to send, but then the recovery hasn't worked.
- Seen: the bench still printed set 68's outputs three minutes later, and kept timing out and
  reconnecting. The engineer saw only OK, and the warnings were in the logs. The set arrived after 8
  DISCARDs in all. It was the same under 128M.
- It happens under the recommended 1 GB too, once 100 sets and old axes have filled it (2.4 million
  INSERTs and REMOVEs, with bug 2's table as one of the 64). There the first SWITCH got OK, and the
  bench stayed on the bad set until three sets had been discarded.

**5. A client that closes its sending side can lose its whole burst while others are reading.** Under
`STET_MEMORY=1G`, create the tables and nothing else. Have 30 connections each send `SHOW` and
`RAISE t1 64 0 0 1` at the same time, close their sending side as `nc -N` does, and read straight away.

- Right: 30 listings and 30 increases. NOTES.md says that "a client may close its sending side and still
  get them all", and that a listing waits 30 seconds for memory before `ERR full`. The same clients all
  get their replies in half a second if they keep their sending side open.
- Seen: three got `ERR full the server has no room for this connection` at once, and their RAISEs never
  ran. With 100 sets and a full feed, which README.md says fit in 1 GB, it was 5 of 15 clients.

**6. A bench or a watcher that there's no memory for is reset, and isn't told why.** At the end of
bug 4's three lines, sign in as that bench, or send `WATCH` on a new connection.

- Right: `ERR full` after 30 seconds, as NOTES.md says of listings and sets. SHOW and REVIEW do get it.
- Seen: the `OK`, 30 seconds of silence, and then a reset. That was under 128M, 256M and 1 GB.

### Gaps for the owner to decide
Each of these was seen.
- **Should a bench keep a set that a restore has erased?** A bench ran set 3, with `fan=99`. The server
  was restored to before the bench's first SWITCH, and a new set 3 was proposed, with `fan=5`. The bench
  reconnected, and went on printing `set 3: fan=99`, while `REVIEW 3` listed 5 and SHOW listed no bench.
  README.md's advice on restores doesn't mention benches.
- **Should engineers be able to see which set a bench has been sent?** SHOW only has the saved switch,
  which is why bug 4 and the gap above would go unnoticed.
- **What share does a point get if it was removed and inserted again?** On `fan 60,80,100 0 0,40,100`,
  remove 80, insert 80, and send `RAISE fan 1 0 0 10`. That leaves `10,50,100`, but with the RAISE first
  it's `10,55,100`. NOTES.md's "counts as the same one" gives the first, and its rule for shares gives
  the second. Settle this along with bug 1.
- **May a reader be cut off for pausing a few seconds?** NOTES.md gives stuck output a minute, but the
  listener allows 2 seconds when memory is short. With the largest data under 1 GB, 30 clients sent SHOW
  and waited 5 seconds to read, and 17 were reset partway through the listing.
- **Should a rollback wait behind edits?** With 300 connections each sending one RAISE of a large table
  that has 63 relations, a SWITCH took 32 seconds. LOOKUP and the heartbeat weren't held up.

### Tried, with nothing found
- Data saved by real builds from before PROPOSE named a revision, before BATCH and before REMOVE, after
  a kill and after a clean stop. Tables, sets, benches, ONCE, old axes and the feed all carried over.
- A data folder that was removed, moved or swapped while in use, which stopped the writes. One that was
  overwritten in place went on giving OK, and was refused as damaged at the next start. About 340
  flipped bits and missing files, each of which gave the right data or exit code 4.
- A limit on file size that was reached and then lifted. A repeated ONCE got its first revision while
  the disk or the memory was full.
- SIGTERM, SIGINT and a handover by `STET_TAKE_OVER`, each amid 20 connections' bursts. Exactly the
  confirmed increases were saved.
- The simulated bench: 700,000 readings through 4,000 switches and 8 kills of the server, with no mixed
  set. Tabs, CR LF, a byte order mark, 500,000 lines, and one bench piped into another. One SWITCH of 500
  benches to the largest set under 1 GB, which all had it within 10 seconds.
- An increase sent before and after a colleague's changes, with no model: 2,000 runs of up to 60
  insertions, which differed by at most 0.003, and 1,400 single removals, which agreed or were stale.
- Half a line from a watcher, the 30-second limit on a line and the heartbeat on a real clock. Lines of
  exactly 64 KB. Tokens in JSON, empty settings, and one engineer approving with a second token.
