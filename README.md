# Joint Calibration Tables

This is a TCP server where engineers tune shared lookup tables together. A table gives an output, such
as a cooling fan's duty, for each temperature and speed. The server carries an edit that was made on
older axes to the current ones, and refuses any that would break a declared limit. Editors mirror every
change, and test benches are switched to complete, approved sets of tables. The same program is also a
simulated bench.

Start with [Running it](#running-it). After that come [the protocol](#the-protocol),
[operating a server](#operating-a-server), [what's proved](#whats-proved-and-whats-only-tested) and
[where things are](#where-things-are). NOTES.md has the rules that must always hold, and the finer points.

## Running it
Build the program, give each engineer and bench a token, and start the server:

    stet build
    export ENGINEERS=ann:ann-0123456789abcdef,bob:bob-0123456789abcdef
    export BENCHES=rig1:rig1-0123456789abcdef
    tmp/main serve --listen 127.0.0.1:7000 --data data

From another terminal, connect with any line client, such as `nc 127.0.0.1 7000`. The examples on this
page follow one another, on a new server. Here `>` marks what Ann sends:

    > ENGINEER ann-0123456789abcdef
    OK ann
    > CREATE fan 60,80,100 0,100 0,40,100/0,20,60
    OK 1
    > LIMIT fan output 0 100
    OK 2
    > INSERT fan temperature 70
    OK 3
    > RAISE fan 1 1 0-1 10
    OK 4
    > SHOW
    OK 4 2
    TABLE fan 60,70,80,100 0,100 0,25,50,100/0,15,30,60
    LIMIT fan output 0 100
    > RAISE fan 4 3 0 1
    ERR limit output at 100 0
    > PROPOSE 4
    OK 5

Her first RAISE names column 1 as it was at revision 1, so it lands on 80 degrees, and the newer
point at 70 gets half of it. Then Bob connects, approves her set, and switches a bench to it:

    > ENGINEER bob-0123456789abcdef
    OK bob
    > APPROVE 5
    OK 6
    > SWITCH 5 rig1
    OK 7

The simulated bench reads a temperature and a speed from each line, and prints every table's output:

    $ echo 90 25 | BENCH_TOKEN=rig1-0123456789abcdef tmp/main bench --server 127.0.0.1:7000
    set 5: fan=67.5

## The protocol
A request is a line of words, and the first is `ENGINEER token` or `BENCH token`. The reply is `OK …`
or `ERR reason detail` (src/rejection.stet lists the reasons). A refused request changes nothing, and
one that isn't a command closes the connection. Each accepted write makes the next *revision*, and
gets `OK revision` once it's on disk. If it can't be saved, it gets `ERR down`, or `ERR unsure` if it
may have been.

A number has up to three decimals, and is within 1,000,000 of 0. Lists have commas, and rows have
slashes between them. There's a row for each speed, and a column for each temperature. Outputs are
interpolated bilinearly, and are flat beyond the ends of an axis. Names are 1 to 32 of `a-z0-9-_`.

| Request | What it does |
|-|-|
| `CREATE table temperatures speeds rows`, `DROP table` | Adds or removes a table. |
| `RAISE table revision columns rows amount` | Adds an amount, which may be negative. Columns and rows are `2` or `2-5`, counted from 0 as they were at that revision. |
| `SMOOTH table revision columns rows` | Moves each cell toward the straight lines between its neighbours. |
| `INSERT table axis point` | Adds a `temperature` or a `speed`, with interpolated cells. |
| `REMOVE table axis point` | Takes that point off, with its column or row. One that isn't on the axis gets `ERR missing`, and an axis's only point gets `ERR bad`. Like any edit, it's refused if it would break a relation. |
| `LIMIT table kind least most`, `UNLIMIT table kind` | Bounds the `output`, the `temperature_slope` or the `speed_slope`. A slope is output per unit of the axis. |
| `RELATE lower upper gap`, `UNRELATE lower upper` | Keeps `lower + gap <= upper` at every temperature and speed. |
| `BATCH step ; step ; …` | Makes up to 64 of the edits above in one revision, or none of them. |
| `TRY step ; step ; …` | Previews a batch, and changes nothing. Replies `OK revision n`, with the present revision, and then the n facts that the batch would bring. Or else it gets the batch's refusal. |
| `PROPOSE revision` | Freezes the tables that you checked at that revision as a set, which is named by its own new revision. |
| `APPROVE set`, `DISCARD set` | Approves a colleague's set, or removes one that no bench has. |
| `SWITCH set benches` | Moves the benches to an approved set, in one change. |
| `ONCE key command` | Runs a write that's safe to send again. A repeat gets the first one's revision. |
| `LOOKUP table temperature speed` | Replies `OK output`. |
| `SHOW`, `REVIEW set` | Replies `OK revision n`, and then n facts about the present or the set. |
| `WATCH`, `WATCH revision` | Turns on the feed, from a snapshot or from after that revision. |

### Older edits
An older RAISE or SMOOTH is carried across removals too, if it can still land in full, and nowhere
else. It gets `ERR stale` in these cases, and then you should look at the table and select again:
- A point next to its selection is gone, on either side of either axis. "Next to" goes by the points
  that its columns and rows count.
- The first or last point that it selected on an axis is gone, and the axis still has a point beyond
  that end.
- More than 1,000 revisions after the one that it names have changed its table's axes. Its own batch
  doesn't count, and nor does one that left the axes as they were.
- Its table was created after that revision, unless an earlier step of its own batch created it. A table
  that's dropped and created again is a new one.

Other removals don't stop it, and a point that was inserted again counts as the same one.

### Slope limits
A slope limit only binds between neighbouring points, so **REMOVE can leave it nothing to bind.** On an
axis with one point left, the output is flat, even if SHOW still lists a limit that says it must rise.
That limit then refuses a plain INSERT on that axis, so insert and raise the point in one batch.

### Batches
A batch is one line, of up to 64 KB like any other. Its steps run in order, and limits and
relations are judged only on the end result, by those that are declared at the end. So two tables that
are held exactly 5 apart can be raised together:

    > BATCH CREATE off 60,90 0 0,80 ; CREATE on 60,90 0 5,85 ; RELATE off on 5 ; RELATE on off -5
    OK 8
    > RAISE on 8 0-1 0 2
    ERR relation on off at 60 0
    > TRY RAISE on 8 0-1 0 2 ; RAISE off 8 0-1 0 2
    OK 8 2
    CELLS on 0 0 7,87
    CELLS off 0 0 2,82
    > BATCH RAISE on 8 0-1 0 2 ; RAISE off 8 0-1 0 2
    OK 9

A step's columns and rows count the points that its table had at the named revision, and those that
earlier steps inserted, less those that earlier steps removed. If that ever leaves an axis with no
points or more than 64, the step is `stale`. If an earlier step created the table, they count all its
points, and any past revision may be named. A refused batch gets the first of these that applies:
1. `ERR args` for no steps, or `ERR full` for more than 64.
2. `ERR reason step N detail` for the first step that can't be read, counting from 1.
3. The same for the first step that can't run.
4. `ERR limit table kind at temperature speed`.
5. `ERR relation lower upper at temperature speed`.

### Proposals
A proposal should name a revision from SHOW or the feed, since the OK to your own edit doesn't
show what colleagues did before it. If there has been an edit after that revision, the reply is
`ERR stale edited at revision N`, with the latest edit's. An *edit* is any accepted write but PROPOSE,
APPROVE, SWITCH and DISCARD, whoever sent it, even if it changed nothing or was later reversed. A
revision that's still to come gets `ERR missing`.

### The feed
The feed comes between replies. `SNAPSHOT revision n` is followed by n facts, which replace all
that the editor has. Then each revision brings `CHANGE revision author fact`. The facts are:

    TABLE table temperatures speeds rows      DROP table  (its limits go too)
    CELLS table first-column first-row rows   UNCHANGED table
    POINT table axis index point cells        UNPOINT table axis index point
    LIMIT table kind least most               UNLIMIT table kind
    RELATE lower upper gap                    UNRELATE lower upper
    SET set proposer      APPROVED set approver      SWITCH set benches      DISCARD set

UNPOINT gives the index that the point had just before, counting from 0. Its column or row goes too.

A batch brings `CHANGE revision author BATCH n`, and then each step's fact on a line of its own, with
no prefix and nothing between them. **Apply all n before you show any,** since the tables may break
their limits and relations partway. If the connection ends before the last, discard them, and WATCH
from the revision before.

### Benches
A bench only listens. When it connects, and after each switch, it's sent `BEGIN set n`, then n of
`LOAD set table temperatures speeds rows`, and `END set`. It has to keep its old set until that END.
It also gets `IDLE` every 10 seconds.

## Operating a server
**Tokens.** ENGINEERS and BENCHES hold `name:token` pairs, with commas between them. Use random tokens
of your own, each one word of up to 500 bytes. Nothing is encrypted, so beyond a trusted network, use a
tunnel.

**Size and speed.** There's room for 64 tables of 64 by 64 cells, 64 relations and 100 sets. The slowest
edit that those allow takes about 0.15 s, and the slowest batch about 0.2 s, in which other writes wait.
A TRY takes as long as its batch, but others are served meanwhile.

**Memory.** Give the server 1 GB for all of that. The limit is the container's or the machine's, unless
you set one, as in `STET_MEMORY=2G`. The data takes up to 480 MB, of which 110 MB is the feed, and one
large table can fill the feed. Up to 80 MB is past axes, which each table keeps for its latest 1,000
changes to them. Data that was saved before that limit loses its excess a little at each edit of the table.

**Disk.** Allow 4 GB, and more if a script sends large batches without a pause. The data itself takes a
few hundred MB at most, but it's kept in a log that's only compacted from time to time. Each of the
largest batches adds up to 8 MB, so a hundred or so can take the folder to 1 GB. Sent back to back for
three minutes, they outran the compaction and took 13 GB, which was only given back at a restart.

**Rolling back.** To roll a bench back, SWITCH it to an older approved set.
- SWITCH waits behind the edits that are already queued. Behind 300 of the slowest, it took 32 seconds.
- Its OK only means that the switch is saved, and that's all that SHOW lists. To know which set a bench
  is running, look at the bench.

**When memory is full,** benches still get their sets, and editors their listings and snapshots, though
an engineer who pauses in one may be cut off (NOTES.md has the times). A write that adds data gets
`ERR down`, or `ERR unsure` if memory ran out as it was being saved. So may SWITCH, even for a rollback.
To recover, do one of these:
- DISCARD sets that no bench has, until the write is accepted.
- DROP tables, one at a time, since a batch of many may get `ERR down`.
- Restart the server with more memory. It may take that to drop a table with a large excess of past axes.

**After a restore from backup,** revisions and set numbers are used again, and the server can't tell an
old one from a new one. So:
- SWITCH every bench, since one may still be running an erased set whose number is used again.
- Have every editor begin with a plain WATCH.
- Send no request that names a revision that was seen before the restore.

**Exit codes.** Stop the server with SIGTERM or SIGINT.

| Code | The server | The simulated bench |
|-|-|-|
| 0 | It was stopped. | Its input ended. |
| 1 | It failed in some other way, as when its port is taken. | A line of its input wasn't two numbers. |
| 2 | A flag or a setting is wrong, such as a name or a token. | A flag is wrong, or its token is missing, can't be sent or was refused. |
| 3 | Another server is using the data folder. | |
| 4 | The data is damaged. | |
| 101, 102 | It panicked, or ran out of memory. | |
| 143 | It was stopped in the middle of a write. | |

## What's proved, and what's only tested
A rule that's proved holds for every input, and one that's only tested has been tried on examples.

The proofs run from a parsed command and its author's name to the stored data. They're about calls that
return, so they don't rule out a panic outside the arithmetic. They rely on the store working as
documented, which includes discarding a refused command's edits, and on the data having been written
only by this program. They also assume that there's enough memory and disk, without which a valid
command may get `ERR down` or `ERR unsure`.

### Axes and outputs
Proved:
- Every axis increases strictly.
- An output is the exact bilinear value, rounded once to the nearest 0.001. The arithmetic of
  outputs, edits, limits and relations never overflows.
- INSERT changes no output by more than 0.001, at any temperature and speed.
- REMOVE takes just that point off its axis, and leaves every other point and cell as it was.
- If an INSERT is followed straight away by a REMOVE of that point, every table has the points, cells
  and limits that it had before. The REMOVE is accepted if the relations held exactly, with no help
  from rounding, before the INSERT.

### Raising and smoothing
Proved:
- RAISE adds all of its amount to each stored cell and each output in the selected region. It adds
  nothing to a cell at or beyond the next points that its author saw, and a part to one in between.
- Two increases that were made on the same revision add up in the stored table, if they're accepted
  one straight after the other. Otherwise each adds its share to what's there when it arrives, and a
  SMOOTH between them may have flattened the first.
- SMOOTH gives each stored cell in its region the exact blend that NOTES.md describes, rounded once
  with a tie going up, and changes no other. A cell stays within the range that it and its four
  neighbours had. An even slope is left alone, and an upward spike that isn't on the table's edge
  loses at least half of its height, to within rounding.

### Carrying older edits
Proved:
- An accepted RAISE or SMOOTH lands on the temperatures and speeds that its columns and rows had at
  the named revision, whatever requests came in between. In a batch, columns and rows also count the
  points that earlier steps inserted or created, less those that earlier steps removed, and no others.
- It changes no output at or beyond the points that its author saw next to the selection, whatever has
  been inserted or removed.
- Removing points that it didn't select, and that aren't next to its selection, never makes it `stale`,
  unless its axes have been forgotten, or its own batch leaves it no points to count on an axis, or more
  than 64.
- A table's past axes are only forgotten when it's dropped, or once it has more than 1,000 later ones on
  record.

Only tested:
- An edit is accepted if a selected point was removed, but it can still land in full.
- Just the revisions that change a table's axes add to that record, and the older axes do get forgotten.

### Limits and relations
Proved:
- No write leaves a limit broken, in the present tables or in a set's.
- If a table keeps its limits, its range holds for every output, and its slopes between all
  neighbouring cells.
- No write breaks a relation, at any temperature and speed, even between tables with different axes.
- A limit stays until it's replaced or removed, or its table is dropped. A relation stays until it's
  replaced or removed.

Only tested:
- Relations always hold exactly, with no help from rounding. The server checks them that way.

### Commands, batches and repeats
Proved:
- A single command, or a step, changes no table but the one that it names.
- An accepted batch does what all of its steps do, in order, in one revision.
- A valid command is accepted: one that names things that exist, has room, and breaks no rule. So is a
  batch whose steps can each run, if its end result keeps the limits and relations.
- TRY works out the facts that BATCH would record at that revision, or the refusal that it would get.
- A repeated ONCE changes nothing and gets the first one's revision, if its author has sent fewer than
  1,000 commands in between.

Only tested:
- A refused batch gets the first refusal that applies.
- TRY saves nothing.
- ONCE's hash tells commands apart.

### Sets and benches
Proved:
- A set has exactly the tables, limits and relations of the revision that its proposer named, whatever
  requests came in between. They never change until it's discarded.
- PROPOSE is refused as stale just when an edit has been accepted since that revision.
- A set's proposer and approver are the authors of those commands, and they're different. It's approved
  at most once.
- SWITCH moves all the benches that it names, and no other command moves one.
- A bench only has an approved set.
- What the server hands over to be sent to a bench is every table of the set that the bench was
  switched to, once each, and no others.
- The simulated bench only holds a set that has as many tables as were announced, all different and
  all marked as from that set.

The server also checks at run time that sets don't change, that they're approved in that way, and that
benches only have approved ones. A change that fails isn't saved. Approval is checked again on every
delivery.

Only tested:
- A stale proposal's reply gives the latest edit's revision.
- SWITCH refuses just the benches that are unknown.
- A set reaches its bench intact, when the bench connects and when it's switched.
- The simulated bench reconnects, installs each set that it's sent, and prints the right outputs from it.

### Editors' mirrors
Proved, and also checked at run time:
- A write that changes a table, a limit, a relation, a set, an approval or a bench makes one revision,
  and records it for the feed. No earlier record is rewritten.

Only tested:
- The record says what changed, so an editor's mirror equals the server's tables.
- The feed keeps the changes that NOTES.md says it does.

### Connections, failures and memory
These are all only tested:
- Lines are parsed and written as this page says.
- Only a valid token signs in, and the tokens are checked at startup.
- A command runs under the name that signed in.
- A misplaced token isn't echoed or logged.
- The rules hold when connections race.
- A burst's replies aren't held back, and closing the sending side changes no reply.
- Confirmed writes survive crashes and power failures, and those never leave part of a batch.
- Reads, DROP and a set's delivery work when memory is full.

## Where things are
The modules are in src/.
- **The arithmetic** is in axis, grid and surface (interpolation), region and edits, and limits and
  relations.
- **The stored data** is in state, sets and receipts. state/ has a part of state for each of tables,
  relations, past axes and the feed's record of changes.
- **Requests** are parsed by words and protocol, and run by commands, editing and queries. facts, feed,
  delivery and output write what's sent. None of these waits.
- **Connections** are signed in by talk and people, and served by editor_session, editor_feed and
  bench_session. short_memory keeps engineers from filling the memory. bench is the simulated bench.
- **Claims** are beside the code. effects says what each command does, and state has the rules for
  every write, including any that's added later. proofs/histories has those that span several commands,
  and the rest of proofs/ has lemmas.
- **Tests** of a module are beside it, and share helpers.tests. main.tests and scenes/ run the whole
  program on a simulated network and disk, and share scenes/harness.tests.

The scripts in test/ run the built program, for the largest sizes, short memory and half-closed
connections. To check everything, run `stet prove --thorough` and `stet test --thorough --scripts`.
