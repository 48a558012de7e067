# Reviews

## 2027-01-08, at 6f56bcb (after REMOVE)

### Bugs, worst first

**1. After a removal, a point that's inserted beside an older increase gets the wrong share.** Bob
moves a point while Ann's increase is on its way:

    ann> CREATE fan 60,80,100 0 0,40,100     OK 1
    bob> REMOVE fan temperature 100          OK 2
    bob> INSERT fan temperature 95           OK 3
    ann> RAISE fan 1 1 0 10                  OK 4

- Right: `TABLE fan 60,80,95 0 0,50,50`. NOTES.md says that such a point "gets the share that it would
  have had if the increase had come first, to within rounding", and that's what SHOW lists if the RAISE
  is sent before Bob's two lines.
- Seen: `TABLE fan 60,80,95 0 0,50,42.5`, with no warning. The fan now slows down as the engine gets
  hotter, which neither of them asked for.
- It happens inside an axis too. On the same new table, `REMOVE fan temperature 80`,
  `INSERT fan temperature 85` and `RAISE fan 1 0 0 10` leave `10,62.5,100`. With the RAISE first, they
  leave `10,66.25,100`.

**2. A table whose old axes have filled the memory can't be dropped.** Create `fan` with 63
temperatures and one speed. Repeat `INSERT fan speed N` and `REMOVE fan speed N` until one gets
`ERR down`, and then send `DROP fan`. With 20 connections, each with its own N, that took 110,000 edits
under `STET_MEMORY=64M`, and 1.9 million (3 minutes) under the 1 GB that README.md recommends.

- Right: `OK revision`. The DROP is valid and only removes data, and it's the one way that README.md and
  NOTES.md give to free old axes. A write that can't be saved should at least get `ERR down`.
- Seen: the connection is reset with no reply, each time, and again after a restart. The same goes for
  `TRY DROP fan`, and `BATCH DROP fan` gets `ERR down`. Nothing is lost. The DROP works after a restart
  with half as much memory again, though the larger one takes 4.5 s, where README.md says that the
  slowest edit takes about 0.15 s.

**3. When memory is full, PROPOSE can reset the connection.** Under `STET_MEMORY=128M`, create 64
tables of 64 by 64 cells, and repeat `PROPOSE 64`.

- Right: `ERR down` once there's no room, as NOTES.md says of any write that adds data.
- Seen: after about 40 sets, the connection is reset with no reply, so the proposer can't tell why, or
  whether the set was saved. It also happened under 64M, but not under 256M.

### Gaps for the owner to decide
Each of these was seen, and none breaks a written rule.
- **Should REMOVE be able to get around a slope limit?** On `fan 60,80,100 0 0,40,100` with
  `LIMIT fan temperature_slope 1 5`, removing 100 and then 80 both get OK. The fan is then at 0 at every
  temperature, while SHOW still lists a limit that says it must rise. Slopes only bind between points.
  The limit then refuses `INSERT fan temperature 100`.
- **Should an older RAISE be stale if a point next to its selection was removed?** On
  `fan 60,80,100 0 50,50,50`, remove 100, and then send `RAISE fan 1 1 0 -30`. Its author left 100 degrees
  out, but the output there falls from 50 to 20. An older RAISE of the removed point itself is refused,
  which is NOTES.md's first open question.
- **Should old axes have a bound?** This is NOTES.md's second open question, and bug 2 shows its cost.
- **Should a revision from before a restore be refused?** Ann saw her own increase at revision 2. After
  a restore to revision 1 and a REMOVE by Bob, her `PROPOSE 2` froze a table that she had never seen,
  and her `WATCH 2` never brought his change. README.md warns of it, but the server doesn't.
- **Should ONCE refuse a key that it has forgotten?** After 1,000 other keys of the same engineer, a
  repeated `ONCE k RAISE …` gets OK, and counts a second time.

### Tried, with nothing found
- 60,000 random edits and batches, with older revisions, removals, limits and relations, against a new
  model in exact fractions. The reasons for refusals, the tables, TRY and a watcher's mirror all agreed,
  through 43 kills and restarts, each followed by a repeat under ONCE. The model works out a share on
  its author's axes, as the server does, so it couldn't see bug 1.
- The largest data under 1 GB, with 100 TRYs or 200 SHOWs at once, and a restart. Bursts of up to
  500,000 requests from a client that then closes its sending side. A switch while a bench is flooded
  with input.
- Odd numbers, huge revisions and indexes, empty steps, CR LF, and a last line with no newline.
- A stranger, a token of the wrong kind, and a bench that tries to edit.
- Data files that were cut short, a data folder behind a link, and two servers on one folder.
