# Notes

## Open questions
There are none.

## Rules that must always hold
1. An axis always increases strictly.
2. No accepted edit breaks a declared limit: a table's range, its slopes, or a relation between tables.
   Each stays until it's removed or replaced, and a command changes only the tables that it names.
3. Inserting an axis point changes no output by more than rounding, which is 0.001.
4. My edit lands on the temperatures and speeds that I selected, whatever was inserted meanwhile.
5. When two of us raise a table at once, both increases count, and each counts once.
6. My editor shows what the server has: it misses no change, and sees none that wasn't saved.
7. A bench runs one complete, approved set, and never mixes tables from different sets. Nobody
   approves their own set.
8. A set that I propose has exactly the tables, limits and relations of the revision that I named,
   whatever my colleagues send meanwhile.
9. My proposal is never refused as stale when nothing has been edited since that revision.
10. A server that starts has no token whose form keeps it from signing in.
11. My batch happens whole or not at all. No reader, set, bench or restart ever finds part of one, and
    none leaves a limit or a relation broken.
12. Each step of my batch lands on the temperatures and speeds that I selected, whatever my colleagues
    inserted meanwhile.
13. TRY changes nothing, and tells me exactly what BATCH would do at that revision.
14. Removing a point leaves every other point and cell as it was, in every table and every set.
15. If I insert a point and remove it straight away, my table is exactly as it was before.
16. My accepted RAISE or SMOOTH changes no output at or beyond the points that I saw next to my
    selection, whatever was inserted or removed meanwhile.
17. Once SWITCH gets OK, a bench that's connected and reading gets its whole set, even when saved data
    has filled the memory.
18. Closing my sending side never changes the replies to the requests that I sent.

## Other rules
- An axis point can't be moved. One that isn't on the axis gets `missing` from REMOVE, even if the axis
  has only one.
- An older RAISE or SMOOTH is refused as `stale` if a point next to its selection is gone, on either
  side of either axis. "Next to" goes by the points that its columns and rows count. It's also refused
  if the first or last point that it selected on an axis is gone, and the axis still has a point beyond
  that end. Other removals don't stop it, and a point that was inserted again counts as the same one.
- A cell's share of an older increase is how much the output there would have risen on the axes that
  its author saw, even if one of those points was removed and inserted again.
- An older SMOOTH blends today's cells in its region with today's neighbours, including increases and
  points that its author hadn't seen. Each cell keeps half of its value, and takes a quarter from its
  neighbours on each axis. At the end of an axis, that quarter is its own.
- An edit that names a revision from before its table was created is refused as `stale`, unless an
  earlier step of its own batch created the table. One that's dropped and created again is new.
- A RAISE or SMOOTH may be refused as `stale` once more than 1,000 revisions after the one that it names
  have changed its table's axes, but never sooner for its age. Its own batch doesn't count, and nor does
  one that left the axes as they were, unless that was saved before there was this limit.
- A step's columns and rows count the points of the named revision, and those that earlier steps
  inserted, less those that earlier steps removed. If the earlier steps would take one of that
  revision's axes to no points or more than 64, the step is refused as `stale`. In a table that an
  earlier step created, they count all the points. A batch can't name its own revision.
- An output, an inserted cell, a share of an increase and a smoothed cell are each worked out exactly
  and rounded once. One that's halfway between two thousandths is rounded up, whatever its sign.
- A limit or a relation has to hold at the end of the request that declares it, and replaces any earlier
  one of its kind. Relations compare outputs before rounding. A related table can't be dropped.
- A batch has 1 to 64 steps, and makes one revision, which is an edit. Its refusal is the first of:
  the number of steps, a step that can't be read, one that can't run, a limit, and a relation. The last
  two are judged only on the end result, by those that are declared at the end.
- A line that's too long or isn't UTF-8 closes the connection, even if it begins with BATCH or TRY.
- TRY doesn't foresee `ERR down` or `ERR unsure`, but gets `ERR down` if it runs out of memory itself.
  Under ONCE, a TRY that can't be read gets that refusal, as a malformed SHOW does, and any other gets
  `ERR bad`.
- A limit or a relation wins over a second increase, a removal, and the rounding of an inserted point.
  The request that would break it is refused.
- A set has every table, and any engineer but its proposer may approve it.
- A proposal is refused as `stale` before it's refused for no tables or too many sets. In data that
  was saved before PROPOSE named a revision, the last revision is taken for an edit.
- Any engineer may change any table, limit, relation or bench. A set can't be empty, and can't be
  approved twice. Switching to an older approved set is how to roll back.
- OK to a SWITCH means that it's saved. A bench that's away gets its set when it connects, and a slow
  one skips to its latest. SWITCH refuses a bench that has no token, unless it already has a set.
- The latest 2,000 changes are kept. A batch counts as one for each step, and is kept whole or not at
  all. An editor that's further behind gets a new snapshot, after the rest of any batch that it has begun.
  If memory is short while it's still reading a batch that's no longer kept, it's disconnected.
- Revisions are used again after a restore from backup. Every editor then begins with a plain WATCH,
  and no request may name a revision that was seen before the restore.
- When memory is full, a write that adds data gets `ERR down`, and so may SWITCH. It gets `ERR unsure`
  if memory ran out as it was being saved. Listings, snapshots and sets of any size are still sent.
- A TRY waits until there's memory to list each step's whole table, apart from a DROP's. After 30
  seconds of that, the connection ends with `ERR full`.
- When memory is short, an engineer who reads nothing for 2 seconds in the middle of a listing, a
  snapshot or a TRY's reply may be cut off. A bench always has its minute.
- ONCE remembers each engineer's last 1,000 accepted keys. A refused command doesn't use up its key,
  and a key that comes with a different command is refused.
- Requests may be sent in a burst, and no reply waits for a later write. A client may close its
  sending side and still get them all, but if it disconnects, the rest of its burst may not be run.
  A watching editor that closes that side is sent the feed up to the present, and is then disconnected.
- A caller has 30 seconds to sign in, and an engineer who isn't watching may be silent for 30 minutes.
  A client is also dropped if a line takes 30 seconds to arrive, or its output is stuck for a minute.
- The simulated bench waits for its first set, and keeps its set while it reconnects. It exits with 2
  if its token is refused or can't be sent, and with 1 at a line that isn't two numbers. It ignores
  whitespace around its token.
