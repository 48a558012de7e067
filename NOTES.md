# Notes

## Open questions
There are none.

## Rules that must always hold
1. An axis always increases strictly.
2. No accepted edit or batch breaks a declared limit: a table's range, its slopes, or a relation between
   tables. Each stays until it's removed or replaced, and a command changes only the tables that it names.
3. Inserting an axis point changes no output by more than rounding, which is 0.001.
4. Removing a point leaves every other point and cell as it was, in every table and every set. If I
   insert a point and remove it straight away, my table is exactly as it was before.
5. My accepted RAISE or SMOOTH, alone or in a batch, lands on the temperatures and speeds that I
   selected, whatever was inserted or removed meanwhile. It changes no output at or beyond the points
   that I saw next to my selection.
6. When two of us raise a table at once, both increases count, and each counts once.
7. My batch happens whole or not at all. No reader, set, bench or restart ever finds part of one.
8. TRY changes nothing, and tells me exactly what BATCH would do at that revision.
9. My editor shows what the server has: it misses no change, and sees none that wasn't saved.
10. A set that I propose has exactly the tables, limits and relations of the revision that I named,
    whatever my colleagues send meanwhile. It's never refused as stale if nothing has been edited since.
11. A bench runs one complete, approved set, and never mixes tables from different sets. Nobody
    approves their own set.
12. Once SWITCH gets OK, a bench that's connected and reading gets its whole set, even when saved data
    has filled the memory.
13. Closing my sending side never changes the replies to the requests that I sent.
14. A server that starts has no token whose form keeps it from signing in.

## Other rules
These are the ones that neither SPEC.md nor README.md gives.

### Edits
- Any engineer may change any table, limit, relation or bench.
- A point that isn't on the axis gets `missing` from REMOVE, even if the axis has only one.
- A cell's share of an older increase is how much the output there would have risen on the axes that
  its author saw, even if one of those points was removed and inserted again.
- An older SMOOTH blends today's cells in its region with today's neighbours, including increases and
  points that its author hadn't seen. Each cell keeps half of its value, and takes a quarter from its
  neighbours on each axis. At the end of an axis, that quarter is its own.
- An output, an inserted cell, a share of an increase and a smoothed cell are each worked out exactly
  and rounded once. One that's halfway between two thousandths is rounded up, whatever its sign.
- A step can't name its own batch's revision.
- In data from before the limit of 1,000 changes to a table's axes, a batch that changed them and
  changed them back counts toward that limit.

### Limits and relations
- A limit or a relation has to hold at the end of the request that declares it, and replaces any earlier
  one of its kind. Relations compare outputs before rounding. A related table can't be dropped.
- A limit or a relation wins over a second increase, a removal, and the rounding of an inserted point.
  The request that would break it is refused.

### Sets and benches
- A set can't be empty, and can't be approved twice.
- A proposal is refused as `stale` before it's refused for no tables or too many sets. In data that
  was saved before PROPOSE named a revision, the last revision is taken for an edit.
- SWITCH refuses a bench that has no token, unless it already has a set. A slow bench skips to its
  latest set, and one that's switched to the set that it has is sent nothing.
- The simulated bench waits for its first set, and keeps its set while it reconnects. It ignores
  whitespace around its token.

### ONCE and TRY
- ONCE remembers each engineer's last 1,000 accepted keys, so a repeat with an older key counts a second
  time. A refused command doesn't use up its key, and a key that comes with a different command is refused.
- Under ONCE, a TRY that can't be read gets that refusal, and any other gets `ERR bad`.
- TRY doesn't foresee `ERR down` or `ERR unsure`, but gets `ERR down` if it runs out of memory itself.
- A TRY waits until there's memory to list each step's whole table, apart from a DROP's. After 30
  seconds of that, the connection ends with `ERR full`.

### Connections
- The feed keeps the latest 2,000 changes. A batch counts as one for each step, and is kept whole or not
  at all. An editor that's further behind gets a new snapshot, after the rest of any batch that it has
  begun. If memory is short while it's still reading a batch that's no longer kept, it's disconnected.
- When memory is short, an engineer who reads nothing for 2 seconds in the middle of a listing, a
  snapshot or a TRY's reply may be cut off. A bench always has its minute.
- A caller has 30 seconds to sign in, and an engineer who isn't watching may be silent for 30 minutes.
  A client is also dropped if a line takes 30 seconds to arrive, or its output is stuck for a minute.
- A line that's too long or isn't UTF-8 closes the connection, even if it begins with BATCH or TRY.
- Requests may be sent in a burst, and no reply waits for a later write. A client may close its
  sending side and still get them all, but if it disconnects, the rest of its burst may not be run.
  A watching editor that closes that side is sent the feed up to the present, and is then disconnected.
