# Notes

## Open questions
SPEC.md is a short brief. These are the choices that its owner is most likely to want changed.

- **Who approves a set?** Here, any engineer but the one who proposed it.
- **What makes a set complete?** Here, it has every table that existed when it was proposed.
- **Can an axis point be removed or moved?** The brief only inserts them, so here it can't. That's
  why an edit of any age can be carried over. To be rid of a point, drop the table and make it again.
- **What if two increases are each within the limits, but not together?** The limit wins. The second
  to arrive is refused, and its author is told.
- **What if the rounding in an inserted point would break a limit?** The limit wins here too.

## Rules that must always hold
1. An axis always increases strictly.
2. No accepted edit breaks a declared limit: a table's range, its slopes, or a relation between tables.
3. Inserting an axis point changes no output by more than rounding, which is 0.001.
4. My edit lands on the temperatures and speeds that I selected, whatever was inserted meanwhile.
5. When two of us raise a table at once, both increases count, and each counts once.
6. My editor shows what the server has: it misses no change, and sees none that wasn't saved.
7. A bench runs one complete, approved set, and never mixes tables from different sets.
