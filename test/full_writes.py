#!/usr/bin/env python3
# Writes to the built server when it's short of memory, which a simulation can't show.
from harness import (
    DOWN, Engineer, at_once, create_largest_tables, fill_memory, on_every_table, run_checks,
    write_if_room,
)

# Under 32 MB, a proposal can run out of memory after the store has begun to take it.
DOWN_OR_UNSURE = [*DOWN, ["ERR", "unsure"]]


def check_drop_after_many_removals():
    ann = Engineer("ann")
    points = ",".join(str(point) for point in range(63))
    ann.ok(f"CREATE fan {points} 0 {points}")

    def move_points(number):
        bob = Engineer("bob")
        for _ in range(125):
            bob.send("\n".join([f"INSERT fan speed {number}", f"REMOVE fan speed {number}"] * 50))
            if any([bob.read()[0] != "OK" for _ in range(100)]):
                return

    at_once(move_points, range(1, 21))
    assert ann.listing("TRY DROP fan") == [["DROP", "fan"]]
    assert ann.ok("DROP fan") == ["250002"]
    ann.ok("CREATE fan 0 0 0")


def check_proposal_gets_a_reply():
    ann = Engineer("ann")
    create_largest_tables(ann)
    while write_if_room(ann, "PROPOSE 64", DOWN_OR_UNSURE):
        pass


def check_every_request_gets_a_reply():
    ann = Engineer("ann")
    create_largest_tables(ann)
    fill_memory(ann, DOWN_OR_UNSURE)
    steps = [
        on_every_table("RAISE {table} 64 0-63 0-63 1"),
        "SMOOTH t0 64 0-63 0-63",
        "REMOVE t0 speed -999000.125",
        "LIMIT t0 output -1000000 1000000",
        "RELATE t1 t2 0",
    ]
    for request in ["PROPOSE 64", *steps[1:], *[f"BATCH {step}" for step in steps]]:
        for prefix in ["", "ONCE k "]:
            ann.send(prefix + request)
            assert ann.read()[0] in ["OK", "ERR"]

    # These only free memory, so they have to work. Set 65 is the first that `fill_memory` proposed.
    assert ann.listing("TRY DROP t63") == [["DROP", "t63"]]
    for request in ["DROP t63", "ONCE d DROP t62", "BATCH DROP t61 ; DROP t60", "DISCARD 65"]:
        ann.ok(request)


# The table has as many past axes as are kept, and they're as large as they can be.
def check_drop_when_full():
    ann = Engineer("ann")
    create_largest_tables(ann)
    for _ in range(510):
        ann.ok("REMOVE t1 speed -998999.125")
        ann.ok("INSERT t1 speed -998999.125")
    fill_memory(ann)
    assert ann.listing("TRY DROP t1") == [["DROP", "t1"]]
    ann.ok("DROP t1")


run_checks([
    (check_drop_after_many_removals, "64M"),
    (check_proposal_gets_a_reply, "32M"),
    (check_every_request_gets_a_reply, "32M"),
    (check_every_request_gets_a_reply, "128M"),
    (check_drop_when_full, "64M"),
])
