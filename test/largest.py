#!/usr/bin/env python3
# Runs the built server and bench on real sockets, with the largest tables that the limits allow
# and many clients at once. Tests of behavior, races and failures are in src/scenes/.
import socket

from harness import (
    PORT, TOKENS, Engineer, bench_reading, fill_memory_with_feed, line_to_create, on_every_table,
    run_checks, server, slowest, write_if_room,
)


# Creates t0 to t63. t0 has every kind of limit, all 64 relations, and room for one more temperature.
def create_related_tables(ann):
    ann.ok(line_to_create(0, "-900000.125", temperature_count=63))
    for number in range(1, 64):
        ann.ok(line_to_create(number, "-800000.125"))
        ann.ok(f"RELATE t0 t{number} 1000")
    ann.ok("RELATE t1 t0 -200000")
    for kind in ["output", "temperature_slope", "speed_slope"]:
        ann.ok(f"LIMIT t0 {kind} -1000000 1000000")


def expect_restart_keeps_everything():
    everything = Engineer("ann").listing("SHOW")
    server.kill_and_restart()
    assert Engineer("ann").listing("SHOW") == everything


def check_largest_tables():
    ann, bob = Engineer("ann"), Engineer("bob")
    create_related_tables(ann)

    # Each of these edits has to be checked against all 64 relations.
    ann.ok("INSERT t0 temperature -500000")
    ann.ok("REMOVE t0 temperature -500000")
    ann.ok("INSERT t0 temperature -500000")
    steps = " ; ".join(["REMOVE t0 speed -985000.125 ; INSERT t0 speed -985000.125"] * 32)
    assert ann.listing(f"TRY {steps}")[::2] == [["UNPOINT", "t0", "speed", "1", "-985000.125"]] * 32
    ann.ok(f"BATCH {steps}")
    ann.ok("RAISE t0 1 0-62 0-63 0.125")
    [edited] = ann.ok("SMOOTH t0 1 0-62 0-63")
    assert ann.ok("LOOKUP t0 -500000 0") == ["-900000"]

    [set_id] = ann.ok(f"PROPOSE {edited}")
    assert len(bob.listing(f"REVIEW {set_id}")) == 64 + 3 + 64
    bob.ok(f"APPROVE {set_id}")
    bob.ok(f"SWITCH {set_id} rig")
    reading = bench_reading()
    outputs = {f"t{number}=-800000.125" for number in range(1, 64)} | {"t0=-900000"}
    assert reading.startswith(f"set {set_id}: "), reading
    assert set(reading.split()[2:]) == outputs

    expect_restart_keeps_everything()
    assert server.shut_down() == 0


def check_many_editors():
    ann = Engineer("ann")
    create_related_tables(ann)
    ann.ok("UNRELATE t0 t63")
    ann.ok("DROP t63")
    [created] = ann.ok("CREATE fan 60,100 0 0,0")
    editors = [Engineer("bob") for _ in range(200)]
    for editor in editors:
        editor.ok(f"WATCH {created}")
    for editor in editors:
        editor.send(f"RAISE fan {created} 0 0 1")

    # Every editor gets its own reply, and all 200 changes in order.
    for editor in editors:
        lines = [editor.read() for _ in range(201)]
        cells = [line[-1] for line in lines if line[0] == "CHANGE"]
        assert cells == [str(total) for total in range(1, 201)], cells

    expect_restart_keeps_everything()


# Every way of reading still works for tables of an ordinary size, whether they're few or many.
def check_full_memory(table_count, point_count):
    ann, bob = Engineer("ann"), Engineer("bob")
    axis = ",".join(str(point) for point in range(point_count))
    rows = "/".join([",".join(["1"] * point_count)] * point_count)
    names = [f"fan{number:02}" for number in range(table_count)]
    for name in names:
        [edited] = ann.ok(f"CREATE {name} {axis} {axis} {rows}")
    [set_id] = ann.ok(f"PROPOSE {edited}")
    bob.ok(f"APPROVE {set_id}")
    bob.ok(f"SWITCH {set_id} rig")

    [created] = ann.ok(line_to_create(0, "-900000.125"))
    fill_memory_with_feed(ann, created)
    assert not write_if_room(ann, "BATCH " + " ; ".join([f"RAISE t0 {created} 0-63 0-63 1"] * 64))

    tables = [["TABLE", name, axis, axis, rows] for name in names]
    assert ann.ok("LOOKUP fan00 90 25") == ["1"]
    assert ann.listing(f"REVIEW {set_id}") == tables
    assert ann.listing(f"TRY RAISE fan00 {edited} 0 0 1") == [["CELLS", "fan00", "0", "0", "2"]]
    everything = ann.listing("SHOW")
    assert everything[:table_count] == tables
    ann.ok("WATCH")
    assert ann.read()[0] == "SNAPSHOT" and [ann.read() for _ in everything] == everything
    bob.ok("WATCH 0")
    assert bob.read() == ["CHANGE", "1", "ann", *tables[0]]
    assert bench_reading().split() == ["set", f"{set_id}:", *[f"{name}=1" for name in names]]


# Creates t0 to t63, each with every kind of limit and a relation to the next. Returns the last revision.
def create_checkered_tables(ann):
    cells = ["-800000.125", "-700000.375"]
    checkered = "/".join(",".join(cells[(row + column) % 2] for column in range(64)) for row in range(64))
    for number in range(64):
        ann.ok(f"{line_to_create(number, '0').rsplit(maxsplit=1)[0]} {checkered}")
    for kind in ["output", "temperature_slope", "speed_slope"]:
        ann.ok("BATCH " + on_every_table(f"LIMIT {{table}} {kind} -1000000 1000000"))
    [revision] = ann.ok("BATCH " + on_every_table("RELATE {table} {next} -200000"))
    return revision


# Every step changes every cell of its table, and every limit and relation has to be checked.
def check_slowest_batch():
    ann, bob = Engineer("ann"), Engineer("bob")
    revision = create_checkered_tables(ann)
    bob.ok(f"WATCH {revision}")
    for step in ["RAISE {table} 64 0-63 0-63 1", "SMOOTH {table} 64 0-63 0-63"]:
        facts = ann.listing(f"TRY {on_every_table(step)}")
        assert len(facts) == 64 and all(len(fact[-1]) > 45_000 for fact in facts)
        [revision] = ann.ok(f"BATCH {on_every_table(step)}")
        assert bob.read() == ["CHANGE", revision, "ann", "BATCH", "64"]
        assert [bob.read() for _ in facts] == facts


# Each of these editors stops reading in a different batch. Together, those wouldn't fit in memory.
def check_stuck_editors():
    ann = Engineer("ann")
    create_checkered_tables(ann)
    stuck = []
    for _ in range(100):
        [revision] = ann.ok("BATCH " + " ; ".join(["RAISE t0 64 0-63 0-63 1"] * 64))
        editor = socket.socket()
        editor.setsockopt(socket.SOL_SOCKET, socket.SO_RCVBUF, 4096)
        editor.connect(("127.0.0.1", PORT))
        editor.sendall(f"ENGINEER {TOKENS['bob']}\nWATCH {int(revision) - 1}\n".encode())
        stuck.append(editor)


run_checks([
    (check_largest_tables, None),
    (check_many_editors, None),
    (check_slowest_batch, "320M"),
    (check_stuck_editors, "320M"),
    (check_full_memory, "64M", 1, 1),
    (check_full_memory, "64M", 2, 64),
    (check_full_memory, "64M", 63, 8),
])
print("slowest replies:", ", ".join(f"{verb} {seconds * 1000:.0f} ms" for verb, seconds in slowest.items()))
