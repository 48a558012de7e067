#!/usr/bin/env python3
# Reads from the built server when it's short of memory, which a simulation can't show.
import socket
import time

from harness import (
    BAD_SET, GOOD_SET, PORT, TOKENS, Engineer, at_once, create_largest_tables, fill_memory,
    line_to_create, make_good_and_bad_sets, on_every_table, run_checks, write_if_room,
)


class Bench:
    def __init__(self, timeout=10):
        self.socket = socket.create_connection(("127.0.0.1", PORT), timeout)
        self.socket.sendall(f"BENCH {TOKENS['rig']}\n".encode())
        self.lines = (line.split() for line in self.socket.makefile() if line != "IDLE\n")
        assert next(self.lines) == ["OK", "rig"]

    def expect_set(self, set_id):
        assert next(self.lines) == ["BEGIN", set_id, "64"]
        for table in TABLES_OF_SET[set_id]:
            assert next(self.lines) == ["LOAD", set_id, *table]
        assert next(self.lines) == ["END", set_id]


# Gives the tables after t0's first cell, and then all of its cells, have been raised by these amounts.
def largest_tables(first=0, every=0):
    cells = [str(-800000.125 + every)] + ["-800000.125"] * 63
    tables = sorted(line_to_create(number, cell).split()[1:] for number, cell in enumerate(cells))
    tables[0][3] = tables[0][3].replace(cells[0], str(-800000.125 + every + first), 1)
    return tables


TABLES_OF_SET = {GOOD_SET: largest_tables(), BAD_SET: largest_tables(first=1)}


def check_rollback_when_full():
    ann, bob = Engineer("ann"), Engineer("bob")
    make_good_and_bad_sets(ann, bob)
    bench = Bench()
    bench.expect_set(BAD_SET)

    sets = list(iter(lambda: write_if_room(ann, f"PROPOSE {BAD_SET}"), None))
    while not write_if_room(bob, f"SWITCH {GOOD_SET} rig"):
        bob.ok(f"DISCARD {sets.pop()}")
    bench.expect_set(GOOD_SET)
    Bench().expect_set(GOOD_SET)

    editor = Engineer("bob")
    editor.ok("WATCH")
    [heading, _, count] = editor.read()
    assert heading == "SNAPSHOT" and int(count) == 64 + len(sets) + 5
    snapshot = [editor.read() for _ in range(int(count))]
    assert snapshot[:64] == [["TABLE", *table] for table in TABLES_OF_SET[BAD_SET]]
    assert snapshot[-1] == ["SWITCH", GOOD_SET, "rig"]


# Checks the tables of a listing as they arrive, and returns its other facts.
def read_listing(engineer, tables):
    [heading, _, count] = engineer.read()
    assert heading in ["OK", "SNAPSHOT"]
    for table in tables:
        assert engineer.read() == ["TABLE", *table]
    return [engineer.read() for _ in range(int(count) - 64)]


def check_every_read_when_full():
    ann, bob = Engineer("ann"), Engineer("bob")
    make_good_and_bad_sets(ann, bob)
    present = largest_tables(first=1, every=fill_memory(ann))

    def read_all(request):
        if request == "BENCH":
            return Bench(timeout=60).expect_set(BAD_SET)
        reader = Engineer("bob")
        reader.send(request)
        if request == "WATCH":
            assert reader.read() == ["OK"]
        if request == f"REVIEW {BAD_SET}":
            assert read_listing(reader, TABLES_OF_SET[BAD_SET]) == []
        else:
            assert read_listing(reader, present)[-1] == ["SWITCH", BAD_SET, "rig"]

    at_once(read_all, ["BENCH", "SHOW", f"REVIEW {BAD_SET}", "WATCH"] * 25)


# The bench is still in the middle of the bad set when that's discarded, and memory fills again.
def check_slow_bench_when_full():
    ann, bob = Engineer("ann"), Engineer("bob")
    make_good_and_bad_sets(ann, bob)
    bench = Bench()
    bob.ok(f"SWITCH {GOOD_SET} rig")
    bob.ok(f"DISCARD {BAD_SET}")
    fill_memory(ann)
    time.sleep(3)
    bench.expect_set(BAD_SET)
    bench.expect_set(GOOD_SET)


# Each reader pauses in a different version of all the tables. Together, those wouldn't fit.
def check_paused_readers():
    ann = Engineer("ann")
    create_largest_tables(ann)
    batch = "BATCH " + on_every_table("RAISE {table} 64 0 0 1")
    readers = [Engineer("bob") for _ in range(30)]
    for reader in readers:
        reader.socket.setsockopt(socket.SOL_SOCKET, socket.SO_RCVBUF, 65536)

    # While there's room, a reader may pause, and still gets the tables that it asked for.
    readers[0].send("SHOW")
    readers[0].socket.recv(1, socket.MSG_PEEK)
    ann.ok(batch)
    time.sleep(5)
    assert read_listing(readers[0], largest_tables()) == []

    for reader in readers:
        reader.send("SHOW\nSHOW")
        reader.socket.recv(1, socket.MSG_PEEK)
        deadline = time.monotonic() + 20
        while not write_if_room(ann, batch):
            assert time.monotonic() < deadline
            time.sleep(0.5)


run_checks([
    (check_rollback_when_full, "256M"),
    (check_rollback_when_full, "128M"),
    (check_every_read_when_full, "64M"),
    (check_every_read_when_full, "256M"),
    (check_slow_bench_when_full, "128M"),
    (check_paused_readers, "64M"),
])
