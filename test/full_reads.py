#!/usr/bin/env python3
# Reads from the built server when it's short of memory, which a simulation can't show.
import socket
import time

from harness import PORT, TOKENS, Engineer, at_once, create, create_largest_tables
from harness import fill_memory, run_bad_set, run_checks, write


class Bench:
    def __init__(self, timeout=10):
        self.socket = socket.create_connection(("127.0.0.1", PORT), timeout)
        self.socket.sendall(f"BENCH {TOKENS['rig']}\n".encode())
        self.lines = (line.split() for line in self.socket.makefile() if line != "IDLE\n")
        assert next(self.lines) == ["OK", "rig"]

    def expect_set(self, set_id):
        assert next(self.lines) == ["BEGIN", set_id, "64"]
        for table in TABLES_OF_SET[set_id]:
            assert next(self.lines) == ["LOAD", set_id, *table]
        assert next(self.lines) == ["END", set_id]


# Gives the tables after t0's first cell, and then all of its cells, have been raised by these amounts.
def largest_tables(first=0, every=0):
    cells = [str(-800000.125 + every)] + ["-800000.125"] * 63
    tables = sorted(create(number, cell).split()[1:] for number, cell in enumerate(cells))
    tables[0][3] = tables[0][3].replace(cells[0], str(-800000.125 + every + first), 1)
    return tables


TABLES_OF_SET = {"65": largest_tables(), "68": largest_tables(first=1)}


def check_rollback_when_full():
    ann, bob = Engineer("ann"), Engineer("bob")
    run_bad_set(ann, bob)
    bench = Bench()
    bench.expect_set("68")

    sets = list(iter(lambda: write(ann, "PROPOSE 67"), None))
    while not write(bob, "SWITCH 65 rig"):
        bob.ok(f"DISCARD {sets.pop()}")
    bench.expect_set("65")
    Bench().expect_set("65")

    editor = Engineer("bob")
    editor.ok("WATCH")
    [heading, _, count] = editor.read()
    assert heading == "SNAPSHOT" and int(count) == 64 + len(sets) + 5
    snapshot = [editor.read() for _ in range(int(count))]
    assert snapshot[:64] == [["TABLE", *table] for table in TABLES_OF_SET["68"]]
    assert snapshot[-1] == ["SWITCH", "65", "rig"]


# Checks the tables of a listing as they arrive, and returns its other facts.
def read_listing(engineer, tables):
    [heading, _, count] = engineer.read()
    assert heading in ["OK", "SNAPSHOT"]
    for table in tables:
        assert engineer.read() == ["TABLE", *table]
    return [engineer.read() for _ in range(int(count) - 64)]


def check_every_read_when_full():
    ann, bob = Engineer("ann"), Engineer("bob")
    run_bad_set(ann, bob)
    present = largest_tables(first=1, every=fill_memory(ann))

    def read_all(request):
        if request == "BENCH":
            return Bench(timeout=60).expect_set("68")
        reader = Engineer("bob")
        reader.send(request)
        if request == "WATCH":
            assert reader.read() == ["OK"]
        if request == "REVIEW 68":
            assert read_listing(reader, TABLES_OF_SET["68"]) == []
        else:
            assert read_listing(reader, present)[-1] == ["SWITCH", "68", "rig"]

    at_once(read_all, ["BENCH", "SHOW", "REVIEW 68", "WATCH"] * 25)


# The bench is still in the middle of the bad set when that's discarded, and memory fills again.
def check_slow_bench_when_full():
    ann, bob = Engineer("ann"), Engineer("bob")
    run_bad_set(ann, bob)
    bench = Bench()
    bob.ok("SWITCH 65 rig")
    bob.ok("DISCARD 68")
    fill_memory(ann)
    time.sleep(3)
    bench.expect_set("68")
    bench.expect_set("65")


# Each reader pauses in a different version of all the tables. Together, those wouldn't fit.
def check_paused_readers():
    ann = Engineer("ann")
    create_largest_tables(ann)
    batch = "BATCH " + " ; ".join(f"RAISE t{number} 64 0 0 1" for number in range(64))
    readers = [Engineer("bob") for _ in range(30)]
    for reader in readers:
        reader.socket.setsockopt(socket.SOL_SOCKET, socket.SO_RCVBUF, 65536)

    # While there's room, a reader may pause, and still gets the tables that it asked for.
    readers[0].send("SHOW")
    readers[0].socket.recv(1, socket.MSG_PEEK)
    ann.ok(batch)
    time.sleep(5)
    assert read_listing(readers[0], largest_tables()) == []

    for reader in readers:
        reader.send("SHOW\nSHOW")
        reader.socket.recv(1, socket.MSG_PEEK)
        deadline = time.monotonic() + 20
        while not write(ann, batch):
            assert time.monotonic() < deadline
            time.sleep(0.5)


run_checks([
    (check_rollback_when_full, "256M"),
    (check_rollback_when_full, "128M"),
    (check_every_read_when_full, "64M"),
    (check_every_read_when_full, "256M"),
    (check_slow_bench_when_full, "128M"),
    (check_paused_readers, "64M"),
])
