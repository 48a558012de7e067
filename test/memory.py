#!/usr/bin/env python3
# Runs the built server when it's short of memory, which a simulation can't show.
import contextlib
import socket
import tempfile
import time
from concurrent.futures import ThreadPoolExecutor

from harness import PORT, TOKENS, Engineer, create, start_server

DOWN = [["ERR", "down"]]

# Under 32 MB, a proposal can run out of memory after the store has begun to take it.
DOWN_OR_UNSURE = [*DOWN, ["ERR", "unsure"]]

LARGEST_TRY = "TRY " + " ; ".join(f"RAISE t{number} 64 0-63 0-63 1" for number in range(64))


@contextlib.contextmanager
def server_with(memory):
    with tempfile.TemporaryDirectory(dir=".") as data:
        server = start_server(data, STET_MEMORY=memory)
        try:
            yield
        finally:
            server.kill()
            server.wait()


def at_once(work, items):
    with ThreadPoolExecutor(len(items)) as pool:
        return list(pool.map(work, items))


# Returns the revision, or None if there's no room. Any other reply is wrong, and so is none at all.
def write(engineer, request, refusals=DOWN):
    engineer.send(request)
    reply = engineer.read()
    assert reply[:1] == ["OK"] or reply[:2] in refusals, (request[:40], reply)
    return reply[1] if reply[0] == "OK" else None


def create_largest_tables(ann):
    for number in range(64):
        assert ann.ok(create(number, "-800000.125")) == [str(number + 1)]


def check_drop_after_many_removals():
    ann = Engineer("ann")
    points = ",".join(str(point) for point in range(63))
    ann.ok(f"CREATE fan {points} 0 {points}")

    def move_points(number):
        bob = Engineer("bob")
        for _ in range(125):
            bob.send("\n".join([f"INSERT fan speed {number}", f"REMOVE fan speed {number}"] * 50))
            if any([bob.read()[0] != "OK" for _ in range(100)]):
                return

    at_once(move_points, range(1, 21))
    assert ann.listing("TRY DROP fan") == [["DROP", "fan"]]
    assert ann.ok("DROP fan") == ["250002"]
    ann.ok("CREATE fan 0 0 0")


def check_proposal_gets_a_reply():
    ann = Engineer("ann")
    create_largest_tables(ann)
    while write(ann, "PROPOSE 64", DOWN_OR_UNSURE):
        pass


# Ever smaller writes use up the last of the room. The tables have to be the largest.
def fill_memory(ann, refusals=DOWN):
    [revision, _] = ann.ok("TRY RAISE t0 64 0 0 0")
    ann.read()
    while write(ann, f"PROPOSE {revision}", refusals):
        pass
    while write(ann, "RAISE t0 64 0-63 0-63 1"):
        pass


def check_every_request_gets_a_reply():
    ann = Engineer("ann")
    create_largest_tables(ann)
    fill_memory(ann, DOWN_OR_UNSURE)
    steps = [
        " ; ".join(f"RAISE t{number} 64 0-63 0-63 1" for number in range(64)),
        "SMOOTH t0 64 0-63 0-63",
        "REMOVE t0 speed -999000.125",
        "LIMIT t0 output -1000000 1000000",
        "RELATE t1 t2 0",
    ]
    for request in ["PROPOSE 64", *steps[1:], *[f"BATCH {step}" for step in steps]]:
        for prefix in ["", "ONCE k "]:
            ann.send(prefix + request)
            assert ann.read()[0] in ["OK", "ERR"]

    # These only free memory, so they have to work.
    assert ann.listing("TRY DROP t63") == [["DROP", "t63"]]
    for request in ["DROP t63", "ONCE d DROP t62", "BATCH DROP t61 ; DROP t60", "DISCARD 65"]:
        ann.ok(request)


# The table has as many old axes as are kept, and they're as large as they can be.
def check_drop_when_full():
    ann = Engineer("ann")
    create_largest_tables(ann)
    for _ in range(510):
        ann.ok("REMOVE t1 speed -998999.125")
        ann.ok("INSERT t1 speed -998999.125")
    fill_memory(ann)
    assert ann.listing("TRY DROP t1") == [["DROP", "t1"]]
    ann.ok("DROP t1")


class Bench:
    def __init__(self, timeout=10):
        self.socket = socket.create_connection(("127.0.0.1", PORT), timeout)
        self.socket.sendall(f"BENCH {TOKENS['rig']}\n".encode())
        self.lines = (line.split() for line in self.socket.makefile() if line != "IDLE\n")
        assert next(self.lines) == ["OK", "rig"]

    def expect_set(self, set_id):
        assert next(self.lines) == ["BEGIN", set_id, "64"]
        for table in TABLES_OF_SET[set_id]:
            assert next(self.lines) == ["LOAD", set_id, *table]
        assert next(self.lines) == ["END", set_id]


def largest_tables(first_cell):
    tables = sorted(create(number, "-800000.125").split()[1:] for number in range(64))
    tables[0][3] = tables[0][3].replace("-800000.125", first_cell, 1)
    return tables


TABLES_OF_SET = {"65": largest_tables("-800000.125"), "68": largest_tables("-799999.125")}


def run_bad_set(ann, bob):
    create_largest_tables(ann)
    assert ann.ok("PROPOSE 64") + bob.ok("APPROVE 65") + ann.ok("RAISE t0 64 0 0 1") == ["65", "66", "67"]
    assert ann.ok("PROPOSE 67") + bob.ok("APPROVE 68") + bob.ok("SWITCH 68 rig") == ["68", "69", "70"]


def check_rollback_when_full():
    ann, bob = Engineer("ann"), Engineer("bob")
    run_bad_set(ann, bob)
    bench = Bench()
    bench.expect_set("68")

    sets = list(iter(lambda: write(ann, "PROPOSE 67"), None))
    while not write(bob, "SWITCH 65 rig"):
        bob.ok(f"DISCARD {sets.pop()}")
    bench.expect_set("65")
    Bench().expect_set("65")

    editor = Engineer("bob")
    editor.ok("WATCH")
    [heading, _, count] = editor.read()
    assert heading == "SNAPSHOT" and int(count) == 64 + len(sets) + 5
    snapshot = [editor.read() for _ in range(int(count))]
    assert snapshot[:64] == [["TABLE", *table] for table in TABLES_OF_SET["68"]]
    assert snapshot[-1] == ["SWITCH", "65", "rig"]


# Checks the tables of a listing as they arrive, and returns its other facts.
def read_listing(engineer, set_id):
    [heading, _, count] = engineer.read()
    assert heading in ["OK", "SNAPSHOT"]
    for table in TABLES_OF_SET[set_id]:
        assert engineer.read() == ["TABLE", *table]
    return [engineer.read() for _ in range(int(count) - 64)]


def check_every_read_when_full():
    ann, bob = Engineer("ann"), Engineer("bob")
    run_bad_set(ann, bob)
    fill_memory(ann)

    def read_all(request):
        if request == "BENCH":
            return Bench(timeout=60).expect_set("68")
        reader = Engineer("bob")
        reader.send(request)
        if request == "WATCH":
            assert reader.read() == ["OK"]
        assert read_listing(reader, "68")[-1:] == ([] if request == "REVIEW 68" else [["SWITCH", "68", "rig"]])

    at_once(read_all, ["BENCH", "SHOW", "REVIEW 68", "WATCH"] * 25)


# The bench is still in the middle of the bad set when that's discarded, and memory fills again.
def check_slow_bench_when_full():
    ann, bob = Engineer("ann"), Engineer("bob")
    run_bad_set(ann, bob)
    bench = Bench()
    bob.ok("SWITCH 65 rig")
    bob.ok("DISCARD 68")
    fill_memory(ann)
    time.sleep(3)
    bench.expect_set("68")
    bench.expect_set("65")


# Each reader pauses in a different version of all the tables. Together, those wouldn't fit.
def check_paused_readers():
    ann = Engineer("ann")
    create_largest_tables(ann)
    batch = "BATCH " + " ; ".join(f"RAISE t{number} 64 0 0 1" for number in range(64))
    readers = [Engineer("bob") for _ in range(30)]
    for reader in readers:
        reader.socket.setsockopt(socket.SOL_SOCKET, socket.SO_RCVBUF, 65536)

    # While there's room, a reader may pause, and still gets the tables that it asked for.
    readers[0].send("SHOW")
    readers[0].socket.recv(1, socket.MSG_PEEK)
    ann.ok(batch)
    time.sleep(5)
    assert read_listing(readers[0], "65") == []

    for reader in readers:
        reader.send("SHOW\nSHOW")
        reader.socket.recv(1, socket.MSG_PEEK)
        deadline = time.monotonic() + 20
        while not write(ann, batch):
            assert time.monotonic() < deadline
            time.sleep(0.5)


# Each client sends a large read and an increase, and closes its sending side.
def send_and_close(request):
    ann = Engineer("ann")
    create_largest_tables(ann)
    clients = [Engineer("bob") for _ in range(60)]
    for client in clients:
        client.send(f"{request}\nRAISE t1 64 0 0 1")
        client.socket.shutdown(socket.SHUT_WR)

    def read_replies(client):
        heading = client.read()
        assert heading[::2] == ["OK", "64"], heading
        assert all(len(client.read()[-1]) == 64 * 64 * 12 - 1 for _ in range(64))
        assert client.read()[0] == "OK" and client.read() == []

    at_once(read_replies, clients)
    assert ann.ok("TRY RAISE t1 64 0 0 1") == ["124", "1"]
    assert ann.read() == ["CELLS", "t1", "0", "0", "-799939.125"]


def check_closing_after_show():
    send_and_close("SHOW")


def check_closing_after_try():
    send_and_close(LARGEST_TRY)


# Each kind of request that changes nothing is sent by several clients, and half of them close.
def check_closing_changes_no_reply():
    run_bad_set(Engineer("ann"), Engineer("bob"))
    line_counts = {
        "SHOW": 70,
        "REVIEW 65": 65,
        LARGEST_TRY: 65,
        "WATCH": 71,
        "WATCH 0": 71,
        "LOOKUP t0 0 0": 1,
        "DISCARD 68": 1,
    }
    clients = [(Engineer("bob"), request, closes) for request in line_counts for closes in [False, True] * 8]

    def digest_of_replies(client):
        engineer, request, closes = client
        engineer.send(request)
        if closes:
            engineer.socket.shutdown(socket.SHUT_WR)
        return request, hash(tuple(hash(engineer.lines.readline()) for _ in range(line_counts[request])))

    replies = set(at_once(digest_of_replies, clients))
    assert len(replies) == len(line_counts), sorted(request[:9] for request, _ in replies)


for check, memory in [
    (check_drop_after_many_removals, "64M"),
    (check_proposal_gets_a_reply, "32M"),
    (check_every_request_gets_a_reply, "32M"),
    (check_every_request_gets_a_reply, "128M"),
    (check_drop_when_full, "64M"),
    (check_rollback_when_full, "256M"),
    (check_rollback_when_full, "128M"),
    (check_every_read_when_full, "64M"),
    (check_every_read_when_full, "256M"),
    (check_slow_bench_when_full, "128M"),
    (check_paused_readers, "64M"),
    (check_closing_after_show, "1G"),
    (check_closing_after_try, "256M"),
    (check_closing_changes_no_reply, "64M"),
]:
    print(check.__name__, memory, flush=True)
    with server_with(memory):
        check()
