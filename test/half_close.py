#!/usr/bin/env python3
# Clients close their sending side, and go on reading from the built server.
import socket

from harness import (
    BAD_SET, GOOD_SET, Engineer, at_once, create_largest_tables, fill_memory, make_good_and_bad_sets,
    on_every_table, run_checks,
)

LARGEST_TRY = "TRY " + on_every_table("RAISE {table} 64 0-63 0-63 1")


# Each client sends a large read and an increase, and closes its sending side.
def send_and_close(request):
    ann = Engineer("ann")
    create_largest_tables(ann)
    clients = [Engineer("bob") for _ in range(60)]
    for client in clients:
        client.send(f"{request}\nRAISE t1 64 0 0 1")
        client.socket.shutdown(socket.SHUT_WR)

    def read_replies(client):
        heading = client.read()
        assert heading[::2] == ["OK", "64"], heading
        assert all(len(client.read()[-1]) == 64 * 64 * 12 - 1 for _ in range(64))
        assert client.read()[0] == "OK" and client.read() == []

    at_once(read_replies, clients)
    assert ann.ok("TRY RAISE t1 64 0 0 1") == ["124", "1"]
    assert ann.read() == ["CELLS", "t1", "0", "0", "-799939.125"]


def check_closing_after_show():
    send_and_close("SHOW")


def check_closing_after_try():
    send_and_close(LARGEST_TRY)


# Each kind of request that changes nothing is sent by several clients, and half of them close.
def check_closing_changes_no_reply():
    make_good_and_bad_sets(Engineer("ann"), Engineer("bob"))
    line_counts = {
        "SHOW": 70,
        f"REVIEW {GOOD_SET}": 65,
        LARGEST_TRY: 65,
        "WATCH": 71,
        "WATCH 0": 71,
        "LOOKUP t0 0 0": 1,
        f"DISCARD {BAD_SET}": 1,
    }
    clients = [(Engineer("bob"), request, closes) for request in line_counts for closes in [False, True] * 8]

    def digest_of_replies(client):
        engineer, request, closes = client
        engineer.send(request)
        if closes:
            engineer.socket.shutdown(socket.SHUT_WR)
        return request, hash(tuple(hash(engineer.lines.readline()) for _ in range(line_counts[request])))

    replies = set(at_once(digest_of_replies, clients))
    assert len(replies) == len(line_counts), sorted(request[:9] for request, _ in replies)


def check_watcher_gets_its_own_change():
    assert Engineer("ann").ok("CREATE fan 60,80,100 0 0,40,100") == ["1"]
    bob = Engineer("bob")
    bob.send("WATCH 1\nRAISE fan 1 0 0 5")
    bob.socket.shutdown(socket.SHUT_WR)
    assert bob.lines.read() == "OK\nOK 2\nCHANGE 2 bob CELLS fan 0 0 5\n"


def check_try_that_never_fits():
    ann = Engineer("ann")
    create_largest_tables(ann)
    fill_memory(ann)
    bob = Engineer("bob")
    for engineer in [ann, bob]:
        engineer.send(LARGEST_TRY)
    bob.socket.shutdown(socket.SHUT_WR)
    assert bob.read()[:2] == ann.read()[:2] == ["ERR", "full"]


run_checks([
    (check_closing_after_show, "1G"),
    (check_closing_after_try, "256M"),
    (check_closing_changes_no_reply, "64M"),
    (check_watcher_gets_its_own_change, "1G"),
    (check_try_that_never_fits, "64M"),
])
