# What the scripts in this folder share.
import os
import socket
import subprocess
import tempfile
import time
from concurrent.futures import ThreadPoolExecutor

PROGRAM, PORT = os.environ["PROGRAM"], int(os.environ["PORT"])
ADDRESS = f"127.0.0.1:{PORT}"
TOKENS = {name: f"the-test-token-of-{name}" for name in ["ann", "bob", "rig"]}
ENV = {
    **os.environ,
    "ENGINEERS": f"ann:{TOKENS['ann']},bob:{TOKENS['bob']}",
    "BENCHES": f"rig:{TOKENS['rig']}",
    "BENCH_TOKEN": TOKENS["rig"],
}
DOWN = [["ERR", "down"]]
servers, slowest = [], {}


class Engineer:
    def __init__(self, name):
        self.socket = socket.create_connection(("127.0.0.1", PORT), timeout=120)
        self.lines = self.socket.makefile()
        self.ok(f"ENGINEER {TOKENS[name]}")

    def send(self, request):
        self.socket.sendall(f"{request}\n".encode())

    def read(self):
        return self.lines.readline().split()

    def ok(self, request):
        started = time.monotonic()
        self.send(request)
        reply = self.read()
        assert reply[0] == "OK", (request[:40], reply)
        verb = request.split()[0]
        slowest[verb] = max(slowest.get(verb, 0), time.monotonic() - started)
        return reply[1:]

    def listing(self, request):
        return [self.read() for _ in range(int(self.ok(request)[1]))]


def start_server(data="data", **settings):
    command = [PROGRAM, "serve", "--listen", ADDRESS, "--data", data]
    server = subprocess.Popen(command, env={**ENV, **settings}, stdout=subprocess.PIPE)
    servers.append(server)
    assert server.stdout.readline().startswith(b"listening")
    return server


def bench_reading():
    bench = subprocess.run(
        [PROGRAM, "bench", "--server", ADDRESS], env=ENV, input="90 25\n", text=True, capture_output=True, timeout=120
    )
    assert bench.returncode == 0, bench
    return bench.stdout


# Each table has axes of its own, and every number is as long as a number can be.
def create(number, cell, temperature_count=64):
    def axis(count):
        return ",".join(f"-{999000 - 14000 * i - number}.125" for i in range(count))

    rows = "/".join([",".join([cell] * temperature_count)] * 64)
    return f"CREATE t{number} {axis(temperature_count)} {axis(64)} {rows}"


def at_once(work, items):
    with ThreadPoolExecutor(len(items)) as pool:
        return list(pool.map(work, items))


# Returns the revision, or None if there's no room. Any other reply is wrong, and so is none at all.
def write(engineer, request, refusals=DOWN):
    engineer.send(request)
    reply = engineer.read()
    assert reply[:1] == ["OK"] or reply[:2] in refusals, (request[:40], reply)
    return reply[1] if reply[0] == "OK" else None


def create_largest_tables(ann):
    for number in range(64):
        assert ann.ok(create(number, "-800000.125")) == [str(number + 1)]


def run_bad_set(ann, bob):
    create_largest_tables(ann)
    assert ann.ok("PROPOSE 64") + bob.ok("APPROVE 65") + ann.ok("RAISE t0 64 0 0 1") == ["65", "66", "67"]
    assert ann.ok("PROPOSE 67") + bob.ok("APPROVE 68") + bob.ok("SWITCH 68 rig") == ["68", "69", "70"]


# Ever smaller writes use up the last of the room. The tables have to be the largest.
# Returns how much that added to every cell of t0.
def fill_memory(ann, refusals=DOWN):
    [revision, _] = ann.ok("TRY RAISE t0 64 0 0 0")
    ann.read()
    while write(ann, f"PROPOSE {revision}", refusals):
        pass
    return len(list(iter(lambda: write(ann, "RAISE t0 64 0-63 0-63 1"), None)))


# Gives each check a new server with that much memory.
def run_checks(checks):
    for check, memory in checks:
        print(check.__name__, memory, flush=True)
        with tempfile.TemporaryDirectory(dir=".") as data:
            server = start_server(data, STET_MEMORY=memory)
            try:
                check()
            finally:
                server.kill()
                server.wait()
