# What the scripts in this folder share. Each lists its checks in a call of `run_checks`.
import os
import socket
import subprocess
import tempfile
import time
from concurrent.futures import ThreadPoolExecutor

PROGRAM, PORT = os.environ["PROGRAM"], int(os.environ["PORT"])
ADDRESS = f"127.0.0.1:{PORT}"
TOKENS = {name: f"the-test-token-of-{name}" for name in ["ann", "bob", "rig"]}
ENV = {
    **os.environ,
    "ENGINEERS": f"ann:{TOKENS['ann']},bob:{TOKENS['bob']}",
    "BENCHES": f"rig:{TOKENS['rig']}",
    "BENCH_TOKEN": TOKENS["rig"],
}
DOWN = [["ERR", "down"]]

# The longest that a reply has taken, in seconds, by the request's verb.
slowest = {}


# ## The server


class Server:
    def start(self, data, memory):
        self.data, self.memory = data, memory
        command = [PROGRAM, "serve", "--listen", ADDRESS, "--data", data]
        env = {**ENV, "STET_MEMORY": memory} if memory else ENV
        self.process = subprocess.Popen(command, env=env, stdout=subprocess.PIPE)
        assert self.process.stdout.readline().startswith(b"listening")

    def kill(self):
        self.process.kill()
        self.process.wait()

    def kill_and_restart(self):
        self.kill()
        self.start(self.data, self.memory)

    # Returns the exit code.
    def shut_down(self):
        self.process.terminate()
        return self.process.wait(30)


# A script has one port, so it runs one server at a time.
server = Server()


# Each entry is a check, its server's memory limit or None, and any arguments for the check.
# Each gets a new server with no data.
def run_checks(checks):
    for check, memory, *arguments in checks:
        print(check.__name__, memory, *arguments, flush=True)
        with tempfile.TemporaryDirectory(dir=".") as data:
            try:
                server.start(data, memory)
                check(*arguments)
            finally:
                server.kill()


# ## Clients


class Engineer:
    def __init__(self, name):
        self.socket = socket.create_connection(("127.0.0.1", PORT), timeout=120)
        self.lines = self.socket.makefile()
        self.ok(f"ENGINEER {TOKENS[name]}")

    def send(self, request):
        self.socket.sendall(f"{request}\n".encode())

    def read(self):
        return self.lines.readline().split()

    def ok(self, request):
        started = time.monotonic()
        self.send(request)
        reply = self.read()
        assert reply[0] == "OK", (request[:40], reply)
        verb = request.split()[0]
        slowest[verb] = max(slowest.get(verb, 0), time.monotonic() - started)
        return reply[1:]

    def listing(self, request):
        return [self.read() for _ in range(int(self.ok(request)[1]))]


def bench_reading():
    bench = subprocess.run(
        [PROGRAM, "bench", "--server", ADDRESS], env=ENV, input="90 25\n", text=True, capture_output=True, timeout=120
    )
    assert bench.returncode == 0, bench
    return bench.stdout


def at_once(work, items):
    with ThreadPoolExecutor(len(items)) as pool:
        return list(pool.map(work, items))


# ## The largest tables


# Each table has axes of its own, and every number is as long as a number can be.
def line_to_create(number, cell, temperature_count=64):
    def axis(count):
        return ",".join(f"-{999000 - 14000 * i - number}.125" for i in range(count))

    rows = "/".join([",".join([cell] * temperature_count)] * 64)
    return f"CREATE t{number} {axis(temperature_count)} {axis(64)} {rows}"


# Creates t0 to t63, in revisions 1 to 64.
def create_largest_tables(ann):
    for number in range(64):
        assert ann.ok(line_to_create(number, "-800000.125")) == [str(number + 1)]


# Returns a batch's steps, one for each table. In `step`, {table} is its name, and {next} is the next one's.
def on_every_table(step):
    return " ; ".join(step.format(table=f"t{n}", next=f"t{(n + 1) % 64}") for n in range(64))


GOOD_SET, BAD_SET = "65", "68"


# Creates the largest tables, and approves them as GOOD_SET. BAD_SET differs in t0's first cell, which
# is higher by 1. The bench is left switched to BAD_SET, at revision 70.
def make_good_and_bad_sets(ann, bob):
    create_largest_tables(ann)
    assert ann.ok("PROPOSE 64") + bob.ok(f"APPROVE {GOOD_SET}") == [GOOD_SET, "66"]
    assert ann.ok("RAISE t0 64 0 0 1") == ["67"]
    assert ann.ok("PROPOSE 67") + bob.ok(f"APPROVE {BAD_SET}") == [BAD_SET, "69"]
    assert bob.ok(f"SWITCH {BAD_SET} rig") == ["70"]


# ## Filling the memory


# Returns the revision, or None if there's no room. Any other reply is wrong, and so is none at all.
def write_if_room(engineer, request, refusals=DOWN):
    engineer.send(request)
    reply = engineer.read()
    assert reply[:1] == ["OK"] or reply[:2] in refusals, (request[:40], reply)
    return reply[1] if reply[0] == "OK" else None


# Raises all of t0, which had 64 by 64 cells at `revision`, until the feed's copies of those cells have
# filled the memory. Returns how much that added to each cell.
def fill_memory_with_feed(ann, revision):
    for added in range(2000):
        if not write_if_room(ann, f"RAISE t0 {revision} 0-63 0-63 1"):
            return added
    raise AssertionError("the feed is full, and there's still memory")


# Fills most of it with sets of the largest tables, and the rest with the feed. Returns how much that
# added to each cell of t0.
def fill_memory(ann, refusals=DOWN):
    [revision, _] = ann.ok("TRY RAISE t0 64 0 0 0")
    ann.read()
    while write_if_room(ann, f"PROPOSE {revision}", refusals):
        pass
    return fill_memory_with_feed(ann, 64)
