# What the scripts in this folder share.
import os
import socket
import subprocess
import time

PROGRAM, PORT = os.environ["PROGRAM"], int(os.environ["PORT"])
ADDRESS = f"127.0.0.1:{PORT}"
TOKENS = {name: f"the-test-token-of-{name}" for name in ["ann", "bob", "rig"]}
ENV = {
    **os.environ,
    "ENGINEERS": f"ann:{TOKENS['ann']},bob:{TOKENS['bob']}",
    "BENCHES": f"rig:{TOKENS['rig']}",
    "BENCH_TOKEN": TOKENS["rig"],
}
servers, slowest = [], {}


class Engineer:
    def __init__(self, name):
        self.socket = socket.create_connection(("127.0.0.1", PORT), timeout=120)
        self.lines = self.socket.makefile()
        self.ok(f"ENGINEER {TOKENS[name]}")

    def send(self, request):
        self.socket.sendall(f"{request}\n".encode())

    def read(self):
        return self.lines.readline().split()

    def ok(self, request):
        started = time.monotonic()
        self.send(request)
        reply = self.read()
        assert reply[0] == "OK", (request[:40], reply)
        verb = request.split()[0]
        slowest[verb] = max(slowest.get(verb, 0), time.monotonic() - started)
        return reply[1:]

    def listing(self, request):
        return [self.read() for _ in range(int(self.ok(request)[1]))]


def start_server(data="data", **settings):
    command = [PROGRAM, "serve", "--listen", ADDRESS, "--data", data]
    server = subprocess.Popen(command, env={**ENV, **settings}, stdout=subprocess.PIPE)
    servers.append(server)
    assert server.stdout.readline().startswith(b"listening")
    return server


def bench_reading():
    bench = subprocess.run(
        [PROGRAM, "bench", "--server", ADDRESS], env=ENV, input="90 25\n", text=True, capture_output=True, timeout=120
    )
    assert bench.returncode == 0, bench
    return bench.stdout


# Each table has axes of its own, and every number is as long as a number can be.
def create(number, cell, temperature_count=64):
    def axis(count):
        return ",".join(f"-{999000 - 14000 * i - number}.125" for i in range(count))

    rows = "/".join([",".join([cell] * temperature_count)] * 64)
    return f"CREATE t{number} {axis(temperature_count)} {axis(64)} {rows}"
