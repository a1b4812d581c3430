"""Starts the built server, and plays its routers and planners. The test runner sets PROGRAM and
PORT."""
import contextlib
import json
import os
import socket
import struct
import subprocess
import time

PORT = int(os.environ["PORT"])
TOKEN = "0123456789abcdef0123456789abcdef"
MAX_DATAGRAM = 65_507
OUTSIDE = 20 << 24  # This host number is 30.0.0.0.
ROUTER = socket.socket(socket.AF_INET, socket.SOCK_DGRAM)
V5_RECORD = struct.Struct("!IIIHHIIIIHHBBB9x")


def start(data, port=PORT, networks=("10.0.0.0/8",), remember_seconds=3600, **settings):
    acme = {"name": "acme", "listen": f"127.0.0.1:{port + 1}", "routers": ["127.0.0.1/32"],
            "networks": networks}
    with open("config.json", "w") as file:
        json.dump({"companies": [acme], "wait_seconds": 1, "remember_seconds": remember_seconds}, file)

    command = [os.environ["PROGRAM"], "--listen", f"127.0.0.1:{port}", "--config", "config.json",
               "--data", data]
    environment = dict(os.environ, PLANNER_TOKENS=f"ann:{TOKEN}", **settings)
    return subprocess.Popen(command, env=environment, stdout=subprocess.PIPE)


@contextlib.contextmanager
def server(data, **options):
    process = start(data, **options)
    try:
        assert process.stdout.readline().startswith(b"listening"), "the server didn't start"
        yield process
    finally:
        process.kill()
        process.wait()


def ask(question):
    """Returns the answer's lines, or no lines for a machine that isn't in the map."""
    with socket.create_connection(("127.0.0.1", PORT), 30) as client, client.makefile() as reply:
        client.sendall(f"AUTH {TOKEN}\n{question}\n".encode())
        assert reply.readline() == "OK 0\n"
        status = reply.readline()
        if status == "ERR that machine isn't in the map\n":
            return []
        assert status.startswith("OK "), status
        return [reply.readline().strip() for _ in range(int(status.split()[1]))]


def fields(line):
    return dict(word.split("=") for word in line.split() if "=" in word)


def counter(name):
    return sum(int(fields(line).get(name, 0)) for line in ask("ROUTERS"))


def wait_until(what, test):
    deadline = time.monotonic() + 60
    while not test():
        assert time.monotonic() < deadline, f"gave up waiting until {what}"
        time.sleep(0.01)


def send(datagram):
    """Waits until it's saved, so that a slow machine can't lose it."""
    before = counter("datagrams")
    ROUTER.sendto(datagram, ("127.0.0.1", PORT + 1))
    wait_until("a datagram is saved", lambda: counter("datagrams") > before)


def netflow5(connections, engine=0, service=443):
    """Both directions of each (client, client's port, server), with hosts numbered in 10.0.0.0/8."""
    body = b""
    for client, port, host in connections:
        a, b = 0x0A000000 + client, 0x0A000000 + host
        body += V5_RECORD.pack(a, b, 0, 1, 2, 5, 1000, 9000, 9500, port, service, 0, 0x1B, 6)
        body += V5_RECORD.pack(b, a, 0, 2, 1, 5, 9000, 9002, 9500, service, port, 0, 0x1B, 6)
    now = time.time()
    return struct.pack("!HHIIIIHH", 5, 2 * len(connections), 10_000, int(now), int(now % 1 * 1e9),
                       0, engine, 0) + body


def ipfix(elements, records):
    template = struct.pack("!HH", 256, len(elements))
    template += b"".join(struct.pack("!HH", *element) for element in elements)
    body = b"".join(records)
    sets = struct.pack("!HH", 2, 4 + len(template)) + template
    sets += struct.pack("!HH", 256, 4 + len(body)) + body
    return struct.pack("!HHIII", 10, 16 + len(sets), int(time.time()), 0, 0) + sets


def in_largest_datagrams(connections):
    size = (MAX_DATAGRAM - 24) // 96
    return [connections[at:at + size] for at in range(0, len(connections), size)]
