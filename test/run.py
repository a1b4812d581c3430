#!/usr/bin/env python3
"""Runs the built server on real sockets: under load, on the largest datagrams, through a kill, and
with too little memory. The test runner sets PROGRAM and PORT."""
import contextlib
import json
import os
import random
import socket
import struct
import subprocess
import time

PORT = int(os.environ["PORT"])
TOKEN = "0123456789abcdef0123456789abcdef"
MAX_DATAGRAM = 65_507
ROUTER = socket.socket(socket.AF_INET, socket.SOCK_DGRAM)
V5_RECORD = struct.Struct("!IIIHHIIIIHHBBB9x")

with open("config.json", "w") as file:
    acme = {"name": "acme", "listen": f"127.0.0.1:{PORT + 1}", "routers": ["127.0.0.1/32"],
            "networks": ["10.0.0.0/8"]}
    json.dump({"companies": [acme], "wait_seconds": 1}, file)


@contextlib.contextmanager
def server(data, **settings):
    command = [os.environ["PROGRAM"], "--listen", f"127.0.0.1:{PORT}", "--config", "config.json",
               "--data", data]
    environment = dict(os.environ, PLANNER_TOKENS=f"ann:{TOKEN}", **settings)
    process = subprocess.Popen(command, env=environment, stdout=subprocess.PIPE)
    try:
        assert process.stdout.readline().startswith(b"listening"), "the server didn't start"
        yield process
    finally:
        process.kill()
        process.wait()


def ask(question):
    """Returns the answer's lines, or no lines for a machine that isn't in the map."""
    with socket.create_connection(("127.0.0.1", PORT), 30) as client, client.makefile() as reply:
        client.sendall(f"AUTH {TOKEN}\n{question}\n".encode())
        assert reply.readline() == "OK 0\n"
        status = reply.readline()
        if status == "ERR that machine isn't in the map\n":
            return []
        assert status.startswith("OK "), status
        return [reply.readline().strip() for _ in range(int(status.split()[1]))]


def fields(line):
    return dict(word.split("=") for word in line.split() if "=" in word)


def counter(name):
    return sum(int(fields(line).get(name, 0)) for line in ask("ROUTERS"))


def wait_until(what, test):
    deadline = time.monotonic() + 60
    while not test():
        assert time.monotonic() < deadline, f"gave up waiting until {what}"
        time.sleep(0.01)


def send(datagram):
    """Waits until it's saved, so that a slow machine can't lose it."""
    before = counter("datagrams")
    ROUTER.sendto(datagram, ("127.0.0.1", PORT + 1))
    wait_until("a datagram is saved", lambda: counter("datagrams") > before)


def netflow5(connections, engine=0):
    """Both directions of each (client, client's port, server), with hosts numbered in 10.0.0.0/8."""
    body = b""
    for client, port, host in connections:
        a, b = 0x0A000000 + client, 0x0A000000 + host
        body += V5_RECORD.pack(a, b, 0, 1, 2, 5, 1000, 9000, 9500, port, 443, 0, 0x1B, 6)
        body += V5_RECORD.pack(b, a, 0, 2, 1, 5, 9000, 9002, 9500, 443, port, 0, 0x1B, 6)
    now = time.time()
    return struct.pack("!HHIIIIHH", 5, 2 * len(connections), 10_000, int(now), int(now % 1 * 1e9),
                       0, engine, 0) + body


def ipfix(elements, records):
    template = struct.pack("!HH", 256, len(elements))
    template += b"".join(struct.pack("!HH", *element) for element in elements)
    body = b"".join(records)
    sets = struct.pack("!HH", 2, 4 + len(template)) + template
    sets += struct.pack("!HH", 256, 4 + len(body)) + body
    return struct.pack("!HHIII", 10, 16 + len(sets), int(time.time()), 0, 0) + sets


def in_largest_datagrams(connections):
    size = (MAX_DATAGRAM - 24) // 96
    return [connections[at:at + size] for at in range(0, len(connections), size)]


def totals():
    rows = [fields(line) for line in ask("DEPENDENTS acme:10.0.0.1")]
    return [sum(int(row[name]) for row in rows) for name in ("conversations", "bytes_in", "bytes_out")]


def a_large_network_is_counted_once_through_a_kill():
    clients = 50_000
    batches = in_largest_datagrams([(2 + n, 50_000, 1) for n in range(clients)])
    with server("large"):
        for batch in batches:
            for datagram in [netflow5(batch, engine) for engine in (1, 2)]:
                send(datagram)

    with server("large") as process:
        expected = [clients, clients * 1000, clients * 9000]
        wait_until("every client is counted", lambda: totals()[0] >= clients)
        time.sleep(3)  # Any copy that was going to be counted has been by now.
        assert totals() == expected, totals()
        assert ask("SERVICES") == [f"acme:10.0.0.1 tcp/443 dependents={clients}"]
        assert [fields(line)["size"] for line in ask("GROUPS")] == [str(clients + 1)]
        assert len(ask("GROUP acme:10.0.0.1")) == clients + 1
        assert len(ask("DEPENDENCIES acme:10.0.0.2")) == 1
        process.terminate()
        assert process.wait(20) == 0


def the_worst_datagrams_do_no_harm():
    with server("odd"):
        send(random.Random(1).randbytes(MAX_DATAGRAM))
        send(ipfix([(4, 1)], [b"\x01"] * (MAX_DATAGRAM - 32)))

        # As many translations of one port as fit, each for another machine.
        binding = [(230, 1), (4, 1), (8, 4), (7, 2), (225, 4)]
        send(ipfix(binding, [struct.pack("!BBIHI", 8, 6, 0x0A010000 + n, 9, 0x0A090909)
                             for n in range(5_450)]))
        send(netflow5([(0x090909, 9, 1)] * 680))
        send(netflow5([(2, 50_000, 1)]))
        wait_until("the ordinary flow is counted", lambda: totals() == [1, 1000, 9000])
        found = [counter(name) for name in ("malformed", "ignored", "translations", "ambiguous")]
        assert found == [1, MAX_DATAGRAM - 32, 5_450, 1_360], found


def the_map_keeps_growing_when_memory_is_short():
    with server("short", STET_MEMORY="64M"):
        # These conversations wouldn't all fit, and a burst like this may lose some of them.
        connections = [(2 + n % 100, 32_768 + n // 100, 1) for n in range(200_000)]
        for batch in in_largest_datagrams(connections):
            ROUTER.sendto(netflow5(batch), ("127.0.0.1", PORT + 1))
            time.sleep(0.002)

        def a_new_client_is_seen():
            ROUTER.sendto(netflow5([(999, 50_000, 1)]), ("127.0.0.1", PORT + 1))
            time.sleep(0.5)
            return ask("DEPENDENCIES acme:10.0.3.231")

        wait_until("a new client is seen", a_new_client_is_seen)


a_large_network_is_counted_once_through_a_kill()
the_worst_datagrams_do_no_harm()
the_map_keeps_growing_when_memory_is_short()
