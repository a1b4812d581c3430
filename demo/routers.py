#!/usr/bin/env python3
"""Plays the routers of demo/config.json, and sends a little traffic as IPFIX."""
import socket
import struct
import time

ACME, BOLT, GATEWAY = 2055, 2056, 2057
TCP, UDP = 6, 17
SYN, REFUSAL, WHOLE_CONNECTION = 0x02, 0x14, 0x1B
DAY_MS = 86_400_000
NOW_MS = int(time.time() * 1000) - 5000

# Each field is an element's number and its size.
KEY = [(8, 4), (7, 2), (12, 4), (11, 2), (4, 1)]
FLOW = KEY + [(6, 1), (1, 8), (2, 8), (152, 8), (153, 8)]
NAT_SESSION = KEY + [(225, 4), (227, 2), (226, 4), (228, 2), (230, 1), (323, 8)]


def end(text):
    host, port = text.split(":")
    return socket.inet_aton(host) + struct.pack("!H", int(port))


def export(port, router, fields, records):
    template = struct.pack("!HH", 256, len(fields)) + b"".join(struct.pack("!HH", *f) for f in fields)
    sets = b"".join(struct.pack("!HH", id, 4 + len(body)) + body
                    for id, body in [(2, template), (256, b"".join(records))])
    header = struct.pack("!HHIII", 10, 16 + len(sets), int(time.time()), 0, router)
    with socket.socket(socket.AF_INET, socket.SOCK_DGRAM) as sender:
        sender.sendto(header + sets, ("127.0.0.1", port))


def flow(source, destination, size, start, protocol=TCP, flags=WHOLE_CONNECTION):
    counts = struct.pack("!BBQQQQ", protocol, flags, size, 1 + size // 1000, start, start + 500)
    return end(source) + end(destination) + counts


def conversation(client, server, sent, received, days_ago=0, protocol=TCP):
    start = NOW_MS - days_ago * DAY_MS
    return [flow(client, server, sent, start, protocol), flow(server, client, received, start + 2, protocol)]


# Three of acme's routers see its web server use its database.
for router in (1, 2, 3):
    export(ACME, router, FLOW, conversation("10.0.0.1:50000", "10.0.0.2:5432", 4000, 90_000))

# Payroll uses the same database once a month.
for days_ago in (61, 31, 0):
    export(ACME, 1, FLOW, conversation("10.0.0.7:50000", "10.0.0.2:5432", 2000, 500_000, days_ago))

# A scanner is refused.
export(ACME, 1, FLOW, [flow("10.0.0.66:50000", "10.0.0.2:22", 60, NOW_MS, flags=SYN),
                       flow("10.0.0.2:22", "10.0.0.66:50000", 40, NOW_MS + 1, flags=REFUSAL)])

# Bolt's 10.0.0.1 reaches that database through the gateway, and both companies see it.
inside, outside = ("10.0.0.1:51000", "100.64.1.2:5432"), ("100.64.2.9:40000", "10.0.0.2:5432")
session = end(inside[0]) + end(inside[1]) + bytes([TCP]) + end(outside[0]) + end(outside[1])
export(GATEWAY, 1, NAT_SESSION, [session + struct.pack("!BQ", 4, NOW_MS)])
export(BOLT, 1, FLOW, conversation(*inside, 700, 12_000))
export(ACME, 1, FLOW, conversation(*outside, 700, 12_000))

# Bolt's own 10.0.0.2 is a file server, and everyone there uses its DNS server.
export(BOLT, 1, FLOW, conversation("10.0.0.3:800", "10.0.0.2:2049", 9000, 300_000))
for host in (1, 2, 3):
    export(BOLT, 1, FLOW, conversation(f"10.0.0.{host}:52000", "10.0.0.53:53", 70, 120, protocol=UDP))
