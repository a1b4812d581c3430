#!/usr/bin/env python3
"""With 128 MB, 50 machines reach 600,000 outside hosts. It takes about a minute. In an empty folder:

    PROGRAM=…/tmp/main PORT=7000 …/slow/internet.py
"""
import os
import sys
import time

sys.path.insert(0, os.path.join(os.path.dirname(__file__), "..", "test"))
from harness import OUTSIDE, ask, fields, in_largest_datagrams, netflow5, send, server, wait_until

MACHINES, HOSTS = 50, 12_000

with server("data", remember_seconds=2, STET_MEMORY="128M"):
    connections = [(257 + n % MACHINES, 50_000, OUTSIDE + n) for n in range(MACHINES * HOSTS)]
    for batch in in_largest_datagrams(connections):
        send(netflow5(batch))
        time.sleep(0.05)

    send(netflow5([(1, 50_000, 2)], service=5432))
    wait_until("the last conversation is counted", lambda: ask("DEPENDENTS acme:10.0.0.2"))
    groups = ask("GROUPS")
    assert len(groups) == 51 and groups[0] == "size=2 uncertain=0 acme:10.0.0.1 acme:10.0.0.2", groups
    assert ask("SERVICES") == ["acme:10.0.0.2 tcp/5432 dependents=1"]
    for machine in range(1, MACHINES + 1):
        rows = [fields(line) for line in ask(f"DEPENDENCIES acme:10.0.1.{machine}")]
        sums = [sum(int(row[name]) for row in rows) for name in ("conversations", "bytes_in", "bytes_out")]
        assert (len(rows), sums) == (101, [HOSTS, HOSTS * 1000, HOSTS * 9000]), (len(rows), sums)
