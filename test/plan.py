#!/usr/bin/env python3
"""With 60,000 dependencies and 5,000 waivers, each command answers within two seconds, and no
datagram is lost meanwhile."""
import threading
import time
from concurrent.futures import ThreadPoolExecutor

from harness import (PORT, ROUTER, ask, counter, fields, in_largest_datagrams, netflow5, send, server,
                     wait_until)


def a_large_plan_is_quick_while_records_come_in():
    clients, waivers = 60_000, 5_000
    finished = threading.Event()

    def keep_sending():
        sent = 0
        while not finished.wait(0.02):
            ROUTER.sendto(netflow5([(2 + n, 1024 + sent, 1) for n in range(15)]), ("127.0.0.1", PORT + 1))
            sent += 1
        return sent

    def quickly(question):
        began = time.monotonic()
        lines = ask(question)
        assert time.monotonic() - began < 2, f"{question} took {time.monotonic() - began:.1f} s"
        return lines

    with server("plan"), ThreadPoolExecutor(16) as pool:
        for batch in in_largest_datagrams([(2 + n, 50_000, 1) for n in range(clients)]):
            send(netflow5(batch))
        wait_until("every client is counted",
                   lambda: ask("SERVICES") == [f"acme:10.0.0.1 tcp/443 dependents={clients}"])
        names = [f"acme:10.0.{host >> 8}.{host & 255}" for host in range(2, 2 + waivers)]
        names[::2] = [name.removeprefix("acme:") for name in names[::2]]
        list(pool.map(ask, [f"WAIVE {name} tcp/443 *" for name in names]))

        before = counter("datagrams")
        traffic = pool.submit(keep_sending)
        try:
            tied = clients - waivers + 1
            assert [fields(line)["covers"] for line in quickly("WAIVERS")] == ["1"] * waivers
            assert len(quickly("CLIENTS")) == clients
            assert len(quickly("GROUPS")) == waivers + 1
            assert len(quickly("GROUP acme:10.0.0.1")) == tied
            assert len(quickly("MOVE acme:10.0.0.1 2027-03-06")) == tied
            assert quickly("WAIVE * * acme:10.0.0.1") == []
            assert quickly("MOVE acme:10.0.0.1 2027-03-13") == ["acme:10.0.0.1 was=2027-03-06"]
            assert quickly("UNWAIVE * * acme:10.0.0.1") == []
            assert len(quickly("WEEKEND 2027-03-13")) == 1 + clients
            assert len(quickly("WEEKEND 2027-03-06")) == 2 * (tied - 1)
            assert len(quickly("WEEKEND none")) == 2 * waivers
            plan = [f"2027-03-06 machines={tied - 1} conflicts={tied - 1} uncertain=0",
                    f"2027-03-13 machines=1 conflicts={tied - 1} uncertain=0",
                    f"none machines={waivers} conflicts=0 uncertain=0"]
            assert quickly("PLAN") == plan

            # The same goes for addresses by themselves, and these leave the plan as it was.
            assert len(quickly("DEPENDENTS 10.0.0.1")) == clients
            assert len(quickly("DEPENDENCIES 10.0.0.2")) == 1
            assert len(quickly("GROUP 10.0.0.1")) == tied
            assert len(quickly("MOVE 10.0.0.2 none")) == 1
            assert quickly("WAIVE 10.0.0.2 * 10.0.0.1") == []
            assert quickly("UNWAIVE 10.0.0.2 * 10.0.0.1") == []
        finally:
            finished.set()

        wait_until("every datagram is saved", lambda: counter("datagrams") == before + traffic.result())

    with server("plan"):
        assert ask("PLAN") == plan and len(ask("WAIVERS")) == waivers


a_large_plan_is_quick_while_records_come_in()
