#!/usr/bin/env python3
"""Runs the built server on real sockets: under load, on the largest datagrams, through a kill, with
too little memory, and beside a second server."""
import itertools
import random
import struct
import time

from harness import (MAX_DATAGRAM, OUTSIDE, PORT, ROUTER, ask, counter, fields, in_largest_datagrams,
                     ipfix, netflow5, send, server, start, wait_until)


def totals():
    rows = [fields(line) for line in ask("DEPENDENTS acme:10.0.0.1")]
    return [sum(int(row[name]) for row in rows) for name in ("conversations", "bytes_in", "bytes_out")]


def a_large_network_is_counted_once_through_a_kill():
    clients = 50_000
    batches = in_largest_datagrams([(2 + n, 50_000, 1) for n in range(clients)])
    with server("large"):
        for batch in batches:
            for datagram in [netflow5(batch, engine) for engine in (1, 2)]:
                send(datagram)

    with server("large") as process:
        expected = [clients, clients * 1000, clients * 9000]
        wait_until("every client is counted", lambda: totals()[0] >= clients)
        time.sleep(3)  # Any copy that was going to be counted has been by now.
        assert totals() == expected, totals()
        assert ask("SERVICES") == [f"acme:10.0.0.1 tcp/443 dependents={clients}"]
        assert [fields(line)["size"] for line in ask("GROUPS")] == [str(clients + 1)]
        assert len(ask("GROUP acme:10.0.0.1")) == clients + 1
        assert len(ask("DEPENDENCIES acme:10.0.0.2")) == 1
        process.terminate()
        assert process.wait(20) == 0


def the_worst_datagrams_do_no_harm():
    with server("odd"):
        send(random.Random(1).randbytes(MAX_DATAGRAM))
        send(ipfix([(4, 1)], [b"\x01"] * (MAX_DATAGRAM - 32)))

        # As many translations of one port as fit, each for another machine.
        binding = [(230, 1), (4, 1), (8, 4), (7, 2), (225, 4)]
        send(ipfix(binding, [struct.pack("!BBIHI", 8, 6, 0x0A010000 + n, 9, 0x0A090909)
                             for n in range(5_450)]))
        send(netflow5([(0x090909, 9, 1)] * 680))
        send(netflow5([(2, 50_000, 1)]))
        wait_until("the ordinary flow is counted", lambda: totals() == [1, 1000, 9000])
        found = [counter(name) for name in ("malformed", "ignored", "translations", "ambiguous")]
        assert found == [1, MAX_DATAGRAM - 32, 5_450, 1_360], found


def the_map_keeps_growing_when_memory_is_short():
    with server("short", STET_MEMORY="64M"):
        # These conversations wouldn't all fit, and a burst like this may lose some of them.
        connections = [(2 + n % 100, 32_768 + n // 100, 1) for n in range(200_000)]
        for batch in in_largest_datagrams(connections):
            ROUTER.sendto(netflow5(batch), ("127.0.0.1", PORT + 1))
            time.sleep(0.002)

        def a_new_client_is_seen():
            ROUTER.sendto(netflow5([(999, 50_000, 1)]), ("127.0.0.1", PORT + 1))
            time.sleep(0.5)
            return ask("DEPENDENCIES acme:10.0.3.231")

        wait_until("a new client is seen", a_new_client_is_seen)


def saved_rows_of_outside_hosts_leave_room_for_the_groups():
    # While the config calls them machines, each gets a row.
    hosts = 150_000
    with server("outside", networks=["10.0.0.0/8", "30.0.0.0/8"], remember_seconds=2):
        for batch in in_largest_datagrams([(257 + n % 50, 50_000, OUTSIDE + n) for n in range(hosts)]):
            send(netflow5(batch))
        send(netflow5([(2, 50_000, 1)]))
        wait_until("every host is counted", lambda: totals()[0] == 1
                   and len(ask("DEPENDENCIES acme:10.0.1.50")) == hosts // 50)

        # Conversations are forgotten in turn, and once the last one is, a record near it is late.
        ports = itertools.count(50_001)

        def the_last_is_forgotten():
            send(netflow5([(2, next(ports), 1)]))
            time.sleep(0.5)
            return counter("late") > 0

        wait_until("every conversation is forgotten", the_last_is_forgotten)

    with server("outside", STET_MEMORY="48M"):
        pair = "size=2 uncertain=0 acme:10.0.0.1 acme:10.0.0.2"
        assert ask("GROUPS") == [pair] + [f"size=1 uncertain=0 acme:10.0.1.{n}" for n in range(1, 51)]
        assert ask("GROUP acme:10.0.1.1") == ["size=1 uncertain=0 acme:10.0.1.1"]
        assert ask("SERVICES") == ["acme:10.0.0.1 tcp/443 dependents=1"]
        assert len(ask("DEPENDENCIES acme:10.0.1.50")) == hosts // 50


def a_second_server_leaves_the_data_to_the_first():
    with server("shared"):
        second = start("shared", port=PORT + 2)
        try:
            assert second.wait(30) == 3
        finally:
            second.kill()
        assert ask("PLAN") == ["none machines=0 conflicts=0 uncertain=0"]


a_large_network_is_counted_once_through_a_kill()
the_worst_datagrams_do_no_harm()
the_map_keeps_growing_when_memory_is_short()
saved_rows_of_outside_hosts_leave_room_for_the_groups()
a_second_server_leaves_the_data_to_the_first()
