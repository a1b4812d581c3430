// Scenes of traffic that goes through translators.
import server/scenarios { power_loss, start, udp_connect_to, wait }
import ../packets { Sent, nat_event, session_closed, session_opened }
import ./stage {
  ask, calendar, dates, demo_config, export, export_conversation, export_flows, export_records,
  export_session, recent, send, settle, timed_config, token, totals, with_server, with_statics,
}

with scenarios

// The gateway logs a session for each poll, to these of bolt's hosts. Acme's router reports all the
// polls in one record.
fn poll(hosts: [Int]) {
  polls = Sent {
    from: "10.0.0.2:50000",
    to: "100.64.2.5:161",
    start: Clock.now() - hosts.size * 45s,
    length: (hosts.size - 1) * 45s,
    bytes: u32(hosts.size * 100),
    protocol: 17,
  }

  for index, host in hosts {
    opened = polls.start + index * 45s
    at_bolt = Sent { ..polls, from: "100.64.1.9:{40_000 + index}", to: "10.0.0.{host}:161" }
    export_records("gateway", [
      nat_event(session_opened, opened, polls, at_bolt),
      nat_event(session_closed, opened + 30s, polls, at_bolt),
    ])
  }

  export_flows("acme", [polls, polls.answer(polls.bytes * 9)])
  wait(20s)
}

// A host lends its port 800 to a guest. After `delay`, `translator` logs a session from 800 to 801.
// Returns the traffic from port 800, and exports that from 801.
fn clash_over_a_port(translator: Str, delay: Duration) -> Sent {
  lent = Sent { from: "10.0.0.1:800", to: "10.0.0.2:2049", start: Clock.now() - 16m }
  moved = Sent { ..lent, from: "10.0.0.1:801", start: lent.start + delay, bytes: 5000 }
  guest = Sent { ..lent, from: "10.9.0.7:800" }
  export_records("acme", [nat_event(session_opened, lent.start, guest, lent)])
  export_records(translator, [nat_event(session_opened, moved.start, lent, moved)])
  export_flows("acme", [moved, moved.answer(70_000)])
  lent
}

// The second flow record comes `delay` after the first. The load balancer's first records come
// 5.5 s after the first, which is too late for that one.
fn balance_late(request: Sent, flows: [Sent; 2], delay: Duration) {
  served = Sent { ..request, to: "10.0.0.2:443" }
  log_delay = 5500ms
  export_flows("acme", [flows[0]])
  if delay < log_delay {
    wait(delay)
    export_flows("acme", [flows[1]])
    wait(log_delay - delay)
    export_session("acme", request, served)
  } else {
    wait(log_delay)
    export_session("acme", request, served)
    wait(delay - log_delay)
    export_flows("acme", [flows[1]])
  }

  wait(15s)
}

// A connection's first 10 s are counted before its load balancer's first record comes. Then it goes
// on for `length`, with the same bytes again.
fn go_on_after_counting(length: Duration) {
  first = Sent {
    from: "10.0.0.7:50000",
    to: "10.0.0.100:443",
    start: Clock.now() - 35s,
    length: 10s,
  }

  export_flows("acme", [first, first.answer()])
  wait(8s)
  served = Sent { ..first, to: "10.0.0.2:443" }
  export_records("acme", [nat_event(session_opened, first.start, first, served)])
  rest = Sent { ..first, start: first.start + 10s, length, flags: 0x18 }
  export_flows("acme", [rest, rest.answer()])
  wait(20s)
}

// ## Static translations

test "a monthly job through static translations is listed under its machines" {
  with_server(with_statics([("100.64.1.2", "10.0.0.2")], [("100.64.2.7", "10.0.0.7")]), () => {
    for n in 1..=2 {
      export_conversation("bolt", "10.0.0.7:50000", "100.64.1.2:5432")
      export_conversation("acme", "100.64.2.7:50000", "10.0.0.2:5432")
      settle()
      [row] = ask("DEPENDENTS acme:10.0.0.2")[..] else panic("one row")
      expect row.starts_with("bolt:10.0.0.7 tcp/5432 kind=machine ")
      expect row.contains(" conversations={n} bytes_in={n * 1000} bytes_out={n * 9000} ")
      expect ask("GROUPS") == ["size=2 uncertain=0 acme:10.0.0.2 bolt:10.0.0.7"]
      scenarios.move_clock(30 * 24h)
      settle()
    }
  })
}

test "a translator's record wins over a static translation" {
  with_server(with_statics([("100.64.1.2", "10.0.0.2")]), () => {
    asked = recent("10.0.0.1:50000", "100.64.1.2:5432")
    served = Sent { ..asked, from: "100.64.2.9:40000", to: "10.0.0.3:5432" }
    session = nat_event(session_opened, asked.start, asked, served)
    export_records("gateway", [session])
    export("bolt", packets.netflow5(Clock.now(), [asked, asked.answer()]))
    settle()
    [row] = ask("DEPENDENCIES bolt:10.0.0.1")[..] else panic("one row")
    expect row.starts_with("acme:10.0.0.3 tcp/5432 kind=machine ")
    expect send("planner", "AUTH {token}\nDEPENDENTS acme:10.0.0.2")
      == "OK 0\nERR that machine isn't in the map\n"
  })
}

// ## Sessions

test "a poller is listed though one flow record spans many of its sessions" {
  polls = each(15, 100)
  with_server(timed_config(), () => {
    poll(List.filled(polls, 5))
    expect ask("DEPENDENTS bolt:10.0.0.5", without: calendar) == [
      "acme:10.0.0.2 udp/161 kind=machine conversations=1"
        + " bytes_in={polls * 100} bytes_out={polls * 900} basis=ports",
    ]
    expect ask("GROUPS") == ["size=2 uncertain=0 acme:10.0.0.2 bolt:10.0.0.5"]
    expect not ask("ROUTERS").any(line => line.contains("ambiguous"))
  })
}

test "a poller's record is ambiguous if one of its sessions led to another machine" {
  with_server(timed_config(), () => {
    poll(List.filled_by(20, index => if index == 4 { 6 } else { 5 }))
    expect ask("GROUPS").is_empty() and ask("ROUTERS")[0].contains(" ambiguous=2")
  })
}

test "traffic after a quick handover of a port is listed once, under its new holder" {
  (clock_error, end_delay) = each((-1h, 0s), (0s, 500ms))
  with_server(timed_config(), () => {
    second = Clock.now().round_down(1s) + 1s
    earlier = Sent { from: "10.0.0.1:51000", to: "100.64.1.2:5432", start: second + 17_150ms }
    later = Sent { ..earlier, from: "10.0.0.3:52000" }
    at_acme = Sent { ..earlier, from: "100.64.2.9:40000", to: "10.0.0.2:5432" }
    for (event, time, holder) in [
      (session_opened, 0s, earlier),
      (session_closed, 7850ms, earlier),
      (session_opened, 8150ms, later),
    ] {
      wait(second + time - Clock.now())
      now = Clock.now() + clock_error
      stamp = if event == session_closed { now + end_delay } else { now }
      export("gateway", packets.ipfix(now, [nat_event(event, stamp, holder, at_acme)]))
    }

    wait(10s)
    export_flows("bolt", [later, later.answer()])
    export_flows("acme", [at_acme, at_acme.answer()])
    wait(20s)
    expect ask("DEPENDENTS acme:10.0.0.2", without: dates)
      == ["bolt:10.0.0.3 tcp/5432 kind=machine {totals}"]
    expect ask("GROUPS") == ["size=2 uncertain=0 acme:10.0.0.2 bolt:10.0.0.3"]
  })
}

test "a translator's own connection is its own, and the port that it lent stays its guest's" {
  uses = each(1, 2)
  with_server(timed_config(), () => {
    lent = clash_over_a_port("acme", 10m)
    for index in 0..uses {
      request = Sent { ..lent, start: lent.start + index * 15m }
      export_flows("acme", [request, request.answer()])
    }

    wait(20s)
    expect ask("DEPENDENTS acme:10.0.0.2", without: calendar) == [
      "acme:10.0.0.1 tcp/2049 kind=stand_in conversations=1"
        + " bytes_in=5000 bytes_out=70000 basis=handshake",
      "acme:10.9.0.7 tcp/2049 kind=machine conversations={uses}"
        + " bytes_in={uses * 1000} bytes_out={uses * 9000} basis=handshake",
    ]
    expect ask("GROUPS") == ["size=3 uncertain=1 acme:10.0.0.1 acme:10.0.0.2 acme:10.9.0.7"]
  })
}

test "a guest is followed through a second translator that changes only its port" {
  with_server(timed_config(), () => {
    udp_connect_to("second", 2055)
    _ = clash_over_a_port("second", 0s)
    wait(20s)
    expect ask("DEPENDENTS acme:10.0.0.2", without: calendar) == [
      "acme:10.9.0.7 tcp/2049 kind=machine conversations=1"
        + " bytes_in=5000 bytes_out=70000 basis=handshake",
    ]
  })
}

test "a host's own traffic goes to its guest if it's only seen before it's translated" {
  with_server(timed_config(base: demo_config), () => {
    own = Sent { ..recent("10.0.0.1:800", "10.0.0.2:2049"), length: 500ms, bytes: 5000 }
    export_records("acme", [
      nat_event(session_opened, own.start - 10m, Sent { ..own, from: "10.9.0.7:800" }, own),
      nat_event(session_opened, own.start, own, Sent { ..own, from: "10.0.0.1:801" }),
    ])
    export_flows("acme", [own, own.answer(70_000)])
    wait(20s)
    expect ask("DEPENDENTS acme:10.0.0.2", without: calendar) == [
      "acme:10.9.0.7 tcp/2049 kind=machine conversations=1"
        + " bytes_in=5000 bytes_out=70000 basis=handshake",
    ]
  })
}

test "a guest's traffic goes to its host if one exporter logs a second stage for only its port" {
  with_server(timed_config(base: demo_config), () => {
    lent = Sent { ..recent("10.0.0.1:800", "10.0.0.2:2049"), length: 500ms }
    moved = Sent { ..lent, from: "10.0.0.1:801" }
    export_records("acme", [
      nat_event(session_opened, lent.start, Sent { ..lent, from: "10.9.0.7:800" }, lent),
      nat_event(session_opened, lent.start, lent, moved),
    ])
    export_flows("acme", [moved, moved.answer()])
    wait(20s)
    expect ask("DEPENDENTS acme:10.0.0.2", without: dates)
      == ["acme:10.0.0.1 tcp/2049 kind=stand_in {totals}"]
  })
}

// ## Lost and late translations

test "a group is uncertain if an alias with no translation depends on it" {
  with_server(timed_config(remember_seconds: 4), () => {
    export_conversation("bolt", "100.64.1.1:40000", "10.0.0.2:443")
    settle()
    expect ask("GROUP bolt:10.0.0.2", without: dates) == [
      "size=1 uncertain=1 bolt:10.0.0.2",
      "uncertain acme:100.64.1.1 tcp/443 bolt:10.0.0.2 {totals}",
    ]
    expect ask("DEPENDENTS bolt:10.0.0.2")[0].contains(" kind=untranslated ")
  })
}

test "groups that a load balancer's lost translation may have split are uncertain" {
  with_server(timed_config(remember_seconds: 4), () => {
    asked = recent("10.0.0.3:50000", "10.0.5.5:443")
    served = Sent { ..asked, from: "10.0.5.6:40000", to: "10.0.0.2:443" }
    known = nat_event(session_closed, asked.start, asked, served)
    export_records("acme", [known])
    export_conversation("acme", "10.0.0.1:50000", "10.0.5.5:443")
    export_conversation("acme", "10.0.5.6:40001", "10.0.0.2:443")
    settle()

    servers = "size=2 uncertain=1 acme:10.0.0.2 acme:10.0.5.6"
    expect ask("GROUPS") == ["size=2 uncertain=1 acme:10.0.0.1 acme:10.0.5.5", servers]
    expect ask("GROUP acme:10.0.0.2", without: dates) == [
      servers,
      "ties acme:10.0.5.6 tcp/443 acme:10.0.0.2 {totals}",
      "uncertain acme:10.0.5.6 tcp/443 acme:10.0.0.2 {totals}",
    ]
  })
}

test "a row whose translation came too late is marked, and its machine stays in its group" {
  with_server(scenario: () => {
    asked = recent("10.0.0.1:50000", "10.0.5.5:443")
    served = Sent { ..asked, to: "10.0.0.2:443" }
    export("acme", packets.netflow5(Clock.now(), [asked, asked.answer(), served, served.answer()]))
    settle()
    session = nat_event(session_closed, asked.start + 1s, asked, served)
    export_records("acme", [session])
    power_loss()
    start([])

    [real, stand_in] = ask("DEPENDENCIES acme:10.0.0.1")[..] else panic("two rows")
    expect real.starts_with("acme:10.0.0.2 tcp/443 kind=machine ")
    expect stand_in.starts_with("acme:10.0.5.5 tcp/443 kind=stand_in ")
    expect ask("GROUPS") == ["size=3 uncertain=1 acme:10.0.0.1 acme:10.0.0.2 acme:10.0.5.5"]
  })
}

test "a translation that's too late for one direction doesn't hide the dependency" {
  (is_swapped, delay) = (each(false, true), each(3s, 20s))
  with_server(timed_config(wait_seconds: 4, remember_seconds: 60), () => {
    request = recent("10.0.0.7:50000", "10.0.0.100:443")
    flows = if is_swapped { [request.answer(), request] } else { [request, request.answer()] }
    balance_late(request, flows, delay)
    expect ask("DEPENDENCIES acme:10.0.0.7", without: dates)
      == ["acme:10.0.0.2 tcp/443 kind=machine {totals}"]
  })
}

test "a translation that's too late for an attempt doesn't make its refusal an answer" {
  with_server(timed_config(wait_seconds: 4, remember_seconds: 60), () => {
    attempt = Sent { ..recent("10.0.0.7:50000", "10.0.0.100:443"), bytes: 60, flags: 0x02 }
    balance_late(attempt, [attempt, Sent { ..attempt.answer(40), flags: 0x14 }], 3s)
    expect ask("GROUPS").is_empty()
  })
}

test "a gateway's session that's too late for the request doesn't hide the dependency" {
  is_restarted = each(false, true)
  with_server(timed_config(), () => {
    at_acme = recent("100.64.2.9:40000", "10.0.0.2:5432")
    export_flows("acme", [at_acme])
    wait(8s)
    export_flows("acme", [at_acme.answer()])
    wait(6s)
    export_session(
      "gateway",
      Sent { ..at_acme, from: "10.0.0.1:50000", to: "100.64.1.2:5432" },
      at_acme,
    )
    if is_restarted {
      power_loss()
      start([])
    }

    wait(20s)
    expect ask("DEPENDENTS acme:10.0.0.2", without: dates)
      == ["bolt:10.0.0.1 tcp/5432 kind=machine {totals}"]
  })
}

test "a connection that lasts after it was counted and translated gets a second row" {
  with_server(timed_config(base: demo_config), () => {
    go_on_after_counting(10s)
    expect ask("DEPENDENCIES acme:10.0.0.7", without: calendar + ["basis"]) == [
      "acme:10.0.0.2 tcp/443 kind=machine conversations=1 bytes_in=1000 bytes_out=9000",
      "acme:10.0.0.100 tcp/443 kind=stand_in conversations=1 bytes_in=1000 bytes_out=9000",
    ]
    expect ask("GROUPS") == ["size=3 uncertain=1 acme:10.0.0.2 acme:10.0.0.7 acme:10.0.0.100"]
  })
}

test "a connection that ends soon after it was counted and translated stays in one row" {
  with_server(timed_config(base: demo_config), () => {
    go_on_after_counting(2s)
    expect ask("DEPENDENCIES acme:10.0.0.7", without: calendar) == [
      "acme:10.0.0.100 tcp/443 kind=stand_in conversations=1"
        + " bytes_in=2000 bytes_out=18000 basis=handshake",
    ]
  })
}
