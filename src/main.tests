// These tests run the real main on a simulated network, disk and clock.
import tasks
import server/scenarios {
  checkpoint, power_loss, send_sigterm, start, udp_connect_to, wait, write_bytes,
}
import ./packets {
  Sent, Value, nat_event, flow_values, ntp_value, number, session_closed, session_opened,
}
import ./scenes/stage {
  arguments, ask, bobs_token, calendar, config_text, dates, demo_config, export,
  export_conversation, export_flows, export_monitoring, export_records, export_session, recent,
  send, settle, timed_config, token, totals, totals_by_ports, with_server, with_statics,
}

with scenarios

// Starts the server with a bad config, and returns its complaint.
fn complaint_about(text: Str) -> Text {
  var complaint = ""
  scenarios.run(main, autostart: false, files: [("config.json", text)], () => {
    result = scenarios.run_command(arguments.join(" "))
    expect result.exit_code == 2
    complaint = result.stderr
  })

  complaint
}

test "planners see who depends on a machine, and what it depends on" {
  with_server(scenario: () => {
    export_conversation("acme", "10.0.0.1:50000", "10.0.0.2:443")
    export_conversation("acme", "10.0.0.2:50000", "8.8.8.8:53")
    export_conversation("bolt", "10.0.0.7:50000", "10.0.0.2:22")
    settle()

    expect ask("DEPENDENTS acme:10.0.0.2", without: dates)
      == ["acme:10.0.0.1 tcp/443 kind=machine {totals}"]
    expect ask("DEPENDENTS bolt:10.0.0.2", without: dates)
      == ["bolt:10.0.0.7 tcp/22 kind=machine {totals}"]
    expect ask("DEPENDENCIES acme:10.0.0.2", without: dates)
      == ["acme:8.8.8.8 tcp/53 kind=outsider {totals}"]
    expect ask("DEPENDENTS acme:10.0.0.1").is_empty()
  })
}

test "planners see the groups, what holds one together, and the busiest services" {
  with_server(scenario: () => {
    at_acme = recent("10.0.0.2:50000", "100.64.2.5:443")
    at_bolt = Sent { ..at_acme, from: "100.64.1.1:40000", to: "10.0.0.2:443" }
    session = nat_event(session_opened, at_acme.start, at_acme, at_bolt)
    export_records("gateway", [session])
    export("acme", packets.netflow5(Clock.now(), [at_acme]))
    export("bolt", packets.netflow5(Clock.now(), [at_bolt.answer()]))
    export_conversation("acme", "10.0.0.1:50000", "10.0.0.2:443")
    export_conversation("acme", "10.8.0.1:50000", "10.0.0.2:443")
    export_conversation("bolt", "10.0.0.1:50000", "8.8.8.8:443")
    settle()

    largest = "size=3 uncertain=0 acme:10.0.0.1 acme:10.0.0.2 bolt:10.0.0.2"
    expect ask("GROUPS")
      == [largest, "size=1 uncertain=0 acme:10.8.0.1", "size=1 uncertain=0 bolt:10.0.0.1"]
    expect ask("GROUP bolt:10.0.0.2", without: dates) == [
      largest,
      "ties acme:10.0.0.1 tcp/443 acme:10.0.0.2 {totals}",
      // No one router saw both directions.
      "ties acme:10.0.0.2 tcp/443 bolt:10.0.0.2 {totals_by_ports}",
    ]
    expect ask("SERVICES")
      == ["acme:10.0.0.2 tcp/443 dependents=2", "bolt:10.0.0.2 tcp/443 dependents=1"]
    expect send("planner", "AUTH {token}\nGROUP bolt:8.8.8.8").starts_with("OK 0\nERR only the")
  })
}

test "a group is uncertain if an alias with no translation depends on it" {
  with_server(timed_config(remember_seconds: 4), () => {
    export_conversation("bolt", "100.64.1.1:40000", "10.0.0.2:443")
    settle()
    expect ask("GROUP bolt:10.0.0.2", without: dates) == [
      "size=1 uncertain=1 bolt:10.0.0.2",
      "uncertain acme:100.64.1.1 tcp/443 bolt:10.0.0.2 {totals}",
    ]
    expect ask("DEPENDENTS bolt:10.0.0.2")[0].contains(" kind=untranslated ")
  })
}

test "a row whose translation came too late is marked, and its machine stays in its group" {
  with_server(scenario: () => {
    asked = recent("10.0.0.1:50000", "10.0.5.5:443")
    served = Sent { ..asked, to: "10.0.0.2:443" }
    export("acme", packets.netflow5(Clock.now(), [asked, asked.answer(), served, served.answer()]))
    settle()
    session = nat_event(session_closed, asked.start + 1s, asked, served)
    export_records("acme", [session])
    power_loss()
    start([])

    [real, stand_in] = ask("DEPENDENCIES acme:10.0.0.1")[..] else panic("two rows")
    expect real.starts_with("acme:10.0.0.2 tcp/443 kind=machine ")
    expect stand_in.starts_with("acme:10.0.5.5 tcp/443 kind=stand_in ")
    expect ask("GROUPS") == ["size=3 uncertain=1 acme:10.0.0.1 acme:10.0.0.2 acme:10.0.5.5"]
  })
}

test "a name that's mistyped is refused, and not said to have no dependents" {
  with_server(scenario: () => {
    expect send("planner", "AUTH {token}") == "OK 0\n"
    expect send("planner", "DEPENDENTS 10.0.0").starts_with("ERR a machine's name")
    expect send("planner", "DEPENDENTS 10.0.0.2") == "ERR that machine isn't in the map\n"
    expect send("planner", "DEPENDENTS acme:10.0.0.2") == "ERR that machine isn't in the map\n"
  })
}

test "a monthly job is listed a month later, through restarts" {
  with_server(scenario: () => {
    for _ in 0..3 {
      export_conversation("acme", "10.0.0.1:50000", "10.0.0.2:5432")
      power_loss()
      start([])
      settle()
      scenarios.move_clock(30 * 24h)
      settle()
    }

    expect ask("DEPENDENTS acme:10.0.0.2", without: dates) == [
      "acme:10.0.0.1 tcp/5432 kind=machine rhythm=monthly days=3 conversations=3"
        + " bytes_in=3000 bytes_out=27000 basis=handshake",
    ]
  })
}

test "whatever fails while a saved conversation settles, it's counted exactly once" {
  with_server(scenario: () => {
    export_conversation("acme", "10.0.0.1:50000", "10.0.0.2:443")
    simulate(() => settle())
    settle()
    expect ask("DEPENDENTS acme:10.0.0.2")[0]
      .contains("conversations=1 bytes_in=1000 bytes_out=9000 ")
  })
}

test "routers that report one conversation at once, while planners ask, count it once" {
  with_server(scenario: () => {
    request = recent("10.0.0.1:50000", "10.0.0.2:443")
    simulate(only: [], () => tasks.each_index(5, i => {
      if i < 3 {
        udp_connect_to("router-{i}", 2055)
        export("router-{i}", packets.netflow5(Clock.now(), [request, request.answer()]))
      } else {
        expect send("planner-{i}", "AUTH {token}\nROUTERS").starts_with("OK 0\nOK ")
      }
    }))

    settle()
    expect ask("ROUTERS")[0].contains(" flows=6")
    expect ask("DEPENDENTS acme:10.0.0.2")[0]
      .contains("conversations=1 bytes_in=1000 bytes_out=9000 ")
  })
}

test "routers with the same address are told apart by the port that they send to" {
  with_server(scenario: () => {
    for router in ["acme", "acme", "bolt"] { export(router, "hello {checkpoint().at}") }
    power_loss()
    start([])

    [acme, bolt] = ask("ROUTERS")[..] else panic("two routers")
    expect acme.starts_with("acme:127.0.0.1 heard=") and acme.contains(" datagrams=2")
    expect bolt.starts_with("bolt:127.0.0.1 heard=") and bolt.contains(" datagrams=1")
  })
}

test "ROUTERS says what became of each router's records" {
  with_server(scenario: () => {
    request = Sent { from: "10.0.0.1:50000", to: "10.0.0.2:443", start: Clock.now() - 9s }
    ping = Sent { ..request, protocol: 1 }
    export("acme", packets.netflow5(Clock.now(), [request, request.answer(), ping]))
    export("acme", "hello")
    expect ask("ROUTERS")[0].ends_with(" datagrams=2 malformed=1 flows=2 ignored=1")
  })
}

test "a sender that isn't listed is ignored, with one warning a minute" {
  with_server(config_text.replace("127.0.0.0/8", "192.0.2.0/24"), () => {
    since = checkpoint()
    for _ in 0..3 { export("acme", "hello") }
    expect ask("ROUTERS").is_empty()
    expect since.log_lines().count(line => line.contains("ignoring")) == 1
  })
}

test "a config that could mix up the companies is refused" {
  (part, replacement, complaint) = each(
    (`"bolt"`, `"acme"`, "used twice"),
    (`"bolt"`, `"Bolt Ltd"`, "must be 1 to 32"),
    (":2056", ":2055", "a port of its own"),
    (`"bolt"`, `"gateway"`, "used twice"),
    ("100.64.2.0/24", "10.64.2.0/24", "overlaps"),
    ("100.64.2.0/24", "::ffff:10.64.2.0/120", "plain IPv4"),
    ("udp/53", "dns", "must be like"),
    ("acme:10.8", "acne:10.8", "names no company"),
    (":2056", "", "must be HOST:PORT"),
  )
  expect complaint_about(config_text.replace(part, replacement)).contains(complaint)
}

test "nothing is shown without a planner's token" {
  (greeting, refusal) = each(
    ("ROUTERS", "ERR send AUTH first\n"),
    ("AUTH", "ERR send AUTH first\n"),
    ("AUTH 00000000000000000000000000000000", "ERR wrong token\n"),
  )
  with_server(scenario: () => {
    if each(false, true) {
      export_conversation("acme", "10.0.0.1:50000", "10.0.0.2:443")
      settle()
    }

    reply = write_bytes("stranger", "{greeting}\nROUTERS\n", 1s)
    expect reply.bytes() == refusal and reply.is_closed()
  })
}

test "a line that isn't a command closes the connection" {
  with_server(scenario: () => {
    reply = write_bytes("planner", "AUTH {token}\nHELLO\nROUTERS\n", 1s)
    expect reply.bytes() == "OK 0\nERR unknown command\n" and reply.is_closed()
  })
}

test "a shutdown doesn't wait for an idle planner" {
  with_server(scenario: () => {
    expect send("planner", "AUTH {token}") == "OK 0\n"
    since = checkpoint()
    send_sigterm()
    expect since.exit_codes() == [0] and checkpoint().at - since.at < 1000
  })
}

test "groups that a load balancer's lost translation may have split are uncertain" {
  with_server(timed_config(remember_seconds: 4), () => {
    asked = recent("10.0.0.3:50000", "10.0.5.5:443")
    served = Sent { ..asked, from: "10.0.5.6:40000", to: "10.0.0.2:443" }
    known = nat_event(session_closed, asked.start, asked, served)
    export_records("acme", [known])
    export_conversation("acme", "10.0.0.1:50000", "10.0.5.5:443")
    export_conversation("acme", "10.0.5.6:40001", "10.0.0.2:443")
    settle()

    servers = "size=2 uncertain=1 acme:10.0.0.2 acme:10.0.5.6"
    expect ask("GROUPS") == ["size=2 uncertain=1 acme:10.0.0.1 acme:10.0.5.5", servers]
    expect ask("GROUP acme:10.0.0.2", without: dates) == [
      servers,
      "ties acme:10.0.5.6 tcp/443 acme:10.0.0.2 {totals}",
      "uncertain acme:10.0.5.6 tcp/443 acme:10.0.0.2 {totals}",
    ]
  })
}

test "a machine's outside hosts after the first 100 share a row, through a restart" {
  with_server(scenario: () => {
    for host in reverse 1..=103 {
      export_conversation("acme", "10.0.1.7:50000", "30.0.0.{host}:443")
    }

    settle()
    export_conversation("acme", "10.0.1.7:50001", "30.0.0.103:443")
    settle()
    rows = ask("DEPENDENCIES acme:10.0.1.7")
    expect rows.size == 101
    expect rows[99].starts_with("acme:30.0.0.103 ") and rows[99].contains(" conversations=2 ")
    expect rows[100].starts_with("acme:outside tcp/443 kind=outsider ")
    expect rows[100].contains(" conversations=3 bytes_in=3000 bytes_out=27000 ")

    power_loss()
    start([])
    export_conversation("acme", "10.0.1.7:50000", "30.0.0.104:443")
    settle()
    expect ask("DEPENDENTS acme:outside", without: dates) == [
      "acme:10.0.1.7 tcp/443 kind=machine rhythm=once days=1 conversations=4"
        + " bytes_in=4000 bytes_out=36000 basis=handshake",
    ]
    expect ask("DEPENDENCIES acme:outside").is_empty() and ask("SERVICES").is_empty()
    expect ask("GROUPS") == ["size=1 uncertain=0 acme:10.0.1.7"]
    expect send("planner", "AUTH {token}\nGROUP acme:outside\nDEPENDENTS bolt:outside")
      == "OK 0\nERR only the companies' own machines are in groups\n"
        + "ERR that machine isn't in the map\n"
  })
}

test "a monthly job through static translations is listed under its machines" {
  with_server(with_statics([("100.64.1.2", "10.0.0.2")], [("100.64.2.7", "10.0.0.7")]), () => {
    for n in 1..=2 {
      export_conversation("bolt", "10.0.0.7:50000", "100.64.1.2:5432")
      export_conversation("acme", "100.64.2.7:50000", "10.0.0.2:5432")
      settle()
      [row] = ask("DEPENDENTS acme:10.0.0.2")[..] else panic("one row")
      expect row.starts_with("bolt:10.0.0.7 tcp/5432 kind=machine ")
      expect row.contains(" conversations={n} bytes_in={n * 1000} bytes_out={n * 9000} ")
      expect ask("GROUPS") == ["size=2 uncertain=0 acme:10.0.0.2 bolt:10.0.0.7"]
      scenarios.move_clock(30 * 24h)
      settle()
    }
  })
}

test "a translator's record wins over a static translation" {
  with_server(with_statics([("100.64.1.2", "10.0.0.2")]), () => {
    asked = recent("10.0.0.1:50000", "100.64.1.2:5432")
    served = Sent { ..asked, from: "100.64.2.9:40000", to: "10.0.0.3:5432" }
    session = nat_event(session_opened, asked.start, asked, served)
    export_records("gateway", [session])
    export("bolt", packets.netflow5(Clock.now(), [asked, asked.answer()]))
    settle()
    [row] = ask("DEPENDENCIES bolt:10.0.0.1")[..] else panic("one row")
    expect row.starts_with("acme:10.0.0.3 tcp/5432 kind=machine ")
    expect send("planner", "AUTH {token}\nDEPENDENTS acme:10.0.0.2")
      == "OK 0\nERR that machine isn't in the map\n"
  })
}

test "a static translation that can't be right is refused by name" {
  (alias, machine, complaint) = each(
    ("100.64.2.7", "10.0.0.7", "isn't within the company's `aliases`"),
    ("100.64.1.2", "10.0.0.3", "listed twice"),
    ("100.64.1.2", "10.0.0.2", "listed twice"),
    ("::ffff:100.64.1.2", "10.0.0.3", "listed twice"),
    ("100.64.1.3", "30.0.0.1", "isn't within the company's `networks`"),
    ("100.64.1.3", "100.64.1.9", "itself an alias"),
  )

  // Acme has machines at some of its aliases.
  text = with_statics([("100.64.1.2", "10.0.0.2"), (alias, machine)])
    .replace(`"], "aliases": ["100.64.1.`, `", "100.64.1.8/29"], "aliases": ["100.64.1.`)
  said = complaint_about(text)
  expect said.contains("{alias} for {machine}") and said.contains(complaint)
}

test "waivers are listed oldest first, under the planner who first made them, through a restart" {
  with_server(scenario: () => {
    export_conversation("acme", "10.0.0.9:50000", "10.0.0.2:9100")
    export_conversation("bolt", "10.0.0.9:50000", "10.0.0.2:9100")
    settle()
    expect send("bob", "AUTH {bobs_token}\nWAIVE bolt:10.0.0.9 * *") == "OK 0\nOK 0\n"
    scenarios.move_clock(-1h)
    for request in [
      "WAIVE * * acme:10.0.0.2",
      "WAIVE * tcp/9100 *",
      "WAIVE bolt:::ffff:10.0.0.9 * *",
      "WAIVE acme:10.0.0.9 tcp/9100 acme:10.0.0.2",
      "UNWAIVE * * acme:10.0.0.2",
      "WAIVE * * acme:10.0.0.2",
    ] {
      expect ask(request).is_empty()
    }

    power_loss()
    start([])
    export_conversation("acme", "10.0.0.8:50000", "10.0.0.2:22")
    settle()
    expect ask("WAIVERS") == [
      "bolt:10.0.0.9 * * by=bob covers=1",
      "* tcp/9100 * by=ann covers=2",
      "acme:10.0.0.9 tcp/9100 acme:10.0.0.2 by=ann covers=1",
      "* * acme:10.0.0.2 by=ann covers=2",
    ]
  })
}

test "a bad waiver is refused with its reason, and the connection stays open" {
  with_server(scenario: () => {
    export_conversation("acme", "10.0.0.9:50000", "10.0.0.2:9100")
    settle()
    expect send("planner", "AUTH {token}\nWAIVE * tcp/9100 *") == "OK 0\nOK 0\n"
    for (request, reason) in [
      ("WAIVE * * *", "a waiver must name"),
      ("WAIVE 10.0.0.0/24 * *", "a machine's name"),
      ("WAIVE * * acme:*", "a machine's name"),
      ("WAIVE * 9100 *", "a service is like"),
      ("WAIVE bolt:10.0.0.9 * acme:10.0.0.2", "that machine isn't in the map"),
      ("WAIVE acme:10.0.0.9 * bolt:10.0.0.2", "that machine isn't in the map"),
      ("UNWAIVE acme:10.0.0.9 tcp/9100 *", "there's no such waiver"),
    ] {
      expect send("planner", request).starts_with("ERR {reason}")
    }

    expect send("planner", "WAIVERS") == "OK 1\n* tcp/9100 * by=ann covers=1\n"
  })
}

test "a waiver that can't be saved is refused" {
  with_server(scenario: () => {
    scenarios.set_disk_fault(:full)
    expect send("planner", "AUTH {token}\nWAIVE * tcp/9100 *\nWAIVERS")
      == "OK 0\nERR that couldn't be saved, and nothing has changed\nOK 0\n"
  })
}

test "a waived dependency ties nobody and makes nobody uncertain, even if it's seen later" {
  with_server(timed_config(remember_seconds: 4), () => {
    expect ask("WAIVE * tcp/9100 *").is_empty()
    export_conversation("acme", "10.0.0.9:50000", "10.0.0.2:9100")
    export_conversation("acme", "100.64.2.5:50000", "10.0.0.2:9100")
    export_conversation("acme", "10.0.0.1:50000", "10.0.0.2:443")
    settle()
    pair = "size=2 uncertain=0 acme:10.0.0.1 acme:10.0.0.2"
    expect ask("GROUPS") == [pair, "size=1 uncertain=0 acme:10.0.0.9"]
    expect ask("GROUP acme:10.0.0.2", without: dates)
      == [pair, "ties acme:10.0.0.1 tcp/443 acme:10.0.0.2 {totals}"]

    others = ["DEPENDENTS acme:10.0.0.2", "DEPENDENCIES acme:10.0.0.9", "SERVICES", "CLIENTS"]
    while_waived = others.map(request => ask(request))
    expect ask("UNWAIVE * tcp/9100 *").is_empty()
    expect others.map(request => ask(request)) == while_waived
    expect ask("GROUPS") == ["size=3 uncertain=1 acme:10.0.0.1 acme:10.0.0.2 acme:10.0.0.9"]
  })
}

test "a move dates the machines that are in the group at the time, through a restart" {
  with_server(scenario: () => {
    export_conversation("acme", "10.0.0.10:50000", "10.0.0.2:443")
    export_conversation("bolt", "10.0.0.10:50000", "10.0.0.2:443")
    settle()
    expect ask("MOVE acme:10.0.0.10 2027-03-06")
      == ["acme:10.0.0.2 was=none", "acme:10.0.0.10 was=none"]

    power_loss()
    start([])
    export_conversation("acme", "10.0.0.3:50000", "10.0.0.2:22")
    settle()
    expect ask("WAIVE * tcp/443 *").is_empty()
    expect ask("MOVE acme:10.0.0.2 none")
      == ["acme:10.0.0.2 was=2027-03-06", "acme:10.0.0.3 was=none"]
    expect ask("MOVE acme:10.0.0.2 2000-01-01")
      == ["acme:10.0.0.2 was=none", "acme:10.0.0.3 was=none"]
    expect ask("MOVE acme:10.0.0.10 none") == ["acme:10.0.0.10 was=2027-03-06"]
    expect ask("MOVE bolt:10.0.0.10 none") == ["bolt:10.0.0.10 was=none"]
  })
}

test "the moves are planned, weekend by weekend" {
  with_server(timed_config(wait_seconds: 1, remember_seconds: 4, base: demo_config), () => {
    export_conversation("acme", "10.0.0.1:50000", "10.0.0.2:5432")
    lookup = Sent { ..recent("10.0.0.1:50000", "10.0.0.53:53"), protocol: 17 }
    export("acme", packets.netflow5(Clock.now(), [lookup, lookup.answer()]))
    export_conversation("acme", "10.0.0.1:50000", "30.0.0.1:443")
    export_conversation("acme", "10.0.0.3:50000", "10.0.0.4:5432")
    export_conversation("acme", "10.0.0.9:50000", "10.0.0.2:9100")
    export_conversation("acme", "10.0.0.9:50000", "10.0.0.4:9100")
    export_conversation("bolt", "10.0.0.9:50000", "10.0.0.2:9100")
    settle()

    // A monitor holds two applications together.
    expect ask("GROUPS").map(line => "{line.cut(' ').0}") == ["size=5", "size=2", "size=1"]
    expect ask("GROUP acme:10.0.0.1", without: dates)
      .has("ties acme:10.0.0.9 tcp/9100 acme:10.0.0.2 {totals}")
    expect ask("PLAN") == ["none machines=8 conflicts=0 uncertain=0"]
    expect ask("CLIENTS") == [
      "acme:10.0.0.9 tcp/9100 servers=2",
      "acme:10.0.0.1 tcp/5432 servers=1",
      "acme:10.0.0.1 udp/53 servers=1",
      "acme:10.0.0.3 tcp/5432 servers=1",
      "bolt:10.0.0.9 tcp/9100 servers=1",
    ]

    // It's waived, at first the wrong way round.
    unwaived = ask("GROUPS")
    expect ask("WAIVE * tcp/9100 acme:10.0.0.9").is_empty() and ask("GROUPS") == unwaived
    for _ in 0..2 { expect ask("WAIVE acme:10.0.0.9 tcp/9100 *").is_empty() }
    expect ask("DEPENDENTS acme:10.0.0.2").size == 2
    waivers: List<Text> = [
      "* tcp/9100 acme:10.0.0.9 by=ann covers=0",
      "acme:10.0.0.9 tcp/9100 * by=ann covers=2",
    ]
    expect ask("WAIVERS") == waivers
    expect ask("GROUPS") == [
      "size=2 uncertain=0 acme:10.0.0.1 acme:10.0.0.2",
      "size=2 uncertain=0 acme:10.0.0.3 acme:10.0.0.4",
      "size=2 uncertain=0 bolt:10.0.0.2 bolt:10.0.0.9",
      "size=1 uncertain=0 acme:10.0.0.9",
      "size=1 uncertain=0 acme:10.0.0.53",
    ]

    // Each application gets a weekend.
    expect ask("MOVE acme:10.0.0.2 2027-03-06")
      == ["acme:10.0.0.1 was=none", "acme:10.0.0.2 was=none"]
    expect ask("MOVE acme:10.0.0.3 2027-03-13").size == 2
    expect ask("WEEKEND 2027-03-06", without: dates) == [
      "moves acme:10.0.0.1",
      "moves acme:10.0.0.2",
      "waived acme:10.0.0.9 tcp/9100 acme:10.0.0.2 other=none {totals}",
      "shared acme:10.0.0.1 udp/53 acme:10.0.0.53 other=none {totals_by_ports}",
      "outside acme:10.0.0.1 tcp/443 acme:30.0.0.1 other=none {totals}",
    ]

    // New traffic turns up between the weekends.
    export_conversation("acme", "10.0.0.3:50000", "10.0.0.2:5432")
    export_conversation("acme", "10.0.0.7:50000", "10.0.0.2:5432")
    export_conversation("acme", "10.0.0.4:50000", "100.64.2.5:443")
    settle()
    expect ask("PLAN") == [
      "2027-03-06 machines=2 conflicts=2 uncertain=0",
      "2027-03-13 machines=2 conflicts=1 uncertain=1",
      "none machines=5 conflicts=1 uncertain=0",
    ]
    expect ask("WEEKEND 2027-03-13", without: dates) == [
      "moves acme:10.0.0.3",
      "moves acme:10.0.0.4",
      "conflict acme:10.0.0.3 tcp/5432 acme:10.0.0.2 other=2027-03-06 {totals}",
      "uncertain acme:10.0.0.4 tcp/443 bolt:100.64.2.5 other=none {totals}",
      "waived acme:10.0.0.9 tcp/9100 acme:10.0.0.4 other=none {totals}",
    ]

    // They move together after all, and that survives a crash.
    expect ask("MOVE acme:10.0.0.7 2027-03-13") == [
      "acme:10.0.0.1 was=2027-03-06",
      "acme:10.0.0.2 was=2027-03-06",
      "acme:10.0.0.3 was=2027-03-13",
      "acme:10.0.0.4 was=2027-03-13",
      "acme:10.0.0.7 was=none",
    ]
    if each(false, true) { power_loss() } else { scenarios.kill() }
    start([])
    expect ask("WAIVERS") == waivers and ask("WEEKEND 2027-03-06").is_empty()
    expect ask("PLAN") == [
      "2027-03-13 machines=5 conflicts=0 uncertain=1",
      "none machines=4 conflicts=0 uncertain=0",
    ]

    // A narrower waiver leaves a conflict.
    expect ask("WAIVE acme:10.0.0.9 * acme:10.0.0.2").is_empty()
    expect ask("UNWAIVE acme:10.0.0.9 tcp/9100 *").is_empty()
    plan: List<Text> = [
      "2027-03-13 machines=5 conflicts=1 uncertain=1",
      "none machines=4 conflicts=1 uncertain=0",
    ]
    expect ask("PLAN") == plan
    expect ask("WEEKEND none", without: dates)[4..6] == [
      "conflict acme:10.0.0.9 tcp/9100 acme:10.0.0.4 other=2027-03-13 {totals}",
      "waived acme:10.0.0.9 tcp/9100 acme:10.0.0.2 other=2027-03-13 {totals}",
    ]

    // Mistakes change nothing.
    narrowed = ask("WAIVERS")
    expect send("careless", "AUTH {token}") == "OK 0\n"
    for request in [
      "WAIVE * * *",
      "WAIVE acme:10.0.0.77 * *",
      "WAIVE * tcp/70000 *",
      "UNWAIVE acme:10.0.0.9 tcp/9100 *",
      "MOVE acme:10.0.0.1 2027-03-07",
      "WEEKEND 2027-02-30",
      "MOVE acme:30.0.0.1 2027-03-06",
      "MOVE bolt:100.64.2.5 2027-03-06",
      "MOVE bolt:10.0.0.1 2027-03-06",
    ] {
      expect send("careless", request).starts_with("ERR ")
    }

    expect ask("PLAN") == plan and ask("WAIVERS") == narrowed

    // Only a planner can take the dates away.
    expect send("stranger", "MOVE acme:10.0.0.1 none") == "ERR send AUTH first\n"
    expect ask("PLAN") == plan
    moved = ask("MOVE acme:10.0.0.1 none")
    expect moved.size == 6 and moved[5] == "acme:10.0.0.9 was=none"
    expect ask("PLAN") == ["none machines=9 conflicts=0 uncertain=1"]
  })
}

test "whatever fails, a change is made whole or not at all, and kept once it's answered" {
  (change, question) = each(
    ("MOVE acme:10.0.0.2 2027-03-06", "WEEKEND 2027-03-06"),
    ("WAIVE * tcp/9100 *", "WAIVERS"),
    ("UNWAIVE * tcp/22 *", "WAIVERS"),
  )
  with_server(scenario: () => {
    export_monitoring()
    expect ask("WAIVE * tcp/22 *").is_empty()
    map = ask("DEPENDENCIES acme:10.0.0.9")
    before = ask(question)
    var reply = ""
    simulate(() => { reply = send("unlucky", "AUTH {token}\n{change}") })
    power_loss()
    start([])
    after = ask(question)

    _ = send("lucky", "AUTH {token}\n{change}")
    whole = ask(question)
    expect whole != before and (after == before or after == whole)
    if reply.starts_with("OK 0\nOK ") { expect after == whole }
    if reply.contains("nothing has changed") { expect after == before }
    expect ask("DEPENDENCIES acme:10.0.0.9") == map
  })
}

test "planners who change the plan at once take turns, while records come in" {
  with_server(scenario: () => {
    export_monitoring()
    changes = [
      "MOVE acme:10.0.0.2 2027-03-06",
      "MOVE acme:10.0.0.4 2027-03-13",
      "WAIVE * tcp/22 *",
      "WAIVE * tcp/22 *",
    ]
    var replies = List<Text>()
    simulate(only: [], () => {
      replies = tasks.map_index(changes.size + 1, i => {
        if changes.get(i) is some(change) { return send("planner-{i}", "AUTH {token}\n{change}") }
        export_conversation("acme", "10.0.0.9:50001", "10.0.0.2:9100")
        ""
      })
    })

    // One move came first, and the other found the whole group on its weekend.
    (first, last) = if replies[0].contains("was=none") { (0, 1) } else { (1, 0) }
    weekends = ["2027-03-06", "2027-03-13"]
    expect replies[first].count("was=none") == 3
      and replies[last].count("was={weekends[first]}") == 3
    settle()
    expect ask("PLAN") == [
      "{weekends[last]} machines=3 conflicts=0 uncertain=0",
      "none machines=0 conflicts=0 uncertain=0",
    ]
    expect replies[2..4].all(reply => reply == "OK 0\nOK 0\n")
    expect ask("WAIVERS") == ["* tcp/22 * by=ann covers=0"]
    expect ask("DEPENDENTS acme:10.0.0.2")[0].contains(" conversations=2 ")
  })
}

test "nothing is changed without a planner's token" {
  greeting = each("", "AUTH\n", "AUTH 00000000000000000000000000000000\n")
  with_server(scenario: () => {
    export_monitoring()
    expect ask("WAIVE * tcp/22 *").is_empty()
    before = [ask("WAIVERS"), ask("PLAN")]
    for change in ["WAIVE * tcp/9100 *", "UNWAIVE * tcp/22 *", "MOVE acme:10.0.0.2 2027-03-06"] {
      expect write_bytes("stranger", "{greeting}{change}\n{change}\n", 1s).is_closed()
      scenarios.close("stranger")
    }

    expect [ask("WAIVERS"), ask("PLAN")] == before
  })
}

test "planners give addresses by themselves" {
  text = timed_config(wait_seconds: 1, remember_seconds: 4, base: demo_config)
    .replace("\"],\n      \"aliases\": [\"100.64.2", `", "fd00::/8"], "aliases": ["100.64.2`)
  with_server(text, () => {
    export_conversation("acme", "10.0.0.1:50000", "10.0.0.2:5432")
    export_conversation("acme", "10.0.0.1:50000", "30.0.0.1:443")
    export_conversation("acme", "10.0.0.1:50000", "100.64.2.5:443")
    export_conversation("acme", "10.0.0.9:50000", "10.0.0.2:9100")
    export_conversation("bolt", "10.2.0.1:50000", "10.2.0.2:443")
    over_ipv6 = recent("[fd00::1]:50000", "[fd00::2]:22")
    export_flows("bolt", [over_ipv6, over_ipv6.answer()])
    settle()

    // An address is found as a server or as a client, however it's spelled.
    expect ask("DEPENDENTS 10.0.0.2", without: dates) == [
      "acme:10.0.0.1 tcp/5432 kind=machine {totals}",
      "acme:10.0.0.9 tcp/9100 kind=machine {totals}",
    ]
    expect ask("DEPENDENCIES 10.2.0.1", without: dates)
      == ["bolt:10.2.0.2 tcp/443 kind=machine {totals}"]
    expect ask("DEPENDENTS 10.0.0.9").is_empty()
    for address in ["fd00::1", "fd00:0:0:0:0:0:0:1"] {
      expect ask("GROUP {address}", without: dates) == [
        "size=2 uncertain=0 bolt:fd00::1 bolt:fd00::2",
        "ties bolt:fd00::1 tcp/22 bolt:fd00::2 {totals}",
      ]
    }

    // So are an outside host and an alias, with their full names' errors.
    for address in ["30.0.0.1", "100.64.2.5"] {
      expect ask("DEPENDENTS {address}", without: dates)
        == ["acme:10.0.0.1 tcp/443 kind=machine {totals}"]
    }

    expect send("careless", "AUTH {token}") == "OK 0\n"
    for request in ["GROUP 30.0.0.1", "MOVE 100.64.2.5 2027-03-06"] {
      expect send("careless", request) == "ERR only the companies' own machines are in groups\n"
    }

    // The plan is kept under full names, through a crash.
    for name in ["10.0.0.9", "acme:10.0.0.9"] { expect ask("WAIVE {name} tcp/9100 *").is_empty() }
    waivers: List<Text> = ["acme:10.0.0.9 tcp/9100 * by=ann covers=1"]
    expect ask("WAIVERS") == waivers
    expect ask("MOVE 10.0.0.2 2027-03-06") == ["acme:10.0.0.1 was=none", "acme:10.0.0.2 was=none"]
    expect ask("MOVE 10.2.0.2 2027-03-13") == ["bolt:10.2.0.1 was=none", "bolt:10.2.0.2 was=none"]
    scenarios.close("careless")
    scenarios.kill()
    start([])
    expect ask("WAIVERS") == waivers
    expect ask("PLAN") == [
      "2027-03-06 machines=2 conflicts=0 uncertain=1",
      "2027-03-13 machines=2 conflicts=0 uncertain=0",
      "none machines=3 conflicts=0 uncertain=0",
    ]

    // A waiver is removed in either form.
    for request in [
      "WAIVE acme:10.0.0.1 * 10.0.0.2",
      "UNWAIVE 10.0.0.1 * acme:10.0.0.2",
      "UNWAIVE 10.0.0.9 tcp/9100 *",
    ] {
      expect ask(request).is_empty()
    }

    plan: List<Text> = [
      "2027-03-06 machines=2 conflicts=1 uncertain=1",
      "2027-03-13 machines=2 conflicts=0 uncertain=0",
      "none machines=3 conflicts=1 uncertain=0",
    ]
    expect ask("WAIVERS").is_empty() and ask("PLAN") == plan

    // Mistakes change nothing.
    expect send("careless", "AUTH {token}") == "OK 0\n"
    for (request, reason) in [
      ("DEPENDENTS 10.0.0.77", "that machine isn't in the map"),
      ("MOVE 10.0.0.77 2027-03-06", "that machine isn't in the map"),
      ("WAIVE 10.0.0.1 * 10.0.0.77", "that machine isn't in the map"),
      ("UNWAIVE 10.0.0.9 tcp/9100 *", "there's no such waiver"),
      ("MOVE 10.0.0.1 2027-03-07", "a weekend is"),
      ("GROUP outside", "a machine's name"),
      ("DEPENDENTS 10.0.0", "a machine's name"),
      ("WAIVE 10.0.0.0/24 * *", "a machine's name"),
    ] {
      expect send("careless", request).starts_with("ERR {reason}")
    }

    expect ask("WAIVERS").is_empty() and ask("PLAN") == plan
  })
}

test "an address is refused once both companies have it, and the plan stays as it was" {
  (from, to) = each(("10.0.0.9:50000", "10.0.0.7:22"), ("10.0.0.7:50000", "10.0.0.9:22"))
  with_server(scenario: () => {
    export_monitoring()
    expect ask("WAIVE 10.0.0.9 * *").is_empty()
    export_conversation("bolt", from, to)
    settle()

    before = [ask("WAIVERS"), ask("PLAN")]
    expect send("careless", "AUTH {token}") == "OK 0\n"
    for request in [
      "DEPENDENTS 10.0.0.9",
      "DEPENDENCIES ::ffff:10.0.0.9",
      "GROUP 10.0.0.9",
      "MOVE 10.0.0.9 2027-03-06",
      "WAIVE 10.0.0.9 tcp/9100 acme:10.0.0.2",
      "WAIVE * * 10.0.0.9",
      "UNWAIVE 10.0.0.9 * *",
    ] {
      expect send("careless", request)
        == "ERR that address could be acme:10.0.0.9 or bolt:10.0.0.9, so give a full name\n"
    }

    expect [ask("WAIVERS"), ask("PLAN")] == before
    expect ask("UNWAIVE acme:10.0.0.9 * *").is_empty()
  })
}

test "a move by address is refused if the other company's machine turns up while it waits" {
  with_server(with_statics([("100.64.1.2", "10.0.0.2")]), () => {
    export_monitoring()

    // This will tie bolt's 10.0.0.9 to the group of acme's.
    export_conversation("bolt", "10.0.0.9:50000", "100.64.1.2:9100")
    scenarios.set_disk_fault(:slow(1s))
    var replies = List<Text>()
    simulate(only: [], () => {
      replies = tasks.map_index(20, i => {
        _ = tasks.sleep(i * 500ms)
        send("planner-{i}", "AUTH {token}\nMOVE 10.0.0.9 none")
      })
    })

    // The early ones move acme's three machines, and none moves bolt's.
    moved = "OK 0\nOK 3\n" + [2, 4, 9].map(host => "acme:10.0.0.{host} was=none\n").join("")
    refused =
      "OK 0\nERR that address could be acme:10.0.0.9 or bolt:10.0.0.9, so give a full name\n"
    expect Set.of(replies) == Set.of([moved, refused])
  })
}

// The gateway logs a session for each poll, to these of bolt's hosts. Acme's router reports all the
// polls in one record.
fn poll(hosts: [Int]) {
  polls = Sent {
    from: "10.0.0.2:50000",
    to: "100.64.2.5:161",
    start: Clock.now() - hosts.size * 45s,
    length: (hosts.size - 1) * 45s,
    bytes: u32(hosts.size * 100),
    protocol: 17,
  }

  for index, host in hosts {
    opened = polls.start + index * 45s
    at_bolt = Sent { ..polls, from: "100.64.1.9:{40_000 + index}", to: "10.0.0.{host}:161" }
    export_records("gateway", [
      nat_event(session_opened, opened, polls, at_bolt),
      nat_event(session_closed, opened + 30s, polls, at_bolt),
    ])
  }

  export_flows("acme", [polls, polls.answer(polls.bytes * 9)])
  wait(20s)
}

test "a poller is listed though one flow record spans many of its sessions" {
  polls = each(15, 100)
  with_server(timed_config(), () => {
    poll(List.filled(polls, 5))
    expect ask("DEPENDENTS bolt:10.0.0.5", without: calendar) == [
      "acme:10.0.0.2 udp/161 kind=machine conversations=1"
        + " bytes_in={polls * 100} bytes_out={polls * 900} basis=ports",
    ]
    expect ask("GROUPS") == ["size=2 uncertain=0 acme:10.0.0.2 bolt:10.0.0.5"]
    expect not ask("ROUTERS").any(line => line.contains("ambiguous"))
  })
}

test "a poller's record is ambiguous if one of its sessions led to another machine" {
  with_server(timed_config(), () => {
    poll(List.filled_by(20, index => if index == 4 { 6 } else { 5 }))
    expect ask("GROUPS").is_empty() and ask("ROUTERS")[0].contains(" ambiguous=2")
  })
}

test "traffic after a quick handover of a port is listed once, under its new holder" {
  (clock_error, end_delay) = each((-1h, 0s), (0s, 500ms))
  with_server(timed_config(), () => {
    second = Clock.now().round_down(1s) + 1s
    earlier = Sent { from: "10.0.0.1:51000", to: "100.64.1.2:5432", start: second + 17_150ms }
    later = Sent { ..earlier, from: "10.0.0.3:52000" }
    at_acme = Sent { ..earlier, from: "100.64.2.9:40000", to: "10.0.0.2:5432" }
    for (event, time, holder) in [
      (session_opened, 0s, earlier),
      (session_closed, 7850ms, earlier),
      (session_opened, 8150ms, later),
    ] {
      wait(second + time - Clock.now())
      now = Clock.now() + clock_error
      stamp = if event == session_closed { now + end_delay } else { now }
      export("gateway", packets.ipfix(now, [nat_event(event, stamp, holder, at_acme)]))
    }

    wait(10s)
    export_flows("bolt", [later, later.answer()])
    export_flows("acme", [at_acme, at_acme.answer()])
    wait(20s)
    expect ask("DEPENDENTS acme:10.0.0.2", without: dates)
      == ["bolt:10.0.0.3 tcp/5432 kind=machine {totals}"]
    expect ask("GROUPS") == ["size=2 uncertain=0 acme:10.0.0.2 bolt:10.0.0.3"]
  })
}

// A host lends its port 800 to a guest. After `delay`, `translator` logs a session from 800 to 801.
// Returns the traffic from port 800, and exports that from 801.
fn clash_over_a_port(translator: Str, delay: Duration) -> Sent {
  lent = Sent { from: "10.0.0.1:800", to: "10.0.0.2:2049", start: Clock.now() - 16m }
  moved = Sent { ..lent, from: "10.0.0.1:801", start: lent.start + delay, bytes: 5000 }
  guest = Sent { ..lent, from: "10.9.0.7:800" }
  export_records("acme", [nat_event(session_opened, lent.start, guest, lent)])
  export_records(translator, [nat_event(session_opened, moved.start, lent, moved)])
  export_flows("acme", [moved, moved.answer(70_000)])
  lent
}

test "a translator's own connection is its own, and the port that it lent stays its guest's" {
  uses = each(1, 2)
  with_server(timed_config(), () => {
    lent = clash_over_a_port("acme", 10m)
    for index in 0..uses {
      request = Sent { ..lent, start: lent.start + index * 15m }
      export_flows("acme", [request, request.answer()])
    }

    wait(20s)
    expect ask("DEPENDENTS acme:10.0.0.2", without: calendar) == [
      "acme:10.0.0.1 tcp/2049 kind=stand_in conversations=1"
        + " bytes_in=5000 bytes_out=70000 basis=handshake",
      "acme:10.9.0.7 tcp/2049 kind=machine conversations={uses}"
        + " bytes_in={uses * 1000} bytes_out={uses * 9000} basis=handshake",
    ]
    expect ask("GROUPS") == ["size=3 uncertain=1 acme:10.0.0.1 acme:10.0.0.2 acme:10.9.0.7"]
  })
}

test "a guest is followed through a second translator that changes only its port" {
  with_server(timed_config(), () => {
    udp_connect_to("second", 2055)
    _ = clash_over_a_port("second", 0s)
    wait(20s)
    expect ask("DEPENDENTS acme:10.0.0.2", without: calendar) == [
      "acme:10.9.0.7 tcp/2049 kind=machine conversations=1"
        + " bytes_in=5000 bytes_out=70000 basis=handshake",
    ]
  })
}

// Three conversations whose ports suggest that 10.0.0.1 serves. They begin on a whole second.
fn misleading_requests(first_port: Int = 40_000, service: Int = 50_051) -> List<Sent> {
  [0, 2, 4].map(offset => Sent {
    from: "10.0.0.1:{first_port + offset}",
    to: "10.0.0.2:{service}",
    start: Clock.now().round_down(1s) - 2s,
  })
}

fn two_way(forward: Sent, backward: Sent, direction: u8?) -> List<Value> {
  values = flow_values(forward) + packets.reverse_values(backward)
  values + [number(239, direction else return values, size: 1)]
}

fn expect_three_uses_of(service: Int) {
  settle()
  expect ask("DEPENDENTS acme:10.0.0.2", without: calendar) == [
    "acme:10.0.0.1 tcp/{service} kind=machine conversations=3"
      + " bytes_in=3000 bytes_out=27000 basis=handshake",
  ]
  expect ask("DEPENDENTS acme:10.0.0.1").is_empty()
}

test "a two-way record's direction or reverse start shows which end began" {
  (first_port, service) = each((40_000, 50_051), (900, 20_048))
  (direction, has_reverse_start): (u8?, Bool) =
    each((1, true), (1, false), (none, true), (2, false))
  with_server(timed_config(), () => {
    export_records("acme", misleading_requests(first_port, service).map(request => {
      if direction == 2 { return two_way(request.answer(), request, direction) }
      values = two_way(request, request.answer(), direction)
      reverse_start = packets.reverse_of(number(152, u64((request.start + 20ms).ms())))
      if has_reverse_start { values + [reverse_start] } else { values }
    }))

    expect_three_uses_of(service)
  })
}

test "a two-way record that doesn't say which end began is guessed at" {
  with_server(timed_config(), () => {
    export_records(
      "acme",
      misleading_requests().map(request => two_way(request, request.answer(), 0)),
    )
    settle()
    expect ask("DEPENDENTS acme:10.0.0.1").count(line => line.ends_with(" basis=guess")) == 3
  })
}

test "a two-way record of a refusal is no dependency, whatever its direction" {
  direction: u8 = each(0, 1, 2)
  with_server(timed_config(), () => {
    attempt = Sent { ..misleading_requests()[0], flags: 0x02 }
    export_records("acme", [two_way(attempt, Sent { ..attempt.answer(), flags: 0x14 }, direction)])
    settle()
    expect ask("GROUPS").is_empty()
  })
}

test "starts that are microseconds apart show which end began" {
  with_server(timed_config(), () => {
    for request in misleading_requests() {
      export_records(
        "acme",
        [(request, 100_000), (request.answer(), 600_000)].map(((flow, nanos)) => {
          packets.untimed_values(flow)
            + [ntp_value(154, request.start, nanos), ntp_value(155, request.start, 500_000_000)]
        }),
      )
    }

    expect_three_uses_of(50_051)
  })
}

// The second flow record comes `delay` after the first. The load balancer's first records come
// 5.5 s after the first, which is too late for that one.
fn balance_late(request: Sent, flows: [Sent; 2], delay: Duration) {
  served = Sent { ..request, to: "10.0.0.2:443" }
  log_delay = 5500ms
  export_flows("acme", [flows[0]])
  if delay < log_delay {
    wait(delay)
    export_flows("acme", [flows[1]])
    wait(log_delay - delay)
    export_session("acme", request, served)
  } else {
    wait(log_delay)
    export_session("acme", request, served)
    wait(delay - log_delay)
    export_flows("acme", [flows[1]])
  }

  wait(15s)
}

test "a translation that's too late for one direction doesn't hide the dependency" {
  (is_swapped, delay) = (each(false, true), each(3s, 20s))
  with_server(timed_config(wait_seconds: 4, remember_seconds: 60), () => {
    request = recent("10.0.0.7:50000", "10.0.0.100:443")
    flows = if is_swapped { [request.answer(), request] } else { [request, request.answer()] }
    balance_late(request, flows, delay)
    expect ask("DEPENDENCIES acme:10.0.0.7", without: dates)
      == ["acme:10.0.0.2 tcp/443 kind=machine {totals}"]
  })
}

test "a translation that's too late for an attempt doesn't make its refusal an answer" {
  with_server(timed_config(wait_seconds: 4, remember_seconds: 60), () => {
    attempt = Sent { ..recent("10.0.0.7:50000", "10.0.0.100:443"), bytes: 60, flags: 0x02 }
    balance_late(attempt, [attempt, Sent { ..attempt.answer(40), flags: 0x14 }], 3s)
    expect ask("GROUPS").is_empty()
  })
}

test "a gateway's session that's too late for the request doesn't hide the dependency" {
  is_restarted = each(false, true)
  with_server(timed_config(), () => {
    at_acme = recent("100.64.2.9:40000", "10.0.0.2:5432")
    export_flows("acme", [at_acme])
    wait(8s)
    export_flows("acme", [at_acme.answer()])
    wait(6s)
    export_session(
      "gateway",
      Sent { ..at_acme, from: "10.0.0.1:50000", to: "100.64.1.2:5432" },
      at_acme,
    )
    if is_restarted {
      power_loss()
      start([])
    }

    wait(20s)
    expect ask("DEPENDENTS acme:10.0.0.2", without: dates)
      == ["bolt:10.0.0.1 tcp/5432 kind=machine {totals}"]
  })
}
