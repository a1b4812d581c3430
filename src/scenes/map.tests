// Scenes of how routers' records reach the map, and of how planners read it.
import tasks
import server/scenarios { checkpoint, power_loss, start, udp_connect_to }
import ../packets { Sent, nat_event, session_opened }
import ./stage {
  ask, dates, export, export_conversation, export_records, recent, send, settle, token, totals,
  totals_by_ports, with_server,
}

with scenarios

test "planners see who depends on a machine, and what it depends on" {
  with_server(scenario: () => {
    export_conversation("acme", "10.0.0.1:50000", "10.0.0.2:443")
    export_conversation("acme", "10.0.0.2:50000", "8.8.8.8:53")
    export_conversation("bolt", "10.0.0.7:50000", "10.0.0.2:22")
    settle()

    expect ask("DEPENDENTS acme:10.0.0.2", without: dates)
      == ["acme:10.0.0.1 tcp/443 kind=machine {totals}"]
    expect ask("DEPENDENTS bolt:10.0.0.2", without: dates)
      == ["bolt:10.0.0.7 tcp/22 kind=machine {totals}"]
    expect ask("DEPENDENCIES acme:10.0.0.2", without: dates)
      == ["acme:8.8.8.8 tcp/53 kind=outsider {totals}"]
    expect ask("DEPENDENTS acme:10.0.0.1").is_empty()
  })
}

test "planners see the groups, what holds one together, and the busiest services" {
  with_server(scenario: () => {
    at_acme = recent("10.0.0.2:50000", "100.64.2.5:443")
    at_bolt = Sent { ..at_acme, from: "100.64.1.1:40000", to: "10.0.0.2:443" }
    session = nat_event(session_opened, at_acme.start, at_acme, at_bolt)
    export_records("gateway", [session])
    export("acme", packets.netflow5(Clock.now(), [at_acme]))
    export("bolt", packets.netflow5(Clock.now(), [at_bolt.answer()]))
    export_conversation("acme", "10.0.0.1:50000", "10.0.0.2:443")
    export_conversation("acme", "10.8.0.1:50000", "10.0.0.2:443")
    export_conversation("bolt", "10.0.0.1:50000", "8.8.8.8:443")
    settle()

    largest = "size=3 uncertain=0 acme:10.0.0.1 acme:10.0.0.2 bolt:10.0.0.2"
    expect ask("GROUPS")
      == [largest, "size=1 uncertain=0 acme:10.8.0.1", "size=1 uncertain=0 bolt:10.0.0.1"]
    expect ask("GROUP bolt:10.0.0.2", without: dates) == [
      largest,
      "ties acme:10.0.0.1 tcp/443 acme:10.0.0.2 {totals}",
      // No one router saw both directions.
      "ties acme:10.0.0.2 tcp/443 bolt:10.0.0.2 {totals_by_ports}",
    ]
    expect ask("SERVICES")
      == ["acme:10.0.0.2 tcp/443 dependents=2", "bolt:10.0.0.2 tcp/443 dependents=1"]
    expect send("planner", "AUTH {token}\nGROUP bolt:8.8.8.8").starts_with("OK 0\nERR only the")
  })
}

test "a name that's mistyped is refused, and not said to have no dependents" {
  with_server(scenario: () => {
    expect send("planner", "AUTH {token}") == "OK 0\n"
    expect send("planner", "DEPENDENTS 10.0.0").starts_with("ERR a machine's name")
    expect send("planner", "DEPENDENTS 10.0.0.2") == "ERR that machine isn't in the map\n"
    expect send("planner", "DEPENDENTS acme:10.0.0.2") == "ERR that machine isn't in the map\n"
  })
}

test "a monthly job is listed a month later, through restarts" {
  with_server(scenario: () => {
    for _ in 0..3 {
      export_conversation("acme", "10.0.0.1:50000", "10.0.0.2:5432")
      power_loss()
      start([])
      settle()
      scenarios.move_clock(30 * 24h)
      settle()
    }

    expect ask("DEPENDENTS acme:10.0.0.2", without: dates) == [
      "acme:10.0.0.1 tcp/5432 kind=machine rhythm=monthly days=3 conversations=3"
        + " bytes_in=3000 bytes_out=27000 basis=handshake",
    ]
  })
}

test "a machine's outside hosts after the first 100 share a row, through a restart" {
  with_server(scenario: () => {
    for host in reverse 1..=103 {
      export_conversation("acme", "10.0.1.7:50000", "30.0.0.{host}:443")
    }

    settle()
    export_conversation("acme", "10.0.1.7:50001", "30.0.0.103:443")
    settle()
    rows = ask("DEPENDENCIES acme:10.0.1.7")
    expect rows.size == 101
    expect rows[99].starts_with("acme:30.0.0.103 ") and rows[99].contains(" conversations=2 ")
    expect rows[100].starts_with("acme:outside tcp/443 kind=outsider ")
    expect rows[100].contains(" conversations=3 bytes_in=3000 bytes_out=27000 ")

    power_loss()
    start([])
    export_conversation("acme", "10.0.1.7:50000", "30.0.0.104:443")
    settle()
    expect ask("DEPENDENTS acme:outside", without: dates) == [
      "acme:10.0.1.7 tcp/443 kind=machine rhythm=once days=1 conversations=4"
        + " bytes_in=4000 bytes_out=36000 basis=handshake",
    ]
    expect ask("DEPENDENCIES acme:outside").is_empty() and ask("SERVICES").is_empty()
    expect ask("GROUPS") == ["size=1 uncertain=0 acme:10.0.1.7"]
    expect send("planner", "AUTH {token}\nGROUP acme:outside\nDEPENDENTS bolt:outside")
      == "OK 0\nERR only the companies' own machines are in groups\n"
        + "ERR that machine isn't in the map\n"
  })
}

test "whatever fails while a saved conversation settles, it's counted exactly once" {
  with_server(scenario: () => {
    export_conversation("acme", "10.0.0.1:50000", "10.0.0.2:443")
    simulate(() => settle())
    settle()
    expect ask("DEPENDENTS acme:10.0.0.2")[0]
      .contains("conversations=1 bytes_in=1000 bytes_out=9000 ")
  })
}

test "routers that report one conversation at once, while planners ask, count it once" {
  with_server(scenario: () => {
    request = recent("10.0.0.1:50000", "10.0.0.2:443")
    simulate(only: [], () => tasks.each_index(5, i => {
      if i < 3 {
        udp_connect_to("router-{i}", 2055)
        export("router-{i}", packets.netflow5(Clock.now(), [request, request.answer()]))
      } else {
        expect send("planner-{i}", "AUTH {token}\nROUTERS").starts_with("OK 0\nOK ")
      }
    }))

    settle()
    expect ask("ROUTERS")[0].contains(" flows=6")
    expect ask("DEPENDENTS acme:10.0.0.2")[0]
      .contains("conversations=1 bytes_in=1000 bytes_out=9000 ")
  })
}

test "routers with the same address are told apart by the port that they send to" {
  with_server(scenario: () => {
    for router in ["acme", "acme", "bolt"] { export(router, "hello {checkpoint().at}") }
    power_loss()
    start([])

    [acme, bolt] = ask("ROUTERS")[..] else panic("two routers")
    expect acme.starts_with("acme:127.0.0.1 heard=") and acme.contains(" datagrams=2")
    expect bolt.starts_with("bolt:127.0.0.1 heard=") and bolt.contains(" datagrams=1")
  })
}

test "ROUTERS says what became of each router's records" {
  with_server(scenario: () => {
    request = Sent { from: "10.0.0.1:50000", to: "10.0.0.2:443", start: Clock.now() - 9s }
    ping = Sent { ..request, protocol: 1 }
    export("acme", packets.netflow5(Clock.now(), [request, request.answer(), ping]))
    export("acme", "hello")
    expect ask("ROUTERS")[0].ends_with(" datagrams=2 malformed=1 flows=2 ignored=1")
  })
}
