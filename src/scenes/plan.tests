// Scenes of planners who waive dependencies and give groups their weekends.
import tasks
import server/scenarios { power_loss, start }
import ../packets { Sent }
import ./stage {
  ask, bobs_token, dates, demo_config, export, export_conversation, export_monitoring, recent, send,
  settle, timed_config, token, totals, totals_by_ports, with_server,
}

with scenarios

// ## Waivers

test "waivers are listed oldest first, under the planner who first made them, through a restart" {
  with_server(scenario: () => {
    export_conversation("acme", "10.0.0.9:50000", "10.0.0.2:9100")
    export_conversation("bolt", "10.0.0.9:50000", "10.0.0.2:9100")
    settle()
    expect send("bob", "AUTH {bobs_token}\nWAIVE bolt:10.0.0.9 * *") == "OK 0\nOK 0\n"
    scenarios.move_clock(-1h)
    for request in [
      "WAIVE * * acme:10.0.0.2",
      "WAIVE * tcp/9100 *",
      "WAIVE bolt:::ffff:10.0.0.9 * *",
      "WAIVE acme:10.0.0.9 tcp/9100 acme:10.0.0.2",
      "UNWAIVE * * acme:10.0.0.2",
      "WAIVE * * acme:10.0.0.2",
    ] {
      expect ask(request).is_empty()
    }

    power_loss()
    start([])
    export_conversation("acme", "10.0.0.8:50000", "10.0.0.2:22")
    settle()
    expect ask("WAIVERS") == [
      "bolt:10.0.0.9 * * by=bob covers=1",
      "* tcp/9100 * by=ann covers=2",
      "acme:10.0.0.9 tcp/9100 acme:10.0.0.2 by=ann covers=1",
      "* * acme:10.0.0.2 by=ann covers=2",
    ]
  })
}

test "a bad waiver is refused with its reason, and the connection stays open" {
  with_server(scenario: () => {
    export_conversation("acme", "10.0.0.9:50000", "10.0.0.2:9100")
    settle()
    expect send("planner", "AUTH {token}\nWAIVE * tcp/9100 *") == "OK 0\nOK 0\n"
    for (request, reason) in [
      ("WAIVE * * *", "a waiver must name"),
      ("WAIVE 10.0.0.0/24 * *", "a machine's name"),
      ("WAIVE * * acme:*", "a machine's name"),
      ("WAIVE * 9100 *", "a service is like"),
      ("WAIVE bolt:10.0.0.9 * acme:10.0.0.2", "that machine isn't in the map"),
      ("WAIVE acme:10.0.0.9 * bolt:10.0.0.2", "that machine isn't in the map"),
      ("UNWAIVE acme:10.0.0.9 tcp/9100 *", "there's no such waiver"),
    ] {
      expect send("planner", request).starts_with("ERR {reason}")
    }

    expect send("planner", "WAIVERS") == "OK 1\n* tcp/9100 * by=ann covers=1\n"
  })
}

test "a waiver that can't be saved is refused" {
  with_server(scenario: () => {
    scenarios.set_disk_fault(:full)
    expect send("planner", "AUTH {token}\nWAIVE * tcp/9100 *\nWAIVERS")
      == "OK 0\nERR that couldn't be saved, and nothing has changed\nOK 0\n"
  })
}

test "a waived dependency ties nobody and makes nobody uncertain, even if it's seen later" {
  with_server(timed_config(remember_seconds: 4), () => {
    expect ask("WAIVE * tcp/9100 *").is_empty()
    export_conversation("acme", "10.0.0.9:50000", "10.0.0.2:9100")
    export_conversation("acme", "100.64.2.5:50000", "10.0.0.2:9100")
    export_conversation("acme", "10.0.0.1:50000", "10.0.0.2:443")
    settle()
    pair = "size=2 uncertain=0 acme:10.0.0.1 acme:10.0.0.2"
    expect ask("GROUPS") == [pair, "size=1 uncertain=0 acme:10.0.0.9"]
    expect ask("GROUP acme:10.0.0.2", without: dates)
      == [pair, "ties acme:10.0.0.1 tcp/443 acme:10.0.0.2 {totals}"]

    others = ["DEPENDENTS acme:10.0.0.2", "DEPENDENCIES acme:10.0.0.9", "SERVICES", "CLIENTS"]
    while_waived = others.map(request => ask(request))
    expect ask("UNWAIVE * tcp/9100 *").is_empty()
    expect others.map(request => ask(request)) == while_waived
    expect ask("GROUPS") == ["size=3 uncertain=1 acme:10.0.0.1 acme:10.0.0.2 acme:10.0.0.9"]
  })
}

// ## Weekends

test "a move dates the machines that are in the group at the time, through a restart" {
  with_server(scenario: () => {
    export_conversation("acme", "10.0.0.10:50000", "10.0.0.2:443")
    export_conversation("bolt", "10.0.0.10:50000", "10.0.0.2:443")
    settle()
    expect ask("MOVE acme:10.0.0.10 2027-03-06")
      == ["acme:10.0.0.2 was=none", "acme:10.0.0.10 was=none"]

    power_loss()
    start([])
    export_conversation("acme", "10.0.0.3:50000", "10.0.0.2:22")
    settle()
    expect ask("WAIVE * tcp/443 *").is_empty()
    expect ask("MOVE acme:10.0.0.2 none")
      == ["acme:10.0.0.2 was=2027-03-06", "acme:10.0.0.3 was=none"]
    expect ask("MOVE acme:10.0.0.2 2000-01-01")
      == ["acme:10.0.0.2 was=none", "acme:10.0.0.3 was=none"]
    expect ask("MOVE acme:10.0.0.10 none") == ["acme:10.0.0.10 was=2027-03-06"]
    expect ask("MOVE bolt:10.0.0.10 none") == ["bolt:10.0.0.10 was=none"]
  })
}

test "the moves are planned, weekend by weekend" {
  with_server(timed_config(wait_seconds: 1, remember_seconds: 4, base: demo_config), () => {
    export_conversation("acme", "10.0.0.1:50000", "10.0.0.2:5432")
    lookup = Sent { ..recent("10.0.0.1:50000", "10.0.0.53:53"), protocol: 17 }
    export("acme", packets.netflow5(Clock.now(), [lookup, lookup.answer()]))
    export_conversation("acme", "10.0.0.1:50000", "30.0.0.1:443")
    export_conversation("acme", "10.0.0.3:50000", "10.0.0.4:5432")
    export_conversation("acme", "10.0.0.9:50000", "10.0.0.2:9100")
    export_conversation("acme", "10.0.0.9:50000", "10.0.0.4:9100")
    export_conversation("bolt", "10.0.0.9:50000", "10.0.0.2:9100")
    settle()

    // A monitor holds two applications together.
    expect ask("GROUPS").map(line => "{line.cut(' ').0}") == ["size=5", "size=2", "size=1"]
    expect ask("GROUP acme:10.0.0.1", without: dates)
      .has("ties acme:10.0.0.9 tcp/9100 acme:10.0.0.2 {totals}")
    expect ask("PLAN") == ["none machines=8 conflicts=0 uncertain=0"]
    expect ask("CLIENTS") == [
      "acme:10.0.0.9 tcp/9100 servers=2",
      "acme:10.0.0.1 tcp/5432 servers=1",
      "acme:10.0.0.1 udp/53 servers=1",
      "acme:10.0.0.3 tcp/5432 servers=1",
      "bolt:10.0.0.9 tcp/9100 servers=1",
    ]

    // It's waived, at first the wrong way round.
    unwaived = ask("GROUPS")
    expect ask("WAIVE * tcp/9100 acme:10.0.0.9").is_empty() and ask("GROUPS") == unwaived
    for _ in 0..2 { expect ask("WAIVE acme:10.0.0.9 tcp/9100 *").is_empty() }
    expect ask("DEPENDENTS acme:10.0.0.2").size == 2
    waivers: List<Text> = [
      "* tcp/9100 acme:10.0.0.9 by=ann covers=0",
      "acme:10.0.0.9 tcp/9100 * by=ann covers=2",
    ]
    expect ask("WAIVERS") == waivers
    expect ask("GROUPS") == [
      "size=2 uncertain=0 acme:10.0.0.1 acme:10.0.0.2",
      "size=2 uncertain=0 acme:10.0.0.3 acme:10.0.0.4",
      "size=2 uncertain=0 bolt:10.0.0.2 bolt:10.0.0.9",
      "size=1 uncertain=0 acme:10.0.0.9",
      "size=1 uncertain=0 acme:10.0.0.53",
    ]

    // Each application gets a weekend.
    expect ask("MOVE acme:10.0.0.2 2027-03-06")
      == ["acme:10.0.0.1 was=none", "acme:10.0.0.2 was=none"]
    expect ask("MOVE acme:10.0.0.3 2027-03-13").size == 2
    expect ask("WEEKEND 2027-03-06", without: dates) == [
      "moves acme:10.0.0.1",
      "moves acme:10.0.0.2",
      "waived acme:10.0.0.9 tcp/9100 acme:10.0.0.2 other=none {totals}",
      "shared acme:10.0.0.1 udp/53 acme:10.0.0.53 other=none {totals_by_ports}",
      "outside acme:10.0.0.1 tcp/443 acme:30.0.0.1 other=none {totals}",
    ]

    // New traffic turns up between the weekends.
    export_conversation("acme", "10.0.0.3:50000", "10.0.0.2:5432")
    export_conversation("acme", "10.0.0.7:50000", "10.0.0.2:5432")
    export_conversation("acme", "10.0.0.4:50000", "100.64.2.5:443")
    settle()
    expect ask("PLAN") == [
      "2027-03-06 machines=2 conflicts=2 uncertain=0",
      "2027-03-13 machines=2 conflicts=1 uncertain=1",
      "none machines=5 conflicts=1 uncertain=0",
    ]
    expect ask("WEEKEND 2027-03-13", without: dates) == [
      "moves acme:10.0.0.3",
      "moves acme:10.0.0.4",
      "conflict acme:10.0.0.3 tcp/5432 acme:10.0.0.2 other=2027-03-06 {totals}",
      "uncertain acme:10.0.0.4 tcp/443 bolt:100.64.2.5 other=none {totals}",
      "waived acme:10.0.0.9 tcp/9100 acme:10.0.0.4 other=none {totals}",
    ]

    // They move together after all, and that survives a crash.
    expect ask("MOVE acme:10.0.0.7 2027-03-13") == [
      "acme:10.0.0.1 was=2027-03-06",
      "acme:10.0.0.2 was=2027-03-06",
      "acme:10.0.0.3 was=2027-03-13",
      "acme:10.0.0.4 was=2027-03-13",
      "acme:10.0.0.7 was=none",
    ]
    if each(false, true) { power_loss() } else { scenarios.kill() }
    start([])
    expect ask("WAIVERS") == waivers and ask("WEEKEND 2027-03-06").is_empty()
    expect ask("PLAN") == [
      "2027-03-13 machines=5 conflicts=0 uncertain=1",
      "none machines=4 conflicts=0 uncertain=0",
    ]

    // A narrower waiver leaves a conflict.
    expect ask("WAIVE acme:10.0.0.9 * acme:10.0.0.2").is_empty()
    expect ask("UNWAIVE acme:10.0.0.9 tcp/9100 *").is_empty()
    plan: List<Text> = [
      "2027-03-13 machines=5 conflicts=1 uncertain=1",
      "none machines=4 conflicts=1 uncertain=0",
    ]
    expect ask("PLAN") == plan
    expect ask("WEEKEND none", without: dates)[4..6] == [
      "conflict acme:10.0.0.9 tcp/9100 acme:10.0.0.4 other=2027-03-13 {totals}",
      "waived acme:10.0.0.9 tcp/9100 acme:10.0.0.2 other=2027-03-13 {totals}",
    ]

    // Mistakes change nothing.
    narrowed = ask("WAIVERS")
    expect send("careless", "AUTH {token}") == "OK 0\n"
    for request in [
      "WAIVE * * *",
      "WAIVE acme:10.0.0.77 * *",
      "WAIVE * tcp/70000 *",
      "UNWAIVE acme:10.0.0.9 tcp/9100 *",
      "MOVE acme:10.0.0.1 2027-03-07",
      "WEEKEND 2027-02-30",
      "MOVE acme:30.0.0.1 2027-03-06",
      "MOVE bolt:100.64.2.5 2027-03-06",
      "MOVE bolt:10.0.0.1 2027-03-06",
    ] {
      expect send("careless", request).starts_with("ERR ")
    }

    expect ask("PLAN") == plan and ask("WAIVERS") == narrowed

    // Only a planner can take the dates away.
    expect send("stranger", "MOVE acme:10.0.0.1 none") == "ERR send AUTH first\n"
    expect ask("PLAN") == plan
    moved = ask("MOVE acme:10.0.0.1 none")
    expect moved.size == 6 and moved[5] == "acme:10.0.0.9 was=none"
    expect ask("PLAN") == ["none machines=9 conflicts=0 uncertain=1"]
  })
}

// ## Failures and races

test "whatever fails, a change is made whole or not at all, and kept once it's answered" {
  (change, question) = each(
    ("MOVE acme:10.0.0.2 2027-03-06", "WEEKEND 2027-03-06"),
    ("WAIVE * tcp/9100 *", "WAIVERS"),
    ("UNWAIVE * tcp/22 *", "WAIVERS"),
  )
  with_server(scenario: () => {
    export_monitoring()
    expect ask("WAIVE * tcp/22 *").is_empty()
    map = ask("DEPENDENCIES acme:10.0.0.9")
    before = ask(question)
    var reply = ""
    simulate(() => { reply = send("unlucky", "AUTH {token}\n{change}") })
    power_loss()
    start([])
    after = ask(question)

    _ = send("lucky", "AUTH {token}\n{change}")
    whole = ask(question)
    expect whole != before and (after == before or after == whole)
    if reply.starts_with("OK 0\nOK ") { expect after == whole }
    if reply.contains("nothing has changed") { expect after == before }
    expect ask("DEPENDENCIES acme:10.0.0.9") == map
  })
}

test "planners who change the plan at once take turns, while records come in" {
  with_server(scenario: () => {
    export_monitoring()
    changes = [
      "MOVE acme:10.0.0.2 2027-03-06",
      "MOVE acme:10.0.0.4 2027-03-13",
      "WAIVE * tcp/22 *",
      "WAIVE * tcp/22 *",
    ]
    var replies = List<Text>()
    simulate(only: [], () => {
      replies = tasks.map_index(changes.size + 1, i => {
        if changes.get(i) is some(change) { return send("planner-{i}", "AUTH {token}\n{change}") }
        export_conversation("acme", "10.0.0.9:50001", "10.0.0.2:9100")
        ""
      })
    })

    // One move came first, and the other found the whole group on its weekend.
    (first, last) = if replies[0].contains("was=none") { (0, 1) } else { (1, 0) }
    weekends = ["2027-03-06", "2027-03-13"]
    expect replies[first].count("was=none") == 3
      and replies[last].count("was={weekends[first]}") == 3
    settle()
    expect ask("PLAN") == [
      "{weekends[last]} machines=3 conflicts=0 uncertain=0",
      "none machines=0 conflicts=0 uncertain=0",
    ]
    expect replies[2..4].all(reply => reply == "OK 0\nOK 0\n")
    expect ask("WAIVERS") == ["* tcp/22 * by=ann covers=0"]
    expect ask("DEPENDENTS acme:10.0.0.2")[0].contains(" conversations=2 ")
  })
}
