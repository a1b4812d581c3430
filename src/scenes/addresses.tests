// Scenes of planners who give an address in place of a full name.
import tasks
import server/scenarios { start }
import ./stage {
  ask, dates, demo_config, export_conversation, export_flows, export_monitoring, recent, send,
  settle, timed_config, token, totals, with_server, with_statics,
}

with scenarios

test "planners give addresses by themselves" {
  text = timed_config(wait_seconds: 1, remember_seconds: 4, base: demo_config)
    .replace("\"],\n      \"aliases\": [\"100.64.2", `", "fd00::/8"], "aliases": ["100.64.2`)
  with_server(text, () => {
    export_conversation("acme", "10.0.0.1:50000", "10.0.0.2:5432")
    export_conversation("acme", "10.0.0.1:50000", "30.0.0.1:443")
    export_conversation("acme", "10.0.0.1:50000", "100.64.2.5:443")
    export_conversation("acme", "10.0.0.9:50000", "10.0.0.2:9100")
    export_conversation("bolt", "10.2.0.1:50000", "10.2.0.2:443")
    over_ipv6 = recent("[fd00::1]:50000", "[fd00::2]:22")
    export_flows("bolt", [over_ipv6, over_ipv6.answer()])
    settle()

    // An address is found as a server or as a client, however it's spelled.
    expect ask("DEPENDENTS 10.0.0.2", without: dates) == [
      "acme:10.0.0.1 tcp/5432 kind=machine {totals}",
      "acme:10.0.0.9 tcp/9100 kind=machine {totals}",
    ]
    expect ask("DEPENDENCIES 10.2.0.1", without: dates)
      == ["bolt:10.2.0.2 tcp/443 kind=machine {totals}"]
    expect ask("DEPENDENTS 10.0.0.9").is_empty()
    for address in ["fd00::1", "fd00:0:0:0:0:0:0:1"] {
      expect ask("GROUP {address}", without: dates) == [
        "size=2 uncertain=0 bolt:fd00::1 bolt:fd00::2",
        "ties bolt:fd00::1 tcp/22 bolt:fd00::2 {totals}",
      ]
    }

    // So are an outside host and an alias, with their full names' errors.
    for address in ["30.0.0.1", "100.64.2.5"] {
      expect ask("DEPENDENTS {address}", without: dates)
        == ["acme:10.0.0.1 tcp/443 kind=machine {totals}"]
    }

    expect send("careless", "AUTH {token}") == "OK 0\n"
    for request in ["GROUP 30.0.0.1", "MOVE 100.64.2.5 2027-03-06"] {
      expect send("careless", request) == "ERR only the companies' own machines are in groups\n"
    }

    // The plan is kept under full names, through a crash.
    for name in ["10.0.0.9", "acme:10.0.0.9"] { expect ask("WAIVE {name} tcp/9100 *").is_empty() }
    waivers: List<Text> = ["acme:10.0.0.9 tcp/9100 * by=ann covers=1"]
    expect ask("WAIVERS") == waivers
    expect ask("MOVE 10.0.0.2 2027-03-06") == ["acme:10.0.0.1 was=none", "acme:10.0.0.2 was=none"]
    expect ask("MOVE 10.2.0.2 2027-03-13") == ["bolt:10.2.0.1 was=none", "bolt:10.2.0.2 was=none"]
    scenarios.close("careless")
    scenarios.kill()
    start([])
    expect ask("WAIVERS") == waivers
    expect ask("PLAN") == [
      "2027-03-06 machines=2 conflicts=0 uncertain=1",
      "2027-03-13 machines=2 conflicts=0 uncertain=0",
      "none machines=3 conflicts=0 uncertain=0",
    ]

    // A waiver is removed in either form.
    for request in [
      "WAIVE acme:10.0.0.1 * 10.0.0.2",
      "UNWAIVE 10.0.0.1 * acme:10.0.0.2",
      "UNWAIVE 10.0.0.9 tcp/9100 *",
    ] {
      expect ask(request).is_empty()
    }

    plan: List<Text> = [
      "2027-03-06 machines=2 conflicts=1 uncertain=1",
      "2027-03-13 machines=2 conflicts=0 uncertain=0",
      "none machines=3 conflicts=1 uncertain=0",
    ]
    expect ask("WAIVERS").is_empty() and ask("PLAN") == plan

    // Mistakes change nothing.
    expect send("careless", "AUTH {token}") == "OK 0\n"
    for (request, reason) in [
      ("DEPENDENTS 10.0.0.77", "that machine isn't in the map"),
      ("MOVE 10.0.0.77 2027-03-06", "that machine isn't in the map"),
      ("WAIVE 10.0.0.1 * 10.0.0.77", "that machine isn't in the map"),
      ("UNWAIVE 10.0.0.9 tcp/9100 *", "there's no such waiver"),
      ("MOVE 10.0.0.1 2027-03-07", "a weekend is"),
      ("GROUP outside", "a machine's name"),
      ("DEPENDENTS 10.0.0", "a machine's name"),
      ("WAIVE 10.0.0.0/24 * *", "a machine's name"),
    ] {
      expect send("careless", request).starts_with("ERR {reason}")
    }

    expect ask("WAIVERS").is_empty() and ask("PLAN") == plan
  })
}

test "an address is refused once both companies have it, and the plan stays as it was" {
  (from, to) = each(("10.0.0.9:50000", "10.0.0.7:22"), ("10.0.0.7:50000", "10.0.0.9:22"))
  with_server(scenario: () => {
    export_monitoring()
    expect ask("WAIVE 10.0.0.9 * *").is_empty()
    export_conversation("bolt", from, to)
    settle()

    before = [ask("WAIVERS"), ask("PLAN")]
    expect send("careless", "AUTH {token}") == "OK 0\n"
    for request in [
      "DEPENDENTS 10.0.0.9",
      "DEPENDENCIES ::ffff:10.0.0.9",
      "GROUP 10.0.0.9",
      "MOVE 10.0.0.9 2027-03-06",
      "WAIVE 10.0.0.9 tcp/9100 acme:10.0.0.2",
      "WAIVE * * 10.0.0.9",
      "UNWAIVE 10.0.0.9 * *",
    ] {
      expect send("careless", request)
        == "ERR that address could be acme:10.0.0.9 or bolt:10.0.0.9, so give a full name\n"
    }

    expect [ask("WAIVERS"), ask("PLAN")] == before
    expect ask("UNWAIVE acme:10.0.0.9 * *").is_empty()
  })
}

test "a move by address is refused if the other company's machine turns up while it waits" {
  with_server(with_statics([("100.64.1.2", "10.0.0.2")]), () => {
    export_monitoring()

    // This will tie bolt's 10.0.0.9 to the group of acme's.
    export_conversation("bolt", "10.0.0.9:50000", "100.64.1.2:9100")
    scenarios.set_disk_fault(:slow(1s))
    var replies = List<Text>()
    simulate(only: [], () => {
      replies = tasks.map_index(20, i => {
        _ = tasks.sleep(i * 500ms)
        send("planner-{i}", "AUTH {token}\nMOVE 10.0.0.9 none")
      })
    })

    // The early ones move acme's three machines, and none moves bolt's.
    moved = "OK 0\nOK 3\n" + [2, 4, 9].map(host => "acme:10.0.0.{host} was=none\n").join("")
    refused =
      "OK 0\nERR that address could be acme:10.0.0.9 or bolt:10.0.0.9, so give a full name\n"
    expect Set.of(replies) == Set.of([moved, refused])
  })
}
