import ./bench { Bench, timing }
import ./changes
import ./groups { Shared }
import ./packets { nat_event, session_closed }
import ./samples { networks }

fn Bench.config(self) -> Config {
  shared = [Shared.parse("tcp/53") else panic("a typo")]
  Config { feeds: [], companies: @companies, shared, timing }
}

// Each is a client and a server, like ("10.0.0.1", "10.0.0.2:443").
fn Bench.see(edit self, uses: [(Str, Str)]) {
  for (client, server) in uses { @export_both("acme/1", @request("{client}:50000", server)) }
  for _ in 0..4 { _ = @settle() }
}

// A planner's command, with the figures and "acme:" left out of its reply.
fn Bench.run(edit self, command: Str) -> List<Text> {
  words = command.words().list()
  lines = if changes.parse(words) is some(change) {
    changes.apply(edit @state, @config(), "ann", change)
  } else {
    queries.answer(@state, @config(), queries.parse(words))
  }

  lines.map(line => line.cut_text(" rhythm=").0.replace("acme:", ""))
}

test "a dependency's state is the first that fits, and they're listed worst first" {
  var bench = Bench {}
  bench.see([("10.0.0.1", "30.0.0.1:53"), ("30.0.0.1", "10.0.0.1:80")])
  _ = bench.run("MOVE acme:10.0.0.1 2027-03-06")
  bench.see([
    ("10.0.0.1", "10.0.0.2:53"),
    ("10.0.0.1", "100.64.2.5:53"),
    ("10.0.0.1", "10.0.0.2:80"),
    ("100.64.2.5", "10.0.0.1:80"),
    ("100.64.2.5", "10.0.0.1:22"),
    ("10.0.0.10", "10.0.0.1:22"),
    ("10.0.0.9", "10.0.0.1:443"),
    ("10.0.0.1", "10.0.0.2:443"),
    ("10.0.0.1", "10.0.0.10:22"),
    ("10.0.0.1", "10.0.0.9:22"),
  ])
  for service in ["tcp/53", "tcp/80"] { _ = bench.run("WAIVE * {service} *") }
  expect bench.run("WEEKEND 2027-03-06") == [
    "moves 10.0.0.1",
    "conflict 10.0.0.1 tcp/22 10.0.0.9 other=none",
    "conflict 10.0.0.1 tcp/22 10.0.0.10 other=none",
    "conflict 10.0.0.1 tcp/443 10.0.0.2 other=none",
    "conflict 10.0.0.9 tcp/443 10.0.0.1 other=none",
    "conflict 10.0.0.10 tcp/22 10.0.0.1 other=none",
    "uncertain bolt:100.64.2.5 tcp/22 10.0.0.1 other=none",
    "waived 10.0.0.1 tcp/80 10.0.0.2 other=none",
    "waived bolt:100.64.2.5 tcp/80 10.0.0.1 other=none",
    "shared 10.0.0.1 tcp/53 10.0.0.2 other=none",
    "shared 10.0.0.1 tcp/53 bolt:100.64.2.5 other=none",
    "outside 10.0.0.1 tcp/53 30.0.0.1 other=none",
    "outside 30.0.0.1 tcp/80 10.0.0.1 other=none",
  ]
}

test "a stand-in's dependency is uncertain within a weekend, and a conflict between two" {
  var bench = Bench {}
  asked = bench.request("10.0.0.7:40000", "10.0.5.5:443")
  served = bench.request("10.0.0.7:40000", "10.0.0.8:443")
  session = nat_event(session_closed, asked.start, asked, served)
  bench.receive("acme/9", packets.ipfix(bench.now, [session]))
  bench.see([("10.0.0.1", "10.0.5.5:443")])
  _ = bench.run("MOVE acme:10.0.5.5 2027-03-06")
  bench.see([("10.0.0.2", "10.0.5.5:443")])
  expect bench.run("WEEKEND 2027-03-06") == [
    "moves 10.0.0.1",
    "moves 10.0.5.5",
    "conflict 10.0.0.2 tcp/443 10.0.5.5 other=none",
    "uncertain 10.0.0.1 tcp/443 10.0.5.5 other=2027-03-06",
  ]

  _ = bench.run("WAIVE acme:10.0.0.1 * *")
  expect not bench.run("WEEKEND 2027-03-06").any(line => line.contains("10.0.0.1 tcp"))
}

test "a machine keeps its date while the config calls it an outside host" {
  var bench = Bench {}
  bench.see([("10.0.0.1", "10.0.1.1:443")])
  _ = bench.run("MOVE acme:10.0.0.1 2027-03-06")
  bench.companies.all[0].networks = networks("10.0.0.0/24")
  expect bench.run("MOVE acme:10.0.1.1 none") fails :not_a_machine
  expect bench.run("MOVE acme:10.0.0.1 none") == ["10.0.0.1 was=2027-03-06"]
  expect bench.run("WEEKEND 2027-03-06")
    == ["moves 10.0.1.1", "outside 10.0.0.1 tcp/443 10.0.1.1 other=none"]
  expect bench.run("WEEKEND none")
    == ["moves 10.0.0.1", "outside 10.0.0.1 tcp/443 10.0.1.1 other=2027-03-06"]

  bench.companies = Bench {}.companies
  expect bench.run("WEEKEND 2027-03-06")
    == ["moves 10.0.1.1", "conflict 10.0.0.1 tcp/443 10.0.1.1 other=none"]
}

test "the plan is in order of date, and always ends with the undated" {
  var bench = Bench {}
  undated = "none machines=0 conflicts=0 uncertain=0"
  expect bench.run("PLAN") == [undated]

  bench.see([("10.0.0.1", "10.0.0.2:53"), ("10.0.0.3", "10.0.0.2:53")])
  for move in ["1 2027-03-06", "2 2028-01-01", "3 1969-12-27"] {
    _ = bench.run("MOVE acme:10.0.0.{move}")
  }

  bench.see([("10.0.0.1", "10.0.0.2:443"), ("100.64.2.5", "10.0.0.3:443")])
  expect bench.run("PLAN") == [
    "1969-12-27 machines=1 conflicts=0 uncertain=1",
    "2027-03-06 machines=1 conflicts=1 uncertain=0",
    "2028-01-01 machines=1 conflicts=1 uncertain=0",
    undated,
  ]
}
