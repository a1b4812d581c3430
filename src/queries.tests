import ./bench { Balanced, Bench }
import ./packets { Sent }
import ./samples { machine, networks }

fn Bench.group_of(self, name: Str) -> Text {
  lines = answer(@state, @config(), :group(machine(name))) catch _ { panic("it isn't in the map") }
  lines[0]
}

type Connections = List<Balanced> where it.size <= 6

test "a known load balancer's clients are with their servers, or both groups are uncertain" (
  connections: Connections,
) {
  var bench = Bench {}
  bench.balance(40_000, Balanced { client: 1, server: 1, is_logged: true })
  for index, connection in connections { bench.balance(50_000 + index, connection) }
  _ = bench.settle_held()

  for connection in connections {
    ends = [
      bench.group_of("acme:10.0.0.{connection.client}"),
      bench.group_of("acme:10.0.1.{connection.server}"),
    ]
    certain = ends.count(line => line.contains(" uncertain=0 "))
    expect ends[0] == ends[1] or certain == 0
    if connections.all(each => each.is_logged) { expect certain == 2 }
  }
}

// Hosts 1 to 3 are machines, and the rest turn out not to be once their rows are saved.
type AnyHost = Int where 1 <= it <= 9

test "saved rows of outside hosts add nothing to the work of grouping but their machines" (
  pairs: List<(AnyHost, AnyHost)>,
) {
  var bench = Bench {}
  for (client, server) in pairs {
    bench.export_both("acme/1", bench.request("10.0.0.{client}:50000", "10.0.0.{server}:443"))
  }

  _ = bench.settle()
  bench.companies.all[0].networks = networks("10.0.0.0/30")
  inside = Set.of(pairs.filter(pair => pair.0 <= 3 and pair.1 <= 3))
  expect links_to_group(bench.state, bench.companies).size <= inside.size + 3

  grouped = answer(bench.state, bench.config(), :groups)
  services = answer(bench.state, bench.config(), :services)
  for host in 1..=9 {
    name = "acme:10.0.0.{host}"
    has_dependency = host <= 3 and pairs.any(pair => pair.0 == host or pair.1 == host)
    expect grouped.count(line => line.contains(name)) == if has_dependency { 1 } else { 0 }
    count = Set.of(pairs).count(pair => host <= 3 and pair.1 == host)
    expect services.filter(line => line.starts_with(name))
      == if count > 0 { ["{name} tcp/443 dependents={count}"] } else { [] }
  }
}

test "a machine's dependencies are listed by server, and then by service" {
  var bench = Bench {}
  for to in ["10.0.0.3:22", "10.0.0.2:443", "10.0.0.3:80"] {
    bench.export_both("acme/1", bench.request(to: to))
  }

  _ = bench.settle()
  lines = answer(bench.state, bench.config(), :dependencies(machine("acme:10.0.0.1")))
  expect lines.map(line => "{line.cut_text(" kind=").0}")
    == ["acme:10.0.0.2 tcp/443", "acme:10.0.0.3 tcp/22", "acme:10.0.0.3 tcp/80"]
}

test "clients are listed by their servers, then by machine and service, and without outside hosts" {
  var bench = Bench {}
  for (from, to) in [
    ("10.0.0.10", "10.0.0.2:22"),
    ("10.0.0.9", "10.0.0.3:443"),
    ("10.0.0.9", "10.0.0.4:80"),
    ("10.0.0.9", "30.0.0.1:80"),
    ("10.0.0.8", "30.0.0.1:80"),
    ("10.0.0.11", "10.0.0.2:22"),
    ("10.0.0.11", "100.64.2.5:22"),
    ("30.0.0.1", "10.0.0.2:22"),
    ("100.64.2.5", "10.0.0.2:22"),
  ] {
    bench.export_both("acme/1", bench.request("{from}:50000", to))
  }

  bench.export_both("acme/1", Sent {
    ..bench.request("10.0.0.9:50000", "10.0.0.2:53"),
    protocol: 17,
  })

  _ = bench.settle_held()
  expect answer(bench.state, bench.config(), :clients) == [
    "acme:10.0.0.11 tcp/22 servers=2",
    "acme:10.0.0.9 tcp/80 servers=1",
    "acme:10.0.0.9 tcp/443 servers=1",
    "acme:10.0.0.9 udp/53 servers=1",
    "acme:10.0.0.10 tcp/22 servers=1",
  ]
}
