import ./bench { Bench, any_dependency, timing }
import ./packets { Sent, nat_event, session_closed }
import ./samples { machine, networks, two_companies }

type HostNumber = Int where 1 <= it <= 3

// A connection through a load balancer, whose record of it may be lost.
data Balanced { client: HostNumber, server: HostNumber, is_logged: Bool }

fn Bench.balance(edit self, port: Int, connection: Balanced) {
  asked = @request("10.0.0.{connection.client}:{port}", "10.0.5.5:443")
  served = @request("10.0.5.6:{port}", "10.0.1.{connection.server}:443")
  for leg in [asked, served] { @export_both("acme/1", leg) }
  if connection.is_logged {
    @receive("acme/9", packets.ipfix(@now, [nat_event(session_closed, asked.start, asked, served)]))
  }
}

fn Bench.group_of(self, name: Str) -> Text {
  config = Config { feeds: [], companies: two_companies(), shared: [], timing }
  lines = answer(@state, config, :group(machine(name))) catch _ { panic("it isn't in the map") }
  lines[0]
}

type Connections = List<Balanced> where it.size <= 6

test "a known load balancer's clients are with their servers, or both groups are uncertain" (
  connections: Connections,
) {
  var bench = Bench {}
  bench.balance(40_000, Balanced { client: 1, server: 1, is_logged: true })
  for index, connection in connections { bench.balance(50_000 + index, connection) }
  for _ in 0..4 { _ = bench.settle() }

  for connection in connections {
    ends = [
      bench.group_of("acme:10.0.0.{connection.client}"),
      bench.group_of("acme:10.0.1.{connection.server}"),
    ]
    certain = ends.count(line => line.contains(" uncertain=0 "))
    expect ends[0] == ends[1] or certain == 0
    if connections.all(each => each.is_logged) { expect certain == 2 }
  }
}

// Hosts 1 to 3 are machines, and the rest turn out not to be once their rows are saved.
type AnyHost = Int where 1 <= it <= 9

test "saved rows of outside hosts add nothing to the work of grouping but their machines" (
  pairs: List<(AnyHost, AnyHost)>,
) {
  var bench = Bench {}
  for (client, server) in pairs {
    bench.export_both("acme/1", bench.request("10.0.0.{client}:50000", "10.0.0.{server}:443"))
  }

  _ = bench.settle()
  bench.companies.all[0].networks = networks("10.0.0.0/30")
  config = Config { feeds: [], companies: bench.companies, shared: [], timing }
  inside = Set.of(pairs.filter(pair => pair.0 <= 3 and pair.1 <= 3))
  expect links_to_group(bench.state, bench.companies).size <= inside.size + 3

  grouped = answer(bench.state, config, :groups)
  services = answer(bench.state, config, :services)
  for host in 1..=9 {
    name = "acme:10.0.0.{host}"
    has_dependency = host <= 3 and pairs.any(pair => pair.0 == host or pair.1 == host)
    expect grouped.count(line => line.contains(name)) == if has_dependency { 1 } else { 0 }
    count = Set.of(pairs).count(pair => host <= 3 and pair.1 == host)
    expect services.filter(line => line.starts_with(name))
      == if count > 0 { ["{name} tcp/443 dependents={count}"] } else { [] }
  }
}

test "a machine's dependencies are listed by server, and then by service" {
  var bench = Bench {}
  for to in ["10.0.0.3:22", "10.0.0.2:443", "10.0.0.3:80"] {
    bench.export_both("acme/1", bench.request(to: to))
  }

  _ = bench.settle()
  config = Config { feeds: [], companies: bench.companies, shared: [], timing }
  lines = answer(bench.state, config, :dependencies(machine("acme:10.0.0.1")))
  expect lines.map(line => "{line.cut_text(" kind=").0}")
    == ["acme:10.0.0.2 tcp/443", "acme:10.0.0.3 tcp/22", "acme:10.0.0.3 tcp/80"]
}

test "clients are listed by their servers, then by machine and service, and without outside hosts" {
  var bench = Bench {}
  for (from, to) in [
    ("10.0.0.10", "10.0.0.2:22"),
    ("10.0.0.9", "10.0.0.3:443"),
    ("10.0.0.9", "10.0.0.4:80"),
    ("10.0.0.9", "30.0.0.1:80"),
    ("10.0.0.8", "30.0.0.1:80"),
    ("10.0.0.11", "10.0.0.2:22"),
    ("10.0.0.11", "100.64.2.5:22"),
    ("30.0.0.1", "10.0.0.2:22"),
    ("100.64.2.5", "10.0.0.2:22"),
  ] {
    bench.export_both("acme/1", bench.request("{from}:50000", to))
  }

  bench.export_both("acme/1", Sent {
    ..bench.request("10.0.0.9:50000", "10.0.0.2:53"),
    protocol: 17,
  })

  for _ in 0..4 { _ = bench.settle() }
  config = Config { feeds: [], companies: bench.companies, shared: [], timing }
  expect answer(bench.state, config, :clients) == [
    "acme:10.0.0.11 tcp/22 servers=2",
    "acme:10.0.0.9 tcp/80 servers=1",
    "acme:10.0.0.9 tcp/443 servers=1",
    "acme:10.0.0.9 udp/53 servers=1",
    "acme:10.0.0.10 tcp/22 servers=1",
  ]
}

// Puts one dependency in the map, whatever the config says of its machines.
fn Bench.put(edit self, client: Str, server: Str) {
  id = (machine(server), Service { protocol: 6, port: 443 }, machine(client))
  @state.dependencies.put(id, any_dependency())
}

fn Bench.machine_for(self, word: Str) -> Text {
  config = Config { feeds: [], companies: @companies, shared: [], timing }
  "{parse_machine(@state, config, word)}"
}

test "an address is spelled in the same ways as in a full name" {
  var bench = Bench {}
  bench.put("acme:10.0.0.1", "bolt:fd00::a")
  for word in ["10.0.0.1", "::ffff:10.0.0.1", "::FFFF:a00:1", "0:0:0:0:0:ffff:10.0.0.1"] {
    expect bench.machine_for(word) == "acme:10.0.0.1"
  }

  for word in ["fd00::a", "FD00::A", "fd00:0::a", "fd00:0000:0:0:0:0:0:000a", "fd00::0.0.0.10"] {
    expect bench.machine_for(word) == "bolt:fd00::a"
  }

  for word in [
    "010.0.0.1", "10.0.0.1/32", "10.0.0.1:443", "[fd00::a]", "fd00::a/128", "fd00:", "*",
  ] {
    expect bench.machine_for(word) fails :bad_name
  }
}

test "a word that begins with a company's name is a full name, even if it's an address too" {
  var bench = Bench {}
  bench.put("acme:cafe:fd00::1", "acme:cafe::2")
  expect bench.machine_for("cafe:fd00::1") == "acme:cafe:fd00::1"

  // The company is only in the config, or it has left the config and is only in the map.
  match each("config", "client", "server") {
    "config" => bench.companies.all[1].name = "cafe"
    "client" => bench.put("cafe:10.0.0.1", "acme:10.0.0.2")
    else => bench.put("acme:10.0.0.2", "cafe:10.0.0.1")
  }

  expect bench.machine_for("cafe:fd00::1") == "cafe:fd00::1"
  expect bench.machine_for("cafe::2") fails :bad_name
  expect bench.machine_for("acme:cafe::2") == "acme:cafe::2"
}

test "an address is found under a company that has left the config" {
  var bench = Bench {}
  bench.put("gone:10.0.0.1", "gone:10.0.0.2")
  bench.put("acme:10.0.0.2", "acme:10.0.0.3")
  expect bench.machine_for("10.0.0.1") == "gone:10.0.0.1"
  expect bench.machine_for("10.0.0.2") fails :ambiguous(_)
}

test "an outside host that both companies use needs its full name" {
  var bench = Bench {}
  for company in ["acme", "bolt"] { bench.put("{company}:10.0.0.1", "{company}:30.0.0.1") }
  expect bench.machine_for("30.0.0.1") fails :ambiguous(_)
}

test "no address stands for the row that outside hosts share" {
  var bench = Bench {}
  bench.put("acme:10.0.0.1", "acme:outside")
  expect bench.machine_for("::") fails :never_seen
  bench.put("acme:::", "acme:10.0.0.1")
  expect bench.machine_for("::") == "acme:::"
}

test "a stand-in is found by its address once it has a dependency" {
  var bench = Bench {}
  bench.balance(40_000, Balanced { client: 1, server: 1, is_logged: true })
  for _ in 0..4 { _ = bench.settle() }
  expect bench.machine_for("10.0.5.5") fails :never_seen

  bench.balance(40_001, Balanced { client: 1, server: 1, is_logged: false })
  for _ in 0..4 { _ = bench.settle() }
  expect bench.machine_for("10.0.5.5") == "acme:10.0.5.5"
}
