import ./bench { Balanced, Bench, any_dependency }
import ./dependency { key_of }
import ./samples { machine }

// Puts one dependency in the map, whatever the config says of its machines.
fn Bench.put(edit self, client: Str, server: Str) {
  id = key_of(machine(client), Service { protocol: 6, port: 443 }, machine(server))
  @state.dependencies.put(id, any_dependency())
}

fn Bench.machine_for(self, word: Str) -> Text { "{parse_machine(@state, @config(), word)}" }

test "an address is spelled in the same ways as in a full name" {
  var bench = Bench {}
  bench.put("acme:10.0.0.1", "bolt:fd00::a")
  for word in ["10.0.0.1", "::ffff:10.0.0.1", "::FFFF:a00:1", "0:0:0:0:0:ffff:10.0.0.1"] {
    expect bench.machine_for(word) == "acme:10.0.0.1"
  }

  for word in ["fd00::a", "FD00::A", "fd00:0::a", "fd00:0000:0:0:0:0:0:000a", "fd00::0.0.0.10"] {
    expect bench.machine_for(word) == "bolt:fd00::a"
  }

  for word in [
    "010.0.0.1", "10.0.0.1/32", "10.0.0.1:443", "[fd00::a]", "fd00::a/128", "fd00:", "*",
  ] {
    expect bench.machine_for(word) fails :bad_name
  }
}

test "a word that begins with a company's name is a full name, even if it's an address too" {
  var bench = Bench {}
  bench.put("acme:cafe:fd00::1", "acme:cafe::2")
  expect bench.machine_for("cafe:fd00::1") == "acme:cafe:fd00::1"

  // The company is only in the config, or it has left the config and is only in the map.
  match each("config", "client", "server") {
    "config" => bench.companies.all[1].name = "cafe"
    "client" => bench.put("cafe:10.0.0.1", "acme:10.0.0.2")
    else => bench.put("acme:10.0.0.2", "cafe:10.0.0.1")
  }

  expect bench.machine_for("cafe:fd00::1") == "cafe:fd00::1"
  expect bench.machine_for("cafe::2") fails :bad_name
  expect bench.machine_for("acme:cafe::2") == "acme:cafe::2"
}

test "an address is found under a company that has left the config" {
  var bench = Bench {}
  bench.put("gone:10.0.0.1", "gone:10.0.0.2")
  bench.put("acme:10.0.0.2", "acme:10.0.0.3")
  expect bench.machine_for("10.0.0.1") == "gone:10.0.0.1"
  expect bench.machine_for("10.0.0.2") fails :ambiguous(_)
}

test "an outside host that both companies use needs its full name" {
  var bench = Bench {}
  for company in ["acme", "bolt"] { bench.put("{company}:10.0.0.1", "{company}:30.0.0.1") }
  expect bench.machine_for("30.0.0.1") fails :ambiguous(_)
}

test "no address stands for the row that outside hosts share" {
  var bench = Bench {}
  bench.put("acme:10.0.0.1", "acme:outside")
  expect bench.machine_for("::") fails :never_seen
  bench.put("acme:::", "acme:10.0.0.1")
  expect bench.machine_for("::") == "acme:::"
}

test "a stand-in is found by its address once it has a dependency" {
  var bench = Bench {}
  bench.balance(40_000, Balanced { client: 1, server: 1, is_logged: true })
  _ = bench.settle_held()
  expect bench.machine_for("10.0.5.5") fails :never_seen

  bench.balance(40_001, Balanced { client: 1, server: 1, is_logged: false })
  _ = bench.settle_held()
  expect bench.machine_for("10.0.5.5") == "acme:10.0.5.5"
}
