import ./bench { Bench }
import ./packets {
  Sent, Value, flow_values, number, session_closed, session_opened, translated_flow,
}
import ./samples { machine }

test "a template serves its own exporter's later datagrams, and nobody else's" {
  var bench = Bench {}
  request = bench.request()
  bench.export_records("acme/1", [flow_values(request)])
  bare = packets.ipfix(bench.now, [flow_values(request.answer())], has_templates: false)
  for router in ["bolt/1", "acme/2"] {
    bench.receive(router, bare)
    expect bench.count_of(router, :no_template) == 1
  }

  bench.receive("acme/1", bare)
  expect bench.settle() == ["acme:10.0.0.1 > acme:10.0.0.2 tcp/443 x1 1000/9000"]
}

test "a router that counts packets both in and out, in two formats, counts them once" {
  var bench = Bench {}
  request = bench.request()
  bench.export_both("acme/1", request)
  for direction in [0, 1] {
    both = [request, request.answer()].map(flow => flow_values(flow) + [number(61, u64(direction))])
    bench.export_records("acme/1", both)
  }

  expect bench.settle() == ["acme:10.0.0.1 > acme:10.0.0.2 tcp/443 x1 1000/9000"]
}

test "a router's oldest templates make way, and other routers keep theirs" {
  var bench = Bench {}
  var bytes = packets.ipfix(bench.now, [[number(4, 1)]])
  bench.receive("acme/2", bytes)
  for domain in 0..max_exporters_per_router + 5 {
    bytes[14] = u8(domain / 256)
    bytes[15] = u8(domain % 256)
    bench.receive("acme/1", bytes)
  }

  expect bench.state.contexts.count_under("acme:10.255.0.1") == max_exporters_per_router
  expect bench.state.contexts.count_under("acme:10.255.0.2") == 1
}

// One request from acme's 10.0.0.1 to bolt's 10.0.0.1, as it looks in each network.
data Crossing { at_acme: Sent, between: Sent, at_bolt: Sent }

fn crossing(bench: Bench, client: Str = "10.0.0.1:50000") -> Crossing {
  Crossing {
    at_acme: bench.request(client, "100.64.2.5:443"),
    between: bench.request("100.64.1.1:40000", "100.64.2.5:443"),
    at_bolt: bench.request("100.64.1.1:40000", "10.0.0.1:8443"),
  }
}

fn Bench.export_all(edit self, seen: Crossing) {
  @export_both("acme/1", seen.at_acme)
  @export_both("acme/2", seen.between)
  @export_both("bolt/1", seen.at_bolt)
}

const one_crossing: List<Text> = ["acme:10.0.0.1 > bolt:10.0.0.1 tcp/8443 x1 1000/9000"]

test "a conversation is joined across each company's translator, by sessions or by a binding" {
  var bench = Bench {}
  seen = crossing(bench)
  bench.export_all(seen)
  bench.pass(each(0s, 4m))
  bench.log("acme/9", seen.at_acme, seen.between, each(session_opened, session_closed, 1, 8))
  bench.log("bolt/9", seen.between, seen.at_bolt)
  expect bench.settle() == one_crossing
}

test "one direction in each company is enough, with a gateway that translates both ends" {
  var bench = Bench {}
  seen = crossing(bench)
  bench.log("gateway/1", seen.at_acme, seen.at_bolt)
  bench.export("acme/1", [seen.at_acme])
  bench.export("bolt/1", [seen.at_bolt.answer()])
  expect bench.settle() == one_crossing
}

test "a translator's own flow records say how it translated them" {
  var bench = Bench {}
  seen = crossing(bench)
  if each(true, false) { bench.export_both("bolt/1", seen.at_bolt) }
  request = translated_flow(seen.at_acme, seen.at_bolt)
  answer = translated_flow(seen.at_bolt.answer(), seen.at_acme.answer())
  both =
    request + [number(1, 9000), number(6, 0x1b)].map(value => Value { ..value, enterprise: 29_305 })
  records: List<List<Value>> = each([request, answer], [both])
  bench.export_records("gateway/1", records)
  expect bench.settle() == one_crossing
}

test "NAT64 joins a client on IPv6 to a server on IPv4" {
  var bench = Bench {}
  inside = bench.request("[fd00::1]:50000", "[64:ff9b::a00:2]:443")
  outside = bench.request("10.9.9.9:40000", "10.0.0.2:443")
  bench.log("acme/9", inside, outside, 6)
  bench.export_both("acme/1", outside)
  bench.export_records("acme/2", [flow_values(inside), flow_values(inside.answer())])
  expect bench.settle() == ["acme:fd00::1 > acme:10.0.0.2 tcp/443 x1 1000/9000"]
}

test "a pool's port goes to each machine for its own time" {
  var bench = Bench {}
  for client in ["10.0.0.1:50000", "10.0.0.2:50000"] {
    seen = crossing(bench, client)
    bench.log("gateway/1", seen.at_acme, seen.at_bolt)
    bench.export_both("bolt/1", seen.at_bolt)
    bench.pass(20s)
  }

  expect bench.settle() == one_crossing + ["acme:10.0.0.2 > bolt:10.0.0.1 tcp/8443 x1 1000/9000"]
}

test "the answer to a port's earlier holder doesn't answer the next one's attempt" {
  var bench = Bench {}
  first = crossing(bench)
  bench.log("gateway/1", first.at_acme, first.at_bolt)
  bench.export_all(Crossing { ..first, between: first.at_acme })
  bench.pass(each(1s, 20s))
  second = crossing(bench, "10.0.0.2:50000")
  bench.log("gateway/1", second.at_acme, second.at_bolt)
  bench.export("acme/1", [second.at_acme])
  expect bench.settle() == one_crossing
}

test "a flow that either of two machines could have sent is left out, and reported" {
  var bench = Bench {}
  for client in ["10.0.0.1:50000", "10.0.0.2:50000"] {
    bench.log("gateway/1", crossing(bench, client).at_acme, crossing(bench).at_bolt)
  }

  bench.export_both("bolt/1", crossing(bench).at_bolt)
  expect bench.settle().is_empty() and bench.count_of("bolt/1", :ambiguous) == 2
}

test "a translation alone is no dependency, and doesn't stay" {
  var bench = Bench {}
  bench.log("gateway/1", crossing(bench).at_acme, crossing(bench).at_bolt)
  expect bench.settle().is_empty() and bench.count_of("gateway/1", :translations) == 1
  bench.pass(26h)
  expect not bench.state.translations.has_expired_entries(bench.now + 900h)
}

test "a session's traffic keeps it from expiring" {
  var bench = Bench {}
  bench.log("gateway/1", crossing(bench).at_acme, crossing(bench).at_bolt)
  for _ in 0..3 {
    bench.pass(20h)
    bench.export_both("bolt/1", crossing(bench).at_bolt)
    _ = bench.settle()
  }

  expect bench.settle() == ["acme:10.0.0.1 > bolt:10.0.0.1 tcp/8443 x3 3000/27000"]
}

test "flows to or from an alias wait longer, for a translator that reports late" {
  var bench = Bench {}
  seen = crossing(bench)
  bench.export_both("acme/1", seen.at_acme)
  bench.export_both("bolt/1", seen.at_bolt)
  for _ in 0..29 { bench.pass(1m) }
  request = translated_flow(seen.at_acme, seen.at_bolt)
  bench.export_records("gateway/1", [request])
  expect bench.settle() == one_crossing
}

test "if the translation never comes, the dependency is listed under the alias" {
  var bench = Bench {}
  bench.export_both("bolt/1", crossing(bench).at_bolt)
  for _ in 0..30 { bench.pass(1m) }
  expect bench.settle() == ["acme:100.64.1.1 > bolt:10.0.0.1 tcp/8443 x1 1000/9000"]
}

test "one place's records add up, and two places' records are copies" {
  var bench = Bench {}
  request = bench.request()
  bench.export("acme/7", [request.answer()])
  bench.export_records("acme/1", [flow_values(request)])
  (router, values, total) = each(
    ("acme/1", flow_values(Sent { ..request, start: request.start + 2s, bytes: 70 }), 1070),
    ("acme/1", flow_values(Sent { ..request, flags: packets.ack, packets: 9 }), 2000),
    ("acme/2", flow_values(request), 1000),
    ("acme/1", flow_values(Sent { ..request, interface: 2 }), 1000),
    ("acme/1", flow_values(request) + [number(61, 1)], 1000),
  )
  bench.export_records(router, [values])
  expect bench.settle() == ["acme:10.0.0.1 > acme:10.0.0.2 tcp/443 x1 {total}/9000"]
}

test "a translator that reports a flow both before and after translating it counts it once" {
  var bench = Bench {}
  inside = bench.request("10.0.0.1:50000", "10.0.0.2:443")
  (from, to) = each(
    ("10.0.0.9:50000", "10.0.0.2:443"),
    ("10.0.0.1:40000", "10.0.0.2:443"),
    ("10.0.0.1:50000", "10.0.0.9:443"),
    ("10.0.0.1:50000", "10.0.0.2:80"),
  )
  outside = bench.request(from, to)
  bench.log("acme/9", inside, outside)
  bench.export("acme/9", [inside, outside, inside.answer(), outside.answer()])
  expect bench.settle() == ["acme:10.0.0.1 > acme:{to.replace(":", " tcp/")} x1 1000/9000"]
}

test "a session whose end was lost doesn't give its traffic to the port's next holder" {
  var bench = Bench {}
  first = crossing(bench)
  bench.log("gateway/1", first.at_acme, first.at_bolt)
  bench.pass(1m)
  bench.export_both("bolt/1", Sent { ..first.at_bolt, start: bench.now - 1m, length: 48s })
  second = crossing(bench, "10.0.0.2:50000")
  bench.log("gateway/1", second.at_acme, second.at_bolt)
  expect bench.settle() == [] and bench.count_of("bolt/1", :ambiguous) == 2
}

// Routers report both sides of a translator inside one company, whose own record comes later.
fn Bench.translate_late(edit self, inside: Sent, outside: Sent, delay: Duration) {
  @export_both("acme/1", inside)
  @export_both("acme/2", outside)
  for _ in 0..delay / 1m { @pass(1m) }
  request = translated_flow(inside, outside)
  @export_records("acme/9", [request])
}

test "once a load balancer or a pool is known, its flows wait for a late translation" {
  (asked_for, seen_from) = each(
    ("10.0.5.5:443", "10.0.0.1:50000"),
    ("10.0.0.2:443", "10.0.5.5:40000"),
    ("10.0.5.5:80", "10.0.5.6:40000"),
  )
  var bench = Bench {}
  for delay in [0s, 6m, 29m] {
    bench.translate_late(bench.request(to: asked_for), bench.request(seen_from), delay)
    _ = bench.settle()
    bench.pass(30 * 24h)
  }

  expect bench.settle() == ["acme:10.0.0.1 > acme:10.0.0.2 tcp/443 x3 3000/27000"]
}

// This is a known limit in NOTES.md. Only the first conversation is listed twice.
test "a load balancer's first translation can come too late" {
  var bench = Bench {}
  for _ in 0..2 {
    bench.translate_late(bench.request(to: "10.0.5.5:443"), bench.request(), 20m)
    _ = bench.settle()
  }

  expect bench.settle() == [
    "acme:10.0.0.1 > acme:10.0.0.2 tcp/443 x2 2000/18000",
    "acme:10.0.0.1 > acme:10.0.5.5 tcp/443 x1 1000/9000",
  ]
}

test "a load balancer's own traffic is listed after the longer wait" {
  var bench = Bench {}
  bench.log("acme/9", bench.request(to: "10.0.5.5:443"), bench.request())
  bench.export_both("acme/1", bench.request(to: "10.0.5.5:22"))
  for _ in 0..2 { bench.pass(5m) }
  expect bench.map().is_empty()
  for _ in 0..4 { bench.pass(5m) }
  expect bench.settle() == ["acme:10.0.0.1 > acme:10.0.5.5 tcp/22 x1 1000/9000"]
}

test "a proxy that catches traffic for the other company's alias is still its own company's" {
  var bench = Bench {}
  asked = bench.request(to: "100.64.2.5:80")
  caught = bench.request(to: "10.0.0.9:3128")
  bench.log("acme/9", asked, caught)
  bench.export_both("acme/1", asked)
  expect bench.settle() == ["acme:10.0.0.1 > acme:10.0.0.9 tcp/3128 x1 1000/9000"]
}

test "a translator that reports a job only when its idle session times out doesn't lose it" {
  var bench = Bench {}
  seen = crossing(bench)
  request = translated_flow(seen.at_acme, seen.at_bolt)
  answer = translated_flow(seen.at_bolt.answer(), seen.at_acme.answer())
  if each(false, true) { bench.log("gateway/1", seen.at_acme, seen.at_bolt) }
  bench.pass(2h)
  bench.export_records("gateway/1", [request, answer])
  expect bench.settle() == one_crossing
}

test "a translator that reports a lasting connection every second doesn't hide it" {
  var bench = Bench {}
  for _ in 0..700 {
    seen = crossing(bench)
    request = translated_flow(seen.at_acme, seen.at_bolt)
    answer = translated_flow(seen.at_bolt.answer(), seen.at_acme.answer())
    bench.export_records("gateway/1", [request, answer])
    bench.pass(1s)
  }

  expect bench.state.dependencies.size() == 1
  expect bench.settle() == ["acme:10.0.0.1 > bolt:10.0.0.1 tcp/8443 x1 700000/6300000"]
}

test "a server's bindings don't hide a neighbor that uses it directly" {
  var bench = Bench {}
  direct = Sent { ..bench.request("10.0.0.7:50000", "10.0.0.1:8443"), start: bench.now - 4m }
  (event, count, first) = each(
    (packets.binding_closed, 1, -2s),   // just before the flow
    (packets.binding_opened, 20, 0s),   // many at once
    (packets.binding_opened, 300, 1m),  // more than are kept
  )
  for i in 0..count {
    shown = bench.request("100.64.2.5:{40_000 + i}")
    bench.log(
      "bolt/9",
      bench.request(direct.to),
      shown,
      event,
      at: direct.start + first + i * 500ms,
    )
  }

  bench.export_both("bolt/1", Sent { ..direct, length: 30s })
  expect bench.settle() == ["bolt:10.0.0.7 > bolt:10.0.0.1 tcp/8443 x1 1000/9000"]
}

test "a server that's published at two addresses is reached through either" {
  var bench = Bench {}
  (earlier, later) =
    each(("100.64.2.5:443", "100.64.2.6:443"), ("100.64.2.6:443", "100.64.2.5:443"))
  server = bench.request("10.0.0.1:8443")
  bench.log("bolt/9", server, bench.request(earlier), packets.binding_opened, at: bench.now - 9m)
  bench.log("bolt/9", server, bench.request(later), packets.binding_opened, at: bench.now - 8m)
  seen = crossing(bench)
  bench.log("acme/9", seen.at_acme, seen.between)
  bench.export_all(seen)
  bench.pass(1h)
  expect bench.settle() == one_crossing
}

// Bolt's 10.0.0.1 uses acme's 10.0.0.2, as that looks before and after the gateway translates it.
fn through_gateway(bench: Bench) -> (Sent, Sent) {
  (
    bench.request("10.0.0.1:50000", "100.64.1.2:5432"),
    bench.request("100.64.2.9:40000", "10.0.0.2:5432"),
  )
}

const one_use: List<Text> = ["bolt:10.0.0.1 > acme:10.0.0.2 tcp/5432 x1 1000/9000"]

test "a gateway's flows without post-NAT fields are placed by its session" {
  var bench = Bench {}
  (before, after) = through_gateway(bench)
  flows: List<Sent> = each(
    [before, before.answer()],
    [after, after.answer()],
    [before, before.answer(), after, after.answer()],
    [before, after.answer()],
  )
  is_logged_first = each(true, false)
  if is_logged_first { bench.log("gateway/1", before, after) }
  bench.export("gateway/1", flows)
  bench.export_both("gateway/1", bench.request("10.0.0.1:50000", "10.0.0.2:5432"))
  bench.pass(5m - 1s)
  if not is_logged_first { bench.log("gateway/1", before, after) }

  expect bench.settle() == one_use
  expect bench.count_of("gateway/1", :flows) == flows.size
  expect bench.count_of("gateway/1", :unplaced) == 2
}

test "only the gateway's session, for that flow and its time, says whose an address is" {
  var bench = Bench {}
  (before, after) = through_gateway(bench)
  earlier = Sent { ..before, start: before.start - 2m }
  match each(0..5) {
    0 => bench.log("{each("acme", "bolt")}/9", before, after)
    1 => bench.log("gateway/1", before, after, packets.binding_opened)
    2 => bench.log("gateway/1", Sent { ..before, from: "10.0.0.1:50001" }, after)
    3 => bench.log("gateway/1", earlier, after, session_closed)

    // Acme's 10.0.0.1 goes out and back in, from the same port at the same time.
    else => for pool in ["100.64.1.9:40000", "100.64.2.9:40000"] {
      bench.log("gateway/1", before, Sent { ..after, from: pool })
    }
  }

  bench.export_both("gateway/1", before)
  expect bench.settle().is_empty()
  expect bench.count_of("gateway/1", :unplaced) == 2 and bench.count_of("gateway/1", :flows) == 0
}

test "a company's session with the same addresses doesn't hide the gateway's" {
  var bench = Bench {}
  (before, after) = through_gateway(bench)
  bench.log("gateway/1", before, after)
  bench.log("acme/9", before, Sent { ..before, to: "10.0.0.3:5432" })
  bench.export_both("gateway/1", before)
  expect bench.settle() == one_use
}

test "a gateway's flow is placed by a session that names its server by a static alias" {
  var bench = Bench {}
  expect bench.companies.statics.add(machine("acme:100.64.1.2"), machine("acme:10.0.0.2"))
  (before, after) = through_gateway(bench)
  bench.log("gateway/1", before, Sent { ..after, to: before.to })
  bench.export("gateway/1", [before, after.answer()])
  expect bench.settle() == one_use
}

test "what the gateway and the companies all see counts once" {
  var bench = Bench {}
  (before, after) = through_gateway(bench)
  bench.log("gateway/1", before, after)
  for router in ["gateway/1", "bolt/1"] { bench.export_both(router, before) }
  for router in ["gateway/1", "acme/1"] { bench.export_both(router, after) }
  expect bench.settle() == one_use
}

test "a router that sends each record twice, in one datagram or two, counts it once" {
  var bench = Bench {}
  (shift, totals) = each((0s, "1000/9000"), (1s, "2000/18000"))
  request = bench.request()
  again = Sent { ..request, start: request.start + shift }
  if each(true, false) {
    bench.export("acme/1", [request, request.answer(), again, again.answer()])
  } else {
    bench.export_both("acme/1", request)
    bench.pass(each(1ms, 20m))
    bench.export_both("acme/1", again)
  }

  expect bench.settle() == ["acme:10.0.0.1 > acme:10.0.0.2 tcp/443 x1 {totals}"]
}

test "a session is found behind a server's binding of which only the deletion is heard" {
  var bench = Bench {}
  (at_bolt, at_acme) = through_gateway(bench)
  between = Sent { ..at_bolt, from: at_acme.from }
  bench.log("bolt/9", at_bolt, between)
  bench.export_both("acme/1", at_acme)
  bench.pass(1m)
  deleted = at_acme.start + at_acme.length + 30s
  bench.log("acme/9", at_acme.answer(), between.answer(), packets.binding_closed, at: deleted)
  expect bench.settle() == one_use
}
