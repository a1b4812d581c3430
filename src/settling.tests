import ./bench { Bench }
import ./packets { Sent }

const one_request: List<Text> = ["acme:10.0.0.1 > acme:10.0.0.2 tcp/443 x1 1000/9000"]

test "the two directions may come from different routers, far apart" {
  var bench = Bench {}
  request = bench.request()
  bench.export("acme/1", [request.answer()])
  expect bench.settle().is_empty()
  bench.export("acme/2", [request])
  expect bench.settle() == one_request
}

test "copies from other routers, or from a second pass through one, add nothing" {
  var bench = Bench {}
  request = bench.request()
  for router in 1..=3 { bench.export_both("acme/{router}", request) }
  bench.export_both("acme/1", Sent { ..request, interface: 2 })
  expect bench.settle() == one_request

  bench.export_both("acme/4", request)
  expect bench.settle() == one_request
}

test "the same addresses in the two companies are different machines" {
  var bench = Bench {}
  request = bench.request()
  bench.export("acme/1", [request])
  bench.export("bolt/1", [request.answer()])
  bench.export_both("gateway/1", request)
  expect bench.settle().is_empty()
  expect bench.count_of("gateway/1", :unplaced) == 2

  bench.export("acme/1", [request.answer()])
  bench.export("bolt/1", [request])
  expect bench.settle() == one_request + ["bolt:10.0.0.1 > bolt:10.0.0.2 tcp/443 x1 1000/9000"]
}

test "a long conversation is counted as it goes, however the routers cut it" {
  var bench = Bench {}
  for minute in 1..=180 {
    bench.pass(1m)
    piece = Sent { ..bench.request(), start: bench.now - 1m, length: 59s, flags: packets.ack }
    bench.export_both("acme/1", piece)
    if minute % 30 == 0 {
      whole = Sent { ..piece, start: bench.now - 30m, length: 30m - 1s, bytes: 30_000 }
      bench.export("acme/2", [whole, whole.answer(270_000)])
    }
  }

  expect bench.settle() == ["acme:10.0.0.1 > acme:10.0.0.2 tcp/443 x1 180000/1620000"]
}

test "one record can bridge two bursts that were counted apart" {
  var bench = Bench {}
  first = Sent { ..bench.request(), start: bench.now - 10m }
  for request in [first, bench.request()] { bench.export_both("acme/1", request) }
  expect bench.settle() == ["acme:10.0.0.1 > acme:10.0.0.2 tcp/443 x2 2000/18000"]

  whole = Sent { ..first, length: 10m, bytes: 2000 }
  bench.export("acme/2", [whole, whole.answer(18_000)])
  expect bench.settle() == ["acme:10.0.0.1 > acme:10.0.0.2 tcp/443 x2 2000/18000"]
}

test "UDP attempts that cross minutes apart don't answer each other" {
  var bench = Bench {}
  attempt = Sent { ..bench.request("10.0.0.1:123", "10.0.0.2:123"), protocol: 17 }
  bench.export("acme/1", [attempt, Sent { ..attempt.answer(), start: attempt.start - 3m }])
  expect bench.settle().is_empty()
}

test "a handshake teaches which end serves, for connections whose start wasn't seen" {
  var bench = Bench {}
  bench.export_both("acme/1", bench.request("10.0.0.1:3000", "10.0.0.2:50000"))
  _ = bench.settle()
  bench.export_both("acme/1", Sent {
    ..bench.request("10.0.0.3:3001", "10.0.0.2:50000"),
    flags: packets.ack,
  })

  expect bench.settle()[1] == "acme:10.0.0.3 > acme:10.0.0.2 tcp/50000 x1 1000/9000"
}

test "a conversation is forgotten, and its dependency isn't" {
  var bench = Bench {}
  bench.export_both("acme/1", bench.request())
  _ = bench.settle()
  bench.pass(900 * 24h)
  expect bench.state.conversations.size() == 0 and bench.state.inbox.size() == 0
  expect bench.settle() == one_request
}
