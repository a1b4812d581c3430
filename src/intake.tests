import ./bench { Bench }
import ./packets { flow_values, number }

test "a template serves its own exporter's later datagrams, and nobody else's" {
  var bench = Bench {}
  request = bench.request()
  bench.receive("acme/1", packets.ipfix(bench.now, [flow_values(request)]))
  bare = packets.ipfix(bench.now, [flow_values(request.answer())], has_templates: false)
  for router in ["bolt/1", "acme/2"] {
    bench.receive(router, bare)
    expect bench.count_of(router, :no_template) == 1
  }

  bench.receive("acme/1", bare)
  expect bench.settle() == ["acme:10.0.0.1 > acme:10.0.0.2 tcp/443 x1 1000/9000"]
}

test "a router that counts packets both in and out, in two formats, counts them once" {
  var bench = Bench {}
  request = bench.request()
  bench.export_both("acme/1", request)
  for direction in [0, 1] {
    both = [request, request.answer()].map(flow => flow_values(flow) + [number(61, u64(direction))])
    bench.receive("acme/1", packets.ipfix(bench.now, both))
  }

  expect bench.settle() == ["acme:10.0.0.1 > acme:10.0.0.2 tcp/443 x1 1000/9000"]
}

test "a router's oldest templates make way, and other routers keep theirs" {
  var bench = Bench {}
  var bytes = packets.ipfix(bench.now, [[number(4, 1)]])
  bench.receive("acme/2", bytes)
  for domain in 0..max_exporters_per_router + 5 {
    bytes[14] = u8(domain / 256)
    bytes[15] = u8(domain % 256)
    bench.receive("acme/1", bytes)
  }

  expect bench.state.contexts.count_under("acme:10.255.0.1") == max_exporters_per_router
  expect bench.state.contexts.count_under("acme:10.255.0.2") == 1
}
