import ./machines { udp }
import ./packets { ack, syn }
import ./samples { flow_key }

fn between_ports(source: u16, destination: u16, protocol: Protocol = tcp) -> FlowKey {
  flow_key("acme:10.0.0.1:{source}", "acme:10.0.0.2:{destination}", protocol)
}

fn saw(tcp_flags: u8, tick: Int, router: u64 = 1, protocol: Protocol = tcp) -> Clues {
  traffic = Traffic { bytes: 100, packets: 1, tcp_flags, start: Start { tick } }
  Clues { opening: Opening.of(protocol, Exporter(router), traffic), is_known_service: false }
}

fn at_destination(basis: Basis) -> Roles { Roles { server: :destination, basis } }

test "a handshake outweighs the ports" {
  key = between_ports(80, 50000)
  expect decide(key, saw(syn, 9), saw(syn | ack, 9)) == at_destination(:handshake)
  expect decide(key, saw(syn | ack, 7), saw(syn | ack, 9)) == at_destination(:handshake)
}

test "order means nothing between two routers, or in the middle of a connection" {
  key = between_ports(50000, 80)
  expect decide(key, saw(syn | ack, 9), saw(syn | ack, 7, router: 2)) == at_destination(:ports)
  expect decide(key, saw(ack, 9), saw(ack, 7)) == at_destination(:ports)
}

test "a server doesn't seem to have begun just because its client's first record was lost" {
  client = saw(syn | ack, 15_000)
  expect decide(between_ports(50000, 443), client, saw(syn | ack, 2)) == at_destination(:ports)
}

test "a service that was seen before outweighs the ports" {
  known = Clues { ..saw(ack, 0), is_known_service: true }
  expect decide(between_ports(3000, 50000), saw(ack, 0), known) == at_destination(:known_service)
}

test "NFS is the service, though its client has the lower port" {
  expect decide(between_ports(800, 2049), saw(ack, 0), saw(ack, 0)) == at_destination(:ports)
}

test "between equal UDP ports, the first to speak is the client" {
  key = between_ports(123, 123, udp)
  early = saw(0, 7, protocol: udp)
  expect decide(key, early, saw(0, 9, protocol: udp)) == at_destination(:timing)
  expect decide(key, early, early).basis == :guess
}

test "an end's earliest record says when it began" {
  var client = saw(syn | ack, 20)
  client.opening.merge(saw(syn | ack, 7).opening)
  expect decide(between_ports(80, 50000), client, saw(syn | ack, 9)) == at_destination(:handshake)
}

test "it doesn't matter which end is called the source" (key: FlowKey, one: Clues, other: Clues) {
  roles = decide(key, one, other)
  swapped = decide(key.reversed(), other, one)
  expect roles.basis == swapped.basis
  expect roles.server != swapped.server or key.source.port == key.destination.port
}

test "a DNS client that happens to draw NFS's port is still the client" {
  key = between_ports(2049, 53, udp)
  expect decide(key, saw(0, 7, protocol: udp), saw(0, 9, protocol: udp)) == at_destination(:ports)
}
