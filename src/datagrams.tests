import ./packets { Sent, Value, number }
import ./leases { MarkKind }
import ./records { FlowRecord, RawKey, Start, Traffic, TranslationRecord }
import ./samples { address, hex, noon }
import ./span { Span }

fn decode_alone(bytes: [u8], arrived: Moment = noon) -> List<Record>? {
  var context = Context {}
  decode(bytes, arrived, edit context)
}

fn records_in(bytes: [u8], arrived: Moment = noon) -> List<Record> {
  decode_alone(bytes, arrived) else panic("it's malformed")
}

fn only_flow(bytes: [u8], arrived: Moment = noon) -> FlowRecord {
  [:flow(flow)] = records_in(bytes, arrived)[..] else panic("it isn't one flow")
  flow
}

fn request(start: Moment = noon - 20s) -> Sent {
  Sent { from: "10.0.0.1:50000", to: "10.0.0.2:443", start }
}

fn request_key() -> RawKey {
  RawKey {
    protocol: 6,
    source: address("10.0.0.1"),
    source_port: 50000,
    destination: address("10.0.0.2"),
    destination_port: 443,
  }
}

test "NetFlow 5, written out by hand" {
  bytes = hex("""
    0005 0001 000186a0 6b40cfc0 00000000 00000007 0102 0000
    0a000001 0a000002 0a0000fe 0003 0004 00000005 000003e8 00013880 00013c68
    c350 01bb 00 1b 06 00 0000 0000 18 18 0000
    """)
  expect source_of(bytes) == Source { version: 5, domain: 0x0102 }
  expect only_flow(bytes) == FlowRecord {
    key: request_key(),
    span: Span { start: noon - 20s, end: noon - 19s },
    traffic: Traffic { bytes: 1000, packets: 5, tcp_flags: 0x1b, start: Start { tick: 80_000 } },
    input_interface: 3,
  }
}

test "a wrong clock on the router is corrected" {
  wrong = noon + each(-9000 * 24h, -1h, 3s, 5h)
  expect only_flow(packets.netflow5(wrong, [request(wrong - 20s)])).span.start == noon - 20s
}

test "a moment in transit isn't taken for a wrong clock" {
  expect only_flow(packets.netflow5(noon, [request()]), noon + 1s).span.start == noon - 20s
}

test "a flow may span the wrap of the router's uptime" {
  wrap = Moment.from_ms(419 << 32)
  flow =
    only_flow(packets.netflow5(wrap + 5s, [Sent { ..request(wrap - 3s), length: 6s }]), wrap + 5s)
  expect flow.span == Span { start: wrap - 3s, end: wrap + 3s }
}

test "a ping is ignored, and a flow that ends before it starts is unusable" {
  flows = [Sent { ..request(), protocol: 1 }, Sent { ..request(), length: -1s }]
  expect records_in(packets.netflow5(noon, flows)) == [:ignored, :unusable]
}

test "a NetFlow 5 datagram of the wrong length is malformed" {
  bytes = packets.netflow5(noon, [request()])
  for size in 0..bytes.size { expect decode_alone(bytes[..size]) is none }
  expect decode_alone(concat([bytes, [0]])) is none
}

test "NetFlow 9, written out by hand, with options and padding" {
  bytes = hex("""
    0009 0004 000186a0 6b40cfc0 00000007 00000021
    0000 0034 0100 000b 0008 0004 000c 0004 0007 0002 000b 0002 0004 0001 0006 0001
      0001 0004 0002 0004 0016 0004 0015 0004 000a 0002
    0001 0014 0101 0004 0004 0001 0004 0022 0004 0000
    0101 000c 00000000 00000001
    0100 0028 0a000001 0a000002 c350 01bb 06 1b 000003e8 00000005 00013880 00013c68 0003 00000000
    """)
  expect source_of(bytes) == Source { version: 9, domain: 0x21 }
  expect only_flow(bytes) == FlowRecord {
    key: request_key(),
    span: Span { start: noon - 20s, end: noon - 19s },
    traffic: Traffic { bytes: 1000, packets: 5, tcp_flags: 0x1b, start: Start { tick: 80_000 } },
    input_interface: 3,
  }
}

// The fields of a flow, without its times.
fn untimed() -> List<Value> { packets.untimed_values(request()) }

test "IPFIX has many ways to give a time" {
  start = (noon - 20s).seconds()
  ntp = u64(start + 2_208_988_800) << 32
  times: List<Value> = each(
    [number(150, u64(start)), number(151, u64(start + 1))],
    [
      number(152, u64(start * 1000)),
      number(153, u64(start * 1000 + 1000)),
      number(22, 5),
      number(21, 6),
    ],
    [number(154, ntp), number(155, ntp + (1 << 32))],
    [number(158, 20_000_000), number(159, 19_000_000)],
    [number(22, 80_000), number(21, 81_000), number(160, u64((noon - 100s).ms()))],
  )
  flow = only_flow(packets.ipfix(noon, [untimed() + times]))
  expect flow.key == request_key() and flow.span == Span { start: noon - 20s, end: noon - 19s }
}

test "an IPFIX uptime is unusable until an options record says when the router booted" {
  var context = Context {}
  flows = packets.ipfix(noon, [untimed() + [number(22, 80_000), number(21, 81_000)]])
  expect decode(flows, noon, edit context) == [:unusable]

  options = hex("""
    000a 0032 6b40cfc0 00000000 00000000
    0003 0012 0190 0002 0001 008f 0004 00a0 0008
    0190 0010 00000001 {(noon - 100s).ms().hex(16)}
    """)
  expect decode(options, noon, edit context) == []
  expect decode(flows, noon, edit context) is some([:flow(flow)]) and flow.span.start == noon - 20s
}

test "a record for both directions is two flows, here over IPv6" {
  both = packets.flow_values(Sent { ..request(), from: "[fd00::1]:50000", to: "[fd00::2]:443" })
    + [number(8, 0, size: 4), Value { ..number(1, 9000), enterprise: 29_305 }]
    + [Value { ..number(6, 0x12, size: 2), enterprise: 29_305 }]
  [:flow(forward), :flow(backward)] =
    records_in(packets.ipfix(noon, [both]))[..] else panic("not two")
  expect forward.key.source == address("fd00::1") and backward.key == forward.key.reversed()
  expect backward.traffic.bytes == 9000 and backward.traffic.tcp_flags == 0x12
}

test "traffic that the router dropped is ignored" {
  verdict = each(number(89, 0x81), number(233, 3))
  expect records_in(packets.ipfix(noon, [packets.flow_values(request()) + [verdict]])) == [:ignored]
}

test "a flow is unusable without any one of the fields that it needs" {
  missing = each(1, 4, 7, 8, 11, 12, 152, 153)
  values = packets.flow_values(request()).filter(value => value.element != missing)
  expect records_in(packets.ipfix(noon, [values])) == [:unusable]
}

test "a flow can't begin over 400 days before its export, or end over a minute after" {
  (start, is_usable) = each((-400 * 24h, true), (-400 * 24h - 1s, false), (59s, true), (1m, false))
  found = records_in(packets.ipfix(noon, [packets.flow_values(request(noon + start))]))
  expect (found != [:unusable]) == is_usable
}

test "another enterprise's element isn't taken for the standard one with its number" {
  values = packets.flow_values(request()) + [Value { ..number(1, 7), enterprise: 9 }]
  expect only_flow(packets.ipfix(noon, [values])).traffic.bytes == 1000
}

fn only_translation(values: List<Value>) -> TranslationRecord {
  [:translation(found), ..] = records_in(packets.ipfix(noon, [values]))[..] else panic("none")
  found
}

fn pooled() -> Sent { Sent { ..request(), from: "10.9.9.9:40000" } }

test "each event of RFC 8158 opens or closes a session or a binding" {
  (opens, closes, is_binding): (u8, u8, Bool) =
    each((1, 2, false), (4, 5, false), (6, 7, false), (8, 9, true), (10, 11, true))
  (event, kind) = each((opens, MarkKind.opened), (closes, MarkKind.closed))
  found = only_translation(packets.nat_event(event, noon, request(), pooled()))
  expect found.kind == kind and found.is_binding == is_binding
}

test "a session without its destination is taken for a binding" {
  missing = each(11, 12)
  values = packets.nat_event(packets.session_opened, noon, request(), pooled())
  expect only_translation(values.filter(value => value.element != missing)).is_binding
}

test "a translation is of only the port if it leaves all but the client's port alone" {
  moved = Sent { ..request(), from: "10.0.0.1:40000" }
  redirected = Sent { ..moved, to: "10.0.0.3:443" }
  answers =
    packets.flow_values(moved.answer()) + packets.translated_values(request().to, request().from)
  (values, is_port_only) = each(
    (packets.nat_event(packets.session_opened, noon, request(), moved), true),
    (packets.nat_event(packets.session_opened, noon, request(), pooled()), false),
    (packets.nat_event(packets.session_opened, noon, request(), redirected), false),
    (packets.nat_event(packets.session_opened, noon, moved.answer(), request().answer()), false),
    (packets.nat_event(packets.binding_opened, noon, request(), redirected), true),
    (answers, true),
  )
  expect only_translation(values).is_port_only() == is_port_only
}

test "an event with no time of its own is at its flow's start or end" {
  (event, time) = each((packets.session_opened, noon - 20s), (packets.session_closed, noon - 19s))
  values = packets.flow_values(request())
    + packets.translated_values(pooled().from, pooled().to)
    + [number(230, event)]
  expect only_translation(values).span == Span { start: time, end: time }
}

test "zeros in a translation mean that nothing was changed there" {
  values = packets.flow_values(request())
    + packets.translated_values("10.9.9.9:0", each("0.0.0.0:0", "[::]:0"))
  expect only_translation(values).after == RawKey { ..request_key(), source: address("10.9.9.9") }
}

test "damage never makes it panic" (edits: List<(u8, u8)>) {
  var bytes = packets.ipfix(noon, [packets.flow_values(request()), untimed()])
  for (at, byte) in edits { bytes[at % bytes.size] = byte }
  _ = decode_alone(bytes)
}

test "in every format, a record is a flow exactly when it has both ports" (ports: (u16, u16)) {
  (from, to) = (each(0, ports.0), each(0, ports.1))
  sent = Sent { ..request(), from: "10.0.0.1:{from}", to: "10.0.0.2:{to}" }
  bytes = each(
    packets.netflow5(noon, [sent]),
    packets.netflow9(noon, sent),
    packets.ipfix(noon, [packets.flow_values(sent)]),
  )
  if from == 0 or to == 0 {
    expect records_in(bytes) == [:unusable]
  } else {
    expect only_flow(bytes).key
      == RawKey { ..request_key(), source_port: from, destination_port: to }
  }
}
