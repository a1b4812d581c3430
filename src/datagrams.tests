import codec
import ./packets { Sent }
import ./records { FlowRecord, RawKey, Record, Traffic }
import ./samples { address, noon }
import ./span { Span }

fn hex(text: Str) -> List<u8> {
  codec.from_hex(text.words().list().join("")) else panic("a typo")
}

fn records_in(bytes: [u8], arrived: Moment = noon) -> List<Record> {
  (decode(bytes, arrived) else panic("it's malformed")).records
}

fn only_flow(bytes: [u8], arrived: Moment = noon) -> FlowRecord {
  [:flow(flow)] = records_in(bytes, arrived)[..] else panic("it isn't one flow")
  flow
}

fn request(start: Moment = noon - 20s) -> Sent {
  Sent { from: "10.0.0.1:50000", to: "10.0.0.2:443", start }
}

fn request_key() -> RawKey {
  RawKey {
    protocol: 6,
    source: address("10.0.0.1"),
    source_port: 50000,
    destination: address("10.0.0.2"),
    destination_port: 443,
  }
}

test "NetFlow 5, written out by hand" {
  bytes = hex("""
    0005 0001 000186a0 6b40cfc0 00000000 00000007 0102 0000
    0a000001 0a000002 0a0000fe 0003 0004 00000005 000003e8 00013880 00013c68
    c350 01bb 00 1b 06 00 0000 0000 18 18 0000
    """)
  expect only_flow(bytes) == FlowRecord {
    key: request_key(),
    span: Span { start: noon - 20s, end: noon - 19s },
    traffic: Traffic { bytes: 1000, packets: 5, tcp_flags: 0x1b, first_tick: 80_000 },
    input_interface: 3,
  }
}

test "a wrong clock on the router is corrected" {
  wrong = noon + each(-9000 * 24h, -1h, 3s, 5h)
  expect only_flow(packets.netflow5(wrong, [request(wrong - 20s)])).span.start == noon - 20s
}

test "a moment in transit isn't taken for a wrong clock" {
  expect only_flow(packets.netflow5(noon, [request()]), noon + 1s).span.start == noon - 20s
}

test "a flow may span the wrap of the router's uptime" {
  wrap = Moment.from_ms(419 << 32)
  flow =
    only_flow(packets.netflow5(wrap + 5s, [Sent { ..request(wrap - 3s), length: 6s }]), wrap + 5s)
  expect flow.span == Span { start: wrap - 3s, end: wrap + 3s }
}

test "a ping is ignored, and a flow that ends before it starts is unusable" {
  flows = [Sent { ..request(), protocol: 1 }, Sent { ..request(), length: -1s }]
  expect records_in(packets.netflow5(noon, flows)) == [:ignored, :unusable]
}

test "a NetFlow 5 datagram of the wrong length is malformed" {
  bytes = packets.netflow5(noon, [request()])
  for size in 0..bytes.size { expect decode(bytes[..size], noon) is none }
  expect decode(concat([bytes, [0]]), noon) is none
}
