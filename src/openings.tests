// However a router shows which end began, the roles are those that plain NetFlow 5 records give.
import ./bench { Bench }
import ./packets { Sent, Value, ntp_value, number, reverse_of, reverse_values, untimed_values }
import ./samples { noon }

// The ways to time a start, and how many nanoseconds each can tell apart.
table Unit         | nanos: Int {
  milliseconds     | 1_000_000
  uptime           | 1_000_000
  microseconds     | 1000
  microseconds_ago | 1000
  nanoseconds      | 1
}

// The routers boot then, and the flows are timed from then.
const booted = noon - 20s

fn start_value(unit: Unit, count: Int) -> Value {
  match unit {
    :milliseconds => number(152, u64(booted.ms() + count))
    :uptime => number(22, u64(count), size: 4)
    :microseconds => ntp_value(154, booted, count * 1000)
    :microseconds_ago => number(158, u64(20_000_000 - count), size: 4)
    :nanoseconds => ntp_value(156, booted, count)
  }
}

fn record_of(flow: Sent, start: Value) -> List<Value> {
  untimed_values(flow) + [start, number(153, u64(noon.ms())), number(160, u64(booted.ms()))]
}

fn map_after(datagram: [u8]) -> List<Text> {
  var bench = Bench {}
  bench.receive("acme/1", datagram)
  rows = bench.settle()
  rows + bench.state.dependencies.all().values().map(known => "{known.basis.name}")
}

table Port   | number: Int {
  https      | 443
  reserved   | 900
  registered | 20_048
  ephemeral  | 40_000
  high       | 50_051
}

table Exchange | protocol: u8 | flags: (u8, u8) {
  whole        | 6            | (0x1b, 0x1b)
  middle       | 6            | (0x18, 0x18)
  flagless     | 6            | (0, 0)
  refused      | 6            | (0x02, 0x14)
  udp          | 17           | (0, 0)
}

data Call { from: Port, to: Port, exchange: Exchange }

// The request and its answer.
fn Call.flows(self, lead: Duration = 0s) -> [Sent; 2] {
  request = Sent {
    from: "10.0.0.1:{@from.number}",
    to: "10.0.0.2:{@to.number}",
    start: booted,
    protocol: @exchange.protocol,
    flags: @exchange.flags.0,
  }

  [request, Sent { ..request.answer(), start: booted + lead, flags: @exchange.flags.1 }]
}

fn Call.plain_map(self, has_led: Bool) -> List<Text> {
  map_after(packets.netflow5(noon, @flows(if has_led { 2ms } else { 0s })))
}

type Count = Int where 1 <= it <= 2000

test "a lead of up to five seconds counts the same in every unit, in one record or two" (
  call: Call,
  unit: Unit,
  first: Count,
  short: Count,
) {
  limit = 5_000_000_000 / unit.nanos
  lead = each(0, short, limit, limit + 1)
  expected = call.plain_map(has_led: 0 < lead <= limit)
  (flows, starts) = (call.flows(), [start_value(unit, first), start_value(unit, first + lead)])
  one_way = [0, 1].map(at => record_of(flows[at], starts[at]))
  expect map_after(packets.ipfix(noon, one_way)) == expected
  for at in 0..2 {
    two_way = one_way[at] + reverse_values(flows[1 - at]) + [reverse_of(starts[1 - at])]
    expect map_after(packets.ipfix(noon, [two_way])) == expected
  }
}

test "a two-way record's direction outweighs its starts, if it's 1 or 2" (
  call: Call,
  starts: (Count, Count),
  other: u8,
) {
  at = each(0, 1)
  flows = call.flows()
  times = [starts.0, starts.1].map(count => start_value(:milliseconds, 5 * count))
  two_way =
    record_of(flows[at], times[at]) + reverse_values(flows[1 - at]) + [reverse_of(times[1 - at])]
  expect map_after(packets.ipfix(noon, [two_way + [number(239, u64(at + 1), size: 1)]]))
    == call.plain_map(has_led: true)
  if other == 1 or other == 2 { return }
  expect map_after(packets.ipfix(noon, [two_way + [number(239, other, size: 1)]]))
    == map_after(packets.ipfix(noon, [two_way]))
}
