// What a datagram says, whichever format it came in.
must only panic explicitly

import server/store
import ./leases { MarkKind }
import ./machines { Address, Protocol }
import ./span { Span }

// A flow's addresses and ports as a router saw them, before anyone has said whose they are.
pub data RawKey {
  protocol: Protocol,
  source: Address,
  source_port: u16,
  destination: Address,
  destination_port: u16,
}

pub fn RawKey.reversed(self) -> RawKey {
  RawKey {
    protocol: @protocol,
    source: @destination,
    source_port: @destination_port,
    destination: @source,
    destination_port: @source_port,
  }
}

// True if a translator that turned this key into `after` changed at most its source port.
fn RawKey.is_same_but_for_source_port(self, after: RawKey) -> Bool {
  RawKey { ..after, source_port: @source_port } == self
}

// When one direction began. `tick` is in milliseconds on the router's own clock, and `nanos` is how
// long after that, if its times are so fine. `is_initiator` is a two-way record's word on whether
// this direction began the conversation.
pub data Start { tick: Int, nanos: Int? = none, is_initiator: Bool? = none }

// One direction's packets. `tcp_flags` has every flag that any of them had, and is 0 if the router
// doesn't say.
pub data Traffic { bytes: u64, packets: u64, tcp_flags: u8, start: Start }

pub Traffic is store.Row {
  version = 2
  fn upgrade(take old: TrafficV1) -> Traffic {
    start = Start { tick: old.first_tick, nanos: old.first_nanos, is_initiator: old.is_initiator }
    Traffic { bytes: old.bytes, packets: old.packets, tcp_flags: old.tcp_flags, start }
  }
}

// This is only for reading the waiting flows that earlier builds saved.
data TrafficV1 {
  bytes: u64,
  packets: u64,
  tcp_flags: u8,
  first_tick: Int,
  first_nanos: Int? = none,
  is_initiator: Bool? = none,
}

pub TrafficV1 is store.Row

// `translated` is the key that the router gave the packets, if it changed it.
pub data FlowRecord {
  key: RawKey,
  span: Span,
  traffic: Traffic,
  input_interface: u32,
  is_egress: Bool = false,
  translated: RawKey? = none,
}

// Its key, unless the router changed only the source port. Another session may have had the first
// port, so then it's the new one that tells them apart.
pub fn FlowRecord.distinct_key(self) -> RawKey {
  claim RawKey { ..result, source_port: @key.source_port } == @key
  claim result == @key or @translated == result

  after = @translated else return @key
  if @key.is_same_but_for_source_port(after) { after } else { @key }
}

// The second half of a record that covers both directions.
pub fn FlowRecord.other_direction(self, traffic: Traffic) -> FlowRecord {
  after = @translated else return FlowRecord { ..self, key: @key.reversed(), traffic }
  FlowRecord { ..self, key: after.reversed(), translated: @key.reversed(), traffic }
}

// A binding translates the source whatever the destination is, so its two destinations are the
// same, and mean nothing.
pub data TranslationRecord {
  kind: MarkKind,
  span: Span,
  before: RawKey,
  after: RawKey,
  is_binding: Bool = false,
}

// True if its session changes nothing but the source port. A flow record may be of the answers.
pub fn TranslationRecord.is_port_only(self) -> Bool {
  @before.is_same_but_for_source_port(@after)
    or (@kind is :used and @after.reversed().is_same_but_for_source_port(@before.reversed()))
}

pub type Record =
  | flow(FlowRecord)
  | translation(TranslationRecord)
  | ignored      // It isn't about TCP or UDP traffic that got through.
  | unusable     // It lacks something that's needed, or its times are impossible.
  | no_template  // It's a set of records whose layout hasn't been announced.

pub data Malformed {}

// ## Times

const clock_tolerance = 2s
const max_lead = 1m
const max_age = 400 * 24h

// Routers' clocks can be wrong by years, so a record's times are reckoned back from when it was
// exported. `stated` is that time on the router's clock, and `exported` is the same on ours.
pub data ExportTime { stated: Moment, exported: Moment }

pub fn ExportTime.new(stated: Moment, arrived: Moment) -> ExportTime {
  is_right = (arrived - stated).abs() <= clock_tolerance
  ExportTime { stated, exported: if is_right { stated } else { arrived } }
}

// Converts a reading of a router's milliseconds since it booted, which wrap every 49 days. `uptime`
// is the reading at the export. Some routers take that a little too early.
pub fn ExportTime.from_uptime(self, uptime: u32, reading: u32) -> Moment {
  lead = Duration.from_ms(reading -% uptime)
  if lead <= max_lead { @stated + lead } else { @stated - Duration.from_ms(uptime -% reading) }
}

// Moves two of the router's times to our clock. Returns none if they can't be true.
pub fn ExportTime.span(self, start: Moment, end: Moment) -> Span? {
  if start > end or end > @stated + max_lead or start < @stated - max_age { return none }
  Span.between(@exported + (start - @stated), @exported + (end - @stated))
}
