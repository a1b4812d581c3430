// Makes sense of the fields in a NetFlow 9 or IPFIX record. Both number them as IANA's registry of
// IPFIX information elements does.
must only panic explicitly

import addr
import ./leases { MarkKind }
import ./machines { Address, Protocol, tcp }
import ./records { ExportTime, FlowRecord, RawKey, Record, Start, Traffic, TranslationRecord }
import ./templates { Field }

// RFC 5103 gives the other direction's values as this enterprise's.
const reverse_enterprise = 29_305

const seconds_from_1900_to_1970: u32 = 2_208_988_800

// RFC 7011 says to ignore these bits of a time in microseconds.
const below_a_microsecond: u64 = 0x7ff

// The ways to give a time.
type Stamp = seconds(u32) | milliseconds(u64) | ntp(u64) | uptime(u32) | microseconds_ago(u32)

// The fields that a two-way record has for each direction.
data Direction { bytes: u64? = none, packets: u64? = none, tcp_flags: u8 = 0, start: Stamp? = none }

data Ends {
  source: Address? = none,
  source_port: u16? = none,
  destination: Address? = none,
  destination_port: u16? = none,
}

// One record's fields, as far as they matter here.
pub type Values {
  protocol: u8? = none,
  ends: Ends = Ends {},
  translated: Ends = Ends {},
  nat_event: u64 = 0,
  observed: Stamp? = none,
  forward: Direction = Direction {},
  backward: Direction = Direction {},
  end: Stamp? = none,
  biflow_direction: u64 = 0,
  input_interface: u32 = 0,
  is_egress: Bool = false,
  was_dropped: Bool = false,
  pub readonly booted: Moment? = none,
}

pub fn Values.new() -> Values { Values {} }

// A value that its element can't hold is left out.
pub fn Values.set(edit self, field: Field, value: [u8]) {
  if field.enterprise == reverse_enterprise { return @backward.set(field.element, value) }
  if field.enterprise != 0 { return }
  match field.element {
    4 => @protocol = u8.of(number(value) else return)  // protocolIdentifier
    7 => @ends.source_port = port_number(value)
    11 => @ends.destination_port = port_number(value)
    8 | 27 => set_address(edit @ends.source, value)
    12 | 28 => set_address(edit @ends.destination, value)
    225 | 281 => set_address(edit @translated.source, value)
    226 | 282 => set_address(edit @translated.destination, value)
    227 => @translated.source_port = port_number(value)
    228 => @translated.destination_port = port_number(value)
    230 => @nat_event = number(value) else return
    239 => @biflow_direction = number(value) else return
    322 | 323 => set_stamp(edit @observed, field.element, value)
    10 => @input_interface = number32(value) else return
    61 => @is_egress = number(value) == 1                              // flowDirection
    89 => if number(value) is some(128..=191) { @was_dropped = true }  // forwardingStatus
    233 => if number(value) == 3 { @was_dropped = true }               // firewallEvent
    21 | 151 | 153 | 155 | 157 | 159 => set_stamp(edit @end, field.element, value)
    160 => @booted = from_milliseconds(number(value) else return)  // systemInitTimeMilliseconds
    else => @forward.set(field.element, value)
  }
}

fn Direction.set(edit self, element: u16, value: [u8]) {
  match element {
    1 => @bytes = number(value)                 // octetDeltaCount
    2 => @packets = number(value)               // packetDeltaCount
    6 => @tcp_flags = value.last() else return  // tcpControlBits
    22 | 150 | 152 | 154 | 156 | 158 => set_stamp(edit @start, element, value)
    else => {}
  }
}

fn number(value: [u8]) -> u64? {
  if value.is_empty() or value.size > 8 { return none }
  var result: u64 = 0
  for byte in value { result = (result <<% 8) | u64(byte) }
  result
}

fn number32(value: [u8]) -> u32? { u32.of(try number(value)) }

fn port_number(value: [u8]) -> u16? { u16.of(try number(value)) }

// A record may have fields for both IPv4 and IPv6, with zeros in those that don't apply.
fn set_address(edit slot: Address?, value: [u8]) {
  if slot is not none and value.all(byte => byte == 0) { return }
  slot = Address.of(addr.from_bytes(value) else return)
}

// A time on the calendar is kept in preference to an uptime, which needs more to make sense of.
fn set_stamp(edit slot: Stamp?, element: u16, value: [u8]) {
  slot = match element {
    21 | 22 => slot else :uptime(number32(value) else return)
    150 | 151 | 322 => :seconds(number32(value) else return)
    152 | 153 | 323 => :milliseconds(number(value) else return)
    154 | 155 => :ntp((number(value) else return) & ~below_a_microsecond)
    156 | 157 => :ntp(number(value) else return)
    else => :microseconds_ago(number32(value) else return)
  }
}

fn from_milliseconds(count: u64) -> Moment? { Moment.checked_from_ms(try Int.of(count)) }

// The time on the router's clock. `uptime` is the router's at the export, if that's known.
fn Stamp.moment(self, time: ExportTime, uptime: u32?) -> Moment? {
  match self {
    :seconds(count) => Moment.from_seconds(count)
    :milliseconds(count) => from_milliseconds(count)
    :uptime(reading) => time.from_uptime(try uptime, reading)
    :microseconds_ago(count) => time.stated - Int(count) * 1us
    :ntp(bits) => {
      // Its seconds wrap in 2036, and so do the same in the count from 1970.
      seconds = u32.wrap(bits >> 32) -% seconds_from_1900_to_1970
      Moment.from_seconds(seconds) + Duration.from_ms((Int(u32.wrap(bits)) * 1000) >> 32)
    }
  }
}

fn Stamp.start(self, time: ExportTime, is_initiator: Bool?) -> Start? {
  // An uptime is exact, but the time that's worked out from it is only right to a second.
  if self is :uptime(reading) { return Start { tick: reading, is_initiator } }
  moment = try @moment(time, none)
  nanos: Int? = match self {
    :ntp(bits) => ((Int(u32.wrap(bits)) * 1_000_000_000) >> 32) % 1_000_000
    :microseconds_ago(_) => Int(moment.micros()).floor_mod(1000) * 1000
    else => none
  }

  Start { tick: Int(moment.ms()), nanos, is_initiator }
}

fn Ends.key(self, protocol: Protocol) -> RawKey? {
  RawKey {
    protocol,
    source: try @source,
    source_port: try @source_port,
    destination: try @destination,
    destination_port: try @destination_port,
  }
}

// Routers leave out the parts of a key that they didn't translate, or give zeros for them.
fn Ends.applied_to(self, key: RawKey) -> RawKey {
  RawKey {
    protocol: key.protocol,
    source: given_address(@source) else key.source,
    source_port: given_port(@source_port) else key.source_port,
    destination: given_address(@destination) else key.destination,
    destination_port: given_port(@destination_port) else key.destination_port,
  }
}

fn given_address(address: Address?) -> Address? {
  if (try address).ip() is :v4(0) | :v6(0, 0) { none } else { address }
}

fn given_port(port: u16?) -> u16? {
  if port == 0 { none } else { port }
}

fn Direction.traffic(self, protocol: Protocol, start: Start) -> Traffic? {
  // With neither flags nor a count of packets, a refusal can't be told from an answer.
  packets = @packets else 0
  if protocol == tcp and @tcp_flags == 0 and packets == 0 and @bytes != 0 { return none }
  Traffic { bytes: try @bytes, packets, tcp_flags: @tcp_flags, start }
}

// Only a two-way record can say.
fn Values.has_source_begun(self) -> Bool? {
  if @backward.bytes is none or @biflow_direction is not 1 | 2 { return none }
  @biflow_direction == 1
}

// Without a start of its own that can be true, it has the record's.
fn Values.reverse_traffic(self, protocol: Protocol, time: ExportTime, uptime: u32?) -> Traffic? {
  is_timed =
    @backward.start?.moment(time, uptime) is some(start) and time.span(start, start) is not none
  stamp = try (if is_timed { @backward.start } else { @forward.start })
  @backward.traffic(protocol, try stamp.start(time, @has_source_begun().map(has => not has)))
}

pub fn Values.records(self, time: ExportTime, uptime: u32?) -> List<Record> {
  protocol = Protocol.of(@protocol else return [:unusable]) else return [:ignored]
  if @was_dropped { return [:ignored] }
  var found = List<Record>()
  if @nat_event != 0 {
    found.push(
      if @translation(protocol, time, uptime) is some(event) {
        :translation(event)
      } else {
        :unusable
      }
    )
  }

  flow = @flow(protocol, time, uptime)
    else return if found.is_empty() { [:unusable] } else { found }
  if flow.translated is some(after) and @nat_event == 0 {
    found.push(:translation(TranslationRecord {
      kind: :used,
      span: flow.span,
      before: flow.key,
      after,
    }))
  }

  if flow.traffic.bytes > 0 { found.push(:flow(flow)) }
  if @reverse_traffic(protocol, time, uptime) is some(traffic) and traffic.bytes > 0 {
    found.push(:flow(flow.other_direction(traffic)))
  }

  if found.is_empty() { [:ignored] } else { found }
}

fn Values.flow(self, protocol: Protocol, time: ExportTime, uptime: u32?) -> FlowRecord? {
  stamp = try @forward.start
  start = try stamp.moment(time, uptime)
  end = try (try @end).moment(time, uptime)
  key = try @ends.key(protocol)
  after = @translated.applied_to(key)
  FlowRecord {
    key,
    span: try time.span(start, end),
    traffic: try @forward.traffic(protocol, try stamp.start(time, @has_source_begun())),
    input_interface: @input_interface,
    is_egress: @is_egress,
    translated: if after == key { none } else { after },
  }
}

// The values of natEvent (RFC 8158) for sessions and bindings, in NAT44 and NAT64.
table event_kind(nat_event: u64) -> MarkKind? {
  1 or 4 or 6 or 8 or 10 => :opened
  2 or 5 or 7 or 9 or 11 => :closed
  else                   => none
}

fn Values.translation(
  self,
  protocol: Protocol,
  time: ExportTime,
  uptime: u32?,
) -> TranslationRecord? {
  kind = try event_kind(@nat_event)
  stamp = @observed else if kind is :opened { @forward.start } else { @end }
  moment = if stamp is some(given) { try given.moment(time, uptime) } else { time.stated }

  // An event for a session may leave out its destination too.
  is_binding = 8 <= @nat_event <= 11
    or given_address(@ends.destination) is none
    or given_port(@ends.destination_port) is none
  var ends = @ends, translated = @translated
  if is_binding {
    ends = Ends { ..ends, destination: ends.source, destination_port: 0 }
    translated = Ends { ..translated, destination: none, destination_port: none }
  }

  before = try ends.key(protocol)
  TranslationRecord {
    kind,
    span: try time.span(moment, moment),
    before,
    after: translated.applied_to(before),
    is_binding,
  }
}
