// Writes datagrams as routers do.
import addr

pub const fin: u8 = 0x01
pub const syn: u8 = 0x02
pub const rst: u8 = 0x04
pub const psh: u8 = 0x08
pub const ack: u8 = 0x10

// One direction of a conversation. `from` and `to` are like "10.0.0.1:443".
pub data Sent {
  from: Text,
  to: Text,
  start: Moment,
  length: Duration = 1s,
  bytes: u32 = 1000,
  packets: u32 = 5,
  flags: u8 = syn | ack | psh | fin,
  protocol: u8 = 6,
  interface: u16 = 1,
}

// The other direction, which begins a moment later.
pub fn Sent.answer(self, bytes: u32 = 9000) -> Sent {
  Sent { ..self, from: @to, to: @from, start: @start + 2ms, bytes }
}

pub fn endpoint(text: Str) -> addr.Endpoint { addr.parse_endpoint(text) else panic("a typo") }

// `engine` tells one router from another. Each has been up since 1970, so its uptime has wrapped.
pub fn netflow5(now: Moment, flows: [Sent], engine: u16 = 0, sequence: u32 = 0) -> List<u8> {
  var out = List<u8>()
  out.put_be16(5)
  out.put_be16(u16(flows.size))
  out.put_be32(u32.wrap(now.ms()))
  out.put_be32(u32(now.seconds()))
  out.put_be32(u32(now.ms() % 1000 * 1_000_000))
  out.put_be32(sequence)
  out.put_be16(engine)
  out.put_be16(0)
  for flow in flows {
    out.extend(endpoint(flow.from).address.bytes())
    out.extend(endpoint(flow.to).address.bytes())
    out.put_be32(0)
    out.put_be16(flow.interface)
    out.put_be16(9)
    out.put_be32(flow.packets)
    out.put_be32(flow.bytes)
    out.put_be32(u32.wrap(flow.start.ms()))
    out.put_be32(u32.wrap((flow.start + flow.length).ms()))
    out.put_be16(endpoint(flow.from).port)
    out.put_be16(endpoint(flow.to).port)
    out.extend([0, flow.flags, flow.protocol])
    out.grow_by(9, 0)
  }

  out
}

// One field of an IPFIX record.
pub data Value { element: u16, enterprise: u32 = 0, bytes: List<u8> }

pub fn number(element: u16, n: u64, size: Int = 8) -> Value {
  Value { element, bytes: copy n.be_bytes()[8 - size..] }
}

// The fields for an address and a port, given the elements for IPv4, IPv6 and the port.
fn end_values(end: Str, elements: (u16, u16, u16)) -> List<Value> {
  bytes = endpoint(end).address.bytes()
  element = if bytes.size == 4 { elements.0 } else { elements.1 }
  [Value { element, bytes }, number(elements.2, endpoint(end).port, size: 2)]
}

pub fn flow_values(flow: Sent) -> List<Value> {
  end_values(flow.from, (8, 27, 7)) + end_values(flow.to, (12, 28, 11)) + [
    number(4, flow.protocol, size: 1),
    number(6, flow.flags, size: 2),
    number(1, flow.bytes),
    number(2, flow.packets),
    number(10, flow.interface, size: 4),
    number(152, u64(flow.start.ms())),
    number(153, u64((flow.start + flow.length).ms())),
  ]
}

pub fn untimed_values(flow: Sent) -> List<Value> {
  flow_values(flow).filter(value => value.element != 152 and value.element != 153)
}

fn put_set(edit out: List<u8>, id: u16, body: [u8]) {
  out.put_be16(id)
  out.put_be16(u16(body.size + 4))
  out.extend(body)
}

// Each record has a template of its own, which comes just before it in a set with `template_set` as
// its id.
fn sets_of(records: [List<Value>], template_set: u16?) -> List<u8> {
  var sets = List<u8>()
  for index, values in records {
    id = u16(256 + index)
    var template = List<u8>()
    template.put_be16(id)
    template.put_be16(u16(values.size))
    for value in values {
      template.put_be16(if value.enterprise == 0 { value.element } else { value.element + 0x8000 })
      template.put_be16(u16(value.bytes.size))
      if value.enterprise != 0 { template.put_be32(value.enterprise) }
    }

    if template_set is some(set_id) { put_set(edit sets, set_id, template) }
    put_set(edit sets, id, values.flat_map(value => value.bytes))
  }

  sets
}

// Its times are uptimes, as in `netflow5`.
pub fn netflow9(now: Moment, flow: Sent) -> List<u8> {
  values = untimed_values(flow) + [
    number(22, u32.wrap(flow.start.ms()), size: 4),
    number(21, u32.wrap((flow.start + flow.length).ms()), size: 4),
  ]

  var out: List<u8> = [0, 9, 0, 2]
  out.put_be32(u32.wrap(now.ms()))
  out.put_be32(u32(now.seconds()))
  out.grow_by(8, 0)
  out + sets_of([values], template_set: 0)
}

pub fn ipfix(
  now: Moment,
  records: [List<Value>],
  has_templates: Bool = true,
  sequence: u32 = 0,
) -> List<u8> {
  sets = sets_of(records, template_set: if has_templates { 2 } else { none })
  var out: List<u8> = [0, 10]
  out.put_be16(u16(16 + sets.size))
  out.put_be32(u32(now.seconds()))
  out.put_be32(sequence)
  out.put_be32(0)
  out + sets
}

// The fields that make a flow's record cover its answer too.
pub fn reverse_values(answer: Sent) -> List<Value> {
  [number(1, answer.bytes), number(2, answer.packets), number(6, answer.flags, size: 2)].map(
    value => reverse_of(value)
  )
}

pub fn reverse_of(value: Value) -> Value { Value { ..value, enterprise: 29_305 } }

// A field in NTP's format, for `nanos` after a whole second.
pub fn ntp_value(element: u16, second: Moment, nanos: Int) -> Value {
  seconds = u64(second.seconds() + 2_208_988_800 + nanos / 1_000_000_000)
  fraction = u64(((nanos % 1_000_000_000) << 32).ceil_div(1_000_000_000))
  number(element, (seconds << 32) | fraction)
}

// The fields for the key that a translator gave to a flow.
pub fn translated_values(from: Str, to: Str) -> List<Value> {
  end_values(from, (225, 281, 227)) + end_values(to, (226, 282, 228))
}

// A translator's record of a flow, with the key that it gave it.
pub fn translated_flow(before: Sent, after: Sent) -> List<Value> {
  flow_values(before) + translated_values(after.from, after.to)
}

pub const session_opened: u8 = 4
pub const session_closed: u8 = 5
pub const binding_opened: u8 = 8
pub const binding_closed: u8 = 9

// An event of RFC 8158, for the translation of `before` into `after`.
pub fn nat_event(event: u8, time: Moment, before: Sent, after: Sent) -> List<Value> {
  [number(323, u64(time.ms())), number(230, event, size: 1), number(4, before.protocol, size: 1)]
    + end_values(before.from, (8, 27, 7))
    + end_values(before.to, (12, 28, 11))
    + translated_values(after.from, after.to)
}
