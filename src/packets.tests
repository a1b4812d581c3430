// Writes datagrams as routers do.
import addr

pub const fin: u8 = 0x01
pub const syn: u8 = 0x02
pub const rst: u8 = 0x04
pub const psh: u8 = 0x08
pub const ack: u8 = 0x10

// One direction of a conversation. `from` and `to` are like "10.0.0.1:443".
pub data Sent {
  from: Text,
  to: Text,
  start: Moment,
  length: Duration = 1s,
  bytes: u32 = 1000,
  packets: u32 = 5,
  flags: u8 = syn | ack | psh | fin,
  protocol: u8 = 6,
  interface: u16 = 1,
}

// The other direction, which begins a moment later.
pub fn Sent.answer(self, bytes: u32 = 9000) -> Sent {
  Sent { ..self, from: @to, to: @from, start: @start + 2ms, bytes }
}

pub fn endpoint(text: Str) -> addr.Endpoint { addr.parse_endpoint(text) else panic("a typo") }

// `engine` tells one router from another. Each has been up since 1970, so its uptime has wrapped.
pub fn netflow5(now: Moment, flows: [Sent], engine: u16 = 0, sequence: u32 = 0) -> List<u8> {
  var out = List<u8>()
  out.put_be16(5)
  out.put_be16(u16(flows.size))
  out.put_be32(u32.wrap(now.ms()))
  out.put_be32(u32(now.seconds()))
  out.put_be32(u32(now.ms() % 1000 * 1_000_000))
  out.put_be32(sequence)
  out.put_be16(engine)
  out.put_be16(0)
  for flow in flows {
    out.extend(endpoint(flow.from).address.bytes())
    out.extend(endpoint(flow.to).address.bytes())
    out.put_be32(0)
    out.put_be16(flow.interface)
    out.put_be16(9)
    out.put_be32(flow.packets)
    out.put_be32(flow.bytes)
    out.put_be32(u32.wrap(flow.start.ms()))
    out.put_be32(u32.wrap((flow.start + flow.length).ms()))
    out.put_be16(endpoint(flow.from).port)
    out.put_be16(endpoint(flow.to).port)
    out.extend([0, flow.flags, flow.protocol])
    out.grow_by(9, 0)
  }

  out
}
