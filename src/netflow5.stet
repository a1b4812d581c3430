// Reads NetFlow version 5, whose records all have one layout.
must only panic explicitly

import cursor { Cursor }
import ./machines { Address, Protocol }
import ./records { ExportTime, FlowRecord, Malformed, RawKey, Record, Start, Traffic }

const record_size = 48

// `input` is just past the version number.
pub fn read(edit input: Cursor, arrived: Moment) -> List<Record> {
  count = Int(input.be16())
  uptime = input.be32()
  seconds = input.be32()
  nanoseconds = input.be32()
  _sequence_engine_and_sampling = input.bytes(8)
  if input.remaining() != count * record_size { fail Malformed {} }

  stated = Moment.from_seconds(seconds) + Duration.from_ms(nanoseconds / 1_000_000)
  time = ExportTime(stated, arrived)
  var found = List<Record>()
  for _ in 0..count { found.push(read_record(edit input, time, uptime)) }
  found
}

fn read_record(edit input: Cursor, time: ExportTime, uptime: u32) -> Record {
  source = Address.of(:v4(input.be32()))
  destination = Address.of(:v4(input.be32()))
  _next_hop = input.be32()
  input_interface = input.be16()
  _output_interface = input.be16()
  packets = input.be32()
  bytes = input.be32()
  first = input.be32()
  last = input.be32()
  source_port = input.be16()
  destination_port = input.be16()
  _padding = input.u8()
  tcp_flags = input.u8()
  protocol_number = input.u8()
  _routing = input.bytes(9)

  protocol = Protocol.of(protocol_number) else return :ignored
  if bytes == 0 { return :ignored }
  span =
    time.span(time.from_uptime(uptime, first), time.from_uptime(uptime, last)) else return :unusable
  :flow(FlowRecord {
    key: RawKey { protocol, source, source_port, destination, destination_port },
    span,
    traffic: Traffic { bytes, packets, tcp_flags, start: Start { tick: first } },
    input_interface,
  })
}
