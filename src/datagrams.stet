// Reads a datagram in any of the formats that routers send.
must only panic explicitly

import cursor
import ./ipfix { Context }
import ./netflow5
import ./records { Malformed, Record }

// `domain` tells apart the parts of one router that each export by themselves.
pub data Source { version: u16, domain: u32 }

pub fn source_of(bytes: [u8]) -> Source? {
  version = try bytes.be16(0)
  match version {
    5 => Source { version, domain: try bytes.be16(20) }
    9 => Source { version, domain: try bytes.be32(16) }
    10 => Source { version, domain: try bytes.be32(12) }
    else => none
  }
}

// Returns none if it's malformed. `context` should then be discarded.
pub fn decode(bytes: [u8], arrived: Moment, edit context: Context) -> List<Record>? {
  var found = read(bytes, arrived, edit context) catch _ { return none }

  // Routers give zeros for ports that they didn't see, as in a datagram's later fragments.
  for edit record in found {
    if record is :flow(flow) and (flow.key.source_port == 0 or flow.key.destination_port == 0) {
      record = :unusable
    }
  }

  found
}

fn read(bytes: [u8], arrived: Moment, edit context: Context) -> List<Record> {
  var input = cursor.new(bytes)
  match input.be16() {
    5 => netflow5.read(edit input, arrived)
    9 => ipfix.read_netflow9(edit input, arrived, edit context)
    10 => ipfix.read_ipfix(edit input, arrived, edit context)
    else => fail Malformed {}
  }
}
