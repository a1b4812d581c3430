// Reads a datagram in any of the formats that routers send.
must only panic explicitly

import cursor
import ./netflow5
import ./records { Export, Malformed }

// Returns none if it's malformed.
pub fn decode(bytes: [u8], arrived: Moment) -> Export? {
  read(bytes, arrived) catch _ { return none }
}

fn read(bytes: [u8], arrived: Moment) -> Export {
  var input = cursor.new(bytes)
  match input.be16() {
    5 => netflow5.read(edit input, arrived)
    else => fail Malformed {}
  }
}
