// The names of machines and of the traffic between them. All of these can be keys in the store.
must only panic explicitly

import addr
import server/store

// An IPv6 address, or an IPv4 address in its mapped form.
pub data Address { high: u64, low: u64 }

const mapped_prefix: u64 = 0xffff

pub fn Address.of(ip: addr.Addr) -> Address {
  match ip {
    :v4(bits) => Address { high: 0, low: (mapped_prefix << 32) | u64(bits) }
    :v6(high, low) => Address { high, low }
  }
}

pub fn Address.ip(self) -> addr.Addr { addr.Addr.v6(@high, @low).unmapped() }

// An address means nothing without its company, so nothing is stored under an address alone.
pub data Machine { company: Text, address: Address }

// The name for all of a company's outside hosts that share a row. A router can report any address,
// so it's told apart by its `company`, where no real one has a colon.
pub fn Machine.outside(company: Str) -> Machine {
  Machine { company: "{company}:outside", address: Address { high: 0, low: 0 } }
}

pub fn Machine.is_shared_name(self) -> Bool { @company.has(':') }

// Reads a name such as "acme:10.0.0.1" or "acme:outside".
pub fn Machine.parse(name: Str) -> Machine? {
  (company, address) = name.cut(':')
  if address == "outside" { return Machine.outside(company) }
  Machine { company, address: Address.of(try addr.parse(try address)) }
}

pub Machine is Shown {
  fn text(self) -> Text {
    if @company.has(':') { @company } else { "{@company}:{@address.ip()}" }
  }
}

pub const tcp: u8 = 6
pub const udp: u8 = 17
pub type Protocol = u8 where it == tcp or it == udp

pub data Service { protocol: Protocol, port: u16 }

// Reads a name such as "tcp/443".
pub fn Service.parse(name: Str) -> Service? {
  (protocol, digits) = name.cut('/')
  port = try u16.of(try (try digits).parse_digits(10))
  match protocol {
    "tcp" => Service { protocol: tcp, port }
    "udp" => Service { protocol: udp, port }
    else => none
  }
}

pub Service is Shown {
  fn text(self) -> Text {
    if @protocol == tcp { "tcp/{@port}" } else { "udp/{@port}" }
  }
}

pub data Endpoint { machine: Machine, port: u16 }

// What the packets of one direction of a conversation have in common.
pub data FlowKey { protocol: Protocol, source: Endpoint, destination: Endpoint }

pub fn FlowKey.reversed(self) -> FlowKey {
  claim result.protocol == @protocol
    and result.source == @destination
    and result.destination == @source

  FlowKey { protocol: @protocol, source: @destination, destination: @source }
}

pub Address is Ordered
pub Machine is Ordered
pub Service is Ordered
pub Endpoint is Ordered
pub FlowKey is Ordered

// These are saved as their parts, and not as their text.
pub Machine is store.Row
pub Service is store.Row
