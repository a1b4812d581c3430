// Values that several modules' tests use.
import addr
import codec
import ./companies { Companies, Company }
import ./machines { Address, Endpoint, FlowKey, Machine, Protocol }

pub fn networks(text: Str) -> List<addr.Net> {
  addr.parse_nets(text) catch _ { panic("a typo") }
}

pub fn address(text: Str) -> Address { Address.of(addr.parse(text) else panic("a typo")) }

pub fn machine(name: Str) -> Machine { Machine.parse(name) else panic("a typo") }

// Both use the same private addresses.
pub fn two_companies() -> Companies {
  private = networks("10.0.0.0/8,fd00::/8")
  Companies {
    all: [
      Company { name: "acme", networks: private, aliases: networks("100.64.1.0/24") },
      Company { name: "bolt", networks: private, aliases: networks("100.64.2.0/24") },
    ],
  }
}

// 2027-01-08T12:00:00Z
pub const noon = Moment.from_seconds(1_799_409_600)

// Reads a name such as "acme:10.0.0.1:443".
pub fn endpoint(name: Str) -> Endpoint {
  (host, some(digits)) = name.cut_last(':') else panic("a typo")
  Endpoint { machine: machine(host), port: u16(digits.to_int() else panic("a typo")) }
}

pub fn flow_key(source: Str, destination: Str, protocol: Protocol = 6) -> FlowKey {
  FlowKey { protocol, source: endpoint(source), destination: endpoint(destination) }
}

pub fn hex(text: Str) -> List<u8> {
  codec.from_hex(text.words().list().join("")) else panic("a typo")
}
