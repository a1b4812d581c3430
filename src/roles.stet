// Decides which end of a conversation offers the service.
import server/store
import ./answers
import ./machines { FlowKey, Protocol, tcp }
import ./records { Start, Traffic }

// The part of a router that exports, and so has one clock.
pub type Exporter = distinct u64

// An end's start, as one exporter saw it.
pub data SeenStart { exporter: Exporter, start: Start }

// An answer comes within this many nanoseconds. After a longer lead, it's likelier that the other
// end's first record was lost.
const max_lead = 5_000_000_000

// True if one exporter's two starts say that the first end began the conversation, or else show it
// beginning just before the other.
fn has_led(one: Start, other: Start) -> Bool {
  if one.is_initiator is some(has_begun) and other.is_initiator == (not has_begun) {
    return has_begun
  }

  // A time in whole milliseconds may be anywhere within its own.
  var lead = (i128(other.tick) - one.tick) * 1_000_000
  if one.nanos is some(ours) and other.nanos is some(theirs) { lead += i128(theirs) - ours }
  0 < lead <= max_lead
}

// The earliest comes first, and then one that says who began.
fn rank_of(start: Start) -> (Int, Int, Bool) {
  (start.tick, start.nanos else 0, start.is_initiator is none)
}

// How one end began. `starts` has when, by each exporter's own clock, since two routers' clocks are
// further apart than a request and its answer are.
pub data Opening { has_lone_syn: Bool = false, starts: List<SeenStart> = [] }

pub fn Opening.of(protocol: Protocol, exporter: Exporter, traffic: Traffic) -> Opening {
  Traffic { start, tcp_flags, .. } = traffic
  starts: List<SeenStart> = [SeenStart { exporter, start }]
  if protocol != tcp { return Opening { starts } }
  if (tcp_flags & answers.syn) == 0 { return Opening {} }
  Opening { has_lone_syn: (tcp_flags & answers.ack) == 0, starts }
}

pub fn Opening.merge(edit self, other: Opening) {
  @has_lone_syn = @has_lone_syn or other.has_lone_syn
  for seen in other.starts {
    match @starts.find_where(known => known.exporter == seen.exporter) {
      some(at) => if rank_of(seen.start) < rank_of(@starts[at].start) { @starts[at] = seen }
      none => @starts.push(seen)
    }
  }
}

fn Opening.led(self, other: Opening) -> Bool {
  @starts.any(
    ours => other.starts.any(
      theirs => ours.exporter == theirs.exporter and has_led(ours.start, theirs.start)
    )
  )
}

// What the decision rests on, from the weakest to the strongest.
pub type Basis = guess | timing | ports | known_service | handshake

pub type End = source | destination

pub data Roles { server: End, basis: Basis }

// `is_known_service` is true if an earlier handshake showed a service at that address and port.
pub data Clues { opening: Opening, is_known_service: Bool }

pub fn decide(key: FlowKey, source: Clues, destination: Clues) -> Roles {
  // The end that alone asked for a connection is the client, whatever the ports suggest.
  claim if source.opening.has_lone_syn != destination.opening.has_lone_syn {
    (result.server is :destination) == source.opening.has_lone_syn
  }

  // Whatever port a client draws, its number never makes it the server of DNS, NTP or the like.
  claim if result.basis is :ports | :timing | :guess {
    (if key.destination.port < 512 and key.source.port >= 1024 { result.server is :destination })
      and (if key.source.port < 512 and key.destination.port >= 1024 { result.server is :source })
  }

  has_source_led = source.opening.led(destination.opening)
  has_destination_led = destination.opening.led(source.opening)
  is_tcp = key.protocol == tcp
  source_rank = service_rank(key.source.port)
  destination_rank = service_rank(key.destination.port)

  only_one(:handshake, destination.opening.has_lone_syn, source.opening.has_lone_syn)
    else only_one(:handshake, is_tcp and has_destination_led, is_tcp and has_source_led)
    else only_one(:known_service, source.is_known_service, destination.is_known_service)
    else only_one(:ports, source_rank > destination_rank, destination_rank > source_rank)
    else only_one(:timing, has_destination_led, has_source_led)
    else Roles {
      server: if key.source.port < key.destination.port { :source } else { :destination },
      basis: :guess,
    }
}

// A clue decides only if it points to just one end as the server.
fn only_one(basis: Basis, points_to_source: Bool, points_to_destination: Bool) -> Roles? {
  if points_to_source == points_to_destination { return none }
  Roles { server: if points_to_source { :source } else { :destination }, basis }
}

// The higher it is, the likelier the port is a service's.
pub table service_rank(port: u16) -> Int {
  0..=511       => 4
  2049          => 3  // NFS, whose clients use the reserved ports just below 1024
  512..=1023    => 2
  1024..=32_767 => 1
  else          => 0  // where systems pick ports for clients
}

// ## What earlier builds saved

// A data folder or a backup may still have conversations in these older forms. They're only here
// for `upgrade` to read, and have to stay as they are.

pub Opening is store.Row {
  version = 2
  fn upgrade(take old: OpeningV1) -> Opening {
    starts =
      old.first_ticks.map(((exporter, tick)) => SeenStart { exporter, start: Start { tick } })
    Opening { has_lone_syn: old.has_lone_syn, starts }
  }
}

// From before starts could be finer than a millisecond, or say who began.
data OpeningV1 { has_lone_syn: Bool = false, first_ticks: List<(Exporter, Int)> = [] }

pub OpeningV1 is store.Row

pub SeenStart is store.Row {
  version = 2
  fn upgrade(take old: SeenStartV1) -> SeenStart {
    start = Start { tick: old.tick, nanos: old.nanos, is_initiator: old.is_initiator }
    SeenStart { exporter: old.exporter, start }
  }
}

// From before Start was a record of its own.
data SeenStartV1 { exporter: Exporter, tick: Int, nanos: Int? = none, is_initiator: Bool? = none }

pub SeenStartV1 is store.Row
