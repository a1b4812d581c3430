// Knows a record again when one place sends it twice, as a NetFlow 5 router does if it counts a
// packet both in and out.
import xxh
import ./conversation { Sighting }
import ./state { State }

// A conversation is saved whole with each record, so a lasting one mustn't keep growing.
const max_receipts = 128

// Adds the record to its conversation's receipts, and returns false if it was among them.
pub fn add(edit state: State, edit receipts: List<u64>, sighting: Sighting, time: Moment) -> Bool {
  own = receipts_for(sighting)
  if has_any(state, receipts, own) { return false }
  receipts.reserve_exact(own.size)
  receipts.extend(own)
  trim(edit state, edit receipts, time)
  true
}

// The oldest move to the state's fingerprints, which expire.
pub fn trim(edit state: State, edit receipts: List<u64>, time: Moment) {
  while receipts.size > max_receipts { state.fingerprints.put(receipts.remove(0), time) }
}

pub fn has(state: State, receipts: [u64], sighting: Sighting) -> Bool {
  has_any(state, receipts, receipts_for(sighting))
}

fn has_any(state: State, receipts: [u64], own: [u64]) -> Bool {
  is_full = receipts.size >= max_receipts
  own.any(each => receipts.has(each) or (is_full and state.fingerprints.has(each)))
}

// Copies may start together by the router's clock or by ours. Ours alone wouldn't do, since it's
// worked out from each datagram's header, which may be a second out.
fn receipts_for(sighting: Sighting) -> [u64; 2] {
  [
    digest_of(sighting, sighting.traffic.start.tick),
    digest_of(sighting, Int(sighting.span.start.micros())),
  ]
}

// The vantage covers the ends.
fn digest_of(sighting: Sighting, start: Int) -> u64 {
  Sighting { span, traffic, vantage, .. } = sighting
  length = u64((span.end - span.start).micros())
  var hash = xxh.Xxh64.new(seed: u64(vantage))
  for number in [u64.wrap(start), length, traffic.packets, traffic.bytes] {
    hash.add(number.be_bytes())
  }

  hash.digest()
}
