// Counts the bytes of one direction of a conversation, which many routers may report.
import server/store

// A place where packets are counted, such as one interface of one router. Records from the same
// vantage are about different packets. Records from different vantages may be about the same ones.
pub type Vantage = distinct u64

pub type ByteCount = i128 where it >= 0

pub type Tally { reports: Map<Vantage, ByteCount> = Map() }

pub Tally is store.Row

pub spec fn Tally.reported_by(self, vantage: Vantage) -> Int { @reports.get(vantage) else 0 }

pub fn Tally.new() -> Tally {
  claim every vantage: Vantage { result.reported_by(vantage) == 0 }

  Tally {}
}

pub fn Tally.add(edit self, vantage: Vantage, bytes: ByteCount) {
  claim every each: Vantage {
    @reported_by(each) == (old self).reported_by(each) + if each == vantage { bytes } else { 0 }
  }

  @reports[vantage] = (@reports.get(vantage) else 0) + bytes
}

pub fn Tally.merge(edit self, other: Tally) {
  claim every each: Vantage {
    @reported_by(each) == (old self).reported_by(each) + other.reported_by(each)
  }

  for vantage, bytes in other.reports { @add(vantage, bytes) }
}

pub fn Tally.vantage_count(self) -> Size { @reports.size }

// Routers cut a flow into records at different times, so copies can't be paired off. But each
// vantage's records add up to the whole, unless some were lost, so the largest sum is the best.
pub fn Tally.total(self) -> ByteCount {
  claim every vantage: Vantage { @reported_by(vantage) <= result }
  claim result == 0 or any vantage: Vantage { @reported_by(vantage) == result }

  var largest: ByteCount = 0
  for _, bytes in @reports { largest = max(largest, bytes) }
  largest
}

// **Counted once.** However many vantages report some of the bytes that were sent, the total is
// never more than were sent, and it's exact if one of them reports them all.
pub proof fn bytes_count_once(tally: Tally, sent: ByteCount, witness: Vantage) {
  require every vantage: Vantage { tally.reported_by(vantage) <= sent }
  claim tally.total() <= sent
  claim if tally.reported_by(witness) == sent { tally.total() == sent }
}
