// When the forgotten conversations of each dependency in a shared row ended. One time for the whole
// row would make each host's new conversations look like late copies of another's.
import xxh
import server/store
import ./dependency { DependencyKey, client_of, server_of, service_of }
import ./span { later }

// This holds over a million dependencies, in about 25 MB.
const bucket_count = 20_000
const bucket_size = 64

// `ends` is by each dependency's digest. Those that made way had all ended by `dropped_through`.
data Bucket { ends: List<(u64, Moment)> = [], dropped_through: Moment? = none }

spec fn Bucket.covers(self, digest: u64, end: Moment) -> Bool {
  (@dropped_through is some(time) and end <= time)
    or any entry in @ends { entry.0 == digest and end <= entry.1 }
}

fn Bucket.through(self, digest: u64) -> Moment? {
  // It's the latest time that's covered.
  claim every end: Moment {
    @covers(digest, end) == (result is some(time) and end <= time)
  }

  own = @ends.filter(entry => entry.0 == digest).max_by(entry => entry.1)
  later(own?.1, @dropped_through)
}

fn Bucket.add(edit self, digest: u64, end: Moment) {
  // However full it gets, no dependency's time goes back, so no copy is taken for new.
  claim @covers(digest, end)
  claim every other: u64 {
    every time: Moment {
      if (old self).covers(other, time) { @covers(other, time) }
    }
  }

  if @ends.find_where(entry => entry.0 == digest) is some(at) {
    @ends[at].1 = max(@ends[at].1, end)
    return
  }

  if @ends.size >= bucket_size and @ends.find_min_by(entry => entry.1) is some(earliest) {
    @dropped_through = later(@dropped_through, @ends.remove(earliest).1)
  }

  @ends.reserve_exact(1)  // Spare room would take as much memory again.
  @ends.push((digest, end))
}

pub type Forgotten { buckets: store.Table<u64, Bucket> = store.Table() }

pub Forgotten is store.Tables

pub fn Forgotten.new() -> Forgotten { Forgotten {} }

// None of the dependency's forgotten conversations ended after this.
pub fn Forgotten.through(self, id: DependencyKey) -> Moment? {
  digest = digest_of(id)
  (try @buckets.get(digest % bucket_count)).through(digest)
}

pub fn Forgotten.add(edit self, id: DependencyKey, end: Moment) {
  digest = digest_of(id)
  var bucket = @buckets.get(digest % bucket_count) else Bucket {}
  bucket.add(digest, end)
  @buckets.put(digest % bucket_count, bucket)
}

// These are saved, so the text has to stay as it is.
fn digest_of(id: DependencyKey) -> u64 {
  xxh.xxh64("{server_of(id)} {service_of(id)} {client_of(id)}")
}
