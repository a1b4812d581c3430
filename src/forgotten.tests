import ./dependency { key_of }
import ./machines { Service }
import ./samples { machine, noon }

fn use_of(host: Int, port: u16 = 443) -> DependencyKey {
  key_of(machine("acme:10.0.0.1"), Service { protocol: 6, port }, machine("acme:30.0.0.{host}"))
}

test "each dependency has its own latest time" {
  var forgotten = Forgotten.new()
  for (host, end) in [(1, noon), (2, noon + 1h), (1, noon - 1h)] {
    forgotten.add(use_of(host), end)
  }

  expect forgotten.through(use_of(1)) == noon and forgotten.through(use_of(2)) == noon + 1h
  expect forgotten.through(use_of(3)) is none and forgotten.through(use_of(1, 80)) is none
}

test "a full bucket gives up its earliest times, and keeps the latest of them for everyone" {
  var bucket = Bucket {}
  for n in 1..=bucket_size { bucket.add(u64(n), noon + n * 1m) }
  expect bucket.through(0) is none

  for n in [900, 901] { bucket.add(u64(n), noon + n * 1m) }
  expect bucket.ends.size == bucket_size
  expect [0, 1, 2, 3, 901].map(n => bucket.through(u64(n)))
    == [2, 2, 2, 3, 901].map(n => some(noon + n * 1m))
}
