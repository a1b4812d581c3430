import random
import server/saved_state
import ./bench { Bench, timing }
import ./packets { Sent }
import ./samples { networks, noon, two_companies }
import ./state { max_vantages }

const one_request: List<Text> = ["acme:10.0.0.1 > acme:10.0.0.2 tcp/443 x1 1000/9000"]

test "the two directions may come from different routers, far apart" {
  var bench = Bench {}
  request = bench.request()
  bench.export("acme/1", [request.answer()])
  expect bench.settle().is_empty()
  bench.export("acme/2", [request])
  expect bench.settle() == one_request
}

test "copies from other routers, or from a second pass through one, add nothing" {
  var bench = Bench {}
  request = bench.request()
  for router in 1..=3 { bench.export_both("acme/{router}", request) }
  bench.export_both("acme/1", Sent { ..request, interface: 2 })
  expect bench.settle() == one_request

  bench.export_both("acme/4", request)
  expect bench.settle() == one_request
}

test "the same addresses in the two companies are different machines" {
  var bench = Bench {}
  request = bench.request()
  bench.export("acme/1", [request])
  bench.export("bolt/1", [request.answer()])
  bench.export_both("gateway/1", request)
  expect bench.settle().is_empty()
  expect bench.count_of("gateway/1", :unplaced) == 2

  bench.export("acme/1", [request.answer()])
  bench.export("bolt/1", [request])
  expect bench.settle() == one_request + ["bolt:10.0.0.1 > bolt:10.0.0.2 tcp/443 x1 1000/9000"]
}

test "a long conversation is counted as it goes, however the routers cut it" {
  var bench = Bench {}
  for minute in 1..=180 {
    bench.pass(1m)
    piece = Sent { ..bench.request(), start: bench.now - 1m, length: 59s, flags: packets.ack }
    bench.export_both("acme/1", piece)
    if minute % 30 == 0 {
      whole = Sent { ..piece, start: bench.now - 30m, length: 30m - 1s, bytes: 30_000 }
      bench.export("acme/2", [whole, whole.answer(270_000)])
    }
  }

  expect bench.settle() == ["acme:10.0.0.1 > acme:10.0.0.2 tcp/443 x1 180000/1620000"]
}

test "one record can bridge two bursts that were counted apart" {
  var bench = Bench {}
  first = Sent { ..bench.request(), start: bench.now - 10m }
  for request in [first, bench.request()] { bench.export_both("acme/1", request) }
  expect bench.settle() == ["acme:10.0.0.1 > acme:10.0.0.2 tcp/443 x2 2000/18000"]

  whole = Sent { ..first, length: 10m, bytes: 2000 }
  bench.export("acme/2", [whole, whole.answer(18_000)])
  expect bench.settle() == ["acme:10.0.0.1 > acme:10.0.0.2 tcp/443 x2 2000/18000"]
}

test "UDP attempts that cross minutes apart don't answer each other" {
  var bench = Bench {}
  attempt = Sent { ..bench.request("10.0.0.1:123", "10.0.0.2:123"), protocol: 17 }
  bench.export("acme/1", [attempt, Sent { ..attempt.answer(), start: attempt.start - 3m }])
  expect bench.settle().is_empty()
}

test "a handshake teaches which end serves, for connections whose start wasn't seen" {
  var bench = Bench {}
  bench.export_both("acme/1", bench.request("10.0.0.1:3000", "10.0.0.2:50000"))
  _ = bench.settle()
  bench.export_both("acme/1", Sent {
    ..bench.request("10.0.0.3:3001", "10.0.0.2:50000"),
    flags: packets.ack,
  })

  expect bench.settle()[1] == "acme:10.0.0.3 > acme:10.0.0.2 tcp/50000 x1 1000/9000"
}

test "a conversation is forgotten, and its dependency isn't" {
  var bench = Bench {}
  bench.export_both("acme/1", bench.request())
  _ = bench.settle()
  bench.pass(900 * 24h)
  expect bench.state.conversations.size() == 0 and bench.state.inbox.size() == 0
  expect bench.state.fingerprints.size() == 0
  expect bench.settle() == one_request
}

test "a datagram that's delivered twice counts once" {
  var bench = Bench {}
  datagram = packets.netflow5(bench.now, [bench.request(), bench.request().answer()])
  bench.receive("acme/1", datagram)
  bench.pass(each(0s, 1s, 20m))
  bench.receive("acme/1", datagram)
  expect bench.settle() == one_request
  expect bench.count_of("acme/1", :repeated) == 1
}

test "a copy that comes after its conversation was forgotten adds nothing" {
  var bench = Bench {}
  request = bench.request()
  bench.export_both("acme/1", request)
  _ = bench.settle()
  bench.pass(5h)
  for router in ["acme/2", "acme/3"] {
    bench.export_both(router, Sent { ..request, length: each(1s, 5h) })
    expect bench.settle() == one_request
    expect bench.count_of(router, :late) == 2
  }
}

test "a long job that's only reported at its end counts in full each time" {
  var bench = Bench {}
  for _ in 0..2 {
    bench.pass(30 * 24h)
    bench.export_both("acme/1", Sent { ..bench.request(), start: bench.now - 6h, length: 6h })
    _ = bench.settle()
  }

  expect bench.settle() == ["acme:10.0.0.1 > acme:10.0.0.2 tcp/443 x2 2000/18000"]
}

test "records that all give a connection's first start count, while others come and go" {
  var bench = Bench {}
  lasting = bench.request()
  for round in 0..10 {
    bench.export_both("acme/1", Sent { ..lasting, length: bench.now - lasting.start })
    bench.export_both("acme/1", bench.request("10.0.0.1:{40_000 + round}"))
    for _ in 0..6 { bench.pass(5m) }
  }

  expect bench.settle() == ["acme:10.0.0.1 > acme:10.0.0.2 tcp/443 x11 20000/180000"]
}

// The map after one pair of machines has talked at each of these hours from noon.
fn map_of(hours: [Int], to_server: u32 = 1000, from_server: u32 = 9000) -> State {
  var bench = Bench {}
  for hour in hours {
    bench.pass(noon + hour * 1h - bench.now)
    request = Sent { ..bench.request(), bytes: to_server }
    bench.export("acme/1", [request, request.answer(from_server)])
    _ = bench.settle()
  }

  bench.state
}

fn is_refused(before: State, replacement: State) -> Bool {
  var after = copy before, tx = saved_state.fake_tx("", noon)
  after.dependencies.clear()
  for (id, known) in replacement.dependencies.all().to_list() { after.dependencies.put(id, known) }
  saved_state.run_rules(before, after, edit tx)
  tx.broken_rule is not none
}

test "the store refuses to forget a dependency, or any of its dates, days, uses or bytes" {
  before = map_of([1, 48, 49, 96])
  expect not is_refused(before, map_of([0, 24, 48, 49, 96]))
  lesser = each(
    State {},
    map_of([2, 48, 49, 96]),
    map_of([1, 48, 49, 95]),
    map_of([1, 24, 72, 96]),
    map_of([1, 48, 96], to_server: 99_000, from_server: 99_000),
    map_of([1, 48, 49, 96], to_server: 999, from_server: 99_000),
    map_of([1, 48, 49, 96], to_server: 99_000, from_server: 8999),
  )
  expect is_refused(before, lesser)
}

test "a conversation keeps a limited number of copies" {
  var bench = Bench {}
  bench.export_both("acme/1", bench.request())
  bench.pass(1s)
  copies = List.filled_by(max_vantages, i => Sent { ..bench.request(), interface: u16(i) })
  bench.export("acme/2", copies)
  expect bench.settle() == one_request
  expect bench.count_of("acme/2", :excess) == 2
}

test "a conversation that's forgotten early, for lack of memory, still isn't counted twice" {
  var bench = Bench {}
  request = bench.request()
  bench.export_both("acme/1", request)
  bench.pass(5m)
  for _ in 0..2 {
    advance_conversations(
      edit bench.state,
      bench.companies,
      Timing { wait: 5m, remember: 1h },
      bench.now,
      through: bench.now + 2h,
    )
  }

  expect bench.state.conversations.size() == 0
  bench.export_both("acme/2", request)
  expect bench.settle() == one_request
}

test "a record that spans a forgotten burst and a remembered one doesn't count the first again" {
  var bench = Bench {}
  first = bench.request()
  bench.export_both("acme/1", first)

  // After an hour, the first is forgotten in the same batch as the second is counted.
  pause = each(40m, 1h)
  for _ in 0..pause / 5m { bench.pass(5m) }
  bench.export_both("acme/1", bench.request())
  for _ in 0..8 { bench.pass(5m) }
  expect bench.state.conversations.size() == 1

  whole = Sent { ..first, length: pause + 1s, bytes: 2000 }
  bench.export("acme/2", [whole, whole.answer(18_000)])
  expect bench.settle() == ["acme:10.0.0.1 > acme:10.0.0.2 tcp/443 x2 2000/18000"]
}

test "a refusal isn't an answer when the router gives neither flags nor a count of packets" {
  var bench = Bench {}
  attempt = Sent { ..bench.request(), bytes: 60, packets: 0, flags: 0 }
  bench.export("acme/1", [attempt, attempt.answer(40)])
  expect bench.settle().is_empty()
}

test "each direction's bytes are listed as its own, whichever end has the lower address" {
  (client, server) = each(("10.0.0.1", "10.0.0.2"), ("10.0.0.2", "10.0.0.1"))
  var bench = Bench {}
  request = bench.request("{client}:50000", "{server}:443")
  bench.export_both("acme/1", request)
  _ = bench.settle()
  bench.pass(5h)
  bench.export_both("acme/2", request)
  expect bench.settle() == ["acme:{client} > acme:{server} tcp/443 x1 1000/9000"]
}

test "an unanswered burst between a forgotten one and a remembered one doesn't hide the first" {
  var bench = Bench {}
  first = bench.request()
  bench.export_both("acme/1", first)
  for _ in 0..2 { bench.pass(5m) }
  bench.export("acme/1", [bench.request()])
  for _ in 0..6 { bench.pass(5m) }
  bench.export_both("acme/1", bench.request())
  for _ in 0..9 { bench.pass(5m) }
  expect bench.state.conversations.size() == 1

  whole = Sent { ..first, length: 40m + 1s, bytes: 3000 }
  bench.export("acme/2", [whole, whole.answer(18_000)])
  expect bench.settle() == ["acme:10.0.0.1 > acme:10.0.0.2 tcp/443 x2 2000/18000"]
}

test "a minute of silence ends a conversation, and less doesn't" {
  (silence, count) = each((1m, 1), (1m + 1s, 2))
  var bench = Bench {}
  late = bench.request()
  early = Sent { ..late, start: late.start - silence - late.length }
  for request in each([early, late], [late, early]) { bench.export_both("acme/1", request) }
  expect bench.settle() == ["acme:10.0.0.1 > acme:10.0.0.2 tcp/443 x{count} 2000/18000"]
}

test "a late copy adds nothing, though its router's times are a little later" {
  var bench = Bench {}
  request = bench.request()
  bench.export_both("acme/1", request)
  _ = bench.settle()
  bench.pass(5h)
  bench.export_both("acme/2", Sent { ..request, start: request.start + each(3s, 1m) })
  expect bench.settle() == one_request
}

test "a conversation that never ends is still listed" {
  var bench = Bench {}
  for _ in 0..11 {
    bench.export_both("acme/1", bench.request())
    bench.pass(1m)
  }

  expect bench.state.dependencies.size() == 1
}

test "a dependency keeps its surest basis" {
  var bench = Bench {}
  for flags in [packets.ack, packets.syn | packets.ack, packets.ack] {
    bench.export_both("acme/1", Sent { ..bench.request(), flags })
    _ = bench.settle()
  }

  expect bench.state.dependencies.all().values().map(known => known.basis) == [:handshake]
}

test "the later fragments of large datagrams aren't a service of their own" {
  var bench = Bench {}
  query = Sent { ..bench.request(to: "10.0.0.2:88"), protocol: 17 }
  bench.export_both("acme/1", query)
  bench.export_both("acme/1", Sent { ..query, from: "10.0.0.1:0", to: "10.0.0.2:0" })
  expect bench.settle() == ["acme:10.0.0.1 > acme:10.0.0.2 udp/88 x1 1000/9000"]
}

// Does all that the collector does when memory stays short.
fn Bench.free_memory(edit self) {
  for _ in 0..4 {
    advance_conversations(edit @state, @companies, timing, @now, through: @now + 2h)
  }
}

test "a conversation still waits for its other direction when memory is short" {
  var bench = Bench {}
  request = bench.request()
  bench.export("acme/1", [request])
  bench.pass(2s)
  bench.export("acme/2", [request.answer()])
  bench.pass(5m - 2s)
  bench.free_memory()
  expect bench.settle() == one_request
}

// What happens in one half minute.
data Turn { has_request: Bool, has_answer: Bool, is_memory_short: Bool }

test "short memory never loses a dependency whose records come within the wait" (
  turns: [Turn; 10],
) {
  var bench = Bench {}
  request = bench.request()
  for round in 0..2 {
    for router, turn in turns {
      if round == 0 and turn.has_request { bench.export("acme/{router}", [request]) }
      if round == 0 and turn.has_answer { bench.export("acme/{router}", [request.answer()]) }
      if turn.is_memory_short { bench.free_memory() }
      bench.pass(30s)
    }
  }

  is_answered = turns.any(turn => turn.has_request) and turns.any(turn => turn.has_answer)
  expect bench.settle() == if is_answered { one_request } else { [] }
}

// 10.0.0.1 reaches 100 outside hosts, which leaves no room for more.
fn Bench.fill(edit self) {
  for host in 1..=100 { @export_both("acme/1", @request(to: "30.0.0.{host}:443")) }
  _ = @settle()
}

test "in a shared row, a new host's bytes count and a forgotten conversation's copy doesn't" {
  var bench = Bench {}
  bench.fill()
  (first, second) = (bench.request(to: "30.0.1.1:443"), bench.request(to: "30.0.1.2:443"))
  bench.export_both("acme/1", first)
  _ = bench.settle()
  bench.pass(5h)
  for request in [first, second] { bench.export_both("acme/2", request) }
  expect bench.settle()[100..] == ["acme:10.0.0.1 > acme:outside tcp/443 x2 2000/18000"]
}

test "the first outside hosts are those that were reached first, though they're reported together" {
  var bench = Bench {}
  for n in 0..=100 {
    request = bench.request(to: "30.0.0.{101 - n}:443")
    bench.export_both("acme/1", Sent { ..request, start: request.start + n * 1ms })
  }

  rows = bench.settle()
  expect rows.size == 101 and rows[0].starts_with("acme:10.0.0.1 > acme:30.0.0.2 ")
}

test "an outside host shares the row of the company that saw it" {
  var bench = Bench {}
  for host in 1..=101 {
    for router in ["acme/1", "bolt/1"] {
      bench.export_both(router, bench.request("100.64.1.9:50000", "30.0.0.{host}:443"))
    }
  }

  expect bench.settle_held().filter(row => row.contains("outside")) == [
    "acme:100.64.1.9 > acme:outside tcp/443 x1 1000/9000",
    "acme:100.64.1.9 > bolt:outside tcp/443 x101 101000/909000",
  ]
}

test "saved rows of outside hosts stay in use, however many there are" {
  var bench = Bench {}
  bench.companies.all[0].networks += networks("30.0.0.0/8")
  bench.fill()
  traffic = [bench.request(to: "30.0.1.1:443"), bench.request("30.0.2.1:50000", "30.0.2.2:443")]
  for request in traffic { bench.export_both("acme/1", request) }
  _ = bench.settle()

  bench.companies = two_companies()
  for request in traffic[..] + [bench.request(to: "30.0.3.1:443")] {
    bench.export_both("acme/1", Sent { ..request, start: bench.now - 9s })
  }

  expect bench.settle()[100..] == [
    "acme:10.0.0.1 > acme:30.0.1.1 tcp/443 x2 2000/18000",
    "acme:30.0.2.1 > acme:30.0.2.2 tcp/443 x2 2000/18000",
    "acme:10.0.0.1 > acme:outside tcp/443 x1 1000/9000",
  ]
}

test "a router without flags doesn't make an answer of a refusal that another shows" {
  var bench = Bench {}
  attempt = Sent {
    ..bench.request(to: "10.0.0.2:5432"),
    bytes: 560,
    packets: 1,
    flags: packets.syn,
  }

  refusal = Sent { ..attempt.answer(40), flags: packets.rst | packets.ack }
  for has_flags in each([true, false], [false, true]) {
    flows =
      [attempt, refusal].map(flow => Sent { ..flow, flags: if has_flags { flow.flags } else { 0 } })
    bench.export(if has_flags { "acme/1" } else { "acme/2" }, flows)
    bench.pass(4m)
  }

  expect bench.settle().is_empty()

  backup = Sent {
    ..bench.request("10.0.0.1:50001", "10.0.0.2:873"),
    bytes: 1_500_000,
    packets: 1000,
    flags: 0,
  }

  bench.export("acme/2", [backup, Sent { ..backup.answer(20_000), packets: 500 }])
  expect bench.settle() == ["acme:10.0.0.1 > acme:10.0.0.2 tcp/873 x1 1500000/20000"]
}

// What one end sent, which a router reports as one packet.
table Packet    | flags: u8 | bytes: u32 {
  syn           | 0x02      | 60
  syn_with_data | 0x02      | 560
  reset         | 0x04      | 40
  refusal       | 0x14      | 40
  wordy_refusal | 0x14      | 560
  data          | 0x18      | 560
}

// One half minute, in which a router reports a packet.
data Report { is_from_client: Bool, packet: Packet, has_flags: Bool, is_memory_short: Bool }

fn is_listed(reports: [Report]) -> Bool {
  var bench = Bench {}
  request = bench.request()
  for round in 0..2 {
    for router in 0..10 {
      report = reports.get(router)
      if round == 0 and report is some(given) {
        bench.export("acme/{router}", [
          Sent {
            ..(if given.is_from_client { request } else { request.answer() }),
            bytes: given.packet.bytes,
            packets: 1,
            flags: if given.has_flags { given.packet.flags } else { 0 },
          },
        ])
      }

      bench.pass(30s)
      if report?.is_memory_short == true { bench.free_memory() }
    }
  }

  not bench.settle().is_empty()
}

type Reports = List<Report> where it.size <= 8

test "whatever comes without flags within the wait, a refusal with flags decides" (
  others: Reports,
  has_data: Bool,
  is_from_client: Bool,
  seed: u64,
) {
  attempt = Report {
    is_from_client,
    packet: if has_data { :syn_with_data } else { :syn },
    has_flags: true,
    is_memory_short: false,
  }

  refusal = Report { ..attempt, is_from_client: not is_from_client, packet: :refusal }
  var reports = others + [attempt, refusal], rng = random.new(seed)
  rng.shuffle(edit reports)
  if not others.any(each => each.has_flags and each.packet is :data) {
    expect not is_listed(reports)
  } else {
    // The flags show more than that, so the refusal takes nothing away.
    expect is_listed(reports) == is_listed(others)
  }

  // With no flags at all, it takes both ends, and data from one.
  flagless = others.map(each => Report { ..each, has_flags: false })
  expect is_listed(flagless)
    == (others.any(each => each.is_from_client)
      and others.any(each => not each.is_from_client)
      and others.any(each => each.packet.bytes > 100))
}

test "a conversation that never ends knows its last hour's records again, and stays small" {
  var bench = Bench {}, sent = List<Sent>()
  for minute in 0..180 {
    sent.push(bench.request())
    bench.export_both("acme/1", sent[minute])
    if minute >= 59 { bench.export_both("acme/1", sent[minute - 59]) }
    bench.pass(1m)
  }

  expect bench.settle() == ["acme:10.0.0.1 > acme:10.0.0.2 tcp/443 x1 180000/1620000"]
  expect bench.state.conversations.all().values()[0].receipts.size == 128
  bench.pass(2h)
  expect bench.state.fingerprints.size() == 0
}

test "a repeated record's flags still count" {
  var bench = Bench {}
  request = bench.request()
  bench.export("acme/1", [Sent { ..request, flags: packets.syn }, request, request.answer()])
  expect bench.settle() == one_request
}
