// Makes up sessions that are all logged in time, and checks that their traffic is listed under its
// real machines, with its bytes counted once.
import random
import ./bench { Bench }
import ./packets { Sent, nat_event, session_closed, session_opened, translated_flow }

type Sessions = Int where 1 <= it <= 128  // Each has two of a port's 256 records.

// For each translator on the way, whether it gives every session a new port.
type Way = List<Bool> where 1 <= it.size <= 3

test "a record that spans many sessions is listed, unless they lead to different machines" (
  given: Sessions,
  way: Way,
  seed: u64,
) {
  sessions = each(given, 128)
  has_two_servers = each(false, sessions > 1)
  var bench = Bench {}, rng = random.new(seed)
  odd_one = if rng.below(2) == 0 { sessions - 1 } else { rng.below(sessions) }
  polls = Sent {
    ..bench.request(),
    start: bench.now - sessions * 45s,
    length: (sessions - 1) * 45s,
  }

  for index in 0..sessions {
    var before = Sent { ..polls, start: polls.start + index * 45s }
    host = if has_two_servers and index == odd_one { 2 } else { 1 }
    for hop, has_new_ports in way {
      after = Sent {
        ..before,
        from: "10.0.5.{hop}:{40_000 + if has_new_ports { index } else { 0 }}",
        to: if hop + 1 < way.size { "10.0.6.{hop}:443" } else { "10.0.1.{host}:443" },
      }

      bench.log_whole_session("acme/{hop + 7}", before, after)
      before = after
    }
  }

  bench.export_both("acme/1", polls)
  if has_two_servers {
    expect bench.settle_held().is_empty() and bench.count_of("acme/1", :ambiguous) == 2
  } else {
    expect bench.settle_held() == ["acme:10.0.0.1 > acme:10.0.1.1 tcp/443 x1 1000/9000"]
  }
}

type Millis = Int where 0 <= it <= 999
type Lag = Int where 0 <= it <= 4000

// One machine's turn with a port, which is a minute with a conversation or else under a second. Its
// end is stamped `lag` milliseconds late.
data Turn { gap: Millis, length: Millis, is_used: Bool, lag: Lag }
type Turns = List<Turn> where 2 <= it.size <= 4

// The log may begin or end in the middle of a session.
test "however a handover is stamped, each holder of a port gets its own traffic, once" (
  turns: Turns,
  clock_error: i8,
  has_first_start: Bool,
  has_last_end: Bool,
) {
  var bench = Bench {}, truth = List<Text>()
  for host, turn in turns {
    bench.pass(turn.gap * 1ms)
    is_last = host + 1 == turns.size
    inside = bench.request("10.0.0.{host}:51000", "100.64.1.2:5432")
    outside = bench.request("100.64.2.9:40000", "10.0.0.2:5432")
    for (event, is_logged) in [
      (session_opened, host > 0 or has_first_start),
      (session_closed, not is_last or has_last_end),
    ] {
      now = bench.now + Int(clock_error) * 1h
      stamp = if event == session_closed { now + turn.lag * 1ms } else { now }

      // The header has the wrong time too, so this can't use the bench's clock.
      if is_logged {
        bench.receive("gateway/1", packets.ipfix(now, [nat_event(event, stamp, inside, outside)]))
      }

      if event == session_closed { break }
      bench.pass(turn.length * 1ms)
      if not turn.is_used { continue }

      // The last is idle until the others' records have expired.
      for _ in 0..6 {
        bench.pass(if is_last { 20m } else { 5s })
      }

      bench.export_both("bolt/1", bench.request(inside.from, inside.to))
      bench.export_both("acme/1", bench.request(outside.from, outside.to))
      truth.push("bolt:10.0.0.{host} > acme:10.0.0.2 tcp/5432 x1 1000/9000")
      bench.pass(30s)
    }
  }

  expect bench.settle_held() == truth
}

type Log = sessions | bindings | flows
type Few = Int where 0 <= it <= 2

// Machine 0 is a host, and the others are its guests. Each asks for one of a few ports.
data Caller { machine: Few, port: Few }
type Callers = List<Caller> where it.size <= 6

test "a host and its guests each get their own traffic, however their ports clash" (
  callers: Callers,
  log: Log,
  is_balanced: Bool,
) {
  var bench = Bench {}, taken = Set<Int>(), truth = Map<Text, Int>()
  for index, caller in Set.of(callers).keys() {
    // They connect a minute apart and stay connected, and the host gives each the next free port.
    var port = 800 + caller.port
    inside = Sent {
      from: "10.0.0.{caller.machine}:{port}",
      to: "10.0.5.5:2049",
      start: bench.now - 10m + index * 1m,
      length: 10m - index * 1m,
    }

    while not taken.add(port) { port += 1 }
    outside = Sent { ..inside, from: "10.0.0.0:{port}" }
    match log {
      :sessions => bench.log("acme/9", inside, outside)
      :bindings => bench.log("acme/9", inside, outside, packets.binding_opened)
      :flows => bench.export_records("acme/9", [
        translated_flow(inside, outside),
        translated_flow(outside.answer(), inside.answer()),
      ])
    }

    // A load balancer may send each one to a server of its own.
    server = if is_balanced { "10.0.1.{index}" } else { "10.0.5.5" }
    served = Sent { ..outside, to: "{server}:2049" }
    bench.log("acme/8", outside, served)
    bench.export_both("acme/1", outside)
    bench.export_both("acme/2", served)
    truth.increment("acme:10.0.0.{caller.machine} > acme:{server} tcp/2049")
  }

  expect bench.settle_held().sorted()
    == truth.map((link, n) => "{link} x{n} {1000 * n}/{9000 * n}").sorted()
}

// Which side of the gateway reports the polls, and which of them first.
type Sides = server | server_first | client_first

test "a record that spans one client's sessions from several ports is listed, and counts once" (
  sessions: Sessions,
  sides: Sides,
) {
  var bench = Bench {}
  first = Sent { ..bench.request("100.64.2.9:40000"), start: bench.now - sessions * 45s }
  whole = Sent { ..first, length: (sessions - 1) * 45s + 1s, bytes: u32(sessions * 1000) }
  if sides is not :client_first {
    bench.export("acme/1", [whole, whole.answer(whole.bytes * 9)])
  }

  bench.pass(1m)
  for index in 0..sessions {
    poll = Sent {
      from: "10.0.0.1:{50_000 + index}",
      to: "100.64.1.2:443",
      start: first.start + index * 45s,
    }

    bench.log_whole_session("gateway/1", poll, first)
    if sides is not :server { bench.export_both("bolt/1", poll) }
  }

  bench.pass(1m)
  if sides is :client_first {
    bench.export("acme/1", [whole, whole.answer(whole.bytes * 9)])
  }

  count = if sides is :server { 1 } else { sessions }
  expect bench.settle_held()
    == ["bolt:10.0.0.1 > acme:10.0.0.2 tcp/443 x{count} {sessions * 1000}/{sessions * 9000}"]
}

test "a record whose sessions lead to two services of one machine is ambiguous" {
  var bench = Bench {}
  asked = Sent { ..bench.request(to: "10.0.5.5:443"), start: bench.now - 2m }
  bench.log("acme/9", asked, bench.request(to: "10.0.0.2:443"), at: asked.start - 1m)
  bench.log("acme/9", asked, bench.request(to: "10.0.0.2:22"), session_closed, at: asked.start + 1m)
  bench.export_both("acme/1", asked)
  expect bench.settle_held().is_empty() and bench.count_of("acme/1", :ambiguous) == 2
}
