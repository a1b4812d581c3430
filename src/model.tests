// Makes up what really happened, lets routers report it in their own ways, and checks that the map
// comes out as the truth. The truth is worked out here from the plan alone.
import random
import ./bench { Bench }
import ./packets { Sent, ack, rst, syn }

type HostNumber = Int where 1 <= it <= 2
type Pieces = u32 where 1 <= it <= 3
type Side = acme | bolt
type Outcome = answered | refused | silence | udp_answered | udp_silence

// How a router on the way reports it, and how far its clock is out, in hours.
data Watcher { is_ipfix: Bool, pieces: Pieces, clock_error: i8, is_repeated: Bool }

// The first watcher is on the client's side, and the others take turns.
data Plan {
  client: (Side, HostNumber),
  server: (Side, HostNumber),
  outcome: Outcome,
  first: Watcher,
  others: List<Watcher>,
} where others.size <= 3

// When it arrives is up to the test, so it's written out only then.
data Report { router: Text, watcher: Watcher, records: Records }
type Records = flow(Sent) | session(event: u8, time: Moment, before: Sent, after: Sent)

fn both_directions(request: Sent, outcome: Outcome) -> List<Sent> {
  match outcome {
    :answered => [request, request.answer(6000)]
    :refused => [Sent { ..request, flags: syn }, Sent { ..request.answer(120), flags: rst | ack }]
    :silence => [Sent { ..request, flags: syn }]
    :udp_answered => [request, request.answer(6000)]
    :udp_silence => [request]
  }
}

fn alias(side: Side, host: Int) -> Text { "100.64.{Int(side) + 1}.{host}" }

// Every conversation uses the same ports, and every client the same address in its pool.
fn reports_of(plan: Plan, start: Moment) -> List<Report> {
  ((client_side, client), (server_side, server)) = (plan.client, plan.server)
  protocol: u8 = if plan.outcome is :udp_answered | :udp_silence { 17 } else { 6 }
  direct = Sent {
    from: "10.0.0.{client}:50000",
    to: "10.0.1.{server}:443",
    start,
    length: 30s,
    bytes: 600,
    protocol,
  }

  var legs: List<(Side, Sent)> = [(client_side, direct), (server_side, direct)]
  var reports = List<Report>()
  if client_side != server_side {
    legs[0].1.to = "{alias(server_side, server)}:443"
    legs[1].1.from = "{alias(client_side, 9)}:40000"
    for (event, time) in [(packets.session_opened, start), (packets.session_closed, start + 31s)] {
      reports.push(Report {
        router: "gateway/1",
        watcher: plan.first,
        records: :session(event, time, legs[0].1, legs[1].1),
      })
    }
  }

  for index, watcher in [plan.first] + plan.others {
    (side, request) = legs[index % 2]
    for flow in both_directions(request, plan.outcome) {
      length = flow.length / Int(watcher.pieces)
      for piece in 0..Int(watcher.pieces) {
        part = Sent {
          ..flow,
          start: flow.start + length * piece,
          length,
          bytes: flow.bytes / watcher.pieces,
        }

        reports.push(Report { router: "{side.name}/{index}", watcher, records: :flow(part) })
      }
    }
  }

  reports
}

fn Bench.deliver(edit self, report: Report) {
  error = Int(report.watcher.clock_error) * 1h
  now = @now + error
  bytes = match report.records {
    :session(event, time, before, after) =>
      packets.ipfix(now, [packets.nat_event(event, time + error, before, after)])
    :flow(flow) => {
      shifted = Sent { ..flow, start: flow.start + error }
      if report.watcher.is_ipfix {
        packets.ipfix(now, [packets.flow_values(shifted)])
      } else {
        packets.netflow5(now, [shifted])
      }
    }
  }

  @receive(report.router, bytes)
  if report.watcher.is_repeated { @receive(report.router, bytes) }
}

fn truth(plans: [Plan]) -> List<Text> {
  var counts = Map<Text, Int>()
  for plan in plans {
    service = match plan.outcome {
      :answered => "tcp/443"
      :udp_answered => "udp/443"
      :refused | :silence | :udp_silence => continue
    }

    counts.increment(
      "{plan.client.0.name}:10.0.0.{plan.client.1} > {plan.server.0.name}:10.0.1.{plan.server.1} {service}"
    )
  }

  counts.map((link, n) => "{link} x{n} {600 * n}/{6000 * n}").sorted()
}

type Plans = List<Plan> where it.size <= 8

test "the map is what really happened, however it's reported" (plans: Plans, seed: u64) {
  var bench = Bench {}, reports = List<Report>(), rng = random.new(seed)
  for plan in plans {
    reports.append(reports_of(plan, bench.now))
    bench.pass(2m)
  }

  // They arrive in any order, over four minutes.
  rng.shuffle(edit reports)
  for index, report in reports {
    bench.deliver(report)
    bench.pass(4m * (index + 1) / reports.size - 4m * index / reports.size)
  }

  for _ in 0..2 { _ = bench.settle() }
  expect bench.settle().sorted() == truth(plans)
}

// A router reports its next few bursts of one connection as one record, after a delay. Its record
// of the answers may be lost.
type Few = Int where 1 <= it <= 4
type Steps = Int where 2 <= it <= 16  // of five minutes, and a flow takes two to show
data LateReport { router: HostNumber, bursts: Few, delay: Steps, has_answers: Bool }
type LateReports = List<LateReport> where it.size <= 12

test "however late the copies come, no more bytes are counted than were sent" (
  reports: LateReports,
) {
  var bench = Bench {}, reported = [0, 0, 0], least = 0
  first = Sent { ..bench.request(), start: bench.now - 400h }
  for report in reports {
    // A burst of 1,000 bytes each way is sent every ten minutes.
    flow = Sent {
      ..first,
      start: first.start + reported[report.router] * 10m,
      length: (report.bursts - 1) * 10m,
      bytes: u32(report.bursts * 1000),
    }

    answers: List<Sent> = if report.has_answers { [flow.answer(flow.bytes)] } else { [] }
    bench.export("acme/{report.router}", [flow] + answers)
    reported[report.router] += report.bursts
    if report.has_answers { least = 1000 }
    for _ in 0..report.delay { bench.pass(5m) }

    sent = 1000 * max(reported[1], reported[2])
    known = bench.state.dependencies.all().values()
    expect least <= known.sum(each => each.bytes_to_server) <= sent
    expect least <= known.sum(each => each.bytes_from_server) <= sent
  }
}
