// Makes up what really happened, lets routers report it in their own ways, and checks that the map
// comes out as the truth. The truth is worked out here from the plan alone.
import random
import ./bench { Bench }
import ./dependency { client_of, server_of, service_of }
import ./packets { Sent, ack, flow_values, reverse_values, rst, syn, translated_values }

type HostNumber = Int where 1 <= it <= 2
type Pieces = u32 where 1 <= it <= 3
type Side = acme | bolt
type Outcome = answered | refused | silence | udp_answered | udp_silence
type Format = netflow5 | netflow9 | ipfix | two_way

// The last is above the clients' port, so only a handshake shows that it's the service.
table Port | number: Int {
  ssh      | 22
  https    | 443
  postgres | 5432
  high     | 61_000
}

// How a router on the way reports it, and how far its clock is out, in hours. Some give all of a
// connection's flags so far in each piece.
data Watcher {
  format: Format,
  pieces: Pieces,
  keeps_flags: Bool,
  clock_error: i8,
  is_repeated: Bool,
}

// What the translators report. The companies are joined by one gateway, or each has its own.
type Log = sessions | bindings | flows
data Network { log: Log, has_gateway: Bool }

// Which of the two events of a session or a binding arrive.
type Events = both | start | end

// The first watcher is on the client's side, and the others take turns along the way. Within one
// company, it may go through a load balancer.
data Plan {
  client: (Side, HostNumber),
  server: (Side, HostNumber),
  port: Port,
  is_balanced: Bool,
  outcome: Outcome,
  events: Events,
  first: Watcher,
  others: List<Watcher>,
} where others.size <= 3

fn Plan.is_udp(self) -> Bool { @outcome is :udp_answered | :udp_silence }

// UDP has no handshake, and these two-way records don't say which end began.
fn Plan.server_port(self) -> Int {
  if @port is :high and (@is_udp() or @first.format is :two_way) { 8080 } else { @port.number }
}

// When it arrives is up to the test, so it's written out only then.
data Report { router: Text, watcher: Watcher, record: Reported, is_copy: Bool = false }

// A flow has its answer if the record is two-way, and its translation if it's a translator's.
type Reported =
  | flow(Sent, answer: Sent?, translated: Sent?)
  | event(u8, time: Moment, before: Sent, after: Sent)

// How a request looks on each leg of its way, and the translator between each leg and the next.
data Route { legs: List<(Side, Sent)>, translators: List<Text> }

// All clients use the same port, and the same address and port in a pool. All servers are published
// on one port.
fn route_of(network: Network, plan: Plan, start: Moment) -> Route {
  ((from, client), (to, server)) = (plan.client, plan.server)
  direct = Sent {
    from: "10.0.0.{client}:50000",
    to: "10.0.1.{server}:{plan.server_port()}",
    start,
    length: 30s,
    bytes: 600,
    protocol: if plan.is_udp() { 17 } else { 6 },
  }

  if from == to and not plan.is_balanced {
    return Route { legs: [(from, direct)], translators: [] }
  }

  (pool, published) = if from == to {
    ("10.0.5.9:40000", "10.0.5.{server}:443")
  } else {
    ("100.64.{Int(from) + 1}.9:40000", "100.64.{Int(to) + 1}.{server}:443")
  }

  near = (from, Sent { ..direct, to: published })
  far = (to, Sent { ..direct, from: pool })
  if from == to {
    return Route { legs: [near, far], translators: ["{from.name}/9"] }
  }

  if network.has_gateway {
    return Route { legs: [near, far], translators: ["gateway/1"] }
  }

  Route {
    legs: [near, (to, Sent { ..direct, from: pool, to: published }), far],
    translators: ["{from.name}/8", "{to.name}/8"],
  }
}

// Cuts a conversation into pieces, each a request and any answer.
fn pieces_of(request: Sent, outcome: Outcome, watcher: Watcher) -> List<(Sent, Sent?)> {
  count = watcher.pieces
  length = request.length / Int(count)
  List.filled_by(Int(count), index => {
    flags = if index == 0 or watcher.keeps_flags { syn | ack } else { ack }
    start = request.start + length * index
    piece = Sent { ..request, start, length, bytes: request.bytes / count, flags }
    attempt = Sent { ..piece, flags: syn }
    match outcome {
      :answered | :udp_answered => (piece, some(piece.answer(6000 / count)))
      :refused => (attempt, some(Sent { ..piece.answer(120), flags: rst | ack }))
      :silence | :udp_silence => (attempt, none)
    }
  })
}

// `after` is what the request became, if the watcher is a translator that says so.
fn flows_of(request: Sent, after: Sent?, outcome: Outcome, watcher: Watcher) -> List<Reported> {
  var found = List<Reported>()
  for (piece, answer) in pieces_of(request, outcome, watcher) {
    is_two_way = watcher.format is :two_way
    found.push(:flow(piece, if is_two_way { answer } else { none }, after))
    if is_two_way { continue }
    reply = answer else continue
    found.push(match after {
      some(far) => :flow(Sent { ..reply, from: far.to, to: far.from }, none, reply)
      none => :flow(reply, none, none)
    })
  }

  found
}

fn translations_of(log: Log, plan: Plan, before: Sent, after: Sent) -> List<Reported> {
  if log is :flows { return flows_of(before, after, plan.outcome, plan.first) }

  // A binding is of a source, so the server's is that of its answers.
  (opened, closed, changes): (u8, u8, List<(Sent, Sent)>) = if log is :sessions {
    (packets.session_opened, packets.session_closed, [(before, after)])
  } else {
    (
      packets.binding_opened,
      packets.binding_closed,
      [(before, after), (after.answer(), before.answer())],
    )
  }

  var found = List<Reported>()
  for (real, shown) in changes {
    if plan.events is not :end { found.push(:event(opened, before.start, real, shown)) }
    if plan.events is not :start { found.push(:event(closed, before.start + 31s, real, shown)) }
  }

  found
}

fn reports_of(network: Network, plan: Plan, start: Moment) -> List<Report> {
  Route { legs, translators } = route_of(network, plan, start)
  var reports = List<Report>()
  for index, router in translators {
    for record in translations_of(network.log, plan, legs[index].1, legs[index + 1].1) {
      reports.push(Report { router, watcher: plan.first, record })
    }
  }

  for index, watcher in [plan.first] + plan.others {
    (side, request) = legs[index % legs.size]
    for record in flows_of(request, none, plan.outcome, watcher) {
      reports.push(Report { router: "{side.name}/{index}", watcher, record, is_copy: index > 0 })
    }
  }

  reports
}

fn Report.datagram(self, true_time: Moment) -> List<u8> {
  error = Int(@watcher.clock_error) * 1h
  now = true_time + error
  match @record {
    :event(event, time, before, after) =>
      packets.ipfix(now, [packets.nat_event(event, time + error, before, after)])
    :flow(flow, answer, translated) => {
      shifted = Sent { ..flow, start: flow.start + error }
      var values = flow_values(shifted)
      if answer is some(reply) { values += reverse_values(reply) }
      if translated is some(after) { values += translated_values(after.from, after.to) }
      match (@watcher.format, translated) {
        (:netflow5, none) => packets.netflow5(now, [shifted])
        (:netflow9, none) => packets.netflow9(now, shifted)
        else => packets.ipfix(now, [values])
      }
    }
  }
}

type Loss = Int where 0 <= it <= 2  // How many records in four are lost.

type Hours = Int where 0 <= it <= 960  // NetFlow's uptimes wrap soon after.

// Plays the plans two minutes apart. After the delay, their reports arrive in any order, over four
// minutes.
fn play(
  network: Network,
  plans: [Plan],
  delay: Hours,
  seed: u64,
  loss: Loss,
  can_lose: fn(Report) -> Bool,
) -> Bench {
  var bench = Bench {}, reports = List<Report>(), rng = random.new(seed)
  for plan in plans {
    reports.append(reports_of(network, plan, bench.now))
    bench.pass(2m)
  }

  bench.pass(delay * 1h)
  rng.shuffle(edit reports)
  for index, report in reports {
    if rng.below(4) >= loss or not can_lose(report) {
      for _ in 0..if report.watcher.is_repeated { 2 } else { 1 } {
        bench.receive(report.router, report.datagram(bench.now))
      }
    }

    bench.pass(4m * (index + 1) / reports.size - 4m * index / reports.size)
  }

  _ = bench.settle_held()
  bench
}

// How many answered conversations each dependency had.
fn truth(plans: [Plan]) -> Map<Text, Int> {
  var counts = Map<Text, Int>()
  for plan in plans {
    if plan.outcome is not :answered | :udp_answered { continue }
    client = "{plan.client.0.name}:10.0.0.{plan.client.1}"
    server = "{plan.server.0.name}:10.0.1.{plan.server.1}"
    protocol = if plan.is_udp() { "udp" } else { "tcp" }
    counts.increment("{client} > {server} {protocol}/{plan.server_port()}")
  }

  counts
}

type Plans = List<Plan> where it.size <= 8

// The translators all report the same events, and the first watcher loses nothing.
test "the map is what really happened, however it's reported" (
  network: Network,
  events: Events,
  plans: Plans,
  delay: Hours,
  loss: Loss,
  seed: u64,
) {
  alike = plans.map(plan => Plan { ..plan, events })
  bench = play(network, alike, delay, seed, loss, report => report.is_copy)
  expect bench.map().sorted()
    == truth(plans).map((link, n) => "{link} x{n} {600 * n}/{6000 * n}").sorted()
}

// Any flow record may be lost, and either of a session's two events.
test "lost records never make up a dependency between machines, or add to its bytes" (
  network: Network,
  given: Plans,
  delay: Hours,
  loss: Loss,
  seed: u64,
) {
  // Nothing shows that a high port is the service once its handshake is lost.
  plans =
    given.map(plan => Plan { ..plan, port: if plan.port is :high { :ssh } else { plan.port } })
  bench = play(network, plans, delay, seed, loss, report => report.record is :flow(..))
  counts = truth(plans)
  for (id, known) in bench.state.dependencies.all().to_list() {
    (client, service, server) = (client_of(id), service_of(id), server_of(id))

    // A translation that was in a lost flow record leaves a pool's or a published address.
    are_real = "{client}".contains(":10.0.0.") and "{server}".contains(":10.0.1.")
    if network.log is :flows and not are_real { continue }
    n = counts.get("{client} > {server} {service}") else 0
    expect n > 0 and known.bytes_to_server <= 600 * n and known.bytes_from_server <= 6000 * n
  }
}

// A router reports its next few bursts of one connection as one record, after a delay. Its record
// of the answers may be lost.
type Few = Int where 1 <= it <= 4
type Steps = Int where 2 <= it <= 16  // of five minutes, and a flow takes two to show
data LateReport { router: HostNumber, bursts: Few, delay: Steps, has_answers: Bool }
type LateReports = List<LateReport> where it.size <= 12

test "however late the copies come, no more bytes are counted than were sent" (
  reports: LateReports,
) {
  var bench = Bench {}, reported = [0, 0, 0], least = 0
  first = Sent { ..bench.request(), start: bench.now - 400h }
  for report in reports {
    // A burst of 1,000 bytes each way is sent every ten minutes.
    flow = Sent {
      ..first,
      start: first.start + reported[report.router] * 10m,
      length: (report.bursts - 1) * 10m,
      bytes: u32(report.bursts * 1000),
    }

    answers: List<Sent> = if report.has_answers { [flow.answer(flow.bytes)] } else { [] }
    bench.export("acme/{report.router}", [flow] + answers)
    reported[report.router] += report.bursts
    if report.has_answers { least = 1000 }
    for _ in 0..report.delay { bench.pass(5m) }

    sent = 1000 * max(reported[1], reported[2])
    known = bench.state.dependencies.all().values()
    expect least <= known.sum(each => each.bytes_to_server) <= sent
    expect least <= known.sum(each => each.bytes_from_server) <= sent
  }
}

// Which of a crossing's four forms the gateway reports: the request and the answer, each before or
// after its translation.
type Forms = before | after | both
data AtGateway { plan: Plan, request: Forms, answer: Forms, has_session: Bool }
type Crossings = List<AtGateway> where it.size <= 6

// Nobody else sees these, and its flow records don't say how they were translated.
test "what only the gateway sees is in the map if it logged the session, and not otherwise" (
  crossings: Crossings,
  events: Events,
  seed: u64,
) {
  var bench = Bench {}, reports = List<Report>(), logged = List<Plan>(), rng = random.new(seed)
  for index, crossing in crossings {
    other_side: Side = if crossing.plan.client.0 is :acme { :bolt } else { :acme }
    watcher = crossing.plan.first
    port: Port = if crossing.plan.port is :high { :ssh } else { crossing.plan.port }
    plan = Plan { ..crossing.plan, server: (other_side, crossing.plan.server.1), events, port }
    legs = route_of(Network { log: :sessions, has_gateway: true }, plan, bench.now).legs

    // A port with no session isn't one that another connection's session may still hold.
    (before, after) = if crossing.has_session {
      (legs[0].1, legs[1].1)
    } else {
      (Sent { ..legs[0].1, from: "10.0.0.1:{index + 1}" }, Sent { ..legs[1].1, to: "10.0.1.1:1" })
    }

    var records = List<Reported>()
    if crossing.has_session {
      logged.push(plan)
      records = translations_of(:sessions, plan, before, after)
    }

    for (leg, left_out) in [(before, Forms.after), (after, Forms.before)] {
      for (piece, answer) in pieces_of(leg, plan.outcome, watcher) {
        if crossing.request != left_out { records.push(:flow(piece, none, none)) }
        if crossing.answer != left_out and answer is some(reply) {
          records.push(:flow(reply, none, none))
        }
      }
    }

    reports.append(records.map(record => Report { router: "gateway/1", watcher, record }))
    bench.pass(2m)
  }

  rng.shuffle(edit reports)
  for report in reports {
    bench.receive(report.router, report.datagram(bench.now))
    bench.pass(4m / reports.size)
  }

  expect bench.settle_held().sorted()
    == truth(logged).map((link, n) => "{link} x{n} {600 * n}/{6000 * n}").sorted()
}

// Two of these are the same record if they differ only in their flags, and in when they're sent.
type Bit = u32 where it <= 1
type Millis = Int where 0 <= it <= 999
data Variant { start: Bit, length: Bit, packets: Bit, bytes: Bit }
data Sending { variant: Variant, has_fin: Bool, minutes: Few, millis: Millis }
type Sendings = List<Sending> where 1 <= it.size <= 10

test "one place's bytes are those of its different records, however often each is sent" (
  sendings: Sendings,
  watcher: Watcher,
) {
  var bench = Bench {}
  request = bench.request()
  bench.export("acme/2", [request.answer()])
  for sending in sendings {
    variant = sending.variant
    flow = Sent {
      ..request,
      start: request.start + Int(variant.start) * 1s,
      length: 1s + Int(variant.length) * 1ms,
      packets: 5 + variant.packets,
      bytes: 1000 + variant.bytes,
      flags: if sending.has_fin { request.flags } else { syn | ack },
    }

    bench.pass(sending.minutes * 1m + sending.millis * 1ms)
    bench.receive(
      "acme/1",
      Report { router: "", watcher, record: :flow(flow, none, none) }.datagram(bench.now),
    )
  }

  sent = Set.of(sendings.map(each => each.variant)).keys().sum(each => 1000 + Int(each.bytes))
  expect bench.settle() == ["acme:10.0.0.1 > acme:10.0.0.2 tcp/443 x1 {sent}/9000"]
}
