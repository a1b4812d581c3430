// The collector without its sockets and its disk, on a clock that the test moves.
import ./companies { Companies }
import ./dependency { Dependency, client_of, server_of, service_of }
import ./intake { Datagram }
import ./packets { Sent, nat_event, session_closed }
import ./routers
import ./samples { noon, two_companies }
import ./settling { Timing }
import ./state { State }

pub const timing = Timing { wait: 5m, remember: 1h }

pub data Bench {
  state: State = State {},
  now: Moment = noon,
  companies: Companies = two_companies(),
}

// `router` is like "acme/1", or "gateway/1".
pub fn Bench.receive(edit self, router: Str, bytes: [u8]) {
  (feed, some(number)) = router.cut('/') else panic("a typo")
  intake.accept(edit @state, @companies, timing, Datagram {
    company: if feed == "gateway" { none } else { feed },
    sender: packets.endpoint("10.255.0.{number}:9000"),
    arrived: @now,
    bytes,
  })
}

pub fn Bench.export(edit self, router: Str, flows: [Sent]) {
  @receive(router, packets.netflow5(@now, flows))
}

pub fn Bench.export_both(edit self, router: Str, request: Sent) {
  @export(router, [request, request.answer()])
}

// A request that ended a few seconds ago.
pub fn Bench.request(self, from: Str = "10.0.0.1:50000", to: Str = "10.0.0.2:443") -> Sent {
  Sent { from, to, start: @now - 9s }
}

pub type HostNumber = Int where 1 <= it <= 3

// A connection through a load balancer, whose record of it may be lost.
pub data Balanced { client: HostNumber, server: HostNumber, is_logged: Bool }

pub fn Bench.balance(edit self, port: Int, connection: Balanced) {
  asked = @request("10.0.0.{connection.client}:{port}", "10.0.5.5:443")
  served = @request("10.0.5.6:{port}", "10.0.1.{connection.server}:443")
  for leg in [asked, served] { @export_both("acme/1", leg) }
  if connection.is_logged {
    @receive("acme/9", packets.ipfix(@now, [nat_event(session_closed, asked.start, asked, served)]))
  }
}

pub fn Bench.pass(edit self, time: Duration) {
  @now += time
  while settling.has_flows_due(@state, timing, @now) {
    settling.join_flows(edit @state, @companies, timing, @now)
  }

  while settling.has_conversations_due(@state, @now, through: @now) {
    settling.advance_conversations(edit @state, @companies, timing, @now, through: @now)
  }

  while settling.has_leftovers(@state, timing, @now) {
    settling.remove_leftovers(edit @state, timing, @now)
  }
}

// Waits until all that has arrived is in the map, and returns the map. A flow waits once for its
// translation and once for its other direction, and the test fails if any takes longer.
pub fn Bench.settle(edit self) -> List<Text> { @settle_within(2 * timing.wait) }

// The same, where flows may also be held back for a late translation, as an alias's are.
pub fn Bench.settle_held(edit self) -> List<Text> {
  @settle_within(timing.remember / 2 + 2 * timing.wait)
}

fn Bench.settle_within(edit self, time: Duration) -> List<Text> {
  for _ in 0..time / timing.wait { @pass(timing.wait) }
  expect @state.inbox.size() == 0
  expect @state.conversations.all().values().all(each => each.phase is :resting)
  @map()
}

// A line for each dependency, like "acme:10.0.0.1 > acme:10.0.0.2 tcp/443 x1 1000/9000".
pub fn Bench.map(self) -> List<Text> {
  @state.dependencies.all().to_list().map(((id, known)) => {
    "{client_of(id)} > {server_of(id)} {service_of(id)} x{known.conversations}"
      + " {known.bytes_to_server}/{known.bytes_from_server}"
  })
}

pub fn Bench.count_of(self, router: Str, counter: routers.Counter) -> Int {
  @state.routers.get(router.replace("/", ":10.255.0."))?.counts.get(counter) else 0
}

// For a test that puts rows straight into the map.
pub fn any_dependency() -> Dependency {
  var bench = Bench {}
  bench.export_both("acme/1", bench.request())
  _ = bench.settle()
  bench.state.dependencies.all().values()[0]
}
