// The collector without its sockets and its disk, on a clock that the test moves.
import ./companies { Companies }
import ./config { Config }
import ./dependency { Dependency, client_of, server_of, service_of }
import ./groups { Shared }
import ./intake { Datagram }
import ./packets { Sent, Value, nat_event, session_closed, session_opened }
import ./routers
import ./samples { noon, two_companies }
import ./settling { Timing }
import ./state { State }

pub const timing = Timing { wait: 5m, remember: 1h }

pub data Bench {
  state: State = State {},
  now: Moment = noon,
  companies: Companies = two_companies(),
}

pub fn Bench.config(self, shared: List<Shared> = []) -> Config {
  Config { feeds: [], companies: @companies, shared, timing }
}

// `router` is like "acme/1", or "gateway/1".
pub fn Bench.receive(edit self, router: Str, bytes: [u8]) {
  (feed, some(number)) = router.cut('/') else panic("a typo")
  intake.accept(edit @state, @companies, timing, Datagram {
    company: if feed == "gateway" { none } else { feed },
    sender: packets.endpoint("10.255.0.{number}:9000"),
    arrived: @now,
    bytes,
  })
}

// Sends the flows as NetFlow 5.
pub fn Bench.export(edit self, router: Str, flows: [Sent]) {
  @receive(router, packets.netflow5(@now, flows))
}

pub fn Bench.export_both(edit self, router: Str, request: Sent) {
  @export(router, [request, request.answer()])
}

// Sends the records as IPFIX.
pub fn Bench.export_records(edit self, router: Str, records: [List<Value>]) {
  @receive(router, packets.ipfix(@now, records))
}

// A translator logs one event of turning `before` into `after`. It's stamped `at`, or else at the
// start of `before`.
pub fn Bench.log(
  edit self,
  router: Str,
  before: Sent,
  after: Sent,
  event: u8 = session_opened,
  at: Moment? = none,
) {
  @export_records(router, [nat_event(event, at else before.start, before, after)])
}

// It logs a session's start, and its end 30 s later.
pub fn Bench.log_whole_session(edit self, router: Str, before: Sent, after: Sent) {
  @log(router, before, after)
  @log(router, before, after, session_closed, at: before.start + 30s)
}

// A request that ended a few seconds ago.
pub fn Bench.request(self, from: Str = "10.0.0.1:50000", to: Str = "10.0.0.2:443") -> Sent {
  Sent { from, to, start: @now - 9s }
}

pub type HostNumber = Int where 1 <= it <= 3

// A connection through a load balancer, whose record of it may be lost.
pub data Balanced { client: HostNumber, server: HostNumber, is_logged: Bool }

pub fn Bench.balance(edit self, port: Int, connection: Balanced) {
  asked = @request("10.0.0.{connection.client}:{port}", "10.0.5.5:443")
  served = @request("10.0.5.6:{port}", "10.0.1.{connection.server}:443")
  for leg in [asked, served] { @export_both("acme/1", leg) }
  if connection.is_logged { @log("acme/9", asked, served, session_closed) }
}

pub fn Bench.pass(edit self, time: Duration) {
  @now += time
  while settling.has_flows_due(@state, timing, @now) {
    settling.join_flows(edit @state, @companies, timing, @now)
  }

  while settling.has_conversations_due(@state, @now, through: @now) {
    settling.advance_conversations(edit @state, @companies, timing, @now, through: @now)
  }

  while settling.has_leftovers(@state, timing, @now) {
    settling.remove_leftovers(edit @state, timing, @now)
  }
}

// Waits until all that has arrived is in the map, and returns the map. A flow waits once for its
// translation and once for its other direction, and the test fails if any takes longer.
pub fn Bench.settle(edit self) -> List<Text> { @settle_within(2 * timing.wait) }

// The same, where flows may also be held back for a late translation, as an alias's are.
pub fn Bench.settle_held(edit self) -> List<Text> {
  @settle_within(timing.remember / 2 + 2 * timing.wait)
}

fn Bench.settle_within(edit self, time: Duration) -> List<Text> {
  for _ in 0..time / timing.wait { @pass(timing.wait) }
  expect @state.inbox.size() == 0
  expect @state.conversations.all().values().all(each => each.phase is :resting)
  @map()
}

// A line for each dependency, like "acme:10.0.0.1 > acme:10.0.0.2 tcp/443 x1 1000/9000".
pub fn Bench.map(self) -> List<Text> {
  @state.dependencies.all().to_list().map(((id, known)) => {
    "{client_of(id)} > {server_of(id)} {service_of(id)} x{known.conversations}"
      + " {known.bytes_to_server}/{known.bytes_from_server}"
  })
}

pub fn Bench.count_of(self, router: Str, counter: routers.Counter) -> Int {
  @state.routers.get(router.replace("/", ":10.255.0."))?.counts.get(counter) else 0
}

// For a test that puts rows straight into the map.
pub fn any_dependency() -> Dependency {
  var bench = Bench {}
  bench.export_both("acme/1", bench.request())
  _ = bench.settle()
  bench.state.dependencies.all().values()[0]
}
