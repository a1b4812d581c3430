import ./bench { Bench }
import ./packets { Sent }
import ./samples { machine }

// Whose word there is for an alias. A translator's may be for the listed machine or another.
type Word = config | session(is_listed: Bool) | binding(is_listed: Bool)

fn Word.host(self, listed: Int) -> Int {
  if self is :session(false) | :binding(false) { listed + 1 } else { listed }
}

// Which of the four legs of the way a router reports, as bits.
type Legs = u8 where 1 <= it <= 15
type Port = u16 where it >= 1
type Days = Int where 0 <= it <= 400

// Bolt's client goes through its translator, acme's, and perhaps a load balancer.
data Visit { client: Word, server: Word, is_balanced: Bool, port: Port, legs: Legs, idle: Days }
type Visits = List<Visit> where it.size <= 4

// A binding is of the source of `before`.
fn Bench.log_word(edit self, router: Str, word: Word, before: Sent, after: Sent) {
  (opened, closed) = match word {
    :config => return
    :session(_) => (packets.session_opened, packets.session_closed)
    :binding(_) => (packets.binding_opened, packets.binding_closed)
  }

  @log(router, before, after, opened, at: before.start - 2s)
  @log(router, before, after, closed, at: before.start + 2s)
}

// Returns the dependency that it really is.
fn Bench.visit(edit self, visit: Visit) -> Text {
  (client, server) = ("10.0.0.{visit.client.host(7)}", "10.0.0.{visit.server.host(2)}")
  at_bolt = @request("{client}:50000", "100.64.1.2:{visit.port}")
  between = Sent { ..at_bolt, from: "100.64.2.7:50000" }
  at_acme = Sent { ..between, to: "{server}:{visit.port}" }
  real = if visit.is_balanced { "10.0.1.1" } else { server }
  served = Sent { ..between, to: "{real}:{visit.port}" }

  @log_word("bolt/9", visit.client, at_bolt, between)
  if visit.server is :binding(_) {
    @log_word("acme/9", visit.server, at_acme.answer(), between.answer())
  } else {
    @log_word("acme/9", visit.server, between, at_acme)
  }

  if visit.is_balanced { @log_word("acme/8", :session(true), at_acme, served) }
  for index, leg in [at_bolt, between, at_acme, served] {
    router = if index == 0 { "bolt/1" } else { "acme/{index}" }
    if ((visit.legs >> index) & 1) == 1 { @export_both(router, leg) }
  }

  "bolt:{client} > acme:{real} tcp/{visit.port}"
}

test "an alias stands for its listed machine, unless a translator says otherwise" (visits: Visits) {
  var bench = Bench {}, truth = Map<Text, Int>()
  expect bench.companies.statics.add(machine("acme:100.64.1.2"), machine("acme:10.0.0.2"))
  expect bench.companies.statics.add(machine("bolt:100.64.2.7"), machine("bolt:10.0.0.7"))
  for visit in visits {
    bench.pass(visit.idle * 24h)
    truth.increment(bench.visit(visit))
    _ = bench.settle_held()
  }

  expect bench.map().sorted()
    == truth.map((link, n) => "{link} x{n} {1000 * n}/{9000 * n}").sorted()
}

test "a session to an alias that a translator sent elsewhere says nothing of its listed machine" {
  var bench = Bench {}
  expect bench.companies.statics.add(machine("acme:100.64.1.2"), machine("acme:10.0.0.2"))
  _ = bench.visit(Visit {
    client: :session(true),
    server: each(Word.session(false), :binding(false)),
    is_balanced: false,
    port: 443,
    legs: 1,
    idle: 0,
  })

  // The same port of the pool reaches the listed machine some other way, and that record is lost.
  bench.export_both("acme/1", bench.request("100.64.2.7:50000", "10.0.0.2:443"))
  expect bench.settle_held() == [
    "bolt:100.64.2.7 > acme:10.0.0.2 tcp/443 x1 1000/9000",
    "bolt:10.0.0.7 > acme:10.0.0.3 tcp/443 x1 1000/9000",
  ]
}
