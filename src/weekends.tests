import ./bench { Bench, any_dependency }
import ./changes
import ./commands
import ./dependency { DependencyKey, key_of }
import ./groups { Shared }
import ./machines { Service }
import ./packets { session_closed }
import ./queries
import ./samples { machine, networks }

// Each is a client and a server, like ("10.0.0.1", "10.0.0.2:443").
fn Bench.see(edit self, uses: [(Str, Str)]) {
  for (client, server) in uses { @export_both("acme/1", @request("{client}:50000", server)) }
  _ = @settle_held()
}

// A planner's command, with the figures and "acme:" left out of its reply.
fn Bench.run(edit self, command: Str) -> List<Text> {
  config = @config(shared: [Shared.parse("tcp/53") else panic("a typo")])
  lines = match commands.parse(@state, config, command.words().list()) {
    :change(change) => changes.apply(edit @state, config, "ann", change)
    :query(query) => queries.answer(@state, config, query)
  }

  lines.map(line => line.cut_text(" rhythm=").0.replace("acme:", ""))
}

test "a dependency's state is the first that fits, and they're listed worst first" {
  var bench = Bench {}
  bench.see([("10.0.0.1", "30.0.0.1:53"), ("30.0.0.1", "10.0.0.1:80")])
  _ = bench.run("MOVE acme:10.0.0.1 2027-03-06")
  bench.see([
    ("10.0.0.1", "10.0.0.2:53"),
    ("10.0.0.1", "100.64.2.5:53"),
    ("10.0.0.1", "10.0.0.2:80"),
    ("100.64.2.5", "10.0.0.1:80"),
    ("100.64.2.5", "10.0.0.1:22"),
    ("10.0.0.10", "10.0.0.1:22"),
    ("10.0.0.9", "10.0.0.1:443"),
    ("10.0.0.1", "10.0.0.2:443"),
    ("10.0.0.1", "10.0.0.10:22"),
    ("10.0.0.1", "10.0.0.9:22"),
  ])
  for service in ["tcp/53", "tcp/80"] { _ = bench.run("WAIVE * {service} *") }
  expect bench.run("WEEKEND 2027-03-06") == [
    "moves 10.0.0.1",
    "conflict 10.0.0.1 tcp/22 10.0.0.9 other=none",
    "conflict 10.0.0.1 tcp/22 10.0.0.10 other=none",
    "conflict 10.0.0.1 tcp/443 10.0.0.2 other=none",
    "conflict 10.0.0.9 tcp/443 10.0.0.1 other=none",
    "conflict 10.0.0.10 tcp/22 10.0.0.1 other=none",
    "uncertain bolt:100.64.2.5 tcp/22 10.0.0.1 other=none",
    "waived 10.0.0.1 tcp/80 10.0.0.2 other=none",
    "waived bolt:100.64.2.5 tcp/80 10.0.0.1 other=none",
    "shared 10.0.0.1 tcp/53 10.0.0.2 other=none",
    "shared 10.0.0.1 tcp/53 bolt:100.64.2.5 other=none",
    "outside 10.0.0.1 tcp/53 30.0.0.1 other=none",
    "outside 30.0.0.1 tcp/80 10.0.0.1 other=none",
  ]
}

test "a stand-in's dependency is uncertain within a weekend, and a conflict between two" {
  var bench = Bench {}
  asked = bench.request("10.0.0.7:40000", "10.0.5.5:443")
  served = bench.request("10.0.0.7:40000", "10.0.0.8:443")
  bench.log("acme/9", asked, served, session_closed)
  bench.see([("10.0.0.1", "10.0.5.5:443")])
  _ = bench.run("MOVE acme:10.0.5.5 2027-03-06")
  bench.see([("10.0.0.2", "10.0.5.5:443")])
  expect bench.run("WEEKEND 2027-03-06") == [
    "moves 10.0.0.1",
    "moves 10.0.5.5",
    "conflict 10.0.0.2 tcp/443 10.0.5.5 other=none",
    "uncertain 10.0.0.1 tcp/443 10.0.5.5 other=2027-03-06",
  ]

  _ = bench.run("WAIVE acme:10.0.0.1 * *")
  expect not bench.run("WEEKEND 2027-03-06").any(line => line.contains("10.0.0.1 tcp"))
}

test "a machine keeps its date while the config calls it an outside host" {
  var bench = Bench {}
  bench.see([("10.0.0.1", "10.0.1.1:443")])
  _ = bench.run("MOVE acme:10.0.0.1 2027-03-06")
  bench.companies.all[0].networks = networks("10.0.0.0/24")
  expect bench.run("MOVE acme:10.0.1.1 none") fails :not_a_machine
  expect bench.run("MOVE acme:10.0.0.1 none") == ["10.0.0.1 was=2027-03-06"]
  expect bench.run("WEEKEND 2027-03-06")
    == ["moves 10.0.1.1", "outside 10.0.0.1 tcp/443 10.0.1.1 other=none"]
  expect bench.run("WEEKEND none")
    == ["moves 10.0.0.1", "outside 10.0.0.1 tcp/443 10.0.1.1 other=2027-03-06"]

  bench.companies = Bench {}.companies
  expect bench.run("WEEKEND 2027-03-06")
    == ["moves 10.0.1.1", "conflict 10.0.0.1 tcp/443 10.0.1.1 other=none"]
}

test "the plan is in order of date, and always ends with the undated" {
  var bench = Bench {}
  undated = "none machines=0 conflicts=0 uncertain=0"
  expect bench.run("PLAN") == [undated]

  bench.see([("10.0.0.1", "10.0.0.2:53"), ("10.0.0.3", "10.0.0.2:53")])
  for move in ["1 2027-03-06", "2 2028-01-01", "3 1969-12-27"] {
    _ = bench.run("MOVE acme:10.0.0.{move}")
  }

  bench.see([("10.0.0.1", "10.0.0.2:443"), ("100.64.2.5", "10.0.0.3:443")])
  expect bench.run("PLAN") == [
    "1969-12-27 machines=1 conflicts=0 uncertain=1",
    "2027-03-06 machines=1 conflicts=1 uncertain=0",
    "2028-01-01 machines=1 conflicts=1 uncertain=0",
    undated,
  ]
}

// ## A plain model, written from README.md's account of the plan

// Hosts, services and weekends are numbered in the order that they're listed.
const hosts: [Str] = [
  "acme:10.0.0.2",
  "acme:10.0.0.10",
  "acme:10.0.5.5",
  "acme:30.0.0.1",
  "bolt:10.0.0.2",
  "bolt:100.64.2.5",
]

const services: [Str] = ["tcp/53", "tcp/443", "udp/53"]
const weekend_names: [Str] = ["2027-03-06", "2027-03-13", "none"]
const stand_in = 2
const outsider = 3
const alias = 5
const shared_service = 0
const no_date = 2

type Host = Int where 0 <= it < 6
type OneOfThree = Int where 0 <= it < 3

data Row { client: Host, service: OneOfThree, server: Host }

Row is Ordered

data Rule { client: Host?, service: OneOfThree?, server: Host? }

fn name_in(names: [Str], number: Int?) -> Str {
  if number is some(at) { names[at] } else { "*" }
}

fn Rule.words(self) -> Text {
  "{name_in(hosts, @client)} {name_in(services, @service)} {name_in(hosts, @server)}"
}

fn Rule.fits(self, row: Row) -> Bool {
  (@client else row.client) == row.client
    and (@service else row.service) == row.service
    and (@server else row.server) == row.server
}

fn Row.words(self) -> Text { "{hosts[@client]} {services[@service]} {hosts[@server]}" }

fn Row.key(self) -> DependencyKey {
  service = Service.parse(services[@service]) else panic("a typo")
  key_of(machine(hosts[@client]), service, machine(hosts[@server]))
}

fn Row.has(self, host: Int) -> Bool { @client == host or @server == host }

fn Row.is_inside(self) -> Bool { not @has(outsider) and not @has(alias) }

data Model {
  rows: List<Row> = [],
  rules: List<Rule> = [],
  dates: List<Int> = List.filled(6, no_date),
}

fn Model.is_seen(self, host: Int) -> Bool { @rows.any(row => row.has(host)) }

fn Model.is_own(self, host: Int) -> Bool { host != outsider and host != alias and @is_seen(host) }

fn Model.is_waived(self, row: Row) -> Bool { @rules.any(rule => rule.fits(row)) }

fn Model.is_exempt(self, row: Row) -> Bool { row.service == shared_service or @is_waived(row) }

fn Model.hosts_where(self, test: fn(Int) -> Bool) -> List<Int> {
  List.filled_by(hosts.size, host => host).filter(host => @is_own(host) and test(host))
}

fn Model.group(self, member: Int) -> List<Int> {
  var found = Set.of([member])
  for _ in hosts {
    for row in @rows {
      if row.is_inside() and not @is_exempt(row) and found.any(host => row.has(host)) {
        found.extend([Int(row.client), Int(row.server)])
      }
    }
  }

  found.keys().sorted()
}

fn Model.state_of(self, row: Row) -> Str {
  if row.has(outsider) { return "outside" }
  if row.service == shared_service { return "shared" }
  if @is_waived(row) { return "waived" }
  if row.is_inside() and @dates[row.client] != @dates[row.server] {
    "conflict"
  } else {
    "uncertain"
  }
}

fn Model.weekend(self, weekend: Int) -> List<Text> {
  moving = @hosts_where(host => @dates[host] == weekend)
  var lines = moving.map(host => "moves {hosts[host]}")
  for state in ["conflict", "uncertain", "waived", "shared", "outside"] {
    for row in @rows.sorted() {
      is_listed = match (moving.has(row.client), moving.has(row.server)) {
        (true, true) => row.has(stand_in) and not @is_exempt(row)
        (client, server) => client or server
      }

      if not is_listed or @state_of(row) != state { continue }
      other = if moving.has(row.client) { row.server } else { row.client }
      lines.push("{state} {row.words()} other={weekend_names[@dates[other]]}")
    }
  }

  lines
}

fn Model.plan(self) -> List<Text> {
  var lines = List<Text>()
  for weekend, name in weekend_names {
    listed = @weekend(weekend)
    counts =
      ["moves", "conflict", "uncertain"].map(word => listed.count(it => it.starts_with(word)))
    if counts[0] == 0 and weekend != no_date { continue }
    lines.push("{name} machines={counts[0]} conflicts={counts[1]} uncertain={counts[2]}")
  }

  lines
}

// `unwaive` takes one of the waivers that there are, since a drawn one would seldom be among them.
type Step = see(Row) | waive(Rule) | unwaive(u8) | move(Host, OneOfThree)
type Steps = List<Step> where it.size <= 24

fn Bench.expect_reply(edit self, command: Str, expected: List<Text>?) {
  reply: List<Text>? = some(@run(command)) catch _ { none }
  expect reply == expected.map(lines => lines.map(line => line.replace("acme:", "")))
}

test "any traffic, waivers and moves give the plain model's plan" (steps: Steps) {
  dependency = any_dependency()
  var bench = Bench {}, model = Model {}
  bench.state.stand_ins.put(machine(hosts[stand_in]), bench.now)
  for step in steps {
    match step {
      :see(row) => {
        model.rows.push_unique(row)
        bench.state.dependencies.put(row.key(), dependency)
      }
      :waive(rule) => {
        is_valid = rule.words() != "* * *" and [rule.client, rule.server].all(end => {
          end is not some(host) or model.is_seen(host)
        })

        bench.expect_reply("WAIVE {rule.words()}", if is_valid { some([]) } else { none })
        if is_valid { model.rules.push_unique(rule) }
      }
      :unwaive(choice) => {
        if model.rules.is_empty() { continue }
        command = "UNWAIVE {model.rules.remove(choice % model.rules.size).words()}"
        bench.expect_reply(command, some([]))
        bench.expect_reply(command, none)
      }
      :move(member, weekend) => {
        group = if model.is_own(member) { model.group(member) } else { [] }
        lines = group.map(host => "{hosts[host]} was={weekend_names[model.dates[host]]}")
        command = "MOVE {hosts[member]} {weekend_names[weekend]}"
        bench.expect_reply(command, if group.is_empty() { none } else { some(lines) })
        for host in group { model.dates[host] = weekend }
      }
    }

    for weekend, name in weekend_names {
      bench.expect_reply("WEEKEND {name}", model.weekend(weekend))
    }

    bench.expect_reply("PLAN", model.plan())
    bench.expect_reply("WAIVERS", model.rules.map(rule => {
      "{rule.words()} by=ann covers={model.rows.count(row => rule.fits(row))}"
    }))
  }
}

// ## Addresses by themselves

type Verb = dependents | dependencies | group | move | waive | unwaive

// A host, and whether it's given by its address alone.
data Given { host: Host, is_short: Bool }

fn address_of(host: Int) -> Str { hosts[host].cut(':').1 else panic("a typo") }

fn Given.word(self) -> Str {
  if @is_short { address_of(@host) } else { hosts[@host] }
}

// The full name that it stands for. An address must be that of exactly one host that's been seen.
fn Model.full_name(self, given: Given) -> Str? {
  if not given.is_short { return hosts[given.host] }
  seen = List
    .filled_by(hosts.size, host => host)
    .filter(host => @is_seen(host) and address_of(host) == given.word())
  if seen.size == 1 { hosts[seen[0]] } else { none }
}

fn Verb.command(self, first: Str, second: Str) -> Text {
  match self {
    :dependents | :dependencies | :group => "{@name.upper_ascii()} {first}"
    :move => "MOVE {first} 2027-03-06"
    :waive | :unwaive => "{@name.upper_ascii()} {first} * {second}"
  }
}

fn Bench.reply(edit self, command: Str) -> List<Text> {
  @run(command) catch refusal { ["ERR {refusal.message()}"] }
}

type Turn = see(Row) | ask(Verb, Given, Given)
type Turns = List<Turn> where it.size <= 24

test "an address does what its one machine's full name does, or is refused" (turns: Turns) {
  dependency = any_dependency()
  var short = Bench {}, full = Bench {}, model = Model {}
  for turn in turns {
    match turn {
      :see(row) => {
        model.rows.push_unique(row)
        short.state.dependencies.put(row.key(), dependency)
        full.state.dependencies.put(row.key(), dependency)
      }
      :ask(verb, first, drawn) => {
        second = if verb is :waive | :unwaive { drawn } else { first }
        command = verb.command(first.word(), second.word())
        if (model.full_name(first), model.full_name(second)) is (some(a), some(b)) {
          expect short.reply(command) == full.reply(verb.command(a, b))
        } else {
          expect short.run(command) fails :never_seen | :ambiguous(_)
        }
      }
    }

    expect short.state.waivers.oldest_first() == full.state.waivers.oldest_first()
    expect short.state.dates.rows.all().to_list() == full.state.dates.rows.all().to_list()
  }
}
