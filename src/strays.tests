// Plays the same flow records with and without a translation that may come at any time, and
// compares the two maps.
import ./bench { Bench }
import ./packets { Sent }
import ./samples { machine, noon }

// How a request from 10.0.0.1:50000 to 10.0.0.2:443 looks to the routers.
table Way      | from: Str          | to: Str {
  balancer     | "10.0.0.1:50000"   | "10.0.5.5:443"
  pool         | "10.0.5.6:40000"   | "10.0.0.2:443"
  port         | "10.0.0.1:40000"   | "10.0.0.2:443"
  alias        | "100.64.1.9:40000" | "10.0.0.2:443"
  static_alias | "10.0.0.1:50000"   | "100.64.1.2:443"
}

fn Way.seen(self) -> Sent { Sent { from: @from, to: @to, start: noon - 2m } }

// What a router sends, so many minutes after noon.
type News = flow(Sent) | session(before: Sent, after: Sent)
data Event { minute: Int, router: Int = 1, news: News }

fn session_of(seen: Sent, minute: Int, client: Str = "10.0.0.1:50000") -> Event {
  news = News.session(Sent { ..seen, from: client }, Sent { ..seen, to: "10.0.0.2:443" })
  Event { minute, router: 9, news }
}

fn map_after(events: [Event]) -> List<Text> {
  var bench = Bench {}
  expect bench.companies.statics.add(machine("acme:100.64.1.2"), machine("acme:10.0.0.3"))
  for minute in 0..150 {
    for event in events.filter(each => each.minute == minute) {
      match event.news {
        :flow(flow) => bench.export("acme/{event.router}", [flow])
        :session(before, after) => bench.log_whole_session("acme/{event.router}", before, after)
      }
    }

    bench.pass(1m)
  }

  bench.settle()
}

// Each row's service, conversations and bytes.
fn figures(rows: [Text]) -> List<Text> { rows.map(row => row.words().list()[3..].join(" ")) }

fn both_ways(request: Sent, answer: Sent, minutes: (Minute, Minute)) -> List<Event> {
  [
    Event { minute: minutes.0, news: :flow(request) },
    Event { minute: minutes.1, news: :flow(answer) },
  ]
}

type Minute = Int where 0 <= it <= 100

test "whenever a translation comes, what's listed without it is listed whole" (
  way: Way,
  minutes: (Minute, Minute),
  logged: Minute,
  is_for_another: Bool,
) {
  seen = way.seen()
  flows = both_ways(seen, seen.answer(), minutes)

  // Even another conversation's session may show that the address is a stand-in.
  session =
    session_of(if is_for_another { Sent { ..seen, start: noon - 1h } } else { seen }, logged)

  // After a longer gap than the wait and the rest, the first direction may have been forgotten.
  if (minutes.0 - minutes.1).abs() <= 65 {
    expect figures(map_after(flows)) == ["tcp/443 x1 1000/9000"]
    expect figures(map_after(flows + [session])) == ["tcp/443 x1 1000/9000"]
  }
}

test "so it is if the directions are seen on either side of another translator" (
  minutes: (Soon, Soon),
  logged: Soon,
  sides: (Bool, Bool),
  is_static: Bool,
) {
  inside = (if is_static { Way.static_alias } else { Way.balancer }).seen()
  outside = Sent { ..inside, from: Way.pool.from }
  request = if sides.0 { inside } else { outside }
  answer = (if sides.1 { inside } else { outside }).answer()
  events = both_ways(request, answer, (minutes.0, minutes.1)) + [
    Event { minute: 0, router: 8, news: :session(inside, outside) },
    session_of(outside, logged, outside.from),
  ]

  expect figures(map_after(events)) == ["tcp/443 x1 1000/9000"]
}

// Nothing is forgotten, and no translation expires, before the last of these is counted.
type Soon = Int where 0 <= it <= 40
type Router = Int where 1 <= it <= 2

// The answer goes on in a second record. The same record may be sent more than once.
type Part = request | answer | more
data Report { part: Part, router: Router, minute: Soon }
type Reports = List<Report> where it.size <= 8

fn events_of(reports: [Report], record: fn(Report) -> Sent) -> List<Event> {
  reports.map(each => Event { minute: each.minute, router: each.router, news: :flow(record(each)) })
}

test "a translation changes no figure of what one side reports, in whatever parts and copies" (
  way: Way,
  reports: Reports,
  logged: Soon,
) {
  seen = way.seen()
  flows = events_of(reports, report => match report.part {
    :request => seen
    :answer => seen.answer()
    :more => Sent { ..seen.answer(70), start: seen.start + 20s }
  })

  expect figures(map_after(flows + [session_of(seen, logged)])) == figures(map_after(flows))
}

test "a translation never makes a dependency of a refusal that only one router has flags for" (
  way: Way,
  minutes: [Soon; 4],
  logged: Soon,
) {
  attempt = Sent { ..way.seen(), bytes: 560, packets: 1, flags: 0x02 }
  refusal = Sent { ..attempt.answer(40), flags: 0x14 }
  var flows = List<Event>()
  for at, flow in [attempt, refusal] {
    flows.push(Event { minute: minutes[at], router: 2, news: :flow(Sent { ..flow, flags: 0 }) })

    // The flags come within a wait of the first record.
    flows.push(Event { minute: min(minutes[at + 2], minutes.sorted()[0] + 4), news: :flow(flow) })
  }

  session = session_of(each(attempt, Sent { ..attempt, start: noon - 1h }), logged)
  expect map_after(flows + [session]).is_empty()
}

test "two holders of a port aren't both hidden, and don't answer each other" (
  minutes: [(Soon, Soon); 2],
  logged: [Soon; 2],
  is_answered: [Bool; 2],
) {
  var events = List<Event>()
  for host in 0..2 {
    seen = Sent { ..Way.pool.seen(), start: noon - 2m + host * 45s, protocol: 17 }
    events.extend(
      both_ways(seen, seen.answer(), (minutes[host].0, minutes[host].1))[..if is_answered[host] {
        2
      } else {
        1
      }]
    )
    events.push(session_of(seen, logged[host], "10.0.1.{host}:50000"))
  }

  rows = map_after(events)
  for host in 0..2 {
    has_row = rows.any(row => row.starts_with("acme:10.0.1.{host} "))
    expect if is_answered[host] {
      has_row or rows.any(row => row.starts_with("acme:10.0.5.6 "))
    } else {
      not has_row
    }
  }
}
