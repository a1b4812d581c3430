import ./bench { Bench }
import ./companies { Companies }
import ./conversation { Conversation, Sighting }
import ./packets { Sent }
import ./records { Start, Traffic }
import ./roles { Exporter }
import ./samples { flow_key, networks, noon, two_companies }
import ./tally { Vantage }

fn use_at(start: Moment) -> Use {
  key = flow_key("acme:10.0.0.1:50000", "acme:10.0.0.2:53", 17)
  request = Sighting {
    key,
    span: Span { start, end: start },
    traffic: Traffic { bytes: 70, packets: 1, tcp_flags: 0, start: Start { tick: 0 } },
    exporter: Exporter(1),
    vantage: Vantage(1),
  }

  var both = Conversation.of(request)
  both.merge(Conversation.of(Sighting { ..request, key: key.reversed() }))
  both.count(key, false, false) else panic("it was answered")
}

test "a dependency sums up its uses" {
  var dependency = Dependency.established_by(use_at(noon))
  dependency.add(use_at(noon + 31 * 24h))
  dependency.add(use_at(noon - 31 * 24h))
  expect "{dependency}"
    == "rhythm=monthly days=3 first=2026-12-08 last=2027-02-08"
      + " conversations=3 bytes_in=210 bytes_out=210 basis=ports"
}

// ## Outside hosts

type OneOfTwo = Int where 1 <= it <= 2
type HostNumber = Int where 99 <= it <= 103
type Peer = outside_server | outside_client | other_machine | between_outsiders

table Pause | length: Duration {
  brief     | 0s
  counted   | 10m
  forgotten | 2h
}

// A copy is another router's report of an earlier conversation.
type Step =
  | join_crowd(host: HostNumber)
  | join_crowd_long_ago(host: HostNumber)
  | talk(machine: OneOfTwo, service: OneOfTwo, peer: Peer, host: HostNumber)
  | copy_of(earlier: u8)
  | pass(Pause)

type Steps = List<Step> where it.size <= 16

fn request_of(bench: Bench, machine: Int, service: Int, peer: Peer, host: Int, port: Int) -> Sent {
  (client, server): (Text, Text) = match peer {
    :outside_server => ("10.0.0.{machine}", "30.0.0.{host}")
    :outside_client => ("30.0.0.{host}", "10.0.0.{machine}")
    :other_machine => ("10.0.1.{host}", "10.0.0.{machine}")
    :between_outsiders => ("30.0.1.{machine}", "30.0.0.{host}")
  }

  bench.request("{client}:{port}", "{server}:{service}")
}

// Before the steps, the first machine's first service has 99 peers of one kind.
fn rows_after(
  companies: Companies,
  crowd: Peer,
  steps: [Step],
) -> List<(DependencyKey, Dependency)> {
  var bench = Bench { companies }
  var requests = List.filled_by(99, host => request_of(bench, 1, 1, crowd, 99 - host, 40_000))
  bench.export("acme/0", requests.flat_map(request => [request, request.answer()]))
  _ = bench.settle()
  for index, step in steps {
    port = 50_000 + index
    match step {
      :join_crowd(host) => requests.insert(0, request_of(bench, 1, 1, crowd, host, port))
      :join_crowd_long_ago(host) =>
        requests.insert(0, Sent { ..request_of(bench, 1, 1, crowd, host, port), start: noon - 9s })
      :talk(machine, service, peer, host) =>
        requests.insert(0, request_of(bench, machine, service, peer, host, port))
      :copy_of(earlier) => bench.export_both("acme/{index + 1}", requests[earlier % 4])
      :pass(pause) => for _ in 0..4 { bench.pass(pause.length / 4) }
    }

    if step is not :copy_of(_) | :pass(_) { bench.export_both("acme/0", requests[0]) }
  }

  _ = bench.settle()
  bench.state.dependencies.all().to_list()
}

// The rows, conversations and bytes of each dependency, with all outside hosts taken for one.
fn sums(rows: [(DependencyKey, Dependency)]) -> Map<Text, [i128; 4]> {
  var found = Map<Text, [i128; 4]>()
  for (id, known) in rows {
    ends = [client_of(id), server_of(id)].map(end => if "{end}".contains(":10.") {
      "{end}"
    } else {
      "outside"
    })

    edit sum = found.get_or_insert("{ends[0]} {service_of(id)} {ends[1]}", [0; 4])
    sum = [
      sum[0] + 1,
      sum[1] + known.conversations,
      sum[2] + known.bytes_to_server,
      sum[3] + known.bytes_from_server,
    ]
  }

  found
}

// The same traffic is played again where every host is a machine, and so has a row of its own.
test "outside hosts take few rows, which add up to just what rows of their own would" (
  crowd: Peer,
  steps: Steps,
) {
  set_time_limit(120s)
  var everyone = two_companies()
  everyone.all[0].networks += networks("30.0.0.0/8")
  whole = sums(rows_after(everyone, crowd, steps))
  bounded = sums(rows_after(two_companies(), crowd, steps))
  expect bounded.size == whole.size
  for name, [rows, conversations, to_server, from_server] in whole {
    most: i128 = if name.count("outside") == 2 { 1 } else { 101 }
    expect bounded.get(name) == [min(rows, most), conversations, to_server, from_server]
  }
}
