import random
import ./samples { flow_key, noon }

fn inside(host: Int) -> FlowKey { flow_key("acme:10.0.0.{host}:50000", "bolt:100.64.2.5:443") }

fn at(minute: Int) -> Span { Span.between(noon + minute * 1m, noon + minute * 1m) }

// Each mark is a kind, a minute and a host.
fn leases_of(marks: [(MarkKind, Int, Int)]) -> Leases {
  var leases = Leases {}
  for (kind, minute, host) in marks {
    leases.add(Mark { kind, span: at(minute), origin: inside(host) })
  }

  leases
}

fn hosts(leases: Leases, flow: Span) -> List<Int>? {
  found = try leases.origins(flow)
  [1, 2, 3].filter(host => found.has(inside(host)))
}

test "each holder gets its own time, in whatever order the records came" (seed: u64) {
  var marks: List<(MarkKind, Int, Int)> = [
    (:opened, 10, 1),
    (:closed, 20, 1),
    (:opened, 30, 2),
    (:closed, 40, 2),
    (:opened, 40, 3),
  ]
  var rng = random.new(seed)
  rng.shuffle(edit marks)
  leases = leases_of(marks)
  expect hosts(leases, at(5)) == [] and hosts(leases, at(25)) == []
  expect hosts(leases, at(10)) == [1] and hosts(leases, at(15)) == [1]
  expect hosts(leases, at(35)) == [2] and hosts(leases, at(900)) == [3]
  expect hosts(leases, at(40)) == [2, 3] and hosts(leases, at(15).joined(at(35))) == [1, 2]
}

test "one of a session's two records is enough" {
  expect hosts(leases_of([(:opened, 10, 1), (:opened, 30, 2)]), at(15)) == [1]
  expect hosts(leases_of([(:opened, 10, 1), (:opened, 30, 2)]), at(30)) == [2]
  expect hosts(leases_of([(:closed, 20, 1), (:closed, 40, 2)]), at(35)) == [2]
}

test "if the records of a handover were both lost, it can't tell" {
  expect hosts(leases_of([(:opened, 10, 1), (:closed, 40, 2)]), at(25)) == [1, 2]
  expect hosts(leases_of([(:opened, 10, 1), (:used, 20, 2)]), at(25)) is none
  expect hosts(leases_of([(:used, 20, 2), (:closed, 30, 1)]), at(15)) is none
}

test "a session that begins and ends within a second isn't left open at either end" {
  leases =
    leases_of(each([(:opened, 10, 1), (:closed, 10, 1)], [(:closed, 10, 1), (:opened, 10, 1)]))
  expect hosts(leases, at(5)) == [] and hosts(leases, at(10)) == [1] and hosts(leases, at(15)) == []
}

test "a session that ends and begins again seconds later stays open" {
  var leases = leases_of([(:closed, 20, 1)])
  leases.add(Mark { kind: :opened, span: around_handover(2, 2), origin: inside(1) })
  expect hosts(leases, at(25)) == [1]
}

test "a session's end is dropped with its start" {
  var leases = leases_of([(:opened, 1, 1), (:closed, 2, 1)])
  leases.drop_through(noon + 1h)
  expect leases.marks.is_empty()
}

test "a translated flow speaks only for its own time" {
  leases = leases_of([(:used, 10, 1), (:used, 20, 2)])
  expect hosts(leases, Span.between(noon + 10m + 4s, noon + 11m)) == [1]
  expect hosts(leases, at(15)) == []
}

test "old marks are dropped, but not the start of an open session" {
  var leases = leases_of([(:opened, 1, 1), (:closed, 2, 1), (:opened, 3, 2), (:used, 4, 2)])
  leases.drop_through(noon + 1h)
  expect leases.marks.size == 1 and leases.has_open_session()
  expect hosts(leases, at(90)) == [2] and hosts(leases, at(1)) is none
}

test "a key keeps a limited number of marks" {
  leases =
    leases_of([(MarkKind.opened, 0, 1)] + List.filled_by(400, i => (MarkKind.used, i + 1, 1)))
  expect leases.marks.size <= max_marks and hosts(leases, at(500)) == [1]
}

// From `from` to `to` seconds after the 20th minute.
fn around_handover(from: Int, to: Int) -> Span {
  Span.between(noon + 20m + from * 1s, noon + 20m + to * 1s)
}

test "a flow that reaches a handover isn't just the other holder's, when one record is lost" {
  end_lost = leases_of([(:opened, 10, 1), (:opened, 20, 2), (:closed, 30, 2)])
  expect hosts(end_lost, around_handover(-60, 60)) == [1, 2]
  expect hosts(end_lost, around_handover(-60, -3)) is none
  expect hosts(end_lost, around_handover(-3, 60)) == [2]

  start_lost = leases_of([(:opened, 10, 1), (:closed, 20, 1), (:closed, 30, 2)])
  expect hosts(start_lost, around_handover(-60, 60)) == [1, 2]
  expect hosts(start_lost, around_handover(3, 60)) is none
  expect hosts(start_lost, around_handover(-60, 3)) == [1]
}

test "a long flow just outside a session isn't its holder's, but one that overruns it is" {
  ended = leases_of([(:opened, 10, 1), (:closed, 20, 1)])
  expect hosts(ended, around_handover(3, 60)) is none
  expect hosts(ended, around_handover(3, 4)) == [1] and hosts(ended, around_handover(-9, 60)) == [1]
  expect hosts(leases_of([(:opened, 20, 2)]), around_handover(-60, -3)) is none
}

test "a flow doesn't go to the next holder when its own holder's records have been dropped" {
  var leases = leases_of([(:opened, 10, 1), (:closed, 20, 1), (:closed, 30, 2)])
  leases.drop_through(noon + 21m)
  expect hosts(leases, around_handover(-60, 3)) is none
}

type Seconds = Int where 0 <= it <= 20
type Logged = start | end | both

// One machine's turn with the key, in which it's idle, sends a flow, and is idle again.
data Turn { gap: Seconds, lead: Seconds, length: Seconds, tail: Seconds, logged: Logged }
type Turns = List<Turn> where it.size <= 6

test "if one of each session's records comes, a flow is never just another holder's" (
  turns: Turns,
  seed: u64,
) {
  var marks = List<Mark>(), flows = List<Span>(), time = noon
  for host, turn in turns {
    opened = time + turn.gap * 1s + 1ms
    flow = Span.between(opened + turn.lead * 1s, opened + (turn.lead + turn.length) * 1s)
    time = flow.end + turn.tail * 1s
    flows.push(flow)
    origin = inside(host)
    if turn.logged is not :end {
      marks.push(Mark { kind: :opened, span: Span.between(opened, opened), origin })
    }

    if turn.logged is not :start {
      marks.push(Mark { kind: :closed, span: Span.between(time, time), origin })
    }
  }

  var rng = random.new(seed), leases = Leases.new()
  rng.shuffle(edit marks)
  for mark in marks { leases.add(mark) }
  for host, flow in flows {
    found = leases.origins(flow) else continue

    // The clocks can't tell a flow from a mark if all of it is within five seconds of that.
    is_too_close =
      marks.any(mark => flow.start >= mark.span.start - 5s and flow.end <= mark.span.end + 5s)
    expect found.has(inside(host)) or (is_too_close and turns[host].logged is not :both)
  }
}

test "however often one holder's flow is reported, all of half an hour stays its own" (
  length: Seconds,
  pause: Seconds,
) {
  var leases = Leases.new(), start = noon
  while start < noon + 30m {
    span = Span.between(start, start + length * 1s)
    leases.add(Mark { kind: :used, span, origin: inside(1) })
    start = span.end + pause * 1s + 500ms
  }

  expect hosts(leases, at(0)) == [1]
}

test "an earlier holder's end doesn't end the next session, however late it's stamped" {
  var leases = leases_of([(:opened, 10, 1), (:opened, 20, 2), (:closed, 25, 1)])
  expect hosts(leases, at(25)) == [1, 2] and hosts(leases, at(30)) == [2]
  leases.drop_through(noon + 1h)
  expect leases.has_open_session() and hosts(leases, at(90)) == [2]
}

test "a later holder's end shows that a session is over, though its own end was lost" {
  leases = leases_of([(:opened, 10, 1), (:closed, 40, 2)])
  expect hosts(leases, at(50)) == [] and not leases.has_open_session()
}
