import ./samples { endpoint, flow_key, noon }

const client = "acme:10.0.0.1:50000"
const pool = "acme:100.64.1.1:40000"
const published = "bolt:100.64.2.5:443"
const server = "bolt:10.0.0.1:8443"

fn at(time: Moment) -> Span { Span.between(time, time) }

fn Translations.open(edit self, before: FlowKey, after: FlowKey, kind: MarkKind = :opened) {
  @add(Translation { kind, span: at(noon), before, after }, noon, 1h)
}

// Resolves a flow, which keeps its sessions open.
fn Translations.resolve_at(edit self, key: FlowKey, time: Moment = noon) -> FlowKey? {
  var consulted = List<FlowKey>()
  resolved = @resolve(Statics.new(), key, at(time), edit consulted)
  @keep_open(consulted, time)
  resolved.whole
}

test "a flow is the same from end to end, wherever along two translators it's seen" {
  inside = flow_key(client, published)
  between = flow_key(pool, published)
  far_side = flow_key(pool, server)
  var known = Translations.new()
  if each(true, false) {
    known.open(inside, between)
  } else {
    known.open(
      FlowKey { ..inside, destination: any_peer },
      FlowKey { ..between, destination: any_peer },
    )
  }

  if each(true, false) {
    known.open(between, far_side)
  } else {
    known.open(far_side.reversed(), between.reversed())
  }

  for seen in [inside, between, far_side] {
    expect known.resolve_at(seen) == flow_key(client, server)
    expect known.resolve_at(seen.reversed()) == flow_key(server, client)
  }
}

test "one port of a pool may serve several machines at once, for different servers" {
  var known = Translations.new()
  known.open(flow_key(client, published), flow_key(pool, published))
  known.open(flow_key("acme:10.0.0.2:1", "acme:8.8.8.8:53"), flow_key(pool, "acme:8.8.8.8:53"))
  expect known.resolve_at(flow_key(pool, published))?.source == endpoint(client)
  expect known.resolve_at(flow_key(pool, "acme:9.9.9.9:53"))?.source == endpoint(pool)
}

test "two claims to one key make the outside ambiguous, but not the inside" {
  var known = Translations.new()
  known.open(flow_key(client, published), flow_key(pool, published))
  known.open(flow_key("acme:10.0.0.2:1", published), flow_key(pool, published))
  known.open(flow_key(client, published), flow_key("acme:100.64.1.1:40001", published))
  expect known.resolve_at(flow_key(pool, published)) is none
  expect known.resolve_at(flow_key(client, published)) == flow_key(client, published)
}

test "records that go round in a circle resolve to nothing" {
  var known = Translations.new()
  known.open(flow_key(client, published), flow_key(pool, published))
  known.open(flow_key(pool, published), flow_key(client, published))
  expect known.resolve_at(flow_key(pool, published)) is none
}

test "an open session lasts as long as it has traffic" {
  var known = Translations.new()
  known.open(flow_key(client, published), flow_key(pool, published))
  for day in 1..=40 {
    known.remove_expired_entries(noon + day * 24h, 9)
    expect known.resolve_at(flow_key(pool, published), noon + day * 24h)?.source == endpoint(client)
  }

  known.remove_expired_entries(noon + 42 * 24h, 9)
  expect known.entries.size() == 0
}

test "a session is found behind two of its receiver's bindings, but only for their time" {
  var known = Translations.new()
  middle = "bolt:10.0.5.5:443"
  known.open(flow_key(client, published), flow_key(pool, published))
  for (real, shown) in [(middle, published), (server, middle)] {
    known.open(binding(6, endpoint(real)), binding(6, endpoint(shown)))
  }

  for day in 0..=9 {
    known.remove_expired_entries(noon + day * 24h, 9)
    expect known.resolve_at(flow_key(pool, server), noon + day * 24h) == flow_key(client, server)
  }

  ended = noon + 9 * 24h + 1m
  known.add(
    Translation {
      kind: :closed,
      span: at(ended),
      before: binding(6, endpoint(server)),
      after: binding(6, endpoint(middle)),
    },
    ended,
    1h,
  )
  expect known.resolve_at(flow_key(pool, server), ended + 1m) == flow_key(pool, server)
}
