// Scenes of how the end that began a conversation is told from the end that serves.
import server/scenarios
import ../packets { Sent, Value, flow_values, ntp_value, number }
import ./stage { ask, calendar, demo_config, export_records, settle, timed_config, with_server }

with scenarios

// Three conversations whose ports suggest that 10.0.0.1 serves. They begin on a whole second.
fn misleading_requests(first_port: Int = 40_000, service: Int = 50_051) -> List<Sent> {
  [0, 2, 4].map(offset => Sent {
    from: "10.0.0.1:{first_port + offset}",
    to: "10.0.0.2:{service}",
    start: Clock.now().round_down(1s) - 2s,
  })
}

fn two_way(forward: Sent, backward: Sent, direction: u8?) -> List<Value> {
  values = flow_values(forward) + packets.reverse_values(backward)
  values + [number(239, direction else return values, size: 1)]
}

fn expect_three_uses_of(service: Int) {
  settle()
  expect ask("DEPENDENTS acme:10.0.0.2", without: calendar) == [
    "acme:10.0.0.1 tcp/{service} kind=machine conversations=3"
      + " bytes_in=3000 bytes_out=27000 basis=handshake",
  ]
  expect ask("DEPENDENTS acme:10.0.0.1").is_empty()
}

fn expect_a_backwards_guess() {
  settle()
  expect ask("DEPENDENTS acme:10.0.0.1", without: calendar) == [
    "acme:10.0.0.2 tcp/40000 kind=machine conversations=1 bytes_in=9000 bytes_out=1000 basis=guess",
  ]
}

test "a two-way record's direction or reverse start shows which end began" {
  (first_port, service) = each((40_000, 50_051), (900, 20_048))
  (direction, has_reverse_start): (u8?, Bool) =
    each((1, true), (1, false), (none, true), (2, false))
  with_server(timed_config(), () => {
    export_records("acme", misleading_requests(first_port, service).map(request => {
      if direction == 2 { return two_way(request.answer(), request, direction) }
      values = two_way(request, request.answer(), direction)
      reverse_start = packets.reverse_of(number(152, u64((request.start + 20ms).ms())))
      if has_reverse_start { values + [reverse_start] } else { values }
    }))

    expect_three_uses_of(service)
  })
}

test "a two-way record that doesn't say which end began is guessed at" {
  with_server(timed_config(), () => {
    export_records(
      "acme",
      misleading_requests().map(request => two_way(request, request.answer(), 0)),
    )
    settle()
    expect ask("DEPENDENTS acme:10.0.0.1").count(line => line.ends_with(" basis=guess")) == 3
  })
}

test "a two-way record of a refusal is no dependency, whatever its direction" {
  direction: u8 = each(0, 1, 2)
  with_server(timed_config(), () => {
    attempt = Sent { ..misleading_requests()[0], flags: 0x02 }
    export_records("acme", [two_way(attempt, Sent { ..attempt.answer(), flags: 0x14 }, direction)])
    settle()
    expect ask("GROUPS").is_empty()
  })
}

test "starts that are microseconds apart show which end began" {
  with_server(timed_config(), () => {
    for request in misleading_requests() {
      export_records(
        "acme",
        [(request, 100_000), (request.answer(), 600_000)].map(((flow, nanos)) => {
          packets.untimed_values(flow)
            + [ntp_value(154, request.start, nanos), ntp_value(155, request.start, 500_000_000)]
        }),
      )
    }

    expect_three_uses_of(50_051)
  })
}

test "a start in microseconds shows nothing against one in the same whole millisecond" {
  with_server(timed_config(base: demo_config), () => {
    request = Sent { ..misleading_requests()[0], length: 500ms }
    times = [ntp_value(154, request.start, 600_000), ntp_value(155, request.start, 500_600_000)]
    export_records("acme", [flow_values(request), packets.untimed_values(request.answer()) + times])
    expect_a_backwards_guess()
  })
}

test "a one-way record's direction doesn't show which end began" {
  with_server(timed_config(base: demo_config), () => {
    request = Sent { ..misleading_requests()[0], length: 500ms }
    answer = Sent { ..request.answer(), start: request.start }
    export_records("acme", [
      flow_values(request) + [number(239, 1, size: 1)],
      flow_values(answer) + [number(239, 2, size: 1)],
    ])
    expect_a_backwards_guess()
  })
}
