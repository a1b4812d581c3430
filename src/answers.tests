import ./machines { udp }
import ./records { Start }
import ./samples { noon }

fn sent(tcp_flags: u8, bytes: u64 = 120) -> Sign {
  sign_of(tcp, Traffic { bytes, packets: 2, tcp_flags, start: Start { tick: 0 } })
}

const silence = Sign.attempt_or_refusal

test "attempts, refusals and scans aren't answered conversations" {
  (client, server) = each(
    (sent(syn), silence),
    (sent(syn), sent(rst | ack)),
    (sent(syn, bytes: 900), sent(rst | ack, bytes: 900)),
    (sent(syn | rst | ack), sent(rst | ack)),
    (sent(syn | rst), sent(syn | ack)),  // a half-open scan
    (sent(ack), sent(rst)),
    (sent(psh | ack, bytes: 900), sent(rst | ack)),
    (sent(0), sent(0)),
    (sent(syn | rst | ack), sent(0)),
    (sent(0, bytes: 900), silence),
    (
      sign_of(udp, Traffic { bytes: 70, packets: 1, tcp_flags: 0, start: Start { tick: 0 } }),
      silence,
    ),
  )
  expect not is_answered(client, server) and not is_answered(server, client)
}

test "a connection is answered, even if only its middle was seen or it ended with a reset" {
  (client, server) = each(
    (sent(syn | ack | fin), sent(syn | ack | fin)),
    (sent(ack), sent(ack)),
    (sent(syn | ack | psh | rst), sent(syn | ack | rst)),
    (sent(0, bytes: 3000), sent(0)),  // a backup, from a router that gives no flags
  )
  expect is_answered(client, server) and is_answered(server, client)
}

test "the answered time ends when one end falls silent" {
  client = Signs.of(:data, Span { start: noon, end: noon + 9h })
  server = Signs.of(:data, Span { start: noon + 1s, end: noon + 1h })
    .joined(Signs.of(:attempt_or_refusal, Span { start: noon + 2h, end: noon + 9h }))
  expect answered_span(client, server) == Span { start: noon + 1s, end: noon + 1h }
}
