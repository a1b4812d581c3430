import ./packets { ack, rst, syn }
import ./records { Start }
import ./samples { flow_key, noon }

fn seen(router: u64, key: FlowKey, bytes: u64, tcp_flags: u8 = ack) -> Conversation {
  Conversation.of(Sighting {
    key,
    span: Span { start: noon, end: noon + 1s },
    traffic: Traffic { bytes, packets: 1, tcp_flags, start: Start { tick: 0 } },
    exporter: Exporter(router),
    vantage: Vantage(router),
  })
}

// Returns the new bytes to and from the server, and whether the conversation is new.
fn counted(edit conversation: Conversation, request: FlowKey) -> (i128, i128, Bool)? {
  use = try conversation.count(key_for(request), false, false)
  expect use.client == request.source.machine and use.server == request.destination.machine
  expect "{use.service}" == "tcp/443"
  (use.bytes_to_server, use.bytes_from_server, use.is_new_conversation)
}

test "a conversation counts once it's answered, and later copies add only what's new" {
  client = each("acme:10.0.0.1:50000", "acme:10.0.0.3:50000", "bolt:10.0.0.2:50000")
  request = flow_key(client, "acme:10.0.0.2:443")
  var conversation = seen(1, request, 100)
  expect counted(edit conversation, request) is none

  conversation.merge(seen(2, request.reversed(), 900))
  expect counted(edit conversation, request) == (100, 900, true)

  conversation.merge(seen(2, request, 100))
  conversation.merge(seen(1, request.reversed(), 950))
  expect counted(edit conversation, request) == (0, 50, false)
}

test "a refused attempt never counts, however many routers saw it" {
  request = flow_key("acme:10.0.0.1:50000", "acme:10.0.0.2:443")
  var conversation = seen(0, request, 60, syn)
  for router in 1..5 {
    conversation.merge(seen(u64(router), request, 60, syn))
    conversation.merge(seen(u64(router), request.reversed(), 40, rst | ack))
  }

  expect counted(edit conversation, request) is none
}
