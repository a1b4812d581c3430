import ./conversation { Conversation, Sighting }
import ./records { Traffic }
import ./roles { Exporter }
import ./samples { flow_key, noon }
import ./tally { Vantage }

fn use_at(start: Moment) -> Use {
  key = flow_key("acme:10.0.0.1:50000", "acme:10.0.0.2:53", 17)
  request = Sighting {
    key,
    span: Span { start, end: start },
    traffic: Traffic { bytes: 70, packets: 1, tcp_flags: 0, first_tick: 0 },
    exporter: Exporter(1),
    vantage: Vantage(1),
  }

  var both = Conversation.of(request)
  both.merge(Conversation.of(Sighting { ..request, key: key.reversed() }))
  both.count(key, false, false) else panic("it was answered")
}

test "a dependency sums up its uses" {
  var dependency = Dependency.established_by(use_at(noon))
  dependency.add(use_at(noon + 31 * 24h))
  dependency.add(use_at(noon - 31 * 24h))
  expect "{dependency}"
    == "rhythm=monthly days=3 first=2026-12-08 last=2027-02-08"
      + " conversations=3 bytes_in=210 bytes_out=210 basis=ports"
}
