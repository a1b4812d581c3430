// What the scenes share. A scene runs the real main on a simulated network, disk and clock, and
// plays its routers and its planners.
import server/scenarios { udp_connect_to, wait, write_bytes }
import ../main
import ../packets { Sent, Value, flow_values, nat_event, session_closed, session_opened }

// ## The server

pub const config_text = """
  \{
    "companies": [
      \{"name": "acme", "listen": "127.0.0.1:2055", "routers": ["127.0.0.0/8"],
       "networks": ["10.0.0.0/8"], "aliases": ["100.64.1.0/24"]},
      \{"name": "bolt", "listen": "127.0.0.1:2056", "routers": ["127.0.0.1/32"],
       "networks": ["10.0.0.0/8"], "aliases": ["100.64.2.0/24"]}
    ],
    "gateway": \{"listen": "127.0.0.1:2057", "routers": ["127.0.0.1/32"]},
    "shared": ["udp/53", "acme:10.8.0.0/16"],
    "wait_seconds": 2
  }
  """

pub const demo_config: Str = embed "../../demo/config.json"

// `base` has to end with its `wait_seconds`.
pub fn timed_config(
  wait_seconds: Int = 2,
  remember_seconds: Int = 20,
  base: Str = config_text,
) -> Text {
  (untimed, some(_)) = base.cut_text(`"wait_seconds"`) else panic("it has no wait")
  "{untimed}\"wait_seconds\": {wait_seconds}, \"remember_seconds\": {remember_seconds}}"
}

// Each entry is an alias and its machine.
pub fn with_statics(acme: [(Str, Str)], bolt: [(Str, Str)] = []) -> Text {
  var text: Text = config_text
  for (aliases, entries) in [(`["100.64.1.0/24"]`, acme), (`["100.64.2.0/24"]`, bolt)] {
    listed =
      entries.map(((alias, machine)) => "\{\"alias\": \"{alias}\", \"machine\": \"{machine}\"}")
    text = text.replace(aliases, "{aliases}, \"static\": [{listed.join(", ")}]")
  }

  text
}

pub const token = "5f0c1b7e9a2d4c6f8e3b1a7d9c5e2f40"
pub const bobs_token = "0d1e2f3a4b5c6d7e8f9a0b1c2d3e4f5a"
pub const arguments: [Str] = ["--listen", "127.0.0.1:8090", "--config", "config.json"]

pub fn with_server(text: Str = config_text, scenario: fn()) {
  given = arguments.map(word => "{word}") + ["PLANNER_TOKENS=ann:{token},bob:{bobs_token}"]
  scenarios.run(
    main.main,
    settings: given.map(word => word[..]),
    files: [("config.json", text)],
    () => {
      udp_connect_to("acme", 2055)
      udp_connect_to("bolt", 2056)
      udp_connect_to("gateway", 2057)
      scenario()
    },
  )
}

// Waits long enough for a flow to reach the map, unless it's held for a translation.
pub fn settle() { wait(8s) }

// ## Routers

// Sends a datagram from the named router, which never gets a reply.
pub fn export(router: Str, datagram: [u8]) {
  expect write_bytes(router, datagram, 100ms).bytes().is_empty()
}

// A request that has just ended.
pub fn recent(from: Str, to: Str) -> Sent { Sent { from, to, start: Clock.now() - 2s } }

// Exports both directions of a conversation that has just ended, as NetFlow 5.
pub fn export_conversation(router: Str, from: Str, to: Str) {
  request = recent(from, to)
  export(router, packets.netflow5(Clock.now(), [request, request.answer()]))
}

// This and the next two send IPFIX.
pub fn export_records(router: Str, records: [List<Value>]) {
  export(router, packets.ipfix(Clock.now(), records))
}

pub fn export_flows(router: Str, flows: [Sent]) {
  export_records(router, flows.map(flow => flow_values(flow)))
}

pub fn export_session(router: Str, before: Sent, after: Sent) {
  export_records(router, [
    nat_event(session_opened, before.start, before, after),
    nat_event(session_closed, before.start + before.length, before, after),
  ])
}

// Puts a monitor in the map, 10.0.0.9, which watches both 10.0.0.2 and 10.0.0.4.
pub fn export_monitoring() {
  for host in [2, 4] {
    export_conversation("acme", "10.0.0.9:50000", "10.0.0.{host}:9100")
  }

  settle()
}

// ## Planners

pub fn send(connection: Str, request: Str) -> Text {
  write_bytes(connection, "{request}\n", 10s).bytes().utf8_lossy()
}

// The fields that depend on when the scene runs. With traffic that may span midnight, all of
// `calendar` do.
pub const dates: [Str] = ["first", "last"]
pub const calendar: [Str] = ["first", "last", "rhythm", "days"]

// Asks on a new connection, and returns the answer's lines, `without` the fields of those names.
pub fn ask(request: Str, without: [Str] = []) -> List<Text> {
  expect send("planner", "AUTH {token}") == "OK 0\n"
  reply = send("planner", request)
  scenarios.close("planner")
  lines = reply.lines()
  expect lines[0] == "OK {lines.size - 1}"
  lines[1..].map(line => line.split(' ').filter(word => not without.has(word.cut('=').0)).join(" "))
}

// The figures of a dependency with one conversation, without its `dates`.
pub const totals = "rhythm=once days=1 conversations=1 bytes_in=1000 bytes_out=9000 basis=handshake"

pub const totals_by_ports =
  "rhythm=once days=1 conversations=1 bytes_in=1000 bytes_out=9000 basis=ports"
