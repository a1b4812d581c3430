// Scenes of starting and stopping the server, and of who may use it. The rest are in scenes/.
import server/scenarios { checkpoint, send_sigterm, write_bytes }
import ./scenes/stage {
  arguments, ask, config_text, export, export_conversation, export_monitoring, send, settle, token,
  with_server, with_statics,
}

with scenarios

// Starts the server with a bad config, and returns its complaint.
fn complaint_about(text: Str) -> Text {
  var complaint = ""
  scenarios.run(main, autostart: false, files: [("config.json", text)], () => {
    result = scenarios.run_command(arguments.join(" "))
    expect result.exit_code == 2
    complaint = result.stderr
  })

  complaint
}

test "a config that could mix up the companies is refused" {
  (part, replacement, complaint) = each(
    (`"bolt"`, `"acme"`, "used twice"),
    (`"bolt"`, `"Bolt Ltd"`, "must be 1 to 32"),
    (":2056", ":2055", "a port of its own"),
    (`"bolt"`, `"gateway"`, "used twice"),
    ("100.64.2.0/24", "10.64.2.0/24", "overlaps"),
    ("100.64.2.0/24", "::ffff:10.64.2.0/120", "plain IPv4"),
    ("udp/53", "dns", "must be like"),
    ("acme:10.8", "acne:10.8", "names no company"),
    (":2056", "", "must be HOST:PORT"),
  )
  expect complaint_about(config_text.replace(part, replacement)).contains(complaint)
}

test "a static translation that can't be right is refused by name" {
  (alias, machine, complaint) = each(
    ("100.64.2.7", "10.0.0.7", "isn't within the company's `aliases`"),
    ("100.64.1.2", "10.0.0.3", "listed twice"),
    ("100.64.1.2", "10.0.0.2", "listed twice"),
    ("::ffff:100.64.1.2", "10.0.0.3", "listed twice"),
    ("100.64.1.3", "30.0.0.1", "isn't within the company's `networks`"),
    ("100.64.1.3", "100.64.1.9", "itself an alias"),
  )

  // Acme has machines at some of its aliases.
  text = with_statics([("100.64.1.2", "10.0.0.2"), (alias, machine)])
    .replace(`"], "aliases": ["100.64.1.`, `", "100.64.1.8/29"], "aliases": ["100.64.1.`)
  said = complaint_about(text)
  expect said.contains("{alias} for {machine}") and said.contains(complaint)
}

test "a shutdown doesn't wait for an idle planner" {
  with_server(scenario: () => {
    expect send("planner", "AUTH {token}") == "OK 0\n"
    since = checkpoint()
    send_sigterm()
    expect since.exit_codes() == [0] and checkpoint().at - since.at < 1000
  })
}

test "a sender that isn't listed is ignored, with one warning a minute" {
  with_server(config_text.replace("127.0.0.0/8", "192.0.2.0/24"), () => {
    since = checkpoint()
    for _ in 0..3 { export("acme", "hello") }
    expect ask("ROUTERS").is_empty()
    expect since.log_lines().count(line => line.contains("ignoring")) == 1
  })
}

test "nothing is shown without a planner's token" {
  (greeting, refusal) = each(
    ("ROUTERS", "ERR send AUTH first\n"),
    ("AUTH", "ERR send AUTH first\n"),
    ("AUTH 00000000000000000000000000000000", "ERR wrong token\n"),
  )
  with_server(scenario: () => {
    if each(false, true) {
      export_conversation("acme", "10.0.0.1:50000", "10.0.0.2:443")
      settle()
    }

    reply = write_bytes("stranger", "{greeting}\nROUTERS\n", 1s)
    expect reply.bytes() == refusal and reply.is_closed()
  })
}

test "nothing is changed without a planner's token" {
  greeting = each("", "AUTH\n", "AUTH 00000000000000000000000000000000\n")
  with_server(scenario: () => {
    export_monitoring()
    expect ask("WAIVE * tcp/22 *").is_empty()
    before = [ask("WAIVERS"), ask("PLAN")]
    for change in ["WAIVE * tcp/9100 *", "UNWAIVE * tcp/22 *", "MOVE acme:10.0.0.2 2027-03-06"] {
      expect write_bytes("stranger", "{greeting}{change}\n{change}\n", 1s).is_closed()
      scenarios.close("stranger")
    }

    expect [ask("WAIVERS"), ask("PLAN")] == before
  })
}

test "a line that isn't a command closes the connection" {
  line = each("HELLO", "MOVE acme:10.0.0.1", "GROUPS all")
  with_server(scenario: () => {
    reply = write_bytes("planner", "AUTH {token}\n{line}\nROUTERS\n", 1s)
    expect reply.bytes() == "OK 0\nERR unknown command\n" and reply.is_closed()
  })
}

test "a line may have 1,024 bytes, and a longer one closes the connection" {
  with_server(scenario: () => {
    expect send("planner", "AUTH {token}") == "OK 0\n"
    expect send("planner", "GROUPS".pad_end(1024)) == "OK 0\n"
    reply = write_bytes("planner", "{"GROUPS".pad_end(1025)}\n", 1s)
    expect reply.bytes() == "ERR line too long\n" and reply.is_closed()
  })
}
