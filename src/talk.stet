// Handles one planner's connection: it reads each line, parses it, and sends the reply.
import cores
import error
import net
import server/auth_throttle
import server/config { Tokens }
import server/listener
import server/rules
import server/saved_state
import ./changes
import ./commands
import ./config as setup { Config }
import ./queries
import ./refusals { Refusal }
import ./state { database }

const max_line_size = 1_024

pub const options: listener.Options = listener.Options {
  idle_timeout: 10m,
  request_read_timeout: 30s,
  shutdown_timeout: 4s,
}

pub fn handle_connection(edit connection: listener.Connection, config: Config, tokens: Tokens) {
  // The map is never read for a client who hasn't given a planner's token.
  claim before queries.answer(_, _, _) { auth_throttle.verify_token_text returned :valid(_) }

  // Nor can a refusal give any of it away, since such a client is only ever sent these words.
  claim before listener.Connection.send(_, bytes) {
    auth_throttle.verify_token_text returned :valid(_)
      or bytes == "ERR send AUTH first\n"
      or bytes == "ERR wrong token\n"
      or bytes == "ERR busy\n"
  }

  claim before saved_state.Database.state(_) { auth_throttle.verify_token_text returned :valid(_) }

  // Nor can such a client change anything.
  claim before saved_state.Database.change(_, _, _) {
    auth_throttle.verify_token_text returned :valid(_)
  }

  greeting = connection.read_line(max_line_size).utf8_lossy()
  ["AUTH", token] = greeting.words().list() else return connection.send("ERR send AUTH first\n")
  planner = match auth_throttle.verify_token_text(connection.socket, token, tokens) {
    :valid(name) => name
    :invalid => return connection.send("ERR wrong token\n")
    :try_later => return connection.send("ERR busy\n")
  }

  connection.send("OK 0\n")
  loop {
    connection.mark_idle()  // A shutdown doesn't wait for a connection that is between requests.
    line = connection.read_line(max_line_size).utf8_lossy()
    lines = respond(config, planner, line) catch refusal {
      connection.send("ERR {refusal.message()}\n")

      // The client may be speaking some other protocol.
      if refusal is :unknown_command { return }
      continue
    }

    connection.send("OK {lines.size}\n")
    for each in lines { connection.send("{each}\n") }
  }
}

// A mistake in a change's words is refused before `save`, even if the store is busy or can't save.
fn respond(config: Config, planner: Str, line: Str) -> List<Text> {
  words = line.words().list()
  answer_query(config, words) else save(config, planner, words)
}

// Returns none if the words are a change.
fn answer_query(config: Config, words: [Str]) -> List<Text>? {
  state = database.state()
  :query(query) = commands.parse(state, config, words) else return none

  // A long answer mustn't keep the routers' datagrams waiting.
  cores.compute(() => queries.answer(state, config, query)) else fail Refusal.busy
}

// Returns once the change is on the disk.
fn save(config: Config, planner: Str, words: [Str]) -> List<Text> fails Refusal {
  database.change(rules.no_caller(), (state, _) => {
    // They're read again, since another company's machine may have turned up at an address in them.
    :change(change) = commands.parse(state, config, words) else panic("these words are a change")
    changes.apply(edit state, config, planner, change)
  }) catch error.Error(e) {
    Log.line("couldn't save a planner's change: {e}")
    fail if e.had_no_effect() { Refusal.not_saved } else { Refusal.maybe_saved }
  }
}

pub fn send_goodbye(socket: net.Conn, reason: listener.EndReason) {
  match reason {
    :full => _ = Net.write(socket, "ERR busy\n")
    :too_long => _ = Net.write(socket, "ERR line too long\n")
    :draining | :idle | :stopped(_) | :closed | :aborted => {}
  }
}
