// PLANNER_TOKENS=name:token,… who-depends --listen HOST:PORT --config FILE [--data DIR]
//
// Collects flow records from two companies' routers over UDP, and tells planners over TCP which
// machines depend on which. README.md describes the config and the commands.
import cli
import net
import settings
import system
import tasks
import server/config as server_config { Tokens }
import server/listener
import server/saved_state
import ./collector
import ./config { Config }
import ./state { database }
import ./talk

data Options is cli.Cli {
  listen: net.Address,  // where planners connect
  config: cli.File,     // the JSON file that describes the companies
  data: cli.File?,      // the folder that holds the map (data by default)
}

fn serve(address: net.Address, setup: Config, tokens: Tokens) {
  sockets = setup.feeds.map(feed => net.listen_udp(feed.host, feed.port))
  has_listened = listener.serve(
    address.host,
    address.port,
    talk.options,
    port => Console.line("listening on {address.line_with_port(port)}"),
    connection => talk.handle_connection(edit connection, setup, tokens),
    talk.send_goodbye,
    background: () => collector.run(setup, sockets),
  )
  if not has_listened { tasks.quit(1) }
}

// The exit code is 2 for a bad setting, 3 if the data is in use, 4 if it's damaged, and 1 for any
// other failure.
fn main() {
  system.private_file_modes()  // so that this machine's other users can't read what it saves
  options = cli.read<Options>("who-depends")
  setup = settings.load(() => config.read(cli.given<Options>().config.path()))
  tokens = server_config.tokens_from_env("PLANNER_TOKENS")
  data: Path = options.data?.path() else "data"
  with saved_state.Store = database.open_in(data, saved_state.Options {}) {
    database.upkeep().run(() => serve(options.listen, setup, tokens))
  }
}
