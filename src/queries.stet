// Answers the planners' questions. Each answer is a list of lines.
import time
import ./config { Config }
import ./dependency { Dependency }
import ./machines { Machine, Service }
import ./routers { Counter }
import ./state { State }

pub type Query = dependents(Machine) | dependencies(Machine) | routers

pub table Refusal | message: Str {
  unknown_command | "unknown command"
  bad_name        | "a machine's name is like acme:10.0.0.1"
  busy            | "busy"
  never_seen      | "that machine isn't in the map"
}

pub fn parse(words: [Str]) -> Query fails Refusal {
  match words {
    ["DEPENDENTS", name] => :dependents(parse_machine(name))
    ["DEPENDENCIES", name] => :dependencies(parse_machine(name))
    ["ROUTERS"] => :routers
    else => fail :unknown_command
  }
}

fn parse_machine(name: Str) -> Machine { Machine.parse(name) else fail Refusal.bad_name }

pub fn answer(state: State, config: Config, query: Query) -> List<Text> fails Refusal {
  match query {
    :dependents(server) => {
      check_seen(state, server)
      state.dependencies.all().under(server).map(row => {
        (_, service, client) = row.key()
        describe(config, client, service, row.value())
      })
    }
    :dependencies(client) => {
      check_seen(state, client)
      state.dependencies.all_with_key(it => it.client, client).map(row => {
        (server, service, _) = row.key()
        describe(config, server, service, row.value())
      })
    }
    :routers => list_routers(state)
  }
}

// An empty list for a mistyped name would say that the machine is safe to switch off.
fn check_seen(state: State, machine: Machine) {
  as_server = state.dependencies.count_under(machine)
  as_client = state.dependencies.count_by(it => it.client, machine)
  if as_server == 0 and as_client == 0 { fail Refusal.never_seen }
}

fn describe(config: Config, other: Machine, service: Service, dependency: Dependency) -> Text {
  "{other} {service} kind={config.companies.kind_of(other).name} {dependency}"
}

fn list_routers(state: State) -> List<Text> {
  state.routers.all().map(row => {
    router = row.value()
    var line = "{row.key()} heard={time.Timestamp.of(router.last_heard.round_down(1s))}"
    for counter in Counter.all {
      if router.counts.get(counter) is some(count) { line.add(" {counter.name}={count}") }
    }

    line
  })
}
