// Answers the planners' questions. Each answer is a list of lines.
import time
import ./companies { Companies }
import ./config { Config }
import ./dates { Weekend }
import ./dependency { Dependency, client_of, server_of, service_of }
import ./directory { check_seen }
import ./groups { Group, Link }
import ./links { group_of, links_to_group }
import ./machines { Machine, Service }
import ./refusals { Refusal }
import ./routers { Counter }
import ./state { State }
import ./waivers
import ./weekends

pub type Query =
  | dependents(Machine)
  | dependencies(Machine)
  | services
  | clients
  | groups
  | group(Machine)
  | routers
  | waivers
  | weekend(Weekend)
  | plan

pub fn answer(state: State, config: Config, query: Query) -> List<Text> fails Refusal {
  // GROUPS is a line for each of the groups that the dependencies make.
  claim if query is :groups {
    succeeds
      and result
        == groups.group(config.companies, config.shared, links_to_group(state, config.companies))
          .map(describe_group)
  }

  match query {
    :dependents(server) => {
      check_seen(state, server)
      state.dependencies.all().under(server).map(row => {
        id = row.key()
        describe(state, config, client_of(id), service_of(id), row.value())
      })
    }
    :dependencies(client) => {
      check_seen(state, client)
      state.dependencies.all_by(it => it.client).under(client).keys().sorted().map(id => {
        dependency = state.dependencies.get(id) else panic("an index has only rows")
        describe(state, config, server_of(id), service_of(id), dependency)
      })
    }
    :services => list_services(state, config.companies)
    :clients => list_clients(state, config.companies)
    :groups => groups.group(
      config.companies,
      config.shared,
      links_to_group(state, config.companies),
    ).map(describe_group)
    :group(member) => {
      check_seen(state, member)
      explain_group(state, config, member)
    }
    :routers => list_routers(state)
    :waivers => list_waivers(state)
    :weekend(weekend) => list_weekend(state, config, weekend)
    :plan => list_plan(state, config)
  }
}

fn describe(
  state: State,
  config: Config,
  other: Machine,
  service: Service,
  dependency: Dependency,
) -> Text {
  kind = if state.stand_ins.has(other) { "stand_in" } else { config.companies.kind_of(other).name }
  "{other} {service} kind={kind} {dependency}"
}

// Those with the most dependents come first, since they're the likeliest to be shared.
fn list_services(state: State, companies: Companies) -> List<Text> {
  var dependents = Map<(Machine, Service), Int>()
  for row in state.dependencies.all() {
    id = row.key()
    (service, server) = (service_of(id), server_of(id))
    if not companies.is_outsider(server) { dependents.increment((server, service)) }
  }

  dependents.entry_list()
    .sorted_by(entry => -entry.value)
    .map(entry => { "{entry.key.0} {entry.key.1} dependents={entry.value}" })
}

// Those with the most servers come first, since a monitor or a backup host ties them all together.
fn list_clients(state: State, companies: Companies) -> List<Text> {
  var servers = Map<(Machine, Service), Int>()
  for row in state.dependencies.all() {
    id = row.key()
    (client, service, server) = (client_of(id), service_of(id), server_of(id))
    if companies.kind_of(client) is :machine and not companies.is_outsider(server) {
      servers.increment((client, service))
    }
  }

  servers.entry_list()
    .sorted_by(entry => (-entry.value, entry.key))
    .map(entry => { "{entry.key.0} {entry.key.1} servers={entry.value}" })
}

fn describe_group(group: Group) -> Text {
  claim result.bytes
    == "size={group.members.size} uncertain={group.uncertain_links}".bytes
      + group.members.flat_map(member => " {member}".bytes)

  var line = "size={group.members.size} uncertain={group.uncertain_links}"
  for member in group.members { line.add(" {member}") }
  line
}

// The machine's group, and then each dependency that holds it together or makes it uncertain.
fn explain_group(state: State, config: Config, member: Machine) -> List<Text> {
  claim if succeeds {
    any each in groups.group(
      config.companies,
      config.shared,
      links_to_group(state, config.companies),
    ) {
      each.members.has(member) and result.first() == describe_group(each)
    }
  }

  links = links_to_group(state, config.companies)
  group = group_of(config, links, member)
  members = Set.of(group.members)
  var lines: List<Text> = [describe_group(group)]
  for link in links {
    if not members.has(link.client) and not members.has(link.server) { continue }
    effect = groups.effect_of(config.companies, config.shared, link)
    if effect is :ties { lines.push("ties {link} {figures(state, link)}") }
    if link.is_uncertain(effect) { lines.push("uncertain {link} {figures(state, link)}") }
  }

  lines
}

fn figures(state: State, link: Link) -> Dependency {
  state.dependencies.get(link.key()) else panic("links are made from rows")
}

fn list_routers(state: State) -> List<Text> {
  state.routers.all().map(row => {
    router = row.value()
    var line = "{row.key()} heard={time.Timestamp.of(router.last_heard.round_down(1s))}"
    for counter in Counter.all {
      if router.counts.get(counter) is some(count) { line.add(" {counter.name}={count}") }
    }

    line
  })
}

fn list_waivers(state: State) -> List<Text> {
  all = state.waivers.oldest_first()
  var covers = Map.of(all, waiver => (waiver.pattern, 0))
  for row in state.dependencies.all() {
    for pattern in waivers.patterns_for(row.key()) {
      if edit covers.get(pattern) is some(count) { count += 1 }
    }
  }

  all.map(waiver => {
    count = covers.get(waiver.pattern) else panic("each has a count")
    "{waiver.pattern} by={waiver.planner} covers={count}"
  })
}

fn list_weekend(state: State, config: Config, weekend: Weekend) -> List<Text> {
  agenda = weekends.agenda(state, config, weekend)
  agenda.moves.map(machine => "moves {machine}") + agenda.entries.map(entry => {
    "{entry.status.name} {entry.link} other={entry.other} {figures(state, entry.link)}"
  })
}

fn list_plan(state: State, config: Config) -> List<Text> {
  weekends.summaries(state, config).map(((weekend, counts)) => {
    "{weekend} machines={counts.machines} conflicts={counts.conflicts} uncertain={counts.uncertain}"
  })
}
