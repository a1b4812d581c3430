// Answers the planners' questions. Each answer is a list of lines.
import addr
import time
import ./companies { Companies }
import ./config { Config }
import ./dates { Weekend }
import ./dependency { Dependency, DependencyKey }
import ./directory
import ./groups { Group, Link }
import ./machines { Address, Machine, Service }
import ./routers { Counter }
import ./state { State }
import ./waivers { Waived }
import ./weekends

pub type Query =
  | dependents(Machine)
  | dependencies(Machine)
  | services
  | clients
  | groups
  | group(Machine)
  | routers
  | waivers
  | weekend(Weekend)
  | plan

pub type Refusal =
  | unknown_command
  | bad_name
  | bad_service
  | bad_weekend
  | busy
  | not_a_machine
  | never_seen
  | ambiguous(List<Machine>)
  | waives_all
  | no_waiver
  | not_saved
  | maybe_saved

pub fn Refusal.message(self) -> Text {
  match self {
    :unknown_command => "unknown command"
    :bad_name => "a machine's name is like acme:10.0.0.1"
    :bad_service => "a service is like tcp/443"
    :bad_weekend => "a weekend is a Saturday like 2027-03-06, or none"
    :busy => "busy"
    :not_a_machine => "only the companies' own machines are in groups"
    :never_seen => "that machine isn't in the map"
    :ambiguous(machines) =>
      "that address could be {machines.map(each => "{each}").join(" or ")}, so give a full name"
    :waives_all => "a waiver must name a client, a service or a server"
    :no_waiver => "there's no such waiver"
    :not_saved => "that couldn't be saved, and nothing has changed"
    :maybe_saved => "that may or may not have been saved"
  }
}

pub fn parse(state: State, config: Config, words: [Str]) -> Query fails Refusal {
  match words {
    ["DEPENDENTS", name] => :dependents(parse_machine(state, config, name))
    ["DEPENDENCIES", name] => :dependencies(parse_machine(state, config, name))
    ["SERVICES"] => :services
    ["CLIENTS"] => :clients
    ["GROUPS"] => :groups
    ["GROUP", name] => :group(parse_machine(state, config, name))
    ["ROUTERS"] => :routers
    ["WAIVERS"] => :waivers
    ["WEEKEND", weekend] => :weekend(parse_weekend(weekend))
    ["PLAN"] => :plan
    else => fail :unknown_command
  }
}

// Reads a full name, or an address that just one machine in the map has.
pub fn parse_machine(state: State, config: Config, name: Str) -> Machine {
  // A word is read as a full name if it begins with a company's name, or isn't an address.
  spec companies = directory.companies(state)
  spec start = name.cut(':').0
  spec is_full = addr.parse(name) is none
    or companies.has(start)
    or any company in config.companies.all { company.name == start }
  claim if is_full {
    if Machine.parse(name) is some(named) { succeeds and result == named } else { fails }
  }

  // **Two companies.** An address is accepted exactly when one company has it, and no other.
  claim if not is_full and addr.parse(name) is some(ip) {
    every machine: Machine {
      (succeeds and result == machine)
        == (directory.is_at(state, Address.of(ip), machine) and every other: Machine {
          if directory.is_at(state, Address.of(ip), other) { other == machine }
        })
    }
  }

  address =
    bare_address(state, config, name) else return Machine.parse(name) else fail Refusal.bad_name

  found = directory.with_address(state, address)
  prove if found.size > 1 {
    found[0] != found[1]
      and every end in [found[0], found[1]] { directory.is_at(state, address, end) }
  }

  if found.size > 1 { fail Refusal.ambiguous(found) }
  found.first() else fail Refusal.never_seen
}

// A company may have a name like "cafe", and then "cafe:fd00::1" is a full name.
fn bare_address(state: State, config: Config, word: Str) -> Address? {
  ip = try addr.parse(word)
  start = word.cut(':').0
  is_company = config.companies.all.any(company => company.name == start)
    or directory.companies(state).has(start)
  if is_company { none } else { Address.of(ip) }
}

pub fn parse_weekend(text: Str) -> Weekend { Weekend.parse(text) else fail Refusal.bad_weekend }

pub fn answer(state: State, config: Config, query: Query) -> List<Text> fails Refusal {
  // GROUPS is a line for each of the groups that the dependencies make.
  claim if query is :groups {
    succeeds
      and result
        == groups.group(config.companies, config.shared, links_to_group(state, config.companies))
          .map(describe_group)
  }

  match query {
    :dependents(server) => {
      check_seen(state, server)
      state.dependencies.all().under(server).map(row => {
        (_, service, client) = row.key()
        describe(state, config, client, service, row.value())
      })
    }
    :dependencies(client) => {
      check_seen(state, client)
      state.dependencies.all_by(it => it.client).under(client).keys().sorted().map(id => {
        dependency = state.dependencies.get(id) else panic("an index has only rows")
        describe(state, config, id.0, id.1, dependency)
      })
    }
    :services => list_services(state, config.companies)
    :clients => list_clients(state, config.companies)
    :groups => groups.group(
      config.companies,
      config.shared,
      links_to_group(state, config.companies),
    ).map(describe_group)
    :group(member) => {
      check_seen(state, member)
      explain_group(state, config, member)
    }
    :routers => list_routers(state)
    :waivers => list_waivers(state)
    :weekend(weekend) => list_weekend(state, config, weekend)
    :plan => list_plan(state, config)
  }
}

// An empty list for a mistyped name would say that the machine is safe to switch off.
pub fn check_seen(state: State, machine: Machine) {
  if not directory.has(state, machine) { fail Refusal.never_seen }
}

fn describe(
  state: State,
  config: Config,
  other: Machine,
  service: Service,
  dependency: Dependency,
) -> Text {
  kind = if state.stand_ins.has(other) { "stand_in" } else { config.companies.kind_of(other).name }
  "{other} {service} kind={kind} {dependency}"
}

// The dependencies that the groups are made from. Outside hosts tie nobody, and may have more rows
// than could be copied, so each machine has only the first of those, to get it listed.
pub fn links_to_group(state: State, companies: Companies) -> List<Link> {
  claim every link in result { is_saved(state, link) }
  claim every link: Link {
    if is_saved(state, link) { is_covered(companies, result, link) }
  }

  waived = state.waivers.waived()
  var links = List<Link>(), listed = Set<Machine>()
  for row in state.dependencies.all() {
    invariant every machine in listed { has_end(links, machine) }
    invariant every link: Link {
      if is_saved(state, link)
          and _rest.rows_left().get((link.server, link.service, link.client)) is none {
        is_covered(companies, links, link)
      }
    }

    id = row.key()
    (server, _, client) = id
    is_needed = match (companies.is_outsider(client), companies.is_outsider(server)) {
      (false, false) => true
      (false, true) => listed.add(client)
      (true, false) => listed.add(server)
      (true, true) => false
    }

    if is_needed { links.push(link_for(state, waived, id)) }
  }

  links
}

pub fn link_for(state: State, waived: Waived, id: DependencyKey) -> Link {
  (server, service, client) = id
  has_stand_in = state.stand_ins.has(client) or state.stand_ins.has(server)
  Link { client, service, server, has_stand_in, is_waived: waived.covers(id) }
}

pub spec fn is_saved(state: State, link: Link) -> Bool {
  state.dependencies.row((link.server, link.service, link.client)) is not none
    and link.has_stand_in == (state.stand_ins.has(link.client) or state.stand_ins.has(link.server))
    and link.is_waived == state.waivers.covers(link.key())
}

// The link is there itself, unless it has an outside host. Then its other end is there.
spec fn is_covered(companies: Companies, links: [Link], link: Link) -> Bool {
  match (companies.is_outsider(link.client), companies.is_outsider(link.server)) {
    (false, false) => links.has(link)
    (false, true) => has_end(links, link.client)
    (true, false) => has_end(links, link.server)
    (true, true) => true
  }
}

spec fn has_end(links: [Link], machine: Machine) -> Bool {
  any link in links { link.client == machine or link.server == machine }
}

// Those with the most dependents come first, since they're the likeliest to be shared.
fn list_services(state: State, companies: Companies) -> List<Text> {
  var dependents = Map<(Machine, Service), Int>()
  for row in state.dependencies.all() {
    (server, service, _) = row.key()
    if not companies.is_outsider(server) { dependents.increment((server, service)) }
  }

  dependents.entry_list()
    .sorted_by(entry => -entry.value)
    .map(entry => { "{entry.key.0} {entry.key.1} dependents={entry.value}" })
}

// Those with the most servers come first, since a monitor or a backup host ties them all together.
fn list_clients(state: State, companies: Companies) -> List<Text> {
  var servers = Map<(Machine, Service), Int>()
  for row in state.dependencies.all() {
    (server, service, client) = row.key()
    if companies.kind_of(client) is :machine and not companies.is_outsider(server) {
      servers.increment((client, service))
    }
  }

  servers.entry_list()
    .sorted_by(entry => (-entry.value, entry.key))
    .map(entry => { "{entry.key.0} {entry.key.1} servers={entry.value}" })
}

fn describe_group(group: Group) -> Text {
  claim result.bytes
    == "size={group.members.size} uncertain={group.uncertain_links}".bytes
      + group.members.flat_map(member => " {member}".bytes)

  var line = "size={group.members.size} uncertain={group.uncertain_links}"
  for member in group.members { line.add(" {member}") }
  line
}

pub fn group_of(config: Config, links: [Link], member: Machine) -> Group {
  all = groups.group(config.companies, config.shared, links)
  all.first_where(each => each.members.has(member)) else fail Refusal.not_a_machine
}

// The machine's group, and then each dependency that holds it together or makes it uncertain.
fn explain_group(state: State, config: Config, member: Machine) -> List<Text> {
  claim if succeeds {
    any each in groups.group(
      config.companies,
      config.shared,
      links_to_group(state, config.companies),
    ) {
      each.members.has(member) and result.first() == describe_group(each)
    }
  }

  links = links_to_group(state, config.companies)
  group = group_of(config, links, member)
  members = Set.of(group.members)
  var lines: List<Text> = [describe_group(group)]
  for link in links {
    if not members.has(link.client) and not members.has(link.server) { continue }
    effect = groups.effect_of(config.companies, config.shared, link)
    if effect is :ties { lines.push("ties {link} {figures(state, link)}") }
    if link.is_uncertain(effect) { lines.push("uncertain {link} {figures(state, link)}") }
  }

  lines
}

fn figures(state: State, link: Link) -> Dependency {
  state.dependencies.get(link.key()) else panic("links are made from rows")
}

fn list_routers(state: State) -> List<Text> {
  state.routers.all().map(row => {
    router = row.value()
    var line = "{row.key()} heard={time.Timestamp.of(router.last_heard.round_down(1s))}"
    for counter in Counter.all {
      if router.counts.get(counter) is some(count) { line.add(" {counter.name}={count}") }
    }

    line
  })
}

fn list_waivers(state: State) -> List<Text> {
  all = state.waivers.oldest_first()
  var covers = Map.of(all, waiver => (waiver.pattern, 0))
  for row in state.dependencies.all() {
    for pattern in waivers.patterns_for(row.key()) {
      if edit covers.get(pattern) is some(count) { count += 1 }
    }
  }

  all.map(waiver => {
    count = covers.get(waiver.pattern) else panic("each has a count")
    "{waiver.pattern} by={waiver.planner} covers={count}"
  })
}

fn list_weekend(state: State, config: Config, weekend: Weekend) -> List<Text> {
  agenda = weekends.agenda(state, config, weekend)
  agenda.moves.map(machine => "moves {machine}") + agenda.entries.map(entry => {
    "{entry.status.name} {entry.link} other={entry.other} {figures(state, entry.link)}"
  })
}

fn list_plan(state: State, config: Config) -> List<Text> {
  weekends.summaries(state, config).map(((weekend, counts)) => {
    "{weekend} machines={counts.machines} conflicts={counts.conflicts} uncertain={counts.uncertain}"
  })
}
