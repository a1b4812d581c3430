// What the plan means for each weekend: who moves, and which dependencies stretch across the move.
import ./companies { Companies }
import ./config { Config }
import ./dates { Weekend }
import ./dependency { DependencyKey, client_of, server_of }
import ./groups { Link }
import ./links
import ./machines { Machine }
import ./state { State }

// These are in the order that they're listed.
pub type Status = conflict | uncertain | waived | shared | outside

// `other` is the weekend of the link's other end.
pub data Entry { status: Status, link: Link, other: Weekend }

pub data Agenda { moves: List<Machine>, entries: List<Entry> }

spec fn is_inside(companies: Companies, id: DependencyKey) -> Bool {
  companies.kind_of(client_of(id)) is :machine and companies.kind_of(server_of(id)) is :machine
}

// The dependency is between two of the companies' machines, and just one of them is on the weekend.
spec fn is_parted_by(
  state: State,
  companies: Companies,
  id: DependencyKey,
  weekend: Weekend,
) -> Bool {
  state.dependencies.row(id) is not none
    and is_inside(companies, id)
    and (state.dates.of(client_of(id)) == weekend) != (state.dates.of(server_of(id)) == weekend)
}

spec fn has_warning(state: State, config: Config, entries: [Entry], id: DependencyKey) -> Bool {
  any entry in entries {
    entry.link.key() == id
      and (entry.status is :conflict)
        == not (groups.is_shared(config.shared, entry.link) or state.waivers.covers(id))
  }
}

spec fn is_true_to(state: State, weekends: Map<Machine, Weekend>) -> Bool {
  every machine: Machine {
    (weekends.get(machine) else :undated) == state.dates.of(machine)
  }
}

// Each machine that has a date, and each of the companies' own in the map that has none.
fn roster(state: State, companies: Companies) -> Map<Machine, Weekend> {
  claim is_true_to(state, result)
  claim every id: DependencyKey {
    if state.dependencies.row(id) is not none and is_inside(companies, id) {
      result.has(client_of(id)) and result.has(server_of(id))
    }
  }

  var found = Map<Machine, Weekend>()
  for row in state.dates.rows.all() {
    invariant every machine, weekend in found { weekend == state.dates.of(machine) }
    invariant every machine: Machine {
      if state.dates.rows.row(machine) is not none and _rest.rows_left().get(machine) is none {
        found.has(machine)
      }
    }

    found[row.key()] = :saturday(row.value())
  }

  for row in state.dependencies.all() {
    invariant every done: DependencyKey {
      if state.dependencies.row(done) is not none
          and _rest.rows_left().get(done) is none
          and is_inside(companies, done) {
        found.has(client_of(done)) and found.has(server_of(done))
      }
    }

    id = row.key()
    (client, server) = (client_of(id), server_of(id))
    if companies.kind_of(client) is :machine { _ = found.get_or_insert(client, :undated) }
    if companies.kind_of(server) is :machine { _ = found.get_or_insert(server, :undated) }
  }

  found
}

// Returns none if its ends move together and there's no doubt about it.
fn status_of(config: Config, link: Link, is_split: Bool) -> Status? {
  if not is_split
      and not link.is_uncertain(groups.effect_of(config.companies, config.shared, link)) {
    return none
  }

  match (config.companies.kind_of(link.client), config.companies.kind_of(link.server)) {
    (:outsider, _) | (_, :outsider) => :outside
    _ if groups.is_shared(config.shared, link) => :shared
    _ if link.is_waived => :waived
    (:machine, :machine) if is_split => :conflict
    else => :uncertain
  }
}

pub fn agenda(state: State, config: Config, weekend: Weekend) -> Agenda {
  // **Weekends.** A dependency between two weekends is listed under each, and it's a conflict
  // unless it's shared or waived.
  claim every id: DependencyKey {
    if is_parted_by(state, config.companies, id, weekend) {
      has_warning(state, config, result.entries, id)
    }
  }

  weekends = roster(state, config.companies)
  waived = state.waivers.waived()
  var entries = List<Entry>()
  for row in state.dependencies.all() {
    invariant every done: DependencyKey {
      if is_parted_by(state, config.companies, done, weekend)
          and _rest.rows_left().get(done) is none {
        has_warning(state, config, entries, done)
      }
    }

    id = row.key()
    (client, server) = (weekends.get(client_of(id)), weekends.get(server_of(id)))
    if client != weekend and server != weekend { continue }
    link = links.link_for(state, waived, id)
    status = status_of(config, link, is_split: client != server) else continue
    other = if client == weekend { server } else { client }
    entries.push(Entry { status, link, other: other else :undated })
  }

  entries.sort_with((a, b) => is_before(a, b))
  moves = weekends.filter_map((machine, its) => if its == weekend { some(machine) } else { none })
  Agenda { moves: moves.sorted(), entries }
}

fn is_before(a: Entry, b: Entry) -> Bool {
  if a.status != b.status { return Int(a.status) < Int(b.status) }
  if a.link.client != b.link.client { return a.link.client < b.link.client }
  if a.link.service != b.link.service { return a.link.service < b.link.service }
  a.link.server < b.link.server
}

// How many lines of these kinds a weekend's agenda has.
pub data Summary { machines: Int = 0, conflicts: Int = 0, uncertain: Int = 0 }

fn Summary.count(edit self, status: Status) {
  if status is :conflict { @conflicts += 1 }
  if status is :uncertain { @uncertain += 1 }
}

// Each Saturday that has machines, by date, and then the undated. There may be thousands, so this
// reads the map once for all of them.
pub fn summaries(state: State, config: Config) -> List<(Weekend, Summary)> {
  weekends = roster(state, config.companies)
  var found = Map.of_pairs([(Weekend.undated, Summary {})])
  for _, weekend in weekends { found.get_or_insert(weekend, Summary {}).machines += 1 }

  waived = state.waivers.waived()
  for row in state.dependencies.all() {
    id = row.key()
    (client, server) = (weekends.get(client_of(id)), weekends.get(server_of(id)))
    link = links.link_for(state, waived, id)
    status = status_of(config, link, is_split: client != server) else continue
    if client is some(weekend) { found.get_or_insert(weekend, Summary {}).count(status) }
    if server is some(weekend) and server != client {
      found.get_or_insert(weekend, Summary {}).count(status)
    }
  }

  var listed = found.map((weekend, summary) => (weekend, summary))
  listed.sort_with((a, b) => a.0.is_before(b.0))
  listed
}
