// What the plan means for each weekend: who moves, and which dependencies stretch across the move.
import ./companies { Companies }
import ./config { Config }
import ./dates { Weekend }
import ./groups { Link }
import ./machines { Machine }
import ./queries
import ./state { State }

// These are in the order that they're listed.
pub type Status = conflict | uncertain | waived | shared | outside

// `other` is the weekend of the link's other end.
pub data Entry { status: Status, link: Link, other: Weekend }

pub data Agenda { moves: List<Machine>, entries: List<Entry> }

// Each machine that has a date, and each of the companies' own in the map that has none.
fn roster(state: State, companies: Companies) -> Map<Machine, Weekend> {
  var found = Map<Machine, Weekend>()
  for row in state.dates.rows.all() { found[row.key()] = :saturday(row.value()) }
  for row in state.dependencies.all() {
    (server, _, client) = row.key()
    for end in [client, server] {
      if companies.kind_of(end) is :machine and not found.has(end) { found[end] = :undated }
    }
  }

  found
}

// Returns none if its ends move together and there's no doubt about it.
fn status_of(config: Config, link: Link, is_split: Bool) -> Status? {
  if not is_split
      and not link.is_uncertain(groups.effect_of(config.companies, config.shared, link)) {
    return none
  }

  match (config.companies.kind_of(link.client), config.companies.kind_of(link.server)) {
    (:outsider, _) | (_, :outsider) => :outside
    _ if groups.is_shared(config.shared, link) => :shared
    _ if link.is_waived => :waived
    (:machine, :machine) if is_split => :conflict
    else => :uncertain
  }
}

pub fn agenda(state: State, config: Config, weekend: Weekend) -> Agenda {
  weekends = roster(state, config.companies)
  waived = state.waivers.waived()
  var entries = List<Entry>()
  for row in state.dependencies.all() {
    id = row.key()
    (server, client) = (weekends.get(id.0), weekends.get(id.2))
    if client != weekend and server != weekend { continue }
    link = queries.link_for(state, waived, id)
    status = status_of(config, link, is_split: client != server) else continue
    other = if client == weekend { server } else { client }
    entries.push(Entry { status, link, other: other else :undated })
  }

  entries.sort_with((a, b) => is_before(a, b))
  moves = weekends.filter_map((machine, its) => if its == weekend { some(machine) } else { none })
  Agenda { moves: moves.sorted(), entries }
}

fn is_before(a: Entry, b: Entry) -> Bool {
  if a.status != b.status { return Int(a.status) < Int(b.status) }
  if a.link.client != b.link.client { return a.link.client < b.link.client }
  if a.link.service != b.link.service { return a.link.service < b.link.service }
  a.link.server < b.link.server
}

// How many lines of these kinds a weekend's agenda has.
pub data Summary { machines: Int = 0, conflicts: Int = 0, uncertain: Int = 0 }

fn Summary.count(edit self, status: Status) {
  if status is :conflict { @conflicts += 1 }
  if status is :uncertain { @uncertain += 1 }
}

// Each Saturday that has machines, by date, and then the undated. There may be thousands, so this
// reads the map once for all of them.
pub fn summaries(state: State, config: Config) -> List<(Weekend, Summary)> {
  weekends = roster(state, config.companies)
  var found = Map.of_pairs([(Weekend.undated, Summary {})])
  for _, weekend in weekends { found.get_or_insert(weekend, Summary {}).machines += 1 }

  waived = state.waivers.waived()
  for row in state.dependencies.all() {
    id = row.key()
    (server, client) = (weekends.get(id.0), weekends.get(id.2))
    link = queries.link_for(state, waived, id)
    status = status_of(config, link, is_split: client != server) else continue
    if client is some(weekend) { found.get_or_insert(weekend, Summary {}).count(status) }
    if server is some(weekend) and server != client {
      found.get_or_insert(weekend, Summary {}).count(status)
    }
  }

  var listed = found.map((weekend, summary) => (weekend, summary))
  listed.sort_with((a, b) => a.0.is_before(b.0))
  listed
}
