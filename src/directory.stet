// Finds the machines that are in the map.
import ./dependency { client_of, server_of }
import ./machines { Address, Machine }
import ./refusals { Refusal }
import ./state { State }

const last_address = Address { high: u64.max_value(), low: u64.max_value() }

pub fn has(state: State, machine: Machine) -> Bool {
  state.dependencies.count_under(machine) > 0
    or state.dependencies.all_by(it => it.client).under(machine).limit(1).count() > 0
}

// An empty list for a mistyped name would say that the machine is safe to switch off.
pub fn check_seen(state: State, machine: Machine) {
  if not has(state, machine) { fail Refusal.never_seen }
}

// The companies with a machine in the map, which may include some that have left the config. The
// rows are in order of company, so this reads just the first of each.
pub fn companies(state: State) -> Set<Text> {
  var found = Set<Text>()
  var servers = state.dependencies.all().limit(1).keys()
  while servers.first() is some(id) {
    server = server_of(id)
    if not server.is_shared_name() { found.add(server.company) }
    servers = state.dependencies.all().after(last_of(server.company)).limit(1).keys()
  }

  var clients = state.dependencies.all_by(it => it.client).limit(1).keys()
  while clients.first() is some(id) {
    client = client_of(id)
    if not client.is_shared_name() { found.add(client.company) }
    clients =
      state.dependencies.all_by(it => it.client).after(last_of(client.company)).limit(1).keys()
  }

  found
}

fn last_of(company: Str) -> Machine { Machine { company, address: last_address } }

pub spec fn is_at(state: State, address: Address, machine: Machine) -> Bool {
  machine.address == address and companies(state).has(machine.company) and has(state, machine)
}

// They're in order of company.
pub fn with_address(state: State, address: Address) -> List<Machine> {
  claim every machine: Machine { result.has(machine) == is_at(state, address, machine) }
  claim result.all_distinct(machine => machine)

  candidates = companies(state).keys().map(company => Machine { company, address })
  prove every machine: Machine {
    candidates.has(machine)
      == (machine.address == address and companies(state).has(machine.company))
  }

  candidates.filter(machine => has(state, machine)).sorted()
}
