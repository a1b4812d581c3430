// Keeps the internet from filling the map, by having most outside hosts share a row.
import ./companies { Companies }
import ./dependency { DependencyKey, client_of, key_of, server_of, service_of }
import ./machines { Machine }
import ./state { State }

// For each machine, service and direction.
const max_hosts = 100

// The row that a dependency shares if it has none of its own.
pub fn shared_row(companies: Companies, id: DependencyKey) -> DependencyKey {
  key_of(
    shared_name(companies, client_of(id)),
    service_of(id),
    shared_name(companies, server_of(id)),
  )
}

fn shared_name(companies: Companies, end: Machine) -> Machine {
  if companies.is_outsider(end) { Machine.outside(end.company) } else { end }
}

// The row that a dependency's conversations are added to. Rows are never removed, so that's the
// same one each time.
pub fn row_for(state: State, companies: Companies, id: DependencyKey) -> DependencyKey {
  claim result == id or result == shared_row(companies, id)

  // A saved row stays in use, and the companies' own machines never share one.
  claim if state.dependencies.row(id) is not none { result == id }
  claim if not companies.is_outsider(client_of(id)) and not companies.is_outsider(server_of(id)) {
    result == id
  }

  shared = shared_row(companies, id)
  if shared == id or state.dependencies.has(id) { return id }
  if state.dependencies.has(shared) or is_full(state, companies, id) { shared } else { id }
}

// True if there's no room for another row like this one, which has an outside host.
fn is_full(state: State, companies: Companies, id: DependencyKey) -> Bool {
  (client, service, server) = (client_of(id), service_of(id), server_of(id))
  var hosts = 0
  if not companies.is_outsider(server) {
    for row in state.dependencies.all().under((server, service)) {
      if companies.is_outsider(client_of(row.key())) { hosts += 1 }
      if hosts == max_hosts { return true }
    }
  } else if not companies.is_outsider(client) {
    for row in state.dependencies.all_with_key(it => it.client, (client, service)) {
      if companies.is_outsider(server_of(row.key())) { hosts += 1 }
      if hosts == max_hosts { return true }
    }
  } else {
    return true  // Two outside hosts never get a row of their own.
  }

  false
}
