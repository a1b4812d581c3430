// Adds what's new in a conversation to its dependency's row in the map.
import ./companies { Companies }
import ./conversation { Conversation }
import ./dependency { Dependency, DependencyKey, client_of, key_of, server_of, service_of }
import ./machines { Endpoint, FlowKey, Machine, Protocol, Service }
import ./outside
import ./state { State }

pub fn count(edit state: State, companies: Companies, key: FlowKey, edit counted: Conversation) {
  // **The map's bytes.** One row gains just the bytes that are newly marked as counted, each in its
  // own direction, and no other row changes. It's the conversation's own dependency, except that an
  // outside host may go by its company's shared name.
  claim if counted.request(key) is none { identical(state.dependencies, (old state).dependencies) }
  claim if counted.request(key) is some(request) {
    from_source = counted.counted_from(:source) - (old counted).counted_from(:source)
    from_destination = counted.counted_from(:destination) - (old counted).counted_from(:destination)
    own = dependency.key_for(request)
    any id in [own, outside.shared_row(companies, own)] {
      is_row_of(companies, id, request)
        and state.dependencies.differs_only_at((old state).dependencies, id)
        and ((request == key and has_gained(old state, state, id, from_source, from_destination))
          or (request == key.reversed()
            and has_gained(old state, state, id, from_destination, from_source)))
    }
  }

  claim only_grows(old state, state)

  use = counted.count(
    key,
    is_source_known: is_known_service(state, key.protocol, key.source),
    is_destination_known: is_known_service(state, key.protocol, key.destination),
  ) else return
  id = outside.row_for(state, companies, key_of(use.client, use.service, use.server))
  if not state.dependencies.update(id, known => known.add(use)) {
    state.dependencies.insert(id, Dependency.established_by(use))
  }
}

fn is_known_service(state: State, protocol: Protocol, end: Endpoint) -> Bool {
  service = Service { protocol, port: end.port }
  state.dependencies.count_by(it => it.known_service, (end.machine, service)) > 0
}

pub spec fn only_grows(before: State, after: State) -> Bool {
  every id: DependencyKey {
    if before.dependencies.row(id) is some(was) {
      after.dependencies.row(id) is some(now) and now.includes(was)
    }
  }
}

spec fn is_row_of(companies: Companies, id: DependencyKey, request: FlowKey) -> Bool {
  is_name_of(companies, client_of(id), request.source.machine)
    and is_name_of(companies, server_of(id), request.destination.machine)
    and service_of(id) == Service { protocol: request.protocol, port: request.destination.port }
}

spec fn is_name_of(companies: Companies, name: Machine, end: Machine) -> Bool {
  name == end or (companies.is_outsider(end) and name == Machine.outside(end.company))
}

spec fn has_gained(
  before: State,
  after: State,
  id: DependencyKey,
  to_server: Int,
  from_server: Int,
) -> Bool {
  (was, now) = (before.dependencies.row(id), after.dependencies.row(id))
  (now?.bytes_to_server else 0) == (was?.bytes_to_server else 0) + to_server
    and (now?.bytes_from_server else 0) == (was?.bytes_from_server else 0) + from_server
}
