// Reads the map's dependencies as links, with all that decides whether they tie their machines.
import ./companies { Companies }
import ./config { Config }
import ./dependency { DependencyKey, client_of, key_of, server_of, service_of }
import ./groups { Group, Link }
import ./machines { Machine }
import ./refusals { Refusal }
import ./state { State }
import ./waivers { Waived }

pub fn link_for(state: State, waived: Waived, id: DependencyKey) -> Link {
  (client, server) = (client_of(id), server_of(id))
  has_stand_in = state.stand_ins.has(client) or state.stand_ins.has(server)
  Link { client, service: service_of(id), server, has_stand_in, is_waived: waived.covers(id) }
}

// The dependencies that the groups are made from. Outside hosts tie nobody, and may have more rows
// than could be copied, so each machine has only the first of those, to get it listed.
pub fn links_to_group(state: State, companies: Companies) -> List<Link> {
  claim every link in result { is_saved(state, link) }
  claim every link: Link {
    if is_saved(state, link) { is_covered(companies, result, link) }
  }

  waived = state.waivers.waived()
  var links = List<Link>(), listed = Set<Machine>()
  for row in state.dependencies.all() {
    invariant every machine in listed { has_end(links, machine) }
    invariant every link: Link {
      if is_saved(state, link)
          and _rest.rows_left().get(key_of(link.client, link.service, link.server)) is none {
        is_covered(companies, links, link)
      }
    }

    id = row.key()
    (client, server) = (client_of(id), server_of(id))
    is_needed = match (companies.is_outsider(client), companies.is_outsider(server)) {
      (false, false) => true
      (false, true) => listed.add(client)
      (true, false) => listed.add(server)
      (true, true) => false
    }

    if is_needed { links.push(link_for(state, waived, id)) }
  }

  links
}

pub fn group_of(config: Config, links: [Link], member: Machine) -> Group {
  all = groups.group(config.companies, config.shared, links)
  all.first_where(each => each.members.has(member)) else fail Refusal.not_a_machine
}

pub spec fn is_saved(state: State, link: Link) -> Bool {
  state.dependencies.row(key_of(link.client, link.service, link.server)) is not none
    and link.has_stand_in == (state.stand_ins.has(link.client) or state.stand_ins.has(link.server))
    and link.is_waived == state.waivers.covers(link.key())
}

// The link is there itself, unless it has an outside host. Then its other end is there.
spec fn is_covered(companies: Companies, links: [Link], link: Link) -> Bool {
  match (companies.is_outsider(link.client), companies.is_outsider(link.server)) {
    (false, false) => links.has(link)
    (false, true) => has_end(links, link.client)
    (true, false) => has_end(links, link.server)
    (true, true) => true
  }
}

spec fn has_end(links: [Link], machine: Machine) -> Bool {
  any link in links { link.client == machine or link.server == machine }
}
