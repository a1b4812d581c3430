// Reads the words of a planner's command.
import addr
import ./changes { Change }
import ./config { Config }
import ./dates { Weekend }
import ./directory
import ./machines { Address, Machine, Service }
import ./queries { Query }
import ./refusals { Refusal }
import ./state { State }
import ./waivers { Pattern }

pub type Command = query(Query) | change(Change)

pub fn parse(state: State, config: Config, words: [Str]) -> Command fails Refusal {
  match words {
    ["DEPENDENTS", name] => :query(:dependents(parse_machine(state, config, name)))
    ["DEPENDENCIES", name] => :query(:dependencies(parse_machine(state, config, name)))
    ["SERVICES"] => :query(:services)
    ["CLIENTS"] => :query(:clients)
    ["GROUPS"] => :query(:groups)
    ["GROUP", name] => :query(:group(parse_machine(state, config, name)))
    ["ROUTERS"] => :query(:routers)
    ["WAIVERS"] => :query(:waivers)
    ["WEEKEND", weekend] => :query(:weekend(parse_weekend(weekend)))
    ["PLAN"] => :query(:plan)
    ["WAIVE", client, service, server] =>
      :change(:waive(parse_pattern(state, config, client, service, server)))
    ["UNWAIVE", client, service, server] =>
      :change(:unwaive(parse_pattern(state, config, client, service, server)))
    ["MOVE", name, weekend] =>
      :change(:move(parse_machine(state, config, name), parse_weekend(weekend)))
    else => fail :unknown_command
  }
}

fn parse_pattern(state: State, config: Config, client: Str, service: Str, server: Str) -> Pattern {
  if client == "*" and service == "*" and server == "*" { fail Refusal.waives_all }
  Pattern {
    client: if client == "*" { none } else { parse_machine(state, config, client) },
    service: if service == "*" {
      none
    } else {
      Service.parse(service) else fail Refusal.bad_service
    },
    server: if server == "*" { none } else { parse_machine(state, config, server) },
  }
}

fn parse_weekend(text: Str) -> Weekend { Weekend.parse(text) else fail Refusal.bad_weekend }

// Reads a full name, or an address that just one machine in the map has.
fn parse_machine(state: State, config: Config, name: Str) -> Machine {
  // A word is read as a full name if it begins with a company's name, or isn't an address.
  spec companies = directory.companies(state)
  spec start = name.cut(':').0
  spec is_full = addr.parse(name) is none
    or companies.has(start)
    or any company in config.companies.all { company.name == start }
  claim if is_full {
    if Machine.parse(name) is some(named) { succeeds and result == named } else { fails }
  }

  // **Two companies.** An address is accepted exactly when one company has it, and no other.
  claim if not is_full and addr.parse(name) is some(ip) {
    every machine: Machine {
      (succeeds and result == machine)
        == (directory.is_at(state, Address.of(ip), machine) and every other: Machine {
          if directory.is_at(state, Address.of(ip), other) { other == machine }
        })
    }
  }

  address =
    bare_address(state, config, name) else return Machine.parse(name) else fail Refusal.bad_name

  found = directory.with_address(state, address)
  prove if found.size > 1 {
    found[0] != found[1]
      and every end in [found[0], found[1]] { directory.is_at(state, address, end) }
  }

  if found.size > 1 { fail Refusal.ambiguous(found) }
  found.first() else fail Refusal.never_seen
}

// A company may have a name like "cafe", and then "cafe:fd00::1" is a full name.
fn bare_address(state: State, config: Config, word: Str) -> Address? {
  ip = try addr.parse(word)
  start = word.cut(':').0
  is_company = config.companies.all.any(company => company.name == start)
    or directory.companies(state).has(start)
  if is_company { none } else { Address.of(ip) }
}
