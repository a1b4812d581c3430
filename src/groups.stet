// Sorts machines into the groups that have to move together.
import addr
import graph
import ./companies { Companies }
import ./dependency { DependencyKey, key_of }
import ./machines { Machine, Service }

// Something that the operator says everyone shares, and so ties nobody to anybody.
pub type Shared = service(Service) | network(company: Text, addr.Net)

// Reads "udp/53", "acme:10.0.0.9" or "acme:10.8.0.0/16".
pub fn Shared.parse(text: Str) -> Shared? {
  (company, rest) = text.cut(':')
  addresses = rest else return :service(try Service.parse(text))
  :network(company, try addr.parse_net(addresses))
}

// `has_stand_in` is true if a translator has used either end's address in place of another.
pub data Link {
  client: Machine,
  service: Service,
  server: Machine,
  has_stand_in: Bool = false,
  is_waived: Bool = false,
}

pub fn Link.key(self) -> DependencyKey { key_of(@client, @service, @server) }

pub Link is Shown {
  fn text(self) -> Text { "{@client} {@service} {@server}" }
}

pub fn is_shared(shared: [Shared], link: Link) -> Bool {
  // The operator listed its service, or a network of the company that one of its ends is in.
  claim result == any each in shared {
    (each is :service(service) and service == link.service)
      or (each is :network(company, network) and any end in [link.client, link.server] {
        end.company == company and network.contains(end.address.ip())
      })
  }

  shared.any(each => match each {
    :service(service) => service == link.service
    :network(company, network) =>
      is_in(link.client, company, network) or is_in(link.server, company, network)
  })
}

fn is_in(machine: Machine, company: Str, network: addr.Net) -> Bool {
  machine.company == company and network.contains(machine.address.ip())
}

pub type Effect =
  | ties       // Its ends have to move together.
  | uncertain  // They would, but an end is only known by an alias.
  | nothing

pub fn effect_of(companies: Companies, shared: [Shared], link: Link) -> Effect {
  // Only what's shared or waived is exempt, so it doesn't matter how small or how rare a dependency
  // is.
  spec are_machines =
    companies.kind_of(link.client) is :machine and companies.kind_of(link.server) is :machine
  claim (result is :ties) == (are_machines and not is_shared(shared, link) and not link.is_waived)

  if link.is_waived or is_shared(shared, link) { return :nothing }
  match (companies.kind_of(link.client), companies.kind_of(link.server)) {
    (:machine, :machine) => :ties
    (:outsider, _) | (_, :outsider) => :nothing
    else => :uncertain
  }
}

// True if it may tie its group to machines that it doesn't name. A stand-in's own traffic can't be
// told from that whose translation was lost.
pub fn Link.is_uncertain(self, effect: Effect) -> Bool {
  effect is :uncertain or (effect is :ties and @has_stand_in)
}

// Returns a label for each of `count` numbered machines, which is the same throughout a group.
fn labels_for(count: u32, ties: [(u32, u32)]) -> List<Size> {
  // **Groups.** Two machines that are tied are never in different groups.
  claim result.size == count
  claim every (a, b) in ties {
    if a < count and b < count { result[a] == result[b] }
  }

  var sets = graph.UnionFind.new()
  for at, (a, b) in ties {
    invariant every i in 0..at {
      sets.smallest_in_set(ties[i].0) == sets.smallest_in_set(ties[i].1)
    }

    _ = sets.union(a, b)
  }

  sets.labels(count)
}

// `members` is in order. `uncertain_links` counts the dependencies that may tie it to more.
pub data Group { members: List<Machine> = [], uncertain_links: Int = 0 }

pub spec fn is_listed(found: [Group], machine: Machine) -> Bool {
  any group in found { group.members.has(machine) }
}

// Each of the two is in a group, and any group that has one of them has the other.
pub spec fn are_together(found: [Group], a: Machine, b: Machine) -> Bool {
  is_listed(found, a) and every group in found { group.members.has(a) == group.members.has(b) }
}

// Each of the companies' own machines in `links` is in one group. The largest come first.
pub fn group(companies: Companies, shared: [Shared], links: [Link]) -> List<Group> {
  // **Groups.** The two ends of a tie are listed, and always in the same group.
  claim every link in links {
    if effect_of(companies, shared, link) is :ties {
      are_together(result, link.client, link.server)
    }
  }

  var numbers = Map<Machine, u32>(), ties = List<(u32, u32)>(), uncertain_ends = List<u32>()
  for at, link in links {
    invariant every _, number in numbers { number < numbers.size }
    invariant every done in links[..at] {
      if effect_of(companies, shared, done) is :ties {
        numbers.get(done.client) is some(a)
          and numbers.get(done.server) is some(b)
          and ties.has((a, b))
      }
    }

    client = number_of(edit numbers, companies, link.client)
    server = number_of(edit numbers, companies, link.server)
    effect = effect_of(companies, shared, link)
    if effect is :ties {
      (some(a), some(b)) = (client, server) else panic("only machines are tied")
      ties.push((a, b))
    }

    if link.is_uncertain(effect) and (client else server) is some(end) { uncertain_ends.push(end) }
  }

  labels = labels_for(u32(numbers.size), ties)
  in_order(gather(numbers, labels, uncertain_ends))
}

// Makes a group of the machines with each label.
fn gather(numbers: Map<Machine, u32>, labels: [Size], uncertain_ends: [u32]) -> List<Group> {
  claim every a, m in numbers {
    every b, n in numbers {
      if m < labels.size and n < labels.size and labels[m] == labels[n] {
        are_together(result, a, b)
      }
    }
  }

  var by_label = Map<Int, Group>()
  for machine, number in numbers {
    invariant every label: Int {
      every each: Machine {
        (by_label.get(label) is some(found) and found.members.has(each))
          == (numbers.get(each) is some(n) and not _rest.has(each) and labels.get(n) == label)
      }
    }

    by_label.get_or_insert(labels[number], Group {}).members.push(machine)
  }

  for number in uncertain_ends {
    invariant every label: Int {
      every each: Machine {
        (by_label.get(label) is some(found) and found.members.has(each))
          == (numbers.get(each) is some(n) and labels.get(n) == label)
      }
    }

    by_label.get_or_insert(labels[number], Group {}).uncertain_links += 1
  }

  by_label.values()
}

fn in_order(take found: List<Group>) -> List<Group> {
  claim every a: Machine {
    every b: Machine {
      if are_together(old found, a, b) { are_together(result, a, b) }
    }
  }

  for edit each in found { each.members.sort() }
  found.sort_with((a, b) => {
    if a.members.size != b.members.size {
      a.members.size > b.members.size
    } else {
      a.members[0] < b.members[0]
    }
  })

  found
}

// Numbers the companies' own machines as they turn up.
fn number_of(edit numbers: Map<Machine, u32>, companies: Companies, machine: Machine) -> u32? {
  if companies.kind_of(machine) is not :machine { return none }
  next = u32(numbers.size)
  numbers.get_or_insert(machine, next)
}
