import ./samples { machine, two_companies }

// Each link is like "acme:10.0.0.1 tcp/443 acme:10.0.0.2".
fn groups_of(links: [Text], shared: [Text] = []) -> List<Group> {
  parsed = links.map(text => {
    [client, service, server] = text.words().list()[..] else panic("a typo")
    Link {
      client: machine(client),
      service: Service.parse(service) else panic("a typo"),
      server: machine(server),
    }
  })

  group(two_companies(), shared.map(text => Shared.parse(text) else panic("a typo")), parsed)
}

fn names(found: [Group]) -> List<Text> {
  found.map(each => each.members.map(member => "{member}").join(" "))
}

test "a chain of dependencies is one group, even across the companies" {
  found = groups_of([
    "acme:10.0.0.7 tcp/443 acme:10.0.0.8",
    "acme:10.0.0.1 tcp/443 acme:10.0.0.2",
    "bolt:10.0.0.7 tcp/22 acme:10.0.0.2",
  ])
  expect names(found)
    == ["acme:10.0.0.1 acme:10.0.0.2 bolt:10.0.0.7", "acme:10.0.0.7 acme:10.0.0.8"]
}

test "a shared service or machine ties nobody, but its other services still do" {
  links: List<Text> = [
    "acme:10.0.0.1 udp/53 acme:10.0.0.3",
    "acme:10.0.0.2 tcp/445 acme:10.0.0.3",
    "acme:10.8.0.1 tcp/22 acme:10.0.0.1",
    "bolt:10.8.0.1 tcp/22 bolt:10.0.0.1",
  ]
  expect names(groups_of(links, ["udp/53", each("acme:10.8.0.0/16", "acme:10.8.0.1")])) == [
    "acme:10.0.0.2 acme:10.0.0.3",
    "bolt:10.0.0.1 bolt:10.8.0.1",
    "acme:10.0.0.1",
    "acme:10.8.0.1",
  ]
}

test "outsiders and aliases tie nobody, and an alias makes a group uncertain" {
  found = groups_of([
    "acme:10.0.0.1 tcp/443 acme:8.8.8.8",
    "acme:10.0.0.2 tcp/443 acme:8.8.8.8",
    "bolt:100.64.2.1 tcp/443 acme:10.0.0.2",
    "acme:10.0.0.3 tcp/443 bolt:100.64.2.1",
  ])
  expect names(found) == ["acme:10.0.0.1", "acme:10.0.0.2", "acme:10.0.0.3"]
  expect found.map(each => each.uncertain_links) == [0, 1, 1]
}

type HostNumber = Int where 1 <= it <= 8

test "two machines share a group exactly when a chain of links joins them" (
  pairs: List<(HostNumber, HostNumber)>,
) {
  var model = List.filled_by(9, host => host)
  for (a, b) in pairs {
    (from, to) = (model[a], model[b])
    model = model.map(label => if label == from { to } else { label })
  }

  found = groups_of(pairs.map(((a, b)) => "acme:10.0.0.{a} tcp/1 acme:10.0.0.{b}"))
  for (a, _) in pairs {
    for (_, b) in pairs {
      both = found.count(
        each => each.members.has(machine("acme:10.0.0.{a}"))
          and each.members.has(machine("acme:10.0.0.{b}"))
      )
      expect both == if model[a] == model[b] { 1 } else { 0 }
    }
  }
}
