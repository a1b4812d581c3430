import ./samples { address, machine, networks, two_companies }

test "a private address is its reporter's, and an alias is its owner's" {
  companies = two_companies()
  expect companies.place("acme", address("10.0.0.1")) == machine("acme:10.0.0.1")
  expect companies.place("bolt", address("10.0.0.1")) == machine("bolt:10.0.0.1")
  expect companies.place(none, address("10.0.0.1")) is none
  for reporter in [some("acme"), some("bolt"), none] {
    expect companies.place(reporter, address("100.64.2.5")) == machine("bolt:100.64.2.5")
  }
}

test "a public address that both companies see isn't taken for one machine either" {
  companies = two_companies()
  expect companies.place("acme", address("30.0.0.1"))
    != companies.place("bolt", address("30.0.0.1"))
}

test "what's behind an alias is its owner's at a gateway, and otherwise its reporter's" {
  companies = two_companies()
  real = address("10.0.0.1")
  expect companies.place_behind("acme", real, address("100.64.2.5")) == machine("acme:10.0.0.1")
  expect companies.place_behind(none, real, address("100.64.2.5")) == machine("bolt:10.0.0.1")
  expect companies.place_behind(none, real, address("100.64.1.5")) == machine("acme:10.0.0.1")
  expect companies.place_behind("acme", real, address("10.9.9.9")) == machine("acme:10.0.0.1")
  expect companies.place_behind(none, real, address("10.9.9.9")) is none
}

test "an address is a machine, an alias or an outsider" {
  companies = two_companies()
  expect companies.kind_of(machine("acme:fd00::1")) == :machine
  expect companies.kind_of(machine("acme:100.64.1.9")) == :untranslated
  expect companies.kind_of(machine("acme:8.8.8.8")) == :outsider
}

test "an alias may be its owner's own address, but not another company's" {
  var companies = two_companies()
  companies.all[0].networks += networks("100.64.1.0/28")
  expect companies.ambiguous_alias() is none
  expect companies.kind_of(machine("acme:100.64.1.9")) == :machine

  companies.all[0].aliases = networks(each("10.5.0.0/16", "100.64.0.0/16"))
  expect companies.ambiguous_alias() is not none
}
