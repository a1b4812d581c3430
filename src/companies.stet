// Decides whose machine an address is.
import addr
import ./machines { Address, Machine }
import ./statics { Statics }

// `networks` holds the company's own machines, and may overlap another company's. `aliases` holds
// the addresses that it's known by outside, such as its translators' pools, which only it uses.
pub data Company { name: Text, networks: List<addr.Net>, aliases: List<addr.Net> }

pub data Companies { all: List<Company>, statics: Statics = Statics.new() }

pub type Kind =
  | machine       // one of a company's own machines
  | untranslated  // an alias, which may stand for any number of them
  | outsider      // anything else, such as a host on the internet

fn covers(networks: [addr.Net], address: Address) -> Bool {
  claim result == any network in networks { network.contains(address.ip()) }

  networks.any(network => network.contains(address.ip()))
}

spec fn Companies.is_alias_of(self, name: Str, address: Address) -> Bool {
  any company in @all { company.name == name and covers(company.aliases, address) }
}

spec fn Companies.is_alias(self, address: Address) -> Bool {
  any company in @all { covers(company.aliases, address) }
}

// **Whose it is.** An alias is its owner's, and any other address is its reporter's. At a gateway,
// it's the company's whose alias it's behind. `stand_in` is the address itself if it wasn't
// translated.
pub spec fn Companies.is_placed(
  self,
  machine: Machine,
  reporter: Text?,
  address: Address,
  stand_in: Address,
) -> Bool {
  machine.address == address
    and if @is_alias(address) {
      @is_alias_of(machine.company, address)
    } else if reporter is some(name) {
      machine.company == name
    } else {
      @is_alias_of(machine.company, stand_in)
    }
}

fn Companies.alias_owner(self, address: Address) -> Text? {
  claim (result is not none) == @is_alias(address)
  claim if result is some(name) { @is_alias_of(name, address) }

  company = try @all.first_where(company => covers(company.aliases, address))
  company.name
}

// `reporter` is the company whose router saw the address. A gateway between the companies has none,
// so it can only speak of aliases.
pub fn Companies.place(self, reporter: Text?, address: Address) -> Machine? {
  claim (result is none) == (reporter is none and not @is_alias(address))
  claim if result is some(machine) { @is_placed(machine, reporter, address, address) }

  Machine { company: try (@alias_owner(address) else reporter), address }
}

// Places an address that a translator replaces by `stand_in`. Only a gateway goes by whose alias
// that is, since a company's own translator may redirect the other's alias to a machine of its own.
pub fn Companies.place_behind(self, reporter: Text?, real: Address, stand_in: Address) -> Machine? {
  claim (result is none) == (reporter is none and not @is_alias(real) and not @is_alias(stand_in))
  claim if result is some(machine) { @is_placed(machine, reporter, real, stand_in) }

  // Whatever it translates, one company's router never names another's private machine.
  claim if reporter is some(name) and result is some(machine) {
    machine.company == name or @is_alias(machine.address)
  }

  @place(reporter else @alias_owner(stand_in), real)
}

// **Two companies.** What two companies' routers report is one machine only if it's at one address
// that the operator has declared to be an alias.
pub proof fn companies_stay_apart(companies: Companies, a: Text, b: Text, x: Address, y: Address) {
  require a != b
  claim if companies.place(a, x) == companies.place(b, y) { x == y and companies.is_alias(x) }
}

pub fn Companies.kind_of(self, machine: Machine) -> Kind {
  // An address in its company's networks is a machine, even if it's an alias too.
  spec named = @all.filter(company => company.name == machine.company)
  claim (result is :machine) == (named.size > 0 and covers(named[0].networks, machine.address))

  company = @all.first_where(company => company.name == machine.company) else return :outsider
  if covers(company.networks, machine.address) { return :machine }
  if covers(company.aliases, machine.address) { :untranslated } else { :outsider }
}

pub fn Companies.is_outsider(self, machine: Machine) -> Bool { @kind_of(machine) is :outsider }

// Returns an alias that another company also uses, and so could mean either's machine.
pub fn Companies.ambiguous_alias(self) -> addr.Net? {
  for owner in @all {
    for other in @all {
      if other.name == owner.name { continue }
      for alias in owner.aliases {
        if other.networks.any(it => it.overlaps(alias)) { return alias }
        if other.aliases.any(it => it.overlaps(alias)) { return alias }
      }
    }
  }

  none
}

pub type BadStatic = not_an_alias | listed_twice | not_a_machine | machine_is_alias

pub BadStatic is Shown {
  fn text(self) -> LogLine {
    match self {
      :not_an_alias => "its alias isn't within the company's `aliases`"
      :listed_twice => "its alias is listed twice"
      :not_a_machine => "its machine isn't within the company's `networks`"
      :machine_is_alias => "its machine is itself an alias"
    }
  }
}

pub fn Companies.add_static(edit self, company: Company, alias: Address, machine: Address)
    fails BadStatic {
  if not covers(company.aliases, alias) { fail :not_an_alias }
  if not covers(company.networks, machine) { fail :not_a_machine }
  if @alias_owner(machine) is not none { fail :machine_is_alias }
  is_new = @statics.add(
    Machine { company: company.name, address: alias },
    Machine { company: company.name, address: machine },
  )
  if not is_new { fail :listed_twice }
}
