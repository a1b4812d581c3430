// The operator's config file, which describes the two companies' networks.
import addr
import json { Json }
import net
import settings
import ./companies { Companies, Company }
import ./groups { Shared }
import ./machines { Address }
import ./settling { Timing }

const gateways_name = "gateway"

type CompanyName = Text where is_company_name(it), "must be 1 to 32 of a-z, 0-9 and -"

fn is_company_name(name: Str) -> Bool {
  1 <= name.size <= 32 and name.bytes.all(byte => byte is 'a'..='z' | '0'..='9' | '-')
}

// An IPv4 network in IPv6's form wouldn't be seen to overlap one in the usual form.
type Network = addr.Net where it.first == it.first.unmapped(), "must be in plain IPv4 form"

data StaticEntry is Json { alias: addr.Addr, machine: addr.Addr }

data CompanyEntry is Json {
  name: CompanyName,
  listen: Setting,
  routers: List<addr.Net>,
  networks: List<Network>,
  aliases: List<Network> = [],
  static: List<StaticEntry> = [],
}

data GatewayEntry is Json { listen: Setting, routers: List<addr.Net> }

type Seconds = Int where 1 <= it <= 86_400

data ConfigFile is Json {
  companies: List<CompanyEntry>,
  gateway: GatewayEntry? = none,
  shared: List<Text> = [],
  wait_seconds: Seconds = 300,
  remember_seconds: Seconds = 3_600,
}

// A UDP port for one company's routers, or for the gateways that have a leg in each company. The
// companies' routers may have the same addresses, so it's the port that says whose a datagram is.
pub data Feed { company: Text?, host: net.Host, port: net.Port, routers: List<addr.Net> }

pub data Config { feeds: List<Feed>, companies: Companies, shared: List<Shared>, timing: Timing }

pub fn feed_name(company: Text?) -> Text { company else gateways_name }

pub fn Feed.admits(self, sender: addr.Addr) -> Bool {
  claim result == any network in @routers { network.contains(sender) }

  @routers.any(network => network.contains(sender))
}

// Call this inside `settings.load`.
pub fn read(file: Path) -> Config {
  given = settings.read_json<ConfigFile>(file)
  var feeds = List<Feed>()
  for entry in given.companies {
    add_feed(edit feeds, entry.name, entry.listen, entry.routers)
  }

  if given.gateway is some(entry) { add_feed(edit feeds, none, entry.listen, entry.routers) }

  var companies = Companies {
    all: given.companies.map(entry => Company {
      name: entry.name,
      networks: entry.networks.map(it => it),
      aliases: entry.aliases.map(it => it),
    }),
  }

  if companies.ambiguous_alias() is some(alias) {
    fail invalid("the alias {alias} overlaps another company's addresses")
  }

  for index, entry in given.companies {
    for StaticEntry { alias, machine } in entry.static {
      companies.add_static(companies.all[index], Address.of(alias), Address.of(machine)) catch e {
        fail invalid("{entry.name} has {alias} for {machine} in `static`, but {e}")
      }
    }
  }

  timing = Timing { wait: given.wait_seconds * 1s, remember: given.remember_seconds * 1s }
  Config {
    feeds,
    companies,
    shared: given.shared.map(text => parse_shared(companies, text)),
    timing,
  }
}

fn add_feed(edit feeds: List<Feed>, company: Text?, listen: Setting, routers: [addr.Net]) {
  name = feed_name(company)
  if feeds.any(feed => feed_name(feed.company) == name) {
    fail invalid("the name {name} is used twice")
  }

  (host, port) =
    settings.parse_address(listen) else fail invalid("`listen` for {name} must be HOST:PORT")
  if feeds.any(feed => feed.port == port) { fail invalid("{name} needs a port of its own") }
  feeds.push(Feed { company, host, port, routers })
}

fn parse_shared(companies: Companies, text: Str) -> Shared {
  shared = Shared.parse(text)
    else fail invalid("{text} in `shared` must be like udp/53, acme:10.0.0.9 or acme:10.8.0.0/16")
  if shared is :network(name, _) and not companies.all.any(company => company.name == name) {
    fail invalid("{text} in `shared` names no company")
  }

  shared
}

fn invalid(reason: LogLine) -> settings.Invalid { settings.invalid("--config", reason) }
