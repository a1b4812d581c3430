// The operator's config file, which describes the two companies' networks.
import addr
import json { Json }
import net
import settings

pub type CompanyName = Text where is_company_name(it), "must be 1 to 32 of a-z, 0-9 and -"

fn is_company_name(name: Str) -> Bool {
  1 <= name.size <= 32 and name.bytes.all(byte => byte is 'a'..='z' | '0'..='9' | '-')
}

data CompanyEntry is Json { name: CompanyName, listen: Setting, routers: List<addr.Net> }

data ConfigFile is Json { companies: List<CompanyEntry> }

// A UDP port for one company's routers. The two companies' routers may have the same addresses, so
// it's the port that says whose a datagram is.
pub data Feed { name: Text, host: net.Host, port: net.Port, routers: List<addr.Net> }

pub data Config { feeds: List<Feed> }

pub fn Feed.admits(self, sender: addr.Addr) -> Bool {
  @routers.any(network => network.contains(sender))
}

// Call this inside `settings.load`.
pub fn read(file: Path) -> Config {
  given = settings.read_json<ConfigFile>(file)
  var feeds = List<Feed>()
  for company in given.companies {
    if feeds.any(feed => feed.name == company.name) {
      fail settings.invalid("--config", "the name {company.name} is used twice")
    }

    (host, port) = settings.parse_address(company.listen)
      else fail settings.invalid("--config", "`listen` for {company.name} must be HOST:PORT")
    if feeds.any(feed => feed.port == port) {
      fail settings.invalid("--config", "{company.name} needs a port of its own")
    }

    feeds.push(Feed { name: company.name, host, port, routers: company.routers })
  }

  Config { feeds }
}
