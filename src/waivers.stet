// The dependencies that planners accept may stretch across a move.
import server/store
import ./dependency { DependencyKey, client_of, server_of, service_of }
import ./machines { Machine, Service }

// A part that's none stands for any.
pub data Pattern { client: Machine?, service: Service?, server: Machine? }

pub Pattern is Shown {
  fn text(self) -> Text { "{or_any(@client)} {or_any(@service)} {or_any(@server)}" }
}

// It's saved as its parts, and not as its text.
pub Pattern is store.Row

fn or_any<T: Shown>(part: T?) -> Text {
  if part is some(named) { "{named}" } else { "*" }
}

pub spec fn Pattern.matches(self, id: DependencyKey) -> Bool {
  (@client is none or @client == client_of(id))
    and (@service is none or @service == service_of(id))
    and (@server is none or @server == server_of(id))
}

// The patterns that match a dependency. Looking these up is much faster than trying each of
// thousands of waivers.
pub fn patterns_for(id: DependencyKey) -> [Pattern; 8] {
  claim every pattern: Pattern { result.has(pattern) == pattern.matches(id) }

  (client, service, server) = (client_of(id), service_of(id), server_of(id))
  [
    Pattern { client, service, server },
    Pattern { client, service, server: none },
    Pattern { client, service: none, server },
    Pattern { client, service: none, server: none },
    Pattern { client: none, service, server },
    Pattern { client: none, service, server: none },
    Pattern { client: none, service: none, server },
    Pattern { client: none, service: none, server: none },
  ]
}

pub data Waiver { pattern: Pattern, planner: Text }

// A key can't have optional parts, so this has the pattern's text.
pub data WaiverIndexes { pattern: store.Index<Text> }

pub WaiverIndexes is store.Indexes<Int, Waiver> {
  fn add_keys(edit self, _number: Int, waiver: Waiver) { @pattern.add_unique("{waiver.pattern}") }
}

// They're numbered in the order that they were made, which a clock can't be trusted with.
pub type Waivers { rows: store.Table<Int, Waiver, store.InMemory, WaiverIndexes> = store.Table() }

pub Waivers is store.Tables

pub fn Waivers.new() -> Waivers { Waivers {} }

pub fn Waivers.add(edit self, waiver: Waiver) {
  if @rows.find(it => it.pattern, "{waiver.pattern}") is not none { return }
  latest = @rows.all().reversed().limit(1).keys().first() else 0
  @rows.insert(latest + 1, waiver)
}

// Returns false if there's no such waiver.
pub fn Waivers.remove(edit self, pattern: Pattern) -> Bool {
  (number, _) = @rows.find(it => it.pattern, "{pattern}") else return false
  @rows.remove(number)
  true
}

pub fn Waivers.oldest_first(self) -> List<Waiver> { @rows.all().values() }

pub spec fn Waivers.covers(self, id: DependencyKey) -> Bool {
  any (_, waiver) in @rows.entries() { waiver.pattern.matches(id) }
}

// The waivers' patterns, gathered to be tried on many dependencies.
pub type Waived { patterns: Set<Pattern> }

pub fn Waivers.waived(self) -> Waived {
  claim every id: DependencyKey { result.covers(id) == @covers(id) }

  Waived { patterns: Set.of(@rows.all().to_list().map(((_, waiver)) => waiver.pattern)) }
}

pub fn Waived.covers(self, id: DependencyKey) -> Bool {
  claim result == any pattern in @patterns { pattern.matches(id) }

  not @patterns.is_empty() and patterns_for(id).any(pattern => @patterns.has(pattern))
}
