// The stored data. A flow waits in `inbox`, is joined into one of the `conversations`, and ends up
// in one of the `dependencies`.
import xxh
import server/saved_state
import server/store
import ./conversation { Sighting }
import ./dates { Dates }
import ./dependency { Dependency, DependencyKey, client_of, server_of, service_of }
import ./forgotten { Forgotten }
import ./ipfix { Context }
import ./machines { Endpoint, FlowKey, Machine, Service }
import ./routers { Counter, Router }
import ./span { Span }
import ./tracked { Tracked, TrackedKey, max_silence }
import ./translations { Translations }
import ./waivers { Waivers }

// `changed` is when its exporter last said something new.
pub data SavedContext { context: Context, changed: Moment }

pub data ContextIndexes { age: store.Index<(Text, Moment)> }

pub ContextIndexes is store.Indexes<(Text, u64), SavedContext> {
  fn add_keys(edit self, key: (Text, u64), saved: SavedContext) { @age.add((key.0, saved.changed)) }
}

// One datagram's flows. If a gateway's flow has an address that could be either company's, it's in
// `unplaced`, as the sighting that it would be for each.
pub data Delivery {
  router: Text,
  arrived: Moment,
  sightings: List<Sighting>,
  unplaced: List<List<Sighting>> = [],
}

// Each is in one of the first two. Those that are still waiting for a sure answer are never
// hurried. Those that fall due together are counted in the order that they began.
pub data TrackedIndexes {
  due: store.Index<(Moment, Moment)>,
  answer_due: store.Index<(Moment, Moment)>,
  reported_as: store.Index<(u64, Moment)>,
}

pub TrackedIndexes is store.Indexes<TrackedKey, Tracked> {
  fn add_keys(edit self, id: TrackedKey, tracked: Tracked) {
    for report in tracked.reported_as {
      if report != id.0 { @reported_as.add((digest_of(report), id.1)) }
    }

    turn = (tracked.due, tracked.conversation.span.start)
    if tracked.phase is :gathering and not tracked.conversation.is_surely_answered() {
      @answer_due.add(turn)
    } else {
      @due.add(turn)
    }
  }
}

// It's the same for both directions, and much quicker to look up than a whole key. Others may share
// it.
fn digest_of(flow: FlowKey) -> u64 { end_digest(flow.source) +% end_digest(flow.destination) }

fn end_digest(end: Endpoint) -> u64 {
  xxh.xxh64(end.machine.address.low.be_bytes(), seed: end.machine.address.high ^ u64(end.port))
}

pub data DependencyIndexes {
  client: store.Index<(Machine, Service)>,
  known_service: store.Index<(Machine, Service)>,
}

pub DependencyIndexes is store.Indexes<DependencyKey, Dependency> {
  fn add_keys(edit self, key: DependencyKey, dependency: Dependency) {
    @client.add((client_of(key), service_of(key)))
    if dependency.basis is :handshake { @known_service.add((server_of(key), service_of(key))) }
  }
}

pub data FingerprintIndexes { arrived: store.Index<Moment> }

pub FingerprintIndexes is store.Indexes<u64, Moment> {
  fn add_keys(edit self, _fingerprint: u64, arrived: Moment) { @arrived.add(arrived) }
}

pub type State {
  // The key is the feed's name and the router's address, as in "acme:10.0.0.1".
  pub routers: store.Table<Text, Router> = store.Table(),

  // By router and exporter. Templates are saved, since a router may not repeat them for a long
  // time.
  pub contexts: store.Table<(Text, u64), SavedContext, store.InMemory, ContextIndexes> =
    store.Table(),

  // When each recent datagram arrived, in case the network delivers it again. A lasting
  // conversation's older receipts are here too.
  pub fingerprints: store.Table<u64, Moment, store.InMemory, FingerprintIndexes> = store.Table(),

  pub translations: Translations = Translations.new(),

  // The companies' own addresses that a translator has used in place of another, such as a load
  // balancer's, and when that was first seen. They're kept for good, as a rare job needs them to
  // be.
  pub stand_ins: store.Table<Machine, Moment> = store.Table(),

  // The key is when the flows began to wait, and their datagram's fingerprint.
  pub inbox: store.Table<(Moment, u64), Delivery> = store.Table(),
  pub conversations: store.Table<TrackedKey, Tracked, store.InMemory, TrackedIndexes> =
    store.Table(),
  pub dependencies: store.Table<DependencyKey, Dependency, store.InMemory, DependencyIndexes> =
    store.Table(),

  // This takes the place of `forgotten_through` for the dependencies that share a row.
  pub forgotten: Forgotten = Forgotten.new(),

  // The plan, which all the planners share.
  pub waivers: Waivers = Waivers.new(),
  pub dates: Dates = Dates.new(),
}

pub fn State.count_for_router(edit self, name: Str, counter: Counter) {
  edit router = @routers.get_to_edit(name) else panic("a router is never removed")
  router.count(counter)
}

// The conversations that a flow with this key belongs to, earliest first.
pub fn State.conversations_near(self, flow: FlowKey, span: Span) -> List<(TrackedKey, Tracked)> {
  key = conversation.key_for(flow)
  var found = List<(TrackedKey, Tracked)>()
  for row in @conversations.all().under(key).from((key, span.start - max_silence)) {
    tracked = row.value()
    if not tracked.conversation.span.is_near(span, max_silence) { break }
    found.push((row.key(), tracked))
  }

  found
}

// Those that it would belong to, if they hadn't been translated.
pub fn State.conversations_reported_as(
  self,
  flow: FlowKey,
  span: Span,
) -> List<(TrackedKey, Tracked)> {
  digest = digest_of(flow)
  rows = @conversations
    .all_by(it => it.reported_as)
    .under(digest)
    .from((digest, span.start - max_silence))
  rows.to_list().filter(((_, tracked)) => {
    tracked.conversation.span.is_near(span, max_silence)
      and (tracked.reported_as.has(flow) or tracked.reported_as.has(flow.reversed()))
  })
}

// No real path has this many, and each one makes every later record of the conversation slower.
pub const max_vantages = 256

// Puts one conversation in the place of its parts. Returns false, and changes nothing, if it would
// have too many copies.
pub fn State.merge_conversations(
  edit self,
  key: FlowKey,
  take joined: Tracked,
  parts: [(TrackedKey, Tracked)],
) -> Bool {
  for (_, part) in parts { joined.merge(key, part) }
  if joined.conversation.vantage_count() > max_vantages { return false }
  for (id, _) in parts { @conversations.remove(id) }
  @conversations.insert((key, joined.conversation.span.end), joined)
  true
}

pub State is store.Tables

pub const database = saved_state.Database<State>.new()

pub State is saved_state.Stored {
  // This runs after every change, and nothing is saved if a rule is broken.
  fn rules(before: State, after: State, edit tx: saved_state.Tx) {
    only_grows = after.dependencies.all_changes(before.dependencies, (_, earlier, later) => {
      was = earlier else return true
      later is some(now) and now.includes(was)
    })

    kept = tx.keeps_rule("a dependency is never forgotten", only_grows)
    proved require kept
  }
}
