// Follows a flow back through any translators to the machines that really sent and received it.
import server/store
import ./leases { Leases, Mark, MarkKind }
import ./machines { Address, Endpoint, FlowKey, Machine, Protocol }
import ./span { Span }

// A session whose end was never reported is kept until it has been idle for this long. Translators
// commonly give up on one after a day.
const max_idle = 25h

const max_steps = 16

// A binding is a translation of one end that holds whatever the other end is. It has this there.
const any_peer = Endpoint {
  machine: Machine { company: "", address: Address { high: 0, low: 0 } },
  port: 0,
}

pub fn binding(protocol: Protocol, source: Endpoint) -> FlowKey {
  FlowKey { protocol, source, destination: any_peer }
}

// A translator turned packets with the key `before` into packets with the key `after`.
pub data Translation { kind: MarkKind, span: Span, before: FlowKey, after: FlowKey }

data Entry { leases: Leases, expires: Moment }

data EntryIndexes { expires: store.Index<Moment> }

EntryIndexes is store.Indexes<FlowKey, Entry> {
  fn add_keys(edit self, _key: FlowKey, entry: Entry) { @expires.add(entry.expires) }
}

// For each key that a translator has given to packets, the keys that they had before.
pub type Translations {
  entries: store.Table<FlowKey, Entry, store.InMemory, EntryIndexes> = store.Table(),
}

pub Translations is store.Tables

pub fn Translations.new() -> Translations { Translations {} }

pub fn Translations.add(edit self, translation: Translation, now: Moment, keep_for: Duration) {
  Translation { kind, span, before, after } = translation
  if before == after { return }

  // The answers pass through it the other way.
  @add_mark(after, Mark { kind, span, origin: before }, now, keep_for)
  @add_mark(before.reversed(), Mark { kind, span, origin: after.reversed() }, now, keep_for)
}

fn Translations.add_mark(
  edit self,
  key: FlowKey,
  take mark: Mark,
  now: Moment,
  keep_for: Duration,
) {
  var known = @entries.get(key)?.leases else Leases.new()
  known.drop_through(now - keep_for)
  known.add(mark)
  expires = now + if known.has_open_session() { max(max_idle, keep_for) } else { keep_for }
  @entries.put(key, Entry { leases: known, expires })
}

// Returns the flow's key from end to end, or none if either end could be more than one machine.
pub fn Translations.resolve(edit self, key: FlowKey, span: Span, now: Moment) -> FlowKey? {
  FlowKey {
    protocol: key.protocol,
    source: try @sender_of(key, span, now),
    destination: try @sender_of(key.reversed(), span, now),
  }
}

fn Translations.sender_of(edit self, key: FlowKey, span: Span, now: Moment) -> Endpoint? {
  var pending: List<FlowKey> = [key], sender: Endpoint? = none
  for _ in 0..max_steps {
    current = pending.pop() else return sender
    earlier = try @step_back(current, span, now)
    if earlier.is_empty() {
      if sender is some(other) and other != current.source { return none }
      sender = current.source
    }

    for each in earlier { pending.push_unique(each) }
  }

  none  // The records go round in a circle.
}

// The keys that a flow may have had one translator earlier. A session says more than a binding.
fn Translations.step_back(edit self, key: FlowKey, span: Span, now: Moment) -> List<FlowKey>? {
  by_session = try @origins(key, span, now)
  if not by_session.is_empty() { return by_session }

  by_source = try @origins(binding(key.protocol, key.source), span, now)
  if not by_source.is_empty() {
    return by_source.map(origin => FlowKey { ..key, source: origin.source })
  }

  by_destination = try @origins(binding(key.protocol, key.destination).reversed(), span, now)
  by_destination.map(origin => FlowKey { ..key, destination: origin.destination })
}

// Traffic keeps an open session from expiring.
fn Translations.origins(edit self, key: FlowKey, span: Span, now: Moment) -> List<FlowKey>? {
  entry = @entries.get(key) else return List<FlowKey>()
  if entry.leases.has_open_session() and entry.expires < now + max_idle - 1h {
    @entries.put(key, Entry { ..entry, expires: now + max_idle })
  }

  entry.leases.origins(span)
}

pub fn Translations.has_expired_entries(self, now: Moment) -> Bool {
  @entries.all_by(it => it.expires).through(now).limit(1).count() > 0
}

pub fn Translations.remove_expired_entries(edit self, now: Moment, limit: Int) {
  for key in @entries.all_by(it => it.expires).through(now).limit(limit).keys() {
    @entries.remove(key)
  }
}
