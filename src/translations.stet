// Keeps the translators' records, for as long as a flow may need them. resolving.stet searches
// them.
part resolving, clashes, trails, proofs/translations

import server/store
import ./leases { Leases, Mark, MarkKind }
import ./machines { Address, Endpoint, FlowKey, Machine, Protocol }
import ./roles { Exporter, service_rank }
import ./span { Span }
import ./statics { Statics }

// A session whose end was never reported is kept until it has been idle for this long. Translators
// commonly give up on one after a day.
const max_idle = 25h

// A binding is a translation of one end that holds whatever the other end is. It has this there.
const any_peer = Endpoint {
  machine: Machine { company: "", address: Address { high: 0, low: 0 } },
  port: 0,
}

pub fn binding(protocol: Protocol, source: Endpoint) -> FlowKey {
  FlowKey { protocol, source, destination: any_peer }
}

// The key that a binding of this end has for the packets that are sent to it.
fn binding_answers(protocol: Protocol, destination: Endpoint) -> FlowKey {
  binding(protocol, destination).reversed()
}

// A translator turned packets with the key `before` into packets with the key `after`.
// `is_port_only` is as in its TranslationRecord.
pub data Translation {
  kind: MarkKind,
  span: Span,
  before: FlowKey,
  after: FlowKey,
  is_gateways: Bool = false,
  translator: Exporter? = none,
  is_port_only: Bool = false,
}

// The machines whose addresses it used in place of the real sender's and the real receiver's.
pub fn Translation.stand_ins(self) -> List<Machine> {
  var found = List<Machine>()
  for (shown, real) in [
    (@after.source, @before.source),
    (@before.destination, @after.destination),
  ] {
    if shown.machine != real.machine { found.push(shown.machine) }
  }

  found
}

// `is_gateways` is true if a gateway has reported the key.
data Entry { leases: Leases, expires: Moment, is_gateways: Bool = false }

data EntryIndexes { expires: store.Index<Moment> }

EntryIndexes is store.Indexes<FlowKey, Entry> {
  fn add_keys(edit self, _key: FlowKey, entry: Entry) { @expires.add(entry.expires) }
}

// For each key that a translator has given to packets, the keys that they had before.
pub type Translations {
  entries: store.Table<FlowKey, Entry, store.InMemory, EntryIndexes> = store.Table(),
}

pub Translations is store.Tables

pub fn Translations.new() -> Translations { Translations {} }

pub fn Translations.add(edit self, translation: Translation, now: Moment, keep_for: Duration) {
  // It says what the translated key stood for, and the same of the answers, and nothing else.
  claim every key: FlowKey {
    every origin: FlowKey {
      if @mentions(key, origin) and not (old self).mentions(key, origin) {
        (key == translation.after and origin == translation.before)
          or (key == translation.before.reversed() and origin == translation.after.reversed())
      }
    }
  }

  Translation { kind, span, before, after, is_gateways, translator, is_port_only } = translation
  if before == after { return }

  mark = Mark { kind, span, origin: before, arrived: now, translator, is_port_only }
  @add_mark(after, mark, is_gateways, keep_for)

  // The answers pass through it the other way.
  @add_mark(before.reversed(), Mark { ..mark, origin: after.reversed() }, is_gateways, keep_for)
}

fn Translations.add_mark(
  edit self,
  key: FlowKey,
  take mark: Mark,
  is_gateways: Bool,
  keep_for: Duration,
) {
  now = mark.arrived
  entry = @entries.get(key)
  was_gateways = entry?.is_gateways == true
  var known = entry?.leases else Leases.new()
  known.drop_through(now - keep_for)
  known.add(mark)
  expires = now + if known.has_open_session() { max(max_idle, keep_for) } else { keep_for }
  @entries.put(key, Entry { leases: known, expires, is_gateways: is_gateways or was_gateways })
}

// Traffic keeps an open session from expiring. `consulted` has the keys that resolving it went by.
pub fn Translations.keep_open(edit self, consulted: [FlowKey], now: Moment) {
  claim @has_same_leases(old self)

  for key in consulted {
    is_due = @entries.read(
      key,
      entry => entry.expires < now + max_idle - 1h and entry.leases.has_open_session(),
    )
    if is_due == true and @entries.get(key) is some(entry) {
      @entries.put(key, Entry { ..entry, expires: now + max_idle })
    }
  }
}

pub fn Translations.has_expired_entries(self, now: Moment) -> Bool {
  @entries.all_by(it => it.expires).through(now).limit(1).count() > 0
}

pub fn Translations.remove_expired_entries(edit self, now: Moment, limit: Int) {
  for key in @entries.all_by(it => it.expires).through(now).limit(limit).keys() {
    @entries.remove(key)
  }
}
