// Takes a router's datagram into the state.
import addr
import xxh
import ./companies { Companies }
import ./config
import ./conversation { Sighting }
import ./datagrams
import ./ipfix { Context }
import ./machines { Endpoint, FlowKey }
import ./records { FlowRecord, RawKey, Record, TranslationRecord }
import ./roles { Exporter }
import ./routers { Counter, Router }
import ./settling { Timing }
import ./state { Delivery, SavedContext, State }
import ./tally { Vantage }
import ./translations { Translation }

// A router that restarts sends from a new port, and so leaves an old exporter behind.
const max_exporters_per_router = 1_024

// `company` is none for a gateway.
pub data Datagram { company: Text?, sender: addr.Endpoint, arrived: Moment, bytes: List<u8> }

pub fn accept(edit state: State, companies: Companies, timing: Timing, datagram: Datagram) {
  name = "{config.feed_name(datagram.company)}:{datagram.sender.address}"
  var router = state.routers.get(name) else Router { last_heard: datagram.arrived }
  router.last_heard = datagram.arrived
  router.count(:datagrams)
  take_in(edit state, companies, timing, name, edit router, datagram) catch reason {
    router.count(reason)
  }

  state.routers.put(name, router)
}

fn take_in(
  edit state: State,
  companies: Companies,
  timing: Timing,
  name: Str,
  edit router: Router,
  datagram: Datagram,
) {
  // **Two companies.** Whatever enters the inbox is one of this datagram's flows, and each address
  // in it or in a translation is placed for the company whose port the datagram came to. What's
  // left for a session to place is a gateway's flow, as one of the companies would have reported
  // it.
  claim every id: (Moment, u64) {
    identical(state.inbox.row(id), (old state).inbox.row(id)) or any read(_, _, _) returned export {
      state.inbox.row(id) is some(delivery)
        and (every seen in delivery.sightings {
          is_reported(companies, datagram.company, export.records, seen)
        })
        and every choices in delivery.unplaced {
          datagram.company is none and are_choices(companies, export.records, choices)
        }
    }
  }

  claim before translations.Translations.add(_, translation, _, _) {
    last translation_of(by, reporter, _, _) returned some(placed)
      and identical(by, companies)
      and reporter == datagram.company
      and placed == translation
  }

  export = read(edit state, name, datagram)
  var sightings = List<Sighting>(), unplaced = List<List<Sighting>>()
  for record in export.records {
    invariant every seen in sightings {
      is_reported(companies, datagram.company, export.records, seen)
    }

    invariant every choices in unplaced {
      datagram.company is none and are_choices(companies, export.records, choices)
    }

    match record {
      :flow(flow) => if sighting_of(companies, datagram.company, export.exporter, flow)
          is some(seen) {
        router.count(:flows)
        sightings.push(seen)
      } else if has_alias(companies, flow.key) {
        unplaced.push(choices_for(companies, export.exporter, flow))
      } else {
        router.count(:unplaced)
      }
      :translation(given) => {
        placed = translation_of(companies, datagram.company, export.exporter, given)
        router.count(if placed is none { :unplaced } else { :translations })
        translation = placed else continue
        note_stand_ins(edit state, companies, translation, datagram.arrived)
        state.translations.add(translation, datagram.arrived, timing.wait + timing.remember)
      }
      :ignored => router.count(:ignored)
      :no_template => router.count(:no_template)
      :unusable => router.count(:unusable)
    }
  }

  if sightings.is_empty() and unplaced.is_empty() { return }
  delivery = Delivery { router: name, arrived: datagram.arrived, sightings, unplaced }
  state.inbox.put((datagram.arrived, export.fingerprint), delivery)
}

// Aliases are known from the config, and outsiders are too many to keep.
fn note_stand_ins(edit state: State, companies: Companies, translation: Translation, now: Moment) {
  for machine in translation.stand_ins() {
    if companies.kind_of(machine) is :machine and not state.stand_ins.has(machine) {
      state.stand_ins.insert(machine, now)
    }
  }
}

spec fn is_reported(
  companies: Companies,
  reporter: Text?,
  found: [Record],
  seen: Sighting,
) -> Bool {
  any record in found {
    record is :flow(flow) and is_sighting_of(companies, reporter, flow, seen)
  }
}

spec fn are_choices(companies: Companies, found: [Record], choices: [Sighting]) -> Bool {
  any record in found {
    record is :flow(flow) and is_for_each_company(companies, flow, choices)
  }
}

spec fn is_for_each_company(companies: Companies, flow: FlowRecord, choices: [Sighting]) -> Bool {
  choices.size == companies.all.size and every at, company in companies.all {
    is_sighting_of(companies, company.name, flow, choices[at])
  }
}

// A gateway's session has an alias at one end, both before and after its translation.
fn has_alias(companies: Companies, key: RawKey) -> Bool {
  [key.source, key.destination].any(address => companies.place(none, address) is not none)
}

fn choices_for(companies: Companies, exporter: Exporter, flow: FlowRecord) -> List<Sighting> {
  claim is_for_each_company(companies, flow, result)

  companies.all.map(company => {
    sighting_of(companies, company.name, exporter, flow) else panic("a company places any address")
  })
}

data Export { exporter: Exporter, fingerprint: u64, records: List<Record> }

// Fails with the reason if the datagram is of no use.
fn read(edit state: State, router: Str, datagram: Datagram) -> Export fails Counter {
  source = datagrams.source_of(datagram.bytes) else fail :malformed

  // Several routers may send from behind one address, each from its own port.
  exporter = Exporter(xxh.xxh64("{router} {datagram.sender.port} {source.version} {source.domain}"))
  fingerprint = xxh.xxh64(datagram.bytes, seed: u64(exporter))
  if state.fingerprints.has(fingerprint) { fail :repeated }
  found = decode(edit state, router, exporter, datagram) else fail :malformed
  state.fingerprints.insert(fingerprint, datagram.arrived)
  Export { exporter, fingerprint, records: found }
}

// Decodes a datagram by its exporter's templates, and keeps any that it announces.
fn decode(edit state: State, router: Str, exporter: Exporter, datagram: Datagram) -> List<Record>? {
  key: (Text, u64) = (router, u64(exporter))
  known = state.contexts.get(key)?.context else Context {}
  var context = copy known
  found = try datagrams.decode(datagram.bytes, datagram.arrived, edit context)
  if context == known { return found }

  state.contexts.put(key, SavedContext { context, changed: datagram.arrived })
  if state.contexts.count_under(router) > max_exporters_per_router {
    for oldest in state.contexts.all_by(it => it.age).under(router).limit(1).keys() {
      state.contexts.remove(oldest)
    }
  }

  found
}

spec fn is_sighting_of(
  companies: Companies,
  reporter: Text?,
  flow: FlowRecord,
  seen: Sighting,
) -> Bool {
  stand_in = (flow.translated else flow.key).source
  has_same_ports(seen.key, flow.distinct_key())
    and companies.is_placed(seen.key.source.machine, reporter, flow.key.source, stand_in)
    and companies.is_placed(
      seen.key.destination.machine, reporter, flow.key.destination, flow.key.destination,
    )
    and seen.span == flow.span
    and seen.traffic == flow.traffic
}

spec fn has_same_ports(key: FlowKey, raw: RawKey) -> Bool {
  key.protocol == raw.protocol
    and key.source.port == raw.source_port
    and key.destination.port == raw.destination_port
}

fn sighting_of(
  companies: Companies,
  reporter: Text?,
  exporter: Exporter,
  flow: FlowRecord,
) -> Sighting? {
  claim if result is some(seen) { is_sighting_of(companies, reporter, flow, seen) }
  claim reporter is none or result is not none

  key = try place_before(companies, reporter, flow.distinct_key(), flow.translated else flow.key)
  Sighting {
    key,
    span: flow.span,
    traffic: flow.traffic,
    exporter,
    vantage: vantage_of(exporter, flow),
  }
}

fn translation_of(
  companies: Companies,
  reporter: Text?,
  translator: Exporter,
  given: TranslationRecord,
) -> Translation? {
  // The real sender is behind the source that replaced it, and the real receiver is behind the
  // destination that it replaced. A binding has no receiver.
  spec from = given.before
  spec to = given.after
  claim if result is some(placed) {
    placed.kind == given.kind
      and placed.span == given.span
      and placed.is_gateways == (reporter is none)
      and placed.translator == translator
      and placed.is_port_only == given.is_port_only()
      and companies.is_placed(placed.before.source.machine, reporter, from.source, to.source)
      and companies.is_placed(placed.after.source.machine, reporter, to.source, to.source)
      and if given.is_binding {
        placed.before == translations.binding(from.protocol, Endpoint {
          ..placed.before.source,
          port: from.source_port,
        })
          and placed.after == translations.binding(to.protocol, Endpoint {
            ..placed.after.source,
            port: to.source_port,
          })
      } else {
        has_same_ports(placed.before, from)
          and has_same_ports(placed.after, to)
          and companies.is_placed(
            placed.before.destination.machine, reporter, from.destination, from.destination,
          )
          and companies.is_placed(
            placed.after.destination.machine, reporter, to.destination, from.destination,
          )
      }
  }

  claim reporter is none or result is not none

  TranslationRecord { kind, span, before, after, is_binding } = given
  is_gateways = reporter is none
  is_port_only = given.is_port_only()
  if is_binding {
    real = try companies.place_behind(reporter, before.source, after.source)
    stand_in = try companies.place(reporter, after.source)
    return Translation {
      kind,
      span,
      before: translations.binding(before.protocol, Endpoint {
        machine: real,
        port: before.source_port,
      }),
      after: translations.binding(after.protocol, Endpoint {
        machine: stand_in,
        port: after.source_port,
      }),
      is_gateways,
      translator,
      is_port_only,
    }
  }

  // An answer, before it's translated back, has the reverse of the translated key.
  answer = try place_before(companies, reporter, after.reversed(), before.reversed())
  Translation {
    kind,
    span,
    before: try place_before(companies, reporter, before, after),
    after: answer.reversed(),
    is_gateways,
    translator,
    is_port_only,
  }
}

// Says whose the addresses in `before` are. Its source is the real one behind the source of
// `after`.
fn place_before(companies: Companies, reporter: Text?, before: RawKey, after: RawKey) -> FlowKey? {
  source = try companies.place_behind(reporter, before.source, after.source)
  destination = try companies.place(reporter, before.destination)
  FlowKey {
    protocol: before.protocol,
    source: Endpoint { machine: source, port: before.source_port },
    destination: Endpoint { machine: destination, port: before.destination_port },
  }
}

// A router may count a packet both as it comes in and as it goes out. A packet can also pass
// through it twice, but then comes in by another interface, or has been translated.
fn vantage_of(exporter: Exporter, flow: FlowRecord) -> Vantage {
  var hash = xxh.Xxh64.new(seed: u64(exporter))
  hash.add(flow.input_interface.be_bytes())
  hash.add(if flow.is_egress { "out" } else { "in" })
  for (address, port) in [
    (flow.key.source, flow.key.source_port),
    (flow.key.destination, flow.key.destination_port),
  ] {
    hash.add(address.high.be_bytes())
    hash.add(address.low.be_bytes())
    hash.add(port.be_bytes())
  }

  Vantage(hash.digest())
}
