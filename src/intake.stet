// Takes a router's datagram into the state.
import addr
import xxh
import ./companies { Companies }
import ./config
import ./conversation { Sighting }
import ./datagrams
import ./ipfix { Context }
import ./machines { Endpoint, FlowKey }
import ./records { FlowRecord, RawKey, Record }
import ./roles { Exporter }
import ./routers { Router }
import ./state { Delivery, SavedContext, State }
import ./tally { Vantage }

// A router that restarts sends from a new port, and so leaves an old exporter behind.
const max_exporters_per_router = 1_024

// `company` is none for a gateway.
pub data Datagram { company: Text?, sender: addr.Endpoint, arrived: Moment, bytes: List<u8> }

pub fn accept(edit state: State, companies: Companies, datagram: Datagram) {
  name = "{config.feed_name(datagram.company)}:{datagram.sender.address}"
  var router = state.routers.get(name) else Router { last_heard: datagram.arrived }
  router.last_heard = datagram.arrived
  router.count(:datagrams)
  take_in(edit state, companies, name, edit router, datagram)
  state.routers.put(name, router)
}

fn take_in(
  edit state: State,
  companies: Companies,
  name: Str,
  edit router: Router,
  datagram: Datagram,
) {
  source = datagrams.source_of(datagram.bytes) else return router.count(:malformed)

  // Several routers may send from behind one address, each from its own port.
  exporter = Exporter(xxh.xxh64("{name} {datagram.sender.port} {source.version} {source.domain}"))
  fingerprint = xxh.xxh64(datagram.bytes, seed: u64(exporter))
  if state.fingerprints.has(fingerprint) { return router.count(:repeated) }
  found = decode(edit state, name, exporter, datagram) else return router.count(:malformed)
  state.fingerprints.insert(fingerprint, datagram.arrived)

  var sightings = List<Sighting>()
  for record in found {
    match record {
      :flow(flow) => {
        key = place(companies, datagram.company, flow.key) else {
          router.count(:unplaced)
          continue
        }

        vantage = vantage_of(exporter, flow)
        sightings.push(Sighting { key, span: flow.span, traffic: flow.traffic, exporter, vantage })
        router.count(:flows)
      }
      :ignored => router.count(:ignored)
      :no_template => router.count(:no_template)
      :unusable => router.count(:unusable)
    }
  }

  if sightings.is_empty() { return }
  state.inbox.put((datagram.arrived, fingerprint), Delivery { router: name, sightings })
}

// Decodes a datagram by its exporter's templates, and keeps any that it announces.
fn decode(edit state: State, router: Str, exporter: Exporter, datagram: Datagram) -> List<Record>? {
  key: (Text, u64) = (router, u64(exporter))
  known = state.contexts.get(key)?.context else Context {}
  var context = copy known
  found = try datagrams.decode(datagram.bytes, datagram.arrived, edit context)
  if context == known { return found }

  state.contexts.put(key, SavedContext { context, changed: datagram.arrived })
  if state.contexts.count_under(router) > max_exporters_per_router {
    for oldest in state.contexts.all_by(it => it.age).under(router).limit(1).keys() {
      state.contexts.remove(oldest)
    }
  }

  found
}

fn place(companies: Companies, reporter: Text?, key: RawKey) -> FlowKey? {
  source = try companies.place(reporter, key.source)
  destination = try companies.place(reporter, key.destination)
  FlowKey {
    protocol: key.protocol,
    source: Endpoint { machine: source, port: key.source_port },
    destination: Endpoint { machine: destination, port: key.destination_port },
  }
}

// A router may count a packet both as it comes in and as it goes out. A packet can also pass
// through it twice, but then comes in by another interface.
fn vantage_of(exporter: Exporter, flow: FlowRecord) -> Vantage {
  var hash = xxh.Xxh64.new(seed: u64(exporter))
  hash.add(flow.input_interface.be_bytes())
  hash.add(if flow.is_egress { "out" } else { "in" })
  Vantage(hash.digest())
}
