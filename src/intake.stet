// Takes a router's datagram into the state.
import addr
import xxh
import ./companies { Companies }
import ./config
import ./conversation { Sighting }
import ./datagrams
import ./machines { Endpoint, FlowKey }
import ./records { FlowRecord, RawKey }
import ./roles { Exporter }
import ./routers { Router }
import ./state { Delivery, State }
import ./tally { Vantage }

// `company` is none for a gateway.
pub data Datagram { company: Text?, sender: addr.Endpoint, arrived: Moment, bytes: List<u8> }

pub fn accept(edit state: State, companies: Companies, datagram: Datagram) {
  name = "{config.feed_name(datagram.company)}:{datagram.sender.address}"
  var router = state.routers.get(name) else Router { last_heard: datagram.arrived }
  router.last_heard = datagram.arrived
  router.count(:datagrams)
  take_in(edit state, companies, name, edit router, datagram)
  state.routers.put(name, router)
}

fn take_in(
  edit state: State,
  companies: Companies,
  name: Str,
  edit router: Router,
  datagram: Datagram,
) {
  export = datagrams.decode(datagram.bytes, datagram.arrived) else return router.count(:malformed)

  // Several routers may send from behind one address, each from its own port.
  exporter = Exporter(xxh.xxh64("{name} {datagram.sender.port} {export.version} {export.domain}"))
  fingerprint = xxh.xxh64(datagram.bytes, seed: u64(exporter))
  if state.fingerprints.has(fingerprint) { return router.count(:repeated) }
  state.fingerprints.insert(fingerprint, datagram.arrived)

  var sightings = List<Sighting>()
  for record in export.records {
    match record {
      :flow(flow) => {
        key = place(companies, datagram.company, flow.key) else {
          router.count(:unplaced)
          continue
        }

        vantage = vantage_of(exporter, flow)
        sightings.push(Sighting { key, span: flow.span, traffic: flow.traffic, exporter, vantage })
        router.count(:flows)
      }
      :ignored => router.count(:ignored)
      :unusable => router.count(:unusable)
    }
  }

  if sightings.is_empty() { return }
  state.inbox.put((datagram.arrived, fingerprint), Delivery { router: name, sightings })
}

fn place(companies: Companies, reporter: Text?, key: RawKey) -> FlowKey? {
  source = try companies.place(reporter, key.source)
  destination = try companies.place(reporter, key.destination)
  FlowKey {
    protocol: key.protocol,
    source: Endpoint { machine: source, port: key.source_port },
    destination: Endpoint { machine: destination, port: key.destination_port },
  }
}

// A packet can pass through one router twice, but it then comes in by another interface.
fn vantage_of(exporter: Exporter, flow: FlowRecord) -> Vantage {
  Vantage(xxh.xxh64(flow.input_interface.be_bytes(), seed: u64(exporter)))
}
