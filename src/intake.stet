// Takes a router's datagram into the state.
import addr
import ./config
import ./datagrams
import ./routers { Router }
import ./state { State }

// `company` is none for a gateway.
pub data Datagram { company: Text?, sender: addr.Endpoint, arrived: Moment, bytes: List<u8> }

pub fn accept(edit state: State, datagram: Datagram) {
  name = "{config.feed_name(datagram.company)}:{datagram.sender.address}"
  var router = state.routers.get(name) else Router { last_heard: datagram.arrived }
  router.last_heard = datagram.arrived
  router.count(:datagrams)
  take_in(edit router, datagram)
  state.routers.put(name, router)
}

fn take_in(edit router: Router, datagram: Datagram) {
  export = datagrams.decode(datagram.bytes, datagram.arrived) else return router.count(:malformed)
  for record in export.records {
    router.count(match record {
      :flow(_) => :flows
      :ignored => :ignored
      :unusable => :unusable
    })
  }
}
