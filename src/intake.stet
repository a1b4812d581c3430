// Takes a router's datagram into the state.
import addr
import ./config
import ./routers { Router }
import ./state { State }

// `company` is none for a gateway.
pub data Datagram { company: Text?, sender: addr.Endpoint, arrived: Moment, bytes: List<u8> }

pub fn accept(edit state: State, datagram: Datagram) {
  name = "{config.feed_name(datagram.company)}:{datagram.sender.address}"
  var router = state.routers.get(name) else Router { last_heard: datagram.arrived }
  router.last_heard = datagram.arrived
  router.counts.increment(:datagrams)
  state.routers.put(name, router)
}
