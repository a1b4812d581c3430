// Takes a router's datagram into the state.
import addr
import ./routers { Router }
import ./state { State }

pub data Datagram { feed: Text, sender: addr.Endpoint, arrived: Moment, bytes: List<u8> }

pub fn accept(edit state: State, datagram: Datagram) {
  name = "{datagram.feed}:{datagram.sender.address}"
  var router = state.routers.get(name) else Router { last_heard: datagram.arrived }
  router.last_heard = datagram.arrived
  router.counts.increment(:datagrams)
  state.routers.put(name, router)
}
