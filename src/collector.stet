// Receives the routers' datagrams and saves them. Nothing is ever sent back.
import net
import queue
import tasks
import server/rules
import ./config { Config, Feed }
import ./intake { Datagram }
import ./state { database }

const max_datagram_size = 65_535
const max_queued_datagrams = 4_096
const max_batch_size = 256
const warning_interval = 1m

// Runs until it's canceled. `sockets` has one for each of the config's feeds.
pub fn run(config: Config, sockets: [net.Socket]) {
  // The queue lets the sockets be read while a batch is on its way to the disk.
  queue.Queue<Datagram>.new(max_queued_datagrams).with_handle(received => {
    _ = tasks.all(
      () => tasks.each_index(sockets.size, i => receive(config.feeds[i], sockets[i], received)),
      () => {
        while queue.pop_many(received, max_batch_size) is :ok(batch) { save(config, batch) }
      },
    )
  })
}

fn receive(
  feed: Feed,
  socket: net.Socket,
  received: concurrent fn(take queue.Request<Datagram>) -> queue.Response<Datagram>,
) {
  claim before queue.put<Datagram>(_, datagram) { feed.admits(datagram.sender.address) }

  var buffer = List<u8>(), next_warning = Clock.monotonic()
  buffer.reserve(max_datagram_size + 1)
  loop {
    buffer.clear()
    peer = match Udp.receive(socket, edit buffer, max_datagram_size) {
      :ok(_, peer) => peer
      :refused | :timed_out => continue
      :canceled => return
      :closed | :malformed => panic("a feed's socket failed")
    }

    sender = peer.endpoint() else panic("a UDP sender has an address")
    if feed.admits(sender.address) {
      datagram = Datagram {
        company: feed.company,
        sender,
        arrived: Clock.now(),
        bytes: copy buffer,
      }

      if not queue.put(received, datagram) { return }
    } else if Clock.monotonic() >= next_warning {
      Log.line("ignoring {sender.address}, which isn't one of the routers for port {feed.port}")
      next_warning = Clock.monotonic() + warning_interval
    }
  }
}

fn save(config: Config, batch: [Datagram]) {
  database.change(rules.no_caller(), (state, _) => {
    for datagram in batch { intake.accept(edit state, config.companies, datagram) }
  }) catch e {
    Log.line("couldn't save {batch.size} datagrams: {e}")
  }
}
