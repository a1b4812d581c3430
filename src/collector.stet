// Receives the routers' datagrams, saves them, and settles them as they fall due. Nothing is ever
// sent back.
import error
import net
import queue
import tasks
import server/config as server_config
import server/rules
import ./companies { Companies }
import ./config { Config, Feed }
import ./intake { Datagram }
import ./settling { Timing }
import ./state { database }

const max_datagram_size = 65_535
const max_queued_datagrams = 4_096
const max_batch_size = 256
const max_bytes_per_change = 128 << 10
const spare_bytes_per_row = 400
const settle_interval = 1s
const warning_interval = 1m

// Runs until it's canceled. `sockets` has one for each of the config's feeds.
pub fn run(config: Config, sockets: [net.Socket]) {
  // The queue lets the sockets be read while a batch is on its way to the disk.
  queue.Queue<Datagram>.new(max_queued_datagrams).with_handle(received => {
    _ = tasks.all(
      () => tasks.each_index(sockets.size, i => receive(config.feeds[i], sockets[i], received)),
      () => save_batches(config, received),
      () => keep_settling(config.companies, config.timing),
    )
  })
}

// Keeps a lasting problem from flooding the log.
type Warnings { next: MonotonicTime }

fn Warnings.new() -> Warnings { Warnings { next: Clock.monotonic() } }

fn Warnings.log(edit self, line: LogLine) {
  if Clock.monotonic() < @next { return }
  Log.line(line)
  @next = Clock.monotonic() + warning_interval
}

fn receive(
  feed: Feed,
  socket: net.Socket,
  received: concurrent fn(take queue.Request<Datagram>) -> queue.Response<Datagram>,
) {
  claim before enqueue(_, datagram) {
    feed.admits(datagram.sender.address) and datagram.company == feed.company
  }

  var buffer = List<u8>(), strangers = Warnings.new(), overflows = Warnings.new()
  buffer.reserve(max_datagram_size + 1)
  loop {
    buffer.clear()
    peer = match Udp.receive(socket, edit buffer, max_datagram_size) {
      :ok(_, peer) => peer
      :refused | :timed_out => continue
      :canceled => return
      :closed | :malformed => panic("a feed's socket failed")
    }

    sender = peer.endpoint() else panic("a UDP sender has an address")
    if not feed.admits(sender.address) {
      strangers.log(
        "ignoring {sender.address}, which isn't one of the routers for port {feed.port}"
      )
      continue
    }

    datagram = Datagram { company: feed.company, sender, arrived: Clock.now(), bytes: copy buffer }
    if not enqueue(received, datagram) {
      overflows.log("dropping datagrams for port {feed.port}, which come faster than they're saved")
    }
  }
}

// Waiting for room would make later datagrams arrive late, which looks like a wrong clock.
fn enqueue(
  received: concurrent fn(take queue.Request<Datagram>) -> queue.Response<Datagram>,
  take datagram: Datagram,
) -> Bool {
  queue.try_put(received, datagram)
}

fn save_batches(
  config: Config,
  received: concurrent fn(take queue.Request<Datagram>) -> queue.Response<Datagram>,
) {
  var warnings = Warnings.new()
  while queue.pop_many(received, max_batch_size) is :ok(batch) {
    var start = 0, bytes = 0
    for index, datagram in batch {
      bytes += datagram.bytes.size
      if bytes < max_bytes_per_change and index + 1 < batch.size { continue }
      save(config, batch[start..index + 1]) catch e {
        warnings.log("dropping datagrams, which couldn't be saved: {e}")
      }

      start = index + 1
      bytes = 0
    }
  }
}

fn save(config: Config, datagrams: [Datagram]) {
  // This stops short of the store's own limit, or a full inbox would leave no room to empty it.
  if not server_config.has_memory_for_growth() { fail error.new(507, "memory is nearly full") }

  database.change(rules.no_caller(), (state, _) => {
    for datagram in datagrams {
      intake.accept(edit state, config.companies, config.timing, datagram)
    }
  })
}

// A step that fails is tried again, since its work stays due.
fn keep_settling(companies: Companies, timing: Timing) {
  var warnings = Warnings.new()
  while tasks.sleep(settle_interval) is :woke {
    now = Clock.now()
    if is_memory_short() {
      warnings.log(
        "memory is short, so conversations are forgotten early, and some traffic may be missed"
      )
    }

    join_flows(companies, timing, now) catch e { warnings.log("couldn't join flows: {e}") }
    advance(companies, timing, now) catch e { warnings.log("couldn't count conversations: {e}") }
    tidy(timing, now) catch e { warnings.log("couldn't remove old records: {e}") }
  }
}

fn join_flows(companies: Companies, timing: Timing, now: Moment) {
  loop {
    make_room(companies, timing, now)
    if not settling.has_flows_due(database.state(), timing, now) { return }
    database.change(
      rules.no_caller(),
      (state, _) => settling.join_flows(edit state, companies, timing, now),
    )
  }
}

// This leaves room for new datagrams, and for a planner's question about the whole map.
fn is_memory_short() -> Bool {
  state = database.state()
  rows = state.conversations.size() + state.dependencies.size()
  not server_config.has_memory_for_growth(rows * spare_bytes_per_row)
}

// Without this, a full memory would stop the map until conversations fell due. Forgetting one early
// can leave out later bytes, or an answer that comes after the wait, but can't count any twice.
fn make_room(companies: Companies, timing: Timing, now: Moment) {
  horizon = now + timing.wait + timing.remember

  // A conversation takes one turn to be counted and another to be forgotten, so this frees about
  // twice as many as a batch of flows adds.
  for _ in 0..4 {
    if not is_memory_short() { return }
    if not settling.has_conversations_due(database.state(), now, through: horizon) { return }
    advance_batch(companies, timing, now, through: horizon)
  }
}

fn advance(companies: Companies, timing: Timing, now: Moment) {
  while settling.has_conversations_due(database.state(), now, through: now) {
    advance_batch(companies, timing, now, through: now)
  }
}

fn advance_batch(companies: Companies, timing: Timing, now: Moment, through: Moment) {
  database.change(rules.no_caller(), (state, tx) => {
    tx.allow_when_full()  // This is what frees memory.
    settling.advance_conversations(edit state, companies, timing, now, through)
  })
}

fn tidy(timing: Timing, now: Moment) {
  while settling.has_leftovers(database.state(), timing, now) {
    database.change(
      rules.no_caller(),
      (state, _) => settling.remove_leftovers(edit state, timing, now),
    )
  }
}
