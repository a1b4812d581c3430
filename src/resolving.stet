// Follows a flow back through any translators to the machines that really sent and received it.
part of translations

// This limits the length of a trail through translators, and not how many trails a flow has.
const max_steps = 16

// `whole` is a flow's key from end to end, or none if either end could be more than one machine or
// service. `names` are all the keys that it has on the way, in which an end that's in doubt stays
// as it was seen. `has_several_ports` is true if it spans sessions for several of a machine's
// ports, and then `whole` has one of them.
pub data Resolution { whole: FlowKey?, names: List<FlowKey>, has_several_ports: Bool = false }

// The one machine that sent a flow, with one of the ports that it used.
data Sender { end: Endpoint, has_several_ports: Bool = false }

// Returns none if the other end is another machine's.
fn with_end(sender: Sender?, end: Endpoint) -> Sender? {
  known = sender else return Sender { end }
  if known.end.machine != end.machine { return none }
  Sender { ..known, has_several_ports: known.has_several_ports or known.end.port != end.port }
}

// The keys of the entries that it goes by are added to `consulted`, for `keep_open`.
pub fn Translations.resolve(
  self,
  statics: Statics,
  key: FlowKey,
  span: Span,
  edit consulted: List<FlowKey>,
) -> Resolution {
  // **Following translators.** Each end is where the records for the flow's time lead back to.
  claim if result.whole is some(whole) {
    whole.protocol == key.protocol
      and @is_only_sender(statics, whole.source, result.has_several_ports, key, span)
      and @is_only_sender(
        statics,
        whole.destination,
        result.has_several_ports,
        key.reversed(),
        span,
      )
  }

  // An end has just one port if any of its ports is as likely a service's as the other end's is. So
  // that's always true of the end with the likelier port, and of both in a tie.
  claim if result.whole is some(whole) {
    (if @may_serve(statics, whole.destination, key, span) {
      @is_only_sender(statics, whole.source, false, key, span)
    })
      and (if @may_serve(statics, whole.source, key.reversed(), span) {
        @is_only_sender(statics, whole.destination, false, key.reversed(), span)
      })
  }

  // A flow that no record or static translation is about stays as it is.
  claim if @is_original(statics, key, span) and @is_original(statics, key.reversed(), span) {
    result.whole == key and not result.has_several_ports
  }

  var sources = List<Endpoint>(), destinations = List<Endpoint>()
  var sender = @sender_of(statics, key, span, edit sources, edit consulted)
  var receiver = @sender_of(statics, key.reversed(), span, edit destinations, edit consulted)
  if may_be_several_services(sender, sources, receiver) { sender = none }
  if may_be_several_services(receiver, destinations, sender) { receiver = none }
  if sender is none { sources = [key.source] }
  if receiver is none { destinations = [key.destination] }

  names = keys_between(key.protocol, sources, destinations)
  (some(source), some(destination)) = (sender, receiver)
    else return Resolution { whole: none, names }
  Resolution {
    whole: FlowKey { protocol: key.protocol, source: source.end, destination: destination.end },
    names,
    has_several_ports: source.has_several_ports or destination.has_several_ports,
  }
}

// Which of a client's ports a flow had doesn't matter to the map, but a server's is its service.
fn may_be_several_services(sender: Sender?, sources: [Endpoint], peer: Sender?) -> Bool {
  (some(ours), some(theirs)) = (sender, peer) else return false
  ours.has_several_ports and sources.any(end => {
    end.machine == ours.end.machine and service_rank(end.port) >= service_rank(theirs.end.port)
  })
}

fn keys_between(
  protocol: Protocol,
  sources: [Endpoint],
  destinations: [Endpoint],
) -> List<FlowKey> {
  sources.flat_map(source => destinations.map(destination => FlowKey {
    protocol,
    source,
    destination,
  }))
}

// Each source on its trails is added to `sources`.
fn Translations.sender_of(
  self,
  statics: Statics,
  key: FlowKey,
  span: Span,
  edit sources: List<Endpoint>,
  edit consulted: List<FlowKey>,
) -> Sender? {
  claim if result is some(found) {
    @is_only_sender(statics, found.end, found.has_several_ports, key, span)
      and @has_all_senders(statics, sources, key, span)
  }

  claim if @is_original(statics, key, span) { result == Sender { end: key.source } }

  // Only a record about the source can put the sender in doubt, whatever is known of the receiver.
  claim if not @may_stand_in(key.source) and statics.machine_behind(key.source.machine) is none {
    result == Sender { end: key.source }
  }

  proof unrecorded_source_is_original(self, statics, key, span)
  var unsure = List<FlowKey>(), still_unsure = List<FlowKey>()
  var sender = try @follow_trails(statics, key, span, edit sources, edit consulted, edit unsure)

  // A flow may only touch the first or the last of its sessions, and so lie just outside that one
  // at the next translator. Such a trail can't show the sender, but it has to agree.
  for each in unsure {
    other = try @follow_trails(
      statics,
      each,
      leases.widened(span),
      edit sources,
      edit consulted,
      edit still_unsure,
    )
    if other.end.machine != sender.end.machine or not still_unsure.is_empty() { return none }
    if other != sender { sender.has_several_ports = true }
  }

  sender
}

// Returns the one sender that the trails end at. Where the records can't tell how a trail goes on,
// its last key is added to `unsure`.
fn Translations.follow_trails(
  self,
  statics: Statics,
  key: FlowKey,
  span: Span,
  edit sources: List<Endpoint>,
  edit consulted: List<FlowKey>,
  edit unsure: List<FlowKey>,
) -> Sender? {
  claim if result is some(found) {
    @is_only_sender(statics, found.end, found.has_several_ports, key, span)
      and @has_all_senders(statics, sources, key, span)
  }

  claim every end in old sources { sources.has(end) }
  claim if @is_original(statics, key, span) {
    result == Sender { end: key.source } and unsure == old unsure
  }

  var pending: List<FlowKey> = [key], sender: Sender? = none
  proof search_begins(self, statics, key, span, sources)
  for step in 0..max_steps {
    invariant if @is_original(statics, key, span) {
      step == 0 and pending == [key] and sender is none and unsure == old unsure
    }

    invariant @is_searching(statics, key, span, pending, sender, sources)

    // A flow that spans many sessions has a trail through each, and they all take a step together.
    var next = Set<FlowKey>()
    for at, current in pending {
      invariant if @is_original(statics, key, span) {
        next.is_empty()
          and unsure == old unsure
          and if at == 0 { sender is none } else { sender == Sender { end: key.source } }
      }

      invariant @is_searching(statics, key, span, pending[at..] + next.keys(), sender, sources)

      spec was_pending = pending[at..] + next.keys()
      spec was_sender = sender
      spec were_sources = sources
      sources.push_unique(current.source)
      match @step_back(statics, current, span, edit consulted) {
        none => unsure.push(current)
        some(earlier) if not earlier.is_empty() => next.extend(earlier)
        some(_) => sender = try with_end(sender, current.source)
      }

      spec now_pending = pending[at + 1..] + next.keys()
      proof search_goes_on(
        self, statics, key, span, was_pending, was_sender, were_sources, now_pending, sender,
        sources,
      )
    }

    if next.is_empty() { return sender }
    pending = next.keys()
  }

  none  // The records go round in a circle.
}

// The keys that a flow may have had one translator earlier. A session says more than a binding,
// and any record says more than the config.
fn Translations.step_back(
  self,
  statics: Statics,
  key: FlowKey,
  span: Span,
  edit consulted: List<FlowKey>,
) -> List<FlowKey>? {
  claim result == @earlier_keys(statics, key, span)

  by_session = try @origins(key, span, edit consulted)
  if not by_session.is_empty() { return by_session }

  by_source = try @origins(binding(key.protocol, key.source), span, edit consulted)
  if not by_source.is_empty() {
    return by_source.map(origin => FlowKey { ..key, source: origin.source })
  }

  // The source's session may be recorded under an address that one or two bindings then led to the
  // receiver. Without such a session, those bindings say nothing about who sent this.
  near = @under_other_addresses(statics, key, span)
  if near.is_empty() { return before_static(statics, key) }
  for each in [key] + near {
    consulted.push(binding_answers(each.protocol, each.destination))
  }

  far = near.flat_map(each => @under_other_addresses(statics, each, span))
  held = (near + far).filter(each => @may_be_held(each, span))
  if held.is_empty() { before_static(statics, key) } else { held }
}

fn before_static(statics: Statics, key: FlowKey) -> List<FlowKey> {
  machine = statics.machine_behind(key.source.machine) else return []
  [FlowKey { ..key, source: Endpoint { ..key.source, machine } }]
}

// The key, with its destination replaced by each address that a binding or a static translation
// then gave to that end.
fn Translations.under_other_addresses(
  self,
  statics: Statics,
  key: FlowKey,
  span: Span,
) -> List<FlowKey> {
  claim every each in result { each.source == key.source }

  fixed = statics.aliases_of(key.destination.machine)
    .map(machine => FlowKey { ..key, destination: Endpoint { ..key.destination, machine } })
    .filter(each => not @is_sent_elsewhere(each, key.destination, span))
  entry = @entries.get(binding_answers(key.protocol, key.destination)) else return fixed
  origins = entry.leases.concurrent_origins(span)
  fixed + origins.map(origin => FlowKey { ..key, destination: origin.destination })
}

// True if a record says that the key's destination then stood for another end than `usual`.
fn Translations.is_sent_elsewhere(self, key: FlowKey, usual: Endpoint, span: Span) -> Bool {
  [key.reversed(), binding(key.protocol, key.destination)].any(answer => {
    entry = @entries.get(answer) else return false
    holders = entry.leases.origins(span) else []
    holders.any(holder => holder.source != usual and holder.source != key.destination)
  })
}

fn Translations.may_be_held(self, key: FlowKey, span: Span) -> Bool {
  claim result == (@holders(key, span) != some([]))

  @entries.get(key) is some(entry) and @origins_in(entry.leases, key, span) != some([])
}

fn Translations.origins(
  self,
  key: FlowKey,
  span: Span,
  edit consulted: List<FlowKey>,
) -> List<FlowKey>? {
  claim result == @holders(key, span)

  some(found) =
    @entries.read(key, entry => @origins_in(entry.leases, key, span)) else return List<FlowKey>()
  consulted.push(key)
  found
}

// True if a gateway had a session for the flow at its time, on either side of the translation. The
// session may name an end by an address that a binding or a static translation gave it.
pub fn Translations.has_gateway_session(self, statics: Statics, key: FlowKey, span: Span) -> Bool {
  [key, key.reversed()].any(side => {
    ([side] + @under_other_addresses(statics, side, span)).any(each => {
      @entries.get(each)?.is_gateways == true and @may_be_held(each, span)
    })
  })
}
