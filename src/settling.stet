// Moves flows from the inbox into conversations, and conversations into the map, as they fall due.
import ./companies { Companies }
import ./conversation { Conversation, Sighting }
import ./dependency { Dependency, DependencyKey }
import ./machines { Endpoint, FlowKey, Machine, Protocol, Service }
import ./outside
import ./receipts
import ./span { Span, later }
import ./state { Delivery, State, Tracked, TrackedKey, max_silence }
import ./strays { Placement }

// `wait` is how long to allow for the other records about the same traffic. `remember` is how long
// a conversation rests.
pub data Timing { wait: Duration, remember: Duration }

// No real path has this many, and each one makes every later record of the conversation slower.
const max_vantages = 256

// Other writers wait for a change, so each does about this much.
const batch_size = 1_000

pub fn has_flows_due(state: State, timing: Timing, now: Moment) -> Bool {
  state.inbox.all().through(now - timing.wait).limit(1).count() > 0
}

// Joins one batch of the flows that have waited long enough.
pub fn join_flows(edit state: State, companies: Companies, timing: Timing, now: Moment) {
  var handled = 0
  while handled < batch_size {
    [(key, waiting)] =
      state.inbox.all().through(now - timing.wait).limit(1).to_list()[..] else return
    state.inbox.remove(key)
    handled += waiting.sightings.size + waiting.unplaced.size
    delivery = with_flows_placed(edit state, companies, waiting)
    held = deliver(edit state, companies, timing, delivery, now)
    if not held.is_empty() {
      state.inbox.put((now, key.1), Delivery { ..delivery, sightings: held })
    }
  }
}

// Adds the gateway's flows that its sessions place to the sightings, and gives up on the others.
fn with_flows_placed(edit state: State, companies: Companies, take delivery: Delivery) -> Delivery {
  claim every seen in result.sightings {
    (old delivery).sightings.has(seen)
      or any place_by_session(_, _, _) returned some(placed) { placed == seen }
  }

  for choices in replace(edit delivery.unplaced, []) {
    // Each sighting so far was already placed, or has been placed by a session.
    invariant every seen in delivery.sightings {
      (old delivery).sightings.has(seen)
        or any place_by_session(_, _, _) returned some(placed) { placed == seen }
    }

    placed = place_by_session(state, companies, choices)
    state.count_for_router(delivery.router, if placed is none { :unplaced } else { :flows })
    delivery.sightings.push(placed else continue)
  }

  delivery
}

fn place_by_session(state: State, companies: Companies, choices: [Sighting]) -> Sighting? {
  // **Two companies.** It's one company's only if the gateway has a session for that and no other.
  claim if result is some(seen) {
    choices.has(seen) and every each in choices {
      state.translations.has_gateway_session(companies.statics, each.key, each.span)
        == (each == seen)
    }
  }

  shown = choices.filter(
    each => state.translations.has_gateway_session(companies.statics, each.key, each.span)
  )
  if shown.size == 1 { shown[0] } else { none }
}

// Returns the sightings that are to wait again. A translator may not report a long flow for half an
// hour, and one that was counted under an alias or a stand-in meanwhile would be counted again
// under its machine.
fn deliver(
  edit state: State,
  companies: Companies,
  timing: Timing,
  delivery: Delivery,
  now: Moment,
) -> List<Sighting> {
  // A flow joins a conversation only where it was placed.
  claim before join(_, _, _, seen, placed, _) {
    last strays.place(_, _, given, _) returned some(answer)
      and given == seen
      and answer.key == placed.key
      and delivery.sightings.has(seen)
  }

  can_wait = now < delivery.arrived + timing.remember / 2
  due = now + timing.wait
  var held = List<Sighting>()
  for seen in delivery.sightings {
    match strays.place(edit state, companies.statics, seen, now) {
      none => state.count_for_router(delivery.router, :ambiguous)
      some(placed) if can_wait and should_wait(state, companies, placed, seen.span, due) =>
        held.push(seen)
      some(placed) => join(edit state, companies, delivery.router, seen, placed, due)
    }
  }

  held
}

// One with several ports waits for the records of each, which it would otherwise count again.
fn should_wait(
  state: State,
  companies: Companies,
  placed: Placement,
  span: Span,
  until: Moment,
) -> Bool {
  (placed.has_several_ports or has_untranslated_end(state, companies, placed.key))
    and not is_needed_before(state, placed, span, until)
}

// True if the flow's conversation would be forgotten unanswered by then, or be counted without the
// flags that may show a refusal.
fn is_needed_before(state: State, placed: Placement, span: Span, time: Moment) -> Bool {
  parts = state.conversations_near(placed.key, span).map(row => row.1)
    + placed.strays.map(stray => stray.tracked)
  parts.any(part => {
    so_far = part.conversation
    part.due < time
      and not so_far.is_counted()
      and (part.phase is :resting or (so_far.is_answered() and not so_far.is_surely_answered()))
  })
}

fn has_untranslated_end(state: State, companies: Companies, key: FlowKey) -> Bool {
  may_stand_in(state, companies, key.source.machine)
    or may_stand_in(state, companies, key.destination.machine)
}

fn may_stand_in(state: State, companies: Companies, machine: Machine) -> Bool {
  companies.kind_of(machine) is :untranslated or state.stand_ins.has(machine)
}

// A sighting can bridge the silence between several conversations, which then become one.
fn join(
  edit state: State,
  companies: Companies,
  router: Str,
  sighting: Sighting,
  placed: Placement,
  due: Moment,
) {
  key = conversation.key_for(placed.key)
  var span = sighting.span
  for stray in placed.strays { span = span.joined(stray.tracked.conversation.span) }
  var near = state.conversations_near(key, span)

  // Either end may have served.
  forgotten = later(
    forgotten_through(state, companies, key),
    forgotten_through(state, companies, key.reversed()),
  )
  cutoff = cutoff_for(forgotten, near)
  is_late = cutoff is some(time) and sighting.span.start <= time + max_silence
  if is_late { state.count_for_router(router, :late) }

  for stray in placed.strays {
    near.push((stray.id, stray.tracked.renamed(stray.key, placed.key)))
  }

  var taken = near.flat_map(((_, tracked)) => tracked.receipts)
  is_new = not repeats_counted_part(state, placed, sighting)
    and receipts.add(edit state, edit taken, sighting, due)
  seen = Conversation.of(sighting, may_be_counted: is_late or not is_new)
  as_seen = Tracked { conversation: seen, phase: :gathering, due, cutoff, receipts: taken }
  var joined = as_seen.renamed(sighting.key, placed.key)
  if placed.counted_as is some(earlier) {
    joined.counted_as = Box.of(if key == placed.key { earlier } else { earlier.reversed() })
  }

  if not save_merged(edit state, key, joined, near) { state.count_for_router(router, :excess) }
}

fn repeats_counted_part(state: State, placed: Placement, sighting: Sighting) -> Bool {
  parts = state.conversations_near(placed.counted_as else return false, sighting.span)
  parts.any(((_, part)) => receipts.has(state, part.receipts, sighting))
}

// Puts one conversation in the place of its parts. Returns false, and changes nothing, if it would
// have too many copies.
fn save_merged(
  edit state: State,
  key: FlowKey,
  take joined: Tracked,
  parts: [(TrackedKey, Tracked)],
) -> Bool {
  for (_, part) in parts { joined.merge(key, part) }
  if joined.conversation.vantage_count() > max_vantages { return false }
  for (id, _) in parts { state.conversations.remove(id) }
  state.conversations.insert((key, joined.conversation.span.end), joined)
  true
}

// Returns true if the conversation was only the remainder of one that was counted before its
// translation came, and has been added to that.
fn rejoin(edit state: State, id: TrackedKey, tracked: Tracked) -> Bool {
  counted_as = tracked.counted_as?.value else return false
  if tracked.conversation.is_counted() { return false }
  key = conversation.key_for(counted_as)
  parts = state.conversations_near(key, tracked.conversation.span)
  (_, counted) = parts.last_where(((_, part)) => part.conversation.is_counted()) else return false
  var rest =
    Tracked { ..tracked, cutoff: parts[0].1.cutoff, counted_as: none }.renamed(id.0, counted_as)
  if not strays.is_remainder(rest, counted, key) { return false }

  rest.receipts = parts.flat_map(((_, part)) => part.receipts) + rest.receipts
  receipts.trim(edit state, edit rest.receipts, rest.due)
  if not save_merged(edit state, key, rest, parts) { return false }
  state.conversations.remove(id)
  true
}

// The latest end of a forgotten conversation of the dependency that this request belongs to.
fn forgotten_through(state: State, companies: Companies, request: FlowKey) -> Moment? {
  id = dependency.key_for(request)
  if state.dependencies.get(id) is some(known) { return known.forgotten_through }
  shared = outside.shared_row(companies, id)
  if shared != id and state.dependencies.has(shared) { state.forgotten.through(id) } else { none }
}

// A sighting that starts before this may repeat a forgotten conversation. The dependency only knows
// that for all ports together, so a conversation that outlasts the forgotten ones knows better.
fn cutoff_for(forgotten: Moment?, near: [(TrackedKey, Tracked)]) -> Moment? {
  through = try forgotten
  (_, earliest) = near.first() else return through
  if earliest.conversation.span.end > through { earliest.cutoff } else { through }
}

// A `through` that's later than `now` makes room, by hurrying all but those that await an answer.
fn conversations_due(state: State, now: Moment, through: Moment, limit: Int) -> List<TrackedKey> {
  waited = state.conversations.all_by(it => it.answer_due).through(now).limit(limit).keys()
  waited + state.conversations.all_by(it => it.due).through(through).limit(limit).keys()
}

pub fn has_conversations_due(state: State, now: Moment, through: Moment) -> Bool {
  not conversations_due(state, now, through, limit: 1).is_empty()
}

spec fn only_grows(before: State, after: State) -> Bool {
  every id: DependencyKey {
    if before.dependencies.row(id) is some(was) {
      after.dependencies.row(id) is some(now) and now.includes(was)
    }
  }
}

// Counts or forgets one batch of the conversations that are due by `through`.
pub fn advance_conversations(
  edit state: State,
  companies: Companies,
  timing: Timing,
  now: Moment,
  through: Moment,
) {
  claim only_grows(old state, state)

  for id in conversations_due(state, now, through, batch_size) {
    invariant only_grows(old state, state)

    // It's read only now, since one conversation's turn can change the next, or take it in.
    tracked = state.conversations.get(id) else continue
    match tracked.phase {
      :gathering => {
        if rejoin(edit state, id, tracked) { continue }
        var counted = tracked.conversation
        count(edit state, companies, id.0, edit counted)
        resting = Tracked {
          ..tracked,
          conversation: counted,
          phase: :resting,
          due: now + timing.remember,
        }

        state.conversations.put(id, resting)
      }
      :resting => forget(edit state, id, tracked)
    }
  }
}

fn count(edit state: State, companies: Companies, key: FlowKey, edit counted: Conversation) {
  // **The map's bytes.** One row gains just the bytes that are newly marked as counted, each in its
  // own direction, and no other row changes. It's the conversation's own dependency, except that an
  // outside host may go by its company's shared name.
  claim if counted.request(key) is none { identical(state.dependencies, (old state).dependencies) }
  claim if counted.request(key) is some(request) {
    from_source = counted.counted_from(:source) - (old counted).counted_from(:source)
    from_destination = counted.counted_from(:destination) - (old counted).counted_from(:destination)
    own = dependency.key_for(request)
    any id in [own, outside.shared_row(companies, own)] {
      is_row_of(companies, id, request)
        and state.dependencies.differs_only_at((old state).dependencies, id)
        and ((request == key and has_gained(old state, state, id, from_source, from_destination))
          or (request == key.reversed()
            and has_gained(old state, state, id, from_destination, from_source)))
    }
  }

  claim only_grows(old state, state)

  use = counted.count(
    key,
    is_source_known: is_known_service(state, key.protocol, key.source),
    is_destination_known: is_known_service(state, key.protocol, key.destination),
  ) else return
  id = outside.row_for(state, companies, (use.server, use.service, use.client))
  if not state.dependencies.update(id, known => known.add(use)) {
    state.dependencies.insert(id, Dependency.established_by(use))
  }
}

spec fn is_row_of(companies: Companies, id: DependencyKey, request: FlowKey) -> Bool {
  (server, service, client) = id
  is_name_of(companies, client, request.source.machine)
    and is_name_of(companies, server, request.destination.machine)
    and service == Service { protocol: request.protocol, port: request.destination.port }
}

spec fn is_name_of(companies: Companies, name: Machine, end: Machine) -> Bool {
  name == end or (companies.is_outsider(end) and name == Machine.outside(end.company))
}

spec fn has_gained(
  before: State,
  after: State,
  id: DependencyKey,
  to_server: Int,
  from_server: Int,
) -> Bool {
  (was, now) = (before.dependencies.row(id), after.dependencies.row(id))
  (now?.bytes_to_server else 0) == (was?.bytes_to_server else 0) + to_server
    and (now?.bytes_from_server else 0) == (was?.bytes_from_server else 0) + from_server
}

fn is_known_service(state: State, protocol: Protocol, end: Endpoint) -> Bool {
  service = Service { protocol, port: end.port }
  state.dependencies.count_by(it => it.known_service, (end.machine, service)) > 0
}

fn forget(edit state: State, id: TrackedKey, forgotten: Tracked) {
  claim only_grows(old state, state)

  state.conversations.remove(id)

  // One that was never counted still has to pass on what it knew of those before it.
  var cutoff = forgotten.cutoff
  if forgotten.conversation.request(id.0) is some(request) {
    end = forgotten.conversation.span.end
    cutoff = later(cutoff, end)
    own = dependency.key_for(request)
    has_own_row = state.dependencies.update(own, known => {
      known.forgotten_through = later(known.forgotten_through, end)
    })

    if not has_own_row { state.forgotten.add(own, end) }
  }

  // One record may yet span both a forgotten conversation and the next with its key.
  for next in state.conversations.all().under(id.0).after(id).limit(1).keys() {
    _ = state.conversations.update(next, tracked => {
      tracked.cutoff = later(tracked.cutoff, cutoff)
    })
  }
}

pub fn has_leftovers(state: State, timing: Timing, now: Moment) -> Bool {
  state.translations.has_expired_entries(now)
    or state.fingerprints.all_by(it => it.arrived).through(now - timing.remember).limit(1).count()
      > 0
}

// Removes one batch of the other rows that are no longer needed.
pub fn remove_leftovers(edit state: State, timing: Timing, now: Moment) {
  state.translations.remove_expired_entries(now, batch_size)
  expired = state.fingerprints.all_by(it => it.arrived).through(now - timing.remember)
  for fingerprint in expired.limit(batch_size).keys() { state.fingerprints.remove(fingerprint) }
}
