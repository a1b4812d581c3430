// Moves flows from the inbox into conversations, and conversations into the map, as they fall due.
import ./companies { Companies }
import ./conversation { Sighting }
import ./counting { only_grows }
import ./forgetting
import ./gateways
import ./holding
import ./joining
import ./machines { FlowKey }
import ./state { Delivery, State }
import ./strays
import ./tracked { Tracked, TrackedKey }

// `wait` is how long to allow for the other records about the same traffic. `remember` is how long
// a conversation rests.
pub data Timing { wait: Duration, remember: Duration }

// Other writers wait for a change, so each does about this much.
const batch_size = 1_000

pub fn has_flows_due(state: State, timing: Timing, now: Moment) -> Bool {
  state.inbox.all().through(now - timing.wait).limit(1).count() > 0
}

// Joins one batch of the flows that have waited long enough.
pub fn join_flows(edit state: State, companies: Companies, timing: Timing, now: Moment) {
  var handled = 0
  while handled < batch_size {
    var first = state.inbox.all().through(now - timing.wait).limit(1).to_list()
    (key, waiting) = first.pop() else return
    state.inbox.remove(key)
    handled += waiting.sightings.size + waiting.unplaced.size
    delivery = gateways.with_flows_placed(edit state, companies, waiting)
    held = deliver(edit state, companies, timing, delivery, now)
    if not held.is_empty() {
      state.inbox.put((now, key.1), Delivery { ..delivery, sightings: held })
    }
  }
}

// Returns the sightings that are to wait again.
fn deliver(
  edit state: State,
  companies: Companies,
  timing: Timing,
  delivery: Delivery,
  now: Moment,
) -> List<Sighting> {
  // A flow joins a conversation only by the target that was found for it.
  claim before joining.join(_, _, _, seen, target, _) {
    last strays.target_for(_, _, given, _) returned some(answer)
      and given == seen
      and answer.key == target.key
      and delivery.sightings.has(seen)
  }

  can_wait = now < delivery.arrived + timing.remember / 2
  due = now + timing.wait
  var held = List<Sighting>()
  for seen in delivery.sightings {
    var consulted = List<FlowKey>()
    found = strays.target_for(state, companies.statics, seen, edit consulted)
    state.translations.keep_open(consulted, now)
    match found {
      none => state.count_for_router(delivery.router, :ambiguous)
      some(target) if can_wait and holding.should_wait(state, companies, target, seen.span, due) =>
        held.push(seen)
      some(target) => joining.join(edit state, companies, delivery.router, seen, target, due)
    }
  }

  held
}

// A `through` that's later than `now` makes room, by hurrying all but those that await an answer.
fn conversations_due(state: State, now: Moment, through: Moment, limit: Int) -> List<TrackedKey> {
  waited = state.conversations.all_by(it => it.answer_due).through(now).limit(limit).keys()
  waited + state.conversations.all_by(it => it.due).through(through).limit(limit).keys()
}

pub fn has_conversations_due(state: State, now: Moment, through: Moment) -> Bool {
  not conversations_due(state, now, through, limit: 1).is_empty()
}

// Counts or forgets one batch of the conversations that are due by `through`.
pub fn advance_conversations(
  edit state: State,
  companies: Companies,
  timing: Timing,
  now: Moment,
  through: Moment,
) {
  claim only_grows(old state, state)

  for id in conversations_due(state, now, through, batch_size) {
    invariant only_grows(old state, state)

    // It's read only now, since one conversation's turn can change the next, or take it in.
    tracked = state.conversations.get(id) else continue
    match tracked.phase {
      :gathering => {
        if strays.rejoin(edit state, id, tracked) { continue }
        var counted = tracked.conversation
        counting.count(edit state, companies, id.0, edit counted)
        resting = Tracked {
          ..tracked,
          conversation: counted,
          phase: :resting,
          due: now + timing.remember,
        }

        state.conversations.put(id, resting)
      }
      :resting => forgetting.forget(edit state, id, tracked)
    }
  }
}

pub fn has_leftovers(state: State, timing: Timing, now: Moment) -> Bool {
  state.translations.has_expired_entries(now)
    or state.fingerprints.all_by(it => it.arrived).through(now - timing.remember).limit(1).count()
      > 0
}

// Removes one batch of the other rows that are no longer needed.
pub fn remove_leftovers(edit state: State, timing: Timing, now: Moment) {
  state.translations.remove_expired_entries(now, batch_size)
  expired = state.fingerprints.all_by(it => it.arrived).through(now - timing.remember)
  for fingerprint in expired.limit(batch_size).keys() { state.fingerprints.remove(fingerprint) }
}
