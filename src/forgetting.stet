// Forgets a conversation, but keeps the time that it ended, so that a late copy isn't counted
// again.
import ./companies { Companies }
import ./counting { only_grows }
import ./dependency
import ./machines { FlowKey }
import ./outside
import ./span { later }
import ./state { State }
import ./tracked { Tracked, TrackedKey }

pub fn forget(edit state: State, id: TrackedKey, forgotten: Tracked) {
  claim only_grows(old state, state)

  state.conversations.remove(id)

  // One that was never counted still has to pass on what it knew of those before it.
  var cutoff = forgotten.cutoff
  if forgotten.conversation.request(id.0) is some(request) {
    end = forgotten.conversation.span.end
    cutoff = later(cutoff, end)
    own = dependency.key_for(request)
    has_own_row = state.dependencies.update(own, known => {
      known.forgotten_through = later(known.forgotten_through, end)
    })

    if not has_own_row { state.forgotten.add(own, end) }
  }

  // One record may yet span both a forgotten conversation and the next with its key.
  for next in state.conversations.all().under(id.0).after(id).limit(1).keys() {
    _ = state.conversations.update(next, tracked => {
      tracked.cutoff = later(tracked.cutoff, cutoff)
    })
  }
}

// A sighting that starts before this may repeat a forgotten conversation. The dependency only knows
// that for all ports together, so a conversation that outlasts the forgotten ones knows better.
pub fn cutoff_for(
  state: State,
  companies: Companies,
  key: FlowKey,
  near: [(TrackedKey, Tracked)],
) -> Moment? {
  // Either end may have served.
  through = try later(
    forgotten_through(state, companies, key),
    forgotten_through(state, companies, key.reversed()),
  )
  (_, earliest) = near.first() else return through
  if earliest.conversation.span.end > through { earliest.cutoff } else { through }
}

// The latest end of a forgotten conversation of the dependency that this request belongs to.
fn forgotten_through(state: State, companies: Companies, request: FlowKey) -> Moment? {
  id = dependency.key_for(request)
  if state.dependencies.get(id) is some(known) { return known.forgotten_through }
  shared = outside.shared_row(companies, id)
  if shared != id and state.dependencies.has(shared) { state.forgotten.through(id) } else { none }
}
