// Adds a flow to its conversation.
import ./companies { Companies }
import ./conversation { Conversation, Sighting }
import ./forgetting
import ./machines { FlowKey }
import ./receipts
import ./state { State }
import ./strays { Placement }
import ./tracked { Tracked, TrackedKey, max_silence }

// No real path has this many, and each one makes every later record of the conversation slower.
pub const max_vantages = 256

// A sighting can bridge the silence between several conversations, which then become one.
pub fn join(
  edit state: State,
  companies: Companies,
  router: Str,
  sighting: Sighting,
  placed: Placement,
  due: Moment,
) {
  key = conversation.key_for(placed.key)
  var span = sighting.span
  for stray in placed.strays { span = span.joined(stray.tracked.conversation.span) }
  var near = state.conversations_near(key, span)
  cutoff = forgetting.cutoff_for(state, companies, key, near)
  is_late = cutoff is some(time) and sighting.span.start <= time + max_silence
  if is_late { state.count_for_router(router, :late) }

  for stray in placed.strays {
    near.push((stray.id, stray.tracked.renamed(stray.key, placed.key)))
  }

  var taken = near.flat_map(((_, tracked)) => tracked.receipts)
  is_new = not repeats_counted_part(state, placed, sighting)
    and receipts.add(edit state, edit taken, sighting, due)
  seen = Conversation.of(sighting, may_be_counted: is_late or not is_new)
  as_seen = Tracked { conversation: seen, phase: :gathering, due, cutoff, receipts: taken }
  var joined = as_seen.renamed(sighting.key, placed.key)
  if placed.counted_as is some(earlier) { joined.set_counted_as(earlier, placed.key) }
  if not save_merged(edit state, key, joined, near) { state.count_for_router(router, :excess) }
}

fn repeats_counted_part(state: State, placed: Placement, sighting: Sighting) -> Bool {
  parts = state.conversations_near(placed.counted_as else return false, sighting.span)
  parts.any(((_, part)) => receipts.has(state, part.receipts, sighting))
}

// Puts one conversation in the place of its parts. Returns false, and changes nothing, if it would
// have too many copies.
fn save_merged(
  edit state: State,
  key: FlowKey,
  take joined: Tracked,
  parts: [(TrackedKey, Tracked)],
) -> Bool {
  for (_, part) in parts { joined.merge(key, part) }
  if joined.conversation.vantage_count() > max_vantages { return false }
  for (id, _) in parts { state.conversations.remove(id) }
  state.conversations.insert((key, joined.conversation.span.end), joined)
  true
}

// Returns true if the conversation was only the remainder of one that was counted before its
// translation came, and has been added to that.
pub fn rejoin(edit state: State, id: TrackedKey, tracked: Tracked) -> Bool {
  counted_as = tracked.counted_as?.value else return false
  if tracked.conversation.is_counted() { return false }
  key = conversation.key_for(counted_as)
  parts = state.conversations_near(key, tracked.conversation.span)
  (_, counted) = parts.last_where(((_, part)) => part.conversation.is_counted()) else return false
  var rest =
    Tracked { ..tracked, cutoff: parts[0].1.cutoff, counted_as: none }.renamed(id.0, counted_as)
  if not strays.is_remainder(rest, counted, key) { return false }

  rest.receipts = parts.flat_map(((_, part)) => part.receipts) + rest.receipts
  receipts.trim(edit state, edit rest.receipts, rest.due)
  if not save_merged(edit state, key, rest, parts) { return false }
  state.conversations.remove(id)
  true
}
