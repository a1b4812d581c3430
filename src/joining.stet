// Adds a flow to its conversation.
import ./companies { Companies }
import ./conversation { Conversation, Sighting }
import ./forgetting
import ./receipts
import ./state { State }
import ./strays { Target }
import ./tracked { Tracked, max_silence }

// A sighting can bridge the silence between several conversations, which then become one.
pub fn join(
  edit state: State,
  companies: Companies,
  router: Str,
  sighting: Sighting,
  target: Target,
  due: Moment,
) {
  key = conversation.key_for(target.key)
  var span = sighting.span
  for stray in target.strays { span = span.joined(stray.tracked.conversation.span) }
  var near = state.conversations_near(key, span)
  cutoff = forgetting.cutoff_for(state, companies, key, near)
  is_late = cutoff is some(time) and sighting.span.start <= time + max_silence
  if is_late { state.count_for_router(router, :late) }

  near.append(target.renamed_strays())
  var taken = near.flat_map(((_, tracked)) => tracked.receipts)
  is_new =
    not target.is_repeat(state, sighting) and receipts.add(edit state, edit taken, sighting, due)
  seen = Conversation.of(sighting, may_be_counted: is_late or not is_new)
  as_seen = Tracked { conversation: seen, phase: :gathering, due, cutoff, receipts: taken }
  var joined = as_seen.renamed(sighting.key, target.key)
  if target.counted_as is some(earlier) { joined.set_counted_as(earlier, target.key) }
  if not state.merge_conversations(key, joined, near) { state.count_for_router(router, :excess) }
}
