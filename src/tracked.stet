// A conversation as it's kept between its records. Its key points from the lower end to the higher,
// and the other keys that are kept with it are of packets that go that same way. The methods here
// turn those to suit a flow.
import ./conversation { Conversation, is_forward }
import ./machines { FlowKey }

// Records with one key belong to the same conversation unless there's a longer silence than this.
pub const max_silence = 1m

// A conversation's key, and its end. Those with the same key don't overlap.
pub type TrackedKey = (FlowKey, Moment)

// A conversation gathers records until it's due, and is then counted. After that it rests, so that
// late copies are still known for what they are, and when it's due again it's forgotten.
pub type Phase = gathering | resting

// `cutoff` is the latest time that a forgotten conversation with the same key may have reached.
// `receipts` stand for its latest records. `reported_as` has the keys that routers gave it, and is
// empty if they all gave its own. `counted_as` is the key that part of it was counted under, before
// its translation came.
pub data Tracked {
  conversation: Conversation,
  phase: Phase,
  due: Moment,
  cutoff: Moment?,
  receipts: List<u64> = [],
  reported_as: List<FlowKey> = [],
  counted_as: Box<FlowKey>? = none,
}

// Turns a key from its conversation's direction to that of one of its flows, or back.
fn turned(take key: FlowKey, flow: FlowKey) -> FlowKey {
  if is_forward(flow) { key } else { key.reversed() }
}

// The conversation's `own` key, in the direction of a flow that it's kept or was reported under.
pub fn Tracked.key_along(self, own: FlowKey, flow: FlowKey) -> FlowKey {
  if own == flow or @reported_as.has(flow) { own } else { own.reversed() }
}

// The keys that routers gave to `flow`, which is the conversation's key in either direction.
pub fn Tracked.reports(self, flow: FlowKey) -> List<FlowKey> {
  if @reported_as.is_empty() { [flow] } else { @reported_as.map(each => turned(each, flow)) }
}

// Notes that part of `flow` was counted under the key `earlier`.
pub fn Tracked.set_counted_as(edit self, earlier: FlowKey, flow: FlowKey) {
  @counted_as = Box.of(turned(earlier, flow))
}

// The conversation of flows with the key `from`, as it's kept once they go by `to`.
pub fn Tracked.renamed(take self, from: FlowKey, to: FlowKey) -> Tracked {
  if from == to { return self }
  @reported_as = @reports(from).map(each => turned(each, to))
  @counted_as = none
  if is_forward(from) == is_forward(to) { return self }
  Tracked { ..self, conversation: @conversation.reversed() }
}

// Takes in another part of the conversation with this key, apart from its receipts and its cutoff.
pub fn Tracked.merge(edit self, key: FlowKey, other: Tracked) {
  @conversation.merge(other.conversation)
  if other.phase is :gathering { @due = min(@due, other.due) }
  @counted_as = @counted_as else other.counted_as
  if @reported_as == other.reported_as { return }
  @reported_as = @reports(key)
  for report in other.reports(key) { @reported_as.push_unique(report) }
}
