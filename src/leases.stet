// Says what a translated flow key stood for at a given time. A translator lends the same address
// and port to one machine after another, and its records may be lost or come in any order.
import ./machines { FlowKey }
import ./span { Span }

// Two routers' times may be this far apart, even after they're corrected.
const slack = 5s

const max_marks = 256

pub type MarkKind =
  | opened  // A session began.
  | closed  // It ended.
  | used    // A flow was translated, or a session came and went.

// A translator's word that the key stood for `origin` during `span`.
pub data Mark { kind: MarkKind, span: Span, origin: FlowKey }

// `marks` is in order of their ends. Those that ended by `dropped_through` are no longer all there.
pub data Leases { marks: List<Mark> = [], dropped_through: Moment? = none }

pub fn Leases.add(edit self, take mark: Mark) {
  // Times may only be good to a second, so a short session's end can seem to come before its start.
  partner = @marks.find_where(each => {
    (each.kind, mark.kind) is (:opened, :closed) | (:closed, :opened)
      and each.origin == mark.origin
      and each.span.is_near(mark.span, 1s)
  })

  at = partner else return @insert(mark)
  span = @marks.remove(at).span.joined(mark.span)
  @insert(Mark { kind: :used, span, origin: mark.origin })
}

fn Leases.insert(edit self, take mark: Mark) {
  if @marks.has(mark) { return }

  // If one session ends in the same millisecond as the next begins, the end comes first.
  at = @marks.partition_point(each => {
    each.span.end < mark.span.end or (each.span.end == mark.span.end and each.kind is :closed)
  })

  @marks.insert(at, mark)

  // The first may be an open session's start, which stays.
  if @marks.size > max_marks { @drop_through(@marks[1].span.end) }
}

// Drops the marks that ended by a time, apart from the start of a session that was open then.
pub fn Leases.drop_through(edit self, time: Moment) {
  count = @marks.partition_point(mark => mark.span.end <= time)
  if count == 0 { return }
  @dropped_through = max(@marks[count - 1].span.end, @dropped_through else Moment.epoch())
  last_event = @marks[..count].last_where(mark => mark.kind is not :used)
  @marks.remove_range(0, count)
  if last_event is some(mark) and mark.kind is :opened { @marks.insert(0, mark) }
}

pub fn Leases.has_open_session(self) -> Bool {
  @marks.last_where(mark => mark.kind is not :used)?.kind == :opened
}

// Returns all that the key may have stood for during a flow. It's none if that can't be told.
pub fn Leases.origins(self, flow: Span) -> List<FlowKey>? {
  // **Translated addresses.** Everyone who held the key around that time is named, and then nobody
  // else is.
  claim if result is some(found) {
    every mark in @marks {
      if mark.span.is_near(flow, 5s) { found.has(mark.origin) }
    }
  }

  claim if result is some(found) and @marks.any(mark => mark.span.is_near(flow, 5s)) {
    every origin in found {
      any mark in @marks { mark.origin == origin and mark.span.is_near(flow, 5s) }
    }
  }

  claim if @dropped_through is none and @marks.any(mark => mark.span.is_near(flow, 5s)) {
    result is not none
  }

  // Nobody is ever named for a session that was over before the flow, or that began after it.
  claim if result is some(found) {
    every origin in found {
      any mark in @marks { mark.origin == origin and may_cover(mark, flow) }
    }
  }

  if @dropped_through is some(through) and flow.end <= through { return none }
  near = @marks.filter(mark => mark.span.is_near(flow, slack))
  if not near.is_empty() { return near.map(mark => mark.origin) }

  // The flow is in the middle of a session, if either of its records says so.
  var found = List<FlowKey>()
  earlier = @marks.last_where(mark => mark.kind is not :used and mark.span.end < flow.start)
  if earlier is some(start) and start.kind is :opened {
    found.push(start.origin)

    // If someone else has used the key since, that session's end was lost.
    since = @marks.last_where(mark => mark.span.end < flow.start)
    if since is some(mark) and mark.origin != start.origin { return none }
  }

  later = @marks.first_where(mark => mark.kind is not :used and mark.span.start > flow.end)
  if later is some(end) and end.kind is :closed {
    found.push(end.origin)
    until = @marks.first_where(mark => mark.span.start > flow.end)
    if until is some(mark) and mark.origin != end.origin { return none }
  }

  found
}

spec fn may_cover(mark: Mark, flow: Span) -> Bool {
  is_over = mark.kind is not :opened and mark.span.end + 5s < flow.start
  is_yet_to_begin = mark.kind is not :closed and mark.span.start > flow.end + 5s
  not is_over and not is_yet_to_begin
}
