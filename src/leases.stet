// Says what a translated flow key stood for at a given time. A translator lends the same address
// and port to one machine after another, and its records may be lost or come in any order.
import server/store
import ./machines { FlowKey }
import ./roles { Exporter }
import ./span { Span, clock_slack }

const max_marks = 256

pub type MarkKind =
  | opened  // A session began.
  | closed  // It ended.
  | used    // A flow was translated, or a session came and went.

// A translator's word that the key stood for `origin` during `span`. It may have `arrived` hours
// later, along with the flows that need it. `is_port_only` is true if the session changed nothing
// but its source port. A mark that an earlier version saved has no `translator`.
pub data Mark {
  kind: MarkKind,
  span: Span,
  origin: FlowKey,
  arrived: Moment = Moment.epoch(),
  translator: Exporter? = none,
  is_port_only: Bool = false,
}

// True if the flow lies wholly outside the session, and goes further from it than the slack.
fn Mark.excludes(self, flow: Span) -> Bool {
  match @kind {
    :opened => flow.end <= @span.start and flow.start + clock_slack < @span.start
    :closed => flow.start >= @span.end and flow.end > @span.end + clock_slack
    :used => false
  }
}

// The flow's time, stretched to reach into every session that it's near.
pub fn widened(flow: Span) -> Span {
  Span.between(flow.start - clock_slack - 1ms, flow.end + clock_slack + 1ms)
}

// True if the two are better kept as one use of the key.
fn Mark.belongs_with(self, other: Mark) -> Bool {
  @origin == other.origin and match (@kind, other.kind) {
    // Times may only be good to a second, so a short session's end can seem to come before its
    // start.
    (:opened, :closed) | (:closed, :opened) => @span.is_near(other.span, 1s)

    // Any time between them is near one or the other, and a lasting flow would fill the list.
    (:used, :used) => @span.is_near(other.span, 2 * clock_slack)
    else => false
  }
}

// The marks that ended by `dropped_through` are no longer all there.
pub type Leases { pub readonly marks: List<Mark> = [], dropped_through: Moment? = none }
  claim every i in 1..@marks.size { @marks[i - 1].span.end <= @marks[i].span.end }

pub Leases is store.Row

pub fn Leases.new() -> Leases { Leases {} }

pub spec fn Leases.mentions(self, origin: FlowKey) -> Bool {
  any mark in @marks { mark.origin == origin }
}

spec fn Leases.accounts_for(self, given: Mark) -> Bool {
  any mark in @marks {
    mark.origin == given.origin
      and mark.span.start <= given.span.start
      and given.span.end <= mark.span.end
  }
}

pub fn Leases.add(edit self, take mark: Mark) {
  claim every each in @marks {
    each.origin == (old mark).origin or (old self).mentions(each.origin)
  }

  // While there's room, no holder loses any of the time that it has been shown to have.
  claim if old @marks.size < 256 {
    @accounts_for(old mark) and every each in old @marks { @accounts_for(each) }
  }

  at = @marks.find_where(each => each.belongs_with(mark)) else return @insert(mark)
  span = @marks.remove(at).span.joined(mark.span)
  @insert(Mark { ..mark, kind: :used, span })
}

fn Leases.insert(edit self, take mark: Mark) {
  if @marks.any(each => each == Mark { ..mark, arrived: each.arrived }) { return }

  // If one session ends in the same millisecond as the next begins, the end comes first.
  at = @marks.partition_point(each => {
    each.span.end < mark.span.end or (each.span.end == mark.span.end and each.kind is :closed)
  })

  @marks.insert(at, mark)

  // The first may be an open session's start, which stays.
  if @marks.size > max_marks { @drop_first(2) }
}

// Drops the earliest marks, as far as they had both ended and arrived by a time.
pub fn Leases.drop_through(edit self, time: Moment) {
  claim every mark in @marks { (old @marks).has(mark) }
  claim every mark in old @marks {
    if mark.span.end > time or mark.arrived > time { @marks.has(mark) }
  }

  @drop_first(@marks.find_where(mark => max(mark.span.end, mark.arrived) > time) else @marks.size)
}

// The start of a session that they leave open stays.
fn Leases.drop_first(edit self, count: Size) {
  require count <= @marks.size

  open = @find_open_session(count)
  var dropped = copy @marks[..count]
  @marks.remove_range(0, count)
  if open is some(at) { @marks.insert(0, dropped.remove(at)) }

  latest = dropped.last() else return
  @dropped_through = max(latest.span.end, @dropped_through else Moment.epoch())
}

pub fn Leases.without(take self, origins: [FlowKey]) -> Leases {
  @marks.retain(mark => not origins.has(mark.origin))
  self
}

pub fn Leases.has_open_session(self) -> Bool { @find_open_session(@marks.size) is not none }

// Finds the start of a session that the first `count` marks leave open.
fn Leases.find_open_session(self, count: Size) -> Int? {
  require count <= @marks.size

  for at in reverse 0..count {
    start = @marks[at]
    if start.kind is :opened and not @marks[at..count].any(mark => @ends_session(mark, start)) {
      return at
    }
  }

  none
}

// Returns all that the key may have stood for during a flow. It's none if that can't be told.
pub fn Leases.origins(self, flow: Span) -> List<FlowKey>? {
  // **Translated addresses.** Everyone who held the key around that time is named.
  claim if result is some(found) {
    every mark in @marks {
      if mark.span.is_near(flow, 5s) { found.has(mark.origin) }
    }
  }

  // So is the holder of a session that the flow began or ended in the middle of, even if that
  // session's other record was lost, or an earlier holder's end is stamped after its start.
  claim if result is some(found) {
    every at, mark in @marks {
      if @begins_inside(at, flow.start) or @ends_inside(at, flow.end) { found.has(mark.origin) }
    }
  }

  // Nobody else is: not for a session that was over before the flow, nor one that began after it.
  claim if result is some(found) {
    every origin in found {
      any mark in @marks { mark.origin == origin and @may_cover(mark, flow) }
    }
  }

  // If the flow begins and ends near marks, only those that are near it count.
  claim if result is some(found) and @has_mark_near(flow.start) and @has_mark_near(flow.end) {
    every origin in found {
      any mark in @marks { mark.origin == origin and mark.span.is_near(flow, 5s) }
    }
  }

  // A flow that's near marks gets an answer, unless it's outside all of their sessions.
  claim if @dropped_through is none and @marks.any(mark => mark.span.is_near(flow, 5s)) {
    (result is none) == every mark in @marks {
      if mark.span.is_near(flow, 5s) { is_outside(flow, mark) }
    }
  }

  if @has_lost_marks_near(flow) { return none }
  near = @marks.filter(mark => mark.span.is_near(flow, clock_slack))
  if not near.is_empty() and near.all(mark => mark.excludes(flow)) { return none }
  var found = near.map(mark => mark.origin)

  // An end of the flow is in the middle of a session, if either of that one's records says so.
  if @session_open_at(flow.start) is some(start) {
    // If someone else has used the key since, that session's end was lost.
    if @is_last_user(start, flow.start) {
      found.push(start.origin)
    } else if near.is_empty() {
      return none
    }
  }

  if @session_closing_after(flow.end) is some(end) {
    if @is_next_user(end, flow.end) {
      found.push(end.origin)
    } else if near.is_empty() {
      return none
    }
  }

  found
}

// True if `end` may be of the turn before that of `start`, though it's stamped after it.
fn Leases.is_handover(self, end: Mark, start: Mark) -> Bool {
  // A holder's own end always counts, and so does any other mark that's over five seconds later,
  // unless it ends a session that had already begun.
  claim if result {
    end.origin != start.origin
      and (end.span.end <= start.span.end + 5s
        or (end.kind is :closed and any own in @marks {
          own.kind is :opened and own.origin == end.origin and own.span.end < start.span.end
        }))
  }

  began = if start.kind is :used { start.span.start } else { start.span.end }
  if end.span.end < began or end.origin == start.origin { return false }
  if end.span.end <= began + clock_slack { return true }

  // Further apart than that, its own start has to show that it ends the earlier session.
  if end.kind is not :closed { return false }
  own = @marks.last_where(mark => mark.span.end < end.span.end and mark.is_event_of(end.origin))
  own is some(mark) and mark.kind is :opened and mark.span.end < began
}

// True if the session that `start` opened is over by `mark`.
fn Leases.ends_session(self, mark: Mark, start: Mark) -> Bool {
  mark.kind is :closed and mark.span.end > start.span.end and not @is_handover(mark, start)
}

// True if the session that `end` closed began no earlier than `mark`.
fn Leases.begins_session(self, mark: Mark, end: Mark) -> Bool {
  mark.kind is :opened and mark.span.end < end.span.end and not @is_handover(end, mark)
}

// The start of the latest session that a time is well inside.
fn Leases.session_open_at(self, time: Moment) -> Mark? {
  claim if result is some(found) {
    @marks.has(found)
      and found.kind is :opened
      and found.span.end < time
      and every other in @marks {
        other.kind is :used
          or @is_handover(other, found)
          or not (found.span.end < other.span.end < time)
      }
  }

  claim if @has_mark_near(time) { result is none }
  claim every at, mark in @marks {
    if @begins_inside(at, time) and not mark.is_near(time) {
      result == mark and @is_last_user(mark, time)
    }
  }

  proof marks_are_in_order(self)
  count = @marks.find_where(mark => mark.span.end >= time) else @marks.size
  start = @marks[try @find_open_session(count)]
  if @marks.any(mark => mark.is_near(time) and not @is_handover(mark, start)) {
    none
  } else {
    start
  }
}

// The end of the earliest session that a time is well inside.
fn Leases.session_closing_after(self, time: Moment) -> Mark? {
  claim if result is some(found) {
    @marks.has(found)
      and found.kind is :closed
      and found.span.start > time
      and every other in @marks {
        other.kind is :used
          or @is_handover(found, other)
          or not (time < other.span.start and other.span.end < found.span.end)
      }
  }

  claim if @has_mark_near(time) { result is none }
  claim every at, mark in @marks {
    if @ends_inside(at, time) and not mark.is_near(time) {
      result == mark and @is_next_user(mark, time)
    }
  }

  proof marks_are_in_order(self)
  end = @marks[try @find_closing_session(time)]
  if @marks.any(mark => mark.is_near(time) and not @is_handover(end, mark)) { none } else { end }
}

// Finds the first end after a time whose session isn't shown to have begun since.
fn Leases.find_closing_session(self, time: Moment) -> Int? {
  for at, end in @marks {
    if end.kind is not :closed or end.span.start <= time { continue }

    // Its start is usually just before it, so the search goes backwards.
    start =
      @marks[..at].find_last_where(mark => mark.span.start > time and @begins_session(mark, end))
    if start is none { return at }
  }

  none
}

fn Leases.is_last_user(self, start: Mark, time: Moment) -> Bool {
  @marks.last_where(mark => mark.span.end < time and not @is_handover(mark, start))?.origin
    == start.origin
}

fn Leases.is_next_user(self, end: Mark, time: Moment) -> Bool {
  @marks.first_where(mark => mark.span.start > time and not @is_handover(end, mark))?.origin
    == end.origin
}

// Returns all that the key may have stood for during a flow, where it can stand for several at
// once, as a server does for its published addresses. So each one's marks are read by themselves.
pub fn Leases.concurrent_origins(self, flow: Span) -> List<FlowKey> {
  // One is named exactly if it has a record near the flow, or the flow is in one of its sessions,
  // even if that session's other record was lost. If marks of that time are gone, all are named.
  claim every origin: FlowKey {
    result.has(origin) == any at, mark in @marks {
      mark.origin == origin
        and ((@dropped_through is some(through) and flow.end <= through + 5s)
          or mark.span.is_near(flow, 5s)
          or @is_still_open(at, flow)
          or @is_yet_to_close(at, flow))
    }
  }

  var found = List<FlowKey>()
  for mark in @marks { found.push_unique(mark.origin) }
  if @has_lost_marks_near(flow) { return found }

  found.filter(origin => {
    earlier = @marks.last_where(mark => mark.is_event_of(origin) and mark.span.end < flow.start)
    later = @marks.first_where(mark => mark.is_event_of(origin) and mark.span.start > flow.end)
    earlier?.kind == :opened
      or later?.kind == :closed
      or @marks.any(mark => mark.span.is_near(flow, clock_slack) and mark.origin == origin)
  })
}

fn Mark.is_event_of(self, origin: FlowKey) -> Bool { @kind is not :used and @origin == origin }

fn Leases.has_lost_marks_near(self, flow: Span) -> Bool {
  @dropped_through is some(through) and flow.end <= through + clock_slack
}

fn Mark.is_near(self, time: Moment) -> Bool {
  @span.start <= time + clock_slack and time <= @span.end + clock_slack
}

// A mark that's stamped out of turn doesn't count.
spec fn Leases.has_mark_near(self, time: Moment) -> Bool {
  any mark in @marks {
    mark.span.start - 5s <= time <= mark.span.end + 5s and every other in @marks {
      not (other.kind is :opened and @is_handover(mark, other))
        and not (other.kind is :closed and @is_handover(other, mark))
    }
  }
}

// One holder's end is stamped up to five seconds after another's start.
spec fn is_out_of_turn(end: Mark, start: Mark) -> Bool {
  end.origin != start.origin
    and end.kind is not :opened
    and start.span.end <= end.span.end <= start.span.end + 5s
}

spec fn is_outside(flow: Span, mark: Mark) -> Bool {
  (mark.kind is :opened and flow.end <= mark.span.start and flow.start < mark.span.start - 5s)
    or (mark.kind is :closed and mark.span.end <= flow.start and mark.span.end + 5s < flow.end)
}

// The mark at `at` opened a session before the flow began, and the next came well after that, apart
// from the ends of earlier holders.
spec fn Leases.begins_inside(self, at: Int, time: Moment) -> Bool {
  0 <= at < @marks.size
    and @marks[at].kind is :opened
    and @marks[at].span.end < time
    and every i in at + 1..@marks.size {
      @marks[i].span.start > time + 5s or is_out_of_turn(@marks[i], @marks[at])
    }
}

// The mark at `at` closed a session after the flow ended, and the one before came well before that.
spec fn Leases.ends_inside(self, at: Int, time: Moment) -> Bool {
  0 <= at < @marks.size
    and @marks[at].kind is :closed
    and @marks[at].span.start > time
    and every i in 0..at { @marks[i].span.end + 5s < time }
    and every i in at + 1..@marks.size { @marks[i].span.start > time + 5s }
}

// The mark at `at` opened a session, and is its holder's last event before the flow.
spec fn Leases.is_still_open(self, at: Int, flow: Span) -> Bool {
  0 <= at < @marks.size
    and @marks[at].kind is :opened
    and @marks[at].span.end < flow.start
    and every i in at + 1..@marks.size {
      @marks[i].kind is :used
        or @marks[i].origin != @marks[at].origin
        or @marks[i].span.end >= flow.start
    }
}

// The mark at `at` closed a session, and is its holder's first event after the flow.
spec fn Leases.is_yet_to_close(self, at: Int, flow: Span) -> Bool {
  0 <= at < @marks.size
    and @marks[at].kind is :closed
    and @marks[at].span.start > flow.end
    and every i in 0..at {
      @marks[i].kind is :used
        or @marks[i].origin != @marks[at].origin
        or @marks[i].span.start <= flow.end
    }
}

// The mark is near the flow, or it opens or closes a session that the flow is in, and no other
// session began or ended between the two, unless that's stamped out of turn.
spec fn Leases.may_cover(self, mark: Mark, flow: Span) -> Bool {
  mark.span.is_near(flow, 5s)
    or (mark.kind is :opened and mark.span.end < flow.start and every other in @marks {
      other.kind is :used
        or @is_handover(other, mark)
        or not (mark.span.end < other.span.end < flow.start)
    })
    or (mark.kind is :closed and mark.span.start > flow.end and every other in @marks {
      other.kind is :used
        or @is_handover(mark, other)
        or not (flow.end < other.span.start and other.span.end < mark.span.end)
    })
}

proof fn marks_are_in_order(leases: Leases) {
  claim every j in 0..leases.marks.size {
    every i in 0..j { leases.marks[i].span.end <= leases.marks[j].span.end }
  }
}
