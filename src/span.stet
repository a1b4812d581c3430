must only panic explicitly

// Two routers' times for the same thing may be this far apart, even after they're corrected.
pub const clock_slack = 5s

// A stretch of time, with both of its ends.
pub data Span { start: Moment, end: Moment } where start <= end

pub fn Span.between(a: Moment, b: Moment) -> Span { Span { start: min(a, b), end: max(a, b) } }

// The shortest span that covers both.
pub fn Span.joined(self, other: Span) -> Span {
  Span { start: min(@start, other.start), end: max(@end, other.end) }
}

pub fn Span.is_near(self, other: Span, slack: Duration) -> Bool {
  // They overlap, or the gap between them is no longer than the slack.
  claim if slack >= 0s {
    result == (max(@start, other.start) <= min(@end, other.end) + slack)
  }

  @start <= other.end + slack and other.start <= @end + slack
}

pub fn later(a: Moment?, b: Moment?) -> Moment? { max(a else return b, b else return a) }
