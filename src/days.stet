// The days on which something was used, and the rhythm that they show.
import time { DayNumber }
import server/store
import ./span { Span }

// Days in a row, counted in UTC.
data Run { first: DayNumber, last: DayNumber }

fn Run.includes(self, other: Run) -> Bool {
  claim if result {
    every day in other.first..=other.last { @first <= day <= @last }
  }

  @first <= other.first and other.last <= @last
}

pub type Days { runs: List<Run> = [] }
  // The runs are in order, and don't touch.
  claim every run in @runs { run.first <= run.last }
  claim every i in 1..@runs.size { @runs[i - 1].last + 1 < @runs[i].first }

pub Days is store.Row

pub fn Days.new() -> Days { Days {} }

// Every day of `other` is one of these.
pub spec fn Days.has_all(self, other: Days) -> Bool {
  every theirs in other.runs {
    any ours in @runs { ours.includes(theirs) }
  }
}

pub fn Days.includes(self, other: Days) -> Bool {
  claim result == @has_all(other)

  other.runs.all(theirs => {
    at = @runs.partition_point(ours => ours.last < theirs.last)
    @runs.get(at) is some(ours) and ours.includes(theirs)
  })
}

proof fn runs_ascend(days: Days) {
  claim every j in 0..days.runs.size {
    every i in 0..j { days.runs[i].last + 1 < days.runs[j].first }
  }
}

pub fn Days.add(edit self, span: Span) {
  claim @has_all(old self)
  claim any run in @runs {
    run.first <= time.date(span.start).day_number() and time.date(span.end).day_number() <= run.last
  }

  proof runs_ascend(self)
  var added = Run {
    first: time.date(span.start).day_number(),
    last: time.date(span.end).day_number(),
  }

  from = @runs.partition_point(run => run.last + 1 < added.first)
  to = @runs.partition_point(run => run.first <= added.last + 1)
  if from < to {
    added = Run {
      first: min(added.first, @runs[from].first),
      last: max(added.last, @runs[to - 1].last),
    }

    @runs.remove_range(from, to)
  }

  @runs.insert(from, added)
}

pub fn Days.count(self) -> Int { @runs.sum(run => run.last - run.first + 1) }

pub type Rhythm = once | daily | weekly | monthly | quarterly | yearly | irregular

// A job at a month's end, or on its first working day, moves by a few days.
table rhythm_of_interval(days: Int) -> Rhythm {
  6..=8     => :weekly
  25..=36   => :monthly
  84..=98   => :quarterly
  355..=375 => :yearly
  else      => :irregular
}

pub fn Days.rhythm(self) -> Rhythm {
  [earliest, ..] = @runs[..] else return :irregular
  period = @runs[@runs.size - 1].last - earliest.first + 1
  if period <= 2 { return :once }  // It may have run past midnight.
  if 2 * @count() > period { return :daily }

  intervals =
    List.filled_by(@runs.size - 1, i => rhythm_of_interval(@runs[i + 1].first - @runs[i].first))
  for rhythm in Rhythm.all {
    if 2 * intervals.count(each => each == rhythm) > intervals.size { return rhythm }
  }

  :irregular
}
