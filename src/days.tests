import ./samples { noon }

fn on(offsets: [Int]) -> Days {
  var days = Days.new()
  for offset in offsets {
    days.add(Span.between(noon + offset * 24h, noon + offset * 24h))
  }

  days
}

expect on([0, 0]).rhythm() == :once
expect on([0, 1]).rhythm() == :once
expect on([0, 1, 2, 3, 4, 7, 8, 9, 10, 11, 14]).rhythm() == :daily
expect on([0, 7, 14, 28]).rhythm() == :weekly
expect on([0, 31]).rhythm() == :monthly
expect on([90, 0, 59, 60, 31]).rhythm() == :monthly
expect on([0, 90, 181]).rhythm() == :quarterly
expect on([0, 365]).rhythm() == :yearly
expect on([0, 12, 43, 100]).rhythm() == :irregular

type Offset = Int where 0 <= it <= 20

test "the days are those of a plain set, in whatever order they come" (
  spans: List<(Offset, Offset)>,
) {
  var days = Days.new(), model = Set<Int>()
  for (a, b) in spans {
    days.add(Span.between(noon + a * 24h, noon + b * 24h))
    for day in min(a, b)..=max(a, b) { model.add(day) }
    expect days.count() == model.size
  }

  expect days == on(model.keys().sorted())
}
