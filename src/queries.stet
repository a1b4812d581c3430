// Answers the planners' questions. Each answer is a list of lines.
import time
import ./routers { Counter }
import ./state { State }

pub type Query = routers

pub fn parse(words: [Str]) -> Query? {
  match words {
    ["ROUTERS"] => :routers
    else => none
  }
}

pub fn answer(state: State, query: Query) -> List<Text> {
  match query {
    :routers => list_routers(state)
  }
}

fn list_routers(state: State) -> List<Text> {
  state.routers.all().map(row => {
    router = row.value()
    var line = "{row.key()} heard={time.Timestamp.of(router.last_heard.round_down(1s))}"
    for counter in Counter.all {
      if router.counts.get(counter) is some(count) { line.add(" {counter.name}={count}") }
    }

    line
  })
}
