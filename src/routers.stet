// What each router has sent, so that planners can tell how far to trust the map.

pub type Counter = datagrams

pub data Router { last_heard: Moment, counts: Map<Counter, Int> = Map() }
