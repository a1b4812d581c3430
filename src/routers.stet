// What each router has sent, so that planners can tell how far to trust the map.

pub type Counter =
  | datagrams
  | malformed     // datagrams that couldn't be read
  | repeated      // datagrams that had arrived before
  | no_template   // sets of records whose template hadn't arrived
  | flows         // flow records
  | translations  // records of address translation
  | ignored       // records about anything but TCP or UDP traffic that got through
  | unusable      // records that lack addresses, ports, counts or possible times
  | unplaced      // a gateway's records with an address that could be either company's
  | ambiguous     // flows that were left out, since a translated end could be more than one machine
  | late          // flows whose bytes were left out, since they may have been counted before
  | excess        // flows that were left out, since their conversation had too many copies already

pub data Router { last_heard: Moment, counts: Map<Counter, Int> = Map() }

pub fn Router.count(edit self, counter: Counter) { @counts.increment(counter) }
