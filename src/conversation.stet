// Joins both directions of a conversation, as all the routers saw them, and says what it adds to
// the map.
import server/store
import ./answers { Flagged, Signs }
import ./machines { FlowKey, Machine, Service }
import ./records { Traffic }
import ./roles { Basis, Clues, End, Exporter, Opening, Roles }
import ./span { Span }
import ./tally { ByteCount, Tally, Vantage }

// One router's record of one direction.
pub data Sighting {
  key: FlowKey,
  span: Span,
  traffic: Traffic,
  exporter: Exporter,
  vantage: Vantage,
}

// `counted` is how many of the bytes are in the map already. One that was saved without `flagged`
// may have shown anything.
data Direction {
  tally: Tally,
  signs: Signs,
  flagged: Flagged = Flagged { has_more: true },
  opening: Opening,
  counted: ByteCount = 0,
}

fn Direction.merge(edit self, other: Direction) {
  @tally.merge(other.tally)
  @signs = @signs.joined(other.signs)
  @flagged = @flagged.joined(other.flagged)
  @opening.merge(other.opening)
  @counted += other.counted
}

// Nothing is lost or made up in a merge, and attempts and refusals don't add up to an answer.
spec fn is_sum(whole: Direction, a: Direction, b: Direction) -> Bool {
  whole.counted == a.counted + b.counted
    and Int(whole.signs.strongest) == max(Int(a.signs.strongest), Int(b.signs.strongest))
    and whole.flagged.has_attempt == (a.flagged.has_attempt or b.flagged.has_attempt)
    and whole.flagged.has_refusal == (a.flagged.has_refusal or b.flagged.has_refusal)
    and whole.flagged.has_more == (a.flagged.has_more or b.flagged.has_more)
    and every each: Vantage {
      whole.tally.reported_by(each) == a.tally.reported_by(each) + b.tally.reported_by(each)
    }
}

// Returns the bytes that weren't counted before.
fn Direction.count_new_bytes(edit self) -> ByteCount {
  claim @counted == old @counted + result
  claim @counted == max(old @counted, (old @tally).total())

  // Two parts that were counted apart may add up to more than any one vantage saw of both.
  new_bytes = max(@tally.total() - @counted, 0)
  @counted += new_bytes
  new_bytes
}

// True if the flow goes the same way as its conversation's key.
pub fn is_forward(flow: FlowKey) -> Bool { flow.source <= flow.destination }

// Both directions' sightings belong to the conversation with this key.
pub fn key_for(flow: FlowKey) -> FlowKey {
  if is_forward(flow) { flow } else { flow.reversed() }
}

// Two flows get the same key exactly when they have the same protocol and the same two ends.
pub proof fn same_ends_share_a_key(a: FlowKey, b: FlowKey) {
  spec are_parallel = a.source == b.source and a.destination == b.destination
  spec are_opposite = a.source == b.destination and a.destination == b.source
  claim (key_for(a) == key_for(b)) == (a.protocol == b.protocol and (are_parallel or are_opposite))
}

// `forward` is from its key's source to its destination. `roles` is fixed when it's first counted.
pub type Conversation {
  pub readonly span: Span,
  forward: Direction,
  backward: Direction,
  roles: Roles? = none,
}

pub Conversation is store.Row

// How many of the bytes that one end of its key sent are in the map.
pub spec fn Conversation.counted_from(self, sender: End) -> Int {
  if sender is :source { @forward.counted } else { @backward.counted }
}

// If its bytes may have been counted before, a sighting still shows that its sender took part.
pub fn Conversation.of(sighting: Sighting, may_be_counted: Bool = false) -> Conversation {
  // A record speaks only for the end that sent it, so it's never its own answer. Its bytes are only
  // its own vantage's.
  spec is_from_source = key_for(sighting.key).source == sighting.key.source
  spec sender = if is_from_source { result.forward } else { result.backward }
  spec receiver = if is_from_source { result.backward } else { result.forward }
  claim sender.signs.strongest == answers.sign_of(sighting.key.protocol, sighting.traffic)
  claim receiver.signs.strongest is :attempt_or_refusal
  claim sender.flagged == Flagged.of(sighting.key.protocol, sighting.traffic)
  claim receiver.flagged == Flagged {}
  claim every each: Vantage {
    receiver.tally.reported_by(each) == 0
      and sender.tally.reported_by(each)
        == if each == sighting.vantage and not may_be_counted { sighting.traffic.bytes } else { 0 }
  }

  claim result.span == sighting.span and sender.counted == 0 and receiver.counted == 0

  Sighting { key, span, traffic, exporter, vantage } = sighting
  var tally = Tally.new()
  tally.add(vantage, if may_be_counted { 0 } else { traffic.bytes })
  seen = Direction {
    tally,
    signs: Signs.of(answers.sign_of(key.protocol, traffic), span),
    flagged: Flagged.of(key.protocol, traffic),
    opening: Opening.of(key.protocol, exporter, traffic),
  }

  unseen = Direction {
    tally: Tally.new(),
    signs: Signs.silent(),
    flagged: Flagged {},
    opening: Opening {},
  }

  if is_forward(key) {
    Conversation { span, forward: seen, backward: unseen }
  } else {
    Conversation { span, forward: unseen, backward: seen }
  }
}

pub fn Conversation.merge(edit self, other: Conversation) {
  claim is_sum(@forward, old @forward, other.forward)
  claim is_sum(@backward, old @backward, other.backward)

  @span = @span.joined(other.span)
  @forward.merge(other.forward)
  @backward.merge(other.backward)
  @roles = @roles else other.roles
}

pub fn Conversation.vantage_count(self) -> Int {
  @forward.tally.vantage_count() + @backward.tally.vantage_count()
}

// The same conversation, for a key whose ends are the other way round.
pub fn Conversation.reversed(take self) -> Conversation {
  require not @is_counted()
  claim identical(result.forward, old @backward) and identical(result.backward, old @forward)

  swap(edit @forward, edit @backward)
  self
}

pub fn Conversation.is_counted(self) -> Bool { @roles is not none }

pub fn Conversation.is_answered(self) -> Bool {
  answers.is_answered(@forward.signs.strongest, @backward.signs.strongest)
    and not answers.is_refused(@forward.flagged, @backward.flagged)
}

// Both ends took part later than this.
pub fn Conversation.goes_on_after(self, time: Moment) -> Bool {
  @forward.signs.is_heard_after(time) and @backward.signs.is_heard_after(time)
}

// It's answered, and no later record can show that it was only refused.
pub fn Conversation.is_surely_answered(self) -> Bool {
  answers.is_answered(@forward.signs.strongest, @backward.signs.strongest)
    and (@forward.flagged.has_more or @backward.flagged.has_more)
}

// The key of its direction from the client to the server, once it has been counted.
pub fn Conversation.request(self, key: FlowKey) -> FlowKey? {
  match (try @roles).server {
    :destination => key
    :source => key.reversed()
  }
}

// What a conversation adds to a dependency. Only `count` can make one, and nothing else can
// establish a dependency.
pub check Use {
  pub client: Machine,
  pub server: Machine,
  pub service: Service,
  pub basis: Basis,
  pub span: Span,
  pub is_new_conversation: Bool,
  pub bytes_to_server: ByteCount,
  pub bytes_from_server: ByteCount,
}

// The use is by the sender of `request`, of the service that it was sent to.
spec fn Use.is_for(self, request: FlowKey) -> Bool {
  @client == request.source.machine
    and @server == request.destination.machine
    and @service.protocol == request.protocol
    and @service.port == request.destination.port
}

// Returns what has been added since the last call, or none if there's been no answer.
pub fn Conversation.count(
  edit self,
  key: FlowKey,
  is_source_known: Bool,
  is_destination_known: Bool,
) -> Use? {
  // **Unanswered attempts.** There's no use if either end has only made attempts or refused them.
  spec one = old @forward.signs.strongest
  spec other = old @backward.signs.strongest
  claim if one is :attempt_or_refusal or other is :attempt_or_refusal { result is none }

  // Nor is there if the flags show one end's attempt, the other's refusal and nothing more,
  // whatever the records without flags suggest. Any other answer counts.
  spec ours = old @forward.flagged
  spec theirs = old @backward.flagged
  spec is_turned_away =
    (ours.has_attempt and theirs.has_refusal) or (theirs.has_attempt and ours.has_refusal)
  claim (result is not none)
    == (answers.is_answered(one, other)
      and (not is_turned_away or ours.has_more or theirs.has_more))

  // Over all calls, the uses add up to each direction's total.
  claim if result is not none {
    @forward.counted == max(old @forward.counted, (old @forward.tally).total())
      and @backward.counted == max(old @backward.counted, (old @backward.tally).total())
  }

  // Whichever end serves, the bytes to the server are the client's, and the others are its own.
  claim if result is some(use) {
    from_source = @forward.counted - old @forward.counted
    from_destination = @backward.counted - old @backward.counted
    @request(key) is some(request)
      and use.is_for(request)
      and if @roles?.server == :destination {
        request == key
          and use.bytes_to_server == from_source
          and use.bytes_from_server == from_destination
      } else {
        request == key.reversed()
          and use.bytes_to_server == from_destination
          and use.bytes_from_server == from_source
      }
  }

  // Later bytes go to the same dependency as the first did, and counting changes no report.
  claim if old @roles is not none { @roles == old @roles }
  claim if result is none { identical(self, old self) }
  claim identical(@forward.tally, old @forward.tally)
  claim identical(@backward.tally, old @backward.tally)

  if answers.is_refused(@forward.flagged, @backward.flagged) { return none }
  span = try answers.answered_span(@forward.signs, @backward.signs)
  is_new_conversation = @roles is none
  decided = @roles else roles.decide(
    key,
    Clues { opening: @forward.opening, is_known_service: is_source_known },
    Clues { opening: @backward.opening, is_known_service: is_destination_known },
  )
  @roles = decided

  forward_bytes = @forward.count_new_bytes()
  backward_bytes = @backward.count_new_bytes()
  (request, bytes_to_server, bytes_from_server) = match decided.server {
    :destination => (key, forward_bytes, backward_bytes)
    :source => (key.reversed(), backward_bytes, forward_bytes)
  }

  Use {
    client: request.source.machine,
    server: request.destination.machine,
    service: Service { protocol: key.protocol, port: request.destination.port },
    basis: decided.basis,
    span,
    is_new_conversation,
    bytes_to_server,
    bytes_from_server,
  }
}
