// Keeps a conversation whole when a translation comes between its records. Those that came before
// were joined under another key, and are a stray.
//
// A stray that isn't counted yet moves to the translated key. One that's counted can't move, so the
// later records gather by themselves, and `rejoin` adds them to it if they're only its remainder.
import ./conversation { Sighting }
import ./machines { Endpoint, FlowKey }
import ./receipts
import ./span { Span, clock_slack }
import ./state { State }
import ./statics { Statics }
import ./tracked { Tracked, TrackedKey }
import ./translations { Resolution }

// `key` is the one that it's kept under, in the direction of the flow that found it.
pub data Stray { id: TrackedKey, tracked: Tracked, key: FlowKey }

// The conversation that a flow is to join, which has `key`. Its `strays` move there too. If part of
// it has been counted under another key, that's `counted_as`. `has_several_ports` is as in a
// Resolution.
pub data Target {
  key: FlowKey,
  strays: List<Stray> = [],
  counted_as: FlowKey? = none,
  has_several_ports: Bool = false,
}

// The strays, as they're to be kept from now on.
pub fn Target.renamed_strays(self) -> List<(TrackedKey, Tracked)> {
  @strays.map(stray => (stray.id, stray.tracked.renamed(stray.key, @key)))
}

// True if the record is one that's in the part which was counted before the translation came.
pub fn Target.is_repeat(self, state: State, sighting: Sighting) -> Bool {
  parts = state.conversations_near(@counted_as else return false, sighting.span)
  parts.any(((_, part)) => receipts.has(state, part.receipts, sighting))
}

// Returns none if the flow is ambiguous, and no conversation has taken its traffic as it was seen.
// `consulted` is as for `Translations.resolve`.
pub fn target_for(
  state: State,
  statics: Statics,
  seen: Sighting,
  edit consulted: List<FlowKey>,
) -> Target? {
  // It goes by the key that it resolved to for its own time, or by one on the way there. If it has
  // several ports, it may go by another of them.
  claim if result is some(target) {
    any translations.Translations.resolve(_, _, key, during, _) returned resolved {
      key == seen.key
        and during == seen.span
        and (resolved.whole == target.key
          or resolved.names.has(target.key)
          or (resolved.has_several_ports
            and resolved.whole is some(whole)
            and has_same_machines(target.key, whole)))
    }
  }

  resolved = state.translations.resolve(statics, seen.key, seen.span, edit consulted)
  found = find(state, statics, resolved, seen)
  if resolved.has_several_ports and resolved.whole is some(whole) {
    other_ports = found.filter(stray => has_same_machines(stray.key, whole))
    if not other_ports.is_empty() {
      return only_conversation(state, whole, other_ports, seen.span)
    }
  }

  var strays = List<Stray>(), counted_as: FlowKey? = none
  for stray in found {
    share = share_of(state, statics, stray, resolved, seen.span, edit consulted)
    match (share, stray.tracked.conversation.is_counted()) {
      (:nothing, _) => {}
      (:all, false) => strays.push(stray)
      (:all, true) => counted_as = stray.key
      (:part, true) if resolved.whole is not none => counted_as = stray.key

      // It may have another holder's traffic too, and so can't be moved. The flow goes to it.
      (:part, _) => return Target { key: stray.key }
    }
  }

  Target {
    key: try resolved.whole,
    strays,
    counted_as,
    has_several_ports: resolved.has_several_ports,
  }
}

// The bytes of a flow with several ports can't be shared out, so it's of use only if just one of
// those ports has a conversation.
fn only_conversation(state: State, whole: FlowKey, other_ports: [Stray], span: Span) -> Target? {
  key = other_ports[0].key
  is_alone =
    other_ports.all(each => each.key == key) and state.conversations_near(whole, span).is_empty()
  if is_alone { Target { key, has_several_ports: true } } else { none }
}

fn has_same_machines(a: FlowKey, b: FlowKey) -> Bool {
  a.source.machine == b.source.machine and a.destination.machine == b.destination.machine
}

// The other conversations near a flow that are kept, or were reported, under one of its names.
fn find(state: State, statics: Statics, resolved: Resolution, seen: Sighting) -> List<Stray> {
  var names = copy resolved.names, found = List<Stray>()

  // Until a record overrules it, a static alias stands for its listed machine.
  for name in resolved.names {
    (source, destination) =
      (listed_end(statics, name.source), listed_end(statics, name.destination))
    names.push_unique(FlowKey { protocol: name.protocol, source, destination })
  }

  for name in names {
    // A translated flow's whole key has no later one that its strays could be under.
    if name == resolved.whole and name != seen.key { continue }
    var rows = state.conversations_reported_as(name, seen.span)
    if name != resolved.whole { rows.append(state.conversations_near(name, seen.span)) }
    for (id, tracked) in take rows {
      key = tracked.key_along(id.0, name)
      if key == resolved.whole or found.any(each => each.id == id) { continue }
      found.push(Stray { id, tracked, key })
    }
  }

  found
}

fn listed_end(statics: Statics, end: Endpoint) -> Endpoint {
  Endpoint { ..end, machine: statics.machine_behind(end.machine) else end.machine }
}

// How much of a stray's traffic may be the same as a flow's.
type Share = all | part | nothing

fn share_of(
  state: State,
  statics: Statics,
  stray: Stray,
  resolved: Resolution,
  span: Span,
  edit consulted: List<FlowKey>,
) -> Share {
  if resolved.whole is some(whole) and is_all_of(state, statics, stray, whole, edit consulted) {
    return :all
  }

  is_on_its_way =
    resolved.names.has(stray.key) and stray.tracked.conversation.span.is_near(span, clock_slack)
  if is_on_its_way and may_have_part_of(state, statics, stray, resolved.whole, edit consulted) {
    :part
  } else {
    :nothing
  }
}

// True if all of the stray's traffic now resolves to `whole`, from its first moment to its last.
fn is_all_of(
  state: State,
  statics: Statics,
  stray: Stray,
  whole: FlowKey,
  edit consulted: List<FlowKey>,
) -> Bool {
  span = stray.tracked.conversation.span
  for report in stray.tracked.reports(stray.key) {
    for during in [span, Span.between(span.start, span.start), Span.between(span.end, span.end)] {
      if state.translations.resolve(statics, report, during, edit consulted).whole != whole {
        return false
      }
    }
  }

  true
}

// False if the records show that all of the stray's traffic is another flow's.
fn may_have_part_of(
  state: State,
  statics: Statics,
  stray: Stray,
  whole: FlowKey?,
  edit consulted: List<FlowKey>,
) -> Bool {
  ours = whole else return true
  for report in stray.tracked.reports(stray.key) {
    theirs = state.translations.resolve(
      statics,
      report,
      stray.tracked.conversation.span,
      edit consulted,
    ).whole else return true
    if has_same_machines(theirs, ours) or theirs == stray.key { return true }
  }

  false
}

// Returns true if the conversation was only the remainder of one that was counted before its
// translation came, and has been added to that.
pub fn rejoin(edit state: State, id: TrackedKey, tracked: Tracked) -> Bool {
  counted_as = tracked.counted_as?.value else return false
  if tracked.conversation.is_counted() { return false }
  key = conversation.key_for(counted_as)
  parts = state.conversations_near(key, tracked.conversation.span)
  (_, counted) = parts.last_where(((_, part)) => part.conversation.is_counted()) else return false
  var rest =
    Tracked { ..tracked, cutoff: parts[0].1.cutoff, counted_as: none }.renamed(id.0, counted_as)
  if not is_remainder(rest, counted, key) { return false }

  rest.receipts = parts.flat_map(((_, part)) => part.receipts) + rest.receipts
  receipts.trim(edit state, edit rest.receipts, rest.due)
  if not state.merge_conversations(key, rest, parts) { return false }
  state.conversations.remove(id)
  true
}

// True if `rest`, which came after a translation, is to be added to the part that was counted
// before it. Otherwise it gets a row under its real machines, since it was seen on the translator's
// other side, or both of its ends went on.
fn is_remainder(rest: Tracked, counted: Tracked, key: FlowKey) -> Bool {
  known = counted.reports(key)
  not rest.conversation.is_answered()
    or (rest.reports(key).all(report => known.has(report))
      and not rest.conversation.goes_on_after(counted.conversation.span.end + clock_slack))
}
