// Keeps a conversation whole when a translation comes between its records. Those that came before
// were joined under another key, and are a stray.
import ./conversation { Sighting }
import ./machines { Endpoint, FlowKey }
import ./span { Span }
import ./state { State }
import ./statics { Statics }
import ./tracked { Tracked, TrackedKey }
import ./translations { Resolution }

// Records of the same traffic may be timed this far apart.
const slack = 5s

// `key` is the one that it's kept under, in the direction of the flow that found it.
pub data Stray { id: TrackedKey, tracked: Tracked, key: FlowKey }

// A flow joins the conversation with `key`, and so do `strays`. If part of that conversation has
// been counted under another key, that's `counted_as`. `has_several_ports` is as in a Resolution.
pub data Placement {
  key: FlowKey,
  strays: List<Stray> = [],
  counted_as: FlowKey? = none,
  has_several_ports: Bool = false,
}

// Returns none if the flow is ambiguous, and no conversation has taken its traffic as it was seen.
pub fn place(edit state: State, statics: Statics, seen: Sighting, now: Moment) -> Placement? {
  // It goes by the key that it resolved to for its own time, or by one on the way there. If it has
  // several ports, it may go by another of them.
  claim if result is some(placed) {
    any translations.Translations.resolve(_, _, key, during, _) returned resolved {
      key == seen.key
        and during == seen.span
        and (resolved.whole == placed.key
          or resolved.names.has(placed.key)
          or (resolved.has_several_ports
            and resolved.whole is some(whole)
            and has_same_machines(placed.key, whole)))
    }
  }

  resolved = state.translations.resolve(statics, seen.key, seen.span, now)
  found = find(state, statics, resolved, seen)
  has_several_ports = resolved.has_several_ports

  // Its bytes can't be shared out, so it's of use only if one conversation has all of those ports.
  if has_several_ports and resolved.whole is some(whole) {
    others = found.filter(stray => has_same_machines(stray.key, whole))
    if others.first() is some(other) {
      is_alone = others.all(each => each.key == other.key)
        and state.conversations_near(whole, seen.span).is_empty()
      return if is_alone { Placement { key: other.key, has_several_ports } } else { none }
    }
  }

  var strays = List<Stray>(), counted_as: FlowKey? = none
  for stray in found {
    is_counted = stray.tracked.conversation.is_counted()
    is_on_the_way = resolved.names.has(stray.key)
    is_same = resolved.whole is some(whole) and is_all_of(edit state, statics, stray, whole, now)
    if is_same and not is_counted {
      strays.push(stray)
      continue
    }

    // A stray that may have another holder's traffic too can't be moved, so the flow goes to it.
    is_mixed = not is_same
      and is_on_the_way
      and stray.tracked.conversation.span.is_near(seen.span, slack)
      and may_have_part_of(edit state, statics, stray, resolved.whole, now)
    if is_mixed and (not is_counted or resolved.whole is none) {
      return Placement { key: stray.key }
    }

    if is_same or is_mixed { counted_as = stray.key }
  }

  Placement { key: try resolved.whole, strays, counted_as, has_several_ports }
}

fn has_same_machines(a: FlowKey, b: FlowKey) -> Bool {
  a.source.machine == b.source.machine and a.destination.machine == b.destination.machine
}

// The other conversations near a flow that are kept, or were reported, under one of its names.
fn find(state: State, statics: Statics, resolved: Resolution, seen: Sighting) -> List<Stray> {
  var names = copy resolved.names, found = List<Stray>()

  // Until a record overrules it, a static alias stands for its listed machine.
  for name in resolved.names {
    (source, destination) =
      (listed_end(statics, name.source), listed_end(statics, name.destination))
    names.push_unique(FlowKey { protocol: name.protocol, source, destination })
  }

  for name in names {
    // A translated flow's whole key has no later one that its strays could be under.
    if name == resolved.whole and name != seen.key { continue }
    var rows = state.conversations_reported_as(name, seen.span)
    if name != resolved.whole { rows.append(state.conversations_near(name, seen.span)) }
    for (id, tracked) in take rows {
      key = tracked.key_along(id.0, name)
      if key == resolved.whole or found.any(each => each.id == id) { continue }
      found.push(Stray { id, tracked, key })
    }
  }

  found
}

fn listed_end(statics: Statics, end: Endpoint) -> Endpoint {
  Endpoint { ..end, machine: statics.machine_behind(end.machine) else end.machine }
}

// True if all of the stray's traffic now resolves to `whole`, from its first moment to its last.
fn is_all_of(
  edit state: State,
  statics: Statics,
  stray: Stray,
  whole: FlowKey,
  now: Moment,
) -> Bool {
  span = stray.tracked.conversation.span
  for report in stray.tracked.reports(stray.key) {
    for during in [span, Span.between(span.start, span.start), Span.between(span.end, span.end)] {
      if state.translations.resolve(statics, report, during, now).whole != whole { return false }
    }
  }

  true
}

// False if the records show that all of the stray's traffic is another flow's.
fn may_have_part_of(
  edit state: State,
  statics: Statics,
  stray: Stray,
  whole: FlowKey?,
  now: Moment,
) -> Bool {
  ours = whole else return true
  for report in stray.tracked.reports(stray.key) {
    theirs = state.translations.resolve(statics, report, stray.tracked.conversation.span, now).whole
      else return true
    if has_same_machines(theirs, ours) or theirs == stray.key { return true }
  }

  false
}

// True if `rest`, which came after a translation, is to be added to the part that was counted
// before it. Otherwise it gets a row under its real machines, since it was seen on the translator's
// other side, or both of its ends went on.
pub fn is_remainder(rest: Tracked, counted: Tracked, key: FlowKey) -> Bool {
  known = counted.reports(key)
  not rest.conversation.is_answered()
    or (rest.reports(key).all(report => known.has(report))
      and not rest.conversation.goes_on_after(counted.conversation.span.end + slack))
}
