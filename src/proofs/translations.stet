// The lemmas that show that `resolve` follows every trail.
part of translations

spec fn stands_for(sender: Sender?, end: Endpoint) -> Bool {
  sender is some(found)
    and found.end.machine == end.machine
    and (found.has_several_ports or found.end.port == end.port)
}

// Every trail that hasn't ended at `sender`, and at one of the `sources`, goes on through one of
// the `pending` keys.
spec fn Translations.is_searching(
  self,
  statics: Statics,
  key: FlowKey,
  span: Span,
  pending: [FlowKey],
  sender: Sender?,
  sources: [Endpoint],
) -> Bool {
  (if sender is some(found) { @is_a_sender(statics, found.end, key, span) })
    and (every each in pending { @leads_to(statics, key, each, span) })
    and every trail: Trail {
      if @is_trail(statics, trail.keys, key, span)
          and @is_original(statics, trail.keys[trail.keys.size - 1], span) {
        end = trail.keys[trail.keys.size - 1].source
        (stands_for(sender, end) and sources.has(end))
          or any i in 0..trail.keys.size { pending.has(trail.keys[i]) }
      }
    }
}

proof fn search_begins(
  known: Translations,
  statics: Statics,
  key: FlowKey,
  span: Span,
  sources: [Endpoint],
) {
  claim known.is_searching(statics, key, span, [key], none, sources)

  prove known.is_trail(statics, Trail { keys: [key] }.keys, key, span)
}

// The search stays whole when it replaces its first pending key by those one step back.
proof fn search_goes_on(
  known: Translations,
  statics: Statics,
  key: FlowKey,
  span: Span,
  before: [FlowKey],
  had: Sender?,
  had_sources: [Endpoint],
  after: [FlowKey],
  has: Sender?,
  sources: [Endpoint],
) {
  require before.size > 0, known.is_searching(statics, key, span, before, had, had_sources)

  spec current = before[0]
  spec earlier = known.earlier_keys(statics, current, span) else []

  require every each: FlowKey {
    after.has(each) == (before[1..].has(each) or earlier.has(each))
  }

  require sources.has(current.source) and every end in had_sources { sources.has(end) }

  require if known.is_original(statics, current, span) {
    has is not none and has == with_end(had, current.source)
  } else {
    has == had
  }

  claim known.is_searching(statics, key, span, after, has, sources)

  // A trail reaches the key that was taken, and so goes on to each of those that replace it.
  prove known.leads_to(statics, key, current, span)
  prove every each in earlier { known.leads_to(statics, key, each, span) } by {
    trail_goes_on(known, statics, key, current, each, span)
  }

  // So the pending keys are all still on trails.
  prove every each in after { known.leads_to(statics, key, each, span) }
}

proof fn trail_goes_on(
  known: Translations,
  statics: Statics,
  from: FlowKey,
  to: FlowKey,
  next: FlowKey,
  span: Span,
) {
  require known.leads_to(statics, from, to, span)
  require known.earlier_keys(statics, to, span) is some(keys) and keys.has(next)
  claim known.leads_to(statics, from, next, span)

  prove every trail: Trail {
    if known.is_trail(statics, trail.keys, from, span) and trail.keys[trail.keys.size - 1] == to {
      known.leads_to(statics, from, next, span)
    }
  } by {
    prove known.is_trail(statics, Trail { keys: trail.keys + [next] }.keys, from, span)
  }
}

proof fn unrecorded_source_is_original(
  known: Translations,
  statics: Statics,
  key: FlowKey,
  span: Span,
) {
  claim if not known.may_stand_in(key.source)
      and statics.machine_behind(key.source.machine) is none {
    known.is_original(statics, key, span)
  }
}
