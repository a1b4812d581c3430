// What it means to follow a flow back through translators. Only claims use this.
part of translations

// The keys that the records say this one stood for during the span, or none if they can't tell.
spec fn Translations.holders(self, key: FlowKey, span: Span) -> List<FlowKey>? {
  entry = @entries.row(key) else return List<FlowKey>()
  entry.leases.origins(span)
}

// One step back is by the key's own session, or else by its source's binding, or else to a session
// that's recorded under another of its receiver's addresses.
spec fn Translations.earlier_keys(self, key: FlowKey, span: Span) -> List<FlowKey>? {
  opaque
  by_session = try @holders(key, span)
  if by_session.size > 0 { return by_session }
  by_source = try @holders(FlowKey { ..key, destination: any_peer }, span)
  if by_source.size > 0 {
    return by_source.map(origin => FlowKey { ..key, source: origin.source })
  }

  near = @under_other_addresses(key, span)
  far = near.flat_map(each => @under_other_addresses(each, span))
  (near + far).filter(each => @holders(each, span) != some([]))
}

// The records show no earlier key for it.
spec fn Translations.is_original(self, key: FlowKey, span: Span) -> Bool {
  @earlier_keys(key, span) is some(keys) and keys.size == 0
}

// Some kept record shows packets leaving a translator with this source.
spec fn Translations.may_stand_in(self, source: Endpoint) -> Bool {
  any key: FlowKey { key.source == source and @entries.row(key) is not none }
}

// It begins at `from`, and each of its other keys is one step back from the one before.
spec fn Translations.is_trail(self, trail: [FlowKey], from: FlowKey, span: Span) -> Bool {
  trail.size > 0 and trail[0] == from and every i in 1..trail.size {
    @earlier_keys(trail[i - 1], span) is some(keys) and keys.has(trail[i])
  }
}

// This lets a claim range over lists of any length.
spec data Trail { keys: List<FlowKey> }

spec fn Translations.leads_to(self, from: FlowKey, to: FlowKey, span: Span) -> Bool {
  any trail: Trail {
    @is_trail(trail.keys, from, span) and trail.keys[trail.keys.size - 1] == to
  }
}

spec fn Translations.is_a_sender(self, sender: Endpoint, key: FlowKey, span: Span) -> Bool {
  any original: FlowKey {
    original.source == sender and @leads_to(key, original, span) and @is_original(original, span)
  }
}

// Some trail from the key ends at this sender, and none ends at any other.
spec fn Translations.is_only_sender(self, sender: Endpoint, key: FlowKey, span: Span) -> Bool {
  @is_a_sender(sender, key, span) and every original: FlowKey {
    if @leads_to(key, original, span) and @is_original(original, span) { original.source == sender }
  }
}

spec fn Translations.has_same_leases(self, other: Translations) -> Bool {
  every key: FlowKey { @entries.row(key)?.leases == other.entries.row(key)?.leases }
}

spec fn Translations.mentions(self, key: FlowKey, origin: FlowKey) -> Bool {
  @entries.row(key) is some(entry) and entry.leases.mentions(origin)
}
