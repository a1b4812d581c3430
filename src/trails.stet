// What it means to follow a flow back through translators. Only claims use this.
part of translations

// The keys that the records say this one stood for during the span, or none if they can't tell.
spec fn Translations.holders(self, key: FlowKey, span: Span) -> List<FlowKey>? {
  entry = @entries.row(key) else return List<FlowKey>()
  @origins_in(entry.leases, key, span)
}

// One step back is by the key's own session, or else by its source's binding, or else to a session
// that's recorded under another of its receiver's addresses. Only if there's none of those is it
// to the machine that the config gives for its source, on the same port.
spec fn Translations.earlier_keys(
  self,
  statics: Statics,
  key: FlowKey,
  span: Span,
) -> List<FlowKey>? {
  opaque
  by_session = try @holders(key, span)
  if by_session.size > 0 { return by_session }
  by_source = try @holders(FlowKey { ..key, destination: any_peer }, span)
  if by_source.size > 0 {
    return by_source.map(origin => FlowKey { ..key, source: origin.source })
  }

  near = @under_other_addresses(statics, key, span)
  far = near.flat_map(each => @under_other_addresses(statics, each, span))
  held = (near + far).filter(each => @holders(each, span) != some([]))
  if held.size > 0 { return held }
  machine = statics.machine_behind(key.source.machine) else return List<FlowKey>()
  [FlowKey { ..key, source: Endpoint { machine, port: key.source.port } }]
}

// The records show no earlier key for it.
spec fn Translations.is_original(self, statics: Statics, key: FlowKey, span: Span) -> Bool {
  @earlier_keys(statics, key, span) is some(keys) and keys.size == 0
}

// Some kept record shows packets leaving a translator with this source.
spec fn Translations.may_stand_in(self, source: Endpoint) -> Bool {
  any key: FlowKey { key.source == source and @entries.row(key) is not none }
}

// It begins at `from`, and each of its other keys is one step back from the one before.
spec fn Translations.is_trail(
  self,
  statics: Statics,
  trail: [FlowKey],
  from: FlowKey,
  span: Span,
) -> Bool {
  trail.size > 0 and trail[0] == from and every i in 1..trail.size {
    @earlier_keys(statics, trail[i - 1], span) is some(keys) and keys.has(trail[i])
  }
}

// This lets a claim range over lists of any length.
spec data Trail { keys: List<FlowKey> }

spec fn Translations.leads_to(
  self,
  statics: Statics,
  from: FlowKey,
  to: FlowKey,
  span: Span,
) -> Bool {
  any trail: Trail {
    @is_trail(statics, trail.keys, from, span) and trail.keys[trail.keys.size - 1] == to
  }
}

spec fn Translations.is_a_sender(
  self,
  statics: Statics,
  sender: Endpoint,
  key: FlowKey,
  span: Span,
) -> Bool {
  any original: FlowKey {
    original.source == sender
      and @leads_to(statics, key, original, span)
      and @is_original(statics, original, span)
  }
}

// Some trail from the key ends at this sender, and none ends at any other machine. Nor does any end
// at another of its ports, unless it has several.
spec fn Translations.is_only_sender(
  self,
  statics: Statics,
  sender: Endpoint,
  has_several_ports: Bool,
  key: FlowKey,
  span: Span,
) -> Bool {
  @is_a_sender(statics, sender, key, span) and every original: FlowKey {
    if @leads_to(statics, key, original, span) and @is_original(statics, original, span) {
      original.source.machine == sender.machine
        and (has_several_ports or original.source.port == sender.port)
    }
  }
}

// Every trail from the key ends at one of these.
spec fn Translations.has_all_senders(
  self,
  statics: Statics,
  ends: [Endpoint],
  key: FlowKey,
  span: Span,
) -> Bool {
  every original: FlowKey {
    if @leads_to(statics, key, original, span) and @is_original(statics, original, span) {
      ends.has(original.source)
    }
  }
}

// Some trail from the key ends at a port that's at least as likely a service's as its peer's.
spec fn Translations.may_serve(
  self,
  statics: Statics,
  peer: Endpoint,
  key: FlowKey,
  span: Span,
) -> Bool {
  any sender: Endpoint {
    @is_a_sender(statics, sender, key, span)
      and service_rank(sender.port) >= service_rank(peer.port)
  }
}

spec fn Translations.has_same_leases(self, other: Translations) -> Bool {
  every key: FlowKey { @entries.row(key)?.leases == other.entries.row(key)?.leases }
}

spec fn Translations.mentions(self, key: FlowKey, origin: FlowKey) -> Bool {
  @entries.row(key) is some(entry) and entry.leases.mentions(origin)
}
