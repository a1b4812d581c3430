// A host that translates for guests may pick a port for its own connection that it has lent to one
// of them. It then changes that connection's source port and nothing else. The port that it picked
// stays the guest's, so its own session mustn't be followed back to there.
part of translations

// What the key may have stood for, by its marks, but for a port that the host only picked.
fn Translations.origins_in(self, known: Leases, key: FlowKey, span: Span) -> List<FlowKey>? {
  // Only a session that changes nothing but the source port is ever passed over.
  claim if every mark in known.marks { not mark.is_port_only } { result == known.origins(span) }

  own = known.marks.filter(mark => @is_clash(key, mark, span)).map(mark => mark.origin)
  if own.is_empty() { return known.origins(span) }

  // The answers to the port that it picked are another session's.
  found = try known.without(own.filter(origin => is_of_answers(key, origin))).origins(span)
  if not found.any(origin => own.has(origin)) { return found }
  if found.any(origin => origin.source.machine != key.source.machine) { return none }
  List<FlowKey>()
}

// True if the mark's session changed only its source port, from one that the same translator had
// given to another, during the flow or at the mark's own time.
fn Translations.is_clash(self, key: FlowKey, mark: Mark, flow: Span) -> Bool {
  if not mark.is_port_only { return false }
  picked = if is_of_answers(key, mark.origin) { key.reversed() } else { mark.origin }
  [picked, binding(picked.protocol, picked.source)].any(lent => {
    entry = @entries.get(lent) else return false
    holders = entry.leases.origins(flow.joined(mark.span))
    entry.leases.marks.any(other => {
      other.translator == mark.translator
        and is_loan(lent, other.origin)
        and holders?.has(other.origin) != false
    })
  })
}

// A session marks both its requests' key and its answers'. If it changed only its source port, then
// the answers' mark is the one that leaves the source as it was.
fn is_of_answers(key: FlowKey, origin: FlowKey) -> Bool { origin.source == key.source }

// True if the key's source was standing in for another.
fn is_loan(key: FlowKey, origin: FlowKey) -> Bool { origin.source != key.source }
