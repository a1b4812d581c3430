// All that's known of one machine's use of one service. It's kept for good.
import time
import server/store
import ./conversation { Use }
import ./days { Days }
import ./machines { FlowKey, Machine, Service }
import ./roles { Basis }
import ./span { Span }
import ./tally { ByteCount }

// It's a tuple with the server first, since the store finds rows by the first parts of a tuple.
// Make and read one by the functions below, which put the client first, as the commands do.
pub type DependencyKey = (Machine, Service, Machine)

pub fn key_of(take client: Machine, service: Service, take server: Machine) -> DependencyKey {
  // Many claims read keys as the code does, so this one says what those functions return.
  claim client_of(result) == old client
    and service_of(result) == service
    and server_of(result) == old server
  claim result == (old server, service, old client)

  (server, service, client)
}

pub fn client_of(id: DependencyKey) -> read Machine { id.2 }

pub fn service_of(id: DependencyKey) -> Service { id.1 }

pub fn server_of(id: DependencyKey) -> read Machine { id.0 }

// The dependency that a conversation belongs to, if `request` is its client's direction.
pub fn key_for(request: FlowKey) -> DependencyKey {
  service = Service { protocol: request.protocol, port: request.destination.port }
  key_of(request.source.machine, service, request.destination.machine)
}

// `forgotten_through` is the latest end of its conversations that are no longer remembered.
pub type Dependency {
  pub readonly basis: Basis,
  pub readonly seen: Span,
  days: Days = Days.new(),
  pub readonly conversations: Int = 0,
  pub readonly bytes_to_server: ByteCount = 0,
  pub readonly bytes_from_server: ByteCount = 0,
  pub forgotten_through: Moment? = none,
}

pub Dependency is store.Row

// Nothing that was known of it earlier is missing.
pub fn Dependency.includes(self, earlier: Dependency) -> Bool {
  @seen.start <= earlier.seen.start
    and earlier.seen.end <= @seen.end
    and @days.includes(earlier.days)
    and @conversations >= earlier.conversations
    and @bytes_to_server >= earlier.bytes_to_server
    and @bytes_from_server >= earlier.bytes_from_server
}

pub fn Dependency.established_by(use: Use) -> Dependency {
  claim result.bytes_to_server == use.bytes_to_server
  claim result.bytes_from_server == use.bytes_from_server

  var dependency = Dependency { basis: use.basis, seen: use.span }
  dependency.add(use)
  dependency
}

pub fn Dependency.add(edit self, use: Use) {
  claim @bytes_to_server == old @bytes_to_server + use.bytes_to_server
  claim @bytes_from_server == old @bytes_from_server + use.bytes_from_server
  claim @includes(old self)
  claim @seen.start <= use.span.start and use.span.end <= @seen.end

  if Int(use.basis) > Int(@basis) { @basis = use.basis }
  @seen = @seen.joined(use.span)
  @days.add(use.span)

  // One with no new bytes was made of late records, and may be an old one.
  has_bytes = use.bytes_to_server > 0 or use.bytes_from_server > 0
  if use.is_new_conversation and has_bytes { @conversations += 1 }
  @bytes_to_server += use.bytes_to_server
  @bytes_from_server += use.bytes_from_server
}

pub Dependency is Shown {
  fn text(self) -> Text {
    "rhythm={@days.rhythm().name} days={@days.count()}"
      + " first={time.date(@seen.start)} last={time.date(@seen.end)}"
      + " conversations={@conversations}"
      + " bytes_in={@bytes_to_server} bytes_out={@bytes_from_server} basis={@basis.name}"
  }
}
