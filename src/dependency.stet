// All that's known of one machine's use of one service. It's kept for good.
import time
import server/store
import ./conversation { Use }
import ./days { Days }
import ./machines { Machine, Service }
import ./roles { Basis }
import ./span { Span }
import ./tally { ByteCount }

// The server, its service, and the client.
pub type DependencyKey = (Machine, Service, Machine)

pub type Dependency {
  pub readonly basis: Basis,
  pub readonly seen: Span,
  days: Days = Days.new(),
  pub readonly conversations: Int = 0,
  pub readonly bytes_to_server: ByteCount = 0,
  pub readonly bytes_from_server: ByteCount = 0,
}

pub Dependency is store.Row

pub fn Dependency.established_by(use: Use) -> Dependency {
  claim result.bytes() == use.bytes_to_server + use.bytes_from_server

  var dependency = Dependency { basis: use.basis, seen: use.span }
  dependency.add(use)
  dependency
}

pub fn Dependency.add(edit self, use: Use) {
  claim @bytes_to_server == old @bytes_to_server + use.bytes_to_server
  claim @bytes_from_server == old @bytes_from_server + use.bytes_from_server

  if Int(use.basis) > Int(@basis) { @basis = use.basis }
  @seen = @seen.joined(use.span)
  @days.add(use.span)
  if use.is_new_conversation { @conversations += 1 }
  @bytes_to_server += use.bytes_to_server
  @bytes_from_server += use.bytes_from_server
}

pub fn Dependency.bytes(self) -> ByteCount { @bytes_to_server + @bytes_from_server }

pub Dependency is Shown {
  fn text(self) -> Text {
    "rhythm={@days.rhythm().name} days={@days.count()}"
      + " first={time.date(@seen.start)} last={time.date(@seen.end)}"
      + " conversations={@conversations}"
      + " bytes_in={@bytes_to_server} bytes_out={@bytes_from_server} basis={@basis.name}"
  }
}
