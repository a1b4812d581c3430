// Decides whether a conversation was answered, from what each end sent.
import server/store
import ./machines { Protocol, tcp }
import ./records { Traffic }
import ./span { Span }

const fin: u8 = 0x01
pub const syn: u8 = 0x02
const rst: u8 = 0x04
const psh: u8 = 0x08
pub const ack: u8 = 0x10

// Headers alone are no longer than this, even with IPv6, TCP's options and a link's framing.
const max_header_size = 100

// What a record shows of its sender.
pub type Sign =
  | attempt_or_refusal
  | headers_only  // There are no flags to say which, so it may be that, or acknowledgments.
  | acknowledgment
  | data

pub fn sign_of(protocol: Protocol, traffic: Traffic) -> Sign {
  // A connection attempt has no ACK, however often it's repeated. A refusal is a reset with no SYN,
  // FIN or PSH, whatever other flags it has. Any other end with flags has taken part.
  spec flags = traffic.tcp_flags
  spec is_attempt = (flags & 0x10) == 0
  spec is_refusal = (flags & 0x04) != 0 and (flags & 0x0b) == 0
  spec are_large = traffic.packets > 0 and traffic.bytes > 100 * traffic.packets
  claim if protocol == tcp and flags != 0 {
    if is_attempt or is_refusal {
      result is :attempt_or_refusal
    } else if are_large {
      result is :data
    } else {
      result is :acknowledgment
    }
  }

  // Without flags, only packets that are known to average over 100 bytes show more than an attempt.
  claim if protocol == tcp and flags == 0 {
    if are_large { result is :data } else { result is :headers_only }
  }

  claim if protocol != tcp { result is :data }

  if protocol != tcp { return :data }
  has_data = traffic.packets > 0 and i128(traffic.bytes) > max_header_size * i128(traffic.packets)
  if traffic.tcp_flags == 0 {
    return if has_data { :data } else { :headers_only }
  }

  if is_attempt_or_refusal(traffic.tcp_flags) { return :attempt_or_refusal }
  if has_data { :data } else { :acknowledgment }
}

fn is_bare_reset(flags: u8) -> Bool { (flags & (rst | syn | psh | fin)) == rst }

fn is_attempt_or_refusal(flags: u8) -> Bool { (flags & ack) == 0 or is_bare_reset(flags) }

// What the flags in one end's records have shown. UDP has no attempts or refusals, so it's more.
pub data Flagged { has_attempt: Bool = false, has_refusal: Bool = false, has_more: Bool = false }

pub fn Flagged.of(protocol: Protocol, traffic: Traffic) -> Flagged {
  spec sign = sign_of(protocol, traffic)
  spec has_flags = protocol == tcp and traffic.tcp_flags != 0
  claim result.has_refusal == (has_flags and (traffic.tcp_flags & 0x0f) == 0x04)
  claim result.has_attempt == (sign is :attempt_or_refusal and not result.has_refusal)
  claim result.has_more == (protocol != tcp or (has_flags and sign is not :attempt_or_refusal))

  flags = traffic.tcp_flags
  if protocol != tcp { return Flagged { has_more: true } }
  if flags == 0 { return Flagged {} }
  if not is_attempt_or_refusal(flags) { return Flagged { has_more: true } }
  Flagged { has_attempt: not is_bare_reset(flags), has_refusal: is_bare_reset(flags) }
}

pub fn Flagged.joined(self, other: Flagged) -> Flagged {
  Flagged {
    has_attempt: @has_attempt or other.has_attempt,
    has_refusal: @has_refusal or other.has_refusal,
    has_more: @has_more or other.has_more,
  }
}

// If so, records without flags are taken to be of the same packets, however large they are.
pub fn is_refused(one: Flagged, other: Flagged) -> Bool {
  not one.has_more
    and not other.has_more
    and ((one.has_attempt and other.has_refusal) or (one.has_refusal and other.has_attempt))
}

// All that one end's records have shown. `heard` leaves out its attempts and refusals.
pub type Signs { pub readonly strongest: Sign = :attempt_or_refusal, heard: Span? = none }
  claim (@heard is none) == (@strongest is :attempt_or_refusal)

pub Signs is store.Row

pub fn Signs.silent() -> Signs { Signs {} }

pub fn Signs.of(sign: Sign, span: Span) -> Signs {
  claim result.strongest == sign

  if sign is :attempt_or_refusal { Signs {} } else { Signs { strongest: sign, heard: span } }
}

pub fn Signs.joined(self, other: Signs) -> Signs {
  // No number of weak signs add up to a strong one.
  claim Int(result.strongest) == max(Int(@strongest), Int(other.strongest))

  ours = @heard else return other
  theirs = other.heard else return self
  strongest = if Int(other.strongest) > Int(@strongest) { other.strongest } else { @strongest }
  Signs { strongest, heard: ours.joined(theirs) }
}

pub fn Signs.is_heard_after(self, time: Moment) -> Bool { @heard is some(span) and span.end > time }

pub table is_answered(one: Sign, other: Sign) -> Bool {
  :attempt_or_refusal | _                                => false
  _                   | :attempt_or_refusal              => false
  :headers_only       | :headers_only or :acknowledgment => false
  :acknowledgment     | :headers_only                    => false
  _                   | _                                => true
}

// Both ends have to take part. If either has no flags to show that, one has to have sent data.
claim every one: Sign {
  every other: Sign {
    is_answered(one, other)
      == (one is not :attempt_or_refusal
        and other is not :attempt_or_refusal
        and (one is :data
          or other is :data
          or (one is :acknowledgment and other is :acknowledgment)))
  }
}

// From when both ends had been heard until one was last heard. So an end that keeps sending after
// the other has gone doesn't make the conversation look recent.
pub fn answered_span(one: Signs, other: Signs) -> Span? {
  claim (result is not none) == is_answered(one.strongest, other.strongest)

  if not is_answered(one.strongest, other.strongest) { return none }
  a = try one.heard
  b = try other.heard
  Span.between(max(a.start, b.start), min(a.end, b.end))
}
