// Follows a session of IEC 62056-21 from one message to the next. Each file in protocol/ answers
// one question about a message, such as where it ends, who sent it or what's due after it.
part protocol/addresses, protocol/bytes, protocol/checksums, protocol/dues
part protocol/endings, protocol/rules, protocol/senders, protocol/speeds

import crc { Crc }
import json { Json }
import ./characters { Character }
import ./checks { Check }
import ./speed { Baud, shortest_turnaround, standard_speeds }
import ./spikes { Transition }

pub table Kind   | title: Str {
  wake_up        | "wake-up"
  request        | "request"
  identification | "identification"
  option_select  | "option select"
  command        | "command"
  block          | "data"
  acknowledgment | "acknowledgment"
  text           | "text"
  frame          | "frame"
  garbled        | "garbled"
}

// The limits name a kind by its title.
pub Kind is Json {
  wake_up as "wake-up"
  option_select as "option select"
  block as "data"
}

// A frame's characters have eight data bits.
pub fn Kind.has_parity(self) -> Bool { self is not :frame }

fn Kind.is_data(self) -> Bool { self is :block | :text }

pub data Message {
  kind: Kind,
  sender: Sender,
  baud: Baud,  // The speed that it should have had.
  start: Transition,
  last_character: Character,
  character_count: Size,
  // Its ending is missing, came before its speed code, or may be that of the next session.
  is_unfinished: Bool,
  due: Due,
  next_baud: Baud,            // The fastest speed that's expected after it.
  is_in_quick_session: Bool,  // From an identification that announces 20 ms replies onward.
} where character_count > 0

// All that a lab's limits may depend on.
pub data Profile { kind: Kind, baud: Baud, is_quick: Bool }

// `next` is the message after it, which only matters to a request.
pub fn Message.profile(self, next: Message? = none) -> Profile {
  claim result.kind == @kind and result.baud == @baud
  claim result.is_quick
    == (@is_in_quick_session
      or (@kind is :request
        and next?.kind == :identification
        and next?.is_in_quick_session == true))

  is_before_quick =
    next is some(reply) and reply.kind is :identification and reply.is_in_quick_session
  is_quick = @is_in_quick_session or (@kind is :request and is_before_quick)
  Profile { kind: @kind, baud: @baud, is_quick }
}

// What the messages so far say about the next one.
pub type Session {
  pub readonly speeds: Speeds = Speeds {},
  pub readonly is_binary: Bool = false,  // Mode E has been selected.
  frames: Frames = Frames {},
  identification: List<u8>? = none,  // The latest that was finished.
  last: Turn = Turn {},
}

// What's kept of the latest message.
data Turn {
  kind: Kind? = none,
  sender: Sender = :unknown,
  due: Due = :nothing,
  is_partial: Bool = false,  // It ends in EOT, so more is to follow.
  is_quick: Bool = false,
}

pub fn Session.new() -> Session { Session {} }

// The kind of the next message, given its characters so far.
pub fn Session.kind_of(self, characters: [Character]) -> Kind {
  first = value_at(characters, 0) else return :garbled
  if first == '/' or first == soh {
    // The second character says who is sending.
    second = value_at(characters, 1)
    if second is none and characters.size > 1 { return :garbled }
    return if first == soh { :command } else if second == '?' { :request } else { :identification }
  }

  if first == ack {
    is_programming = @last.kind is some(:command | :block | :acknowledgment)
    return if is_programming { :acknowledgment } else { :option_select }
  }

  if first == nak { return :acknowledgment }
  if first == flag and @is_binary { return :frame }
  if first == stx { return :block }
  if first == nul { return :wake_up }

  // Data needs no STX straight after an identification. Elsewhere it's the tail of something
  // missed.
  if @last.kind == :identification { :text } else { :garbled }
}

// Makes a message of these characters, and notes what it announces.
pub fn Session.add(edit self, characters: [Character], measured_baud: F64) -> Message {
  require characters.size > 0

  // The sender's own speed never replaces the agreed one as the standard that it's held to.
  claim (old @speeds.allowed).is_empty()
    or (old @speeds.allowed).has(result.baud)
    or (old self).begins_again(result.kind)

  claim is_of_kind(characters, result.kind, old self)
  claim keeps_to_speeds(characters, result, (old self).speeds.allowed, @speeds.allowed)
  claim binds_only_to_offers(characters, result, old self, self)
  claim says_what_is_due(characters, result, old self) and @last.due == result.due
  claim keeps_an_answer_due(characters, result, old self) and @last.sender == result.sender
  claim tells_who_breaks(characters, result, old self)
  claim result.is_unfinished or has_its_ending(characters, result.kind)
  claim tells_sides_apart(characters, measured_baud, result, old self, self)
  claim tells_quick_sessions(characters, result, old self)
    and @last.is_quick == result.is_in_quick_session
  claim @last.kind == result.kind and identical(result.start, characters[0].start)

  kind = @kind_of(characters)
  begins_again = @begins_again(kind)
  baud = @speeds.held_to(measured_baud, begins_again)
  addresses: Addresses? = if kind is :frame { sound_addresses(characters) } else { none }
  sender = @frames.sender_by_addresses(addresses)
    else @sender_of(kind, characters, @speeds.is_nearer_opening(measured_baud, baud))
  due = @due_after(kind, sender, characters, baud)
  is_unfinished = @is_unfinished(kind, characters)
  is_quick = @is_quick_after(kind, characters)

  if begins_again { (@speeds, @is_binary) = (Speeds { opening: baud }, false) }
  @speeds.note(kind, sender, characters, baud)
  @last = Turn { kind, sender, due, is_partial: is_partial(characters), is_quick }
  match kind {
    :identification if not is_unfinished => @identification = ascii_bytes(characters)
    :option_select => (@is_binary, @frames) = (selects_mode_e(characters), Frames {})
    :frame => @frames.note(characters, addresses, sender)
    else => {}
  }

  Message {
    kind,
    sender,
    baud,
    start: characters[0].start,
    last_character: characters[characters.size - 1],
    character_count: characters.size,
    is_unfinished,
    due,
    next_baud: @speeds.allowed.max() else baud,
    is_in_quick_session: is_quick,
  }
}

fn Session.begins_again(self, kind: Kind) -> Bool {
  kind is :wake_up | :request or (kind is :identification and @last.kind != :request)
}

fn Session.is_quick_after(self, kind: Kind, characters: [Character]) -> Bool {
  match kind {
    :wake_up | :request => false
    :identification => value_at(characters, 3) is some('a'..='z')
    else => @last.is_quick
  }
}
