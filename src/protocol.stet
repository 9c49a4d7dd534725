// What IEC 62056-21 says about messages: where each ends, who sends it, and at what speed.
part protocol/bytes, protocol/checksums, protocol/endings, protocol/rules

import crc { Crc }
import json { Json }
import ./characters { Character }
import ./speed { Baud, shortest_turnaround, standard_speeds }
import ./spikes { Transition }

pub const initial_speed: Baud = 300
const mode_d_speed: Baud = 2400

pub table Kind   | title: Str {
  wake_up        | "wake-up"
  request        | "request"
  identification | "identification"
  option_select  | "option select"
  command        | "command"
  block          | "data"
  acknowledgment | "acknowledgment"
  text           | "text"
  frame          | "frame"
  garbled        | "garbled"
}

// The limits name a kind by its title.
pub Kind is Json {
  wake_up as "wake-up"
  option_select as "option select"
  block as "data"
}

// A frame's characters have eight data bits.
pub fn Kind.has_parity(self) -> Bool { self is not :frame }

fn Kind.is_data(self) -> Bool { self is :block | :text }

pub type Sender = reader | meter | unknown

// What the meter should send after a message.
pub type Due =
  | nothing
  | reply  // Any message will do.
  | block
  | block_or_nak  // After a read command, which the meter may ask for again.
  | frame
  | repeat  // Of mode E's option select. The meter may leave it out.
  | mode_a_data
  | mode_b_data
  | mode_d_data  // Unless an option select shows that it's mode C, with the request unseen.
  | possible_mode_d_data  // At another speed than mode D's, only its CR LF tells it from mode C.

pub data Message {
  kind: Kind,
  sender: Sender,
  baud: Baud,  // The speed that it should have had.
  start: Transition,
  last_character: Character,
  character_count: Size,
  // It has no ending, or it's data that broke off and ran into the next session.
  is_unfinished: Bool,
  due: Due,
  next_baud: Baud,            // The fastest speed that's expected after it.
  is_in_quick_session: Bool,  // From an identification that announces 20 ms replies onward.
} where character_count > 0

// All that a lab's limits may depend on.
pub data Profile { kind: Kind, baud: Baud, is_quick: Bool }

// `next` is the message after it, which only matters to a request.
pub fn Message.profile(self, next: Message? = none) -> Profile {
  claim result.kind == @kind and result.baud == @baud
  claim result.is_quick
    == (@is_in_quick_session
      or (@kind is :request
        and next?.kind == :identification
        and next?.is_in_quick_session == true))

  is_before_quick =
    next is some(reply) and reply.kind is :identification and reply.is_in_quick_session
  is_quick = @is_in_quick_session or (@kind is :request and is_before_quick)
  Profile { kind: @kind, baud: @baud, is_quick }
}

// `characters` are those of `next`.
pub fn Due.is_met_by(self, next: Message, characters: [Character]) -> Bool {
  claim if self is :possible_mode_d_data {
    result == (says(characters, 0, '\r') and says(characters, 1, '\n'))
  }

  match self {
    :nothing => false
    :reply | :repeat => next.sender is :meter
    :block => next.sender is :meter and next.kind is :block | :garbled
    :block_or_nak =>
      next.sender is :meter and (next.kind is :block | :garbled or has_at(characters, 0, [nak]))
    :frame => next.sender is :meter and next.kind is :frame | :garbled
    :mode_a_data | :mode_b_data | :mode_d_data => next.kind.is_data()
    :possible_mode_d_data => has_at(characters, 0, "\r\n")
  }
}

// Whether it's in order for `next` to follow, though it isn't what was due.
pub fn Due.is_waived_by(self, next: Kind?) -> Bool {
  match self {
    :nothing | :possible_mode_d_data => true
    :mode_d_data => next == :option_select
    :repeat => next == :frame
    :reply | :block | :block_or_nak | :frame | :mode_a_data | :mode_b_data => false
  }
}

// Whether the meter may sleep through a try that leaves this due. It never may where that's data.
pub fn Due.is_excusable(self) -> Bool { self is :reply | :repeat | :frame }

data Addresses { destination: List<u8>, source: List<u8> }

fn Addresses.swapped(self) -> Addresses { Addresses { destination: @source, source: @destination } }

// A frame's addresses, if it's sound: finished, undamaged and with the right checksum.
fn sound_addresses(frame: [Character]) -> Addresses? {
  claim every addresses: Addresses { (result == addresses) == is_sound_frame(frame, addresses) }

  if not Kind.frame.is_finished(frame)
      or frame.any(character => character.ending is not :stopped)
      or Kind.frame.has_wrong_checksum(frame) {
    return none
  }

  contents = raw_bytes(try frame.slice(3, frame.size - 3))
  destination = try leading_address(contents)
  Addresses { destination, source: try leading_address(contents[destination.size..]) }
}

fn leading_address(bytes: [u8]) -> [u8]? {
  last = try bytes.find_where(byte => byte % 2 == 1)
  bytes[..=last]
}

// What the messages so far say about the next one.
pub type Session {
  pub readonly speeds: List<Baud> = [],  // Those it may use. If none was agreed, any standard one.
  pub readonly opening_speed: Baud = initial_speed,
  pub readonly is_binary: Bool = false,
  offered_speeds: List<Baud> = [],   // Those that this session's identification allowed.
  last_frame: List<u8>? = none,      // The latest since the option select.
  identification: List<u8>? = none,  // The latest that was finished.
  last_kind: Kind? = none,
  last_sender: Sender = :unknown,
  due: Due = :nothing,
  is_more_data_due: Bool = false,
  is_quick: Bool = false,
  // Those of the latest sound frame since the option select, swapped if it was the meter's.
  reader_addresses: Addresses? = none,
}

pub fn Session.new() -> Session { Session {} }

// The kind of the next message, given its characters so far.
pub fn Session.kind_of(self, characters: [Character]) -> Kind {
  first = value_at(characters, 0) else return :garbled
  if first == '/' or first == soh {
    // The second character says who is sending.
    second = value_at(characters, 1)
    if second is none and characters.size > 1 { return :garbled }
    return if first == soh { :command } else if second == '?' { :request } else { :identification }
  }

  if first == ack {
    is_programming = @last_kind is some(:command | :block | :acknowledgment)
    return if is_programming { :acknowledgment } else { :option_select }
  }

  if first == nak { return :acknowledgment }
  if first == flag and @is_binary { return :frame }
  if first == stx { return :block }
  if first == nul { return :wake_up }

  // Data needs no STX straight after an identification. Elsewhere it's the tail of something
  // missed.
  if @last_kind == :identification { :text } else { :garbled }
}

// Makes a message of these characters, and notes what it announces.
pub fn Session.add(edit self, characters: [Character], measured_baud: F64) -> Message {
  require characters.size > 0

  // The sender's own speed never replaces the agreed one as the standard that it's held to.
  claim (old @speeds).is_empty()
    or (old @speeds).has(result.baud)
    or (old self).begins_again(result.kind)

  claim is_of_kind(characters, result.kind, old self)
  claim keeps_to_speeds(characters, result, (old self).speeds, @speeds)
  claim binds_only_to_offers(characters, result, old self, self)
  claim says_what_is_due(characters, result, old self) and @due == result.due
  claim keeps_an_answer_due(characters, result, old self) and @last_sender == result.sender
  claim tells_who_breaks(characters, result, old self)
  claim result.is_unfinished or has_its_ending(characters, result.kind)
  claim tells_sides_apart(characters, measured_baud, result, old self, self)
  claim tells_quick_sessions(characters, result, old self)
    and @is_quick == result.is_in_quick_session
  claim @last_kind == result.kind and identical(result.start, characters[0].start)

  kind = @kind_of(characters)
  is_opening = @speeds.is_empty() or @begins_again(kind)
  baud = speed.nearest(if is_opening { standard_speeds } else { @speeds }, measured_baud)
  is_at_old_speed =
    speed.ratio(F64(@opening_speed), measured_baud) < speed.ratio(F64(baud), measured_baud)
  addresses: Addresses? = if kind is :frame { sound_addresses(characters) } else { none }
  sender = @sender_by_addresses(addresses) else @sender_of(kind, characters, is_at_old_speed)
  due = @due_after(kind, sender, characters, baud)
  has_ending = kind is :wake_up | :garbled or kind.is_finished(characters)
  is_unfinished = not has_ending
    or (kind is :identification and ends_before_speed_code(characters))
    or (kind.is_data() and @restarts_within(kind, characters))

  if @begins_again(kind) {
    (@opening_speed, @is_binary, @offered_speeds) = (baud, false, [])
  }

  @speeds = speeds_after(kind, sender, characters, baud, @speeds, @offered_speeds)
  if kind is :identification { @offered_speeds = @speeds }
  (@last_kind, @last_sender, @due) = (kind, sender, due)
  if kind is :option_select {
    (@is_binary, @last_frame, @reader_addresses) = (selects_mode_e(characters), none, none)
  }

  if kind is :identification and not is_unfinished { @identification = ascii_bytes(characters) }

  if kind is :frame { @last_frame = raw_bytes(characters) }
  if addresses is some(sound) {
    @reader_addresses = if sender is :reader { sound } else { sound.swapped() }
  }

  if kind is :wake_up | :request { @is_quick = false }
  if kind is :identification { @is_quick = value_at(characters, 3) is some('a'..='z') }

  @is_more_data_due = value_at(characters, characters.size - 2) == eot
  Message {
    kind,
    sender,
    baud,
    start: characters[0].start,
    last_character: characters[characters.size - 1],
    character_count: characters.size,
    is_unfinished,
    due,
    next_baud: @speeds.max() else baud,
    is_in_quick_session: @is_quick,
  }
}

fn Session.begins_again(self, kind: Kind) -> Bool {
  kind is :wake_up | :request or (kind is :identification and @last_kind != :request)
}

fn Session.is_any_reply_due(self) -> Bool { @due is :reply | :repeat }

fn Session.is_meters_turn(self) -> Bool {
  @is_any_reply_due() or @due is :block | :block_or_nak | :frame
}

// Returns none where the addresses don't tell.
fn Session.sender_by_addresses(self, addresses: Addresses?) -> Sender? {
  (some(found), some(readers)) = (addresses, @reader_addresses) else return none
  if found.destination == found.source { return none }
  if found == readers { :reader } else if found == readers.swapped() { :meter } else { none }
}

fn Session.sender_of(self, kind: Kind, characters: [Character], is_at_old_speed: Bool) -> Sender {
  match kind {
    // In mode E, the meter may repeat the option select at the new speed. At the old one, it's the
    // reader trying again.
    :option_select if @is_binary and @is_any_reply_due() and not is_at_old_speed => :meter
    :wake_up | :request | :option_select => :reader
    // The reader begins. Then the two take turns, unless it gets no answer and tries again.
    :frame => {
      is_next_turn = @last_frame is some(last) and raw_bytes(characters) != last
      if is_next_turn and @is_meters_turn() { :meter } else { :reader }
    }
    :identification if characters.size == 1 => :unknown  // A request begins the same way.
    :identification | :block | :text => :meter
    :command => {
      is_challenge = value_at(characters, 1) == 'P' and value_at(characters, 2) == '0'
      is_refusal = is_break(characters) and @last_kind == :command and @due is :reply
      if is_challenge or is_refusal { :meter } else { :reader }
    }
    :acknowledgment if @last_sender is :meter => :reader
    :acknowledgment => if @is_any_reply_due() or @due is :block_or_nak { :meter } else { :unknown }
    // Unless it ends as the repeat would, it may be the reader's first frame.
    :garbled if @due is :repeat and not Kind.option_select.is_finished(characters) => :unknown
    :garbled => if @is_meters_turn() { :meter } else { :unknown }
  }
}

fn Session.due_after(self, kind: Kind, sender: Sender, characters: [Character], baud: Baud) -> Due {
  if kind is :identification {
    speed_code = value_at(characters, 4) else return :nothing
    return data_due(speed_code, @last_kind == :request, baud == mode_d_speed)
  }

  if sender is :reader { @answer_to(kind, characters) } else { :nothing }
}

table data_due(speed_code: u8, is_requested: Bool, is_at_mode_d_speed: Bool) -> Due {
  '0'..='9' | true  | _     => :nothing  // Mode C waits for the reader.
  '0'..='9' | false | true  => :mode_d_data
  '0'..='9' | false | false => :possible_mode_d_data
  'A'..='I' | _     | _     => :mode_b_data
  _         | _     | _     => :mode_a_data
}

// How the meter has to answer this message of the reader's.
fn Session.answer_to(self, kind: Kind, characters: [Character]) -> Due {
  match kind {
    :request => :reply
    :option_select if selects_mode_e(characters) => :repeat
    :option_select => if selects_readout(characters) { :block } else { :reply }
    :frame => :frame
    :command if is_break(characters) => :nothing
    :command => if is_read(characters) { :block_or_nak } else { :reply }
    :acknowledgment if value_at(characters, 0) != nak and not @is_more_data_due => :nothing
    :acknowledgment => if @last_kind == :block { :block } else { :reply }
    :wake_up | :identification | :block | :text | :garbled => :nothing
  }
}

// The speeds that may follow a message, which was sent at `baud` while `allowed` were allowed.
fn speeds_after(
  kind: Kind,
  sender: Sender,
  characters: [Character],
  baud: Baud,
  allowed: [Baud],
  offered_speeds: [Baud],
) -> List<Baud> {
  match kind {
    :identification => {
      code = value_at(characters, 4) else return []
      if not (code is '0'..='9' | 'A'..='I') { return [baud] }  // Mode A never switches.
      offered = announced_speed(code) else return []

      // Mode B switches at once. Mode C waits for the reader, whose light may not be recorded.
      if code.is_letter() { [offered] } else { [baud, offered] }
    }
    :option_select if sender is not :reader and allowed.size == 1 => [baud]  // It only repeats.
    :option_select => {
      chosen = announced_speed(value_at(characters, 2) else return []) else return []

      // A meter needn't switch to a speed that it didn't offer, until a copy is sent at that speed.
      is_agreed = allowed.has(chosen) and (offered_speeds.has(chosen) or baud == chosen)
      if is_agreed { [chosen] } else { [chosen, baud] }
    }
    :request => [baud]
    :text if allowed.size > 1 => []  // It may be a misread option select.
    :command | :block | :text | :acknowledgment | :frame => if allowed.is_empty() {
      []
    } else {
      [baud]
    }
    :wake_up | :garbled => []
  }
}

table announced_speed(code: u8) -> Baud? {
  '0'        => 300
  '1' or 'A' => 600
  '2' or 'B' => 1200
  '3' or 'C' => 2400
  '4' or 'D' => 4800
  '5' or 'E' => 9600
  '6' or 'F' => 19_200
  else       => none
}
