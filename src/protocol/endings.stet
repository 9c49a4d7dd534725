// Where a message ends, and whether it's unfinished.
part of protocol

// The standard's timeout, in seconds. It only tells messages apart, and judges nothing.
const timeout = 1.5

// Whether these characters reach the ending that closes such a message. A wake-up and a garbled
// message have none, so they last until they give way to another.
pub fn Kind.has_ending(self, characters: [Character]) -> Bool {
  match self {
    :request | :identification | :option_select => ends_with(characters, "\n")
    // The last character is a checksum, and may be anything.
    :command | :block => is_block_end(value_at(characters, characters.size - 2))
    :acknowledgment => true
    :text => ends_with(characters, "!\r\n")
    :frame => frame_size(characters) is some(size)
      and characters.size >= size
      and ends_with(characters, [flag])
    :wake_up | :garbled => false
  }
}

// The 11 bits of a frame's length leave out its two flags.
fn frame_size(frame: [Character]) -> Int? {
  [_, high, low, ..] = frame else return none
  Int(high.raw & 7) * 256 + low.raw + 2
}

// Whether the last of these characters is a DEL or a NUL where the protocol has none.
pub inline fn Kind.ends_in_flash(self, characters: [Character]) -> Bool {
  last = value_at(characters, characters.size - 1)
  (last == del or last == nul)
    and not (self is :wake_up | :frame | :garbled)
    and not (self is :command | :block and @has_ending(characters) and checksum(characters) == 0)
}

pub fn can_begin_message(character: Character) -> Bool {
  value(character) is some(byte) and [soh, stx, ack, nak, flag, '/'].has(byte)
}

// Whether `next`, after `silence` seconds, begins a new message though this one has had no ending.
pub fn Kind.gives_way_to(self, characters: [Character], next: Character, silence: F64) -> Bool {
  byte = value(next)
  if self is :wake_up { return byte != nul }
  if silence < shortest_turnaround { return false }
  if self is :garbled { return true }
  if self is :frame { return false }  // Its bytes may be anything, so it takes two to tell.

  if self is :command | :block and is_block_end(value_at(characters, characters.size - 1)) {
    return can_begin_message(next) and byte != flag and byte != checksum(characters)
  }

  // As in imp/kWh.
  if self is :command | :block | :text and byte == '/' { return silence > timeout }
  if self is :command and byte == stx { return false }
  can_begin_message(next) and byte != flag
}

// Whether an unfinished frame looks closed, and its last flag and `next` look like another's start.
pub fn is_restarted(frame: [Character], next: Character) -> Bool {
  ends_with(frame, [flag, flag]) and next.raw >> 4 == frame_format
}

// A message can have its ending and still be unfinished, if that came too soon or may be another's.
fn Session.is_unfinished(self, kind: Kind, characters: [Character]) -> Bool {
  if kind is :wake_up | :garbled { return false }
  not kind.has_ending(characters)
    or (kind is :identification and ends_before_speed_code(characters))
    or (kind.is_data() and @may_hold_new_session(kind, characters))
}

// The code follows a slash and three letters. `identification` ends in LF.
fn ends_before_speed_code(identification: [Character]) -> Bool {
  ending_size = if ends_with(identification, "\r\n") { 2 } else { 1 }
  identification.size - ending_size < 5
}

// A slash doesn't end data until the timeout, so a session that begins sooner is read as part of
// it. The data's ending is then not its own. Even a request ends as data without STX does.
fn Session.may_hold_new_session(self, kind: Kind, data: [Character]) -> Bool {
  text = ascii_bytes(data)
  (kind is :text and has_unclosed_slash(text))
    or (@identification is some(opening) and text.contains(opening))
}

// A slash of the data's own is within a value's parentheses.
fn has_unclosed_slash(text: [u8]) -> Bool {
  text.split('\n').any(line => line.cut_last('/') is (_, some(rest)) and not rest.has(')'))
}
