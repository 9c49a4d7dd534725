// What `Session.add` is held to. These go by the bytes alone, and call none of the protocol's code.
part of protocol

// Whether there's an undamaged character at `index`, and it's `byte`.
pub spec fn says(characters: [Character], index: Int, byte: u8) -> Bool {
  characters.get(index) is some(character)
    and character.ending is :stopped
    and character.raw.count_ones() % 2 == 0
    and character.raw % 128 == byte
}

spec fn is_of_kind(characters: [Character], kind: Kind, before: Session) -> Bool {
  (kind is :block) == says(characters, 0, 0x02)
    and (kind is :request) == (says(characters, 0, '/') and says(characters, 1, '?'))
    and (kind is :frame) == (says(characters, 0, 0x7e) and before.is_binary)
    and (if kind is :text { before.last.kind == :identification })
    and (if kind is :option_select { says(characters, 0, 0x06) })
    and (if before.last.kind == :identification and says(characters, 0, 0x06) {
      kind is :option_select
    })
    and (if kind is :identification { says(characters, 0, '/') })
    and every letter: u8 {
      if says(characters, 0, '/') and says(characters, 1, letter) and letter != '?' {
        kind is :identification
      }
    }
}

// Rule 4. `allowed` are the speeds that were agreed before the message, and `next` those after it.
spec fn keeps_to_speeds(
  characters: [Character],
  message: Message,
  allowed: [Baud],
  next: [Baud],
) -> Bool {
  kind = message.kind
  is_held = if allowed is [agreed] and not (kind is :wake_up | :request | :identification) {
    message.baud == agreed
  }

  // Only a new session or the reader's choice ends an agreement. A garbled message may be either.
  may_change = kind is :wake_up | :request | :identification | :garbled
    or (kind is :option_select and message.sender is :reader)
  stays = if allowed is [_] and not may_change { next == allowed }

  is_held and stays and every step in 0..7 {
    (digit, letter, speed) = (u8(0x30 + step), u8(0x40 + step), 300 << step)
    (if kind is :identification and step > 0 and says(characters, 4, letter) {
      next is [only] and only == speed
    })
      and (if kind is :identification and says(characters, 4, digit) {
        next is [_, offered] and offered == speed
      })
  }
}

// Rule 4: an option select binds the meter to a speed that it offered, or that's already in use.
// Any other leaves it free to switch or stay, however often it's chosen.
spec fn binds_only_to_offers(
  characters: [Character],
  message: Message,
  before: Session,
  after: Session,
) -> Bool {
  if message.kind is :identification { return after.speeds.offered == after.speeds.allowed }
  if message.kind is :wake_up | :request { return after.speeds.offered.is_empty() }

  after.speeds.offered == before.speeds.offered and every step in 0..7 {
    chosen = 300 << step
    if message.kind is :option_select and says(characters, 2, u8(0x30 + step)) {
      if message.baud == chosen or before.speeds.offered.any(baud => baud == chosen) {
        if before.speeds.allowed.any(baud => baud == chosen) {
          after.speeds.allowed is [only] and only == chosen
        }
      } else if message.sender is :reader or before.speeds.allowed.size != 1 {
        after.speeds.allowed is [switched, stayed] and switched == chosen and stayed == message.baud
      }
    }
  }
}

// Rule 7: what the meter owes after a message.
spec fn says_what_is_due(characters: [Character], message: Message, before: Session) -> Bool {
  (kind, due) = (message.kind, message.due)
  if kind is :identification {
    return message.sender == (if characters.size > 1 { :meter } else { :unknown })
      and every code: u8 {
        if says(characters, 4, code) {
          is_due_after_code(due, code, before.last.kind == :request, message.baud)
        }
      }
  }

  if kind is :block | :text { return message.sender is :meter and due is :nothing }
  if kind is :request { return message.sender is :reader and due is :reply }
  if message.sender is not :reader { return due is :nothing }
  if kind is :option_select {
    if says(characters, 1, '2') { return due is :repeat }
    return due == if says(characters, 3, '0') { :block } else { :reply }
  }

  if kind is :command {
    if says(characters, 1, 'R') { return due is :block_or_nak }
    return due == if says(characters, 1, 'B') { :nothing } else { :reply }
  }

  if kind is :acknowledgment and before.last.kind == :block {
    return due
      == if says(characters, 0, 0x15) or before.last.is_partial { :block } else { :nothing }
  }

  kind is not :frame or due is :frame
}

spec fn is_due_after_code(due: Due, code: u8, is_requested: Bool, baud: Baud) -> Bool {
  if 'A' <= code <= 'I' { return due is :mode_b_data }
  if code < '0' or code > '9' { return due is :mode_a_data }
  if is_requested { return due is :nothing }
  due == if baud == 2400 { :mode_d_data } else { :possible_mode_d_data }
}

// Rule 7: a reader can't clear what the meter owes by saying the same again. Only a wake-up or a
// break can follow its own message with nothing due, and those never left anything due.
spec fn keeps_an_answer_due(characters: [Character], message: Message, before: Session) -> Bool {
  if message.sender is not :reader { return true }
  if says(characters, 0, 0x00) or (says(characters, 0, 0x01) and says(characters, 1, 'B')) {
    return message.due is :nothing
  }

  before.last.sender is not :reader
    or message.due is :reply | :repeat | :block | :block_or_nak | :frame
}

// Rule 7: a break answers nothing but a reader's command that any reply would do for.
spec fn tells_who_breaks(characters: [Character], message: Message, before: Session) -> Bool {
  if says(characters, 0, 0x01) and says(characters, 1, 'B') {
    is_answer = before.last.kind == :command and before.last.due is :reply
    message.kind is :command and message.sender == if is_answer { :meter } else { :reader }
  }
}

// Rule 7: how a message has to end, or else be unfinished.
spec fn has_its_ending(characters: [Character], kind: Kind) -> Bool {
  end = characters.size
  match kind {
    :request | :option_select => says(characters, end - 1, '\n')
    // A slash, the maker's three letters and a speed code come before its LF or CR LF.
    :identification => says(characters, end - 1, '\n')
      and end >= if says(characters, end - 2, '\r') { 7 } else { 6 }
    :command | :block => says(characters, end - 2, 0x03) or says(characters, end - 2, 0x04)
    :text => says(characters, end - 3, '!')
      and says(characters, end - 2, '\r')
      and says(characters, end - 1, '\n')
    :frame => end >= 3
      and end >= Int(characters[1].raw % 8) * 256 + characters[2].raw + 2
      and says(characters, end - 1, 0x7e)
    :wake_up | :acknowledgment | :garbled => true
  }
}

// An identification says whether it's quick, and that lasts until a session begins again.
spec fn tells_quick_sessions(characters: [Character], message: Message, before: Session) -> Bool {
  message.is_in_quick_session == match message.kind {
    :identification => characters.get(3) is some(third)
      and 0x61 <= third.raw % 128 <= 0x7a
      and says(characters, 3, third.raw % 128)
    :wake_up | :request => false
    else => before.last.is_quick
  }
}

// Rule 9. The CRC is the library's definition, which goes a bit at a time.
pub spec fn has_right_checksum(characters: [Character], kind: Kind) -> Bool {
  end = characters.size
  if kind is :command | :block {
    return end >= 2 and characters[end - 1].raw % 128 == exclusive_or(characters[1..end - 1])
  }

  if kind is not :frame { return true }
  if end < 4 { return false }
  covered = characters[1..end - 3].map(character => character.raw)
  Int(characters[end - 3].raw) + 256 * Int(characters[end - 2].raw)
    == Int(Crc.register_after(0xffff, 0x8408, covered, covered.size) ^ 0xffff)
}

spec fn exclusive_or(characters: [Character]) -> u8 {
  last = characters.last() else return 0
  exclusive_or(characters[..characters.size - 1]) ^ (last.raw & 0x7f)
}

// Rule 8: who sent each of mode E's messages, and what's kept to tell that of the next.
spec fn tells_sides_apart(
  characters: [Character],
  measured_baud: F64,
  message: Message,
  before: Session,
  after: Session,
) -> Bool {
  if message.kind is :option_select {
    is_retry = speed.ratio(F64(before.speeds.opening), measured_baud)
      < speed.ratio(F64(message.baud), measured_baud)
    return after.frames.latest is none
      and after.frames.reader_addresses is none
      and after.is_binary == says(characters, 1, '2')
      and (if before.is_binary and before.last.due is :repeat {
        message.sender == if is_retry { :reader } else { :meter }
      })
      and (if not before.is_binary { message.sender is :reader })
  }

  keeps_addresses = after.frames.reader_addresses == before.frames.reader_addresses
  if message.kind is not :frame {
    return after.frames.latest == before.frames.latest and keeps_addresses
  }

  // By turns, the first frame since the option select or its repeat is the reader's. A frame that
  // follows the reader's is the meter's, unless it's a copy.
  bytes = characters.map(character => character.raw)
  is_answer = before.frames.latest is some(last)
    and last != bytes
    and before.last.due is :reply | :repeat | :block | :block_or_nak | :frame
  in_turn: Sender = if is_answer { :meter } else { :reader }

  is_sound = any addresses: Addresses { is_sound_frame(characters, addresses) }
  after.is_binary
    and (after.frames.latest is some(kept) and kept == bytes)
    and (is_sound or (message.sender == in_turn and keeps_addresses))
    and every addresses: Addresses {
      if is_sound_frame(characters, addresses) {
        is_told =
          is_addressed_by(:reader, addresses, before) != is_addressed_by(:meter, addresses, before)
        is_addressed_by(message.sender, addresses, after)
          and if is_told {
            is_addressed_by(message.sender, addresses, before)
          } else {
            message.sender == in_turn
          }
      }
    }
}

// Whether this side's frames have these addresses, going by the session's latest sound frame.
spec fn is_addressed_by(sender: Sender, addresses: Addresses, session: Session) -> Bool {
  Addresses { destination: meter, source: reader } =
    session.frames.reader_addresses else return false
  match sender {
    :reader => addresses.source == reader and addresses.destination == meter
    :meter => addresses.source == meter and addresses.destination == reader
    :unknown => false
  }
}

spec fn is_sound_frame(characters: [Character], addresses: Addresses) -> Bool {
  has_its_ending(characters, :frame)
    and (every character in characters { character.ending is :stopped })
    and has_right_checksum(characters, :frame)
    and has_address(characters, 3, addresses.destination)
    and has_address(characters, 3 + addresses.destination.size, addresses.source)
}

// An address ends at its first odd byte, which comes before the frame's checksum.
spec fn has_address(frame: [Character], start: Int, address: [u8]) -> Bool {
  0 <= start < start + address.size <= frame.size - 3 and every index, byte in address {
    frame[start + index].raw == byte and (byte % 2 == 1) == (index == address.size - 1)
  }
}
