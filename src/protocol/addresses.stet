// The addresses in mode E's frames, and what they tell about the sender.
part of protocol

data Addresses { destination: List<u8>, source: List<u8> }

fn Addresses.swapped(self) -> Addresses { Addresses { destination: @source, source: @destination } }

// What's kept of the frames since the option select.
type Frames {
  latest: List<u8>? = none,
  // Those of the latest sound frame, swapped if it was the meter's.
  reader_addresses: Addresses? = none,
}

// `addresses` is none unless the frame is sound.
fn Frames.note(edit self, frame: [Character], take addresses: Addresses?, sender: Sender) {
  @latest = raw_bytes(frame)
  if addresses is some(sound) {
    @reader_addresses = if sender is :reader { sound } else { sound.swapped() }
  }
}

// Returns none where the addresses don't tell.
fn Frames.sender_by_addresses(self, addresses: Addresses?) -> Sender? {
  (some(found), some(readers)) = (addresses, @reader_addresses) else return none
  if found.destination == found.source { return none }
  if found == readers { :reader } else if found == readers.swapped() { :meter } else { none }
}

// A frame's addresses, if it's sound: finished, undamaged and with the right checksum.
fn sound_addresses(frame: [Character]) -> Addresses? {
  claim every addresses: Addresses { (result == addresses) == is_sound_frame(frame, addresses) }

  if not Kind.frame.has_ending(frame)
      or frame.any(character => character.ending is not :stopped)
      or Kind.frame.has_wrong_checksum(frame) {
    return none
  }

  contents = raw_bytes(try frame.slice(3, frame.size - 3))
  destination = try leading_address(contents)
  Addresses { destination, source: try leading_address(contents[destination.size..]) }
}

fn leading_address(bytes: [u8]) -> [u8]? {
  last = try bytes.find_where(byte => byte % 2 == 1)
  bytes[..=last]
}
