// The protocol's special bytes, and how to find them among a message's characters.
part of protocol

const nul: u8 = 0x00  // A flash of nine bits reads as this.
const soh: u8 = 0x01
const stx: u8 = 0x02
const etx: u8 = 0x03
const eot: u8 = 0x04
const ack: u8 = 0x06
const nak: u8 = 0x15
const del: u8 = 0x7f          // A flash of one bit reads as this.
const flag: u8 = 0x7e         // Mode E's HDLC frames begin and end with this.
const frame_format: u8 = 0xa  // The top four bits of a frame's second byte.

// What a character says, or none if it's damaged.
pub fn value(character: Character) -> u8? {
  if character.ending is :stopped and character.has_even_parity() {
    character.ascii()
  } else {
    none
  }
}

fn value_at(characters: [Character], index: Int) -> u8? { value(try characters.get(index)) }

fn has_at(characters: [Character], start: Int, bytes: [u8]) -> Bool {
  claim result == every index, byte in bytes { says(characters, start + index, byte) }

  for index, byte in bytes {
    if value_at(characters, start + index) != byte { return false }
  }

  true
}

fn ends_with(characters: [Character], suffix: [u8]) -> Bool {
  has_at(characters, characters.size - suffix.size, suffix)
}

fn is_block_end(byte: u8?) -> Bool { byte == etx or byte == eot }

pub fn raw_bytes(characters: [Character]) -> List<u8> { characters.map(character => character.raw) }

fn ascii_bytes(characters: [Character]) -> List<u8> {
  characters.map(character => character.ascii())
}

fn selects_mode_e(option_select: [Character]) -> Bool { value_at(option_select, 1) == '2' }

fn selects_readout(option_select: [Character]) -> Bool { value_at(option_select, 3) == '0' }

fn is_read(command: [Character]) -> Bool { value_at(command, 1) == 'R' }

fn is_break(command: [Character]) -> Bool { value_at(command, 1) == 'B' }

fn is_partial(block: [Character]) -> Bool { value_at(block, block.size - 2) == eot }
