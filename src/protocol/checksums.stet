// The checksums of commands, blocks and frames.
part of protocol

const x25 = Crc.of(0x8408)  // A frame's checksum is CRC-16/X-25.

// `characters` are a finished message. Only a command, a block and a frame have a checksum.
pub fn Kind.has_wrong_checksum(self, characters: [Character]) -> Bool {
  claim result == not has_right_checksum(characters, self)

  end = characters.size
  match self {
    :command | :block => characters[end - 1].ascii() != checksum(characters[..end - 1])
    :frame => {
      bytes = raw_bytes(characters)
      bytes.le16(end - 3) != u16(x25.update_portable(0xffff, bytes[1..end - 3]) ^ 0xffff)
    }
    else => false
  }
}

// What should follow this much of a block or a command. With that added, it's 0.
fn checksum(block: [Character]) -> u8 {
  require block.size > 0
  claim result == exclusive_or(block[1..])

  var sum: u8 = 0
  for character in block[1..] { sum ^= character.ascii() }
  sum
}
