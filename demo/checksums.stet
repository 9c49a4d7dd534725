// Gives made-up messages their checksums. It shares no code with the command, which it's to test.

// `text` is data or a command, as far as its ETX or EOT.
pub fn with_checksum(text: Str) -> Text {
  var sum: u8 = 0
  for byte in text.bytes[1..] { sum ^= byte }
  "{text}{Char(sum)}"
}

// `contents` are what comes between a frame's format bytes and its checksum.
pub fn frame_of(contents: [u8]) -> List<u8> {
  checked = concat([u16(0xa000 + contents.size + 4).be_bytes(), contents])
  concat([[0x7e], checked, x25(checked).le_bytes(), [0x7e]])
}

// CRC-16/X-25, a bit at a time.
pub fn x25(bytes: [u8]) -> u16 {
  var register: u16 = 0xffff
  for byte in bytes {
    register ^= u16(byte)
    for _ in 0..8 {
      register = if register % 2 == 1 { (register >> 1) ^ 0x8408 } else { register >> 1 }
    }
  }

  ~register
}

expect with_checksum("\x01B0\x03") == "\x01B0\x03q"
expect x25("123456789") == 0x906e
expect frame_of([0x03, 0x21, 0x93]) == [0x7e, 0xa0, 0x07, 0x03, 0x21, 0x93, 0x0f, 0x01, 0x7e]
