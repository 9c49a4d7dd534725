// The plain wording of the messages and the glitches, which listing.stet has to agree with.
import ./characters { Character, average_bit, character_bits }
import ./plain_decoder { Message, Transcript }
import ./protocol { Kind }
import ./speed { bit_at }

const control_names: [Str; 32] = [
  "NUL", "SOH", "STX", "ETX", "EOT", "ENQ", "ACK", "BEL", "BS", "HT", "LF", "VT", "FF", "CR", "SO",
  "SI", "DLE", "DC1", "DC2", "DC3", "DC4", "NAK", "SYN", "ETB", "CAN", "EM", "SUB", "ESC", "FS",
  "GS", "RS", "US",
]

pub fn message_lines(transcript: Transcript) -> Text {
  var lines = ""
  for index, message in transcript.messages {
    lines.add("  {index + 1}. {seconds(message.head.start.latest, transcript.sample_rate)}: ")
    lines.add("{message.head.kind.title} from {message.head.sender.name}, {message.head.baud} baud")
    if average_bit(message.characters) is some(bit) {
      lines.add(" (measured {(F64(transcript.sample_rate) / bit).to_fixed(1)})")
    }

    var begins_line = true
    for character in message.characters {
      if begins_line { lines.add("\n       ") }
      lines.add(glyph(character, message.head.kind))
      begins_line = message.head.kind.has_parity() and protocol.value(character) == '\n'
    }

    lines.add("\n")
  }

  lines
}

pub fn glitch_lines(transcript: Transcript) -> Text {
  var lines = ""
  for glitch in transcript.glitches {
    moment = "{seconds(glitch.start, transcript.sample_rate)} (sample {glitch.start})"
    width = (glitch.end - glitch.start).with_noun("sample", "samples")
    lines.add(
      "  {moment}: {glitch.kind.name} of {width}, {surroundings(glitch.start, transcript)}\n"
    )
  }

  lines
}

fn surroundings(position: Size, transcript: Transcript) -> Text {
  begun = transcript.messages.partition_point(message => message.head.start.earliest < position)
  message = transcript.messages.get(begun - 1) else return "before any message"
  index = message.characters.partition_point(character => character.start.earliest < position) - 1
  bit = average_bit(message.characters[index..=index])
    else bit_at(message.head.baud, transcript.sample_rate)
  end = message.characters[index].start.time + F64(character_bits) * bit
  "{if F64(position) < end { "in" } else { "after" }} {character_text(transcript.messages, begun - 1, index)}"
}

pub fn character_text(messages: [Message], message: Size, character: Size) -> Text {
  shown = glyph(messages[message].characters[character], messages[message].head.kind)
  "message {message + 1}, character {character + 1} '{shown}'"
}

fn glyph(character: Character, kind: Kind) -> Text {
  if not kind.has_parity() and character.ending is :stopped { return Int(character.raw).hex(2) }
  byte = protocol.value(character) else return "<?{Int(character.raw).hex(2)}>"
  match byte {
    0..=31 => "<{control_names[byte]}>"
    '<' => "<LT>"
    127 => "<DEL>"
    else => "{Char(byte)}"
  }
}

pub fn seconds(position: Size, sample_rate: Int) -> Text {
  "{(F64(position) / F64(sample_rate)).to_fixed(6)} s"
}
