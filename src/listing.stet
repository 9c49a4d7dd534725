// Words the report's two long lists: the messages and the glitches. Each function writes a run of
// lines that doesn't depend on any other, so that several cores can share the work.
import ./edges { GlitchKind }
import ./glitch_log { GlitchLog }
import ./lines { Lines, Snippet }
import ./message_log { Locator, MessageLog, Symbol, first_binary, first_damaged, symbol_count }
import ./speed { SampleRate }

const control_names: [Str; 32] = [
  "NUL", "SOH", "STX", "ETX", "EOT", "ENQ", "ACK", "BEL", "BS", "HT", "LF", "VT", "FF", "CR", "SO",
  "SI", "DLE", "DC1", "DC2", "DC3", "DC4", "NAK", "SYN", "ETB", "CAN", "EM", "SUB", "ESC", "FS",
  "GS", "RS", "US",
]

const glyphs: List<Text> = List.filled_by(symbol_count, symbol => glyph(symbol))

// The pieces of a glitch's line.
const listed_widths = 100

const shapes: List<Snippet> = GlitchKind.all.flat_map(kind => {
  List.filled_by(listed_widths, width => Snippet(shape_words(kind, width)))
})

const relations = [Snippet("after"), Snippet("in")]
const line_endings: List<Snippet> = glyphs.map(shown => Snippet(" '{shown}'\n"))
const usual_line_size = 96

// All that's kept of a recording for the report.
pub data Listing {
  sample_rate: SampleRate,
  sample_count: Size = 0,
  messages: MessageLog = MessageLog(),
  glitches: GlitchLog = GlitchLog(),
}

pub fn Listing.message_lines(self, first: Size, end: Size) -> List<u8> {
  var lines = ""
  for index in first..end {
    entry = @messages.entries[index]
    lines.add("  {index + 1}. {seconds(entry.latest, @sample_rate)}: ")
    lines.add("{entry.kind.title} from {entry.sender.name}, {entry.baud} baud")
    if entry.measured_bit is some(bit) {
      lines.add(" (measured {(F64(@sample_rate) / bit).to_fixed(1)})")
    }

    var begins_line = true
    @messages.each_symbol(entry, symbol => {
      if begins_line { lines.add("\n       ") }
      lines.add(glyphs[symbol])
      begins_line = symbol == '\n'
    })

    lines.add("\n")
  }

  lines.into_bytes()
}

// `simd` is for the newer processors' instructions, and not for vectors.
pub simd fn Listing.glitch_lines(self, page: Size) -> List<u8> {
  var lines = Lines(usual_line_size * min(glitch_log.page_size, @glitches.size))
  var locator = Locator(@messages)
  var message = -1, message_words = Snippet("")
  for glitch in @glitches.page(page) {
    lines.add("  ")
    add_seconds(edit lines, glitch.start, @sample_rate)
    lines.add(" s (sample ")
    lines.add_number(glitch.start)
    width = glitch.end - glitch.start
    if width < listed_widths {
      lines.add_snippet(shapes[Int(glitch.kind) * listed_widths + width])
    } else {
      lines.add(shape_words(glitch.kind, width))
    }

    found = locator.find(glitch.start) else {
      lines.add("before any message\n")
      continue
    }

    if found.message != message {
      (message, message_words) =
        (found.message, Snippet(" message {found.message + 1}, character "))
    }

    lines.add_snippet(relations[Int(found.is_inside)])
    lines.add_snippet(message_words)
    lines.add_number(found.character + 1)
    lines.add_snippet(line_endings[found.symbol])
  }

  lines.finish()
}

fn shape_words(kind: GlitchKind, width: Size) -> Text {
  "): {kind.name} of {width.with_noun("sample", "samples")}, "
}

pub fn Listing.character_text(self, message: Size, character: Size) -> Text {
  "message {message + 1}, character {character + 1} '{glyphs[@messages.symbol(message, character)]}'"
}

// A frame is shown in hex, and so is a damaged character, as in <?c1>.
fn glyph(symbol: Symbol) -> Text {
  if symbol >= first_binary { return (symbol - first_binary).hex(2) }
  if symbol >= first_damaged { return "<?{(symbol - first_damaged).hex(2)}>" }
  match u8(symbol) {
    0..=31 => "<{control_names[symbol]}>"
    '<' => "<LT>"
    127 => "<DEL>"
    byte => "{Char(byte)}"
  }
}

pub fn seconds(position: Size, sample_rate: SampleRate) -> Text {
  "{(F64(position) / F64(sample_rate)).to_fixed(6)} s"
}

// Adds the number that `seconds` gives, which is rounded by the float's exact value.
inline fn add_seconds(edit lines: Lines, position: Size, sample_rate: SampleRate) {
  time = F64(position) / F64(sample_rate)

  // In this range, 62 binary places hold the whole fraction, and the microseconds fit a Size.
  if not (0.001 <= time < 1e10) { return lines.add(time.to_fixed(6)) }
  whole = time.to_int() else panic("it's in range")
  fraction = ((time - F64(whole)) * F64(1 << 62)).to_int() else panic("it's under 1")
  half_micros = Int(u64(fraction).mul_high(8_000_000))
  micros: Size = whole * 1_000_000 + (half_micros + 1) / 2
  lines.add_number(micros / 1_000_000)
  lines.add(".")
  lines.add_padded(micros % 1_000_000, 6)
}
