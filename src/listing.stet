// Words the report's two long lists: the messages and the glitches. Each function writes a run of
// lines that doesn't depend on any other, so that several cores can share the work.
import ./edges { Glitch }
import ./glitch_log { GlitchLog }
import ./message_log { Locator, MessageLog, Symbol, first_binary, first_damaged, symbol_count }
import ./speed { SampleRate }

const control_names: [Str; 32] = [
  "NUL", "SOH", "STX", "ETX", "EOT", "ENQ", "ACK", "BEL", "BS", "HT", "LF", "VT", "FF", "CR", "SO",
  "SI", "DLE", "DC1", "DC2", "DC3", "DC4", "NAK", "SYN", "ETB", "CAN", "EM", "SUB", "ESC", "FS",
  "GS", "RS", "US",
]

const glyphs: List<Text> = List.filled_by(symbol_count, symbol => glyph(symbol))

// All that's kept of a recording for the report.
pub data Listing {
  sample_rate: SampleRate,
  sample_count: Size = 0,
  messages: MessageLog = MessageLog(),
  glitches: GlitchLog = GlitchLog(),
}

pub fn Listing.message_lines(self, first: Size, end: Size) -> Text {
  var lines = ""
  for index in first..end {
    entry = @messages.entries[index]
    lines.add("  {index + 1}. {seconds(entry.latest, @sample_rate)}: ")
    lines.add("{entry.kind.title} from {entry.sender.name}, {entry.baud} baud")
    if entry.measured_bit is some(bit) {
      lines.add(" (measured {(F64(@sample_rate) / bit).to_fixed(1)})")
    }

    var begins_line = true
    @messages.each_symbol(entry, symbol => {
      if begins_line { lines.add("\n       ") }
      lines.add(glyphs[symbol])
      begins_line = symbol == '\n'
    })

    lines.add("\n")
  }

  lines
}

pub fn Listing.glitch_lines(self, page: Size) -> Text {
  var lines = "", locator = Locator(@messages)
  lines.reserve(100 * glitch_log.page_size)
  @glitches.each_on_page(page, glitch => {
    lines.add("  ")
    add_seconds(edit lines, glitch.start, @sample_rate)
    lines.add(" (sample {glitch.start}): {glitch.kind.name} of ")
    add_width(edit lines, glitch)
    if locator.find(glitch.start) is some(found) {
      lines.add(if found.is_inside { ", in " } else { ", after " })
      add_character(edit lines, found.message, found.character, found.symbol)
      lines.add("\n")
    } else {
      lines.add(", before any message\n")
    }
  })

  lines
}

inline fn add_width(edit text: Text, glitch: Glitch) {
  match glitch.end - glitch.start {
    1 => text.add("1 sample")
    width if width < 1000 => text.add("{width} samples")
    width => text.add("{width.with_commas()} samples")
  }
}

pub inline fn add_character(edit text: Text, message: Size, character: Size, symbol: Symbol) {
  text.add("message {message + 1}, character {character + 1} '{glyphs[symbol]}'")
}

// A frame is shown in hex, and so is a damaged character, as in <?c1>.
fn glyph(symbol: Symbol) -> Text {
  if symbol >= first_binary { return (symbol - first_binary).hex(2) }
  if symbol >= first_damaged { return "<?{(symbol - first_damaged).hex(2)}>" }
  match u8(symbol) {
    0..=31 => "<{control_names[symbol]}>"
    '<' => "<LT>"
    127 => "<DEL>"
    byte => "{Char(byte)}"
  }
}

pub fn seconds(position: Size, sample_rate: SampleRate) -> Text {
  var text = ""
  add_seconds(edit text, position, sample_rate)
  text
}

// This rounds just as `to_fixed(6)` does, by the float's exact value.
inline fn add_seconds(edit text: Text, position: Size, sample_rate: SampleRate) {
  time = F64(position) / F64(sample_rate)

  // In this range, 62 binary places hold the whole fraction, and the microseconds fit an Int.
  if not (0.001 <= time < 1e12) { return text.add("{time.to_fixed(6)} s") }
  whole = time.to_int() else panic("it's in range")
  fraction = ((time - F64(whole)) * F64(1 << 62)).to_int() else panic("it's under 1")
  half_micros = Int(u64(fraction).mul_high(8_000_000))
  micros = whole * 1_000_000 + (half_micros + 1) / 2
  text.add("{micros / 1_000_000}.")
  text.add_padded(micros % 1_000_000, 6)
  text.add(" s")
}
