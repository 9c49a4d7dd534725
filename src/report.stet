// Words the report. It's written a piece at a time, since a noisy recording has a long one.
import io
import unicode
import ./characters { Character, average_bit, character_bits }
import ./decoder { Transcript }
import ./edges { Edge }
import ./judge { Judgment }
import ./limits { Interval, Limit, Verdict }
import ./protocol { Kind, Message }
import ./speed { bit_at }
import ./tally { Tally }

const control_names: [Str; 32] = [
  "NUL", "SOH", "STX", "ETX", "EOT", "ENQ", "ACK", "BEL", "BS", "HT", "LF", "VT", "FF", "CR", "SO",
  "SI", "DLE", "DC1", "DC2", "DC3", "DC4", "NAK", "SYN", "ETB", "CAN", "EM", "SUB", "ESC", "FS",
  "GS", "RS", "US",
]

pub fn write(transcript: Transcript, judgment: Judgment, add: fn([u8]) fails io.Error) {
  (count, rate) = (transcript.sample_count, transcript.sample_rate)
  add(
    "Recording: {count.with_commas()} samples at {rate.with_commas()} a second ({seconds(count, rate)})\n"
  )
  write_messages(transcript, add)
  add("\nMargins\n{margins(judgment.tallies)}")
  if judgment.tallies.any(tally => not tally.worst().is_empty()) {
    add("\nWorst offenders\n{offenders(judgment.tallies, transcript)}")
  }

  add("\nGlitches: {transcript.glitches.size}\n")
  for glitch in transcript.glitches {
    width = (glitch.end - glitch.start).with_noun("sample", "samples")
    add(
      "  {moment(glitch.start, rate)}: {glitch.kind.name} of {width}, {surroundings(glitch.start, transcript)}\n"
    )
  }

  write_doubts(judgment, rate, add)
  add("\nVerdict: {word(judgment.verdict())}\n")
}

pub fn write_edges(edges: [Edge], add: fn([u8]) fails io.Error) {
  for edge in edges { add("{edge.before} {edge.after} {edge.to.name}\n") }
}

fn write_messages(transcript: Transcript, add: fn([u8]) fails io.Error) {
  add("\nMessages: {transcript.messages.size}\n")
  for index, message in transcript.messages {
    add("  {index + 1}. {seconds(message.start().latest, transcript.sample_rate)}: ")
    add("{message.kind.title} from {message.sender.name}, {message.baud} baud")
    if average_bit(message.characters) is some(bit) {
      add(" (measured {(F64(transcript.sample_rate) / bit).to_fixed(1)})")
    }

    var begins_line = true
    for character in message.characters {
      if begins_line { add("\n       ") }
      add(glyph(character, message.kind))
      begins_line = message.kind.has_parity() and protocol.value(character) == '\n'
    }

    add("\n")
  }
}

fn margins(tallies: [Tally]) -> Text {
  var rows: List<List<Text>> = [
    ["check", "limits", "to min", "to max", "pass", "inconclusive", "fail", "verdict"],
  ]
  for tally in tallies {
    (limit, unit) = (tally.limit, tally.check.unit)
    var row: List<Text> = [tally.check.title, limit_text(limit, unit)]
    if limit.is_set() {
      if tally.extent is some(extent) {
        row.push(margin_text(limit.margin_to_min(extent), unit))
        row.push(margin_text(limit.margin_to_max(extent), unit))
      } else {
        row.grow_by(2, "-")
      }

      for count in [tally.passed, tally.inconclusive, tally.failed] { row.push("{count}") }
      row.push(word(tally.verdict()))
    }

    rows.push(row)
  }

  indent(unicode.format_table(rows, [:left, :left, :right, :right, :right, :right, :right]))
}

fn offenders(tallies: [Tally], transcript: Transcript) -> Text {
  var rows: List<List<Text>> = [["check", "measured", "margin", "verdict", "at"]]
  for tally in tallies {
    for finding in tally.worst() {
      place = finding.place
      rows.push([
        tally.check.title,
        "{interval_text(finding.measured)} {tally.check.unit}",
        margin_text(finding.margin, tally.check.unit),
        word(finding.verdict),
        "{seconds(place.position, transcript.sample_rate)}, {character_text(transcript.messages, place.message, place.character)}",
      ])
    }
  }

  indent(unicode.format_table(rows, [:left, :right, :right]))
}

fn write_doubts(judgment: Judgment, sample_rate: Int, add: fn([u8]) fails io.Error) {
  untried = judgment.tallies.filter(tally => tally.is_untried())
  if judgment.has_meter_spoken and untried.is_empty() and judgment.doubts.is_empty() { return }

  add("\nNot judged\n")
  if not judgment.has_meter_spoken { add("  no message from the meter was found\n") }
  for tally in untried { add("  no {tally.check.title} was measured\n") }
  for doubt in judgment.doubts {
    add("  {moment(doubt.position, sample_rate)}: {doubt.reason.text}\n")
  }
}

// Names the character that a sample is in or after.
fn surroundings(position: Size, transcript: Transcript) -> Text {
  begun = transcript.messages.partition_point(message => message.start().earliest < position)
  message = transcript.messages.get(begun - 1) else return "before any message"
  index = message.characters.partition_point(character => character.start().earliest < position) - 1
  bit = average_bit(message.characters[index..=index])
    else bit_at(message.baud, transcript.sample_rate)
  end = message.characters[index].start().time + F64(character_bits) * bit
  "{if F64(position) < end { "in" } else { "after" }} {character_text(transcript.messages, begun - 1, index)}"
}

fn character_text(messages: [Message], message: Size, character: Size) -> Text {
  shown = glyph(messages[message].characters[character], messages[message].kind)
  "message {message + 1}, character {character + 1} '{shown}'"
}

// A frame is shown in hex, and so is a damaged character, as in <?c1>.
fn glyph(character: Character, kind: Kind) -> Text {
  if not kind.has_parity() and character.ending is :stopped { return Int(character.raw).hex(2) }
  byte = protocol.value(character) else return "<?{Int(character.raw).hex(2)}>"
  match byte {
    0..=31 => "<{control_names[byte]}>"
    '<' => "<LT>"
    127 => "<DEL>"
    else => "{Char(byte)}"
  }
}

table word(verdict: Verdict) -> Str {
  :passed       => "pass"
  :inconclusive => "INCONCLUSIVE"
  :failed       => "FAIL"
}

fn limit_text(limit: Limit, unit: Str) -> Text {
  min = limit.min?.text().without_trailing_zeros()
  max = limit.max?.text().without_trailing_zeros()
  match (min, max) {
    (some(low), some(high)) => "{low} to {high} {unit}"
    (some(low), none) => "at least {low} {unit}"
    (none, some(high)) => "at most {high} {unit}"
    (none, none) => "none"
  }
}

// An interval is rounded outward and a margin down, so that neither looks better than it is.
fn interval_text(interval: Interval) -> Text {
  "{four_places(interval.low)} to {four_places(interval.high + 99)}"
}

fn margin_text(margin: i128?, unit: Str) -> Text {
  amount = margin else return "-"
  "{if amount >= 0 { "+" } else { "" }}{four_places(amount)} {unit}"
}

// This rounds down.
fn four_places(millionths: i128) -> Text {
  rounded = millionths.floor_div(100)
  sign = if rounded < 0 { "-" } else { "" }
  "{sign}{rounded.abs() / 10_000}.{Int(rounded.abs() % 10_000).zero_pad(4)}"
}

fn seconds(position: Size, sample_rate: Int) -> Text {
  "{(F64(position) / F64(sample_rate)).to_fixed(6)} s"
}

fn moment(position: Size, sample_rate: Int) -> Text {
  "{seconds(position, sample_rate)} (sample {position})"
}

fn indent(text: Str) -> Text { text.lines().map(line => "  {line}\n").join("") }
